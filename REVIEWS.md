# Reviews

Five faults below have since been mended: the three bugs, the 2 minutes that `h` took from earlier
research, and quotes in a list with tabs. The owner has decided that the other cases stay.

## 7 January 2027, at 64f6539

I ran the built program in a terminal, and found two small bugs. I saw no panic and no wrong fee.

What I tried:
- The edges of the pause limit, of `h`'s 30 minutes and of a pass's reach.
- 120 made-up logs with random answers, late lines, and unknown or wordless sentences, checking that
  `u` brings back the rows and figures and that `h` leaves the other job alone.
- Keys pressed twice, in bursts and pasted, two meters at once, a restart, and windows down to 1 by 1.
- Files that are cut short, doubled, replaced while in use, linked or a pipe. Odd CSV, JSON, job
  names, times and time zones.
- Ten years of work with 48,000 answers, and its log reversed or in the wrong format. Starting and
  answering each took under a second.

Below, lease and manual each have 100 fresh sentences of 10 words, at 0.12 EUR a word. Unless a case
says otherwise, lease's 1 to 30 are confirmed 2 minutes apart on Monday from 16:02 to 17:00, and its
31 to 60 on Tuesday from 09:02 to 10:00.

### Bugs

1. **Pressing `h` twice on a gap in the list wipes out the research before that gap.**
   - Input: Monday 17:00 to 19:00 is research for lease, which shows 4h 00m and 18.00 EUR an hour.
     In the list, pick the gap from 19:00 to 09:00, and press `h` twice without moving.
   - Right: 4h 30m, or 5h 00m if each press counts. I picked only the time from 19:00 on, so the two
     hours before it should stand (NOTES.md, rule 6). README.md says that `h` on the break adds
     another half hour.
   - Seen: after the first press, the picked row and the question are 17:00 to 19:30. The second
     turns 17:30 to 19:30 into a break, and lease falls to 2h 30m and 28.80 EUR an hour. Likewise,
     two presses on the break that `h` left give 30 minutes of research in all, and not 90.
   - The notice does say what was saved, and `u` brings the hours back until the meter is closed.

2. **A gaps.json that links out of the folder is followed, and the file outside is written.**
   - Input: `echo '{}' > settings.json; ln -s ../settings.json desk/gaps.json`. Run the meter on
     desk, and press `b`.
   - Right: "Not saved", with settings.json left as it is. NOTES.md says "A link that leads out of
     the folder isn't followed", and such a link for confirmed.log or jobs/ gives "access is denied".
   - Seen: "Saved", no problem is reported, and settings.json now holds the answer. If the link's
     target is missing, it's created outside the folder.
   - The harm is small: a target that was empty, or had other JSON, was refused and left alone.

### For the owner to decide

README.md or NOTES.md allows each of these. I saw each one, and it could mislead you.

- **One fix can end a pass.** At "rev 1%", correcting the last sentence the next morning makes the
  job "done". No key takes that back.
- **Bulk confirming inflates a speed.** After Monday's work, 50 sentences in one batch at 17:02 take
  fresh text from 300 to 790 words an hour. The last 200 words then show 15m, and not 40m.
- **`h` can take another job's hours** (both open questions in NOTES.md).
  - On a night that was research for manual, it takes manual from 17h 00m to 1h 00m. The notice
    doesn't mention manual.
  - Confirm manual's 1 at 17:40, before manual has files, and press `R` on 17:00 to 17:40. Add the
    files, and press `h` on the night. Lease's research goes from 40m to 38m.
- **A late line just after `h`'s research gets much more time.** With research until 17:30, a late
  line for manual is charged 15m if it's dated 17:45, and 2m if it's dated 17:46.
- **One night can get two half hours.** After `h` at 19:00, the morning asks about 19:00 to 09:00.
  `h` there charges 19:00 to 19:30 too, although that follows a break.
- **At 40 columns the list doesn't say what a row went to,** once it has a night in it. Research,
  a break and an unassigned gap all read "…", and most lengths are cut.

No rule covers these two:

- If `h`'s half hour crosses midnight, the night counts in today's strip. After a last sentence at
  23:45, the morning's strip starts at 00:00 and has "break 7h 53m". After `b` it leaves that out.
- A confirmed.log that's a broken link looks like an empty log, and no problem is reported.

## 7 January 2027, a second review, at c1d4907

I ran the built program in a terminal, looking where the review above didn't, and found one small
bug. I saw no panic, lost answer or slowness. The code hasn't changed, so the two bugs above stand.

What I tried:
- Finishing days with uneven and sparse weeks, due dates from year 0 to 9999, a job too large ever
  to finish, clock changes at midnight, and midnight passing while the meter runs.
- Corrections among first confirmations and among the steps of a pass.
- A job renamed, abandoned or given an earlier job's name. The log rotated, and jobs/ or the whole
  folder replaced while in use. Lists of sentences that have the source text in another column.
- Control and function keys whose codes contain `r`, `c` or `b`, and escape codes in a job's name.
- Signals, a closed terminal, and 30 kills during a burst of `h` and `u`. Each kill left both parts
  or neither, and the next answer was saved.
- On ten years of work, 100 presses of Down, a line a second for a minute (steady at 252 MB), and a
  log that gives 600,000 problems.

Below, sentences are fresh, have 10 words at 0.12 EUR a word, and are confirmed 2 minutes apart. It's
about 23:20 on Thursday 7 January.

### Bug

1. **With an even number of working days, the usual day is longer than their median, so a late job
   can show as on time.**
   - Input: work on lease for 6 hours and 2 hours by turns, on the 20 weekdays from 10 December to
     6 January. It has 540 sentences left, which is 18h 00m, and is due on Wednesday 13 January.
   - Right: "4h 00m a day" and "Thu 14 Jan, late", as the meter shows after 20 days of 4 hours.
     NOTES.md says that the usual day is "the median of the last 20 working days", and the median of
     ten 2s and ten 6s is 4.
   - Seen: "6h 00m a day" and "Tue 12 Jan", with no warning. Four days of 2, 2, 6 and 6 hours give
     the same.
   - It matters little when the middle two days are alike. But 20 is the normal count, and the error
     is always toward finishing early. The slow model in src/model.tests has the same rule.

### For the owner to decide

README.md or NOTES.md allows each of these. I saw each one, and none comes with a warning.

- **A correction takes the time of the work that it interrupts, and so inflates a speed.** In a
  pass, 12 steps of 50 words, 2 minutes apart, teach 1,500 words an hour. Fix a sentence that's
  already read 10 seconds before each step, and they teach 18,000. The last 390 words then show 1m,
  and not 16m.
- **Beginning a pass can end it.** If the last sentence repeats the first, as a title may, and the
  tool fills it in, the morning's first batch has both. The job is then "done" at once.
- **A new job that's given an old job's name takes over its lines.** Finish lease's 100 sentences,
  and replace its list with 120 new ones of 25 words, numbered from 1. Before any work it shows 83%,
  300.00 EUR earned and 88.67 EUR an hour.
- **Weeks away aren't allowed for.** After three months of working every other week, finishing days
  go by "5 days a week", which is twice the real pace.
- **Two days can set the working week.** With work on just Wednesdays 30 December and 6 January, the
  usual day is still "a guess", but the week is "1 day". A job with 18 hours left shows "Wed 3 Feb,
  late". Without the first of those days, it shows "Wed 13 Jan".
- **An abandoned job delays all the others.** One of 10,000 words that was due last March takes a
  job with 1h 20m left from "tomorrow" to "Mon 18 Jan, late", until its files are changed or removed.

No rule clearly covers these:

- A list separated by tabs is read with CSV's quoting. If its source column has `"Come in.`,
  `Sit down.` and `Have tea."` in three rows, they count as one sentence, and the job pays 1.20 EUR
  and not 3.60. No problem is reported when the list is read.
- Renaming a job in jobs/ and in the log leaves its research under the old name, with no problem
  reported. A job with half an hour of research went from 28.80 to 36.00 EUR an hour.
- A NAME.csv with no NAME.json, or with NAME.JSON, is left out without a word, though a NAME.json
  with no list is reported.
- If a second meter has changed an answer, `u` rightly leaves that one, but still says "Taken back".
