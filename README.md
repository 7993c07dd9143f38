# Translator's Working Meter

A full-screen work clock that runs by itself. It follows a log of confirmed sentences, groups them
into sessions, learns your speeds for fresh text, near matches, exact matches and revision, and
shows what each job is really paying per hour and when it's likely to be finished.

```
● 1:24:15 in this session, on hotel-brochure                     Thu 7 Jan 21:22
15:27 ████████████████????????████████████████?????????????█████████████████ now
█ work 4h 04m  ? unassigned 1h 50m
╭ Jobs ────────────────────────────────────────────────────────────────────────╮
│ Job                      Done  Worked     Earned  Per hour Finish            │
│ hotel-brochure        rev 46%  7h 09m 277.75 EUR 38.87 EUR tomorrow          │
│ office-lease              16%  2h 12m  84.42 EUR 38.36 EUR Tue 12 Jan, late  │
│ pump-manual               41% 11h 03m 444.08 EUR 40.19 EUR Fri 15 Jan, late  │
╰──────────────────────────────────────────────────────────────────────────────╯
What was Thu 7 Jan 18:51 - 19:58 (1h 07m)?                    14 more after this
r research for office-lease   c another client   b break
h 30m research for office-lease
```

## Running it

    stet build
    demo/sample_desk.py tmp/desk    # makes three jobs, one being revised, with Python 3
    tmp/main tmp/desk

To confirm a sentence while it runs, as a translation tool would:

    echo "$(date -u +%FT%TZ) office-lease 51" >> tmp/desk/confirmed.log

| Key | What it does |
|-|-|
| `r` `c` `b` | Assigns the gap in question to research, another client or a break |
| `R` | Assigns a gap between two jobs to research for the earlier one |
| `h` | Assigns its first 30 minutes to research for the job before it, and the rest to a break |
| `u` | Takes back the last answer |
| `j` `s` `p` | Shows the jobs, the sessions and gaps, or any problems with the files |
| Up, Down | Picks a job for its details, or any gap to answer or change it |
| `q` | Quits |

A wait of up to 15 minutes for a sentence counts as work on its job. A longer one is a gap. To
change that limit, add an option such as `--pause 10m`. The meter needn't be running while you work.

If you end the day by looking up terms, press `h` on the night's gap. The list then has a row for
the research and one for the break, and you can change either. `h` on the break adds another half
hour. A gap of 30 minutes or less is all research. One `u` takes back both parts.

In the list, `h` picks the break that it leaves, so each press adds half an hour. Once there's no
break left, pressing it again does nothing. If you pick a row of research yourself, `h` cuts it to
30 minutes.

The window can be as narrow as 40 columns. The table then leaves out Earned, Worked and Done, in
that order, until the names have 12 columns or fit whole, and the question takes more lines.

## Saving several sentences at once

If your tool logs sentences when you save, they arrive as a batch: a run of lines for one job, next
to each other in time order, each a second or less after the one before. Lines with equal times keep
the log's order, and a line by itself is a batch of one. The log can't say which lines you worked on
and which the tool filled in, so the meter goes by one rule.

- The worked sentences are that of the first line, and each later one that's confirmed for the first
  time and is under a 100% match. The other lines are taken as filled in, and teach no speed.
- The wait before the batch is shared among its worked sentences in proportion to their usual times,
  at the speeds that held before the batch. Each share counts as one timed sentence of its own kind.
- A repeat is a correction, unless its batch is a step of a pass (see below). As a batch's first
  line it has a share, by the speed of exact matches, but it never teaches a speed.
- A share of a second or less teaches nothing. Nor does a batch that opens a session, or is the
  first after an answered gap.
- A batch that opens a session is given the usual time of all its worked sentences together, up to
  the pause limit.

The rule has its limits:

- Exact matches that you check within a batch aren't timed. Their time goes to its worked sentences.
- Confirming many sentences in bulk can look like fast work.
- If you save less often than the pause limit, raise it with `--pause`. Otherwise each save follows
  a gap, and teaches no speed.

## The revision pass

If you read a job through before delivery, put `"revise": true` in its terms. It then gets one pass,
whose unread words count in the time to go, what the job should come to and the finishing days.

1. Finish the draft. That ends with the batch that leaves no sentence unconfirmed, and Done then
   shows the share of the words that you've read, from "rev 0%".
2. **To begin the pass,** confirm the job's first sentence again, in a later batch.
3. Read in the order of the job's list, and confirm again whatever you change.
4. **To end the pass,** confirm the job's last sentence, even if it needs no change. The job is then
   done.

A batch that confirms an unread sentence within reach is a step. It marks the furthest such
sentence, and all before it, as read. The next unread sentence is always within reach. A later one
is if the words newly read come to 200 a minute or less, by the clock, since the previous step or
else the draft's end. Any other repeat is a correction, which adds time and marks nothing.

A step teaches the speed of Revision, as one timed sentence that has all the words that it marks and
its batch's whole wait. One that opens a session is given the usual time of those words, up to the
pause limit. The usual day counts the wait for each batch that's a step or has a first confirmation.

The limits are:

- A fix further on, but within reach, looks like reading up to there. After a night, that can be
  anywhere in the job.
- Reading past the pause limit without confirming anything is a gap. So confirm the sentence that
  you've reached now and then.
- A sentence that's added later reopens the draft, and the pass starts over.

## Your folder

`jobs/NAME.json` has a job's terms. Only the rate per word is required. Here a match of 75% to 99%
pays 40% less, and an exact match pays 90% less. `revise` is true or false, and false by default.

    {"rate": 0.12, "currency": "EUR", "due": "2027-01-15", "revise": true,
     "discounts": [{"from": 75, "off": 40}, {"from": 100, "off": 90}]}

`jobs/NAME.csv` has each sentence's id, its words, and its match with earlier work as a percentage.
Other columns are ignored.

    sentence,words,match
    1,14,0
    2,9,85

A list may be separated by commas, semicolons, tabs or bars (`|`). With any of those, quotes follow
CSV's rules: a cell that begins with `"` runs to the closing one, even on a later line, and a `"`
inside it is doubled. So a speech in a column of source text can join several rows into one.

A list with tabs is refused if one cell holds both a line break and a tab. In a list that isn't
separated by tabs, a stray pair of quotes can still join rows, and no problem is reported.

`confirmed.log` gets a line from your tool for each confirmation: the time, the job and the
sentence.

    2027-01-07T09:14:03Z NAME 1

`gaps.json` holds your answers. It's the only file that the meter may change. It may be a link to a
file inside the folder. If it leads outside, it's reported, and no answer is read from it or saved.

Answering a gap leaves all the time before it as it was. A line that arrives late, inside an
answered gap, takes its own time out, and keeps it if you answer the part after it again. To tell
such a line from one that ended a gap, each answer is saved with `opens_gap`.

Answers that an older version saved don't have that. Where one of those begins just as another
ends, a line at that very time counts as late. So it takes its time, up to the pause limit, out of
the earlier answer. If it wasn't late, add `"opens_gap": true` to the later one.

There's one other limit. If the clock is set back into an answered gap, that answer waits for its
end. Answering a later part of it meanwhile makes the earlier part count at once.

## What's proved

The meter works out its books, which are each job's hours, earnings and work left, from your files.
These rules hold each time that it does, whatever the jobs, the log, the answers, the pause limit
and the time. Most are claims on `Books.of`, in src/books.stet. That the screen shows the books, and
keeps them up to date, is only tested.

- No moment is charged to two jobs, and all the jobs' hours fit in the time since work could have
  begun. Nothing is recorded past the meter's last reading of the clock, even if that was set back.
- A job is charged only for the wait for one of its own lines, up to the pause limit, or for a gap
  that you said was its research.
- If two lines in a row are within the pause limit, all the time between them goes to the second
  one's job, even if it confirms a sentence again. If an answered gap ends between them, that's
  proved only of the time from then on.
- Rework is time on corrections, which the usual day leaves out. The wait for a first confirmation,
  or for a batch that has one, is never rework. Any other wait that counts as work is, unless it's
  for a step. Once a job with a pass is drafted, which of its waits are rework is only tested.
- A job has earned the fee of each sentence that's been confirmed, once, and never more than it's
  worth. So revising never changes what it has earned.
- The words and the time left are those of the unconfirmed sentences, each at the speed that the job
  shows for its kind, and those of the unread sentences, at the speed of Revision.
- The unread sentences are the last ones in the job's list. A job with a pass has all of them unread
  while any is unconfirmed, and a job with no pass has none. How far a pass has got is only tested.
- An answer about a time that's past stands for all of it, except that a line of the log may take
  out up to the pause limit. How much a line takes is only tested.
- Answers that overlap, which the meter never makes, are refused when gaps.json is read.

The next rules are proved of single functions. That the meter gives those the right values, and uses
their results, is only tested.

- A sentence's fee is its words at the full rate, less the discount of the highest band it reaches.
- Pay per hour is the amount divided by the time, once that's a minute or more.
- A line that comes within the pause limit of the line or the answer's end before it has all of that
  wait, for its own job. This leaves out only a line with no usual time, after a long silence, whose
  wait begins where another answer goes on.
- A wait is shared in proportion to the usual times, and the shares never add up to more than it.
- A batch is a step exactly when it comes after the draft and confirms an unread sentence within
  reach. The first step also has to confirm the job's first sentence.
- A step reads up to the furthest sentence that it confirms within reach, and takes the newly read
  words off the unread ones. No batch adds to those, when batches are taken in time order. But a
  line that arrives late can turn a later step into a correction, and so make words unread again.
- A job isn't done while its count of unconfirmed or of unread sentences is above zero.
- A timed sentence counts toward the speed of its own kind and no other, or toward none if it has
  no words or took a second or less. Which sentences are timed, and the speeds, are only tested.
- Answering a gap changes what's said about that time, and about no other. It moves no line up to
  the gap's start into an answered gap, or out of one. That the earlier hours then stay the same is
  only tested, as are which gap a key answers and what `u` puts back.
- `h` marks a gap's first 30 minutes, or all of a shorter one, as research, and the rest as a break.
  Which job gets the research is only tested.

The compiler checks that saving an answer or taking one back is the only way that the meter changes
a file. That the file is gaps.json, and that it doesn't lead out of your folder, are checked at run
time, just before each save.

## What's only tested

The proofs begin once the files have been read, and end before anything is drawn.

A slow model (src/model.tests) is compared with the meter on weeks of made-up work. It covers which
lines of a batch were worked, how far a pass has got, which sentences and steps teach a speed, the
speeds themselves, how much time a session's first batch gets (which is how confirming again adds
time after a gap), the order of the jobs, the usual day, the working week and the finishing days.
Generated logs also test, a line at a time, that a later line never adds to the unread words.

Other tests cover reading the files, keeping the books up to date as the files and the clock change,
grouping sessions, which gap a key answers, undo, whether a job is late, the screen, and saving
answers through crashes, a full disk and a second meter. For `h` they cover which job it charges,
that both parts are saved and taken back together, and what it does to the jobs' hours.

Generated cases also test the median of uneven days, any run of `h` on a row of the list, quotes in
a list with tabs, and that no answer changes the time before its gap. Each kind of link is tried as
gaps.json, to see that nothing outside the folder changes.

## Speed

With ten years of work (1,000 jobs and 600,000 lines) it starts in under a second, and takes under
half a second over each new line. Its memory peaks at about 270 MB after one new line and one
answer. That rises to 290 MB if a line comes every second, and to 345 MB if a job's files change as
well.
