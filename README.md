# Translator's Working Meter

This is a work clock for a freelance translator who is paid by the word. It shows what each job is
really paying per hour, and on which day it's likely to be finished. You never start or stop it. It
reads a log of the sentences that you've confirmed, works out when you were working, and learns your
speeds for fresh text, near matches, exact matches and revision. After a long silence it asks what
you were doing, and you answer with one key. It fills a terminal window, of which this is a part:

```
● 1:24:15 in this session, on hotel-brochure                     Thu 7 Jan 21:22
15:27 ████████████████????????████████████████?????????????█████████████████ now
█ work 4h 04m  ? unassigned 1h 50m
╭ Jobs ────────────────────────────────────────────────────────────────────────╮
│ Job                      Done  Worked     Earned  Per hour Finish            │
│ hotel-brochure        rev 46%  7h 09m 277.75 EUR 38.87 EUR tomorrow          │
│ office-lease              16%  2h 12m  84.42 EUR 38.36 EUR Tue 12 Jan, late  │
│ pump-manual               41% 11h 03m 444.08 EUR 40.19 EUR Fri 15 Jan, late  │
╰──────────────────────────────────────────────────────────────────────────────╯
What was Thu 7 Jan 18:51 - 19:58 (1h 07m)?                    14 more after this
r research for office-lease   c another client   b break
h 30m research for office-lease
```

## A first job

The meter reads one folder, in which you make two files for each job and one log for them all. These
commands build the meter, make a job of four sentences, confirm three of them, and start it. Run
them from the top of this project.

```sh
stet build
mkdir -p tmp/desk/jobs
echo '{"rate": 0.12, "currency": "EUR"}' > tmp/desk/jobs/lease.json
cat > tmp/desk/jobs/lease.csv <<END
sentence,words,match
1,10,0
2,20,0
3,10,0
4,10,0
END
cat > tmp/desk/confirmed.log <<END
2027-01-04T09:02:00Z lease 1
2027-01-04T09:06:00Z lease 2
2027-01-04T09:08:00Z lease 3
END
tmp/main tmp/desk
```

The lease is 80% done, and has earned 4.80 EUR in 8 minutes, which is 36.00 EUR an hour. The meter
asks about the silence since then, so press `b` to call it a break. Now confirm the last sentence
from a second terminal, as a translation tool would:

```sh
echo "$(date -u +%FT%TZ) lease 4" >> tmp/desk/confirmed.log
```

Within a second the lease is done, and has earned 6.00 EUR. Press `q` to quit.

To see a week of made-up work on three jobs, run `demo/sample_desk.py tmp/sample`, which needs
Python 3, and then `tmp/main tmp/sample`.

## Your folder

**`jobs/NAME.json` has a job's terms.** Only the rate per word is required. In this example, a match
of 75% to 99% pays 40% less, an exact match pays 90% less, and anything else pays in full. `revise`
says whether you'll read the job through before delivery, and is false if you leave it out.

    {"rate": 0.12, "currency": "EUR", "due": "2027-01-15", "revise": true,
     "discounts": [{"from": 75, "off": 40}, {"from": 100, "off": 90}]}

**`jobs/NAME.csv` lists the job's sentences.** Each row has a sentence's id, its words, and its
match with earlier work as a percentage. A 100% match is exact, one of 75% to 99% is near, and a
lower one is fresh text. Other columns are ignored.

    sentence,words,match
    1,14,0
    2,9,85

A list may be separated by commas, semicolons, tabs or bars (`|`). With any of those, quotes follow
CSV's rules: a cell that begins with `"` runs to the closing one, even on a later line, and a `"`
inside it is doubled. A list with tabs is refused if one cell holds both a line break and a tab.

**`confirmed.log` gets a line each time that you confirm a sentence.** The line has the time, the
job's name and the sentence's id.

    2027-01-07T09:14:03Z NAME 1

These formats are the meter's own, so your translation tool needs a hook or an export that writes
them. The meter needn't be running while you work.

**`gaps.json` holds your answers.** The meter makes it, and it's the only file that the meter may
change. It may be a link to a file inside the folder. If it leads outside, it's reported, and no
answer is read from it or saved.

## Using the meter

A wait of up to 15 minutes for a sentence counts as work on that sentence's job. A longer one is a
gap, and the meter asks what it was. To change this pause limit, add an option such as
`--pause 10m`. Research adds to a job's hours, and so lowers its pay per hour. Time for another
client and breaks don't.

| Key | What it does |
|-|-|
| `r` `c` `b` | Assigns the gap in question to research, another client or a break |
| `R` | Assigns a gap between two jobs to research for the earlier one |
| `h` | Assigns its first 30 minutes to research for the job before it, and the rest to a break |
| `u` | Takes back the last answer |
| `j` `s` `p` | Shows the jobs, the sessions and gaps, or any problems with the files |
| Up, Down | Picks a job for its details, or any gap to answer or change it |
| `q` | Quits |

If you end the day by looking up terms, press `h` on the night's gap. The list then has a row for
the research and one for the break, and you can change either. `h` on the break adds another half
hour. A gap of 30 minutes or less is all research. One `u` takes back both parts.

In the list, `h` picks the break that it leaves, so each press adds half an hour. Once there's no
break left, pressing it again does nothing. If you pick a row of research yourself, `h` cuts it to
30 minutes.

Answering a gap leaves the time before it as it was. A line of the log that arrives late, inside an
answered gap, takes its own time out of the answer, and keeps it if you answer the part after it
again. A line that ends an answered gap takes nothing out. To tell those two apart, each answer is
saved with a field named `opens_gap`.

Finishing days go by your usual day and your working week, which the meter learns from the log. The
usual day leaves out research and rework, which is time spent correcting sentences that you had
already confirmed.

The window can be as narrow as 40 columns. The table then leaves out Earned, Worked and Done, in
that order, until the names have 12 columns or fit whole, and the question takes more lines.

## Saving several sentences at once

If your tool logs sentences when you save, they arrive as a batch: a run of lines for one job, next
to each other in time order, each a second or less after the one before. Lines with equal times keep
the log's order, and a line by itself is a batch of one. The log can't say which lines you worked on
and which the tool filled in, so the meter goes by one rule.

- The worked sentences are that of the first line, and each later one that's confirmed for the first
  time and is under a 100% match. The other lines are taken as filled in, and teach no speed.
- A sentence's usual time is what its words would take at the speeds that held before the batch.
- The wait before the batch is shared among its worked sentences in proportion to their usual times.
  Each share counts as one timed sentence of its own kind.
- A repeat is a correction, unless its batch is a step of a pass (see below). As a batch's first
  line it has a share, by the speed of exact matches, but it never teaches a speed.
- A share of a second or less teaches nothing. Nor does a batch that opens a session, or is the
  first after an answered gap.
- A batch that opens a session is given the usual time of all its worked sentences together, up to
  the pause limit.

## The revision pass

If you read a job through before delivery, put `"revise": true` in its terms. It then gets one pass,
whose unread words count in the time to go, what the job should come to and the finishing days.

1. Finish the draft. That ends with the batch that leaves no sentence unconfirmed, and Done then
   shows the share of the words that you've read, from "rev 0%".
2. **To begin the pass,** confirm the job's first sentence again, in a later batch.
3. Read in the order of the job's list, and confirm again whatever you change.
4. **To end the pass,** confirm the job's last sentence, even if it needs no change. The job is then
   done.

A batch that confirms an unread sentence within reach is a step. It marks the furthest such
sentence, and all before it, as read. The next unread sentence is always within reach. A later one
is if the words newly read come to 200 a minute or less, by the clock, since the previous step or
else the draft's end. Any other repeat is a correction, which adds time and marks nothing.

A step teaches the speed of Revision, as one timed sentence that has all the words that it marks and
its batch's whole wait. One that opens a session is given the usual time of those words, up to the
pause limit. The usual day counts the wait for each batch that's a step or has a first confirmation.

## Limits

These can make a speed or the hours wrong:

- A correction takes the time of the work that it interrupts, and so can inflate a speed greatly.
- Exact matches that you check within a batch aren't timed. Their time goes to its worked sentences.
- Confirming many sentences in bulk can look like fast work.
- If you save less often than the pause limit, raise it with `--pause`. Otherwise each save follows
  a gap, and teaches no speed.

These can mislead the meter about a pass:

- A fix further on, but within reach, looks like reading up to there. After a night, that can be
  anywhere in the job.
- After a night, a fix to the last sentence ends a pass that has begun. So does a first step in
  which the tool fills that sentence in.
- Reading past the pause limit without confirming anything is a gap. So confirm the sentence that
  you've reached now and then.
- A sentence that's added later reopens the draft, and the pass starts over.

These can make a finishing day wrong:

- An abandoned job delays the others until its files go.
- Weeks away aren't allowed for, and two days a week apart can set the working week.

These concern a job's files:

- A new job with an old job's name takes over that job's lines in the log. A renamed job leaves its
  research under the old name.
- A NAME.csv with no NAME.json is left out without a message.
- In a list that isn't separated by tabs, a stray pair of quotes can join several rows into one, and
  no problem is reported. A speech in a column of source text can do that.

These concern your answers:

- If the folder is spelled `desk/.` and gaps.json is a link inside it, that's reported, and no
  answer is read or saved.
- If the clock is set back into an answered gap, that answer waits for its end. Answering a later
  part of it meanwhile makes the earlier part count at once.
- Answers that an older version saved don't have `opens_gap`. Where one of those begins just as
  another ends, a line at that very time counts as late. So it takes its time, up to the pause
  limit, out of the earlier answer. If it wasn't late, add `"opens_gap": true` to the later one.

## What's proved

The meter works out its books, which are each job's hours, earnings and work left, from your files.
These rules hold each time that it does, whatever the jobs, the log, the answers, the pause limit
and the time. Most are claims on `Books.of`, in src/books.stet.

- No moment is charged to two jobs, and all the jobs' hours fit in the time since work could have
  begun. Nothing is recorded past the meter's last reading of the clock, even if that was set back.
- A job is charged only for the wait for one of its own lines, up to the pause limit, or for a gap
  that you said was its research.
- If two lines in a row are within the pause limit, all the time between them goes to the second
  one's job, even if it confirms a sentence again. If an answered gap ends between them, that's
  proved only of the time from then on.
- The wait for a first confirmation, or for a batch that has one, is never rework. Any other wait
  that counts as work is rework, unless its job has a pass and the draft has ended.
- A job has earned the fee of each sentence that's been confirmed, once, and never more than it's
  worth. So revising never changes what it has earned.
- The words and the time left are those of the unconfirmed sentences, each at the speed that the job
  shows for its kind, and those of the unread sentences, at the speed of Revision.
- The unread sentences are the last ones in the job's list. A job with a pass has all of them unread
  while any is unconfirmed, and a job with no pass has none.
- An answer about a time that's past stands for all of it, except that a line of the log may take
  out up to the pause limit.
- Answers that overlap, which the meter never makes, are refused when gaps.json is read.

The next rules are proved of single functions.

- A sentence's fee is its words at the full rate, less the discount of the highest band it reaches.
- Pay per hour is the amount divided by the time, once that's a minute or more.
- If a line comes within the pause limit of the line before it, or of an answer's end, its job gets
  all of that wait. This leaves out only a line with no usual time, after a long silence, whose wait
  begins where another answer goes on.
- A wait is shared in proportion to the usual times, and the shares never add up to more than it.
- A batch is a step exactly when it comes after the draft and confirms an unread sentence within
  reach. The first step also has to confirm the job's first sentence.
- A step reads up to the furthest sentence that it confirms within reach, and takes the newly read
  words off the unread ones. No batch adds to those, when batches are taken in time order. But a
  line that arrives late can turn a later step into a correction, and so make words unread again.
- A job isn't done while its count of unconfirmed or of unread sentences is above zero.
- A timed sentence counts toward the speed of its own kind and no other, or toward none if it has
  no words or took a second or less.
- Answering a gap changes what's said about that time, and about no other. It moves no line up to
  the gap's start into an answered gap, or out of one.
- `h` marks a gap's first 30 minutes, or all of a shorter one, as research, and the rest as a break.

The compiler checks that saving an answer or taking one back is the only way that the meter changes
a file. That the file is gaps.json, and that it doesn't lead out of your folder, are checked at run
time, just before each save.

## What's only tested

The proofs begin once the files have been read, and end before anything is drawn. Where a rule is
proved of a single function, it's only tested that the meter gives that function the right values
and uses its result.

A slow model (src/model.tests) is compared with the meter on weeks of made-up work. It covers:

- which lines of a batch were worked, which sentences and steps teach a speed, and the speeds;
- how much time a session's first batch gets, which is how confirming again adds time after a gap;
- how much time a late line takes out of an answer;
- how far a pass has got, and which waits are rework once a job with a pass is drafted;
- the order of the jobs, the usual day, the working week and the finishing days.

Generated cases test that no answer changes the hours before its gap, and that a later line never
adds to the unread words. They also test what `u` puts back, any run of `h` on a row of the list,
the median of uneven days, and quotes in a list with tabs.

Other tests cover reading the files, grouping sessions, which gap a key answers, and whether a job
is late. They check that the screen shows the books, and keeps them up to date as the files and the
clock change. For `h` they cover which job gets the research, what it does to the jobs' hours, and
that both parts are saved and taken back together. Answers are saved through crashes, a full disk
and a second meter. Each kind of link is tried as gaps.json, to see that nothing outside the folder
changes.

## Speed

With ten years of work (1,000 jobs and 600,000 lines) it starts in under a second, and takes under
half a second over each new line. Its memory peaks at about 270 MB after one new line and one
answer. That rises to 290 MB if a line comes every second, and to 345 MB if a job's files change as
well.
