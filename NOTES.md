# Notes

## Rules that must always hold
1. No minute is charged twice. The jobs' hours never add up to more than the time that has passed,
   nor a batch's shares to more than its wait.
2. A sentence earns its fee once, so a job never earns more than it's worth. Confirming it again, as
   a correction or in the pass, counts as time on its job and earns nothing.
3. A long silence is charged to no job unless I say that it was research, apart from the usual time
   of the next batch's worked sentences, or of the words that it newly marks as read.
4. A finishing estimate counts only the sentences that are left to confirm or to read, each kind of
   work at its own speed. A job is done just when none is left.
5. Each word is read once: with the jobs unchanged, a line that's later in time never adds to the
   unread words.
6. The usual day is the median of the last 20 working days before today, however uneven they are.
   With an even number, it's halfway between the middle two.
7. What I said about a gap is never lost. One press is one answer: all of it is saved or none of it,
   and one `u` takes all of it back.
8. Answering a gap changes no job's hours before that gap, even after a restart. That doesn't cover
   an answer that's waiting for the clock. Nor does `h` change any job's earnings, or another job's
   hours, apart from research that it replaces.
9. The meter never changes my log or my job files, and never creates or changes a file outside my
   folder.

## Other rules that a user would notice
Time
- The usual time that a session's first batch is given comes off the end of the gap. If that gap has
  been answered already, the answer stands, and the batch has only the wait since.
- The seconds between a batch's own lines are work on its job, but aren't part of the shared wait.
  They're rework if they end in a repeat, even in a step.
- A line counts once it ends in a line break and its time has come. Lines may be in any order. If
  the clock is set back, the lines and answers that are now ahead of it wait for their time.
- A line for an unknown job or sentence earns nothing and is reported. Its time goes to the job that
  it names, and the first such line for a sentence counts as a first confirmation.
- A sentence that isn't known, or has no words, has no usual time. So it has no share of a batch's
  wait, and adds nothing to a batch that opens a session.

Answers
- Gaps are asked about for seven days after they end, newest first, nights included. Older ones stay
  unassigned, and can still be answered from the list of sessions.
- The row that's picked in that list stays at the same time as lines arrive.
- `r` charges the job of the sentence that ended the gap, or the last job if the silence goes on.
- An answer during a silence covers it up to that moment. What follows is a new pause or gap.
- The end of any answer, even of `h`'s research, is a sign of being back at work. So a line that's
  dated up to the pause limit after it has the wait from then.
- But after a long silence, a line with no usual time doesn't have that wait if another answer goes
  on from there. Otherwise it could take the break that `h` left.
- A late line that's dated just where one answer ends and the next begins is inside the answered
  gap, unless another line had ended the first gap at that time.
- Undo goes back through this run's answers only. It puts back what gaps.json held before, except
  where another meter has given a different answer since.

Half an hour of research
- `h`'s 30 minutes don't depend on the pause limit. With no sentence before the gap, there's no `h`.
- If research for the same job ends where the gap begins, `h` lengthens that row of the list, unless
  a line comes between them.
- `h` replaces whatever the gap that I picked had, even research for another job.
- If `h` in the list leaves no break, it isn't offered on that row until I press another key or
  pick another row.
- Its notices name both parts, on two lines if they don't fit on one.

Money
- Fees are exact, and are rounded to cents only on the screen. Currencies are never added together.
- What a job "should come to" allows for the sentences that are left and the unread words, but for
  no more research or rework.
- Everything is worked out afresh from the files, so a changed rate applies to the whole job.

Speeds
- A speed comes from the job's last 200 timed sentences of that kind. With fewer than 10 it comes
  from all jobs, and failing that it's a guess of 300 words an hour for fresh text, 600 for near
  matches, 1,200 for exact ones and 1,500 for revision.

The pass
- The first step may have the job's first sentence on any of its lines.
- A sentence with no words has to be read like any other. A job with no sentences is done, even if
  it has a pass.
- "rev 46%" is rounded down, is at most 99, and is 0 if the job has no words.

Finishing days
- Jobs are taken to be done one after another: by due date, with undated ones last, and among equals
  the one that was touched last. Each one's day includes the work of those above it.
- A job is late if its day is after its due date.
- The usual day is 5 hours until there are three working days. A day with under 15 minutes on first
  confirmations and steps isn't a working day.
- A weekday is a working day if it's worked at least half as often as the busiest. Until those days
  span more than a week, Monday to Friday count as well.
- Today has what's left of a usual day, up to midnight. A day off has none until it has had its 15
  minutes.

Narrow windows
- The table's columns are chosen by all of the jobs, even those that are scrolled out of sight. The
  names are given room for at least the heading "Job" before another column is kept.
- Job, Per hour and Finish always stay. Only names are cut, unless those last two alone don't fit.
- The count of other gaps is shown only if it fits on one line with the whole question. Lines end
  between the question's times and its length, and between keys, so none of those is split.
- The details, the status line, notices and the other pages may be cut.

Files
- The files are looked at every second. A bad line or job is reported and left out.
- A file is read again when its size, time or inode changes. An edit that keeps all three, as a
  second one within 2 seconds can on a FAT disk, is missed until the next change or start.
- A damaged gaps.json is reported and never overwritten, so no answer is taken until it's mended.
  One in which two answers overlap counts as damaged.
- A link that leads out of the folder isn't followed, nor is a job's file that leads out of jobs/.
- A rate has up to four decimal places and is at most a million, as are a sentence's words. A
  sentence's id has no spaces, a log's times are from 1970 on, and `--pause` is from 1s to 12h.
