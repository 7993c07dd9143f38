# Notes

## Open questions
- Does rule 14 cover an answer that's waiting because the clock was set back? I took it not to. If
  I answer the gap after a late line inside it, the part before the line is over, and counts at
  once. Rule 6 keeps that part, and it would have counted anyway when the clock caught up.

## Rules that must always hold
1. No minute is charged to two jobs, and the jobs' hours never add up to more than the time that
   has passed.
2. A sentence earns its fee once, however often I confirm it, so a job never earns more than it's
   worth.
3. Confirming a sentence again still counts as time spent on its job.
4. A long silence is charged to no job unless I say that it was research, apart from the time that
   the next sentence, the worked sentences of the next batch, or the words that it newly marks as
   read, must have taken.
5. A finishing estimate counts only the sentences that are left to confirm or to read, each kind of
   work at its own speed.
6. What I said about a gap is never lost, and the meter never changes my log or my job files.
7. A batch's shares never add up to more than its wait.
8. Revising never changes what a job has earned.
9. Each word is read once: with the jobs unchanged, a line that's later in time never adds to the
   unread words.
10. A job with a pass is never done while a sentence is unconfirmed or unread.
11. One press is one answer: all of it is saved or none of it, and one `u` takes all of it back.
12. `h` changes no job's earnings and no other job's hours, apart from research that it replaces.
13. The usual day is the median of the last 20 working days, however uneven they are.
14. Answering a gap changes no job's hours before that gap, even after a restart.
15. The meter never creates or changes a file outside my folder.

## Other rules that a user would notice
Time
- The wait for a sentence goes to that sentence's job, even if the one before was another job's.
- The usual time that a session's first batch is given comes off the end of the gap. If that gap has
  been answered already, the answer stands, and the batch has only the wait since.
- The wait for a batch is rework, all of it, unless the batch is a step or has a first confirmation.
  The first line for a sentence counts as one even if the sentence or its job isn't known.
- The seconds between a batch's own lines are work on its job, but aren't part of the shared wait.
  They're rework if they end in a repeat, even in a step.
- `r` charges the job of the sentence that ended the gap, or the last job if the silence goes on.
- An answer during a silence covers it up to that moment. What follows is a new pause or gap.
  Answering is a sign of being back at work, so a wait from then of up to the pause limit goes to
  the next sentence's job.
- Gaps are asked about for seven days, newest first, nights included. Older ones stay unassigned,
  and can still be answered from the list of sessions.
- The row that's picked in that list stays at the same time as lines arrive.
- A line that arrives late inside an answered gap takes its own time out, and the rest stands. It
  keeps that time when I answer the part after it again.
- A late line that's dated just where one answer ends and the next begins is inside too, unless
  another line had ended the first gap at that time.
- A line that ends an answered gap takes nothing out of it, whatever I say about the gap after it.
- If the clock is set back, the lines and answers that are now ahead of it wait for their time.
- Undo goes back through this run's answers only. It puts back what gaps.json held before, except
  where another meter has given a different answer since.

Half an hour of research
- `h` charges the first 30 minutes of the gap, whatever the pause limit, to the job of the last
  sentence before it. The rest is a break. With no sentence before the gap, there's no `h`.
- A gap of 30 minutes or less is all research, and so is a silence that has lasted no longer yet.
- If research for the same job ends where the gap begins, `h` lengthens that row of the list, unless
  a line comes between them.
- `h` replaces whatever the gap that I picked had, even research for another job.
- If `h` in the list leaves no break, it isn't offered on that row until I press another key or
  pick another row.
- The end of the research is like the end of any answer, so a line that arrives late, dated up to
  the pause limit after it, has the wait from then.
- But after a long silence, a line with no usual time doesn't have the wait from an answer's end if
  another answer goes on from there. Otherwise it could take the break that `h` left.
- Its notices name both parts, on two lines if they don't fit on one.

Money
- Of a job's discounts, the highest band that a sentence reaches applies. With none, it pays in
  full.
- Fees are exact, and are rounded to cents only on the screen. Currencies are never added together.
- Research lowers a job's pay per hour. Another client's time and breaks don't.
- Pay per hour appears once a job has a minute of work. What it "should come to" allows for the
  sentences that are left and the unread words, but for no more research or rework.
- Everything is worked out afresh from the files, so a changed rate applies to the whole job.

Speeds
- A 100% match is exact, one of 75% to 99% is near, and a lower one is fresh. Those speeds learn
  only from first confirmations. Revision is the pass, and learns only from its steps.
- A correction teaches no speed. It has the usual time of an exact match, and so its share of a
  batch that it begins.
- A speed comes from the job's last 200 timed sentences of that kind. With fewer than 10 it comes
  from all jobs, and failing that it's a guess of 300 words an hour for fresh text, 600 for near
  matches, 1,200 for exact ones and 1,500 for revision.
- A sentence with no words has no share of a wait, and teaches no speed.

The pass
- Reach is counted by the clock, so breaks, nights and other jobs' time all add to it. A correction
  doesn't start the count again.
- A line that arrives late is replayed in its place. If it's a step, the next one's reach is counted
  from it, so what had been a step can become a correction, and words can be unread again.
- The first step may have the job's first sentence on any of its lines.
- A sentence with no words has to be read like any other. A job with no sentences is done, even if
  it has a pass.
- "rev 46%" is rounded down, is at most 99, and is 0 if the job has no words.

Finishing days
- Jobs are taken to be done one after another: by due date, with undated ones last, and among equals
  the one that was touched last. Each one's day includes the work of those above it.
- The usual day goes by the working days before today, and is 5 hours until there are three. With an
  even number, it's halfway between the middle two.
- It counts only time on first confirmations and steps, so it allows for the usual research and
  rework. A day with under 15 minutes of that isn't a working day.
- A weekday is a working day if it's worked at least half as often as the busiest. Until those days
  span more than a week, Monday to Friday count as well.
- Today has what's left of a usual day, up to midnight. A day off has none until it has had its 15
  minutes.
- A job is done when every sentence has been confirmed, and read too if it has a pass. It's late if
  its day is after its due date.

Narrow windows
- The table's columns are chosen by all of the jobs, even those that are scrolled out of sight. The
  names are given room for at least the heading "Job" before another column is kept.
- Job, Per hour and Finish always stay. Only names are cut, unless those last two alone don't fit.
- The count of other gaps is shown only if it fits on one line with the whole question. Lines end
  between the question's times and its length, and between keys, so none of those is split.
- The details, the status line, notices and the other pages may be cut.

Files
- The formats are the meter's own, so a translation tool needs a hook or an export that writes them.
- The files are looked at every second. A bad line or job is reported and left out.
- A file is read again when its size, time or inode changes. An edit that keeps all three, as a
  second one within 2 seconds can on a FAT disk, is missed until the next change or start.
- A line counts once it ends in a line break and its time has come. Lines may be in any order.
- A line for an unknown job or sentence earns nothing and is reported. Its time goes to the job
  that it names, and to no other. It has no usual time, so it has no share of a batch's wait,
  and adds nothing to a batch that opens a session.
- A damaged gaps.json is reported and never overwritten, so no answer is taken until it's mended.
  One in which two answers overlap counts as damaged, and so does one that leads out of the folder.
- A link that leads out of the folder isn't followed, nor is a job's file that leads out of jobs/.
- A rate has up to four decimal places and is at most a million, as are a sentence's words. A
  sentence's id has no spaces, a log's times are from 1970 on, and `--pause` is from 1s to 12h.
