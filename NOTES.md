# Notes

## Open questions
- **Where does the log come from?** The spec names no translation tool and no format. The meter
  reads plain files of its own design, so a real tool needs a hook or an export that writes them.
- **What is revision?** It's taken to be going over a translation that already exists: a 100% match,
  or a sentence that's confirmed again. A match of 75% to 99% is near, and a lower one is fresh.
- **Does research lower a job's pay per hour?** It's taken to, since the job needed that time.
  Another client's time and breaks don't.

## Rules that must always hold
1. No minute is charged to two jobs, and the jobs' hours never add up to more than the time that
   has passed.
2. A sentence earns its fee once, however often I confirm it, so a job never earns more than it's
   worth.
3. Confirming a sentence again still counts as time spent on its job.
4. A long silence is charged to no job unless I say that it was research, apart from the time that
   the next sentence must have taken.
5. A finishing estimate counts only the sentences that are left, each kind at its own speed.
6. What I said about a gap is never lost, and the meter never changes my log or my job files.
