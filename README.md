# Translator's Working Meter

A full-screen work clock that runs by itself. It follows a log of confirmed sentences, groups them
into sessions, learns your speeds for fresh text, near matches and revision, and shows what each job
is really paying per hour and when it's likely to be finished.

```
● 1:27:43 in this session, on office-lease                       Thu 7 Jan 17:09
11:23 █████████████████????????????████████████████▓▓▓▓▓▓▓██████████████████ now
█ work 4h 10m  ▓ research 34m  ? unassigned 1h 01m
╭ Jobs ────────────────────────────────────────────────────────────────────────╮
│ Job                      Done  Worked     Earned  Per hour Finish            │
│ office-lease              18%  3h 08m  95.58 EUR 30.45 EUR Mon 11 Jan, late  │
│ pump-manual               41% 11h 11m 464.38 EUR 41.54 EUR Fri 15 Jan, late  │
│ hotel-brochure           100%  6h 09m 277.75 EUR 45.18 EUR done              │
╰──────────────────────────────────────────────────────────────────────────────╯
What was Thu 7 Jan 12:45 - 13:46 (1h 01m)?                    12 more after this
r research for pump-manual   c another client   b break
```

## Running it

    stet build
    demo/sample_desk.py tmp/desk    # makes three jobs and a week of work, with Python 3
    tmp/main tmp/desk

To confirm a sentence while it runs, as a translation tool would:

    echo "$(date -u +%FT%TZ) office-lease 51" >> tmp/desk/confirmed.log

| Key | What it does |
|-|-|
| `r` `c` `b` | Assigns the gap in question to research, another client or a break |
| `R` | Assigns a gap between two jobs to research for the earlier one |
| `u` | Takes back the last answer |
| `j` `s` `p` | Shows the jobs, the sessions and gaps, or any problems with the files |
| Up, Down | Picks a job for its details, or any gap to answer or change it |
| `q` | Quits |

A wait of up to 15 minutes for a sentence counts as work on its job. A longer one is a gap. To
change that limit, add an option such as `--pause 10m`. The meter needn't be running while you work.

## Your folder

`jobs/NAME.json` has a job's terms. Only the rate per word is required. Here a match of 75% to 99%
pays 40% less, and an exact match pays 90% less.

    {"rate": 0.12, "currency": "EUR", "due": "2027-01-15",
     "discounts": [{"from": 75, "off": 40}, {"from": 100, "off": 90}]}

`jobs/NAME.csv` has each sentence's id, its words, and its match with earlier work as a percentage.
Other columns are ignored.

    sentence,words,match
    1,14,0
    2,9,85

`confirmed.log` gets a line from your tool for each confirmation: the time, the job and the sentence.

    2027-01-07T09:14:03Z NAME 1

`gaps.json` holds your answers. It's the only file that the meter may change.

## What's proved

- No two stretches of recorded time overlap. A job's hours are the sum of its own stretches, and all
  the jobs' hours never come to more than the time that has passed.
- A stretch that's a break, another client's or unassigned is charged to no job.
- A pause goes whole to the sentence that ends it, and no sentence gets more than the pause limit.
- A sentence's fee is earned at its first confirmation and never again, so a job never earns more
  than it's worth. A fee is never negative or above the full rate.
- Timing one kind of work never changes the timings of another. The time left is the sum of the
  unconfirmed sentences' words, each at the speed of its kind.
- Answering a gap changes what's said about that time, and about no other.

The replay that feeds the log to those rules is only tested, against a slow model and examples. That
includes that confirming again adds time. So are reading the files, choosing a discount, learning
the speeds and the working week, pay per hour, finishing days, the screen, and saving answers through
crashes, a full disk and a second meter. The limit on which files it may change is checked at run
time.

With ten years of work (1,000 jobs and 600,000 lines) it starts in about a second, takes about half a
second over each new line, and uses 190 MB.
