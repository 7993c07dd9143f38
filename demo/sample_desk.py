#!/usr/bin/env python3
"""Makes a folder with three jobs and a week of made-up work that ends a little while ago."""
import json
import random
import sys
from datetime import date, datetime, timedelta, timezone
from pathlib import Path

if len(sys.argv) != 2 or Path(sys.argv[1]).exists():
    sys.exit("usage: sample_desk.py NEW_FOLDER")

desk = Path(sys.argv[1])
(desk / "jobs").mkdir(parents=True)
rng = random.Random(7)


def make_job(name, rate, days_until_due, sentences, matches, seconds_a_word, revised=None):
    """Returns each line's job and sentence, and the seconds that it will take.

    If the job has a pass, `revised` is how many sentences of that have been read.
    """
    terms = {
        "rate": rate,
        "currency": "EUR",
        "due": str(date.today() + timedelta(days_until_due)),
        "discounts": [{"from": 75, "off": 40}, {"from": 95, "off": 70}, {"from": 100, "off": 90}],
    }
    if revised is not None:
        terms["revise"] = True
    rows = [(n, rng.randint(4, 24), rng.choice(matches)) for n in range(1, sentences + 1)]
    (desk / f"jobs/{name}.json").write_text(json.dumps(terms) + "\n")
    lines = [f"{n},{words},{match}\n" for n, words, match in rows]
    (desk / f"jobs/{name}.csv").write_text("sentence,words,match\n" + "".join(lines))

    def effort(match):
        return seconds_a_word * (0.3 if match == 100 else 0.6 if match >= 75 else 1)

    work = [(name, n, words * effort(match) * rng.uniform(0.6, 1.5)) for n, words, match in rows]

    # The pass confirms the first sentence, and then every fifth.
    reading = 0
    for n, words, _ in rows[: revised or 0]:
        reading += words * rng.uniform(2, 4)
        if n % 5 == 1:
            work.append((name, n, reading))
            reading = 0
    return work


brochure = make_job("hotel-brochure", 0.11, 1, 180, [0], 8, revised=86)
manual = make_job("pump-manual", 0.14, 6, 900, [0, 0, 80, 96, 100], 10)
lease = make_job("office-lease", 0.16, 3, 260, [0, 0, 0, 85], 15)
work = brochure[:180] + manual[:380] + lease[:50] + brochure[180:]

# The log is written backward from now, in three sessions a day.
log, at, worked, sessions = [], datetime.now(timezone.utc) - timedelta(minutes=2), 0, 0
for job, sentence, seconds in reversed(work):
    for took in [seconds / 3, seconds] if rng.random() < 0.1 else [seconds]:
        log.append(f"{at:%Y-%m-%dT%H:%M:%SZ} {job} {sentence}\n")
        at -= timedelta(seconds=took)
        worked += took
    if worked > 80 * 60:
        worked, sessions = 0, sessions + 1
        at -= timedelta(minutes=rng.randint(25, 70) if sessions % 3 else 18 * 60 + 20)

(desk / "confirmed.log").write_text("".join(reversed(log)))
