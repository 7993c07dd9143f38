import ./answers { Assignment }
import ./books { Books }
import ./samples { log_of, monday, sample_job }

fn diary_of(lines: [(Duration, Str, Str)]) -> List<Entry> {
  Books.of([sample_job("a"), sample_job("b")], log_of(lines), [], 15m, monday + 100h).diary
}

fn minutes(entry: Entry) -> (Int, Int) {
  ((entry.from() - monday) / 1m, (entry.until() - monday) / 1m)
}

test "a session runs across jobs, and ends at a long silence" {
  diary = diary_of([(2m, "a", "f1"), (5m, "b", "f1"), (9m, "a", "f1"), (60m, "b", "f2")])
  expect diary.map(minutes) == [(0, 9), (9, 58), (58, 60)]
  expect diary[0] is :session(first) and first.jobs == Map.of_pairs([("a", 6m), ("b", 3m)])
  expect diary[1] is :gap(_) and diary[2] is :session(_)
}

test "a silence becomes a gap while it's still going on" {
  diary = diary_of([(0m, "a", "f1")])
  expect open_gap(diary, 15m, monday + 15m) is none
  expect open_gap(diary, 15m, monday + 16m) is some(gap) and minutes(:gap(gap)) == (0, 16)
  expect open_gap([], 15m, monday) is none
}

test "gaps are asked about for a week, newest first, and know the jobs on each side" {
  diary = diary_of([(0m, "a", "f1"), (62m, "a", "f2"), (63m, "b", "f1"), (122m, "a", "f3")])
  expect unanswered(diary, monday + 169h).map(gap => (gap.job_before, gap.job_after))
    == [("b", "a"), ("a", "a")]
  expect unanswered(diary, monday + 169h + 1s).map(gap => minutes(:gap(gap))) == [(63, 120)]
}

test "every part of a silence knows the jobs on each side" {
  said = [1h, 2h].map(until => Assignment {
    from: monday + until - 1h,
    until: monday + until,
    answer: :rest,
  })

  log = log_of([(0m, "a", "f1"), (3h, "b", "f1")])
  diary = Books.of([sample_job("a"), sample_job("b")], log, said, 15m, monday + 3h).diary
  expect diary.size == 5
  expect diary[1..4].all(
    entry => entry is :gap(gap) and gap.job_before == "a" and gap.job_after == "b"
  )
}
