// Saving several sentences at once.
import clock { FakeClock }
import system { FakeDisk }
import ./driver { add_job, save_after, start_meter }
import ./samples { log_of, mixed_list, sample_job }

with Fs, Disk, FileInfo, FileControl = FakeDisk.new(), Clock = FakeClock.new()

test "a batch goes on while its job's lines are a second or less apart" {
  lines = log_of([
    (0s, "a", "f1"),
    (1s, "a", "f2"),
    (2s, "a", "f3"),
    (3001ms, "a", "f4"),
    (3001ms, "b", "f1"),
    (3001ms, "a", "f5"),
  ])

  expect List.filled_by(lines.size, first => begun_by(lines, first).size) == [3, 0, 0, 1, 1, 1]
}

fn ten_words(kind: Kind) -> Worked { Worked { kind, words: 10 } }

test "an unknown sentence isn't worked, and nor is a later repeat or exact match" {
  sentences = sample_job("a").sentences
  batch = log_of(["x", "e1", "f1", "y", "f1", "n1"].map(id => (0s, "a", id)))
  expect worked_sentences(batch, sentences, sentences) == [ten_words(:fresh), ten_words(:near)]
  expect worked_sentences(batch[1..3], sentences, sentences)
    == [ten_words(:exact), ten_words(:fresh)]
}

expect shares(6m, [2m, 0s, 1m]) == [4m, 0s, 2m]
expect shares(6m, [0s, 0s]) == [0s, 0s]

test "the longest sentences at the slowest speed still only share their wait" {
  expect shares(100m, List.filled(100, 12h * 1_000_000)) == List.filled(100, 1m)
}

fn ids(letter: Str, first: Int, count: Size) -> List<Text> {
  List.filled_by(count, index => "{letter}{first + index}")
}

// Logs these batches of the lease's sentences.
fn save_every(interval: Duration, batches: [List<Text>]) {
  for batch in batches { save_after(interval, batch) }
}

test "saving every five sentences shows the speed at which they were translated" {
  add_job("lease", mixed_list(200))
  save_every(10m, List.filled_by(13, batch => ids("f", 5 * batch + 1, 5)))
  start_meter().expect_shown([
    "Fresh text 1,350 4h 30m 300 this job",
    "2h 10m 78.00 EUR 36.00 EUR",
    "should come to 36.00 EUR an hour",
  ])
}

test "exact matches that follow a sentence in its batch were filled in" {
  add_job("lease", mixed_list(12, exact: 36))
  save_every(3m, List.filled_by(12, batch => ids("f", batch + 1, 1) + ids("e", 3 * batch + 1, 3)))
  start_meter().expect_shown([
    "Fresh text 0 0m 200 this job",
    "Exact matches 0 0m 1,200 a guess",
    "lease 100% 35m",
  ])
}

test "a batch's wait is shared by its sentences' usual times" {
  add_job("lease", mixed_list(11, near: 10))
  pairs = List.filled_by(10, batch => ids("f", batch + 2, 1) + ids("n", batch + 1, 1))
  save_every(6m, [ids("f", 1, 1)] + pairs)
  start_meter().expect_shown([
    "Fresh text 0 0m 150 this job",
    "Near matches 0 0m 300 this job",
    "lease 100% 1h 02m",
  ])
}

test "a repeat has a share only as its batch's first line" {
  add_job("lease", mixed_list(11))
  first = ids("f", 1, 1)
  save_every(5m, [first] + List.filled_by(10, batch => first + ids("f", batch + 2, 1) + first))
  start_meter().expect_shown([
    "Exact matches 0 0m 1,200 a guess",
    "Fresh text 0 0m 150 this job",
    "lease 100% 52m 13.20 EUR",
  ])
}

test "a batch that opens a session gets its usual time, up to the pause limit" {
  (count, figures) = each((5, "10m 6.00 EUR 36.00 EUR"), (10, "15m 12.00 EUR 48.00 EUR"))
  add_job("lease", mixed_list(count))
  save_every(0s, [ids("f", 1, count)])
  start_meter().expect_shown(["lease 100% {figures}", "Fresh text 0 0m 300 a guess"])
}

test "two jobs' lines are two batches, even at the same time" {
  add_job("manual", mixed_list(1))
  add_job("lease", mixed_list(3))
  save_after(0s, ["f1"], "manual")
  save_after(0s, ["f1", "f2", "f3"])
  start_meter().expect_shown(["manual 100% 2m", "lease 100% 0m 3.60 EUR"])
}
