import clock { FakeClock }
import system { FakeDisk }
import ./driver { add_job, confirm, down, meter_at, save_after, start_meter }
import ./samples { mixed_list, monday }

with Fs, Disk, FileInfo, FileControl = FakeDisk.new(), Clock = FakeClock.new()

fn Speeds.repeat(edit self, times: Int, kind: Kind, words: Size, took: Duration) {
  for _ in 0..times { @learn(kind, words, took) }
}

test "each kind has its own speed" {
  var speeds = Speeds.new()
  speeds.repeat(10, :fresh, 10, 90s)
  speeds.repeat(10, :exact, 10, 10s)
  expect Kind.all.map(kind => speeds.per_word(kind)) == [9s, none, 1s, none]
}

test "a speed is the time for all of the words, so a short sentence counts for little" {
  var speeds = Speeds.new()
  speeds.repeat(5, :near, 1, 20s)
  speeds.repeat(5, :near, 39, 180s)
  expect speeds.per_word(:near) == 5s
}

test "a speed follows the latest 200 sentences" {
  var speeds = Speeds.new()
  speeds.repeat(500, :fresh, 10, 210s)
  speeds.repeat(199, :fresh, 10, 10s)
  expect speeds.per_word(:fresh) == 1100ms
}

test "a second or less teaches nothing, and nor does a sentence with no words" {
  var speeds = Speeds.new()
  speeds.repeat(10, :fresh, 10, each(0s, 999ms, 1s))
  speeds.repeat(10, :fresh, 0, 1m)
  expect speeds.per_word(:fresh) is none
}

test "a job's own speed comes first, then that of all jobs, and then a guess" {
  var own = Speeds.new(), overall = Speeds.new()
  own.repeat(9, :fresh, 10, 200s)
  expect pace(:fresh, own, overall) == Pace { per_word: 12s, source: :guess }
  overall.repeat(10, :fresh, 10, 70s)
  expect pace(:fresh, own, overall) == Pace { per_word: 7s, source: :all_jobs }
  own.learn(:fresh, 10, 200s)
  expect pace(:fresh, own, overall) == Pace { per_word: 20s, source: :this_job }
}

test "the fastest speed that can be learned can be shown" {
  var speeds = Speeds.new()
  speeds.repeat(200, :fresh, 1_000_000, 1s + 1us)
  expect pace(:fresh, speeds, speeds).words_per_hour() == 3_600_000_000
}

test "a job's details say where a speed comes from, and how long is left" {
  add_job("lease", mixed_list(1, exact: 11))
  add_job("menu", "sentence,words,match\n1,900,100\n")
  for minutes in 0..=10 { confirm(monday - 1m * minutes, "lease", "e{minutes + 1}") }
  var meter = meter_at(monday)
  meter.expect_shown(["Exact matches 0 0m 600 this job"])
  meter.press(down)
  meter.expect_shown([
    "Exact matches 900 1h 30m 600 all jobs",
    "1h 30m to go after jobs above, at 5h 00m a day (a guess), 5 days a week.",
  ])
}

test "reading exact matches through again doesn't spoil their speed" {
  add_job("lease", mixed_list(0, exact: 100))
  for id in 1..=22 { save_after(20s, ["e{id}"]) }
  for id in 1..=10 { save_after(3s, ["e{id}"]) }
  start_meter()
    .expect_shown(["Exact matches 780 26m 1,800 this job", "Revision 0 0m 1,500 a guess"])
}
