fn Speeds.repeat(edit self, times: Int, kind: Kind, words: Size, took: Duration) {
  for _ in 0..times { @learn(kind, words, took) }
}

test "each kind has its own speed" {
  var speeds = Speeds.new()
  speeds.repeat(10, :fresh, 10, 90s)
  speeds.repeat(10, :exact, 10, 10s)
  expect Kind.all.map(kind => speeds.per_word(kind)) == [9s, none, 1s, none]
}

test "a speed is the time for all of the words, so a short sentence counts for little" {
  var speeds = Speeds.new()
  speeds.repeat(5, :near, 1, 20s)
  speeds.repeat(5, :near, 39, 180s)
  expect speeds.per_word(:near) == 5s
}

test "a speed follows the latest 200 sentences" {
  var speeds = Speeds.new()
  speeds.repeat(500, :fresh, 10, 210s)
  speeds.repeat(199, :fresh, 10, 10s)
  expect speeds.per_word(:fresh) == 1100ms
}

test "a second or less teaches nothing, and nor does a sentence with no words" {
  var speeds = Speeds.new()
  speeds.repeat(10, :fresh, 10, each(0s, 999ms, 1s))
  speeds.repeat(10, :fresh, 0, 1m)
  expect speeds.per_word(:fresh) is none
}

test "a job's own speed comes first, then that of all jobs, and then a guess" {
  var own = Speeds.new(), overall = Speeds.new()
  own.repeat(9, :fresh, 10, 200s)
  expect pace(:fresh, own, overall) == Pace { per_word: 12s, source: :guess }
  overall.repeat(10, :fresh, 10, 70s)
  expect pace(:fresh, own, overall) == Pace { per_word: 7s, source: :all_jobs }
  own.learn(:fresh, 10, 200s)
  expect pace(:fresh, own, overall) == Pace { per_word: 20s, source: :this_job }
}

test "the fastest speed that can be learned can be shown" {
  var speeds = Speeds.new()
  speeds.repeat(200, :fresh, 1_000_000, 1s + 1us)
  expect pace(:fresh, speeds, speeds).words_per_hour() == 3_600_000_000
}
