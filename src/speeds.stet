// Learns how long a word takes, for each kind of work by itself.
import ./job { Kind }

// A speed follows this many of the latest sentences, and is trusted once it has `enough`.
const remembered = 200
const enough = 10

type Timing { words: Size, took: Duration } where words > 0 and took > 1s

// The latest timings of one kind. A speed is needed for every line, so their totals are kept.
type Timings { latest: Deque<Timing> = Deque(), words: Int = 0, micros: Int = 0 }
  claim @words == @latest.items().sum(each => each.words)
  claim @micros == @latest.items().sum(each => each.took.micros())

fn Timings.add(edit self, timing: Timing) {
  if @latest.size == remembered { @forget_oldest() }
  @latest.push_back(timing)
  @words += timing.words
  @micros += timing.took.micros()
}

fn Timings.forget_oldest(edit self) {
  oldest = @latest.pop_front() else return
  prove (old @latest).items() == [oldest] + @latest.items()
  @words -= oldest.words
  @micros -= oldest.took.micros()
}

// `timings` has an item for each Kind.
pub type Speeds { timings: [Timings; 4] = [Timings {}, Timings {}, Timings {}, Timings {}] }

pub fn Speeds.new() -> Speeds { Speeds {} }

pub fn Speeds.learn(edit self, kind: Kind, words: Size, took: Duration) {
  // One kind of work never changes the speed of another.
  claim every other: Kind {
    other == kind or identical(@timings[Int(other)], (old @timings)[Int(other)])
  }

  // A second or less teaches nothing, and nor does a sentence with no words. Any other is
  // remembered.
  claim if words == 0 or took <= 1s {
    identical(self, old self)
  } else {
    @timings[Int(kind)].latest.items().last() == Timing { words, took }
  }

  // Nobody reads a sentence in a second, so it must have been confirmed in bulk.
  if words == 0 or took <= 1s { return }

  @timings[Int(kind)].add(Timing { words, took })
}

fn Speeds.per_word(self, kind: Kind) -> Duration? {
  timings = @timings[Int(kind)]
  if timings.latest.size < enough { return none }

  // A step can mark more words than its wait has microseconds, and no Duration is shorter than one.
  1us * max(timings.micros / timings.words, 1)
}

// Where a pace comes from.
pub type Source = this_job | all_jobs | guess

pub data Pace { per_word: Duration, source: Source } where per_word > 0s

table guessed_words_per_hour(kind: Kind) -> Int {
  :fresh    => 300
  :near     => 600
  :exact    => 1200
  :revision => 1500
}

// A contract is slower than a menu, so a job's own speed comes first.
pub fn pace(kind: Kind, this_job: Speeds, all_jobs: Speeds) -> Pace {
  if this_job.per_word(kind) is some(per_word) { return Pace { per_word, source: :this_job } }
  if all_jobs.per_word(kind) is some(per_word) { return Pace { per_word, source: :all_jobs } }
  Pace { per_word: 1h / guessed_words_per_hour(kind), source: :guess }
}

pub fn Pace.time_for(self, words: Int) -> Duration { @per_word * words }

pub fn Pace.words_per_hour(self) -> Int { (1h + @per_word / 2) / @per_word }
