// Replays the log against the jobs. Everything on the screen is worked out afresh from the files,
// so a corrected rate or a late line gives the same figures as if it had always been there.
import ./answers { Assignment }
import ./diary { Entry }
import ./job { Job, Kind, Money, Terms, for_each_kind }
import ./progress { Progress }
import ./speeds { Pace, Speeds }
import ./timeline { Timeline }
import ./work_log { Confirmation }

// The longest wait for a sentence that still counts as work. Anything longer is a gap.
pub type MaxPause = Duration where 1s <= it <= 12h, "has to be from 1s to 12h"

// Where one job stands.
pub data Account {
  name: Text,
  terms: Terms,
  fee: Money,
  earned: Money,
  worked: Duration,
  last_confirmed: Moment?,
  words: Int,
  sentences_left: Int,
  time_left: Duration,
  // These have an item for each Kind.
  words_left: [Int; 3],
  paces: [Pace; 3],
}

pub fn Account.is_finished(self) -> Bool { @sentences_left == 0 }

// This goes by words, and says 100 only when every sentence is done.
pub fn Account.percent_done(self) -> Int {
  if @is_finished() { return 100 }
  if @words == 0 { 0 } else { min((@words - @words_left.sum()) * 100 / @words, 99) }
}

// What the job will have paid per hour, if the rest goes as expected.
pub fn Account.final_per_hour(self) -> Money? { per_hour(@fee, @worked + @time_left) }

// The order in which the jobs are taken to be done: the one that's due first, and among equals the
// one that was touched last. Finished jobs come after the rest.
fn Account.place_in_queue(self) -> (Bool, Int, Duration) {
  due = if @terms.due is some(date) and not @is_finished() {
    date.day_number()
  } else {
    Int.max_value()
  }

  (@is_finished(), due, Moment.epoch() - (@last_confirmed else Moment.epoch()))
}

pub fn Account.per_hour(self) -> Money? { per_hour(@earned, @worked) }

// Under a minute is too little to go on.
fn per_hour(amount: Money, time: Duration) -> Money? {
  if time < 1m { none } else { amount.mul_div(1h.micros(), time.micros(), :down) }
}

pub data Books {
  accounts: List<Account> = [],  // in the order that they'll be done
  timeline: Timeline = Timeline.new(),
  diary: List<Entry> = [],
  problems: List<Text> = [],
  // When the first entry that's dated in the future comes due, and these books go out of date.
  expires: Moment? = none,
}

// `confirmations` have to be in order of time.
pub fn Books.of(
  jobs: [Job],
  confirmations: [Confirmation],
  assignments: [Assignment],
  max_pause: MaxPause,
  now: Moment,
) -> Books {
  past = confirmations.partition_point(confirmation => confirmation.at <= now)
  answered = assignments.filter(each => each.until <= now).sorted_by(each => each.until)
  var replay = Replay.new(jobs, answered, max_pause)
  for confirmation in confirmations[..past] {
    replay.apply_answers(confirmation.at)
    replay.confirm(confirmation)
  }

  replay.apply_answers(now)
  early_times = assignments.map(each => each.until).filter(until => until > now)

  var books = Books {
    accounts: replay.accounts().sorted_by(account => account.place_in_queue()),
    problems: replay.problems(),
    diary: diary.entries(replay.timeline.spans),
    timeline: replay.timeline,
    expires: early_times.min(),
  }

  if confirmations.get(past) is some(early) {
    books.expires = min(early.at, books.expires else early.at)
    books.problems.push(
      "the log runs ahead of the clock, so lines from {early.at} on don't count yet"
    )
  }

  books
}

// Returns when work began on a sentence that was confirmed `at`. After a long silence nobody can
// know, so it's taken to have needed its `usual` time.
fn work_began(previous: Moment?, at: Moment, usual: Duration, max_pause: MaxPause) -> Moment {
  require usual >= 0s and (previous else at) <= at

  // A pause is work, and however long a silence is, it never charges a job more than a pause would.
  claim if previous is some(end) and at - end <= max_pause { result == end }
  claim 0s <= at - result <= max_pause

  if previous is some(end) and at - end <= max_pause { end } else { at - min(usual, max_pause) }
}

type Tally {
  job: read Job,
  progress: Progress,
  speeds: Speeds = Speeds.new(),
  last_confirmed: Moment? = none,
}

type Replay {
  max_pause: MaxPause,
  tallies: Map<Text, Tally>,
  // The answers that haven't been reached yet, in the order that they end.
  pending: [Assignment],
  timeline: Timeline = Timeline.new(),
  speeds: Speeds = Speeds.new(),
  last_confirmed: Moment? = none,
  // For each job, the sentences that the log names and the job's files don't, in the log's order.
  unknown: Map<Text, Set<Text>> = Map(),
}

fn Replay.new(jobs: [Job], pending: [Assignment], max_pause: MaxPause) -> Replay {
  var tallies = Map<Text, Tally>()
  for job in jobs {
    tallies[job.name] = Tally { job, progress: Progress.new(job) }
  }

  Replay { max_pause, tallies, pending }
}

// Records the answered gaps that are over by this time.
fn Replay.apply_answers(edit self, time: Moment) {
  while @pending.first() is some(next) and next.until <= time {
    @record_gap(next, next.until)
    @pending = @pending[1..]
  }
}

// Records what's left of an answered gap before `until`, if anything is.
fn Replay.record_gap(edit self, assignment: Assignment, until: Moment) {
  if max(assignment.from, @timeline.end() else assignment.from) < until {
    @timeline.record(assignment.from, until, :gap(assignment.answer))
  }
}

fn Replay.record_work(edit self, began: Moment, at: Moment, job: Str, is_first: Bool) {
  // A line that arrived late can fall inside an answered gap, which keeps the time before it.
  if @pending.first() is some(next) { @record_gap(next, began) }
  @timeline.record(began, at, if is_first { :translating(job) } else { :reworking(job) })
  @last_confirmed = at
}

fn Replay.confirm(edit self, confirmation: Confirmation) {
  Confirmation { at, job: name, sentence: id } = confirmation
  edit tally = @tallies.get(name) else return @confirm_unknown(confirmation)
  sentence = tally.job.sentences.get(id) else return @confirm_unknown(confirmation)

  tally.last_confirmed = at
  is_first = tally.progress.confirm(id)
  kind = if is_first { sentence.kind } else { :revision }
  usual = speeds.pace(kind, tally.speeds, @speeds).time_for(sentence.words)
  began = work_began(@timeline.end(), at, usual, @max_pause)

  // Only a time that was measured between two confirmations teaches a speed.
  if @last_confirmed == began {
    tally.speeds.learn(kind, sentence.words, at - began)
    @speeds.learn(kind, sentence.words, at - began)
  }

  @record_work(began, at, name, is_first)
}

// The time still went to the job that's named, so it mustn't fall to the next one in the log.
fn Replay.confirm_unknown(edit self, confirmation: Confirmation) {
  Confirmation { at, job: name, sentence: id } = confirmation
  is_first = @unknown.get_or_insert(name, Set()).add(id)
  @record_work(work_began(@timeline.end(), at, 0s, @max_pause), at, name, is_first)
}

fn Replay.accounts(self) -> List<Account> {
  time_by_job = @timeline.time_by_job()
  @tallies.map((name, tally) => {
    paces = for_each_kind(kind => speeds.pace(kind, tally.speeds, @speeds))
    Account {
      name,
      terms: tally.job.terms,
      fee: tally.progress.fee,
      earned: tally.progress.earned,
      worked: time_by_job.get(name) else 0s,
      last_confirmed: tally.last_confirmed,
      words: tally.job.words,
      sentences_left: tally.progress.left.size,
      time_left: tally.progress.time_left(paces),
      words_left: for_each_kind(kind => tally.progress.words_left(kind)),
      paces,
    }
  })
}

fn Replay.problems(self) -> List<Text> {
  @unknown.map((name, sentences) => if @tallies.has(name) {
    "the log confirms sentence {sentences.key_at(0)}, which isn't in {name}.csv"
  } else {
    "the log names {name}, which isn't one of the jobs"
  })
}
