// Replays the log against the jobs. Everything on the screen is worked out afresh from the files,
// so a corrected rate or a late line gives the same figures as if it had always been there.
import ./job { Job, Money, Terms }
import ./progress { Progress }
import ./work_log { Confirmation }

// Where one job stands.
pub data Account {
  name: Text,
  terms: Terms,
  fee: Money,
  earned: Money,
  sentences: Int,
  sentences_left: Int,
}

pub data Books {
  accounts: List<Account> = [],
  problems: List<Text> = [],
  // When the first entry that's dated in the future comes due, and these books go out of date.
  expires: Moment? = none,
}

// `confirmations` have to be in order of time.
pub fn Books.of(jobs: [Job], confirmations: [Confirmation], now: Moment) -> Books {
  past = confirmations.partition_point(confirmation => confirmation.at <= now)
  var replay = Replay.new(jobs)
  for confirmation in confirmations[..past] { replay.confirm(confirmation) }

  var books = Books { accounts: replay.accounts(), problems: replay.problems() }
  if confirmations.get(past) is some(early) {
    books.expires = early.at
    books.problems.push(
      "the log runs ahead of the clock, so lines from {early.at} on don't count yet"
    )
  }

  books
}

type Tally { job: read Job, progress: Progress }

type Replay {
  tallies: Map<Text, Tally>,
  // For each job, the first sentence that the log names and the job's files don't.
  unknown: Map<Text, Text> = Map(),
}

fn Replay.new(jobs: [Job]) -> Replay {
  var tallies = Map<Text, Tally>()
  for job in jobs {
    tallies[job.name] = Tally { job, progress: Progress.new(job) }
  }

  Replay { tallies }
}

fn Replay.confirm(edit self, confirmation: Confirmation) {
  if edit @tallies.get(confirmation.job) is some(tally)
      and tally.job.sentences.has(confirmation.sentence) {
    _ = tally.progress.confirm(confirmation.sentence)
  } else {
    _ = @unknown.get_or_insert(confirmation.job, confirmation.sentence)
  }
}

fn Replay.accounts(self) -> List<Account> {
  @tallies.map((name, tally) => Account {
    name,
    terms: tally.job.terms,
    fee: tally.progress.fee,
    earned: tally.progress.earned,
    sentences: tally.job.sentences.size,
    sentences_left: tally.progress.left.size,
  })
}

fn Replay.problems(self) -> List<Text> {
  @unknown.map((name, sentence) => if @tallies.has(name) {
    "the log confirms sentence {sentence}, which isn't in {name}.csv"
  } else {
    "the log names {name}, which isn't one of the jobs"
  })
}
