// Replays the log against the jobs. Everything on the screen is worked out afresh from the files,
// so a corrected rate or a late line gives the same figures as if it had always been there.
part replay, replay_lemmas

import ./answers { Assignment, says }
import ./diary { Entry }
import ./job { Job, Kind, Money, Sentence, Terms, for_each_kind }
import ./progress { Progress }
import ./speeds { Pace, Speeds }
import ./timeline { Activity, Span, Timeline, charged, went_to }
import ./work_log { Confirmation, is_in_order }

// The longest wait for a sentence that still counts as work. Anything longer is a gap.
pub type MaxPause = Duration where 1s <= it <= 12h, "has to be from 1s to 12h"

// Where one job stands.
pub data Account {
  name: Text,
  terms: Terms,
  fee: Money,
  earned: Money,
  worked: Duration,
  last_confirmed: Moment?,
  words: Int,
  sentences_left: Int,
  time_left: Duration,
  // These have an item for each Kind.
  words_left: [Int; 3],
  paces: [Pace; 3],
}

pub fn Account.is_finished(self) -> Bool { @sentences_left == 0 }

// This goes by words, and says 100 only when every sentence is done.
pub fn Account.percent_done(self) -> Int {
  if @is_finished() { return 100 }
  if @words == 0 { 0 } else { min((@words - @words_left.sum()) * 100 / @words, 99) }
}

// What the job will have paid per hour, if the rest goes as expected.
pub fn Account.final_per_hour(self) -> Money? { per_hour(@fee, @worked + @time_left) }

// The order in which the jobs are taken to be done: the one that's due first, and among equals the
// one that was touched last. Finished jobs come after the rest.
fn Account.place_in_queue(self) -> (Bool, Int, Duration) {
  due = if @terms.due is some(date) and not @is_finished() {
    date.day_number()
  } else {
    Int.max_value()
  }

  (@is_finished(), due, Moment.epoch() - (@last_confirmed else Moment.epoch()))
}

pub fn Account.per_hour(self) -> Money? { per_hour(@earned, @worked) }

// Under a minute is too little to go on.
fn per_hour(amount: Money, time: Duration) -> Money? {
  if time < 1m { none } else { amount.mul_div(1h.micros(), time.micros(), :down) }
}

pub data Books {
  accounts: List<Account> = [],  // in the order that they'll be done
  timeline: Timeline = Timeline.new(),
  diary: List<Entry> = [],
  problems: List<Text> = [],
  // When the first entry that's dated in the future comes due, and these books go out of date.
  expires: Moment? = none,
}

pub fn Books.of(
  jobs: [Job],
  confirmations: [Confirmation],
  assignments: [Assignment],
  max_pause: MaxPause,
  now: Moment,
) -> Books {
  proved require is_in_order(confirmations)

  spec lines = confirmations.filter(line => line.at <= now)

  // No time is recorded before it has passed.
  claim result.timeline.is_over_by(now)

  // A job is charged only for the wait for one of its own lines, up to the pause limit, or for what
  // the user said was its research. The wait is rework just if its line is a repeat. No gap has an
  // answer that the user didn't give.
  claim is_justified(result.timeline.spans, confirmations, assignments, max_pause)

  // A job's hours are its part of the timeline, and all the jobs' hours fit in the time that has
  // passed since any work could have begun.
  claim every account in result.accounts {
    account.worked.micros() == charged(result.timeline.spans, account.name)
  }

  claim every since: Moment {
    if since <= now and is_before_all(since, confirmations, assignments, max_pause) {
      result.accounts.sum(account => account.worked.micros()) <= now.micros() - since.micros()
    }
  }

  // Every pause adds to the hours of the job whose line ends it, even if that confirms a sentence
  // again.
  claim every account in result.accounts {
    account.worked.micros() >= pauses_for(account.name, lines, assignments, max_pause)
  }

  // Each job has an account. That has earned the fee of each sentence that has been confirmed,
  // once, and has the others left, each at the speed of its kind.
  claim every job in jobs {
    any account in result.accounts { account.name == job.name }
  }

  claim every account in result.accounts {
    any job in jobs { is_account_of(account, job, lines) }
  }

  past = confirmations.partition_point(confirmation => confirmation.at <= now)
  answered = assignments.filter(each => each.until <= now).sorted_by(each => each.until)
  var replay = Replay.new(jobs, answered, max_pause)
  for index, confirmation in confirmations[..past] {
    invariant replay.timeline.is_over_by(now)
    invariant index == 0 or replay.timeline.end() == confirmations[index - 1].at
    invariant every each in replay.pending { assignments.has(each) }
    invariant replay.max_pause == max_pause
    invariant every job: Text, id: Text {
      replay.has_seen(job, id) == is_confirmed(confirmations[..index], job, id)
    }

    invariant every job: Text {
      charged(replay.timeline.spans, job)
        >= pauses_for(job, confirmations[..index], assignments, max_pause)
    }

    invariant every since: Moment {
      if is_before_all(since, confirmations, assignments, max_pause) {
        since <= (replay.timeline.start() else since)
      }
    }

    invariant are_tallies_of(replay.tallies, jobs, confirmations[..index])
    invariant is_justified(replay.timeline.spans, confirmations, assignments, max_pause)

    replay.apply_answers(confirmation.at)
    prove is_justified(replay.timeline.spans, confirmations, assignments, max_pause)
    replay.confirm(confirmation)
  }

  replay.apply_answers(now)
  prove is_justified(replay.timeline.spans, confirmations, assignments, max_pause)
  prove lines == confirmations[..past]
  accounts = replay.accounts()
  prove every index, each in replay.tallies.entry_list() {
    is_account_of(accounts[index], each.value.job, lines)
  } by {
    account_is_right(accounts[index], each.value, lines)
  }

  prove every job in jobs {
    any account in accounts { account.name == job.name }
  }

  prove every account in accounts {
    any job in jobs { is_account_of(account, job, lines) }
  }

  proof timeline.jobs_share_the_time(replay.timeline, replay.tallies.keys())
  prove accounts.sum(account => account.worked.micros())
    == replay.tallies.keys().sum(job => charged(replay.timeline.spans, job))
  early_times = assignments.map(each => each.until).filter(until => until > now)

  var books = Books {
    accounts: accounts.sorted_by(account => account.place_in_queue()),
    problems: replay.problems(),
    diary: diary.entries(replay.timeline.spans),
    timeline: replay.timeline,
    expires: early_times.min(),
  }

  if confirmations.get(past) is some(early) {
    books.expires = min(early.at, books.expires else early.at)
    books.problems.push(
      "the log runs ahead of the clock, so lines from {early.at} on don't count yet"
    )
  }

  books
}

spec fn is_justified(
  spans: [Span],
  lines: [Confirmation],
  said: [Assignment],
  max_pause: Duration,
) -> Bool {
  every at: Moment, activity: Activity {
    if went_to(spans, at, activity) {
      match activity {
        :translating(job) | :reworking(job) => any index, line in lines {
          line.job == job
            and is_wait_for(lines, index, at)
            and line.at - at <= max_pause
            and (activity is :reworking(_)) == is_confirmed(lines[..index], job, line.sentence)
        }
        :gap(some(answer)) => says(said, at, answer)
        :gap(none) => true
      }
    }
  }
}

spec fn is_before_all(
  since: Moment,
  lines: [Confirmation],
  said: [Assignment],
  max_pause: Duration,
) -> Bool {
  (every line in lines { line.at - since >= max_pause })
    and every each in said { since <= each.from }
}

// Whether the line at `index` is the first to come after this moment.
spec fn is_wait_for(lines: [Confirmation], index: Int, at: Moment) -> Bool {
  0 <= index < lines.size and at < lines[index].at and (index == 0 or lines[index - 1].at <= at)
}

// The microseconds in the pauses that end in one of this job's lines. It leaves out a pause during
// which an answered gap ends, since the user has said what some of that was.
spec fn pauses_for(
  job: Str,
  lines: [Confirmation],
  said: [Assignment],
  max_pause: Duration,
) -> Int {
  if lines.size < 2 { return 0 }
  (previous, line) = (lines[lines.size - 2], lines[lines.size - 1])
  is_pause = line.at - previous.at <= max_pause
    and not any each in said { previous.at < each.until <= line.at }
  earlier = pauses_for(job, lines[..lines.size - 1], said, max_pause)
  if line.job == job and is_pause { earlier + (line.at - previous.at).micros() } else { earlier }
}

spec fn is_confirmed(lines: [Confirmation], job: Str, id: Str) -> Bool {
  any line in lines { line.job == job and line.sentence == id }
}

// Adds up something about each of the job's sentences that none of these lines confirms.
spec fn sum_left(job: Job, lines: [Confirmation], amount: fn(Sentence) -> Int) -> Int {
  job.sentences.entry_list()
    .sum(each => if is_confirmed(lines, job.name, each.key) { 0 } else { amount(each.value) })
}

spec fn is_account_of(account: Account, job: Job, lines: [Confirmation]) -> Bool {
  account.name == job.name
    and account.fee == job.fee
    and 0 <= account.earned <= job.fee
    and account.earned.units == job.fee.units - sum_left(job, lines, each => each.fee.units)
    and account.sentences_left == sum_left(job, lines, _ => 1)
    and (every kind: Kind {
      account.words_left[Int(kind)] == sum_left(job, lines, each => words_of(kind, each))
    })
    // A Duration ends at 36,000 years.
    and account.time_left.micros()
      == min(sum_left(job, lines, each => time_for(each, account.paces)), 1 << 60)
}

spec fn words_of(kind: Kind, sentence: Sentence) -> Int {
  if sentence.kind == kind { sentence.words } else { 0 }
}

spec fn time_for(sentence: Sentence, paces: [Pace; 3]) -> Int {
  paces[Int(sentence.kind)].per_word.micros() * sentence.words
}
