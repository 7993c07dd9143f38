// Replays the log against the jobs. Everything on the screen is worked out afresh from the files,
// so a corrected rate or a late line gives the same figures as if it had always been there.
part books_terms, replay, replay_proofs

import ./answers { Assignment, are_apart, is_inside_gap, says }
import ./batch { Worked }
import ./diary { Entry }
import ./job { Job, Kind, Money, Sentence, Terms, for_each_kind }
import ./pass { Pass }
import ./progress { Progress }
import ./speeds { Pace, Speeds }
import ./timeline { Activity, Span, Timeline, charged, elapsed, went_to }
import ./work_log { Confirmation, is_in_order }

// The longest wait for a sentence that still counts as work. Anything longer is a gap.
pub type MaxPause = Duration where 1s <= it <= 12h, "has to be from 1s to 12h"

// Where one job stands.
pub data Account {
  name: Text,
  terms: Terms,
  fee: Money,
  earned: Money,
  worked: Duration,
  last_confirmed: Moment?,
  words: Int,
  sentences_unconfirmed: Int,
  words_unconfirmed: [Int; 3],  // fresh, near and exact
  // In a job with a pass, a sentence that's unconfirmed is unread as well.
  sentences_unread: Int,
  words_unread: Int,
  time_left: Duration,
  paces: [Pace; 4],  // for each Kind
}

// The words that still need this kind of work.
pub fn Account.words_needing(self, kind: Kind) -> Int {
  if kind is :revision { @words_unread } else { @words_unconfirmed[Int(kind)] }
}

pub fn Account.is_finished(self) -> Bool {
  // A job is never done while a sentence is unconfirmed or unread.
  claim if @sentences_unconfirmed > 0 or @sentences_unread > 0 { not result }

  @sentences_unconfirmed == 0 and @sentences_unread == 0
}

pub fn Account.is_being_revised(self) -> Bool {
  @sentences_unconfirmed == 0 and @sentences_unread > 0
}

// The share of the words that are confirmed, or once the draft has ended, of those that are read.
// It's 100 only when the job is finished.
pub fn Account.percent_done(self) -> Int {
  if @is_finished() { return 100 }
  left = if @is_being_revised() { @words_unread } else { @words_unconfirmed.sum() }
  if @words == 0 { 0 } else { min((@words - left) * 100 / @words, 99) }
}

// What the job will have paid per hour, if the rest goes as expected.
pub fn Account.final_per_hour(self) -> Money? { per_hour(@fee, @worked + @time_left) }

// The order in which the jobs are taken to be done: the one that's due first, and among equals the
// one that was touched last. Finished jobs come after the rest.
fn Account.place_in_queue(self) -> (Bool, Int, Duration) {
  due = if @terms.due is some(date) and not @is_finished() {
    date.day_number()
  } else {
    Int.max_value()
  }

  (@is_finished(), due, Moment.epoch() - (@last_confirmed else Moment.epoch()))
}

pub fn Account.per_hour(self) -> Money? { per_hour(@earned, @worked) }

// Under a minute is too little to go on.
fn per_hour(amount: Money, time: Duration) -> Money? {
  // It's rounded down to a millionth, and there's one unless that's too large to hold.
  claim if time < 1m {
    result is none
  } else {
    if result is some(pay) {
      pay.units == (amount.units * 1h.micros()) / time.micros()
    } else {
      amount.units.abs() > Int.max_value() / 60
    }
  }

  if time < 1m { none } else { amount.mul_div(1h.micros(), time.micros(), :down) }
}

pub data Books {
  accounts: List<Account> = [],  // in the order that they'll be done
  timeline: Timeline = Timeline.new(),
  diary: List<Entry> = [],
  problems: List<Text> = [],
  // When the first entry that's dated in the future comes due, and these books go out of date.
  expires: Moment? = none,
}

pub fn Books.of(
  jobs: [Job],
  confirmations: [Confirmation],
  assignments: [Assignment],
  max_pause: MaxPause,
  now: Moment,
) -> Books {
  proved require is_in_order(confirmations) and are_apart(assignments)

  spec lines = confirmations.filter(line => line.at <= now)

  // No time is recorded before it has passed.
  claim result.timeline.is_over_by(now)

  // A job is charged only for the wait for one of its own lines, up to the pause limit, or for what
  // the user said was its research. The wait is rework just if it brings no first
  // confirmation, except perhaps during a pass. No gap has an answer that the user didn't give.
  claim is_justified(result.timeline.spans, jobs, lines, assignments, max_pause)

  // An answer that's over stands for all of its time, except what a line of the log took.
  claim every each in assignments {
    each.until > now or stands(result.timeline.spans, each, each.until)
  }

  // A job's hours are its part of the timeline, and all the jobs' hours fit in the time that has
  // passed since any work could have begun.
  claim every account in result.accounts {
    account.worked.micros() == charged(result.timeline.spans, account.name)
  }

  claim every since: Moment {
    if since <= now and is_before_all(since, lines, assignments, max_pause) {
      result.accounts.sum(account => account.worked.micros()) <= now.micros() - since.micros()
    }
  }

  // Every pause goes to the job whose line ends it and adds to its hours, even if that confirms a
  // sentence again.
  claim are_pauses_work(result.timeline.spans, lines, assignments, max_pause)
  claim every account in result.accounts {
    account.worked.micros() >= pauses_for(account.name, lines, assignments, max_pause)
  }

  // Each job has an account. That has earned the fee of each sentence that has been confirmed,
  // once, and has the others left, each at the speed of its kind, along with its unread words.
  claim every job in jobs {
    any account in result.accounts { account.name == job.name }
  }

  claim every account in result.accounts {
    any job in jobs { is_account_of(account, job, lines) }
  }

  past = confirmations.partition_point(confirmation => confirmation.at <= now)
  prove lines == confirmations[..past]
  answered = assignments.filter(each => each.until <= now).sorted_by(each => each.until)
  replay = Replay.of(jobs, confirmations[..past], answered, max_pause, now)
  accounts = replay.accounts()
  proof accounts_are_right(accounts, replay, jobs, lines)
  proof holds_for_more_answers(replay, jobs, lines, answered, assignments, max_pause)

  early_times = assignments.map(each => each.until).filter(until => until > now)

  var books = Books {
    accounts: accounts.sorted_by(account => account.place_in_queue()),
    problems: replay.problems(),
    diary: diary.entries(replay.timeline.spans),
    timeline: replay.timeline,
    expires: early_times.min(),
  }

  if confirmations.get(past) is some(early) {
    books.expires = min(early.at, books.expires else early.at)
    books.problems.push(
      "the log runs ahead of the clock, so lines from {early.at} on don't count yet"
    )
  }

  books
}
