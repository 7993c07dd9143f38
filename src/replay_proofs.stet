// What holds at each step of the replay, and the lemmas that lead from there to the accounts.
part of books

// Whether the tallies and the hours are right for these lines.
spec fn Replay.has_counted(
  self,
  jobs: [Job],
  lines: [Confirmation],
  said: [Assignment],
  max_pause: Duration,
) -> Bool {
  are_tallies_of(@tallies, jobs, lines)
    and (every job: Text, id: Text { @has_seen(job, id) == is_confirmed(lines, job, id) })
    and (every job: Text {
      charged(@timeline.spans, job) >= pauses_for(job, lines, said, max_pause)
    })
    and every since: Moment {
      if is_before_all(since, lines, said, max_pause) { since <= (@timeline.start() else since) }
    }
}

// Whether the tally has left just those of its job's sentences that these lines don't confirm.
spec fn Tally.follows(self, lines: [Confirmation]) -> Bool {
  @has_sound_pass() and @progress.fee == @job.fee and every id: Text {
    @progress.left.get(id)
      == if is_confirmed(lines, @job.name, id) { none } else { @job.sentences.get(id) }
  }
}

// Whether the pass is the job's own, and hasn't begun before the draft's end.
spec fn Tally.has_sound_pass(self) -> Bool {
  @pass.is_for(@job) and (@pass.sentences_read == 0 or @progress.left.is_empty())
}

spec fn are_tallies_of(tallies: Map<Text, Tally>, jobs: [Job], lines: [Confirmation]) -> Bool {
  (every job in jobs { tallies.has(job.name) }) and every name, tally in tallies {
    tally.job.name == name
      and tally.follows(lines)
      and any job in jobs { identical(job, tally.job) }
  }
}

spec fn Replay.has_seen(self, job: Str, id: Str) -> Bool {
  if @tallies.get(job) is some(tally) and tally.job.sentences.has(id) {
    not tally.progress.left.has(id)
  } else {
    @unknown.get(job) is some(ids) and ids.has(id)
  }
}

// Whether these answers are in order, and don't overlap.
spec fn is_queue(said: [Assignment]) -> Bool {
  every i in 0..said.size {
    every j in i + 1..said.size { said[i] == said[j] or said[i].until <= said[j].from }
  }
}

// Whether each answer stands as far as the timeline goes, and is still to come if it goes further.
spec fn Replay.keeps(self, said: [Assignment]) -> Bool {
  is_queue(@pending) and every each in said {
    if @timeline.end() is some(end) {
      stands(@timeline.spans, each, end) and (each.until <= end or @pending.has(each))
    } else {
      @pending.has(each)
    }
  }
}

// Whether the replay did nothing but record some of its answers, and take them off the list.
spec fn only_answered(before: Replay, after: Replay, time: Moment) -> Bool {
  identical(after, Replay { ..before, timeline: after.timeline, pending: after.pending })
    and (every each in after.pending { before.pending.has(each) })
    and (after.timeline.start() == before.timeline.start()
      or any each in before.pending { after.timeline.start() == each.from })
    and (after.timeline.end() == before.timeline.end()
      or any each in before.pending { after.timeline.end() == each.until and each.until <= time })
    and (every job: Text {
      charged(after.timeline.spans, job) >= charged(before.timeline.spans, job)
    })
    and (if before.timeline.end() is some(was) { after.timeline.end() is some(end) and was <= end })
    and every at: Moment, activity: Activity {
      if went_to(after.timeline.spans, at, activity) { is_kept_or_said(before, at, activity) }
    }
}

spec fn keeps_work(before: Timeline, after: Timeline) -> Bool {
  every at: Moment, job: Text {
    if is_work_on(before.spans, at, job) { is_work_on(after.spans, at, job) }
  }
}

spec fn is_kept_or_said(before: Replay, at: Moment, activity: Activity) -> Bool {
  went_to(before.timeline.spans, at, activity)
    or activity is :gap(none)
    or (activity is :gap(some(answer)) and says(before.pending, at, answer))
}

// This is `rework_fits_log`, in terms of what the replay has seen before the line.
spec fn Replay.rework_fits_tallies(
  self,
  is_rework: Bool,
  line: Confirmation,
  begun: [Confirmation],
) -> Bool {
  has_first = not @has_seen(line.job, line.sentence)
    or any each in begun { not @has_seen(each.job, each.sentence) }
  could_be_step = begun.size > 0
    and @tallies.get(line.job) is some(tally)
    and (tally.job.terms.revise or not tally.has_sound_pass())
    and tally.progress.left.is_empty()
  if is_rework { not has_first } else { has_first or could_be_step }
}

proof fn tallies_agree_on_rework(
  replay: Replay,
  jobs: [Job],
  lines: [Confirmation],
  index: Int,
  begun: [Confirmation],
) {
  require 0 <= index < lines.size, are_tallies_of(replay.tallies, jobs, lines[..index])
  require every job: Text, id: Text {
    replay.has_seen(job, id) == is_confirmed(lines[..index], job, id)
  }

  require index + begun.size <= lines.size and begun == lines[index..index + begun.size]
  require every other in 0..lines.size {
    batch.has_line(lines, index, other) == (index <= other < index + begun.size)
  }

  claim if replay.rework_fits_tallies(true, lines[index], begun) {
    rework_fits_log(true, jobs, lines, index)
  }

  claim if replay.rework_fits_tallies(false, lines[index], begun) {
    rework_fits_log(false, jobs, lines, index)
  }
}

// Whether the batch that a line of this job begins has any words to read or to work on.
spec fn Replay.has_usual_time(self, job: Str, begun: [Confirmation]) -> Bool {
  opaque
  tally = @tallies.get(job) else return false
  (sentences, left) = (tally.job.sentences, tally.progress.left)
  if tally.pass.is_step(begun, sentences, is_drafted: left.is_empty()) {
    tally.pass.has_words_to_read(begun, sentences)
  } else {
    batch.has_words_to_work_on(begun, sentences, left)
  }
}

proof fn sum_is_positive_if_any_is(times: [Duration]) {
  require every time in times { time >= 0s }
  decreases times.size
  claim times.sum() >= 0s and every time in times { time <= times.sum() }
  claim if times.sum() > 0s {
    any time in times { time > 0s }
  }

  if times.size > 0 { sum_is_positive_if_any_is(times[..times.size - 1]) }
}

// The only line that doesn't get a pause is one with no usual time, where two answers meet.
spec fn Replay.forgoes_pause(self, line: Confirmation, begun: [Confirmation]) -> Bool {
  @is_mid_silence(line.at) and not @has_usual_time(line.job, begun)
}

// Whether the timeline gained the wait for this line, and otherwise only part of an answered gap.
// A pause goes whole to the line's job, whether or not its sentence has been confirmed before.
spec fn only_charged(
  before: Replay,
  after: Replay,
  line: Confirmation,
  begun: [Confirmation],
) -> Bool {
  (was, timeline) = (before.timeline, after.timeline)
  wait = line.at - (was.end() else line.at)
  pause = if wait <= before.max_pause and not before.forgoes_pause(line, begun) {
    wait.micros()
  } else {
    0
  }

  timeline.end() == line.at
    and timeline.start() is some(start)
    and (start == was.start()
      or line.at - start <= before.max_pause
      or any each in before.pending { start == each.from })
    and (every job: Text {
      charged(timeline.spans, job)
        >= charged(was.spans, job) + if job == line.job { pause } else { 0 }
    })
    and every at: Moment, activity: Activity {
      is_wait = (was.end() else at) <= at < line.at and line.at - at <= before.max_pause
      is_work = (activity == :reworking(line.job) and before.rework_fits_tallies(true, line, begun))
        or (activity == :advancing(line.job) and before.rework_fits_tallies(false, line, begun))
      if went_to(timeline.spans, at, activity) {
        is_kept_or_said(before, at, activity) or (is_work and is_wait)
      }
    }
}

// Whether this line took its own sentence off what's left, and no other.
spec fn only_ticked_off(before: Replay, after: Replay, line: Confirmation) -> Bool {
  (every job: Text, id: Text {
    after.has_seen(job, id)
      == (before.has_seen(job, id) or (job == line.job and id == line.sentence))
  })
    and (every name: Text { after.tallies.has(name) == before.tallies.has(name) })
    and every name, tally in after.tallies {
      before.tallies.get(name) is some(was)
        and identical(tally.job, was.job)
        and (if was.has_sound_pass() { tally.has_sound_pass() })
        and tally.progress.fee == was.progress.fee
        and every id: Text {
          is_ticked = name == line.job and id == line.sentence and was.job.sentences.has(id)
          tally.progress.left.get(id) == if is_ticked { none } else { was.progress.left.get(id) }
        }
    }
}

spec fn Tally.is_shown_by(self, account: Account) -> Bool {
  left = @progress.left.values()
  account.name == @job.name
    and account.fee == @progress.fee
    and account.earned == @progress.earned
    and account.sentences_unconfirmed == left.size
    and (every kind: Kind {
      kind is :revision
        or account.words_unconfirmed[Int(kind)] == left.sum(each => words_of(kind, each))
    })
    and (if @has_sound_pass() { has_unread_of(account, @job) })
    and account.time_left.micros()
      == min(left.sum(each => time_for(each, account.paces)) + time_to_read(account), 1 << 60)
}

spec fn Replay.is_shown_by(self, accounts: [Account]) -> Bool {
  accounts.size == @tallies.size and every index, each in @tallies.entry_list() {
    each.value.is_shown_by(accounts[index])
      and accounts[index].worked.micros() == charged(@timeline.spans, each.key)
  }
}

proof fn accounts_are_right(
  accounts: [Account],
  replay: Replay,
  jobs: [Job],
  lines: [Confirmation],
) {
  require replay.is_shown_by(accounts), are_tallies_of(replay.tallies, jobs, lines)
  claim every job in jobs {
    any account in accounts { account.name == job.name }
  }

  claim every account in accounts {
    any job in jobs { is_account_of(account, job, lines) }
  }

  claim every account in accounts {
    account.worked.micros() == charged(replay.timeline.spans, account.name)
  }

  claim accounts.sum(account => account.worked.micros()) <= elapsed(replay.timeline.spans)

  prove every index, each in replay.tallies.entry_list() {
    is_account_of(accounts[index], each.value.job, lines)
  } by {
    account_is_right(accounts[index], each.value, lines)
  }

  names = replay.tallies.entry_list().map(each => each.key)
  timeline.jobs_share_the_time(replay.timeline, names)
}

proof fn account_is_right(account: Account, tally: Tally, lines: [Confirmation]) {
  require tally.follows(lines), tally.is_shown_by(account)
  claim is_account_of(account, tally.job, lines)

  sum_of_left(tally, lines, each => each.fee.units)
  sum_of_left(tally, lines, _ => 1)
  prove every kind: Kind {
    kind is :revision
      or account.words_unconfirmed[Int(kind)]
        == sum_left(tally.job, lines, each => words_of(kind, each))
  } by {
    sum_of_left(tally, lines, each => words_of(kind, each))
  }

  sum_of_left(tally, lines, each => time_for(each, account.paces))
}

proof fn sum_of_left(tally: Tally, lines: [Confirmation], amount: fn(Sentence) -> Int) {
  require tally.follows(lines)
  claim tally.progress.left.values().sum(amount) == sum_left(tally.job, lines, amount)

  sum_of_kept(
    tally.progress.left.entry_list(),
    tally.job.sentences.entry_list(),
    each => not is_confirmed(lines, tally.job.name, each.key),
    each => amount(each.value),
  )
}

type Listed = MapEntry<Text, Sentence>

// `kept` has the items of `all` that pass a test, in any order.
proof fn sum_of_kept(
  kept: [Listed],
  all: [Listed],
  is_kept: fn(Listed) -> Bool,
  amount: fn(Listed) -> Int,
) {
  require kept.all_distinct(item => item), all.all_distinct(item => item)
  require every item in kept { all.has(item) and is_kept(item) }
  require every item in all { not is_kept(item) or kept.has(item) }
  decreases all.size
  claim kept.sum(amount) == all.sum(item => if is_kept(item) { amount(item) } else { 0 })

  if all.last() is some(last) {
    rest = if kept.find(last) is some(at) { kept.without(at) } else { kept }
    sum_of_kept(rest, all[..all.size - 1], is_kept, amount)
  }
}

proof fn holds_for_more_answers(
  replay: Replay,
  jobs: [Job],
  lines: [Confirmation],
  fewer: [Assignment],
  more: [Assignment],
  max_pause: Duration,
) {
  require is_in_order(lines), every each in fewer { more.has(each) }
  require replay.has_counted(jobs, lines, fewer, max_pause),
    is_justified(replay.timeline.spans, jobs, lines, fewer, max_pause)
  claim replay.has_counted(jobs, lines, more, max_pause)
  claim is_justified(replay.timeline.spans, jobs, lines, more, max_pause)
  claim if are_pauses_work(replay.timeline.spans, lines, fewer, max_pause) {
    are_pauses_work(replay.timeline.spans, lines, more, max_pause)
  }
}
