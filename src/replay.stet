// Goes through the log a line at a time, keeping the timeline and a tally for each job.
part of books

// Returns when work began on a sentence that was confirmed `at`. After a long silence nobody can
// know, so it's taken to have needed its `usual` time.
fn work_began(previous: Moment?, at: Moment, usual: Duration, max_pause: MaxPause) -> Moment {
  require usual >= 0s and (previous else at) <= at

  // A pause is work, and however long a silence is, it never charges a job more than a pause would.
  claim if previous is some(end) and at - end <= max_pause { result == end }
  claim 0s <= at - result <= max_pause

  if previous is some(end) and at - end <= max_pause { end } else { at - min(usual, max_pause) }
}

type Tally {
  job: read Job,
  progress: Progress,
  speeds: Speeds = Speeds.new(),
  last_confirmed: Moment? = none,
}

// Whether the tally has left just those of its job's sentences that these lines don't confirm.
spec fn Tally.follows(self, lines: [Confirmation]) -> Bool {
  @progress.fee == @job.fee and every id: Text {
    @progress.left.get(id)
      == if is_confirmed(lines, @job.name, id) { none } else { @job.sentences.get(id) }
  }
}

spec fn are_tallies_of(tallies: Map<Text, Tally>, jobs: [Job], lines: [Confirmation]) -> Bool {
  (every job in jobs { tallies.has(job.name) }) and every name, tally in tallies {
    tally.job.name == name
      and tally.follows(lines)
      and any job in jobs { identical(job, tally.job) }
  }
}

type Replay {
  max_pause: MaxPause,
  tallies: Map<Text, Tally>,
  // The answers that haven't been reached yet, in the order that they end.
  pending: [Assignment],
  timeline: Timeline = Timeline.new(),
  speeds: Speeds = Speeds.new(),
  last_confirmed: Moment? = none,
  // For each job, the sentences that the log names and the job's files don't, in the log's order.
  unknown: Map<Text, Set<Text>> = Map(),
}

fn Replay.new(jobs: [Job], pending: [Assignment], max_pause: MaxPause) -> Replay {
  claim are_tallies_of(result.tallies, jobs, [])

  var tallies = Map<Text, Tally>()
  for index, job in jobs {
    invariant are_tallies_of(tallies, jobs[..index], [])

    tallies[job.name] = Tally { job, progress: Progress.new(job) }
  }

  Replay { max_pause, tallies, pending }
}

spec fn Replay.has_seen(self, job: Str, id: Str) -> Bool {
  if @tallies.get(job) is some(tally) and tally.job.sentences.has(id) {
    not tally.progress.left.has(id)
  } else {
    @unknown.get(job) is some(ids) and ids.has(id)
  }
}

// Whether the replay did nothing but record some of its answers, and take them off the list.
spec fn only_answered(before: Replay, after: Replay) -> Bool {
  identical(after, Replay { ..before, timeline: after.timeline, pending: after.pending })
    and (every each in after.pending { before.pending.has(each) })
    and (after.timeline.start() == before.timeline.start()
      or any each in before.pending { after.timeline.start() == each.from })
    and (every job: Text {
      charged(after.timeline.spans, job) >= charged(before.timeline.spans, job)
    })
    and (if before.timeline.end() is some(was) { after.timeline.end() is some(end) and was <= end })
    and every at: Moment, activity: Activity {
      if went_to(after.timeline.spans, at, activity) { is_kept_or_said(before, at, activity) }
    }
}

spec fn is_kept_or_said(before: Replay, at: Moment, activity: Activity) -> Bool {
  went_to(before.timeline.spans, at, activity)
    or activity is :gap(none)
    or (activity is :gap(some(answer)) and says(before.pending, at, answer))
}

// Records the answered gaps that are over by this time.
fn Replay.apply_answers(edit self, time: Moment) {
  claim @timeline.end() == (old @timeline).end()
    or any each in old @pending { @timeline.end() == each.until and each.until <= time }
  claim only_answered(old self, self)
  claim if @pending.first() is some(next) { time < next.until }

  while @pending.first() is some(next) and next.until <= time {
    invariant @timeline.end() == (old @timeline).end()
      or any each in old @pending { @timeline.end() == each.until and each.until <= time }
    invariant only_answered(old self, self)

    @record_gap(next, next.until)
    @pending = @pending[1..]
  }
}

// Records what's left of an answered gap before `until`, if anything is.
fn Replay.record_gap(edit self, assignment: Assignment, until: Moment) {
  if max(assignment.from, @timeline.end() else assignment.from) < until {
    @timeline.record(assignment.from, until, :gap(assignment.answer))
  }
}

fn Replay.record_work(edit self, began: Moment, at: Moment, job: Str, is_first: Bool) {
  // A line that arrived late can fall inside an answered gap, which keeps the time before it.
  if @pending.first() is some(next) { @record_gap(next, began) }
  @timeline.record(began, at, if is_first { :translating(job) } else { :reworking(job) })
  @last_confirmed = at
}

fn Replay.confirm(edit self, confirmation: Confirmation) {
  proved require if @pending.first() is some(next) { confirmation.at < next.until }

  claim @timeline.end() == confirmation.at
  claim @timeline.start() is some(start)
    and (start == (old @timeline).start()
      or confirmation.at - start <= @max_pause
      or any each in @pending { start == each.from })
  claim @pending == old @pending and @max_pause == old @max_pause
  claim every job: Text, id: Text {
    @has_seen(job, id)
      == ((old self).has_seen(job, id) or (job == confirmation.job and id == confirmation.sentence))
  }

  spec is_repeat = (old self).has_seen(confirmation.job, confirmation.sentence)
  claim every at: Moment, activity: Activity {
    if went_to(@timeline.spans, at, activity) {
      is_kept_or_said(old self, at, activity)
        or (activity
            == (if is_repeat {
              :reworking(confirmation.job)
            } else {
              :translating(confirmation.job)
            })
          and ((old @timeline).end() else at) <= at < confirmation.at
          and confirmation.at - at <= @max_pause)
    }
  }

  // A pause goes to the line's job, whether or not its sentence has been confirmed before.
  spec wait = confirmation.at - ((old @timeline).end() else confirmation.at)
  claim every job: Text {
    charged(@timeline.spans, job)
      >= charged((old @timeline).spans, job)
        + if job == confirmation.job and wait <= @max_pause { wait.micros() } else { 0 }
  }

  // The line takes its own sentence off what's left, and no other.
  claim every name: Text { @tallies.has(name) == (old @tallies).has(name) }
  claim every name, tally in @tallies {
    (old @tallies).get(name) is some(was)
      and identical(tally.job, was.job)
      and tally.progress.fee == was.progress.fee
      and every id: Text {
        tally.progress.left.get(id)
          == if name == confirmation.job
              and id == confirmation.sentence
              and was.job.sentences.has(id) {
                none
              } else {
                was.progress.left.get(id)
              }
      }
  }

  Confirmation { at, job: name, sentence: id } = confirmation
  edit tally = @tallies.get(name) else return @confirm_unknown(confirmation)
  sentence = tally.job.sentences.get(id) else return @confirm_unknown(confirmation)

  tally.last_confirmed = at
  is_first = tally.progress.confirm(id)
  kind = if is_first { sentence.kind } else { :revision }
  usual = speeds.pace(kind, tally.speeds, @speeds).time_for(sentence.words)
  began = work_began(@timeline.end(), at, usual, @max_pause)

  // Only a time that was measured between two confirmations teaches a speed.
  if @last_confirmed == began {
    tally.speeds.learn(kind, sentence.words, at - began)
    @speeds.learn(kind, sentence.words, at - began)
  }

  @record_work(began, at, name, is_first)
}

// The time still went to the job that's named, so it mustn't fall to the next one in the log.
fn Replay.confirm_unknown(edit self, confirmation: Confirmation) {
  Confirmation { at, job: name, sentence: id } = confirmation
  is_first = @unknown.get_or_insert(name, Set()).add(id)
  @record_work(work_began(@timeline.end(), at, 0s, @max_pause), at, name, is_first)
}

fn Replay.accounts(self) -> List<Account> {
  claim result.size == @tallies.size
  claim every index, each in @tallies.entry_list() {
    each.value.is_shown_by(result[index])
      and result[index].worked.micros() == charged(@timeline.spans, each.key)
  }

  time_by_job = @timeline.time_by_job()
  @tallies.map((name, tally) => tally.account(time_by_job.get(name) else 0s, @speeds))
}

fn Tally.account(self, worked: Duration, all_jobs: Speeds) -> Account {
  claim @is_shown_by(result) and result.worked == worked

  paces = for_each_kind(kind => speeds.pace(kind, @speeds, all_jobs))
  Account {
    name: @job.name,
    terms: @job.terms,
    fee: @progress.fee,
    earned: @progress.earned,
    worked,
    last_confirmed: @last_confirmed,
    words: @job.words,
    sentences_left: @progress.left.size,
    time_left: @progress.time_left(paces),
    words_left: for_each_kind(kind => @progress.words_left(kind)),
    paces,
  }
}

spec fn Tally.is_shown_by(self, account: Account) -> Bool {
  left = @progress.left.values()
  account.name == @job.name
    and account.fee == @progress.fee
    and account.earned == @progress.earned
    and account.sentences_left == left.size
    and (every kind: Kind {
      account.words_left[Int(kind)] == left.sum(each => words_of(kind, each))
    })
    and account.time_left.micros() == min(left.sum(each => time_for(each, account.paces)), 1 << 60)
}

fn Replay.problems(self) -> List<Text> {
  @unknown.map((name, sentences) => if @tallies.has(name) {
    "the log confirms sentence {sentences.key_at(0)}, which isn't in {name}.csv"
  } else {
    "the log names {name}, which isn't one of the jobs"
  })
}
