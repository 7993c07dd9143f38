// Goes through the log a line at a time, keeping the timeline and a tally for each job.
part of books

// Returns when work began on a batch that was confirmed `at`. After a long silence nobody can
// know, so it's taken to have needed its `usual` time.
fn work_began(last_at_work: Moment?, at: Moment, usual: Duration, max_pause: MaxPause) -> Moment {
  require usual >= 0s and (last_at_work else at) <= at

  // A pause is work, and however long a silence is, it never charges a job more than a pause would.
  claim if last_at_work is some(last) and at - last <= max_pause { result == last }
  claim 0s <= at - result <= max_pause

  if last_at_work is some(last) and at - last <= max_pause { return last }
  at - min(usual, max_pause)
}

// What a batch took from the translator. `usual` has the usual time of each item in `worked`.
type Effort { is_step: Bool = false, worked: List<Worked> = [], usual: List<Duration> = [] }

type Tally {
  job: read Job,
  progress: Progress,
  pass: Pass,
  speeds: Speeds = Speeds.new(),
  last_confirmed: Moment? = none,
}

type Replay {
  max_pause: MaxPause,
  tallies: Map<Text, Tally>,
  // The answers that haven't been reached yet, in the order that they end.
  pending: [Assignment],
  timeline: Timeline = Timeline.new(),
  speeds: Speeds = Speeds.new(),
  last_confirmed: Moment? = none,
  // For each job, the sentences that the log names and the job's files don't, in the log's order.
  unknown: Map<Text, Set<Text>> = Map(),
}

fn Replay.new(jobs: [Job], pending: [Assignment], max_pause: MaxPause) -> Replay {
  claim are_tallies_of(result.tallies, jobs, [])

  var tallies = Map<Text, Tally>()
  for index, job in jobs {
    invariant are_tallies_of(tallies, jobs[..index], [])

    tallies[job.name] = Tally { job, progress: Progress.new(job), pass: Pass.new(job) }
  }

  Replay { max_pause, tallies, pending }
}

// The lines and the answers are those up to now, and the answers are in the order that they end.
fn Replay.of(
  jobs: [Job],
  lines: [Confirmation],
  said: [Assignment],
  max_pause: MaxPause,
  now: Moment,
) -> Replay {
  proved require is_in_order(lines) and every line in lines { line.at <= now }
  proved require every each in said { each.until <= now }

  claim result.timeline.is_over_by(now)
  claim result.has_counted(jobs, lines, said, max_pause)
  claim is_justified(result.timeline.spans, jobs, lines, said, max_pause)
  claim are_pauses_work(result.timeline.spans, lines, said, max_pause)
  claim if is_queue(said) {
    every each in said { stands(result.timeline.spans, each, each.until) }
  }

  var replay = Replay.new(jobs, said, max_pause)
  for index, line in lines {
    invariant replay.timeline.end() == lines[..index].last()?.at
    invariant replay.last_confirmed == lines[..index].last()?.at
    invariant replay.max_pause == max_pause and every each in replay.pending { said.has(each) }
    invariant replay.has_counted(jobs, lines[..index], said, max_pause)
    invariant is_justified(replay.timeline.spans, jobs, lines, said, max_pause)
    invariant are_pauses_work(replay.timeline.spans, lines[..index], said, max_pause)
    invariant if is_queue(said) { replay.keeps(said) }

    replay.apply_answers(line.at)
    prove replay.has_counted(jobs, lines[..index], said, max_pause)
    prove is_justified(replay.timeline.spans, jobs, lines, said, max_pause)
    prove are_pauses_work(replay.timeline.spans, lines[..index], said, max_pause)
    begun = batch.begun_by(lines, index)
    proof tallies_agree_on_rework(replay, jobs, lines, index, begun)
    replay.confirm(line, begun)
  }

  replay.apply_answers(now)
  replay
}

// Records the answered gaps that are over by this time.
fn Replay.apply_answers(edit self, time: Moment) {
  claim only_answered(old self, self, time) and keeps_work(old @timeline, @timeline)
  claim every said: List<Assignment> {
    if (old self).keeps(said) { @keeps(said) }
  }

  claim if @pending.first() is some(next) { time <= next.until and not @is_next_answer_over(time) }

  while @pending.first() is some(next) and @is_next_answer_over(time) {
    invariant only_answered(old self, self, time) and keeps_work(old @timeline, @timeline)
    invariant every said: List<Assignment> {
      if (old self).keeps(said) { @keeps(said) }
    }

    @record_gap(next, next.until)
    @pending = @pending[1..]
  }
}

// Whether the next answer is over, for a line at this time. One that ends at this very time isn't,
// if the line is still inside its gap.
fn Replay.is_next_answer_over(self, time: Moment) -> Bool {
  next = @pending.first() else return false
  if next.until != time { return next.until < time }

  // Years of answers may be pending, and none matters after the first that ends later.
  later = @pending.find_where(each => each.until > time) else return true
  not is_inside_gap(@pending[..later + 1], time)
}

// Records what's left of an answered gap before `until`, if anything is.
fn Replay.record_gap(edit self, assignment: Assignment, until: Moment) {
  if max(assignment.from, @timeline.end() else assignment.from) < until {
    @timeline.record(assignment.from, until, :gap(assignment.answer))
  }
}

fn Replay.record_work(edit self, began: Moment, at: Moment, job: Str, is_rework: Bool) {
  proved require if @pending.first() is some(next) { at <= next.until }

  claim every said: List<Assignment> {
    if (old self).keeps(said) { @keeps(said) }
  }

  // A line that arrived late can fall inside an answered gap, which keeps the time before it.
  if @pending.first() is some(next) { @record_gap(next, began) }
  @timeline.record(began, at, if is_rework { :reworking(job) } else { :advancing(job) })
  @last_confirmed = at
}

// `begun` is the batch that this line begins. The later lines of a batch have none, since they're
// timed along with the first.
fn Replay.confirm(edit self, confirmation: Confirmation, begun: [Confirmation]) {
  proved require if @pending.first() is some(next) { confirmation.at <= next.until }

  claim @pending == old @pending and @max_pause == old @max_pause
  claim @last_confirmed == confirmation.at
  claim only_charged(old self, self, confirmation, begun)
  claim keeps_work(old @timeline, @timeline)
  claim every at: Moment {
    if (old @timeline).end() is some(end)
        and end <= at < confirmation.at
        and confirmation.at - end <= @max_pause
        and not (old self).forgoes_pause(confirmation, begun) {
      is_work_on(@timeline.spans, at, confirmation.job)
    }
  }

  claim only_ticked_off(old self, self, confirmation)
  claim every said: List<Assignment> {
    if (old self).keeps(said) { @keeps(said) }
  }

  Confirmation { at, job: name, sentence: id } = confirmation
  effort = @follow_batch(name, begun)
  usual = effort.usual.sum()
  began = work_began(@last_at_work(at, usual), at, usual, @max_pause)
  prove if @timeline.end() is some(end)
      and at - end <= @max_pause
      and not (old self).forgoes_pause(confirmation, begun) {
    began == end
  }

  // Only a time that was measured between two confirmations teaches a speed.
  if @last_confirmed == began { @teach_speeds(name, effort, at - began) }

  is_first = if edit @tallies.get(name) is some(tally) and tally.job.sentences.has(id) {
    tally.last_confirmed = at
    tally.progress.confirm(id)
  } else {
    // The time still went to the job that's named, so it mustn't fall to the next one in the log.
    @unknown.get_or_insert(name, Set()).add(id)
  }

  is_rework = not is_first and not effort.is_step and not begun.any(line => @is_new(line))
  @record_work(began, at, name, is_rework)
}

// Whether no line so far has confirmed this one's sentence.
fn Replay.is_new(self, line: Confirmation) -> Bool {
  claim result == not @has_seen(line.job, line.sentence)

  if @tallies.get(line.job) is some(tally) and tally.job.sentences.has(line.sentence) {
    tally.progress.left.has(line.sentence)
  } else {
    not (@unknown.get(line.job) is some(ids) and ids.has(line.sentence))
  }
}

// Moves the job's pass on if this batch is a step, and returns the work that the batch stands for.
fn Replay.follow_batch(edit self, job: Str, lines: [Confirmation]) -> Effort {
  claim result.usual.sum() >= 0s
  claim (result.usual.sum() > 0s) == (old self).has_usual_time(job, lines)

  edit tally = @tallies.get(job) else return Effort {}
  (sentences, left) = (tally.job.sentences, tally.progress.left)
  newly_read = tally.pass.follow(lines, sentences, is_drafted: left.is_empty())
  worked: List<Worked> = if newly_read is some(words) {
    [Worked { kind: :revision, words }]
  } else {
    batch.worked_sentences(lines, sentences, left)
  }

  usual = worked.map(each => speeds.pace(each.kind, tally.speeds, @speeds).time_for(each.words))
  proof sum_is_positive_if_any_is(usual)
  Effort { is_step: newly_read is not none, worked, usual }
}

// Returns the latest sign that the translator was at work, before a line with this usual time.
// That's the end of the timeline, which is a line or the end of an answer.
fn Replay.last_at_work(self, at: Moment, usual: Duration) -> Moment? {
  // Otherwise a line that took no time could take the short break that follows half an hour of
  // research.
  if usual == 0s and @is_mid_silence(at) { return none }

  @timeline.end()
}

// Whether the timeline ends inside a long silence, where the next answer goes straight on.
fn Replay.is_mid_silence(self, at: Moment) -> Bool {
  @last_confirmed is some(last)
    and at - last > @max_pause
    and @pending.first() is some(next)
    and next.from == @timeline.end()
}

// Shares out the wait for a batch, and teaches the job's own speeds and those of all jobs.
fn Replay.teach_speeds(edit self, job: Str, effort: Effort, wait: Duration) {
  edit tally = @tallies.get(job) else return
  shares = batch.shares(wait, effort.usual)
  learn(edit tally.speeds, effort.worked, shares)
  learn(edit @speeds, effort.worked, shares)
}

fn learn(edit learned: Speeds, worked: [Worked], shares: [Duration]) {
  for index, each in worked {
    if not each.is_correction { learned.learn(each.kind, each.words, shares[index]) }
  }
}

fn Replay.accounts(self) -> List<Account> {
  claim @is_shown_by(result)

  time_by_job = @timeline.time_by_job()
  @tallies.map((name, tally) => tally.account(time_by_job.get(name) else 0s, @speeds))
}

fn Tally.account(self, worked: Duration, all_jobs: Speeds) -> Account {
  claim @is_shown_by(result) and result.worked == worked

  paces = for_each_kind(kind => speeds.pace(kind, @speeds, all_jobs))
  unread = @pass.words_unread()
  Account {
    name: @job.name,
    terms: @job.terms,
    fee: @progress.fee,
    earned: @progress.earned,
    worked,
    last_confirmed: @last_confirmed,
    words: @job.words,
    sentences_unconfirmed: @progress.left.size,
    words_unconfirmed: @progress.words_unconfirmed(),
    sentences_unread: @pass.sentences_unread(),
    words_unread: unread,
    time_left: @progress.time_left(paces) + paces[Int(Kind.revision)].time_for(unread),
    paces,
  }
}

fn Replay.problems(self) -> List<Text> {
  @unknown.map((name, sentences) => if @tallies.has(name) {
    "the log confirms sentence {sentences.key_at(0)}, which isn't in {name}.csv"
  } else {
    "the log names {name}, which isn't one of the jobs"
  })
}
