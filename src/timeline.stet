// What each stretch of time went to. Every hour on the screen is counted from one Timeline, which
// is why none can be charged twice.
import ./answers { Answer }

pub type Activity =
  | advancing(job: Text)  // towards a first confirmation, or a step of the pass
  | reworking(job: Text)  // towards nothing but corrections
  | gap(Answer?)

pub fn Activity.job(self) -> Str? {
  // Work is always its job's, and a gap is nobody's unless it was research.
  claim if self is :advancing(name) | :reworking(name) { result == name }
  claim if self is :gap(some(:research(name))) { result == name }
  claim if self is :gap(answer) and answer is not some(:research(_)) { result is none }

  match self {
    :advancing(job) | :reworking(job) | :gap(some(:research(job))) => job
    :gap(none | some(:other_client | :rest)) => none
  }
}

// A span has no length if it ends in a sentence that was confirmed along with the one before.
pub data Span { from: Moment, until: Moment, activity: Activity }

pub fn Span.length(self) -> Duration { @until - @from }

pub type Timeline { pub readonly spans: List<Span> = [] }
  claim every span in @spans { span.from <= span.until }
  // No two spans overlap.
  claim every i in 0..@spans.size {
    every j in i + 1..@spans.size { @spans[i].until <= @spans[j].from }
  }
  // Together they come to exactly the time that has passed.
  claim @spans.sum(span => span.length().micros()) == elapsed(@spans)

// The microseconds from the start of the first span to the end of the last.
pub spec fn elapsed(spans: [Span]) -> Int {
  if spans.size == 0 {
    0
  } else {
    spans[spans.size - 1].until.micros() - spans[0].from.micros()
  }
}

// The microseconds that these spans charge to a job.
pub spec fn charged(spans: [Span], job: Str) -> Int {
  spans.sum(span => if span.activity.job() == job { span.length().micros() } else { 0 })
}

// Whether these spans say that this moment went to this activity.
pub spec fn went_to(spans: [Span], at: Moment, activity: Activity) -> Bool {
  any span in spans { span.from <= at < span.until and span.activity == activity }
}

pub fn Timeline.new() -> Timeline { Timeline {} }

pub fn Timeline.end(self) -> Moment? {
  claim every span in @spans { result is some(end) and span.until <= end }

  @spans.last()?.until
}

pub spec fn Timeline.start(self) -> Moment? { @spans.first()?.from }

pub spec fn Timeline.is_over_by(self, time: Moment) -> Bool { (@end() else time) <= time }

// Adds whatever part of this span comes after the end. If it begins later, the hole is left
// as a gap that has no answer.
pub fn Timeline.record(edit self, from: Moment, until: Moment, take activity: Activity) {
  require from <= until and (@end() else until) <= until

  claim @start() == ((old self).start() else from) and @end() == until

  // The new time goes to this activity's job, and no other job's time changes.
  spec start = max(from, (old @end()) else from)
  spec added = until - start
  claim every job: Text {
    charged(@spans, job)
      == charged(old @spans, job) + if activity.job() == job { added.micros() } else { 0 }
  }

  // Apart from the hole, only the new time is given to anything, and nothing is taken back.
  claim every at: Moment, other: Activity {
    other is :gap(none)
      or went_to(@spans, at, other)
        == (went_to(old @spans, at, other) or (other == activity and start <= at < until))
  }

  end = @end() else from
  if end < from {
    @extend(Span { from: end, until: from, activity: :gap(none) })
  }

  @extend(Span { from: max(from, end), until, activity })
}

// A run of sentences shares one span, which keeps years of work quick to go through.
fn Timeline.extend(edit self, take span: Span) {
  proved require span.from <= span.until and (@end() else span.from) == span.from

  claim every at: Moment, other: Activity {
    went_to(@spans, at, other)
      == (went_to(old @spans, at, other)
        or (other == span.activity and span.from <= at < span.until))
  }

  if @spans.last() is some(last)
      and last.activity == span.activity
      and span.activity is not :gap(_) {
    @spans[@spans.size - 1].until = span.until
  } else {
    @spans.push(span)
  }
}

pub fn Timeline.time_by_job(self) -> Map<Text, Duration> {
  claim every job: Text { (result.get(job) else 0s).micros() == charged(@spans, job) }

  // The jobs' hours never add up to more than the time that has passed.
  claim result.values().sum(time => time.micros()) <= elapsed(@spans)

  var totals = Map<Text, Duration>()
  for at, span in @spans {
    invariant every job: Text {
      (totals.get(job) else 0s).micros() == charged(@spans[..at], job)
    }

    invariant every _, time in totals { 0 <= time.micros() <= elapsed(@spans[..at]) }
    invariant totals.values().sum(time => time.micros()) <= elapsed(@spans[..at])

    if span.activity.job() is some(job) { totals.get_or_insert(job, 0s) += span.length() }
  }

  totals
}

// However many jobs there are, they share the time from the timeline's start to its end.
pub proof fn jobs_share_the_time(timeline: Timeline, jobs: [Text]) {
  require jobs.all_distinct(job => job)
  claim jobs.sum(job => charged(timeline.spans, job)) <= elapsed(timeline.spans)

  charged_together(timeline.spans, jobs)
}

proof fn charged_together(spans: [Span], jobs: [Text]) {
  require jobs.all_distinct(job => job)
  decreases jobs.size
  claim jobs.sum(job => charged(spans, job))
    == spans.sum(span => if (any job in jobs { span.activity.job() == job }) {
      span.length().micros()
    } else {
      0
    })

  if jobs.size > 0 { charged_together(spans, jobs[..jobs.size - 1]) }
}
