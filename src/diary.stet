// The timeline as a person would tell it: working sessions, and the gaps between them.
import ./answers { Answer }
import ./timeline { Span }

// `jobs` has the time for each job, in the order that they were begun.
pub data Session { from: Moment, until: Moment, jobs: Map<Text, Duration> }

pub data Gap { from: Moment, until: Moment, answer: Answer? = none }

pub type Entry = session(Session) | gap(Gap)

pub fn Entry.from(self) -> Moment {
  match self {
    :session(session) => session.from
    :gap(gap) => gap.from
  }
}

pub fn Entry.until(self) -> Moment {
  match self {
    :session(session) => session.until
    :gap(gap) => gap.until
  }
}

// Returns the oldest first.
pub fn entries(spans: [Span]) -> List<Entry> {
  var diary = List<Entry>()
  for span in spans {
    match span.activity {
      :translating(job) | :reworking(job) => add_work(edit diary, span, job)
      :gap(answer) => diary.push(:gap(Gap { from: span.from, until: span.until, answer }))
    }
  }

  diary
}

fn add_work(edit diary: List<Entry>, span: Span, job: Str) {
  if not diary.is_empty() and edit diary[diary.size - 1] is :session(session) {
    session.until = span.until
    session.jobs.get_or_insert(job, 0s) += span.length()
  } else {
    jobs = Map.of_pairs([(Text(job), span.length())])
    diary.push(:session(Session { from: span.from, until: span.until, jobs }))
  }
}

// Returns the silence that's going on now, once it's too long to be a pause.
pub fn open_gap(diary: [Entry], max_pause: Duration, now: Moment) -> Gap? {
  from = (try diary.last()).until()
  if now - from > max_pause { Gap { from, until: now } } else { none }
}
