// The timeline as a person would tell it: working sessions, and the gaps between them.
import ./answers { Answer, GapStart }
import ./timeline { Span }

// `jobs` has the time for each job, in the order that they were begun.
pub data Session { from: Moment, until: Moment, jobs: Map<Text, Duration>, last_job: Text }

// `job_before` and `job_after` are those of the nearest sentences on each side.
pub data Gap {
  from: Moment,
  until: Moment,
  start: GapStart,
  answer: Answer? = none,
  job_before: Text? = none,
  job_after: Text? = none,
}

pub type Entry = session(Session) | gap(Gap)

pub fn Entry.from(self) -> Moment {
  match self {
    :session(session) => session.from
    :gap(gap) => gap.from
  }
}

pub fn Entry.until(self) -> Moment {
  match self {
    :session(session) => session.until
    :gap(gap) => gap.until
  }
}

// Puts entries in order. A session that has no length begins when the gap after it does.
pub data Place { from: Moment, is_gap: Bool }
pub Place is Ordered

pub fn Entry.place(self) -> Place { Place { from: @from(), is_gap: self is :gap(_) } }

pub fn Entry.latest_job(self) -> Text? {
  match self {
    :session(session) => session.last_job
    :gap(gap) => gap.job_before
  }
}

// Returns the oldest first.
pub fn entries(spans: [Span]) -> List<Entry> {
  var diary = List<Entry>()
  for span in spans {
    match span.activity {
      :advancing(job) | :reworking(job) => add_work(edit diary, span, job)
      :gap(answer) => {
        job_before = diary.last()?.latest_job()
        start = start_after(diary)
        gap = Gap { from: span.from, until: span.until, start, answer, job_before }
        diary.push(:gap(gap))
      }
    }
  }

  diary
}

// How a gap that comes after these entries starts. A session always ends in a line.
fn start_after(diary: [Entry]) -> GapStart {
  if diary.last() is some(:session(_)) { :at_line } else { :mid_silence }
}

fn add_work(edit diary: List<Entry>, span: Span, job: Str) {
  if not diary.is_empty() and edit diary[diary.size - 1] is :session(session) {
    (session.until, session.last_job) = (span.until, job)
    session.jobs.get_or_insert(job, 0s) += span.length()
  } else {
    for at in reverse 0..diary.size {
      if edit diary[at] is :gap(gap) { gap.job_after = job } else { break }
    }

    jobs = Map.of_pairs([(Text(job), span.length())])
    diary.push(:session(Session { from: span.from, until: span.until, jobs, last_job: job }))
  }
}

// Returns the silence that's going on now, once it's too long to be a pause.
pub fn open_gap(diary: [Entry], max_pause: Duration, now: Moment) -> Gap? {
  last = try diary.last()
  from = last.until()
  if now - from > max_pause {
    Gap { from, until: now, start: start_after(diary), job_before: last.latest_job() }
  } else {
    none
  }
}

// Older gaps are left in peace, or a first run on a long log would ask hundreds of questions.
const asking_time = 24h * 7

// Returns the recent gaps that have ended and have no answer, with the newest first.
pub fn unanswered(diary: [Entry], now: Moment) -> List<Gap> {
  var gaps = List<Gap>()
  for entry in reverse diary {
    if now - entry.until() > asking_time { break }
    if entry is :gap(gap) and gap.answer is none { gaps.push(gap) }
  }

  gaps
}
