// What the user has said about gaps. An answer is tied to a stretch of time and not to lines of the
// log, so it stands however the log changes.
import json { Json }

pub type Answer = research(job: Text) | other_client | rest
pub Answer is Json { rest as "break" }

pub data Assignment is Json {
  from: Moment,
  until: Moment,
  answer: Answer,
  opens_gap: Bool = false,  // See `is_inside_gap`. Older files don't have it.
} where from < until

// Returns the part from this time on.
fn Assignment.since(self, time: Moment) -> Assignment {
  if time <= @from { self } else { Assignment { ..self, from: time, opens_gap: false } }
}

// Whether a line that's dated at this time is inside an answered gap. Such a line arrived late, and
// takes its own time out of the answer. A line that ends a gap takes nothing out of it.
//
// Where two answers meet at a line, their times don't say which it is:
// - The line ended one gap, and the next gap was answered too.
// - The line arrived late inside one answer, and the part after it was answered again.
//
// So `Answers.give` asks this before it changes anything. If the new answer starts at a line that
// isn't inside, it's saved with `opens_gap`, which keeps that line outside.
pub fn is_inside_gap(gaps: [Assignment], at: Moment) -> Bool {
  gaps.any(gap => gap.from < at <= gap.until)
    and gaps.any(gap => gap.from <= at < gap.until and not (gap.from == at and gap.opens_gap))
}

// A gap starts at a line of the log, or else it's a later part of a silence.
pub type GapStart = at_line | mid_silence

pub type Answers { pub readonly gaps: List<Assignment> = [] }
pub Answers is Json { is_saved = true }

pub fn Answers.new() -> Answers { Answers {} }

pub spec fn says(gaps: [Assignment], at: Moment, answer: Answer) -> Bool {
  any gap in gaps { gap.from <= at < gap.until and gap.answer == answer }
}

// Only an edit by hand can make two answers overlap.
pub spec fn are_apart(gaps: [Assignment]) -> Bool {
  every one in gaps {
    every other in gaps {
      one == other or one.until <= other.from or other.until <= one.from
    }
  }
}

// Returns a moment that two answers both cover.
pub fn Answers.overlap(self) -> Moment? {
  claim (result is none) == are_apart(@gaps)

  sorted = @gaps.sorted_by(gap => gap.from)
  for index in 1..sorted.size {
    invariant are_apart(sorted[..min(index, sorted.size)])

    (previous, gap) = (sorted[index - 1], sorted[index])
    if gap != previous and gap.from < previous.until { return gap.from }
  }

  none
}

// Replaces whatever was said about this answer's time.
fn Answers.set(edit self, given: Assignment) {
  // This time has just the new answer, and every other moment keeps the one that it had.
  claim every at: Moment, said: Answer {
    says(@gaps, at, said)
      == if given.from <= at < given.until {
        given.answer == said
      } else {
        says(old @gaps, at, said)
      }
  }

  claim if are_apart(old @gaps) { are_apart(@gaps) }
  claim every at: Moment {
    if at < given.from {
      is_inside_gap(@gaps, at) == is_inside_gap(old @gaps, at)
    } else if at < given.until {
      is_inside_gap(@gaps, at)
        == (at > given.from
          or (not given.opens_gap and any gap in old @gaps { gap.from < at <= gap.until }))
    }
  }

  @gaps = @before(given.from) + [given] + @after(given.until)
}

fn Answers.clear(edit self, from: Moment, until: Moment) {
  require from < until

  // This time has no answer, and every other moment keeps the one that it had.
  claim every at: Moment, said: Answer {
    says(@gaps, at, said) == (not from <= at < until and says(old @gaps, at, said))
  }

  claim if are_apart(old @gaps) { are_apart(@gaps) }
  claim every at: Moment {
    if at < from { is_inside_gap(@gaps, at) == is_inside_gap(old @gaps, at) }
  }

  @gaps = @before(from) + @after(until)
}

fn Answers.before(self, time: Moment) -> List<Assignment> {
  @gaps.filter(gap => gap.from < time).map(gap => Assignment { ..gap, until: min(gap.until, time) })
}

fn Answers.after(self, time: Moment) -> List<Assignment> {
  @gaps.filter(gap => gap.until > time).map(gap => gap.since(time))
}

// Returns the parts of these answers that fall in this time.
fn during(gaps: [Assignment], from: Moment, until: Moment) -> List<Assignment> {
  require from < until

  gaps
    .filter(gap => gap.from < until and from < gap.until)
    .map(gap => Assignment { ..gap.since(from), until: min(gap.until, until) })
}

pub const research_time = 30m

// What one key says about a gap: an answer for all of it, or research and then a break.
pub type Reply = whole(Answer) | half_hour(job: Text)

// The answers that this reply gives to a gap, in order.
fn Reply.parts(self, from: Moment, until: Moment) -> List<Assignment> {
  require from < until

  match self {
    :whole(answer) => [Assignment { from, until, answer }]
    :half_hour(job) => {
      end = min(from + research_time, until)
      research = Assignment { from, until: end, answer: :research(job) }
      if end == until { return [research] }
      [research, Assignment { from: end, until, answer: :rest }]
    }
  }
}

// Whether this reply gives this answer to the moment that's so far into its gap.
spec fn Reply.gives(self, into: Duration, said: Answer) -> Bool {
  match self {
    :whole(answer) => said == answer
    :half_hour(job) => if into < 30m { said == :research(job) } else { said == :rest }
  }
}

// What's said about a gap since a reply, and what was said before it. Both are cut to the gap, even
// if h lengthened earlier research, so that the notice and undo cover just that press.
pub data Replacement { given: List<Assignment>, replaced: List<Assignment> }

pub fn Answers.give(
  edit self,
  from: Moment,
  until: Moment,
  start: GapStart,
  reply: Reply,
) -> Replacement {
  require from < until

  // This time has just the reply, and every other moment keeps the answer that it had. A file whose
  // answers overlap is refused before it gets here.
  claim if are_apart(old @gaps) {
    are_apart(@gaps) and every at: Moment, said: Answer {
      says(@gaps, at, said)
        == if from <= at < until { reply.gives(at - from, said) } else { says(old @gaps, at, said) }
    }
  }

  // No line up to the gap's start comes to be inside an answered gap, or stops being inside one.
  claim every at: Moment {
    if are_apart(old @gaps) and (at < from or (at == from and start is :at_line)) {
      is_inside_gap(@gaps, at) == is_inside_gap(old @gaps, at)
    }
  }

  replaced = during(@gaps, from, until)
  var parts = reply.parts(from, until)
  parts[0].opens_gap = start is :at_line and not is_inside_gap(@gaps, from)

  // One more half hour lengthens the research that it follows, so that the list has one row for it.
  if reply is :half_hour(job)
      and not parts[0].opens_gap
      and @gaps.first_where(gap => gap.until == from and gap.answer == :research(job))
        is some(earlier) {
    parts[0] = Assignment { ..earlier, until: parts[0].until }
  }

  for part in parts { @set(part) }
  Replacement { given: during(@gaps, from, until), replaced }
}

// Any time that has been given another answer since, as in a second meter, keeps that one.
pub fn Answers.take_back(edit self, replacement: Replacement) {
  claim if are_apart(old @gaps) { are_apart(@gaps) }

  for (from, until) in @still_standing(replacement.given) {
    @clear(from, until)
    for earlier in during(replacement.replaced, from, until) { @set(earlier) }
  }
}

// The periods that still have these answers. Those that meet are joined, so that an answer which
// was replaced by two parts comes back as one row.
fn Answers.still_standing(self, given: [Assignment]) -> List<(Moment, Moment)> {
  var periods = List<(Moment, Moment)>()
  for each in given {
    for part in during(@gaps, each.from, each.until) {
      if part.answer != each.answer { continue }
      if periods.last() is some((from, until)) and until == part.from {
        periods[periods.size - 1] = (from, part.until)
      } else {
        periods.push((part.from, part.until))
      }
    }
  }

  periods
}
