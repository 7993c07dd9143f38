// What the user has said about gaps. An answer is tied to a stretch of time and not to lines of the
// log, so it stands however the log changes.
import json { Json }

pub type Answer = research(job: Text) | other_client | rest
pub Answer is Json { rest as "break" }

pub data Assignment is Json {
  from: Moment,
  until: Moment,
  answer: Answer,
  // Whether it was given from a line that wasn't inside any answered gap. If so, it doesn't carry
  // on an answer that ends there, and the line takes no time out of that.
  opens_gap: Bool = false,
} where from < until

// Returns the part from this time on.
fn Assignment.since(self, time: Moment) -> Assignment {
  if time <= @from { self } else { Assignment { ..self, from: time, opens_gap: false } }
}

pub type Answers { pub readonly gaps: List<Assignment> = [] }
pub Answers is Json { is_saved = true }

pub fn Answers.new() -> Answers { Answers {} }

pub spec fn says(gaps: [Assignment], at: Moment, answer: Answer) -> Bool {
  any gap in gaps { gap.from <= at < gap.until and gap.answer == answer }
}

// Only an edit by hand can make two answers overlap.
pub spec fn are_apart(gaps: [Assignment]) -> Bool {
  every one in gaps {
    every other in gaps {
      one == other or one.until <= other.from or other.until <= one.from
    }
  }
}

// Returns a moment that two answers both cover.
pub fn Answers.overlap(self) -> Moment? {
  claim (result is none) == are_apart(@gaps)

  sorted = @gaps.sorted_by(gap => gap.from)
  for index in 1..sorted.size {
    invariant are_apart(sorted[..min(index, sorted.size)])

    (previous, gap) = (sorted[index - 1], sorted[index])
    if gap != previous and gap.from < previous.until { return gap.from }
  }

  none
}

// Replaces whatever was said about this time. With none, it's left unanswered.
pub fn Answers.set(
  edit self,
  from: Moment,
  until: Moment,
  answer: Answer?,
  opens_gap: Bool = false,
) {
  require from < until

  // This time has just the new answer, and every other moment keeps the one that it had.
  claim every at: Moment, said: Answer {
    says(@gaps, at, said)
      == if from <= at < until { answer == said } else { says(old @gaps, at, said) }
  }

  claim if are_apart(old @gaps) { are_apart(@gaps) }
  claim every at: Moment {
    if at < from {
      @surround(at) == (old self).surround(at)
    } else if at < until and answer is not none {
      @surround(at)
        == (at > from or (not opens_gap and any gap in old @gaps { gap.from < at <= gap.until }))
    }
  }

  earlier = @gaps
    .filter(gap => gap.from < from)
    .map(gap => Assignment { ..gap, until: min(gap.until, from) })
  later = @gaps.filter(gap => gap.until > until).map(gap => gap.since(until))
  @gaps = earlier
  if answer is some(given) {
    @gaps.push(Assignment { from, until, answer: given, opens_gap })
  }

  @gaps.append(later)
}

// Returns the parts of these answers that fall in this time.
pub fn during(gaps: [Assignment], from: Moment, until: Moment) -> List<Assignment> {
  require from < until

  gaps
    .filter(gap => gap.from < until and from < gap.until)
    .map(gap => Assignment { ..gap.since(from), until: min(gap.until, until) })
}

pub const research_time = 30m

// What one key says about a gap: an answer for all of it, or research and then a break.
pub type Reply = whole(Answer) | half_hour(job: Text)

// The answers that this reply gives to a gap, in order.
pub fn Reply.parts(self, from: Moment, until: Moment) -> List<Assignment> {
  require from < until

  match self {
    :whole(answer) => [Assignment { from, until, answer }]
    :half_hour(job) => {
      end = min(from + research_time, until)
      research = Assignment { from, until: end, answer: :research(job) }
      if end == until { return [research] }
      [research, Assignment { from: end, until, answer: :rest }]
    }
  }
}

// Whether this reply gives this answer to the moment that's so far into its gap.
spec fn Reply.gives(self, into: Duration, said: Answer) -> Bool {
  match self {
    :whole(answer) => said == answer
    :half_hour(job) => if into < 30m { said == :research(job) } else { said == :rest }
  }
}

// Whether a line that's dated at this time is inside an answered gap.
fn Answers.surround(self, at: Moment) -> Bool {
  @gaps.any(gap => gap.from < at <= gap.until)
    and @gaps.any(gap => gap.from <= at < gap.until and not (gap.from == at and gap.opens_gap))
}

// `follows_line` says whether the gap begins at a line of the log.
pub fn Answers.give(
  edit self,
  from: Moment,
  until: Moment,
  reply: Reply,
  follows_line: Bool = false,
) {
  require from < until

  // This time has just the reply, and every other moment keeps the answer that it had. A file whose
  // answers overlap is refused before it gets here.
  claim if are_apart(old @gaps) {
    are_apart(@gaps) and every at: Moment, said: Answer {
      says(@gaps, at, said)
        == if from <= at < until { reply.gives(at - from, said) } else { says(old @gaps, at, said) }
    }
  }

  // No line up to the gap's start comes to be inside an answered gap, or stops being inside one.
  claim every at: Moment {
    if are_apart(old @gaps) and (at < from or (at == from and follows_line)) {
      @surround(at) == (old self).surround(at)
    }
  }

  var parts = reply.parts(from, until)
  parts[0].opens_gap = follows_line and not @surround(from)

  // One more half hour lengthens the research that it follows, so that the list has one row for it.
  if reply is :half_hour(job)
      and not parts[0].opens_gap
      and @gaps.first_where(gap => gap.until == from and gap.answer == :research(job))
        is some(earlier) {
    parts[0] = Assignment { ..earlier, until: parts[0].until }
  }

  for part in parts { @set(part.from, part.until, part.answer, part.opens_gap) }
}

// The parts of a reply, and what had been said about their time until it was given.
pub data Replacement { given: List<Assignment>, replaced: List<Assignment> }

// Any time that has been given another answer since, as in a second meter, keeps that one.
pub fn Answers.take_back(edit self, replacement: Replacement) {
  claim if are_apart(old @gaps) { are_apart(@gaps) }

  for (from, until) in @still_standing(replacement.given) {
    @set(from, until, none)
    for earlier in during(replacement.replaced, from, until) {
      @set(earlier.from, earlier.until, earlier.answer, earlier.opens_gap)
    }
  }
}

// The periods that still have these answers. Those that meet are joined, so that an answer which
// was replaced by two parts comes back as one row.
fn Answers.still_standing(self, given: [Assignment]) -> List<(Moment, Moment)> {
  var periods = List<(Moment, Moment)>()
  for each in given {
    for part in during(@gaps, each.from, each.until) {
      if part.answer != each.answer { continue }
      if periods.last() is some((from, until)) and until == part.from {
        periods[periods.size - 1] = (from, part.until)
      } else {
        periods.push((part.from, part.until))
      }
    }
  }

  periods
}
