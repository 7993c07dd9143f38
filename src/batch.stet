// A tool that logs at each save writes several lines at once. The log can't say which of them were
// worked on and which the tool filled in, so these rules decide.
import ./job { Kind, Sentence }
import ./work_log { Confirmation }

// In a log of whole seconds, some of a batch's lines are exactly one apart.
fn is_saved_with(previous: Confirmation, line: Confirmation) -> Bool {
  line.job == previous.job and line.at - previous.at <= 1s
}

// Whether the line at `index` carries on the batch of the one before.
spec fn carries_on(lines: [Confirmation], index: Int) -> Bool {
  0 < index < lines.size
    and lines[index].job == lines[index - 1].job
    and lines[index].at - lines[index - 1].at <= 1s
}

// Whether a batch begins at `first`, and has the line at `index`.
pub spec fn has_line(lines: [Confirmation], first: Int, index: Int) -> Bool {
  0 <= first <= index < lines.size
    and not carries_on(lines, first)
    and every later in first + 1..index + 1 { carries_on(lines, later) }
}

// Returns the batch that begins with this line, or nothing if the line is later in its batch.
pub fn begun_by(lines: [Confirmation], first: Size) -> [Confirmation] {
  require first < lines.size

  claim first + result.size <= lines.size and result == lines[first..first + result.size]
  claim every index in 0..lines.size {
    has_line(lines, first, index) == (first <= index < first + result.size)
  }

  if first > 0 and is_saved_with(lines[first - 1], lines[first]) { return [] }
  var end = first + 1
  while end < lines.size and is_saved_with(lines[end - 1], lines[end]) { end += 1 }
  lines[first..end]
}

// Work that has a share of a batch's wait, by its usual time at the speed of `kind`. A correction's
// share teaches no speed.
pub data Worked { kind: Kind, words: Size, is_correction: Bool = false }

// Whether there are words in the first line's sentence, or in a new one that isn't an exact match.
pub spec fn has_words_to_work_on(
  batch: [Confirmation],
  sentences: Map<Text, Sentence>,
  left: Map<Text, Sentence>,
) -> Bool {
  any index, line in batch {
    sentences.get(line.sentence) is some(sentence)
      and sentence.words > 0
      and (index == 0 or (left.has(line.sentence) and sentence.kind is not :exact))
  }
}

// Returns the sentences that were worked on. `left` has those of the job's `sentences` that hadn't
// been confirmed before the batch.
pub fn worked_sentences(
  batch: [Confirmation],
  sentences: Map<Text, Sentence>,
  left: Map<Text, Sentence>,
) -> List<Worked> {
  claim (any each in result { each.words > 0 }) == has_words_to_work_on(batch, sentences, left)

  var worked = List<Worked>(), seen = Set<Text>()
  for index, line in batch {
    invariant (any each in worked { each.words > 0 })
      == has_words_to_work_on(batch[..index], sentences, left)
    invariant every id in seen {
      any earlier in batch[..index] { earlier.sentence == id }
    }

    sentence = sentences.get(line.sentence) else continue
    is_first = left.has(line.sentence) and seen.add(line.sentence)
    kind = if is_first { sentence.kind } else { :exact }
    if index == 0 or kind is not :exact {
      worked.push(Worked { kind, words: sentence.words, is_correction: not is_first })
    }
  }

  worked
}

// Shares out a wait in proportion to these usual times.
pub fn shares(wait: Duration, usual: [Duration]) -> List<Duration> {
  require wait >= 0s and every time in usual { time >= 0s }

  // The shares never add up to more than the wait.
  claim result.sum(share => share.micros()) <= wait.micros()

  // Each is its exact part of the wait, rounded down to a microsecond.
  spec whole = usual.sum(time => time.micros())
  claim result.size == usual.size and every index, share in result {
    share.micros() == if whole == 0 { 0 } else { wait.micros() * usual[index].micros() / whole }
  }

  // A sum of Durations would stop at 36,000 years, and so make every share too large.
  total = usual.sum(time => i128(time.micros()))
  if total == 0 { return usual.map(_ => 0s) }

  var shared = List<Duration>()
  for done, time in usual {
    invariant shared.sum(share => share.micros()) * whole
      <= wait.micros() * usual[..done].sum(each => each.micros())

    shared.push(1us * Int(i128(wait.micros()) * time.micros() / total))
  }

  shared
}
