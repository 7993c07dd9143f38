// The revision pass: one reading of a job, in the order of its list, once its draft has ended.
import ./job { Job, Sentence }
import ./work_log { Confirmation }

// A sentence that's further on than this speed could have reached is a correction.
const most_words_a_minute = 200

pub type Pass {
  // Item n is the words of the first n sentences. A job that has no pass has none to read.
  words_before: List<Int>,
  pub readonly sentences_read: Size = 0,
  // Reach is counted from here: the first line of the last step, or else of the draft's last batch.
  since: Moment = Moment.epoch(),
}
  claim @sentences_read < @words_before.size
  claim every i in 0..@words_before.size {
    every j in i..@words_before.size { @words_before[i] <= @words_before[j] }
  }

// Whether this has the job's sentences to read, or none if the job has no pass.
pub spec fn Pass.is_for(self, job: Job) -> Bool {
  @words_before.size == (if job.terms.revise { job.sentences.size + 1 } else { 1 })
    and every count, words in @words_before {
      words == job.sentences.values()[..count].sum(each => each.words)
    }
}

pub fn Pass.new(job: Job) -> Pass {
  claim result.is_for(job) and result.sentences_read == 0

  var words_before: List<Int> = [0]
  if job.terms.revise {
    for index, sentence in job.sentences.values() {
      words_before.push(words_before[index] + sentence.words)
    }
  }

  Pass { words_before }
}

pub fn Pass.sentences_unread(self) -> Int { @words_before.size - 1 - @sentences_read }

pub fn Pass.words_unread(self) -> Int { @unread_before(@words_before.size - 1) }

// Returns the unread words among the first `count` sentences.
fn Pass.unread_before(self, count: Int) -> Int {
  @words_before[count] - @words_before[@sentences_read]
}

// Takes each of the job's batches in turn, along with whether the draft had ended before it. If the
// batch is a step, this returns the words that it newly marks as read.
pub fn Pass.follow(
  edit self,
  batch: [Confirmation],
  sentences: Map<Text, Sentence>,
  is_drafted: Bool,
) -> Int? {
  // Each word is read once: a step takes its words off the unread ones, and nothing adds to those.
  claim (result else 0) >= 0 and @words_unread() == (old self).words_unread() - (result else 0)
  claim if result is none { @sentences_read == old @sentences_read }
  claim every job: Job {
    if (old self).is_for(job) { @is_for(job) }
  }

  claim (result is not none) == (old self).is_step(batch, sentences, is_drafted)
  claim if result is some(words) {
    (words > 0) == (old self).has_words_to_read(batch, sentences)
  }

  // It reads up to the furthest such sentence, and no further.
  claim if result is not none {
    (old self).reaches(@sentences_read - 1, batch[0].at)
      and (any line in batch { sentences.position(line.sentence) == @sentences_read - 1 })
      and every line in batch {
        if sentences.position(line.sentence) is some(position) and position >= @sentences_read {
          not (old self).reaches(position, batch[0].at)
        }
      }
  }

  // Reach is counted afresh from each step, and from each batch of the draft, but not from a
  // correction.
  spec restarts = result is not none or (not is_drafted and (old @sentences_unread()) > 0)
  claim @since == if restarts and batch.size > 0 { batch[0].at } else { old @since }

  if batch.is_empty() or @sentences_unread() == 0 { return none }
  at = batch[0].at
  if not is_drafted {
    @since = at
    return none
  }

  positions = batch.filter_map(line => sentences.position(line.sentence))
  if @sentences_read == 0 and not positions.has(0) { return none }

  furthest = try positions.filter(position => @is_within_reach(position, at)).max()
  words = @unread_before(furthest + 1)
  (@sentences_read, @since) = (furthest + 1, at)
  words
}

fn Pass.is_within_reach(self, position: Int, at: Moment) -> Bool {
  if position <= @sentences_read { return position == @sentences_read }
  word = 1m / most_words_a_minute
  @unread_before(position + 1) <= (at - @since).micros().floor_div(word.micros())
}

// Whether the sentence at this position is unread, and within reach at this time.
spec fn Pass.reaches(self, sentence: Int?, at: Moment) -> Bool {
  position = sentence else return false
  if not @sentences_read <= position < @words_before.size - 1 { return false }
  words = @words_before[position + 1] - @words_before[@sentences_read]
  position == @sentences_read or words * 1m.micros() <= 200 * (at.micros() - @since.micros())
}

// A step comes after the draft, and confirms an unread sentence within reach. The first has to
// include the job's first sentence.
pub spec fn Pass.is_step(
  self,
  batch: [Confirmation],
  sentences: Map<Text, Sentence>,
  is_drafted: Bool,
) -> Bool {
  is_drafted
    and (@sentences_read > 0 or any line in batch { sentences.position(line.sentence) == 0 })
    and any line in batch { @reaches(sentences.position(line.sentence), batch[0].at) }
}

// Whether there are any unread words up to a sentence that this batch confirms within reach.
pub spec fn Pass.has_words_to_read(
  self,
  batch: [Confirmation],
  sentences: Map<Text, Sentence>,
) -> Bool {
  any line in batch {
    sentences.position(line.sentence) is some(position)
      and @reaches(position, batch[0].at)
      and @words_before[position + 1] > @words_before[@sentences_read]
  }
}
