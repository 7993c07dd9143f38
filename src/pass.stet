// The revision pass: one reading of a job, in the order of its list, once its draft has ended.
import ./job { Job, Sentence }
import ./work_log { Confirmation }

// A sentence that's further on than this speed could have reached is a correction.
const most_words_a_minute = 200

pub type Pass {
  // Item n is the words of the first n sentences. A job that has no pass has none to read.
  words_before: List<Int>,
  sentences_read: Size = 0,
  // Reach is counted from here: the first line of the last step, or else of the draft's last batch.
  since: Moment = Moment.epoch(),
}

pub fn Pass.new(job: Job) -> Pass {
  var words_before: List<Int> = [0]
  if job.terms.revise {
    for index, sentence in job.sentences.values() {
      words_before.push(words_before[index] + sentence.words)
    }
  }

  Pass { words_before }
}

pub fn Pass.sentences_unread(self) -> Int { @words_before.size - 1 - @sentences_read }

pub fn Pass.words_unread(self) -> Int { @unread_before(@words_before.size - 1) }

// Returns the unread words among the first `count` sentences.
fn Pass.unread_before(self, count: Int) -> Int {
  @words_before[count] - @words_before[@sentences_read]
}

// Takes each of the job's batches in turn, along with whether the draft had ended before it. If the
// batch is a step, this returns the words that it newly marks as read.
pub fn Pass.follow(
  edit self,
  batch: [Confirmation],
  sentences: Map<Text, Sentence>,
  is_drafted: Bool,
) -> Int? {
  if batch.is_empty() or @sentences_unread() == 0 { return none }
  at = batch[0].at
  if not is_drafted {
    @since = at
    return none
  }

  positions = batch.filter_map(line => sentences.position(line.sentence))
  if @sentences_read == 0 and not positions.has(0) { return none }

  furthest = try positions.filter(position => @is_within_reach(position, at)).max()
  words = @unread_before(furthest + 1)
  (@sentences_read, @since) = (furthest + 1, at)
  words
}

fn Pass.is_within_reach(self, position: Int, at: Moment) -> Bool {
  position == @sentences_read
    or (position > @sentences_read
      and 1m / most_words_a_minute * @unread_before(position + 1) <= at - @since)
}
