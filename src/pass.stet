// The revision pass: one reading of a job, in the order of its list, once its draft has ended.
import ./job { Job }

pub type Pass {
  // Item n is the words of the first n sentences. A job that has no pass has none to read.
  words_before: List<Int>,
  sentences_read: Size = 0,
}

pub fn Pass.new(job: Job) -> Pass {
  var words_before: List<Int> = [0]
  if job.terms.revise {
    for index, sentence in job.sentences.values() {
      words_before.push(words_before[index] + sentence.words)
    }
  }

  Pass { words_before }
}

pub fn Pass.sentences_unread(self) -> Int { @words_before.size - 1 - @sentences_read }

pub fn Pass.words_unread(self) -> Int { @unread_before(@words_before.size - 1) }

// Returns the unread words among the first `count` sentences.
fn Pass.unread_before(self, count: Int) -> Int {
  @words_before[count] - @words_before[@sentences_read]
}
