// How much of a job is done, and what that has earned.
import ./job { Job, Kind, Money, Sentence }
import ./speeds { Pace }

// `left` has the sentences that have never been confirmed, and `fee` is what the whole job pays.
pub type Progress {
  pub readonly left: Map<Text, Sentence>,
  pub readonly earned: Money,
  pub readonly fee: Money,
}
  // Each sentence's fee is either earned or still to come, and never both.
  claim @earned + @left.values().sum(sentence => sentence.fee) == @fee
  // A job never earns more than it's worth.
  claim 0 <= @earned <= @fee
  claim every _, sentence in @left { sentence.fee >= 0 }

pub fn Progress.new(job: Job) -> Progress {
  claim result.earned == 0 and result.fee == job.fee and result.left == job.sentences

  Progress { left: job.sentences, earned: 0, fee: job.fee }
}

// Returns whether this was the sentence's first confirmation.
pub fn Progress.confirm(edit self, id: Str) -> Bool {
  claim result == (old @left).has(id)
  claim @earned == old @earned + ((old @left).get(id)?.fee else 0)
  claim @fee == old @fee and not @left.has(id)
  claim every other: Text { other == id or @left.get(other) == (old @left).get(other) }

  sentence = @left.swap_remove(id) else return false
  @earned += sentence.fee
  true
}

// Returns the unconfirmed words of fresh text, near matches and exact ones.
pub fn Progress.words_unconfirmed(self) -> [Int; 3] {
  claim every kind: Kind {
    kind is :revision
      or result[Int(kind)]
        == @left.values().sum(each => if each.kind == kind { each.words } else { 0 })
  }

  [@words_left(:fresh), @words_left(:near), @words_left(:exact)]
}

fn Progress.words_left(self, kind: Kind) -> Int {
  @left.values().sum(sentence => if sentence.kind == kind { sentence.words } else { 0 })
}

// `paces` has one for each Kind.
pub fn Progress.time_left(self, paces: [Pace; 4]) -> Duration {
  // Each sentence that's left counts at the speed of its own kind. A Duration ends at 36,000 years.
  spec exact = @left.values().sum(each => paces[Int(each.kind)].per_word.micros() * each.words)
  claim result.micros() == min(exact, 1 << 60)

  var total = 0s
  for sentence in @left.values() { total += paces[Int(sentence.kind)].time_for(sentence.words) }
  total
}

test "only a sentence's first confirmation earns its fee" {
  var progress = Progress.new(Job.parse("a", `{"rate": 0.1}`, "sentence,words,match\n1,7,0\n2,5,0"))
  expect progress.confirm("1") and progress.earned == 0.7
  expect not progress.confirm("1") and not progress.confirm("9") and progress.earned == 0.7
  expect progress.confirm("2") and progress.earned == 1.2 and progress.left.is_empty()
}
