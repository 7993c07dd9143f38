// Jobs and logs that several modules' tests share.
import ./job { Job }
import ./work_log { Confirmation }

// Monday, 4 January 2027, at 09:00 UTC.
pub const monday = Moment.from_seconds(1_799_053_200)

pub const short_list = "sentence,words,match\n1,10,0\n2,10,0\n3,10,80\n4,20,0\n"

// A job's list of fresh sentences that have these words, with ids from 1.
pub fn list_with_words(words: [Int]) -> Text {
  var list = "sentence,words,match\n"
  for index, count in words { list.add("{index + 1},{count},0\n") }
  list
}

pub fn fresh_list(sentences: Size, words_each: Int = 10) -> Text {
  list_with_words(List.filled(sentences, words_each))
}

// Every sentence has 10 words. Their ids are f1, f2 and so on for fresh text, n1 on for near
// matches and e1 on for exact ones.
pub fn mixed_list(fresh: Size, near: Size = 0, exact: Size = 0) -> Text {
  var list = "sentence,words,match\n"
  for (letter, count, similarity) in [("f", fresh, 0), ("n", near, 85), ("e", exact, 100)] {
    for number in 1..=count { list.add("{letter}{number},10,{similarity}\n") }
  }

  list
}

// Has 30 sentences of each kind. It pays 0.10 a word, and half of that for a near match.
pub fn sample_job(name: Str, due: Str? = none) -> Job {
  due_field = if due is some(date) { ", \"due\": \"{date}\"" } else { "" }
  discounts = `[{"from": 75, "off": 50}, {"from": 100, "off": 80}]`
  Job.parse(name, "\{\"rate\": 0.1, \"discounts\": {discounts}{due_field}}", mixed_list(30, 30, 30))
}

// Each line is the time since `monday`, a job and a sentence.
pub fn log_of(lines: [(Duration, Str, Str)]) -> List<Confirmation> {
  lines.map(((after, job, sentence)) => Confirmation { at: monday + after, job, sentence })
}
