// A translation job: its terms, its sentences, and what each of them pays.
import csv
import json { Json }
import time

// What a word pays.
type RateUnit = Decimal(4)
pub type Rate = RateUnit where 0 <= it <= 1_000_000

// Six places hold any whole percentage of a Rate, so no fee is ever rounded.
pub type Money = Decimal(6)

pub type Percent = Int where 0 <= it <= 100
pub type Words = Int where 0 <= it <= 1_000_000

// The kinds of work, each of which has its own speed. Revision is the pass over a finished draft.
pub table Kind | title: Str {
  fresh        | "Fresh text"
  near         | "Near matches"
  exact        | "Exact matches"
  revision     | "Revision"
}

// Returns an array that's indexed by `Int(kind)`.
pub fn for_each_kind<T: Owned>(f: fn(Kind) -> T) -> [T; 4] {
  [f(:fresh), f(:near), f(:exact), f(:revision)]
}

table kind_of(similarity: Percent) -> Kind {
  100     => :exact
  75..=99 => :near
  else    => :fresh
}

// A sentence that's at least `from` percent like earlier work pays `off` percent less.
pub data Discount is Json { from: Percent, off: Percent }

pub data Terms is Json {
  rate: Rate,
  currency: Text = "",
  due: time.Date? = none,
  discounts: List<Discount> = [],
  revise: Bool = false,  // whether the job gets a pass
}

pub data Sentence { kind: Kind, words: Words, fee: Money } where kind is not :revision

// `sentences` are keyed by the ids that the log uses, and `fee` is what they pay together.
pub type Job {
  pub readonly name: Text,
  pub readonly terms: Terms,
  pub readonly sentences: Map<Text, Sentence>,
  pub readonly fee: Money,
  pub readonly words: Int = 0,
}
  claim @fee == @sentences.values().sum(sentence => sentence.fee)
  claim every _, sentence in @sentences { sentence.fee >= 0 }

// Why a job's files can't be used.
pub data Invalid { message: Text }

data Row { sentence: Text, words: Words, similarity: Percent }
Row is csv.Csv { similarity as "match" }

// Takes the contents of NAME.json and NAME.csv.
pub fn Job.parse(name: Str, terms_file: [u8], sentences_file: Str) -> Job {
  terms = json.decode_strict<Terms>(terms_file) catch e {
    fail Invalid { message: "{name}.json: {e}" }
  }

  if Set.of(terms.discounts.map(discount => discount.from)).size < terms.discounts.size {
    fail Invalid { message: "{name}.json: two discounts begin at the same match" }
  }

  separator = csv.guess_separator(sentences_file)
  if separator == '\t' and find_joined_rows(sentences_file) is some(line) {
    fail Invalid {
      message: "{name}.csv: line {line}: quotes around a line break and a tab may be hiding rows",
    }
  }

  options = csv.RecordOptions { trim_cells: true }
  rows = csv.decode<Row>(sentences_file, separator, options) catch e {
    fail Invalid { message: "{name}.csv: {e}" }
  }

  var job = Job { name, terms, sentences: Map(), fee: 0 }
  for row in rows { job.add(row) }
  job
}

// Tools that separate by tabs often leave the text's own quotation marks as they are, and a speech
// then makes one cell of several rows. This returns the line on which the first such cell begins.
fn find_joined_rows(list: Str) -> Int? {
  var reader = csv.reader(list, '\t')

  // A row that can't be read is reported when the list is decoded.
  while (reader.next() catch _ { false }) {
    var line: Int = reader.line
    for cell in reader.row {
      if not cell.has('\n') { continue }
      if cell.has('\t') { return line }
      line += cell.count("\n")
    }
  }

  none
}

fn Job.add(edit self, row: Row) {
  id = row.sentence
  if id.words().count() != 1 {
    fail Invalid { message: "{@name}.csv: a sentence's id has to be one word, not \"{id}\"" }
  }

  if @sentences.has(id) {
    fail Invalid { message: "{@name}.csv: sentence {id} is listed twice" }
  }

  fee = @terms.fee_for(row.words, row.similarity)
  @fee = @fee.checked_add(fee) else fail Invalid { message: "{@name}.csv: the fee is too large" }
  @words += row.words
  @sentences[id] = Sentence { kind: kind_of(row.similarity), words: row.words, fee }
}

// The discount that counts is the highest band that the sentence reaches.
fn Terms.fee_for(self, words: Words, similarity: Percent) -> Money {
  // A discount never makes a sentence cost the translator money, or pay more than the full rate.
  claim 0 <= result.units <= @rate.units * words * 100

  claim if @discounts.all(each => each.from > similarity) {
    result.units == @rate.units * words * 100
  } else {
    any band in @discounts {
      band.from <= similarity
        and @discounts.all(other => other.from <= band.from or other.from > similarity)
        and result.units == @rate.units * words * (100 - band.off)
    }
  }

  reached = @discounts.filter(discount => discount.from <= similarity)
  off = reached.max_by(discount => discount.from)?.off else 0
  Money.units(@rate.units * words * (100 - off))
}
