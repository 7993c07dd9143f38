const terms = `{"rate": 0.125, "discounts": [{"from": 100, "off": 90}, {"from": 75, "off": 40}]}`

fn job_with(rows: Str) -> Job { Job.parse("lease", terms, "sentence,words,match\n{rows}") }

fn complaint(terms_file: Str, rows: Str) -> Text {
  _ = Job.parse("lease", terms_file, "sentence,words,match\n{rows}") catch e { return e.message }
  "none"
}

test "a sentence's match decides its kind and its discount" {
  job = job_with("a,10,0\nb,10,74\nc,10,75\nd,10,99\ne,10,100\n")
  expect job.sentences.values().map(each => each.kind) == [:fresh, :fresh, :near, :near, :exact]
  expect job.sentences.values().map(each => each.fee) == [1.25, 1.25, 0.75, 0.75, 0.125]
  expect job.fee == 4.125
}

test "with no discounts, every word pays the full rate" {
  expect Job.parse("lease", `{"rate": 0.0001}`, "sentence,words,match\n1,3,100\n").fee == 0.0003
}

test "a spreadsheet's export is read, whatever its separator and other columns" {
  export = "\u{feff}match;source;sentence;words\r\n80;\"Stop; wait.\";s1; 2\r\n"
  expect Job.parse("lease", terms, export).sentences["s1"]
    == Sentence { kind: :near, words: 2, fee: 0.15 }
}

test "a mistake in the terms is named" {
  expect complaint(`{"rate": -1}`, "").starts_with("lease.json: \"rate\"")
  expect complaint(`{"rate": 0.00001}`, "").starts_with("lease.json: \"rate\"")
  expect complaint(`{"rate": 1, "discount": []}`, "").contains("discount")
  expect complaint(`{"rate": 1, "discounts": [{"from": 75, "off": 101}]}`, "").contains("off")
  expect complaint(terms.replace("100", "75"), "")
    == "lease.json: two discounts begin at the same match"
}

test "a mistake in the sentences is named" {
  expect complaint(terms, "1,5,0\n1,6,0\n") == "lease.csv: sentence 1 is listed twice"
  expect complaint(terms, "a b,5,0\n").contains("has to be one word")
  expect complaint(terms, "1,-5,0\n").contains("words")
  expect complaint(terms, "1,5,101\n").contains("match")
}

test "a fee that's too large to add up is refused" {
  rows = List.filled_by(10, id => "{id},1000000,0\n").join("")
  expect complaint(`{"rate": 1000000}`, rows) == "lease.csv: the fee is too large"
}

// Each source has a row of 10 words.
fn with_sources(sources: [Str], separator: Str = "\t") -> Job {
  var list = ["sentence", "words", "match", "source\n"].join(separator)
  for index, source in sources {
    list.add(["{index + 1}", "10", "0", "{source}\n"].join(separator))
  }

  Job.parse("lease", `{"rate": 0.12}`, list)
}

test "a speech that runs over three rows of a list with tabs is refused" {
  expect with_sources([`"Come in.`, "Sit down.", `Have tea."`]) fails Invalid {
    message: "lease.csv: line 2: quotes around a line break and a tab may be hiding rows",
  }
}

test "a quoted cell may have just a line break, or just a tab" {
  source = each("\"Come\nin.\"", "\"Come\tin.\"")
  expect with_sources([source, "Sit down.", "Have tea."]).fee == 3.6
}

test "with any other separator, it may have both" {
  expect with_sources(["\"Come\n\tin.\"", "Sit down.", "Have tea."], each(",", ";", "|")).fee == 3.6
}

table Source | text: Str {
  plain      | "Sit down."
  opening    | `"Come in.`
  closing    | `Have tea."`
  whole      | `"Yes."`
}

test "wherever its quotation marks are, a list with tabs pays for every row or is refused" (
  sources: List<Source>,
) {
  job = with_sources(sources.map(source => source.text)) catch _ {
    expect sources.has(:opening) or sources.has(:closing)
    return
  }

  expect job.fee == Money.units(1_200_000 * sources.size)
}

table Cell    | text: Str {
  plain       | "a"
  with_tab    | "\"a\t\""
  with_breaks | "\"a\n\r\nb\""
  with_both   | "\"\ta\r\n\""
}

test "it's refused just if a cell has both, by the line where the first such cell begins" (
  heading: Cell,
  rows: List<(Cell, Cell)>,
) {
  var list = "source\tsentence\twords\tmatch\t{heading.text}\n"
  for id, (first, last) in rows { list.add("{first.text}\t{id}\t10\t0\t{last.text}\n") }

  if list.cut_text(Cell.with_both.text) is (before, some(_)) {
    expect Job.parse("lease", terms, list) fails Invalid { message }
      and message.starts_with("lease.csv: line {before.count("\n") + 1}: quotes")
  } else {
    expect Job.parse("lease", terms, list).sentences.size == rows.size
  }
}
