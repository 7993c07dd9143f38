// What the screen shows of a revision pass, from the files on.
import clock { FakeClock }
import io
import sim
import system { FakeDisk }
import zone { Zone }
import extra/term_ui as ui
import ./app { App }
import ./samples { monday }
import ./view

with Fs, Disk, FileInfo, FileControl = FakeDisk.new(), Clock = FakeClock.new()

const with_pass = `, "revise": true`

// Adds a job that pays 0.12 EUR a word. Its sentences are fresh text, and are listed from 1.
fn add_job(name: Str, more_terms: Str = "", sentences: Size = 100, words: Int = 10) {
  io.make_folders("desk/jobs")
  io.save("desk/jobs/{name}.json", "\{\"rate\": 0.12, \"currency\": \"EUR\"{more_terms}}")
  rows = List.filled_by(sentences, index => "{index + 1},{words},0\n").join("")
  io.save("desk/jobs/{name}.csv", "sentence,words,match\n{rows}")
}

// `now` is the time of the translator's last line.
type Translator { now: Moment = monday }

// Logs these sentences as one batch.
fn Translator.confirm(edit self, after: Duration, ids: [Int], job: Str = "lease") {
  @now += after
  io.append_lines("desk/confirmed.log", ids.map(id => "{@now} {job} {id}\n").join(""))
}

// Confirms the lease's first sentences in order, 2 minutes apart.
fn draft(sentences: Int = 100) -> Translator {
  var translator = Translator {}
  for id in 1..=sentences { translator.confirm(2m, [id]) }
  translator
}

// Returns what a meter that started now would show, with each run of spaces as one.
fn Translator.screen(self, columns: Int = 80) -> Text {
  sim.set_max_delay(0ms)
  Clock.jump_after(0s, @now - Clock.now())
  var app = App.new(15m, Zone.new_utc(), @now), session = ui.Session.new((columns, 24))
  app.refresh("desk")
  frame =
    session.render((edit provider) => with ui.View = edit provider { view.show(edit app, "desk") })
  frame.text().lines().map(line => line.words().list().join(" ")).join("\n")
}

fn Translator.expect_shown(self, texts: [Str]) {
  shown = @screen()
  for text in texts { expect shown.contains(text) }
}

test "halfway through the draft, all of the pass is still to go" {
  add_job("lease", with_pass)
  draft(50).expect_shown(["lease 50%", "Revision 1,000 40m 1,500 a guess", "2h 20m to go"])
}

test "a job with a pass isn't done when its draft ends" {
  add_job("lease", with_pass)
  draft()
    .expect_shown(["lease rev 0% 3h 20m 120.00 EUR 36.00 EUR today", "should come to 30.00 EUR"])
}

test "a job with no pass is done when its draft ends" {
  add_job("lease", each("", `, "revise": false`))
  draft().expect_shown([
    "lease 100% 3h 20m 120.00 EUR 36.00 EUR done",
    "came to 36.00 EUR",
    "Revision 0 0m 1,500 a guess",
  ])
}

test "a job is reported and left out if revise is neither true nor false" {
  add_job("lease", ", \"revise\": {each(`"yes"`, `"true"`, "1", "null")}")
  Translator {}.expect_shown([`! lease.json: "revise"`, "No jobs yet"])
}

test "a pass delays its own job, and those below it" {
  due = `, "due": "2027-01-04"`
  add_job("lease", due, 140)
  add_job("manual", sentences: 140)
  Translator {}.expect_shown([
    "lease 0% 0m 0.00 EUR - today │",
    "manual 0% 0m 0.00 EUR - tomorrow │",
  ])

  add_job("lease", due + with_pass, 140)
  Translator {}.expect_shown([
    "5h 36m to go",
    "lease 0% 0m 0.00 EUR - tomorrow, late │",
    "manual 0% 0m 0.00 EUR - Wed 6 Jan │",
  ])
}

test "a job that's waiting to be read keeps its place, and can be late" {
  add_job("lease", `, "due": "2027-01-01"` + with_pass)
  add_job("manual")
  draft().expect_shown(["36.00 EUR today, late │\n│ manual 0%"])
}

test "a narrow table has room for the share that's read, or leaves all of it out" {
  add_job("lease", with_pass)
  translator = draft()
  expect translator.screen(40).contains("│ lease rev 0% 36.00 EUR today │")
  add_job("lease", `, "due": "2027-01-01"` + with_pass)
  expect translator.screen(40).contains("│ lease rev 0% 36.00 EUR today, late │")
  add_job("pump-manual")
  expect translator.screen(40).contains("│ lease 36.00 EUR today, late │")
}

test "the pass is followed to its end, and has its own speed" {
  add_job("lease", with_pass)
  var translator = draft()
  translator.confirm(1m, [1])
  for id in 6..=46 by 5 { translator.confirm(5m, [id]) }
  translator.expect_shown([
    "lease rev 46% 4h 06m 120.00 EUR 29.27 EUR",
    "should come to 24.00 EUR",
    "Revision 540 54m 600 this job",
    "Exact matches 0 0m 1,200 a guess",
  ])

  for id in 51..=96 by 5 { translator.confirm(5m, [id]) }
  translator.confirm(4m, [100])
  translator.expect_shown(["lease 100% 5h 00m 120.00 EUR 24.00 EUR done", "came to 24.00 EUR"])
}

test "the pass begins with the first sentence, and reaches 200 words a minute" {
  add_job("lease", with_pass)
  var translator = draft()
  translator.confirm(3s, [100])
  translator.confirm(5m, [40])
  translator.expect_shown(["lease rev 0% 3h 25m"])
  translator.confirm(1m, [1])
  translator.expect_shown(["rev 1%"])

  if each(true, false) {
    translator.confirm(1m, [21])
    translator.expect_shown(["rev 21%"])
  } else {
    translator.confirm(1m, [22])
    translator.expect_shown(["rev 1%"])
    translator.confirm(30s, [30])
    translator.expect_shown(["rev 30%"])
  }
}

test "a batch reads up to its furthest sentence that's within reach" {
  add_job("lease", with_pass)
  var translator = draft()
  translator.confirm(5m, [4, 1, 9])
  translator.expect_shown(["rev 9%"])
  translator.confirm(2m, [3, 15, 90])
  translator.expect_shown(["rev 15%"])
}

test "one batch can be the whole pass, if there was time to read it" {
  (wait, row) = each((5m, "lease 100% 3h 25m 120.00 EUR 35.12 EUR done"), (4m, "lease rev 80%"))
  add_job("lease", with_pass)
  var translator = draft()
  translator.confirm(wait, List.filled_by(100, index => index + 1))
  translator.expect_shown([row])
}

test "a step that opens a session gets the usual time of its words, up to the pause limit" {
  (id, row, gap) = each(
    (26, "lease rev 26% 3h 31m", "(1h 50m)?"),
    (100, "lease 100% 3h 36m 120.00 EUR 33.33 EUR done", "(1h 45m)?"),
  )

  add_job("lease", with_pass)
  var translator = draft()
  translator.confirm(1m, [1])
  translator.confirm(2h, [id])
  translator.expect_shown([row, gap])
}

test "the batch that ends the draft is no step, and reach is counted from its first line" {
  add_job("lease", with_pass)
  var translator = draft(99)
  translator.confirm(2m, [99])
  translator.confirm(1s, [100, 1])
  translator.expect_shown(["rev 0%"])
  translator.confirm(59s, [20])
  for id in [1, 21, 21] { translator.confirm(1s, [id]) }
  translator.expect_shown(["rev 20%"])
}

test "a sentence that's added later reopens the draft, and the pass starts over" {
  add_job("lease", with_pass)
  var translator = draft()
  translator.confirm(5m, [1, 100])
  add_job("lease", with_pass, 101)
  translator.expect_shown(["lease 99%", "Revision 1,010"])
  translator.confirm(2m, [101])
  translator.expect_shown(["lease rev 0%", "Revision 1,010"])
}

test "a step that arrives late is replayed in its place, and the next one's reach follows it" {
  add_job("lease", with_pass)
  var translator = draft()
  translator.confirm(1m, [1])
  translator.confirm(5m, [50])
  translator.expect_shown(["rev 50%"])
  io.append_lines("desk/confirmed.log", "{translator.now - 1m} lease 5\n")
  translator.expect_shown(["rev 5%"])
}

test "sentences with no words have to be read too, but a job with no sentences is done" {
  add_job("empty", with_pass, 0)
  add_job("lease", with_pass, 2, words: 0)
  var translator = draft(2)
  translator.confirm(1m, [1])
  translator.expect_shown(["lease rev 0%", "empty 100%"])
  io.save("desk/jobs/lease.csv", "sentence,words,match\n1,10,0\n2,0,0\n")
  translator.expect_shown(["lease rev 99%"])
  translator.confirm(1m, [2])
  translator.expect_shown(["lease 100%"])
}

test "steps of millions of words, each just after a correction, still have a speed" {
  add_job("lease", with_pass, words: 1_000_000)
  var translator = draft()
  translator.confirm(1h, [1])
  for id in 6..=51 by 5 {
    translator.confirm(24h * 20, [1])
    translator.confirm(2s, [id])
  }

  translator.expect_shown(["lease rev 51%", "3,600,000,000 this job"])
}

test "the usual day counts steps, and batches that begin with a fix" {
  add_job("lease", with_pass)
  add_job("manual")
  var translator = draft()

  translator.now = monday + 24h
  translator.confirm(0s, [1])
  for id in 6..=46 by 5 { translator.confirm(5m, [id]) }

  translator.now = monday + 48h
  translator.confirm(0s, [1], "manual")
  for id in 2..=13 { translator.confirm(5m, [1, id], "manual") }

  translator.now = monday + 72h
  translator.expect_shown(["at 1h 02m a day, 5 days a week"])
}
