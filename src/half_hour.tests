// The key h, from the files to the screen.
import clock { FakeClock }
import io
import sim
import system { FakeDisk }
import zone { Zone }
import extra/term_ui as ui
import ./app { App }
import ./books { MaxPause }
import ./samples { monday }
import ./view

with Fs, Disk, FileInfo, FileControl = FakeDisk.new(), Clock = FakeClock.new()

const evening = monday + 8h   // Monday at 17:00
const morning = monday + 24h  // Tuesday at 09:00
const down = "\x1b[B"

fn confirm(at: Moment, job: Str, id: Int) {
  io.append_lines("desk/confirmed.log", "{at} {job} {id}\n")
}

// Confirms 30 sentences, 2 minutes apart.
fn work_an_hour(from: Moment, job: Str, first: Int) {
  for index in 0..30 { confirm(from + 2m * (index + 1), job, first + index) }
}

// Each job has 100 fresh sentences of 10 words, and the lease is worked on until the evening.
fn work_on_monday() {
  io.make_folders("desk/jobs")
  rows = List.filled_by(100, index => "{index + 1},10,0\n").join("")
  for name in ["lease", "manual"] {
    io.save("desk/jobs/{name}.json", `{"rate": 0.12, "currency": "EUR"}`)
    io.save("desk/jobs/{name}.csv", "sentence,words,match\n{rows}")
  }

  work_an_hour(evening - 1h, "lease", 1)
}

type Meter { app: App, session: ui.Session }

fn meter_at(now: Moment, columns: Int = 80, max_pause: MaxPause = 15m) -> Meter {
  sim.set_max_delay(0ms)
  var meter = Meter {
    app: App.new(max_pause, Zone.new_utc(), now),
    session: ui.Session.new((columns, 24)),
  }

  meter.go_to(now)
  meter
}

fn after_the_morning() -> Meter {
  work_on_monday()
  work_an_hour(morning, "lease", 31)
  meter_at(morning + 65m)
}

fn Meter.go_to(edit self, now: Moment) {
  Clock.jump_after(0s, now - Clock.now())
  @app.refresh("desk")
}

// Returns what it shows, with each run of spaces as one.
fn Meter.screen(edit self) -> Text {
  frame = @session.render((edit provider) => with ui.View = edit provider {
    view.show(edit @app, "desk")
  })

  frame.text().lines().map(line => line.words().list().join(" ")).join("\n")
}

fn Meter.press(edit self, keys: Str) {
  _ = @screen()
  @session.send_keys(keys)
  _ = @screen()
}

fn Meter.expect_shown(edit self, texts: [Str]) {
  shown = @screen()
  for text in texts { expect shown.contains(text) }
}

// Checks the lease's figures and the list's gaps, and ends on the page of jobs.
fn Meter.expect_lease(edit self, figures: Str, gaps: [Str]) {
  @press("s")
  rows = @screen()
    .lines()
    .filter(line => line.starts_with("│ Mon") or line.starts_with("│ Tue"))
    .map(line => Text(line.trim_prefix("│ ").trim_suffix(" │")))
  expect rows.filter(row => not row.contains("m lease") and not row.contains("m manual"))
    == gaps.map(gap => Text(gap))
  @press("j")
  expect @screen().lines().any(line => line.starts_with("│ lease") and line.contains(figures))
}

fn Meter.expect_night_split(edit self) {
  @expect_lease("2h 30m 72.00 EUR 28.80 EUR", [
    "Mon 4 Jan 17:30 - Tue 5 Jan 09:00 15h 30m break",
    "Mon 4 Jan 17:00 - 17:30 30m research for lease",
  ])
  @expect_shown(["Fresh text 400 1h 20m 300 this job"])
  expect not @screen().contains("What was")
}

const whole_night = "What was Mon 4 Jan 17:00 - Tue 5 Jan 09:00 (16h 00m)?"
const both_parts = "30m research for lease and 15h 30m break, from Mon 4 Jan 17:00"

test "h charges half an hour of the night, and that stands after a restart" {
  var meter = after_the_morning()
  meter.expect_shown(["2h 00m 72.00 EUR 36.00 EUR", whole_night])
  meter.press("h")
  meter.expect_shown(["Saved: {both_parts}"])
  meter.expect_night_split()

  var restarted = meter_at(morning + 66m)
  restarted.expect_night_split()
}

test "one u takes back both parts" {
  var meter = after_the_morning()
  meter.press("hu")
  meter.expect_shown(["2h 00m 72.00 EUR 36.00 EUR", whole_night, "Taken back: {both_parts}"])
  expect not meter.app.can_undo()
}

test "h is the last key, is whole at 40 columns, and charges the job before the gap" {
  work_on_monday()
  work_an_hour(morning, "manual", 1)
  var narrow = meter_at(morning + 65m, 40), meter = meter_at(morning + 65m)
  keys = "r research for manual\nR research for lease c another client\nb break"
  narrow.expect_shown(["{keys} h 30m research for lease\n"])

  meter.press("h")
  meter.expect_shown(["lease 30% 1h 30m 36.00 EUR 24.00 EUR", "manual 30% 1h 00m 36.00 EUR 36.00"])
}

test "h answers a silence up to now, and the wait from then is the next sentence's" {
  work_on_monday()
  var meter = meter_at(evening + 2h)
  meter.press("h")
  rows = ["Mon 4 Jan 17:30 - 19:00 1h 30m break", "Mon 4 Jan 17:00 - 17:30 30m research for lease"]
  meter.expect_lease("1h 30m 36.00 EUR", rows)

  confirm(evening + 125m, "lease", 31)
  meter.go_to(evening + 125m)
  meter.expect_lease("1h 35m 37.20 EUR 23.49 EUR", rows)
}

test "h on the break lengthens the research, and one u shortens it again" {
  var meter = after_the_morning()
  meter.press("hs{down}h")
  meter.expect_lease("3h 00m 72.00 EUR 24.00 EUR", [
    "Mon 4 Jan 18:00 - Tue 5 Jan 09:00 15h 00m break",
    "Mon 4 Jan 17:00 - 18:00 1h 00m research for lease",
  ])
  meter.press("u")
  meter.expect_night_split()
  meter.press("u")
  meter.expect_shown(["2h 00m 72.00 EUR 36.00 EUR", whole_night])
}

test "h replaces an earlier answer, and one u brings that back as one row" {
  var meter = after_the_morning()
  meter.press("cs{down}h")
  meter.expect_night_split()
  meter.press("u")
  meter.expect_lease("2h 00m 72.00 EUR 36.00 EUR", [
    "Mon 4 Jan 17:00 - Tue 5 Jan 09:00 16h 00m another client",
  ])
}

test "either part can be picked and changed" {
  var meter = after_the_morning()
  meter.press("hs{down}c{down}b")
  meter.expect_lease("2h 00m 72.00 EUR 36.00 EUR", [
    "Mon 4 Jan 17:30 - Tue 5 Jan 09:00 15h 30m another client",
    "Mon 4 Jan 17:00 - 17:30 30m break",
  ])
  meter.press("uu")
  meter.expect_night_split()
}

test "h leaves a damaged gaps.json alone" {
  var meter = after_the_morning()
  io.save("desk/gaps.json", `{"gaps": [`)
  meter.press("h")
  meter.expect_shown(["Not saved", "2h 00m 72.00 EUR 36.00 EUR", whole_night])
  expect io.read_text("desk/gaps.json") == `{"gaps": [` and not meter.app.can_undo()
}

test "h does nothing to a session" {
  var meter = after_the_morning()
  meter.press("s")
  before = meter.screen()
  meter.press("h")
  expect meter.screen() == before and not io.exists("desk/gaps.json")
}

test "with no sentence before the gap, h isn't offered and does nothing" {
  var meter = after_the_morning()
  meter.press("c")
  io.remove("desk/confirmed.log")
  work_an_hour(morning, "lease", 31)
  meter.go_to(morning + 65m)
  meter.press("s{down}")
  (before, saved) = (meter.screen(), io.read("desk/gaps.json"))
  expect before.contains("c another client b break\n") and not before.contains("30m research")

  meter.press("h")
  expect meter.screen() == before and io.read("desk/gaps.json") == saved
}

test "a silence of under half an hour is all research, and no more" {
  work_on_monday()
  var meter = meter_at(evening + 20m)
  meter.press("h")
  meter.expect_shown(["Saved: Mon 4 Jan 17:00 - 17:20, research for lease\n"])
  meter.go_to(evening + 34m)
  meter.expect_lease("1h 20m 36.00 EUR", ["Mon 4 Jan 17:00 - 17:20 20m research for lease"])
}

test "the half hour doesn't depend on the pause limit" {
  _ = after_the_morning()
  var meter = meter_at(morning + 61m, max_pause: each(2m, 2h))
  meter.press("h")
  meter.expect_night_split()
}

test "at 40 columns the notices still name both parts" {
  _ = after_the_morning()
  var meter = meter_at(morning + 65m, 40)
  parts = "30m research for lease\nand 15h 30m break, from Mon 4 Jan 17:00\n"
  meter.press("h")
  meter.expect_shown(["\nSaved: {parts}"])
  meter.press("u")
  meter.expect_shown(["\nTaken back: {parts}"])
}

// There's no sentence 999, so its line has no usual time.
test "a short break doesn't go to another job's line that has no time of its own" {
  work_on_monday()
  confirm(evening + 40m, "manual", 999)
  var meter = meter_at(evening + 2h)
  meter.press(each("bh", "bs{down}{down}hj", "s{down}{down}hjb"))
  meter.expect_shown(["manual 0% 0m"])
  meter.expect_lease("1h 30m 36.00 EUR", [
    "Mon 4 Jan 17:40 - 19:00 1h 20m break",
    "Mon 4 Jan 17:30 - 17:40 10m break",
    "Mon 4 Jan 17:00 - 17:30 30m research for lease",
  ])
}
