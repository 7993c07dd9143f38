// The meter that tests start, read and press keys in, and the helpers that fill its folder, "desk".
// A file that uses these provides a FakeDisk and a FakeClock.
import clock { FakeClock }
import io
import sim
import zone { Zone }
import extra/term_ui as ui
import ./answers { Assignment }
import ./app { App }
import ./books { MaxPause }
import ./desk { Desk }
import ./diary { Entry, Gap }
import ./samples { fresh_list, list_with_words, monday }
import ./view

with Clock = FakeClock.new()

pub const up = "\x1b[A"
pub const down = "\x1b[B"

// Writes a job's two files. samples.tests makes the lists.
pub fn add_job(
  name: Str,
  list: Str,
  rate: Str = "0.12",
  currency: Str = "EUR",
  due: Str? = none,
  revise: Bool? = none,
) {
  var terms = "\"rate\": {rate}, \"currency\": \"{currency}\""
  if due is some(date) { terms.add(", \"due\": \"{date}\"") }
  if revise is some(has_pass) { terms.add(", \"revise\": {has_pass}") }
  io.make_folders("desk/jobs")
  io.save("desk/jobs/{name}.json", "\{{terms}}")
  io.save("desk/jobs/{name}.csv", list)
}

pub fn confirm<Id: Shown>(at: Moment, job: Str, id: Id) {
  io.append_lines("desk/confirmed.log", "{at} {job} {id}\n")
}

// Moves the clock on, and then logs these sentences as one batch.
pub fn save_after<Id: Shown>(wait: Duration, ids: [Id], job: Str = "lease") {
  at = Clock.now() + wait
  set_clock(at)
  for id in ids { confirm(at, job, id) }
}

// The clock then stands still. Otherwise it gains a millisecond now and then, which can split a
// batch.
pub fn set_clock(now: Moment) {
  sim.set_max_delay(0ms)
  Clock.frozen = true
  Clock.jump_after(0s, now - Clock.now())
}

// What gaps.json holds now.
pub fn saved_gaps() -> List<Assignment> {
  var desk = Desk.new()
  _ = desk.refresh("desk")
  expect desk.problems().is_empty()
  desk.answers.gaps
}

pub data Meter { app: App, session: ui.Session }

pub fn start_meter(columns: Int = 80, max_pause: MaxPause = 15m, local: Zone? = none) -> Meter {
  var app = App.new(max_pause, local else Zone.new_utc(), Clock.now())
  app.refresh("desk")
  Meter { app, session: ui.Session.new((columns, 24)) }
}

pub fn meter_at(now: Moment, columns: Int = 80, max_pause: MaxPause = 15m) -> Meter {
  set_clock(now)
  start_meter(columns, max_pause)
}

pub fn Meter.refresh(edit self) { @app.refresh("desk") }

pub fn Meter.go_to(edit self, now: Moment) {
  set_clock(now)
  @refresh()
}

// Unlike `go_to`, this leaves it to the screen's own timers to catch up.
pub fn Meter.wait(edit self, time: Duration) {
  _ = @screen()
  Clock.jump_after(0s, time)
  @session.advance(time)
  _ = @screen()
}

// Returns just what it shows.
pub fn Meter.render(edit self) -> Text {
  frame = @session.render((edit provider) => with ui.View = edit provider {
    view.show(edit @app, "desk")
  })

  frame.text()
}

// Returns what it shows, with each run of spaces as one.
pub fn Meter.screen(edit self) -> Text { squeeze_spaces(@render()) }

pub fn squeeze_spaces(shown: Str) -> Text {
  shown.lines().map(line => line.words().list().join(" ")).join("\n")
}

pub fn Meter.press(edit self, keys: Str) {
  _ = @screen()
  @session.send_keys(keys)
  _ = @screen()
}

pub fn Meter.expect_shown(edit self, texts: [Str]) {
  shown = @screen()
  for text in texts { expect shown.contains(text) }
}

// Many tests begin with the two days of work below.
pub const evening = monday + 8h   // Monday at 17:00
pub const morning = monday + 24h  // Tuesday at 09:00
pub const whole_night = "What was Mon 4 Jan 17:00 - Tue 5 Jan 09:00 (16h 00m)?"

// Confirms 30 sentences, 2 minutes apart.
pub fn work_an_hour(from: Moment, job: Str, first: Int) {
  for index in 0..30 { confirm(from + 2m * (index + 1), job, first + index) }
}

// Each job has 100 fresh sentences of 10 words, and the lease is worked on until the evening.
pub fn work_on_monday() {
  for name in ["lease", "manual"] { add_job(name, fresh_list(100)) }
  work_an_hour(evening - 1h, "lease", 1)
}

pub fn after_the_morning() -> Meter {
  work_on_monday()
  work_an_hour(morning, "lease", 31)
  meter_at(morning + 65m)
}

// Checks the lease's figures and the list's gaps, and ends on the page of jobs.
pub fn Meter.expect_lease(edit self, figures: Str, gaps: [Str]) {
  @press("s")
  rows = @screen()
    .lines()
    .filter(line => line.starts_with("│ Mon") or line.starts_with("│ Tue"))
    .map(line => Text(line.trim_prefix("│ ").trim_suffix(" │")))
  expect rows.filter(row => not row.contains("m lease") and not row.contains("m manual"))
    == gaps.map(gap => Text(gap))
  @press("j")
  expect @screen().lines().any(line => line.starts_with("│ lease") and line.contains(figures))
}

// Drawn tests begin here, with one gap that has ended and one that's going on. In each job,
// sentence 1 pays 1.00 and sentence 2 has no words. Waits may run a little late.
pub fn after_two_gaps() -> Meter {
  for name in ["lease", "menu"] { add_job(name, list_with_words([10, 0]), rate: "0.1") }
  io.save("desk/confirmed.log", "{Clock.now() - 2h} lease 2\n{Clock.now() - 1h} menu 2\n")
  start_meter()
}

// Those two jobs, and one that has no files.
pub type JobName = lease | menu | unknown

// Adds a line for each of these numbers of minutes ago. Half are for a sentence with no words.
pub fn confirm_late(edit app: App, minutes_ago: [u8]) {
  for minutes in minutes_ago { confirm(app.now - 1m * minutes, "lease", minutes % 2 + 1) }

  app.refresh("desk")
}

pub fn listed_gaps(app: App) -> List<Gap> {
  List
    .filled_by(app.entry_count(), row => app.entry(row))
    .filter_map(entry => if entry is :gap(gap) { gap } else { none })
}

pub fn listed_sessions(app: App) -> List<Entry> {
  app.books.diary.filter(entry => entry is :session(_))
}
