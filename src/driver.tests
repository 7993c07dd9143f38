// A meter to press keys in, and the two days of work that several files' tests begin with.
import clock { FakeClock }
import io
import sim
import zone { Zone }
import extra/term_ui as ui
import ./app { App }
import ./books { MaxPause }
import ./samples { monday }
import ./view

with Clock = FakeClock.new()

pub const evening = monday + 8h   // Monday at 17:00
pub const morning = monday + 24h  // Tuesday at 09:00
pub const up = "\x1b[A"
pub const down = "\x1b[B"
pub const whole_night = "What was Mon 4 Jan 17:00 - Tue 5 Jan 09:00 (16h 00m)?"

pub fn confirm(at: Moment, job: Str, id: Int) {
  io.append_lines("desk/confirmed.log", "{at} {job} {id}\n")
}

// Confirms 30 sentences, 2 minutes apart.
pub fn work_an_hour(from: Moment, job: Str, first: Int) {
  for index in 0..30 { confirm(from + 2m * (index + 1), job, first + index) }
}

// Each job has 100 fresh sentences of 10 words, and the lease is worked on until the evening.
pub fn work_on_monday() {
  io.make_folders("desk/jobs")
  rows = List.filled_by(100, index => "{index + 1},10,0\n").join("")
  for name in ["lease", "manual"] {
    io.save("desk/jobs/{name}.json", `{"rate": 0.12, "currency": "EUR"}`)
    io.save("desk/jobs/{name}.csv", "sentence,words,match\n{rows}")
  }

  work_an_hour(evening - 1h, "lease", 1)
}

pub data Meter { app: App, session: ui.Session }

pub fn meter_at(now: Moment, columns: Int = 80, max_pause: MaxPause = 15m) -> Meter {
  sim.set_max_delay(0ms)
  var meter = Meter {
    app: App.new(max_pause, Zone.new_utc(), now),
    session: ui.Session.new((columns, 24)),
  }

  meter.go_to(now)
  meter
}

pub fn after_the_morning() -> Meter {
  work_on_monday()
  work_an_hour(morning, "lease", 31)
  meter_at(morning + 65m)
}

pub fn Meter.go_to(edit self, now: Moment) {
  Clock.jump_after(0s, now - Clock.now())
  @app.refresh("desk")
}

// Unlike `go_to`, this leaves it to the screen's own timers to catch up.
pub fn Meter.wait(edit self, time: Duration) {
  _ = @screen()
  Clock.jump_after(0s, time)
  @session.advance(time)
  _ = @screen()
}

// Returns what it shows, with each run of spaces as one.
pub fn Meter.screen(edit self) -> Text {
  frame = @session.render((edit provider) => with ui.View = edit provider {
    view.show(edit @app, "desk")
  })

  frame.text().lines().map(line => line.words().list().join(" ")).join("\n")
}

pub fn Meter.press(edit self, keys: Str) {
  _ = @screen()
  @session.send_keys(keys)
  _ = @screen()
}

pub fn Meter.expect_shown(edit self, texts: [Str]) {
  shown = @screen()
  for text in texts { expect shown.contains(text) }
}

// Checks the lease's figures and the list's gaps, and ends on the page of jobs.
pub fn Meter.expect_lease(edit self, figures: Str, gaps: [Str]) {
  @press("s")
  rows = @screen()
    .lines()
    .filter(line => line.starts_with("│ Mon") or line.starts_with("│ Tue"))
    .map(line => Text(line.trim_prefix("│ ").trim_suffix(" │")))
  expect rows.filter(row => not row.contains("m lease") and not row.contains("m manual"))
    == gaps.map(gap => Text(gap))
  @press("j")
  expect @screen().lines().any(line => line.starts_with("│ lease") and line.contains(figures))
}
