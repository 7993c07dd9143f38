// What can be read in windows of different widths.
import clock { FakeClock }
import io
import sim
import system { FakeDisk }
import zone { Zone }
import ./books { MaxPause }
import ./samples { monday }

with Fs, Disk, FileInfo, FileControl = FakeDisk.new(), Clock = FakeClock.new()

// Thursday, 7 January 2027, at 15:00 UTC.
const thursday = monday + 24h * 3 + 6h

// The sentences are fresh text, and each one's id is its position in `words`.
fn add_job(name: Str, rate: Str, words: [Int], currency: Str = "EUR", due: Str = "2027-01-08") {
  io.make_folders("desk/jobs")
  io.save(
    "desk/jobs/{name}.json",
    "\{\"rate\": {rate}, \"currency\": \"{currency}\", \"due\": \"{due}\"}",
  )
  var rows = "sentence,words,match\n"
  for id, count in words { rows.add("{id},{count},0\n") }
  io.save("desk/jobs/{name}.csv", rows)
}

fn confirm(at: Moment, job: Str, id: Int) {
  io.append_lines("desk/confirmed.log", "{at} {job} {id}\n")
}

fn meter_on_thursday(max_pause: MaxPause) -> App {
  sim.set_max_delay(0ms)
  Clock.jump_after(0s, thursday - Clock.now())
  var app = App.new(max_pause, Zone.new_utc(), thursday)
  app.refresh("desk")
  app
}

fn render(edit session: ui.Session, edit app: App) -> Text {
  session.render((edit provider) => with ui.View = edit provider { show(edit app, "desk") }).text()
}

fn screen(edit app: App, columns: Int) -> Text {
  var session = ui.Session.new((columns, 24))
  render(edit session, edit app)
}

// The table's headings, and then its first rows.
fn table_in(shown: Str, rows: Size) -> List<Text> {
  lines = shown.lines()
  top = lines.find_where(line => line.starts_with("╭ Jobs")) else panic("there's no table")
  lines[top + 1..top + 2 + rows].map(line => Text(line))
}

fn three_jobs() -> App {
  add_job("office-lease", "0.18", [531, 2400])
  add_job("pump-manual", "0.14", [3317, 5500], due: "2027-01-13")
  add_job("hotel-brochure", "0.11", [0, 2525])
  confirm(thursday - 3h - 8m - 11h - 10m - 45s - 6h - 9m, "hotel-brochure", 0)
  confirm(thursday - 3h - 8m - 11h - 10m - 45s, "hotel-brochure", 1)
  confirm(thursday - 3h - 8m, "pump-manual", 0)
  confirm(thursday, "office-lease", 0)
  meter_on_thursday(12h)
}

test "at 80 columns the table has everything" {
  var app = three_jobs()
  expect table_in(screen(edit app, 80), 3) == [
    "│ Job                      Done  Worked     Earned  Per hour Finish            │",
    "│ office-lease              18%  3h 08m  95.58 EUR 30.50 EUR Mon 11 Jan, late  │",
    "│ pump-manual               37% 11h 11m 464.38 EUR 41.54 EUR Fri 15 Jan, late  │",
    "│ hotel-brochure           100%  6h 09m 277.75 EUR 45.16 EUR done              │",
  ]
}

test "at 60 columns only Earned is left out, and the names are whole" {
  var app = three_jobs()
  expect table_in(screen(edit app, 60), 3) == [
    "│ Job             Done  Worked  Per hour Finish            │",
    "│ office-lease     18%  3h 08m 30.50 EUR Mon 11 Jan, late  │",
    "│ pump-manual      37% 11h 11m 41.54 EUR Fri 15 Jan, late  │",
    "│ hotel-brochure  100%  6h 09m 45.16 EUR done              │",
  ]
}

test "at 40 columns the names are cut, and the pay and the days are whole" {
  var app = three_jobs()
  expect table_in(screen(edit app, 40), 3) == [
    "│ Job       Per hour Finish            │",
    "│ office-… 30.50 EUR Mon 11 Jan, late  │",
    "│ pump-ma… 41.54 EUR Fri 15 Jan, late  │",
    "│ hotel-b… 45.16 EUR done              │",
  ]
}

test "at 40 columns the question says which gap it's about, and how to answer" {
  for name in ["office-lease", "pump-manual"] { add_job(name, "0.1", [10, 10]) }
  for hours in 0..=13 { confirm(thursday - 18h - 26m - 1h * hours, "pump-manual", 0) }
  confirm(thursday - 3m, "office-lease", 0)
  var app = meter_on_thursday(15m)
  expect screen(edit app, 80).contains("13 more after this")

  shown = screen(edit app, 40)
  for part in ["Wed 6 Jan 20:34", "Thu 7 Jan 14:55", "18h 21m"] { expect shown.contains(part) }
  expect shown.contains("r research for office-lease")
    and shown.contains("R research for pump-manual")
  expect shown.contains("c another client") and shown.contains("b break")
}
