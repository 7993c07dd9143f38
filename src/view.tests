// What can be read in windows of different widths.
import clock { FakeClock }
import io
import sim
import system { FakeDisk }
import unicode
import zone { Zone }
import extra/tui
import ./books { MaxPause }
import ./driver { after_the_morning }
import ./samples { monday }

with Fs, Disk, FileInfo, FileControl = FakeDisk.new(), Clock = FakeClock.new()

// Thursday, 7 January 2027, at 15:00 UTC.
const thursday = monday + 24h * 3 + 6h

// The sentences are fresh text, and each one's id is its position in `words`.
fn add_job(name: Str, rate: Str, words: [Int], currency: Str = "EUR", due: Str = "2027-01-08") {
  io.make_folders("desk/jobs")
  io.save(
    "desk/jobs/{name}.json",
    "\{\"rate\": {rate}, \"currency\": \"{currency}\", \"due\": \"{due}\"}",
  )
  var rows = "sentence,words,match\n"
  for id, count in words { rows.add("{id},{count},0\n") }
  io.save("desk/jobs/{name}.csv", rows)
}

fn confirm(at: Moment, job: Str, id: Int) {
  io.append_lines("desk/confirmed.log", "{at} {job} {id}\n")
}

fn meter_on_thursday(max_pause: MaxPause) -> App {
  sim.set_max_delay(0ms)
  Clock.jump_after(0s, thursday - Clock.now())
  var app = App.new(max_pause, Zone.new_utc(), thursday)
  app.refresh("desk")
  app
}

fn render(edit session: ui.Session, edit app: App) -> Text {
  session.render((edit provider) => with ui.View = edit provider { show(edit app, "desk") }).text()
}

fn screen(edit app: App, columns: Int) -> Text {
  var session = ui.Session.new((columns, 24))
  render(edit session, edit app)
}

// The table's headings, and then its first rows.
fn table_in(shown: Str, rows: Size) -> List<Text> {
  lines = shown.lines()
  top = lines.find_where(line => line.starts_with("╭ Jobs")) else panic("there's no table")
  lines[top + 1..top + 2 + rows].map(line => Text(line))
}

fn three_jobs() -> App {
  add_job("office-lease", "0.18", [531, 2400])
  add_job("pump-manual", "0.14", [3317, 5500], due: "2027-01-13")
  add_job("hotel-brochure", "0.11", [0, 2525])
  confirm(thursday - 3h - 8m - 11h - 10m - 45s - 6h - 9m, "hotel-brochure", 0)
  confirm(thursday - 3h - 8m - 11h - 10m - 45s, "hotel-brochure", 1)
  confirm(thursday - 3h - 8m, "pump-manual", 0)
  confirm(thursday, "office-lease", 0)
  meter_on_thursday(12h)
}

test "at 80 columns the table has everything" {
  var app = three_jobs()
  expect table_in(screen(edit app, 80), 3) == [
    "│ Job                      Done  Worked     Earned  Per hour Finish            │",
    "│ office-lease              18%  3h 08m  95.58 EUR 30.50 EUR Mon 11 Jan, late  │",
    "│ pump-manual               37% 11h 11m 464.38 EUR 41.54 EUR Fri 15 Jan, late  │",
    "│ hotel-brochure           100%  6h 09m 277.75 EUR 45.16 EUR done              │",
  ]
}

test "at 60 columns only Earned is left out, and the names are whole" {
  var app = three_jobs()
  expect table_in(screen(edit app, 60), 3) == [
    "│ Job             Done  Worked  Per hour Finish            │",
    "│ office-lease     18%  3h 08m 30.50 EUR Mon 11 Jan, late  │",
    "│ pump-manual      37% 11h 11m 41.54 EUR Fri 15 Jan, late  │",
    "│ hotel-brochure  100%  6h 09m 45.16 EUR done              │",
  ]
}

test "at 40 columns the names are cut, and the pay and the days are whole" {
  var app = three_jobs()
  expect table_in(screen(edit app, 40), 3) == [
    "│ Job       Per hour Finish            │",
    "│ office-… 30.50 EUR Mon 11 Jan, late  │",
    "│ pump-ma… 41.54 EUR Fri 15 Jan, late  │",
    "│ hotel-b… 45.16 EUR done              │",
  ]
}

test "at 40 columns the question says which gap it's about, and how to answer" {
  for name in ["office-lease", "pump-manual"] { add_job(name, "0.1", [10, 10]) }
  for hours in 0..=13 { confirm(thursday - 18h - 26m - 1h * hours, "pump-manual", 0) }
  confirm(thursday - 3m, "office-lease", 0)
  var app = meter_on_thursday(15m)
  expect screen(edit app, 80).contains("13 more after this")

  shown = screen(edit app, 40)
  for part in ["Wed 6 Jan 20:34", "Thu 7 Jan 14:55", "18h 21m"] { expect shown.contains(part) }
  expect shown.contains("r research for office-lease")
    and shown.contains("R research for pump-manual")
  expect shown.contains("c another client") and shown.contains("b break")
}

type Width = Int where 40 <= it <= 120
type Letters = Int where 1 <= it <= 30
type Few = Int where 0 <= it <= 6

data MadeUpJob { letters: Letters, is_japanese: Bool, rate: Few, words: Few, is_late: Bool }

// `rate` and `words` are powers of ten. A job with one word is finished, and any other is half
// done.
fn add_made_up(jobs: [MadeUpJob], currency: Str) {
  for index, job in jobs {
    letter = if job.is_japanese { "訳" } else { "a" }
    name = "{index}{letter.repeat(job.letters - 1)}"
    words = List.filled(if job.words == 0 { 1 } else { 2 }, 10.pow(job.words))
    due = if job.is_late { "2027-01-01" } else { "2099-01-01" }
    add_job(name, "{10.pow(job.rate)}", words, currency, due)
    confirm(thursday - 11h * index, name, 0)
  }
}

// Splits a table that has room for everything into its columns, each with its heading first. The
// names aren't padded, and the other cells are as they're drawn, along with the space before them.
fn columns_of(table: [Text]) -> List<List<Text>> {
  var rest = table.map(line => Text(line.trim_prefix("│ ").trim_suffix("  │")))
  var columns = List<List<Text>>()
  for title in ["Per hour", "Earned", "Worked", "Done"] {
    width = rest[0].size - (rest[0].find_bytes(title) else panic("it has no {title}")) - title.size
    columns.push(rest.map(line => Text(line.last_bytes(width))))
    rest = rest.map(line => Text(line[..line.size - width]))
  }

  columns.push(rest.map(line => Text(line.last_bytes(5))))
  columns.push(rest.map(line => Text(line[..line.size - 5].trim())))
  columns.reversed()
}

fn expect_readable(table: [Text], whole: [Text], width: Int) {
  [names, done, worked, earned, per_hour, finish] = columns_of(whole) else panic("there are six")
  wanted = min(names.map(name => tui.display_width(name)).max() else panic("it has a heading"), 12)

  // The first of these that leaves the names their room, or else the last.
  var figures = List<Text>(), room = 0
  for kept in [[done, worked, earned], [done, worked], [done], List<List<Text>>()] {
    figures = List.filled_by(
      whole.size,
      row => (kept + [per_hour, finish]).map(cells => cells[row]).join(""),
    )
    room = width - "│   │".char_count() - figures[0].size
    if room >= wanted { break }
  }

  // Below this, even Per hour and Finish alone are too wide.
  if room < -1 { return }
  if room < 1 { room += 2 }  // The names get the panel's padding.
  for row, line in table {
    cells = line.trim_prefix("│").trim_suffix("│").trim()
    name = cells.strip_suffix(figures[row].trim_end())?.trim()
    expect name == unicode.truncate(names[row], room)
  }
}

test "pay and days that only just fit are whole" {
  (currency, row) = each(
    ("Swiss franc", "│l… 30,000,000.00 Swiss franc tomorrow │"),
    ("Swiss francs", "│… 30,000,000.00 Swiss francs tomorrow │"),
  )

  add_job("lease", "100000", [10, 1600], currency)
  confirm(thursday, "lease", 0)
  var app = meter_on_thursday(15m)
  expect table_in(screen(edit app, 40), 1)[1] == row
}

test "at any width the table keeps all the columns that it can, and cuts only names" (
  first: List<MadeUpJob>,
  later: List<MadeUpJob>,
  widths: List<Width>,
  currency: Few,
) {
  run_as_written()  // main.tests covers a failing disk.
  io.make_folders("desk")
  var app = meter_on_thursday(12h), session = ui.Session.new((80, 24))

  // One window is resized, and has its jobs replaced, since a table remembers its columns' widths.
  for jobs in [first.first_items(4), later.first_items(4)] {
    if jobs.is_empty() { continue }
    io.remove_tree("desk")
    add_made_up(jobs, "E".repeat(currency))
    app = meter_on_thursday(12h)
    whole = table_in(screen(edit app, 200), jobs.size)
    for width in widths.first_items(8) {
      session.resize((width, 24))
      expect_readable(table_in(render(edit session, edit app), jobs.size), whole, width)
    }
  }
}

test "at any width the question is whole, and the count of other gaps is there if it fits" (
  minutes: u16,
  other_gaps: Few,
  before: Letters,
  after: Letters,
  width: Width,
  is_in_list: Bool,
) {
  run_as_written()  // main.tests covers a failing disk.
  (earlier, later) = ("e".repeat(before), "l".repeat(after))
  (from, until) = (thursday - 16m - 1m * minutes, thursday)
  io.make_folders("desk")
  for hours in 0..=other_gaps { confirm(from - 1h * hours, earlier, 0) }
  confirm(until, later, 0)
  var app = meter_on_thursday(15m)
  if is_in_list {
    app.page = :sessions
    app.select_entry(1)
  }

  // A line may end between any two of these, but inside one only if that's longer than a line.
  shown = screen(edit app, width)
  (period, length) = (wording.period(app.zone, from, until), wording.length(until - from))
  question = "What was {period} ({length})?"
  keys = [
    "r research for {later}",
    "R research for {earlier}",
    "c another client",
    "b break",
    "h 30m research for {earlier}",
  ]
  expect shown.words().list().join(" ").contains("{question} ")
  asked = shown[shown.find_bytes("What was") else panic("it doesn't ask")..]
  expect period.split_text(" - ").all(end => asked.contains(end)) and asked.contains(length)
  expect keys.all(key => key.size > width or asked.contains(key))
  expect asked.words().list().join(" ").contains(keys.join(" "))

  count = "{app.gaps_to_ask().size - 1} more after this"
  has_room = "{question}  {count}".size <= width
  expect shown.contains(count) == (has_room and not is_in_list and app.gaps_to_ask().size > 1)
  expect question.size > width or shown.contains(question)
}

test "a table that scrolls has the columns that all of its jobs have room for" {
  for number in 10..40 { add_job("job-number-{number}", "0.1", [10, 10]) }
  add_job("well-paid", "5000", [10])
  confirm(thursday, "well-paid", 0)
  var app = meter_on_thursday(15m), session = ui.Session.new((50, 24))
  app.select_job(0)
  top = table_in(render(edit session, edit app), 1)
  expect top[0].words().list().join(" ") == "│ Job Done Per hour Finish │"
  expect top[1].contains("job-number-10")

  session.send_keys("\x1b[F")
  bottom = render(edit session, edit app)
  expect table_in(bottom, 0)[0].words().list() == top[0].words().list()
  expect bottom.contains("│ well-paid        100% 1,500,000.00 EUR done  ┃ │")
}

test "a notice goes after 8 seconds, and its answer can still be taken back" {
  var meter = after_the_morning()
  meter.press("r")
  meter.expect_shown(["lease 60% 18h 00m 72.00 EUR 4.00 EUR"])
  meter.wait(7s)
  meter.expect_shown(["Saved"])
  meter.wait(2s)
  expect not meter.screen().contains("Saved")
  meter.press("u")
  meter.expect_shown(["Taken back", "lease 60% 2h 00m"])
}

test "the page of problems stays when the last one goes, and then isn't offered" {
  var meter = after_the_morning()
  io.rename("desk/jobs/manual.csv", "manual.csv")
  meter.wait(1s)
  meter.press("p")
  meter.expect_shown(["Problems", "│! desk/jobs/manual.csv: no such file"])

  io.rename("manual.csv", "desk/jobs/manual.csv")
  meter.wait(1s)
  meter.expect_shown(["There are none now."])
  meter.press("j")
  before = meter.screen()
  expect before.contains("│ manual 0%") and not before.contains("problems")
  meter.press("p")
  expect meter.screen() == before
}
