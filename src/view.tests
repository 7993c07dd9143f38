// What the screen shows, and what can be read in windows of different sizes.
import clock { FakeClock }
import io
import system { FakeDisk }
import unicode
import extra/tui
import ./driver { add_job, after_the_morning, after_two_gaps, confirm, meter_at }
import ./samples { fresh_list, list_with_words, monday, short_list }

with Fs, Disk, FileInfo, FileControl = FakeDisk.new(), Clock = FakeClock.new()

// Thursday, 7 January 2027, at 15:00 UTC.
const thursday = monday + 24h * 3 + 6h
const friday = "2027-01-08"

// The table's headings, and then its first rows.
fn table_in(shown: Str, rows: Size) -> List<Text> {
  lines = shown.lines()
  top = lines.find_where(line => line.starts_with("╭ Jobs")) else panic("there's no table")
  lines[top + 1..top + 2 + rows].map(line => Text(line))
}

fn table_of_three_jobs(columns: Int) -> List<Text> {
  add_job("office-lease", list_with_words([531, 2400]), rate: "0.18", due: friday)
  add_job("pump-manual", list_with_words([3317, 5500]), rate: "0.14", due: "2027-01-13")
  add_job("hotel-brochure", list_with_words([0, 2525]), rate: "0.11", due: friday)
  confirm(thursday - 3h - 8m - 11h - 10m - 45s - 6h - 9m, "hotel-brochure", 1)
  confirm(thursday - 3h - 8m - 11h - 10m - 45s, "hotel-brochure", 2)
  confirm(thursday - 3h - 8m, "pump-manual", 1)
  confirm(thursday, "office-lease", 1)
  table_in(meter_at(thursday, columns, 12h).render(), 3)
}

test "at 80 columns the table has everything" {
  expect table_of_three_jobs(80) == [
    "│ Job                      Done  Worked     Earned  Per hour Finish            │",
    "│ office-lease              18%  3h 08m  95.58 EUR 30.50 EUR Mon 11 Jan, late  │",
    "│ pump-manual               37% 11h 11m 464.38 EUR 41.54 EUR Fri 15 Jan, late  │",
    "│ hotel-brochure           100%  6h 09m 277.75 EUR 45.16 EUR done              │",
  ]
}

test "at 60 columns only Earned is left out, and the names are whole" {
  expect table_of_three_jobs(60) == [
    "│ Job             Done  Worked  Per hour Finish            │",
    "│ office-lease     18%  3h 08m 30.50 EUR Mon 11 Jan, late  │",
    "│ pump-manual      37% 11h 11m 41.54 EUR Fri 15 Jan, late  │",
    "│ hotel-brochure  100%  6h 09m 45.16 EUR done              │",
  ]
}

test "at 40 columns the names are cut, and the pay and the days are whole" {
  expect table_of_three_jobs(40) == [
    "│ Job       Per hour Finish            │",
    "│ office-… 30.50 EUR Mon 11 Jan, late  │",
    "│ pump-ma… 41.54 EUR Fri 15 Jan, late  │",
    "│ hotel-b… 45.16 EUR done              │",
  ]
}

test "at 40 columns the question says which gap it's about, and how to answer" {
  for name in ["office-lease", "pump-manual"] {
    add_job(name, fresh_list(2), rate: "0.1", due: friday)
  }

  for hours in 0..=13 { confirm(thursday - 18h - 26m - 1h * hours, "pump-manual", 1) }
  confirm(thursday - 3m, "office-lease", 1)
  expect meter_at(thursday).render().contains("13 more after this")

  shown = meter_at(thursday, 40).render()
  for part in ["Wed 6 Jan 20:34", "Thu 7 Jan 14:55", "18h 21m"] { expect shown.contains(part) }
  expect shown.contains("r research for office-lease")
    and shown.contains("R research for pump-manual")
  expect shown.contains("c another client") and shown.contains("b break")
}

type Width = Int where 40 <= it <= 120
type Letters = Int where 1 <= it <= 30
type Few = Int where 0 <= it <= 6

data MadeUpJob { letters: Letters, is_japanese: Bool, rate: Few, words: Few, is_late: Bool }

// `rate` and `words` are powers of ten. A job with one word is finished, and any other is half
// done.
fn add_made_up(jobs: [MadeUpJob], currency: Str) {
  for index, job in jobs {
    letter = if job.is_japanese { "訳" } else { "a" }
    name = "{index}{letter.repeat(job.letters - 1)}"
    words = List.filled(if job.words == 0 { 1 } else { 2 }, 10.pow(job.words))
    due = if job.is_late { "2027-01-01" } else { "2099-01-01" }
    add_job(name, list_with_words(words), "{10.pow(job.rate)}", currency, due)
    confirm(thursday - 11h * index, name, 1)
  }
}

// Splits a table that has room for everything into its columns, each with its heading first. The
// names aren't padded, and the other cells are as they're drawn, along with the space before them.
fn columns_of(table: [Text]) -> List<List<Text>> {
  var rest = table.map(line => Text(line.trim_prefix("│ ").trim_suffix("  │")))
  var columns = List<List<Text>>()
  for title in ["Per hour", "Earned", "Worked", "Done"] {
    width = rest[0].size - (rest[0].find_bytes(title) else panic("it has no {title}")) - title.size
    columns.push(rest.map(line => Text(line.last_bytes(width))))
    rest = rest.map(line => Text(line[..line.size - width]))
  }

  columns.push(rest.map(line => Text(line.last_bytes(5))))
  columns.push(rest.map(line => Text(line[..line.size - 5].trim())))
  columns.reversed()
}

fn expect_readable(table: [Text], whole: [Text], width: Int) {
  [names, done, worked, earned, per_hour, finish] = columns_of(whole) else panic("there are six")
  wanted = min(names.map(name => tui.display_width(name)).max() else panic("it has a heading"), 12)

  // The first of these that leaves the names their room, or else the last.
  var figures = List<Text>(), room = 0
  for kept in [[done, worked, earned], [done, worked], [done], List<List<Text>>()] {
    figures = List.filled_by(
      whole.size,
      row => (kept + [per_hour, finish]).map(cells => cells[row]).join(""),
    )
    room = width - "│   │".char_count() - figures[0].size
    if room >= wanted { break }
  }

  // Below this, even Per hour and Finish alone are too wide.
  if room < -1 { return }
  if room < 1 { room += 2 }  // The names get the panel's padding.
  for row, line in table {
    cells = line.trim_prefix("│").trim_suffix("│").trim()
    name = cells.strip_suffix(figures[row].trim_end())?.trim()
    expect name == unicode.truncate(names[row], room)
  }
}

test "pay and days that only just fit are whole" {
  (currency, row) = each(
    ("Swiss franc", "│l… 30,000,000.00 Swiss franc tomorrow │"),
    ("Swiss francs", "│… 30,000,000.00 Swiss francs tomorrow │"),
  )

  add_job("lease", list_with_words([10, 1600]), rate: "100000", currency: currency, due: friday)
  confirm(thursday, "lease", 1)
  expect table_in(meter_at(thursday, 40).render(), 1)[1] == row
}

test "at any width the table keeps all the columns that it can, and cuts only names" (
  first: List<MadeUpJob>,
  later: List<MadeUpJob>,
  widths: List<Width>,
  currency: Few,
) {
  run_as_written()  // main.tests covers a failing disk.
  io.make_folders("desk")
  var meter = meter_at(thursday, max_pause: 12h)

  // One window is resized, and has its jobs replaced, since a table remembers its columns' widths.
  for jobs in [first.first_items(4), later.first_items(4)] {
    if jobs.is_empty() { continue }
    io.remove_tree("desk")
    add_made_up(jobs, "E".repeat(currency))
    var wide = meter_at(thursday, 200, 12h)
    whole = table_in(wide.render(), jobs.size)
    meter.app = wide.app
    for width in widths.first_items(8) {
      meter.session.resize((width, 24))
      expect_readable(table_in(meter.render(), jobs.size), whole, width)
    }
  }
}

test "at any width the question is whole, and the count of other gaps is there if it fits" (
  minutes: u16,
  other_gaps: Few,
  before: Letters,
  after: Letters,
  width: Width,
  is_in_list: Bool,
) {
  run_as_written()  // main.tests covers a failing disk.
  (earlier, later) = ("e".repeat(before), "l".repeat(after))
  (from, until) = (thursday - 16m - 1m * minutes, thursday)
  io.make_folders("desk")
  for hours in 0..=other_gaps { confirm(from - 1h * hours, earlier, 1) }
  confirm(until, later, 1)
  var meter = meter_at(thursday, width)
  if is_in_list {
    meter.app.page = :sessions
    meter.app.select_entry(1)
  }

  // A line may end between any two of these, but inside one only if that's longer than a line.
  shown = meter.render()
  (period, length) = (wording.period(meter.app.zone, from, until), wording.length(until - from))
  question = "What was {period} ({length})?"
  keys = [
    "r research for {later}",
    "R research for {earlier}",
    "c another client",
    "b break",
    "h 30m research for {earlier}",
  ]
  expect shown.words().list().join(" ").contains("{question} ")
  asked = shown[shown.find_bytes("What was") else panic("it doesn't ask")..]
  expect period.split_text(" - ").all(end => asked.contains(end)) and asked.contains(length)
  expect keys.all(key => key.size > width or asked.contains(key))
  expect asked.words().list().join(" ").contains(keys.join(" "))

  count = "{meter.app.gaps_to_ask().size - 1} more after this"
  has_room = "{question}  {count}".size <= width
  expect shown.contains(count) == (has_room and not is_in_list and meter.app.gaps_to_ask().size > 1)
  expect question.size > width or shown.contains(question)
}

test "a table that scrolls has the columns that all of its jobs have room for" {
  for number in 10..40 {
    add_job("job-number-{number}", fresh_list(2), rate: "0.1", due: friday)
  }

  add_job("well-paid", fresh_list(1), rate: "5000", due: friday)
  confirm(thursday, "well-paid", 1)
  var meter = meter_at(thursday, 50)
  meter.app.select_job(0)
  top = table_in(meter.render(), 1)
  expect top[0].words().list().join(" ") == "│ Job Done Per hour Finish │"
  expect top[1].contains("job-number-10")

  meter.session.send_keys("\x1b[F")
  bottom = meter.render()
  expect table_in(bottom, 0)[0].words().list() == top[0].words().list()
  expect bottom.contains("│ well-paid        100% 1,500,000.00 EUR done  ┃ │")
}

test "the page of problems stays when the last one goes, and then isn't offered" {
  var meter = after_the_morning()
  io.rename("desk/jobs/manual.csv", "manual.csv")
  meter.wait(1s)
  meter.press("p")
  meter.expect_shown(["Problems", "│! desk/jobs/manual.csv: no such file"])

  io.rename("manual.csv", "desk/jobs/manual.csv")
  meter.wait(1s)
  meter.expect_shown(["There are none now."])
  meter.press("j")
  before = meter.screen()
  expect before.contains("│ manual 0%") and not before.contains("problems")
  meter.press("p")
  expect meter.screen() == before
}

test "a short terminal keeps the jobs and drops their details" {
  var meter = after_two_gaps()
  meter.session.resize((80, 14))
  shown = meter.render()
  expect shown.contains("menu") and not shown.contains("Words left")
}

test "p lists every problem" {
  add_job("lease", short_list, rate: "0.1")
  io.save("desk/confirmed.log", "oops\n")
  confirm(monday, "menu", 1)
  var meter = meter_at(monday)
  meter.expect_shown(["(1 of 2) line 1 of the log isn't like"])
  meter.press("p")
  meter.expect_shown(["the log names menu"])
}
