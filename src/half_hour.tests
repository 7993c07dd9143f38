// The key h, from the files to the screen.
import clock { FakeClock }
import io
import sim
import system { FakeDisk }
import tasks
import ./answers { Answer }
import ./books { Account }
import ./desk { Desk }
import ./driver {
  Meter, after_the_morning, after_two_gaps, confirm, down, evening, listed_gaps, listed_sessions,
  meter_at, morning, up, whole_night, work_an_hour, work_on_monday,
}

with Fs, Disk, FileInfo, FileControl = FakeDisk.new(), Clock = FakeClock.new()

fn Meter.expect_night_split(edit self) {
  @expect_lease("2h 30m 72.00 EUR 28.80 EUR", [
    "Mon 4 Jan 17:30 - Tue 5 Jan 09:00 15h 30m break",
    "Mon 4 Jan 17:00 - 17:30 30m research for lease",
  ])
  @expect_shown(["Fresh text 400 1h 20m 300 this job"])
  expect not @screen().contains("What was")
}

const both_parts = "30m research for lease and 15h 30m break, from Mon 4 Jan 17:00"

test "h charges half an hour of the night, and that stands after a restart" {
  var meter = after_the_morning()
  meter.expect_shown(["2h 00m 72.00 EUR 36.00 EUR", whole_night])
  meter.press("h")
  meter.expect_shown(["Saved: {both_parts}"])
  meter.expect_night_split()

  var restarted = meter_at(morning + 66m)
  restarted.expect_night_split()
}

test "one u takes back both parts" {
  var meter = after_the_morning()
  meter.press("hu")
  meter.expect_shown(["2h 00m 72.00 EUR 36.00 EUR", whole_night, "Taken back: {both_parts}"])
  expect not meter.app.can_undo()
}

test "h is the last key, is whole at 40 columns, and charges the job before the gap" {
  work_on_monday()
  work_an_hour(morning, "manual", 1)
  var narrow = meter_at(morning + 65m, 40), meter = meter_at(morning + 65m)
  keys = "r research for manual\nR research for lease c another client\nb break"
  narrow.expect_shown(["{keys} h 30m research for lease\n"])

  meter.press("h")
  meter.expect_shown(["lease 30% 1h 30m 36.00 EUR 24.00 EUR", "manual 30% 1h 00m 36.00 EUR 36.00"])
}

test "h answers a silence up to now, and the wait from then is the next sentence's" {
  work_on_monday()
  var meter = meter_at(evening + 2h)
  meter.press("h")
  rows = ["Mon 4 Jan 17:30 - 19:00 1h 30m break", "Mon 4 Jan 17:00 - 17:30 30m research for lease"]
  meter.expect_lease("1h 30m 36.00 EUR", rows)

  confirm(evening + 125m, "lease", 31)
  meter.go_to(evening + 125m)
  meter.expect_lease("1h 35m 37.20 EUR 23.49 EUR", rows)
}

test "h on the break lengthens the research, and one u shortens it again" {
  var meter = after_the_morning()
  meter.press("hs{down}h")
  meter.expect_lease("3h 00m 72.00 EUR 24.00 EUR", [
    "Mon 4 Jan 18:00 - Tue 5 Jan 09:00 15h 00m break",
    "Mon 4 Jan 17:00 - 18:00 1h 00m research for lease",
  ])
  meter.press("u")
  meter.expect_night_split()
  meter.press("u")
  meter.expect_shown(["2h 00m 72.00 EUR 36.00 EUR", whole_night])
}

test "h replaces an earlier answer, and one u brings that back as one row" {
  var meter = after_the_morning()
  meter.press("cs{down}h")
  meter.expect_night_split()
  meter.press("u")
  meter.expect_lease("2h 00m 72.00 EUR 36.00 EUR", [
    "Mon 4 Jan 17:00 - Tue 5 Jan 09:00 16h 00m another client",
  ])
}

test "either part can be picked and changed" {
  var meter = after_the_morning()
  meter.press("hs{down}c{down}b")
  meter.expect_lease("2h 00m 72.00 EUR 36.00 EUR", [
    "Mon 4 Jan 17:30 - Tue 5 Jan 09:00 15h 30m another client",
    "Mon 4 Jan 17:00 - 17:30 30m break",
  ])
  meter.press("uu")
  meter.expect_night_split()
}

test "h leaves a damaged gaps.json alone" {
  var meter = after_the_morning()
  io.save("desk/gaps.json", `{"gaps": [`)
  meter.press("h")
  meter.expect_shown(["Not saved", "2h 00m 72.00 EUR 36.00 EUR", whole_night])
  expect io.read_text("desk/gaps.json") == `{"gaps": [` and not meter.app.can_undo()
}

test "h does nothing to a session" {
  var meter = after_the_morning()
  meter.press("s")
  before = meter.screen()
  meter.press("h")
  expect meter.screen() == before and not io.exists("desk/gaps.json")
}

test "with no sentence before the gap, h isn't offered and does nothing" {
  var meter = after_the_morning()
  meter.press("c")
  io.remove("desk/confirmed.log")
  work_an_hour(morning, "lease", 31)
  meter.go_to(morning + 65m)
  meter.press("s{down}")
  (before, saved) = (meter.screen(), io.read("desk/gaps.json"))
  expect before.contains("c another client b break\n") and not before.contains("30m research")

  meter.press("h")
  expect meter.screen() == before and io.read("desk/gaps.json") == saved
}

test "a silence of under half an hour is all research, and no more" {
  work_on_monday()
  var meter = meter_at(evening + 20m)
  meter.press("h")
  meter.expect_shown(["Saved: Mon 4 Jan 17:00 - 17:20, research for lease\n"])
  meter.go_to(evening + 34m)
  meter.expect_lease("1h 20m 36.00 EUR", ["Mon 4 Jan 17:00 - 17:20 20m research for lease"])
}

test "the half hour doesn't depend on the pause limit" {
  _ = after_the_morning()
  var meter = meter_at(morning + 61m, max_pause: each(2m, 2h))
  meter.press("h")
  meter.expect_night_split()
}

test "at 40 columns the notices still name both parts" {
  _ = after_the_morning()
  var meter = meter_at(morning + 65m, 40)
  parts = "30m research for lease\nand 15h 30m break, from Mon 4 Jan 17:00\n"
  meter.press("h")
  meter.expect_shown(["\nSaved: {parts}"])
  meter.press("u")
  meter.expect_shown(["\nTaken back: {parts}"])
}

// There's no sentence 999, so its line has no usual time.
test "a short break doesn't go to another job's line that has no time of its own" {
  work_on_monday()
  confirm(evening + 40m, "manual", 999)
  var meter = meter_at(evening + 2h)
  meter.press(each("bh", "bs{down}{down}hj", "s{down}{down}hjb"))
  meter.expect_shown(["manual 0% 0m"])
  meter.expect_lease("1h 30m 36.00 EUR", [
    "Mon 4 Jan 17:40 - 19:00 1h 20m break",
    "Mon 4 Jan 17:30 - 17:40 10m break",
    "Mon 4 Jan 17:00 - 17:30 30m research for lease",
  ])
}

// The night is research for the lease until this time, and the rest of it is picked in the list.
fn picked_after_research(until: Moment) -> Meter {
  var meter = after_the_morning(), desk = Desk.new()
  _ = desk.save_answer("desk", evening, until, :mid_silence, :whole(:research("lease")))
  meter.refresh()
  meter.press("s{down}")
  meter
}

test "h in the list picks the break that it leaves, so each press adds half an hour" {
  var meter = picked_after_research(evening + 2h)
  meter.press("hh")
  meter.expect_shown(["What was Mon 4 Jan 20:00 - Tue 5 Jan 09:00 (13h 00m)?"])
  meter.expect_lease("5h 00m 72.00 EUR 14.40 EUR", [
    "Mon 4 Jan 20:00 - Tue 5 Jan 09:00 13h 00m break",
    "Mon 4 Jan 17:00 - 20:00 3h 00m research for lease",
  ])

  meter.press("u")
  meter.expect_shown(["lease 60% 4h 30m"])
  meter.press("u")
  meter.expect_lease("4h 00m", [
    "Mon 4 Jan 19:00 - Tue 5 Jan 09:00 14h 00m unassigned",
    "Mon 4 Jan 17:00 - 19:00 2h 00m research for lease",
  ])

  meter.press("s{down}hj")
  meter.expect_shown(["lease 60% 2h 30m"])
}

test "if h left no break, pressing it again does nothing" {
  var meter = picked_after_research(morning - 20m)
  meter.press("hhh")
  meter.expect_lease("18h 00m", ["Mon 4 Jan 17:00 - Tue 5 Jan 09:00 16h 00m research for lease"])
  meter.press("u")
  meter.expect_shown(["lease 60% 17h 40m"])
}

test "after any other key, h cuts that research to half an hour" {
  var meter = picked_after_research(morning - 20m)
  meter.press("h{each("{up}{down}", "js", "x")}hj")
  meter.expect_shown(["lease 60% 2h 30m"])
}

test "and so it does once that row has been picked with the mouse" {
  var meter = picked_after_research(morning - 20m)
  meter.press("h")
  row = meter.screen().lines().find_where(line => line.contains("16h 00m research"))
    else panic("no row")
  for line in [row, row + 1] { meter.press("\x1b[<0;9;{line}M\x1b[<0;9;{line}m") }
  meter.press("hj")
  meter.expect_shown(["lease 60% 2h 30m"])
}

test "an h that left no break doesn't keep the next from answering a new silence" {
  work_on_monday()
  var meter = meter_at(evening + 20m)
  meter.press("sh")
  meter.go_to(evening + 40m)
  meter.press("hh")
  meter.expect_lease("1h 40m", ["Mon 4 Jan 17:00 - 17:40 40m research for lease"])
}

test "an h that wasn't saved can be pressed again, on the same row" {
  (until, hours) = each((evening + 2h, "4h 30m"), (morning - 20m, "18h 00m"))
  var meter = picked_after_research(until)
  Fs.denied = ["desk/gaps.json"]
  meter.press("h")
  meter.expect_shown(["Not saved"])
  Fs.denied = []
  meter.press("hj")
  meter.expect_shown(["lease 60% {hours}"])
}

// An earlier part of the silence lasts this long past the pause limit, and is answered by this key.
type Key = r | c | b | h
data Part { minutes: u8, key: Key }
type Presses = Int where 1 <= it <= 12

test "however often h is pressed on a row, each adds half an hour of it, and nothing else changes" (
  parts: List<Part>,
  minutes_open: u8,
  pick: u8,
  presses: Presses,
) {
  run_as_written()  // main.tests covers a failing disk.
  work_on_monday()
  var meter = meter_at(evening)
  for part in parts.first_items(5) {
    meter.go_to(meter.app.now + 16m + 1m * part.minutes)
    meter.press(part.key.name)
  }

  meter.go_to(meter.app.now + 16m + 1m * minutes_open)
  meter.press("s{down.repeat(pick % (meter.app.entry_count() - 1))}")
  picked = meter.app.gap_in_question() else panic("only the last row is a session")
  moments = List.filled_by((meter.app.now - evening) / 1m, minute => evening + 1m * minute)
  expected: List<Answer?> = moments.map(at => if not picked.from <= at < picked.until {
    meter.answer_at(at)
  } else if at - picked.from < 30m * presses {
    :research("lease")
  } else {
    :rest
  })

  meter.press("h".repeat(presses))
  for index, at in moments { expect meter.answer_at(at) == expected[index] }
}

fn Meter.answer_at(self, at: Moment) -> Answer? {
  entry = try @app.books.diary.first_where(each => each.from() <= at < each.until())
  if entry is :gap(gap) { gap.answer } else { none }
}

type Afterward = keep | undo | undo_for_break | undo_for_research
data Visit { is_menu: Bool, has_words: Bool, minutes_ago: u8, pick: u8, afterward: Afterward }

test "h gives its job half an hour, changes no other figure, and is all taken back by one u" (
  visits: List<Visit>,
) {
  run_as_written()  // main.tests covers a failing disk.
  sim.set_max_delay(0ms)
  var app = after_two_gaps().app
  for visit in visits {
    _ = tasks.sleep(40m)
    at = Clock.now() - 1m * (visit.minutes_ago % 80)
    job = if visit.is_menu { "menu" } else { "lease" }
    confirm(at, job, if visit.has_words { 1 } else { 2 })
    app.refresh("desk")

    gaps = listed_gaps(app)
    gap = gaps[visit.pick % gaps.size]
    before = gap.job_before else panic("the log begins before any gap")
    (books, sessions, length) = (app.books, listed_sessions(app), gap.until - gap.from)
    app.answer("desk", gap, :whole(:rest))
    as_break = app.books
    app.undo("desk")

    app.answer("desk", gap, :half_hour(before))
    for was in as_break.accounts {
      gained = if was.name == before { min(length, 30m) } else { 0s }
      expect app.books.accounts.has(Account { ..was, worked: was.worked + gained })
    }

    expect listed_sessions(app) == sessions
    for was in books.accounts {
      lost = if gap.answer == :research(was.name) { length } else { 0s }
      expect as_break.accounts.has(Account { ..was, worked: was.worked - lost })
    }

    if visit.afterward is :keep { continue }
    app.undo("desk")
    expect app.books.accounts == books.accounts and app.books.diary == books.diary
    if visit.afterward is :undo_for_break { app.answer("desk", gap, :whole(:rest)) }
    if visit.afterward is :undo_for_research { app.answer("desk", gap, :whole(:research(job))) }
  }
}
