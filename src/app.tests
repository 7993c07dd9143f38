// How the books and the highlight keep up with new lines, keys and changes of the clock.
import clock { FakeClock }
import io
import sim
import system { FakeDisk }
import tasks
import ./driver { JobName, after_two_gaps, confirm, confirm_late, start_meter }

with Fs, Disk, FileInfo, FileControl = FakeDisk.new(), Clock = FakeClock.new()

table Key         | bytes: Str {
  research        | "r"
  research_before | "R"
  rest            | "b"
  half_hour       | "h"
  undo            | "u"
  down_the_list   | "s\x1b[B"
}

type Step =
  | key(Key)
  | click_or_key(u8)
  | wait(minutes: u8)
  | set_clock(minutes: i8)
  | confirm(JobName, is_second: Bool, minutes_ago: i8)
  | clear_log

test "whatever happens, at any size, no fee is paid twice and no key goes unsaved" (
  steps: List<Step>,
  columns: u8,
  rows: u8,
) {
  run_as_written()  // main.tests covers a failing disk.
  var meter = after_two_gaps()
  meter.session.resize((Int(columns), Int(rows) / 4))
  for step in steps {
    _ = meter.render()
    match step {
      :key(key) => meter.session.send_keys(key.bytes)
      :click_or_key(choice) => {
        events = meter.session.active_events()
        meter.session.send_event(events[choice % events.size])
      }
      :wait(minutes) => _ = tasks.sleep(1m * minutes)
      :set_clock(minutes) => Clock.jump_after(0s, 1m * minutes)
      :confirm(job, is_second, minutes_ago) => {
        confirm(Clock.now() - 1m * minutes_ago, job.name, if is_second { 2 } else { 1 })
      }
      :clear_log => io.remove("desk/confirmed.log")
    }

    meter.refresh()
    _ = meter.render()
    app = meter.app
    expect app.books.accounts.all(account => account.earned <= 1)
    expect app.books.diary.all(entry => entry.until() <= Clock.now())
    expect app.notice is not some(:not_saved(_))

    // What's on the screen is what a meter that started now would show.
    restarted = start_meter().app
    expect restarted.books.accounts == app.books.accounts
      and restarted.books.diary == app.books.diary
    expect restarted.finishing_days == app.finishing_days and restarted.problems() == app.problems()
  }
}

test "any row can be picked, and the highlight stays at that time as lines arrive" (
  earlier: List<u8>,
  pick: u8,
  later: List<u8>,
) {
  run_as_written()  // main.tests covers a failing disk.
  var app = after_two_gaps().app
  confirm_late(edit app, earlier)
  row = pick % app.entry_count()
  app.select_entry(row)
  expect app.entry_row() == row

  picked = app.entry(row).from()
  confirm_late(edit app, later)
  highlighted = app.entry(app.entry_row())
  expect highlighted.from() <= max(picked, app.books.diary[0].from()) <= highlighted.until()
}

test "the oldest session stays picked when a late line makes it begin later" {
  var app = after_two_gaps().app
  confirm_late(edit app, [254])
  app.select_entry(app.entry_count() - 1)
  picked = app.books.diary[0].from()
  confirm_late(edit app, [255])
  expect app.books.diary[0].from() > picked and app.entry_row() == app.entry_count() - 1
}

test "a line counts from the very moment that it's dated" {
  sim.set_max_delay(0ms)
  var app = after_two_gaps().app
  confirm(Clock.now() + 1s, "lease", 1)
  app.refresh("desk")
  _ = tasks.sleep(1s)
  app.refresh("desk")
  expect app.books.accounts.sum(account => account.earned) == 1
}

test "a silence is asked about once it's longer than the user's own limit" {
  sim.set_max_delay(0ms)
  _ = after_two_gaps()
  for (limit, is_asked) in [(59m, true), (1h, false)] {
    expect (start_meter(max_pause: limit).app.open_gap() is not none) == is_asked
  }
}
