// Drives the whole screen with generated keys, lines, waits and clock changes, on a fake disk.
import clock { FakeClock }
import io
import sim
import system { FakeDisk }
import tasks
import ./answers { Answer }
import ./books { Account }
import ./driver { after_two_gaps, confirm, start_meter }
import ./timeline { Span }

with Fs, Disk, FileInfo, FileControl = FakeDisk.new(), Clock = FakeClock.new()

table Name | text: Str {
  lease    | "lease"
  menu     | "menu"
  unknown  | "unknown"
}

table Key         | bytes: Str {
  research        | "r"
  research_before | "R"
  rest            | "b"
  half_hour       | "h"
  undo            | "u"
  down_the_list   | "s\x1b[B"
}

type Step =
  | key(Key)
  | click_or_key(u8)
  | wait(minutes: u8)
  | set_clock(minutes: i8)
  | confirm(Name, is_second: Bool, minutes_ago: i8)
  | clear_log

// Adds a line for each of these numbers of minutes ago. Half are for a sentence with no words.
fn App.confirm_late(edit self, minutes_ago: [u8]) {
  for minutes in minutes_ago { confirm(@now - 1m * minutes, "lease", minutes % 2 + 1) }

  @refresh("desk")
}

test "whatever happens, at any size, no fee is paid twice and no key goes unsaved" (
  steps: List<Step>,
  columns: u8,
  rows: u8,
) {
  run_as_written()  // main.tests covers a failing disk.
  var meter = after_two_gaps()
  meter.session.resize((Int(columns), Int(rows) / 4))
  for step in steps {
    _ = meter.render()
    match step {
      :key(key) => meter.session.send_keys(key.bytes)
      :click_or_key(choice) => {
        events = meter.session.active_events()
        meter.session.send_event(events[choice % events.size])
      }
      :wait(minutes) => _ = tasks.sleep(1m * minutes)
      :set_clock(minutes) => Clock.jump_after(0s, 1m * minutes)
      :confirm(name, is_second, minutes_ago) => {
        confirm(Clock.now() - 1m * minutes_ago, name.text, if is_second { 2 } else { 1 })
      }
      :clear_log => io.remove("desk/confirmed.log")
    }

    meter.refresh()
    _ = meter.render()
    app = meter.app
    expect app.books.accounts.all(account => account.earned <= 1)
    expect app.books.diary.all(entry => entry.until() <= Clock.now())
    expect not app.notice.starts_with("Not saved")

    // What's on the screen is what a meter that started now would show.
    restarted = start_meter().app
    expect restarted.books.accounts == app.books.accounts
      and restarted.books.diary == app.books.diary
    expect restarted.finishing_days == app.finishing_days and restarted.problems() == app.problems()
  }
}

test "any row can be picked, and the highlight stays at that time as lines arrive" (
  earlier: List<u8>,
  pick: u8,
  later: List<u8>,
) {
  run_as_written()  // main.tests covers a failing disk.
  var app = after_two_gaps().app
  app.confirm_late(earlier)
  row = pick % app.entry_count()
  app.select_entry(row)
  expect app.entry_row() == row

  picked = app.entry(row).from()
  app.confirm_late(later)
  highlighted = app.entry(app.entry_row())
  expect highlighted.from() <= max(picked, app.books.diary[0].from()) <= highlighted.until()
}

test "the oldest session stays picked when a late line makes it begin later" {
  var app = after_two_gaps().app
  app.confirm_late([254])
  app.select_entry(app.entry_count() - 1)
  picked = app.books.diary[0].from()
  app.confirm_late([255])
  expect app.books.diary[0].from() > picked and app.entry_row() == app.entry_count() - 1
}

test "a short terminal keeps the jobs and drops their details" {
  var meter = after_two_gaps()
  meter.session.resize((80, 14))
  shown = meter.render()
  expect shown.contains("menu") and not shown.contains("Words left")
}

fn App.answers_listed(self) -> List<Answer?> {
  @books.diary.filter_map(entry => if entry is :gap(gap) { some(gap.answer) } else { none })
}

test "undo goes back an answer at a time, and only past what was saved" {
  var app = after_two_gaps().app
  [going_on, ended] = app.gaps_to_ask() else panic("there are two gaps")
  expect going_on.until == app.now
  app.answer("desk", ended, :whole(:rest))
  app.answer("desk", going_on, :whole(:other_client))

  Fs.denied = ["desk/gaps.json"]
  app.answer("desk", ended, :whole(:research("lease")))
  app.undo("desk")
  expect app.notice.starts_with("Not saved") and app.answers_listed() == [:rest, :other_client]

  Fs.denied = []
  app.undo("desk")
  expect app.answers_listed() == [:rest]
  app.undo("desk")
  expect app.answers_listed() == [none] and not app.can_undo()
}

fn App.worked_on(self, job: Str) -> Duration {
  @books.accounts.first_where(account => account.name == job)?.worked else panic("no such job")
}

test "late lines keep their time when the rest of their gap gets a new answer" {
  var app = after_two_gaps().app
  app.answer("desk", app.gaps_to_ask()[1], :whole(:rest))
  app.confirm_late([100, 90])
  expect app.worked_on("lease") == 2m + 10m

  :gap(after_them) = app.entry(2) else panic("the break goes on")
  app.answer("desk", after_them, :whole(:other_client))
  expect app.worked_on("lease") == 2m + 10m
  app.undo("desk")
  expect app.worked_on("lease") == 2m + 10m
}

// What gaps.json says about each of these moments.
fn saved_answers(moments: [Moment]) -> List<Answer?> {
  var desk = Desk.new()
  _ = desk.refresh("desk")
  expect desk.problems().is_empty()
  moments.map(at => desk.answers.gaps.first_where(gap => gap.from <= at < gap.until)?.answer)
}

test "undo brings back an answer that was waiting for the clock" {
  var app = after_two_gaps().app
  silence = app.open_gap() else panic("there's a silence")
  app.answer("desk", silence, :whole(:research("menu")))

  // Now the answer ends in the future, so the same silence is asked about again.
  Clock.jump_after(0s, -2m)
  app.refresh("desk")
  app.answer("desk", app.open_gap() else panic("there's a silence"), :whole(:rest))
  app.undo("desk")
  expect saved_answers([silence.from]) == [:research("menu")]
}

test "undo leaves what has been said since in another meter" {
  var first = after_two_gaps().app, second = after_two_gaps().app
  gap = first.gaps_to_ask()[1]
  first.answer("desk", gap, :whole(:rest))
  second.answer("desk", gap, :whole(:research("menu")))
  first.undo("desk")
  expect saved_answers([gap.from]) == [:research("menu")]
}

fn App.listed_gaps(self) -> List<Gap> {
  List
    .filled_by(@entry_count(), row => @entry(row))
    .filter_map(entry => if entry is :gap(gap) { gap } else { none })
}

fn App.sessions(self) -> List<Entry> { @books.diary.filter(entry => entry is :session(_)) }

data Round { late_lines: List<u8>, minutes_waited: u8, pick: u8, is_break: Bool }

test "answering a gap changes no session, whatever has arrived late" (rounds: List<Round>) {
  run_as_written()  // main.tests covers a failing disk.
  var app = after_two_gaps().app
  for round in rounds {
    _ = tasks.sleep(1m * round.minutes_waited)
    app.confirm_late(round.late_lines.first_items(3))
    (gaps, sessions) = (app.listed_gaps(), app.sessions())
    if gaps.is_empty() { continue }

    answer: Answer = if round.is_break { :rest } else { :research("menu") }
    app.answer("desk", gaps[round.pick % gaps.size], :whole(answer))
    expect app.sessions() == sessions
  }
}

// Time goes by in ticks of 10 minutes, so that lines are often dated just where an answer ends.
type Ticks = Int where 0 <= it <= 5
data Late { ago: Ticks, job: Name, has_words: Bool }
type Choice = research(Name) | other_client | rest | half_hour

data Move {
  wait: Ticks,
  lines: List<Late>,
  has_menu: Bool,
  pick: u8,
  choice: Choice,
  is_undone: Bool,
}

// The last is cut off there, since h may lengthen it.
fn App.spans_before(self, time: Moment) -> List<Span> {
  @books.timeline.spans
    .filter(span => span.from < time)
    .map(span => Span { ..span, until: min(span.until, time) })
}

test "no answer changes the time before its gap, even after a restart or an undo" (
  moves: List<Move>,
) {
  run_as_written()  // main.tests covers a failing disk.
  sim.set_max_delay(0ms)
  var app = after_two_gaps().app
  for move in moves {
    _ = tasks.sleep(10m * move.wait)
    for line in move.lines.first_items(2) {
      (at, id) = (Clock.now() - 10m * line.ago, if line.has_words { 1 } else { 2 })
      confirm(at, line.job.text, id)
    }

    io.save("desk/jobs/menu.json", if move.has_menu { `{"rate": 0.1}` } else { "" })
    app.refresh("desk")
    gaps = app.listed_gaps().first_items(3)
    gap = gaps[move.pick % gaps.size]
    before = app.spans_before(gap.from)
    app.answer("desk", gap, match move.choice {
      :research(job) => :whole(:research(job.text))
      :other_client => :whole(:other_client)
      :rest => :whole(:rest)
      :half_hour => :half_hour(gap.job_before else panic("the log begins before any gap"))
    })

    restarted = start_meter().app
    expect app.spans_before(gap.from) == before and restarted.spans_before(gap.from) == before
    if move.is_undone {
      app.undo("desk")
      expect app.spans_before(gap.from) == before
    }
  }
}

data Visit { is_menu: Bool, has_words: Bool, minutes_ago: u8, pick: u8, key: Key }

test "h gives its job half an hour, changes no other figure, and is all taken back by one u" (
  visits: List<Visit>,
) {
  run_as_written()  // main.tests covers a failing disk.
  sim.set_max_delay(0ms)
  var app = after_two_gaps().app
  for visit in visits {
    _ = tasks.sleep(40m)
    at = Clock.now() - 1m * (visit.minutes_ago % 80)
    job = if visit.is_menu { "menu" } else { "lease" }
    confirm(at, job, if visit.has_words { 1 } else { 2 })
    app.refresh("desk")

    gaps = app.listed_gaps()
    gap = gaps[visit.pick % gaps.size]
    before = gap.job_before else panic("the log begins before any gap")
    (books, sessions, length) = (app.books, app.sessions(), gap.until - gap.from)
    app.answer("desk", gap, :whole(:rest))
    as_break = app.books
    app.undo("desk")

    app.answer("desk", gap, :half_hour(before))
    for was in as_break.accounts {
      gained = if was.name == before { min(length, 30m) } else { 0s }
      expect app.books.accounts.has(Account { ..was, worked: was.worked + gained })
    }

    expect app.sessions() == sessions
    for was in books.accounts {
      lost = if gap.answer == :research(was.name) { length } else { 0s }
      expect as_break.accounts.has(Account { ..was, worked: was.worked - lost })
    }

    if visit.key is :half_hour { continue }
    app.undo("desk")
    expect app.books.accounts == books.accounts and app.books.diary == books.diary
    if visit.key is :rest { app.answer("desk", gap, :whole(:rest)) }
    if visit.key is :research { app.answer("desk", gap, :whole(:research(job))) }
  }
}

type WhichMeter = first | second

type Turn =
  | answer(WhichMeter, pick: u8, is_break: Bool)
  | undo(WhichMeter)
  | set_clock(minutes: i8)
  | confirm(minutes_ago: u8)

// An answer that a meter could take back, with what was said about each moment until then.
data Given { gap: Gap, answer: Answer, before: List<Answer?> }

test "in two meters, undo takes back its own answer and loses no other" (turns: List<Turn>) {
  run_as_written()  // main.tests covers a failing disk.
  var meters = [after_two_gaps().app, after_two_gaps().app], given = [List<Given>(), List<Given>()]
  start = Clock.now()
  moments = List.filled_by(100, index => start - 4h + 5m * index)
  var said = saved_answers(moments)
  for turn in turns {
    match turn {
      :answer(which, pick, is_break) => {
        meters[Int(which)].refresh("desk")
        gaps = meters[Int(which)].listed_gaps()
        if gaps.is_empty() { continue }
        gap = gaps[pick % gaps.size]
        answer: Answer = if is_break { :rest } else { :research(which.name) }
        meters[Int(which)].answer("desk", gap, :whole(answer))
        given[Int(which)].push(Given { gap, answer, before: said })
        for index, at in moments {
          if gap.from <= at < gap.until { said[index] = answer }
        }
      }
      :undo(which) => {
        meters[Int(which)].undo("desk")
        last = given[Int(which)].pop() else continue
        for index, at in moments {
          if last.gap.from <= at < last.gap.until and said[index] == last.answer {
            said[index] = last.before[index]
          }
        }
      }
      :set_clock(minutes) => Clock.jump_after(0s, 1m * minutes)
      :confirm(minutes_ago) => { confirm(Clock.now() - 1m * minutes_ago, "lease", 1) }
    }

    expect saved_answers(moments) == said
  }
}

test "a line counts from the very moment that it's dated" {
  sim.set_max_delay(0ms)
  var app = after_two_gaps().app
  confirm(Clock.now() + 1s, "lease", 1)
  app.refresh("desk")
  _ = tasks.sleep(1s)
  app.refresh("desk")
  expect app.books.accounts.sum(account => account.earned) == 1
}

test "a silence is asked about once it's longer than the user's own limit" {
  sim.set_max_delay(0ms)
  _ = after_two_gaps()
  for (limit, is_asked) in [(59m, true), (1h, false)] {
    expect (start_meter(max_pause: limit).app.open_gap() is not none) == is_asked
  }
}
