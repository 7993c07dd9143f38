// What answering a gap has to leave alone: the time before it, and the time of a late line.
import clock { FakeClock }
import io
import sim
import system { FakeDisk }
import tasks
import ./answers { Answer }
import ./app { App }
import ./driver {
  JobName, Meter, after_the_morning, after_two_gaps, confirm, confirm_late, down, evening,
  listed_gaps, listed_sessions, meter_at, morning, start_meter, up, work_on_monday,
}
import ./timeline { Span }

with Fs, Disk, FileInfo, FileControl = FakeDisk.new(), Clock = FakeClock.new()

// Checks both jobs' hours, in this meter and after a restart.
fn Meter.expect_hours(edit self, lease: Str, manual: Str) {
  @refresh()
  @press("j")
  var restarted = meter_at(@app.now)
  for shown in [@screen(), restarted.screen()] {
    for (job, hours) in [("lease", lease), ("manual", manual)] {
      expect shown.lines().any(line => line.starts_with("│ {job}") and line.contains("% {hours} "))
    }
  }
}

// This job's sentence is confirmed at 17:40, which ends 40 minutes of research for the lease. The
// sentence has no time of its own, since the job isn't known until that has been answered.
fn after_research_up_to(job: Str, id: Int) -> Meter {
  var meter = after_the_morning()
  io.rename("desk/jobs/{job}.json", "terms")
  confirm(evening + 40m, job, id)
  meter.refresh()
  meter.press("s{down.repeat(3)}{if job == "lease" { "r" } else { "R" }}j")
  io.rename("terms", "desk/jobs/{job}.json")
  meter.expect_hours("2h 40m", "0m")
  meter
}

test "answering the night takes nothing from research that a sentence ended" {
  (key, manual) = each(("h", "30m"), ("b", "0m"), ("c", "0m"), ("R", "15h 20m"))
  var meter = after_research_up_to("manual", 1)
  meter.press(key)
  meter.expect_hours("2h 40m", manual)

  // Nor does changing that answer, or taking the change back.
  meter.press("s{up}{up}c")
  meter.expect_hours("2h 40m", "0m")
  meter.press("u")
  meter.expect_hours("2h 40m", manual)
}

test "h doesn't lengthen research across the sentence that ended it" {
  var meter = after_research_up_to("lease", 61)
  meter.press("h")
  meter.expect_lease("3h 10m", [
    "Mon 4 Jan 18:10 - Tue 5 Jan 09:00 14h 50m break",
    "Mon 4 Jan 17:40 - 18:10 30m research for lease",
    "Mon 4 Jan 17:00 - 17:40 40m research for lease",
  ])
}

test "a sentence that ended research doesn't get the wait from a late line inside it" {
  var meter = after_the_morning()
  io.append_lines("desk/jobs/manual.csv", "101,0,0\n")
  confirm(evening + 2h, "manual", 101)
  meter.refresh()
  meter.press("s{down.repeat(3)}R")
  confirm(evening + 110m, "lease", 61)
  meter.expect_hours("4h 00m", "0m")
  meter.press("b")
  meter.expect_shown(["Saved: Mon 4 Jan 19:00 - Tue 5 Jan 09:00, break"])
  meter.expect_hours("4h 00m", "0m")
}

test "a late line keeps its time when the part after it is answered again" {
  var meter = after_the_morning()
  meter.press("b")
  confirm(evening + 3h, "manual", 1)
  meter.expect_hours("2h 00m", "2m")
  for (keys, answer) in [("s{down}c", "another client"), ("u", "break")] {
    meter.press(keys)
    meter.expect_hours("2h 00m", "2m")
    meter.expect_lease("2h 00m", [
      "Mon 4 Jan 20:00 - Tue 5 Jan 09:00 13h 00m {answer}",
      "Mon 4 Jan 17:00 - 19:58 2h 58m break",
    ])
  }
}

test "a late line takes its time out if it's dated just where two answers meet" {
  var meter = after_the_morning()
  meter.press(each("h", "hs{down}c"))
  confirm(evening + 30m, "manual", 1)
  meter.expect_hours("2h 28m", "2m")
}

// Research and a break meet at the manual's line, and neither has `opens_gap`.
fn with_older_answers() -> Meter {
  var meter = after_the_morning()
  confirm(evening + 40m, "manual", 1)
  saved = """
    \{"gaps": [
      \{"from": "{evening}", "until": "{evening + 40m}", "answer": \{"research": "lease"}},
      \{"from": "{evening + 40m}", "until": "{morning}", "answer": "break"}
    ]}
    """
  io.save("desk/gaps.json", saved)
  meter.expect_hours("2h 38m", "2m")
  meter
}

test "in an older gaps.json, a line where two answers meet is taken to have been late" {
  var meter = with_older_answers()
  meter.press("s{down}c")
  meter.expect_hours("2h 38m", "2m")
}

test "adding opens_gap by hand gives that time back, while the meter runs" {
  var meter = with_older_answers()
  saved = io.read_text("desk/gaps.json")
  io.save("desk/gaps.json", saved.replace(`"break"`, `"break", "opens_gap": true`))
  meter.expect_hours("2h 40m", "0m")
}

test "an answer that's waiting for the clock counts once its later part is answered again" {
  work_on_monday()
  confirm(evening + 3h, "manual", 1)
  times = "\"from\": \"{evening}\", \"until\": \"{morning + 2h}\""
  io.save("desk/gaps.json", `{"gaps": [{` + times + `, "answer": {"research": "lease"}}]}`)
  var meter = meter_at(morning + 65m)
  meter.expect_hours("1h 00m", "2m")
  meter.expect_shown(["What was Mon 4 Jan 20:00 - Tue 5 Jan 10:05 (14h 05m)?"])
  meter.press("b")
  meter.expect_hours("3h 58m", "2m")
}

fn App.worked_on(self, job: Str) -> Duration {
  @books.accounts.first_where(account => account.name == job)?.worked else panic("no such job")
}

test "late lines keep their time when the rest of their gap gets a new answer" {
  var app = after_two_gaps().app
  app.answer("desk", app.gaps_to_ask()[1], :whole(:rest))
  confirm_late(edit app, [100, 90])
  expect app.worked_on("lease") == 2m + 10m

  :gap(after_them) = app.entry(2) else panic("the break goes on")
  app.answer("desk", after_them, :whole(:other_client))
  expect app.worked_on("lease") == 2m + 10m
  app.undo("desk")
  expect app.worked_on("lease") == 2m + 10m
}

data Round { late_lines: List<u8>, minutes_waited: u8, pick: u8, is_break: Bool }

test "answering a gap changes no session, whatever has arrived late" (rounds: List<Round>) {
  run_as_written()  // main.tests covers a failing disk.
  var app = after_two_gaps().app
  for round in rounds {
    _ = tasks.sleep(1m * round.minutes_waited)
    confirm_late(edit app, round.late_lines.first_items(3))
    (gaps, sessions) = (listed_gaps(app), listed_sessions(app))
    if gaps.is_empty() { continue }

    answer: Answer = if round.is_break { :rest } else { :research("menu") }
    app.answer("desk", gaps[round.pick % gaps.size], :whole(answer))
    expect listed_sessions(app) == sessions
  }
}

// Time goes by in ticks of 10 minutes, so that lines are often dated just where an answer ends.
type Ticks = Int where 0 <= it <= 5
data Late { ago: Ticks, job: JobName, has_words: Bool }
type Choice = research(JobName) | other_client | rest | half_hour

data Move {
  wait: Ticks,
  lines: List<Late>,
  has_menu: Bool,
  pick: u8,
  choice: Choice,
  is_undone: Bool,
}

// The last is cut off there, since h may lengthen it.
fn App.spans_before(self, time: Moment) -> List<Span> {
  @books.timeline.spans
    .filter(span => span.from < time)
    .map(span => Span { ..span, until: min(span.until, time) })
}

test "no answer changes the time before its gap, even after a restart or an undo" (
  moves: List<Move>,
) {
  run_as_written()  // main.tests covers a failing disk.
  sim.set_max_delay(0ms)
  var app = after_two_gaps().app
  for move in moves {
    _ = tasks.sleep(10m * move.wait)
    for line in move.lines.first_items(2) {
      (at, id) = (Clock.now() - 10m * line.ago, if line.has_words { 1 } else { 2 })
      confirm(at, line.job.name, id)
    }

    io.save("desk/jobs/menu.json", if move.has_menu { `{"rate": 0.1}` } else { "" })
    app.refresh("desk")
    gaps = listed_gaps(app).first_items(3)
    gap = gaps[move.pick % gaps.size]
    before = app.spans_before(gap.from)
    app.answer("desk", gap, match move.choice {
      :research(job) => :whole(:research(job.name))
      :other_client => :whole(:other_client)
      :rest => :whole(:rest)
      :half_hour => :half_hour(gap.job_before else panic("the log begins before any gap"))
    })

    restarted = start_meter().app
    expect app.spans_before(gap.from) == before and restarted.spans_before(gap.from) == before
    if move.is_undone {
      app.undo("desk")
      expect app.spans_before(gap.from) == before
    }
  }
}
