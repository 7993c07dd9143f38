// What answering a gap has to leave alone, from the files to the screen.
import clock { FakeClock }
import io
import system { FakeDisk }
import ./driver {
  Meter, after_the_morning, confirm, down, evening, meter_at, morning, up, whole_night,
  work_on_monday,
}

with Fs, Disk, FileInfo, FileControl = FakeDisk.new(), Clock = FakeClock.new()

// Checks both jobs' hours, in this meter and after a restart.
fn Meter.expect_hours(edit self, lease: Str, manual: Str) {
  @refresh()
  @press("j")
  var restarted = meter_at(@app.now)
  for shown in [@screen(), restarted.screen()] {
    for (job, hours) in [("lease", lease), ("manual", manual)] {
      expect shown.lines().any(line => line.starts_with("│ {job}") and line.contains("% {hours} "))
    }
  }
}

// This job's sentence is confirmed at 17:40, which ends 40 minutes of research for the lease. The
// sentence has no time of its own, since the job isn't known until that has been answered.
fn after_research_up_to(job: Str, id: Int) -> Meter {
  var meter = after_the_morning()
  io.rename("desk/jobs/{job}.json", "terms")
  confirm(evening + 40m, job, id)
  meter.refresh()
  meter.press("s{down.repeat(3)}{if job == "lease" { "r" } else { "R" }}j")
  io.rename("terms", "desk/jobs/{job}.json")
  meter.expect_hours("2h 40m", "0m")
  meter
}

test "answering the night takes nothing from research that a sentence ended" {
  (key, manual) = each(("h", "30m"), ("b", "0m"), ("c", "0m"), ("R", "15h 20m"))
  var meter = after_research_up_to("manual", 1)
  meter.press(key)
  meter.expect_hours("2h 40m", manual)

  // Nor does changing that answer, or taking the change back.
  meter.press("s{up}{up}c")
  meter.expect_hours("2h 40m", "0m")
  meter.press("u")
  meter.expect_hours("2h 40m", manual)
}

test "h doesn't lengthen research across the sentence that ended it" {
  var meter = after_research_up_to("lease", 61)
  meter.press("h")
  meter.expect_lease("3h 10m", [
    "Mon 4 Jan 18:10 - Tue 5 Jan 09:00 14h 50m break",
    "Mon 4 Jan 17:40 - 18:10 30m research for lease",
    "Mon 4 Jan 17:00 - 17:40 40m research for lease",
  ])
}

test "a sentence that ended research doesn't get the wait from a late line inside it" {
  var meter = after_the_morning()
  io.append_lines("desk/jobs/manual.csv", "101,0,0\n")
  confirm(evening + 2h, "manual", 101)
  meter.refresh()
  meter.press("s{down.repeat(3)}R")
  confirm(evening + 110m, "lease", 61)
  meter.expect_hours("4h 00m", "0m")
  meter.press("b")
  meter.expect_shown(["Saved: Mon 4 Jan 19:00 - Tue 5 Jan 09:00, break"])
  meter.expect_hours("4h 00m", "0m")
}

test "a late line keeps its time when the part after it is answered again" {
  var meter = after_the_morning()
  meter.press("b")
  confirm(evening + 3h, "manual", 1)
  meter.expect_hours("2h 00m", "2m")
  for (keys, answer) in [("s{down}c", "another client"), ("u", "break")] {
    meter.press(keys)
    meter.expect_hours("2h 00m", "2m")
    meter.expect_lease("2h 00m", [
      "Mon 4 Jan 20:00 - Tue 5 Jan 09:00 13h 00m {answer}",
      "Mon 4 Jan 17:00 - 19:58 2h 58m break",
    ])
  }
}

test "a late line takes its time out if it's dated just where two answers meet" {
  var meter = after_the_morning()
  meter.press(each("h", "hs{down}c"))
  confirm(evening + 30m, "manual", 1)
  meter.expect_hours("2h 28m", "2m")
}

// Research and a break meet at the manual's line, and neither has `opens_gap`.
fn with_older_answers() -> Meter {
  var meter = after_the_morning()
  confirm(evening + 40m, "manual", 1)
  saved = """
    \{"gaps": [
      \{"from": "{evening}", "until": "{evening + 40m}", "answer": \{"research": "lease"}},
      \{"from": "{evening + 40m}", "until": "{morning}", "answer": "break"}
    ]}
    """
  io.save("desk/gaps.json", saved)
  meter.expect_hours("2h 38m", "2m")
  meter
}

test "in an older gaps.json, a line where two answers meet is taken to have been late" {
  var meter = with_older_answers()
  meter.press("s{down}c")
  meter.expect_hours("2h 38m", "2m")
}

test "adding opens_gap by hand gives that time back, while the meter runs" {
  var meter = with_older_answers()
  saved = io.read_text("desk/gaps.json")
  io.save("desk/gaps.json", saved.replace(`"break"`, `"break", "opens_gap": true`))
  meter.expect_hours("2h 40m", "0m")
}

test "an answer that's waiting for the clock counts once its later part is answered again" {
  work_on_monday()
  confirm(evening + 3h, "manual", 1)
  times = "\"from\": \"{evening}\", \"until\": \"{morning + 2h}\""
  io.save("desk/gaps.json", `{"gaps": [{` + times + `, "answer": {"research": "lease"}}]}`)
  var meter = meter_at(morning + 65m)
  meter.expect_hours("1h 00m", "2m")
  meter.expect_shown(["What was Mon 4 Jan 20:00 - Tue 5 Jan 10:05 (14h 05m)?"])
  meter.press("b")
  meter.expect_hours("3h 58m", "2m")
}

test "a gap that ended over a week ago isn't asked about, but can be answered in the list" {
  var meter = after_the_morning()
  meter.go_to(morning + 24h * 8 + 65m)
  meter.expect_shown(["What was Tue 5 Jan 10:00 - Wed 13 Jan 10:05 (192h 05m)?"])
  expect not meter.screen().contains("more after this")
  meter.press("b")
  expect not meter.screen().contains("What was")

  meter.press("s{down}{down}")
  meter.expect_shown([whole_night])
  meter.press("hj")
  meter.expect_shown(["lease 60% 2h 30m 72.00 EUR 28.80 EUR"])
}

test "with an empty log, no key answers anything" {
  work_on_monday()
  io.save("desk/confirmed.log", "")
  var meter = meter_at(morning + 65m)
  meter.press("s")
  before = meter.screen()
  expect before.contains("A session begins when a sentence is confirmed.")
  for key in ["r", "R", "c", "b", "h", "u"] {
    meter.press(key)
    expect meter.screen() == before and not io.exists("desk/gaps.json")
  }
}
