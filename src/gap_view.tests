// Which gap is asked about, what the keys say of it, and the notice. half_hour.tests has h.
import clock { FakeClock }
import io
import system { FakeDisk }
import ./driver {
  add_job, after_the_morning, confirm, down, meter_at, morning, up, whole_night, work_on_monday,
}
import ./samples { monday, short_list }

with Fs, Disk, FileInfo, FileControl = FakeDisk.new(), Clock = FakeClock.new()

test "a gap that ended over a week ago isn't asked about, but can be answered in the list" {
  var meter = after_the_morning()
  meter.go_to(morning + 24h * 8 + 65m)
  meter.expect_shown(["What was Tue 5 Jan 10:00 - Wed 13 Jan 10:05 (192h 05m)?"])
  expect not meter.screen().contains("more after this")
  meter.press("b")
  expect not meter.screen().contains("What was")

  meter.press("s{down}{down}")
  meter.expect_shown([whole_night])
  meter.press("hj")
  meter.expect_shown(["lease 60% 2h 30m 72.00 EUR 28.80 EUR"])
}

test "with an empty log, no key answers anything" {
  work_on_monday()
  io.save("desk/confirmed.log", "")
  var meter = meter_at(morning + 65m)
  meter.press("s")
  before = meter.screen()
  expect before.contains("A session begins when a sentence is confirmed.")
  for key in ["r", "R", "c", "b", "h", "u"] {
    meter.press(key)
    expect meter.screen() == before and not io.exists("desk/gaps.json")
  }
}

test "a notice goes after 8 seconds, and its answer can still be taken back" {
  var meter = after_the_morning()
  meter.press("r")
  meter.expect_shown(["lease 60% 18h 00m 72.00 EUR 4.00 EUR"])
  meter.wait(7s)
  meter.expect_shown(["Saved"])
  meter.wait(2s)
  expect not meter.screen().contains("Saved")
  meter.press("u")
  meter.expect_shown(["Taken back", "lease 60% 2h 00m"])
}

test "a gap between two jobs can be research for either" {
  add_job("lease", short_list, rate: "0.1")
  confirm(monday - 1h, "lease", 1)
  confirm(monday, "menu", 1)
  var meter = meter_at(monday)
  meter.expect_shown(["r research for menu R research for lease c another client b break"])
  meter.press("R")
  meter.expect_shown(["1h 02m 1.00 EUR"])
}

test "a silence can be answered in parts as it goes on, and changed from the list" {
  add_job("lease", short_list, rate: "0.1")
  confirm(monday - 30m, "lease", 1)
  var meter = meter_at(monday)
  meter.press("r")
  meter.expect_shown(["32m 1.00 EUR"])
  meter.wait(20m)
  meter.press("b")
  meter.expect_shown([", break"])
  meter.press("s{down}c")
  meter.expect_shown(["30m another client", "20m break"])
  meter.press("u")
  meter.expect_shown(["30m research for lease"])
}

test "a key answers the gap that was picked, though a late line has added rows" {
  add_job("lease", short_list, rate: "0.1")
  for (ago, id) in [(58m, 1), (0m, 2), (160m, 3)] { confirm(monday - ago, "lease", id) }
  var meter = meter_at(monday)
  meter.press("s{down.repeat(3)}b")
  meter.expect_shown(["1h 40m break"])
  meter.press("{up}{up}")
  meter.expect_shown(["(56m)?"])

  confirm(monday - 100m, "lease", 4)
  meter.wait(1s)
  meter.expect_shown(["4m lease 4m"])
  meter.press("r")
  meter.expect_shown(["56m research for lease"])
  expect meter.screen().count("m break") == 2
}
