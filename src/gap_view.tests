// Which gap is asked about, what the keys say of it, and the notice. half_hour.tests has h.
import clock { FakeClock }
import io
import system { FakeDisk }
import ./driver { after_the_morning, down, meter_at, morning, whole_night, work_on_monday }

with Fs, Disk, FileInfo, FileControl = FakeDisk.new(), Clock = FakeClock.new()

test "a gap that ended over a week ago isn't asked about, but can be answered in the list" {
  var meter = after_the_morning()
  meter.go_to(morning + 24h * 8 + 65m)
  meter.expect_shown(["What was Tue 5 Jan 10:00 - Wed 13 Jan 10:05 (192h 05m)?"])
  expect not meter.screen().contains("more after this")
  meter.press("b")
  expect not meter.screen().contains("What was")

  meter.press("s{down}{down}")
  meter.expect_shown([whole_night])
  meter.press("hj")
  meter.expect_shown(["lease 60% 2h 30m 72.00 EUR 28.80 EUR"])
}

test "with an empty log, no key answers anything" {
  work_on_monday()
  io.save("desk/confirmed.log", "")
  var meter = meter_at(morning + 65m)
  meter.press("s")
  before = meter.screen()
  expect before.contains("A session begins when a sentence is confirmed.")
  for key in ["r", "R", "c", "b", "h", "u"] {
    meter.press(key)
    expect meter.screen() == before and not io.exists("desk/gaps.json")
  }
}

test "a notice goes after 8 seconds, and its answer can still be taken back" {
  var meter = after_the_morning()
  meter.press("r")
  meter.expect_shown(["lease 60% 18h 00m 72.00 EUR 4.00 EUR"])
  meter.wait(7s)
  meter.expect_shown(["Saved"])
  meter.wait(2s)
  expect not meter.screen().contains("Saved")
  meter.press("u")
  meter.expect_shown(["Taken back", "lease 60% 2h 00m"])
}
