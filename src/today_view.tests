import clock { FakeClock }
import system { FakeDisk }
import ./driver { add_job, confirm, meter_at }
import ./samples { monday, short_list }

with Fs, Disk, FileInfo, FileControl = FakeDisk.new(), Clock = FakeClock.new()

test "a strip shows where today went, and leaves out the night" {
  add_job("lease", short_list)
  for (ago, id) in [(58m, 1), (0m, 2), (20h, 3)] { confirm(monday - ago, "lease", id) }
  var meter = meter_at(monday)
  meter.expect_shown(["█ work 4m ? unassigned 56m\n", "08:00 ██{"?".repeat(66)}██ now"])
  meter.press("r")
  meter.expect_shown(["█ work 4m ▓ research 56m\n"])
}

test "the strip begins at midnight when that was worked, and tells the answers apart" {
  add_job("lease", short_list)
  confirm(monday - 10h, "lease", 1)
  confirm(monday - 8h, "lease", 2)
  var meter = meter_at(monday, max_pause: 3h)
  meter.press("c")
  meter.expect_shown(["█ work 1h 00m ▒ other client 8h 00m\n", "00:00 █"])
}
