// Finishing days, from the files to the screen.
import clock { FakeClock }
import io
import system { FakeDisk }
import time
import ./driver { add_job, meter_at, morning }
import ./samples { fresh_list, monday }

with Fs, Disk, FileInfo, FileControl = FakeDisk.new(), Clock = FakeClock.new()

test "after days of 6 and 2 hours by turns, a job that needs more than 4 a day is late" {
  add_job("lease", fresh_list(2940), due: "2027-01-13")

  // These run from 10 December to 6 January.
  mornings = List.filled_by(28, day => monday + 24h * (day - 25))
  var log = List<Text>()
  for turn, start in mornings.filter(at => time.date(at).weekday() <= 5) {
    hours = if turn % 2 == 0 { 6 } else { 2 }
    for done in 1..=hours * 30 { log.push("{start + 2m * done} lease {log.size + 1}\n") }
  }

  io.save("desk/confirmed.log", log.join(""))
  var meter = meter_at(monday + 24h * 3 + 14h + 20m)
  meter.expect_shown(["18h 00m to go", "4h 00m a day", "Thu 14 Jan, late"])
}

test "a job that's too large ever to finish has no day, and nor has the one below it" {
  add_job("lease", fresh_list(4000, words_each: 1_000_000))
  add_job("manual", fresh_list(100))
  io.save("desk/confirmed.log", "")
  meter_at(morning + 65m).expect_shown([
    "│ lease 0% 0m 0.00 EUR - never │\n│ manual 0% 0m 0.00 EUR - never │",
    "pays 480,000,000.00 EUR",
  ])
}
