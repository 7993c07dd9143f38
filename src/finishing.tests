// Finishing days, from the files to the screen.
import clock { FakeClock }
import io
import system { FakeDisk }
import time
import ./driver { meter_at, morning, work_on_monday }
import ./samples { monday }

with Fs, Disk, FileInfo, FileControl = FakeDisk.new(), Clock = FakeClock.new()

test "after days of 6 and 2 hours by turns, a job that needs more than 4 a day is late" {
  io.make_folders("desk/jobs")
  io.save("desk/jobs/lease.json", `{"rate": 0.12, "currency": "EUR", "due": "2027-01-13"}`)
  rows = List.filled_by(2940, index => "{index + 1},10,0\n").join("")
  io.save("desk/jobs/lease.csv", "sentence,words,match\n{rows}")

  // These run from 10 December to 6 January.
  mornings = List.filled_by(28, day => monday + 24h * (day - 25))
  var log = List<Text>()
  for turn, start in mornings.filter(at => time.date(at).weekday() <= 5) {
    hours = if turn % 2 == 0 { 6 } else { 2 }
    for done in 1..=hours * 30 { log.push("{start + 2m * done} lease {log.size + 1}\n") }
  }

  io.save("desk/confirmed.log", log.join(""))
  var meter = meter_at(monday + 24h * 3 + 14h + 20m)
  meter.expect_shown(["18h 00m to go", "4h 00m a day", "Thu 14 Jan, late"])
}

test "a job that's too large ever to finish has no day, and nor has the one below it" {
  work_on_monday()
  io.save("desk/confirmed.log", "")
  rows = List.filled_by(4000, index => "{index + 1},1000000,0\n").join("")
  io.save("desk/jobs/lease.csv", "sentence,words,match\n{rows}")
  meter_at(morning + 65m).expect_shown([
    "│ lease 0% 0m 0.00 EUR - never │\n│ manual 0% 0m 0.00 EUR - never │",
    "pays 480,000,000.00 EUR",
  ])
}
