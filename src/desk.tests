import sim
import system { FakeDisk, FakeLog }
import ./samples { monday }

fn disk_with_a_log() -> FakeDisk {
  var disk = FakeDisk.new()
  disk.files["desk/confirmed.log"] = copy "2027-01-04T09:00:00Z lease 1\n".bytes
  disk
}

with Fs, Disk, FileInfo, FileControl = disk_with_a_log(), Log = FakeLog.new()

fn saved_answers() -> List<Answer> {
  var desk = Desk.new()
  _ = desk.refresh("desk")
  expect desk.problems().is_empty()
  desk.answers.gaps.map(gap => gap.answer)
}

test "no crash, failing disk or power cut loses an answer that was saved" {
  var first = Desk.new()
  first.save_answer("desk", monday, monday + 1h, :rest)
  simulate(() => sim.with_crashes(() => {
    var desk = Desk.new()
    desk.save_answer("desk", monday + 2h, monday + 3h, :other_client) catch _ { return }
    Log.line("saved")
  }))

  Disk.restart(Sim.below(9))
  found = saved_answers()
  expect found == [:rest, :other_client] or (found == [:rest] and not Log.lines.has("saved"))
}

test "a log that can't be read is reported, and its earlier lines stay in use" {
  var desk = Desk.new()
  expect desk.refresh("desk") and not desk.refresh("desk")

  io.remove("desk/confirmed.log")
  io.make_folders("desk/confirmed.log")
  expect not desk.refresh("desk") and desk.log.confirmations.size == 1
  expect desk.problems().size == 1 and desk.problems()[0].starts_with("desk/confirmed.log: ")
}
