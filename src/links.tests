// Which links are followed, and that none lets the meter change a file outside its folder.
import clock { FakeClock }
import file_details
import io
import system { FakeDisk }
import ./answers { Assignment, Replacement }
import ./desk { Desk, Unusable }
import ./driver { after_the_morning, meter_at, saved_gaps, whole_night }
import ./samples { monday }

with Fs, Disk, FileInfo, FileControl = FakeDisk.new(), Clock = FakeClock.new()

test "a change to a job's terms is noticed when they're behind a link" {
  io.make_folders("desk/jobs/agency")
  io.save("desk/jobs/agency/terms", `{"rate": 0.1}`)
  file_details.make_symlink("agency/terms", "desk/jobs/lease.json")
  io.save("desk/jobs/lease.csv", "sentence,words,match\n1,10,0\n")
  var desk = Desk.new()
  expect desk.refresh("desk") and desk.shelf.jobs[0].fee == 1

  Fs.files["desk/jobs/agency/terms"] = copy `{"rate": 0.25}`.bytes
  expect desk.refresh("desk") and desk.shelf.jobs[0].fee == 2.5
}

test "a gaps.json that leads out of the folder is reported, and nothing is saved there" {
  var meter = after_the_morning()
  exists = each(true, false)
  if exists { io.save("settings.json", "\{}") }
  file_details.make_symlink("../settings.json", "desk/gaps.json")
  meter.refresh()
  meter.press("b")
  meter.expect_shown(["! gaps.json: it leads out of the folder", "Not saved", whole_night])
  if exists {
    expect io.read_text("settings.json") == "\{}"
  } else {
    expect not io.exists("settings.json")
  }
}

test "nor is an answer taken back there, or read from there" {
  var meter = after_the_morning()
  meter.press("b")
  saved = io.read("desk/gaps.json")
  io.rename("desk/gaps.json", "settings.json")
  file_details.make_symlink("../settings.json", "desk/gaps.json")
  meter.refresh()
  meter.press("u")
  meter.expect_shown(["! gaps.json", "Not saved"])
  expect io.read("settings.json") == saved

  var restarted = meter_at(meter.app.now)
  restarted.expect_shown(["! gaps.json", whole_night])
}

test "a link that stays inside the folder is followed" {
  var meter = after_the_morning()
  io.save("desk/mine.json", "\{}")
  file_details.make_symlink("mine.json", "desk/gaps.json")
  meter.press("b")
  meter.expect_shown(["Saved"])
  expect io.read_text("desk/mine.json").contains("break")
}

// Where a link in the folder may point. desk/up is a link to the folder above.
table Target         | link: Path                 | is_inside: Bool {
  beside             | "mine.json"                | true
  below              | "kept/mine.json"           | true
  out_and_back       | "../desk/mine.json"        | true
  by_full_path       | "/here/desk/mine.json"     | true
  above              | "../settings.json"         | false
  above_by_full_path | "/here/settings.json"      | false
  down_and_out       | "kept/../../settings.json" | false
  in_linked_folder   | "up/settings.json"         | false
  in_similar_folder  | "../desk2/settings.json"   | false
}

fn files_outside() -> Map<Text, List<u8>> {
  var files = copy Fs.files
  files.retain((name, _) => not name.starts_with("desk/"))
  files
}

const one_break =
  `{"gaps":[{"from":"2027-01-04T09:00:00Z","until":"2027-01-04T10:40:00Z","answer":"break"}]}`

test "by whatever links, answers are read and saved just if gaps.json is in the folder" {
  (target, is_direct, exists) = (each(Target.all), each(true, false), each(false, true))
  folder: Path = if each(false, true) { "shortcut" } else { "desk" }
  io.make_folders("desk/kept")
  io.make_folders("desk2")
  file_details.make_symlink("..", "desk/up")
  file_details.make_symlink("desk", "shortcut")
  file_details.make_symlink(target.link, "desk/hop")
  file_details.make_symlink(if is_direct { target.link } else { "hop" }, "desk/gaps.json")
  if exists { io.save("desk/gaps.json", one_break) }
  before = files_outside()

  var desk = Desk.new()
  _ = desk.refresh(folder)
  if target.is_inside {
    expect desk.problems().is_empty() and desk.answers.gaps.is_empty() != exists
    given = desk.save_answer(folder, monday - 1h, monday, :mid_silence, :whole(:other_client))
    expect saved_gaps().any(gap => gap.answer is :other_client)
    desk.take_back_answer(folder, given)
    expect not saved_gaps().any(gap => gap.answer is :other_client)
  } else {
    expect desk.problems() == ["gaps.json: it leads out of the folder"]
    expect desk.answers.gaps.is_empty()
    expect desk.save_answer(
      folder,
      monday,
      monday + 1h,
      :mid_silence,
      :half_hour("a"),
    ) fails Unusable { .. }
    given: List<Assignment> = [Assignment { from: monday, until: monday + 1h, answer: :rest }]
    expect desk.take_back_answer(folder, Replacement { given, replaced: [] }) fails Unusable { .. }
  }

  expect files_outside() == before
}
