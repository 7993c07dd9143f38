// Reading and saving the files, as they change or fail. links.tests has the rules for links.
import file_details
import sim
import system { FakeDisk, FakeLog }
import tasks
import ./answers { Answer }
import ./driver { saved_gaps }
import ./samples { monday }

fn disk_with_a_log() -> FakeDisk {
  var disk = FakeDisk.new()
  disk.files["desk/confirmed.log"] = copy "2027-01-04T09:00:00Z lease 1\n".bytes
  disk
}

with Fs, Disk, FileInfo, FileControl = disk_with_a_log(), Log = FakeLog.new()

fn saved_answers() -> List<Answer> { saved_gaps().map(gap => gap.answer) }

test "no crash, failing disk or power cut loses an answer that was saved" {
  var first = Desk.new()
  _ = first.save_answer("desk", monday, monday + 1h, :mid_silence, :whole(:rest))
  simulate(() => sim.with_crashes(() => {
    var desk = Desk.new()
    _ = desk.save_answer(
      "desk",
      monday + 2h,
      monday + 3h,
      :mid_silence,
      :whole(:other_client),
    ) catch _ {
      return
    }

    Log.line("saved")
  }))

  Disk.restart(Sim.below(9))
  found = saved_answers()
  expect found == [:rest, :other_client] or (found == [:rest] and not Log.lines.has("saved"))
}

test "through any crash, research and its break are saved together, and taken back together" {
  var first = Desk.new()
  earlier = first.save_answer("desk", monday, monday + 1h, :mid_silence, :half_hour("a"))
  is_undo = each(false, true)
  simulate(() => sim.with_crashes(() => {
    var desk = Desk.new()
    if is_undo {
      desk.take_back_answer("desk", earlier) catch _ { return }
    } else {
      _ = desk.save_answer(
        "desk",
        monday + 2h,
        monday + 3h,
        :mid_silence,
        :half_hour("b"),
      ) catch _ {
        return
      }
    }

    Log.line("saved")
  }))

  Disk.restart(Sim.below(9))
  before: List<Answer> = [:research("a"), :rest]
  after: List<Answer> = if is_undo { [] } else { before + [:research("b"), :rest] }
  found = saved_answers()
  expect found == after or (found == before and not Log.lines.has("saved"))
}

test "a log that can't be read is reported, and its earlier lines stay in use" {
  var desk = Desk.new()
  expect desk.refresh("desk") and not desk.refresh("desk")

  io.remove("desk/confirmed.log")
  io.make_folders("desk/confirmed.log")
  expect not desk.refresh("desk") and desk.log.confirmations.size == 1
  expect desk.problems().size == 1 and desk.problems()[0].starts_with("desk/confirmed.log: ")
}

test "a job that can't be read is tried again, though nothing in the folder has changed" {
  io.make_folders("desk/jobs")
  io.save("desk/jobs/lease.json", `{"rate": 0.1}`)
  io.save("desk/jobs/lease.csv", "sentence,words,match\n1,10,0\n")
  var desk = Desk.new()
  Fs.denied = ["desk/jobs/lease.csv"]
  _ = desk.refresh("desk")
  expect desk.shelf.jobs.is_empty() and desk.problems().size == 1

  Fs.denied = []
  expect desk.refresh("desk") and desk.shelf.jobs.size == 1 and desk.problems().is_empty()
}

test "a job that still can't be read doesn't have everything worked out again" {
  io.make_folders("desk/jobs")
  io.save("desk/jobs/lease.json", `{"rate": 0.1}`)
  io.save("desk/jobs/lease.csv", "sentence,words,match\n1,10,0\n")
  file_details.chmod("desk/jobs/lease.csv", 0)
  var desk = Desk.new()
  expect desk.refresh("desk")
  expect not desk.refresh("desk") and desk.problems().size == 1

  file_details.chmod("desk/jobs/lease.csv", 0x180)
  expect desk.refresh("desk") and desk.shelf.jobs.size == 1 and desk.problems().is_empty()
}

test "answers stay in use while gaps.json can't be read, and go when it's removed" {
  var desk = Desk.new()
  _ = desk.save_answer("desk", monday, monday + 1h, :mid_silence, :whole(:rest))
  _ = desk.refresh("desk")

  Fs.denied = ["desk/gaps.json"]
  expect not desk.refresh("desk") and desk.answers.gaps.size == 1 and desk.problems().size == 1

  Fs.denied = []
  io.remove("desk/gaps.json")
  expect desk.refresh("desk") and desk.answers.gaps.is_empty()
}

test "whichever call of a refresh fails, the next one catches up" {
  io.make_folders("desk/jobs")
  io.save("desk/jobs/lease.json", `{"rate": 0.1}`)
  io.save("desk/jobs/lease.csv", "sentence,words,match\n1,10,0\n")
  var desk = Desk.new()
  _ = desk.save_answer("desk", monday, monday + 1h, :mid_silence, :whole(:rest))

  Fs.failing_calls = [each(0..40)]
  _ = desk.refresh("desk")
  Fs.failing_calls = []
  _ = desk.refresh("desk")
  expect desk.problems().is_empty()
  expect (desk.shelf.jobs.size, desk.log.confirmations.size, desk.answers.gaps.size) == (1, 1, 1)
}

test "a named pipe in place of any file is reported, and isn't waited for" {
  io.make_folders("desk/jobs")
  io.save("desk/jobs/lease.json", `{"rate": 0.1}`)
  io.save("desk/jobs/lease.csv", "sentence,words,match\n1,10,0\n")
  name = each("confirmed.log", "gaps.json", "jobs/lease.json", "jobs/lease.csv")
  folder: Path = "desk"
  path = folder.inside(name) else panic("it's a name")
  io.remove(path)
  file_details.make_pipe(path, 0x180)

  var desk = Desk.new()
  _ = desk.refresh("desk")
  expect desk.problems()
    == ["desk/{name}: it's a pipe, a socket or a device that can't be used here"]
}

test "nor is an answer saved to a named pipe" {
  file_details.make_pipe("desk/gaps.json", 0x180)
  var desk = Desk.new()
  expect desk.save_answer("desk", monday, monday + 1h, :mid_silence, :whole(:rest)) fails Unusable {
    ..,
  }

  expect io.stat("desk/gaps.json")?.kind == :pipe
}

// Any of the files may be a link, with `link` as its text, which leads to `target`.
table File  | place: Path            | link: Path | target: Path {
  log       | "desk/confirmed.log"   | "kept/1"   | "desk/kept/1"
  answers   | "desk/gaps.json"       | "kept/2"   | "desk/kept/2"
  terms     | "desk/jobs/lease.json" | "kept/3"   | "desk/jobs/kept/3"
  sentences | "desk/jobs/lease.csv"  | "kept/4"   | "desk/jobs/kept/4"
}

fn File.path(self, is_target: Bool) -> Path {
  if is_target { @target } else { @place }
}

// Every version of a file has the same size.
fn File.contents(self, version: u8) -> Text {
  number = 100 + Int(version)
  match self {
    :log => "{monday} lease {number}\n"
    :answers => {
      var answers = Answers.new()
      _ = answers.give(monday, monday + 1m * number, :mid_silence, :whole(:rest))
      json.encode(answers)
    }
    :terms => "\{\"rate\": {number}}"
    :sentences => "sentence,words,match\n1,{number},0\n"
  }
}

type Change =
  | write(File, is_target: Bool, version: u8)
  | remove(File, is_target: Bool)
  | link(File)
  | put_folder(File)

fn Change.make(self) {
  match self {
    :write(file, is_target, version) => {
      if io.stat(file.path(is_target))?.kind == :folder { io.remove(file.place) }

      // This writes in place. A save would touch the folder too, and give the change away.
      io.open_to_write(file.path(is_target)).write_at(0, file.contents(version))
    }
    :remove(file, is_target) => io.remove(file.path(is_target))
    :link(file) => {
      io.remove(file.place)
      file_details.make_symlink(file.link, file.place)
    }
    :put_folder(file) => {
      io.remove(file.place)
      io.make_folders(file.place)
    }
  }
}

test "however the files change, a desk that was open has what a new one reads" (
  changes: List<Change>,
) {
  run_as_written()  // Other tests here cover a failing disk.
  io.make_folders("desk/kept")
  io.make_folders("desk/jobs/kept")
  for file in File.all {
    for is_target in [false, true] { Change.write(file, is_target, 0).make() }
  }

  var desk = Desk.new()
  for change in changes {
    _ = tasks.sleep(1s)
    change.make()
    _ = desk.refresh("desk")
    expect not desk.refresh("desk")  // Nothing has changed since, so there's nothing to work out.

    var opened = Desk.new()
    _ = opened.refresh("desk")
    expect desk.problems() == opened.problems()
    expect desk.shelf.jobs == opened.shelf.jobs

    // While the log or the answers can't be read, their earlier contents stay in use.
    if io.stat(File.log.place)?.kind != :folder { expect desk.log == opened.log }
    if io.stat(File.answers.place)?.kind != :folder { expect desk.answers == opened.answers }
  }
}

test "a saved answer is read back, even if gaps.json looks just as it did" {
  var desk = Desk.new()
  _ = desk.save_answer("desk", monday, monday + 1h, :mid_silence, :whole(:research("a")))
  _ = desk.refresh("desk")
  before = io.stat("desk/gaps.json") else panic("it was saved")

  // The new contents get the old inode and time, as they can after two quick saves.
  file_details.make_hard_link("desk/gaps.json", "desk/old")
  _ = desk.save_answer("desk", monday, monday + 1h, :mid_silence, :whole(:research("b")))
  io.open_to_write("desk/old").write_at(0, io.read("desk/gaps.json"))
  file_details.set_times("desk/old", before.modified, before.modified)
  io.rename("desk/old", "desk/gaps.json")
  expect io.stat("desk/gaps.json") == before

  expect desk.refresh("desk") and desk.answers.gaps[0].answer == :research("b")
}
