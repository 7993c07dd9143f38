// The translator's folder, and what was last read from it.
import file_details
import io
import json
import system { Stat }
import ./answers { Answers, GapStart, Replacement, Reply, are_apart }
import ./job { Invalid, Job }
import ./work_log { WorkLog }

// `problems` has a line for each job that had to be left out.
pub data Shelf { jobs: List<Job> = [], problems: List<Text> = [] }

// The large values are Frozen because the screen copies its state at every event.
pub type Desk {
  pub readonly shelf: Frozen<Shelf> = Frozen.of(Shelf {}),
  pub readonly log: Frozen<WorkLog> = Frozen.of(WorkLog.new()),
  pub readonly answers: Frozen<Answers> = Frozen.of(Answers.new()),
  // How the files looked just before they were read, or none if they have to be read again.
  jobs_seen: List<io.Entry>? = none,
  log_seen: Stat? = none,
  answers_seen: Stat? = none,
  // The jobs whose failure could pass with no change to how their files look.
  jobs_to_retry: Map<Text, io.Error> = Map(),
  // What the last refresh couldn't read. The earlier contents stay in use meanwhile.
  failures: List<Text> = [],
}
  claim are_apart(@answers.gaps)

pub fn Desk.new() -> Desk { Desk {} }

// Reads whatever has changed, and returns whether anything had.
pub fn Desk.refresh(edit self, folder: Path) -> Bool {
  @failures.clear()
  has_new_jobs = @refresh_jobs("{folder}/jobs") catch e { @note_failure("{e.unquoted()}") }
  has_new_log = @refresh_log("{folder}/confirmed.log") catch e { @note_failure("{e.unquoted()}") }
  has_new_answers = @refresh_answers(answers_path(folder)) catch e {
    match e {
      io.Error(error) => @note_failure("{error.unquoted()}")
      Unusable(unusable) => @note_failure(unusable.message)
    }
  }

  has_new_jobs or has_new_log or has_new_answers
}

pub fn Desk.problems(self) -> List<Text> { @failures + @shelf.problems + @log.problems }

// Returns false, since nothing new was read.
fn Desk.note_failure(edit self, take message: Text) -> Bool {
  @failures.push(message)
  false
}

fn Desk.refresh_jobs(edit self, folder: Path) -> Bool {
  listing = list_through_links(folder)
  if @jobs_seen == listing
      and @jobs_to_retry.all((name, error) => fails_again(folder, name, error)) {
    return false
  }

  @jobs_seen = listing
  @jobs_to_retry.clear()
  var shelf = Shelf {}
  for entry in listing {
    name = entry.name.strip_suffix(".json") else continue
    if name.starts_with(".") { continue }  // Editors and file managers leave these.
    job = read_job(folder, name) catch e {
      match e {
        Invalid(invalid) => shelf.problems.push(invalid.message)
        io.Error(error) => {
          shelf.problems.push("{error.unquoted()}")
          if error.reason is not :missing | :not_utf8 { @jobs_to_retry[name] = error }
        }
      }

      continue
    }

    shelf.jobs.push(job)
  }

  @shelf = Frozen.of(shelf)
  true
}

// A link's own Stat stays the same when the file that it leads to is changed.
fn list_through_links(folder: Path) -> List<io.Entry> {
  var listing = io.list(folder) catch io.Error { reason: :missing, .. } { [] }
  for edit entry in listing {
    if entry.stat.kind is not :link { continue }

    // If a job needs a link that can't be followed, reading the job reports that.
    target = io.stat("{folder}/{entry.name}") catch _ { none }
    if target is some(stat) { entry.stat = stat }
  }

  listing
}

fn read_job(folder: Path, name: Str) -> Job {
  Job.parse(name, io.read("{folder}/{name}.json"), io.read_text("{folder}/{name}.csv"))
}

fn fails_again(folder: Path, name: Str, earlier: io.Error) -> Bool {
  _ = read_job(folder, name) catch e { return e is io.Error(error) and error == earlier }
  false
}

// Unlike `io.read`, this refuses a named pipe, which would freeze the screen.
fn read_file(path: Path) -> List<u8> { file_details.open_regular_file(path).read_all() }

fn Desk.refresh_log(edit self, path: Path) -> Bool {
  stat = io.stat(path)
  if stat == @log_seen { return false }

  @log = Frozen.of(if stat is none { WorkLog.new() } else { WorkLog.parse(read_file(path)) })
  @log_seen = stat
  true
}

// Why gaps.json can't be read or saved.
pub data Unusable { message: Text }

// The limits in package.stet stop any other link from leaving the folder, but they trust one at a
// name that they list. It's resolved first, since `is_within` doesn't follow a link to nothing.
fn answers_path(folder: Path) -> Path {
  claim never uses files except [files.read]

  path: Path = "{folder}/gaps.json"
  is_link = io.stat_no_follow(path)?.kind == :link
  if is_link and not io.is_within(file_details.resolve_link(path), folder) {
    fail Unusable { message: "gaps.json: it leads out of the folder" }
  }

  path
}

fn parse_answers(saved: [u8]) -> Answers {
  claim if succeeds { are_apart(result.gaps) }

  answers = json.decode_saved<Answers>(saved) catch e {
    fail Unusable { message: "gaps.json: {e}" }
  }

  if answers.overlap() is some(at) {
    fail Unusable { message: "gaps.json: two answers overlap at {at}" }
  }

  answers
}

fn Desk.refresh_answers(edit self, path: Path) -> Bool {
  stat = io.stat(path)
  if stat == @answers_seen { return false }

  @answers = Frozen.of(if stat is none { Answers.new() } else { parse_answers(read_file(path)) })
  @answers_seen = stat
  true
}

// What it replaces comes from the file, since the screen may not have shown all of that.
pub fn Desk.save_answer(
  edit self,
  folder: Path,
  from: Moment,
  until: Moment,
  start: GapStart,
  reply: Reply,
) -> Replacement {
  claim never uses files except [answers_path, io.update]

  @update_answers(folder, (edit answers) => answers.give(from, until, start, reply))
}

pub fn Desk.take_back_answer(edit self, folder: Path, replacement: Replacement) {
  claim never uses files except [answers_path, io.update]

  @update_answers(folder, (edit answers) => answers.take_back(replacement))
}

// Changes what the file holds now, since another meter may be using it too, and returns the result
// of `change`. A file that can't be read is left as it is. The next refresh picks up the change.
fn Desk.update_answers<T: Owned>(
  edit self,
  folder: Path,
  change: readonly fn(edit Answers) -> T,
) -> T {
  var outcome: T? = none
  io.update(answers_path(folder), wait: 2s, saved => {
    var answers = if saved is some(contents) { parse_answers(contents) } else { Answers.new() }
    outcome = some(change(edit answers))
    json.encode(answers).into_bytes()
  }) catch io.Error(error) {
    fail Unusable { message: "{error.unquoted()}" }
  }

  // Two quick saves can leave files with the same size, time and inode.
  @answers_seen = none
  outcome else panic("an update that succeeds has made its change")
}
