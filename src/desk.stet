// The translator's folder, and what was last read from it.
import io
import system { Stat }
import ./job { Invalid, Job }
import ./work_log { WorkLog }

// `problems` has a line for each job that had to be left out.
pub data Shelf { jobs: List<Job> = [], problems: List<Text> = [] }

// The large values are Frozen because the screen copies its state at every event.
pub type Desk {
  pub readonly shelf: Frozen<Shelf> = Frozen.of(Shelf {}),
  pub readonly log: Frozen<WorkLog> = Frozen.of(WorkLog {}),
  // How the files looked just before they were read, or none if they have to be read again.
  jobs_seen: List<io.Entry>? = none,
  log_seen: Stat? = none,
  // What the last refresh couldn't read. The earlier contents stay in use meanwhile.
  failures: List<Text> = [],
}

pub fn Desk.new() -> Desk { Desk {} }

// Reads whatever has changed, and returns whether anything had.
pub fn Desk.refresh(edit self, folder: Path) -> Bool {
  @failures.clear()
  has_new_jobs = @refresh_jobs("{folder}/jobs") catch e { @note_failure(e) }
  has_new_log = @refresh_log("{folder}/confirmed.log") catch e { @note_failure(e) }
  has_new_jobs or has_new_log
}

pub fn Desk.problems(self) -> List<Text> { @failures + @shelf.problems + @log.problems }

// Returns false, since nothing new was read.
fn Desk.note_failure(edit self, failure: io.Error) -> Bool {
  @failures.push("{failure.unquoted()}")
  false
}

fn Desk.refresh_jobs(edit self, folder: Path) -> Bool {
  listing = io.list(folder) catch io.Error { reason: :missing, .. } { [] }
  if @jobs_seen == listing { return false }

  @jobs_seen = listing
  var shelf = Shelf {}
  for entry in listing {
    name = entry.name.strip_suffix(".json") else continue
    if name.starts_with(".") { continue }  // Editors and file managers leave these.
    job = read_job(folder, name) catch e {
      match e {
        Invalid(invalid) => shelf.problems.push(invalid.message)
        io.Error(error) => {
          shelf.problems.push("{error.unquoted()}")

          // Other failures can pass with no change to the listing.
          if error.reason is not :missing | :not_utf8 { @jobs_seen = none }
        }
      }

      continue
    }

    shelf.jobs.push(job)
  }

  @shelf = Frozen.of(shelf)
  true
}

fn read_job(folder: Path, name: Str) -> Job {
  Job.parse(name, io.read("{folder}/{name}.json"), io.read_text("{folder}/{name}.csv"))
}

fn Desk.refresh_log(edit self, path: Path) -> Bool {
  stat = io.stat(path)
  if stat == @log_seen { return false }

  @log = Frozen.of(if stat is none { WorkLog {} } else { WorkLog.parse(io.read(path)) })
  @log_seen = stat
  true
}
