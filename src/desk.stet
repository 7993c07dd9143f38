// The translator's folder, and what was last read from it. This is the only module that uses files.
import io
import ./job { Invalid, Job }

// What was made of a file or a folder. `problems` has a line for each part that had to be left out.
pub data Loaded<T> { items: List<T> = [], problems: List<Text> = [] }

pub type Desk {
  pub readonly jobs: Frozen<Loaded<Job>> = Frozen.of(Loaded<Job> {}),
  // How the files looked just before they were read, or none if they have to be read again.
  jobs_seen: List<io.Entry>? = none,
}

pub fn Desk.new() -> Desk { Desk {} }

// Reads whatever has changed, and returns whether anything had.
pub fn Desk.refresh(edit self, folder: Path) -> Bool { @refresh_jobs("{folder}/jobs") }

pub fn Desk.problems(self) -> List<Text> { @jobs.problems }

fn Desk.refresh_jobs(edit self, folder: Path) -> Bool {
  listing = io.list(folder) catch e {
    if e.reason is not :missing {
      @jobs.edit_value((edit jobs) => jobs.problems = ["{e.unquoted()}"])
      @jobs_seen = none
      return false
    }

    []
  }

  if @jobs_seen == listing { return false }

  @jobs_seen = listing
  var jobs = Loaded<Job> {}
  for entry in listing {
    name = entry.name.strip_suffix(".json") else continue
    if name.starts_with(".") { continue }  // Editors and file managers leave these.
    jobs.items.push(read_job(folder, name) catch e {
      match e {
        Invalid(invalid) => jobs.problems.push(invalid.message)
        io.Error(error) => {
          jobs.problems.push("{error.unquoted()}")

          // Other failures can pass with no change to the listing.
          if error.reason is not :missing | :not_utf8 { @jobs_seen = none }
        }
      }

      continue
    })
  }

  @jobs = Frozen.of(jobs)
  true
}

fn read_job(folder: Path, name: Str) -> Job {
  Job.parse(name, io.read("{folder}/{name}.json"), io.read_text("{folder}/{name}.csv"))
}
