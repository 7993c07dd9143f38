// The log that the translation tool writes, with a line for each sentence that's confirmed:
//
//     2027-01-07T09:14:03Z lease 17
//
// The job's name is whatever lies between the time and the sentence's id, so it may have spaces.
import time

pub data Confirmation { at: Moment, job: Text, sentence: Text }

pub spec fn is_in_order(lines: [Confirmation]) -> Bool {
  every i in 0..lines.size {
    every j in i + 1..lines.size { lines[i].at <= lines[j].at }
  }
}

// `problems` describe the lines that were left out.
pub type WorkLog {
  pub readonly confirmations: List<Confirmation> = [],
  pub readonly problems: List<Text> = [],
}
  claim is_in_order(@confirmations)

pub fn WorkLog.new() -> WorkLog { WorkLog {} }

// A file in the wrong format would otherwise give a problem for every line.
const most_bad_lines_listed = 20

const blank = ascii_set(" \t")

pub fn WorkLog.parse(contents: [u8]) -> WorkLog {
  var confirmations = List<Confirmation>(), problems = List<Text>()
  var rest = contents.strip_prefix("\u{feff}") else contents
  var number = 0, bad_lines = 0
  while not rest.is_empty() {
    number += 1
    (line, after) = rest.cut('\n')

    // The tool may be partway through this line, and "lease 1" could be the start of "lease 17".
    rest = after else {
      problems.push("line {number} of the log will count once it ends in a line break")
      break
    }

    if line.trim().is_empty() { continue }
    if parse_line(line) is some(confirmation) {
      confirmations.push(confirmation)
    } else {
      bad_lines += 1
      if bad_lines <= most_bad_lines_listed {
        problems.push("line {number} of the log isn't like 2027-01-07T09:14:03Z JOB SENTENCE")
      }
    }
  }

  if bad_lines > most_bad_lines_listed {
    problems.push("in all, {bad_lines.with_commas()} lines of the log can't be read")
  }

  // Lines can arrive late, as when they're copied from another computer.
  confirmations.sort_by(confirmation => confirmation.at)
  WorkLog { confirmations, problems }
}

fn parse_line(line: [u8]) -> Confirmation? {
  text = (try line.utf8()).trim()
  time_end = try text.find_in(blank)
  job_end = try text.bytes.find_last_where(byte => blank.has(byte))
  job = text[time_end..job_end].trim()
  if job.is_empty() { return none }

  // An earlier time can only be a tool's placeholder for a missing one.
  at = try time.parse(text[..time_end])
  if at < Moment.epoch() { return none }

  Confirmation { at, job, sentence: text[job_end + 1..] }
}
