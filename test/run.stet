// Types into the built program, PROGRAM, on a terminal of its own, and checks what it draws.
import exec
import file_details
import io
import net
import settings
import tasks
import extra/tui

type Meter { terminal: net.ConnId, screen: tui.Pane = tui.Pane.new(80, 24, 0) }

// Plays the program's output on `screen`, which is a terminal emulator, until that shows `text`.
fn Meter.wait_for(edit self, text: Str) {
  start = Clock.monotonic()
  while not @screen.frame(0).text().contains(text) {
    output = tasks.limit_waits(60s, () => @terminal.next()) catch _ { none }
    if output is none or Clock.monotonic() - start > 60s {
      panic("it didn't show {text}, but {@screen.frame(0).text()}")
    }

    _ = @screen.push(output else [])
  }

  Console.print("{text} after {Clock.monotonic() - start}")
}

// Runs the program on the folder "desk", and quits it once `session` is over.
fn with_meter<E>(session: fn(edit Meter) fails E) {
  program = settings.program("PROGRAM") else panic("PROGRAM isn't set")
  options = exec.Start {
    input: :terminal,
    output: :terminal,
    rows: 24,
    columns: 80,
    input_permit: exec.any_input(),
  }

  :started(child) = exec.start("{program} desk", options) else panic("it didn't start")
  terminal = Exec.stream(child, :input) else panic("it has no terminal")
  var meter = Meter { terminal }
  session(edit meter)
  meter.terminal.add("q".bytes)

  // Read to the end, since it can't end while the terminal's buffer is full.
  while tasks.limit_waits(60s, () => meter.terminal.next()) is not none {}
  if not exec.wait_for_end(child) is :exited(0) { panic("it didn't end cleanly") }
}

fn first_day() {
  io.make_folders("desk/jobs")
  io.save("desk/jobs/lease.json", `{"rate": 0.1, "currency": "EUR"}`)
  io.save("desk/jobs/lease.csv", "sentence,words,match\n1,10,0\n2,20,0\n")
  with_meter((edit meter) => {
    meter.wait_for("0%")
    io.append_lines("desk/confirmed.log", "{Clock.now() - 56m} lease 2\n")
    meter.wait_for("r research for lease")
    meter.terminal.add("r".bytes)
    meter.wait_for("1h 00m")
  })
}

// Ten busy years: 1,000 jobs of 600 sentences, and a log of 600,000 lines.
fn ten_years() {
  rows = List.filled_by(600, id => "{id},10,0\n").join("")
  var log = "", at = Clock.now() - 24h * 3650
  io.make_folders("desk/jobs")
  for job in 0..1000 {
    io.save("desk/jobs/job-{job}.json", `{"rate": 0.1}`, durable: false)
    io.save("desk/jobs/job-{job}.csv", "sentence,words,match\n{rows}", durable: false)
    for id in 0..600 {
      at += if id % 100 == 0 { 12h } else { 1m }
      log.add("{at} job-{job} {id}\n")
    }
  }

  io.save("desk/confirmed.log", log, durable: false)
  with_meter((edit meter) => {
    meter.wait_for("Silent for")
    io.append_lines("desk/confirmed.log", "{Clock.now()} job-7 1\n")
    meter.wait_for("on job-7")
    meter.terminal.add("h".bytes)
    meter.wait_for("Saved: 30m research for job-999")
    meter.terminal.add("u".bytes)
    meter.wait_for("Taken back: 30m research for job-999")
    meter.terminal.add("b".bytes)
    meter.wait_for("Saved")
    meter.terminal.add("s".bytes)
    meter.wait_for("job-999 1h 40m")
    meter.terminal.add("\x1b[Bhh".bytes)
    meter.wait_for("1h 00m research for job-999")
  })
}

// One job of 200,000 sentences, in 600,000 lines. Its pass reads half of them one by one, each
// after two corrections that are out of reach, and then the rest in one batch.
fn long_pass() {
  count = 200_000
  io.make_folders("desk/jobs")
  io.save("desk/jobs/book.json", `{"rate": 0.1, "revise": true}`, durable: false)
  rows = List.filled_by(count, id => "{id},10,0\n").join("")
  io.save("desk/jobs/book.csv", "sentence,words,match\n{rows}", durable: false)

  var at = Clock.now() - 24h * 365
  var log = List.filled_by(count, id => "{at} book {id}\n").join("")
  for next in 0..count / 2 {
    for id in [count - 1, count - 2, next] {
      at += 10s
      log.add("{at} book {id}\n")
    }
  }

  io.save("desk/confirmed.log", log, durable: false)
  with_meter((edit meter) => {
    meter.wait_for("rev 50%")
    now = Clock.now()
    io.append_lines("desk/confirmed.log", List.filled_by(count, id => "{now} book {id}\n").join(""))
    meter.wait_for("100%")
  })
}

// A list of 200,000 rows with tabs, which then gains a speech of two more.
fn long_list() {
  io.make_folders("desk/jobs")
  io.save("desk/jobs/book.json", `{"rate": 0.1}`, durable: false)
  rows = List.filled_by(200_000, id => "{id}\t10\t0\t\"Sit down.\"\n").join("")
  io.save("desk/jobs/book.csv", "sentence\twords\tmatch\tsource\n{rows}", durable: false)
  with_meter((edit meter) => {
    meter.wait_for("pays 200,000.00")
    io.append_lines("desk/jobs/book.csv", "a\t10\t0\t\"Come in.\nb\t10\t0\tHave tea.\"\n")
    meter.wait_for("book.csv: line 200002")
  })
}

// The other tests of links run without the limits in package.stet.
fn linked_answers() {
  io.make_folders("desk")
  io.save("desk/confirmed.log", "{Clock.now() - 1h} lease 1\n")
  file_details.make_symlink("../settings.json", "desk/gaps.json")
  with_meter((edit meter) => {
    meter.wait_for("gaps.json: it leads out of the folder")
    meter.terminal.add("b".bytes)
    meter.wait_for("Not saved")
  })

  io.remove("desk/gaps.json")
  file_details.make_symlink("mine.json", "desk/gaps.json")
  with_meter((edit meter) => {
    meter.wait_for("b break")
    meter.terminal.add("b".bytes)
    meter.wait_for("Saved")
  })

  if io.exists("settings.json") or not io.exists("desk/mine.json") {
    panic("it saved the wrong file")
  }
}

fn main() {
  first_day()
  io.remove_tree("desk")
  ten_years()
  io.remove_tree("desk")
  long_pass()
  io.remove_tree("desk")
  long_list()
  io.remove_tree("desk")
  linked_answers()
}
