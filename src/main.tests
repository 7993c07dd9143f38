// These tests run the real main on a simulated machine, where waiting takes no time. They cover
// starting and stopping, following the files by the timer, and saving through faults. The helpers
// here act on that machine. Any other test of the screen uses driver.tests.
import time
import extra/tui
import server/scenarios {
  HostProcess, becomes_true, checkpoint, move_clock, power_loss, read_file, remove_file,
  run_command, set_disk_fault, start_command, wait, write_file,
}
import ./driver { squeeze_spaces }
import ./samples { short_list }

fn at_desk(scene: fn()) {
  scenarios.run(main, autostart: false, () => {
    write_file("desk/jobs/lease.json", `{"rate": 0.1, "currency": "EUR"}`)
    write_file("desk/jobs/lease.csv", short_list)
    scene()
  })
}

fn start_main() -> HostProcess { start_command("desk", has_terminal: true) }

fn clock() -> Moment { Moment.from_ms(checkpoint().at) }

fn add_to_log(text: Str) {
  write_file("desk/confirmed.log", ((read_file("desk/confirmed.log") else "").bytes) + text)
}

// `what` is a job and a sentence.
fn add_line(what: Str, ago: Duration = 0s) { add_to_log("{time.format(clock() - ago)} {what}\n") }

// Returns what the terminal shows, with each run of spaces as one.
fn screen(meter: HostProcess) -> Text {
  var pane = tui.Pane.new(80, 24, 0)
  _ = pane.push(meter.terminal_output().bytes)
  squeeze_spaces(pane.frame(0).text())
}

fn expect_shown(meter: HostProcess, text: Str) {
  _ = becomes_true(3s, () => screen(meter).contains(text))
  expect screen(meter).contains(text)
}

test "q quits, and Ctrl-C isn't a success" with scenarios {
  at_desk(
    () => for (key, exit_code) in [("q", 0), ("\x03", 130)] {
      meter = start_main()
      expect_shown(meter, "lease")
      meter.type_text(key)
      expect meter.wait_for_exit(1s) == exit_code
    }
  )
}

test "it says why it can't start" with scenarios {
  at_desk(() => {
    missing = run_command("elsewhere")
    expect missing.exit_code == 2 and missing.stderr.contains("no such file or folder")
    piped = run_command("desk")
    expect piped.exit_code == 1 and piped.stderr.contains("can't use the terminal")
  })
}

test "jobs come and go while it runs, and a broken one doesn't hide the others" with scenarios {
  at_desk(() => {
    meter = start_main()
    expect_shown(meter, "0.00 EUR")

    write_file("desk/jobs/menu.json", `{"rate": 0.2, "currency": "GBP"}`)
    expect_shown(meter, "menu.csv: no such file")
    expect_shown(meter, "0.00 EUR")
    write_file("desk/jobs/menu.csv", short_list)
    expect_shown(meter, "0.00 GBP")
    expect not screen(meter).contains("no such file")

    write_file("desk/jobs/._lease.json", "not a job")
    write_file("desk/jobs/menu.json", `{"rate": -1}`)
    expect_shown(meter, `! menu.json: "rate"`)
    expect_shown(meter, "0.00 EUR")

    for name in ["lease", "menu"] { remove_file("desk/jobs/{name}.json") }
    expect_shown(meter, "No jobs yet")
  })
}

test "a job whose list hides rows in quotation marks is left out, and reported" with scenarios {
  at_desk(() => {
    rows = "1\t10\t0\t\"Come in.\n2\t10\t0\tSit down.\n3\t10\t0\tHave tea.\"\n"
    write_file("desk/jobs/lease.csv", "sentence\twords\tmatch\tsource\n{rows}")
    meter = start_main()
    expect_shown(meter, "! lease.csv: line 2: ")
    expect_shown(meter, "No jobs yet")
  })
}

test "it follows the log as that grows, is cut short or goes" with scenarios {
  at_desk(() => {
    meter = start_main()
    add_line("lease 1")
    expect_shown(meter, "1.00 EUR")

    add_to_log("{time.format(clock())} lease 4")
    expect_shown(meter, "line 2 of the log will count once")
    add_to_log("\n")
    expect_shown(meter, "3.00 EUR")

    write_file("desk/confirmed.log", "{time.format(clock())} lease 4\n")
    expect_shown(meter, "2.00 EUR")
    remove_file("desk/confirmed.log")
    expect_shown(meter, "0.00 EUR")
  })
}

test "a line from a clock that's fast counts when its time comes" with scenarios {
  at_desk(() => {
    add_line("lease 1", ago: -20s)
    meter = start_main()
    expect_shown(meter, "ahead of the clock")
    wait(20s)
    expect_shown(meter, "1.00 EUR")
  })
}

test "when the clock is set back, a line that's now ahead of it waits again" with scenarios {
  at_desk(() => {
    add_line("lease 1", ago: 5m)
    add_line("lease 2")
    meter = start_main()
    expect_shown(meter, "7m 2.00 EUR")
    move_clock(-2m)
    expect_shown(meter, "2m 1.00 EUR")
    expect_shown(meter, "ahead of the clock")
    wait(2m)
    expect_shown(meter, "7m 2.00 EUR")
  })
}

test "--pause says how long a wait still counts as work" with scenarios {
  at_desk(() => {
    add_line("lease 1", ago: 20m)
    add_line("lease 2", ago: 2m)
    expect_shown(start_main(), "4m 2.00 EUR 30.00 EUR")
    expect_shown(start_command("desk --pause 20m", has_terminal: true), "20m 2.00 EUR 6.00 EUR")
    expect run_command("desk --pause 0s").stderr.contains("from 1s to 12h")
  })
}

test "the clock starts and stops by itself, and s lists the sessions" with scenarios {
  at_desk(() => {
    meter = start_main()
    expect_shown(meter, "Waiting for a confirmed sentence")
    add_line("lease 1")
    wait(3m)
    add_line("lease 2")
    expect_shown(meter, "● 0:05:0")
    expect_shown(meter, "in this session, on lease")

    wait(20m)
    expect_shown(meter, "Silent for 20m")
    meter.type_text("s")
    expect_shown(meter, "5m lease 5m")
    expect_shown(meter, "20m unassigned")
  })
}

// The lease has had 4 minutes of work, with a gap of 56 minutes in the middle.
fn with_a_gap(scene: fn()) {
  at_desk(() => {
    add_line("lease 1", ago: 58m)
    add_line("lease 2")
    scene()
  })
}

fn press(meter: HostProcess, keys: Str, expected: Str) {
  meter.type_text(keys)
  expect_shown(meter, expected)
}

test "a key assigns a gap, u takes that back, and an answer survives a power cut" with scenarios {
  with_a_gap(() => {
    meter = start_main()
    expect_shown(meter, "(56m)?")
    press(meter, "r", "1h 00m 2.00 EUR 2.00 EUR")
    expect not screen(meter).contains("What was")
    press(meter, "u", "4m 2.00 EUR 30.00 EUR")
    expect_shown(meter, "Taken back: Mon 1 Mar 08:02 - 08:58, research for lease")
    press(meter, "c", ", another client")
    expect_shown(meter, "4m 2.00 EUR 30.00 EUR")

    power_loss()
    press(start_main(), "s", "56m another client")
  })
}

test "an answer that can't be saved is asked for again" with scenarios {
  with_a_gap(() => {
    meter = start_main()
    set_disk_fault(:full)
    press(meter, "r", "Not saved")
    expect_shown(meter, "4m 2.00 EUR 30.00 EUR")
    set_disk_fault(:ok)
    press(meter, "r", "1h 00m 2.00 EUR")
  })
}

test "a damaged gaps.json is reported and left alone" with scenarios {
  with_a_gap(() => {
    write_file("desk/gaps.json", `{"gaps": [`)
    meter = start_main()
    expect_shown(meter, "! gaps.json")
    press(meter, "b", "Not saved")
    expect read_file("desk/gaps.json") == `{"gaps": [`
  })
}

test "answers that overlap are reported, and left for the user to mend" with scenarios {
  with_a_gap(() => {
    // A break has been added by hand in the middle of some research.
    now = clock()
    saved = """
      \{"gaps": [
        \{"from": "{now - 58m}", "until": "{now - 2m}", "answer": \{"research": "lease"}},
        \{"from": "{now - 30m}", "until": "{now - 20m}", "answer": "break"}
      ]}
      """
    write_file("desk/gaps.json", saved)
    meter = start_main()
    expect_shown(meter, "! gaps.json: two answers overlap at {now - 30m}")
    press(meter, "b", "Not saved")
    expect read_file("desk/gaps.json") == saved
  })
}

test "two meters that answer at the same time keep both answers" with scenarios {
  with_a_gap(() => {
    add_line("lease 3", ago: 100m)
    (first, second) = (start_main(), start_main())
    expect_shown(first, "(56m)?")
    press(second, "s\x1b[B\x1b[B\x1b[B", "(40m)?")

    set_disk_fault(:slow(100ms))
    first.type_text("b")
    second.type_text("c")
    first.type_text("s")
    for meter in [first, second] {
      expect_shown(meter, "56m break")
      expect_shown(meter, "40m another client")
    }
  })
}

test "two meters that press h at the same time keep all four parts, through a power cut"
    with scenarios {
  with_a_gap(() => {
    add_line("lease 3", ago: 100m)
    (first, second) = (start_main(), start_main())
    expect_shown(first, "(56m)?")
    press(second, "s\x1b[B\x1b[B\x1b[B", "(40m)?")

    set_disk_fault(:slow(100ms))
    for meter in [first, second] { meter.type_text("h") }
    for meter in [first, second] { expect_shown(meter, "Saved: 30m research for lease") }

    power_loss()
    meter = start_main()
    press(meter, "s", "26m break")
    expect_shown(meter, "10m break")
    expect screen(meter).count("30m research for lease") == 2
  })
}

test "times are the user's own" with scenarios {
  scenarios.run(main, autostart: false, settings: ["TZ=JST-9"], () => {
    write_file("desk/confirmed.log", "")
    expect_shown(start_main(), "Mon 1 Mar 18:00")
  })
}
