// The revision pass, from the files to the screen.
import clock { FakeClock }
import io
import system { FakeDisk }
import ./books { Books }
import ./driver { add_job, confirm, meter_at, save_after, set_clock, start_meter }
import ./job { Kind }
import ./samples { fresh_list, list_with_words, monday }

with Fs, Disk, FileInfo, FileControl = FakeDisk.new(), Clock = FakeClock.new()

// Confirms the lease's first sentences in order, 2 minutes apart, from Monday morning.
fn draft(sentences: Int = 100) {
  set_clock(monday)
  for id in 1..=sentences { save_after(2m, [id]) }
}

test "halfway through the draft, all of the pass is still to go" {
  add_job("lease", fresh_list(100), revise: true)
  draft(50)
  start_meter().expect_shown(["lease 50%", "Revision 1,000 40m 1,500 a guess", "2h 20m to go"])
}

test "a job with a pass isn't done when its draft ends" {
  add_job("lease", fresh_list(100), revise: true)
  draft()
  start_meter()
    .expect_shown(["lease rev 0% 3h 20m 120.00 EUR 36.00 EUR today", "should come to 30.00 EUR"])
}

test "a job with no pass is done when its draft ends" {
  add_job("lease", fresh_list(100), revise: each(none, false))
  draft()
  start_meter().expect_shown([
    "lease 100% 3h 20m 120.00 EUR 36.00 EUR done",
    "came to 36.00 EUR",
    "Revision 0 0m 1,500 a guess",
  ])
}

test "a job is reported and left out if revise is neither true nor false" {
  add_job("lease", fresh_list(100), revise: true)
  terms = io.read_text("desk/jobs/lease.json")
  io.save("desk/jobs/lease.json", terms.replace("true", each(`"yes"`, `"true"`, "1", "null")))
  meter_at(monday).expect_shown([`! lease.json: "revise"`, "No jobs yet"])
}

test "a pass delays its own job, and those below it" {
  due = "2027-01-04"
  add_job("lease", fresh_list(140), due: due)
  add_job("manual", fresh_list(140))
  meter_at(monday)
    .expect_shown(["lease 0% 0m 0.00 EUR - today │", "manual 0% 0m 0.00 EUR - tomorrow │"])

  add_job("lease", fresh_list(140), due: due, revise: true)
  meter_at(monday).expect_shown([
    "5h 36m to go",
    "lease 0% 0m 0.00 EUR - tomorrow, late │",
    "manual 0% 0m 0.00 EUR - Wed 6 Jan │",
  ])
}

test "a job that's waiting to be read keeps its place, and can be late" {
  add_job("lease", fresh_list(100), due: "2027-01-01", revise: true)
  add_job("manual", fresh_list(100))
  draft()
  start_meter().expect_shown(["36.00 EUR today, late │\n│ manual 0%"])
}

test "a narrow table has room for the share that's read, or leaves all of it out" {
  add_job("lease", fresh_list(100), revise: true)
  draft()
  expect start_meter(40).screen().contains("│ lease rev 0% 36.00 EUR today │")
  add_job("lease", fresh_list(100), due: "2027-01-01", revise: true)
  expect start_meter(40).screen().contains("│ lease rev 0% 36.00 EUR today, late │")
  add_job("pump-manual", fresh_list(100))
  expect start_meter(40).screen().contains("│ lease 36.00 EUR today, late │")
}

test "the pass is followed to its end, and has its own speed" {
  add_job("lease", fresh_list(100), revise: true)
  draft()
  save_after(1m, [1])
  for id in 6..=46 by 5 { save_after(5m, [id]) }
  start_meter().expect_shown([
    "lease rev 46% 4h 06m 120.00 EUR 29.27 EUR",
    "should come to 24.00 EUR",
    "Revision 540 54m 600 this job",
    "Exact matches 0 0m 1,200 a guess",
  ])

  for id in 51..=96 by 5 { save_after(5m, [id]) }
  save_after(4m, [100])
  start_meter().expect_shown(["lease 100% 5h 00m 120.00 EUR 24.00 EUR done", "came to 24.00 EUR"])
}

test "the pass begins with the first sentence, and reaches 200 words a minute" {
  add_job("lease", fresh_list(100), revise: true)
  draft()
  save_after(3s, [100])
  save_after(5m, [40])
  start_meter().expect_shown(["lease rev 0% 3h 25m"])
  save_after(1m, [1])
  start_meter().expect_shown(["rev 1%"])

  if each(true, false) {
    save_after(1m, [21])
    start_meter().expect_shown(["rev 21%"])
  } else {
    save_after(1m, [22])
    start_meter().expect_shown(["rev 1%"])
    save_after(30s, [30])
    start_meter().expect_shown(["rev 30%"])
  }
}

test "a batch reads up to its furthest sentence that's within reach" {
  add_job("lease", fresh_list(100), revise: true)
  draft()
  save_after(5m, [4, 1, 9])
  start_meter().expect_shown(["rev 9%"])
  save_after(2m, [3, 15, 90])
  start_meter().expect_shown(["rev 15%"])
}

test "one batch can be the whole pass, if there was time to read it" {
  (wait, row) = each((5m, "lease 100% 3h 25m 120.00 EUR 35.12 EUR done"), (4m, "lease rev 80%"))
  add_job("lease", fresh_list(100), revise: true)
  draft()
  save_after(wait, List.filled_by(100, index => index + 1))
  start_meter().expect_shown([row])
}

test "a step that opens a session gets the usual time of its words, up to the pause limit" {
  (id, row, gap) = each(
    (26, "lease rev 26% 3h 31m", "(1h 50m)?"),
    (100, "lease 100% 3h 36m 120.00 EUR 33.33 EUR done", "(1h 45m)?"),
  )

  add_job("lease", fresh_list(100), revise: true)
  draft()
  save_after(1m, [1])
  save_after(2h, [id])
  start_meter().expect_shown([row, gap])
}

test "the batch that ends the draft is no step, and reach is counted from its first line" {
  add_job("lease", fresh_list(100), revise: true)
  draft(99)
  save_after(2m, [99])
  save_after(1s, [100, 1])
  start_meter().expect_shown(["rev 0%"])
  save_after(59s, [20])
  for id in [1, 21, 21] { save_after(1s, [id]) }
  start_meter().expect_shown(["rev 20%"])
}

test "a sentence that's added later reopens the draft, and the pass starts over" {
  add_job("lease", fresh_list(100), revise: true)
  draft()
  save_after(5m, [1, 100])
  add_job("lease", fresh_list(101), revise: true)
  start_meter().expect_shown(["lease 99%", "Revision 1,010"])
  save_after(2m, [101])
  start_meter().expect_shown(["lease rev 0%", "Revision 1,010"])
}

test "a step that arrives late is replayed in its place, and the next one's reach follows it" {
  add_job("lease", fresh_list(100), revise: true)
  draft()
  save_after(1m, [1])
  save_after(5m, [50])
  start_meter().expect_shown(["rev 50%"])
  confirm(Clock.now() - 1m, "lease", 5)
  start_meter().expect_shown(["rev 5%"])
}

test "sentences with no words have to be read too, but a job with no sentences is done" {
  add_job("empty", fresh_list(0), revise: true)
  add_job("lease", fresh_list(2, words_each: 0), revise: true)
  draft(2)
  save_after(1m, [1])
  start_meter().expect_shown(["lease rev 0%", "empty 100%"])
  io.save("desk/jobs/lease.csv", list_with_words([10, 0]))
  start_meter().expect_shown(["lease rev 99%"])
  save_after(1m, [2])
  start_meter().expect_shown(["lease 100%"])
}

test "steps of millions of words, each just after a correction, still have a speed" {
  add_job("lease", fresh_list(100, words_each: 1_000_000), revise: true)
  draft()
  save_after(1h, [1])
  for id in 6..=51 by 5 {
    save_after(24h * 20, [1])
    save_after(2s, [id])
  }

  start_meter().expect_shown(["lease rev 51%", "3,600,000,000 this job"])
}

test "the usual day counts steps, and batches that begin with a fix" {
  add_job("lease", fresh_list(100), revise: true)
  add_job("manual", fresh_list(100))
  draft()

  set_clock(monday + 24h)
  save_after(0s, [1])
  for id in 6..=46 by 5 { save_after(5m, [id]) }

  set_clock(monday + 48h)
  save_after(0s, [1], "manual")
  for id in 2..=13 { save_after(5m, [1, id], "manual") }

  set_clock(monday + 72h)
  start_meter().expect_shown(["at 1h 02m a day, 5 days a week"])
}

// The lines are 0, 1, 4, 9 or more seconds apart, so some make batches. There's no sentence 4.
type Few = Int where 0 <= it <= 4
type ShortJob = List<Few> where 1 <= it.size <= 4

test "revising earns nothing, reads each word once, and never finishes a job early" (
  sizes: ShortJob,
  is_drafted: Bool,
  later: List<(Few, Few)>,
) {
  var rows = "sentence,words,match\n", log = List<Confirmation>(), at = monday
  for id, size in sizes {
    rows.add("{id},{size * 5},0\n")
    if is_drafted { log.push(Confirmation { at, job: "a", sentence: "{id}" }) }
  }

  revised = Job.parse("a", `{"rate": 0.1, "revise": true}`, rows)
  plain = Job.parse("a", `{"rate": 0.1}`, rows)
  var unread = revised.words
  for (wait, id) in later {
    at += 1s * wait * wait
    log.push(Confirmation { at, job: "a", sentence: "{id}" })
    account = Books.of([revised], log, [], 15m, at).accounts[0]
    expect account.earned == Books.of([plain], log, [], 15m, at).accounts[0].earned
    expect account.words_unread <= unread
    unread = account.words_unread

    if account.is_finished() {
      counts = List.filled_by(sizes.size, each => log.count(line => line.sentence == "{each}"))
      expect unread == 0 and not counts.has(0) and counts[0] >= 2 and counts[sizes.size - 1] >= 2
    }
  }
}
