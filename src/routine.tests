// The usual day, the working week and the finishing days.
import clock { FakeClock }
import io
import system { FakeDisk }
import ./driver { add_job, confirm, meter_at, morning, up }
import ./samples { fresh_list, list_with_words, monday, short_list }

with Fs, Disk, FileInfo, FileControl = FakeDisk.new(), Clock = FakeClock.new()

const monday_to_friday = [true, true, true, true, true, false, false]

// Each day is its number of days after `monday`, and how long it was worked from 09:00.
fn spans_of(days: [(Int, Duration)]) -> List<Span> {
  days.map(((day, worked)) => {
    from = monday + 24h * day
    Span { from, until: from + worked, activity: :advancing("a") }
  })
}

fn learned(days: [(Int, Duration)], now: Moment) -> Routine {
  Routine.learn(spans_of(days), Zone.new_utc(), now)
}

test "with too little to go on, it's five hours from Monday to Friday" {
  routine = learned([(0, 1h), (1, 1h), (2, 14m), (3, 1h)], monday + 24h * 3 + 1h)
  expect routine.is_guess and routine.weekdays == monday_to_friday and routine.left_today == 4h
}

test "the usual day is the median of the last twenty" {
  expect learned([(0, 9h), (1, 20m), (2, 3h)], monday + 24h * 3).day == 3h
  days = List.filled_by(60, day => (day, 1h + 1m * day))
  expect learned(days, monday + 24h * 200).day == 1h + 49.5m
}

test "the usual day is the middle one of three, and halfway between the middle two of four" {
  expect learned([(0, 2h), (1, 3h), (2, 7h)], monday + 24h * 4).day == 3h
  expect learned([(0, 2h), (1, 2h), (2, 6h), (3, 6h)], monday + 24h * 4).day == 4h
}

// A day's work begins at 09:00, and ends by midnight.
type Minutes = Int where 0 <= it <= 900

test "however uneven the days, the usual one is what's left when the extremes are paired off" (
  minutes: List<Minutes>,
) {
  days = List.filled_by(minutes.size, day => (day, 1m * minutes[day]))
  usual = learned(days, monday + 24h * days.size).day
  var left = minutes.filter(each => each >= 15).last_items(20).sorted()
  if left.size < 3 {
    expect usual == 5h
  } else {
    while left.size > 2 { left = copy left[1..left.size - 1] }
    expect usual - 1m * left[0] == 1m * left[left.size - 1] - usual
  }
}

test "today doesn't take the place of one of the twenty, and the oldest counts whole" {
  var spans = List<Span>()
  for span in spans_of(List.filled_by(60, day => (day, 2h - 1m * day))) {
    spans.append([
      Span { ..span, until: span.until - 20m },
      Span { ..span, from: span.until - 20m },
    ])
  }

  expect Routine.learn(spans, Zone.new_utc(), monday + 24h * 59 + 3h).day == 2h - 48.5m
}

test "the working week is learned, and one odd day doesn't change it" {
  sunday_to_tuesday = [-1, 0, 1, 6, 7, 8, 11, 13, 14, 15].map(day => (day, 2h))
  expect learned(sunday_to_tuesday, monday + 24h * 16).weekdays
    == [true, true, false, false, false, false, true]
}

test "today has what's left of a usual day, until midnight, and none on a day off" {
  expect learned([(0, 6h)], monday + 6h).left_today == 0s
  expect learned([], monday + 14h).left_today == 1h
  expect learned([], monday + 24h * 5).left_today == 0s
  expect learned([(5, 1h)], monday + 24h * 5 + 1h).left_today == 4h
}

test "a few sentences on a day off don't make it a working day" {
  saturday = monday + 24h * 5
  routine = learned([(5, 2m)], saturday + 1h)
  expect "{routine.finishing_day(4h) else panic("it's soon")}" == "2027-01-11"

  expect learned([(5, 15m - 1s)], saturday + 1h).left_today == 0s
  expect learned([(5, 15m)], saturday + 1h).left_today == 5h - 15m
}

test "work across midnight is shared between the user's own days" {
  auckland = zone.parse_posix("NZDT-13") else panic("that's a zone")
  routine = Routine.learn(spans_of([(0, 3h)]), auckland, monday + 3h)
  expect "{routine.today}" == "2027-01-05" and routine.left_today == 4h
}

test "research and reworking don't count as getting on" {
  span = Span {
    from: monday,
    until: monday + 1h,
    activity: each(:reworking("a"), :gap(:research("a"))),
  }

  expect Routine.learn([span], Zone.new_utc(), monday + 1h).left_today == 5h
}

test "a weekend is skipped, and endless work has no day" {
  friday = learned([], monday + 24h * 4)
  expect [5h, 5h + 1s, 10h, 31h].map(work => friday.finishing_day(work)?.day) == [8, 11, 11, 18]
  expect friday.finishing_day(24h * 3_000_000) is none
}

test "the finishing day is the one that's reached by going a day at a time" (
  pattern: [Bool; 7],
  start: u8,
  hours: u8,
) {
  var weekdays = pattern
  if not weekdays.has(true) { weekdays[6] = true }
  today = time.date(monday + 24h * Int(start))

  var date = today, left = Int(hours) - 1
  while left > 0 {
    date = date.plus_days(1) else panic("it's within a few years")
    if weekdays[date.weekday() - 1] { left -= 3 }
  }

  routine = Routine { day: 3h, is_guess: false, weekdays, today, left_today: 1h }
  expect routine.finishing_day(1h * Int(hours)) == date
}

test "each job waits for those before it" {
  expect learned([], monday).finishing_days([4h, 4h, 4h]).map(date => date?.day) == [4, 5, 6]
}

test "after days of 6 and 2 hours by turns, a job that needs more than 4 a day is late" {
  add_job("lease", fresh_list(2940), due: "2027-01-13")

  // These run from 10 December to 6 January.
  mornings = List.filled_by(28, day => monday + 24h * (day - 25))
  var log = List<Text>()
  for turn, start in mornings.filter(at => time.date(at).weekday() <= 5) {
    hours = if turn % 2 == 0 { 6 } else { 2 }
    for done in 1..=hours * 30 { log.push("{start + 2m * done} lease {log.size + 1}\n") }
  }

  io.save("desk/confirmed.log", log.join(""))
  var meter = meter_at(monday + 24h * 3 + 14h + 20m)
  meter.expect_shown(["18h 00m to go", "4h 00m a day", "Thu 14 Jan, late"])
}

test "a job that's too large ever to finish has no day, and nor has the one below it" {
  add_job("lease", fresh_list(4000, words_each: 1_000_000))
  add_job("manual", fresh_list(100))
  io.save("desk/confirmed.log", "")
  meter_at(morning + 65m).expect_shown([
    "│ lease 0% 0m 0.00 EUR - never │\n│ manual 0% 0m 0.00 EUR - never │",
    "pays 480,000,000.00 EUR",
  ])
}

test "a job shows what's left of each kind, and whether it will be late" {
  add_job("lease", short_list, rate: "0.1")
  add_job("menu", "sentence,words,match\n1,600,100\n", due: "1999-12-31")
  confirm(monday, "lease", 1)
  var meter = meter_at(monday)
  meter.expect_shown([
    "Fresh text 30 6m 300 a guess",
    "Near matches 10 1m 600 a guess",
    "pays 5.00 EUR, which should come to 33.33 EUR an hour",
  ])
  expect meter.screen().count(", late") == 1

  meter.press(up)
  meter.expect_shown(["menu, due 31 Dec 1999", "Exact matches 600 30m 1,200 a guess"])
  confirm(monday, "menu", 1)
  meter.wait(1s)
  meter.expect_shown(["menu 100%"])
  expect not meter.screen().contains(", late")
}

test "a job is late only after its due date, and waits for the jobs above it" {
  // Each of these takes four hours, of the five in a day.
  for (name, due) in [("first", "2027-01-04"), ("second", "2027-01-04"), ("third", "2027-01-06")] {
    add_job(name, list_with_words([1200]), currency: "", due: due)
  }

  meter_at(monday).expect_shown([
    "first 0% 0m 0.00 - today │",
    "second 0% 0m 0.00 - tomorrow, late │",
    "third 0% 0m 0.00 - Wed 6 Jan │",
  ])
}
