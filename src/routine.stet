// Learns how long the translator works in a day, and on which days, to turn hours into a date.
//
// Only the time that gets new sentences confirmed or read is counted. So a finishing day allows for
// the usual amount of research and second thoughts.
import time { Date }
import zone { Zone }
import ./timeline { Span }

const remembered_days = 20
const enough_days = 3
const guessed_day = 5h

// A few sentences on a Sunday don't make it a working day.
const shortest_day = 15m

pub data Routine {
  day: Duration,
  is_guess: Bool,
  weekdays: [Bool; 7],  // from Monday
  today: Date,
  left_today: Duration,
} where day >= shortest_day and weekdays.has(true) and left_today >= 0s

pub fn Routine.days_a_week(self) -> Int { @weekdays.count(is_working => is_working) }

pub fn Routine.learn(spans: [Span], local: Zone, now: Moment) -> Routine {
  today = local.to_local(now).date
  worked = latest_days(spans, local)
  done_today = worked.get(today) else 0s
  earlier = worked.entry_list().filter(each => each.key < today and each.value >= shortest_day)
  days = earlier.first_items(remembered_days)

  is_guess = days.size < enough_days
  day = if is_guess { guessed_day } else { median(days.map(each => each.value)) }
  weekdays = working_weekdays(days.map(each => each.key))

  is_working_today = weekdays[today.weekday() - 1] or done_today >= shortest_day
  midnight = local.start_of_day(today.plus_days(1) else panic("the year is 9999"))
  left_today = if is_working_today { max(min(day - done_today, midnight - now), 0s) } else { 0s }
  Routine { day, is_guess, weekdays, today, left_today }
}

// With an even number of days, it's halfway between the middle two.
fn median(days: [Duration]) -> Duration {
  require days.size > 0

  sorted = days.sorted()
  (sorted[(days.size - 1) / 2] + sorted[days.size / 2]) / 2
}

// Returns the time for each date, with the newest first, going back as far as `learn` needs.
fn latest_days(spans: [Span], local: Zone) -> Map<Date, Duration> {
  var worked = Map<Date, Duration>()
  for span in reverse spans {
    if span.activity is not :advancing(_) { continue }

    // A span that crosses midnight is shared between its days.
    var until = span.until
    while until > span.from {
      date = local.to_local(until - 1us).date
      if not worked.has(date)
          and worked.count((_, time) => time >= shortest_day) > remembered_days {
        return worked
      }

      from = max(span.from, local.start_of_day(date))
      worked.get_or_insert(date, 0s) += until - from
      until = from
    }
  }

  worked
}

// `dates` has the newest first.
fn working_weekdays(dates: [Date]) -> [Bool; 7] {
  var counts = [0; 7]
  for date in dates { counts[date.weekday() - 1] += 1 }

  // Until every weekday has had its chance, Monday to Friday are taken to be working days.
  if dates.is_empty() or time.days_between(dates[dates.size - 1], dates[0]) < 7 {
    for weekday in 0..5 { counts[weekday] = 1 }
  }

  busiest = counts.max() else panic("a week has days")
  var is_working = [false; 7]
  for weekday, count in counts { is_working[weekday] = count * 2 >= busiest }
  is_working
}

// Returns the day on which this much work would be done, or none if that's after the year 9999.
pub fn Routine.finishing_day(self, work: Duration) -> Date? {
  if work <= @left_today { return @today }

  days_needed = (work - @left_today).micros().ceil_div(@day.micros())
  days_a_week = @days_a_week()
  whole_weeks = (days_needed - 1) / days_a_week
  var date = try @today.plus_days(whole_weeks * 7)
  var days_left = days_needed - whole_weeks * days_a_week
  while days_left > 0 {
    date = try date.plus_days(1)
    if @weekdays[date.weekday() - 1] { days_left -= 1 }
  }

  date
}

// Returns a day for each piece of work, when they're done one after another. No hour is promised to
// two of them.
pub fn Routine.finishing_days(self, queue: [Duration]) -> List<Date?> {
  var days = List<Date?>(), total = 0s
  for work in queue {
    total += work
    days.push(@finishing_day(total))
  }

  days
}
