// How amounts and times are written on the screen.
import time { Date }
import zone { Zone }
import ./answers { Answer, Reply, research_time }
import ./job { Money }

type Cents = Decimal(2)

pub fn money(amount: Money, currency: Str) -> Text {
  cents = Cents.from_decimal(amount, :half_up) else panic("fewer places always fit")
  digits = cents.text().with_commas()
  if currency.is_empty() { digits } else { "{digits} {currency}" }
}

expect money(1234.565, "EUR") == "1,234.57 EUR"
expect money(0, "") == "0.00"

pub fn hourly(amount: Money?, currency: Str) -> Text {
  if amount is some(known) { money(known, currency) } else { "-" }
}

pub fn length(time: Duration) -> Text {
  if 0s < time < 1m { return "{time.seconds()}s" }
  minutes = (time + 30s) / 1m
  if minutes < 60 { "{minutes}m" } else { "{minutes / 60}h {(minutes % 60).zero_pad(2)}m" }
}

expect [0s, 59s, 89s, 59m + 30s, 125m].map(length) == ["0m", "59s", "1m", "1h 00m", "2h 05m"]

pub fn stopwatch(time: Duration) -> Text {
  seconds = time.seconds()
  "{seconds / 3600}:{(seconds / 60 % 60).zero_pad(2)}:{(seconds % 60).zero_pad(2)}"
}

expect stopwatch(1h + 2m + 3900ms) == "1:02:03"

pub fn moment(local: Zone, at: Moment) -> Text { local.format("%a %-d %b %H:%M", at) }

// A period's start, and its end.
pub fn ends(local: Zone, from: Moment, until: Moment) -> (Text, Text) {
  is_one_day = local.to_local(from).date == local.to_local(until).date
  (
    moment(local, from),
    if is_one_day { local.format("%H:%M", until) } else { moment(local, until) },
  )
}

pub fn period(local: Zone, from: Moment, until: Moment) -> Text {
  (start, end) = ends(local, from, until)
  "{start} - {end}"
}

test "a period names its second day only if that's another one where the user is" {
  tokyo = zone.parse_posix("JST-9") else panic("that's a zone")
  from = Moment.epoch()
  expect period(tokyo, from, from + 14h) == "Thu 1 Jan 09:00 - 23:00"
  expect period(tokyo, from, from + 15h) == "Thu 1 Jan 09:00 - Fri 2 Jan 00:00"
}

pub fn answer(said: Answer?) -> Text {
  match said {
    some(:research(job)) => "research for {job}"
    some(:other_client) => "another client"
    some(:rest) => "break"
    none => "unassigned"
  }
}

pub fn reply(said: Reply) -> Text {
  match said {
    :whole(given) => answer(given)
    :half_hour(job) => "{length(research_time)} {answer(:research(job))}"
  }
}

pub fn day(date: Date, today: Date) -> Text {
  match time.days_between(today, date) {
    0 => "today"
    1 => "tomorrow"
    -180..=180 => zone.format("%a %-d %b", date.start_of_day())
    else => zone.format("%-d %b %Y", date.start_of_day())
  }
}

test "a day that's far off has its year" {
  days = [0, 1, 2, 400].map(count => time.date(Moment.epoch() + 24h * count))
  expect days.map(date => day(date, days[0])) == ["today", "tomorrow", "Sat 3 Jan", "5 Feb 1971"]
}
