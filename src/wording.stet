// How amounts and times are written on the screen.
import ./job { Money }

type Cents = Decimal(2)

pub fn money(amount: Money, currency: Str) -> Text {
  cents = Cents.from_decimal(amount, :half_up) else panic("fewer places always fit")
  digits = cents.text().with_commas()
  if currency.is_empty() { digits } else { "{digits} {currency}" }
}

expect money(1234.565, "EUR") == "1,234.57 EUR"
expect money(0, "") == "0.00"

pub fn hourly(amount: Money?, currency: Str) -> Text {
  if amount is some(known) { money(known, currency) } else { "-" }
}

pub fn length(time: Duration) -> Text {
  if 0s < time < 1m { return "{time.seconds()}s" }
  minutes = (time + 30s) / 1m
  if minutes < 60 { "{minutes}m" } else { "{minutes / 60}h {(minutes % 60).zero_pad(2)}m" }
}

expect [0s, 59s, 89s, 59m + 30s, 125m].map(length) == ["0m", "59s", "1m", "1h 00m", "2h 05m"]
