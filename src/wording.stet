// How amounts and times are written on the screen.
import ./job { Money }

type Cents = Decimal(2)

pub fn money(amount: Money, currency: Str) -> Text {
  cents = Cents.from_decimal(amount, :half_up) else panic("fewer places always fit")
  digits = cents.text().with_commas()
  if currency.is_empty() { digits } else { "{digits} {currency}" }
}

expect money(1234.565, "EUR") == "1,234.57 EUR"
expect money(0, "") == "0.00"
