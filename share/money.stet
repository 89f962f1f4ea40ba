// Exact amounts and percentages, and how they're written.

pub type Usd = Decimal(2)

// 112.5 means 112.5%.
pub type Percent = Decimal(2)

// The number of a Percent's units in 100%.
pub const whole = 10_000

pub fn dollars(amount: Usd) -> Text {
  cents = amount.units.abs()
  sign = if amount < 0 { "−" } else { "" }
  "{sign}${(cents / 100).with_commas()}.{(cents % 100).zero_pad(2)}"
}

// Leaves out the zeros that end a fraction.
pub fn percent(rate: Percent) -> Text {
  digits = "{rate.abs()}"
  sign = if rate < 0 { "−" } else { "" }
  "{sign}{digits.strip_suffix(".00") else digits.strip_suffix("0") else digits}%"
}

pub fn signed_dollars(amount: Usd) -> Text {
  "{if amount > 0 { "+" } else { "" }}{dollars(amount)}"
}

pub fn signed_percent(rate: Percent) -> Text { "{if rate > 0 { "+" } else { "" }}{percent(rate)}" }

// To the nearest hundredth of a percent. A total of no policies counts as not changing.
pub fn percent_change(before: Usd, after: Usd) -> Percent {
  Percent.from_ratio((after - before).units * 100, before.units, :half_up) else 0
}

expect percent_change(300, 500) == 66.67 and percent_change(200, 150) == -25
expect percent_change(0, 0) == 0
expect dollars(1234.5) == "$1,234.50" and dollars(-0.07) == "−$0.07"
expect percent(100) == "100%" and percent(112.5) == "112.5%" and percent(-0.25) == "−0.25%"
