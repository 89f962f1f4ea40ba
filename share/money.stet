// Exact amounts and percentages, and how they're written.

pub type Usd = Decimal(2)

// 112.5 means 112.5%.
pub type Percent = Decimal(2)

// The number of a Percent's units in 100%.
pub const whole = 10_000

pub fn dollars(amount: Usd) -> Text {
  cents = amount.units.abs()
  sign = if amount < 0 { "−" } else { "" }
  "{sign}${(cents / 100).with_commas()}.{(cents % 100).zero_pad(2)}"
}

// Leaves out the zeros that end a fraction.
pub fn percent(rate: Percent) -> Text {
  digits = "{rate.abs()}"
  sign = if rate < 0 { "−" } else { "" }
  "{sign}{digits.strip_suffix(".00") else digits.strip_suffix("0") else digits}%"
}

expect dollars(1234.5) == "$1,234.50" and dollars(-0.07) == "−$0.07"
expect percent(100) == "100%" and percent(112.5) == "112.5%" and percent(-0.25) == "−0.25%"
