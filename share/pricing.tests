import ./rates { band, rates_with_minimum, row, spring_rates }

pub fn home(year_built: YearBuilt, construction: Construction) -> Home {
  Home { year_built, construction }
}

fn price_in_2027(year_built: YearBuilt, construction: Construction) -> Usd {
  rate(spring_rates(), home(year_built, construction), 2027).full_price()
}

test "a band includes both of its ends" {
  expect price_in_2027(each(2027, 2018), :wood_frame) == 990
  expect price_in_2027(each(2017, 1998), :wood_frame) == 1100
  expect price_in_2027(each(1997, 1947), :masonry) == 1187.50
}

test "a home outside the tables gets no price" {
  expect price_in_2027(1946, :masonry) fails NoPrice.age(81)
  expect price_in_2027(2028, :masonry) fails NoPrice.not_built_yet
  expect price_in_2027(2000, :concrete) fails NoPrice.construction(:concrete)
}

test "a gap between bands has no price, and a band with no end has one for any age" {
  rates = Rates { ..spring_rates(), ages: [band(50, none, 200), band(0, 9, 90)] }
  expect rate(rates, home(2000, :log), 2027) fails NoPrice.age(27)
  expect rate(rates, home(1000, :log), 2027).full_price() == 2800
}

test "each step is rounded to the nearest cent" {
  // Half of 100.01 rounds up to 50.01. Rounding only at the end would give 150.02.
  expect price_of(100.01, 50, 300, none) == 150.03
  expect price_of(842.17, 112.5, 93.25, none) == 883.49
}

test "the age's multiplier is applied before the construction's" {
  rates = Rates {
    base: 100.01,
    ages: [band(0, none, 50)],
    constructions: [row(:log, 300)],
    cap: 10,
  }

  rating = rate(rates, home(2000, :log), 2027)

  // The other order would give 300.03, and then 150.02.
  expect rating.after_age() == 50.01 and rating.full_price() == 150.03
}

test "the least and the most that a book can charge" {
  expect price_of(1, 10, 10, none) == 0.01 and price_of(1, 10, 10, 100_000) == 100_000
  expect price_of(100_000, 1_000, 1_000, each(none, 100_000)) == 10_000_000
}

test "a price is raised to the minimum only if it's less after both multipliers" {
  (minimum, construction, full_price, raised_by) = each<(Minimum?, Construction, Usd, Usd)>(
    (500, :masonry, 500, 20),
    (500, :wood_frame, 576, 0),
    (480, :masonry, 480, 0),
    (480.01, :masonry, 480.01, 0.01),
    (none, :masonry, 480, 0),
  )

  rating = rate(Rates { ..rates_with_minimum(), minimum }, home(2020, construction), 2026)
  expect rating.full_price() == full_price and rating.raised_by() == raised_by
}

test "a minimum gives no price to a home outside the tables" {
  expect rate(rates_with_minimum(), home(2020, :log), 2026) fails NoPrice.construction(:log)
  expect rate(rates_with_minimum(), home(1925, :masonry), 2026) fails NoPrice.age(101)
}
