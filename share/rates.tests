pub fn band(youngest: Age, oldest: Age?, multiplier: Multiplier) -> AgeBand {
  AgeBand { id: youngest, youngest, oldest, multiplier }
}

pub fn row(construction: Construction, multiplier: Multiplier?) -> ConstructionRate {
  ConstructionRate { construction, multiplier }
}

// The book that most tests begin with. It has no price for a home over 80, or for most types.
pub fn spring_rates() -> Rates {
  Rates {
    base: 1000,
    ages: [band(0, 9, 90), band(10, 29, 100), band(30, 80, 125)],
    constructions: [row(:wood_frame, 110), row(:masonry, 95), row(:log, 140)],
    cap: 10,
  }
}

// A book in which every home costs $1,000, with a cap of 10%.
pub fn plain_rates() -> Rates { Rates { ..flat_rates(), ages: [band(0, none, 100)] } }

// A masonry home costs $1,000 in this until it's 50, and then $1,500. A log one costs 40% more.
pub fn two_band_rates() -> Rates {
  Rates {
    base: 1000,
    ages: [band(0, 49, 100), band(50, none, 150)],
    constructions: [row(:masonry, 100), row(:log, 140)],
    cap: 10,
  }
}

// A new masonry home comes to $480 in this, which is under its minimum, and a wood frame to $576.
pub fn rates_with_minimum() -> Rates {
  Rates {
    base: 600,
    ages: [band(0, 9, 80), band(10, 100, 85)],
    constructions: [row(:masonry, 100), row(:wood_frame, 120)],
    cap: 8,
    minimum: 500,
  }
}

// The masonry home in a sheet's usual row costs $1,200 in this, and a log one has no price.
pub fn rates_for_imports() -> Rates {
  Rates {
    base: 1200,
    ages: [band(0, 24, 100), band(25, 100, 110)],
    constructions: [row(:masonry, 100), row(:wood_frame, 120)],
    cap: 8,
  }
}

test "age bands may leave gaps and come in any order, but can't share an age" {
  expect are_apart([band(30, none, 120), band(0, 9, 90), band(10, 10, 100)])
  expect not are_apart([band(0, 10, 90), band(10, 20, 100)])
  expect not are_apart([band(5, 6, 90), band(0, 20, 100)])
  expect not are_apart([band(0, none, 90), band(500, 600, 100)])
}

test "a book prices at least one construction type, and none twice" {
  expect are_usable([row(:log, 120), row(:masonry, none)])
  expect not are_usable([row(:masonry, none)])
  expect not are_usable([row(:log, 120), row(:log, 130)])
}

test "a band is named by its ages" {
  expect band(0, 9, 90).label() == "0–9 years"
  expect band(1, 1, 90).label() == "1 year"
  expect band(50, none, 90).label() == "50+ years"
}
