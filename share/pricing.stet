// Works out a home's yearly premium from a rate book. The page uses this to show a quote, and the
// server works it out again before it saves one.
must only panic explicitly

import time
import ./money { Usd, whole }
import ./rates { AgeBand, BasePrice, Construction, Minimum, Multiplier, Rates }

pub type YearBuilt = Int where 1000 <= it <= 9999, "Enter a year of four digits."

// All that a price depends on.
pub data Home { year_built: YearBuilt, construction: Construction }

pub fn Home.label(self) -> Text { "{@construction.label}, built {@year_built}" }

// From the least to the most that the limits on a book's figures allow.
pub type Premium = Usd where 0.01 <= it <= 10_000_000

// What a book says about one home in one year. It has the book's minimum even if the home costs
// more, since the next renewal is explained from it.
pub data Rating {
  home: Home,
  age: Int,
  base: BasePrice,
  band: AgeBand,
  construction_multiplier: Multiplier,
  minimum: Minimum? = none,
}

pub type NoPrice = not_built_yet | age(Int) | construction(Construction)

pub fn NoPrice.reason(self) -> Text {
  match self {
    :not_built_yet => "The home won't have been built when its cover starts."
    :age(age) => "No age band covers a home that's {age.with_noun("year", "years")} old."
    :construction(construction) => "{construction.label} homes have no multiplier."
  }
}

// What the server and the page say when such a home can't be saved.
pub fn NoPrice.refusal(self) -> Text { "This home has no price. {@reason()}" }

// Looks up a home whose cover starts in `year`.
pub fn rate(rates: Rates, home: Home, year: time.Year) -> Rating {
  spec age_then = year - home.year_built

  // A home gets a price exactly when both tables have it, and only from its own rows.
  claim succeeds
    == ((any row in rates.ages { row.youngest <= age_then <= (row.oldest else age_then) })
      and any row in rates.constructions {
        row.construction == home.construction and row.multiplier is not none
      })

  claim if succeeds {
    result.home == home
      and result.age == age_then
      and result.base == rates.base
      and result.minimum == rates.minimum
      and rates.ages.has(result.band)
      and result.band.youngest <= age_then <= (result.band.oldest else age_then)
      and any row in rates.constructions {
        row.construction == home.construction and row.multiplier == result.construction_multiplier
      }
  }

  age = year - home.year_built
  if age < 0 { fail NoPrice.not_built_yet }
  band = rates.band_for(age) else fail NoPrice.age(age)
  construction_multiplier =
    rates.multiplier_for(home.construction) else fail NoPrice.construction(home.construction)

  Rating { home, age, base: rates.base, band, construction_multiplier, minimum: rates.minimum }
}

pub fn try_rate(rates: Rates, home: Home, year: time.Year) -> Rating? {
  claim if rate(rates, home, year) returns rating { result == rating } else { result is none }

  rate(rates, home, year) catch _ { return none }
}

// The full price that a change to a home is measured from, which nobody is offered. Where the book
// has no row for the home as it was, the multiplier that it last had stands in.
pub fn price_as_it_was(rates: Rates, was: Rating, year: time.Year) -> Premium {
  claim if try_rate(rates, was.home, year) is some(rating) { result == rating.full_price() }

  band = rates.band_for(year - was.home.year_built) else rates.band_for(was.age) else was.band
  for_construction = rates.multiplier_for(was.home.construction) else was.construction_multiplier
  price_of(rates.base, band.multiplier, for_construction, rates.minimum)
}

// The price after the first of the two multipliers.
pub fn Rating.after_age(self) -> Usd {
  claim is_product(result, @base, @band.multiplier)

  multiply(@base, @band.multiplier)
}

// The price after both multipliers, which may be less than the minimum.
pub fn Rating.after_construction(self) -> Usd {
  // It's the base price times the age's multiplier, and then times the construction's.
  claim is_product(result, @after_age(), @construction_multiplier)

  multiply(@after_age(), @construction_multiplier)
}

// The price before any cap.
pub fn Rating.full_price(self) -> Premium {
  // A price that comes to less than the minimum is raised to it, and no other price is touched.
  claim if @minimum is some(least) and @after_construction() < least {
    result == least
  } else {
    result == @after_construction()
  }

  price_of(@base, @band.multiplier, @construction_multiplier, @minimum)
}

// What the minimum adds.
pub fn Rating.raised_by(self) -> Usd { @full_price() - @after_construction() }

// Each step is rounded, so that anyone can check a quote's lines with a calculator.
pub fn price_of(
  base: BasePrice,
  for_age: Multiplier,
  for_construction: Multiplier,
  minimum: Minimum?,
) -> Premium {
  price = multiply(multiply(base, for_age), for_construction)
  if minimum is some(least) and price < least { least } else { price }
}

fn multiply(amount: Usd, multiplier: Multiplier) -> Usd {
  require 0 <= amount <= 1_000_000
  claim is_product(result, amount, multiplier)

  Usd.units((amount.units * multiplier.units + whole / 2) / whole)
}

// Just one amount meets this. It's the nearest cent, and half a cent goes up.
spec fn is_product(product: Usd, amount: Usd, multiplier: Multiplier) -> Bool {
  -5_000 < product.units * 10_000 - amount.units * multiplier.units <= 5_000
}

// A book never has two multipliers for one home, so a price can't depend on the order of its rows.
pub proof fn no_other_row_fits(rates: Rates, home: Home, year: time.Year, rating: Rating) {
  require try_rate(rates, home, year) == rating

  claim every row in rates.ages {
    if row.youngest <= rating.age <= (row.oldest else rating.age) { row == rating.band }
  }

  claim every row in rates.constructions {
    if row.construction == home.construction { row.multiplier == rating.construction_multiplier }
  }
}

// Rounding never makes a home dearer than one whose figures are all at least as high.
pub proof fn lower_figures_never_cost_more(low: Rating, high: Rating) {
  require low.base <= high.base and low.band.multiplier <= high.band.multiplier
  require low.construction_multiplier <= high.construction_multiplier
  require (low.minimum else 0) <= (high.minimum else 0)

  claim low.full_price() <= high.full_price()
}
