// The tables in a rate book. A form shows the message that follows each `where`.
import ./money { Percent, Usd, dollars }

pub table Construction | label: Str {
  wood_frame           | "Wood frame"
  brick_veneer         | "Brick veneer"
  masonry              | "Masonry"
  concrete             | "Concrete"
  steel_frame          | "Steel frame"
  log                  | "Log"
  manufactured         | "Manufactured"
}

pub type BasePrice = Usd where 1 <= it <= 100_000, "Enter a price from $1 to $100,000."
pub type Minimum = Usd where 1 <= it <= 100_000, "Enter $1 to $100,000, or leave it blank."

pub fn minimum_label(minimum: Minimum?) -> Text { dollars(minimum else return "none") }

// The lower limit catches a factor such as 1.15 that's typed in place of 115%.
pub type Multiplier = Percent where 10 <= it <= 1_000, "Enter a percentage from 10 to 1,000."

pub type Cap = Percent where 0 <= it <= 100, "Enter a percentage from 0 to 100."
pub type Age = Int where 0 <= it <= 999, "Enter an age from 0 to 999."

// A band includes both of its ends. `id` tells the rows apart while a draft is being edited.
pub data AgeBand { key id: Int, youngest: Age, oldest: Age?, multiplier: Multiplier }
  where youngest <= (oldest else youngest), "A band can't end before it begins."

pub fn AgeBand.covers(self, age: Int) -> Bool { @youngest <= age <= (@oldest else age) }

// Homes of a construction that has no multiplier get no price.
pub data ConstructionRate { key construction: Construction, multiplier: Multiplier? }

pub type AgeBands = List<AgeBand>
  where 1 <= it.size <= 20 and are_apart(it), "Age bands can't overlap, and there must be 1 to 20."

pub type ConstructionRates = List<ConstructionRate>
  where are_usable(it), "Price at least one construction type, with one multiplier for each."

// `cap` is the most that an unchanged home's premium may rise at one renewal. `minimum` is the
// least that a full price can be, so the cap may still hold a renewal below it.
pub data Rates {
  base: BasePrice,
  ages: AgeBands,
  constructions: ConstructionRates,
  cap: Cap,
  minimum: Minimum? = none,
}

pub const no_book_yet = "No rate book has been published yet."

pub fn Rates.band_for(self, age: Int) -> AgeBand? { @ages.first_where(band => band.covers(age)) }

pub fn Rates.multiplier_for(self, construction: Construction) -> Multiplier? {
  @constructions.first_where(
    row => row.construction == construction and row.multiplier is not none
  )?.multiplier
}

// If two bands overlap, one of them covers the other's youngest age.
pub fn are_apart(bands: [AgeBand]) -> Bool {
  bands.all(band => bands.count(other => other.id == band.id or other.covers(band.youngest)) == 1)
}

pub fn are_usable(rows: [ConstructionRate]) -> Bool {
  rows.size <= Construction.all.size
    and rows.any(row => row.multiplier is not none)
    and rows.all(row => rows.count(other => other.construction == row.construction) == 1)
}

pub fn ages_label(youngest: Int, oldest: Int?) -> Text {
  match oldest {
    none => "{youngest}+ years"
    some(last) if last == youngest => last.with_noun("year", "years")
    some(last) => "{youngest}–{last} years"
  }
}

pub fn AgeBand.label(self) -> Text { ages_label(@youngest, @oldest) }

// What a draft begins with if it isn't a copy of a book.
pub fn flat_rates() -> Rates {
  Rates {
    base: 1_000,
    ages: [
      AgeBand { id: 1, youngest: 0, oldest: 9, multiplier: 100 },
      AgeBand { id: 2, youngest: 10, oldest: 39, multiplier: 100 },
      AgeBand { id: 3, youngest: 40, oldest: 99, multiplier: 100 },
    ],
    constructions: Construction.all.map(construction => ConstructionRate {
      construction,
      multiplier: 100,
    }),
    cap: 10,
  }
}
