// Books and homes for tests to draw, and a plain model of what they cost. There are few ages and
// constructions, so that a home often meets a band's end, a gap or a row that has been dropped.
//
// The model is written from NOTES.md, in whole cents. It mustn't call the code that it checks.
import ./pricing { Home, Rating }
import ./rates { AgeBand, BasePrice, Cap, Construction, Minimum, Multiplier, Rates, band, row }

type RecentYear = Int where 2024 <= it <= 2027
type Kind = Int where 0 <= it <= 2

pub data DrawnHome { year_built: RecentYear, kind: Kind }

pub fn DrawnHome.home(self) -> Home {
  Home { year_built: @year_built, construction: [Construction.masonry, :log, :wood_frame][@kind] }
}

type BandEnd = Int where 0 <= it <= 4
type Width = Int where 1 <= it <= 3

// The bands follow one another from age 0. The middle one may be a gap, and the last may have no
// end.
pub data DrawnBook {
  base: BasePrice,
  young: Multiplier,
  young_ends: BandEnd,
  middle: Multiplier?,
  middle_width: Width,
  aged: Multiplier,
  aged_width: Width?,
  masonry: Multiplier,
  log: Multiplier,
  wood_frame: Multiplier?,
  cap: Cap,
  minimum: Minimum?,
}

pub fn DrawnBook.rates(self) -> Rates {
  middle_ends = @young_ends + @middle_width
  var ages: List<AgeBand> = [
    band(middle_ends + 1, @aged_width.map(width => middle_ends + width), @aged),
    band(0, @young_ends, @young),
  ]

  if @middle is some(middle) { ages.push(band(@young_ends + 1, middle_ends, middle)) }
  constructions = [row(:wood_frame, @wood_frame), row(:masonry, @masonry), row(:log, @log)]
  Rates { base: @base, ages, constructions, cap: @cap, minimum: @minimum }
}

pub fn DrawnBook.for_age(self, age: Int) -> Multiplier? {
  if age < 0 { return none }
  if age <= @young_ends { return @young }
  years_aged = age - @young_ends - @middle_width
  if years_aged <= 0 { return @middle }
  if years_aged <= (@aged_width else years_aged) { @aged } else { none }
}

pub fn DrawnBook.for_construction(self, construction: Construction) -> Multiplier? {
  match construction {
    :masonry => @masonry
    :log => @log
    :wood_frame => @wood_frame
    else => none
  }
}

pub fn times(cents: Int, multiplier: Multiplier) -> Int {
  exact = cents * multiplier.units
  exact / 10_000 + if exact % 10_000 >= 5_000 { 1 } else { 0 }
}

pub fn at_least(cents: Int, minimum: Minimum?) -> Int { max(cents, minimum?.units else 0) }

pub fn DrawnBook.full_cents(self, home: Home, year: Int) -> Int? {
  after_age = times(@base.units, try @for_age(year - home.year_built))
  at_least(times(after_age, try @for_construction(home.construction)), @minimum)
}

pub fn DrawnBook.capped_cents(self, paid: Int, full: Int) -> Int {
  min(full, paid * (10_000 + @cap.units) / 10_000)
}

// What a home that paid `paid` the year before, when it was rated `was`, is charged for `year`.
pub fn DrawnBook.renewal_cents(self, paid: Int, was: Rating, now: Home, year: Int) -> Int? {
  full = try @full_cents(now, year)
  age = year - was.home.year_built
  for_age = @for_age(age) else @for_age(age - 1) else was.band.multiplier
  for_construction = @for_construction(was.home.construction) else was.construction_multiplier
  full_as_it_was = at_least(times(times(@base.units, for_age), for_construction), @minimum)
  as_it_was = @capped_cents(paid, full_as_it_was)
  if full > full_as_it_was { as_it_was + full - full_as_it_was } else { min(full, as_it_was) }
}

// One renewal: the book that's current by then, and the home that the agent enters, if it's
// another.
pub data DrawnYear { book: DrawnBook, changed_to: DrawnHome? }

pub type DrawnYears = List<DrawnYear> where 1 <= it.size <= 6
