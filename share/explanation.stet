// Explains why a premium changes at renewal.
//
// It goes from last year's price to this year's by swapping one figure at a time, and each step is
// the difference between two whole prices. So no cent is left over for a "rounding" line.
import ./money { Usd, dollars, percent }
import ./pricing { Rating, price_of }
import ./rates { Cap, Multiplier, Rates }
import ./renewal { Price }

// These are in the order that they're applied.
pub table Cause     | label: Str {
  earlier_cap       | "Last year's cap ends"
  base_price        | "New base price"
  age_rate          | "New age multiplier"
  construction_rate | "New construction multiplier"
  aging             | "The home is a year older"
  home_changed      | "The home has changed"
  cap               | "Held back by the cap"
}

pub data Step { key cause: Cause, detail: Text, amount: Usd }

// `rates` is the book that `next` was priced from. Steps that change nothing are left out.
pub fn explain(rates: Rates, last: Price, next: Price) -> List<Step> {
  // The steps add up to the change, to the cent.
  claim result.sum(step => step.amount) == next.premium - last.premium

  change = Change(rates, last, next)
  var steps = List<Step>(), so_far: Usd = last.premium
  for done, cause in Cause.all {
    invariant steps.sum(step => step.amount) == so_far - last.premium
    invariant if done == Cause.all.size { so_far == next.premium }

    price = change.price_after(cause)
    if price != so_far {
      steps.push(Step { cause, detail: change.detail(cause), amount: price - so_far })
    }

    so_far = price
  }

  steps
}

// The multipliers are the new book's, for the home as it was.
type Change {
  was: Rating,
  now: Rating,
  same_age: Multiplier,
  same_construction: Multiplier,
  year_older: Multiplier,
  cap: Cap,
  premium: Usd,
}

// Where the new book has no multiplier, the one before stands, and a later step takes the whole
// difference.
fn Change.new(rates: Rates, last: Price, next: Price) -> Change {
  was = last.rating
  same_age = rates.band_for(was.age)?.multiplier else was.band.multiplier
  Change {
    was,
    now: next.rating,
    same_age,
    same_construction: rates.multiplier_for(was.home.construction) else was.construction_multiplier,
    year_older: rates.band_for(was.age + 1)?.multiplier else same_age,
    cap: rates.cap,
    premium: next.premium,
  }
}

// The price once this cause and all those before it have been applied.
fn Change.price_after(self, cause: Cause) -> Usd {
  match cause {
    :earlier_cap => @was.full_price()
    :base_price => price_of(@now.base, @was.band.multiplier, @was.construction_multiplier)
    :age_rate => price_of(@now.base, @same_age, @was.construction_multiplier)
    :construction_rate => price_of(@now.base, @same_age, @same_construction)
    :aging => price_of(@now.base, @year_older, @same_construction)
    :home_changed => @now.full_price()
    :cap => @premium
  }
}

fn Change.detail(self, cause: Cause) -> Text {
  match cause {
    :earlier_cap => "The full price was {dollars(@was.full_price())}"
    :base_price => "{dollars(@was.base)} → {dollars(@now.base)}"
    :age_rate => "At age {@was.age}: {move(@was.band.multiplier, @same_age)}"
    :construction_rate =>
      "{@was.home.construction.label}: {move(@was.construction_multiplier, @same_construction)}"
    :aging => "A new band at age {@was.age + 1}: {move(@same_age, @year_older)}"
    :home_changed => "{@was.home.label()} → {@now.home.label()}"
    :cap if @was.home == @now.home => "A rise is limited to {percent(@cap)}"
    :cap => "A rise is limited to {percent(@cap)}, plus what the change to the home adds"
  }
}

fn move(from: Multiplier, to: Multiplier) -> Text { "{percent(from)} → {percent(to)}" }
