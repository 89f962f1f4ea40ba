// Explains why a premium changes at renewal.
//
// It goes from last year's price to this year's by swapping one figure at a time, and each step is
// the difference between two whole prices. So no cent is left over for a "rounding" line.
import time
import ./money { Usd, dollars, percent }
import ./pricing
import ./pricing { Home, Rating, price_of }
import ./rates { Cap, Multiplier, Rates, minimum_label }
import ./renewal { Price }

// These are in the order that they're applied.
pub table Cause     | label: Str {
  onto_book         | "Moving onto the rate book"
  earlier_cap       | "Last year's cap ends"
  base_price        | "New base price"
  age_rate          | "New age multiplier"
  construction_rate | "New construction multiplier"
  minimum           | "New minimum premium"
  aging             | "The home is a year older"
  home_changed      | "The home has changed"
  cap               | "Held back by the cap"
}

pub data Step { key cause: Cause, detail: Text, amount: Usd }

// `rates` is the book that `next` was priced from. Steps that change nothing are left out.
pub fn explain(rates: Rates, last: Price, next: Price) -> List<Step> {
  // The steps add up to the change, to the cent.
  claim result.sum(step => step.amount) == next.premium - last.premium

  // Each cause gets just its own share, and they come once each, in order.
  claim every step in result {
    step.amount != 0 and step.amount.units == share(rates, last, next, step.cause)
  }

  claim every cause: Cause {
    share(rates, last, next, cause) == 0 or any step in result { step.cause == cause }
  }

  claim every i in 1..result.size { Int(result[i - 1].cause) < Int(result[i].cause) }

  transition = Transition(rates, last, next)
  var steps = List<Step>(), so_far: Usd = last.premium
  for done, cause in Cause.all {
    invariant steps.sum(step => step.amount) == so_far - last.premium
    invariant so_far
      == if done == 0 { last.premium } else { transition.price_after(Cause.all[done - 1]) }
    invariant every step in steps {
      Int(step.cause) < done
        and step.amount != 0
        and step.amount.units == share(rates, last, next, step.cause)
    }

    invariant every earlier: Cause {
      Int(earlier) >= done
        or share(rates, last, next, earlier) == 0
        or any step in steps { step.cause == earlier }
    }

    invariant every i in 1..steps.size { Int(steps[i - 1].cause) < Int(steps[i].cause) }

    price = transition.price_after(cause)
    prove (price - so_far).units == share(rates, last, next, cause) by { cases cause }
    if price != so_far {
      steps.push(Step { cause, detail: transition.detail(cause), amount: price - so_far })
    }

    so_far = price
  }

  steps
}

// What a cause adds, in cents, once those before it have been applied. This mustn't use
// `Transition`, which it checks.
spec fn share(rates: Rates, last: Price, next: Price, cause: Cause) -> Int {
  was = last.rating
  rebased = Rating { ..was, base: next.rating.base }
  rebanded = Rating { ..rebased, band: rates.band_for(was.age) else was.band }
  construction_multiplier =
    rates.multiplier_for(was.home.construction) else was.construction_multiplier
  rerated = Rating { ..rebanded, construction_multiplier }
  floored = Rating { ..rerated, minimum: next.rating.minimum }
  older = Rating { ..floored, band: rates.band_for(was.age + 1) else rerated.band }
  on_book = if last.is_imported { was.full_price() } else { last.premium }
  (from, to) = match cause {
    :onto_book => (last.premium, on_book)
    :earlier_cap => (on_book, was.full_price())
    :base_price => (was.full_price(), rebased.full_price())
    :age_rate => (rebased.full_price(), rebanded.full_price())
    :construction_rate => (rebanded.full_price(), rerated.full_price())
    :minimum => (rerated.full_price(), floored.full_price())
    :aging => (floored.full_price(), older.full_price())
    :home_changed => (older.full_price(), next.rating.full_price())
    :cap => (next.rating.full_price(), next.premium)
  }

  to.units - from.units
}

// A customer is never given a reason that didn't happen, or that pushed their price the other way.
pub proof fn no_false_blame(rates: Rates, last: Price, next: Price, year: time.Year, step: Step) {
  spec (was, now) = (last.rating, next.rating)

  require year == was.home.year_built + was.age + 1
  require pricing.try_rate(rates, now.home, year) == now
  require not next.is_imported
  require explain(rates, last, next).has(step)

  claim match step.cause {
    :onto_book => last.is_imported and last.premium + step.amount == was.full_price()
    :earlier_cap => not last.is_imported and step.amount > 0 and step.amount == last.held_back()
    :base_price => goes_with(step, (now.base - was.base).units)
    :age_rate => any row in rates.ages {
      row.covers(was.age) and goes_with(step, (row.multiplier - was.band.multiplier).units)
    }
    :construction_rate => any row in rates.constructions {
      row.construction == was.home.construction
        and row.multiplier is some(new)
        and goes_with(step, (new - was.construction_multiplier).units)
    }
    :minimum => goes_with(step, (now.minimum?.units else 0) - (was.minimum?.units else 0))
    :aging => any row in rates.ages {
      row.youngest == was.age + 1
        and goes_with(
          step,
          (row.multiplier - (rates.band_for(was.age) else was.band).multiplier).units,
        )
    }
    :home_changed => now.home != was.home
    :cap => step.amount < 0 and step.amount == -next.held_back()
  }

  // The step for a change to the home is the amount that `renew` leaves outside the cap.
  claim if step.cause is :home_changed
      and pricing.try_rate(rates, was.home, year) is some(as_it_was) {
    step.amount == now.full_price() - as_it_was.full_price()
  }

  prove step.amount != 0 and step.amount.units == share(rates, last, next, step.cause)
  prove every row in rates.ages {
    if row.covers(was.age) { rates.band_for(was.age) == row }
  }
}

spec fn goes_with(step: Step, moved_by: Int) -> Bool {
  if step.amount > 0 { moved_by > 0 } else { moved_by < 0 }
}

// A customer never pays beyond the cap for any reason but the step for a change to their home,
// even if the home as it was has left the tables. The cap holds back no more than that takes.
pub proof fn every_other_step_is_capped(rates: Rates, last: Price, home: Home, year: time.Year) {
  require year == last.rating.home.year_built + last.rating.age + 1

  claim if renewal.renew(rates, last, home, year) returns next {
    rest = (next.premium - last.premium).units - max(0, share(rates, last, next, :home_changed))
    allowed = last.premium.units * rates.cap.units
    rest * 10_000 <= allowed and (next.held_back() == 0 or (rest + 1) * 10_000 > allowed)
  }
}

// If neither year's book has a minimum, the full prices are just the multipliers' doing, and no
// step mentions one. The new year has none either, so this goes on holding.
pub proof fn no_minimum_plays_no_part(rates: Rates, last: Price, home: Home, year: time.Year) {
  require rates.minimum is none and last.rating.minimum is none

  claim if renewal.renew(rates, last, home, year) returns next {
    next.rating.minimum is none
      and last.rating.full_price() == last.rating.after_construction()
      and next.rating.full_price() == next.rating.after_construction()
      and every step in explain(rates, last, next) { step.cause is not :minimum }
  }
}

// The figures on the way from last year's price to this year's. The multipliers are the new book's,
// for the home as it was.
type Transition {
  was: Rating,
  now: Rating,
  on_book: Usd,
  same_age: Multiplier,
  same_construction: Multiplier,
  year_older: Multiplier,
  cap: Cap,
  premium: Usd,
}

// Where the new book has no multiplier, the one before stands, and a later step takes the whole
// difference.
fn Transition.new(rates: Rates, last: Price, next: Price) -> Transition {
  was = last.rating
  same_age = rates.band_for(was.age)?.multiplier else was.band.multiplier

  // An imported premium moves onto its year's full price. Any other was priced from a book already,
  // so it stays where it is, and the next step ends its cap.
  on_book = if last.is_imported { was.full_price() } else { last.premium }

  Transition {
    was,
    now: next.rating,
    on_book,
    same_age,
    same_construction: rates.multiplier_for(was.home.construction) else was.construction_multiplier,
    year_older: rates.band_for(was.age + 1)?.multiplier else same_age,
    cap: rates.cap,
    premium: next.premium,
  }
}

// The price once this cause and all those before it have been applied.
fn Transition.price_after(self, cause: Cause) -> Usd {
  match cause {
    :onto_book => @on_book
    :earlier_cap => @was.full_price()
    :base_price =>
      price_of(@now.base, @was.band.multiplier, @was.construction_multiplier, @was.minimum)
    :age_rate => price_of(@now.base, @same_age, @was.construction_multiplier, @was.minimum)
    :construction_rate => price_of(@now.base, @same_age, @same_construction, @was.minimum)
    :minimum => price_of(@now.base, @same_age, @same_construction, @now.minimum)
    :aging => price_of(@now.base, @year_older, @same_construction, @now.minimum)
    :home_changed => @now.full_price()
    :cap => @premium
  }
}

fn Transition.detail(self, cause: Cause) -> Text {
  match cause {
    :onto_book => "The imported year's full price was {dollars(@was.full_price())}"
    :earlier_cap => "The full price was {dollars(@was.full_price())}"
    :base_price => "{dollars(@was.base)} → {dollars(@now.base)}"
    :age_rate => "At age {@was.age}: {move(@was.band.multiplier, @same_age)}"
    :construction_rate =>
      "{@was.home.construction.label}: {move(@was.construction_multiplier, @same_construction)}"
    :minimum => "{minimum_label(@was.minimum)} → {minimum_label(@now.minimum)}"
    :aging => "A new band at age {@was.age + 1}: {move(@same_age, @year_older)}"
    :home_changed => "{@was.home.label()} → {@now.home.label()}"
    :cap if @was.home == @now.home => "A rise is limited to {percent(@cap)}"
    :cap => "A rise is limited to {percent(@cap)}, plus what the change to the home adds"
  }
}

fn move(from: Multiplier, to: Multiplier) -> Text { "{percent(from)} → {percent(to)}" }
