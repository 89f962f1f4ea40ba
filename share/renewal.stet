// Prices another year for a home that's already insured, with any rise held to the book's cap.
must only panic explicitly

import time
import ./money { Usd, whole }
import ./pricing
import ./pricing { Home, NoPrice, Premium, Rating }
import ./rates { Cap, Rates }

// What a customer pays for one year, which the cap may have held below the full price. An imported
// premium wasn't worked out from its rating, so it may be on either side of that.
pub data Price { rating: Rating, premium: Premium, is_imported: Bool = false }
  where is_imported or premium <= rating.full_price()

// A new policy has no earlier premium, so the cap doesn't apply.
pub fn Price.full(rating: Rating) -> Price { Price { rating, premium: rating.full_price() } }

pub fn Price.held_back(self) -> Usd {
  claim result >= 0
  claim if @is_imported { result == 0 } else { @premium + result == @rating.full_price() }

  if @is_imported { 0 } else { @rating.full_price() - @premium }
}

// `home` is the home as it is now, and `year` is when the new cover starts.
pub fn renew(rates: Rates, last: Price, home: Home, year: time.Year) -> Price {
  spec is_unchanged = home == last.rating.home

  claim succeeds == (pricing.try_rate(rates, home, year) is not none)
  claim if succeeds { pricing.try_rate(rates, home, year) == result.rating }
  claim if succeeds {
    result.premium <= result.rating.full_price() and not result.is_imported
  }

  // An unchanged home's renewal never rises beyond the cap.
  claim if succeeds and is_unchanged {
    (result.premium - last.premium).units * 10_000 <= last.premium.units * rates.cap.units
  }

  // Nor does the insurer lose by it. It only charges less than the full price if one more cent
  // would break the cap.
  claim if succeeds and result.premium < result.rating.full_price() {
    (result.premium - last.premium + 0.01).units * 10_000 > last.premium.units * rates.cap.units
  }

  // A change to the home costs just what it adds to the full price. The rest of the rise is still
  // capped, and only as far as it has to be.
  claim if succeeds {
    as_it_was = pricing.price_as_it_was(rates, last.rating, year)
    added = max(0, (result.rating.full_price() - as_it_was).units)
    rest = (result.premium - last.premium).units - added
    allowed = last.premium.units * rates.cap.units
    rest * 10_000 <= allowed
      and (result.premium == result.rating.full_price() or (rest + 1) * 10_000 > allowed)
  }

  rating = pricing.rate(rates, home, year)

  // Only what a change to the home adds is outside the cap, so a small correction can't undo it.
  cost_of_changes = max(0, rating.full_price() - pricing.price_as_it_was(rates, last.rating, year))
  limit = last.premium + largest_rise(last.premium, rates.cap) + cost_of_changes
  Price { rating, premium: min(rating.full_price(), limit) }
}

// This rounds down, since the nearest cent could be over the cap.
fn largest_rise(premium: Premium, cap: Cap) -> Usd { Usd.units(premium.units * cap.units / whole) }

// Someone who reports a change to their home, beside someone with the same home who doesn't.
pub proof fn a_change_costs_only_what_it_adds(
  rates: Rates,
  last: Price,
  home: Home,
  year: time.Year,
) {
  claim if renew(rates, last, home, year) returns changed
      and renew(rates, last, last.rating.home, year) returns unchanged {
    added = changed.rating.full_price() - unchanged.rating.full_price()
    extra = changed.premium - unchanged.premium
    if added >= 0 { extra == added } else { added <= extra <= 0 }
  }
}

// An unchanged home, beside the same home under a book that only lacks the minimum. A minimum
// never takes its price away or lowers it, and never raises it to more than that minimum.
pub proof fn a_minimum_only_lifts_to_itself(rates: Rates, last: Price, year: time.Year) {
  spec home = last.rating.home

  claim if renew(Rates { ..rates, minimum: none }, last, home, year) returns plain {
    renew(rates, last, home, year) returns next
      and plain.premium <= next.premium
      and (next.premium == plain.premium or rates.minimum is some(least) and next.premium <= least)
  }
}

// To a screen, a home with no price is an answer to show, and not a failure.
pub type Offer = priced(Price) | unpriced(NoPrice)

pub fn first_offer(rates: Rates, home: Home, year: time.Year) -> Offer {
  claim match result {
    :priced(price) => pricing.try_rate(rates, home, year) == price.rating
      and price.premium == price.rating.full_price()
    :unpriced(_) => pricing.try_rate(rates, home, year) is none
  }

  :priced(Price.full(pricing.rate(rates, home, year) catch no_price { return :unpriced(no_price) }))
}

pub fn offer(rates: Rates, last: Price, home: Home, year: time.Year) -> Offer {
  claim if renew(rates, last, home, year) returns price {
    result == :priced(price)
  } else {
    result is :unpriced(_)
  }

  :priced(renew(rates, last, home, year) catch no_price { return :unpriced(no_price) })
}
