// Tries a set of rates on the policies that are on file.
import time { Date }
import ./insured { Insured }
import ./money { Usd }
import ./rates { Rates }
import ./renewal
import ./renewal { Offer, Price }

pub table Outcome | label: Str {
  rises           | "Pays more"
  stays           | "Pays the same"
  falls           | "Pays less"
  no_price        | "No price"
}

// What one policy would be offered at its next renewal.
pub data Effect { policy: Insured, offer: Offer }

pub fn Effect.price(self) -> Price? {
  claim if @offer is :priced(price) { result == price } else { result is none }

  :priced(price) = @offer else return none
  price
}

pub fn Effect.outcome(self) -> Outcome {
  claim match result {
    :rises => @offer is :priced(next) and next.premium > @policy.price.premium
    :stays => @offer is :priced(next) and next.premium == @policy.price.premium
    :falls => @offer is :priced(next) and next.premium < @policy.price.premium
    :no_price => @offer is :unpriced(_)
  }

  change = (@price() else return :no_price).premium - @policy.price.premium
  if change > 0 { :rises } else if change < 0 { :falls } else { :stays }
}

// Each home is taken to be unchanged, and at the age that it will be when it renews.
pub fn try_rates(rates: Rates, policies: [Insured]) -> List<Effect> {
  spec running = policies.filter(policy => policy.status is not :lapsed | :canceled)

  // Each policy that hasn't ended is there once, with what its renewal would be offered.
  claim result.map(effect => effect.policy) == running
  claim every effect in result {
    last = effect.policy.price
    effect.offer == renewal.offer(rates, last, last.rating.home, effect.policy.renews_on.year)
  }

  policies.filter(policy => policy.status.is_active()).map(policy => Effect {
    policy,
    offer: renewal.offer(rates, policy.price, policy.price.rating.home, policy.renews_on.year),
  })
}

// A policy's number, its renewal date, its premium now and its premium then. Publishing sends one
// for every policy, so it's a tuple, which takes half as many bytes as a record.
pub type RenewalFigures = (Int, Date, Usd, Usd?)

pub fn Effect.figures(self) -> RenewalFigures {
  (@policy.number, @policy.renews_on, @policy.price.premium, @price()?.premium)
}

// `before` and `after` total the same policies, which are those that get a price. `lost` is what
// the others pay now.
pub data Summary {
  rising: Int = 0,
  staying: Int = 0,
  falling: Int = 0,
  unpriced: Int = 0,
  capped: Int = 0,
  before: Usd = 0,
  after: Usd = 0,
  held_back: Usd = 0,
  lost: Usd = 0,
}

pub fn Summary.priced(self) -> Int { @rising + @staying + @falling }

pub fn summarize(effects: [Effect]) -> Summary {
  claim result.rising == effects.count(it => it.outcome() is :rises)
  claim result.staying == effects.count(it => it.outcome() is :stays)
  claim result.falling == effects.count(it => it.outcome() is :falls)
  claim result.unpriced == effects.count(it => it.outcome() is :no_price)
  claim result.priced() == effects.count(it => it.offer is :priced(_))
  claim result.capped == effects.count(it => it.offer is :priced(next) and next.held_back() > 0)
  claim result.before
    == effects.sum(it => if it.offer is :priced(_) { it.policy.price.premium } else { 0 })
  claim result.after == effects.sum(it => it.price()?.premium else 0)
  claim result.held_back == effects.sum(it => it.price()?.held_back() else 0)

  // No policy, and no cent that's paid now, is left out or counted twice.
  claim result.rising + result.staying + result.falling + result.unpriced == effects.size
  claim result.before + result.lost == effects.sum(it => it.policy.price.premium)

  var summary = Summary {}
  for effect in effects { summary.add(effect) }
  summary
}

fn Summary.add(edit self, effect: Effect) {
  match effect.outcome() {
    :rises => @rising += 1
    :stays => @staying += 1
    :falls => @falling += 1
    :no_price => @unpriced += 1
  }

  if effect.price() is some(price) {
    @before += effect.policy.price.premium
    @after += price.premium
    @held_back += price.held_back()
    if price.held_back() > 0 { @capped += 1 }
  } else {
    @lost += effect.policy.price.premium
  }
}
