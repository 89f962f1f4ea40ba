// Tries a set of rates on the policies that are on file.
import ./insured { Insured }
import ./money { Usd }
import ./rates { Rates }
import ./renewal
import ./renewal { Offer, Price }

pub table Outcome | label: Str {
  rises           | "Pays more"
  stays           | "Pays the same"
  falls           | "Pays less"
  no_price        | "No price"
}

// What one policy would be offered at its next renewal.
pub data Effect { policy: Insured, offer: Offer }

pub fn Effect.price(self) -> Price? {
  :priced(price) = @offer else return none
  price
}

pub fn Effect.outcome(self) -> Outcome {
  change = (@price() else return :no_price).premium - @policy.price.premium
  if change > 0 { :rises } else if change < 0 { :falls } else { :stays }
}

// Each home is taken to be unchanged, and at the age that it will be when it renews.
pub fn try_rates(rates: Rates, policies: [Insured]) -> List<Effect> {
  policies.filter(policy => policy.status.is_active()).map(policy => Effect {
    policy,
    offer: renewal.offer(rates, policy.price, policy.price.rating.home, policy.renews_on.year),
  })
}

// `before` and `after` total the same policies, which are those that get a price. `lost` is what
// the others pay now.
pub data Summary {
  rising: Int = 0,
  staying: Int = 0,
  falling: Int = 0,
  unpriced: Int = 0,
  capped: Int = 0,
  before: Usd = 0,
  after: Usd = 0,
  held_back: Usd = 0,
  lost: Usd = 0,
}

pub fn summarize(effects: [Effect]) -> Summary {
  var summary = Summary {}
  for effect in effects { summary.add(effect) }
  summary
}

fn Summary.add(edit self, effect: Effect) {
  match effect.outcome() {
    :rises => @rising += 1
    :stays => @staying += 1
    :falls => @falling += 1
    :no_price => @unpriced += 1
  }

  if effect.price() is some(price) {
    @before += effect.policy.price.premium
    @after += price.premium
    @held_back += price.held_back()
    if price.held_back() > 0 { @capped += 1 }
  } else {
    @lost += effect.policy.price.premium
  }
}
