// A policy as it's saved, and the indexes that find it.
import time { Date }
import server/store
import ../share/cover
import ../share/money { Usd }
import ../share/pricing { Home }
import ../share/renewal { Price }
import ./matching { CustomerKey, match_key }

pub type HolderName = Text
  where not it.is_blank() and it.char_count() <= 100, "Enter a name of up to 100 characters."

pub type Address = Text
  where not it.is_blank() and it.char_count() <= 200, "Enter an address of up to 200 characters."

pub data Holder { name: HolderName, address: Address }

pub fn Holder.key(self) -> CustomerKey { CustomerKey(@name, @address) }

// One year of cover. `book` is the number of the rate book that priced it. An imported year has the
// book that was current then, and its `agent_id` is the actuary's.
pub data Term { starts: Date, book: Int, price: Price, agent_id: Text, saved_at: Moment }

pub data Cancellation { agent_id: Text, at: Moment }

pub data Correction { was: Holder, now: Holder, agent_id: Text, at: Moment }

// `earlier` has the terms before the latest. Those and the corrections are oldest first.
pub data Policy {
  holder: Holder,
  latest: Term,
  earlier: List<Term> = [],
  cancellation: Cancellation? = none,
  corrections: List<Correction> = [],
}

pub fn Policy.renews_on(self) -> Date { cover.renewal_date(@latest.starts) }

pub fn Policy.status(self, today: Date) -> cover.Status {
  if @cancellation is not none { return :canceled }
  cover.status(@latest.starts, is_renewal: not @earlier.is_empty(), today)
}

// Two rows of a sheet with the same origin are the same row.
pub data Origin { holder: CustomerKey, home: Home, starts: Date, premium: Usd }

// The row that a policy was imported from, whatever has happened to it since.
pub fn Policy.origin(self) -> Origin? {
  // This is a policy as it's first saved. `State.rules` says that its origin never changes.
  claim if @earlier.is_empty() and @corrections.is_empty() {
    (starts, price) = (@latest.starts, @latest.price)
    as_saved = Origin {
      holder: @holder.key(),
      home: price.rating.home,
      starts,
      premium: price.premium,
    }

    if price.is_imported { result == as_saved } else { result is none }
  }

  first = @earlier.first() else @latest
  if not first.price.is_imported { return none }
  Origin {
    holder: (@corrections.first()?.was else @holder).key(),
    home: first.price.rating.home,
    starts: first.starts,
    premium: first.price.premium,
  }
}

// These aren't unique, since ended policies stay on file, and so do any that matched before that
// was refused.
pub data PolicyIndexes {
  holder: store.Index<CustomerKey>,
  address: store.Index<Text>,
  imported_as: store.Index<CustomerKey>,
}

pub PolicyIndexes is store.Indexes<Int, Policy> {
  fn add_keys(edit self, _number: Int, policy: Policy) {
    @holder.add(policy.holder.key())
    @address.add(match_key(policy.holder.address))
    if policy.origin() is some(origin) { @imported_as.add(origin.holder) }
  }
}
