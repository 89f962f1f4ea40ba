// A policy as it's saved.
import time { Date }
import ../share/cover
import ../share/renewal { Price }

pub type HolderName = Text
  where not it.is_blank() and it.char_count() <= 100, "Enter a name of up to 100 characters."

pub type Address = Text
  where not it.is_blank() and it.char_count() <= 200, "Enter an address of up to 200 characters."

pub data Holder { name: HolderName, address: Address }

// One year of cover. `book` is the number of the rate book that priced it.
pub data Term { starts: Date, book: Int, price: Price, agent_id: Text, saved_at: Moment }

pub data Cancellation { agent_id: Text, at: Moment }

// `earlier` has the terms before the latest, oldest first.
pub data Policy {
  holder: Holder,
  latest: Term,
  earlier: List<Term> = [],
  cancellation: Cancellation? = none,
}

pub fn Policy.renews_on(self) -> Date { cover.renewal_date(@latest.starts) }

pub fn Policy.status(self, today: Date) -> cover.Status {
  if @cancellation is not none { return :canceled }
  cover.status(@latest.starts, is_renewal: not @earlier.is_empty(), today)
}
