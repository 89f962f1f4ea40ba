// Saves what an agent has quoted. The page never sends a price, but only which book it was using.
import calls { Seen }
import time { Date }
import server/backend { Tx }
import ../share/cover
import ../share/pricing
import ../share/pricing { Home }
import ../share/renewal { Price, first_offer }
import ./access
import ./books
import ./matching
import ./policy { Holder, Policy, Term }
import ./roles { Role }
import ./state { State }

pub data Application { holder: Holder, home: Home, starts: Date }

// Returns the new policy's number.
export mutation save(
  edit db: State,
  edit tx: Tx,
  book: Seen<Int>,
  application: Application,
) -> Int {
  // This is the call that the quote screen shows.
  spec shown = (old db.books.row(book.value)).map(
    it => first_offer(it.contents.rates, application.home, application.starts.year)
  )

  // A quote from a book that has been replaced is never saved.
  claim if succeeds { book.value == old db.books.size() }

  // What's saved is what the agent sent, at the price that they were shown.
  claim if succeeds {
    db.policies.row(result) is some(saved)
      and saved.holder == application.holder
      and saved.latest.starts == application.starts
      and saved.latest.price.rating.home == application.home
      and shown == :priced(saved.latest.price)
      and saved.cancellation is none
  }

  claim if succeeds {
    (old db.policies).row(result) is none and db.policies.differs_only_at(old db.policies, result)
  }

  // No valid quote is refused.
  claim succeeds
    == (tx.role == Role.agent.rank
      and book.value == old db.books.size()
      and cover.start_problem(application.starts, time.date(tx.now)) is none
      and shown is some(:priced(_))
      and not matching.is_insured(old db, application.holder, time.date(tx.now)))

  access.check_agent(tx.role)
  rates = books.rates_as_quoted(db, book)
  Application { holder, home, starts } = application
  if cover.start_problem(starts, time.date(tx.now)) is some(problem) {
    fail calls.invalid(problem, field: "starts")
  }

  rating = pricing.rate(rates, home, starts.year) catch no_price {
    fail calls.invalid(no_price.refusal())
  }

  matching.check_not_insured(db, holder, time.date(tx.now))

  number = db.next_policy_number()
  latest = Term {
    starts,
    book: book.value,
    price: Price.full(rating),
    agent_id: tx.user_id,
    saved_at: tx.now,
  }

  db.policies.insert(number, Policy { holder, latest })
  number
}
