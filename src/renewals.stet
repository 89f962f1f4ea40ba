// Adds a year to a policy.
import calls { Seen }
import time { Date }
import server/backend { Tx }
import ../share/pricing { Home }
import ../share/renewal
import ../share/renewal { Offer }
import ./access
import ./books
import ./policy { Policy, Term }
import ./roles { Role }
import ./state { State }

// `starts` says which year the agent was offered, so that it can't be taken for a later one.
export mutation renew(
  edit db: State,
  edit tx: Tx,
  number: Int,
  book: Seen<Int>,
  starts: Date,
  home: Home,
) {
  spec shown = offer_shown(old db, number, book.value, starts, home)

  // An offer from a book that has been replaced is never saved.
  claim if succeeds { book.value == old db.books.size() }

  // What's saved is the year and the home that the agent sent, at the price that they were shown.
  claim if succeeds {
    db.policies.row(number) is some(saved)
      and saved.latest.starts == starts
      and saved.latest.price.rating.home == home
      and shown == :priced(saved.latest.price)
      and saved.holder == (old db.policies.row(number))?.holder
      and saved.cancellation is none
  }

  claim db.policies.differs_only_at(old db.policies, number)

  // No valid renewal is refused.
  claim succeeds
    == (tx.role == Role.agent.rank
      and book.value == old db.books.size()
      and old db.policies.row(number) is some(was)
      and was.cancellation is none
      and starts == was.renews_on()
      and -30 <= time.days_between(time.date(tx.now), starts) <= 60
      and shown is some(:priced(_)))

  var policy = access.policy_to_change(db, tx, number)
  if starts != policy.renews_on() { fail calls.invalid("This policy has already been renewed.") }
  if policy.status(time.date(tx.now)).renewal_problem() is some(problem) {
    fail calls.invalid(problem)
  }

  rates = books.rates_as_quoted(db, book)
  price = renewal.renew(rates, policy.latest.price, home, starts.year) catch no_price {
    fail calls.invalid(no_price.refusal())
  }

  policy.earlier.push(policy.latest)
  policy.latest = Term { starts, book: book.value, price, agent_id: tx.user_id, saved_at: tx.now }
  db.policies.put(number, policy)
}

// This is the call that the renewal screen shows.
spec fn offer_shown(db: State, number: Int, book: Int, starts: Date, home: Home) -> Offer? {
  rates = (try db.books.row(book)).contents.rates
  renewal.offer(rates, (try db.policies.row(number)).latest.price, home, starts.year)
}
