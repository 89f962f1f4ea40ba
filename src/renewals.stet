// Adds a year to a policy.
import calls { Seen }
import time { Date }
import server/backend { Tx }
import ../share/pricing { Home }
import ../share/renewal
import ./access
import ./policy { Term }
import ./quotes
import ./state { State }

// `starts` says which year the agent was offered, so that it can't be taken for a later one.
export mutation renew(
  edit db: State,
  edit tx: Tx,
  number: Int,
  book: Seen<Int>,
  starts: Date,
  home: Home,
) {
  // An offer from a book that has been replaced is never saved.
  claim if succeeds { book.value == old db.books.size() }

  var policy = access.policy_to_change(db, tx, number)
  if starts != policy.renews_on() { fail calls.invalid("This policy has already been renewed.") }
  if policy.status(time.date(tx.now)).renewal_problem() is some(problem) {
    fail calls.invalid(problem)
  }

  rates = quotes.current_rates(db, book)
  price = renewal.renew(rates, policy.latest.price, home, starts.year) catch no_price {
    fail quotes.refusal(no_price)
  }

  policy.earlier.push(policy.latest)
  policy.latest = Term { starts, book: book.value, price, agent_id: tx.user_id, saved_at: tx.now }
  db.policies.put(number, policy)
}
