// Proves that what a draft shows for a policy is what it then pays. Nothing calls this code.
import calls { Seen }
import time
import server/backend { Now, Tx, User }
import ../share/impact
import ../share/renewal
import ./policies
import ./publishing
import ./publishing { Review }
import ./renewals
import ./roles { Role }
import ./state { State }

// The actuary looks at one line of a draft's preview and publishes, and an agent renews that policy
// unchanged while it's due. It's saved at the price that was shown, or refused if that was none.
pub fn preview_comes_true(
  edit db: State,
  actuary: User,
  looked_at: Now,
  review: Seen<Review>,
  line: Int,
  edit publication: Tx,
  edit sale: Tx,
) -> Bool fails nothing {
  claim result

  insured = policies.list(actuary, db, looked_at) catch _ { return false }
  preview = impact.try_rates(review.value.version.contents.rates, insured)
  shown = preview.get(line) else return true
  prove preview.map(effect => effect.policy)[line] == shown.policy
  prove insured.has(shown.policy) and shown.policy.status.is_active()
  prove db.policies.row(shown.policy.number) is some(was)
    and was.latest.price == shown.policy.price
    and was.cancellation is none
    and was.renews_on() == shown.policy.renews_on
  book = publishing.publish(actuary, edit db, edit publication, review) catch _ { return true }

  (number, starts) = (shown.policy.number, shown.policy.renews_on)
  is_due = -30 <= time.days_between(time.date(sale.now), starts) <= 60
  if sale.role != Role.agent.rank or not is_due { return true }

  home = shown.policy.price.rating.home
  prove shown.offer
    == renewal.offer(review.value.version.contents.rates, shown.policy.price, home, starts.year)
  renewals.renew(edit db, edit sale, number, Seen.of(book), starts, home) catch _ {
    return shown.outcome() is :no_price
  }

  db.policies.get(number) is some(saved) and shown.price() == saved.latest.price
}

// Whatever happens between a review and its publication, the same customers are then due the same
// changes on the same dates, or else it's refused.
pub fn nobody_goes_unreviewed(
  edit at_review: State,
  edit at_publication: State,
  actuary: User,
  review: Seen<Review>,
  line: Int,
  edit earlier: Tx,
  edit later: Tx,
) -> Bool fails nothing {
  claim result

  rates = review.value.version.contents.rates
  preview = impact.try_rates(rates, policies.all(at_review, time.date(earlier.now)))
  effects = impact.try_rates(rates, policies.all(at_publication, time.date(later.now)))

  // The review was up to date when it was made, and it's still accepted later.
  _ = publishing.publish(actuary, edit at_review, edit earlier, review) catch _ { return true }
  _ = publishing.publish(actuary, edit at_publication, edit later, review) catch _ { return true }

  if preview.size != effects.size { return false }
  (shown, actual) = (preview.get(line) else return true, effects[line])
  shown.policy.number == actual.policy.number
    and shown.policy.renews_on == actual.policy.renews_on
    and shown.policy.price.premium == actual.policy.price.premium
    and shown.price()?.premium == actual.price()?.premium
}
