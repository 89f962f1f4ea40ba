// The part of `State.rules` that's about policies. Each rule is proved for every mutation.
import time { Date }
import server/saved_state { Tx }
import ../share/pricing
import ./policy { Correction, Origin, Policy, Term }
import ./roles { Role }
import ./state { State }

pub fn keep(before: State, after: State, edit tx: Tx) {
  policies = after.policies

  by_the_right_role = policies.all_changes(before.policies, (_, was, now) => {
    is_import = was is none and now?.latest.price.is_imported == true
    if is_import { tx.role >= Role.actuary.rank } else { tx.role == Role.agent.rank }
  })

  kept_roles = tx.keeps_rule(
    "only an actuary can import a policy, and only an agent can quote or change one",
    by_the_right_role,
  )
  proved require kept_roles

  keep_prices(before, after, edit tx)
  keep_renewal_prices(before, after, edit tx)
  keep_history(before, after, edit tx)
  keep_holders(before, after, edit tx)
  keep_imports(before, after, edit tx)
}

fn keep_prices(before: State, after: State, edit tx: Tx) {
  policies = after.policies

  is_enough = policies.all_changes(before.policies, (_, was, now) => {
    was is not none or meets_minimum(after, (now else return true).latest)
  })

  kept_minimum = tx.keeps_rule("no quote is saved for less than its book's minimum", is_enough)
  proved require kept_minimum

  is_current = policies.all_new_values(
    before.policies,
    policy => policy.latest,
    term => is_from_current_book(after, term),
  )
  kept_current = tx.keeps_rule("cover is only priced from the current book's tables", is_current)
  proved require kept_current

  is_full_price = policies.all_changes(before.policies, (_, was, now) => {
    price = (now else return true).latest.price
    was is not none or price.is_imported or price.premium == price.rating.full_price()
  })

  kept_full_price = tx.keeps_rule("a quoted policy pays the full price", is_full_price)
  proved require kept_full_price
}

// Between them, these allow a renewal just one premium.
fn keep_renewal_prices(before: State, after: State, edit tx: Tx) {
  policies = after.policies

  is_capped = policies.all_changes(before.policies, (_, was, now) => {
    is_within_cap(after, (was else return true).latest, (now else return true).latest)
  })

  kept_cap = tx.keeps_rule("an unchanged home's premium never rises beyond the cap", is_capped)
  proved require kept_cap

  keeps_its_cap = policies.all_changes(before.policies, (_, was, now) => {
    rises_no_further(after, (was else return true).latest, (now else return true).latest)
  })

  kept_ceiling =
    tx.keeps_rule("only what a change to a home adds is outside the cap", keeps_its_cap)
  proved require kept_ceiling

  is_paid_for = policies.all_changes(before.policies, (_, was, now) => {
    pays_enough(after, (was else return true).latest, (now else return true).latest)
  })

  kept_floor = tx.keeps_rule("only the cap takes anything off a renewal's full price", is_paid_for)
  proved require kept_floor
}

fn keep_history(before: State, after: State, edit tx: Tx) {
  policies = after.policies

  starts_afresh = policies.all_changes(before.policies, (_, was, now) => {
    was is not none or is_first_year(now else return true, time.date(tx.now))
  })

  kept_start = tx.keeps_rule(
    "a new policy has one year, which is neither too early nor too late",
    starts_afresh,
  )
  proved require kept_start

  is_in_order = policies.all_changes(before.policies, (_, was, now) => {
    follows(was else return true, now else return false, time.date(tx.now))
  })

  kept_order = tx.keeps_rule(
    "a saved year never changes, and the next is only added when it's due",
    is_in_order,
  )
  proved require kept_order

  stays_canceled = policies.all_changes(before.policies, (_, was, now) => {
    was?.cancellation is none or now?.cancellation == was?.cancellation
  })

  kept_canceled = tx.keeps_rule("canceling is final", stays_canceled)
  proved require kept_canceled
}

fn keep_holders(before: State, after: State, edit tx: Tx) {
  policies = after.policies

  is_insured_once = policies.all_changes(before.policies, (number, was, now) => {
    was?.holder.key() == now?.holder.key()
      or has_no_double(after, number, now else return true, time.date(tx.now))
  })

  kept_single =
    tx.keeps_rule("no customer gets a second active policy at one address", is_insured_once)
  proved require kept_single

  is_on_file = policies.all_changes(before.policies, (_, was, now) => {
    records_any_correction(was, now else return false, tx)
  })

  kept_file = tx.keeps_rule("each correction is recorded, and no record changes", is_on_file)
  proved require kept_file
}

fn keep_imports(before: State, after: State, edit tx: Tx) {
  policies = after.policies

  is_first = policies.all_changes(before.policies, (_, was, now) => {
    was is none or now?.latest == was?.latest or now?.latest.price.is_imported == false
  })

  kept_first = tx.keeps_rule("only a policy's first year can be imported", is_first)
  proved require kept_first

  is_imported_once = policies.all_changes(before.policies, (number, was, now) => {
    origin = now?.origin()
    if was is some(saved) { return origin == saved.origin() }
    is_only_import(after, number, origin else return true)
  })

  kept_once = tx.keeps_rule("no row is ever imported twice", is_imported_once)
  proved require kept_once
}

pub fn is_only_import(db: State, number: Int, origin: Origin) -> Bool {
  claim result == every other_number: Int {
    other_number == number or db.policies.row(other_number)?.origin() != origin
  }

  matches = db.policies.all_with_key(it => it.imported_as, origin.holder).to_list()
  matches.all(((other_number, other)) => other_number == number or other.origin() != origin)
}

fn records_any_correction(before: Policy?, now: Policy, tx: Tx) -> Bool {
  was = before else return now.corrections.is_empty()
  if now.holder == was.holder { return now.corrections == was.corrections }
  record = Correction { was: was.holder, now: now.holder, agent_id: tx.user_id, at: tx.now }
  now.corrections == was.corrections + [record]
}

pub fn has_no_double(db: State, number: Int, policy: Policy, today: Date) -> Bool {
  claim result
    == (not policy.status(today).is_active() or every other_number: Int {
      if other_number != number and db.policies.row(other_number) is some(other) {
        other.holder.key() != policy.holder.key() or not other.status(today).is_active()
      }
    })

  if not policy.status(today).is_active() { return true }
  matches = db.policies.all_with_key(it => it.holder, policy.holder.key()).to_list()
  matches.all(
    ((other_number, other)) => other_number == number or not other.status(today).is_active()
  )
}

fn is_from_current_book(db: State, term: Term) -> Bool {
  rating = term.price.rating
  term.book == db.books.size()
    and db.current_book() is some(book)
    and pricing.try_rate(book.contents.rates, rating.home, term.starts.year) == rating
}

// This reads the book itself, so that it doesn't rest on how a home is priced.
fn meets_minimum(db: State, first: Term) -> Bool {
  minimum = db.books.get(first.book)?.contents.rates.minimum else return true
  first.price.is_imported or first.price.premium >= minimum
}

// This multiplies out, so that it shares no rounding with the code that applies the cap.
fn is_within_cap(db: State, was: Term, now: Term) -> Bool {
  rise = now.price.premium - was.price.premium
  if rise <= 0 or now.price.rating.home != was.price.rating.home { return true }
  db.current_book() is some(book)
    and rise.units * 10_000 <= was.price.premium.units * book.contents.rates.cap.units
}

fn rises_no_further(db: State, was: Term, now: Term) -> Bool {
  now == was or (room_under_cap(db, was, now) else return false) >= 0
}

fn pays_enough(db: State, was: Term, now: Term) -> Bool {
  if now == was or now.price.premium == now.price.rating.full_price() { return true }
  (room_under_cap(db, was, now) else return false) < 10_000
}

// How much further a premium could have risen, in 10,000ths of a cent.
fn room_under_cap(db: State, was: Term, now: Term) -> Int? {
  rates = (try db.current_book()).contents.rates
  as_it_was = pricing.price_as_it_was(rates, was.price.rating, now.starts.year)
  added = max(0, now.price.rating.full_price() - as_it_was)
  rest_of_rise = now.price.premium - was.price.premium - added
  was.price.premium.units * rates.cap.units - rest_of_rise.units * 10_000
}

fn follows(was: Policy, now: Policy, today: Date) -> Bool {
  if now.latest == was.latest { return now.earlier == was.earlier }
  now.earlier == was.earlier + [was.latest]
    and was.cancellation is none
    and parts_of(now.latest.starts) == anniversary(was.latest.starts)
    and -30 <= time.days_between(today, now.latest.starts) <= 60
}

// A quoted year can't be over, but an imported one may be overdue.
fn is_first_year(policy: Policy, today: Date) -> Bool {
  starts = policy.latest.starts
  if not policy.earlier.is_empty() or time.days_between(today, starts) > 60 { return false }
  if not policy.latest.price.is_imported { return parts_of(today) < anniversary(starts) }
  (year, month, day) = anniversary(starts)
  Date.of(year, month, day) is some(ends) and time.days_between(ends, today) <= 30
}

// These rules work out their own dates, so that a slip in share/cover.stet can't change them too.
fn anniversary(day: Date) -> (Int, Int, Int) {
  (day.year + 1, day.month, if day.month == 2 { min(day.day, 28) } else { day.day })
}

fn parts_of(day: Date) -> (Int, Int, Int) { (day.year, day.month, day.day) }
