// Puts existing policies on file at what they really pay. That sets prices, so it's for actuaries.
import calls { Seen }
import time { Date }
import server/backend { Now, Staff, Tx }
import ../share/pricing
import ../share/renewal { Price }
import ./access
import ./policy { Policy, Term }
import ./policy_rules
import ./roles { Role }
import ./sheet
import ./sheet { Row }
import ./state { State }
import ./verdicts
import ./verdicts { Preview }

export query preview(_: Staff, db: State, now: Now, text: Text) -> Preview {
  verdicts.preview(db, sheet.read_rows(text), time.date(now))
}

// Saves the ready rows, and returns the first one's policy number. The rest follow it.
export mutation confirm(_: Staff, edit db: State, edit tx: Tx, seen: Seen<Preview>) -> Int {
  spec shown_rows = seen.value.lines.map(line => line.row)
  spec shown_ready = seen.value.lines.filter(line => line.verdict is :ready(_))

  // It's saved exactly when the book and every verdict and warning are still as they were shown.
  claim succeeds
    == (tx.role >= Role.actuary.rank
      and verdicts.preview(old db, shown_rows, time.date(tx.now)) returns now
      and now == seen.value
      and not shown_ready.is_empty())

  // Each row that was shown as ready becomes a policy, in order, under the next numbers.
  claim if succeeds {
    result == 1001 + old db.policies.size() and every i, line in shown_ready {
      old db.policies.row(result + i) is none
        and db.policies.row(result + i) is some(saved)
        and is_saved_as(line.row, saved, tx)
    }
  }

  // Nothing else is added or changed.
  claim every number: Int {
    (succeeds and result <= number < result + shown_ready.size)
      or identical(db.policies.row(number), old db.policies.row(number))
  }

  // No new policy insures a customer twice, or comes from a row that another came from.
  claim every number: Int {
    if old db.policies.row(number) is none { is_insured_once(db, number, time.date(tx.now)) }
  }

  claim every number: Int {
    if old db.policies.row(number) is none { is_imported_once(db, number) }
  }

  // `Staff` turns agents away before this runs. But `State.rules` goes by the transaction's role,
  // so its proof needs that one checked too.
  access.check_importer(tx.role)
  current = verdicts.preview(db, seen.value.lines.map(line => line.row), time.date(tx.now))
  seen.check_unchanged(current, message: what_changed(seen.value, current))
  ready = current.lines.filter(line => line.verdict is :ready(_))
  if ready.is_empty() { fail calls.invalid("No row is ready to import.") }

  add_policies(edit db, tx, ready.map(line => line.row))
}

// These two say that a policy, if there is one, passes a check of `State.rules`. The proofs of
// those rules need that from `confirm`. `if f() returns passes { passes }` means "f() is true,
// unless it panics". A plain `f()` would also claim that it never does, which the prover can't
// show.
spec fn is_insured_once(db: State, number: Int, today: Date) -> Bool {
  if db.policies.row(number) is some(added)
      and policy_rules.has_no_double(db, number, added, today) returns passes {
    passes
  }
}

spec fn is_imported_once(db: State, number: Int) -> Bool {
  if db.policies.row(number) is some(added)
      and added.origin() returns some(origin)
      and policy_rules.is_only_import(db, number, origin) returns passes {
    passes
  }
}

spec fn is_saved_as(row: Row, saved: Policy, tx: Tx) -> Bool {
  year = saved.latest
  row.cells is :valid(entry)
    and identical(saved, Policy { holder: entry.holder, latest: year })
    and (year.starts, year.price.rating.home) == (entry.starts, entry.home)
    and year.price.premium == entry.premium
    and year.price.is_imported
    and (year.agent_id, year.saved_at) == (tx.user_id, tx.now)
}

fn what_changed(seen: Preview, now: Preview) -> Literal {
  if seen.book != now.book {
    "Nothing was imported, since another rate book has just been published. Look at the preview again."
  } else {
    "Nothing was imported, since a row's verdict or warning has changed. Look at the preview again."
  }
}

// The rating is what its first renewal will be explained from.
fn policy_for(db: State, tx: Tx, row: Row) -> Policy {
  :valid(entry) = row.cells else panic("a ready row is valid")
  rates = db.current_book()?.contents.rates else panic("a preview needs a book")
  rating =
    pricing.try_rate(rates, entry.home, entry.starts.year) else panic("a ready row has a price")
  latest = Term {
    starts: entry.starts,
    book: db.books.size(),
    price: Price { rating, premium: entry.premium, is_imported: true },
    agent_id: tx.user_id,
    saved_at: tx.now,
  }

  Policy { holder: entry.holder, latest }
}

// Returns the first one's number.
fn add_policies(edit db: State, tx: Tx, rows: [Row]) -> Int {
  spec today = time.date(tx.now)

  proved require every row in rows { verdicts.is_importable(db, row, today) }
  proved require every i, row in rows {
    every j, other in rows { i == j or row.key() != other.key() }
  }

  claim result == old db.next_policy_number()
  claim every number: Int {
    if result <= number < result + rows.size {
      old db.policies.row(number) is none
        and db.policies.row(number) is some(saved)
        and is_saved_as(rows[number - result], saved, tx)
    } else {
      identical(db.policies.row(number), old db.policies.row(number))
    }
  }

  // No row is imported twice.
  claim every number in result..result + rows.size {
    every other_number: Int {
      if other_number != number
          and db.policies.row(number) is some(added)
          and db.policies.row(other_number) is some(other)
          and added.origin() returns origin
          and other.origin() returns other_origin {
        origin != other_origin
      }
    }
  }

  // Nobody is insured twice.
  claim every number in result..result + rows.size {
    every other_number: Int {
      if other_number != number
          and db.policies.row(number) is some(added)
          and db.policies.row(other_number) is some(other)
          and added.holder.key() returns key
          and other.holder.key() returns other_key
          and other.status(today) returns status {
        key != other_key or not status.is_active()
      }
    }
  }

  first = db.next_policy_number()
  for i, row in rows {
    invariant every number: Int {
      if first <= number < first + i {
        old db.policies.row(number) is none
          and db.policies.row(number) is some(saved)
          and is_saved_as(rows[number - first], saved, tx)
      } else {
        identical(db.policies.row(number), old db.policies.row(number))
      }
    }

    db.policies.insert(first + i, policy_for(db, tx, row))
  }

  first
}
