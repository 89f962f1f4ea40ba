// Puts existing policies on file at what they really pay. That sets prices, so it's for actuaries.
import calls { Seen }
import time
import server/backend { Now, Staff, Tx }
import ../share/pricing
import ../share/renewal { Price }
import ./access
import ./policy { Policy, Term }
import ./sheet
import ./sheet { Entry }
import ./state { State }
import ./verdicts
import ./verdicts { Preview }

export query preview(_: Staff, db: State, now: Now, text: Text) -> Preview {
  verdicts.preview(db, sheet.read_rows(text), time.date(now))
}

// Saves the ready rows, and returns the first one's policy number. The rest follow it.
export mutation confirm(_: Staff, edit db: State, edit tx: Tx, seen: Seen<Preview>) -> Int {
  access.check_importer(tx.role)
  current = verdicts.preview(db, seen.value.lines.map(line => line.row), time.date(tx.now))
  seen.check_unchanged(current, message: what_changed(seen.value, current))
  entries = current.ready_entries()
  if entries.is_empty() { fail calls.invalid("No row is ready to import.") }

  first = db.next_policy_number()
  new_policies = entries.map(entry => policy_for(db, tx, entry))
  for i, policy in new_policies { db.policies.insert(first + i, policy) }
  first
}

fn what_changed(seen: Preview, now: Preview) -> Literal {
  if seen.book != now.book {
    "Nothing was imported, since another rate book has just been published. Look at the preview again."
  } else {
    "Nothing was imported, since a row's verdict or warning has changed. Look at the preview again."
  }
}

// The rating is what its first renewal will be explained from.
fn policy_for(db: State, tx: Tx, entry: Entry) -> Policy {
  rates = db.current_book()?.contents.rates else panic("a preview needs a book")
  rating =
    pricing.try_rate(rates, entry.home, entry.starts.year) else panic("a ready row has a price")
  latest = Term {
    starts: entry.starts,
    book: db.books.size(),
    price: Price { rating, premium: entry.premium, is_imported: true },
    agent_id: tx.user_id,
    saved_at: tx.now,
  }

  Policy { holder: entry.holder, latest }
}
