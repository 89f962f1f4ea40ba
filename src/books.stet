// The published rate books, which everyone who is signed in may read, and the rates that cover is
// priced from.
import calls { Seen }
import server/backend { User }
import ../share/rates { Rates, no_book_yet }
import ./account
import ./state { State }

// A page works out prices from this, and one that was opened before an upgrade skips any figure
// that it doesn't know. So when `Rates` gains one, rename a field here, and such a page asks for a
// reload instead. `publisher` was `published_by` until there were minimums.
pub data ShownBook {
  key number: Int,
  name: Text,
  note: Text,
  rates: Rates,
  publisher: Text,
  published_at: Moment,
}

// Gives the newest first, which is the current one.
export query list(_user: User, db: State) -> List<ShownBook> {
  db.books.all().reversed().map(row => shown(db, row.key(), row.value()))
}

export query current(_user: User, db: State) -> ShownBook? {
  // A screen prices from these rates, and names this number when it saves.
  claim succeeds and result?.rates == db.books.row(db.books.size())?.contents.rates
  claim if succeeds and result is some(book) { book.number == db.books.size() }

  shown(db, db.books.size(), try db.current_book())
}

fn shown(db: State, number: Int, saved: state.Book) -> ShownBook {
  ShownBook {
    number,
    name: saved.contents.name,
    note: saved.contents.note,
    rates: saved.contents.rates,
    publisher: account.name_of(db, saved.actuary_id),
    published_at: saved.published_at,
  }
}

pub fn current_rates(db: State) -> Rates {
  db.current_book()?.contents.rates else fail calls.invalid(no_book_yet)
}

// Refuses a quote or a renewal whose book has since been replaced.
pub fn rates_as_quoted(db: State, quoted_from: Seen<Int>) -> Rates {
  rates = current_rates(db)
  quoted_from.check_unchanged(
    db.books.size(),
    message: "The rate book has been replaced since this quote was made. Check the new price, and save again.",
  )

  rates
}
