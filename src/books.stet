// The published rate books, which everyone who is signed in may read.
import server/backend { User }
import ../share/rates { Rates }
import ./account
import ./state { State }

pub data Book {
  key number: Int,
  name: Text,
  note: Text,
  rates: Rates,
  published_by: Text,
  published_at: Moment,
}

// Gives the newest first, which is the current one.
export query list(_user: User, db: State) -> List<Book> {
  db.books.all().reversed().map(row => shown(db, row.key(), row.value()))
}

export query current(_user: User, db: State) -> Book? {
  // A screen prices from these rates, and names this number when it saves.
  claim succeeds and result?.rates == db.books.row(db.books.size())?.contents.rates
  claim if succeeds and result is some(book) { book.number == db.books.size() }

  shown(db, db.books.size(), try db.current_book())
}

fn shown(db: State, number: Int, saved: state.Book) -> Book {
  Book {
    number,
    name: saved.contents.name,
    note: saved.contents.note,
    rates: saved.contents.rates,
    published_by: account.name_of(db, saved.actuary_id),
    published_at: saved.published_at,
  }
}
