// The published rate books, which everyone who is signed in may read.
import server/backend { User }
import ../share/rates { Rates }
import ./account
import ./state { State }

pub data Book {
  key number: Int,
  name: Text,
  note: Text,
  rates: Rates,
  published_by: Text,
  published_at: Moment,
}

// Gives the newest first, which is the current one.
export query list(_user: User, db: State) -> List<Book> {
  db.books.all().reversed().map(row => shown(db, row.key(), row.value()))
}

export query current(_user: User, db: State) -> Book? {
  shown(db, db.books.size(), try db.current_book())
}

fn shown(db: State, number: Int, saved: state.Book) -> Book {
  Book {
    number,
    name: saved.contents.name,
    note: saved.contents.note,
    rates: saved.contents.rates,
    published_by: account.name_of(db, saved.actuary_id),
    published_at: saved.published_at,
  }
}
