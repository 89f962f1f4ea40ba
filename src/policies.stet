// The policies on file.
import time { Date }
import server/backend { User }
import ../share/renewal { Price }
import ./access
import ./account
import ./policy
import ./policy { Term }
import ./state { State }

pub type Holder = policy.Holder

pub data Year {
  key starts: Date,
  book: Int,
  book_name: Text,
  price: Price,
  agent: Text,
  saved_at: Moment,
}

// `earlier` has the years before the latest, oldest first.
pub data PolicyFile { number: Int, holder: Holder, latest: Year, earlier: List<Year> }

export query one(_user: User, db: State, number: Int) -> PolicyFile {
  saved = access.policy(db, number)
  PolicyFile {
    number,
    holder: saved.holder,
    latest: shown_year(db, saved.latest),
    earlier: saved.earlier.map(term => shown_year(db, term)),
  }
}

fn shown_year(db: State, term: Term) -> Year {
  book = db.books.get(term.book) else panic("a published book is never removed")
  Year {
    starts: term.starts,
    book: term.book,
    book_name: book.contents.name,
    price: term.price,
    agent: account.name_of(db, term.agent_id),
    saved_at: term.saved_at,
  }
}
