// The policies on file.
import time { Date }
import server/backend { Now, User }
import ../share/cover { Status }
import ../share/explanation { Step, explain }
import ../share/insured { Insured }
import ../share/money { Usd }
import ../share/renewal { Price }
import ./access
import ./account
import ./policy
import ./policy { Term }
import ./state { State }

pub type Holder = policy.Holder

// `steps` lead to its premium from the one before, and are empty for a first year.
pub data Year {
  key starts: Date,
  book: Int,
  book_name: Text,
  price: Price,
  premium_before: Usd?,
  steps: List<Step>,
  agent: Text,
  saved_at: Moment,
}

// `earlier` has the years before the latest, oldest first.
pub data PolicyFile {
  number: Int,
  holder: Holder,
  status: Status,
  latest: Year,
  earlier: List<Year>,
}

export query list(_user: User, db: State, now: Now) -> List<Insured> { all(db, time.date(now)) }

pub fn all(db: State, today: Date) -> List<Insured> {
  db.policies.all().map(row => {
    saved = row.value()
    Insured {
      number: row.key(),
      name: saved.holder.name,
      address: saved.holder.address,
      status: saved.status(today),
      renews_on: saved.renews_on(),
      price: saved.latest.price,
    }
  })
}

export query one(_user: User, db: State, now: Now, number: Int) -> PolicyFile {
  saved = access.policy(db, number)
  PolicyFile {
    number,
    holder: saved.holder,
    status: saved.status(time.date(now)),
    latest: shown_year(db, saved.latest, saved.earlier.last()?.price),
    earlier: List.filled_by(
      saved.earlier.size,
      i => shown_year(db, saved.earlier[i], saved.earlier.get(i - 1)?.price),
    ),
  }
}

fn shown_year(db: State, term: Term, before: Price?) -> Year {
  book = db.books.get(term.book) else panic("a published book is never removed")
  Year {
    starts: term.starts,
    book: term.book,
    book_name: book.contents.name,
    price: term.price,
    premium_before: before?.premium,
    steps: if before is some(last) { explain(book.contents.rates, last, term.price) } else { [] },
    agent: account.name_of(db, term.agent_id),
    saved_at: term.saved_at,
  }
}
