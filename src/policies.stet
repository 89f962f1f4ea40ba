// The policies on file.
import calls { Edit, Seen }
import time { Date }
import server/backend { Now, Tx, User }
import ../share/cover
import ../share/cover { Status }
import ../share/explanation { Step, explain }
import ../share/insured { Insured }
import ../share/money { Usd }
import ../share/renewal { Price }
import ./access
import ./account
import ./matching
import ./policy
import ./policy { Cancellation, Correction, Term }
import ./roles { Role }
import ./state { State }

pub type Holder = policy.Holder

// `steps` lead to its premium from the one before, and are empty for a first year. If that was
// imported, `agent` is the actuary who did it.
pub data Year {
  key starts: Date,
  book: Int,
  book_name: Text,
  price: Price,
  premium_before: Usd?,
  steps: List<Step>,
  agent: Text,
  saved_at: Moment,
}

// `earlier` has the years before the latest, oldest first. The corrections are newest first.
pub data PolicyFile {
  number: Int,
  holder: Holder,
  status: Status,
  latest: Year,
  earlier: List<Year>,
  canceled: Canceled?,
  corrections: List<Corrected>,
}

pub data Canceled { agent: Text, at: Moment }
pub data Corrected { was: Holder, now: Holder, agent: Text, at: Moment }

// A policy as an agent saw it when they chose to cancel it. `starts` is its latest year's.
pub data PolicyAsSeen { number: Int, holder: Holder, starts: Date }

export query list(_user: User, db: State, now: Now) -> List<Insured> {
  claim succeeds and result == all(db, time.date(now))

  all(db, time.date(now))
}

pub fn all(db: State, today: Date) -> List<Insured> {
  // Each saved policy is listed once, as it stands today.
  claim result.size == db.policies.size()
  claim every i, listed in result {
    (number, saved) = db.policies.entries()[i]
    listed.number == number
      and listed.name == saved.holder.name
      and listed.address == saved.holder.address
      and listed.price == saved.latest.price
      and listed.renews_on == cover.renewal_date(saved.latest.starts)
      and listed.status.is_active()
        == (saved.cancellation is none and time.days_between(listed.renews_on, today) <= 30)
  }

  db.policies.all().to_list().map(((number, saved)) => Insured {
    number,
    name: saved.holder.name,
    address: saved.holder.address,
    status: saved.status(today),
    renews_on: saved.renews_on(),
    price: saved.latest.price,
  })
}

export query one(_user: User, db: State, now: Now, number: Int) -> PolicyFile {
  // Each year is explained from the one just before it, by the book that priced it.
  claim if succeeds {
    db.policies.row(number) is some(saved)
      and shows(db, result.latest, saved.latest, saved.earlier.last())
      and result.earlier.size == saved.earlier.size
      and every i, year in result.earlier {
        shows(db, year, saved.earlier[i], saved.earlier[..i].last())
      }
  }

  // Every correction is there as it was recorded, newest first.
  claim if succeeds {
    db.policies.row(number) is some(saved)
      and result.corrections.size == saved.corrections.size
      and every i, shown in result.corrections {
        record = saved.corrections[saved.corrections.size - 1 - i]
        (shown.was, shown.now, shown.at) == (record.was, record.now, record.at)
          and shown.agent == account.name_of(db, record.agent_id)
      }
  }

  saved = access.policy(db, number)
  PolicyFile {
    number,
    holder: saved.holder,
    status: saved.status(time.date(now)),
    latest: shown_year(db, saved.latest, saved.earlier.last()?.price),
    earlier: List.filled_by(
      saved.earlier.size,
      i => shown_year(db, saved.earlier[i], saved.earlier.get(i - 1)?.price),
    ),
    canceled: saved.cancellation.map(it => Canceled {
      agent: account.name_of(db, it.agent_id),
      at: it.at,
    }),
    corrections: saved.corrections.reversed().map(it => Corrected {
      was: it.was,
      now: it.now,
      agent: account.name_of(db, it.agent_id),
      at: it.at,
    }),
  }
}

spec fn shows(db: State, year: Year, term: Term, before: Term?) -> Bool {
  if year.starts != term.starts or year.price != term.price { return false }
  last = before?.price else return year.premium_before is none and year.steps.is_empty()
  year.premium_before == last.premium
    and db.books.row(term.book) is some(book)
    and year.steps == explain(book.contents.rates, last, term.price)
}

fn shown_year(db: State, term: Term, before: Price?) -> Year {
  book = db.books.get(term.book) else panic("a published book is never removed")
  Year {
    starts: term.starts,
    book: term.book,
    book_name: book.contents.name,
    price: term.price,
    premium_before: before?.premium,
    steps: if before is some(last) { explain(book.contents.rates, last, term.price) } else { [] },
    agent: account.name_of(db, term.agent_id),
    saved_at: term.saved_at,
  }
}

export mutation correct(edit db: State, edit tx: Tx, number: Int, change: Edit<Holder>) -> Holder {
  // Only this policy's name and address change, and its record of them, which `State.rules` covers.
  claim db.policies.differs_only_at(old db.policies, number)
  claim if succeeds {
    old db.policies.row(number) is some(was)
      and db.policies.row(number) is some(now)
      and now == policy.Policy { ..was, holder: result, corrections: now.corrections }
  }

  // An agent's up-to-date correction is refused just if it would newly match two active policies.
  claim succeeds
    == (tx.role == Role.agent.rank
      and old db.policies.row(number) is some(was)
      and change.over(was.holder) returns typed
      and (typed.key() == was.holder.key()
        or not was.status(time.date(tx.now)).is_active()
        or not matching.is_insured(old db, typed, time.date(tx.now))))

  var saved = access.policy_to_change(db, tx, number)
  holder = change.over(saved.holder)
  if holder == saved.holder { return holder }

  today = time.date(tx.now)
  if saved.status(today).is_active() and holder.key() != saved.holder.key() {
    matching.check_not_insured(db, holder, today)
  }

  record = Correction { was: saved.holder, now: holder, agent_id: tx.user_id, at: tx.now }
  saved.corrections.push(record)
  saved.holder = holder
  db.policies.put(number, saved)
  holder
}

export mutation cancel(edit db: State, edit tx: Tx, seen: Seen<PolicyAsSeen>) {
  // Only this policy is canceled, and not if it has been renewed or corrected since it was seen.
  claim db.policies.differs_only_at(old db.policies, seen.value.number)
  claim if succeeds {
    old db.policies.row(seen.value.number) is some(was)
      and was.holder == seen.value.holder
      and was.latest.starts == seen.value.starts
      and db.policies.row(seen.value.number)
        == policy.Policy { ..was, cancellation: Cancellation { agent_id: tx.user_id, at: tx.now } }
  }

  number = seen.value.number
  var saved = access.policy_to_change(db, tx, number)
  if not saved.status(time.date(tx.now)).is_active() {
    fail calls.invalid("This policy has already ended.")
  }

  seen.check_unchanged(
    PolicyAsSeen { number, holder: saved.holder, starts: saved.latest.starts },
    message: "Someone has just renewed or corrected this policy. Check it before you cancel it.",
  )

  saved.cancellation = Cancellation { agent_id: tx.user_id, at: tx.now }
  db.policies.put(number, saved)
}
