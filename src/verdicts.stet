// Decides what an import would do with each row of a sheet.
import time { Date }
import ../share/cover
import ../share/money { Usd }
import ../share/pricing
import ../share/pricing { NoPrice }
import ../share/rates { Rates }
import ../share/sheet_format { max_policies }
import ./books
import ./matching
import ./matching { CustomerKey }
import ./policy { Origin }
import ./sheet { Row }
import ./state { State }

// All that a decision to import rests on. `book` is the current one's number.
pub data Preview { book: Int, lines: JudgedRows }

// These are in the sheet's order.
pub type JudgedRows = List<JudgedRow> where it.size <= max_policies

pub data JudgedRow { row: Row, verdict: Verdict }

pub type Verdict = already_imported(policy: Int) | refused(Refusal) | ready(List<Warning>)

pub type Refusal =
  | invalid(reason: Text)
  | too_far_ahead
  | lapsed
  | no_price(NoPrice)
  | insured(policy: Int)
  | repeated(row: Int)

pub type Warning =
  | same_address(policy: Int)
  | under_half(full_price: Usd)
  | over_double(full_price: Usd)

pub fn preview(db: State, rows: [Row], today: Date) -> Preview {
  require rows.size <= max_policies

  claim succeeds == (db.current_book() is not none)
  claim if succeeds {
    result.book == db.books.size() and result.lines.size == rows.size
  }

  // Each row is there as it was given, and is ready exactly when nothing stands in its way.
  claim if succeeds {
    every i, line in result.lines {
      is_alone = every j, other in rows { j == i or other.key() != rows[i].key() }
      line.row == rows[i]
        and (line.verdict is :ready(_)) == (is_importable(db, rows[i], today) and is_alone)
        and (line.verdict is :already_imported(_)) == is_imported(db, rows[i])
    }
  }

  rates = books.current_rates(db)
  keys = rows.map(row => row.key())
  twins = find_twins(keys)

  // Each address is looked up once, since thousands of rows may share one, such as "Unknown".
  addresses = Set.of(keys.map(key => key.address)).keys()
  neighbors = Map.of(addresses, address => (address, matching.newest_at(db, address, today)))

  lines = List.filled_by(rows.size, i => {
    twin = twins[i].map(at => rows[at].number)
    others = Others { twin, neighbor: neighbors[keys[i].address] }
    JudgedRow { row: rows[i], verdict: judge(db, rates, today, rows[i], others) }
  })

  Preview { book: db.books.size(), lines }
}

spec fn is_imported(db: State, row: Row) -> Bool {
  row.cells is :valid(entry)
    and any number: Int { db.policies.row(number)?.origin() == entry.origin() }
}

// Whether a row could be saved, if it were the only one.
pub spec fn is_importable(db: State, row: Row, today: Date) -> Bool {
  row.cells is :valid(entry)
    and not is_imported(db, row)
    and time.days_between(today, entry.starts) <= 60
    and entry.starts.plus_months(12) is some(ends)
    and time.days_between(ends, today) <= 30
    and db.current_book() is some(book)
    and pricing.try_rate(book.contents.rates, entry.home, entry.starts.year) is not none
    and not matching.is_insured(db, entry.holder, today)
}

// The number of another row with the same name and address, and of a policy at that address.
data Others { twin: Int?, neighbor: Int? }

fn judge(db: State, rates: Rates, today: Date, row: Row, others: Others) -> Verdict {
  proved require db.current_book()?.contents.rates == rates

  claim (result is :ready(_)) == (is_importable(db, row, today) and others.twin is none)
  claim (result is :already_imported(_)) == is_imported(db, row)

  entry = match row.cells {
    :valid(valid) => valid
    :invalid(_, _, reason) => return :refused(:invalid(reason))
  }

  if imported_from(db, entry.origin()) is some(number) { return :already_imported(number) }
  if time.days_between(today, entry.starts) > cover.days_of_notice {
    return :refused(:too_far_ahead)
  }

  if cover.status(entry.starts, is_renewal: false, today) is :lapsed { return :refused(:lapsed) }
  rating = pricing.rate(rates, entry.home, entry.starts.year) catch no_price {
    return :refused(:no_price(no_price))
  }

  if matching.own_policy(db, entry.holder, today) is some(number) {
    return :refused(:insured(number))
  }

  if others.twin is some(number) { return :refused(:repeated(number)) }
  :ready(warnings(entry.premium, rating.full_price(), others.neighbor))
}

// The cap would preserve a slip in a premium, so one that's far from the full price is pointed out.
fn warnings(premium: Usd, full_price: Usd, neighbor: Int?) -> List<Warning> {
  var found = List<Warning>()
  if neighbor is some(number) { found.push(:same_address(number)) }
  if premium * 2 < full_price { found.push(:under_half(full_price)) }
  if premium > full_price * 2 { found.push(:over_double(full_price)) }
  found
}

// The number of the policy that an earlier import made of this row.
fn imported_from(db: State, origin: Origin) -> Int? {
  claim if result is some(number) {
    db.policies.row(number)?.origin() == origin
  } else {
    every number: Int { db.policies.row(number)?.origin() != origin }
  }

  for row in db.policies.all_with_key(it => it.imported_as, origin.holder) {
    if row.value().origin() == origin { return row.key() }
  }

  none
}

// For each key, the position of another that's equal to it.
fn find_twins(keys: [CustomerKey]) -> List<Int?> {
  claim result.size == keys.size
  claim every i, twin in result {
    if twin is some(j) {
      0 <= j < keys.size and j != i and keys[j] == keys[i]
    } else {
      every j, key in keys { j == i or key != keys[i] }
    }
  }

  var twins = List<Int?>(), first_at = Map<CustomerKey, Int>()
  for at, key in keys {
    invariant twins.size == at
    invariant every seen, i in first_at { 0 <= i < at and keys[i] == seen }
    invariant every i in 0..at {
      first_at.get(keys[i]) is some(j)
        and (j == i or (twins[i] is not none and twins[j] is not none))
    }

    invariant every i, twin in twins {
      if twin is some(j) { 0 <= j < at and j != i and keys[j] == keys[i] }
    }

    first = first_at.get_or_insert(key, at)
    if first == at {
      twins.push(none)
    } else {
      twins.push(first)
      if twins[first] is none { twins[first] = at }
    }
  }

  twins
}
