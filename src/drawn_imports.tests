// Plays drawn sheets, quotes, corrections, cancellations and renewals beside a plain model. The
// model is written from NOTES.md, and knows who and where is meant, so it never compares any text.
import time { Date }
import server/scenarios { TestClient, move_clock }
import ../share/cover { day }
import ../share/rates { rates_for_imports }
import ./account { signed_in }
import ./main { play }
import ./office {
  cancel_policy, confirming, correct_to, insure, office_with, renew_policy, verdicts_on,
}
import ./people { actuary }
import ./policies
import ./policy { Address, HolderName }
import ./sheet { line, sheet_of }
import ./verdicts { Verdict, Warning }

type Choice = Int where 0 <= it <= 1
data Customer { who: Choice, place: Choice }

const names: List<HolderName> = ["Holder One", "holder  ONE.", "İpek Yılmaz", "ipekYILMAZ"]
const addresses: List<Address> = ["12 Elm St", "12 elm st.", "9 Oak St", "9OAK\u{60c} ST"]

fn Customer.name(self, spelling: Choice) -> HolderName { names[2 * @who + spelling] }
fn Customer.address(self, spelling: Choice) -> Address { addresses[2 * @place + spelling] }

// Each differs from the usual row in one cell. A full price is $1,200.
table Terms | construction: Str | built: Int | starts: Str  | cents: Int {
  usual     | "Masonry"         | 2010       | "2026-03-16" | 100_000
  cheap     | "Masonry"         | 2010       | "2026-03-16" | 50_000
  newer     | "Masonry"         | 2011       | "2026-03-16" | 100_000
  later     | "Masonry"         | 2010       | "2026-04-16" | 100_000
  log       | "Log"             | 2010       | "2026-03-16" | 100_000
  straw     | "Straw"           | 2010       | "2026-03-16" | 100_000
}

data DrawnRow { customer: Customer, spelling: Choice, terms: Terms }
type DrawnSheet = List<DrawnRow> where 1 <= it.size <= 3

fn text_of(rows: [DrawnRow]) -> Text {
  sheet_of(
    rows.map(
      row => line(
        row.customer.name(row.spelling),
        row.customer.address(row.spelling),
        row.terms.construction,
        row.terms.built,
        row.terms.starts,
        "{row.terms.cents / 100}",
      )
    )
  )
}

data ModelPolicy {
  customer: Customer,
  cents: Int,
  renews_on: Date,
  imported_as: (Customer, Terms)? = none,
  is_canceled: Bool = false,
}

type Model { policies: List<ModelPolicy> = [], today: Date = day("2027-03-01") }

fn a_year_after(starts: Date) -> Date { Date { ..starts, year: starts.year + 1 } }
fn Model.has_lapsed(self, renews_on: Date) -> Bool { time.days_between(renews_on, @today) > 30 }

fn Model.is_active(self, policy: ModelPolicy) -> Bool {
  not policy.is_canceled and not @has_lapsed(policy.renews_on)
}

fn Model.own(self, customer: Customer) -> Int? {
  @policies.find_where(it => @is_active(it) and it.customer == customer)
}

fn Model.verdict(self, rows: [DrawnRow], at: Int) -> Verdict {
  DrawnRow { customer, terms, .. } = rows[at]
  if @policies.find_where(it => it.imported_as == (customer, terms)) is some(i) {
    return :already_imported(1001 + i)
  }

  if terms is :straw {
    return :refused(:invalid("The construction isn't one that the screens name."))
  }

  if @has_lapsed(a_year_after(day(terms.starts))) { return :refused(:lapsed) }
  if terms is :log { return :refused(:no_price(:construction(:log))) }
  if @own(customer) is some(i) { return :refused(:insured(1001 + i)) }
  for i, other in rows {
    if i != at and other.customer == customer { return :refused(:repeated(i + 2)) }
  }

  var warnings = List<Warning>()
  if @policies.find_last_where(it => @is_active(it) and it.customer.place == customer.place)
      is some(i) {
    warnings.push(:same_address(1001 + i))
  }

  if terms is :cheap { warnings.push(:under_half(1200)) }
  :ready(warnings)
}

fn Model.verdicts(self, rows: [DrawnRow]) -> List<Verdict> {
  List.filled_by(rows.size, at => @verdict(rows, at))
}

type Event =
  | nothing
  | quote(Customer)
  | correct(u8, Customer)
  | cancel(u8)
  | renew(u8)
  | wait_a_month

// An event that the rules would refuse is left out, since other tests are about those.
fn Model.play_out(edit self, event: Event) {
  ann = signed_in("ann")
  match event {
    :nothing => {}
    :quote(customer) => if @own(customer) is none {
      _ = insure(ann, customer.name(0), address: customer.address(0), starts: "{@today}")
      @policies.push(ModelPolicy { customer, cents: 132_000, renews_on: a_year_after(@today) })
    }
    :correct(pick, customer) => if @pick(pick) is some(i) and @own(customer) is none {
      correct_to(ann, 1001 + i, customer.name(1), customer.address(1))
      @policies[i].customer = customer
    }
    :cancel(pick) => if @pick(pick) is some(i) {
      cancel_policy(ann, 1001 + i)
      @policies[i].is_canceled = true
    }
    :renew(pick) => if @pick(pick) is some(i)
        and time.days_between(@today, @policies[i].renews_on) <= 60 {
      renew_policy(ann, 1001 + i)
      edit policy = @policies[i]
      (policy.cents, policy.renews_on) = (policy.cents * 108 / 100, a_year_after(policy.renews_on))
    }
    :wait_a_month => {
      move_clock(24h * 30)
      @today = @today.plus_days(30) else panic("that's a date")
    }
  }
}

// The position of one of the active policies.
fn Model.pick(self, pick: u8) -> Int? {
  active = List.filled_by(@policies.size, i => i).filter(i => @is_active(@policies[i]))
  if active.is_empty() { none } else { active[Int(pick) % active.size] }
}

// A sheet is previewed, something may happen, it's confirmed, and something else may happen.
data Round { sheet: Choice, meanwhile: Event, afterward: Event }
type Rounds = List<Round> where 3 <= it.size <= 5

test "each row gets the model's verdict, and a sheet is saved just if none has changed" (
  one: DrawnSheet,
  other: DrawnSheet,
  rounds: Rounds,
) with scenarios {
  set_time_limit(5m)
  play(() => {
    _ = office_with(rates_for_imports())
    var model = Model {}
    for round in rounds {
      rows = if round.sheet == 0 { one } else { other }
      seen = model.verdicts(rows)
      expect verdicts_on(actuary(), text_of(rows)) == seen
      saving = confirming(actuary(), text_of(rows))

      model.play_out(round.meanwhile)
      is_saved = actuary().post_call(saving).status() == 200
      expect is_saved == (model.verdicts(rows) == seen and seen.any(it => it is :ready(_)))
      for i, row in rows {
        if not is_saved or seen[i] is not :ready(_) { continue }
        model.policies.push(ModelPolicy {
          customer: row.customer,
          cents: row.terms.cents,
          renews_on: a_year_after(day(row.terms.starts)),
          imported_as: (row.customer, row.terms),
        })
      }

      model.play_out(round.afterward)
      expect actuary()
          .send(Server.policies.list())
          .map(it => (it.price.premium.units, it.renews_on))
        == model.policies.map(it => (it.cents, it.renews_on))
    }
  })
}
