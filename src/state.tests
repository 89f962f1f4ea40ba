// These tests break each rule in `State.rules` on purpose. The mutations never do, so nothing else
// would notice if a rule were weakened or removed.
import ../share/cover { day }
import ../share/pricing
import ../share/pricing { Home, Premium, Rating, home }
import ../share/rates { spring_rates }
import ../share/renewal { Price }
import ./policy { Cancellation, Correction, Holder, HolderName, Term }

fn contents(name: BookName) -> Contents { Contents { name, note: "", rates: spring_rates() } }

fn book(name: BookName) -> Book {
  Book { contents: contents(name), actuary_id: "ada", published_at: Moment.epoch() }
}

fn draft(name: BookName) -> Private<Draft> {
  Private("actuaries", Draft {
    contents: contents(name),
    copied_from: none,
    editor_id: "ada",
    edited_at: Moment.epoch(),
  })
}

// Its full price is $1,400.
const cabin = home(2000, :log)

fn cabin_term(starts: Str, premium: Premium = 1400, now: Home = cabin) -> Term {
  price = Price { rating: pricing.rate(spring_rates(), now, day(starts).year), premium }
  Term { starts: day(starts), book: 1, price, agent_id: "ann", saved_at: Moment.epoch() }
}

fn policy_with(latest: Term, name: HolderName = "Jon") -> Policy {
  Policy { holder: Holder { name, address: "1 Elm St" }, latest }
}

// A book, a draft and four policies. On 2027-03-01, number 1 is due, 3 isn't, 4 is canceled, and 5
// is due but its home is about to be too old for the tables.
fn office() -> State {
  var db = State {}
  db.books.insert(1, book("Spring"))
  db.drafts.insert("d1", draft("Summer"))
  db.policies.insert(1, policy_with(cabin_term("2026-04-01", 1000), "Iris"))
  db.policies.insert(3, policy_with(cabin_term("2026-09-01", 1000), "Kim"))
  cancellation = Cancellation { agent_id: "ann", at: Moment.epoch() }
  db.policies.insert(4, Policy { ..policy_with(cabin_term("2026-04-01"), "Lee"), cancellation })
  db.policies.insert(5, policy_with(cabin_term("2026-04-01", 1000, now: home(1946, :log)), "Max"))
  db
}

// Returns the first rule that stops Ann from making this edit in this role, on 2027-03-01.
fn broken_rule(before: State, role: Role, make_edit: fn(edit State)) -> Text? {
  var after = copy before
  var tx = saved_state.fake_tx("ann", day("2027-03-01").start_of_day(), role.rank)
  make_edit(edit after)
  saved_state.run_rules(before, after, edit tx)
  "{try tx.broken_rule}"
}

fn is_allowed(role: Role, make_edit: fn(edit State)) -> Bool {
  broken_rule(office(), role, make_edit) is none
}

test "only an actuary can set someone else's name" {
  expect is_allowed(:agent, db => db.names.put("ann", "Ann"))
  expect not is_allowed(:agent, db => db.names.put("bo", "Bo"))
  expect is_allowed(:actuary, db => db.names.put("bo", "Bo"))
}

test "an invitation isn't open unless its sender is an actuary" {
  expect not is_allowed(:actuary, db => db.inviters.put("x", "nobody"))
}

test "only an actuary can draft or publish rates" {
  role = each(Role.agent, Role.actuary)
  expect is_allowed(role, db => db.drafts.put("d2", draft("Autumn"))) == (role is :actuary)
  expect is_allowed(role, db => db.drafts.remove("d1")) == (role is :actuary)
  expect is_allowed(role, db => db.books.put(2, book("Autumn"))) == (role is :actuary)
}

test "a published rate book never changes" {
  expect not is_allowed(:actuary, db => db.books.put(1, book("Autumn")))
  expect not is_allowed(:actuary, db => db.books.remove(1))
}

test "the newest rate book is the current one" {
  expect not is_allowed(:actuary, db => db.books.put(each(0, 3), book("Autumn")))
}

test "a quoted policy pays the full price" {
  expect not is_allowed(
    :agent,
    db => db.policies.put(2, policy_with(cabin_term("2027-03-01", 1399.99))),
  )
}

test "no quote is saved for less than its book's minimum" {
  var before = office(), raised = book("Spring")
  raised.contents.rates.minimum = 1400.01
  before.books.put(1, raised)

  term = cabin_term("2027-03-01")
  expect broken_rule(before, :agent, db => db.policies.put(2, policy_with(term)))
    == "no quote is saved for less than its book's minimum"

  price = Price.full(Rating { ..term.price.rating, minimum: 1400.01 })
  quoted = policy_with(Term { ..term, price })
  expect broken_rule(before, :agent, db => db.policies.put(2, quoted)) is none
}

test "only an agent can save a quoted policy" {
  role = each(Role.agent, Role.actuary)
  expect is_allowed(role, db => db.policies.put(2, policy_with(cabin_term("2027-03-01"))))
    == (role is :agent)
}

test "cover is only priced from the current book's tables" {
  term = cabin_term("2027-03-01")
  discounted = Price.full(Rating { ..term.price.rating, base: 900 })
  outside = Price.full(Rating { ..term.price.rating, home: home(2000, :concrete) })
  wrong = each(
    Term { ..term, book: 0 },
    Term { ..term, price: discounted },
    Term { ..term, price: outside },
  )
  expect not is_allowed(:agent, db => db.policies.put(2, policy_with(wrong)))
}

// Adds a year to a policy, without any of the mutation's checks.
fn force_renewal(edit db: State, number: Int, starts: Str, premium: Premium, now: Home = cabin) {
  _ = db.policies.update(number, policy => {
    policy.earlier.push(policy.latest)
    policy.latest = cabin_term(starts, premium, now)
  })
}

test "an unchanged home's premium never rises beyond the cap" {
  expect is_allowed(:agent, db => force_renewal(edit db, 1, "2027-04-01", 1100))
  expect broken_rule(office(), :agent, db => force_renewal(edit db, 1, "2027-04-01", 1100.01))
    == "an unchanged home's premium never rises beyond the cap"
}

fn may_renew(number: Int, premium: Premium, now: Home = cabin) -> Bool {
  is_allowed(:agent, db => force_renewal(edit db, number, "2027-04-01", premium, now))
}

// It costs $1,750 in full, which is $350 more than the cabin.
const older_cabin = home(1990, :log)

// It costs $1,260 in full.
const newer_cabin = home(2020, :log)

test "only what a change to a home adds is outside the cap" {
  expect may_renew(1, 1450, now: older_cabin) and not may_renew(1, 1450.01, now: older_cabin)

  no_dearer = each(newer_cabin, home(2001, :log))
  expect may_renew(1, 1100, now: no_dearer) and not may_renew(1, 1100.01, now: no_dearer)
}

test "only the cap takes anything off a renewal's full price" {
  expect not may_renew(1, each(0.01, 1000, 1099.99), now: each(cabin, newer_cabin))
  expect not may_renew(1, 1449.99, now: older_cabin)

  // This falls to its full price.
  expect may_renew(1, 950, now: home(2000, :masonry))
  expect not may_renew(1, 949.99, now: home(2000, :masonry))
}

test "a home that has changed to fit the tables keeps its cap" {
  expect may_renew(5, 1100) and not may_renew(5, each(1099.99, 1100.01, 1399.99, 1400))
}

test "a saved year never changes, and the next is only added when it's due" {
  expect not is_allowed(:agent, db => db.policies.remove(1))
  expect not is_allowed(
    :agent,
    db => db.policies.put(
      1,
      policy_with(cabin_term(each("2026-04-01", "2027-04-01"), 900), "Iris"),
    ),
  )
  expect not is_allowed(:agent, db => force_renewal(edit db, 1, "2027-03-31", 1000))
  expect not is_allowed(:agent, db => force_renewal(edit db, 3, "2027-09-01", 1000))
}

test "a year can be added from 60 days before its renewal date until 30 days after" {
  (starts, renews_on, is_due) = each(
    ("2026-01-29", "2027-01-29", false),
    ("2026-01-30", "2027-01-30", true),
    ("2026-04-30", "2027-04-30", true),
    ("2026-05-01", "2027-05-01", false),
    ("2025-04-01", "2027-04-01", false),  // This would skip a year.
    ("2027-03-01", "2027-04-01", false),  // This would stack a rise on last month's.
  )

  var before = office()
  before.policies.put(1, policy_with(cabin_term(starts, 1000), "Iris"))
  broken = broken_rule(before, :agent, db => force_renewal(edit db, 1, renews_on, 1100))
  expect (broken is none) == is_due
}

test "a quoted policy has one year, which starts soon and isn't over" {
  in_time = policy_with(cabin_term(each("2026-03-02", "2027-04-30")))
  expect is_allowed(:agent, db => db.policies.put(2, in_time))

  wrong = each(
    policy_with(cabin_term("2026-03-01")),
    policy_with(cabin_term("2027-05-01")),
    Policy { ..in_time, earlier: [cabin_term("2025-03-02")] },
  )
  expect not is_allowed(:agent, db => db.policies.put(2, wrong))
}

test "canceling is final" {
  expect not is_allowed(
    :agent,
    db => db.policies.put(4, policy_with(cabin_term("2026-04-01"), "Lee")),
  )
  expect not is_allowed(:agent, db => force_renewal(edit db, 4, "2027-04-01", 1400))
}

// Corrects a name and records that, without any of the mutation's checks.
fn force_name(edit db: State, number: Int, name: HolderName) {
  _ = db.policies.update(number, policy => {
    (now, at) = (Holder { ..policy.holder, name }, day("2027-03-01").start_of_day())
    policy.corrections.push(Correction { was: policy.holder, now, agent_id: "ann", at })
    policy.holder = now
  })
}

test "no customer gets a second active policy at one address" {
  term = cabin_term("2027-03-01")
  expect not is_allowed(:agent, db => db.policies.put(2, policy_with(term, "IRIS.")))
  expect not is_allowed(:agent, db => force_name(edit db, 3, "Iris"))
  expect not is_allowed(:agent, db => {
    for number in [2, 6] { db.policies.put(number, policy_with(term, "Jon")) }
  })

  // Lee's is canceled.
  expect is_allowed(:agent, db => db.policies.put(2, policy_with(term, "Lee")))
  expect is_allowed(:agent, db => force_name(edit db, 4, "Iris"))
}

type Tampering = dropped | repeated | old_name | new_name | agent | time

fn tamper(edit db: State, how: Tampering) {
  _ = db.policies.update(1, policy => {
    edit records = policy.corrections
    match how {
      :dropped => records.clear()
      :repeated => records.push(copy records[0])
      :old_name => records[0].was.name = "Ivy"
      :new_name => records[0].now.name = "Ivy"
      :agent => records[0].agent_id = "bo"
      :time => records[0].at = Moment.epoch()
    }
  })
}

test "each correction is recorded, and no record changes" {
  var corrected = office()
  force_name(edit corrected, 1, "IRIS")
  how = Tampering.all[each(0..Tampering.all.size)]
  expect broken_rule(corrected, :agent, db => tamper(edit db, how)) is not none

  expect is_allowed(:agent, db => force_name(edit db, 1, "IRIS"))
  expect not is_allowed(:agent, db => {
    force_name(edit db, 1, "IRIS")
    tamper(edit db, how)
  })
}

fn imported(name: HolderName, starts: Str = "2026-04-01", premium: Premium = 2000) -> Policy {
  term = cabin_term(starts)
  policy_with(Term { ..term, price: Price { ..term.price, premium, is_imported: true } }, name)
}

// Number 2 is Jon's, and was imported at $2,000.
fn office_with_import() -> State {
  var db = office()
  db.policies.insert(2, imported("Jon"))
  db
}

test "only an actuary can import a policy, and only an agent can then change it" {
  role = each(Role.agent, Role.actuary)
  expect is_allowed(role, db => db.policies.put(2, imported("Jon"))) == (role is :actuary)

  corrected = broken_rule(office_with_import(), role, db => force_name(edit db, 2, "Jo"))
  renewed =
    broken_rule(office_with_import(), role, db => force_renewal(edit db, 2, "2027-04-01", 1400))
  expect (corrected is none) == (role is :agent) and (renewed is none) == (role is :agent)
}

test "an imported policy starts soon, hasn't lapsed and isn't a double" {
  in_time = imported("Jon", each("2026-01-30", "2027-04-30"))
  expect is_allowed(:actuary, db => db.policies.put(2, in_time))

  wrong = each(imported("Jon", "2026-01-29"), imported("Jon", "2027-05-01"), imported("Iris"))
  expect not is_allowed(:actuary, db => db.policies.put(2, wrong))
}

test "only a policy's first year can be imported" {
  broken = broken_rule(office(), :agent, db => {
    force_renewal(edit db, 1, "2027-04-01", 1100)
    _ = db.policies.update(1, policy => { policy.latest.price.is_imported = true })
  })

  expect broken == "only a policy's first year can be imported"
}

test "no row is ever imported twice" {
  var before = office_with_import()
  force_renewal(edit before, 2, "2027-04-01", 1400)
  force_name(edit before, 2, "Jo")
  expect broken_rule(before, :actuary, db => db.policies.put(6, imported("JON")))
    == "no row is ever imported twice"
  expect broken_rule(before, :actuary, db => db.policies.put(6, imported("Jon", premium: 2001)))
    is none
}
