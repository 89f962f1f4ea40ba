// These tests break each rule in `State.rules` on purpose. The mutations never do, so nothing else
// would notice if a rule were weakened or removed.
import ../share/rates { spring_rates }

fn contents(name: BookName) -> Contents { Contents { name, note: "", rates: spring_rates() } }

fn book(name: BookName) -> Book {
  Book { contents: contents(name), actuary_id: "ada", published_at: Moment.epoch() }
}

fn draft(name: BookName) -> Private<Draft> {
  Private("actuaries", Draft {
    contents: contents(name),
    copied_from: none,
    editor_id: "ada",
    edited_at: Moment.epoch(),
  })
}

// Returns whether the rules let Ann make this edit in this role, starting from one book and a
// draft.
fn is_allowed(role: Role, make_edit: fn(edit State)) -> Bool {
  var before = State {}
  before.books.insert(1, book("Spring"))
  before.drafts.insert("d1", draft("Summer"))
  var after = copy before, tx = saved_state.fake_tx("ann", Moment.epoch(), role.rank)
  make_edit(edit after)
  saved_state.run_rules(before, after, edit tx)
  tx.broken_rule is none
}

test "only an actuary can set someone else's name" {
  expect is_allowed(:agent, db => db.names.put("ann", "Ann"))
  expect not is_allowed(:agent, db => db.names.put("bo", "Bo"))
  expect is_allowed(:actuary, db => db.names.put("bo", "Bo"))
}

test "only an actuary can draft or publish rates" {
  role = each(Role.agent, Role.actuary)
  expect is_allowed(role, db => db.drafts.put("d2", draft("Autumn"))) == (role is :actuary)
  expect is_allowed(role, db => db.drafts.remove("d1")) == (role is :actuary)
  expect is_allowed(role, db => db.books.put(2, book("Autumn"))) == (role is :actuary)
}

test "a published rate book never changes" {
  expect not is_allowed(:actuary, db => db.books.put(1, book("Autumn")))
  expect not is_allowed(:actuary, db => db.books.remove(1))
}
