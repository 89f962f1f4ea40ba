// These tests break each rule in `State.rules` on purpose. The mutations never do, so nothing else
// would notice if a rule were weakened or removed.
import ../share/rates { spring_rates }

fn book(name: BookName) -> Book {
  Book { name, rates: spring_rates(), actuary_id: "ada", published_at: Moment.epoch() }
}

// Returns whether the rules let `user_id` make this edit, starting from a State with one book.
fn is_allowed(user_id: Str, role: Int = 0, make_edit: fn(edit State)) -> Bool {
  var before = State {}
  before.books.insert(1, book("Spring"))
  var after = copy before, tx = saved_state.fake_tx(user_id, Moment.epoch(), role)
  make_edit(edit after)
  saved_state.run_rules(before, after, edit tx)
  tx.broken_rule is none  // It's an Error, whose text() is the rule's message, or else its name.
}

test "only an actuary can set someone else's name" {
  expect is_allowed("ann", current => current.names.put("ann", "Ann"))
  expect not is_allowed("bo", current => current.names.put("ann", "Ann"))
  expect is_allowed("bo", Role.actuary.rank, current => current.names.put("ann", "Ann"))
}

test "a published rate book never changes" {
  expect is_allowed("ann", current => current.books.put(2, book("Autumn")))
  expect not is_allowed("ann", current => current.books.put(1, book("Autumn")))
  expect not is_allowed("ann", current => current.books.remove(1))
}
