// What the server saves, and the rules that it follows. Rows are held in memory, and each change is
// synced to a log on disk before the reply is sent.
import server/members
import server/private_rows { Private }
import server/saved_state
import server/store
import ../share/rates { Rates }
import ./policy { Policy, PolicyIndexes }
import ./policy_rules
import ./roles { Role }

// A form shows the message that follows each `where`.
pub type UserName = Text
  where not it.is_blank() and it.char_count() <= 100, "Enter a name of up to 100 characters."

pub type BookName = Text
  where not it.is_blank() and it.char_count() <= 60, "Enter a name of up to 60 characters."

pub type Note = Text where it.char_count() <= 500, "Keep the note to 500 characters."

// All that the actuary writes in a rate book. The note tells agents why the rates have changed.
pub data Contents { name: BookName, note: Note, rates: Rates }

pub data Draft { contents: Contents, copied_from: Int?, editor_id: Text, edited_at: Moment }
pub data Book { contents: Contents, actuary_id: Text, published_at: Moment }

pub type State {
  // By user id. Show these to others, and not email addresses.
  pub names: store.Table<Text, UserName> = store.Table(),

  // Who last sent each invitation that hasn't been accepted, by the id of whoever it's for. The
  // first release didn't record this, so its invitations have no row.
  pub inviters: store.Table<Text, Text> = store.Table(),

  pub drafts: store.Table<Text, Private<Draft>> = store.Table(),  // by id

  // By number, counting from 1. The last is the current one.
  pub books: store.Table<Int, Book> = store.Table(),

  // By number.
  pub policies: store.Table<Int, Policy, store.InMemory, PolicyIndexes> = store.Table(),
}

pub State is store.Tables

pub fn State.current_book(self) -> Book? { @books.get(@books.size()) }

pub fn State.next_policy_number(self) -> Int { 1001 + @policies.size() }

pub const database = saved_state.Database<State>.new()

// Users sign in with an email address that they've shown is theirs. Their session is in a cookie.
pub const store_options: saved_state.Options = saved_state.Options {
  members: members.Options {
    token_transport: :cookie,
    names: :confirmed_emails,
    top_role: Role.actuary.rank,  // An actuary who leaves can be disabled by another.
  },
}

pub State is saved_state.Stored {
  keeps_members = true
  keeps_jobs = true
  staff_role = Role.actuary.rank  // The lowest rank for an export that takes `Staff`.

  // This runs after every change, whichever mutation, job or sign-up made it. If a rule is broken,
  // nothing is saved. To add a rule, copy one of these, and test it in state.tests.
  fn rules(before: State, after: State, edit tx: saved_state.Tx) {
    // A new table won't compile until it's listed here. Give it a rule, or write `name: _`.
    State { names, inviters, drafts, books, policies: _ } = after
    is_actuary = tx.role >= Role.actuary.rank

    only_own_name = names.all_changes(before.names, (member_id, _, _) => member_id == tx.user_id)
    tx.guard_rule("only an actuary can set someone else's name", only_own_name or is_actuary)

    from_actuaries = inviters.all().values().all(id => is_in_charge(tx.members.get(id)))
    tx.guard_rule("an open invitation's sender is an actuary who isn't disabled", from_actuaries)

    rates_are_untouched = drafts.all_changes(before.drafts, (_, _, _) => false)
      and books.all_changes(before.books, (_, _, _) => false)
    kept_rates =
      tx.keeps_rule("only an actuary can draft or publish rates", is_actuary or rates_are_untouched)
    proved require kept_rates

    books_are_fixed = books.all_old_rows(before.books, _ => false)
    kept_books = tx.keeps_rule("a published rate book never changes", books_are_fixed)
    proved require kept_books

    is_next = books.all_changes(before.books, (number, _, _) => number == books.size())
    kept_newest = tx.keeps_rule("the newest rate book is the current one", is_next)
    proved require kept_newest

    policy_rules.keep(before, after, edit tx)
  }
}

fn is_in_charge(account: members.Member?) -> Bool {
  account is some(member) and member.role >= Role.actuary.rank and not member.disabled
}
