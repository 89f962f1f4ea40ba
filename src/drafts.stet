// The rate books that the actuary is still working on.
import calls { Edit, Seen }
import server/backend { Tx, User }
import server/private_rows { Private }
import ../share/rates { flat_rates }
import ./access
import ./account
import ./state { State }

pub type BookName = state.BookName
pub type Contents = state.Contents

// A draft as the actuary saw it, when they chose to delete or publish it.
pub data Version { id: Text, contents: Contents }

// `copied_from` is the number of the book that the draft began as.
pub data ShownDraft { version: Version, copied_from: Int?, edited_by: Text, edited_at: Moment }

export query list(user: User, db: State) -> List<ShownDraft> {
  access.draft_ids(db, user).map(id => shown(db, id, access.draft(db, user, id)))
}

export query one(user: User, db: State, id: Text) -> ShownDraft {
  shown(db, id, access.draft(db, user, id))
}

fn shown(db: State, id: Str, saved: state.Draft) -> ShownDraft {
  ShownDraft {
    version: Version { id, contents: saved.contents },
    copied_from: saved.copied_from,
    edited_by: account.name_of(db, saved.editor_id),
    edited_at: saved.edited_at,
  }
}

// Begins with a published book's rates, or else with flat ones, and returns the draft's id.
export mutation start(edit db: State, edit tx: Tx, copied_from: Int?, name: BookName) -> Text {
  access.check_actuary(tx.role)
  rates = match copied_from {
    some(number) =>
      db.books.get(number)?.contents.rates else fail calls.not_found("There's no such rate book.")
    none => flat_rates()
  }

  id = tx.new_id()
  store(edit db, tx, id, Contents { name, note: "", rates }, copied_from)
  id
}

export mutation save(
  user: User,
  edit db: State,
  edit tx: Tx,
  id: Text,
  change: Edit<Contents>,
) -> Contents {
  saved = access.draft_to_change(db, user, tx, id)
  contents = change.over(saved.contents)
  store(edit db, tx, id, contents, saved.copied_from)
  contents
}

fn store(edit db: State, tx: Tx, id: Str, contents: Contents, copied_from: Int?) {
  draft = state.Draft { contents, copied_from, editor_id: tx.user_id, edited_at: tx.now }
  db.drafts.put(id, Private("actuaries", draft))
}

export mutation delete(user: User, edit db: State, edit tx: Tx, seen: Seen<Version>) {
  id = seen.value.id
  saved = access.draft_to_change(db, user, tx, id)
  seen.check_unchanged(Version { id, contents: saved.contents })
  db.drafts.remove(id)
}
