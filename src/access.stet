// Who may see and do what. Queries and mutations get their rows from these functions, and don't
// test the user themselves. Everyone who is signed in may read published books and policies.
import calls
import server/backend { Tx, User }
import server/private_rows
import server/private_rows { Private }
import ./policy { Policy }
import ./roles { Role }
import ./state { Draft, State }

// ## Drafts

pub fn check_actuary(role: Int) {
  if role < Role.actuary.rank { fail calls.forbidden("Only the actuary can work on drafts.") }
}

// The role is checked first, so that an agent can't tell which drafts exist.
pub fn draft(db: State, user: User, id: Str) -> Draft {
  claim succeeds == (user.role >= Role.actuary.rank and db.drafts.row(id) is not none)
  claim if succeeds {
    db.drafts.row(id) is some(row) and result == open_draft(user, row)
  }

  check_actuary(user.role)
  stored = db.drafts.get(id) else fail calls.not_found("That draft has been published or deleted.")
  open_draft(user, stored)
}

// `State.rules` goes by the transaction's role, so its proof needs that one checked.
pub fn draft_to_change(db: State, user: User, tx: Tx, id: Str) -> Draft {
  check_actuary(tx.role)
  draft(db, user, id)
}

// Gives the newest first.
pub fn draft_ids(db: State, user: User) -> List<Text> {
  check_actuary(user.role)
  db.drafts.all().reversed().keys()
}

// This is the only code that can look inside a saved draft, as main.stet claims.
pub fn open_draft(user: User, stored: Private<Draft>) -> Draft {
  claim succeeds == (user.role >= Role.actuary.rank)
  claim if succeeds { stored.read(private_rows.read_as(stored.owner)) == result }

  check_actuary(user.role)
  stored.read(private_rows.read_as(stored.owner)) else panic("a row's owner can always read it")
}

// ## Policies

// Whoever sets the rates doesn't sell at them too.
pub fn check_agent(role: Int) {
  if role != Role.agent.rank {
    fail calls.forbidden("Only an agent can save or change a policy.")
  }
}

// An import sets prices, which an agent can't.
pub fn check_importer(role: Int) {
  if role < Role.actuary.rank { fail calls.forbidden("Only an actuary can import policies.") }
}

pub fn policy(db: State, number: Int) -> Policy {
  db.policies.get(number) else fail calls.not_found("There's no policy with that number.")
}

pub fn policy_to_change(db: State, tx: Tx, number: Int) -> Policy {
  check_agent(tx.role)
  policy(db, number)
}
