// Proves that nobody but an actuary can tell from a reply that there's a draft. Nothing calls this
// code. Add a case for each new export that takes `db` and isn't just for `Staff`. Until then,
// test/exports_are_listed.py fails.
import calls { Edit, Seen }
import time { Date }
import server/backend { Now, Tx, User }
import server/private_rows { Private }
import server/store
import ../share/insured { Insured }
import ../share/pricing { Home }
import ./account
import ./books
import ./drafts
import ./matching
import ./policies
import ./policy { Holder }
import ./publishing
import ./quotes
import ./renewals
import ./roles { Role }
import ./state { BookName, Contents, Draft, State, UserName }

type Outcome<T, E> = replied(T) | refused(E)

fn outcome<T, E>(call: fn() -> T fails E) -> Outcome<T, E> {
  :replied(call() catch refusal { return :refused(refusal) })
}

pub type Drafts = store.Table<Text, Private<Draft>>

fn with_drafts(take db: State, take other_drafts: Drafts) -> State {
  db.drafts = other_drafts
  db
}

// ## Queries

pub type Query =
  | me
  | books
  | current_book
  | drafts
  | draft(Text)
  | policies
  | policy(Int)
  | at_address(Text, Text)

// With any other drafts, or none, each query gets the same reply or the same refusal.
pub fn no_query_tells(
  db: State,
  other_drafts: Drafts,
  user: User,
  now: Now,
  query: Query,
) -> ProofOnly<Bool> fails nothing {
  claim result

  if user.role >= Role.actuary.rank { return proof_only(true) }
  other = with_drafts(copy db, copy other_drafts)
  match query {
    :me => reads_alike(db, other, it => account.me(user, it))
    :books => reads_alike(db, other, it => books.list(user, it))
    :current_book => reads_alike(db, other, it => books.current(user, it))
    :drafts => reads_alike(db, other, it => drafts.list(user, it))
    :draft(id) => reads_alike(db, other, it => drafts.one(user, it, id))
    :policies => reads_alike(db, other, it => policies.list(user, it, now))
    :policy(number) => reads_alike(db, other, it => policies.one(user, it, now, number))
    :at_address(address, name) =>
      reads_alike(db, other, it => matching.at_address(user, it, now, address, name))
  }
}

fn reads_alike<T, E>(db: State, other: State, ask: fn(State) -> T fails E) -> ProofOnly<Bool> {
  (here, there) = (outcome(() => ask(db)), outcome(() => ask(other)))
  proof_only(identical(here, there))
}

// ## Mutations

pub type Mutation =
  | rename(Edit<UserName>)
  | start_draft(Int?, BookName)
  | save_draft(Text, Edit<Contents>)
  | delete_draft(Seen<drafts.Version>)
  | publish(Seen<publishing.Review>)
  | insure(Seen<Int>, quotes.Application)
  | renew(Int, Seen<Int>, Date, Home)
  | correct(Int, Edit<Holder>)
  | cancel(Seen<policies.PolicyAsSeen>)

// So does each mutation. It also saves the same rows, so no later call can tell either.
pub fn no_mutation_tells(
  db: State,
  other_drafts: Drafts,
  user: User,
  tx: Tx,
  mutation: Mutation,
) -> ProofOnly<Bool> fails nothing {
  claim result

  if user.role >= Role.actuary.rank or tx.role >= Role.actuary.rank { return proof_only(true) }
  other = with_drafts(copy db, copy other_drafts)
  match mutation {
    :rename(change) => writes_alike(db, other, tx, (it, _) => account.rename(user, edit it, change))
    :start_draft(from, name) =>
      writes_alike(db, other, tx, (it, its_tx) => drafts.start(edit it, edit its_tx, from, name))
    :save_draft(id, change) => writes_alike(
      db,
      other,
      tx,
      (it, its_tx) => drafts.save(user, edit it, edit its_tx, id, change),
    )
    :delete_draft(seen) =>
      writes_alike(db, other, tx, (it, its_tx) => drafts.delete(user, edit it, edit its_tx, seen))
    :publish(seen) => writes_alike(
      db,
      other,
      tx,
      (it, its_tx) => publishing.publish(user, edit it, edit its_tx, seen),
    )
    :insure(book, application) => writes_alike(
      db,
      other,
      tx,
      (it, its_tx) => quotes.save(edit it, edit its_tx, book, application),
    )
    :renew(number, book, starts, home) => writes_alike(
      db,
      other,
      tx,
      (it, its_tx) => renewals.renew(edit it, edit its_tx, number, book, starts, home),
    )
    :correct(number, change) => writes_alike(
      db,
      other,
      tx,
      (it, its_tx) => policies.correct(edit it, edit its_tx, number, change),
    )
    :cancel(seen) =>
      writes_alike(db, other, tx, (it, its_tx) => policies.cancel(edit it, edit its_tx, seen))
  }
}

fn writes_alike<T, E>(
  db: State,
  other: State,
  tx: Tx,
  change: fn(edit State, edit Tx) -> T fails E,
) -> ProofOnly<Bool> {
  (here, there) = (aftermath(copy db, copy tx, change), aftermath(copy other, copy tx, change))
  proof_only(identical(here, there))
}

// All that a change leaves behind, apart from the drafts.
fn aftermath<T, E>(
  take db: State,
  take tx: Tx,
  change: fn(edit State, edit Tx) -> T fails E,
) -> (Outcome<T, E>, State, Tx) {
  reply = outcome(() => change(edit db, edit tx))
  (reply, with_drafts(db, store.Table()), tx)
}
