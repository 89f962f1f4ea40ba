// The office that most scenes begin with, and what its people do there by calling the server. The
// books are in share/rates.tests, the sheets in sheet.tests and the accounts in people.tests.
import calls { Edit, Seen }
import server/scenarios { TestClient }
import ../share/impact
import ../share/rates { Rates }
import ./books
import ./drafts { Version }
import ./imports
import ./people { actuary, agent }
import ./policies
import ./publishing { Review }
import ./state { BookName, Contents }
import ./verdicts { Verdict }

// Returns Ada, the actuary, who has published these rates, and Ann, who is an agent.
pub fn office_with(rates: Rates, book_name: BookName = "Book 1") -> (TestClient, TestClient) {
  ada = actuary()
  publish_book(ada, book_name, rates)
  (ada, agent("ann"))
}

// ## Drafting and publishing

// Saves a draft with these rates, and returns its id.
pub fn drafted(ada: TestClient, name: BookName, rates: Rates) -> Text {
  id = ada.send(Server.drafts.start(none, name))
  set_rates(ada, id, rates)
  id
}

pub fn version_of(ada: TestClient, id: Str) -> Version { ada.send(Server.drafts.one(id)).version }

pub fn set_rates(ada: TestClient, id: Str, rates: Rates) {
  seen = version_of(ada, id).contents
  _ = ada.send(Server.drafts.save(id, Edit.of(seen, Contents { ..seen, rates })))
}

pub fn review_of(ada: TestClient, id: Str) -> Seen<Review> {
  version = version_of(ada, id)
  effects = impact.try_rates(version.contents.rates, ada.send(Server.policies.list()))
  replaces = ada.send(Server.books.list()).size
  lines = effects.map(effect => effect.line())
  Seen.of(Review { version, replaces, summary: impact.summarize(effects), lines })
}

pub fn publish_book(ada: TestClient, name: BookName, rates: Rates) {
  _ = ada.send(Server.publishing.publish(review_of(ada, drafted(ada, name, rates))))
}

// ## Importing

pub fn verdicts_on(ada: TestClient, text: Str) -> List<Verdict> {
  ada.send(Server.imports.preview(text)).lines.map(it => it.verdict)
}

// Previews a sheet now, and returns the call that would confirm that.
pub fn confirming(ada: TestClient, text: Str) -> calls.ExportCall<Int> {
  Server.imports.confirm(Seen.of(ada.send(Server.imports.preview(text))))
}

pub fn import_sheet(ada: TestClient, text: Str) { _ = ada.send(confirming(ada, text)) }
