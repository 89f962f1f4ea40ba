// The office that most scenes begin with, and what its people do there. The books are in
// share/rates.tests, the sheets in sheet.tests and the accounts in people.tests.
import calls { Edit, Seen }
import test_tabs { BrowserTab }
import server/scenarios { TestClient }
import ../share/cover { day, renewal_date }
import ../share/impact
import ../share/pricing { Home }
import ../share/rates { Rates }
import ./books
import ./drafts { Version }
import ./imports
import ./people { actuary, agent }
import ./policies { PolicyAsSeen }
import ./policy { Address, Holder, HolderName }
import ./publishing { Review }
import ./quotes { Application }
import ./renewals
import ./state { BookName, Contents }
import ./verdicts { Verdict }

// Returns Ada, the actuary, who has published these rates, and Ann, who is an agent.
pub fn office_with(rates: Rates, book_name: BookName = "Book 1") -> (TestClient, TestClient) {
  ada = actuary()
  publish_book(ada, book_name, rates)
  (ada, agent("ann"))
}

// ## Drafting and publishing

// Saves a draft with these rates, and returns its id.
pub fn drafted(ada: TestClient, name: BookName, rates: Rates) -> Text {
  id = ada.send(Server.drafts.start(none, name))
  set_rates(ada, id, rates)
  id
}

pub fn version_of(ada: TestClient, id: Str) -> Version { ada.send(Server.drafts.one(id)).version }

pub fn set_rates(ada: TestClient, id: Str, rates: Rates) {
  seen = version_of(ada, id).contents
  _ = ada.send(Server.drafts.save(id, Edit.of(seen, Contents { ..seen, rates })))
}

pub fn review_of(ada: TestClient, id: Str) -> Seen<Review> {
  version = version_of(ada, id)
  effects = impact.try_rates(version.contents.rates, ada.send(Server.policies.list()))
  replaces = ada.send(Server.books.list()).size
  lines = effects.map(effect => effect.figures())
  Seen.of(Review { version, replaces, summary: impact.summarize(effects), lines })
}

pub fn publish_book(ada: TestClient, name: BookName, rates: Rates) {
  _ = ada.send(Server.publishing.publish(review_of(ada, drafted(ada, name, rates))))
}

// ## Quoting

// Every scene starts on this day.
pub const opening_day = "2027-03-01"

// Cover from this day renews 15 days after that.
pub const due_soon = "2026-03-16"

const masonry_from_2000 = Home { year_built: 2000, construction: :masonry }

pub fn application(name: HolderName, home: Home, address: Address, starts: Str) -> Application {
  Application { holder: Holder { name, address }, home, starts: day(starts) }
}

// Saves a quote from the first book, and returns the policy's number.
pub fn insure(
  ann: TestClient,
  name: HolderName,
  home: Home = masonry_from_2000,
  address: Address = "1 Elm St",
  starts: Str = opening_day,
) -> Int {
  ann.send(Server.quotes.save(Seen.of(1), application(name, home, address, starts)))
}

// Types a quote into a new tab, and doesn't save it. The form's own start is today.
pub fn filled_quote(
  ann: TestClient,
  name: Str,
  home: Home = masonry_from_2000,
  address: Str = "1 Elm St",
  starts: Str? = none,
) -> BrowserTab {
  tab = ann.open_tab("/quote")
  tab.type("Year built", "{home.year_built}")
  tab.type("Construction", home.construction.label)
  if starts is some(first_day) { tab.type("Cover starts", first_day) }
  tab.type("Name", name)
  tab.type("Address", address)
  tab
}

// ## Changing a policy

// By default, this sends what a fresh screen would: the home unchanged, the current book and the
// policy's next year.
pub fn renew_policy(
  ann: TestClient,
  number: Int,
  now: Home? = none,
  book: Int? = none,
  starts: Str? = none,
) {
  latest = ann.send(Server.policies.one(number)).latest
  priced_from = Seen.of(book else ann.send(Server.books.list()).size)
  first_day = if starts is some(given) { day(given) } else { renewal_date(latest.starts) }
  ann.send(Server.renewals.renew(number, priced_from, first_day, now else latest.price.rating.home))
}

pub fn correct_to(ann: TestClient, number: Int, name: HolderName, address: Address) {
  seen = ann.send(Server.policies.one(number)).holder
  _ = ann.send(Server.policies.correct(number, Edit.of(seen, Holder { name, address })))
}

// To cancel from a screen that's behind, give the start of the latest year that it shows.
pub fn cancel_policy(ann: TestClient, number: Int, starts: Str? = none) {
  file = ann.send(Server.policies.one(number))
  shown = if starts is some(given) { day(given) } else { file.latest.starts }
  ann.send(Server.policies.cancel(Seen.of(PolicyAsSeen {
    number,
    holder: file.holder,
    starts: shown,
  })))
}

// ## Importing

pub fn verdicts_on(ada: TestClient, text: Str) -> List<Verdict> {
  ada.send(Server.imports.preview(text)).lines.map(it => it.verdict)
}

// Previews a sheet now, and returns the call that would confirm that.
pub fn confirming(ada: TestClient, text: Str) -> calls.ExportCall<Int> {
  Server.imports.confirm(Seen.of(ada.send(Server.imports.preview(text))))
}

pub fn import_sheet(ada: TestClient, text: Str) { _ = ada.send(confirming(ada, text)) }
