// The proof stops at the page, and at one renewal. This plays drawn offices through the real page
// and server for up to two years, beside the plain model. A scene starts on 2027-03-01.
import test_tabs { css }
import time { Date }
import server/scenarios { TestClient, wait }
import ../share/cover { day }
import ../share/drawn { DrawnBook, DrawnHome }
import ../share/money { Usd, dollars }
import ../share/pricing { Home }
import ../share/rates { spring_rates }
import ./account { signed_in }
import ./books
import ./main { play }
import ./office { cancel_policy, drafted, insure, office_with, publish_book }
import ./people { actuary }
import ./policies

type DaysAgo = Int where 0 <= it <= 364
data DrawnPolicy { home: DrawnHome, started: DaysAgo }
type DrawnPolicies = List<DrawnPolicy> where 1 <= it.size <= 5
type DrawnBooks = List<DrawnBook> where 1 <= it.size <= 2

data Customer { number: Int, home: Home, paid: Int, renews_on: Date }

fn Customer.next_premium(self, book: DrawnBook) -> Int? {
  book.capped_cents(@paid, try book.full_cents(@home, @renews_on.year))
}

test "each policy pays what the draft showed, once it's published and the home is renewed unchanged" (
  drawn: DrawnPolicies,
  books: DrawnBooks,
) with scenarios, test_tabs {
  set_time_limit(5m)
  play(() => {
    var customers = insure_all(office_with(spring_rates()).1, drawn)
    for book in books {
      customers.retain(it => days_until(it.renews_on) >= -30)
      expect preview_and_publish(book) == customers.map(it => (it.number, it.next_premium(book)))

      for i in List.filled_by(customers.size, it => it).sorted_by(it => customers[it].renews_on) {
        renew_when_due(edit customers[i], book)
      }
    }
  })
}

test "a draft is compared with the current book by all that each would bring in" (
  drawn: DrawnPolicies,
  current: DrawnBook,
  draft: DrawnBook,
) with scenarios, test_tabs {
  set_time_limit(5m)
  play(() => {
    (ada, ann) = office_with(spring_rates())
    customers = insure_all(ann, drawn)
    publish_book(ada, "Current", current.rates())

    premiums = customers.filter_map(it => it.next_premium(current))
    gain = Usd.units(customers.filter_map(it => it.next_premium(draft)).sum() - premiums.sum())
    (income, count) =
      (dollars(Usd.units(premiums.sum())), premiums.size.with_noun("policy", "policies"))
    difference: Text = if gain == 0 {
      "the same"
    } else {
      "{dollars(gain.abs())} {if gain > 0 { "more" } else { "less" }}"
    }

    tab = ada.open_tab("/drafts/{drafted(ada, "Next", draft.rates())}")
    said: Text = "{income} from {count}. This draft would bring in {difference}."
    expect tab.has_text(css(".preview .anyway"), said)
    tab.click("Publish…")
    expect tab.has_text(css("dialog .anyway"), said)
    expect ada.open_tab("/drafts").has_text(css("article .anyway"), said)
  })
}

// This also saves a canceled policy, which no preview may show.
fn insure_all(ann: TestClient, drawn: [DrawnPolicy]) -> List<Customer> {
  cancel_policy(ann, insure(ann, "Ned", drawn[0].home.home()))
  List.filled_by(drawn.size, i => {
    home = drawn[i].home.home()
    entered = day("2027-03-01").plus_days(-drawn[i].started) else panic("that's a date")
    starts = max(entered, day("{home.year_built}-01-01"))
    number = insure(ann, "Customer {i}", home, starts: "{starts}")
    paid = ann.send(Server.policies.one(number)).latest.price.premium.units
    Customer { number, home, paid, renews_on: a_year_after(starts) }
  })
}

// Returns each policy's number and premium at renewal, from the draft's download.
fn preview_and_publish(book: DrawnBook) -> List<(Int, Int?)> {
  ada = actuary()
  tab = ada.open_tab("/drafts/{drafted(ada, "Next", book.rates())}")
  var shown = List<(Int, Int?)>()
  if tab.is_visible("Download every row") {
    tab.click("Download every row")
    download = tab.downloads().last()?.text() else panic("nothing was downloaded")
    for line in download.lines()[1..] {
      number = line.cut(',').0.to_int() else panic("a line begins with a policy's number")
      shown.push((number, Usd.read(line.cut_last(',').1 else "")?.units))
    }
  }

  tab.click("Publish…")
  tab.click("Publish")
  expect tab.address() == "/rates"
  tab.close()
  shown
}

fn renew_when_due(edit customer: Customer, book: DrawnBook) {
  wait(24h * max(0, days_until(customer.renews_on) - 60))
  ann = signed_in("ann")
  current = Seen.of(ann.send(Server.books.list()).size)
  renewing = Server.renewals.renew(customer.number, current, customer.renews_on, customer.home)
  premium = customer.next_premium(book) else {
    expect ann.send(renewing) fails e and e.message.starts_with("This home has no price.")
    return
  }

  ann.send(renewing)
  expect ann.send(Server.policies.one(customer.number)).latest.price.premium.units == premium
  customer.paid = premium
  customer.renews_on = a_year_after(customer.renews_on)
}

fn days_until(date: Date) -> Int { time.days_between(time.date(Clock.now()), date) }

fn a_year_after(date: Date) -> Date { Date { ..date, year: date.year + 1 } }
