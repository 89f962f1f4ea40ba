// A scene starts on 2027-03-01.
import tasks
import test_tabs { BrowserTab, css }
import server/scenarios { TestClient, move_clock, wait }
import ../share/cover { day }
import ../share/money { Usd, dollars }
import ../share/pricing { YearBuilt, home }
import ../share/rates { Construction, Rates, row, spring_rates, two_band_rates }
import ./account { signed_in }
import ./main { play }
import ./office { due_soon, insure, office_with, publish_book, renew_policy }
import ./people { agent }
import ./policies

// This costs $1,100 from the spring book.
const cottage = home(2010, :wood_frame)

test "two rises between renewals are capped as one, by the current book's cap" with scenarios {
  play(() => {
    (ada, ann) = office_with(spring_rates())
    _ = insure(ann, "Iris", cottage, starts: "2026-04-01")
    publish_book(ada, "Summer", Rates { ..spring_rates(), base: 1100 })
    publish_book(ada, "Autumn", Rates { ..spring_rates(), base: 1200, cap: 5 })

    expect renew_policy(ann, 1001, book: 2, starts: "2027-04-01") fails e
      and e.message.contains("has been replaced")
    expect renew_policy(ada, 1001, book: 3, starts: "2027-04-01") fails e and e.kind is :forbidden
    renew_policy(ann, 1001, book: 3, starts: "2027-04-01")

    file = ann.send(Server.policies.one(1001))
    expect file.earlier.map(year => year.price.premium) == [1100]
    expect file.latest.price.premium == 1155 and file.latest.book_name == "Autumn"
    expect file.latest.steps.map(step => step.amount) == [220, -165]
  })
}

test "a policy can't be renewed early, or again to stack a second rise" with scenarios {
  play(() => {
    (_, ann) = office_with(spring_rates())
    _ = insure(ann, "Iris", cottage, starts: "2026-05-01")
    expect renew_policy(ann, 1001, starts: "2027-05-01") fails e and e.message.contains("isn't due")
    wait(24h)
    renew_policy(ann, 1001, starts: "2027-05-01")
    expect renew_policy(ann, 1001, starts: "2028-05-01") fails e
      and e.message == "This policy has already been renewed."
  })
}

test "each year is capped and explained from the one just before it" with scenarios, test_tabs {
  play(() => {
    (ada, ann) = office_with(spring_rates())
    _ = insure(ann, "Iris", cottage, starts: "2026-03-02")
    publish_book(ada, "Summer", Rates { ..spring_rates(), base: 1500 })
    renew_policy(ann, 1001, book: 2, starts: "2027-03-02")
    wait(24h * 310)
    later = signed_in("ann")
    renew_policy(later, 1001, book: 2, starts: "2028-03-02")

    file = later.send(Server.policies.one(1001))
    expect file.earlier.map(year => year.premium_before) == [none, 1100]
    expect file.latest.premium_before == 1210 and file.latest.price.premium == 1331
    expect file.latest.steps.map(step => step.amount) == [440, -319]
    expect later.open_tab("/policies/1001").texts(css(".worksheet .total > span"))
      == ["$1,331.00", "$1,210.00", "$1,100.00"]
  })
}

test "a policy lapses 30 days after its renewal date" with scenarios {
  play(() => {
    _ = insure(office_with(spring_rates()).1, "Iris", cottage, starts: "2026-03-02")
    wait(24h * 32)
    expect renew_policy(signed_in("ann"), 1001, starts: "2027-03-02") fails e
      and e.message.contains("has lapsed")
  })
}

test "a home that has aged out of the tables isn't renewed" with scenarios {
  play(() => {
    (_, ann) = office_with(spring_rates())
    _ = insure(ann, "Iris", home(1946, :log), starts: "2026-04-01")
    expect renew_policy(ann, 1001, starts: "2027-04-01") fails e
      and e.message == "This home has no price. No age band covers a home that's 81 years old."
  })
}

test "of three agents who renew at once, one does and the others are told" with scenarios {
  play(() => {
    agents = [office_with(spring_rates()).1, agent("bo"), agent("cy")]
    _ = insure(agents[0], "Iris", cottage, starts: "2026-04-01")
    renewing = Server.renewals.renew(1001, Seen.of(1), day("2027-04-01"), cottage)
    simulate(only: [], () => {
      replies = tasks.map_index(3, i => agents[i].post_call(renewing))
      expect replies.count(reply => reply.contains("already been renewed")) == 2
      expect agents[0].send(Server.policies.one(1001)).earlier.size == 1
    })
  })
}

// ## Through the page

test "an agent sees why a renewal costs more, changes the home and renews"
    with scenarios, test_tabs {
  play(() => {
    (ada, ann) = office_with(spring_rates())
    _ = insure(ann, "Iris", cottage, starts: "2026-04-01")
    publish_book(ada, "Summer", Rates { ..spring_rates(), base: 1500 })
    tab = ann.open_tab("/policies/1001")
    tab.click("Renew…")
    expect tab.texts(css(".waterfall li > span"))
      == ["$1,100.00", "+$550.00", "−$440.00", "$1,210.00"]

    tab.type("Construction", "Concrete")
    expect tab.texts(css(".no-price")) == ["No price Concrete homes have no multiplier."]

    tab.type("Construction", "Log")
    offered = tab.texts(css(".waterfall li > span"))
    expect offered == ["$1,100.00", "+$550.00", "+$450.00", "−$440.00", "$1,660.00"]
    tab.click("Renew for a year")
    tab.click("Renew it")
    expect tab.address() == "/policies/1001" and tab.texts(css(".waterfall li > span")) == offered
    expect tab.is_visible("Renewed") and not tab.is_visible("Renew…")
  })
}

test "correcting a home that has aged out of the tables doesn't undo its cap"
    with scenarios, test_tabs {
  play(() => {
    (ada, ann) = office_with(spring_rates())
    _ = insure(ann, "Iris", home(1946, :log), starts: "2026-04-01")
    publish_book(ada, "Summer", Rates { ..spring_rates(), base: 2000 })
    tab = ann.open_tab("/policies/1001/renewal")
    tab.type("Year built", "1947")
    expect tab.texts(css(".waterfall li > span"))
      == ["$1,750.00", "+$1,750.00", "−$1,575.00", "$1,925.00"]
    tab.click("Renew for a year")
    tab.click("Renew it")
    expect ann.send(Server.policies.one(1001)).latest.price.premium == 1925
  })
}

test "a policy that isn't due has a preview, at the age that the home will be"
    with scenarios, test_tabs {
  play(() => {
    (_, ann) = office_with(spring_rates())
    tab = ann.open_tab("/policies/{insure(ann, "Iris", home(2018, :masonry))}")
    tab.click("Preview next renewal")
    expect tab.texts(css(".waterfall li > span")) == ["$855.00", "+$95.00", "−$9.50", "$940.50"]
    expect not tab.is_visible("Renew for a year")
  })
}

test "an open renewal isn't saved unseen from a new book" with scenarios, test_tabs {
  play(() => {
    (ada, ann) = office_with(spring_rates())
    _ = insure(ann, "Iris", cottage, starts: "2026-04-01")
    tab = ann.open_tab("/policies/1001/renewal")
    publish_book(ada, "Summer", Rates { ..spring_rates(), base: 1050 })
    wait(2s)
    tab.click("Renew for a year")
    expect tab.has_text(css(".alert"), "was replaced")
      and ann.send(Server.policies.one(1001)).earlier.is_empty()
    tab.click("Renew for a year")
    expect ann.send(Server.policies.one(1001)).latest.price.premium == 1155
  })
}

test "cover from a leap day is due 60 days before February 28, and renews on that day"
    with scenarios, test_tabs {
  play(() => {
    _ = office_with(two_band_rates())
    move_clock(24h * 366)  // to 2028-03-01
    _ = insure(signed_in("ann"), "Iris", home(2010, :masonry), starts: "2028-02-29")

    move_clock(24h * 303)  // to 2028-12-29
    early = signed_in("ann").open_tab("/policies/1001/renewal")
    expect early.is_visible("The new premium") and not early.is_visible("Renew for a year")
    early.close()

    move_clock(24h)
    tab = signed_in("ann").open_tab("/policies/1001/renewal")
    tab.click("Renew for a year")
    expect tab.address() == "/policies/1001" and tab.texts(css(".stats dd"))[0] == "$1,000.00"
    expect tab.texts(css(".year h2"))
      == ["Feb 28, 2029 to Feb 28, 2030", "Feb 29, 2028 to Feb 28, 2029"]
  })
}

// ## Asking before a changed home is renewed

// Returns Ada, Ann, and Ann's tab on Iris's renewal. Iris pays $1,000 for a masonry home from 2010.
fn renewing_iris() -> (TestClient, TestClient, BrowserTab) {
  (ada, ann) = office_with(two_band_rates())
  _ = insure(ann, "Iris", home(2010, :masonry), starts: due_soon)
  (ada, ann, ann.open_tab("/policies/1001/renewal"))
}

// The home and the premium that Iris has been renewed with, if she has.
fn renewed_as(reader: TestClient) -> (Home, Usd)? {
  file = reader.send(Server.policies.one(1001))
  if file.earlier.is_empty() { return none }
  (file.latest.price.rating.home, file.latest.price.premium)
}

fn asks_about(tab: BrowserTab, new_home: Str, premium: Str) -> Bool {
  tab.texts(css("dialog p")) == [
    "It was “Masonry, built 2010”, and would be “{new_home}”. The new premium is {premium}. This can't be undone.",
  ]
}

test "Enter in a renewal's field saves nothing" with scenarios, test_tabs {
  set_time_limit(2m)
  play(() => {
    (_, ann, tab) = renewing_iris()
    tab.type("Year built", each("1950", "2010"))
    tab.press_in(each("Year built", "Construction"), "enter")
    expect renewed_as(ann) is none and tab.count(css("dialog[open]")) == 0
  })
}

test "a changed home is asked about, and declining keeps what was typed" with scenarios, test_tabs {
  play(() => {
    (_, ann, tab) = renewing_iris()
    tab.type("Year built", "1950")
    tab.click("Renew for a year")
    expect asks_about(tab, "Masonry, built 1950", "$1,500.00") and tab.is_focused("Not yet")
    tab.press(each("enter", "escape"))
    expect renewed_as(ann) is none and tab.value("Year built") == "1950"

    tab.click("Renew for a year")
    tab.click("Renew it")
    expect renewed_as(ann) == (home(1950, :masonry), 1500) and tab.address() == "/policies/1001"
  })
}

test "a new construction is asked about too, but a home that's put back isn't"
    with scenarios, test_tabs {
  set_time_limit(2m)
  play(() => {
    (_, ann, tab) = renewing_iris()
    tab.type("Construction", "Log")
    if each(true, false) {
      tab.click("Renew for a year")
    } else {
      tab.double_click("Renew for a year")
    }

    expect asks_about(tab, "Log, built 2010", "$1,400.00")
    tab.click("Not yet")

    tab.type("Construction", "Masonry")
    tab.type("Year built", "1950")
    tab.type("Year built", "2010")
    tab.click("Renew for a year")
    expect renewed_as(ann) == (home(2010, :masonry), 1000)
  })
}

test "a home that has lost its price is refused with no question, until it's changed to have one"
    with scenarios, test_tabs {
  play(() => {
    (ada, ann) = office_with(two_band_rates())
    _ = insure(ann, "Iris", home(2010, :log), starts: due_soon)
    publish_book(ada, "Book 2", Rates { ..two_band_rates(), constructions: [row(:masonry, 100)] })
    tab = ann.open_tab("/policies/1001/renewal")
    for construction in ["Log", "Concrete"] {
      tab.type("Construction", construction)
      tab.click("Renew for a year")
      expect tab.texts(css(".form-error"))
        == ["This home has no price. {construction} homes have no multiplier."]
      expect tab.count(css("dialog[open]")) == 0 and renewed_as(ann) is none
    }

    tab.type("Construction", "Masonry")
    tab.click("Renew for a year")
    expect tab.texts(css("dialog p")) == [
      "It was “Log, built 2010”, and would be “Masonry, built 2010”. The new premium is $1,000.00. This can't be undone.",
    ]
    tab.click("Renew it")
    expect renewed_as(ann) == (home(2010, :masonry), 1000)
    expect tab.texts(css(".waterfall li")) == [
      "The year before $1,400.00",
      "The home has changed Log, built 2010 → Masonry, built 2010 −$400.00",
      "New premium −$400.00 (−28.57%) $1,000.00",
    ]
  })
}

test "a mistake in a renewal's field is pointed out, and nothing is asked"
    with scenarios, test_tabs {
  play(() => {
    (_, ann, tab) = renewing_iris()
    tab.type("Year built", "195")
    tab.click("Renew for a year")
    expect tab.texts(css(".field-error")) == ["Enter a year of four digits."]
    expect tab.count(css("dialog[open]")) == 0 and renewed_as(ann) is none
  })
}

test "a question can't renew once its book has been replaced, but a fresh one can"
    with scenarios, test_tabs {
  play(() => {
    (ada, ann, tab) = renewing_iris()
    tab.type("Year built", "1950")
    tab.click("Renew for a year")
    publish_book(ada, "Book 2", Rates { ..two_band_rates(), base: 1200 })
    wait(each(0s, 2s))  // The page may not have heard yet.
    expect asks_about(tab, "Masonry, built 1950", "$1,500.00")
    if each(true, false) {
      tab.click("Renew it")
      expect tab.has_text(css(".form-error"), "The rate book has been replaced")
    } else {
      tab.click("Not yet")
    }

    wait(2s)
    expect renewed_as(ann) is none
    tab.click("Renew for a year")
    expect asks_about(tab, "Masonry, built 1950", "$1,700.00")
    tab.click("Renew it")
    expect renewed_as(ann) == (home(1950, :masonry), 1700)
  })
}

test "a question can't renew a policy that another agent has just renewed"
    with scenarios, test_tabs {
  play(() => {
    (_, ann, tab) = renewing_iris()
    tab.type("Year built", "1950")
    tab.click("Renew for a year")
    renew_policy(agent("bo"), 1001)
    tab.click("Renew it")
    expect tab.has_text(css("main, #notices"), "already been renewed")
    expect renewed_as(ann) == (home(2010, :masonry), 1000)
  })
}

// `percent` is of the base price. One change costs nothing, and two homes cost the same.
table Tried | built: YearBuilt | construction: Construction | percent: Int? {
  unchanged | 2010             | :masonry                   | 100
  newer     | 2011             | :masonry                   | 100
  old       | 1950             | :masonry                   | 150
  older     | 1949             | :masonry                   | 150
  log       | 2010             | :log                       | 140
  no_price  | 2010             | :concrete                  | none
}

// Iris's rise is capped at $1,100, apart from what the change adds.
fn Tried.premium(self, base: Int) -> Usd? {
  Usd.units(min(base, 1100) * 100 + base * ((try @percent) - 100))
}

type Press = click | by_keyboard
type Answer = accept | decline | enter | escape
data Attempt { home: Tried, press: Press, is_book_replaced: Bool, answer: Answer }
type Attempts = List<Attempt> where 2 <= it.size <= 4

test "whatever an agent tries out, a changed home is renewed just when they accept it and its premium" (
  attempts: Attempts,
) with scenarios, test_tabs {
  set_time_limit(5m)
  play(() => {
    (ada, ann, tab) = renewing_iris()
    var base = 1000
    for Attempt { home: tried, press, is_book_replaced, answer } in attempts {
      typed = home(tried.built, tried.construction)
      tab.type("Year built", "{typed.year_built}")
      tab.type("Construction", typed.construction.label)
      for key in ["enter", "shift+enter"] {
        tab.press_in("Year built", key)
        expect renewed_as(ann) is none
      }

      if tried is :unchanged { continue }
      match press {
        :click => tab.click("Renew for a year")
        :by_keyboard => tab.press_in("Renew for a year", "enter")
      }

      expect renewed_as(ann) is none
      premium = tried.premium(base) else {
        expect tab.has_text(css(".form-error"), "This home has no price")
        continue
      }

      expect asks_about(tab, typed.label(), dollars(premium))
      if is_book_replaced {
        base += 200
        publish_book(ada, "Base {base}", Rates { ..two_band_rates(), base: Usd.units(base * 100) })
        wait(2s)
      }

      match answer {
        :accept => tab.click("Renew it")
        :decline => tab.click("Not yet")
        :enter | :escape => tab.press(answer.name)
      }

      if answer is :accept and not is_book_replaced {
        expect renewed_as(ann) == (typed, premium)
        return
      }

      expect renewed_as(ann) is none and tab.value("Year built") == "{typed.year_built}"
    }
  })
}
