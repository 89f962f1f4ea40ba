// A book's minimum premium, through the page. A scene starts on 2027-03-01.
import test_tabs { BrowserTab, css }
import server/scenarios { TestClient }
import ../share/pricing { Home, home }
import ../share/rates { BasePrice, Minimum, Rates, rates_with_minimum }
import ./books
import ./drafts
import ./earlier_releases { office_before_minimums }
import ./import_screen { previewed }
import ./main { play }
import ./office {
  due_soon, filled_quote, insure, office_with, publish_book, renew_policy, version_of,
}
import ./policies
import ./sheet { line, sheet_of }

const masonry_steps: List<Text> = [
  "Base price $600.00",
  "Age 6 In the band 0–9 years × 80% $480.00",
  "Masonry × 100% $480.00",
]

test "a quote that comes to less than the minimum is raised to it, and saved at it"
    with scenarios, test_tabs {
  play(() => {
    (minimum, last_lines) = each<(Minimum, List<Text>)>(
      (500, ["Raised to the minimum premium +$20.00 $500.00", "Yearly premium $500.00"]),
      (480.01, ["Raised to the minimum premium +$0.01 $480.01", "Yearly premium $480.01"]),
      (480, ["Yearly premium $480.00"]),
    )
    (_, ann) = office_with(Rates { ..rates_with_minimum(), minimum })
    tab = filled_quote(ann, "Iris", home(2020, :masonry), starts: due_soon)
    expect tab.texts(css(".worksheet li")) == masonry_steps + last_lines

    tab.click("Save as a policy")
    expect tab.address() == "/policies/1001"
    expect tab.texts(css(".worksheet li")) == masonry_steps + last_lines
    expect ann.send(Server.policies.one(1001)).latest.price.premium == minimum
  })
}

test "the minimum leaves a dearer home alone, and gives no price to one outside the tables"
    with scenarios, test_tabs {
  play(() => {
    (_, ann) = office_with(rates_with_minimum())
    tab = filled_quote(ann, "Iris", home(2020, :log), starts: due_soon)
    expect tab.texts(css(".no-price")) == ["No price Log homes have no multiplier."]
    tab.click("Save as a policy")
    expect tab.has_text(css(".form-error"), "This home has no price.")

    tab.type("Construction", "Wood frame")
    expect tab.texts(css(".worksheet li"))[2..]
      == ["Wood frame × 120% $576.00", "Yearly premium $576.00"]
    tab.click("Save as a policy")
    expect ann.send(Server.policies.list()).map(it => it.price.premium) == [576]
  })
}

test "Rates shows a book's minimum, the prices that include it, and a change to it"
    with scenarios, test_tabs {
  play(() => {
    (ada, ann) = office_with(rates_with_minimum())
    publish_book(ada, "Book 2", Rates { ..rates_with_minimum(), minimum: none })
    tab = ann.open_tab("/rates")
    expect tab.texts(css(".stats dt")) == ["Base price", "Renewal cap"]
    expect tab.texts(css(".shaded")) == ["$576.00", "$480.00", "$612.00", "$510.00"]
    expect tab.texts(css(".differences li")) == ["Minimum premium $500.00 → none"]

    tab.click("Book 1")
    expect tab.texts(css(".stats > div"))[2]
      == "Minimum premium $500.00 The least that a home is quoted"
    expect tab.texts(css(".shaded")) == ["$576.00", "$500.00", "$612.00", "$510.00"]
    cheapest = css(".price-grid tr:nth-child(1) > :nth-child(3) .shaded")
    expect tab.attribute(cheapest, "style") == "--shade: 0%;"
  })
}

// Opens a draft that begins from Book 1, and returns its id too.
fn open_draft(ada: TestClient) -> (BrowserTab, Text) {
  id = ada.send(Server.drafts.start(1, "Book 2"))
  (ada.open_tab("/drafts/{id}"), id)
}

test "a draft saves with a minimum from $1 to $100,000, or with none" with scenarios, test_tabs {
  play(() => {
    (ada, _) = office_with(rates_with_minimum())
    (tab, id) = open_draft(ada)
    (typed, saved) =
      each<(Str, Minimum?)>(("1", 1), ("100000", 100_000), ("100,000", 100_000), ("", none))
    tab.type("Minimum premium", typed)
    tab.click("Save draft")
    expect version_of(ada, id).contents.rates == Rates { ..rates_with_minimum(), minimum: saved }
  })
}

test "any other minimum is refused, by the form and by the server" with scenarios, test_tabs {
  play(() => {
    (ada, _) = office_with(rates_with_minimum())
    (tab, id) = open_draft(ada)
    out_of_range = "Enter $1 to $100,000, or leave it blank."
    (typed, message) = each(
      ("0", out_of_range),
      ("0.99", out_of_range),
      ("100000.01", out_of_range),
      ("500.005", "Enter a plain number such as 1.50, with at most 2 decimal places."),
    )
    tab.type("Minimum premium", typed)
    tab.click("Save draft")
    expect tab.texts(css(".field-error")) == [message]

    contents = `{"name":"Odd","note":"","rates":{"base":900,"cap":5,"minimum":`
      + typed
      + `,"ages":[{"id":1,"youngest":0,"multiplier":90}],`
      + `"constructions":[{"construction":"log","multiplier":100}]}}`
    reply = ada.with_header("idempotency-key", "odd").post(
      "/_calls/drafts/save",
      "\{\"id\":\"{id}\",\"change\":\{\"was\":{contents},\"now\":{contents}}}",
    )
    expect reply.status() == 400 and reply.contains("minimum")
    expect version_of(ada, id).contents.rates == rates_with_minimum()
  })
}

test "a draft begins with its book's minimum, and its prices and changes follow that"
    with scenarios, test_tabs {
  play(() => {
    (ada, _) = office_with(rates_with_minimum())
    (tab, _) = open_draft(ada)
    expect tab.value("Minimum premium") == "500.00"
    tab.type("Minimum premium", "530")
    tab.click("Prices")
    expect tab.texts(css(".shaded")) == ["$576.00", "$530.00", "$612.00", "$530.00"]
    tab.click("Changes")
    expect tab.texts(css(".differences li")) == ["Minimum premium $500.00 → $530.00"]
    tab.type("Minimum premium", "")
    expect tab.texts(css(".differences li")) == ["Minimum premium $500.00 → none"]

    flat = ada.send(Server.drafts.start(none, "Flat"))
    expect ada.open_tab("/drafts/{flat}").value("Minimum premium") == ""
  })
}

// ## Renewals

// These come to $480 and $576, on either side of Book 1's minimum of $500.
const under_minimum = home(2020, :masonry)
const over_minimum = home(2020, :wood_frame)

// Saves a policy for each, from number 1001 on. They renew in 15 days.
fn insure_all(ann: TestClient, homes: [Home]) {
  for i, it in homes { _ = insure(ann, "Holder {i}", it, starts: due_soon) }
}

// Renews a policy, and returns how its file explains that, from the first step to the new premium.
fn renewed(ann: TestClient, number: Int, now: Home? = none) -> List<Text> {
  renew_policy(ann, number, now)
  ann.open_tab("/policies/{number}").texts(css(".waterfall li:not(:first-child)"))
}

test "a higher minimum is tried on each policy, and then only renews those under it at more"
    with scenarios, test_tabs {
  play(() => {
    (ada, ann) = office_with(rates_with_minimum())
    insure_all(ann, [under_minimum, over_minimum])
    (tab, _) = open_draft(ada)
    tab.type("Minimum premium", "530")
    expect tab.texts(css(".preview tbody tr")) == [
      "Holder 0 Masonry, turning 7 Pays more $500.00 $530.00 +$30.00 (+6%)",
      "Holder 1 Wood frame, turning 7 Pays the same $576.00 $576.00 No change",
    ]

    said = "For comparison, renewals under Book 1 would bring in $1,076.00 from 2 policies. This draft would bring in $30.00 more."
    expect tab.texts(css(".anyway")) == [said]
    tab.click("Save draft")
    expect ada.open_tab("/drafts").texts(css("article .anyway")) == [said]
    tab.click("Publish…")
    expect tab.texts(css("dialog li")) == ["Minimum premium $500.00 → $530.00"]
    tab.click("Publish")

    expect renewed(ann, 1001)
      == ["New minimum premium $500.00 → $530.00 +$30.00", "New premium +$30.00 (+6%) $530.00"]
    expect renewed(ann, 1002) == ["Nothing has changed the price.", "New premium No change $576.00"]
    tab.visit("/policies/1001")
    expect tab.texts(css(".worksheet li:nth-child(n + 4)")) == [
      "Raised to the minimum premium +$50.00 $530.00",
      "Yearly premium $530.00",
      "Raised to the minimum premium +$20.00 $500.00",
      "Yearly premium $500.00",
    ]
  })
}

test "a new base price is only blamed for what it adds over last year's minimum"
    with scenarios, test_tabs {
  play(() => {
    (ada, ann) = office_with(rates_with_minimum())
    insure_all(ann, [under_minimum])
    rebased = "New base price $600.00 → $650.00 +$20.00"
    (base, minimum, lines) = each<(BasePrice, Minimum?, List<Text>)>(
      (610, 500, ["Nothing has changed the price.", "New premium No change $500.00"]),
      (650, 500, [rebased, "New premium +$20.00 (+4%) $520.00"]),
      (
        650,
        535,
        [
          rebased,
          "New minimum premium $500.00 → $535.00 +$15.00",
          "New premium +$35.00 (+7%) $535.00",
        ],
      ),
      (
        600,
        none,
        ["New minimum premium $500.00 → none −$20.00", "New premium −$20.00 (−4%) $480.00"],
      ),
    )
    publish_book(ada, "Book 2", Rates { ..rates_with_minimum(), base, minimum })
    expect renewed(ann, 1001) == lines
  })
}

test "aging and a change to the home are measured from the minimum" with scenarios, test_tabs {
  play(() => {
    (_, ann) = office_with(rates_with_minimum())
    insure_all(ann, [under_minimum, over_minimum, home(2017, :masonry)])
    expect renewed(ann, 1003) == [
      "The home is a year older A new band at age 10: 80% → 85% +$10.00",
      "New premium +$10.00 (+2%) $510.00",
    ]
    expect renewed(ann, 1001, now: over_minimum) == [
      "The home has changed Masonry, built 2020 → Wood frame, built 2020 +$76.00",
      "New premium +$76.00 (+15.2%) $576.00",
    ]
    expect renewed(ann, 1002, now: under_minimum) == [
      "The home has changed Wood frame, built 2020 → Masonry, built 2020 −$76.00",
      "New premium −$76.00 (−13.19%) $500.00",
    ]
  })
}

test "the cap holds a renewal under a new minimum, and its draft says so"
    with scenarios, test_tabs {
  play(() => {
    (ada, ann) = office_with(rates_with_minimum())
    insure_all(ann, [under_minimum])
    (tab, _) = open_draft(ada)
    tab.type("Minimum premium", "600")
    expect tab.texts(css(".preview tbody tr"))
      == ["Holder 0 Masonry, turning 7 Pays more Capped $500.00 $540.00 +$40.00 (+8%)"]
    tab.click("Save draft")
    tab.click("Publish…")
    tab.click("Publish")

    expect renewed(ann, 1001) == [
      "New minimum premium $500.00 → $600.00 +$100.00",
      "Held back by the cap A rise is limited to 8% −$60.00",
      "New premium +$40.00 (+8%) $540.00",
    ]
    tab.visit("/policies/1001")
    expect tab.texts(css(".worksheet li"))[3..6] == [
      "Raised to the minimum premium +$120.00 $600.00",
      "Held back by the cap −$60.00 $540.00",
      "Yearly premium $540.00",
    ]
  })
}

test "an import keeps what each home pays, and goes by a full price that includes the minimum"
    with scenarios, test_tabs {
  play(() => {
    (ada, ann) = office_with(rates_with_minimum())
    paid = ["520", "1000", "1000.01", "250", "249.99"]
    tab = previewed(ada, sheet_of(paid.map(it => line("At {it}", built: 2020, premium: it))))
    expect tab.texts(css("tbody tr > :nth-child(1)")) == ["4", "6", "2", "3", "5"]
    expect tab.texts(css("tbody tr > :nth-child(3)")) == [
      "Ready, with a warning It pays over double that year's full price, $500.00.",
      "Ready, with a warning It pays under half of that year's full price, $500.00.",
      "Ready",
      "Ready",
      "Ready",
    ]

    tab.click("Import 5 policies")
    expect ann.send(Server.policies.list()).map(it => it.price.premium)
      == [520, 1000, 1000.01, 250, 249.99]
    expect renewed(ann, 1001) == [
      "Moving onto the rate book The imported year's full price was $500.00 −$20.00",
      "New premium −$20.00 (−3.85%) $500.00",
    ]
    expect renewed(ann, 1004) == [
      "Moving onto the rate book The imported year's full price was $500.00 +$250.00",
      "Held back by the cap A rise is limited to 8% −$230.00",
      "New premium +$20.00 (+8%) $270.00",
    ]
  })
}

test "a book and a draft from before have no minimum, and a policy from before moves onto one"
    with scenarios, test_tabs {
  play(() => {
    (ada, ann) = office_before_minimums()
    draft = ada.send(Server.drafts.list())[0].version
    expect draft.contents.rates == Rates { ..rates_with_minimum(), minimum: none }
    expect ann.send(Server.books.current())?.rates == draft.contents.rates

    tab = ada.open_tab("/drafts/{draft.id}")
    tab.type("Minimum premium", "500")
    tab.click("Save draft")
    tab.click("Publish…")
    tab.click("Publish")
    expect renewed(ann, 1001)
      == ["New minimum premium none → $500.00 +$20.00", "New premium +$20.00 (+4.17%) $500.00"]
  })
}
