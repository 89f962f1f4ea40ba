// A book's minimum premium, through the page. A scene starts on 2027-03-01.
import test_tabs { BrowserTab, css }
import server/scenarios { TestClient }
import ../share/rates { Minimum, Rates, rates_with_minimum }
import ./drafts { version_of }
import ./main { play }
import ./people { actuary, agent }
import ./policies
import ./publishing { publish_book }

// Returns Ada, who has published Book 1, and Ann, who is an agent.
fn office(minimum: Minimum = 500) -> (TestClient, TestClient) {
  ada = actuary()
  publish_book(ada, "Book 1", Rates { ..rates_with_minimum(), minimum })
  (ada, agent("ann"))
}

fn filled_quote(ann: TestClient, construction: Str) -> BrowserTab {
  tab = ann.open_tab("/quote")
  tab.type("Year built", "2020")
  tab.type("Construction", construction)
  tab.type("Cover starts", "2026-03-16")
  tab.type("Name", "Iris")
  tab.type("Address", "1 Elm St")
  tab
}

const masonry_steps: List<Text> = [
  "Base price $600.00",
  "Age 6 In the band 0–9 years × 80% $480.00",
  "Masonry × 100% $480.00",
]

test "a quote that comes to less than the minimum is raised to it, and saved at it"
    with scenarios, test_tabs {
  play(() => {
    (minimum, last_lines) = each<(Minimum, List<Text>)>(
      (500, ["Raised to the minimum premium +$20.00 $500.00", "Yearly premium $500.00"]),
      (480.01, ["Raised to the minimum premium +$0.01 $480.01", "Yearly premium $480.01"]),
      (480, ["Yearly premium $480.00"]),
    )
    (_, ann) = office(minimum: minimum)
    tab = filled_quote(ann, "Masonry")
    expect tab.texts(css(".worksheet li")) == masonry_steps + last_lines

    tab.click("Save as a policy")
    expect tab.address() == "/policies/1001"
    expect tab.texts(css(".worksheet li")) == masonry_steps + last_lines
    expect ann.send(Server.policies.one(1001)).latest.price.premium == minimum
  })
}

test "the minimum leaves a dearer home alone, and gives no price to one outside the tables"
    with scenarios, test_tabs {
  play(() => {
    (_, ann) = office()
    tab = filled_quote(ann, "Log")
    expect tab.texts(css(".no-price")) == ["No price Log homes have no multiplier."]
    tab.click("Save as a policy")
    expect tab.has_text(css(".form-error"), "This home has no price.")

    tab.type("Construction", "Wood frame")
    expect tab.texts(css(".worksheet li"))[2..]
      == ["Wood frame × 120% $576.00", "Yearly premium $576.00"]
    tab.click("Save as a policy")
    expect ann.send(Server.policies.list()).map(it => it.price.premium) == [576]
  })
}

test "Rates shows a book's minimum, the prices that include it, and a change to it"
    with scenarios, test_tabs {
  play(() => {
    (ada, ann) = office()
    publish_book(ada, "Book 2", Rates { ..rates_with_minimum(), minimum: none })
    tab = ann.open_tab("/rates")
    expect tab.texts(css(".stats dt")) == ["Base price", "Renewal cap"]
    expect tab.texts(css(".shaded")) == ["$576.00", "$480.00", "$612.00", "$510.00"]
    expect tab.texts(css(".differences li")) == ["Minimum premium $500.00 → none"]

    tab.click("Book 1")
    expect tab.texts(css(".stats > div"))[2]
      == "Minimum premium $500.00 The least that a home is quoted"
    expect tab.texts(css(".shaded")) == ["$576.00", "$500.00", "$612.00", "$510.00"]
    cheapest = css(".price-grid tr:nth-child(1) > :nth-child(3) .shaded")
    expect tab.attribute(cheapest, "style") == "--shade: 0%;"
  })
}

// Opens a draft that begins from Book 1, and returns its id too.
fn open_draft(ada: TestClient) -> (BrowserTab, Text) {
  id = ada.send(Server.drafts.start(1, "Book 2"))
  (ada.open_tab("/drafts/{id}"), id)
}

test "a draft saves with a minimum from $1 to $100,000, or with none" with scenarios, test_tabs {
  play(() => {
    (ada, _) = office()
    (tab, id) = open_draft(ada)
    (typed, saved) =
      each<(Str, Minimum?)>(("1", 1), ("100000", 100_000), ("100,000", 100_000), ("", none))
    tab.type("Minimum premium", typed)
    tab.click("Save draft")
    expect version_of(ada, id).contents.rates == Rates { ..rates_with_minimum(), minimum: saved }
  })
}

test "any other minimum is refused, by the form and by the server" with scenarios, test_tabs {
  play(() => {
    (ada, _) = office()
    (tab, id) = open_draft(ada)
    out_of_range = "Enter $1 to $100,000, or leave it blank."
    (typed, message) = each(
      ("0", out_of_range),
      ("0.99", out_of_range),
      ("100000.01", out_of_range),
      ("500.005", "Enter a plain number such as 1.50, with at most 2 decimal places."),
    )
    tab.type("Minimum premium", typed)
    tab.click("Save draft")
    expect tab.texts(css(".field-error")) == [message]

    contents = `{"name":"Odd","note":"","rates":{"base":900,"cap":5,"minimum":`
      + typed
      + `,"ages":[{"id":1,"youngest":0,"multiplier":90}],`
      + `"constructions":[{"construction":"log","multiplier":100}]}}`
    reply = ada.with_header("idempotency-key", "odd").post(
      "/_calls/drafts/save",
      "\{\"id\":\"{id}\",\"change\":\{\"was\":{contents},\"now\":{contents}}}",
    )
    expect reply.status() == 400 and reply.contains("minimum")
    expect version_of(ada, id).contents.rates == rates_with_minimum()
  })
}

test "a draft begins with its book's minimum, and its prices and changes follow that"
    with scenarios, test_tabs {
  play(() => {
    (ada, _) = office()
    (tab, _) = open_draft(ada)
    expect tab.value("Minimum premium") == "500.00"
    tab.type("Minimum premium", "530")
    tab.click("Prices")
    expect tab.texts(css(".shaded")) == ["$576.00", "$530.00", "$612.00", "$530.00"]
    tab.click("Changes")
    expect tab.texts(css(".differences li")) == ["Minimum premium $500.00 → $530.00"]
    tab.type("Minimum premium", "")
    expect tab.texts(css(".differences li")) == ["Minimum premium $500.00 → none"]

    flat = ada.send(Server.drafts.start(none, "Flat"))
    expect ada.open_tab("/drafts/{flat}").value("Minimum premium") == ""
  })
}
