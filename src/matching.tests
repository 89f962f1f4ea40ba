// A scene starts on 2027-03-01.
import test_tabs { BrowserTab, css }
import server/scenarios { TestClient }
import ../share/pricing { home }
import ../share/rates { Rates, plain_rates }
import ./main { play }
import ./policies
import ./publishing { publish_book }
import ./quotes { plain_office, quoting }
import ./renewals { renewing }

// Returns an agent. Policy 1001 pays $1,000 and is due, and the full price is now $1,500.
fn office_after_a_rise() -> TestClient {
  (ada, ann) = plain_office()
  _ = ann.send(quoting("Holder One", "12 Elm St"))
  publish_book(ada, "Book 2", Rates { ..plain_rates(), base: 1500 })
  ann
}

fn typed_quote(ann: TestClient, name: Str, address: Str) -> BrowserTab {
  tab = ann.open_tab("/quote")
  tab.type("Year built", "2000")
  tab.type("Construction", "Masonry")
  tab.type("Name", name)
  tab.type("Address", address)
  tab
}

test "an insured customer's new quote is refused, with a link to the policy to renew"
    with scenarios, test_tabs {
  play(() => {
    ann = office_after_a_rise()
    tab = typed_quote(ann, "HOLDER  ONE", "12 elm st.")
    tab.click("Save as a policy")
    expect ann.send(Server.policies.list()).size == 1
    expect tab.has_text(css(".form-error"), "1001")
    expect tab.attribute("Policy 1001", "href") == "/policies/1001"
    expect ["Name", "Address", "Year built"].map(field => tab.value(field))
      == ["HOLDER  ONE", "12 elm st.", "2000"]

    ann.send(renewing(2, "2027-03-16", now: home(2000, :masonry)))
    expect ann.send(Server.policies.one(1001)).latest.price.premium == 1100
  })
}
