// How an imported policy is shown, tried in drafts and renewed. A scene starts on 2027-03-01.
import test_tabs { BrowserTab, css }
import server/scenarios { wait }
import ../share/pricing { home }
import ../share/rates { Rates, rates_for_imports }
import ./account { signed_in }
import ./main { play }
import ./office { drafted, import_sheet, office_with, publish_book, renew_policy }
import ./policies
import ./sheet { line, sheet_of, sheet_of_three }

// The lines that explain a policy's latest premium.
fn latest_change(tab: BrowserTab, number: Int) -> List<Text> {
  tab.visit("/policies/{number}")
  tab.texts(css("section:first-of-type .waterfall li"))
}

test "an imported year shows its home, its premium and who imported it, but no steps and no cap"
    with scenarios, test_tabs {
  play(() => {
    (ada, ann) = office_with(rates_for_imports())
    import_sheet(ada, sheet_of_three)
    tab = ann.open_tab("/")
    expect tab.texts(css(".stats dd")) == ["3", "$3,700.00", "3", "$0.00", "On 0 policies"]

    for i, premium in ["$1,000.00", "$1,500.00", "$1,200.00"] {
      tab.visit("/policies/{1001 + i}")
      expect tab.texts(css(".year p")) == ["Imported by The actuary on Mar 1, 2027"]
      expect tab.texts(css(".year li")) == ["Masonry, built 2010", "Yearly premium {premium}"]
      expect not tab.screen().lower_ascii().contains("cap")
    }
  })
}

test "the first renewal is capped from the imported premium, and moves onto the rate book"
    with scenarios, test_tabs {
  play(() => {
    (ada, ann) = office_with(rates_for_imports())
    import_sheet(ada, sheet_of_three)
    tab = ann.open_tab("/policies/1001/renewal")
    offered = tab.texts(css(".waterfall li"))
    expect offered == [
      "The year before $1,000.00",
      "Moving onto the rate book The imported year's full price was $1,200.00 +$200.00",
      "Held back by the cap A rise is limited to 8% −$120.00",
      "New premium +$80.00 (+8%) $1,080.00",
    ]
    tab.click("Renew for a year")
    for number in [1002, 1003] { renew_policy(ann, number) }

    expect latest_change(tab, 1001) == offered
    expect tab.texts(css(".year p")) == [
      "Priced from Book 1, and saved by ann on Mar 1, 2027",
      "Imported by The actuary on Mar 1, 2027",
    ]
    expect latest_change(tab, 1002) == [
      "The year before $1,500.00",
      "Moving onto the rate book The imported year's full price was $1,200.00 −$300.00",
      "New premium −$300.00 (−20%) $1,200.00",
    ]
    expect latest_change(tab, 1003) == [
      "The year before $1,200.00",
      "Nothing has changed the price.",
      "New premium No change $1,200.00",
    ]
  })
}

test "a draft is tried on what imported policies really pay, and later years follow as usual"
    with scenarios, test_tabs {
  play(() => {
    (ada, ann) = office_with(rates_for_imports())
    import_sheet(ada, sheet_of_three)
    tab = ada.open_tab(
      "/drafts/{drafted(ada, "Book 2", Rates { ..rates_for_imports(), base: 1320 })}"
    )
    expect tab.texts(css(".preview tbody tr")) == [
      "Holder Three Masonry, turning 17 Pays more Capped $1,200.00 $1,296.00 +$96.00 (+8%)",
      "Holder One Masonry, turning 17 Pays more Capped $1,000.00 $1,080.00 +$80.00 (+8%)",
      "Holder Two Masonry, turning 17 Pays less $1,500.00 $1,320.00 −$180.00 (−12%)",
    ]
    expect tab.texts(css(".stats dt + dd")) == ["2", "$3,696.00", "$264.00"]
    expect tab.has_text(
      css(".anyway"),
      "$3,480.00 from 3 policies. This draft would bring in $216.00 more.",
    )
    tab.click("Publish…")
    tab.click("Publish")

    renew_policy(ann, 1002)
    renew_policy(ann, 1001, now: home(2010, :wood_frame))
    expect latest_change(tab, 1002)[1..] == [
      "Moving onto the rate book The imported year's full price was $1,200.00 −$300.00",
      "New base price $1,200.00 → $1,320.00 +$120.00",
      "New premium −$180.00 (−12%) $1,320.00",
    ]
    expect latest_change(tab, 1001)[1..] == [
      "Moving onto the rate book The imported year's full price was $1,200.00 +$200.00",
      "New base price $1,200.00 → $1,320.00 +$120.00",
      "The home has changed Masonry, built 2010 → Wood frame, built 2010 +$264.00",
      "Held back by the cap A rise is limited to 8%, plus what the change to the home adds −$240.00",
      "New premium +$344.00 (+34.4%) $1,344.00",
    ]
    expect tab.texts(css(".imported li")) == ["Masonry, built 2010", "Yearly premium $1,000.00"]
    tab.close()

    wait(24h * 365)
    later = signed_in("ann")
    renew_policy(later, 1001)
    expect latest_change(later.open_tab("/"), 1001)[1..] == [
      "Last year's cap ends The full price was $1,584.00 +$240.00",
      "Held back by the cap A rise is limited to 8% −$132.48",
      "New premium +$107.52 (+8%) $1,451.52",
    ]
  })
}

test "an imported home ages into another band, or out of the tables" with scenarios, test_tabs {
  play(() => {
    (ada, ann) = office_with(rates_for_imports())
    import_sheet(ada, sheet_of([
      line("Iris", built: 2002, premium: "1250"),
      line("Jon", built: 1926),
    ]))
    renew_policy(ann, 1001)
    expect latest_change(ann.open_tab("/"), 1001)[1..] == [
      "Moving onto the rate book The imported year's full price was $1,200.00 −$50.00",
      "The home is a year older A new band at age 25: 100% → 110% +$120.00",
      "New premium +$70.00 (+5.6%) $1,320.00",
    ]

    tab = ada.open_tab("/drafts/{drafted(ada, "The same", rates_for_imports())}")
    expect tab.has_text(
      css(".alert.danger"),
      "1 policy, paying $1,000.00 a year, would get no price",
    )
    expect renew_policy(ann, 1002) fails e and e.message.starts_with("This home has no price.")
  })
}

test "moving onto the rate book goes by the book at the import, and not an older or a newer one"
    with scenarios {
  play(() => {
    (ada, ann) = office_with(rates_for_imports())
    publish_book(ada, "Book 2", Rates { ..rates_for_imports(), base: 1100 })
    import_sheet(ada, sheet_of_three)
    publish_book(ada, "Book 3", Rates { ..rates_for_imports(), base: 1050 })
    renew_policy(ann, 1001)
    expect ann.send(Server.policies.one(1001)).latest.steps.map(it => (it.cause, it.amount))
      == [(:onto_book, 100), (:base_price, -50)]
  })
}
