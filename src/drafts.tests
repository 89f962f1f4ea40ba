import csv
import test_tabs { BrowserTab, css }
import server/scenarios { TestClient, anonymous, wait }
import ../share/pricing { home }
import ../share/rates { Rates, plain_rates, spring_rates, two_band_rates }
import ./account { sign_in_by_form }
import ./main { play }
import ./office {
  cancel_policy, drafted, due_soon, insure, office_with, publish_book, set_rates, version_of,
}
import ./people { actuary, agent, invited }

test "the actuary starts, edits and deletes drafts" with scenarios {
  play(() => {
    ada = actuary()
    (spring, autumn) =
      (drafted(ada, "Spring", spring_rates()), ada.send(Server.drafts.start(none, "Autumn")))
    expect ada.send(Server.drafts.list()).map(draft => draft.version.id) == [autumn, spring]
    expect version_of(ada, spring).contents.rates == spring_rates()
    expect version_of(ada, autumn).contents.rates == flat_rates()

    ada.send(Server.drafts.delete(Seen.of(version_of(ada, autumn))))
    expect version_of(ada, autumn) fails e
      and e.message == "That draft has been published or deleted."
    expect ada.send(Server.drafts.start(7, "Copy")) fails e and e.kind is :not_found
  })
}

test "nobody else can read or change a draft, even a former actuary" with scenarios {
  play(() => {
    (ada, (bo, bo_id)) = (actuary(), invited("bo", :actuary))
    seen = version_of(bo, drafted(bo, "Spring", spring_rates()))
    ada.send(Server.people.set_role(bo_id, :agent))

    change = Edit.of(seen.contents, seen.contents)
    for outsider in [agent("ann"), bo] {
      expect outsider.send(Server.drafts.list()) fails e
        and e.message == "Only the actuary can work on drafts."
      expect outsider.send(Server.drafts.one(seen.id)) fails e and e.kind is :forbidden
      expect outsider.send(Server.drafts.start(none, "Mine")) fails e and e.kind is :forbidden
      expect outsider.send(Server.drafts.save(seen.id, change)) fails e and e.kind is :forbidden
      expect outsider.send(Server.drafts.delete(Seen.of(seen))) fails e and e.kind is :forbidden
    }

    expect anonymous().send(Server.drafts.one(seen.id)) fails e and e.kind is :signed_out
  })
}

test "one actuary can't overwrite or delete another's edit unseen" with scenarios {
  play(() => {
    (ada, (bo, _)) = (actuary(), invited("bo", :actuary))
    seen = version_of(bo, drafted(ada, "Spring", spring_rates()))
    set_rates(ada, seen.id, Rates { ..spring_rates(), base: 1200 })

    late = Contents { ..seen.contents, rates: Rates { ..spring_rates(), base: 900 } }
    expect bo.send(Server.drafts.save(seen.id, Edit.of(seen.contents, late))) fails e
      and e.code == "changed_elsewhere"
    expect bo.send(Server.drafts.delete(Seen.of(seen))) fails e and e.code == "changed_elsewhere"
    expect version_of(ada, seen.id).contents.rates.base == 1200
  })
}

test "the server refuses tables that the form wouldn't send" with scenarios {
  play(() => {
    ada = actuary()
    id = drafted(ada, "Spring", spring_rates())
    (ages, reason) = each(
      (`{"id":1,"youngest":0,"multiplier":90},{"id":2,"youngest":5,"multiplier":90}`, "overlap"),
      (`{"id":1,"youngest":0,"multiplier":-90}`, "from 10 to 1,000"),
    )
    contents = `{"name":"Odd","note":"","rates":{"base":900,"cap":5,"ages":[`
      + ages
      + `],"constructions":[{"construction":"log","multiplier":100}]}}`
    reply = ada.with_header("idempotency-key", "odd").post(
      "/_calls/drafts/save",
      "\{\"id\":\"{id}\",\"change\":\{\"was\":{contents},\"now\":{contents}}}",
    )
    expect reply.status() == 400 and reply.contains(reason)
  })
}

// ## Through the page

test "a new actuary is led to a first draft, and edits its tables" with scenarios, test_tabs {
  play(() => {
    ada = actuary()
    tab = ada.open_tab("/")
    tab.click("Draft the first one")
    tab.type("Name", "Spring")
    tab.click("Start")
    tab.type("Base price", "850.50")
    tab.type("Renewal cap", "7.5")
    tab.click("Remove Band 1")
    tab.click("Add a band")
    tab.type("Band 3 multiplier", "160")
    tab.type("Log", "")
    tab.click("Save draft")

    rates = ada.send(Server.drafts.list())[0].version.contents.rates
    expect rates.base == 850.50 and rates.cap == 7.5 and rates.multiplier_for(:log) is none
    expect rates.ages.map(band => "{band.label()} {band.multiplier}")
      == ["10–39 years 100.00", "40–99 years 100.00", "100+ years 160.00"]
  })
}

test "a mistake in the tables is explained, and isn't saved" with scenarios, test_tabs {
  play(() => {
    ada = actuary()
    id = drafted(ada, "Spring", spring_rates())
    tab = ada.open_tab("/drafts/{id}")
    (field, typed, message) = each(
      ("Masonry", "0.95", "Enter a percentage from 10 to 1,000."),
      ("Base price", "0", "Enter a price from $1 to $100,000."),
      ("Band 2 to age", "5", "A band can't end before it begins."),
      ("Band 1 to age", "10", "Age bands can't overlap"),
    )
    tab.type(field, typed)
    tab.click("Save draft")
    expect tab.has_text(css("form"), message)
    expect version_of(ada, id).contents.rates == spring_rates()
  })
}

test "unsaved edits survive a reload, with the bands that were added or removed"
    with scenarios, test_tabs {
  play(() => {
    ada = actuary()
    id = drafted(ada, "Spring", spring_rates())
    tab = ada.open_tab("/drafts/{id}")
    tab.type("Base price", "1500")
    tab.click("Remove Band 1")
    tab.click("Add a band")
    tab.type("Band 3 multiplier", "177")
    tab.reload()
    expect tab.value("Base price") == "1500" and tab.is_disabled("Publish…")

    tab.click("Save draft")
    expect version_of(ada, id).contents.rates.ages.map(band => "{band.label()} {band.multiplier}")
      == ["10–29 years 100.00", "30–80 years 125.00", "81+ years 177.00"]
  })
}

test "unsaved edits can be read after their draft has gone, until the actuary signs out"
    with scenarios, test_tabs {
  play(() => {
    (ada, (bo, _)) = (actuary(), invited("bo", :actuary))
    id = drafted(ada, "Spring", spring_rates())
    tab = ada.open_tab("/drafts/{id}")
    tab.type("Base price", "1537")
    bo.send(Server.drafts.delete(Seen.of(version_of(bo, id))))
    wait(3s)
    expect tab.is_visible("That draft has been published or deleted.") and tab.is_visible("1537")

    tab.set_allowed(:dialogs, true)
    tab.click("Sign out")
    sign_in_by_form(tab, "ada", "a-password")
    tab.visit("/drafts/{id}")
    expect tab.is_visible("That draft has been published or deleted.")
    expect not tab.is_visible("1537")
  })
}

test "two actuaries who edit different figures at once keep both" with scenarios, test_tabs {
  play(() => {
    (ada, (bo, _)) = (actuary(), invited("bo", :actuary))
    id = drafted(ada, "Spring", spring_rates())
    (first, second) = (ada.open_tab("/drafts/{id}"), bo.open_tab("/drafts/{id}"))
    first.type("Base price", "1100")
    second.type("Band 3 multiplier", "130")
    first.click("Save draft")
    wait(2s)
    second.click("Save draft")  // This press only shows Ada's change.
    second.click("Save draft")
    rates = version_of(ada, id).contents.rates
    expect rates.base == 1100 and rates.band_for(50)?.multiplier == 130
  })
}

test "an agent has no link to the drafts, and is refused at their address"
    with scenarios, test_tabs {
  play(() => {
    tab = agent("ann").open_tab("/drafts/{drafted(actuary(), "Big rise", spring_rates())}")
    expect tab.is_visible("Only the actuary can work on drafts.") and not tab.is_visible("Drafts")
    expect not tab.received_text().contains("Big rise")
  })
}

test "the list compares what each draft would do" with scenarios, test_tabs {
  play(() => {
    (ada, ann) = office_with(spring_rates())
    _ = insure(ann, "Iris", home(2010, :log))
    _ = drafted(ada, "Steep", Rates { ..spring_rates(), base: 1500 })
    _ = drafted(ada, "Gentle", Rates { ..spring_rates(), base: 900, cap: 5 })
    tab = ada.open_tab("/drafts")
    expect tab.has_text(css("article:first-child p"), "Base $900.00 · Cap 5%")
    expect tab.texts(css("article h2, .stats dt + dd"))
      == ["Gentle", "0", "$1,260.00", "$0.00", "Steep", "1", "$1,540.00", "$560.00"]
  })
}

test "each card is compared with the current book, once there's a policy to try"
    with scenarios, test_tabs {
  play(() => {
    (ada, ann) = office_with(plain_rates())
    _ = drafted(ada, "Gentle", Rates { ..plain_rates(), base: 1020 })
    _ = drafted(ada, "Steep", Rates { ..plain_rates(), base: 1090 })
    tab = ada.open_tab("/drafts")
    expect tab.count(css("article")) == 2 and tab.count(css(".anyway")) == 0

    // Both drafts raise her premium, but one does so by less than Book 2 would.
    _ = insure(ann, "Iris", home(2000, :log))
    publish_book(ada, "Book 2", Rates { ..plain_rates(), base: 1050 })
    wait(2s)
    anyway = "For comparison, renewals under Book 2 would bring in $1,050.00 from 1 policy."
    expect tab.texts(css(".stats dd span")) == ["+$90.00 (+9%)", "+$20.00 (+2%)"]
    expect tab.texts(css("article .anyway")) == [
      "{anyway} This draft would bring in $40.00 more.",
      "{anyway} This draft would bring in $30.00 less.",
    ]
  })
}

// Opens a draft whose edits aren't saved, with five active policies to try it on.
fn edited_draft() -> BrowserTab {
  (ada, ann) = office_with(spring_rates())
  _ = insure(ann, "Iris", home(2010, :wood_frame))
  _ = insure(ann, "Jon", home(1998, :masonry))
  _ = insure(ann, "Kim", home(2010, :masonry))
  _ = insure(ann, "Lee", home(2010, :log))
  _ = insure(ann, "Max", home(1947, :log))
  cancel_policy(ann, insure(ann, "Ned", home(2010, :log)))

  tab = ada.open_tab("/drafts/{ada.send(Server.drafts.start(1, "Summer"))}")
  tab.type("Wood frame", "115")
  tab.type("Log", "100")
  tab
}

test "the actuary sees who would pay more or less as they type" with scenarios, test_tabs {
  play(() => {
    tab = edited_draft()
    expect tab.texts(css(".stats dd"))
      == ["2", "1 less, 1 the same", "$4,145.00", "−$255.00 (−5.8%)", "$142.50", "On 1 policy"]
    expect tab.has_text(
      css(".anyway"),
      "$4,495.00 from 4 policies. This draft would bring in $350.00 less.",
    )
    expect tab.has_text(css(".alert"), "1 policy, paying $1,750.00 a year, would get no price")
    expect tab.texts(css("tbody tr")) == [
      "Jon Masonry, turning 30 Pays more Capped $950.00 $1,045.00 +$95.00 (+10%)",
      "Iris Wood frame, turning 18 Pays more $1,100.00 $1,150.00 +$50.00 (+4.55%)",
      "Kim Masonry, turning 18 Pays the same $950.00 $950.00 No change",
      "Lee Log, turning 18 Pays less $1,400.00 $1,000.00 −$400.00 (−28.57%)",
      "Max Log, turning 81 No price $1,750.00",
    ]

    tab.type("Renewal cap", "2")
    tab.click("Iris")
    expect tab.texts(css(".waterfall li > span"))
      == ["$1,100.00", "+$50.00", "−$28.00", "$1,122.00"]
  })
}

test "a draft that raises prices but drops a policy is said to bring in less"
    with scenarios, test_tabs {
  play(() => {
    (ada, ann) = office_with(plain_rates())
    _ = (insure(ann, "Iris", home(2000, :masonry)), insure(ann, "Jon", home(2000, :masonry)))
    _ = insure(ann, "Kim", home(2000, :log))
    tab = ada.open_tab("/drafts/{ada.send(Server.drafts.start(1, "Book 2"))}")
    (base, log, at_renewal, change, difference) = each(
      ("1050", "", "$2,100.00", "+$100.00 (+5%)", "$900.00 less"),
      ("1050", "100", "$3,150.00", "+$150.00 (+5%)", "$150.00 more"),
      ("1000", "100", "$3,000.00", "No change", "the same"),
    )
    tab.type("Base price", base)
    tab.type("Log", log)

    said: Text = "For comparison, renewals under Book 1 would bring in $3,000.00 from 3 policies. This draft would bring in {difference}."
    expect tab.is_visible(at_renewal) and tab.texts(css(".stats dd span")) == [change]
    expect tab.texts(css(".preview .anyway")) == [said]
    tab.click("Save draft")
    tab.click("Publish…")
    expect tab.texts(css("dialog .anyway")) == [said]
    expect ada.open_tab("/drafts").texts(css("article .anyway")) == [said]
  })
}

test "the chart counts each priced policy in the bar for its change" with scenarios, test_tabs {
  play(() => {
    tab = edited_draft()
    expect tab.texts(css(".spread li")) == [
      "1 Down >15%", "0 Down 10–15%", "0 Down 5–10%", "0 Down 0–5%", "1 No change",
      "1 Up 0–5%", "1 Up 5–10%", "0 Up 10–15%", "0 Up >15%",
    ]

    // Jon's capped rise now shares a bar with Iris's.
    tab.type("Renewal cap", "5")
    expect tab.attribute(css(".spread li:nth-child(5) .bar"), "style") == "height: 40%;"
    expect tab.attribute(css(".spread li:nth-child(6) .bar"), "style") == "height: 80%;"
    expect tab.attribute(css(".spread li:nth-child(6) .hatched"), "style") == "height: 50%;"
  })
}

test "a draft's prices and changes follow its edits, and wait while one is invalid"
    with scenarios, test_tabs {
  play(() => {
    tab = edited_draft()
    tab.click("Prices")
    tab.type("Masonry", "")
    expect tab.texts(css("tbody tr"))[0] == "0–9 years × 90% $1,035.00 $900.00"

    tab.click("Changes")
    tab.type("Log", "1")
    expect tab.has_text(css(".alert"), "This shows the last rates that were valid.")
    expect tab.texts(css(".differences li"))
      == ["Wood frame 110% → 115%", "Masonry 95% → no price", "Log 140% → 100%"]
  })
}

test "the actuary downloads a draft's effect as a spreadsheet" with scenarios, test_tabs {
  play(() => {
    tab = edited_draft()
    tab.click("Download every row")
    lines = tab.downloads()[0].text().lines()
    expect lines.size == 6
      and lines[0].ends_with("outcome,premium_now,full_price,premium_at_renewal")
    expect lines[2] == "1002,Jon,1 Elm St,Masonry,1998,2028-03-01,Pays more,950.00,1187.50,1045.00"
    expect lines[5] == "1005,Max,1 Elm St,Log,1947,2028-03-01,No price,1750.00,,"
  })
}

test "a download keeps accents, quotation marks and commas, and can't run a name as a formula"
    with scenarios, test_tabs {
  play(() => {
    (ada, ann) = office_with(two_band_rates())
    masonry = home(2010, :masonry)
    _ = insure(ann, `Renée "Rae" Lee`, masonry, address: "12 Elm St, Dover", starts: due_soon)
    _ = insure(ann, "=1+1", masonry, starts: due_soon)
    tab = ada.open_tab("/drafts/{drafted(ada, "Book 2", Rates { ..two_band_rates(), base: 1200 })}")
    tab.click("Download every row")

    download = tab.downloads()[0].text()
    expect download.starts_with("\u{feff}")
    rows = csv.rows(download, ',')[1..]
    expect rows.map(cells => cells[..3].join("|"))
      == [`1001|Renée "Rae" Lee|12 Elm St, Dover`, "1002|'=1+1|1 Elm St"]
    for cells in rows { expect cells[7..] == ["1000.00", "1200.00", "1100.00"] }
  })
}
