import test_tabs { BrowserTab, css, role }
import server/scenarios { TestClient, wait }
import ../share/pricing { home }
import ../share/rates { Rates, spring_rates, two_band_rates }
import ./account { signed_in }
import ./main { play }
import ./office {
  cancel_policy, correct_to, drafted, due_soon, insure, office_with, publish_book, renew_policy,
}
import ./people { agent }

test "a policy shows how each year was priced, and why it changed" with scenarios, test_tabs {
  play(() => {
    (ada, ann) = office_with(spring_rates(), book_name: "Spring")
    _ = insure(ann, "Iris", home(1997, :wood_frame), starts: "2026-04-01")
    publish_book(ada, "Summer", Rates { ..spring_rates(), base: 1200 })
    renew_policy(ann, 1001)
    publish_book(ada, "Autumn", Rates { ..spring_rates(), base: 5000, cap: 50 })

    tab = ann.open_tab("/policies/1001")
    expect tab.texts(css(".stats dd")) == ["$1,210.00", "Wood frame", "1997"]
    expect tab.texts(css(".year h2"))
      == ["Apr 1, 2027 to Apr 1, 2028", "Apr 1, 2026 to Apr 1, 2027"]
    expect tab.texts(css(".year a")) == ["Summer", "Spring"]
    expect tab.texts(css(".worksheet li")) == [
      "Base price $1,200.00",
      "Age 30 In the band 30–80 years × 125% $1,500.00",
      "Wood frame × 110% $1,650.00",
      "Held back by the cap −$440.00 $1,210.00",
      "Yearly premium $1,210.00",
      "Base price $1,000.00",
      "Age 29 In the band 10–29 years × 100% $1,000.00",
      "Wood frame × 110% $1,100.00",
      "Yearly premium $1,100.00",
    ]
    expect tab.texts(css(".waterfall li")) == [
      "The year before $1,100.00",
      "New base price $1,000.00 → $1,200.00 +$220.00",
      "The home is a year older A new band at age 30: 100% → 125% +$330.00",
      "Held back by the cap A rise is limited to 10% −$440.00",
      "New premium +$110.00 (+10%) $1,210.00",
    ]
    expect [2, 3, 4].map(
      line => tab.attribute(css(".waterfall li:nth-child({line}) .bar"), "style") else ""
    ) == ["left: 0%; width: 40%;", "left: 40%; width: 60%;", "left: 20%; width: 80%;"]
  })
}

test "the list has urgent policies first, and its totals leave out lapsed ones"
    with scenarios, test_tabs {
  play(() => {
    (_, ann) = office_with(spring_rates())
    _ = insure(ann, "Iris", home(1997, :wood_frame), starts: "2026-04-20")
    renew_policy(ann, 1001)
    _ = insure(ann, "Jon", home(2010, :log), starts: "2026-03-02")
    _ = insure(ann, "Kim", home(2010, :masonry), starts: "2026-12-01")
    _ = insure(ann, "Lee", home(2020, :log), starts: "2026-05-01")
    _ = insure(ann, "Max", home(2010, :wood_frame), starts: "2026-03-20")
    wait(24h * 32)

    tab = signed_in("ann").open_tab("/")
    expect tab.texts(css(".stats dd"))
      == ["4", "$4,520.00", "2", "1 overdue", "$165.00", "On 1 policy"]
    expect tab.texts(css("tbody tr")) == [
      "Max 1005 · 1 Elm St Wood frame 2010 Overdue Mar 20, 2027 $1,100.00",
      "Lee 1004 · 1 Elm St Log 2020 Due to renew May 1, 2027 $1,260.00",
      "Kim 1003 · 1 Elm St Masonry 2010 In force Dec 1, 2027 $950.00",
      "Iris 1001 · 1 Elm St Wood frame 1997 Renewed Apr 20, 2028 $1,210.00",
      "Jon 1002 · 1 Elm St Log 2010 Lapsed $1,400.00",
    ]

    tab.visit("/?search=1003")
    expect tab.texts(css(".row-link")) == ["Kim"]
    tab.click("Kim")
    expect tab.address() == "/policies/1003"
  })
}

test "filtering by construction narrows the list and a draft's table, but not their totals"
    with scenarios, test_tabs {
  play(() => {
    (ada, ann) = office_with(two_band_rates())
    _ = insure(ann, "Iris", home(2010, :log), starts: due_soon)
    _ = insure(ann, "Jon", home(2010, :masonry), starts: due_soon)
    tab = ada.open_tab("/")
    filter_by_log(tab)
    expect tab.texts(css(".row-link")) == ["Iris"]
    expect tab.texts(css(".stats > div"))[1] == "Yearly premiums $2,400.00"

    tab.visit("/drafts/{drafted(ada, "Book 2", Rates { ..two_band_rates(), base: 1200 })}")
    filter_by_log(tab)
    expect tab.texts(css("tbody tr"))
      == ["Iris Log, turning 17 Pays more Capped $1,400.00 $1,540.00 +$140.00 (+10%)"]
    expect tab.texts(css(".stats dt + dd")) == ["2", "$2,640.00", "$240.00"]
  })
}

fn filter_by_log(tab: BrowserTab) {
  tab.click("Filter by Construction")
  tab.click(role(:checkbox, "Log"))
}

test "an unknown policy's address says so, and leads back to the list" with scenarios, test_tabs {
  play(() => {
    tab = office_with(two_band_rates()).1.open_tab("/policies/9999")
    expect tab.texts(css("h1")) == ["There's no policy with that number."]
    tab.click("Go to the policies")
    expect tab.address() == "/" and tab.texts(css("h1")) == ["Policies"]
  })
}

test "the list says so if there are no policies" with scenarios, test_tabs {
  play(() => {
    expect office_with(spring_rates()).1.open_tab("/").has_text(css(".empty"), "No policies yet.")
  })
}

test "an agent corrects a policy and cancels it, which takes it out of the totals"
    with scenarios, test_tabs {
  play(() => {
    (_, ann) = office_with(spring_rates())
    tab = ann.open_tab("/policies/{insure(ann, "Iris", home(2010, :log), starts: "2026-04-01")}")
    tab.click("Correct details")
    tab.type("Name", "Iris Vale")
    tab.click("Save")
    expect tab.texts(css("h1")) == ["Iris Vale"]

    tab.click("Cancel policy")
    tab.click("Keep it")
    expect tab.is_visible("Due to renew")
    tab.click("Cancel policy")
    tab.click("Cancel it")
    expect tab.is_visible("ann canceled this policy on Mar 1, 2027.")
    expect renew_policy(ann, 1001) fails e and e.message == "This policy has been canceled."
    tab.click("Policies")
    expect tab.texts(css(".stats dt + dd")) == ["0", "$0.00", "0", "$0.00"]
  })
}

test "a policy's file shows an agent by the name that they have now" with scenarios, test_tabs {
  play(() => {
    (_, ann) = office_with(two_band_rates())
    number = insure(ann, "Iris", home(2010, :masonry), starts: due_soon)
    correct_to(ann, number, "Iris Vale", "1 Elm St")
    cancel_policy(ann, number)
    _ = ann.send(Server.account.rename(Edit.of("ann", "Ann Okafor")))

    expect ann.open_tab("/policies/{number}").texts(css(".alert, .year p, .corrections small")) == [
      "Ann Okafor canceled this policy on Mar 1, 2027.",
      "Priced from Book 1, and saved by Ann Okafor on Mar 1, 2027",
      "Corrected by Ann Okafor on Mar 1, 2027, 9:00 AM",
    ]
  })
}

test "a policy isn't canceled from a page that's behind, or twice" with scenarios {
  play(() => {
    (_, ann) = office_with(spring_rates())
    _ = insure(ann, "Iris", home(2010, :log), starts: "2026-04-01")
    renew_policy(ann, 1001)
    expect cancel_policy(ann, 1001, starts: "2026-04-01") fails e
      and e.message.contains("just renewed")
    cancel_policy(ann, 1001)
    expect cancel_policy(ann, 1001) fails e and e.message.contains("already ended")
  })
}

test "a correction doesn't overwrite another agent's unseen" with scenarios {
  play(() => {
    (_, ann) = office_with(spring_rates())
    seen = ann.send(Server.policies.one(insure(ann, "Iris", home(2010, :log)))).holder
    _ = ann.send(Server.policies.correct(1001, Edit.of(seen, Holder { ..seen, name: "Iris Vale" })))
    late = Server.policies.correct(1001, Edit.of(seen, Holder { ..seen, name: "Iris Dale" }))
    expect agent("bo").send(late) fails e and e.code == "changed_elsewhere"
  })
}

test "the actuary can read a policy, but not change it" with scenarios, test_tabs {
  play(() => {
    (ada, ann) = office_with(spring_rates())
    tab = ada.open_tab("/policies/{insure(ann, "Iris", home(2010, :log), starts: "2026-04-01")}")
    expect tab.is_visible("Preview next renewal") and tab.count(css("main button")) == 0
    tab.click("Preview next renewal")
    expect tab.is_visible("The new premium") and tab.count(css("main button")) == 0

    holder = ada.send(Server.policies.one(1001)).holder
    expect ada.send(Server.policies.correct(1001, Edit.of(holder, holder))) fails e
      and e.kind is :forbidden
    expect cancel_policy(ada, 1001) fails e and e.kind is :forbidden
  })
}
