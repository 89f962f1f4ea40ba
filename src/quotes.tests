// A scene starts on 2027-03-01.
import tasks
import test_tabs { BrowserTab, css }
import server/scenarios { TestClient, anonymous, wait }
import ../share/pricing { home }
import ../share/rates { Rates, spring_rates }
import ./main { play }
import ./office {
  application, drafted, filled_quote, insure, office_with, opening_day, publish_book, review_of,
}
import ./people { agent }
import ./policies
import ./publishing

test "a policy is priced by the home's age when its cover starts" with scenarios {
  play(() => {
    (ada, ann) = office_with(spring_rates())
    expect insure(ann, "Iris", home(1997, :masonry)) == 1001
    expect insure(ann, "Jon", home(1997, :masonry), starts: "2026-12-31") == 1002
    expect ada.send(Server.policies.one(1001)).latest.price.premium == 1187.50
    expect ada.send(Server.policies.one(1002)).latest.price.premium == 950
  })
}

test "a quote is refused with no book, no price, or a year that's over" with scenarios {
  play(() => {
    expect insure(agent("bo"), "Iris", home(2000, :log)) fails e
      and e.message == "No rate book has been published yet."

    (_, ann) = office_with(spring_rates())
    expect insure(ann, "Iris", home(1900, :log)) fails e
      and e.message == "This home has no price. No age band covers a home that's 127 years old."
    expect insure(ann, "Iris", home(2000, :concrete)) fails e
      and e.message == "This home has no price. Concrete homes have no multiplier."
    expect insure(ann, "Iris", home(2000, :log), starts: "2026-03-01") fails e
      and e.message == "That year of cover is already over."
    expect ann.send(Server.policies.one(1001)) fails e and e.kind is :not_found
  })
}

test "only an agent saves a policy, and a visitor can't read one" with scenarios {
  play(() => {
    (ada, ann) = office_with(spring_rates())
    expect insure(ada, "Iris", home(2000, :log)) fails e and e.kind is :forbidden
    expect insure(anonymous(), "Iris", home(2000, :log)) fails e and e.kind is :signed_out
    number = insure(ann, "Iris", home(2000, :log))
    expect anonymous().send(Server.policies.one(number)) fails e and e.kind is :signed_out
  })
}

test "a quote from a replaced book is refused, even if its price would be the same" with scenarios {
  play(() => {
    (ada, ann) = office_with(spring_rates())
    publish_book(ada, "Summer", spring_rates())
    expect insure(ann, "Iris", home(2000, :log)) fails e and e.message.contains("has been replaced")
    quote = application("Iris", home(2000, :log), "1 Elm St", opening_day)
    expect ann.send(Server.quotes.save(Seen.of(2), quote)) == 1001
  })
}

test "a quote that races a new book is saved at the quoted price, or not at all" with scenarios {
  play(() => {
    (ada, ann) = office_with(spring_rates())
    review = review_of(ada, drafted(ada, "Summer", Rates { ..spring_rates(), base: 2000 }))
    quote = application("Iris", home(2000, :log), "1 Elm St", opening_day)
    saving = Server.quotes.save(Seen.of(1), quote)
    simulate(only: [], () => {
      replies = tasks.map_index(2, i => {
        if i == 0 {
          ann.post_call(saving)
        } else {
          ada.post_call(Server.publishing.publish(review))
        }
      })

      if replies[0].status() == 200 {
        expect ann.send(Server.policies.one(1001)).latest.price.premium == 1400
      } else {
        expect replies[0].contains("has been replaced") and replies[1].status() == 200
        expect ann.send(Server.policies.one(1001)) fails e and e.kind is :not_found
      }
    })
  })
}

test "a policy is saved once, even if the server crashes or its disk fails" with scenarios {
  play(() => {
    (_, ann) = office_with(spring_rates())
    same_call = ann.with_header("idempotency-key", "iris")
    quote = application("Iris", home(2000, :log), "1 Elm St", opening_day)
    saving = Server.quotes.save(Seen.of(1), quote)
    _ = simulate(() => same_call.post_call(saving))
    expect same_call.send(saving) == 1001
    expect insure(ann, "Jon", home(2000, :log)) == 1002
  })
}

// ## Through the page

test "an agent sees a premium step by step, and saves it once whatever the network does"
    with scenarios, test_tabs {
  play(() => {
    (_, ann) = office_with(spring_rates())
    tab = filled_quote(ann, "Iris", home(1985, :masonry))
    expect tab.texts(css(".worksheet li")) == [
      "Base price $1,000.00",
      "Age 42 In the band 30–80 years × 125% $1,250.00",
      "Masonry × 95% $1,187.50",
      "Yearly premium $1,187.50",
    ]

    tab.set_network(each(:ok, :lost_request(1), :lost_reply(1)))
    tab.click("Save as a policy")
    wait(45s)
    expect tab.address() == "/policies/1001"
    expect ann.send(Server.policies.list()).map(saved => (saved.name, saved.price.premium))
      == [("Iris", 1187.50)]
  })
}

test "a quote follows its start date, and says why it can't be saved" with scenarios, test_tabs {
  play(() => {
    tab = filled_quote(office_with(spring_rates()).1, "Iris", home(1985, :masonry))
    tab.type("Year built", "1946")
    expect tab.texts(css(".no-price"))
      == ["No price No age band covers a home that's 81 years old."]
    tab.click("Save as a policy")
    expect tab.has_text(css(".form-error"), "This home has no price.")

    tab.type("Cover starts", "2026-01-01")
    expect tab.texts(css(".total")) == ["Yearly premium $1,187.50"]
    tab.click("Save as a policy")
    expect tab.texts(css(".field-error")) == ["That year of cover is already over."]
  })
}

test "an open quote follows a new book, and the agent has to look before saving"
    with scenarios, test_tabs {
  play(() => {
    (ada, ann) = office_with(spring_rates())
    tab = filled_quote(ann, "Iris", home(1985, :masonry))
    publish_book(ada, "Summer", Rates { ..spring_rates(), base: 2000 })
    wait(2s)
    expect tab.has_text(css(".alert"), "The rate book was replaced")
    expect tab.texts(css(".total")) == ["Yearly premium $2,375.00"]

    tab.click("Save as a policy")
    expect ann.send(Server.policies.list()).is_empty()
    tab.click("Save as a policy")
    expect ann.send(Server.policies.one(1001)).latest.price.premium == 2375
  })
}

test "a slow save that a new book overtakes is refused, and its typing stays"
    with scenarios, test_tabs {
  play(() => {
    (ada, ann) = office_with(spring_rates())
    tab = filled_quote(ann, "Iris", home(1985, :masonry))
    tab.set_network(:late_request(5s))
    tab.click("Save as a policy")
    publish_book(ada, "Summer", Rates { ..spring_rates(), base: 2000 })
    wait(20s)
    expect tab.has_text(css("body"), "has been replaced since this quote was made")
    expect tab.value("Name") == "Iris" and ann.send(Server.policies.list()).is_empty()
  })
}

test "a book that's published while a save looks up its address isn't used unseen"
    with scenarios, test_tabs {
  play(() => {
    (ada, ann) = office_with(spring_rates())
    tab = filled_quote(ann, "Iris", home(1985, :masonry))
    tab.set_network(:late_reply(5s), only: "/_calls/matching/")
    tab.click("Save as a policy")
    publish_book(ada, "Summer", Rates { ..spring_rates(), base: 2000 })
    wait(20s)
    expect tab.has_text(css(".alert"), "The rate book was replaced")
    expect ann.send(Server.policies.list()).is_empty()
  })
}

test "the actuary can price a home, but isn't offered a save" with scenarios, test_tabs {
  play(() => {
    tab = office_with(spring_rates()).0.open_tab("/quote")
    tab.type("Year built", "2020")
    tab.type("Construction", "Log")
    expect tab.texts(css(".total")) == ["Yearly premium $1,260.00"]
    expect not tab.is_visible("Save as a policy")
  })
}
