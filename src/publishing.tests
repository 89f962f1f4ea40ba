import calls { Edit }
import tasks
import test_tabs { BrowserTab, css }
import server/scenarios { TestClient, kill, start, wait }
import ../share/money { Percent }
import ../share/pricing { home }
import ../share/rates { Rates, band, spring_rates, two_band_rates }
import ./books
import ./drafts
import ./main { play }
import ./office {
  cancel_policy, drafted, insure, office_with, publish_book, renew_policy, review_of, set_rates,
  version_of,
}
import ./people { actuary, agent, invited }
import ./policies
import ./state { Contents }

test "a published draft becomes the current book, and only the actuary can publish" with scenarios {
  play(() => {
    (ada, ann) = (actuary(), agent("ann"))
    publish_book(ada, "Spring", spring_rates())
    publishing =
      Server.publishing.publish(review_of(ada, ada.send(Server.drafts.start(1, "Summer"))))
    expect ann.send(publishing) fails e and e.kind is :forbidden
    expect ada.send(publishing) == 2
    expect ann.send(Server.books.list()).map(book => (book.name, book.rates))
      == [("Summer", spring_rates()), ("Spring", spring_rates())]
    expect ada.send(Server.drafts.list()).is_empty()
    expect ada.send(publishing) fails e and e.message == "That draft has been published or deleted."
  })
}

test "a draft isn't published if it has been edited since it was reviewed" with scenarios {
  play(() => {
    ada = actuary()
    id = drafted(ada, "Spring", spring_rates())
    seen = review_of(ada, id)
    set_rates(ada, id, Rates { ..spring_rates(), cap: 90 })
    expect ada.send(Server.publishing.publish(seen)) fails e
      and e.message.contains("has been edited")
  })
}

test "of three drafts that are published at once, only one replaces the book" with scenarios {
  play(() => {
    ada = actuary()
    reviews = ["A", "B", "C"].map(name => review_of(ada, drafted(ada, name, spring_rates())))
    simulate(only: [], () => {
      replies = tasks.map_index(3, i => ada.post_call(Server.publishing.publish(reviews[i])))
      expect replies.count(reply => reply.status() == 200) == 1
      expect replies.count(reply => reply.contains("Another rate book has just been published"))
        == 2
    })
  })
}

test "a book is published once, even if the call is sent again after a restart" with scenarios {
  play(() => {
    ada = actuary()
    publishing = Server.publishing.publish(review_of(ada, drafted(ada, "Spring", spring_rates())))
    same_call = ada.with_header("idempotency-key", "first-book")
    expect same_call.send(publishing) == 1
    kill()
    start([])
    expect same_call.send(publishing) == 1
    expect ada.send(Server.books.list()).map(book => book.rates) == [spring_rates()]
  })
}

test "a draft isn't published if a policy has been saved since it was reviewed" with scenarios {
  play(() => {
    (ada, ann) = office_with(spring_rates())
    seen = review_of(ada, drafted(ada, "Summer", spring_rates()))
    _ = insure(ann, "Iris", home(2010, :log))
    expect ada.send(Server.publishing.publish(seen)) fails e
      and e.message.contains("policies have changed")
  })
}

test "a draft isn't published if it would now raise someone else's premium by the same amount"
    with scenarios {
  play(() => {
    (ada, ann) = office_with(spring_rates())
    _ = insure(ann, "Iris", home(2010, :log))
    seen = review_of(ada, drafted(ada, "Summer", Rates { ..spring_rates(), base: 2000 }))
    cancel_policy(ann, 1001)
    _ = insure(ann, "Jon", home(2005, :log))
    expect ada.send(Server.publishing.publish(seen)) fails e
      and e.message.contains("policies have changed")
  })
}

// ## Through the page

test "the actuary copies the current book, reviews a change and publishes it"
    with scenarios, test_tabs {
  play(() => {
    (ada, ann) = office_with(spring_rates())
    _ = (insure(ann, "Iris", home(2010, :log)), insure(ann, "Jon", home(1947, :log)))
    tab = ada.open_tab("/drafts")
    tab.type("Name", "Summer")
    tab.click("Start")
    tab.type("Base price", "1050")
    tab.type("Note for agents", "Lumber costs more.")
    expect tab.is_disabled("Publish…")
    tab.click("Save draft")
    tab.click("Publish…")
    expect tab.texts(css("dialog li")) == ["Base price $1,000.00 → $1,050.00"]
    expect tab.texts(css(".verdict"))
      == ["At renewal, 1 would pay more, 0 less and 0 the same. In all: +$70.00 (+5%)"]
    expect tab.has_text(
      css("dialog .alert"),
      "1 policy, paying $1,750.00 a year, would get no price",
    )

    tab.set_network(each(:ok, :lost_reply(1)))
    tab.click("Publish")
    wait(45s)
    expect ann.send(Server.books.list()).size == 2
    expect tab.address() == "/rates" and tab.texts(css("h1")) == ["Summer"]
    expect ann.open_tab("/rates").is_visible("Lumber costs more.")
    expect ann.send(Server.policies.one(1001)).latest.price.premium == 1400
  })
}

test "an open review is stopped if another book is published meanwhile" with scenarios, test_tabs {
  play(() => {
    (ada, _) = office_with(spring_rates())
    tab = ada.open_tab("/drafts/{ada.send(Server.drafts.start(1, "Summer"))}")
    tab.click("Publish…")
    publish_book(ada, "Hotfix", Rates { ..spring_rates(), base: 1100 })
    wait(2s)
    expect tab.has_text(css("body"), "didn't begin from the current book, Hotfix")
    tab.click("Publish")
    expect ada.send(Server.books.current())?.name == "Hotfix"
    expect tab.texts(css("dialog li")) == ["Base price $1,100.00 → $1,000.00"]

    tab.click("Not yet")
    tab.click("Delete")
    tab.click("Delete it")
    expect tab.address() == "/drafts" and tab.has_text(css(".empty"), "There are no drafts.")
  })
}

test "an edit that lands just before Publish… is pressed isn't published unseen"
    with scenarios, test_tabs {
  play(() => {
    (ada, (bo, _)) = (actuary(), invited("bo", :actuary))
    id = drafted(ada, "Spring", spring_rates())
    tab = ada.open_tab("/drafts/{id}")
    set_rates(bo, id, Rates { ..spring_rates(), base: 9000 })
    wait(1s)
    tab.click("Publish…")
    tab.click("Publish")
    expect ada.send(Server.books.current())?.rates.base == none
  })
}

// These differ from the rates with two bands in 23 ways.
pub fn many_changes() -> Rates {
  ages = List.filled_by(20, i => {
    band(i * 5, if i < 19 { i * 5 + 4 } else { none }, Percent.units(10_100 + i * 100))
  })

  Rates { ..two_band_rates(), base: 1300, cap: 80, minimum: 500, ages }
}

// Whether all of something's height shows in the open dialog, in a window that's this high.
pub fn is_in_sight(tab: BrowserTab, target: Str, height: Int) -> Bool {
  (box, frame) = (tab.bounding_box(target), tab.bounding_box(css("dialog[open]")))
  box.y >= max(frame.y, 0) and box.y + box.height <= min(frame.y + frame.height, F64(height))
}

test "a long review opens at its top, and can be published by the keyboard alone"
    with scenarios, test_tabs {
  set_time_limit(2m)
  play(() => {
    (ada, (width, height)) = (office_with(two_band_rates()).0, each((1366, 650), (390, 700)))
    tab = ada.open_tab("/drafts/{drafted(ada, "Book 2", many_changes())}")
    tab.resize(width, height)
    tab.press_in("Publish…", "enter")
    changes = tab.texts(css("dialog li"))
    expect changes.size == 23
    expect changes[..2] == ["Base price $1,000.00 → $1,300.00", "Renewal cap 10% → 80%"]
    expect tab.has_text(css("dialog h2 + p"), "can never be edited")
    for part in ["h2", "h2 + p", "li:nth-child(1)", "li:nth-child(2)"] {
      expect is_in_sight(tab, css("dialog {part}"), height)
    }

    tab.press("tab")
    expect tab.is_focused("Not yet")
    tab.press("tab")
    expect tab.is_focused("Publish") and is_in_sight(tab, "Publish", height)
    tab.press("enter")
    expect ada.send(Server.books.current())?.rates == many_changes()
  })
}

type Interruption = rates | note | book | new_policy | renewal | cancellation | swapped_policy

fn interrupt(how: Interruption, ada: TestClient, ann: TestClient, id: Str) {
  match how {
    :rates => set_rates(ada, id, Rates { ..spring_rates(), cap: 90 })
    :note => {
      seen = version_of(ada, id).contents
      _ = ada.send(Server.drafts.save(id, Edit.of(seen, Contents { ..seen, note: "Not yet!" })))
    }
    :book => publish_book(ada, "Hotfix", spring_rates())
    :new_policy => _ = insure(ann, "Jon", home(2010, :log), starts: "2026-04-01")
    :renewal => renew_policy(ann, 1001)
    :cancellation => cancel_policy(ann, 1001)
    :swapped_policy => {
      interrupt(:cancellation, ada, ann, id)
      interrupt(:new_policy, ada, ann, id)
    }
  }
}

test "whatever changes a review, before its dialog opens or after, stops one press of Publish"
    with scenarios, test_tabs {
  play(() => {
    (ada, ann) = office_with(spring_rates())
    _ = insure(ann, "Iris", home(2010, :log), starts: "2026-04-01")
    id = drafted(ada, "Summer", spring_rates())
    (tab, is_open) = (ada.open_tab("/drafts/{id}"), each(true, false))
    if is_open { tab.click("Publish…") }
    interrupt(Interruption.all[each(0..Interruption.all.size)], ada, ann, id)
    wait(2s)
    if not is_open { tab.click("Publish…") }

    tab.click("Publish")
    expect ada.send(Server.books.current())?.name != "Summer"
    wait(2s)
    tab.click("Publish")
    expect ada.send(Server.books.current())?.name == "Summer"
  })
}
