import calls { Edit, Seen }
import server/access_test { Customer }
import server/scenarios { TestClient, anonymous }
import server/two_worlds
import ../share/cover { day }
import ../share/impact { Summary }
import ../share/pricing { home }
import ../share/rates { Rates, spring_rates }
import ./drafts { Version }
import ./imports
import ./main { play }
import ./office { application, drafted, office_with, publish_book }
import ./people { actuary, agent, invited }
import ./policies { PolicyAsSeen }
import ./publishing { Review }
import ./quotes
import ./renewals
import ./state { Contents }
import ./verdicts { Preview }

// This finds each export by itself, and fails if an agent can use what's only for the actuary, or
// see what's another's and isn't listed as shared.
test "each route keeps users apart" with scenarios {
  set_time_limit(5m)
  access_test.run(play, set_up_users, [
    :shared("/_calls/reset/*"),
    :shared("/_calls/books/*"),
    :shared("/_calls/matching/*"),
    :shared("/_calls/policies/*"),
    :shared("/_calls/quotes/*"),
    :shared("/_calls/renewals/*"),
  ])
}

// The test above lets a `:shared` route send anything. This one plays a scene twice, changing only
// a secret, and fails if any route then sends an outsider something different.
test "only the actuary can tell what someone's email address is" with scenarios {
  set_time_limit(5m)
  two_worlds.run(play, worlds => {
    (ada, bo) = (office_with(spring_rates()).0, agent("bo"))
    _ = worlds.secretly_either(
      owner: ada,
      outsiders: [bo, anonymous()],
      () => ada.post_call(Server.people.invite("Amy", "ames@example.com", :agent)),
      () => ada.post_call(Server.people.invite("Amy", "amy@example.com", :agent)),
    )
    for outsider in [bo, anonymous()] { try_decisions(outsider, "unknown") }
  })
}

test "nobody but the actuary can tell that there's a draft" with scenarios {
  set_time_limit(5m)
  two_worlds.run(play, worlds => {
    (ada, ann) = office_with(spring_rates())
    var id = "unknown"
    _ = worlds.secretly(owner: ada, outsiders: [ann, anonymous()], () => {
      id = drafted(ada, "Big rise", spring_rates())
      ada.post_call(Server.drafts.start(none, "Bigger rise"))
    })

    for outsider in [ann, anonymous()] { try_decisions(outsider, id) }
  })
}

// two_worlds can't make up the arguments of these calls, so each outsider sends them in the scene.
fn try_decisions(outsider: TestClient, id: Str) {
  contents = Contents { name: "Big rise", note: "", rates: spring_rates() }
  version = Version { id, contents }
  _ = outsider.post_call(Server.drafts.save(id, Edit.of(contents, contents)))
  _ = outsider.post_call(Server.drafts.delete(Seen.of(version)))
  _ = outsider.post_call(Server.publishing.publish(Seen.of(Review {
    version,
    replaces: 0,
    summary: Summary {},
    lines: [],
  })))

  _ = outsider.post_call(Server.imports.confirm(Seen.of(Preview { book: 1, lines: [] })))

  quote = application("Iris", home(2000, :log), "1 Elm St", "2026-04-01")
  (book, starts) = (Seen.of(1), day("2027-04-01"))
  renewed = PolicyAsSeen { number: 1001, holder: quote.holder, starts }
  _ = outsider.post_call(Server.quotes.save(book, quote))
  _ = outsider.post_call(Server.renewals.renew(1001, book, starts, home(2010, :wood_frame)))
  _ = outsider.post_call(Server.policies.cancel(Seen.of(renewed)))
}

// This is called for each of two agents, on one server.
fn set_up_users(name: Str) -> Customer {
  (user, signed_out, ada) = (agent(name), agent("old-{name}"), actuary())
  expect signed_out.post("/_calls/sign_out", "").status() == 204
  (leaver, leaver_id) = invited("left-{name}", :actuary)
  publish_book(ada, "Spring", Rates { ..spring_rates(), minimum: 500 })
  _ = ada.send(Server.drafts.start(1, "Summer"))
  Customer {
    people: [user],
    staff: [copy ada],
    staff_only: [
      "/_calls/people/*", "/_calls/drafts/*", "/_calls/imports/*", "/_calls/publishing/*",
    ],
    refused: [(signed_out, "/_calls/account/me")],
    leavers: [(leaver, ada.new_call(Server.people.set_disabled(leaver_id, true)))],
  }
}
