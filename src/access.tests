import server/access_test { Customer }
import server/scenarios { anonymous }
import server/two_worlds
import ../share/rates { spring_rates }
import ./drafts { drafted }
import ./main { play }
import ./people { actuary, agent, invited }

// This finds each export by itself, and fails if an agent can use what's only for the actuary, or
// see what's another's and isn't listed as shared.
test "each route keeps users apart" with scenarios {
  set_time_limit(5m)
  access_test.run(play, set_up_users, [
    :shared("/_calls/reset/*"),
    :shared("/_calls/books/*"),
  ])
}

// The test above lets a `:shared` route send anything. This one plays a scene twice, changing only
// a secret, and fails if any route then sends an outsider something different.
test "only the actuary can tell what someone's email address is" with scenarios {
  set_time_limit(5m)
  two_worlds.run(play, worlds => {
    (ada, bo) = (actuary(), agent("bo"))
    _ = worlds.secretly_either(
      owner: ada,
      outsiders: [bo, anonymous()],
      () => ada.post_call(Server.people.invite("Ann", "ann@example.com", :agent)),
      () => ada.post_call(Server.people.invite("Ann", "amy@example.com", :agent)),
    )
  })
}

test "nobody but the actuary can tell that there's a draft" with scenarios {
  set_time_limit(5m)
  two_worlds.run(play, worlds => {
    (ada, ann) = (actuary(), agent("ann"))
    _ = worlds.secretly(owner: ada, outsiders: [ann, anonymous()], () => {
      _ = drafted(ada, "Big rise", spring_rates())
      ada.post_call(Server.drafts.start(none, "Bigger rise"))
    })
  })
}

// This is called for each of two agents, on one server.
fn set_up_users(name: Str) -> Customer {
  (user, signed_out, ada) = (agent(name), agent("old-{name}"), actuary())
  expect signed_out.post("/_calls/sign_out", "").status() == 204
  (leaver, leaver_id) = invited("left-{name}", :actuary)
  Customer {
    people: [user],
    staff: [copy ada],
    staff_only: ["/_calls/people/*", "/_calls/drafts/*"],
    refused: [(signed_out, "/_calls/account/me")],
    leavers: [(leaver, ada.new_call(Server.people.set_disabled(leaver_id, true)))],
  }
}
