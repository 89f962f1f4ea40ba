// An office as the first release saved it, for testing what later ones do with its data.
import server/scenarios { TestClient, kill, move_clock, start_build, write_file }
import ./account { signed_in }
import ./main { play }
import ./people { actuary }
import ./policies

// That release wrote this in a scene, as data/state.1. No later one can write it again.
const journal: [u8] = embed "old_office.journal"

// These were in the links that it mailed.
pub const code_for_x = "1679e640285d5b7bd5b9285be510f31n"
pub const code_for_y = "242e5311857c0f913690d5751183aa1n"

// Restarts the server on that data, and returns Ada and Ann. The test below says what's in it.
pub fn old_office() -> (TestClient, TestClient) {
  kill()
  write_file("data/state.1", journal)
  move_clock(72h)  // Every scene uses the same idempotency keys, so that one's have to expire.
  start_build(1, [])
  (actuary(), signed_in("ann"))
}

test "the first release's data opens" with scenarios {
  play(() => {
    (ada, ann) = old_office()
    expect ada.send(Server.people.list()).map(it => (it.name, it.role, it.is_invited)) == [
      ("The actuary", :actuary, false),
      ("ann", :agent, false),
      ("bo", :actuary, false),
      ("x", :actuary, true),
      ("y", :agent, true),
    ]

    policies = ann.send(Server.policies.list())
    expect policies.map(it => (it.number, it.name, it.address, it.status, it.price.premium)) == [
      (1001, "Holder One", "12 Elm St", :due, 1000),
      (1002, "Holder One", "12 Elm St", :due, 1000),
    ]
  })
}
