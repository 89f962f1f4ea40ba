// Offices as earlier releases saved them, for testing what later ones do with their data.
import test_tabs { css }
import server/scenarios { TestClient, kill, move_clock, start_build, write_file }
import ./account { signed_in }
import ./drafts
import ./main { play }
import ./people { actuary }
import ./policies

// Each release wrote its own in a scene, as data/state.1. No later one can write it again.
const first_journal: [u8] = embed "first_release.journal"
const journal_before_minimums: [u8] = embed "before_minimums.journal"
const journal_before_any_alphabet: [u8] = embed "before_any_alphabet.journal"

// These were in the links that the first release mailed.
pub const code_for_x = "1679e640285d5b7bd5b9285be510f31n"
pub const code_for_y = "242e5311857c0f913690d5751183aa1n"

// These restart the server on that data, and return Ada and Ann. The tests below say what's in it.
pub fn office_of_first_release() -> (TestClient, TestClient) { restart_on(first_journal) }

pub fn office_before_minimums() -> (TestClient, TestClient) { restart_on(journal_before_minimums) }

pub fn office_before_any_alphabet() -> (TestClient, TestClient) {
  restart_on(journal_before_any_alphabet)
}

fn restart_on(journal: [u8]) -> (TestClient, TestClient) {
  kill()
  write_file("data/state.1", journal)
  move_clock(72h)  // Every scene uses the same idempotency keys, so that one's have to expire.
  start_build(1, [])
  (actuary(), signed_in("ann"))
}

test "the first release's data opens" with scenarios {
  play(() => {
    (ada, ann) = office_of_first_release()
    expect ada.send(Server.people.list()).map(it => (it.name, it.role, it.is_invited)) == [
      ("The actuary", :actuary, false),
      ("ann", :agent, false),
      ("bo", :actuary, false),
      ("x", :actuary, true),
      ("y", :agent, true),
    ]

    policies = ann.send(Server.policies.list())
    expect policies.map(it => (it.number, it.name, it.address, it.status, it.price.premium)) == [
      (1001, "Holder One", "12 Elm St", :due, 1000),
      (1002, "Holder One", "12 Elm St", :due, 1000),
    ]
  })
}

test "data from before there were minimum premiums opens, and reads as it did"
    with scenarios, test_tabs {
  play(() => {
    (ada, ann) = office_before_minimums()
    expect ada.send(Server.drafts.list()).map(it => it.version.contents.name) == ["Book 2"]

    tab = ann.open_tab("/rates")
    expect tab.texts(css("h1, .stats dt + dd")) == ["Book 1", "$600.00", "8%"]
    tab.visit("/policies/1001")
    expect tab.texts(css(".worksheet li")) == [
      "Base price $600.00",
      "Age 6 In the band 0–9 years × 80% $480.00",
      "Masonry × 100% $480.00",
      "Yearly premium $480.00",
    ]
  })
}

test "imports from before names matched in any alphabet open as they were saved" with scenarios {
  play(() => {
    policies = office_before_any_alphabet().1.send(Server.policies.list())
    expect policies.map(it => (it.number, it.name, it.address, it.status, it.price.premium)) == [
      (1001, "İpek Yılmaz", "Işık Sokak 4", :due, 400),
      (1002, "İPEK YILMAZ", "IŞIK SOKAK 4", :due, 400),
      (1003, "Jo Lee\nSam Lee", "Apt 4\n12 Oak St", :due, 1000),
      (1004, "Jo Lee\r\nSam Lee", "Apt 5\r\n12 Oak St", :due, 1000),
    ]
  })
}
