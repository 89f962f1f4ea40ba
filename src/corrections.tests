// A scene starts on 2027-03-01, at 09:00.
import test_tabs { css }
import server/scenarios { kill, start, wait }
import ../share/pricing { home }
import ./main { play }
import ./people { agent }
import ./policies { cancel_as_it_is, correct_to }
import ./quotes { plain_office, quoting }
import ./renewals { renewing }

test "a policy's file lists each correction for good, newest first" with scenarios, test_tabs {
  play(() => {
    ((ada, ann), bo) = (plain_office(), agent("bo"))
    _ = ann.send(quoting("Holder One", "12 Elm St"))
    correct_to(ann, 1001, "Holder Two", "12 Elm St")
    wait(5m)
    for _ in 0..2 { correct_to(bo, 1001, "Holder Two", "9 Oak St") }

    listed: List<Text> = [
      "Address: “12 Elm St” → “9 Oak St” Corrected by bo on Mar 1, 2027, 9:05 AM",
      "Name: “Holder One” → “Holder Two” Corrected by ann on Mar 1, 2027, 9:00 AM",
    ]
    expect ann.open_tab("/policies/1001").texts(css(".corrections li")) == listed

    ann.send(renewing(1, "2027-03-16", now: home(2000, :masonry)))
    cancel_as_it_is(ann, 1001)
    kill()
    start([])
    for reader in [ann, ada] {
      expect reader.open_tab("/policies/1001").texts(css(".corrections li")) == listed
    }
  })
}
