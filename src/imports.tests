// A scene starts on 2027-03-01.
import tasks
import server/scenarios { TestClient, anonymous, kill, start }
import ../share/money { Usd }
import ../share/rates { rates_for_imports }
import ./earlier_releases { office_of_first_release }
import ./main { play }
import ./office {
  cancel_policy, confirming, correct_to, due_soon, import_sheet, insure, office_with, publish_book,
  renew_policy, verdicts_on,
}
import ./people { invited }
import ./policies
import ./sheet { line, sheet_of, sheet_of_three, sheet_with_mistakes }

fn premiums(reader: TestClient) -> List<(Int, Usd)> {
  reader.send(Server.policies.list()).map(it => (it.number, it.price.premium))
}

test "confirming saves just the ready rows, under the next numbers" with scenarios {
  play(() => {
    (ada, ann) = office_with(rates_for_imports())
    expect ada.send(confirming(ada, sheet_with_mistakes())) == 1001
    expect ann.send(Server.policies.list()).map(it => (it.number, it.name, it.status))
      == [(1001, "Two", :overdue), (1002, "Four", :upcoming)]
    renew_policy(ann, 1001)

    expect insure(ann, "Iris", starts: due_soon) == 1003
    expect ada.send(confirming(ada, sheet_of_three)) == 1004
    expect premiums(ann)
      == [(1001, 1080), (1002, 1000), (1003, 1320), (1004, 1000), (1005, 1500), (1006, 1200)]
  })
}

test "a row stays imported whatever happens to its policy, and a canceled one can be mended"
    with scenarios {
  play(() => {
    (ada, ann) = office_with(rates_for_imports())
    import_sheet(ada, sheet_of_three)
    renew_policy(ann, 1001)
    cancel_policy(ann, 1002)
    correct_to(ann, 1003, "Holder Three", "6 Ash St")
    kill()
    start([])
    expect verdicts_on(ada, sheet_of_three)
      == [:already_imported(1001), :already_imported(1002), :already_imported(1003)]
    expect import_sheet(ada, sheet_of_three) fails e and e.message == "No row is ready to import."

    mended = sheet_of_three.replace(",1000", ",1050").replace("$1,500.00", "$1,050")
    expect verdicts_on(ada, mended)
      == [:refused(:insured(1001)), :ready([]), :already_imported(1003)]
    import_sheet(ada, mended)
    expect premiums(ann) == [(1001, 1080), (1002, 1500), (1003, 1200), (1004, 1050)]
    expect ann.send(Server.policies.one(1002)).status is :canceled
  })
}

test "nothing is saved if a verdict, a warning or the book has changed since the preview"
    with scenarios {
  play(() => {
    (ada, ann) = office_with(rates_for_imports())
    late = confirming(ada, sheet_of_three)
    match each("verdict", "warning", "book") {
      "verdict" => _ = insure(ann, "Holder Two", address: "9 Oak St", starts: due_soon)
      "warning" => _ = insure(ann, "Iris", address: "9 Oak St", starts: due_soon)
      else => publish_book(ada, "Book 2", rates_for_imports())
    }

    before = premiums(ann)
    expect ada.send(late) fails e and e.message.ends_with("Look at the preview again.")
    expect premiums(ann) == before
  })
}

test "a quote that touches no row doesn't stop an import" with scenarios {
  play(() => {
    (ada, ann) = office_with(rates_for_imports())
    late = confirming(ada, sheet_of_three)
    expect insure(ann, "Iris", starts: due_soon) == 1001 and ada.send(late) == 1002
  })
}

test "a refused row can't be sent back as ready" with scenarios {
  play(() => {
    (ada, ann) = office_with(rates_for_imports())
    var forged = ada.send(Server.imports.preview(sheet_with_mistakes()))
    forged.lines[each(1, 4, 6)].verdict = :ready([])
    expect ada.send(Server.imports.confirm(Seen.of(forged))) fails e
      and e.code == "changed_elsewhere"
    expect premiums(ann).is_empty()
  })
}

test "of two actuaries who confirm one sheet at once, one is asked to look again" with scenarios {
  play(() => {
    actuaries = [office_with(rates_for_imports()).0, invited("bo", :actuary).0]
    calls = actuaries.map(it => confirming(it, sheet_of_three))
    simulate(only: [], () => {
      replies = tasks.map_index(2, i => actuaries[i].post_call(calls[i]))
      expect replies.count(reply => reply.status() == 200) == 1
      expect replies.count(reply => reply.contains("Look at the preview again")) == 1
      expect premiums(actuaries[0]) == [(1001, 1000), (1002, 1500), (1003, 1200)]
    })
  })
}

test "an import is saved whole or not at all, even if the server crashes or its disk fails"
    with scenarios {
  play(() => {
    (ada, ann) = office_with(rates_for_imports())
    (same_call, saving) =
      (ada.with_header("idempotency-key", "sheet-a"), confirming(ada, sheet_of_three))
    _ = simulate(() => same_call.post_call(saving))
    expect premiums(ann).size is 0 | 3
    expect same_call.send(saving) == 1001
    expect premiums(ann) == [(1001, 1000), (1002, 1500), (1003, 1200)]
  })
}

test "only an actuary can import, and only an agent can then change the policy" with scenarios {
  play(() => {
    (ada, ann) = office_with(rates_for_imports())
    saving = confirming(ada, sheet_of_three)
    expect verdicts_on(ann, sheet_of_three) fails e and e.kind is :forbidden
    expect ann.send(saving) fails e and e.kind is :forbidden
    expect verdicts_on(anonymous(), sheet_of_three) fails e and e.kind is :signed_out
    expect anonymous().send(saving) fails e and e.kind is :signed_out

    expect ada.send(saving) == 1001
    expect insure(ada, "Iris", starts: due_soon) fails e and e.kind is :forbidden
    expect renew_policy(ada, 1001) fails e and e.kind is :forbidden
    expect correct_to(ada, 1001, "Iris", "1 Elm St") fails e and e.kind is :forbidden
    expect cancel_policy(ada, 1001) fails e and e.kind is :forbidden
    expect insure(ann, "Holder Two", address: "9 Oak St", starts: due_soon) fails e
      and e.code == "already-insured"
  })
}

test "a policy from the first release wasn't imported, even if a row is just like it"
    with scenarios {
  play(() => {
    (ada, _) = office_of_first_release()
    text = sheet_of([line("Holder One", "12 Elm St", built: 2000), line("Iris")])
    expect verdicts_on(ada, text) == [:refused(:insured(1001)), :ready([])]
    expect ada.send(confirming(ada, text)) == 1003
  })
}
