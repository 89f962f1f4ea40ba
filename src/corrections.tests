// A scene starts on 2027-03-01, at 09:00.
import calls { Edit }
import tasks
import test_tabs { css }
import server/scenarios { kill, start, wait }
import ../share/rates { plain_rates, two_band_rates }
import ./earlier_releases { office_before_any_alphabet }
import ./main { play }
import ./office {
  cancel_policy, correct_to, due_soon, import_sheet, insure, office_with, renew_policy,
}
import ./people { agent }
import ./policies
import ./policy { Holder }
import ./sheet { line, sheet_of }

test "a policy's file lists each correction for good, newest first" with scenarios, test_tabs {
  play(() => {
    ((ada, ann), bo) = (office_with(plain_rates()), agent("bo"))
    _ = insure(ann, "Holder One", address: "12 Elm St", starts: due_soon)
    correct_to(ann, 1001, "Holder Two", "12 Elm St")
    wait(5m)
    for _ in 0..2 { correct_to(bo, 1001, "Holder Two", "9 Oak St") }

    listed: List<Text> = [
      "Address: “12 Elm St” → “9 Oak St” Corrected by bo on Mar 1, 2027, 9:05 AM",
      "Name: “Holder One” → “Holder Two” Corrected by ann on Mar 1, 2027, 9:00 AM",
    ]
    expect ann.open_tab("/policies/1001").texts(css(".corrections li")) == listed

    renew_policy(ann, 1001)
    cancel_policy(ann, 1001)
    kill()
    start([])
    for reader in [ann, ada] {
      expect reader.open_tab("/policies/1001").texts(css(".corrections li")) == listed
    }
  })
}

test "a save is one entry, even if it only respells both fields or its reply is lost"
    with scenarios, test_tabs {
  play(() => {
    (_, ann) = office_with(plain_rates())
    tab = ann.open_tab(
      "/policies/{insure(ann, "holder one", address: "12 Elm St", starts: due_soon)}"
    )
    expect not tab.is_visible("Corrections")
    tab.click("Correct details")
    tab.type("Name", "Holder One")
    tab.type("Address", "12 Elm St.")
    tab.set_network(each(:ok, :lost_reply(1)))
    tab.click("Save")
    wait(45s)
    expect tab.count(css(".corrections li")) == 1
    expect tab.texts(css(".replaced"))
      == ["Name: “holder one” → “Holder One”", "Address: “12 Elm St” → “12 Elm St.”"]
  })
}

test "a correction that's too long is refused at its own field" with scenarios, test_tabs {
  play(() => {
    ann = office_with(plain_rates()).1
    tab = ann.open_tab("/policies/{insure(ann, "Iris")}")
    (label, message) = each(
      ("Name", "Enter a name of up to 100 characters."),
      ("Address", "Enter an address of up to 200 characters."),
    )
    tab.click("Correct details")
    tab.type(label, "W".repeat(201))
    tab.click("Save")
    expect tab.texts(css(".field-error")) == [message] and tab.is_focused(label)
  })
}

test "of two policies that are corrected to one holder at once, only one changes or has an entry"
    with scenarios {
  play(() => {
    agents = [office_with(plain_rates()).1, agent("bo")]
    _ = insure(agents[0], "Iris", address: "12 Elm St", starts: due_soon)
    _ = insure(agents[0], "Jon", address: "9 Oak St", starts: due_soon)
    files = [1001, 1002].map(number => agents[0].send(Server.policies.one(number)))

    holder = Holder { name: "Iris", address: "9 Oak St" }
    simulate(only: [], () => {
      replies = tasks.map_index(2, i => {
        agents[i].post_call(Server.policies.correct(1001 + i, Edit.of(files[i].holder, holder)))
      })

      expect replies.count(reply => reply.contains("already insures")) == 1
      for i, reply in replies {
        file = agents[0].send(Server.policies.one(1001 + i))
        expect (file.holder, file.corrections.size)
          == if reply.status() == 200 { (holder, 1) } else { (files[i].holder, 0) }
      }
    })
  })
}

// ## Names and addresses of several lines

test "an imported line break opens as a space, and stays until that field is changed"
    with scenarios, test_tabs {
  play(() => {
    (ann, (number, apartment)) = (office_before_any_alphabet().1, each((1003, 4), (1004, 5)))
    imported = ann.send(Server.policies.one(number))
    tab = ann.open_tab("/policies/{number}")
    tab.click("Correct details")
    expect (tab.value("Name"), tab.value("Address"))
      == ("Jo Lee Sam Lee", "Apt {apartment} 12 Oak St")
    tab.click("Save")
    expect ann.send(Server.policies.one(number)) == imported

    tab.click("Correct details")
    tab.type("Address", tab.value("Address") + ", Dover")
    tab.click("Save")
    expect ann.send(Server.policies.one(number)).holder
      == Holder { name: imported.holder.name, address: "Apt {apartment} 12 Oak St, Dover" }
    expect tab.count(css(".corrections li")) == 1
      and tab.texts(css(".replaced"))
        == ["Address: “Apt {apartment} 12 Oak St” → “Apt {apartment} 12 Oak St, Dover”"]
  })
}

test "another agent's correction stops one press of Save, and then both are kept"
    with scenarios, test_tabs {
  play(() => {
    ((ada, ann), bo) = (office_with(two_band_rates()), agent("bo"))
    import_sheet(ada, sheet_of([line("\"Jo Lee\nSam Lee\"", "\"Apt 4\n12 Oak St\"")]))
    (first, second) = (ann.open_tab("/policies/1001"), bo.open_tab("/policies/1001"))
    for tab in [first, second] { tab.click("Correct details") }
    first.type("Address", "9 Oak St")
    second.type("Name", "Jo Lee")
    second.click("Save")
    wait(2s)
    expect first.value("Name") == "Jo Lee"

    first.click("Save")
    expect first.has_text(css("dialog"), "has changed")
    expect ann.send(Server.policies.one(1001)).holder
      == Holder { name: "Jo Lee", address: "Apt 4\n12 Oak St" }

    first.click("Save")
    expect ann.send(Server.policies.one(1001)).holder
      == Holder { name: "Jo Lee", address: "9 Oak St" }
    expect first.texts(css(".corrections li")) == [
      "Address: “Apt 4 12 Oak St” → “9 Oak St” Corrected by ann on Mar 1, 2027, 9:00 AM",
      "Name: “Jo Lee Sam Lee” → “Jo Lee” Corrected by bo on Mar 1, 2027, 9:00 AM",
    ]
  })
}

// What a cell may have between two words, and what its field should show for that.
table Gap        | saved: Str | shown: Str {
  space          | " "        | " "
  tab            | "\t"       | "\t"
  line_feed      | "\n"       | " "
  carriage       | "\r"       | " "
  both           | "\r\n"     | " "
  blank_line     | "\r\n\r\n" | "  "
  reversed       | "\n\r"     | "  "
  padded         | " \n "     | "   "
  vertical_tab   | "\u{b}"    | " "
  form_feed      | "\u{c}"    | " "
  next_line      | "\u{85}"   | " "
  line_separator | "\u{2028}" | " "
  paragraph      | "\u{2029}" | " "
}

type Touch = left_alone | added_to | put_back
data DrawnField { gaps: (Gap, Gap), touch: Touch }

fn DrawnField.saved(self) -> Text { "4{@gaps.0.saved}12{@gaps.1.saved}Oak" }
fn DrawnField.shown(self) -> Text { "4{@gaps.0.shown}12{@gaps.1.shown}Oak" }

fn DrawnField.corrected(self) -> Text {
  if @touch is :added_to { @shown() + "s" } else { @saved() }
}

test "a correction changes only what the agent changed, apart from line breaks that become spaces" (
  name: DrawnField,
  address: DrawnField,
) with scenarios, test_tabs {
  set_time_limit(5m)
  play(() => {
    (ada, ann) = office_with(plain_rates())
    import_sheet(ada, sheet_of([line("\"{name.saved()}\"", "\"{address.saved()}\"")]))
    tab = ann.open_tab("/policies/1001")
    tab.click("Correct details")
    for (label, field) in [("Name", name), ("Address", address)] {
      expect tab.value(label) == field.shown()
      if field.touch is :left_alone { continue }
      tab.press_in(label, "end")
      tab.press("s")
      if field.touch is :put_back { tab.press("backspace") }
    }

    tab.click("Save")
    file = ann.send(Server.policies.one(1001))
    expect file.holder.name == name.corrected() and file.holder.address == address.corrected()
    changed = [name, address].count(field => field.touch is :added_to)
    expect file.corrections.size == min(changed, 1) and tab.count(css(".replaced")) == changed
  })
}
