import calls
import test_tabs
import server/scenarios { anonymous, checkpoint, consistently, wait }
import ./main { play }
import ./people { accept, actuary, invited, send_invitation }
import ./reset

type Ousting = disabled | demoted

fn Ousting.of(self, id: Str) -> calls.ExportCall<()> {
  match self {
    :disabled => Server.people.set_disabled(id, true)
    :demoted => Server.people.set_role(id, :agent)
  }
}

fn Ousting.undone(self, id: Str) -> calls.ExportCall<()> {
  match self {
    :disabled => Server.people.set_disabled(id, false)
    :demoted => Server.people.set_role(id, :actuary)
  }
}

fn lets_in(code: Str) -> Bool {
  accept(code) catch refusal {
    expect refusal.code == "bad-link"
    return false
  }

  true
}

fn gets_no_reset_link(name: Str) -> Bool {
  wait(11m)  // Nobody gets two links within ten minutes.
  since = checkpoint()
  anonymous().send(Server.reset.send_link("{name}@example.com"))
  consistently(20s, () => since.outgoing_calls("MAIL").is_empty())
}

test "an actuary who is disabled or demoted loses the invitations that they sent last"
    with scenarios, test_tabs {
  play(() => {
    (ada, (bo, bo_id)) = (actuary(), invited("bo", :actuary))
    to_x = send_invitation(bo, "x", :actuary)
    _ = send_invitation(bo, "y", :agent)
    (to_z, to_y) = (send_invitation(ada, "z", :agent), send_invitation(ada, "y", :agent))

    ousting = each(Ousting.disabled, Ousting.demoted)
    ada.send(ousting.of(bo_id))
    expect not lets_in(to_x) and gets_no_reset_link("x")
    tab = ada.open_tab("/people")
    expect tab.is_visible("y@example.com") and not tab.is_visible("x@example.com")
    expect lets_in(to_y) and lets_in(to_z)

    ada.send(ousting.undone(bo_id))
    expect not lets_in(to_x)
    expect lets_in(send_invitation(ada, "x", :actuary))
  })
}
