import calls
import tasks
import test_tabs
import server/scenarios { anonymous, checkpoint, consistently, kill, start, wait }
import ./account { mailed_code, signed_in }
import ./earlier_releases { code_for_x, code_for_y, office_of_first_release }
import ./main { play }
import ./people { accept, actuary, id_of, invited, send_invitation }
import ./reset
import ./roles { Role }

type Ousting = disabled | demoted

fn Ousting.of(self, id: Str) -> calls.ExportCall<()> {
  match self {
    :disabled => Server.people.set_disabled(id, true)
    :demoted => Server.people.set_role(id, :agent)
  }
}

fn Ousting.undone(self, id: Str) -> calls.ExportCall<()> {
  match self {
    :disabled => Server.people.set_disabled(id, false)
    :demoted => Server.people.set_role(id, :actuary)
  }
}

fn lets_in(code: Str) -> Bool {
  accept(code) catch refusal {
    expect refusal.code == "bad-link"
    return false
  }

  true
}

fn gets_no_reset_link(name: Str) -> Bool {
  wait(11m)  // Nobody gets two links within ten minutes.
  since = checkpoint()
  anonymous().send(Server.reset.send_link("{name}@example.com"))
  consistently(20s, () => since.outgoing_calls("MAIL").is_empty())
}

test "a withdrawn invitation leaves People and its link ends, but another can be sent"
    with scenarios, test_tabs {
  play(() => {
    ada = actuary()
    code = send_invitation(ada, "cy", :agent)
    tab = ada.open_tab("/people")
    tab.click("Change cy@example.com")
    tab.click("Withdraw the invitation")
    expect tab.is_visible("ada@example.com") and not tab.is_visible("cy@example.com")
    expect not lets_in(code)
    expect lets_in(send_invitation(ada, "cy", :agent))
  })
}

test "an actuary who is disabled or demoted loses the invitations that they sent last"
    with scenarios, test_tabs {
  play(() => {
    (ada, (bo, bo_id)) = (actuary(), invited("bo", :actuary))
    to_x = send_invitation(bo, "x", :actuary)
    _ = send_invitation(bo, "y", :agent)
    (to_z, to_y) = (send_invitation(ada, "z", :agent), send_invitation(ada, "y", :agent))

    ousting = each(Ousting.disabled, Ousting.demoted)
    ada.send(ousting.of(bo_id))
    expect not lets_in(to_x) and gets_no_reset_link("x")
    tab = ada.open_tab("/people")
    expect tab.is_visible("y@example.com") and not tab.is_visible("x@example.com")
    expect lets_in(to_y) and lets_in(to_z)

    ada.send(ousting.undone(bo_id))
    expect not lets_in(to_x)
    expect lets_in(send_invitation(ada, "x", :actuary))
  })
}

test "an invitation whose sender isn't known ends with any actuary, and with nobody else"
    with scenarios {
  play(() => {
    (ada, ousting) = (office_of_first_release().0, each(Ousting.disabled, Ousting.demoted))
    ada.send(ousting.of(id_of(ada, "ann")))
    _ = send_invitation(ada, "w", :actuary)
    ada.send(ousting.of(id_of(ada, "w")))
    expect lets_in(code_for_y)

    to_z = send_invitation(ada, "z", :agent)
    ada.send(ousting.of(invited("cy", :actuary).1))
    expect not lets_in(code_for_x) and gets_no_reset_link("x") and lets_in(to_z)
    expect ada.send(Server.people.list()).map(person => person.name)
      == ["The actuary", "ann", "bo", "y", "w", "z", "cy"]
  })
}

test "a reset link that a guest already has ends with their invitation" with scenarios {
  play(() => {
    (ada, (bo, bo_id)) = (actuary(), invited("bo", :actuary))
    _ = send_invitation(bo, "x", :actuary)
    wait(11m)
    since = checkpoint()
    anonymous().send(Server.reset.send_link("x@example.com"))
    code = mailed_code("x", since)
    ada.send(each(Ousting.disabled, Ousting.demoted).of(bo_id))
    expect not lets_in(code)
  })
}

test "an invitation that's sent or accepted just as its sender goes isn't left open"
    with scenarios {
  play(() => {
    (ada, (bo, bo_id)) = (actuary(), invited("bo", :actuary))
    rivals = [
      ada.new_call(each(Ousting.disabled, Ousting.demoted).of(bo_id)),
      anonymous()
        .new_call(Server.reset.set_password(send_invitation(bo, "x", :agent), "a-password")),
      bo.new_call(Server.people.invite("y", "y@example.com", :actuary)),
    ]

    simulate(only: [], () => {
      replies = tasks.map_index(3, i => rivals[i].send())
      everyone = ada.send(Server.people.list())
      expect replies[0].status() == 200 and not everyone.any(person => person.is_invited)
      expect everyone.any(person => person.name == "x") == (replies[1].status() == 200)
    })
  })
}

// ## Against a plain model

type Sender = bo | cy
type Guest = x | y | z

type Step =
  | invite(Sender, Guest, Role)
  | use_link(Guest)
  | oust(Sender, Ousting)
  | restore(Sender, Ousting)
  | restart

type Steps = List<Step> where 8 <= it.size <= 16
type GuestState = outside | invited_by(Sender) | joined

test "a link works, and its guest is listed, just until its sender is disabled or demoted" (
  steps: Steps,
) with scenarios {
  set_time_limit(5m)
  play(() => {
    (ada, ids) = (actuary(), Sender.all.map(sender => invited(sender.name, :actuary).1))
    var guest_states = Guest.all.map(_ => GuestState.outside)
    var codes = Guest.all.map(_ => Text("none"))
    var oustings = List<(Sender, Ousting)>()
    for step in steps {
      match step {
        :invite(sender, guest, role) => {
          if oustings.any(it => it.0 == sender) or guest_states[Int(guest)] is :joined { continue }
          codes[Int(guest)] = send_invitation(signed_in(sender.name), guest.name, role)
          guest_states[Int(guest)] = :invited_by(sender)
        }
        :use_link(guest) => {
          is_invited = guest_states[Int(guest)] is :invited_by(_)
          expect lets_in(codes[Int(guest)]) == is_invited
          if is_invited { guest_states[Int(guest)] = :joined }
        }
        :oust(sender, how) => {
          ada.send(how.of(ids[Int(sender)]))
          oustings.push((sender, how))
          for edit guest_state in guest_states {
            if guest_state == :invited_by(sender) { guest_state = :outside }
          }
        }
        :restore(sender, how) => {
          ada.send(how.undone(ids[Int(sender)]))
          oustings.retain(it => it != (sender, how))
        }
        :restart => {
          kill()
          start([])
        }
      }

      listed = ada.send(Server.people.list()).map(person => person.email)
      expect Guest.all.map(guest => listed.has("{guest.name}@example.com"))
        == guest_states.map(guest_state => guest_state is not :outside)
    }

    expect codes.map(code => lets_in(code)) == guest_states.map(it => it is :invited_by(_))
  })
}
