import tasks
import test_tabs { open_tab }
import server/scenarios { TestClient, anonymous, checkpoint }
import ./account { mailed_code, signed_in }
import ./main { play }
import ./people
import ./reset
import ./roles { Role }

// The settings in `play` add Ada as the first actuary.
pub fn actuary() -> TestClient { signed_in("ada") }

pub fn agent(name: Str) -> TestClient { invited(name, :agent).0 }

// Returns someone whom Ada has invited, and their account's id.
pub fn invited(name: Str, role: Role) -> (TestClient, Text) {
  ada = actuary()
  accept(send_invitation(ada, name, role))
  (signed_in(name), id_of(ada, name))
}

// Returns the code in the link that's mailed.
pub fn send_invitation(sender: TestClient, name: Str, role: Role) -> Text {
  since = checkpoint()
  sender.send(Server.people.invite(name, "{name}@example.com", role))
  mailed_code(name, since)
}

pub fn accept(code: Str) {
  anonymous().send(Server.reset.set_password(code, "a-password"))
}

pub fn id_of(staff: TestClient, name: Str) -> Text {
  everyone = staff.send(Server.people.list())
  copy (everyone.first_where(it => it.email == "{name}@example.com") else panic("not listed")).id
}

test "an actuary invites another, demotes them, and disables them" with scenarios, test_tabs {
  play(() => {
    (office, since) = (actuary().open_tab("/account"), checkpoint())
    office.click("People")
    office.type("Their name", "ann")
    office.type("Their email", "ann@example.com")
    office.type("Their role", "Actuary")
    office.click("Invite")
    anonymous().send(Server.reset.set_password(mailed_code("ann", since), "a-password"))

    ann = signed_in("ann")
    expect ann.send(Server.people.list()).size == 2
    office.click("Change ann@example.com")
    office.click("Make an agent")
    expect ann.send(Server.people.list()) fails e and e.kind is :forbidden
    office.click("Change ann@example.com")
    office.click("Disable")
    expect ann.send(Server.people.list()) fails e and e.kind is :signed_out
  })
}

test "an agent can't invite anyone, give a role or disable an account" with scenarios {
  play(() => {
    ((ann, ann_id), (_, bo_id)) = (invited("ann", :agent), invited("bo", :agent))
    inviting = Server.people.invite("cy", "cy@example.com", :agent)
    expect ann.send(inviting) fails e and e.kind is :forbidden
    expect ann.send(Server.people.set_role(ann_id, :actuary)) fails e and e.kind is :forbidden
    expect ann.send(Server.people.set_disabled(bo_id, true)) fails e and e.kind is :forbidden
  })
}

test "an actuary can disable another, even the first, but not themselves" with scenarios {
  play(() => {
    ((ann, ann_id), first) = (invited("ann", :actuary), actuary())
    ann.send(Server.people.set_disabled(id_of(ann, "ada"), true))
    expect first.send(Server.people.list()) fails e and e.kind is :signed_out
    expect ann.send(Server.people.set_disabled(ann_id, true)) fails e and e.kind is :forbidden
  })
}

test "if two actuaries demote or disable each other at once, one is left" with scenarios {
  play(() => {
    (ada, (ann, ann_id)) = (actuary(), invited("ann", :actuary))
    (rivals, is_disabling) = ([ann_id, id_of(ann, "ada")], each(true, false))
    actuaries = [ada, ann]
    simulate(only: [], () => {
      _ = tasks.map_index(2, i => {
        if is_disabling {
          actuaries[i].post_call(Server.people.set_disabled(rivals[i], true))
        } else {
          actuaries[i].post_call(Server.people.set_role(rivals[i], :agent))
        }
      })

      expect actuaries.count(it => it.post_call(Server.people.list()).status() == 200) == 1
    })
  })
}
