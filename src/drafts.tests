import server/scenarios { TestClient, anonymous }
import ../share/rates { Rates, spring_rates }
import ./main { play }
import ./people { actuary, agent, invited }

// Saves a draft with these rates, and returns its id.
pub fn drafted(ada: TestClient, name: BookName, rates: Rates) -> Text {
  id = ada.send(Server.drafts.start(none, name))
  set_rates(ada, id, rates)
  id
}

pub fn version_of(ada: TestClient, id: Str) -> Version { ada.send(Server.drafts.one(id)).version }

pub fn set_rates(ada: TestClient, id: Str, rates: Rates) {
  seen = version_of(ada, id).contents
  _ = ada.send(Server.drafts.save(id, Edit.of(seen, Contents { ..seen, rates })))
}

test "the actuary starts, edits and deletes drafts" with scenarios {
  play(() => {
    ada = actuary()
    (spring, autumn) =
      (drafted(ada, "Spring", spring_rates()), ada.send(Server.drafts.start(none, "Autumn")))
    expect ada.send(Server.drafts.list()).map(draft => draft.version.id) == [autumn, spring]
    expect version_of(ada, spring).contents.rates == spring_rates()
    expect version_of(ada, autumn).contents.rates == suggested_rates()

    ada.send(Server.drafts.delete(Seen.of(version_of(ada, autumn))))
    expect version_of(ada, autumn) fails e
      and e.message == "That draft has been published or deleted."
    expect ada.send(Server.drafts.start(7, "Copy")) fails e and e.kind is :not_found
  })
}

test "nobody else can read or change a draft, even a former actuary" with scenarios {
  play(() => {
    (ada, (bo, bo_id)) = (actuary(), invited("bo", :actuary))
    seen = version_of(bo, drafted(bo, "Spring", spring_rates()))
    ada.send(Server.people.set_role(bo_id, :agent))

    change = Edit.of(seen.contents, seen.contents)
    for outsider in [agent("ann"), bo] {
      expect outsider.send(Server.drafts.list()) fails e
        and e.message == "Only the actuary can work on drafts."
      expect outsider.send(Server.drafts.one(seen.id)) fails e and e.kind is :forbidden
      expect outsider.send(Server.drafts.start(none, "Mine")) fails e and e.kind is :forbidden
      expect outsider.send(Server.drafts.save(seen.id, change)) fails e and e.kind is :forbidden
      expect outsider.send(Server.drafts.delete(Seen.of(seen))) fails e and e.kind is :forbidden
    }

    expect anonymous().send(Server.drafts.one(seen.id)) fails e and e.kind is :signed_out
  })
}

test "one actuary can't overwrite or delete another's edit unseen" with scenarios {
  play(() => {
    (ada, (bo, _)) = (actuary(), invited("bo", :actuary))
    seen = version_of(bo, drafted(ada, "Spring", spring_rates()))
    set_rates(ada, seen.id, Rates { ..spring_rates(), base: 1200 })

    late = Contents { ..seen.contents, rates: Rates { ..spring_rates(), base: 900 } }
    expect bo.send(Server.drafts.save(seen.id, Edit.of(seen.contents, late))) fails e
      and e.code == "changed_elsewhere"
    expect bo.send(Server.drafts.delete(Seen.of(seen))) fails e and e.code == "changed_elsewhere"
    expect version_of(ada, seen.id).contents.rates.base == 1200
  })
}
