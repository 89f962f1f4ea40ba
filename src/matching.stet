// Finds the active policies that a name and an address match, so that nobody is insured twice.
import calls
import time { Date }
import server/backend { Now, User }
import ./policy { Holder, match_key }
import ./state { State }

// Whether this customer has an active policy at this address.
pub spec fn is_insured(db: State, holder: Holder, today: Date) -> Bool {
  any number: Int {
    db.policies.row(number) is some(saved)
      and saved.status(today).is_active()
      and match_key(saved.holder.name) == match_key(holder.name)
      and match_key(saved.holder.address) == match_key(holder.address)
  }
}

pub fn check_not_insured(db: State, holder: Holder, today: Date) {
  claim fails == is_insured(db, holder, today)

  if own_policy(db, holder, today) is some(number) {
    fail calls.invalid("Policy {number} already insures this customer at this address.")
      .with_code("already-insured")
  }
}

// The number of this customer's active policy at this address.
pub fn own_policy(db: State, holder: Holder, today: Date) -> Int? {
  claim (result is not none) == is_insured(db, holder, today)

  for row in db.policies.all_with_key(it => it.holder, holder.key()) {
    if row.value().status(today).is_active() { return row.key() }
  }

  none
}

// The number of the newest active policy at an address, whoever's it is.
pub fn newest_at(db: State, address_key: Text, today: Date) -> Int? {
  for row in db.policies.all_with_key(it => it.address, address_key).reversed() {
    if row.value().status(today).is_active() { return row.key() }
  }

  none
}

pub data AddressMatch { key number: Int, holder: Holder, is_same_name: Bool }

// The active policies at an address, for a quote that's being typed.
export query at_address(
  _user: User,
  db: State,
  now: Now,
  address: Text,
  name: Text,
) -> List<AddressMatch> {
  if address.is_blank() { return [] }
  (today, name_key) = (time.date(now), match_key(name))
  db.policies
    .all_with_key(it => it.address, match_key(address))
    .to_list()
    .filter(((_, saved)) => saved.status(today).is_active())
    .map(((number, saved)) => AddressMatch {
      number,
      holder: saved.holder,
      is_same_name: match_key(saved.holder.name) == name_key,
    })
}
