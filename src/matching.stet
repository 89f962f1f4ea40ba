// Says which names and addresses match, and finds the active policies that they do, so that nobody
// is insured twice.
import calls
import time { Date }
import unicode
import server/backend { Now, User }
import ./policy { Holder }
import ./state { State }

// ## Which spellings match

// Two holders, or two rows of a sheet, with the same key are one customer at one address.
pub data CustomerKey { name: Text, address: Text }

pub CustomerKey is Ordered  // so that an index can hold it

pub fn CustomerKey.new(name: Str, address: Str) -> CustomerKey {
  CustomerKey { name: match_key(name), address: match_key(address) }
}

// Two names, or two addresses, match if they have the same key.
//
// The saved policies are indexed by this (`PolicyIndexes`), and the store builds those indexes
// afresh at each start. So a change here also changes which policies already on file match each
// other, and which rows count as imported. After one, run `stet accept`.
pub fn match_key(text: Str) -> Text {
  var kept = ""
  for character in text.chars {
    if not character.is_space() and not is_comma_or_period(character) { kept.push_char(character) }
  }

  with_plain_i(unicode.name_key(kept))
}

// README.md lists these.
fn is_comma_or_period(character: Char) -> Bool {
  match Int(character) {
    // What Unicode calls a comma.
    0x2c | 0x55d | 0x60c | 0x7f8 | 0x1363 | 0x1802 | 0x1808 | 0x2e32 | 0x2e34 | 0x2e41 | 0x2e49
      | 0x2e4c | 0x3001 | 0xa4fe | 0xa60d | 0xa6f5 | 0xfe10 | 0xfe11 | 0xfe50 | 0xfe51 | 0xff0c
      | 0xff64 | 0x1144d | 0x1145a | 0x16e97 | 0x1da87 => true

    // What it calls a full stop, and the one dot leader, which looks the same.
    0x2e | 0x589 | 0x6d4 | 0x701 | 0x702 | 0x1362 | 0x166e | 0x1803 | 0x1809 | 0x2024 | 0x2cf9
      | 0x2cfe | 0x2e3c | 0x3002 | 0xa4ff | 0xa60e | 0xa6f3 | 0xfe12 | 0xfe52 | 0xff0e | 0xff61
      | 0x16af5 | 0x16e98 | 0x1bc9f | 0x1da88 => true

    // What it calls a danda, which is the period of Hindi and many other languages.
    0x964 | 0x965 | 0xa8ce | 0xa8cf | 0xaa5d..=0xaa5f | 0x10a56 | 0x10a57 | 0x11047 | 0x11048
      | 0x110c0 | 0x110c1 | 0x11141 | 0x11142 | 0x111c5 | 0x111c6 | 0x11238 | 0x11239 | 0x113d4
      | 0x113d5 | 0x1144b | 0x1144c | 0x115c2 | 0x115c3 | 0x11641 | 0x11642 | 0x11944 | 0x11c41
      | 0x11c42 | 0x11f43 | 0x11f44 | 0x16a6e | 0x16a6f | 0x16d6e | 0x16d6f => true

    // The commas and periods of Tibetan, Myanmar, Khmer and others, which have their own names.
    0xf0d | 0xf0e | 0x104a | 0x104b | 0x1735 | 0x1736 | 0x17d4 | 0x17d5 | 0x1aa8..=0x1aab | 0x1b5e
      | 0x1b5f | 0x1c3b | 0x1c3c | 0x1c7e | 0x1c7f | 0xa92f | 0xa9c8 | 0xa9c9 | 0xaaf0 | 0xabeb =>
        true

    else => false
  }
}

// Languages disagree on which i is the capital of which, so all four are one letter. In a name's
// key, I is already i, and İ is i with a separate dot, which may follow its other accents.
fn with_plain_i(take key: Text) -> Text {
  if not key.contains("ı") and not key.contains("\u{307}") { return key }

  var plain = "", is_on_i = false
  for character in unicode.nfd(key.replace("ı", "i")).chars {
    if unicode.mark_category(character) is none { is_on_i = character == 'i' }
    if not is_on_i or character != '\u{307}' { plain.push_char(character) }
  }

  unicode.nfc(plain)
}

// ## Finding the policies

// Whether this customer has an active policy at this address.
pub spec fn is_insured(db: State, holder: Holder, today: Date) -> Bool {
  any number: Int {
    db.policies.row(number) is some(saved)
      and saved.status(today).is_active()
      and match_key(saved.holder.name) == match_key(holder.name)
      and match_key(saved.holder.address) == match_key(holder.address)
  }
}

pub fn check_not_insured(db: State, holder: Holder, today: Date) {
  claim fails == is_insured(db, holder, today)

  if own_policy(db, holder, today) is some(number) {
    fail calls.invalid("Policy {number} already insures this customer at this address.")
      .with_code("already-insured")
  }
}

// The number of this customer's active policy at this address.
pub fn own_policy(db: State, holder: Holder, today: Date) -> Int? {
  claim (result is not none) == is_insured(db, holder, today)

  for row in db.policies.all_with_key(it => it.holder, holder.key()) {
    if row.value().status(today).is_active() { return row.key() }
  }

  none
}

// The number of the newest active policy at an address, whoever's it is.
pub fn newest_at(db: State, address_key: Text, today: Date) -> Int? {
  for row in db.policies.all_with_key(it => it.address, address_key).reversed() {
    if row.value().status(today).is_active() { return row.key() }
  }

  none
}

pub data AddressMatch { key number: Int, holder: Holder, is_same_name: Bool }

// The active policies at an address, for a quote that's being typed.
export query at_address(
  _user: User,
  db: State,
  now: Now,
  address: Text,
  name: Text,
) -> List<AddressMatch> {
  if address.is_blank() { return [] }
  (today, name_key) = (time.date(now), match_key(name))
  db.policies
    .all_with_key(it => it.address, match_key(address))
    .to_list()
    .filter(((_, saved)) => saved.status(today).is_active())
    .map(((number, saved)) => AddressMatch {
      number,
      holder: saved.holder,
      is_same_name: match_key(saved.holder.name) == name_key,
    })
}
