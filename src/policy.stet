// A policy as it's saved.
import time { Date }
import unicode
import server/store
import ../share/cover
import ../share/money { Usd }
import ../share/pricing { Home }
import ../share/renewal { Price }

pub type HolderName = Text
  where not it.is_blank() and it.char_count() <= 100, "Enter a name of up to 100 characters."

pub type Address = Text
  where not it.is_blank() and it.char_count() <= 200, "Enter an address of up to 200 characters."

pub data Holder { name: HolderName, address: Address }

// Two names, or two addresses, match if they have the same key.
pub fn match_key(text: Str) -> Text {
  var kept = ""
  for character in text.chars {
    if not character.is_space() and not is_comma_or_period(character) { kept.push_char(character) }
  }

  with_plain_i(unicode.name_key(kept))
}

// README.md lists these.
fn is_comma_or_period(character: Char) -> Bool {
  match Int(character) {
    // What Unicode calls a comma.
    0x2c | 0x55d | 0x60c | 0x7f8 | 0x1363 | 0x1802 | 0x1808 | 0x2e32 | 0x2e34 | 0x2e41 | 0x2e49
      | 0x2e4c | 0x3001 | 0xa4fe | 0xa60d | 0xa6f5 | 0xfe10 | 0xfe11 | 0xfe50 | 0xfe51 | 0xff0c
      | 0xff64 | 0x1144d | 0x1145a | 0x16e97 | 0x1da87 => true

    // What it calls a full stop, and the one dot leader, which looks the same.
    0x2e | 0x589 | 0x6d4 | 0x701 | 0x702 | 0x1362 | 0x166e | 0x1803 | 0x1809 | 0x2024 | 0x2cf9
      | 0x2cfe | 0x2e3c | 0x3002 | 0xa4ff | 0xa60e | 0xa6f3 | 0xfe12 | 0xfe52 | 0xff0e | 0xff61
      | 0x16af5 | 0x16e98 | 0x1bc9f | 0x1da88 => true

    // What it calls a danda, which is the period of Hindi and many other languages.
    0x964 | 0x965 | 0xa8ce | 0xa8cf | 0xaa5d..=0xaa5f | 0x10a56 | 0x10a57 | 0x11047 | 0x11048
      | 0x110c0 | 0x110c1 | 0x11141 | 0x11142 | 0x111c5 | 0x111c6 | 0x11238 | 0x11239 | 0x113d4
      | 0x113d5 | 0x1144b | 0x1144c | 0x115c2 | 0x115c3 | 0x11641 | 0x11642 | 0x11944 | 0x11c41
      | 0x11c42 | 0x11f43 | 0x11f44 | 0x16a6e | 0x16a6f | 0x16d6e | 0x16d6f => true

    // The commas and periods of Tibetan, Myanmar, Khmer and others, which have their own names.
    0xf0d | 0xf0e | 0x104a | 0x104b | 0x1735 | 0x1736 | 0x17d4 | 0x17d5 | 0x1aa8..=0x1aab | 0x1b5e
      | 0x1b5f | 0x1c3b | 0x1c3c | 0x1c7e | 0x1c7f | 0xa92f | 0xa9c8 | 0xa9c9 | 0xaaf0 | 0xabeb =>
        true

    else => false
  }
}

// Languages disagree on which i is the capital of which, so all four are one letter. In a name's
// key, I is already i, and İ is i with a separate dot, which may follow its other accents.
fn with_plain_i(take key: Text) -> Text {
  if not key.contains("ı") and not key.contains("\u{307}") { return key }

  var plain = "", is_on_i = false
  for character in unicode.nfd(key.replace("ı", "i")).chars {
    if unicode.mark_category(character) is none { is_on_i = character == 'i' }
    if not is_on_i or character != '\u{307}' { plain.push_char(character) }
  }

  unicode.nfc(plain)
}

// Two holders with the same key are one customer at one address.
pub fn Holder.key(self) -> (Text, Text) { (match_key(@name), match_key(@address)) }

// One year of cover. `book` is the number of the rate book that priced it. An imported year has the
// book that was current then, and its `agent_id` is the actuary's.
pub data Term { starts: Date, book: Int, price: Price, agent_id: Text, saved_at: Moment }

pub data Cancellation { agent_id: Text, at: Moment }

pub data Correction { was: Holder, now: Holder, agent_id: Text, at: Moment }

// `earlier` has the terms before the latest. Those and the corrections are oldest first.
pub data Policy {
  holder: Holder,
  latest: Term,
  earlier: List<Term> = [],
  cancellation: Cancellation? = none,
  corrections: List<Correction> = [],
}

pub fn Policy.renews_on(self) -> Date { cover.renewal_date(@latest.starts) }

pub fn Policy.status(self, today: Date) -> cover.Status {
  if @cancellation is not none { return :canceled }
  cover.status(@latest.starts, is_renewal: not @earlier.is_empty(), today)
}

// Two rows of a sheet with the same origin are the same row. `holder` is a holder's key.
pub data Origin { holder: (Text, Text), home: Home, starts: Date, premium: Usd }

// The row that a policy was imported from, whatever has happened to it since.
pub fn Policy.origin(self) -> Origin? {
  // This is a policy as it's first saved. `State.rules` says that its origin never changes.
  claim if @earlier.is_empty() and @corrections.is_empty() {
    (starts, price) = (@latest.starts, @latest.price)
    as_saved = Origin {
      holder: @holder.key(),
      home: price.rating.home,
      starts,
      premium: price.premium,
    }

    if price.is_imported { result == as_saved } else { result is none }
  }

  first = @earlier.first() else @latest
  if not first.price.is_imported { return none }
  Origin {
    holder: (@corrections.first()?.was else @holder).key(),
    home: first.price.rating.home,
    starts: first.starts,
    premium: first.price.premium,
  }
}

// These aren't unique, since ended policies stay on file, and so do any that matched before that
// was refused.
pub data PolicyIndexes {
  holder: store.Index<(Text, Text)>,
  address: store.Index<Text>,
  imported_as: store.Index<(Text, Text)>,
}

pub PolicyIndexes is store.Indexes<Int, Policy> {
  fn add_keys(edit self, _number: Int, policy: Policy) {
    @holder.add(policy.holder.key())
    @address.add(match_key(policy.holder.address))
    if policy.origin() is some(origin) { @imported_as.add(origin.holder) }
  }
}
