test "text matches whatever its letter case, white space, commas and periods" {
  (one, other) = each(
    ("Holder One", "HOLDER  ONE"),
    ("Holder One", " holderone\n"),
    ("12 Elm St, Apt. 4", "12\u{a0}elm\tst.\u{3000}apt 4"),
    ("Renée Weiß", "RENÉE WEISS"),
    ("Renée", "Rene\u{301}e"),
    ("12 Elm St", "12 Elm St ․ །༎ ၊။ ᜵᜶ ។៕ ᪨᪩᪪᪫ ᭞᭟ ᰻᰼ ᱾᱿ ꤯ ꧈꧉ ꫰꯫"),
  )
  expect match_key(one) == match_key(other)
}

test "text that differs in any other way doesn't match" {
  (one, other) = each(
    ("12 Elm St", "12 Elm Street"),
    ("12 Elm St #4", "12 Elm St 4"),
    ("One, Holder", "Holder One"),
    ("O'Neil", "ONeil"),
    ("Ann-Marie", "Ann Marie"),
    ("Renée", "Renee"),
    ("李", "王"),
  )
  expect match_key(one) != match_key(other)
}

// Turkish pairs i with İ, and ı with I.
fn upper_in_turkish(text: Str) -> Text { unicode.upper(text.replace("i", "İ")) }
fn lower_in_turkish(text: Str) -> Text { unicode.lower(text.replace("İ", "i").replace("I", "ı")) }

test "every letter matches its capital and its small form, however its accents were typed" {
  ranges = unicode.property_ranges("Cased") else panic("that's a property")
  for range in ranges.chunks(2) {
    for code in range[0]..=range[1] {
      letter = "{Char.of(u32(code)) else continue}"
      for typed in [letter, unicode.nfd(letter)] {
        retyped = [
          unicode.upper(typed),
          unicode.lower(typed),
          upper_in_turkish(typed),
          lower_in_turkish(typed),
        ]

        expect retyped.filter(it => match_key(it) != match_key(letter)).is_empty()
      }
    }
  }
}

// The ways to type each letter. No two of these lists are the same letter.
const letters: List<List<Text>> = [
  ["i", "I", "İ", "ı", "i\u{307}", "I\u{307}"],
  ["í", "Í", "ı\u{301}", "İ\u{301}"],
  ["ị", "Ị", "İ\u{323}", "ị\u{307}"],
  ["z", "Z"],
  ["ż", "Ż", "z\u{307}"],
  ["s", "S"],
  ["ş", "Ş", "S\u{327}"],
  ["σ", "Σ", "ς"],
  ["王"],
  ["?"],
  ["\u{ff1b}"],
]

const fillers: List<Text> = ["", " ", ",", ".", "\u{ff0c}", "\u{60c}", "\u{3002}", "\u{964}"]

data Keyed { letter: u8, spelling: u8, filler: u8 }

fn Keyed.meant(self) -> Int { Int(@letter) % letters.size }

fn Keyed.text(self) -> Text {
  spellings = letters[@meant()]
  spellings[Int(@spelling) % spellings.size] + fillers[Int(@filler) % fillers.size]
}

test "two texts match just if they have the same letters" (
  shared: List<(Keyed, u8, u8)>,
  last: (Keyed, Keyed),
) {
  one = shared.map(it => it.0) + [last.0]
  other = shared.map(((keyed, spelling, filler)) => Keyed { ..keyed, spelling, filler }) + [last.1]
  keys = [one, other].map(typed => match_key(typed.map(it => it.text()).join("")))
  expect (keys[0] == keys[1]) == (last.0.meant() == last.1.meant())
}
