test "text matches whatever its letter case, white space, commas and periods" {
  (one, other) = each(
    ("Holder One", "HOLDER  ONE"),
    ("Holder One", " holderone\n"),
    ("12 Elm St, Apt. 4", "12\u{a0}elm\tst.\u{3000}apt 4"),
    ("Renée Weiß", "RENÉE WEISS"),
    ("Renée", "Rene\u{301}e"),
  )
  expect match_key(one) == match_key(other)
}

test "text that differs in any other way doesn't match" {
  (one, other) = each(
    ("12 Elm St", "12 Elm Street"),
    ("12 Elm St #4", "12 Elm St 4"),
    ("One, Holder", "Holder One"),
    ("O'Neil", "ONeil"),
    ("Ann-Marie", "Ann Marie"),
    ("Renée", "Renee"),
    ("李", "王"),
  )
  expect match_key(one) != match_key(other)
}
