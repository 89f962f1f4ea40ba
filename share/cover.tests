pub fn day(text: Str) -> Date { Date.parse(text) else panic("that isn't a date") }

test "a new policy starts within 60 days, and its first year isn't over" {
  today = day("2027-03-01")
  expect start_problem(day(each("2026-03-02", "2027-03-01", "2027-04-30")), today) is none
  expect start_problem(day(each("0001-01-01", "2026-03-01")), today)
    == "That year of cover is already over."
  expect start_problem(day(each("2027-05-01", "9999-12-31")), today)
    == "Cover can start at most 60 days from now."
}

test "cover from a leap day renews on February 28" {
  expect renewal_date(day("2028-02-29")) == day("2029-02-28")
}
