pub fn day(text: Str) -> Date { Date.parse(text) else panic("that isn't a date") }

test "a new policy starts within 60 days, and its first year isn't over" {
  today = day("2027-03-01")
  expect start_problem(day(each("2026-03-02", "2027-03-01", "2027-04-30")), today) is none
  expect start_problem(day(each("0001-01-01", "2026-03-01")), today)
    == "That year of cover is already over."
  expect start_problem(day(each("2027-05-01", "9999-12-31")), today)
    == "Cover can start at most 60 days from now."
}

test "cover from a leap day renews on February 28" {
  expect renewal_date(day("2028-02-29")) == day("2029-02-28")
}

test "a policy is due from 60 days before its renewal date, and lapses 30 days after" {
  days = [
    "2026-05-31", "2026-06-01", "2027-04-01", "2027-04-02", "2027-05-31", "2027-06-01",
    "2027-07-01", "2027-07-02",
  ]
  expect days.map(today => status(day("2026-06-01"), false, day(today)))
    == [:upcoming, :in_force, :in_force, :due, :due, :overdue, :overdue, :lapsed]
  expect status(day("2026-06-01"), true, day("2026-05-31")) is :renewed
}
