// When a year of cover may start, and when it ends.
import time { Date }

// How far ahead a year of cover can be arranged.
pub const days_of_notice = 60

// Cover that starts on February 29 renews on February 28.
pub fn renewal_date(starts: Date) -> Date {
  starts.plus_months(12) else panic("no cover starts as late as 9999")
}

// Says why a new policy can't start on this day. It may have started already, so that policies
// which are older than the app can be entered.
pub fn start_problem(starts: Date, today: Date) -> Text? {
  if time.days_between(today, starts) > days_of_notice {
    "Cover can start at most {days_of_notice} days from now."
  } else if renewal_date(starts) <= today {
    "That year of cover is already over."
  } else {
    none
  }
}
