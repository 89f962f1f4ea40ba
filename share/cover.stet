// When a year of cover may start, when it ends, and when it may be renewed. The claims spell out
// their numbers of days, so that a slip in a constant can't change them too.
import time { Date }

// How far ahead a year of cover can be arranged.
pub const days_of_notice = 60

// How long after its renewal date a policy can still be renewed.
pub const days_of_grace = 30

pub const too_far_ahead = "Cover can start at most {days_of_notice} days from now."

// Cover that starts on February 29 renews on February 28.
pub fn renewal_date(starts: Date) -> Date {
  claim result.year == starts.year + 1 and result.month == starts.month
  claim result.day == if starts.month == 2 and starts.day == 29 { 28 } else { starts.day }
  claim 365 <= time.days_between(starts, result) <= 366

  starts.plus_months(12) else panic("no cover starts as late as 9999")
}

// Says why a new policy can't start on this day. It may have started already, so that policies
// which are older than the app can be entered.
pub fn start_problem(starts: Date, today: Date) -> Text? {
  claim (result is none)
    == (time.days_between(today, starts) <= 60 and today < renewal_date(starts))

  if time.days_between(today, starts) > days_of_notice {
    too_far_ahead
  } else if renewal_date(starts) <= today {
    "That year of cover is already over."
  } else {
    none
  }
}

pub table Status | label: Str {
  overdue        | "Overdue"
  due            | "Due to renew"
  in_force       | "In force"
  renewed        | "Renewed"
  upcoming       | "Starts soon"
  lapsed         | "Lapsed"
  canceled       | "Canceled"
}

// Says where a policy that isn't canceled stands, given the start of its latest year of cover.
pub fn status(starts: Date, is_renewal: Bool, today: Date) -> Status {
  spec days_late = time.days_between(renewal_date(starts), today)

  // A policy can be renewed from 60 days before its renewal date until 30 after, and then lapses.
  claim (result.renewal_problem() is none) == (-60 <= days_late <= 30)
  claim result.is_active() == (days_late <= 30)

  days_left = time.days_between(today, renewal_date(starts))
  if days_left < -days_of_grace { return :lapsed }
  if days_left <= 0 { return :overdue }
  if days_left <= days_of_notice { return :due }
  if starts <= today { return :in_force }
  if is_renewal { :renewed } else { :upcoming }
}

pub table Status.renewal_problem(self) -> Str? {
  :due or :overdue       => none
  :in_force or :upcoming => "This policy isn't due for renewal yet."
  :renewed               => "This policy has already been renewed."
  :lapsed                => "This policy has lapsed, so the home needs a new quote."
  :canceled              => "This policy has been canceled."
}

pub fn Status.is_active(self) -> Bool { self is not :lapsed | :canceled }

// Rises can't be stacked. However late one renewal is, and however early the next, they're nine
// months apart.
pub proof fn renewals_are_far_apart(starts: Date, is_renewal: Bool, first: Date, second: Date) {
  require starts.year < 9998
  require status(starts, is_renewal, first).renewal_problem() is none
  require status(renewal_date(starts), true, second).renewal_problem() is none

  claim time.days_between(first, second) >= 275
}
