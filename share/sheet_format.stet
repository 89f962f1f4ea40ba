// What a spreadsheet of existing policies has to look like.

pub const max_bytes = 5_000_000
pub const max_policies = 10_000
pub const too_large = "This file is over 5 MB. Split it, and import each part."

// The header names each of these as it's written here.
pub table Column | hint: Str {
  policyholder   | "The customer's name"
  address        | "The home's address"
  construction   | "As the screens name it, such as Wood frame"
  year_built     | "Such as 2010"
  starts         | "The first day of the latest year of cover, as 2026-03-16 or 3/16/2026"
  premium        | "That year's premium, such as 1500 or $1,500.00"
}
