# Notes

## Rules that must always hold

| | Visitor | Agent | Actuary |
|-|-|-|-|
| See published rate books and policies, and price a home | no | yes | yes |
| Save a quote, or renew, correct or cancel a policy | no | yes | no |
| Preview or confirm an import | no | no | yes |
| See, edit, delete or publish a draft | no | no | yes |
| Invite people, give roles and disable accounts | no | no | yes |

1. Only the actuary sees drafts. Nobody else can even tell that there is one.
2. A home outside the tables gets no price, and so no policy and no renewal.
3. Nobody can save a quote or a renewal from a rate book that has since been replaced. What's saved is the home that the agent sent, at the price that they were shown, and the page renews a changed home only after they've confirmed that very home and premium.
4. An unchanged home's renewal never rises beyond the cap, not even by a fraction of a cent. A changed home's goes beyond it only by what the change adds. For an imported home, the cap is on what it really paid.
5. The steps that explain a premium's change add up to it, to the cent, and none blames something that didn't happen.
6. Nobody pays more than the rate book's full price, and only the cap takes anything off it, except in an imported policy's first year. No quote is saved for less than its book's minimum premium, and nobody is insured for nothing.
7. A published rate book never changes, and nor does a year of cover once it's saved.
8. A policy is renewed once for each year, and only when it's due, so rises can't be stacked.
9. The actuary publishes just what they saw. If the draft, the current book or what it would do to any policy has changed meanwhile, they're asked to look again. What a draft shows for a policy is what it pays, if it's renewed unchanged from that book.
10. An import saves exactly the ready rows that the actuary saw, each at its own premium, or nothing. If the current book or any verdict or warning has changed meanwhile, they're asked to look again.
11. No quote, import or correction gives a customer a second active policy at one address, and no row is ever imported twice, even if its policy has since been renewed, corrected or ended. Retyping in other capitals, commas or periods gets around neither.
12. A correction changes only what the agent changed, apart from line breaks that become spaces. A policy's file accounts for every name and address that it has had since corrections were first recorded, and no entry is ever altered or removed.
13. Nobody joins on an invitation whose sender has since been disabled or demoted.

## Other rules that a user would notice

### People

- Any agent looks after any policy. A policy's file shows each person by the name that their account has now.
- When an actuary is disabled or made an agent, each unaccepted invitation that they were the last to send is withdrawn, and so is each from the first release, which didn't record the sender. Its link stops working, a password reset doesn't replace it, and it leaves People. Restoring the sender doesn't restore it, but any actuary can invite the address again.
- Someone who has only been invited isn't an actuary yet, so disabling them or making them an agent withdraws nothing.

### Rate books and prices

- Amounts are in US dollars, and half a cent is rounded up.
- A home's age is the year in which its cover starts, less the year that it was built.
- A base price is from $1 to $100,000, a multiplier from 10% to 1,000%, and a cap from 0% to 100%.
- A book has 1 to 20 age bands. A band includes both of its ends, and may have no upper end. Bands can't overlap, but may leave gaps.
- There are seven construction types. A book prices at least one, and leaves the rest blank.
- A minimum premium is from $1 to $100,000, in whole cents, or blank for none. It's part of the full price wherever that's used: in quotes, renewals, drafts, the tables of prices, an import's warnings and "Moving onto the rate book". Where it raises a price, the worksheet has a line after the construction's, "Raised to the minimum premium", with what that adds. Rates shows a book's minimum if it has one, and the lists of changes show a change to it. A draft copies the minimum of the book that it begins from, and flat rates have none.

### Drafts

- A draft's unsaved edits stay on the actuary's device, and come back when they reopen it. Signing out erases them.
- A draft is tried on each policy's next renewal, with the home unchanged and at the age that it will be then.
- A draft's comparison says what renewals would bring in under the current book and from how many policies, and then how much more or less the draft would, or that it's the same. A policy with no price under a book brings in nothing under it, and isn't counted. The dialog for publishing says the same, and so does the draft's card under Drafts.
- The dialog for publishing, and the one that explains a policy's renewal under a draft, open at their top with the focus on the heading. Tab goes on to their buttons.
- Publishing takes effect at once. It changes nobody's premium until they renew.

### Cover and renewals

- Deadlines go by the date in UTC. Cover that starts on February 29 renews on February 28.
- Backdating needs no approval. An agent enters a policy with the day that its current year began, and it's priced from the current book, at the home's age then.
- A policy that isn't renewed within 30 days of its renewal date has lapsed. One that's outside the tables runs to the end of its year, and the actuary sees it before publishing.
- A renewal has the current book's prices and cap, even if it's overdue and that book was published after the new year began. The cap is measured from what the customer paid for the year that's ending, however many books were published meanwhile. Falls aren't limited.
- A home has changed only if its year built or its construction has, so aging into a dearer band is capped like any other rise. Those two can only be changed at renewal, so a policy that was saved with a wrong one has to be canceled and entered again.
- What a change adds is the difference between two full prices, which both include this year's minimum, so a change that leaves a home under that adds nothing. If the home as it was has left the tables, the change is measured from the multiplier that it last had.
- Enter in a renewal's field saves nothing. "Renew for a year" renews an unchanged home at once. For a changed one it first asks, giving both homes and the new premium, with the focus on declining, which keeps what was typed. If the book is replaced meanwhile, accepting is refused, and the next press asks with the new premium.
- A change is explained in this order: last year's cap, the base price, the age's multiplier, the construction's, the minimum premium, aging, a change to the home, and the cap. The steps before the minimum are measured with last year's minimum, and those after it with this year's. If the new book has no row for last year's age or construction, that difference is put down to aging or to the change to the home.
- An imported policy's first renewal begins with "Moving onto the rate book", in place of last year's cap. That goes, up or down, from the imported premium to that year's full price under the book that was current at the import.
- Canceled and lapsed policies stay on file, but aren't active, so they're left out of totals and match nothing. Refunds are handled elsewhere.

### Names and addresses

- A quote that matches just an active policy's address can be saved. Whether it matches that or the name too, the screen first names the policy and links to it, and keeps what was typed. If the policy wasn't on the screen yet, a press of Save only shows it.
- A name or an address can be corrected at any time. Two active policies that already match each other can still be renewed, corrected and canceled.
- A policy's file gives the old and new text of just what a correction changed. A change of case or spacing counts.
- An imported name or address keeps its line breaks. Correct details shows one space for each, and CR LF is one break. A field that's left alone, or put back as it opened, stays exactly as it was saved. One that's changed is saved with the spaces.

### Importing

- A sheet is a UTF-8 CSV of at most 10,000 policies and 5 MB, which is 5,000,000 bytes. Its header names policyholder, address, construction, year_built, starts and premium, in any order and letter case. If it's unreadable or too large, or lacks or repeats one of those, it's refused whole, with the reason. A stray quotation mark makes it unreadable, and so do more columns than Excel has.
- Other columns, blank rows and spaces around cells are ignored, so a row with nothing in the six columns is blank. Rows are numbered from the header, which is 1, and blank ones keep their numbers.
- A construction is as the screens name it, in any letter case. A start is the first day of the latest year of cover, as 2026-03-16 or 3/16/2026. A premium is from $1 to $1,000,000, with at most two decimals, and may have a dollar sign and thousands commas. A name and an address have a quote's limits.
- A premium that a comma may have split, by the rule in README.md, is the row's reason for being invalid. Any other row with something beyond the header's last column is invalid too, since a comma has probably split a cell.
- A preview gives each row the first verdict that fits.
  1. *Already imported,* with a link, if an earlier import saved a row with a matching name and address, and the same home, start and premium. If an earlier release imported the row twice, the link is to the older policy.
  2. *Refused,* with the first of these reasons: a cell is invalid, the cover starts over 60 days ahead or has lapsed, the current book has no price for the home in the year that it starts, or its name and address match an active policy, or any other row, whatever that one's verdict, even if it's already imported.
  3. *Ready.* It has a warning if only its address matches an active policy, which names the newest there, and one if it pays under half or over double that year's full price.
- The preview counts each verdict, totals the ready premiums, and puts refusals and then warnings first.
- A sheet that hasn't been confirmed stays on the screen until the page is reloaded, and is previewed afresh each time that the actuary comes back to it.
- An imported policy's first year shows the home, the premium, and who imported it and when. It has no pricing steps, and nothing is held back by a cap.
