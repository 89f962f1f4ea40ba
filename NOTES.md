# Notes

## Open questions for the owner

There are none.

## Rules that must always hold

| | Visitor | Agent | Actuary |
|-|-|-|-|
| See published rate books and policies, and price a home | no | yes | yes |
| Save a quote, or renew, correct or cancel a policy | no | yes | no |
| Preview or confirm an import | no | no | yes |
| See, edit, delete or publish a draft | no | no | yes |
| Invite people, give roles and disable accounts | no | no | yes |

1. Only the actuary sees drafts. Nobody else can even tell that there is one.
2. A home outside the tables gets no price, and so no policy and no renewal.
3. Nobody can save a quote or a renewal from a rate book that has since been replaced. What's saved is the home that the agent sent, at the price that they were shown.
4. An unchanged home's renewal never rises beyond the cap, not even by a fraction of a cent. A changed home's goes beyond it only by what the change adds. For an imported home, the cap is on what it really paid.
5. The steps that explain a premium's change add up to it, to the cent, and none blames something that didn't happen.
6. Nobody pays more than the rate book's full price, and only the cap takes anything off it, except in an imported policy's first year. Nobody is insured for nothing.
7. A published rate book never changes, and nor does a year of cover once it's saved.
8. A policy is renewed once for each year, and only when it's due, so rises can't be stacked.
9. The actuary publishes just what they saw. If the draft, the current book or what it would do to any policy has changed meanwhile, they're asked to look again.
10. What a draft shows for a policy is what it pays, if it's renewed unchanged from that book.
11. Nobody joins on an invitation whose sender has since been disabled or demoted.
12. No quote, import or correction gives a customer a second active policy at one address.
13. A policy's file accounts for every name and address that it has had since corrections were first recorded. No entry is ever altered or removed.
14. An import saves exactly the ready rows that the actuary saw, each at its own premium, or nothing. If the current book or any verdict or warning has changed meanwhile, they're asked to look again.
15. No row is ever imported twice, even if its policy has since been renewed, corrected or ended.
16. No quote is saved for less than its book's minimum premium.
17. A home that has only ever been priced from books with no minimum pays just what it did before there were minimums, for the same reasons.
18. The page renews a changed home only after the agent has confirmed that very home and premium.
19. Retyping in other capitals, commas or periods never gets a customer a second active policy at one address, or a row imported twice.
20. A correction changes only what the agent changed, apart from line breaks that become spaces.

## Other rules that a user would notice

- The actuary is in charge, and invites everyone else. There can be more than one. Any agent looks after any policy.
- When an actuary is disabled or made an agent, each unaccepted invitation that they were the last to send is withdrawn, and so is each whose sender isn't known. Its link stops working, a password reset doesn't replace it, and it leaves People. Restoring the sender doesn't restore it, but any actuary can invite the address again.
- A page that was opened before the upgrade to minimums can't read a rate book, and asks to be reloaded.
- Upgrading withdraws no invitation. One that the first release sent has no known sender.
- Someone who has only been invited isn't an actuary yet, so disabling them or making them an agent withdraws nothing.
- A premium is the base price, times the age band's multiplier, times the construction's. Each step is rounded to the nearest cent, and half a cent goes up. Amounts are in US dollars.
- If that comes to less than the book's minimum premium, the minimum is the full price. That goes for quotes, renewals, drafts, the tables of prices, an import's warnings and "Moving onto the rate book". The worksheet then has a line after the construction's, "Raised to the minimum premium", with what that adds.
- At renewal, the cap wins over the minimum, so a renewal can cost less than the minimum until it catches up. A home that paid $480, under a new minimum of $600 and an 8% cap, renews at $518.40.
- A minimum premium is from $1 to $100,000, in whole cents, or blank for none. A draft copies that of the book that it begins from. Flat rates have none, and nor does a book or a draft from before there were minimums. Rates shows a book's minimum if it has one, and the lists of changes show a change to it.
- A home's age is the year in which its cover starts, less the year that it was built.
- A base price is from $1 to $100,000, a multiplier from 10% to 1,000%, and a cap from 0% to 100%.
- A book has 1 to 20 age bands. A band includes both of its ends, and may have no upper end. Bands can't overlap, but may leave gaps.
- There are seven construction types. A book prices at least one, and leaves the rest blank.
- A draft's unsaved edits stay on the actuary's device, and come back when they reopen it. Signing out erases them.
- The dialog for publishing, and the one that explains a policy's renewal under a draft, open at their top with the focus on the heading. Tab goes on to their buttons.
- Publishing takes effect at once. It changes nobody's premium until they renew.
- The cap that counts is the current book's. It's measured from what the customer paid for the year that's ending, however many books were published meanwhile. Falls aren't limited.
- Aging is no change to a home, so moving into a dearer age band is capped like any other rise. A home has changed only if its year built or its construction has.
- A changed home keeps the cap, apart from what the change adds, which is charged in full. If the home as it was has left the tables, the change is measured from the multiplier that it last had. Both full prices include this year's minimum, so a change that leaves a home under it adds nothing.
- Enter in a renewal's field saves nothing. "Renew for a year" renews an unchanged home at once. For a changed one it first asks, giving both homes and the new premium, with the focus on declining, which keeps what was typed. If the book is replaced meanwhile, accepting is refused, and the next press asks with the new premium.
- There's no renewal outside the tables. Such a policy runs to the end of its year, and the actuary sees it before publishing.
- A change is explained in this order: last year's cap, the base price, the age's multiplier, the construction's, the minimum premium, aging, a change to the home, and the cap. The steps before the minimum are measured with last year's minimum, and those after it with this year's. If the new book has no row for last year's age or construction, that difference is put down to aging or to the change to the home.
- An imported policy's first renewal begins with "Moving onto the rate book", in place of last year's cap. That goes, up or down, from the imported premium to that year's full price under the book that was current at the import.
- Cover lasts a year, and if it starts on February 29, it renews on February 28. A new policy starts at most 60 days ahead. A quoted one's first year can't be over already, and an imported one can't have lapsed.
- Backdating needs no approval. An agent enters a policy with the day that its current year began, and it's priced from the current book, at the home's age then.
- An agent can renew a policy from 60 days before its renewal date until 30 days after. Then it has lapsed. The new year always starts on the renewal date.
- The current book prices an overdue renewal, with its cap, even if it was published after the new year began.
- A home's year built and construction can only be changed at renewal, so a policy that was saved with a wrong one has to be canceled and entered again. The policyholder's name and the address can be corrected at any time.
- Two names, or two addresses, match if they're equal once letter case, white space, commas and periods are ignored, in any alphabet. README.md lists those marks. The letters i, I, İ and ı are one, so a dot on an i never counts. Other accents do, however they were typed. Only active policies count, which are those that are neither canceled nor lapsed.
- A quote that matches a policy's name and address is refused. One that matches just its address can be saved. Either way, the screen first names that policy and links to it, and keeps what was typed. If the policy wasn't on the screen yet, a press of Save only shows it.
- A correction is refused if it would make two active policies match on both that didn't before. Any that already match can still be renewed, corrected and canceled.
- An imported name or address keeps its line breaks. Correct details shows one space for each, and CR LF is one break. A field that's left alone, or put back as it opened, stays exactly as it was saved. One that's changed is saved with the spaces.
- A policy's file lists each correction, newest first, with the agent, the time, and the old and new text of whatever changed. A save that changes nothing adds no entry, but a change of case or spacing does. As elsewhere in the file, an agent is shown by the name that their account has now.
- Canceling is final, and refunds are handled elsewhere. Canceled and lapsed policies stay on file, but are left out of totals and of a draft's effect.
- A draft is tried on each policy's next renewal, with the home unchanged and at the age that it will be then.
- A draft's comparison says what renewals would bring in under the current book and from how many policies, and then how much more or less the draft would, or that it's the same. A policy with no price under a book brings in nothing under it, and isn't counted. The dialog for publishing says the same, and so does the draft's card under Drafts.
- Deadlines go by the date in UTC.

### Importing

- A sheet is a UTF-8 CSV of at most 10,000 policies and 5 MB, which is 5,000,000 bytes. Its header names policyholder, address, construction, year_built, starts and premium, in any order and letter case. If it's unreadable or too large, or lacks or repeats one of those, it's refused whole, with the reason. A stray quotation mark makes it unreadable, and so do more columns than Excel has.
- Other columns, blank rows and spaces around cells are ignored, so a row with nothing in the six columns is blank. Rows are numbered from the header, which is 1, and blank ones keep their numbers.
- A construction is as the screens name it, in any letter case. A start is the first day of the latest year of cover, as 2026-03-16 or 3/16/2026. A premium is from $1 to $1,000,000, with at most two decimals, and may have a dollar sign and thousands commas. A name and an address have a quote's limits.
- A premium is an invalid cell if a comma may have split it, by the rule in README.md, and that's then the row's reason. Any other row with something beyond the header's last column is refused too, since a comma has probably split a cell.
- A preview saves nothing, and gives each row the first verdict that fits.
  1. *Already imported,* with a link, if an earlier import saved a row with a matching name and address, and the same home, start and premium. Canceling that policy doesn't change this. If an earlier release imported the row twice, the link is to the older policy.
  2. *Refused,* with the first of these reasons: a cell is invalid, the cover starts over 60 days ahead or has lapsed, the current book has no price for the home in the year that it starts, or its name and address match an active policy, or any other row, whatever that one's verdict, even if it's already imported.
  3. *Ready.* It has a warning if only its address matches an active policy, which names the newest there, and one if it pays under half or over double that year's full price.
- The preview counts each verdict, totals the ready premiums, and puts refusals and then warnings first. Confirming saves all the ready rows, if there are any, under the next policy numbers in row order.
- A sheet that hasn't been confirmed stays on the screen until the page is reloaded, and is previewed afresh each time that the actuary comes back to it.
- An imported policy's first year shows the home, the premium, and who imported it and when. It has no pricing steps, nothing is held back by a cap, and it isn't raised to the minimum premium. Otherwise it's a policy like any other.
