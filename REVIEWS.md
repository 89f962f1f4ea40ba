# Reviews

The two bugs below have since been mended, and so have the unquoted $1,500, Enter in a renewal and the dialog for publishing. The owner has decided that the rest stands.

## 2027-01-08, after minimum premiums (18c81ba)

Two bugs, both in names and addresses. I found none in the prices, the cap, the steps or the privacy of drafts.

### Bugs, worst first

**1. One customer gets two active policies at one address, if it's retyped in Turkish capitals or with another alphabet's comma.** Publish flat rates with a base price of $600 and a 10% cap, and import this row:

    İpek Yılmaz,Işık Sokak 4,Masonry,2010,2026-01-20,400

Then quote that home for "İPEK YILMAZ" at "IŞIK SOKAK 4", which is the same text in capitals.
- *Right:* the quote is refused, with a link to her policy, which renews at $440. NOTES.md says that letter case, commas and periods are ignored "in any alphabet", and rule 12 forbids a second policy.
- *Seen, in Chromium:* there was no warning, and it was saved at $600. Both policies are active.
- Importing the row again in those capitals should say "Already imported" (rule 15). It was ready, with no warning, and was saved a second time. So was a row at "12 Elm St, Dover" after one at "12 Elm St，Dover" (U+FF0C), and an Arabic address without its comma (U+060C) after one with it. Quotes for "王。明" and "王明" at one address were both saved too.

**2. Correcting an imported address runs its lines together.** Import a row whose address cell has two lines, "Apt 4" and "12 Oak St", as Excel saves after Alt+Enter. The policy's file shows "Apt 4 12 Oak St". As an agent, press Correct details, add ", Dover" at the end, and save.
- *Right:* "Apt 4 12 Oak St, Dover", or the same on two lines, since the agent only added the town.
- *Seen, in Chromium:* the field opened as "Apt 412 Oak St", and "Apt 412 Oak St, Dover" was saved. The old text is still under Corrections, and correcting only the name leaves the address alone.

### For the owner to decide
README.md or NOTES.md allows each of these, but each could hurt someone. I saw them all.
- **A renewal can stay under the minimum,** and with a cap of 0% it never catches up. A home that paid $500 renewed at $500 under a $600 minimum. This is the open question in NOTES.md.
- **An unquoted $1,500 can be imported as $1.** It's refused only if it spills past the header. With a blank notes column after the premium, or a header that ends in commas, the row was ready at $1.00, with just the "under half" warning. The cap would then keep it near that.
- **A new rate can be blamed on aging.** A home turned 10 as a new book raised that band from 85% to 150%, and dropped the band before. All of its +$400 was "The home is a year older", though under the old book aging added $10.
- **Canceling by mistake loses the cap for good.** A home that paid $500, under an 8% cap, was quoted again at $800. An imported one's row can't be imported again either.
- **Spellings that look the same don't match.** "Pat O’Neil" at "3 St John’s Rd" was imported a second time with straight apostrophes, with no warning. A zero-width space in a name also defeats a match.
- **Two rows of one sheet at one address, under different names, get no warning.** The second would get one if it came in a later sheet.
- **An invitation from the first release outlives its sender.** One from an actuary who was disabled before the upgrade still worked after it, and its guest read a draft.
- **Nothing can be published over 60,000 active policies.** The dialog says "the request is too large". It worked over 50,000, and importing gives no warning on the way.

### What I tried
- **Prices:** 100 random renewals in Chromium against a model of my own, with minimums, imports, changed homes and gaps in the tables. Also 10,000 premiums near $1,000,000, odd text in a draft's figures, and the edges of a quote's dates.
- **The page:** two actuaries in one draft, two agents on one policy, reloads, Back, slow and lost replies, typing during a save, sorting, the download, and tabs and unsaved edits from the last release across an upgrade.
- **Sheets:** blank and multi-line rows, a repeated header, old Mac line ends, odd dates and amounts, formulas and markup in names, and the same row twice.
- **The server:** visitors, agents and demoted or disabled actuaries, a repeat after a demotion, expired invitations, 16 callers at once, and what an agent's tab hears while a draft is saved. Also restarts, a second server on the same data, data behind a link, and a journal cut short, which starts with what's left and says so in the log.

## 2027-01-08, a second look at the same code (2aa88db)

I looked where the review above didn't, and found no new bug. The code hasn't changed, so its two bugs are still open.

### For the owner to decide
An owner could fairly have wanted each of these, but each could hurt someone. I saw them all, and the worst come first.
- **Putting right a slip in a home takes its customer beyond the cap.** A log home paid $1,400, and the base price then doubled, under a 10% cap. An agent renewed it as masonry by mistake, which saved the customer nothing: they paid $1,540 either way. Renewed as a log home the next year, it cost $2,594. Without the slip it cost $1,694. The home never changed, but undoing the slip is charged in full as a change.
- **Enter in a renewal's Year built saves that year for good.** Typing 1950 over 2010 and pressing Enter renewed a $1,000 policy at $1,500, with no question. The same screen is where an agent tries out a change. The only way back is to cancel, which loses the cap.
- **Two different addresses can match, so a customer's second home can't be insured.** With Kay insured at "1 23rd St", her quote for "12 3rd St" was refused, since spaces are ignored. One landlord's rows for "Apt 1, 11 Main St" and "Apt 11, 1 Main St" were both refused, as having "the same name and address".
- **Two ditto marks in an ignored column drop a row from an import, with no word.** The sheet below previewed as 3 ready and 0 refused, with D as row 4. A, B and D were saved, and C was never mentioned. NOTES.md says that a stray quotation mark makes a sheet unreadable, but two make a valid cell of two lines. Excel would escape them, so this takes a sheet that was written some other way.

      policyholder,address,construction,year_built,starts,premium,notes
      A,1 Elm,Masonry,2010,2026-04-03,900,mortgage
      B,2 Elm,Masonry,2010,2026-04-03,900,"
      C,3 Elm,Masonry,2010,2026-04-03,900,"
      D,4 Elm,Masonry,2010,2026-04-03,900,

- **An agent can give one customer's price to another, and sign it with a colleague's name.** Ann corrected an imported $400 policy to another name at another address, where a quote costs $1,000 and the minimum is $500. She then changed her own name to Bo's, and the file said that Bo had corrected it.
- **In the US, a policy lapses during its last day of grace.** One that renewed on March 2 could be renewed at 23:50 UTC on April 1, and had lapsed 20 minutes later. That's 5:10 pm on April 1 in California, and a new quote has no cap.
- **The dialog for publishing can open with its first changes out of sight.** In a window of 1366 by 650, with 12 changes, it opened at its end. The new base price, a cap raised from 10% to 80%, and the warning that a book can never be edited were all above the top.
- **A cap typed as 0.08, meaning 8%, is saved as 0.08%** with no warning, though a multiplier typed as 1.15 is caught.

### What I tried
All of this was on the built server, with Chromium for the page, except that scenes moved the clock.
- **A draft's form:** German and Arabic browsers, decimal commas, junk in a blank field, cleared fields across a reload, no bands and 20, and the table of prices as constructions come and go. Also two actuaries who add, remove and recut the same bands.
- **Agents:** far time zones, a renewal or a cancellation that another agent overtakes, Back after a save, changing a quote while its address is looked up, and typing before the page's script has come. Also searching and sorting the policies, and odd addresses for screens.
- **A shared computer:** an agent who signs in after an actuary has signed out of two tabs, or over an ended session, and presses Back. No draft was left on the page, or in its local or session storage.
- **Accounts and mail:** inviting a member, a disabled guest or one address twice, and restarting with ADMIN_EMAIL as an agent, a guest or a disabled actuary. Also a relay that's down, hangs or refuses an address, with a kill while mail waits. A disabled actuary's waiting invitation wasn't sent.
- **Sheets:** UTF-16, Latin-1, byte-order marks, control characters, a file cut short, and one file edited and chosen again.
- **Size:** 40,000 policies with 12 drafts, and 3,000 policies at one address. No screen or save took over two seconds.
- **Not tried:** backing up and restoring, since `stet deploy docker` needs a tool that wasn't installed.
