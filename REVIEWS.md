# Reviews

## 2027-01-08, after minimum premiums (18c81ba)

Two bugs, both in names and addresses. I found none in the prices, the cap, the steps or the privacy of drafts.

### Bugs, worst first

**1. One customer gets two active policies at one address, if it's retyped in Turkish capitals or with another alphabet's comma.** Publish flat rates with a base price of $600 and a 10% cap, and import this row:

    İpek Yılmaz,Işık Sokak 4,Masonry,2010,2026-01-20,400

Then quote that home for "İPEK YILMAZ" at "IŞIK SOKAK 4", which is the same text in capitals.
- *Right:* the quote is refused, with a link to her policy, which renews at $440. NOTES.md says that letter case, commas and periods are ignored "in any alphabet", and rule 12 forbids a second policy.
- *Seen, in Chromium:* there was no warning, and it was saved at $600. Both policies are active.
- Importing the row again in those capitals should say "Already imported" (rule 15). It was ready, with no warning, and was saved a second time. So was a row at "12 Elm St, Dover" after one at "12 Elm St，Dover" (U+FF0C), and an Arabic address without its comma (U+060C) after one with it. Quotes for "王。明" and "王明" at one address were both saved too.

**2. Correcting an imported address runs its lines together.** Import a row whose address cell has two lines, "Apt 4" and "12 Oak St", as Excel saves after Alt+Enter. The policy's file shows "Apt 4 12 Oak St". As an agent, press Correct details, add ", Dover" at the end, and save.
- *Right:* "Apt 4 12 Oak St, Dover", or the same on two lines, since the agent only added the town.
- *Seen, in Chromium:* the field opened as "Apt 412 Oak St", and "Apt 412 Oak St, Dover" was saved. The old text is still under Corrections, and correcting only the name leaves the address alone.

### For the owner to decide
README.md or NOTES.md allows each of these, but each could hurt someone. I saw them all.
- **A renewal can stay under the minimum,** and with a cap of 0% it never catches up. A home that paid $500 renewed at $500 under a $600 minimum. This is the open question in NOTES.md.
- **An unquoted $1,500 can be imported as $1.** It's refused only if it spills past the header. With a blank notes column after the premium, or a header that ends in commas, the row was ready at $1.00, with just the "under half" warning. The cap would then keep it near that.
- **A new rate can be blamed on aging.** A home turned 10 as a new book raised that band from 85% to 150%, and dropped the band before. All of its +$400 was "The home is a year older", though under the old book aging added $10.
- **Canceling by mistake loses the cap for good.** A home that paid $500, under an 8% cap, was quoted again at $800. An imported one's row can't be imported again either.
- **Spellings that look the same don't match.** "Pat O’Neil" at "3 St John’s Rd" was imported a second time with straight apostrophes, with no warning. A zero-width space in a name also defeats a match.
- **Two rows of one sheet at one address, under different names, get no warning.** The second would get one if it came in a later sheet.
- **An invitation from the first release outlives its sender.** One from an actuary who was disabled before the upgrade still worked after it, and its guest read a draft.
- **Nothing can be published over 60,000 active policies.** The dialog says "the request is too large". It worked over 50,000, and importing gives no warning on the way.

### What I tried
- **Prices:** 100 random renewals in Chromium against a model of my own, with minimums, imports, changed homes and gaps in the tables. Also 10,000 premiums near $1,000,000, odd text in a draft's figures, and the edges of a quote's dates.
- **The page:** two actuaries in one draft, two agents on one policy, reloads, Back, slow and lost replies, typing during a save, sorting, the download, and tabs and unsaved edits from the last release across an upgrade.
- **Sheets:** blank and multi-line rows, a repeated header, old Mac line ends, odd dates and amounts, formulas and markup in names, and the same row twice.
- **The server:** visitors, agents and demoted or disabled actuaries, a repeat after a demotion, expired invitations, 16 callers at once, and what an agent's tab hears while a draft is saved. Also restarts, a second server on the same data, data behind a link, and a journal cut short, which starts with what's left and says so in the log.
