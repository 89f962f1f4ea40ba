# Rate Book

Rate Book is a web app for a small home insurer. It prices homes step by step, and shows who would pay more before any new rates take effect.

An actuary writes the *rate book*, which has a base price, multipliers for a home's age and construction, and a cap on how far a premium may rise at one renewal. Agents quote homes from that book, save them as policies, and renew them each year. To change the rates, the actuary starts a *draft*, which agents can't see, tries it on the policies that are on file, and publishes it. The actuary can also import existing policies from a spreadsheet.

## An example
Build the app and start its server:

    stet build
    ADMIN_EMAIL=you@example.com ADMIN_PASSWORD=a-long-password SMTP=log tmp/main

This makes you the first actuary, and saves everything in the folder data/. With `SMTP=log`, the server prints each mail in place of sending it.

1. **Publish a book.** Open http://127.0.0.1:8080, and sign in with that address and password. Under Drafts, type the name "Spring" and press Start. The draft begins with a base price of $1,000, a cap of 10% and every multiplier at 100%. Set Log to 140, and press "Save draft". Then press "Publish…", and "Publish".
2. **Invite an agent.** Under People, type "Ann" and ann@example.com, and press Invite. The server prints a link. Open it in a private window, so that you stay signed in as the actuary. Choose a password there, and sign in as Ann.
3. **Save a quote.** As Ann, go to Quote, type 2010 for the year built, and choose Log. The premium is $1,000.00 × 100% for the home's age × 140% for its construction, which is **$1,400.00**. Type the name "Iris" and the address "1 Elm St", and press "Save as a policy". It becomes policy 1001.
4. **Try a draft on it.** As the actuary, start another draft under Drafts, named "Summer". It begins from Spring. Type 1200 for the base price, and the preview shows at once that Iris would pay **$1,540.00** at renewal. Press her name to see why:

   | Step | Amount |
   |-|-|
   | The year before | $1,400.00 |
   | New base price | +$280.00 |
   | Held back by the cap | −$140.00 |
   | New premium | $1,540.00 |

If you save and publish Summer, that's what Iris pays when Ann renews her policy, unless her home has changed. NOTES.md has the rules that must always hold, and the details that this page leaves out.

## What's proved
The command `stet prove` shows that the rules below hold for every input, and not just for those that a test tries. The proofs share these limits:
- **The page is only tested.** It works out prices with the proved functions. But nothing proves that it shows their answers, that it sends what was typed and shown, or that it asks before renewing a changed home.
- **Which spellings match is only tested.** Every rule about a second policy, or a row that's imported twice, takes two names or addresses to be the same only if the app matches them. [Known limits](#known-limits) has some that it gets wrong.
- The proofs trust Stet's store, calendar and sign-in. They say nothing of a call that panics or is too large to send, or of data that another release saved.

**Prices**
- A home gets a price exactly when both tables have it, and only one row of each can fit it.
- Its full price is the base price times its age's multiplier, and then times its construction's, each to the nearest cent. If the book's minimum premium is more, that's the full price.
- An unchanged home's renewal never rises beyond the cap on what it paid, even if that was imported.
- A changed home's renewal goes beyond the cap only by what the change adds to the full price, which is that change's step in the explanation. This holds even if the home as it was has left the tables.
- A renewal costs the full price, or the most that those two rules allow if that's less. So it can cost less than the minimum.
- Adding a minimum to a book never lowers an unchanged home's renewal, and never raises it to more than that minimum.
- If neither last year's book nor this year's has a minimum, both full prices come from the multipliers alone, and no step names a minimum. That such a home's file reads as it did in earlier releases is only tested.

**Explanations**
- The steps that explain a change add up to it, to the cent. No step blames something that didn't happen, or a figure that moved the other way.
- Each step is what its cause adds after the steps before it, in the order that NOTES.md gives. So when a home ages into a band that the new book has also made dearer, that rise counts as aging.
- A policy's file explains each year from the one before, by the book that priced it. A step's wording is only tested.

**Saved data**
- The rules in this group hold after every change, including any kind that's added later.
- Cover is only saved for a home that the current book prices. A quote pays the full price, and a renewal pays what the rules above give. Only an imported year can cost anything else, and it's always a policy's first.
- No quote is saved for less than its book's minimum premium.
- A published book and a saved year of cover never change, and canceling is final.
- A new policy starts at most 60 days ahead. A quoted one's year isn't over, and an imported one hasn't lapsed.
- Each later year starts a year after the last, and is added only from 60 days before that until 30 days after. So a policy's renewals are at least 275 days apart.
- No quote, import or correction gives a customer a second active policy at one address.
- Each change of a policy's name or address adds one record, with the old and new text, the agent and the time. Nothing else adds one, and none is altered or removed. A policy's file has them all, newest first.
- No row is imported twice, even if its policy has since been renewed, corrected or ended.
- Only an agent can save a quote or change a policy. Only an actuary can import one, change a draft or publish.

**Quotes, renewals and corrections**
- A quote or a renewal is saved only if it's from the current book. It's saved with the home and the start date that the agent sent, at that book's price for them.
- An agent's quote or renewal is accepted if it's from the current book, is in time and has a price. The only exceptions are a quote for a customer who already has an active policy at that address, and the renewal of a canceled policy.
- An agent's correction is refused only if someone else's came first, or if it would give a customer a second active policy at one address.
- Saving, renewing, correcting or canceling a policy touches no other.

**Imports**
- Once a sheet has been read into rows, a row is ready exactly when it's valid, hasn't been imported, starts at most 60 days ahead, hasn't lapsed, has a price, and has a name and address that no active policy or other row has. It's called already imported exactly when it was.
- An actuary can confirm exactly when some row is ready, and the current book and every verdict and warning are still as they were previewed. A refusal saves nothing.
- Each ready row then becomes a policy, in order under the next numbers. It has the row's name, address, home, start and premium, and who imported it and when. No other policy is added or changed.
- Reading the sheet, the reason for a refusal, the policy that a row links to, the warnings and the preview's totals are only tested.

**Drafts**
- A draft is tried once on each policy that hasn't ended, and its counts and totals are those of these policies. Its comparison with the current book is only tested.
- If the draft is then published, a policy that's renewed unchanged while it's due pays just what the draft gave it, or is refused if it gave no price. This is proved only where nothing else is saved in between.
- An actuary can publish exactly when the draft, the current book, the totals and each policy's change are still as they were reviewed. That draft becomes the current book. Beyond about 50,000 active policies, the review is too large to send, so nothing can be published.
- Only an actuary can read a saved draft. Anyone else's calls get the same replies and save the same data, whatever drafts there are. That leaves out signing in and out, passwords, live updates and how long a reply takes. A script checks that src/privacy_proof.stet lists every other call that an agent can make.

## What's only tested
Everything else is only tested, including accounts and all that the page shows. Two rules are checked at run time, on every change: only an actuary can set someone else's name, and an open invitation's sender, if that's known, is an actuary who isn't disabled.

`stet test` plays several people against the real page and server, with stale screens, races, lost replies and crashes. It also draws books, homes and small offices, and compares their renewals, steps and previews with the plain model in share/drawn.tests. Invitations, matching policies and imports have models of their own, and so do a renewal's question and correcting text that has line breaks. Matching is tried on every letter that has a case, and the dialogs about a draft or a policy in four sizes of window. One scene plays the example above. The tests need Node 22.15 or later, and Chromium.

`stet test --scripts` also runs 5,000 quotes and sheets of 10,000 policies through the built server, kills it during an import, and tries each mark that Python names a comma, a full stop or a danda. That needs Python 3.

## Known limits
- **Matching gets some spellings wrong.** "Street" doesn't match "St", a curly apostrophe doesn't match a straight one, and a zero-width space defeats a match. Since spaces are ignored, "1 23rd St" matches "12 3rd St".
- **Undoing a slip is charged outside the cap.** If a log home is renewed as masonry by mistake, putting that right the next year counts as a change to the home.
- **Canceling loses the cap,** even if it was a mistake, since a new quote pays the full price.
- **A cap of 0% never lets an unchanged home reach a minimum** that it's under.
- **A correction can move a policy to another customer,** who then gets its price. An agent can also take a colleague's name, and the policy's file then shows that name.
- **Two bare ditto marks can hide a sheet's row.** A cell that's just `"` opens a quotation, and the next such cell closes it, so the second one's row, and any between them, are read as part of that one cell.
- **Two customers at one address get no warning if they're in the same sheet.**
- **A cap that's typed as 0.08 is 0.08%,** and not 8%.

## Reference

### People
Nobody can join without an invitation from an actuary. There can be several actuaries, and any of them can demote or disable another.

### Minimum premiums
A book can have a minimum premium, which is then the least that a full price can be. No quote goes under it, but the cap can still hold a renewal there for some years, and an imported year keeps what it really pays. A home that paid $480, under a new minimum of $600 and an 8% cap, renews at $518.40.

### Matching names and addresses
A customer can't be given a second active policy at one address, so quoting again doesn't escape the cap.

Names and addresses match whatever their letter case, white space, commas and periods. In any language, i, I, İ and ı are one letter, but other accents count, however they were typed, so ş isn't s. These marks are ignored, and no others, so a hyphen, an apostrophe or a semicolon counts:
- Every punctuation mark that Unicode names a comma or a full stop. Those include `,` and `.`, the Chinese and Japanese `，` `、` `。` `．` with their small, half-width and vertical forms, the Arabic `،` and `۔`, and the Armenian, Ethiopic and Mongolian ones.
- Every one that it names a danda, such as the Hindi `।` and `॥`, and the one dot leader, U+2024.
- The commas and periods of Tibetan (U+0F0D, 0F0E), Myanmar (104A, 104B), the Philippine scripts (1735, 1736), Khmer (17D4, 17D5), Tai Tham (1AA8 to 1AAB), Balinese (1B5E, 1B5F), Lepcha (1C3B, 1C3C), Ol Chiki (1C7E, 1C7F), Kayah Li (A92F), Javanese (A9C8, A9C9) and Meetei Mayek (AAF0, ABEB).

### Importing existing policies
Once a book is published, an actuary presses Import under Policies, and chooses a CSV. That screen has a template, and says what each column takes. The preview saves nothing. Confirming puts the ready rows on file at what they really pay, and their first renewal is capped from that.

**A comma can split a premium,** as an unquoted $1,500 becomes the cells $1 and 500. So a premium is refused if it's just one or two digits, with or without a dollar sign, and the very next cell is just three digits, with or without one or two decimals. That rule has limits:
- It refuses a real premium of 95 whose next cell is 204. Write 95.00.
- It misses a split premium from $100,000 to $999,999.99, so $150,000 is read as $150. It also misses any other comma, such as the decimal one in 95,50. Such a row is still refused if it spills past the header or makes another cell invalid. Otherwise it has at most the "under half" warning.
- It doesn't mend a policy that's already on file.

**To mend a wrong premium,** have an agent cancel the policy, and then import the corrected row. The rest of the sheet can stay as it was, since no row is imported twice. Replace the wrong row, as two rows for one customer are refused. An unchanged row can't be imported again, even once its policy is canceled.

### Size and speed
The page loads every policy, so that a draft's preview needn't wait for the server. With 5,000, a screen opened in about a third of a second and a keystroke took under 80 ms. A much larger insurer would need paging on the server. Publishing sends a line for each active policy, so beyond about 50,000 it needs a larger `max_body` in src/routes.stet. A policy's corrections are saved with it, so each change writes them all again. After 2,000 of the longest, one more took 19 ms.

In Chromium, a sheet of 10,000 policies and nearly 5 MB took half a second to preview, and about as long to confirm. Other changes wait while one is saved, which took 3 to 4 seconds when every name and address was long and all accents.

### Where things are
- share/ has the arithmetic, which the page and the server both use. Read rates, pricing, renewal, explanation and impact, in that order.
- src/ is the server. state.stet and policy_rules.stet have the rules for saved data, and access.stet says who may do what. preview_proof.stet and privacy_proof.stet are proofs about several calls, and never run.
- src/matching.stet says which names and addresses match.
- An import goes through src/sheet.stet, verdicts.stet and imports.stet, in that order.
- site/ is the page, which starts in site/src/app.stet. No screen imports another, so what they share has files of its own, such as form_parts, policy_parts and ledgers.
- src/office.tests has the helpers that most scenes use, and src/earlier_releases.tests starts a scene on data that an earlier release saved.
- Before adding a figure to `Rates`, read the comment on `ShownBook` in src/books.stet.
- After changing a saved type, run `stet accept` and commit saved/. Commit proofs/ too, when `stet prove` changes it.

The page uses Stet's look, data tables, dialogs, menus, tabs, toasts, tooltips, icons, and the file button and drop zone from uploads. It leaves out these parts:
- data_table's `grid`, for a draft's tables. It checks each row as it's edited, but bands have to be checked against each other and saved together, which a form does.
- data_table, for a premium's steps, a policy's corrections and the guide to a sheet's columns. Each has a fixed order, so they're lists.
- uploads' queue, for a sheet. That sends files to be kept, but a sheet is only read, one at a time.
- diff_view, which compares text. Two books are compared by each age's and construction's multiplier, however their bands are cut. A correction's old and new text are a line each, so they're shown whole.
- sortable, combobox and panes. Bands have an order already, there are only seven construction types, and the editor needs just one width.

## Upgrading
- Back up first, since an earlier release refuses data that uses a newer field.
- After upgrading from the first release, check People. Upgrading withdraws no invitation, so one from an actuary who had already been disabled or demoted works for the rest of its week.
- A book or a draft from before there were minimum premiums has none. A page that was opened before that upgrade can't read a rate book, and asks to be reloaded.

## Putting it online
Stet's pages are experimental.

For a hosting service, run `stet release --verify --target x86_64-linux-gnu` and then `stet deploy docker`, which adds a Dockerfile and out/backup. Ship everything in out/, and give it these settings. `stet doc DEPLOY BACKUPS` has the rest.
- HOST=0.0.0.0 serves other machines, and PORT is 8080 by default. HOSTS lists the names that people call it by, separated by commas, such as notes.example.com or a router's nas.lan or nas.fritz.box. The server refuses any other, apart from an address or a local name such as localhost.
- STET_BEHIND_PROXY=https says that a proxy in front of it handles TLS. With no proxy, as on a local network, set it to `none`. Passwords and cookies then travel unencrypted.
- DATA is the folder that it saves in, which has to be on a disk that lasts. After the first start, set DATA_THERE=1, so that it won't start empty if that disk is missing. Back it up with `out/backup --from FOLDER --to NEW_FOLDER`, and never with cp.
- ADMIN_EMAIL and ADMIN_PASSWORD add the first actuary. Use an address that's yours, since its mail can reset the password. If no actuary can sign in, a new address adds another.
- SMTP is the mail relay's HOST:PORT, and SMTP_LOGIN is user:password@HOST if it needs a login. MAIL_FROM is the sender's address, and SITE_URL is where a mail's links lead.
