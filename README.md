# Rate Book

A web app for a small home insurer. Agents price homes step by step, save them as policies and renew them. The actuary imports existing policies, drafts new rates, sees who would pay more as they type, and publishes. NOTES.md has the rules, and the questions that are open.

    stet build
    ADMIN_EMAIL=you@example.com ADMIN_PASSWORD=… SMTP=log tmp/main

Open http://127.0.0.1:8080 and sign in with those, as the actuary. Publish a first book under Drafts, and invite agents under People. With `SMTP=log`, their links are printed and not mailed. Any actuary can demote or disable another.

A customer can't be given a second active policy at one address, so quoting again doesn't escape the cap. That has two limits. Another spelling isn't caught, such as "Street" for "St", and canceling and then quoting again charges the full price.

A book can have a minimum premium, which is then the least that a full price can be. No quote goes under it, but the cap can still hold a renewal there for some years, and an imported year keeps what it really pays.

Back up before upgrading, since an earlier release refuses data that uses a newer field. After upgrading from the first release, check People. Upgrading withdraws no invitation, so one from an actuary who had already been disabled or demoted works for the rest of its week.

## Importing existing policies
Once a book is published, an actuary presses Import under Policies, and chooses a CSV. That screen has a template, and says what each column takes. The preview saves nothing. Confirming puts the ready rows on file at what they really pay, and their first renewal is capped from that.

**To mend a wrong premium,** have an agent cancel the policy, and then import the corrected row. The rest of the sheet can stay as it was, since no row is imported twice. Replace the wrong row, as two rows for one customer are refused. An unchanged row can't be imported again, even once its policy is canceled.

## What's proved
`stet prove` shows these for every input.

**Prices**
- A home gets a price exactly when both tables have it, and only one row of each can fit it. Its full price is the base price times its age's multiplier, and then times its construction's, each to the nearest cent, or the book's minimum premium if that's more. The worksheet's line for the minimum, and the tables of prices, are only tested.
- Compared with the same book without it, a minimum never lowers an unchanged home's renewal, and never raises it to more than that minimum.
- If neither last year's book nor this year's has a minimum, both full prices come from the multipliers alone, and no step names a minimum. That such a home's file reads as it did in earlier releases is only tested.
- When a policy is renewed, an unchanged home's premium never rises beyond the cap on what it paid, even if that was imported. A changed home's goes beyond it only by what the change adds to the full price, which is the amount of that change's step, even if the home as it was has left the tables.
- A renewal never costs more than the full price, and costs less only if one more cent would break those limits.
- The steps that explain a change add up to it, to the cent, and each cause gets just its own share, measured with last year's minimum until the step for a new one, and with this year's after. No step blames something that didn't happen, or a figure that moved the other way. A policy's file explains each year from the one before, by the book that priced it. A step's wording is only tested.

**Saved data,** for every mutation, including any that's added later
- Cover is only saved for a home that the current book prices, with that book's figures. A quoted policy pays the full price, and a renewal the one premium that the limits above leave. Only a first year can be imported, and only such a year can cost anything else.
- No quote is saved for less than its book's minimum premium.
- A published book and a saved year of cover never change, and canceling is final.
- A new policy starts at most 60 days ahead, and its year isn't over, or if it's imported, hasn't lapsed. Each later year starts a year after the last, and is added only from 60 days before that until 30 days after. So a policy's renewals are at least 275 days apart.
- No policy is saved or corrected so that it newly matches another's name and address, if both are active. Which spellings match is only tested, and so is the quote screen's warning.
- Each change of a policy's name or address adds one record, with the old and new text, the agent and the time. Nothing else adds one, and none is altered or removed. A policy's file gets them all, newest first. That the page shows them is only tested.
- No row is imported twice, even if its policy has since been renewed, corrected or ended.
- Only an agent can save a quote or change a policy, and only an actuary can import one, change a draft or publish.

**Quotes and renewals**
- One is saved only if it names the current book. What's saved is the home and the start date that the agent sent, at the price from the function that their screen calls. That the screen shows that price, and sends what was typed, is only tested.
- An agent's quote or renewal is never refused if it's from the current book, is in time and has a price, unless the quote matches an active policy's name and address, or the policy to renew is canceled.
- An agent's correction is refused only if someone else's came first, or if it would newly match two active policies.
- Saving, renewing, correcting or canceling a policy touches no other.

**Imports**
- A row is ready exactly when it's valid, hasn't been imported, starts at most 60 days ahead, hasn't lapsed, has a price, and matches neither an active policy nor another row. It's called already imported exactly when it was. Reading the sheet into rows, the reason for a refusal, the policy that a row links to and the warnings are only tested.
- An actuary can confirm exactly when the current book and every verdict and warning are the ones that they sent as seen, and some row is ready. Each ready row then becomes a policy, in order under the next numbers, with its own name, address, home, start and premium, and who imported it and when. No other policy is added or changed, and a refusal saves none. That the page shows what it sends, and its counts and total, are only tested.

**Drafts**
- A draft is tried once on each saved policy that hasn't ended, and its counts and totals are those of these policies. Comparing its total with the current book's, on its screen and its card, is only tested.
- If the draft is then published, and a policy is renewed unchanged while it's due, it pays just what the draft gave it. If that was no price, it's refused. The proof has no other change in between, and stops at the page's table, chart and spreadsheet.
- An actuary can publish exactly when the draft, the current book, the totals and each policy's change are the ones that they sent as reviewed, and that draft becomes the current book. That the page shows what it sends is only tested.
- Only an actuary can read what's in a saved draft. Anyone else gets the same replies and refusals, and saves the same rows, whatever drafts there are. That covers the calls listed in src/privacy_proof.stet, and a script checks that those are all that an agent can make, apart from those for signing in and out and for passwords. Those are only tested, and nothing checks how long a reply takes.

The proofs take Stet's store, calendar and sign-in on trust, and say nothing of a call that panics. The rules for saved data are about changes, so they don't vouch for rows that another release saved.

## What's only tested
Everything else is, including accounts and all that the page shows. Two rules are checked at run time, on every change: only an actuary can set someone else's name, and an open invitation's sender, if that's known, is an actuary who isn't disabled.

`stet test` plays several people against the real page and server, with stale screens, races, lost replies and crashes. It also draws books, homes and small offices, and compares their renewals, steps and previews with the plain model in share/drawn.tests. Invitations, matching policies and imports have models of their own. It needs Node 22.15 or later, and Chromium. `stet test --scripts` also runs 5,000 quotes and sheets of 10,000 policies through the built server, and kills it during an import. That needs Python 3.

The page loads every policy, so that a draft's preview needn't wait for the server. With 5,000, a screen opened in about a third of a second and a keystroke took under 80 ms. A much larger insurer would need paging on the server. Publishing sends a line for each active policy, so beyond about 50,000 it needs a larger `max_body` in src/routes.stet. A policy's corrections are saved with it, so each change writes them all again. After 2,000 of the longest, one more took 19 ms.

In Chromium, a sheet of 10,000 policies and nearly 5 MB took half a second to preview, and about as long to confirm. Other changes wait while one is saved, which took 3 seconds when every name and address was long and all accents.

## Where things are
- share/ has the arithmetic, which the page and the server both use. Read rates, pricing, renewal, explanation and impact, in that order.
- src/ is the server. state.stet and policy_rules.stet have the rules for saved data, and access.stet says who may do what. preview_proof.stet and privacy_proof.stet are proofs about several calls, and never run.
- An import goes through src/sheet.stet, verdicts.stet and imports.stet, in that order.
- site/ is the page, which starts in site/src/app.stet.
- src/old_office.tests starts a scene on data that the first release saved, or the last one before minimums.
- Before adding a figure to `Rates`, read the comment on `Book` in src/books.stet.
- After changing a saved type, run `stet accept` and commit saved/. Commit proofs/ too, when `stet prove` changes it.

The page uses Stet's look, data tables, dialogs, menus, tabs, toasts, tooltips, icons, and the file button and drop zone from uploads. It leaves out these parts:
- data_table's `grid`, for a draft's tables. It checks each row as it's edited, but bands have to be checked against each other and saved together, which a form does.
- data_table, for a premium's steps, a policy's corrections and the guide to a sheet's columns. Each has a fixed order, so they're lists.
- uploads' queue, for a sheet. That sends files to be kept, but a sheet is only read, one at a time.
- diff_view, which compares text. Two books are compared by each age's and construction's multiplier, however their bands are cut. A correction's old and new text are a line each, so they're shown whole.
- sortable, combobox and panes. Bands have an order already, there are only seven construction types, and the editor needs just one width.

## Putting it online
Stet's pages are experimental.

For a hosting service, run `stet release --verify --target x86_64-linux-gnu` and then `stet deploy docker`, which adds a Dockerfile and out/backup. Ship everything in out/, and give it these settings. `stet doc DEPLOY BACKUPS` has the rest.
- HOST=0.0.0.0 serves other machines, and PORT is 8080 by default. HOSTS lists the names that people call it by, separated by commas, such as notes.example.com or a router's nas.lan or nas.fritz.box. The server refuses any other, apart from an address or a local name such as localhost.
- STET_BEHIND_PROXY=https says that a proxy in front of it handles TLS. With no proxy, as on a local network, set it to `none`. Passwords and cookies then travel unencrypted.
- DATA is the folder that it saves in, which has to be on a disk that lasts. After the first start, set DATA_THERE=1, so that it won't start empty if that disk is missing. Back it up with `out/backup --from FOLDER --to NEW_FOLDER`, and never with cp.
- ADMIN_EMAIL and ADMIN_PASSWORD add the first actuary. Use an address that's yours, since its mail can reset the password. If no actuary can sign in, a new address adds another.
- SMTP is the mail relay's HOST:PORT, and SMTP_LOGIN is user:password@HOST if it needs a login. MAIL_FROM is the sender's address, and SITE_URL is where a mail's links lead.
