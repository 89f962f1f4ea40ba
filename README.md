# Rate Book

A web app for a small home insurer. Agents price homes step by step, save them as policies and renew them. The actuary drafts new rates, sees who would pay more as they type, and publishes. NOTES.md has the rules, and the questions that are open.

    stet build
    ADMIN_EMAIL=you@example.com ADMIN_PASSWORD=… SMTP=log tmp/main

Open http://127.0.0.1:8080 and sign in with those, as the actuary. Publish a first book under Drafts, and invite agents under People. With `SMTP=log`, their links are printed and not mailed. Any actuary can demote or disable another.

## What's proved
`stet prove` shows these for every input, and those about saved data for every mutation. It takes Stet's store and sign-in on trust.

- A home gets a price exactly when both tables have it, and no cover is saved for one that they don't. Each multiplication is right to the nearest cent. That a price is made of the right two is only tested.
- A quote or a renewal is saved only if it names the current rate book, and its base price and multipliers are that book's.
- An unchanged home's premium never rises beyond the current book's cap. A renewal is priced below the full price only if one more cent would break the cap. How much a changed home may rise is only tested.
- The steps that explain a change add up to it, to the cent. Which cause gets which share is only tested.
- Only an actuary can read what's in a saved draft, change one or publish. That others can't even tell that a draft exists is only tested.
- Only an agent can save or change a policy.
- A published book and a saved year of cover never change, and canceling is final. A year is added only to a policy that's due. Working out when it's due is only tested.

## What's only tested
Everything else is, including all that the page shows, a draft's totals, and publishing only what was reviewed. `stet test` plays several people against the real page and server, with stale screens, races, lost replies and crashes. It needs Node 22.15 or later, and Chromium. `stet test --scripts` also runs 5,000 policies through the built server, which needs Python 3.

The page loads every policy, so that a draft's preview needn't wait for the server. With 5,000, a screen opened in about a third of a second and a keystroke took under 80 ms. A much larger insurer would need paging on the server.

## Where things are
- share/ has the arithmetic, which the page and the server both use. Read rates, pricing, renewal, explanation and impact, in that order.
- src/ is the server. state.stet and policy_rules.stet have the rules for saved data, and access.stet says who may do what.
- site/ is the page, which starts in site/src/app.stet.
- After changing a saved type, run `stet accept` and commit saved/.

The page uses Stet's look, data tables, dialogs, menus, tabs, toasts, tooltips and icons. It leaves out these parts:
- data_table's `grid`, for a draft's tables. It checks each row as it's edited, but bands have to be checked against each other and saved together, which a form does.
- data_table, for a premium's steps. They're a sum in a fixed order, so they're a list.
- diff_view, which compares text. Two books are compared by each age's and construction's multiplier, however their bands are cut.
- sortable, combobox and panes. Bands have an order already, there are only seven construction types, and the editor needs just one width.

## Putting it online
Stet's pages are experimental.

For a hosting service, run `stet release --verify --target x86_64-linux-gnu` and then `stet deploy docker`, which adds a Dockerfile and out/backup. Ship everything in out/, and give it these settings. `stet doc DEPLOY BACKUPS` has the rest.
- HOST=0.0.0.0 serves other machines, and PORT is 8080 by default. HOSTS lists the names that people call it by, separated by commas, such as notes.example.com or a router's nas.lan or nas.fritz.box. The server refuses any other, apart from an address or a local name such as localhost.
- STET_BEHIND_PROXY=https says that a proxy in front of it handles TLS. With no proxy, as on a local network, set it to `none`. Passwords and cookies then travel unencrypted.
- DATA is the folder that it saves in, which has to be on a disk that lasts. After the first start, set DATA_THERE=1, so that it won't start empty if that disk is missing. Back it up with `out/backup --from FOLDER --to NEW_FOLDER`, and never with cp.
- ADMIN_EMAIL and ADMIN_PASSWORD add the first actuary. Use an address that's yours, since its mail can reset the password. If no actuary can sign in, a new address adds another.
- SMTP is the mail relay's HOST:PORT, and SMTP_LOGIN is user:password@HOST if it needs a login. MAIL_FROM is the sender's address, and SITE_URL is where a mail's links lead.
