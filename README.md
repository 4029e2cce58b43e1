# Orchard Market Clearances

A kiwifruit exporter's board. The compliance officer enters each market's waits, growers log their sprays, and packers record what's in each pallet. The board shows when each block can next be picked for each market and which markets are open to each pallet. It holds the pallets that aren't cleared, and names the spray responsible. A spray that's reported late counts at once, even against a pallet that has shipped.

[NOTES.md](NOTES.md) has the rules, and the questions that the brief left open.

## Starting it

    ADMIN_EMAIL=you@example.com ADMIN_PASSWORD=choose-a-password stet run

Open http://127.0.0.1:8080 and sign in with those, as the first compliance officer. The first screen offers a sample harvest, whose waits are invented. Invite growers and packers under People. `stet run` prints each invitation's link in place of mailing it.

`stet prove` checks the proofs, and `stet test` runs the tests, which need Node 22.15 or later and Chromium.

## What's proved

Of every change that the server can make, including any that's added later:
- A pallet is shipped or redirected only if, at that moment, all its fruit was picked after that market's wait for every spray that counts.
- Only a block's grower or an officer can log a spray on it. A spray's block, product and date never change, it's never removed, and only an officer can strike it out.
- A packer can't change a recorded pallet's label or fruit, cancel it, or touch it once it has shipped. A grower can't change a pallet at all.
- Only an officer changes markets, products, waits and blocks. No market, product, block or pallet is removed.
- Each change to a pallet or a wait adds to the history, whose entries are never altered. What an entry says is only tested.

Of the sums, given a block's diary:
- A spray closes a market from the day it's applied until its wait is over, or for good if no wait is set, unless it's struck out. When it was reported makes no difference.
- A pallet that isn't cancelled gets the status Cleared or Shipped just when all its fruit has waited, and no spray is blamed wrongly.
- If no spray is dated in the future, the next picking day that's given is safe, and is the earliest safe day from today on.

A grower can open only their own blocks' diaries. The compiler checks that the only other code to read one is the rules above, which just say yes or no. The proofs take Stet's store and sign-in on trust.

## What's only tested

- Loading the diaries for the screens, and all that the screens, the spreadsheet and the emails say. Random seasons compare the hold list, the open markets and the picking days with a plain model.
- That a cleared pallet can be shipped, that a label is used once, and that impossible dates are refused.
- Which shipped pallets a follow-up takes off the hold list.
- That a grower learns nothing else about a neighbor's blocks or sprays.
- Stale screens, people acting at once, lost replies, crashes and restarts.

The app only knows what it's told. It can't catch a spray that's never logged, or a pallet that's recorded with a false date or under a second label.

## Finding your way

Start with src/clearance.stet, which is the rule. src/records.stet has the saved rows, src/state.stet what every change must follow, and src/access.stet who may do what. The screens are in site/src/.

Clearances are worked out afresh for each request. With 20,000 pallets, 300 blocks and 6,000 sprays, the slowest query that we timed took about 30 ms. Every open page repeats its queries after each save, and old seasons aren't archived.

The page uses Stet's data tables, dialogs, menus, comboboxes, toasts and tooltips. It leaves out:
- The data table's editable grid, for the waits. That edits a row type's fields, and here each market is a column that's added as the app runs.
- Tabs, so that a hold's reasons and history are on the screen together.
- Shortcuts, since there are only five sections to move between.

## Putting it online
Stet's pages are experimental.

For a hosting service, run `stet release --verify --target x86_64-linux-gnu` and then `stet deploy docker`, which adds a Dockerfile and out/backup. Ship everything in out/, and give it these settings. `stet doc DEPLOY BACKUPS` has the rest.
- HOST=0.0.0.0 serves other machines, and PORT is 8080 by default. HOSTS lists the names that people call it by, separated by commas, such as notes.example.com or a router's nas.lan or nas.fritz.box. The server refuses any other, apart from an address or a local name such as localhost.
- STET_BEHIND_PROXY=https says that a proxy in front of it handles TLS. With no proxy, as on a local network, set it to `none`. Passwords and cookies then travel unencrypted.
- DATA is the folder that it saves in, which has to be on a disk that lasts. After the first start, set DATA_THERE=1, so that it won't start empty if that disk is missing. Back it up with `out/backup --from FOLDER --to NEW_FOLDER`, and never with cp.
- ADMIN_EMAIL and ADMIN_PASSWORD add a compliance officer. Use an address that's yours, since its mail can reset the password. If no officer can sign in, a new address adds another. Any officer can demote or disable the others.
- SMTP is the mail relay's HOST:PORT, and SMTP_LOGIN is user:password@HOST if it needs a login. MAIL_FROM is the sender's address, and SITE_URL is where a mail's links lead.
