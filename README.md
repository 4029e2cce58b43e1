# Orchard Market Clearances

A kiwifruit exporter's board. The compliance officer enters each market's waits, growers log their sprays, and packers record what's in each pallet. The board shows when each block can next be picked for each market and which markets are open to each pallet. It holds the pallets that aren't cleared, and names the spray responsible. A spray that's reported late counts at once, even against a pallet that has shipped. The officers are mailed when that, or a changed wait, holds a pallet. A block's page lists the pallets that its fruit went into.

Pallets can leave together in a consignment, whose departure issues a clearance statement to print for the buyer. While it's at sea, an officer can follow up the whole load, or divert it to a market that's still open.

[NOTES.md](NOTES.md) has the rules in detail.

## Starting it

    ADMIN_EMAIL=you@example.com ADMIN_PASSWORD=choose-a-password stet run

Open http://127.0.0.1:8080 and sign in with those, as the first compliance officer. The first screen offers a sample harvest, whose waits are invented. It can only be loaded into an empty board, and can't be removed. Invite growers and packers under People. `stet run` prints each invitation's link in place of mailing it.

`stet prove` checks the proofs, and `stet test` runs the tests, which need Node 22.15 or later and Chromium. With `--scripts`, they need Python 3.9 or later too.

## What's proved

**The rule.** A spray closes a market from the day it's applied until its wait is over, or for good if no wait is set, unless it's struck out. When it was reported makes no difference. A pallet is cleared for a market if no saved spray closes it to any of its fruit.

**How far the proofs go.** They stop at the server's reply, so the screens, and what their forms send, are only tested. So is working out today's date in New Zealand. The proofs cover requests that don't panic, and take Stet's store and sign-in on trust. The ones about changes say nothing of rows that an earlier release saved.

**Of every change that the server can make,** including any that's added later:
- A pallet is shipped, loaded or redirected only if it's cleared for that market at that moment.
- Only a block's grower or an officer can log a spray on it, in their own name. A spray's block, product and date never change, and it's never removed.
- A spray can be reported as a mistake once. Only an officer lets it stand or strikes it out, and a strike-out is final. Each remark has its real author and time, and none is ever changed or removed. That the diary shows them all is only tested.
- A pallet is recorded in its recorder's name, with no follow-up. A packer can't change its label or fruit, cancel it, follow it up, or touch it once it's shipped or cancelled. A grower can't change a pallet at all.
- No spray or picking is dated later than the day that the spray or the pallet was recorded, and no picking is a year old on that day.
- Only an officer changes markets, products, waits, blocks and people's names. No market, product, block, pallet or consignment is removed, and a record names only those that exist.
- A pallet is in one consignment at most, and is headed for its market. It's in store until that departs, and shipped from then on.
- A consignment departs or is diverted only if it has pallets and all are cleared for that market, and none joins or leaves it in that change. It isn't diverted after its arrival date, though an officer can edit that date first.
- A grower can't change a consignment. Once it has departed, only an officer changes it or its pallets, or issues a statement. It stays departed and keeps its reference, nothing is loaded, and a pallet leaves it only for the store.
- A statement is never changed or removed, and each has its consignment's next number. Every change to a pallet's label or fruit is counted, which is how a statement tells that it has been corrected.
- Each change to a pallet, a consignment or a wait adds an entry to its history, and a change to a loaded pallet adds one to its consignment's too. An entry has its author's account and the time, and is never altered. What it says is only tested. The screens show that account's present name.

**Of what the server sends to the screens,** compared with the saved sprays. A grower's holds and statuses count only the sprays on their own blocks.
- The hold list has every pallet in store that isn't cleared. It has every shipped one that isn't, unless each spray against it was followed up at a wait at least as long as today's. It has no others.
- The count beside "Holds" is right, as are the totals of cleared and of shipped pallets. That the list has no pallet twice is only tested, and so are its totals of held and at-risk pallets.
- A hold is explained with every spray responsible and no other, each with its product, date, wait and picking day. So is each closed market on a pallet's page, and in the preview of a new pallet.
- A pallet has the right status on its page, on the hold list and in the list of pallets. Its open markets are exactly those that it's cleared for. Which rows are on a page of the list of pallets, or are found by searching it, is only tested.
- A block's list has every pallet with fruit from that block, once, and no other. Its count is right, and paging through it misses and repeats none. Only the block's grower, a packer or an officer gets it. That the latest comes first, and what a search finds, are only tested.
- Each row of that list has the pallet's label and market, and just the pickings from blocks that the reader may see. A packer or an officer gets the true status and the consignment, and a grower gets no consignment. Nobody is sent "Cleared" for a pallet that isn't, but a grower can be sent "Shipped" for one that a neighbor's spray puts at risk.
- A consignment's page has just its pallets, each with the right status, and its open markets are exactly those that all of them are cleared for. The list of consignments, with its counts, and the sprays that the page names are only tested.
- A statement is sent as it was saved. It's marked valid, there and on its consignment's page, exactly when it's the latest, has the consignment's present buyer and vessel, and each pallet on it is still in the consignment, uncorrected since, and cleared. The reason that's given otherwise is only tested.
- A pallet's page and the hold list give a packer or an officer the pallet's own consignment, vessel and arrival date. A grower's hold list gives none, and a grower is refused the list of consignments, their pages and their statements.
- No spray that's logged so far closes a market to fruit that's picked on a block's next picking day, or later. No earlier day from today on is open, unless the server's clock has gone back to before a spray.
- A neighbor's sprays make no difference to which pallets are on a grower's hold list, or to any status there or in their blocks' lists. A grower isn't sent a held pallet's open markets, and can open only their own blocks' diaries.

**Of what a request does.** Apart from shipping a pallet, these say what happens if a request is accepted. That it's accepted when it should be is only tested.
- A pallet that's in no consignment, and that its page shows as cleared, can be shipped from that page if nothing has changed since. One in a consignment can't be shipped or redirected by itself.
- Redirecting a pallet changes just its market. If it's in store and in no consignment, a packer or an officer is refused an open market only with the message that their screen is out of date.
- A new pallet is saved with just the pickings that were entered. A spray is saved on every block named, with its product and date.
- A spray that's a year old is accepted only if that very date was confirmed. Typing an earlier year by mistake always makes a date a year old. That a more recent date isn't questioned is only tested.
- Adding or editing a block never gives it to a disabled grower who didn't have it.
- A strike-out changes no spray but the one named, and only if that stands as the officer saw it.
- A follow-up covers just the sprays and waits that the officer's page sent back, which have to be the ones against the pallet at that moment. It replaces any earlier one, and a correction ends it. A shipped pallet can't be cancelled until it's returned to store.
- A correction is accepted only with the pallet's present count of corrections, which is the one that its page is sent. It saves the label and just the pickings that were entered, keeps the pallet's market, stage and consignment, and changes no other pallet.
- A loading loads every pallet that the page names, by tick or by label, and no other. It's accepted only if the market that the page sends is the consignment's, and each pallet was in store, in no consignment and cleared for it. Which labels count as the same is only tested.
- Saving waits raises one alert with just the pallets that it adds to the hold list, if there are any. That each officer is then mailed, and that nobody is when it adds none, are only tested.
- A departure ships each of the consignment's pallets, and a diversion gives each the new market and ends its follow-up. Neither changes any other pallet.
- A departure, a diversion and a request for a fresh statement each issue one statement. It has the consignment's reference, market, buyer and vessel, and just its pallets, all cleared, with their labels and pickings. Its blocks' titles, issuer and time are only tested.
- Following up a consignment changes just its at-risk pallets. Each gets exactly the sprays and waits against it, all of which the officer's page has to send back.
- A consignment's departure, diversion, follow-up or fresh statement is refused if it or one of its pallets has changed since the page showed it. That a departure, diversion or fresh statement is also refused if the sprays against the load have changed is only tested.

## What's checked as it runs

- No two pallets share a label, and no two consignments a reference. The store refuses a change that breaks that.
- A loading counts the consignment's pallets afterwards, and saves nothing if there are over 500.
- A step on a whole consignment checks that its pallets have its market and stage, and saves nothing otherwise.
- The change that names the first officer checks that it's made as an officer. The proof about names rests on that.
- A new release checks that the market, blocks and product named by every saved pallet, spray and consignment exist, and that each pallet goes where its consignment does. It won't start otherwise.
- The sample checks that each pallet which it ships is cleared, and loads nothing if one isn't.

## What's only tested

- How the screens, the spreadsheet and the emails show the answers, including blocks' titles, people's names and the spray that's given as the reason for a picking day.
- That a wait, a block or a consignment's details are saved as they were entered, and that reporting a spray or letting it stand lands on that spray. Random seasons play every kind of step on sprays, pallets and consignments, by every role, and compare what the packer and each grower are sent with a plain model, as they do the mail after each changed wait.
- That the hold list fetches the sprays for each row that it shows or downloads.
- That the forms send the blocks, the market and the waits that they show, and that the spray form asks about the year, and again if the date changes.
- That a correction's form shows only its own officer's edits, and sends the count from when it was opened. That others' saves leave ticks and their dialog alone, and that shipping names each ticked pallet that's refused. Both are played at random.
- That a disabled grower's blocks can still be edited. That the officer's hold list warns of each, and of those whose grower hasn't accepted their invitation, but not of the sample's.
- That a spray over two years old is refused, as are a spray that's logged twice and a name that reads the same as another market's, product's or block's.
- That a consignment's market can be edited only while it's empty, that unloading is all or none, that a refusal names each pallet, that "Not valid" shows in print, and that the name of whoever prints a statement doesn't.
- That a grower learns nothing else about consignments, or about a neighbor's blocks or sprays, from any reply or refusal, and that each role is refused the routes that aren't theirs.
- That generated requests get no 500. That the longest requests are answered promptly, and the hold list loads when a season's sprays hold every pallet. Stale screens, people acting at once, lost replies, crashes and restarts.

The app only knows what it's told. It can't catch a wrong day or month, a spray that's never logged, or a pallet that's recorded with a false date or under a second label. Nor can it recall a statement that was printed while it was valid.

## Finding your way

Start with src/clearance.stet, which is the rule. src/records.stet has the saved rows, src/state.stet what every change must follow, and src/access.stet who may do what. src/facts.stet says what the saved rows mean, for the claims. src/cargo.stet has what the steps on a consignment share. The screens are in site/src/.

Clearances are worked out afresh for each request. With 20,000 pallets, 300 blocks and 6,000 sprays, a query takes under 0.1 s while few pallets are held. With 10,000 of them held by 40 sprays each, the hold list is 5 MB and takes 0.4 s. It's sent whole, but its sprays are fetched only for the rows that are shown. Every open page repeats its queries after each save, and old seasons aren't archived.

Saving waits goes through the pallets twice. One that holds all 20,000, and mails them to ten officers, takes under 0.2 s.

A block's list of 20,000 pallets takes under 0.1 s a page. The longest page that can be asked for, with 1,000 pallets of 100 pickings, is 21 MB and takes 0.3 s.

With those pallets in 1,000 consignments, their list takes under 0.1 s. On the largest consignment, which has 500 pallets of 100 pickings each, a step takes up to 1.5 s and a statement is 4 MB. A follow-up saves each pallet's own list of sprays. Following up that load works with 1,000 sprays against every pallet, but with 4,000 it's refused as too large, and nothing is saved.

The page uses Stet's data tables, dialogs, menus, comboboxes, toasts and tooltips. It leaves out:
- The data table's editable grid, for the waits. That edits a row type's fields, and here each market is a column that's added as the app runs.
- Tabs, so that a hold's reasons and history are on the screen together.
- The data table, for a statement's pallets. A printed document has all its rows in one order, with nothing to search or page.
- The combobox's chips, for the labels to load. Up to 500 are scanned or pasted at once, and there's no list to pick them from.
- Shortcuts, since there are only six sections to move between.

## Upgrading
Saved pallets start in no consignment.

No mail is sent about a wait that was changed before the upgrade.

A statement whose consignment's buyer or vessel was edited after it was issued now reads "Not valid", until an officer issues a fresh one.

Follow-ups that were saved without their waits, as the first release saved them, no longer count. Each of those pallets that isn't cleared comes back on the hold list once, as at risk, until an officer follows it up again. Its history keeps the earlier follow-up.

A spray that the first release saved keeps the one remark that it has, and later ones are added to it.

Going back to an earlier release takes a backup from before the upgrade.

## Putting it online
Stet's pages are experimental.

For a hosting service, run `stet release --verify --target x86_64-linux-gnu` and then `stet deploy docker`, which adds a Dockerfile and out/backup. Ship everything in out/, and give it these settings. `stet doc DEPLOY BACKUPS` has the rest.
- HOST=0.0.0.0 serves other machines, and PORT is 8080 by default. HOSTS lists the names that people call it by, separated by commas, such as notes.example.com or a router's nas.lan or nas.fritz.box. The server refuses any other, apart from an address or a local name such as localhost.
- STET_BEHIND_PROXY=https says that a proxy in front of it handles TLS. With no proxy, as on a local network, set it to `none`. Passwords and cookies then travel unencrypted.
- DATA is the folder that it saves in, which has to be on a disk that lasts. After the first start, set DATA_THERE=1, so that it won't start empty if that disk is missing. Back it up with `out/backup --from FOLDER --to NEW_FOLDER`, and never with cp.
- ADMIN_EMAIL and ADMIN_PASSWORD add a compliance officer. Use an address that's yours, since its mail can reset the password. If no officer can sign in, a new address adds another. Any officer can demote or disable the others.
- SMTP is the mail relay's HOST:PORT, and SMTP_LOGIN is user:password@HOST if it needs a login. MAIL_FROM is the sender's address, and SITE_URL is where a mail's links lead.
