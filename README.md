# Orchard Market Clearances

Each country makes a grower wait some days between a spray and picking. This web app is for a kiwifruit exporter who has to know which countries, or markets, are still open to each pallet.

A compliance officer enters the waits, growers log the sprays on their blocks, and packers record which pickings went into each pallet. A pallet is *cleared* for a market if all its fruit was picked after that market's waits. The app holds any pallet that isn't cleared, and names the spray responsible. A spray that's reported late counts at once, even against a pallet that has shipped, and the officers get an email. Pallets can leave together in a consignment, with a clearance statement to print for the buyer.

[NOTES.md](NOTES.md) has the rules in detail.

## Trying it

Start the server from this folder.

    ADMIN_EMAIL=you@example.com ADMIN_PASSWORD=choose-a-password stet run

1. Open http://127.0.0.1:8080, and sign in with that address and password. You're the first compliance officer.
2. Press **Load a sample harvest**, and then **Load it**. The hold list now has four pallets.
3. Find KP-1047, which is on hold for the EU. The spray responsible is Copper hydroxide on Kaimai View · A1, which was reported after packing. The fruit was picked 12 days later, and the EU's wait is 21 days. China and the USA are still open to it.
4. Go to **Consignments**, and press **Open a consignment**. Enter the reference C-1, the market China, and any buyer, vessel and arrival date. Press **Open consignment**.
5. Type `KP-1047, KP-1049` under **Labels to load**, and press **Load**. That redirects KP-1047 to China, which takes it off the hold list.
6. Press **Depart**, and then **Ship them**.
7. Open **Statement 1**. It reads "Valid", and lists both pallets with their pickings. Press **Print**.

The sample's waits are invented. It can only be loaded into an empty board, and can't be removed, so keep your real board in another folder, by setting DATA. There, enter the waits, invite growers and packers under **People**, and add the blocks. `stet run` prints each email in place of sending it, including an invitation's link.

## What's proved

These five promises matter most.

1. **No pallet is shipped, loaded or redirected unless it's cleared for that market at that moment,** whoever asks. A consignment departs or is diverted only if all its pallets are cleared.
2. **A late spray counts.** A spray closes a market from the day it was applied until its wait is over, or for good if no wait is set. It's never edited or removed, and only an officer can strike it out.
3. **The hold list misses nothing.** Packers and officers are sent every pallet in store that isn't cleared, with every spray responsible. They're also sent every shipped one that isn't, unless each spray against it was followed up at a wait at least as long as today's. The list has no others.
4. **A statement is marked valid only while it's true.** It's valid exactly when it's the latest, it has the consignment's present buyer and vessel, and each pallet on it is still in the consignment, uncorrected since, and cleared. What it says never changes.
5. **Growers keep to their own blocks.** A grower can log sprays and open diaries only there, and can't change a pallet or a consignment. A neighbor's sprays make no difference to which holds or statuses they're sent.

The proofs stop at the server's reply, so the screens and what their forms send are only tested. The proofs cover requests that don't panic, take Stet's store and sign-in on trust, and say nothing of how an earlier release saved its rows. Of a save, they say what happens if it's accepted, and it's only tested that it's accepted when it should be. The exception is a pallet in no consignment, which is proved to ship from an up-to-date page that shows it as cleared.

The rest is by subject.

- **Records.** Only an officer changes markets, products, waits, blocks and names. No market, product, block, pallet, consignment or statement is removed. Every change to a pallet, a consignment or a wait adds to a history that's never altered, with its real author and time. What the entry says is only tested.
- **Sprays.** A spray is saved on every block that was named, and is never dated after the day it's logged. One that's a year old is accepted only if that date was confirmed. A strike-out is final, and changes only the spray that the officer saw. No spray that's logged so far closes a market from a block's next picking day on.
- **Pallets.** A new or corrected pallet has just the pickings that were entered. A packer can't correct a pallet, cancel it, follow it up, or touch it once it has shipped. A correction is refused if another has been saved since its count of corrections was read. A follow-up covers just the sprays and waits that the officer's page sent back.
- **Lists.** A pallet has the right status on its page and in each list, and its open markets are exactly those that it's cleared for. A block's list has each pallet with its fruit once, and no other. A grower's statuses count only their own sprays. They're never sent "Cleared" for a pallet that isn't, but can be sent "Shipped" for one that a neighbor's spray puts at risk. Searching, sorting, and the paging of the list of all pallets are only tested.
- **Consignments.** A pallet is in one consignment at most, and goes where that does. A loading takes just the pallets that were named, to the market that the page sent. A departure, diversion, follow-up or fresh statement is refused if the consignment or one of its pallets has changed since the page showed it. A statement is issued with just the consignment's pallets and their pickings.
- **Emails.** Saving waits raises one alert with just the pallets that it adds to the hold list, if there are any. The rest about emails is only tested.

## What's checked as it runs

A change is refused, and nothing is saved, if it would give two pallets one label, give two consignments one reference, or put over 500 pallets in a consignment. A step on a whole consignment checks that its pallets have its market and stage. The sample checks that each pallet it ships is cleared, and naming the first officer checks that it's done as an officer. A new release won't start if a saved record names something that doesn't exist, or if a pallet isn't going where its consignment is.

## What's only tested

- The screens, the printed statement, the download and the emails show the right answers in the right words, and the forms send what they show. A test follows the example above from step 2.
- Where one consignment, grower or block is found by typing, text that isn't an option saves nothing, and gets one message under that field.
- Today's date in New Zealand is worked out correctly.
- Waits, blocks and a consignment's details are saved as they were entered. A spray that's logged twice or is over two years old is refused, and so is a name that's already in use.
- The list of consignments is right, as are the sprays that a consignment's page names and the reason that a statement isn't valid.
- The officers are warned of each block whose grower can't sign in.
- Each role is refused the routes that aren't theirs, and a grower learns nothing else about consignments or a neighbor's blocks.
- The app copes with stale screens, people acting at once, lost replies, crashes and restarts, and someone else's save never unticks a pallet.
- Random seasons, with every kind of step by every role, agree with a plain model of the rules.

`stet prove` checks the proofs. `stet test` runs the tests, which need Node 22.15 or later and Chromium. With `--scripts`, it also sends the built server its largest requests, which needs Python 3.9 or later.

## Limits

The app only knows what it's told. It can't catch a wrong day or month, a spray that's never logged, or a pallet that's recorded with a false date or under a second label. Nor can it recall a statement that was printed while it was valid.

A pallet has up to 100 pickings, and a consignment up to 500 pallets. There's no limit on sprays. Clearances are worked out afresh for each request, every open page repeats its queries after each save, and old seasons aren't archived. These times are for 20,000 pallets, 300 blocks and 6,000 sprays.

| Request | Time | Size |
|-|-|-|
| A query while few pallets are held, a page of a block's list, or a list of 1,000 consignments | Under 0.1 s | |
| The hold list, with 10,000 pallets held by 40 sprays each | 0.4 s | 5 MB |
| A changed wait that holds every pallet, and is mailed to ten officers | Under 0.2 s | |
| The longest page of a block's list, with 1,000 pallets of 100 pickings | 0.3 s | 21 MB |
| A step on the largest consignment, or its statement | Up to 1.5 s | 4 MB |

Following up the largest consignment works with 1,000 sprays against every pallet. With 4,000 it's refused as too large, and nothing is saved.

## Putting it online

Stet's pages are experimental.

For a hosting service, run `stet release --verify --target x86_64-linux-gnu` and then `stet deploy docker`, which adds a Dockerfile and out/backup. Upload everything in out/, and give it these settings. `stet doc DEPLOY BACKUPS` has the rest.
- HOST=0.0.0.0 serves other machines, and PORT is 8080 by default. HOSTS lists the names that people call it by, separated by commas, such as board.example.com. The server refuses any other, apart from an address or a local name such as localhost.
- STET_BEHIND_PROXY=https says that a proxy in front of it handles TLS. With no proxy, as on a local network, set it to `none`. Passwords and cookies then travel unencrypted.
- DATA is the folder that it saves in, which has to be on a disk that lasts. After the first start, set DATA_THERE=1, so that it won't start empty if that disk is missing. Back it up with `out/backup --from FOLDER --to NEW_FOLDER`, and never with cp.
- ADMIN_EMAIL and ADMIN_PASSWORD add a compliance officer. Use an address that's yours, since its mail can reset the password. If no officer can sign in, a new address adds another. Any officer can demote or disable the others.
- SMTP is the mail relay's HOST:PORT, and SMTP_LOGIN is user:password@HOST if it needs a login. MAIL_FROM is the sender's address, and SITE_URL is where a mail's links lead.

## Upgrading

Pallets that were saved before there were consignments start in none, and no email is sent about a wait that was changed before the upgrade. A statement whose consignment's buyer or vessel was edited after it was issued reads "Not valid", until an officer issues a fresh one.

The first release saved follow-ups without their waits, and those no longer count. Each such pallet that isn't cleared comes back on the hold list until an officer follows it up again, and its history keeps the earlier follow-up. A spray from that release keeps the one remark that it has, and later ones are added.

Going back to an earlier release takes a backup from before the upgrade.

## Finding your way

Start with src/clearance.stet, which is the rule. src/records.stet has the saved rows, src/state.stet what every change must follow, and src/access.stet who may do what. The screens are in site/src/. [AGENTS.md](AGENTS.md) says what to know before you change anything.

The page uses Stet's data tables, dialogs, menus, comboboxes, toasts and tooltips. It leaves out five of Stet's parts.
- The editable grid edits a row type's fields, but each market in the table of waits is a column that's added as the app runs.
- Tabs would keep a hold's reasons and its history from being on the screen together.
- A data table doesn't suit a statement, which is printed whole and in one order.
- The combobox's chips don't suit the labels to load, since up to 500 are scanned or pasted at once.
- Shortcuts aren't needed for six sections.
