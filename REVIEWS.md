# Reviews

## 8 January 2027, of d6e46c7

I read the server and the screens, and tried them in scenes, on the built server and in Chromium:
- A stranger, a neighboring grower, a repeated request, six departures at once, and a kill and restart. A handover, a demotion and midnight with a page open.
- Lost replies, going offline, and forms that someone else's save overtakes.
- Odd names, waits, dates, page numbers and searches.
- 20,300 pallets from one block, all held by one late spray: each page of its list, the emails and the download. A statement of 300 pallets, printed to PDF.

I found one bug. The server gave no wrong answer for the rows that it had saved.

### Bug: when two officers correct one pallet, an edit lands on another block's picking, and can release a hold
Today is 1 March 2027, and copper waits 14 days for Japan. South had copper on 15 February. KP-1 is headed for Japan with North, South and East, in that order, all picked on 25 February. So South's fruit holds it. Two officers each open "Correct its label or fruit" on its page.

**Input.** The first changes North's date to 1 March, and hasn't saved yet. The second removes North, and saves. Once the first one's page has caught up, they press "Save correction", are stopped, and press it again.

**The right answer.** South stays at 25 February and KP-1 stays on hold, since neither officer touched South's row. The date that was typed for North should stay with North, or go with it. SPEC.md clears a pallet only if all its fruit was picked after the waits, and README.md says that a correction is saved as it was entered.

**What it did.** The first officer's form changed by itself to South, picked on 1 March. The first press marked both remaining blocks "This changed while you were editing", and said nothing of the date. The second saved "Riverbend · South picked 1 Mar 2027", with the reason "North was picked on 1 March." KP-1 then read "Cleared", and a packer shipped it to Japan.

**The same start, another way.** Both officers remove North, and the second saves first. They agree, so KP-1 should be left with South and East, on hold. But the first officer's form drops South too. Saving asks `Picks: “0668a13e0e7858cbea6b876eae752145” changed while you were editing, and you've removed it`, which gives an id and names no block. "Keep mine" and "Save correction" then leave East alone on the pallet, which reads "Cleared".

### For the owner to decide
NOTES.md or README.md allows each of these. I tried them, and each could hurt someone.
- **A packer can get round a hold with a second label.** With KP-1 held, Pat recorded KP-1A from the same block with a later picking date, and shipped it to Japan. Nothing is flagged to an officer, and KP-1 just stays on the hold list.
- **A grower can be shown "Shipped" for a pallet that's at risk.** That happens when a neighbor's spray counts against a pallet that they share. The row adds "Counting only your sprays". The ticket gives everyone the same row, and this is the open question in NOTES.md.
- **A longer wait sends no email.** One officer's change put 500 pallets at sea at risk, and no other officer was mailed, as they are for a late spray.
- **An officer can change whose name is on their past changes.** Olive changed a wait, and then renamed herself Pat. The history now gives that change to "Pat", as it would the packer's, and the renaming leaves no record.
- **Renaming a market leaves its statements valid.** After Japan was renamed Korea, a statement for Japan was still valid while its consignment read Korea. A changed buyer or vessel would have made it "Not valid".
- **A load can be diverted after it has arrived,** if an officer first edits its arrival date. Both steps are in its history.
- **A very large follow-up is refused,** with 500 pallets and 4,000 sprays against each. The message is about a memory limit in bytes. Following up one of those pallets by itself works.

## 8 January 2027, second review, of 0d38c83

The code hasn't changed since the review above, so its bug is still open. I looked elsewhere, in scenes, on the built server and in Chromium:
- Ticking pallets while the list moves. Dialogs and confirmations that another person's change overtakes, on pallets, consignments and waits.
- Upgrading from the first release's data, after a kill. Late sprays with the mail relay down, and then a kill and restart.
- Signing in again on an open page, two people on one browser, and two officers disabling each other at once.
- Dates typed by keyboard, other languages and time zones, punctuation in a market's filter, and the download's cells.
- Printing the hold list and a block's page. 300 products in the table of waits. Following up and diverting a load with 24,000 sprays against it.

I found two bugs, both in loading from the list of pallets, and saw each on the built server in Chromium. Neither lets a pallet ship where it isn't cleared.

### Bug: a ticked pallet is left out of a loading, if someone else's save moves it off the page
Today is 1 March 2027. KP-1 to KP-25 were recorded in that order, and are cleared and headed for Japan. C-1 is an empty consignment for Japan.

**Input.** Pat opens Pallets, ticks all 25, presses "Load 25 selected" and chooses C-1. Someone else records KP-26. Once the page has caught up, Pat presses "Load".

**The right answer.** All 25 are loaded, or Pat is stopped and told about KP-1. NOTES.md says that several pallets are loaded all or none, and README.md that a loading loads every pallet that was ticked.

**What it did.** It loaded KP-2 to KP-25, and gave a success message, "Loaded 24 pallets." KP-1 stayed in store, in no consignment. The dialog's heading had changed by itself to "Load 24 pallets", but nothing stopped the press or named KP-1. C-1 then departed with a valid statement that leaves KP-1 out. Recording pallets is a packhouse's usual work, and each new one moves a row off a full page.

**Other ways to it.**
- With just KP-1 and KP-2, Pat filters the list to "Cleared", ticks both and chooses C-1. A late spray then holds KP-1. Pressing "Load" loads KP-2 alone, with "Loaded 1 pallet", and says nothing of the hold. Without the filter, the same steps rightly load neither, and name KP-1 and its spray.
- If KP-26 is recorded after Pat has ticked the 25 to ship them, the button becomes "Ship 24 selected". It ends with "Shipped 24 of 24", and KP-1 is still in store.
- If Pat ticked only KP-1, the dialog vanishes when KP-26 is recorded, with no message.

### Bug: the loading dialog names one market, and sends the pallets to another
KP-1 and KP-2 are headed for Japan, and cleared for Japan and China. C-1 is an empty consignment for Japan.

**Input.** Pat ticks both, presses "Load 2 selected", types "C-1" and clicks "C-1, for Japan" in the list. An officer edits C-1's market to China. Once the page has caught up, Pat presses "Load".

**The right answer.** Pat is stopped, or at least shown China before the press. The dialog says that loading redirects each pallet to the consignment's market, and it names Japan as that market. The app does stop Pat if the whole of "C-1, for Japan" was typed and not clicked.

**What it did.** The field still read "C-1, for Japan", and the first press was accepted with no warning. KP-1's history reads "Loaded into C-1, and redirected from Japan to China", as Pat's doing. The list shows China afterwards, and unloading doesn't undo a redirection.

### For the owner to decide
I tried these too. None breaks a written rule, but each could hurt someone.
- **A correction can put a pallet at sea at risk with no email.** One officer corrected a departed pallet's block to one that had been sprayed, and the other officer wasn't mailed.
- **A grower who never accepted their invitation raises no warning.** Ten days on, when the link had expired, their block read "Pick now" for every market. They can't log a spray, and the hold list warns only of disabled growers.
- **Where a hyphen falls makes no difference to a label.** With L1-12 recorded, L11-2 is refused, and loading "L11-2" by label loads L1-12. That matters if labels are a line's number and then a pallet's.
- **Ticks are lost on turning the page or searching again,** in the list of pallets. Pat found and ticked KP-1, and then KP-2, and was offered "Load 1 selected".
