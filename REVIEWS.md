# Reviews

## 8 January 2027, of d6e46c7

I read the server and the screens, and tried them in scenes, on the built server and in Chromium:
- A stranger, a neighboring grower, a repeated request, six departures at once, and a kill and restart. A handover, a demotion and midnight with a page open.
- Lost replies, going offline, and forms that someone else's save overtakes.
- Odd names, waits, dates, page numbers and searches.
- 20,300 pallets from one block, all held by one late spray: each page of its list, the emails and the download. A statement of 300 pallets, printed to PDF.

I found one bug. The server gave no wrong answer for the rows that it had saved.

### Bug: when two officers correct one pallet, an edit lands on another block's picking, and can release a hold
Today is 1 March 2027, and copper waits 14 days for Japan. South had copper on 15 February. KP-1 is headed for Japan with North, South and East, in that order, all picked on 25 February. So South's fruit holds it. Two officers each open "Correct its label or fruit" on its page.

**Input.** The first changes North's date to 1 March, and hasn't saved yet. The second removes North, and saves. Once the first one's page has caught up, they press "Save correction", are stopped, and press it again.

**The right answer.** South stays at 25 February and KP-1 stays on hold, since neither officer touched South's row. The date that was typed for North should stay with North, or go with it. SPEC.md clears a pallet only if all its fruit was picked after the waits, and README.md says that a correction is saved as it was entered.

**What it did.** The first officer's form changed by itself to South, picked on 1 March. The first press marked both remaining blocks "This changed while you were editing", and said nothing of the date. The second saved "Riverbend · South picked 1 Mar 2027", with the reason "North was picked on 1 March." KP-1 then read "Cleared", and a packer shipped it to Japan.

**The same start, another way.** Both officers remove North, and the second saves first. They agree, so KP-1 should be left with South and East, on hold. But the first officer's form drops South too. Saving asks `Picks: “0668a13e0e7858cbea6b876eae752145” changed while you were editing, and you've removed it`, which gives an id and names no block. "Keep mine" and "Save correction" then leave East alone on the pallet, which reads "Cleared".

### For the owner to decide
NOTES.md or README.md allows each of these. I tried them, and each could hurt someone.
- **A packer can get round a hold with a second label.** With KP-1 held, Pat recorded KP-1A from the same block with a later picking date, and shipped it to Japan. Nothing is flagged to an officer, and KP-1 just stays on the hold list.
- **A grower can be shown "Shipped" for a pallet that's at risk.** That happens when a neighbor's spray counts against a pallet that they share. The row adds "Counting only your sprays". The ticket gives everyone the same row, and this is the open question in NOTES.md.
- **A longer wait sends no email.** One officer's change put 500 pallets at sea at risk, and no other officer was mailed, as they are for a late spray.
- **An officer can change whose name is on their past changes.** Olive changed a wait, and then renamed herself Pat. The history now gives that change to "Pat", as it would the packer's, and the renaming leaves no record.
- **Renaming a market leaves its statements valid.** After Japan was renamed Korea, a statement for Japan was still valid while its consignment read Korea. A changed buyer or vessel would have made it "Not valid".
- **A load can be diverted after it has arrived,** if an officer first edits its arrival date. Both steps are in its history.
- **A very large follow-up is refused,** with 500 pallets and 4,000 sprays against each. The message is about a memory limit in bytes. Following up one of those pallets by itself works.
