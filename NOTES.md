# Notes

## Rules that always hold

### Who may see and do what
| | Sees | Does |
|-|-|-|
| A grower | The waits, their own blocks and sprays, and the pallets with fruit from those blocks | Logs sprays on their own blocks, and reports a mistake in one |
| A packer | The waits, and every block, spray, pallet, consignment and statement | Records, redirects and ships pallets. Opens, edits, loads and unloads a consignment, and records its departure |
| A compliance officer | Everything | All of that. Also enters markets, products, waits and blocks, corrects records, acts on a consignment that has departed, and invites people |
| Anyone else | The sign-in form | Nothing |

Nobody sees or does more than their row says. So a grower learns nothing about consignments, or about another grower's blocks or sprays.

### Clearance
- A pallet is cleared for a market only if all its fruit was picked after that market's waits.
- A spray counts from the day it was applied, however late it's reported, even against fruit that's packed or shipped.
- Nobody can ship a pallet to a market that it isn't cleared for, or redirect it to one. Not even the officer can.
- A pallet that isn't cleared is on the hold list with every spray responsible. It's left off only if an officer has cancelled it, or it has shipped and an officer has followed up every spray against it, at a wait at least as long as today's.
- No change of a wait puts a pallet on the hold list without an email to every officer.
- A packer can't change a pallet's label or fruit once it's recorded, cancel it, follow it up, or record its label again. Nor can they change one that's shipped or cancelled.
- A correction changes only what its officer changed, on the pallet as they saw it.
- A block's list has every pallet with fruit from that block, once, and no other.

### Consignments
- A pallet is in one consignment at most, and is headed for its market. It's in store until the consignment departs, and shipped from then on.
- A loading takes exactly the pallets that were chosen, to the market that was shown, or does nothing.
- Nothing that's typed under "Load into" makes the page fail, or shows a message about a field that isn't there.
- A consignment departs or is diverted whole, and only when it has pallets and every one is cleared for that market.
- After departure nothing is loaded or unloaded, and only an officer acts on it. A pallet leaves it only by being returned to store.
- What a statement says never changes. It's valid only while it's the latest, its buyer and vessel are the consignment's, and each pallet on it is still in the consignment, uncorrected since, and cleared.

### Records
- A spray is never edited or removed, and nor is a remark on one. Only the officer can strike a spray out, and has to say why. Nobody can undo that.
- A spray or a picking that's typed a year too early is never accepted unquestioned.
- A spray, a remark on one and a new pallet each carry the account of whoever made them, and the time.
- No market, product, block, pallet, consignment or statement is ever removed, and a record names only those that exist.
- Every change to a pallet, a consignment or a wait goes in a history that nobody can alter, under the account of whoever made it.

## Other rules

### People and blocks
- Nobody joins without an officer's invitation, and only officers can change their own names. Records show each account's present name, and two people may have the same one.
- No two markets, products or blocks have the same name. Names that differ only in capitals, in the number or kind of their spaces, or in invisible characters are the same.
- A grower who has blocks can't be given another role. If a block changes hands, its diary and its list of pallets go with it. Renaming a block or handing it over leaves no record.
- A grower can be disabled at once, and their blocks can still be edited or handed over, but they can't be given another. One who hasn't accepted their invitation can.
- The officers' hold list has one warning for the blocks of disabled growers, and one for those of growers who haven't accepted. Each names and links to a block until it's handed over or that reason ends, and a block can be in both. The sample's growers were never invited, so they raise only the first, even for a block that's given to one later.

### Waits and dates
- A wait is from 0 to 365 days. With 14, a spray on the 1st allows picking from the 15th. For a product that a market bans, 365 shuts out that season's crop.
- A wait that isn't set is longer than any number, and never means 0. It closes the market to all fruit picked on or after a spray of that product, however old.
- Waits have no starting date, so a changed one applies to pallets that are already packed or shipped.
- Dates follow New Zealand's calendar, and a spray on the day of picking is taken to have come first.
- A spray can't be dated after today, nor a picking after the day that its pallet was recorded.
- A date is a year old if it's on or before the same date last year, which on a leap day is 28 February. A picking that was a year old when its pallet was recorded is refused, also in a correction, even if an earlier release saved it. For a year-old spray, the form spells out the date and asks for that date alone to be confirmed. A spray over two years old is refused.

### Sprays
- The same product can't be logged twice on one block for one day, unless the first is struck out or waiting for a decision.
- A spray can be reported as a mistake once, and counts until the officer strikes it out. A wrong date or product is put right by logging the spray again.
- A diary shows every remark on a spray, oldest first, each with its kind, author and time, to everyone who may open it.

### Pallets
- A label has up to 30 letters, digits and hyphens. Labels that differ only in capitals or hyphens are the same. A pallet has up to 100 pickings.
- A pallet that isn't cleared can still be recorded, and goes straight on hold. Fruit from a block that doesn't exist can't be recorded or previewed.
- Fruit that's recorded again under a second label is judged as a new pallet, and the first stays on the hold list if it was held.
- A packer may redirect a held pallet to a market that it's cleared for. It stays closed to the first.
- The officer can correct a pallet's label or fruit, cancel it or return it to store, each with a reason. A cancelled pallet keeps its label.
- A shipped pallet that's no longer cleared is "at risk" until it's followed up. A follow-up covers each spray up to the wait that the officer saw. So the pallet is at risk again if another spray counts against it, or for as long as one of those waits is longer. A new follow-up replaces the old one, and a correction or a diversion ends it. Following up a consignment follows up each pallet that's at risk, with one reason, and is refused if none is.

### Consignments
- A reference follows the rules for labels, and is unique among consignments. It may be the same as a pallet's label. A buyer and a vessel are names, of up to 60 characters. An arrival date may be any date.
- Until departure a consignment reads "Being loaded", and all five details can be edited, the market only while it's empty. Afterwards an officer can edit the buyer, vessel and arrival date.
- A consignment has up to 500 pallets. One can be loaded if it's in store, in no consignment, and cleared for this one's market. Loading redirects it there, and unloading doesn't undo that.
- For ticked pallets, a consignment is chosen by picking it, or by typing its option's whole name in any capitals. If none is chosen, even because the list hasn't come yet, the dialog loads nothing, stays open and keeps the ticks. It shows one message, under the field, which choosing clears. That's "This is required." if the field is blank or only spaces, and otherwise "Choose one of the options."
- Several pallets are loaded or unloaded all or none, and one that's named twice counts once. A refusal names each that can't, and why. For one that isn't cleared, it gives one spray and counts the others.
- A pallet in a consignment can't be shipped, redirected or cancelled by itself. It can be corrected, go on hold, and be followed up by itself.
- A diversion is to another market, up to and including the arrival date that the consignment had. Its pallets stay shipped.
- A consignment's history has every change to it, and to a pallet while that's in it. A pallet's history has those that load, unload, ship, divert, follow up or return it.
- No market is shown as open to an empty consignment.

### Statements
- Departure and each diversion issue a statement, and an officer can issue a fresh one if there are pallets and all are cleared. Nothing else issues one. They're numbered from 1 in each consignment, and give the names, labels and dates as they read then. That includes the issuer's name, and a printout doesn't name whoever printed it.
- A valid statement says when it was checked, and any other is marked "Not valid" with the reason, also in print. A follow-up doesn't mend it, and nor does correcting a pallet back. The arrival date makes no difference. A buyer or vessel has to match letter for letter, and changing it back mends that fault. That reason doesn't give the new name, and is also shown on the consignment's page and on a statement that has been replaced.

### Emails
- Two kinds of save send each officer one email, including whoever saved it, unless they're disabled or haven't accepted their invitation. For a spray, it names every pallet that the spray counts against, even one that was already held. For waits, it says which changed, and names just the pallets that the save puts on the hold list, including a followed-up one that comes back. Both give each pallet's consignment, and neither is sent if there's no pallet to name. A correction sends none.

### When someone else has saved first
- A strike-out is refused if the spray has been reported or let stand since the officer saw it.
- A correction is refused if the pallet has been corrected since its form was opened, even if it was corrected back, and however often it's sent. The form keeps what was typed, and offers to start again from the pallet as it now stands. No other change to the pallet stops it.
- Shipping, redirecting, cancelling or returning one pallet is refused if it has changed since the page showed it, or if the sprays against any of its pickings have.
- A loading is refused, naming the new market, if the consignment's market isn't the one that was shown when it was chosen. For labels, that's the one on the consignment's page when they're sent. No other edit stops it, and nor does renaming the market, or changing it and changing it back.
- A departure, diversion, follow-up or fresh statement is refused if the consignment or a pallet that it's about has changed since the page showed it, or if other sprays now count against them. A follow-up is also refused if the wait for one of those sprays has changed.
- Someone else's save never changes which pallets are ticked, or closes the dialog that's loading them. A ticked pallet that it moves off the page or out of the list stays at the end, marked "Moved out of this list", until it's unticked. One's own search or filter clears the ticks, and in the list of pallets so does paging or sorting.
- Shipping ticked pallets ships each, or names it and says why not. One that has changed since it was ticked is refused.

### Lists
- A block's page lists its pallets as they're now recorded, whether in store, shipped or cancelled, to everyone who may open it. The most recently recorded comes first, even after a correction. The search is by any part of a label, and the count above it stays that of the whole list.
- A row of that list has the label, pickings, status and market. For a packer or an officer it also has the consignment, and links to the pallet's page. A grower sees the market change, but not why.
- If the pallet also has another grower's fruit, a grower's row says so without that block or date, and only their own sprays count towards its status. It reads "In store" and never "Cleared", since a neighbor's spray may be holding it, and it can read "Shipped" while a neighbor's spray puts it at risk.
- Packers and officers see a pallet's consignment, vessel and arrival date on its page, on the hold list and in its download. The list of pallets gives the reference.
- A search of the pallets, or of a block's, has up to 500 bytes, and a filter up to 15,000.
