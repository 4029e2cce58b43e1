# Notes

## Open questions
None.

## Rules that always hold

### Who may see and do what
| | Sees | Does |
|-|-|-|
| A grower | The waits, their own blocks and sprays, and the pallets with fruit from those blocks | Logs sprays on their own blocks, and reports a mistake in one |
| A packer | The waits, and every block, spray, pallet, consignment and statement | Records, redirects and ships pallets. Opens, edits, loads and unloads a consignment, and records its departure |
| A compliance officer | Everything | All of that. Also enters markets, products, waits and blocks, corrects records, acts on a consignment that has departed, and invites people |
| Anyone else | The sign-in form | Nothing |

### Clearance
- A pallet is cleared for a market only if all its fruit was picked after that market's waits.
- A spray counts from the day it was applied, however late it's reported, even against fruit that's packed or shipped.
- Nobody can ship a pallet to a market that it isn't cleared for, or redirect it to one. Not even the officer can.
- A pallet that isn't cleared is on the hold list with every spray responsible, unless an officer has cancelled it or followed it up.
- A shipped pallet that isn't cleared is off the hold list only if an officer has followed up every spray against it, at a wait at least as long as today's.
- No change of a wait puts a pallet on the hold list without an email to every officer.
- A packer can't change a pallet's label or fruit once it's recorded, cancel it, follow it up, or record its label again. Nor can they change one that's shipped or cancelled.
- A correction changes only what its officer changed, on the pallet as they saw it.
- Only the officer changes markets, products, waits and blocks.
- A block's list has every pallet with fruit from that block, once, and no other.

### Consignments
- A pallet is in one consignment at most, and is headed for its market. It's in store until the consignment departs, and shipped from then on.
- A loading takes exactly the pallets that were chosen, to the market that was shown, or does nothing.
- A consignment departs or is diverted whole, and only when it has pallets and every one is cleared for that market.
- After departure nothing is loaded or unloaded, and only an officer acts on it. A pallet leaves it only by being returned to store.
- What a statement says never changes, and it's never shown as valid while a pallet on it isn't cleared.
- A statement is never shown as valid with a buyer or vessel that its consignment no longer has.
- Growers learn nothing about consignments.

### Records
- A grower logs sprays only on their own blocks, and can't see another grower's blocks or sprays.
- A spray is never edited or removed. Only the officer can strike one out, and has to say why. Nobody can undo that.
- No remark on a spray is ever changed or removed.
- A spray or a picking that's typed a year too early is never accepted unquestioned.
- A spray, a remark on one and a new pallet each carry the account of whoever made them, and the time.
- No market, product, block, pallet, consignment or statement is ever removed, and a record names only those that exist.
- Every change to a pallet, a consignment or a wait goes in a history that nobody can alter, under the account of whoever made it.

## Other rules
- Nobody joins without an officer's invitation, and only officers can change their own names.
- Records show each account's present name, and two people may have the same one. A statement keeps the name that its issuer had.
- Dates follow New Zealand's calendar.
- With a 14-day wait, a spray on the 1st allows picking from the 15th. A spray on the day of picking is taken to have come first.
- A market that has no wait for a product is closed to all fruit picked on or after a spray of it, however old, until the officer enters one. A blank never means 0.
- A changed wait applies to pallets that are already packed or shipped. Waits have no starting date.
- A wait is from 0 to 365 days. For a product that a market bans, 365 shuts out that season's crop.
- No two markets, products or blocks have the same name. Names that differ only in capitals, in the number or kind of their spaces, or in invisible characters are the same.
- A spray or a picking can't be dated in the future. A date is a year old if it's on or before the same date last year, which on a leap day is 28 February.
- A picking that's a year old on the day its pallet is recorded is refused, also in a correction. A pallet that was saved with one stays as it is, but a correction to it has to mend that date too.
- A spray that's a year old is logged only once whoever enters it has confirmed the year. The form spells out the date and asks, and a confirmation is for that date alone. A spray over two years old is refused.
- The officer may log a spray on any block, in their own name. There's no limit on how many sprays anyone logs.
- The same product can't be logged twice on one block for one day, unless the first is struck out or waiting for a decision.
- A grower who has blocks can't be given another role. If a block changes hands, its diary and its list of pallets go with it. Blocks have no history, so renaming one or handing it over leaves no record.
- A disabled grower can't be given a block, new or handed over. A grower who has blocks can still be disabled at once, and those can still be edited or handed to someone else. Until they are handed over or the grower is enabled, the officer's hold list has a warning that names each, with a link. Packers and growers never see it, and clearances don't change.
- A grower who hasn't accepted their invitation can be given blocks. The officer's hold list warns of those in the same way, saying that the invitation hasn't been accepted, until it is or they're handed over. A grower who is disabled too is in both warnings. The sample's growers were never invited, so raise none, even for a block that's given to one later.
- A pallet that isn't cleared can still be recorded, and goes straight on hold. Fruit from a block that doesn't exist can't be recorded or previewed.
- A packer may redirect a held pallet to a market that it's cleared for. It stays closed to the first.
- Fruit that's recorded again under a second label needs no approval, and is judged as a new pallet. The first stays on the hold list if it was held.
- A label has up to 30 letters, digits and hyphens. Labels that differ only in capitals or hyphens are the same. A pallet has up to 100 pickings.
- A grower can report a spray as a mistake once. It counts until the officer strikes it out. A strike-out is refused if the spray has been reported or let stand since the officer saw it. A wrong date or product is put right by logging the spray again.
- A diary shows every remark on a spray, oldest first, each with its kind, author and time, to everyone who may open it.
- A shipped pallet that's no longer cleared is "at risk". It stays on the hold list until the officer records a follow-up, and comes back if another spray counts against it or it's corrected.
- A follow-up covers each spray only up to the wait that the officer saw. The pallet is at risk again while any spray against it has a longer wait for its market, and a wait that isn't set is longer than any number. If the wait goes back, the follow-up stands again. A new follow-up replaces the old one.
- A follow-up is refused if the sprays against the pallet, or their waits for its market, have changed since the officer's page showed them.
- The officer can correct a pallet's label or fruit, cancel it unless it's in a consignment, or return it to store, each with a reason. A corrected picking can't be later than the day that the pallet was recorded. A cancelled pallet keeps its label.
- A correction is refused if the pallet has been corrected since its form was opened, even if it was corrected back, and however often it's sent. The form keeps what was typed, and offers to start again from the pallet as it now stands. No other change to the pallet stops a correction.
- When a newly logged spray holds any pallet, every officer gets an email, which names each pallet's consignment. A correction sends none.
- When saving waits puts pallets on the hold list that weren't on it just before, every officer gets one email for that save, including whoever saved it. It says which waits changed, and names just those pallets. That includes blanking a wait, and a followed-up pallet that comes back. A save that adds no pallet sends nothing.
- An officer who is disabled, or hasn't accepted their invitation, gets neither email.
- A block's page lists its pallets as they're now recorded, whether in store, shipped or cancelled, to everyone who may open it. The most recently recorded comes first, and a correction doesn't change that order. The search is by any part of a label, and the count above it stays that of the whole list. Nothing can be changed from there.
- A row of that list has the label, pickings, status and market. For a packer or an officer it also has the consignment, and links to the pallet's page. A grower sees the market change when a pallet is redirected, loaded or diverted, but not why.
- A grower's row has no consignment. If the pallet also has another grower's fruit, the row says so without that block or date, and only their own sprays count towards its status. It reads "In store" and never "Cleared", since a neighbor's spray may be holding it, and it can read "Shipped" while a neighbor's spray puts it at risk.
- Someone else's save never changes which pallets are ticked, or closes the dialog that's loading them. A ticked pallet that it moves off the page or out of the list stays at the end, marked "Moved out of this list", until it's unticked. One's own search or filter clears the ticks, and in the list of pallets so does paging or sorting.
- Shipping ticked pallets ships each, or names it and says why not. One that has changed since it was ticked is refused.
- A search of the pallets, or of a block's, has up to 500 bytes, and a filter up to 15,000.
- The sample can only be loaded into an empty board, and can't be removed.

### Consignments
- A reference follows the rules for labels, and is unique among consignments. It may be the same as a pallet's label. A buyer and a vessel are names, of up to 60 characters. An arrival date may be any date.
- Until departure all five details can be edited, the market only while the consignment is empty. Afterwards an officer can edit the buyer, vessel and arrival date.
- A consignment has up to 500 pallets. One can be loaded if it's in store, in no consignment, and cleared for this one's market. Loading redirects it there, and unloading doesn't undo that.
- A loading is refused, naming the new market, if the consignment's market isn't the one that was shown when it was chosen. For labels, that's the one on the consignment's page when they're sent. No other edit stops a loading, and nor does renaming the market, or changing it and changing it back.
- Several pallets are loaded or unloaded all or none, and one that's named twice counts once. A refusal names each that can't, and why. For one that isn't cleared, it gives one spray and counts the others.
- A pallet in a consignment can't be shipped, redirected or cancelled by itself. It can be corrected, go on hold, and be followed up by itself.
- Departure and each diversion issue a statement, and an officer can issue a fresh one if there are pallets and all are cleared. They're numbered from 1 in each consignment, and give the names, labels and dates as they read then.
- A statement is valid only while it's the latest, its buyer and vessel are the consignment's, and each pallet on it is still in the consignment, uncorrected since, and cleared. Otherwise it's marked "Not valid" with the reason, also in print. A follow-up doesn't make it valid, and nor does correcting a pallet back.
- A buyer or vessel has to match letter for letter, and changing it back mends that fault. The arrival date makes no difference. The reason doesn't give the new name. It's also on the consignment's page, and on a statement that has been replaced.
- A printed statement names its issuer, and not whoever printed it.
- A consignment reads "Being loaded" until it departs.
- Editing a consignment issues no statement. A valid one says when it was last checked, since a printout can't change.
- Following up a consignment follows up each pallet that's at risk, with one reason, and is refused if none is.
- A diversion is to another market, up to and including the arrival date that the consignment had. Its pallets stay shipped, and lose their follow-ups.
- A departure, diversion, follow-up or fresh statement is refused if the consignment or one of its pallets has changed since the page showed it, or if other sprays now count against the load. A follow-up is also refused if the wait for one of those has changed.
- A consignment's history has every change to it, and to a pallet while that's in it. A pallet's history has those that load, unload, ship, divert, follow up or return it.
- No market is shown as open to an empty consignment.
- Packers and officers see a pallet's consignment, vessel and arrival date on its page, on the hold list and in its download. The list of pallets gives the reference.
