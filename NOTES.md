# Notes

## Open questions
The brief is silent on these. Each has the answer that the app gives today.

1. **May a packer send a held pallet to another market?** Yes, if it's cleared there. It stays closed to the first market, so we don't count that as overriding the hold.
2. **What if a market has no wait for a product?** It's closed to all fruit picked on or after a spray of that product, however old, until the officer enters one. A blank never means 0.
3. **Is the last day of a wait safe?** With a 14-day wait, a spray on the 1st allows picking from the 15th. A spray on the day of picking is taken to have come first.
4. **Does a changed wait apply to pallets that are already packed or shipped?** Yes, since the change may put right a typing mistake. Waits have no starting date.
5. **May the officer log a spray?** Yes, on any block and in their own name, as when an audit finds one.
6. **Whose calendar counts?** New Zealand's.
7. **Should an officer approve fruit that's recorded again?** A packer can't lift a hold, but can record held KP-1 afresh as KP-01 with a later picking date, and that one is cleared. KP-1 stays on the hold list. To stop it, labels or picking dates would have to come from someone else.
8. **Should a date from before this season be questioned?** A spray typed with last year's number is accepted, and holds none of this season's fruit once its wait is over. Today's picking is accepted with last year's number too, and is then cleared. The form could ask before accepting an old date, or the officer could set the season's first day.
9. **Does a follow-up outlast a longer wait?** Yes. A pallet that was followed up when it was 4 days short stays off the hold list if that wait becomes 365 days. The alternative is to bring it back whenever the wait grows.
10. **Should records keep the name that their author had then?** They show each account's present name, and names needn't be unique. So an officer who takes the name "pat" has all their past entries read as Pat's. The alternative is to show a role or an address beside the name, and record each renaming.
11. **Should earlier remarks and changes to blocks be kept?** A spray keeps only its latest remark, so a decision erases the grower's report, and a strike-out erases why it was let stand. Renaming a block or handing it over leaves no record. Each could have a history, as a pallet does.
12. **May a disabled grower have blocks?** Yes, and can be given more. Only an officer can then log their sprays, and their fruit still shows as cleared. The alternative is to warn, or to ask for a new grower first.
13. **Should there be a limit on the sprays that a grower logs?** There's none, and a spray is never removed. Each makes the hold list slower for everyone, and 12,000 extra ones took it from 0.07 s to 0.45 s. An officer can disable the grower.

## Rules that always hold

### Who may see and do what
| | Sees | Does |
|-|-|-|
| A grower | The waits, their own blocks and sprays, and the pallets that those sprays hold | Logs sprays on their own blocks, and reports a mistake in one |
| A packer | The waits, and every block, spray and pallet | Records, redirects and ships pallets |
| A compliance officer | Everything | All of that. Also enters markets, products, waits and blocks, corrects records, and invites people |
| Anyone else | The sign-in form | Nothing |

### Clearance
- A pallet is cleared for a market only if all its fruit was picked after that market's waits.
- A spray counts from the day it was applied, however late it's reported, even against fruit that's packed or shipped.
- Nobody can ship a pallet to a market that it isn't cleared for, or redirect it to one. Not even the officer can.
- A pallet that isn't cleared is on the hold list with every spray responsible, unless an officer has cancelled it or followed it up.
- A packer can't change a pallet's label or fruit once it's recorded, cancel it, follow it up, or record its label again. Nor can they change one that's shipped or cancelled.
- Only the officer changes markets, products, waits and blocks.

### Records
- A grower logs sprays only on their own blocks, and can't see another grower's blocks or sprays.
- A spray is never edited or removed. Only the officer can strike one out, and has to say why. Nobody can undo that.
- A spray, a remark on one and a new pallet each carry the account of whoever made them, and the time.
- No market, product, block or pallet is ever removed, and a pallet or a spray names only those that exist.
- Every change to a pallet or a wait goes in a history that nobody can alter, under the account of whoever made it.

## Other rules
- Nobody joins without an officer's invitation, and only officers can change their own names.
- A wait is from 0 to 365 days. For a product that a market bans, 365 shuts out that season's crop.
- No two markets, products or blocks have the same name. Names that differ only in capitals, in the number or kind of their spaces, or in invisible characters are the same.
- A spray or a picking can't be dated in the future. To catch a mistyped year, a spray can't be over two years old, or a picking over one.
- The same product can't be logged twice on one block for one day, unless the first is struck out or waiting for a decision.
- A grower who has blocks can't be given another role. If a block changes hands, its diary goes with it.
- A pallet that isn't cleared can still be recorded, and goes straight on hold. Fruit from a block that doesn't exist can't be recorded or previewed.
- A label has up to 30 letters, digits and hyphens. Labels that differ only in capitals or hyphens are the same. A pallet has up to 100 pickings.
- A grower can report a spray as a mistake once. It counts until the officer strikes it out. A strike-out is refused if the spray has been reported or let stand since the officer saw it. A wrong date or product is put right by logging the spray again.
- A shipped pallet that's no longer cleared is "at risk". It stays on the hold list until the officer records a follow-up, and comes back if another spray counts against it or it's corrected.
- The officer can correct a pallet's label or fruit, cancel it, or return it to store, each with a reason. A corrected picking can't be later than the day that the pallet was recorded. A cancelled pallet keeps its label.
- When a newly logged spray holds any pallet, every officer gets an email. A changed wait sends none.
- A search of the pallets has up to 500 bytes, and a filter up to 15,000.
- The sample can only be loaded into an empty board, and can't be removed.
