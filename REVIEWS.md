# Reviews

## 2027-01-08, after diverts (at 3200003)

One small bug, and none in routing, diverts or recalls.

### Tried, with the built program
- 384,000 random commands over 3,200 starts, each with an edited config, against a model written for this
  review. They had 4,280 diverts, and every kind of command that changes something but `writeoff`.
  No answer differed. The clock wasn't moved, so due dates were only tried on the day of delivery.
- Extreme numbers and repeated or misspelt keys in the config, odd prices, and a typed line of 50 MB.
- Reports with odd names, line ends and encodings, at the size limit and a byte over, behind links, and
  3,000 at once. A scan waited 0.05 s at most during 100,000 sales with 100,000 items held.
- The journal cut at every byte, with each byte changed, and removed or replaced while in use. Two workers,
  a kill after a divert, a full output, and the worker piped into itself.
- Appraisers that hang, flood, read the input, ignore signals or leave a child behind.
- Diverting, recalling and closing a million items, and then a restart. Each run took under 5 s.

### Bug
1. **A journal that's cut short at the end of a line loses scans with no warning.**
   - Input: with shops north and south, of 10 each, type `scan A1 books` in one run and `scan A2 books` in
     the next, which says `A2 -> cage 2 (south)`. Keep just the first four lines of `data/journal.0`
     (`head -n 4`), as a broken copy might. Start again, and type `scan A3 books` and `seal 2`.
   - Right answer: a warning on standard error. NOTES.md says "If the journal has been cut short, the worker
     says so", and it does when the cut is inside a line.
   - What it did: printed nothing on standard error, and exited with 0. A2 "has never been scanned", and
     cage 2 is sealed with only A3 on its list, though A2 is in it too.

### For the owner to decide
Each was seen. All look deliberate, but could hurt. The worst is first.
1. **A stalled upload can sell the wrong item, for good.** I wrote `A2`, a new line and `A1` to a report,
   paused for 3.5 s, and finished with `2`, a new line and `A3`. A1 was sold, and A12 and A3 weren't. The
   worker said `2 sold, 0 already known, 0 refused`, and the copy in done/ is whole, so nothing shows the
   mistake. README.md's only guard is a dot before the name. Should a last line with no line end be refused?
2. **Everything after a `#` in a report is ignored, and no page says so.** The line `#A1` is neither sold
   nor refused, and `A2 # not sold after all` sells A2. A report with bare CRs for line ends that begins
   with a `#` heading gives `0 sold, 0 already known, 0 refused`.
3. **Diverts can overfill a shop after a size is corrected.** Two cages each have a sofa packed at 3. Sofas
   are then corrected to 30. Both diverts to an empty shop of 40 are accepted, and so is a scan of a third
   sofa: `36 of 40 space taken`, for goods that need 90. Each is checked at today's size, but the diverted
   ones then count at 3, as the ticket asks.
4. **One returned item can strand a whole cage** (open in NOTES.md). North has tried B1, which is sealed in
   a cage with new goods for south, and south shuts. The divert to north is refused, and so are `pull B1`
   and `writeoff B1`. That leaves delivering and returning it all, which the ticket wanted to end.
5. **A valuable can be diverted to a shop** (open in NOTES.md). An item valued at 40.00 is packed, and
   `auction_from` is cut to 30. The divert is accepted without a word about it.
6. **Reports of the same name replace each other.** An oversized `north` wiped out the refused sales that
   were waiting in refused/north. And retrying refused lines, as README.md advises, replaced the shop's
   own report in done/.
7. **A held item keeps the appraiser's price for another category.** One that was valued at 8.50 as a book,
   held, and then scanned as a sofa went to a shop, though the appraiser gives sofas 75.00.
8. **A report in a subfolder of the inbox, or a link to one, is ignored without a word.** If the inbox is
   itself a link to a folder outside `data`, no report is read, and only standard error says so.
