# Notes

There are no open questions.

## Rules that must always hold
1. An unsold item never goes back to a shop that has already tried it, even if it went missing there.
2. Nothing is sent or diverted to a shop unless all its goods then fit, counting its shelves, its cages and
   the vans, each at the larger of its packed size and today's. An item counts against just one shop, even
   while it's recalled, until it's pulled, returned, sold, written off or missing. It frees that space just once.
3. A sealed cage's list is exactly the items that were scanned into it, and never changes.
4. A possible valuable stays on the side shelf until it has been valued, and no item leaves either shelf on
   the appraiser's price for another category. One that's valued at or above `auction_from` goes to auction,
   and never to a shop or to recycling.
5. An item is recycled when it has had enough chances, unless rule 4 stops that, and never before. Only a
   return uses up a chance, so a divert or a `keep` doesn't, and nothing is recycled before a shop has tried it.
6. No item is recalled before its days in that shop are up, or is on two recalls at once.
7. A volunteer never waits for the appraiser, or for a long sales report.
8. What a volunteer has been told is never forgotten, even if the power fails.
9. A report of scanned tags, wherever it's cut off, never sells an item that the whole report doesn't name.

## Other rules
These are the ones that neither SPEC.md nor README.md gives.

### Scans and shelves
- Tags, shops and categories are ASCII letters, digits and hyphens. Case is ignored in what's typed.
- A tag, a cage's number and a recall's number are never used a second time.
- The scan that names a cage puts the item on its list, with no second scan at the cage. So an item on
  a shelf is never moved to a cage in the background: someone has to scan it again.
- Scanning an item that's in a cage, in a shop or gone changes nothing, and says where it is.
- Scanning a shelved item with a category corrects its category.
- A tie between shops goes to the first in the config.
- Calling for an item doesn't reserve its space, so a scan in between may take it.
- A held item that has no chance or no shop left is called for, and recycled when it's scanned. One that no
  shop has tried is held even if it's too big for them all.

### Sizes and shops
- An item that's scanned from a shelf or returned takes today's size, and calls to fetch go by that too.
  If its category has left the config, today's size is the one that it last had.
- Goods in cages, vans and shops keep their packed size, so a raised size that's put back frees the extra space.
- A shop is too small for an item if its whole space is above 0 and less than the item's size, both by
  today's config. It isn't listed under "unsold at".
- Goods that a shop got from elsewhere aren't known. Cutting a shop's space recalls nothing.
- A shop can be renamed only while it has no goods. It can then be sent an item that it returned, or that
  went missing from it, under its old name.

### Values
- A value can be corrected until the item leaves the side shelf. The program never overrides a person.
- When an item is scanned from a shelf or returned, it waits on the side shelf to be valued afresh if:
  - it's scanned from the holding shelf as `valuable`, or as another category that's always appraised;
  - it's scanned from either shelf as another category, and its latest value was the appraiser's; or
  - an earlier version left it with the appraiser's price for another category. If it's held, it's called for.
- Edits to `appraise` and `auction_from` cover an older item at that same moment, and that comes before
  recycling it. Nothing is taken out of a cage or a shop for its value, and its cage can still be diverted.
- A value from a journal that doesn't say whose it was counts as the appraiser's.
- A failed appraisal is reported once, and tried again every five minutes, after the other items.
  Once the input has ended, an item gets one more try at most.

### Cages
- A shop has one open cage, which fills by packed sizes. It's full when it has no room left, or none for the
  shop's next item. Cutting `cage_size` doesn't seal a cage that it makes full.
- An empty cage is never sealed. One that's dated far in the future counts as overdue.
- `loaded` may be skipped, but nothing in a cage can be sold, returned or written off before `delivered`.
- A cage can be diverted any number of times, and its list is printed each time. It keeps its number, and is
  then the new shop's in every way. The old shop hasn't tried its goods, and may get them later.
- A divert to a shop that has tried one of the cage's items is refused after the other checks, and names the
  first such item on the list: `north has already tried B1`. So a cage may have no shop to be diverted to.

### Recalls
- An item is due back if it's on sale, on no recall, and its `shelf_days` have passed, by today's config.
  If its category has left the config, the general number applies.
- Its days start on the UTC day when its cage was marked `delivered`, or when it was last kept, and start
  afresh in each shop. In an older journal they start on the day of delivery too.
- A `delivered` that's typed while the clock is behind makes its goods due early. An item that was delivered
  or kept while the clock was far ahead isn't due until its days have passed from that date, even with a
  `shelf_days` of 0.
- Only `recall` recalls anything, and no config edit cancels a recall. A shop can have several, and can always
  return goods unasked.
- A recalled item is still on sale. It leaves its recall when it's returned, sold, written off, kept or missing.
  Only a recalled item can be kept.
- A missing item isn't in its shop's space or stock, and is never due. A return, a sale, a report or a write-off
  treats it as on sale there, even if that shop has left the config. Nothing else can change it, so one
  that's found on its shop's shelf can't be put back on sale.
- Nothing lists all that's missing. `close` prints a recall's missing items once, and after that, or after
  a crash just before it prints, only `where` tells of them.
- A recall's list is sorted by category and then by tag, a character at a time, so B10 comes before B2.

### Sales reports
- A sale is dated when the program hears of it, by the day in UTC.
- All that follows a `#` on a report's line is ignored, and a bare CR doesn't end a line.
- A last line that may have been cut short is refused only if nothing at all follows its tag, but even if that
  tag is already sold or has never been scanned. It's kept with the tag in capitals.
- Only plain files in the inbox are read, and nothing in a subfolder of it. One that can't be read or moved is
  logged, and tried again a minute later.
- In done/, a report replaces an earlier one of the same name. A folder there with a report's name stops
  later reports of that name.
- A report that's over the limit is announced after it has been moved, so a kill or a disk error at
  just that moment can leave it in refused/ unannounced.
- Refused lines go on the end of a file of that name in refused/, even one that's over the limit, so they
  then have to be copied out to be tried again. If it's read-only, the report is retried until it's removed.
- After its input has ended, the program waits for a report that's still being written.

### Starting, printing and stopping
- Only one run can use a data folder at a time.
- Each start prints the lists of the cages that are waiting for a van, and the items to fetch.
- A count of items is printed with commas, as in `1,000 items`.
- A cut inside one of the journal's lines can get two warnings. One at a line's end that loses no save gets none.
- The exit code is 2 for a bad option or config, and 1 if the journal, its `journal.count`, the input or the
  output fails. A refused line doesn't change it.
