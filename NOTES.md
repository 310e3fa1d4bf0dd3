# Notes

## Rules that must always hold
1. An unsold item never goes back to a shop that has already tried it.
2. A shop is never sent more than it has space for, counting its shelves, its cages and the vans.
3. A sealed cage's list is exactly the items that were scanned into it, and never changes.
4. A possible valuable stays on the side shelf until it has been valued. One that's valued at or above
   `auction_from` goes to auction, and never to a shop or to recycling.
5. An item is recycled when it has had enough chances, unless rule 4 stops that, and never before.
   Nothing is recycled before any shop has tried it.
6. A volunteer never waits for the appraiser, or for a long sales report.
7. What a volunteer has been told is never forgotten, even if the power fails.
8. No item leaves either shelf on the appraiser's price for another category.
9. Nothing is sent or diverted to a shop unless all its goods then fit, each at the larger of its packed
   size and today's.
10. No item is recalled before its days in that shop are up, or is on two recalls at once.
11. A recalled item counts against its shop's space until it's returned, sold, written off or missing,
    and frees that space just once.
12. An item that turns up after going missing is never sent back to that shop.
13. A diverted cage's goods count against just one shop's space, and never overfill it.
14. Diverting a cage uses up none of its items' chances.
15. A report of scanned tags, wherever it's cut off, never sells an item that the whole report doesn't name.

## Other rules
- Tags, shops and categories are ASCII letters, digits and hyphens. Case is ignored in what's typed.
- A tag is never used for a second item, and a cage number is never used for a second journey.
- The scan that names a cage puts the item on its list, with no second scan at the cage. So an item on
  a shelf is never moved to a cage in the background: someone has to scan it again.
- Scanning an item that's in a cage, in a shop or gone changes nothing, and says where it is.
- Scanning a shelved item with a category corrects its category.
- An item that's scanned from a shelf or returned takes the size that the config now gives its category,
  and calls to fetch go by that size too. If its category has left the config, it keeps its size.
- Goods in cages, vans and shops keep their packed size, so a raised size that's put back frees the extra space.
- An item that a shop has sent back has had enough chances once `chances` shops have tried it, or once
  every shop has tried it or is too small for it. If it's on the holding shelf by then, it's called for,
  and recycled when it's scanned.
- A shop is too small for an item if its whole space is above 0 and less than the item's size, both by
  today's config. It isn't listed under "unsold at". One that's full or closed is still waited for.
- An item is due back if it's on sale, on no recall, and its `shelf_days` have passed, by today's config.
  Its category's own number wins. If its category has left the config, the general one applies.
- Its days start on the UTC day when its cage was marked `delivered`, or when it was last kept, and start
  afresh in each shop. In an older journal they start on the day of delivery too.
- An item that was delivered or kept while the clock was far ahead isn't due until its days have passed
  from that date, even with a `shelf_days` of 0. The shop can still return it unasked.
- Only `recall` recalls anything. A recall's number is never used again, nothing joins it later, and no
  config edit cancels it. A shop can have several, and can still return goods unasked.
- An item leaves its recall when it's returned, sold, written off, kept or missing. Keeping it uses no chance.
- A missing item isn't in its shop's space or stock, and is never due. A return, a sale or a write-off
  treats it as on sale there, even if that shop has left the config. Nothing else can change it, so one
  that's found on its shop's shelf can't be put back on sale.
- Nothing lists all that's missing. `close` prints a recall's missing items once, and after that, or after
  a crash just before it prints, only `where` tells of them.
- A recall's list is sorted by category and then by tag, a character at a time, so B10 comes before B2.
- A count of items is printed with commas, as in `1,000 items`.
- Edits to `appraise` and `auction_from` cover an older item when it's next scanned from a shelf or
  returned, and that comes before recycling it. Nothing is taken out of a cage or a shop.
- Goods that a shop got from elsewhere aren't known, so its `space` is what it sets aside for the depot.
- A tie between shops goes to the first in the config.
- A shop has one open cage. It's full when it has no room left, or none for the shop's next item.
- A cage that's sealed or on a van can be diverted, any number of times. It keeps its number, its stage and
  its list, and is then the new shop's in every way. The old shop hasn't tried its goods, and may get them later.
- A divert to a shop that has tried one of the cage's items is refused after the other checks, and names the
  first such item on the list: `north has already tried B1`. So a cage may have no shop to be diverted to.
- An empty cage is never sealed. One that's dated far in the future counts as overdue.
- `loaded` may be skipped, but nothing in a cage can be sold, returned or written off before `delivered`.
- A sale is dated when the worker hears of it, by the day in UTC. A report that repeats one is harmless.
- A mistaken `sold` or `writeoff` can't be undone. The item needs a new tag, which forgets the shops
  that have tried it.
- A value can be corrected until the item leaves the side shelf. The program never overrides a person.
- An item that's scanned from the holding shelf as `valuable`, or as another category that's always
  appraised, is valued afresh.
- A value from a journal that doesn't say whose it was counts as the appraiser's.
- An item that an earlier version left with the appraiser's price for another category is valued afresh when
  it's next scanned from a shelf or returned. If it's held, it's called for. It isn't taken out of a cage or a shop.
- A failed appraisal is reported once, and tried again every five minutes, after the other items.
  Once the input has ended, an item gets one more try at most.
- Calling for an item doesn't reserve its space, so a scan in between may take it.
- Each start prints the lists of the cages that are waiting for a van, and the items to fetch.
- The worker won't start if the config leaves out a shop that has goods. Missing ones don't count.
  Cutting a shop's space recalls nothing.
- A shop can be renamed only while it has no goods. It then counts as new, so it can be sent an item
  that it returned, or that went missing from it, under its old name.
- Only plain files in the inbox are read. One that can't be read or moved is logged, and tried again a
  minute later. In done/, a report replaces an earlier one of the same name.
- A report that's over the limit is announced after it has been moved, so a kill or a disk error at
  just that moment can leave it in refused/ unannounced.
- Refused lines go on the end of a file of that name in refused/, even one that's over the limit, so they
  then have to be copied out to be tried again. If it's read-only, the report is retried until it's removed.
- A last line that may have been cut short is refused even if its own tag is already sold or has never
  been scanned. It's kept with the tag in capitals.
- A report's lines aren't limited, so five million short ones can hold up a scan for about 0.5 s.
- After its input has ended, the worker waits for a report that's still being written.
- A cut inside one of the journal's lines can get two warnings. One at a line's end that loses no save gets none.
- If `journal.count` can't be read or written, that's a failure of the journal.
- Only one worker can use a data folder at a time.
- The exit code is 2 for a bad option or config, and 1 if the journal, the input or the output fails.
  A refused line doesn't change it.

## Limits
- An appraiser's helpers are stopped early if `--appraisal-timeout` runs out during their two seconds.
  What has been printed by then counts, so long as the appraiser itself had exited.
- A typed line is carried out even if the input ends just after its tag. So piped input that's cut off at
  `writeoff A1`, on its way to `writeoff A12`, writes off A1.
- All that follows a `#` on a report's line is ignored, and a bare CR doesn't end a line.
- A report doesn't say whose it is, so a mistyped tag can sell another shop's item.
- Nothing in a subfolder of the inbox is read. A folder in done/ with a report's name stops later reports
  of that name.
- A mistaken `delivered` can't be undone. One typed while the clock is behind makes its goods due early.
- Cutting `cage_size` doesn't seal a cage that it makes full.
- A large held item can wait for ever while later small ones pass it.
