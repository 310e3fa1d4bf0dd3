# Donation Depot Sorter

A worker for a charity's depot. A volunteer scans a donation, and is told at once which shop's cage it
goes in. Meanwhile the worker has possible valuables appraised, seals full or overdue cages and prints
their lists, and learns from the shops' sales. Unsold goods are recalled, and sent on to other shops.

## Running it

Build it with `stet build`, and then run:

    tmp/main --config example/depot.json --data data --appraiser example/appraise

Here `>` marks what's typed. A line that begins with `*` is news, and one with `!` is a refusal.

    > scan R1 jewellery
    R1 -> side shelf
    > scan B1 books
    B1 -> cage 1 (high-street)
    > seal 1
    cage 1 (high-street) is sealed, with 1 item
    * cage 1 (high-street) is sealed, with 1 item
        B1  books
    > delivered 1
    cage 1 (high-street) is delivered, with 1 item
    > return B1
    B1 -> cage 2 (riverside)
    * R1 is on the side shelf, valued at 75.00
    * fetch R1 from the side shelf, and scan it
    > scan R1
    R1 -> auction

| Type | To |
|-|-|
| `scan TAG CATEGORY` | find a place for a donation. Add `valuable` to have it appraised first |
| `scan TAG` | find a place for an item from the side shelf or the holding shelf |
| `return TAG` | find a place for an item that a shop didn't sell |
| `pull TAG` | take an item out of an open cage, and put it on the holding shelf |
| `value TAG PRICE` | say what an item on the side shelf is worth |
| `sold TAG`, `writeoff TAG` | say that an item was sold, or is lost or broken |
| `seal CAGE`, `loaded CAGE`, `delivered CAGE` | seal a cage early, or say how far it has got |
| `divert CAGE SHOP` | send a cage that's sealed or on a van to another shop, and print its list |
| `recall SHOP` | put all that's due back from a shop on a new recall, and print it |
| `keep TAG` | let a shop keep a recalled item, whose days then start again |
| `close RECALL` | say that the van has been unloaded, so all that's still on the recall is missing |
| `where TAG`, `list CAGE`, `check RECALL`, `status`, `help` | look things up |

At the end of its input it finishes the appraisals and reports that are due, and exits. Ctrl-C stops it
at once. Either way, the next run carries on from the journal in `data`. After a crash, scan the item
in your hand again, since it may have been given a cage just before. A recall may have been made just
before too, and `status` shows it.

**Where an item goes.** Of the shops that haven't tried it and have room, to the one with the highest

    (recent sales in its category + 1) / (items of that category there or on the way + 1)
      × the share of the shop's space that's free

If none has room, it waits on the holding shelf, and the worker calls for it when one does. A
returned item is recycled once it has used up its `chances`, or every shop has either tried it or is
too small to hold it even when empty. A shop that's full, or closed with a `space` of 0, is waited for.
So **take a shop that has closed for good out of the config**, once its goods have been diverted,
returned, sold or written off, or are missing.

**Diverting a cage.** Nobody unpacks it. It keeps its number and its stage, and is then the new shop's
cage in every way. The old shop gets its space back, and hasn't tried the goods. They keep the sizes at
which they were packed, and have to fit in the new shop's free space both at those and at today's. A
divert is also refused if the new shop has already tried any item in the cage.

**Recalls.** An item is due back once it has been on sale for its `shelf_days`, counted from the UTC
day when its cage was marked `delivered`, or when it was last kept. Delivered on the 1st with 14, it's
due from the 15th. `status` says how many are due in each shop, and lists the recalls that still have
items.

A recalled item is still on sale, and takes its shop's space. It leaves the recall when it's returned,
sold, written off or kept. So `return` all that came on the van, and then `close` the recall: the rest
is missing, and its space is freed. If a missing item turns up, `return`, `sold`, `writeoff` and sales
reports treat it as on sale at that shop.

**The appraiser** is any program that's given a tag and a category, and prints a price. It gets one
item at a time, for up to `--appraisal-timeout` (10m). Without one, a person types `value`. If an
item on the side shelf is then scanned as another category, it waits to be valued again, unless its
latest value was typed by a person.

**Sales reports** are files with a tag on each line, dropped in `data/sales/inbox`. One is read when
it has stayed the same for a second, so begin its name with a dot until a slow upload is complete. It
then moves to `data/sales/done`. Lines that couldn't be used are kept with their reasons in
`data/sales/refused`, and you can move that file to the inbox to try them again.

A report can have up to **10,000,000 bytes**. A larger one isn't read, and sells nothing. Once it has
stopped changing, it's moved as it is to `data/sales/refused`, where it replaces any file of the same
name, and the worker says so.

**The config** is read at each start. example/depot.json has every field.

| Field | Meaning | Default |
|-|-|-|
| `shops` | each shop's `space` for the depot's goods, in any unit. 0 sends it nothing | required |
| `categories` | the `size` of an item in that unit, whether to always `appraise` it, and its own `shelf_days` | 1, false, the general one |
| `cage_size` | how much a cage holds | 60 |
| `cage_wait_minutes` | how long after its first item a cage is overdue | 240 |
| `chances` | how many shops try an item before it's recycled | 3 |
| `recent_days` | how long a sale counts for | 28 |
| `auction_from` | the value from which an item goes to auction, and not to a shop | 50.00 |
| `shelf_days` | how many days a shop has an item before it's due back, from 0 | never due |

## What's proved

These hold for the worker's records, whatever is scanned, in whatever order and with any config:
- **Returns.** An item is never put in a cage for a shop that has already had it, or diverted to one,
  even if it went missing there. A shop is known by its name, so this doesn't follow one that's renamed.
- **Space.** Nothing is sent to a shop unless it fits beside all that's on its shelves, in its cages
  and in vans. It's packed at the size that the config now gives its category, if that's still there,
  and counts at that size until it leaves or goes missing.
- **Lists.** Until it's delivered, a cage's list has exactly the items that are recorded as being in
  it. Once it's sealed, the list never changes. A scan moves no item but the one that's scanned.
- **Diverts.** `divert` works just when the cage is sealed or on a van, the shop is another one in the
  config that has tried none of its items, and they fit there at both their packed sizes and today's.
  Otherwise it changes nothing. The goods' space moves from the old shop to the new one, which isn't
  overfilled. Their sizes and chances, the cage's stage and list, and every other item and cage stay as
  they were. Which reason a refusal gives is only tested.
- **Valuables.** A new, pulled or held item that's scanned as `valuable` goes to the side shelf. It
  can't leave before it's valued, unless it's written off. Nothing is put in a cage or recycled if
  it's valued at `auction_from` or more, or has no value though its category is always appraised.
  Nothing goes to auction for less. If an item's category is corrected on the side shelf, the
  appraiser's value is dropped and it waits again, but a person's stands. The value itself is taken on
  trust, and that it's put down to whoever gave it is only tested.
- **Chances.** An item's chances are used up by just the shops that sent it back, one each. Nothing is
  recycled before any shop has tried it, or while it has a chance left and some shop that's new to it
  is closed or big enough.
- **Every item gets a place.** A scan of a new or shelved item is accepted if its category is known,
  and so is a return of one that's on sale or missing. Unless it's for the side shelf or auction, the
  item is recycled if it has no chance left, and is only held if no shop that's new to it has room. One
  that no shop has tried is held even if it's too big for them all.
- **Recalls.** `recall` takes all that's due in that shop by today's config, and nothing else. The days
  are counted from the date that was recorded for the item's delivery to that shop, or for its last
  `keep` there. That a delivery is recorded with the right time is only tested. An item is on one
  recall at most, and only joins it as it's made. `keep` works for just the recalled items. It takes
  one off its recall and restarts its days, and changes nothing else about it.
- **Missing items.** `close` makes all that's on the recall missing, and touches no other item. A
  recalled item takes its shop's space until it's returned, sold, written off or missing, and frees
  none when it turns up. A missing item stays as it is until it's sold, written off or returned.

These are proved of one step each. That the steps are joined up rightly is only tested.
- Given the sales that were recorded, the shop that's picked has the highest score by the formula
  above, in floating point. Recording the sales, and breaking a tie, are only tested.
- The items that are picked for fetching include every valued one on the side shelf, every
  returned one that has no shop left to wait for, and none that could only go back on its shelf at
  today's size. Which held items get the free space, and that each one that's picked is called for,
  are only tested.
- The worker prints a round's text only after the journal has accepted that round's entries, and
  files a report that it has read only after that. That the desk hands over every entry is only tested.
- Opening or filing a report never asks to load more than 10,000,000 bytes of a file. That one of that
  size is read, and that a larger one is moved and announced, are only tested.

## What's only tested

- When cages are sealed, the words, counts and lists that are printed, the reading of what's typed, and
  that a missing item can be sold or written off. Besides examples, random weeks run through the whole
  program, with corrected labels, appraisals, recalls, diverts, restarts, power cuts and edits to the
  config. All that it prints is compared with a plain model.
- That no answer or sale is forgotten, and that a restart keeps their dates. This is tested with
  simulated kills, power cuts and disk errors. The log under the journal, server/wal, is trusted.
- That the appraiser's price is for the category that the item has when the price comes, that a report
  is read only once it has stopped changing, and that both are finished at the end of the input.
- The rest of the appraiser and the reports, and that scans don't wait for them. A report is loaded and
  filed in one go, which held up a scan for about 0.1 s at a million lines, and 0.5 s at five million,
  the most that the limit allows. A file of 200 MB held one up for under 0.01 s.
- How long recalls take. A scan waits for the command before it. With a million items on sale in one
  shop, `status` took under 0.2 s, `check` of them all 1 s, and `recall` or `close` of them all 2 s and
  630 MB.
- How long a divert takes. For a cage of a million items it took under 1 s and 450 MB.

## What's checked as it runs

- A start is refused if the config is invalid, or leaves out a shop that has goods.
- The journal is checked against the rules for lists, returns, recalls and the side shelf as it's
  replayed, but not against those that depend on the config. It's never trimmed: with a million items,
  a start took about a second and 475 MB, and a typical scan 2 ms.
- The proofs are about calls that return. If the depot ever decided on something that its records
  rule out, the worker would stop before saving or printing that round.
