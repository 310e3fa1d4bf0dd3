# Donation Depot Sorter

A worker for a charity's depot. A volunteer scans a donation, and is told at once which shop's cage
it goes in. Meanwhile the worker has possible valuables appraised, seals full or overdue cages and
prints their lists, and learns from the shops' sales. Unsold goods are sent on to other shops.

## Running it

Build it with `stet build`, and then run:

    tmp/main --config example/depot.json --data data --appraiser example/appraise

Here `>` marks what's typed. A line that begins with `*` is news, and one with `!` is a refusal.

    > scan R1 jewellery
    R1 -> side shelf
    > scan B1 books
    B1 -> cage 1 (high-street)
    > seal 1
    cage 1 (high-street) is sealed, with 1 item
    * cage 1 (high-street) is sealed, with 1 item
        B1  books
    > delivered 1
    cage 1 (high-street) is delivered, with 1 item
    > return B1
    B1 -> cage 2 (riverside)
    * R1 is on the side shelf, valued at 75.00
    * fetch R1 from the side shelf, and scan it
    > scan R1
    R1 -> auction

| Type | To |
|-|-|
| `scan TAG CATEGORY` | find a place for a donation. Add `valuable` to have it appraised first |
| `scan TAG` | find a place for an item from the side shelf or the holding shelf |
| `return TAG` | find a place for an item that a shop didn't sell |
| `pull TAG` | take an item out of an open cage, and put it on the holding shelf |
| `value TAG PRICE` | say what an item on the side shelf is worth |
| `sold TAG`, `writeoff TAG` | say that an item was sold, or is lost or broken |
| `seal CAGE`, `loaded CAGE`, `delivered CAGE` | seal a cage early, or say how far it has got |
| `where TAG`, `list CAGE`, `status`, `help` | look things up |

At the end of its input it finishes the appraisals and reports that are due, and exits. Ctrl-C stops
it at once. Either way, the next run carries on from the journal in `data`. After a crash, scan the
item in your hand again, since it may have been given a cage just before.

**Where an item goes.** Of the shops that haven't tried it and have room, to the one with the highest

    (recent sales in its category + 1) / (items of that category there or on the way + 1)
      × the share of the shop's space that's free

If none has room, it waits on the holding shelf, and the worker calls for it when one does.

**The appraiser** is any program that's given a tag and a category, and prints a price. It gets one
item at a time, for up to `--appraisal-timeout` (10m). Without one, a person types `value`.

**Sales reports** are files with a tag on each line, dropped in `data/sales/inbox`. One is read when
it has stayed the same for a second, so begin its name with a dot until a slow upload is complete. It
then moves to `data/sales/done`. Lines that couldn't be used are kept with their reasons in
`data/sales/refused`, and you can move that file to the inbox to try them again.

**The config** is read at each start. example/depot.json has every field.

| Field | Meaning | Default |
|-|-|-|
| `shops` | each shop's `space` for the depot's goods, in any unit. 0 sends it nothing | required |
| `categories` | the `size` of an item in that unit, and whether to always `appraise` it | 1, false |
| `cage_size` | how much a cage holds | 60 |
| `cage_wait_minutes` | how long after its first item a cage is overdue | 240 |
| `chances` | how many shops try an item before it's recycled | 3 |
| `recent_days` | how long a sale counts for | 28 |
| `auction_from` | the value from which an item goes to auction, and not to a shop | 50.00 |

## What's proved

These hold for the worker's records, whatever is scanned and in whatever order:
- An item is never put in a cage for a shop that has already had it.
- Nothing is sent to a shop unless it fits beside all that's on its shelves, in its cages and in vans.
- Until it's delivered, a cage's list has exactly the items that are recorded as being in it. Once
  it's sealed, the list never changes.
- A new donation that may be valuable goes to the side shelf. It can't leave before it's valued,
  unless it's written off.
- Nothing is recycled while it has a chance left. When an item is routed, it's recycled if it has
  none, and is only left on the holding shelf if no shop that's new to it has room.

## What's only tested

- Which of the possible shops is chosen, when cages are sealed, what goes to auction, and the words
  and lists that are printed. Besides examples, random weeks are compared with a plain model.
- That no answer or sale is forgotten. This is tested with simulated kills, power cuts and disk errors.
- The appraiser, the sales reports, the calls to fetch items, and that scans don't wait for any of them.

The journal is checked against the rules for lists and returns as it's replayed. It's never trimmed:
with a million items, a start took about a second and 460 MB, and a typical scan 2 ms.
