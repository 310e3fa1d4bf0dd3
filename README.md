# Donation Depot Sorter

This program runs a charity's depot. A volunteer scans a donation, and is told at once which shop's cage
to put it in. The program picks the shop that's likeliest to sell the item, and learns from the shops'
sales. It also has possible valuables appraised, seals full or overdue cages and prints their lists, and
finds another shop for goods that come back unsold.

## Trying it

Build the program, and give it some scans. It keeps its records in the folder `data`, which doesn't exist yet.

    stet build
    tmp/main --config example/depot.json --data data <<END
    scan B1 books
    scan R1 jewellery
    seal 1
    delivered 1
    return B1
    END

After a note on standard error that it has started a new journal, it prints this:

    B1 -> cage 1 (high-street)
    R1 -> side shelf
    cage 1 (high-street) is sealed, with 1 item
    * cage 1 (high-street) is sealed, with 1 item
        B1  books
    cage 1 (high-street) is delivered, with 1 item
    B1 -> cage 2 (riverside)

The book came back unsold, so it goes to another shop. The jewellery is waiting to be valued. The first
command below runs a sample appraiser, which takes 20 seconds, and the second scans the item again.

    tmp/main --config example/depot.json --data data --appraiser example/appraise < /dev/null
    echo 'scan R1' | tmp/main --config example/depot.json --data data

They print two lines each:

    * R1 is on the side shelf, valued at 75.00
    * fetch R1 from the side shelf, and scan it
    * fetch R1 from the side shelf, and scan it
    R1 -> auction

## Daily work

Leave the program running, and type or scan a line at a time. A line that it begins with `*` is news, and
one with `!` is a refusal. At the end of its input (Ctrl-D), it finishes the appraisals and reports that are
due, and exits. Ctrl-C stops it at once. Either way, the next run carries on where it left off.

| Type | To |
|-|-|
| `scan TAG CATEGORY` | find a place for a donation. Add `valuable` to have it appraised first |
| `scan TAG` | find a place for an item from the side shelf or the holding shelf |
| `return TAG` | find a place for an item that a shop didn't sell |
| `pull TAG` | take an item out of an open cage, and put it on the holding shelf |
| `value TAG PRICE` | say what an item on the side shelf is worth |
| `sold TAG`, `writeoff TAG` | say that an item was sold, or is lost or broken |
| `seal CAGE`, `loaded CAGE`, `delivered CAGE` | seal a cage early, or say how far it has got |
| `divert CAGE SHOP` | send a cage that's sealed or on a van to another shop, without unpacking it |
| `recall SHOP` | put all that's due back from a shop on a new recall, and print it |
| `keep TAG` | let a shop keep a recalled item, whose days then start again |
| `close RECALL` | say that the van has been unloaded, so all that's still on the recall is missing |
| `where TAG`, `list CAGE`, `check RECALL`, `status`, `help` | look things up |

**Choosing a shop.** Of the shops that have room and haven't tried an item, it goes to the one with the highest

    (recent sales in its category + 1) / (items of that category there or on the way + 1)
      × the share of the shop's space that's free

If none has room, it waits on the holding shelf until the program calls for it. A returned item is recycled
once it has used up its `chances`, or every shop has either tried it or is too small for it even when empty.

**Valuables** wait on the side shelf for the appraiser, or for a person to type `value`. The appraiser is any
program that's given a tag and a category, and prints a price. It gets one item at a time, for up to
`--appraisal-timeout`, which is ten minutes unless you set it.

**Sales reports** are files with a tag on each line. Drop them in `data/sales/inbox`. One is read when it has
stayed the same for a second, so **begin its name with a dot until its upload is complete**. It then moves to
`data/sales/done`. Lines that couldn't be used are kept with their reasons in `data/sales/refused`, and you
can move that file to the inbox to try them again.

**Recalls.** An item is due back once it has been on sale for its `shelf_days`. With 14, one that's delivered
on the 1st is due from the 15th. `status` says how many are due in each shop, and lists the unfinished recalls.
Type `recall` for the shop, `return` all that comes on the van, and then `close` the recall. If a missing item
turns up, it can still be returned, sold or written off.

## The config

The config is read at each start. example/depot.json has every field.

| Field | Meaning | Default |
|-|-|-|
| `shops` | each shop's `space` for the depot's goods, in any unit. 0 means that it's closed | required |
| `categories` | the `size` of an item in that unit, whether to always `appraise` it, and its own `shelf_days` | 1, false, the general one |
| `cage_size` | how much a cage holds | 60 |
| `cage_wait_minutes` | how long after its first item a cage is overdue | 240 |
| `chances` | how many shops try an item before it's recycled | 3 |
| `recent_days` | how long a sale counts for | 28 |
| `auction_from` | the value from which an item goes to auction, and not to a shop | 50.00 |
| `shelf_days` | how many days a shop has an item before it's due back, from 0 | never due |

Returned goods wait for a shop that's full or closed. So **take a shop that has closed for good out of the
config**, once its goods have been diverted, returned, sold or written off, or are missing. The program won't
start if the config is invalid, or leaves out a shop that still has goods.

Goods count against a shop at the larger of their packed size and today's. So after you raise a size, `status`
may say `60 of 40 space taken`. Nothing is taken back, but the shop is sent no more until there's room.

## What's proved

These rules hold for the program's records, whatever is typed and with any config.
- **Returns.** An item is never put in a cage for a shop that has already had it, or diverted to one, even
  if it went missing there. A shop that's renamed counts as a new one.
- **Space.** Nothing is sent or diverted to a shop unless all of its goods then fit, counting those in cages
  and vans, each at the larger of its packed size and today's. An item is packed at the size that the config
  then gives it, and counts until it leaves the shop or goes missing.
- **Lists.** Until it's delivered, a cage's list has exactly the items that are recorded as being in it.
  Once it's sealed, the list never changes. A scan moves no item but the one that's scanned.
- **Diverts.** A divert works just when the cage is sealed or on a van, and the other shop has room and has
  tried none of its items. It moves the cage, its goods and their space to that shop, and changes nothing else
  about any cage or item.
- **Valuables.** A new or held item that's scanned as `valuable` stays on the side shelf until it's valued or
  written off. If its category is corrected there, a person's value stands. Nothing is put in a cage,
  auctioned or recycled on a price that the appraiser gave for another category.
- **Auction.** Nothing goes to auction for less than `auction_from`. Nothing is put in a cage or recycled if
  it's valued at that or more, or if its category is always appraised and it has no value. An edit to the
  config doesn't reach goods that are already in a cage.
- **Every item gets a place.** A scan of a new or shelved item is accepted if its category is known, and so
  is a return of one that's on sale or missing. It's held only if no shop that's new to it has room.
- **Chances.** Only a return uses up a chance. Unless it's for the side shelf or auction, a returned item is
  recycled just when it has no chance or no shop left. Nothing is recycled before a shop has tried it.
- **Recalls.** A recall takes all that's due in its shop by the recorded dates, and nothing else, then or
  later. An item is never on two. `keep` only takes an item off its recall and restarts its days. `close` makes
  just the rest missing, and they stay so until they're sold, written off or returned.

These are each proved of one part of the program. That the parts are joined up rightly is only tested.
- **Choosing a shop.** Given the recorded sales, the chosen shop has the highest score, apart from rounding.
- **Fetching.** Every valued item on the side shelf is called for, and so is every returned one that's held
  with no shop left to wait for. None is called for that could only go back on its shelf.
- **Saving.** An answer is printed only after the journal has accepted the changes that were handed to it.
- **Large reports.** Opening or filing a report never asks to load more than 10,000,000 bytes of a file.

The proofs don't rule out a crash, even where they say that a command works. Each decision is checked against
the records as it's made, and if they rule it out, the program stops without saving or printing it. Each start
also checks the journal against the rules that don't depend on the config.

## What's only tested

Everything else is only tested. Besides examples, random weeks run through the whole program, and all that it
prints is compared with a plain model. Other tests simulate kills, power cuts and disk errors. They check that:
- Typed lines are read rightly, and the right words, counts and lists are printed.
- `sold`, `writeoff`, `pull`, `seal`, `loaded` and `delivered` record the right thing, with the right date, and
  each value is recorded as a person's or the appraiser's. The value itself is taken on trust.
- Cages are sealed on time, ties between shops are broken rightly, and the right held items get free space.
- A restart brings back every answer and sale. The library under the journal, server/wal, is trusted.
- A start warns if a cut to the journal has lost a save, and a kill or a power cut never causes that warning.
- The appraiser's price is for the item's present category, and the processes that it leaves are stopped.
- A report is read once it has stopped changing, and filed once its sales are saved. One that's too large is
  turned away. A report of scanned tags that's cut off at any byte sells nothing that the whole one doesn't name.
- Scans don't wait for the appraiser or for a report, and both are finished at the end of the input.

`stet prove --thorough` and `stet test --thorough --scripts` run all of this. The tests of the whole program
are in src/end_to_end/, with a file for each subject, and the scripts in test/ try the built program.

## When something goes wrong

**After a crash,** scan the item in your hand again, since it may have been given a cage just before. A recall
may have been made just before too, and `status` shows it.

**If an upload stalls** for over a second under a name with no dot, the part that has come is read as a report.
If that ends in a bare tag that begins a longer scanned one, the line is refused as `# A1 may have been cut
short`, so trying it again sells nothing. A whole report with no last line end can be refused in the same way.

A stall can lose that line's sale and all those after it, and nothing says so unless the line is refused. Put
the whole report in the inbox again, with a line end after its last tag, or type `sold` for each. Repeating a
sale does no harm. The copy in `done` may be whole, but check it against the shop's. Don't resume an upload
into a new file, since the tail of a tag could be read as another tag.

**If the journal has been cut short,** as by a broken copy, the program says so once on standard error, and
starts with what's left. The latest scans are forgotten, and their cages' numbers may be used again, so compare
the cages with their lists. A journal that has lost even its two-line heading is refused as damaged.

**To make a backup,** stop the program and copy the whole of `data`, since `data/journal.count` is how it
notices a cut. It can't notice these losses:
- An older copy of the whole folder is restored, or of the journal together with its count.
- The journal is cut at a line's end, and the count is missing or damaged too. An earlier version's data has
  no count until this version first starts on it.
- A cut at a line's end loses only saves that the count missed. Those are the last before a kill, the last
  few before a power cut, and any by an earlier version. The next start brings the count up to date.

## Limits

- A mistaken `delivered`, `sold` or `writeoff` can't be undone. After either of the last two, the item needs
  a new tag, which forgets the shops that have tried it.
- A report doesn't say whose it is, so a mistyped tag can sell another shop's item.
- Piped input that's cut off at `writeoff A1`, on its way to `writeoff A12`, writes off A1.
- A large held item can wait for ever while later small ones pass it.
- A report can have up to 10,000,000 bytes. A larger one sells nothing. Once it has stopped changing, it's
  moved to `data/sales/refused`, where it replaces any file of the same name, and the program says so.
- What an appraiser's helpers print, such as a `tee` that keeps a log, counts for two seconds after the appraiser
  exits, or until `--appraisal-timeout` runs out if that's sooner. They're then stopped.
- The journal is never trimmed, and a scan waits for the command before it. These costs were measured:

| Job | Cost |
|-|-|
| A start, with a million items | about 1 s and 475 MB |
| A typical scan, with a million items | 2 ms |
| `status`, with a million items on sale | under 0.2 s |
| `check` of a million items | 1 s |
| `recall` or `close` of a million items | 2 s and 650 MB |
| `divert` of a million items | under 1 s, and about 450 MB |
| Loading or filing a report | a scan waits 0.1 s at a million lines, and 0.5 s at five million, the most that fit |
| Turning away a file of 200 MB | a scan waits under 0.01 s |
| Checking a report's bare last tag against a million items | a scan waits under 0.05 s |

NOTES.md has the finer rules.
