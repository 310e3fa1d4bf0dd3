# Donation Depot Sorter

A worker for a charity's depot. A volunteer scans a donation, and is told at once which shop's cage it
goes in. Meanwhile the worker has possible valuables appraised, seals full or overdue cages and prints
their lists, and learns from the shops' sales. Unsold goods are recalled, and sent on to other shops.

## Running it

Build it with `stet build`, and then run:

    tmp/main --config example/depot.json --data data --appraiser example/appraise

Here `>` marks what's typed. A line that begins with `*` is news, and one with `!` is a refusal.

    > scan R1 jewellery
    R1 -> side shelf
    > scan B1 books
    B1 -> cage 1 (high-street)
    > seal 1
    cage 1 (high-street) is sealed, with 1 item
    * cage 1 (high-street) is sealed, with 1 item
        B1  books
    > delivered 1
    cage 1 (high-street) is delivered, with 1 item
    > return B1
    B1 -> cage 2 (riverside)
    * R1 is on the side shelf, valued at 75.00
    * fetch R1 from the side shelf, and scan it
    > scan R1
    R1 -> auction

| Type | To |
|-|-|
| `scan TAG CATEGORY` | find a place for a donation. Add `valuable` to have it appraised first |
| `scan TAG` | find a place for an item from the side shelf or the holding shelf |
| `return TAG` | find a place for an item that a shop didn't sell |
| `pull TAG` | take an item out of an open cage, and put it on the holding shelf |
| `value TAG PRICE` | say what an item on the side shelf is worth |
| `sold TAG`, `writeoff TAG` | say that an item was sold, or is lost or broken |
| `seal CAGE`, `loaded CAGE`, `delivered CAGE` | seal a cage early, or say how far it has got |
| `divert CAGE SHOP` | send a cage that's sealed or on a van to another shop, and print its list |
| `recall SHOP` | put all that's due back from a shop on a new recall, and print it |
| `keep TAG` | let a shop keep a recalled item, whose days then start again |
| `close RECALL` | say that the van has been unloaded, so all that's still on the recall is missing |
| `where TAG`, `list CAGE`, `check RECALL`, `status`, `help` | look things up |

At the end of its input it finishes the appraisals and reports that are due, and exits. Ctrl-C stops it
at once. Either way, the next run carries on from the journal in `data`. After a crash, scan the item
in your hand again, since it may have been given a cage just before. A recall may have been made just
before too, and `status` shows it.

**Where an item goes.** Of the shops that haven't tried it and have room, to the one with the highest

    (recent sales in its category + 1) / (items of that category there or on the way + 1)
      × the share of the shop's space that's free

If none has room, it waits on the holding shelf, and the worker calls for it when one does. A
returned item is recycled once it has used up its `chances`, or every shop has either tried it or is
too small to hold it even when empty. A shop that's full, or closed with a `space` of 0, is waited for.
So **take a shop that has closed for good out of the config**, once its goods have been diverted,
returned, sold or written off, or are missing.

**Space.** An item in a cage, a van or a shop counts against that shop at the larger of its packed size and
the size that the config now gives its category. If that has left the config, the packed size stands. So
after a size is raised, `status` may say `60 of 40 space taken`. Nothing is taken back, but the shop is
sent no more until there's room. Cages fill by packed sizes.

**Diverting a cage.** Nobody unpacks it. It keeps its number and its stage, and is then the new shop's
cage in every way. The old shop gets its space back, and hasn't tried the goods. They have to fit in
the new shop's free space, each at the larger of its packed size and today's. A divert is also refused if
the new shop has already tried any item in the cage.

**Recalls.** An item is due back once it has been on sale for its `shelf_days`, counted from the UTC
day when its cage was marked `delivered`, or when it was last kept. Delivered on the 1st with 14, it's
due from the 15th. `status` says how many are due in each shop, and lists the recalls that still have
items.

A recalled item is still on sale, and takes its shop's space. It leaves the recall when it's returned,
sold, written off or kept. So `return` all that came on the van, and then `close` the recall: the rest
is missing, and its space is freed. If a missing item turns up, `return`, `sold`, `writeoff` and sales
reports treat it as on sale at that shop.

**The appraiser** is any program that's given a tag and a category, and prints a price. It gets one
item at a time, for up to `--appraisal-timeout` (10m). What its helpers print, such as a `tee` that keeps
a log, counts too, for up to **two seconds** after the appraiser itself exits, within that timeout. Any
that are left are then stopped. Without an appraiser, a person types `value`.

If an item on either shelf is scanned as another category, and its latest value was the appraiser's, it
waits on the side shelf to be valued afresh.

**Sales reports** are files with a tag on each line, dropped in `data/sales/inbox`. One is read when
it has stayed the same for a second, so begin its name with a dot until a slow upload is complete. It
then moves to `data/sales/done`. Lines that couldn't be used are kept with their reasons in
`data/sales/refused`, and you can move that file to the inbox to try them again.

**If an upload stalls** for over a second under a name with no dot, the part that has come is read as
a report. If that ends in a tag with nothing at all after it, and a longer tag that has been scanned
begins the same way, the line is refused. It's kept as `# A1 may have been cut short`, so trying it again
sells nothing. A whole report with no line end after its last tag can be refused in the same way.

A stall can still lose that line's sale and all the sales after it, and nothing says so unless the line
is refused. Those items stay on sale. To recover them, put the whole report in the inbox again, with a
line end after its last tag, or type `sold` for each. Repeating a sale in a report does no harm. The copy
in `done` may be whole, if the upload went on into it, but check it against the shop's. Don't resume an
upload into a new file, since the tail of a tag could then be read as another tag.

A report can have up to **10,000,000 bytes**. A larger one isn't read, and sells nothing. Once it has
stopped changing, it's moved as it is to `data/sales/refused`, where it replaces any file of the same
name, and the worker says so.

**If the journal has been cut short,** as by a broken copy, the worker says so on standard error, once,
and starts with what's left. The latest scans are then forgotten, and their cages' numbers may be used
again, so compare the cages with their lists before you go on. A journal that has lost even its two-line
heading is refused as damaged.

The worker can tell because `data/journal.count` says how many saves the journal had, so copy the whole
folder, and stop the worker first. **These losses can't be noticed:**
- Restoring an older copy of the whole folder, or of the journal together with its count.
- A cut at a line's end if the count is missing or damaged too. An earlier version's data has no count
  until this version first starts on it.
- A cut at a line's end that loses only saves that the count missed. Those are the last before a kill, the
  last few before a power cut, and any by an earlier version. The next start brings the count up to date.

**The config** is read at each start. example/depot.json has every field.

| Field | Meaning | Default |
|-|-|-|
| `shops` | each shop's `space` for the depot's goods, in any unit. 0 sends it nothing | required |
| `categories` | the `size` of an item in that unit, whether to always `appraise` it, and its own `shelf_days` | 1, false, the general one |
| `cage_size` | how much a cage holds | 60 |
| `cage_wait_minutes` | how long after its first item a cage is overdue | 240 |
| `chances` | how many shops try an item before it's recycled | 3 |
| `recent_days` | how long a sale counts for | 28 |
| `auction_from` | the value from which an item goes to auction, and not to a shop | 50.00 |
| `shelf_days` | how many days a shop has an item before it's due back, from 0 | never due |

## What's proved

These rules hold for the worker's records, whatever is typed, in whatever order and with any config:
- **Returns.** An item is never put in a cage for a shop that has already had it, or diverted to one,
  even if it went missing there. A shop that's renamed counts as a new one.
- **Space.** Nothing is sent or diverted to a shop unless all of the depot's goods then fit there: those on
  its shelves, in its cages and in vans, each at the larger of its packed size and today's. An item is
  packed at the size that the config gives its category then, or at its last size if the category has
  been removed. It counts until it leaves or goes missing.
- **Lists.** Until it's delivered, a cage's list has exactly the items that are recorded as being in
  it. Once it's sealed, the list never changes. A scan moves no item but the one that's scanned.
- **Diverts.** `divert` works if all of these hold, and otherwise changes nothing:
  - The cage is sealed or on a van.
  - The shop is another one in the config, and has tried none of the cage's items.
  - The goods fit in its free space, each at the larger of its packed size and today's.

  The goods then take the new shop's space, without overfilling it, and free the old one's. They keep
  their sizes and chances, the cage keeps its stage and list, and no other item or cage changes.
- **Valuables.** A new, pulled or held item that's scanned as `valuable` goes to the side shelf, and
  stays until it's valued or written off. If its category is corrected there, a person's value stands.
  The appraiser's is dropped on either shelf, and the item waits again. Nothing is put in a cage, auctioned
  or recycled on a price that the appraiser gave while it had another category. The value itself is taken
  on trust.
- **Auction.** Nothing goes to auction for less than `auction_from`. Nothing is put in a cage or recycled
  if it's valued at that or more, or if its category is always appraised and it has no value. An edit to
  the config doesn't reach goods that are already in a cage, which can still be delivered or diverted.
- **Chances.** Each shop that sends an item back uses up one of its chances, and nothing else does.
  An item is recycled only after some shop has sent it back, and only if it has no chance left or
  every shop has tried it or is too small for it. A closed shop doesn't count as too small.
- **Every item gets a place.** A scan of a new or shelved item is accepted if its category is known,
  and so is a return of one that's on sale or missing. Unless it's for the side shelf or auction, the
  item is recycled if the rule for chances allows that. Otherwise it goes in a cage, or on the holding
  shelf if no shop that's new to it has room. One that no shop has tried is held even if it's too big
  for them all.
- **Recalls.** `recall` takes all that's due in that shop by today's config, and nothing else. The days
  are counted from the recorded date of the item's delivery to that shop, or of its last `keep` there.
  An item is never on two recalls, and never joins one later. It takes its shop's space until it's
  returned, sold, written off or missing. `keep` works only for a recalled item. It takes the item off
  its recall and restarts its days, and changes nothing else about it.
- **Missing items.** `close` makes all that's on the recall missing, and touches no other item. A missing
  item stays as it is until it's sold, written off or returned, and that frees no more space.

These are each proved of one part of the worker. That the parts are joined up rightly is only tested.
- **Choosing a shop.** Given the sales that were recorded, the shop that's picked has the highest score
  by the formula above, apart from rounding. Recording the sales, and breaking a tie, are only tested.
- **Fetching.** Every valued item on the side shelf is picked to be fetched, and so is every returned
  one on the holding shelf that has no shop left to wait for. None is picked that could only go back on
  its shelf. Which held items get the free space is only tested.
- **Saving.** An answer is printed only after the journal has accepted the changes that go with it. That
  every change is handed over and written rightly is only tested. It's also only tested that a report's
  sales are saved before it moves to `done`.
- **Large reports.** Opening or filing a report never asks to load more than 10,000,000 bytes of a file.
  That one of that size is read, and that a larger one is moved and announced, are only tested.

**Where the proofs stop.** These gaps apply to all of the rules.
- They're about the records. Reading what's typed, printing the answer or the reason for a refusal, and
  getting the same records back after a restart are only tested.
- No command can break a rule. But that `sold`, `writeoff`, `pull`, `seal`, `loaded` and `delivered` record
  the right thing is only tested. So are the times of sales and deliveries, and who gave a value.
- They don't rule out a crash, even where a rule says that a command works or is accepted. Each decision
  is checked against the records as it's made, and if they rule it out, the worker stops without saving
  or printing it.

## What's only tested

- When cages are sealed, the words, counts and lists that are printed, the reading of what's typed, and
  that a missing item can be sold or written off. Besides examples, random weeks run through the whole
  program, with corrected labels, appraisals, recalls, diverts, restarts, power cuts and edits to the
  config. All that it prints is compared with a plain model.
- That no answer or sale is forgotten, and that a restart keeps their dates. This is tested with
  simulated kills, power cuts and disk errors. The log under the journal, server/wal, is trusted.
- That a start warns if a cut to the journal has lost a save, and that no stop, kill, power cut or disk error
  causes that warning.
- That the appraiser's price is for the category that the item has when the price comes, that a report
  is read only once it has stopped changing, and that both are finished at the end of the input.
- That a report of scanned tags, wherever it's cut off, sells no item that the whole report doesn't name.
  Random reports are cut at every byte.
- That what an appraiser's helpers print is heard, and that they're then stopped. This uses real programs.
- The rest of the appraiser and the reports, and that scans don't wait for them. A report is loaded and
  filed in one go, which held up a scan for about 0.1 s at a million lines, and 0.5 s at five million,
  the most that the limit allows. A file of 200 MB held one up for under 0.01 s, and checking a bare last
  tag against a million items for under 0.05 s.
- How long recalls take. A scan waits for the command before it. With a million items on sale in one
  shop, `status` took under 0.2 s, `check` of them all 1 s, and `recall` or `close` of them all 2 s and
  630 MB.
- How long a divert takes. For a cage of a million items it took under 1 s and 450 MB.

## What's checked as it runs

- A start is refused if the config is invalid, or leaves out a shop that has goods.
- The journal is checked against the rules for lists, returns, recalls and the side shelf as it's
  replayed, but not against those that depend on the config. It's never trimmed: with a million items,
  a start took about a second and 475 MB, and a typical scan 2 ms.
