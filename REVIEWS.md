# Reviews

## 2027-01-08, after diverts (at 3200003)

One small bug, and none in routing, diverts or recalls.

### Tried, with the built program
- 384,000 random commands over 3,200 starts, each with an edited config, against a model written for this
  review. They had 4,280 diverts, and every kind of command that changes something but `writeoff`.
  No answer differed. The clock wasn't moved, so due dates were only tried on the day of delivery.
- Extreme numbers and repeated or misspelt keys in the config, odd prices, and a typed line of 50 MB.
- Reports with odd names, line ends and encodings, at the size limit and a byte over, behind links, and
  3,000 at once. A scan waited 0.05 s at most during 100,000 sales with 100,000 items held.
- The journal cut at every byte, with each byte changed, and removed or replaced while in use. Two workers,
  a kill after a divert, a full output, and the worker piped into itself.
- Appraisers that hang, flood, read the input, ignore signals or leave a child behind.
- Diverting, recalling and closing a million items, and then a restart. Each run took under 5 s.

### Bug
1. **A journal that's cut short at the end of a line loses scans with no warning.**
   - Input: with shops north and south, of 10 each, type `scan A1 books` in one run and `scan A2 books` in
     the next, which says `A2 -> cage 2 (south)`. Keep just the first four lines of `data/journal.0`
     (`head -n 4`), as a broken copy might. Start again, and type `scan A3 books` and `seal 2`.
   - Right answer: a warning on standard error. NOTES.md says "If the journal has been cut short, the worker
     says so", and it does when the cut is inside a line.
   - What it did: printed nothing on standard error, and exited with 0. A2 "has never been scanned", and
     cage 2 is sealed with only A3 on its list, though A2 is in it too.

### For the owner to decide
Each was seen. All look deliberate, but could hurt. The worst is first.
1. **A stalled upload can sell the wrong item, for good.** I wrote `A2`, a new line and `A1` to a report,
   paused for 3.5 s, and finished with `2`, a new line and `A3`. A1 was sold, and A12 and A3 weren't. The
   worker said `2 sold, 0 already known, 0 refused`, and the copy in done/ is whole, so nothing shows the
   mistake. README.md's only guard is a dot before the name. Should a last line with no line end be refused?
2. **Everything after a `#` in a report is ignored, and no page says so.** The line `#A1` is neither sold
   nor refused, and `A2 # not sold after all` sells A2. A report with bare CRs for line ends that begins
   with a `#` heading gives `0 sold, 0 already known, 0 refused`.
3. **Diverts can overfill a shop after a size is corrected.** Two cages each have a sofa packed at 3. Sofas
   are then corrected to 30. Both diverts to an empty shop of 40 are accepted, and so is a scan of a third
   sofa: `36 of 40 space taken`, for goods that need 90. Each is checked at today's size, but the diverted
   ones then count at 3, as the ticket asks.
4. **One returned item can strand a whole cage** (open in NOTES.md). North has tried B1, which is sealed in
   a cage with new goods for south, and south shuts. The divert to north is refused, and so are `pull B1`
   and `writeoff B1`. That leaves delivering and returning it all, which the ticket wanted to end.
5. **A valuable can be diverted to a shop** (open in NOTES.md). An item valued at 40.00 is packed, and
   `auction_from` is cut to 30. The divert is accepted without a word about it.
6. **Reports of the same name replace each other.** An oversized `north` wiped out the refused sales that
   were waiting in refused/north. And retrying refused lines, as README.md advises, replaced the shop's
   own report in done/.
7. **A held item keeps the appraiser's price for another category.** One that was valued at 8.50 as a book,
   held, and then scanned as a sofa went to a shop, though the appraiser gives sofas 75.00.
8. **A report in a subfolder of the inbox, or a link to one, is ignored without a word.** If the inbox is
   itself a link to a folder outside `data`, no report is read, and only standard error says so.

## 2027-01-08, a second look (at bf7d9fc)

One small bug, in running the appraiser. This review looked where the one above didn't, and that one's bug
and questions are still open.

### Tried, with the built program
- The clock and `writeoff`: 123,000 random commands over 500 starts, with edited configs and kills, against
  a new model. The clock was moved 15,000 times: to either side of midnight and of a cage's deadline, backwards,
  and into 2038 and 2100, in three time zones. They had 5,248 overdue cages, 834 recalls and 3,283 write-offs.
  No answer differed, and every call to fetch was for an item that could move on.
- A disk error or a kill at each of 29 system calls, in a run with a scan and a report, and a journal that
  couldn't grow. No answer or sale was lost, though a report's refused lines can then be listed twice.
- 100 journals written by four earlier builds, a new journal given to an old build, and either journal file
  removed or emptied between runs.
- A real terminal: Ctrl-C, Ctrl-D, Ctrl-S, a hang-up mid-line, a suspended worker and a slow reader. Also
  `nohup`, closed standard streams, odd `--data` paths, and the program replaced while running.
- The appraiser's retry after a real five minutes, a kill during an appraisal, and 12,000 appraisals in a row.
- Piping in 200,000 scans that all had to be held took 15 s.
- Not tried: real power cuts, and shops that upload as another user.

### Bug
1. **An appraiser that logs its output through `tee` can have its price thrown away.**
   - Input: this script as `appraise`, and `scan R1 jewellery` typed to
     `tmp/main --config example/depot.json --data data --appraiser ./appraise`.

         #!/bin/bash
         exec > >(tee -a appraisals.log)
         echo 75.00

   - Right answer: `* R1 is on the side shelf, valued at 75.00`. README.md says that the appraiser is any
     program that prints a price, and `./appraise R1 jewellery | cat` printed it 100 times in 100.
   - What it did: said `* R1 isn't valued yet: the appraiser didn't print a price`, in 95 runs of 100. The
     item then waits five minutes for another try. With `sleep 0.1` before the `echo`, it was 5 items in 200.
     No wrong price was seen.

### For the owner to decide
Each was seen, and an owner could have wanted it, but it could hurt. The worst is first.
1. **One shop's report can sell another shop's item, for good.** A report named `north` had A7, a slip for A1.
   It was refused while A7 was in a cage for south. Tried again after that cage was delivered, it gave `1 sold`,
   and `return A7` is now refused. A report doesn't say whose it is, so nothing can catch this.
2. **A large item can be held for ever while later small ones pass it.** A sofa of 30 was held for a full shop
   of 40, and then 200 books. Each of 200 sales called for a book, and none for the sofa. Nothing says how long
   an item has waited. Should space be saved up for the earliest one?
3. **A mistaken `delivered` can't be undone, and no page says so.** The cage can't then be loaded or diverted.
   Returning its goods uses up a chance that they never had, and bars them from that shop.
4. **A delivery while the clock is behind makes its goods due at once.** With `shelf_days` of 14, a cage was
   marked delivered while the clock said 1970. Once the clock was put right, `recall` took its goods, with no
   warning. NOTES.md covers only a clock that's ahead.
5. **A folder in done/ can stop a shop's reports.** With an archive folder `done/north`, the first report named
   `north` is read but can't be filed, and is announced again at each try. The next one of that name is never
   read, and the exit code is 0. Only standard error says that anything is wrong.
6. **A command that's cut off by the end of piped input is carried out.** `writeoff A1` with no line end, cut
   from `writeoff A12`, wrote off A1. It's the same question as the stalled upload above.
7. **Cutting `cage_size` doesn't seal a cage that it makes full.** One with 3 items of size 1 stayed open at a
   `cage_size` of 3, and waits for its shop's next item or its deadline.
