# Notes

## Open questions
The brief leaves these open. Each has the answer that the program uses today.

- **Is there a second scan at the cage?** No. The scan that names a cage puts the item on its list.
  So an item on a shelf is never moved to a cage in the background: someone has to scan it again.
- **How many chances are enough?** Three shops, unless the config says otherwise, or every shop if
  there are fewer. Then the item goes to recycling.
- **Where does a real valuable go?** To auction, if it's valued at or above a price in the config.
- **How do sales arrive?** By tag, typed in or in files from the shops. Goods that a shop got from
  elsewhere aren't known, so a shop's `space` is what it sets aside for the depot's goods.
- **Who decides that an item hasn't sold?** The shop, by sending it back. Nothing is recalled.

## Rules that must always hold
1. An unsold item never goes back to a shop that has already tried it.
2. A shop is never sent more than it has space for, counting its shelves, its cages and the vans.
3. A sealed cage's list is exactly the items that were scanned into it, and never changes.
4. A possible valuable stays on the side shelf until it has been valued.
5. An item is recycled when it has had enough chances, and never before.
6. A volunteer never waits for the appraiser, or for a long sales report.
7. What a volunteer has been told is never forgotten, even if the power fails.
