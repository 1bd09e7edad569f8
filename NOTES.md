# Notes

## Open questions
- **Is an unmarked copy a new sale?** The spec only speaks of marked reprints, and registers reuse
  their receipt numbers. So the server remembers nothing, and a receipt that's sent twice is
  answered twice.
- **Can a void take back part of a line,** such as one of three coffees? The spec says that it cancels
  an item, so here it cancels a whole line or nothing, and a partial void sends the sale to review.
- **Whose is a mark that follows a paper jam?** If a receipt is interrupted by the next, a mark below
  its first item (or anywhere, if it has none) may be the next one's banner. Both are set apart,
  since the spec forbids counting a reprint, though this can hide a real sale.

## Rules that must always hold
1. A sale is marked good only when its items, discounts and tax equal the printed total to the cent.
2. A marked reprint never counts as a new sale, and nor does a practice receipt.
3. A void cancels at most one item, which was printed earlier and matches it.
4. An extra or a discount goes to the item that it belongs to. If there's none, the sale isn't good.
5. No receipt that the server has begun to read is dropped silently, and half of one is never good.
6. What comes back depends only on what my own box sent, however the network split it up.
