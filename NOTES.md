# Notes

## Open questions
SPEC.md is a short brief, so these were decided without the owner.

- **Who wins?** The collector whose cash and blocks add up to most. A tie is shared.
- **What kind of auction is it?** An open one with rising bids, since bids can only hint at what
  people know if they're heard. There's no reserve, and the seller can't bid.
- **Can a torn lot that nobody buys go back into its block?** No. The seller keeps it as a block of
  its own.
- **Does a game outlive the server?** No. Games are short, and are kept in memory alone.

## Rules that must always hold
1. Every stamp belongs to exactly one block, and every block is in one connected piece.
2. Torn blocks never rejoin, even when one collector owns both.
3. My clue is true of the sheet that's turned over at the end, and nobody else has the same clue.
4. Nobody wins an auction with more money than they hold, and no money appears or vanishes.
5. Until the end, I'm shown nothing of the sheet's face but my own clue, and nobody is shown mine.
6. Nobody else can sell my stamps or spend my money.
7. A collector who goes quiet or drops out can't stop the others from finishing.
