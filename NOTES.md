# Notes

## Rules that must always hold
1. Every stamp belongs to exactly one connected block. Torn blocks never rejoin, even when one
   collector owns both.
2. My clue is true of the sheet that's turned over at the end, and nobody else has the same clue.
3. Nobody wins an auction with more money than they hold, and no money appears or vanishes.
4. Until the end, the server shows me nothing of the sheet's face but my own clue, and shows nobody
   mine.
5. Nobody else can sell my stamps or spend my money.
6. A computer plays by the same rules as I do, and knows no more than I would in its seat.
7. A collector who goes quiet or drops out can't stop the others from finishing, and nobody can keep
   an auction open past its deadline by leaving and coming back.
8. Nobody can flood me with messages, to hide the game from me or get me disconnected.
9. If an auction ends while I'm still making up my mind, nothing that I send in the next 5 seconds
   bids or passes on another lot of that game.
10. If I'm cut off, then for 60 seconds no auction ends sooner than it would have with me there and
    silent. My turn is never cut short unless I've quit or been cut off for 3 minutes.
11. For 3 minutes after I'm cut off from a game, my key gets me my seat or the ending.
12. Computers never keep a table going for more than 3 minutes without a person.
13. What I say reaches only my own table, and on 80 columns every row of it begins with my name.
14. Talk changes nothing in the game: no stamps, no cash, no timer and no computer's move.

## Other rules that a player would notice

### Connections and seats
- A line is at most 512 bytes. A client is disconnected if it's silent for 10 minutes without a
  seat, falls 64 KB behind, or accepts no output for a minute. A silent player isn't unseated.
- Names of players and tables are 1 to 16 letters from a to z. Case is ignored in all input but the
  words that a player says.
- A table is told of at most 30 comings and goings a minute, computers' included, and then once that
  there are more. Nobody is kept from joining or rejoining by that.
- After a game, those who are still connected stay seated, and others may join before the next.
  Between games, a table with no people closes, even if its game has only just ended.

### Clues and prices
- A clue counts the errors, the crack's stamps or the twins in a rectangle that cuts through its
  owner's first block. Clues are chosen to be about equally strong.
- `odds` and `value` treat every plate that fits the clue as equally likely.
- No price is quoted for more than 2 errors, since no block can hold more. `value` refuses stamps
  that aren't in one piece, and then those that lie in different blocks.

### Auctions and turns
- An auction is decided once everyone but the leader and the seller has passed, can't afford to
  raise or is no longer waited for. That takes no further command. The leader can't pass, or raise
  their own bid.
- For 5 seconds after an auction ends, every well-formed `bid` and `pass` from anyone who didn't
  sell that lot, win it or pass on it gets `! Too late: that lot has gone.`, before any other
  refusal. That includes someone who was away or couldn't afford to raise, and it lasts even if
  another auction ends meanwhile. They may tear, and the next auction waits for them. It ends with
  the game.
- There's a warning 15 seconds before a timer runs out.

### Being away
- A player is cut off if their connection ends in any way but `quit`, even if the server ends it. A
  `quit` doesn't count if the connection is reset before the server has read it.
- The waits for someone who's cut off start afresh each time, and their minute covers any auction
  that opens in it. Coming back restores the usual waits, and ends any other connection that has the
  seat.
- A player who quits or is cut off in a game keeps their seat, stamps and cash until it ends, and
  can win.
- Within 3 seconds of a turn's ceasing to wait, and with no warning, the table gets `bob is away, so
  bob's smallest block is sold whole.` If their time ran out first, it says `Time is up`.
- The 3 minutes before a game is dropped run from the last person's leaving, even if that one quit.
  A `quit` that drops a game leaves no ending, even if it would have decided the last lot.
- Any player's key shows the ending, as the table saw it. One that still has a seat then takes it
  back. Any other gets `That game is over. Type join and your name to sit down.`, and nobody else is
  told. A key that's been in a newer game shows only that game.

### Talk
- A player may talk even after passing, or in their 5 seconds. Everyone, the speaker too, gets the
  lines in the same order, and those of one `say` arrive together.
- The words are kept as typed, less any kind of space at each end. A tab, or a mark that changes the
  direction of text, counts as a control character. Bytes that aren't UTF-8 are shown as U+FFFD.
- A line takes as many whole words as fit, and only a plain space parts words. One that's too long
  for any line starts a new one, and is cut after the last whole character that fits, where an
  accent typed apart is a character too.
- A `say` with no words gets `! Say something, as in: say hello`, before any other refusal. One that
  would cost more than 20 lines, counting any notice that its speaker sat down unannounced, gets
  `! That line is too long.` Otherwise, if too few lines are left, it gets `! You're talking too
  fast. Wait a little.` A refused `say` costs nothing, and reaches nobody else.
- Nobody else can use up a seated player's allowance, it limits nothing but talk, and leaving and
  coming back doesn't refill it. A table keeps those of six names, and after that a new name takes
  over the fullest one whose owner has gone.

### Computers
- `computer` seats the first of their names that's free. A lone player who sits down is told about
  that command, and a newcomer is told of the computer that leaves to make room.
- A computer is `ada (computer)` when it comes or goes, and in the list of who's at the table.
  Elsewhere it's `ada`. It has no key.
- Its worths, limits and hopes are whole dollars, and its 90% and 80% are rounded down. If its limit
  is less than $10 over the high bid, but would still be a raise, it bids its limit.
- Its gain from a tear is the worth of the pieces left, less that of the block, plus the price that
  it hopes for, which is at most the richest rival's cash. Ties are broken in a fixed order.
- Computers move one at a time, and only a deal, tear, bid, pass or sale restarts their wait. In an
  auction the move falls to the first that may raise, in seat order after the leader, or after the
  seller if there's no bid.
- Auctions wait for computers as for connected people. One that missed a hammer neither bids nor
  passes in its 5 seconds, and may take 3 more. The other computers don't wait for it, and those
  seconds don't delay its tear.
