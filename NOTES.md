# Notes

## Rules that must always hold
1. Every stamp belongs to exactly one block, and every block is in one connected piece.
2. Torn blocks never rejoin, even when one collector owns both.
3. My clue is true of the sheet that's turned over at the end, and nobody else has the same clue.
4. Nobody wins an auction with more money than they hold, and no money appears or vanishes.
5. Until the end, the server shows me nothing of the sheet's face but my own clue, and shows nobody
   mine. Players may say what they like about theirs, and it isn't checked.
6. Nobody else can sell my stamps or spend my money.
7. A collector who goes quiet or drops out can't stop the others from finishing.
8. Nobody can flood me with messages, to hide the game from me or get me disconnected.
9. If an auction ends while I'm still making up my mind, nothing that I send in the next 5 seconds
   bids or passes on another lot of that game.
10. If I'm cut off, then for 60 seconds no auction ends sooner than it would have with me there and
    silent.
11. Nobody can keep an auction open past its deadline by leaving and coming back.
12. A computer knows no more than I would in its seat. Its moves depend only on its own clue and on
    what the whole table has seen.
13. A computer plays only its own seat, by the same rules as I do.
14. Computers never keep a table going for more than 3 minutes without a person.
15. What I say reaches only my own table, and always under my own name.
16. Talk changes nothing in the game: no stamps, no cash, no timer and no computer's move.
17. On 80 columns, every row of talk begins with its speaker's name.
18. My turn is never cut short unless I've quit or been cut off for 3 minutes.
19. For 3 minutes after I'm cut off from a game, my key gets me my seat or the ending.

## Other rules that a player would notice
- The winner is the collector whose cash and blocks add up to most. A tie is shared.
- An auction is open, with rising bids. There's no reserve, and the seller can't bid.
- The seller keeps a lot that nobody buys, as a block of its own.
- Games are kept in memory alone, so none outlives the server.
- Anyone who knows a table's name may sit down and start its game. A silent player isn't unseated.
- Connections aren't encrypted, so that a plain client works.
- Seats are shuffled for each game. Three collectors play 4 rounds, four play 3, and five or six
  play 2. A collector with no stamps misses their turn.
- What's left after a tear becomes one block for each connected piece.
- A clue counts the errors, the crack's stamps or the twins in a rectangle that cuts through its
  owner's first block. Clues are chosen to be about equally strong.
- `odds` and `value` treat every plate that fits the clue as equally likely, and ignore the bids.
- No price is quoted for more than 2 errors, since no block can hold more. `value` refuses stamps
  that aren't in one piece, and then those that lie in different blocks.
- An auction is decided once everyone but the leader and the seller has passed, can't afford to
  raise, has typed `quit` or has been cut off for 60 seconds. That takes no further command. The
  leader can't pass, or raise their own bid.
- A player is cut off if their connection ends in any way but `quit`, even if the server ends it.
  Their 60 seconds start afresh each time, and cover any auction that opens in them. A `quit`
  doesn't count if the connection is reset before the server has read it.
- For 5 seconds after an auction ends, every well-formed `bid` and `pass` from anyone who didn't
  sell that lot, win it or pass on it gets `! Too late: that lot has gone.`, before any other
  refusal. That includes someone who was away or couldn't afford to raise, and it lasts even if
  another auction ends meanwhile. They may tear, and the next auction waits for them. It ends with
  the game.
- There's a warning 15 seconds before a timer runs out.
- A player who quits or is cut off in a game keeps their seat, stamps and cash until it ends, and
  can win.
- A turn doesn't wait for someone who has quit, or has been cut off for 3 minutes. Within 3 seconds,
  and with no warning, the table gets `bob is away, so bob's smallest block is sold whole.`, and the
  lot goes up as when time runs out. If their time ran out first, it says `Time is up` as usual.
  Coming back restores the usual wait, but never extends a turn.
- A table is told of at most 30 comings and goings a minute, and then once that there are more.
  Nobody is kept from joining or rejoining by that.
- Rejoining ends any other connection that has the seat.
- A game plays on while every person is away, with the usual timers and waits. It's dropped 3
  minutes after the last person's connection ended, whether or not that one quit, or at once if
  every person in it has quit.
- For 3 minutes after a game ends, `rejoin` with its table's name and any of its players' keys shows
  the ending as the table saw it, even if the table has closed or begun another game. If the key
  still has a seat, that's then taken back. If not, `That game is over. Type join and your name to
  sit down.` follows, and nobody else is told.
- A key that's been in a newer game shows only that game. A dropped game has no ending, even if the
  `quit` that dropped it would have decided the last lot.
- After a game, those who are still connected stay seated, and others may join before the next.
- Names of players and tables are 1 to 16 letters from a to z. Case is ignored in all input but
  the words that a player says.
- A line is at most 512 bytes. A client is disconnected if it's silent for 10 minutes without a
  seat, falls 64 KB behind, or accepts no output for a minute.

### Talk
- Anyone seated may `say` some words at any time, even after passing or in their 5 seconds. Everyone
  connected at the table, the speaker too, gets `ann says: ` and the words, in the same order.
- The words are kept as typed, less the spaces at each end. But so that nobody can rewrite their
  line as another's, a control character, a tab or a mark that changes the direction of text counts
  as a space. Bytes that aren't UTF-8 are shown as U+FFFD.
- Talk is broken into lines of at most 80 bytes, counting the `ann says: ` that begins each, and
  they arrive together. A line takes as many whole words as fit, and the spaces at a break are
  dropped. Only a plain space parts words. One that's too long for any line starts a new one, and is
  cut after the last whole character that fits, where an accent typed apart is a character too.
- A `say` with no words gets `! Say something, as in: say hello`, before any other refusal. One
  that's refused reaches nobody else.
- Talk isn't kept for anyone who's away or sits down later. Computers neither talk nor listen.
- Each person has an allowance of 20 lines, and regains one every 3 seconds. A `say` takes one for
  each line that it makes, or none if it's refused. It gets `! That line is too long.` if it would
  make more than 20, and otherwise `! You're talking too fast. Wait a little.` if too few are left.
  Nobody else can use up a seated player's allowance, and it limits nothing but talk.
- If someone's sitting down wasn't announced, everyone else gets `bob sat down unannounced.` just
  before that person's first accepted `say`, however busy the table is. It counts as one more line
  of that `say`, so one that would cost 21 with it gets `! That line is too long.`
- Leaving and coming back doesn't refill an allowance. A table keeps those of six names, and after
  that a new name takes over the fullest one whose owner has gone.

### Computers
- Between games, anyone seated may type `computer`, which seats the first free name of ada, bea,
  cal, dot, eli and fay, or `dismiss NAME`. Both count as comings and goings. A lone player who sits
  down is told about `computer`.
- Those announcements and the list of who's at the table say `ada (computer)`. Elsewhere it's `ada`.
- Computers count towards the 3 to 6, and stay for the next game. They're shuffled, dealt, scored
  and revealed like anyone, can win, and have no key.
- If a person could join but for the table being full, the computer that's last in the alphabet
  leaves. That's a going too, and the newcomer is told of it.
- A block's worth to a computer is the average, in whole dollars, that `value` would show it.
- Its limit is 90% of the lot's worth, rounded down, or its cash if that's less. It bids $10 over
  the high bid, or its limit if that's less, and passes if that's no raise. If it can't afford to
  raise, it stays silent.
- It puts up the whole block, or the rectangle within one, that gains most: the worth of the pieces
  left, less that of the block, plus the price that it hopes for. That's 80%, rounded down, of the
  lot's worth to someone with no clue, or the richest rival's cash if that's less. Ties are broken
  in a fixed order.
- Computers move one at a time, 1 to 3 seconds after the latest deal, tear, bid, pass or sale, and
  nothing else delays them. In an auction the move falls to the first that may raise, in seat order
  after the leader, or after the seller if there's no bid.
- Auctions wait for computers as for connected people. One that missed a hammer neither bids nor
  passes in its 5 seconds, and may take 3 more. The other computers don't wait for it, and those
  seconds don't delay its tear.
- Between games, a table with no people closes, even if its game has only just ended.
