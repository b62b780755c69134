# Reviews

## 2027-01-07, at 6654b03

**No bug found.** Everything below was run against the built server, over TCP and in real time.

### For the owner to decide
Each of these follows from a rule or a gap that NOTES.md gives, but could hurt a player. The worst
is first.

1. **A short outage can lose a whole game of people.** Three people were all cut off 57 seconds
   into an auction, as they would be if they shared a router. Five seconds later, `rejoin` got
   `! No seat has that key. Its game may be over.` A game without computers is dropped as soon as
   its timer runs out with nobody there, while one with computers is kept for 3 minutes. Should
   both get the 3 minutes?
2. **A stranger can sit down unannounced, and talk under a friend's name.** ann and bob were
   between games. eve joined and quit 15 times, which used up the minute's 30 announcements. bob
   was then cut off, and eve joined as `bob`. ann was told of neither, and just saw
   `bob says: It is me`. She had been warned that comings and goings wouldn't be shown. Should
   someone whose arrival wasn't announced be announced before their first `say`?
3. **Spaces can forge a row of talk.** ann typed `say hi`, 68 spaces and
   `bob says: I have no errors`. At 80 columns, which is the usual default and so needs no guessing,
   the second row is exactly `bob says: I have no errors`. This is NOTES.md's second open question.
4. **Changing names gives five allowances of talk.** Between games, one person joined, talked and
   quit under eight names in a row, and ann got 100 lines at once, where README.md says 20 for each
   person. bob then sat down, and his first `say hi` got `! You're talking too fast. Wait a little.`
5. **A stranger can start a table's game and walk off.** While ann and bob waited for cy at `main`,
   eve sent `join eve`, `start` and `quit`. cy got `! That table is in a game. Name another.` So did
   ann after she and bob had quit, since the empty game keeps the table until its timer runs out.
   README.md advises a table name that's hard to guess.

### What was tried
- **Whole games.** 400 random games of 3 to 6 people, 60 at a time, with ragged tears, similar
  names, talk, late bids, missed turns and tied wins. Lots, odds, estimates, clues, final totals and
  winners all agreed with a model written separately in Python.
- **Computers.** In 24 games with 2 to 5 computers, all 1,359 of their tears, bids and passes were
  the ones that NOTES.md describes.
- **Input.** Lines on both sides of 512 bytes, with LF and CRLF, split across packets, and one of
  5 MB. A `bid` cut short by a closed connection, which was rightly ignored. Huge, negative and
  malformed bids and stamps. Talk with control characters, line separators, direction marks, joined
  emoji, bytes that aren't UTF-8, and text that looks like HTTP.
- **Time and seats.** The warnings, the 3 minutes to tear, the minute's wait for someone who's cut
  off, rejoining a game with computers after 178 and 181 seconds, taking over a connected seat, and
  a restart during a game.
- **Load.** One client started and left 10,000 games with computers in 88 seconds. Separately, 200
  clients sent `odds` without a pause. At other tables, `look` took at most 0.08 s, and timers were
  under a second late. Beside the 10,000 games, computers still moved within 2.5 s. The server used
  under 40 MB.

### What README.md calls proved
Each sentence was checked against its claims. Two could mislead, and are corrected in the next
commit. One seemed to promise every game 3 minutes' grace after an outage, and the other that a game
always moves on when its time is up. Neither holds in case 1 above, and no claim says that a game
lasts until its last lot.

## 2027-01-07, a second review, at 991df4f

**No bug found.** This one looked where the first didn't. It used the built server, over TCP and in
real time, except where it says otherwise.

### For the owner to decide
These are in addition to the five above, which are still open. The worst is first.

1. **A stranger who fills the server can keep a cut-off player out of their game.** The server was
   limited to 1,024 open files, which gives it 704 connections. With ann, bob and cy in a game, one
   address opened the other 701, each with `join eve` and a new table. bob was cut off, eve took
   that connection too, and his `rejoin` got `! The server is full. Try again later.` A silent
   player is never unseated, so eve needn't send anything more. Should one address have a limit?
2. **Someone who's cut off just before the end never learns the result.** ann put up the last lot
   and was cut off, and the others passed. Under a second later, her `rejoin` got
   `! No seat has that key. Its game may be over.` She could `join` again, but `look` showed only
   who was there, and not the sheet or the scores. NOTES.md says so. Should `look` show the last
   game's ending until the next one starts?
3. **One player who quits makes the others wait 12 minutes.** In a game of three, eve typed `quit`
   at the start, and the others always moved at once. The game took 724 seconds, since each of her
   four turns waited its 3 minutes. If she stayed connected and silent, it took 1,209. Auctions
   don't wait for someone who has quit, so should their turn to tear?
4. **Bids can scroll the game off a screen.** Two connections took turns to bid $1, $2 and so on up
   to $99, and ann got 99 lines in under a tenth of a second. NOTES.md's rule 8 is that nobody can
   flood her, and talk is held to 20 lines for that reason. But these are legal bids, their cash
   limits them, and `look` shows the lot again.
5. **Thousands of computers that move together delay every table.** One client opened 5,000 games
   with two computers each, and then sent `tear A1` in all of them at once. Auctions at 16 other
   tables ended up to 5.8 s late. In another such run, a computer took 10 s to tear, where NOTES.md
   says 1 to 3. In a third, `look` at another table took at most 0.6 s.

### What was tried
- **The deal.** 10,000 games, as 2,500 in a row at one table of each size. Every clue was true and
  cut through its owner's share, and no two in a game meant the same. The strongest in a game was
  at most 2.5 times the weakest. The way that clues are chosen doesn't skew the odds: grouped by
  their chance, stamps were errors as often as it said, to within 2 points in every group but one
  of three stamps.
- **Even seats.** In 1,000 games of the computers' own play, run without the server, three seats won
  356, 342 and 310, and six won 131 to 207 each, with the middle two ahead. If all three players
  only put up their whole shares and pass, the middle seat never wins, though it averages the same.
- **Seats.** 75,000 random steps of `join`, `computer`, `dismiss`, `quit`, `say` and taking over a
  seat, with people using computers' names, all agreed with a model in Python. They included 3,192
  games with a takeover at every turn, and sellers who quit during the last lot.
- **Talk.** Every Unicode character was said once. Only the 206 that are unsafe to print changed,
  each into a space.
- **Connections.** Ten minutes' silence with and without a seat, and in the middle of a short line
  and an overlong one. A player who stopped reading was cut off after 61 s, and could rejoin. 3,000
  commands in one write, and 300 before a half-close, were all answered. A first line with telnet's
  negotiation or a byte-order mark before it is refused, and the connection stays open.
- **Limits and stopping.** With `STET_MEMORY=24M`, `join` was refused after about 5,900 abandoned
  games, and a game that was already on could still tear, rejoin and bid. SIGINT during an auction,
  SIGTERM, and bad options all ended the server with the right exit code.
