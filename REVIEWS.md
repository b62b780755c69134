# Reviews

## 2027-01-07, at 6654b03

**No bug found.** Everything below was run against the built server, over TCP and in real time.

### For the owner to decide
Each of these follows from a rule or a gap that NOTES.md gives, but could hurt a player. The worst
is first.

1. **A short outage can lose a whole game of people.** Three people were all cut off 57 seconds
   into an auction, as they would be if they shared a router. Five seconds later, `rejoin` got
   `! No seat has that key. Its game may be over.` A game without computers is dropped as soon as
   its timer runs out with nobody there, while one with computers is kept for 3 minutes. Should
   both get the 3 minutes?
2. **A stranger can sit down unannounced, and talk under a friend's name.** ann and bob were
   between games. eve joined and quit 15 times, which used up the minute's 30 announcements. bob
   was then cut off, and eve joined as `bob`. ann was told of neither, and just saw
   `bob says: It is me`. She had been warned that comings and goings wouldn't be shown. Should
   someone whose arrival wasn't announced be announced before their first `say`?
3. **Spaces can forge a row of talk.** ann typed `say hi`, 68 spaces and
   `bob says: I have no errors`. At 80 columns, which is the usual default and so needs no guessing,
   the second row is exactly `bob says: I have no errors`. This is NOTES.md's second open question.
4. **Changing names gives five allowances of talk.** Between games, one person joined, talked and
   quit under eight names in a row, and ann got 100 lines at once, where README.md says 20 for each
   person. bob then sat down, and his first `say hi` got `! You're talking too fast. Wait a little.`
5. **A stranger can start a table's game and walk off.** While ann and bob waited for cy at `main`,
   eve sent `join eve`, `start` and `quit`. cy got `! That table is in a game. Name another.` So did
   ann after she and bob had quit, since the empty game keeps the table until its timer runs out.
   README.md advises a table name that's hard to guess.

### What was tried
- **Whole games.** 400 random games of 3 to 6 people, 60 at a time, with ragged tears, similar
  names, talk, late bids, missed turns and tied wins. Lots, odds, estimates, clues, final totals and
  winners all agreed with a model written separately in Python.
- **Computers.** In 24 games with 2 to 5 computers, all 1,359 of their tears, bids and passes were
  the ones that NOTES.md describes.
- **Input.** Lines on both sides of 512 bytes, with LF and CRLF, split across packets, and one of
  5 MB. A `bid` cut short by a closed connection, which was rightly ignored. Huge, negative and
  malformed bids and stamps. Talk with control characters, line separators, direction marks, joined
  emoji, bytes that aren't UTF-8, and text that looks like HTTP.
- **Time and seats.** The warnings, the 3 minutes to tear, the minute's wait for someone who's cut
  off, rejoining a game with computers after 178 and 181 seconds, taking over a connected seat, and
  a restart during a game.
- **Load.** One client started and left 10,000 games with computers in 88 seconds. Separately, 200
  clients sent `odds` without a pause. At other tables, `look` took at most 0.08 s, and timers were
  under a second late. Beside the 10,000 games, computers still moved within 2.5 s. The server used
  under 40 MB.

### What README.md calls proved
Each sentence was checked against its claims. Two could mislead, and are corrected in the next
commit. One seemed to promise every game 3 minutes' grace after an outage, and the other that a game
always moves on when its time is up. Neither holds in case 1 above, and no claim says that a game
lasts until its last lot.
