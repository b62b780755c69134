# The Upside-Down Stamp

An auction game for three to six collectors, played over TCP with any line-by-line client.

A sheet of stamps has five upside-down centers. It's dealt face down, and each collector learns a
different clue about where they are. In turn they tear off a block and auction it, and the bids hint
at what the others know. At the end everything is turned over and priced, and the richest wins.

## Running it

    stet build
    tmp/main --listen 127.0.0.1:9000

Each player connects, as with `nc 127.0.0.1 9000` or telnet, and types `join` and a name. When
everyone is there, anyone types `start`. To let other machines in, listen on `0.0.0.0:9000`. The
connection isn't encrypted, so that a plain client works.

Computers can fill seats, so you can play alone: type `computer` twice, and then `start`.

Anyone who knows a table's name can sit down and start its game. So on a shared server, friends
should choose a table name that's hard to guess, and give it after their own: `join ann TABLE`.

The full rules are in [src/rules.txt](src/rules.txt), which the `rules` command prints.

The middle shares tend to hold more errors, so they come with less cash:

| Players | Starting cash, in seat order |
|-|-|
| 3 | $110, $80, $110 |
| 4 | $100 each |
| 5 | $108, $98, $88, $98, $108 |
| 6 | $104, $104, $92, $92, $104, $104 |

These are the commands:

| Command | What it does |
|-|-|
| `join ann`, `join ann attic` | Sits down at the table `main`, or at one that you name |
| `computer`, `dismiss ada` | Seats a computer, or sends one away, between games |
| `start` | Begins the game |
| `look` | Shows the sheet, everyone's cash, your clue and what the table is waiting for |
| `odds` | Maps each stamp's chance of being an error, by your clue alone |
| `value`, `value A1-B2` | Estimates the price of the lot, or of any one piece of anyone's block |
| `tear A1-B2 C1` | On your turn, auctions those stamps. `A1-B2` is a rectangle |
| `bid 25`, `pass` | Raises the bid, or drops out of this auction |
| `say Wait for Cy!` | Talks to everyone at your table, between games or in one |
| `rejoin TABLE KEY` | Takes your seat back, or shows the ending, with the key that you got when you sat down |
| `rules`, `help`, `quit` | |

A line that's refused gets a reply that begins with `!`. An auction looks like this:

          A   B   C   D   E   F   G   H   I   J
        +-------+-----------+-------------------+
      1 |ann ann|### ### ###|di  di  di  di  di |
        |       |           |                   |
      2 |ann ann|### ### ###|di  di  di  di  di |
        |       |           |                   |
      3 |ann ann|### ### ###|di  di  di  di  di |
        +-------+-----------+-------------------+
      4 |bob bob bob bob bob|cy  cy  cy  cy  cy |
        |                   |                   |
      5 |bob bob bob bob bob|cy  cy  cy  cy  cy |
        |                   |                   |
      6 |bob bob bob bob bob|cy  cy  cy  cy  cy |
        +-------------------+-------------------+
    Cash: ann $100, di $100, bob $100, cy $100.
    Your clue: The crack misses E1-H4.
    For sale by ann: C1-E3 (square of 9).
    Worth $36 with no errors, $96 with 1, $176 with 2.
    Bid $1 to $100, or pass.

## Being away

If you're cut off, auctions wait for you for a minute, and your turn to tear for 3 minutes, but
neither waits past its own time. Nothing waits for someone who has quit. When a turn stops waiting,
the seller's smallest block is sold whole.

If every person is away, a game plays on with the usual timers and waits. It's dropped 3 minutes
after the last connection ended, or at once if they've all quit.

If you miss the end of a game, `rejoin` shows it to you for 3 minutes, even if the table has closed
or begun another game without you. A game that was dropped has no ending.

## Talk

Anyone seated may type `say` and some words. Everyone connected at that table gets a line such as
`ann says: Wait for Cy!` Talk isn't a move, and nobody checks it, so bluff as you like. It isn't
kept for those who are away, and computers neither talk nor listen.

So that nobody can pass for the server or for someone else, control characters are turned into
spaces, and talk is broken into lines of at most 80 bytes, each of which begins with the speaker's
name. Screens narrower than 80 columns aren't protected: there a line can still wrap, and the rest
of it is a row with no name.

So that nobody can flood a table, each person may say 20 of those lines at once, and after that one
every 3 seconds. A `say` is accepted or refused whole.

A very busy table isn't told of everyone who comes and goes. So if someone's sitting down wasn't
announced, the others get `bob sat down unannounced.` just before that person first talks. It costs
the speaker one more line.

## Computers

Computers are called ada, bea, cal, dot, eli and fay. They count towards the three to six, are dealt
and scored like anyone, and stay for the next game. If a person comes to a full table, the computer
that's last in the alphabet leaves.

A computer knows its own clue and what the table has seen. To it, a block is worth the average that
`value` would show in its seat.

- **It bids** $10 at a time, up to 90% of the lot's worth or all its cash. Then it passes, or stays
  silent if it can't afford to raise.
- **It tears** the rectangle, or puts up the whole block, that it expects to gain most by. It hopes
  for 80% of what the lot would be worth with no clue, if a rival has that much.
- **It waits** 1 to 3 seconds after each move, so that people can follow. Like anyone who has just
  missed a hammer, it may have to sit out 5 seconds of the next auction.

Between games, the computers go when the last person does.

## Limits

- One address can fill every connection, and then a player who was cut off can't rejoin.
- Someone who changes names can use five allowances of talk, and a newcomer who inherits a spent one
  has to wait 3 seconds to talk.
- A stranger who knows a table's name can start its game.
- Bids of $1 at a time can scroll the lot off a screen. `look` shows it again.
- Thousands of computers that move together can delay the timers by some seconds.

## What's proved

The proofs are about one table and its game, and they all leave out the same things:
- Reading what you type, and printing and delivering the reply, are only tested. So is passing moves
  and their results between the table and the code that keeps the stamps, auctions and scores.
- They don't rule out a panic, or a command that never finishes.
- They don't promise that a game is played to its end, since one that everyone has left is dropped.

**Stamps**
- Each seat starts with one block, its share, and $80 to $110, which comes to $100 a head. The exact
  amounts are only tested, and so is that they even out the seats.
- Every stamp is in exactly one block, and every block is in one connected piece.
- Torn blocks never rejoin: after any move, each block is all or part of one from before it.
- A tear is accepted exactly when it's that seat's turn to tear, and the stamps are one piece of one
  of their blocks. The lot is just the stamps named.
- A tear leaves the other blocks whole, and parts its own only along the lot's edge. So the rest is
  in as few pieces as it can be.

**Auctions**
- For 5 seconds after an auction ends, no bid or pass is accepted from anyone who didn't sell that
  lot, win it or pass on it. Only the end of the game cuts that short. That they may bid once the
  5 seconds are up is only tested.
- Otherwise, a bid is accepted exactly when it's at least $1, beats the last one, is within the
  bidder's cash, and comes from someone who isn't selling, isn't leading and hasn't passed.
- Just those same people may pass, whatever their cash. A pass is final for that lot, and for no
  other.
- An auction ends before its deadline only if all who could raise the bid are people who have quit
  or were cut off at least 60 seconds ago. Telling a `quit` from any other end of a connection is
  only tested.
- The winner of an auction has the money. They pay the seller what they bid, and get just the lot.
  Nobody is ever in debt, and the total of everyone's cash never changes.

**Clues and secrets**
- Each seat has one clue, and a table keeps its sheet and clues from the deal to the end.
- Every clue's count is true of the sheet that's turned over, and no two clues have the same
  subject, area and count. Putting a clue into words is only tested, and so is that two don't mean
  the same.
- Once the sheet is dealt, its face is read only to turn it over, and that shows nothing until the
  last lot has gone.
- Until then, a clue is read only to answer whoever has its seat, or to choose the move of the
  computer that owns it. No refusal, warning or other move looks at a secret, and the code that
  draws or reads one can't write to the log.
- The last two rules are proved by limiting who calls the two readers in src/secrets.stet. That
  wouldn't notice a third reader, or code that copied another player's message or drew the sheet
  again from its seed. So whole games are compared in tests as well.

**Seats and turns**
- A player tears, bids and passes only for their own seat, and only as they asked. The one move
  that's made for them is to put up a lot, and only when their time has run out, or they've quit or
  been cut off for 3 minutes.
- Nobody joins a game that has begun. A seat in it passes to another connection only for its key,
  and the right key is always accepted.
- Nobody who has stamps misses a turn, and the table never waits for a seller who has none.
- A game always has a timer, whose deadline only a move or the end of an auction can change. So
  leaving and coming back buys no time.
- Time is up at the deadline, and no sooner. Then, or as soon as the seller has quit or been cut off
  for 3 minutes, the clock's next check moves the game on without any player's help, unless it's
  dropped. Its turns are limited.
- Once nobody is connected, and either all have quit or 3 minutes have passed since a person last
  left, a table is closed the next time that the clock checks it, with no further move. That the
  check comes, and that a `join`, a `rejoin` or the last `quit` closes it too, is only tested.
- That rule never closes a table while a person is connected. If someone was cut off from a game, it
  doesn't close that game until the 3 minutes are up. That nothing else closes one is only tested.

**Computers**
- Which move a computer makes follows from its own clue and what the whole table can see, and from
  nothing else. That it's the move described above is only tested.
- A computer tears, bids and passes only for its own seat, which no key can take. Its move is never
  refused, and the rules above bind it too, including the 5 seconds.

**Talk**
- Talk changes nothing at a table but allowances of talk, and whether the speaker has been
  announced. So it touches no stamps, cash or timer, and nothing that decides which move a computer
  makes. That the move comes just as soon is only tested.
- A `say` that's accepted sends the same lines to each person who's connected at that table, and to
  nobody else. One that's refused reaches nobody else. When it's accepted is only tested, and so is
  finding the speaker's table.
- Each of those lines is at most 80 bytes, and begins with the speaker's own name and `says:`. That
  the rest is their words, and where those are broken, is only tested.
- That the words have no control characters is checked on every call.
- If the speaker is noted as unannounced, the others get the notice first, and the note is cleared.
  That just the right people are noted, and stay so until they talk, is only tested.

**Prices and the end**
- `value` estimates only stamps that lie within one block. That it takes every piece of a block is
  only tested.
- Each seat is scored once, with its own cash and each of its blocks once.
- A block's errors are counted from the sheet that's turned over, and its price is the one that the
  rules give for its size, shape and errors. The winners are just those whom nobody beats.
- However a game ends, its table sets an ending aside for the key of each of its people. What that
  says, keeping it for 3 minutes and showing it to those keys alone are only tested.

## What's only tested

- That a whole game shows nothing secret early. Random games are played on two sheets, with
  different keys, from the deal to just before the end. All that each client is told, refusals and
  warnings included, has to be the same but for their own clue. On two sheets that fit one player's
  clue, so do their odds and estimates. How long a reply takes isn't compared. A game with a computer
  has to be the same on two sheets that fit the computer's clue.
- Seating and dismissing computers, which one moves next and how soon, and what it bids. Its tears
  are compared with a slow model of the rules.
- That seats, sheets and keys are drawn afresh and evenly, and that a key is shown only to its
  owner.
- Reading commands, which table and client a connection stands for, delivering each message to the
  right one, and players who act at the same moment. That nobody can flood another player,
  by talk or by coming and going, or use up their allowance of talk.
- That a table is told the right time, that the timers run, and for how long. That an auction ends
  as soon as it's decided. How many rounds there are, and that a game ends even if players stall,
  drop out or stop reading.
- That for 3 minutes after you're cut off from a game, your key gets your seat or the ending. Random
  runs of games, outages and quits are compared with a model of the rules.
- That no share, and so no block, has more than 2 errors. Every sheet that can be dealt is tried.
  That no price is worked out for more is checked on every call.
- The pattern of faults, the clues' strength, the odds and all that's drawn or printed.
- That nothing panics, and that choosing the clues comes to an end.
- The built server, with a flood of talk, and with fifty full tables playing at once.
  slow/computers.stet plays fifty with five computers at each, and times their moves and `look`. It
  takes minutes, so it's run by hand.

Indexes, overflow and a few `require` lines are checked as the server runs, where the compiler can't
rule them out. If one fails, that change is undone, and the connection that asked for it ends.

## The code

| In src/ | |
|-|-|
| sheet, block, catalog | Stamps, the blocks that they form, and their prices |
| plate, clue, hunch | The hidden pattern, clues about it, and the odds that a clue gives |
| market, secrets, game | The public state with its moves, the sheet's face with its clues, and the two together |
| room, timer, traffic | One table, its countdown, and its limit on news of who comes and goes |
| chatter, quote | How much each person at a table may still say, and how talk is broken into lines |
| latecomers | Who has just missed an auction, and can't bid yet |
| computer | How a computer chooses its bids and tears |
| hall, endings | All tables, each client's outbox, and how recent games ended |
| command, view, board | What players type, and what they're shown |
| connection, main | One connection, and the server |
