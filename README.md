# The Upside-Down Stamp

This is a server for an auction game, which three to six collectors play over TCP with any
line-by-line client. Computers can fill seats, so you can also play alone.

A sheet of 60 stamps has five with an upside-down center, which are called errors and are worth a
lot. The sheet is dealt face down, and each collector learns a different clue about where the errors
are. In turn they tear off a block and auction it, and the bids hint at what the others know. At the
end everything is turned over and priced, and the richest collector wins.

## A first game

Build and start the server:

    stet build
    tmp/main --listen 127.0.0.1:9000

In another terminal, connect with `nc 127.0.0.1 9000`. Then type the four lines that are marked `>`
here, without the mark, to start a game against two computers.

    THE UPSIDE-DOWN STAMP, an auction game for 3 to 6 collectors.
    Type rules to learn it, join and your name to sit down, or help for more.
    > join ann
    If you're cut off in a game, type: rejoin main 3c0c46eff211aebc5c4c00f3564b9134
    ann sits down. At table main: ann. A game needs 3 to 6.
    To fill a seat with a computer, type computer.
    > computer
    ada (computer) sits down. At table main: ann, ada (computer). A game needs 3 to 6.
    > computer
    bea (computer) sits down. At table main: ann, ada (computer), bea (computer). Type start when everyone is here.
    > start

    A sheet is printed, with 5 upside-down centers, and dealt face down.
    Type odds to see what your clue suggests, or help for the commands.
          A   B   C   D   E   F   G   H   I   J
        +---------------------------------------+
      1 |ann ann ann ann ann ann ann ann ann ann|
        |                                       |
      2 |ann ann ann ann ann ann ann ann ann ann|
        +---------------------------------------+
      3 |ada ada ada ada ada ada ada ada ada ada|
        |                                       |
      4 |ada ada ada ada ada ada ada ada ada ada|
        +---------------------------------------+
      5 |bea bea bea bea bea bea bea bea bea bea|
        |                                       |
      6 |bea bea bea bea bea bea bea bea bea bea|
        +---------------------------------------+
    Cash: ann $110, ada $80, bea $110.
    Your clue: There are no errors in F2-I4.
    Round 1 of 4. Your turn to tear. You hold A1-J2.

The key after `rejoin main`, the order of the seats, the places of the errors and the clues are all
drawn at random, so yours will differ. Your seat decides which rows you hold and how much cash you
have. If a computer has the first seat, it puts up a lot in a second or two, and you can answer with
`bid 5` or `pass`.

In this game ann went first, and typed `tear A1-B2`. The sheet was drawn again with her lot marked,
and the auction went like this. The computers' bids depend on their clues.

    For sale by ann: A1-B2 (square of 4).
    Worth $16 with no errors, $76 with 1, $156 with 2.
    The others are bidding.
    ada bids $10.
    bea bids $20.
    ada bids $30.
    bea passes.
    Sold! ada pays ann $30 for A1-B2.

To play with friends, have each of them connect and `join`, and then anyone types `start`. To let
other machines in, listen on `0.0.0.0:9000`. On a shared server, agree on a table name that's hard
to guess, and give it after your own, as in `join ann TABLE`.

## How to play

1. **You're dealt a share of the sheet, some cash and a clue.** The seats are shuffled for each
   game. The middle shares tend to hold more errors, so they come with less cash.
2. **On your turn, you put up a lot.** It's one connected piece of one of your blocks, or the whole
   block. Each piece that's left becomes a block of its own, and torn blocks never rejoin. You have
   3 minutes, and after that your smallest block is put up whole. If you have no stamps, you miss
   your turn.
3. **The others bid in any order,** from $1 up to the cash that they hold, and a pass is final. An
   auction is open for a minute, and for 30 seconds after any bid, but it ends as soon as nobody is
   left to raise. The highest bidder pays you. If nobody bids, you keep the lot, as its own block.
4. **After the last round, each block is priced** by its size, its shape and its errors. Whoever has
   most in cash and blocks together wins, and a tie is shared.

| Players | Rounds | Starting cash, in seat order |
|-|-|-|
| 3 | 4 | $110, $80, $110 |
| 4 | 3 | $100 each |
| 5 | 2 | $108, $98, $88, $98, $108 |
| 6 | 2 | $104, $104, $92, $92, $104, $104 |

The prices and the pattern of the errors are in [src/rules.txt](src/rules.txt), which the `rules`
command prints. If the server refuses a line, its reply begins with `!`.

| Command | What it does |
|-|-|
| `join ann`, `join ann attic` | Sits down at the table `main`, or at one that you name |
| `computer`, `dismiss ada` | Seats a computer, or sends one away, between games |
| `start` | Begins the game |
| `look` | Shows the sheet, everyone's cash, your clue and what the table is waiting for |
| `odds` | Maps each stamp's chance of being an error, by your clue alone |
| `value`, `value A1-B2` | Estimates the price of the lot, or of any one piece of anyone's block |
| `tear A1-B2 C1` | On your turn, auctions those stamps. `A1-B2` is a rectangle |
| `bid 25`, `pass` | Raises the bid, or drops out of this auction |
| `say Wait for Cy!` | Talks to everyone at your table, between games or in one |
| `rejoin TABLE KEY` | Takes your seat back, or shows the ending, with the key that you got when you sat down |
| `rules`, `help` | Explains the game, or lists the commands |
| `quit` | Leaves the server |

### Being away

If you're cut off, auctions wait for you for a minute, and your turn to tear waits for 3 minutes,
but neither waits past its own time. Nothing waits for someone who has quit. When a turn stops
waiting, the seller's smallest block is sold whole.

If every person is away, a game plays on with the usual timers and waits. It's dropped 3 minutes
after the last connection ended, or at once if they've all quit.

If you miss the end of a game, `rejoin` shows it to you for 3 minutes, even if the table has closed
or begun another game without you. A game that was dropped has no ending.

### Talk

Anyone seated may type `say` and some words, and everyone connected at that table gets a line such
as `ann says: Wait for Cy!` Talk isn't a move, and nobody checks it, so bluff as you like. It isn't
kept for those who are away, and computers neither talk nor listen.

So that nobody can pass for the server or for someone else, control characters are turned into
spaces, and talk is broken into lines of at most 80 bytes, each of which begins with the speaker's
name. So that nobody can flood a table, each person may say 20 of those lines at once, and after
that one every 3 seconds. A `say` is accepted or refused whole.

A very busy table isn't told of everyone who comes and goes. So if someone's sitting down wasn't
announced, the others get `bob sat down unannounced.` just before that person first talks. It costs
the speaker one more line.

### Computers

Computers are called ada, bea, cal, dot, eli and fay. They count towards the three to six, are dealt
and scored like anyone, and stay for the next game. If a person comes to a full table, the computer
that's last in the alphabet leaves. Between games, they all go when the last person does.

A computer knows its own clue and what the table has seen. To it, a block is worth the average that
`value` would show in its seat.

- It bids $10 at a time, up to 90% of the lot's worth or all its cash. Then it passes, or stays
  silent if it can't afford to raise.
- It tears the rectangle, or puts up the whole block, that it expects to gain most by. It hopes for
  80% of what the lot would be worth with no clue, if a rival has that much.
- It waits 1 to 3 seconds after each move, so that people can follow.

## Limits

- One address can fill every connection, and then a player who was cut off can't rejoin.
- Someone who changes names can use five allowances of talk, and a newcomer who inherits a spent one
  has to wait 3 seconds to talk.
- A stranger who knows a table's name can sit down and start its game.
- Bids of $1 at a time can scroll the lot off a screen. `look` shows it again.
- Thousands of computers that move together can delay the timers by some seconds.
- On a screen that's narrower than 80 columns, a line of talk can wrap into a row with no name.
- Connections aren't encrypted, so that a plain client works.
- Games are kept in memory alone, so none outlives the server.

## What's proved

`stet prove` shows that these rules hold at one table, for every sheet and every order of moves. It
doesn't rule out a panic or a command that never finishes.

- **Stamps.** Every stamp is in exactly one connected block, and torn blocks never rejoin. A tear is
  accepted exactly when it's your turn and it names one piece of one of your blocks.
- **Money.** The winner of an auction has the money, pays the seller their bid and gets just the
  lot. Nobody is ever in debt, and the total of everyone's cash never changes.
- **Auctions.** One ends early only if all who could raise have quit or been cut off for a minute.
  If it ends while you're still in it and not leading, you can't bid or pass in that game for 5
  seconds.
- **Clues.** Every clue's count is true of the sheet that's turned over, and no two count the same
  thing in the same area. Until the end, the two functions that read secrets are called only to
  answer a player from their own clue, or to choose a computer's move from its own.
- **Seats.** You move only for your own seat, and in a game it passes to another connection only for
  its key. The one move that's made for you is to put up a lot, and only when your time is up, or
  you've quit or been cut off for 3 minutes.
- **Time.** Leaving and coming back buys no time. An alarm is due at each deadline, and sounding it
  moves the game on. A table that everyone has quit, or left for 3 minutes, is closed the next time
  that the clock checks it.
- **Computers.** A computer's move is legal, and follows from its own clue and what the whole table
  can see.
- **Talk.** A `say` changes nothing in the game. If it's accepted, the same lines go to just those
  who are connected at the table. Each is at most 80 bytes and begins with the speaker's name.
  Together they hold just the speaker's words, in order, less the spaces at the breaks.
- **The end.** Each seat is scored once, by the listed prices, and the winners are those whom nobody
  beats. However a game ends, the table hands over an ending for each person's key.

Two more rules are checked on every call: talk has no control characters, and no block is priced for
more than 2 errors. If a check fails, that change is undone, and the connection that asked ends.

## What's only tested

`stet test --scripts` covers the rest, with examples, random games and slow models of the rules.

- Everything between a socket and a table is only tested. That includes reading commands, finding a
  player's table, wording and delivering replies, and players who act at the same moment. So is
  passing moves and their results between a table and the code that keeps its stamps and scores.
- The proof about secrets wouldn't notice a third way to read them, or a copied message. So random
  games are played on two sheets, and what each player is told has to be the same but for their own
  clue. How long a reply takes isn't compared.
- That seats, sheets and keys are drawn evenly, that a key is shown only to its owner, and that the
  clues and odds are fair and rightly worded are only tested.
- That the clock runs and sounds the alarms, how long the timers last, that an auction ends as soon
  as it's decided and that a game reaches its end are only tested. So is telling a `quit` from a
  lost connection.
- That your key gets you your seat or the ending for 3 minutes after you're cut off is only tested.
- Which legal move a computer chooses, and how soon, is only tested.
- Where the breaks in talk fall, who is noted as unannounced, when a `say` is refused and that
  nobody can flood a player are only tested.
- test/run.stet runs the built server with a flood of talk, and with fifty full tables at once.
  slow/computers.stet plays fifty games with five computers in each. That takes minutes, so it's run
  by hand.

## The code

| In src/ | What it holds |
|-|-|
| sheet, block, catalog | Stamps, the blocks that they form, and their prices |
| plate, clue, hunch | The hidden pattern, clues about it, and the odds that a clue gives |
| market, secrets, game | The public state with its moves, the sheet's face with its clues, and the two together |
| room | One table. Its parts in room/ are seating, presence, talk, moves, alarms, computers and clues |
| member, mail | Whoever has a seat, and what a table has to tell its clients and the hall |
| timer, latecomers | A table's countdown, and who has just missed an auction and can't bid yet |
| traffic, chatter, quote | The limits on news of who comes and goes and on talk, and how talk is broken into lines |
| computer | How a computer chooses its bids and tears |
| hall, endings | All tables, each client's outbox, and how recent games ended |
| command, view, board | What players type, and what they're shown |
| connection, main | One connection, and the server |
| scenes/ | Tests of the whole server on a simulated network, by subject. Their helpers are in main.tests |
| hall/ | Tests of a hall under floods and outages, and of its computers |

Each other test is beside the code that it checks.
