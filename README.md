# The Upside-Down Stamp

An auction game for three to six collectors, played over TCP with any line-by-line client.

A sheet of stamps has five upside-down centers. It's dealt face down, and each collector learns a
different clue about where they are. In turn they tear off a block and auction it, and the bids hint
at what the others know. At the end everything is turned over and priced, and the richest wins.

## Running it

    stet build
    tmp/main --listen 127.0.0.1:9000

Each player connects, as with `nc 127.0.0.1 9000` or telnet, and types `join` and a name. When
everyone is there, anyone types `start`. To let other machines in, listen on `0.0.0.0:9000`. The
connection isn't encrypted, and anyone who knows a table's name can sit at it before its game begins.

The full rules are in [src/rules.txt](src/rules.txt), which the `rules` command prints.

| Command | What it does |
|-|-|
| `join ann`, `join ann attic` | Sits down at the table `main`, or at one that you name |
| `start` | Begins the game |
| `look` | Shows the sheet, everyone's cash, your clue and what the table is waiting for |
| `odds` | Maps each stamp's chance of being an error, by your clue alone |
| `value`, `value A1-B2` | Estimates the price of the lot, or of any stamps in one piece |
| `tear A1-B2 C1` | On your turn, auctions those stamps. `A1-B2` is a rectangle |
| `bid 25`, `pass` | Raises the bid, or drops out of this auction |
| `rejoin TABLE KEY` | Takes your seat back, with the key that you were given when you sat down |
| `rules`, `help`, `quit` | |

A line that's refused gets a reply that begins with `!`. An auction looks like this:

          A   B   C   D   E   F   G   H   I   J
        +-------+-----------+-------------------+
      1 |ann ann|### ### ###|di  di  di  di  di |
        |       |           |                   |
      2 |ann ann|### ### ###|di  di  di  di  di |
        |       |           |                   |
      3 |ann ann|### ### ###|di  di  di  di  di |
        +-------+-----------+-------------------+
      4 |bob bob bob bob bob|cy  cy  cy  cy  cy |
        |                   |                   |
      5 |bob bob bob bob bob|cy  cy  cy  cy  cy |
        |                   |                   |
      6 |bob bob bob bob bob|cy  cy  cy  cy  cy |
        +-------------------+-------------------+
    Cash: ann $100, di $100, bob $100, cy $100.
    Your clue: The crack misses E1-H4.
    For sale by ann: C1-E3 (square of 9).
    Worth $36 with no errors, $96 with 1, $176 with 2, $276 with 3.
    Bid $1 to $100, or pass.

## What's proved

- Every stamp is in exactly one block, and every block is in one connected piece.
- Torn blocks never rejoin: after any move, each block is all or part of one from before it.
- Only the seat whose turn it is can tear. The lot is just the stamps named, and they're that seat's
  own. That a fair tear is accepted is only tested.
- A bid is accepted exactly when it's at least $1, beats the last one, is within the bidder's cash,
  and comes from someone who isn't selling, isn't leading and hasn't passed.
- The winner of an auction has the money. They pay the seller what they bid, and get just the lot.
  Nobody is ever in debt, and the total of everyone's cash never changes.
- Every clue's count is true of the sheet that's turned over at the end, and no two clues have the
  same subject, area and count. Putting a clue into words is only tested, and so is that two clues
  don't mean the same.

## What's only tested

- That nothing secret is shown early, and that each clue goes only to its owner. Random games are
  played on two different sheets, and have to look the same but for each player's own clue.
- Which seat a connection acts for, rejoining, and players who act at the same moment.
- The timers, and that a game ends even if players stall, drop out or stop reading.
- The pattern of faults, the prices, the scores, the odds and all that's drawn or printed.
- The built server, with fifty full tables playing at once.

## The code

| In src/ | |
|-|-|
| sheet, block, catalog | Stamps, the blocks that they form, and their prices |
| plate, clue, hunch | The hidden pattern, clues about it, and the odds that a clue gives |
| market, game | The public state with its moves, and the secrets beside it |
| room, timer, hall | One table and its countdown, and all tables with each client's outbox |
| command, view, board | What players type, and what they're shown |
| talk, main | One connection, and the server |
