THE SHEET has 60 stamps, from A1 to J6, and is dealt face down in equal blocks.
Two plate faults have printed 5 of them with an upside-down center, or "error":
  the crack  3 neighbors in a straight line: across, down or diagonal
  the twins  2 others that trade places if the sheet is turned half around,
             such as A1 and J6, or C2 and H5
Nobody is dealt more than 2 errors. You get a true clue of your own.
Everyone gets about $100, but the middle shares get less because they tend to
hold more errors.

ON YOUR TURN you must tear some stamps, in one piece, from one of your blocks,
or put up the whole block. The others bid in any order, up to the cash that they
hold. A pass is final. The highest bidder pays you, and with no bids you keep
the lot. Torn blocks never rejoin, even if one collector owns them all.

AT THE END each block is turned over and priced, and the richest collector wins.
  price = (stamps + premium) x shape
  errors    0    1    2
  premium  $0  $15  $35
  shape    single x1, ragged x1, strip x2, oblong x3, square x4
So a square of 4 is worth $16, or $76 with an error in it. Tear so that the
errors stay with you in neat blocks, and watch who bids for what.

You have 3 minutes to tear, or your smallest block is put up whole. An auction
is open for a minute and for 30 seconds after any bid, or until it's decided.
If it ends while you're still in it but not leading, you can't bid or pass for
5 seconds, so that a late bid doesn't land on the next lot.
If you're cut off, auctions wait for you for a minute, and your turn for 3
minutes, but never past their own time. Neither waits if you quit. If every
person is away, the game plays on for 3 minutes, unless they've all quit.
If you miss the end of a game, rejoin shows it to you for 3 minutes.

TALK to your table at any time by typing say and some words. It isn't a move,
and nobody checks what you tell of your clue, so bluff if you like. Those who
are away miss it, and computers don't listen. Long talk is broken into lines of
80 bytes, each with your name. You may say 20 lines at once, and after that one
every 3 seconds. If the table was too busy to be told that you sat down, it's
told before you first talk, and that costs you a line.

COMPUTERS can fill seats. Between games, type computer to seat one, or dismiss
and its name. One leaves if a person needs its seat. A computer knows only its
own clue and what the table has seen, and plays by these same rules. It bids in
steps of $10, up to 90% of what value would show it, and tears where it expects
to gain most. Computers move one at a time, a second or two apart.
