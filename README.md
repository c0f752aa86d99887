# ropecut

Chooses which reel or offcut to cut each rope order from, allowing for trimming waste, matched pairs
and reels that turn out short. The stock records stay with the chandler's older C module, in
legacy/. That module's own choice follows the same orders, and a report compares the two.

    stet build
    tmp/main example/stock.txt example/orders.txt
    tmp/main example/stock.txt example/orders.txt --save tmp/next.txt

Building needs a C compiler, and the program needs the folder main.foreign beside it. `--save`
writes the stock that the new choice leaves, ready for the next run. It never replaces a file.
The saved stock doesn't record which orders it has had, so the same orders, run again on it, are taken
off again, `short` lines included.

The report gives each side's cuts and refusals, a summary, and each rope's balance.
[example/report.txt](example/report.txt) is a whole one.

    Line 1: sell Gull MANILA18 50
      old  cut 19.00 from X3 + 18.00 from X4 + 13.00 from X5, scrap 0.00, IN PIECES
      new  refused: no piece is long enough

The exit code is 0 even if orders are refused. It's 1 for a bad line, 2 for a bad command line or an
unreadable file, 3 if something can't be written, and 4 if the C module's books don't add up.

## The files
Lengths are in meters, to the centimeter. `2x25` is a matched pair of 25 m lengths. Names are single
words, and a line that begins with `#` is a comment. A character that could garble or reverse the
report makes a bad line (NOTES.md lists them).

| In the stock | Means |
|-|-|
| `ROPE name trim shortest-offcut` | A kind of rope, what a cut wastes, and the shortest leftover worth keeping |
| `REEL name rope batch length` | One continuous piece. `OFFCUT` is written the same way |
| `RESERVED name rope length [pieces]` | A reservation, and the piece for each length if that's been decided. Lines that share a name are one job |

| In the orders | Means |
|-|-|
| `sell name rope length …` | Cut it now. Two or more `rope length` items make a job |
| `take name piece` | Sell all that's left of that reel or offcut, as it stands |
| `reserve name rope length …` | Set it aside |
| `collect name`, `cancel name` | Cut a reservation or a whole job, or let it go |
| `short piece length` | The piece holds this much less than the stock file says |

## How each side chooses
**The old module** accepts an order if the unreserved total covers it. It cuts from the first reel
that's long enough. If there's none, it cuts what it can from the longest piece, and chooses again in
the same way for the rest. So the last part comes from the first reel that's long enough for it, if
there is one.

**The new choice** takes the piece that makes the least scrap, and then the tightest fit. Each
reservation is held on a particular piece, and reservations only move if an order won't fit
otherwise.

If a single length would fit once one other single length has moved to a piece with room for it, just
that one moves. Of all such moves, it's the one that leaves the least scrap. Anything harder takes a
search. The first arrangement that fits is then taken, and improved until neither the order nor a
moved reservation could make less scrap by going elsewhere alone. Another arrangement might make less
scrap or fewer moves, but no single length moves onto a piece that an equal one leaves.

Before rope is cut or promised, its piece is run out past everything that's promised from it. So are
the pieces that the stock file's reservations name, before the first order. A short reel can leave
one of those reservations without rope at the start, but after that nobody loses theirs.

## Jobs
A job is a boat's whole list. The new choice cuts or reserves all of it or none, and a refusal names
the first item that can't be placed. The old module follows each item as a separate order.

    Line 2: sell Tern POLY12 60 MANILA18 25
      old  item 1 (POLY12 60.00): cut 60.00 from R2, scrap 0.05
           item 2 (MANILA18 25.00): refused: there isn't enough rope
           IN PART
      new  item 2 (MANILA18 25.00): refused: there isn't enough rope

Items are numbered, handled and reported in the stock's order of ropes, and within a rope as written.
Only a pair needs one batch. A reserved item is held, moved and reported like any reservation, under
a name such as `Gull item 2`, and is saved as a `RESERVED Gull` line under its rope. If one can't get
rope at collection, the collection is refused, and the other items keep theirs.

## Taking a piece
`take` measures a piece and sells all that's really left of it, with no trim and no scrap. Each side
hands over that very piece as its own cuts have left it, or says that it's used up. It counts as one
sale, and each side protects reservations from it as from any other.

The old module refuses it if the unreserved total doesn't cover it. The new choice first moves the
piece's reservations to other rope, and refuses it if they can't all be moved.

    Line 1: take Tern R1
      old  found R1 1.00 short
           cut 49.00 from R1, scrap 0.00
      new  found R1 1.00 short
           reservation Gull is now on R2
           cut 49.00 from R1, scrap 0.00

## Reservations without rope
Only a reservation from the stock file can be without rope. The report says which kind it is at the
start, and again under any order that changes that.

| The report says | Means |
|-|-|
| `NO ROPE for reservation H20` | It certainly can't be fitted beside the reservations that have rope. Other orders go on |
| `UNSURE of rope for reservation H20: the search reached its limit` | It may fit. New sales and reservations of that rope are refused meanwhile. So is a `take`, unless its piece is shorter than every reserved length that has rope or is unsure |

That's the one limit on "nobody else's cut spoils my reservation". Collections go on while a
reservation is unsure, and one of them may take the room that it needs. So each such cut is followed
by `CHECK: this cut may take rope that reservation H20 needs`. Before anyone cuts, name the
reservations' pieces in the stock file, which needs no search, or order a reel.

## What's proved
The proofs cover what the new choice decides, and not the reading of the files or the writing of the
report and the saved stock. They hold for any run that finishes, but don't say that it will, or how
soon.

Of every order in a run (src/service.stet has the exact terms):
- A `sell` or a collection is either refused or cut just as it was ordered. Each length is whole,
  from one piece, and both lengths of a pair come from one batch.
- A `take` is either refused or gets one length from the piece that it names, with no scrap.
- A reservation that's accepted is supplied when it's collected, whatever is sold, taken or found
  short in between. So is one from the stock file, unless it's reported as NO ROPE or UNSURE at the
  start. For a job, that goes for all of its items together.
- Every item of a job is cut, reserved or canceled as asked, or else every item is refused.

Of a refused job (src/new_way/jobs.stet):
- It leaves each rope's pieces, totals and reservations' places just as they were, unless it reports
  a shortfall in that rope. What it changes after a shortfall is only tested.

Of short pieces (src/new_way/counter.stet and src/new_way/taking.stet):
- Every piece really holds all that's promised from it, even if it has a shortfall that hasn't been
  found yet.
- A `take` that's supplied gets all that's really left of its piece, and nothing comes off any other.
  One that's refused takes no rope. It's refused as used up just when nothing is really left.
- While a reservation is unsure, a `take` is only supplied if what's really left of its piece is
  shorter than every reserved length that has rope or is unsure. Such a piece is never refused,
  unless it's used up.

Those three rules assume that every `short` line is applied to its piece, and that none is lost on the
way. That's only tested, though a lost one would also fail the check of the totals below.

Of the books (src/rack.stet):
- Sold, scrapped and remaining rope add up exactly to the measured stock.
- Every piece has room for all the reservations that are held on it, with their trims.
- A reservation may be moved to make room for another, or for an order, but is never left without a
  piece. Making a cut or correcting a short piece's length doesn't itself move any.
- An ordered length comes from the piece that was set aside for it, and a whole trim is counted as
  scrap if any rope is left. The leftover is scrapped just when it's too short to keep and isn't
  reserved.

Of moves (src/trades.stet):
- The step that undoes trades leaves no single length moving onto a piece that an equal one leaves.
  That the report's moves all go through that step, or don't need to, is only tested.

**Checked on every run.** If one of these failed, the program would stop with no report and nothing
saved. The proofs above rely on the last three.
- The C module's totals for both sides add up to the measured stock, and its closing records for the
  new side match the proved books.
- The pieces that are chosen for a length or a pair have room for it, and a pair's are of one batch.
- A job is first tried out on a copy of the stock, and can then be carried out just as it was tried.
- A piece has no reservation left on it when it's taken.

**Only tested:**
- That a sale or a reservation is accepted when there's room for it, and that a waiting reservation
  gets rope in its turn. The proofs would allow refusing them. Small random shops are compared with
  a search of every arrangement, and nearly full ones of six reels have to supply everyone.
- Which of the stock file's reservations have rope at the start. The proofs would allow reporting
  that none has. Small overbooked shops are compared with the real rope.
- That the choice makes the least scrap for the order in hand, and then the tightest fit. It's
  compared with every other place, on racks with and without reservations. So is each move, which
  mustn't be needless either.
- That a single length gets rope whenever one move is enough, that nobody else moves, and that it's
  the move with the least scrap. Random busy shops, with a search that's made to give up early, are
  compared with every single move. Their reports are also checked for trades of equal lengths.
- That NO ROPE is only said when there's no room, that a cut which takes a waiting reservation's
  room has a CHECK line for it, and that new orders wait just while one is unsure. Small crowded
  shops, with a search that's made to give up early, are compared with every arrangement.
- That a job's items are placed as separate reservations would be, apart from trades, and that the
  one blamed for a refusal is the first with no room. Small random shops are compared with both the
  separate orders and every arrangement.
- That a `take` is supplied when the reservations fit without its piece, that it never costs an
  unsure one its room, and that a refused one moves none unless it finds a shortfall. Small random
  shops are compared with every arrangement, and both sides' takes with the real rope.
- Reading the files and grouping their items into jobs.
- The reasons for refusals, the report, the saved stock, the old side, that both sides get the same
  stock and orders, and all of the C code.

## Limits and speed
The search for room has a limit. An order that reaches it is refused, and the report says why. A
reservation from the stock file becomes UNSURE. That can happen on as few as 8 reels. In trials with
98% of the rope reserved, it did in one shop in 20 on 12 reels, and one in 3 on 50. With 95%
reserved, that fell to one in 100 on 50 reels. The limit doesn't apply to a single length that one
move would fit.

Once searches for a rope's waiting reservations have given up, later ones get less time or none
(NOTES.md has the rule). So with 600 reservations that overbook 60 reels, collecting or canceling
each takes about a second in all, and up to 3 in the worst order that was tried. With 2,000 on 200
reels it takes up to 10.

100,000 orders against 10,000 reels of 500 ropes take about 3 seconds. An order takes a few
milliseconds if its rope has thousands of pieces and reservations, and each search that reaches the
limit takes about 10. Taking over one rope's reservations grows with the square of their number, to
about 5 seconds for 12,000.

On those 10,000 reels, one job of 100,000 items is reserved and collected in about 5 seconds, and
25,000 jobs of four items, which more than use up the stock, take about 9. Each shortfall that a job
finds means placing its items of that rope again.

A `take` for each of those reels, with 20,000 reservations on them, needs about a second in all. Each
reservation on a taken piece is placed like a new one, so moving 12,000 at once takes about 5.

Each collection has a line for every unsure reservation of its rope. With 8,000 of those, 500 collections
make a report of 4 million lines, which takes about 30 seconds and 850 MB.
