# ropecut

Fifty meters of rope is no use to a ship if it's in three pieces. ropecut reads a chandler's stock
and a list of orders, and chooses which reel or offcut to cut each order from. It allows for
trimming waste, matched pairs, reservations and reels that turn out short.

The stock records stay with the chandler's older C module, in legacy/. That module has its own way
to choose, which only goes by totals. Both follow the same orders, and a report compares their cuts,
refusals and scrap.

## Running it
Building needs a C compiler, and the program needs the folder main.foreign to stay beside it.

    stet build
    tmp/main example/stock.txt example/orders.txt

That prints [example/report.txt](example/report.txt), which says what each side did with each order,
and ends with a summary and each rope's balance. Its first orders are these:

    Line 1: sell Gull MANILA18 50
      old  cut 19.00 from X3 + 18.00 from X4 + 13.00 from X5, scrap 0.00, IN PIECES
      new  refused: no piece is long enough
    Line 2: sell Tern POLY12 12
      old  cut 12.00 from R1, scrap 0.05
      new  cut 12.00 from X1, scrap 0.00
    Line 3: sell Puffin POLY12 2x25
      old  cut 25.00 from R1 and 25.00 from R2, scrap 0.10, MIXED BATCHES
      new  cut 25.00 from R2 and 25.00 from R2, scrap 0.10

Neither file is changed. To keep the stock that the new choice leaves, save it to a new file, and
give that to the next run. `--save` never replaces a file.

    tmp/main example/stock.txt example/orders.txt --save tmp/next.txt

**Start a new orders file after you save.** The saved stock doesn't record which orders it has had.
If you run the same orders on it, they're taken off again, and so are their `short` lines.

The exit code is 0 even if orders are refused. It's 1 for a bad line, 2 for a bad command line or an
unreadable file, 3 if something can't be written, and 4 if the C module's books don't add up.

## The files
Lengths are in meters, to the centimeter. `2x25` is a matched pair of 25 m lengths. Names are single
words, and a line that begins with `#` is a comment. A character that could garble or reverse the
report makes a bad line (NOTES.md lists them). A file that has been cut off in its last number can't
be told from a whole one, and is followed as it stands.

| In the stock | Means |
|-|-|
| `ROPE name trim shortest-offcut` | A kind of rope, what a cut wastes, and the shortest leftover worth keeping |
| `REEL name rope batch length` | One continuous piece. `OFFCUT` is written the same way |
| `RESERVED name rope length [pieces]` | A reservation, and the piece for each length if that's been decided. Lines that share a name are one job |

| In the orders | Means |
|-|-|
| `sell name rope length …` | Cut it now. Two or more `rope length` items make a job |
| `take name piece` | Sell all that's left of that reel or offcut, as it stands |
| `reserve name rope length …` | Set it aside |
| `collect name`, `cancel name` | Cut a reservation or a whole job, or let it go |
| `short piece length` | The piece holds this much less than the stock file says |

## How each side chooses
**The old module** accepts an order if the unreserved total covers it. It cuts from the first reel
that's long enough. If there's none, it cuts what it can from the longest piece, and chooses again
in the same way for the rest. So the last part comes from the first reel that's long enough for it,
if there is one.

**The new choice** takes the piece that makes the least scrap, and then the tightest fit. It holds
each reservation on a particular piece, and only moves reservations if an order won't fit otherwise.

If a single length would fit once one other single length has moved to a piece with room for it,
just that one moves. Of all such moves, the one that leaves the least scrap is made. Anything harder
takes a search. The first arrangement that fits is then taken, and improved until neither the order
nor a moved reservation could make less scrap by going elsewhere alone. Another arrangement might
make less scrap or fewer moves, but no single length moves onto a piece that an equal one leaves.

Before rope is cut or promised, its piece is run out, which means unrolled past everything that's
promised from it. So are the pieces that the stock file's reservations name, before the first order.
A short reel can leave one of those reservations without rope at the start, but nobody loses theirs
later in the run. A run only knows of the `short` lines in its own orders file.

## Jobs
A job is a boat's whole list. The new choice cuts or reserves all of it or none, and a refusal names
the first item that can't be placed. The old module follows each item as a separate order.

    tmp/main example/stock.txt example/jobs.txt

The report's orders are then:

    Line 1: sell Gull POLY12 30 MANILA18 15
      old  item 1 (POLY12 30.00): cut 30.00 from R1, scrap 0.05
           item 2 (MANILA18 15.00): cut 15.00 from X3, scrap 0.10
      new  item 1 (POLY12 30.00): cut 30.00 from R2, scrap 0.05
           item 2 (MANILA18 15.00): cut 15.00 from X3, scrap 0.10
    Line 2: sell Tern POLY12 50 MANILA18 40
      old  item 1 (POLY12 50.00): cut 50.00 from R2, scrap 0.05
           item 2 (MANILA18 40.00): refused: there isn't enough rope
           IN PART
      new  item 2 (MANILA18 40.00): refused: there isn't enough rope

Items are numbered, handled and reported in the stock's order of ropes, and within a rope as
written. Only a pair needs one batch. A reserved item is held, moved and reported like any
reservation, under a name such as `Gull item 2`, and is saved as a `RESERVED Gull` line under its
rope. If one can't get rope at collection, the collection is refused, and the other items keep
theirs.

## Taking a piece
`take` measures a piece and sells all that's really left of it, with no trim and no scrap. Each side
hands over that very piece as its own cuts have left it, or says that it's used up. It counts as one
sale.

The old module refuses it if the unreserved total doesn't cover it. The new choice first moves the
piece's reservations to other rope, and refuses it if they can't all be moved.

    tmp/main example/stock.txt example/take.txt

Here Petrel's reservation starts on R1, which turns out to be a meter short:

    Line 1: take Tern R1
      old  found R1 1.00 short
           cut 59.00 from R1, scrap 0.00
      new  found R1 1.00 short
           reservation Petrel is now on R2
           cut 59.00 from R1, scrap 0.00
    Line 2: short R1 1
      old  already found
      new  already found

## Reservations without rope
Only a reservation from the stock file can be without rope. It stays on the books, and is of one of
two kinds. The report says which at the start, and again under any order that changes that.

- `NO ROPE for reservation H20` means that it certainly can't be fitted beside the reservations that
  have rope. Other orders go on.
- `UNSURE of rope for reservation H20` means that it may fit, but the search for room reached its
  limit. Meanwhile, new sales and reservations of that rope are refused. So is a `take`, unless its
  piece is shorter than every reserved length that has rope or is unsure.

Collections go on while a reservation is unsure, and one of them may take the room that it needs.
That's the only way in which somebody else's cut can spoil a reservation. So each such cut is
followed by `CHECK: this cut may take rope that reservation H20 needs`. Before anyone cuts, name the
reservations' pieces in the stock file, which needs no search, or order a reel.

## What's proved
The proofs are about what the new choice decides. They hold for any run that finishes, but don't say
that it will, or how soon.

**Customers get what they ordered** (src/service.stet has the exact terms).
- A `sell` or a collection is either refused or cut just as it was ordered. Each length comes from
  one piece, and both lengths of a pair come from one batch.
- Every item of a job is cut, reserved or canceled as asked, or else every item is refused.
- A `take` that's supplied gets all that's really left of the piece that it names, with no scrap,
  and nothing comes off any other. One that's refused takes no rope. It's refused as used up just
  when nothing is really left.

**Reservations are safe** (src/service.stet and src/new_way/).
- A reservation that's accepted is supplied when it's collected, whatever is sold, taken or found
  short in between. So is one from the stock file, unless it's reported as NO ROPE or UNSURE at the
  start. For a job, that goes for all of its items together.
- Every piece really holds all that's promised from it, with the trims between the lengths, even if
  it has a shortfall that hasn't been found yet.
- A reservation may be moved to make room, but it's never left without a piece. Making a cut or
  correcting a short piece's length doesn't itself move any.
- While a reservation is unsure, a `take` is only supplied if what's really left of its piece is
  shorter than every reserved length that has rope or is unsure. Such a piece is never refused,
  unless it's used up.
- A refused job leaves each rope's pieces, totals and reservations' places just as they were, unless
  it reports a shortfall in that rope.
- The step that undoes trades leaves no single length moving onto a piece that an equal one leaves
  (src/trades.stet).

**The books are right** (src/rack.stet).
- Sold, scrapped and remaining rope add up exactly to the measured stock.
- An ordered length comes from the piece that was set aside for it, and a whole trim is counted as
  scrap if any rope is left. The leftover is scrapped just when it's too short to keep and isn't
  reserved.

## What's checked on every run
If one of these checks failed, the program would stop with no report and nothing saved. The proofs
rely on the last three.
- The C module's totals for both sides add up to the measured stock, and its closing records for the
  new side match the proved books.
- The pieces that are chosen for a length or a pair have room for it, and a pair's are of one batch.
- A job is first tried out on a copy of the stock, and can then be carried out just as it was tried.
- A piece has no reservation left on it when it's taken.

## What's only tested
The proofs would allow the new choice to refuse far too much, or to choose badly. So tests run it on
small random shops, and compare it with a slow model that tries every arrangement on the real rope.
Some of them make the search give up early. They test these rules:
- A sale, a reservation, a job or a `take` is accepted when there's room for it. The item that's
  blamed for a job's refusal is the first with no room.
- The right reservations from the stock file have rope at the start, and the rest get it in turn.
- An order goes where it makes the least scrap, and then where it fits most tightly. A job's items
  go where separate reservations would, apart from trades.
- No move is needless or wasteful. If one move is enough, the best one is made and nobody else
  moves. No report shows equal lengths trading places.
- NO ROPE is only said when there's no room, and new orders wait just while a reservation is unsure.
- A collection that takes an unsure reservation's room has a CHECK line for it, and a `take` never
  takes that room.
- A refused `take` moves nobody unless it finds a shortfall. What a refused job changes after a
  shortfall keeps the rules above.

Everything around the new choice is only tested too. That's reading the files and grouping their
items into jobs, the reasons for refusals, the report, the saved stock, the old side and all of the
C code. So is giving both sides the same stock and orders.

Where the proofs speak of what a piece really holds, they assume that every `short` line reaches its
piece. That's only tested, though a lost one would also fail the check of the totals.

## Limits and speed
The search for room has a limit. An order that reaches it is refused, and the report says why. A
reservation from the stock file becomes UNSURE. That can happen on as few as 8 reels. In trials with
98% of the rope reserved, it did in one shop in 20 on 12 reels, and one in 3 on 50. With 95%
reserved, that fell to one in 100 on 50 reels. The limit doesn't apply to a single length that one
move would fit.

Once searches for a rope's waiting reservations have given up, later ones get less time or none
(NOTES.md has the rule). So with 600 reservations that overbook 60 reels, collecting or canceling
each takes about a second in all, and up to 3 in the worst order that was tried. With 2,000 on 200
reels it takes up to 10.

100,000 orders against 10,000 reels of 500 ropes take about 3 seconds. An order takes a few
milliseconds if its rope has thousands of pieces and reservations, and each search that reaches the
limit takes about 10. Taking over one rope's reservations grows with the square of their number, to
about 5 seconds for 12,000.

On those 10,000 reels, one job of 100,000 items is reserved and collected in about 5 seconds, and
25,000 jobs of four items, which more than use up the stock, take about 9. Each shortfall that a job
finds means placing its items of that rope again, so 5,000 items on 1,000 short reels of one rope
take over a minute.

A `take` for each of those reels, with 20,000 reservations on them, needs about a second in all.
Each reservation on a taken piece is placed like a new one, so moving 12,000 at once takes about 5.

Each collection has a line for every unsure reservation of its rope. With 8,000 of those, 500
collections make a report of 4 million lines, which takes about 30 seconds and 850 MB.

## Working on it
`stet prove --thorough` checks the proofs, and `stet test --thorough --scripts` runs the tests.
[NOTES.md](NOTES.md) has the rules that must always hold, and the finer points of the others.

src/comparison.stet runs both sides, which start in src/old_way.stet and src/new_way.stet. The new
side asks src/proposal.stet where lengths could go, and src/rack.stet refuses any proposal that
breaks a rule. Each module's tests are beside it. The owner's cases are in src/cases/, the model and
its random shops are in src/random_shops/, and the scripts in test/ run the largest inputs.
