# Reviews
Both bugs below have since been fixed. So have two of the points for the owner: an unsure reservation
stopping the `take` of a piece that nobody could use, and the search's limit refusing a length that
one move would fit. The owner has left the other points as they are.

## 2027-01-07, after `take` (be4e99f)
One bug, which is about time. I found no wrong answer, lost data or panic.

### Bug: collections take minutes on an overbooked rope whose reservations are listed longest first
Here are 60 reels of one rope, and 600 reservations from 50 m down to 5 m that name no pieces. They
ask for a quarter more rope than there is. Each is then collected.

    awk -v reels=60 -v n=600 'BEGIN {
      print "ROPE A 0.05 2"
      for (i = 0; i < reels; i++) print "REEL R" i, "A B 220"
      for (i = 0; i < n; i++) printf "RESERVED H%d A %.2f\n", i, 50 - 45 * i / n
    }' > stock.txt
    awk '/^RESERVED/ { print "collect", $2 }' stock.txt > orders.txt
    tmp/main stock.txt orders.txt > report.txt

**Right:** a report in seconds. With the same RESERVED lines reversed or shuffled, the run takes
0.1 s. README.md gives a few milliseconds for an order and about 10 for a search that reaches the
limit, and it describes far larger ropes than this.

**What it did:** it took about 220 s, and printed nothing until the end. The opening takes 1 s and
leaves 233 reservations UNSURE, and the first 20 collections then take 17 s. With 50 reels and 500
reservations it took 50 s. With 100 and 1,000, I stopped it after 9 minutes.

Other orders are slow on such a file too. With 200 reels and 2,000 random lengths, longest first,
canceling each was stopped after 150 s, and a `take` and a `short` line for each reel took 82 s.
Unsorted, collecting those 2,000 still took 55 s.

### For the owner to decide
Each of these is as README.md or NOTES.md says, or follows from it, but could hurt.
- **An unsure reservation stops every `take` of its rope, even of a piece that nobody could use.**
  Add `OFFCUT X A B 1.20` to the stock above, where no reservation is under 5 m. `take T X` is
  refused with `a reservation that has no rope may need this`.
- **A `take` can sell rope that a NO ROPE reservation would have had after a cancellation.** With a
  50 m reel R, a 40 m reel S, `RESERVED G A 45 R` and `RESERVED H A 2x35`, `take T S` is supplied.
  After `cancel G`, H is turned away. Without the `take`, H gets both lengths.
- **A `take` can cause scrap elsewhere.** With `ROPE A 0.05 2`, a 50 m reel R, a 46 m reel S and
  `RESERVED G A 45 R`, `take T R` moves G to S. Collecting G then scraps 1.00 m in place of 0.05.
- **The old side refuses every `take` of an overbooked rope.** With 72 m in stock and a reservation
  for 500 m, it won't sell a 12 m offcut, and the new side will. The summary counts that against it.
- **An orders file that's cut short in its last number is followed without warning.** If
  `sell G A 125` ends at `sell G A 12`, with no line end, 12 m is cut.
- **Running the same orders on the saved stock takes them off again,** `short` lines included,
  unless one of them has become a bad line. `sell G A 10` and `short R 5` take a 50 m reel to
  34.95 m, and then to 19.90 m.

### What I tried
- 20,000 random shops of one or two ropes, with every kind of order, jobs, pairs, named pieces, short
  reels, no trim, and lengths up to the limit. A separate model replayed the new side's report
  against the real rope, and checked each cut, its scrap, the balance and the saved stock. It checked
  each NO ROPE, and each refused sale, reservation and `take`, against every arrangement. A quarter
  of the saved stocks were read back and saved again, unchanged.
- 1,200 takes of a reel in nearly full shops of 4 to 50 reels, with one spare reel. None was refused.
- Odd text: no-break and wide spaces, names such as `take`, `item` and `#1`, bad numbers, a bare CR,
  a file that isn't UTF-8, and empty files.
- Files: swapped, a folder, a pipe, a full standard output, and `--save` to a link, a dangling link
  and a missing folder.
- Size: a million offcuts (3 s), 50,000 takes of one rope (6 s), and a `take` and a job that each
  have to place 500 lengths among 1,000 short pieces (3 s and 1 s).

## 2027-01-07, second look (41683b7)
One small bug. I found no wrong cut, lost data or panic. The bug above is still open.

### Bug: making room moves reservations that needn't move
Here are 13 reels with one reservation each, a pair on two more, and 20 reels with none.

    awk 'BEGIN {
      print "ROPE A 0.05 2\nREEL P1 A Z 50\nREEL P2 A Z 50\nRESERVED Pair A 2x30 P1 P2"
      for (i = 1; i <= 13; i++) print "REEL R" i, "A B" i, 50 "\nRESERVED H" i, "A", 30 + i / 2, "R" i
      for (i = 1; i <= 20; i++) print "REEL S" i, "A C" i, 40
    }' > stock.txt
    echo 'sell Gull A 45' > orders.txt
    tmp/main stock.txt orders.txt

**Right:** H1 moves to S1, Gull is cut from R1, and nobody else moves. README.md says that a
reservation "is moved if that's the only way to fit an order in", and that a move "mustn't be
needless".

**What it did:** it also moved all 12 of H2 to H13 among R2 to R13, which are all 50 m: H2 to R9, H9
to R2, and so on. That frees no rope and saves no scrap, and all 13 get new reels in the saved stock.

It happens in ordinary shops too. Take `ROPE A 0.05 2` and six 100 m reels, R0 to R2 of batch B0 and
R3 to R5 of B1. Reserve these lengths in turn, as H0 to H22:

    20 50 15 50 20 12 15 20 20 20 50 25 30 20 40 25 25 25 15 15 40 2x50 20

The last line moves 18 of the 21 reservations. H6 goes from R4 to R3 and H18 from R3 to R4, and both
are 15 m. In random shops of 50 reels that were reserved until full, two equal reservations traded
places in one shop in 12.

### For the owner to decide
README.md allows each of these, but they could hurt.
- **The search can reach its limit on a rope that's only a third reserved.** README.md's figures are
  for 95% and up. In the first stock above, rename batch `Z` to `B0`. `sell Gull A 45` is then refused
  with `the search for room among the reservations reached its limit`, though the same one move would
  do. As `RESERVED Gull A 45` at the end of that file, Gull is UNSURE and is turned away at
  collection. Even `sell Tern A 1` is refused meanwhile, with 20 reels free. I built this case by hand.
- **A reservation is only safe from the `short` lines in its own day's orders.** With a 100 m reel R
  and `RESERVED G A 45 R`, `sell T A 50` is cut. If `short R 10` is in the next day's file, G has
  NO ROPE. With that line in the first day's file, the sale is refused and G keeps its rope.
- **A huge job on many short reels of one rope takes over a minute.** With 1,000 reels of 220 m, each
  19 m short, one `sell` of 5,000 items of 40 m took 79 s. As 5,000 sales they took 0.2 s. I didn't
  count it as a bug, since no boat's list is that long.
- **A stock file that's cut short is followed without warning,** like an orders file. If
  `RESERVED G A 45` ends at `RESERVED G A 4`, 40 m is sold from G's 50 m reel.

### What I tried
- 20,000 random shops of up to three ropes, against a separate model of what the first review left
  out: every line of the old side, the summary for both sides, the new side's least scrap and tightest
  fit, its reasons for refusing a length or a job, and the order of a job's lines. All agreed.
- 4,000 tight shops of 5 to 12 reels a rope, with the search's real limit, and with jobs, takes and
  short reels. Every cut had just the CHECK lines that it should. No reservation got rope after NO ROPE
  without a cancellation, and each saved stock was read back and saved again, unchanged.
- 10,000 shops built from a known answer, 50% to 90% reserved, with pairs and offcuts. Everyone was
  supplied. With 1,000 useless 1 m offcuts added, 5 shops in 8,000 had an UNSURE reservation.
- `--save`: eight runs at once to one name (one saved, and the rest printed no report), a write that
  fails partway, and killed runs (no partial file either way), and a closed standard output.
- The program run through a link, without main.foreign, and on its own report. Names of 600 KB, or
  with `%n`, Unicode line separators or direction marks.
- Size: 100,000 ropes with as many jobs (13 s), and 9,000 reservations that overfill 1,000 reels (26 s).
