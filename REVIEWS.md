# Reviews

## 2027-01-07, after `take` (be4e99f)
One bug, which is about time. I found no wrong answer, lost data or panic.

### Bug: collections take minutes on an overbooked rope whose reservations are listed longest first
Here are 60 reels of one rope, and 600 reservations from 50 m down to 5 m that name no pieces. They
ask for a quarter more rope than there is. Each is then collected.

    awk -v reels=60 -v n=600 'BEGIN {
      print "ROPE A 0.05 2"
      for (i = 0; i < reels; i++) print "REEL R" i, "A B 220"
      for (i = 0; i < n; i++) printf "RESERVED H%d A %.2f\n", i, 50 - 45 * i / n
    }' > stock.txt
    awk '/^RESERVED/ { print "collect", $2 }' stock.txt > orders.txt
    tmp/main stock.txt orders.txt > report.txt

**Right:** a report in seconds. With the same RESERVED lines reversed or shuffled, the run takes
0.1 s. README.md gives a few milliseconds for an order and about 10 for a search that reaches the
limit, and it describes far larger ropes than this.

**What it did:** it took about 220 s, and printed nothing until the end. The opening takes 1 s and
leaves 233 reservations UNSURE, and the first 20 collections then take 17 s. With 50 reels and 500
reservations it took 50 s. With 100 and 1,000, I stopped it after 9 minutes.

Other orders are slow on such a file too. With 200 reels and 2,000 random lengths, longest first,
canceling each was stopped after 150 s, and a `take` and a `short` line for each reel took 82 s.
Unsorted, collecting those 2,000 still took 55 s.

### For the owner to decide
Each of these is as README.md or NOTES.md says, or follows from it, but could hurt.
- **An unsure reservation stops every `take` of its rope, even of a piece that nobody could use.**
  Add `OFFCUT X A B 1.20` to the stock above, where no reservation is under 5 m. `take T X` is
  refused with `a reservation that has no rope may need this`.
- **A `take` can sell rope that a NO ROPE reservation would have had after a cancellation.** With a
  50 m reel R, a 40 m reel S, `RESERVED G A 45 R` and `RESERVED H A 2x35`, `take T S` is supplied.
  After `cancel G`, H is turned away. Without the `take`, H gets both lengths.
- **A `take` can cause scrap elsewhere.** With `ROPE A 0.05 2`, a 50 m reel R, a 46 m reel S and
  `RESERVED G A 45 R`, `take T R` moves G to S. Collecting G then scraps 1.00 m in place of 0.05.
- **The old side refuses every `take` of an overbooked rope.** With 72 m in stock and a reservation
  for 500 m, it won't sell a 12 m offcut, and the new side will. The summary counts that against it.
- **An orders file that's cut short in its last number is followed without warning.** If
  `sell G A 125` ends at `sell G A 12`, with no line end, 12 m is cut.
- **Running the same orders on the saved stock takes them off again,** `short` lines included,
  unless one of them has become a bad line. `sell G A 10` and `short R 5` take a 50 m reel to
  34.95 m, and then to 19.90 m.

### What I tried
- 20,000 random shops of one or two ropes, with every kind of order, jobs, pairs, named pieces, short
  reels, no trim, and lengths up to the limit. A separate model replayed the new side's report
  against the real rope, and checked each cut, its scrap, the balance and the saved stock. It checked
  each NO ROPE, and each refused sale, reservation and `take`, against every arrangement. A quarter
  of the saved stocks were read back and saved again, unchanged.
- 1,200 takes of a reel in nearly full shops of 4 to 50 reels, with one spare reel. None was refused.
- Odd text: no-break and wide spaces, names such as `take`, `item` and `#1`, bad numbers, a bare CR,
  a file that isn't UTF-8, and empty files.
- Files: swapped, a folder, a pipe, a full standard output, and `--save` to a link, a dangling link
  and a missing folder.
- Size: a million offcuts (3 s), 50,000 takes of one rope (6 s), and a `take` and a job that each
  have to place 500 lengths among 1,000 short pieces (3 s and 1 s).
