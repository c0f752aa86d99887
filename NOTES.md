# Notes

## Rules that must always hold
1. Each length that I order comes from one continuous piece.
2. Both lengths of my matched pair come from the same production batch, or I get neither.
3. What's sold, what's scrapped and what remains add up exactly to the measured stock.
4. Nobody else's cut or `take` spoils my reservation. The one limit is a reservation that's reported
   UNSURE. Another collection may take its room, but only with a CHECK line under that cut that names
   it. A `take` never gets rope that it could use.
5. The old module and the new choice start from the same stock and follow the same orders.
6. The report never says NO ROPE of a reservation that could be fitted beside those that have rope.
7. My job is cut or reserved whole, or not at all. If every item has rope, all are supplied when I
   collect.
8. A refused job leaves the stock and every reservation as they were, apart from the shortfalls that
   it found and what follows from them.
9. When I take a piece, I get all that's really left of it or nothing, and never rope from another
   piece.
10. If moving one other single length would make room for my single length, I get my rope, and nobody
    else moves. The search's limit never prevents that, though a doubt may (see below).
11. Making room never moves a single length, even a new one, onto a piece that an equal one leaves.
    That goes for all the moves that are reported together: those of a job, a `take`, a round of
    waiting reservations, or the opening against the stock file's pieces. Moves before a cut or a
    `found` line and moves after it are counted separately.

The rules don't bind the old module, though its books must add up and it keeps rule 9. The report
marks each time that it makes up a length from several pieces, mixes batches or cuts part of a job.

## Other rules
These are the rules that neither SPEC.md nor README.md gives.

### The files
- Each `sell`, `take` and `reserve` line needs a name that's new to the run, and a piece can have
  only one `short` line. A bad line, or an unknown rope, piece or reservation, stops the run before
  it starts.
- Lines end in LF or CR LF. Any other ASCII control character but a tab makes a bad line, even in a
  comment or a stock that was saved earlier. So do U+0080 to U+009F, U+2028 to U+202E and U+2066 to
  U+2069.
- No length can be over 21,474,836.47 m, which is the most that the C module's records hold.
- The saved stock has no comments and no used-up pieces. It's written before the report, and stays
  if the report can't be. Running again without `--save` gives the same report.

### Cuts and short pieces
- A `short` line means that the piece was that much short from the start. Each side learns it at
  that line, or sooner if it reaches the end of the rope or measures the piece for a `take`.
- A piece that turns out long is corrected in the stock file. There's no order for that.
- A length that uses up its piece needs no trim. If less than a trim is left, only that is wasted.
- A leftover that's too short to keep stays until it's next cut, if it was already in the stock or a
  shortfall or a cancellation leaves it.
- A reel is rebooked as an offcut once a cut or a shortfall leaves it under 20 m. Only the old choice
  treats the two differently.
- The least scrap is counted as if every reservation will be collected. So a short length comes out
  of a stub that they would leave, in preference to a sound reel.
- Where one move is enough (rule 10), the new length's scrap counts in choosing it. Ties go to the
  least room left on the two pieces together, and then the oldest reservation moves. Each item of a
  job, and each reservation on a taken piece, has its own turn.

### Waiting reservations
A reservation is waiting if it has no rope, whether it's NO ROPE or UNSURE.
- A reservation in the stock file keeps the pieces that it names if they satisfy the rules by their
  real lengths, beside the older reservations that kept theirs. A shortfall that affects it is
  reported under RESERVATIONS TAKEN OVER. The others start out waiting.
- The waiting reservations are tried in a round, oldest first and ahead of any new order. None ever
  takes rope from a reservation that has it. There's a round at the start, and after each
  cancellation or shortfall. During a doubt there's also one after each collection that's cut, and
  whenever a newer one's moves leave an older single length within one move of rope.
- A reservation isn't searched for if an older one that's no larger has just gone without. It's then
  NO ROPE if any such one is, or if it couldn't be met with nothing else reserved, and otherwise
  UNSURE. So a round can also turn NO ROPE into UNSURE.
- A round stops searching once four searches have given up. The rest still get rope if they fit as
  things stand, or are single lengths that one move would fit. Any other is NO ROPE or UNSURE, as if
  a smaller one had just been left unsure.
- After 20 of the rounds' searches have given up on a rope, the rest of the run's have half the
  limit, after 40 a third, and so on. A new order, a `take` and a reservation's own collection always
  have the full limit.
- A collection that's refused leaves the reservation on the books. If it shows that an unsure one has
  no room, NO ROPE comes before the refusal. If its search gives up, NO ROPE doesn't become UNSURE.
- Other orders may use rope that a NO ROPE reservation could have had after a later cancellation.
- A change between NO ROPE and UNSURE is reported where a move would have been.

### During a doubt
A rope is in doubt just while one of its reservations is UNSURE. README.md says which orders are
refused meanwhile.
- Newer reservations from the stock file can still be given rope.
- Whether a `take` goes ahead depends on the piece's measured length, and each length of a reserved
  pair counts on its own. One that goes ahead has no CHECK line.
- A collection that's cut has a CHECK line for each other unsure reservation of that rope, oldest
  first, directly after its `cut` line, even if that reservation finds rope straight afterwards. In a
  job they follow each item's cut, and never name an item of the same job.

### Taking a piece
- The piece is measured even if the `take` is then refused, and both sides go by that length.
  `that piece is used up` comes before any other reason.
- The new side finds other rope for the reservations on the piece, longest first, each as it would
  for a new one. So both lengths of a pair may move, and so may other reservations. The moves are
  reported before the cut.
- If they can't all be moved, it's refused with `the rope is needed for reservations`, or because
  the search reached its limit. Nothing moves then, apart from what follows from a shortfall.

### Jobs
- The new side places a job's items in turn, each as it would a reservation, so one may move earlier
  items or other reservations.
- `the rope is needed for reservations` becomes `no room beside the earlier items` if an earlier item
  has the same rope. That goes for a collection too.
- After each shortfall that a job finds, that rope's waiting reservations have their round, and the
  job starts afresh. At a collection, the job's own waiting items take their turns in that round.
- On the new side, `found` lines come first, then moves by rope and oldest first, then the items. A
  reservation has at most one line there, which says how it ended up. So does an item that first gets
  rope at its collection, like any reservation.
- The round after a collection or a cancellation only comes once the whole job is cut or canceled.
  It's reported last, rope by rope.
- A refused collection gives back any rope that it found for earlier items. An unsure item that had
  no room beside those stays unsure, since it might fit without them (rule 6).
- On the old side, `found` lines stand unlabeled before their item's line. IN PART goes by what one
  order cuts, so collecting the rest of a job later is IN PART again.
- Canceling a job says `canceled` once. A side that holds none of its items answers `collect` or
  `cancel` with one unlabeled refusal, which counts nowhere in the summary.

### The summary
- An order that's both in pieces and from mixed batches counts as in pieces. A reservation is "let
  down" each time that its collection is refused or has either fault.
- Each item of a job counts as an order, and every item of a job that the new side refuses counts as
  refused. If either file has a job, the summary adds `Jobs supplied as asked` (one order cut every
  item, with none in pieces or mixed) and `Jobs supplied in part` (the IN PART lines).
