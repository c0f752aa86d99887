# Notes

## Rules that must always hold
1. Each length that I order comes from one continuous piece.
2. Both lengths of my matched pair come from the same production batch, or I get neither.
3. What's sold, what's scrapped and what remains add up exactly to the measured stock.
4. Nobody else's cut spoils my reservation. The one limit is a reservation that's reported UNSURE,
   because the search couldn't tell whether it fits. Other collections go on, and may take its room.
5. The old module and the new choice start from the same stock and follow the same orders.
6. The report never says NO ROPE of a reservation that could be fitted beside those that have rope.
7. No cut takes away a reservation's room without a CHECK line under that cut that names it.
8. My job is cut or reserved whole, or not at all. If every item has rope, all are supplied when I
   collect.
9. A refused job leaves the stock and every reservation as they were, apart from the shortfalls that
   it found and what follows from them.
10. When I take a piece, I get all that's really left of it or nothing, and never rope from another
    piece.
11. A `take` never gets rope that an unsure reservation could use.
12. If moving one other single length would make room for my single length, I get my rope, and nobody
    else moves. The search's limit never prevents that, though new orders still wait during a doubt.
13. Making room never moves a single length onto a piece that an equal one leaves.

The rules don't bind the old module, though its books must add up and it keeps rule 10. It may make
up a length from several pieces, mix batches or cut part of a job, and the report marks each time
that it does.

## Other rules
- A `short` line means that the piece was that much short from the start. Each side learns it at
  that line, or sooner if it reaches the end of the rope or measures the piece for a `take`.
- A length that uses up its piece needs no trim. If less than a trim is left, only that is wasted.
- A leftover that's too short to keep isn't scrapped while a reservation is held on it. One that was
  already in the stock, or that a shortfall or a cancellation leaves, stays until it's next cut.
- The least scrap is counted as if every reservation will be collected. So a short length comes out
  of a stub that they would leave, in preference to a sound reel.
- Where one move is enough, it's the one that leaves the rope the least scrap, counting the new
  length's. Ties go to the least room left on the two pieces together, and then the oldest
  reservation moves. Each item of a job, and each reservation on a taken piece, has its own turn.
- Rule 13 goes for a new length too, and for all the moves that are reported together: those of a
  job, a `take`, a round of waiting reservations, or the opening against the stock file's pieces.
  Moves before a cut or a `found` line and moves after it are counted separately.
- A reel is rebooked as an offcut once a cut or a shortfall leaves it under 20 m. Only the old choice
  treats the two differently.
- A reservation in the stock file keeps the pieces that it names if they satisfy the rules by their
  real lengths, beside the older reservations that kept theirs. A shortfall that affects it is
  reported under RESERVATIONS TAKEN OVER.
- The stock file's other reservations get rope elsewhere, oldest first and ahead of any new order,
  and are tried again after each cancellation or shortfall. While one is unsure, they're also tried
  after each collection that's cut, and whenever a newer one's moves leave an older single length
  within one move of rope. None ever takes rope from a reservation that has it.
- A reservation that certainly has no rope stays on the books, and doesn't hold up other orders,
  even those that use rope it could have had after a cancellation.
- New sales and reservations of a rope are refused as "may need this" just while one of its
  reservations is unsure. Newer reservations from the stock file can still be given rope.
- A reservation isn't searched for if an older one that's no larger has just gone without. It's then
  NO ROPE if any such one is, or if it couldn't be met with nothing else reserved, and otherwise
  UNSURE. So trying again can also turn NO ROPE into UNSURE.
- Each time that a rope's waiting reservations are tried, searching stops once four searches have
  given up. The rest still get rope if they fit as things stand, or are single lengths that one move
  would fit. Any other is NO ROPE or UNSURE, as if a smaller one had just been left unsure.
- After 20 of those searches have given up on a rope, the rest of the run's have half the limit,
  after 40 a third, and so on. A new order, a `take` and a reservation's own collection always have
  the full limit.
- A change of kind is reported under the order that caused it, where a move would have been.
- A collection that's cut has a CHECK line for each other unsure reservation of that rope, oldest
  first, directly after its `cut` line, even if that reservation finds rope straight afterwards.
- If an unsure reservation's own collection shows that it has no room, NO ROPE comes before the
  refusal. If it was the rope's only unsure one, new orders then go on. A collection whose search
  gives up doesn't turn NO ROPE into UNSURE.
- A collection that's refused leaves the reservation on the books.
- Each `sell`, `take` and `reserve` line needs a name that's new to the run, and a piece can have
  only one `short` line. A bad line, or an unknown rope, piece or reservation, stops the run before
  it starts.
- Lines end in LF or CR LF. Any other ASCII control character but a tab makes a bad line, even in a
  comment or a stock that was saved earlier. So do U+0080 to U+009F, U+2028 to U+202E and U+2066 to
  U+2069.
- A piece that turns out long is corrected in the stock file. There's no order for that.
- The saved stock has no comments and no used-up pieces. It's written before the report, and stays
  if the report can't be. Running again without `--save` gives the same report.
- In the summary, an order that's both in pieces and from mixed batches counts as in pieces. A
  reservation is "let down" each time that its collection is refused or has either fault.
- No length can be over 21,474,836.47 m, which is the most that the C module's records hold.

### Taking a piece
- A `take` never overrides a reservation.
- The piece is measured even if the `take` is then refused. `that piece is used up` comes before any
  other reason.
- The old side refuses it if the rope's unreserved total doesn't cover the piece's real length.
- The new side refuses it while a reservation of that rope is unsure, like any new sale, unless the
  measured piece is shorter than every reserved length that has rope or is unsure. Then it goes
  ahead, with no CHECK line. Each length of a pair counts on its own.
- The new side finds other rope for the reservations on the piece, longest first, each as it would
  for a new one. So both lengths of a pair may move, and so may other reservations. The moves are
  reported before the cut.
- If they can't all be moved, it's refused with `the rope is needed for reservations`, or because
  the search reached its limit. Nothing moves then, apart from what follows from a shortfall.

### Jobs
- The new side places a job's items in turn, each as it would a reservation, so one may move earlier
  items or other reservations. The first that can't be placed refuses the job.
- `the rope is needed for reservations` becomes `no room beside the earlier items` if an earlier item
  has the same rope. That goes for a collection too.
- After each shortfall that a job finds, that rope's waiting reservations are tried, and the job
  starts afresh. At a collection, the job's own waiting items take their turns among them.
- On the new side, `found` lines come first, then moves by rope and oldest first, then the items. A
  reservation has at most one line there, which says how it ended up. So does an item that first gets
  rope at its collection, like any reservation.
- CHECK lines follow each item's cut, and never name an item of the same job. Waiting reservations
  are only tried again once the whole job is cut or canceled, and that's reported last, rope by rope.
- A refused collection gives back any rope that it found for earlier items. An unsure item that had
  no room beside those stays unsure, since it might fit without them (rule 6).
- On the old side, `found` lines stand unlabeled before their item's line. IN PART goes by what one
  order cuts, so collecting the rest of a job later is IN PART again.
- Canceling a job says `canceled` once. A side that holds none of its items answers `collect` or
  `cancel` with one unlabeled refusal, which counts nowhere in the summary.
- The summary counts each item as an order, and every item of a job that the new side refuses as
  refused. If either file has a job, it adds `Jobs supplied as asked` (one order cut every item, with
  none in pieces or mixed) and `Jobs supplied in part` (the IN PART lines).
