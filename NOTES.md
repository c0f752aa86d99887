# Notes

## Open questions about the spec
- **Do the rules bind the old module too?** Taken as no. It's the thing being replaced, so it may
  make up a length from several pieces or mix batches, and the report marks each time that it does.
  Its books still have to add up.
- **When is a reel found to be short?** The two sides cut different reels, so "R1 has 40 m left"
  would be true for only one of them. The orders say instead that R1 holds so much less than its
  record. That's true from the start, and each side learns it at that line, or sooner if it reaches
  the end of the rope. The new side runs out the pieces that the stock file's reservations name
  before it takes any order, so it may learn of those first thing.
- **What if there's no rope for a reservation in the stock file?** A short reel can cause that, and
  so can the old module's totals. The spec only forbids a *cut* from spoiling one. The reservation
  stays on the books and is reported as having no rope. It never takes rope from another
  reservation. If it can't fit, it doesn't hold up other orders, even those that use rope it could
  have had after a cancellation. Say that a 50 m reel has 20 m reserved, and 45 m is waiting. A sale
  of 10 m goes through, so the 45 m is still refused once the 20 m is canceled. The alternative is
  to sell none of a rope while anyone is waiting for it.
- **What if the search can't tell whether that reservation would fit?** Here rule 4 can be broken.
  New orders for that rope are refused, and the search is tried again after each collection. But
  other reservations can still be collected or given rope meanwhile, and that may rule out the only
  way to fit it in. README.md says how full a rope has to be. Naming its pieces in the stock file
  avoids the search. The alternatives are to turn away customers whose rope is there, to stop the
  run, or to search with no limit, which may never end.

## Rules that must always hold
1. Each length that I order comes from one continuous piece.
2. Both lengths of my matched pair come from the same production batch, or I get neither.
3. What's sold, what's scrapped and what remains add up exactly to the measured stock.
4. Nobody else's cut spoils my reservation.
5. The old module and the new choice start from the same stock and follow the same orders.

## Other rules
- A length that uses up its piece needs no trim. If less than a trim is left, only that is wasted.
- A leftover that's too short to keep isn't scrapped while a reservation is held on it. One that was
  already in the stock, or that a shortfall or a cancellation leaves, stays until it's next cut.
- The least scrap is counted as if every reservation will be collected. So a short length comes out
  of a stub that they would leave, in preference to a sound reel.
- A reel is rebooked as an offcut once a cut or a shortfall leaves it under 20 m. Only the old choice
  treats the two differently.
- A reservation in the stock file keeps the pieces that it names if they satisfy the rules by their
  real lengths, beside the older reservations that kept theirs. A shortfall that affects it is
  reported under RESERVATIONS TAKEN OVER.
- The stock file's other reservations get rope elsewhere, oldest first and ahead of any new order,
  and are tried again after each cancellation or shortfall.
- A collection that's refused leaves the reservation on the books.
- Each sale and reservation needs a name that no other in the run has, and a piece can have only one
  `short` line. A bad line, or an unknown rope, piece or reservation, stops the run before it starts.
- Lines end in LF or CR LF. Any other ASCII control character but a tab makes a bad line, even in a
  comment.
- A piece that turns out long is corrected in the stock file. There's no order for that.
- The saved stock has no comments and no used-up pieces. It's written before the report, and stays
  if the report can't be. Running again without `--save` gives the same report.
- In the summary, an order that's both in pieces and from mixed batches counts as in pieces. A
  reservation is "let down" each time that its collection is refused or has either fault.
- No length can be over 21,474,836.47 m, which is the most that the C module's records hold.
