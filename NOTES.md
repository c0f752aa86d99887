# Notes

## Open questions about the spec
- **Do the rules bind the old module too?** Taken as no. It's the thing being replaced, so it may
  make up a length from several pieces or mix batches, and the report marks each time that it does.
  Its books still have to add up.
- **When is a reel found to be short?** The two sides cut different reels, so "R1 has 40 m left"
  would be true for only one of them. The orders say instead that R1 holds so much less than its
  record. That's true from the start, and each side learns it at that line, or sooner if it reaches
  the end of the rope.
- **What if a short reel leaves no rope for a reservation?** The spec only forbids a *cut* from
  spoiling one. The reservation stays on the books and is reported as having no rope. It never takes
  rope from another reservation. If it can't fit, it doesn't hold up other orders. If the search
  reached its limit without finding out, new orders for that rope are refused until that's settled.

## Rules that must always hold
1. Each length that I order comes from one continuous piece.
2. Both lengths of my matched pair come from the same production batch, or I get neither.
3. What's sold, what's scrapped and what remains add up exactly to the measured stock.
4. Nobody else's cut spoils my reservation.
5. The old module and the new choice start from the same stock and follow the same orders.
