// A counter is all that the new choice knows about one rope, and the news that it has yet to
// report.
part of new_way

type Counter {
  rack: Rack,
  bench: Bench,
  limit: SearchLimit,
  events: List<Event> = [],
  // The reservations without rope for which the search couldn't tell whether there's room, oldest
  // first. While there are any, new orders are refused, apart from some takes (see doubt.stet).
  unsure: Set<Text> = Set(),
}
  // No promise rests on rope that isn't there, however short the reels turn out to be.
  claim every piece in 0..@rack.pieces.size {
    is_run_out(@rack, @bench, piece, load(@rack.holds, piece, @rack.trim))
  }

// The piece is as long as its record, or else really has this much rope and an offcut besides.
spec fn is_run_out(rack: Rack, bench: Bench, piece: Size, promised: Int) -> Bool {
  promised == 0
    or bench.missing(piece) == 0
    or promised + rack.shortest_offcut <= rack.pieces[piece].length - bench.missing(piece)
}

fn Counter.find(self, name: Str) -> Size {
  @rack.holds.find_where(hold => hold.name == name) else fail Refusal.no_reservation
}

fn Counter.answer(edit self, rope: Size) -> Answer {
  Answer { rope, events: replace(edit @events, []) }
}

// Reports each hold that has moved, or that has gone from one kind of waiting to the other.
fn Counter.report_changes(edit self, before: [Place], were_unsure: Set<Text>) {
  claim is_quiet(old self, self)

  for at, place in before {
    hold = @rack.holds[at]
    is_new_kind = place == :nowhere and @unsure.has(hold.name) != were_unsure.has(hold.name)
    if hold.place != place or is_new_kind { @events.push(@news_of(hold)) }
  }
}

fn Counter.news_of(self, hold: Hold) -> Event {
  if hold.place != :nowhere { return :moved(hold.name, hold.place.pieces()) }
  if @unsure.has(hold.name) { :unsure(hold.name) } else { :no_rope(hold.name) }
}
