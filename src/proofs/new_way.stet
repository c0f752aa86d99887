// The terms in which a counter's methods describe their steps. The rules that they add up to are in
// service.stet.
part of new_way

spec fn batches_of(rack: Rack) -> [Text] { rack.pieces.map(piece => piece.batch) }

// The counter has this rope's batches, and no events left over.
spec fn is_between_orders(counter: Counter, rope: Rope) -> Bool {
  counter.events.is_empty() and batches_of(counter.rack) == rope.pieces.map(piece => piece.batch)
}

// Each rope's counter has no events left over, and its holds back that rope's promises.
spec fn are_between_orders(counters: [Counter], stock: [Rope], ledger: [List<Promise>]) -> Bool {
  counters.size == stock.size and ledger.size == stock.size and every rope, counter in counters {
    is_between_orders(counter, stock[rope]) and are_backed_by(ledger[rope], counter.rack.holds)
  }
}

spec fn are_reservations_of(rope: Rope, holds: [Hold]) -> Bool {
  holds.size == rope.reservations.size and every at, hold in holds {
    hold.name == rope.reservations[at].name and hold.demand == rope.reservations[at].demand
  }
}

// There's a hold for each promise, and it has rope if its customer was told so.
spec fn are_backed_by(promises: [Promise], holds: [Hold]) -> Bool {
  holds.size == promises.size and every at, promise in promises {
    holds[at].name == promise.name
      and holds[at].demand == promise.demand
      and (holds[at].place != :nowhere or not promise.has_rope)
  }
}

// The holds are for the same orders, wherever they've moved to, and none has lost its rope.
spec fn are_kept(before: [Hold], after: [Hold]) -> Bool {
  after.size == before.size and every at, hold in before {
    after[at].name == hold.name
      and after[at].demand == hold.demand
      and (hold.place == :nowhere or after[at].place != :nowhere)
  }
}

// The counter has only been finding rope, and hasn't replied to anyone or forgotten a shortfall.
spec fn is_quiet(before: Counter, after: Counter) -> Bool {
  replies(after.events) == replies(before.events)
    and batches_of(after.rack) == batches_of(before.rack)
    and (has_shortfall(after.events) or not has_shortfall(before.events))
}

// What the piece really holds, whether or not its shortfall has been found.
spec fn real_length(counter: Counter, piece: Size) -> Int {
  (counter.rack.pieces.get(piece)?.length else 0) - counter.bench.missing(piece)
}

// Every reservation that has rope or is unsure is for longer lengths than this.
spec fn is_too_short_for_all(counter: Counter, length: Int) -> Bool {
  every hold in counter.rack.holds {
    if hold.place != :nowhere or counter.unsure.has(hold.name) { length < hold.demand.length }
  }
}

// No rope has really gone, and each piece that was as long as its record still is.
spec fn is_same_rope(before: Counter, after: Counter) -> Bool {
  every piece: Size {
    real_length(after, piece) == real_length(before, piece)
      and (after.bench.missing(piece) == 0 or before.bench.missing(piece) > 0)
  }
}

// All of this piece has gone, and nothing from any other.
spec fn is_only_gone(before: Counter, after: Counter, gone: Size) -> Bool {
  every piece: Size {
    real_length(after, piece) == if piece == gone { 0 } else { real_length(before, piece) }
  }
}

spec fn has_shortfall(events: [Event]) -> Bool { events.any(event => event is :found_short(_, _)) }

// The piece has been measured, and it still has room for all that's promised from it.
spec fn is_harmless(rack: Rack, bench: Bench, piece: Size, shortfall: Int) -> Bool {
  bench.missing(piece) == 0 and is_unreserved(rack, piece, shortfall)
}

// What the piece's load would be, if the holds had the proposed places.
spec fn load_with(rack: Rack, places: [Place], piece: Size) -> Int {
  range_list(0, places.size)
    .sum(at => room_taken(Hold { ..rack.holds[at], place: places[at] }, piece, rack.trim))
}

// The piece has been run out far enough for the proposed places.
spec fn is_ready(counter: Counter, places: [Place], piece: Size) -> Bool {
  is_run_out(counter.rack, counter.bench, piece, load_with(counter.rack, places, piece))
}

spec fn moves_onto(rack: Rack, places: [Place], at: Int, piece: Size) -> Bool {
  places[at] != rack.holds[at].place and places[at].is_on(piece)
}

proof fn load_grows_only_by_moves(rack: Rack, places: [Place], piece: Size) {
  require places.size == rack.holds.size
  claim if every at in 0..places.size { not moves_onto(rack, places, at, piece) } {
    0 <= load_with(rack, places, piece) <= load(rack.holds, piece, rack.trim)
  }
}
