// Takes over the stock and its reservations, before the first order.
part of new_way

// Opens a counter for each rope.
fn take_over(
  edit book: Book,
  stock: [Rope],
  orders: [Order],
  step_limit: Int?,
) -> (List<Counter>, List<Opening>) {
  claim result.0.size == stock.size and every rope, counter in result.0 {
    is_between_orders(counter, stock[rope])
      and are_backed_by(opening_promises(stock, result.1, rope), counter.rack.holds)
  }

  var counters = List<Counter>(), opening = List<Opening>()
  for rope, bench in benches_for(orders, stock.size) {
    invariant counters.size == rope and every done, counter in counters {
      is_between_orders(counter, stock[done])
        and are_backed_by(opening_promises(stock, opening, done), counter.rack.holds)
    }

    var counter = Counter(stock[rope], bench, step_limit)
    events = replace(edit counter.events, [])
    for event in events { post(edit book, rope, event) }
    opening.append(events.map(event => Opening { rope, event }))
    counters.push(counter)
  }

  (counters, opening)
}

// Takes over the reservations in the records. Nobody has run out the pieces that they're tagged
// with, so that comes first, or a sale could take the rope that one of them turns out to need.
fn Counter.new(rope: Rope, take bench: Bench, step_limit: Int? = none) -> Counter {
  claim batches_of(result.rack) == rope.pieces.map(piece => piece.batch)
  claim are_reservations_of(rope, result.rack.holds)
  claim every hold in result.rack.holds {
    hold.place != :nowhere or result.events.any(event => says_is_waiting(event, hold.name))
  }

  var counter = Counter { rack: Rack(rope), bench, limit: SearchLimit(step_limit) }
  for done, reservation in rope.reservations {
    invariant counter.rack.holds.size == done and every at, hold in counter.rack.holds {
      hold.name == rope.reservations[at].name and hold.demand == rope.reservations[at].demand
    }

    at = counter.rack.add(reservation.name, reservation.demand)
    if not reservation.pieces.is_empty() {
      counter.try_tags(at, Place.from_pieces(reservation.pieces))
    }
  }

  counter.place_waiting(rope.reservations.map(each => Place.from_pieces(each.pieces)))
  for at, hold in counter.rack.holds {
    invariant every done in counter.rack.holds[..at] {
      done.place != :nowhere or counter.events.any(event => says_is_waiting(event, done.name))
    }

    pieces = hold.place.pieces()
    if pieces.is_empty() or pieces != rope.reservations[at].pieces {
      counter.events.push(counter.news_of(hold))
    }
  }

  counter
}

// A reservation keeps the pieces that it's tagged with if they'll really do. The old module doesn't
// tag reservations, and may have cut into one that was tagged.
fn Counter.try_tags(edit self, at: Size, tags: Place) {
  claim is_quiet(old self, self) and are_kept(old @rack.holds, @rack.holds)

  places = @rack.places_with(at, tags)
  while @run_out(places, at) is some((piece, shortfall)) { @write_down(piece, shortfall) }
  _ = @rack.arrange(places)
}
