// The new choice of where to cut, out of the rope that isn't promised to anyone.
import ./book { Demand }
import ./rack { Hold, Place, Rack }
import ./trades { without_trades }

// The least scrap wins. After that the tightest fit does, which uses up offcuts and keeps long
// pieces for long orders.
pub data Cost { scrap: Int, spare: Int }
pub Cost is Ordered

// Returns none if the demand doesn't fit anywhere unless reservations move.
pub fn best_place(rack: Rack, demand: Demand) -> Place? {
  claim result != some(Place.nowhere)

  best_among(rack, rack.rooms(), demand)
}

// Improves an arrangement that was only chosen because it fits. Each hold that it moves goes back
// if there's room, or else to wherever makes less scrap, and equal lengths don't trade places.
pub fn improve(rack: Rack, proposed: [Place]) -> List<Place> {
  claim result.size == proposed.size
  claim every at, place in proposed { place == :nowhere or result[at] != :nowhere }

  var places = copy proposed, rooms = rack.rooms()
  for at, hold in rack.holds {
    add_room(edit rooms, hold.place, rack.need(hold.demand))
    add_room(edit rooms, places[at], -rack.need(hold.demand))
  }

  // Each change leaves fewer holds moved or less scrap, so this ends.
  var is_settled = false
  while not is_settled {
    is_settled = true
    for at, hold in rack.holds {
      if places[at] == hold.place { continue }
      add_room(edit rooms, places[at], rack.need(hold.demand))
      if better_place(rack, rooms, hold, than: places[at]) is some(place) {
        places[at] = place
        is_settled = false
      }

      add_room(edit rooms, places[at], -rack.need(hold.demand))
    }
  }

  without_trades(rack.holds, rack.places(), places)
}

fn add_room(edit rooms: [Int], place: Place, amount: Int) {
  for piece in place.pieces() { rooms[piece] += amount }
}

fn better_place(rack: Rack, rooms: [Int], hold: Hold, than: Place) -> Place? {
  claim result != some(Place.nowhere)

  need = rack.need(hold.demand)
  if fits(rooms, need, hold.place) { return hold.place }
  best = best_among(rack, rooms, hold.demand) else panic("it fits where it is")
  is_better = cost_at(rack, rooms, need, best).scrap < cost_at(rack, rooms, need, than).scrap
  if is_better { best } else { none }
}

fn fits(rooms: [Int], need: Int, place: Place) -> Bool {
  match place {
    :nowhere => false
    :one(piece) => rooms[piece] >= need
    :two(a, b) => min(rooms[a], rooms[b]) >= if a == b { 2 * need } else { need }
  }
}

fn best_among(rack: Rack, rooms: [Int], demand: Demand) -> Place? {
  claim result != some(Place.nowhere)

  need = rack.need(demand)
  if demand.is_pair { return best_for_pair(rack, rooms, need) }

  fitting = pieces_that_fit(rooms, need)
  :one(try fitting.min_by(piece => cost_of(rack, piece, rooms[piece], need)))
}

fn pieces_that_fit(rooms: [Int], need: Int) -> List<Size> {
  var pieces = List<Size>()
  for piece, room in rooms {
    if room >= need { pieces.push(piece) }
  }

  pieces
}

fn cost_at(rack: Rack, rooms: [Int], need: Int, place: Place) -> Cost {
  match place {
    :nowhere => panic("only a place with rope has a cost")
    :one(piece) => cost_of(rack, piece, rooms[piece], need)
    :two(a, b) if a == b => {
      last = cost_of(rack, a, rooms[a], 2 * need)
      Cost { ..last, scrap: rack.trim + last.scrap }
    }
    :two(a, b) => {
      first = cost_of(rack, a, rooms[a], need)
      second = cost_of(rack, b, rooms[b], need)
      Cost { scrap: first.scrap + second.scrap, spare: first.spare + second.spare }
    }
  }
}

// The cost of taking this much of a piece's room. Its reservations would leave some scrap anyway,
// and only the difference counts, so selling rope out of their stub is a saving.
pub fn cost_of(rack: Rack, piece: Size, room: Int, need: Int) -> Cost {
  spare = room - need
  stub_anyway = if is_reserved(rack, piece, room) { last_scrap(rack, room) - rack.trim } else { 0 }
  Cost { scrap: last_scrap(rack, spare) - stub_anyway, spare }
}

// Whether anything is promised from a piece that has this much room.
pub fn is_reserved(rack: Rack, piece: Size, room: Int) -> Bool { room < rack.capacity(piece) }

// What the last cut from a piece wastes, if it has this much room to spare.
fn last_scrap(rack: Rack, spare: Int) -> Int {
  leaves_an_offcut = spare - rack.trim >= rack.shortest_offcut
  if leaves_an_offcut { rack.trim } else { spare }
}

// A pair comes from one piece, or from the two cheapest in a batch.
fn best_for_pair(rack: Rack, rooms: [Int], need: Int) -> Place? {
  var candidates = List<Place>(), cheapest_in_batch = Map<Text, (Size, Cost)>()
  for piece in pieces_that_fit(rooms, need) {
    if fits(rooms, need, :two(piece, piece)) { candidates.push(:two(piece, piece)) }

    batch = rack.pieces[piece].batch
    own = cost_of(rack, piece, rooms[piece], need)
    if cheapest_in_batch.get(batch) is some((other, its)) {
      candidates.push(:two(other, piece))
      if its <= own { continue }
    }

    cheapest_in_batch[batch] = (piece, own)
  }

  candidates.min_by(place => cost_at(rack, rooms, need, place))
}
