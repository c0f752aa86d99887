// The new choice of where to cut, out of the rope that isn't promised to anyone.
import ./book { Demand }
import ./rack { Place, Rack }

// The least scrap wins. After that the tightest fit does, which uses up offcuts and keeps long
// pieces for long orders.
data Cost { scrap: Int, spare: Int }
Cost is Ordered

data Candidate { place: Place, cost: Cost }

// Returns none if the demand doesn't fit anywhere unless reservations move.
pub fn best_place(rack: Rack, demand: Demand) -> Place? {
  claim result != some(Place.nowhere)

  need = rack.need(demand)
  rooms = rack.rooms()
  if demand.is_pair { return best_for_pair(rack, rooms, need) }

  fitting = pieces_that_fit(rooms, need)
  :one(try fitting.min_by(piece => cost_of(rack, piece, rooms[piece], need)))
}

fn pieces_that_fit(rooms: [Int], need: Int) -> List<Size> {
  var pieces = List<Size>()
  for piece, room in rooms {
    if room >= need { pieces.push(piece) }
  }

  pieces
}

// The cost of taking this much of a piece's room. Its reservations would leave some scrap anyway,
// and only the difference counts, so selling rope out of their stub is a saving.
fn cost_of(rack: Rack, piece: Size, room: Int, need: Int) -> Cost {
  spare = room - need
  is_reserved = room < rack.pieces[piece].length + rack.trim
  stub_anyway = if is_reserved { last_scrap(rack, room) - rack.trim } else { 0 }
  Cost { scrap: last_scrap(rack, spare) - stub_anyway, spare }
}

// What the last cut from a piece wastes, if it has this much room to spare.
fn last_scrap(rack: Rack, spare: Int) -> Int {
  leaves_an_offcut = spare - rack.trim >= rack.shortest_offcut
  if leaves_an_offcut { rack.trim } else { spare }
}

// A pair comes from one piece, or from the two cheapest in a batch.
fn best_for_pair(rack: Rack, rooms: [Int], need: Int) -> Place? {
  var candidates = List<Candidate>(), cheapest_in_batch = Map<Text, (Size, Cost)>()
  for piece in pieces_that_fit(rooms, need) {
    if rooms[piece] >= 2 * need {
      last = cost_of(rack, piece, rooms[piece], 2 * need)
      cost = Cost { ..last, scrap: rack.trim + last.scrap }
      candidates.push(Candidate { place: :two(piece, piece), cost })
    }

    batch = rack.pieces[piece].batch
    own = cost_of(rack, piece, rooms[piece], need)
    if cheapest_in_batch.get(batch) is some((other, its)) {
      cost = Cost { scrap: its.scrap + own.scrap, spare: its.spare + own.spare }
      candidates.push(Candidate { place: :two(other, piece), cost })
      if its <= own { continue }
    }

    cheapest_in_batch[batch] = (piece, own)
  }

  candidates.min_by(candidate => candidate.cost)?.place
}
