// The new choice of where to cut, out of the rope that isn't promised to anyone.
import ./book { Demand }
import ./rack { Place, Rack }

// The least scrap wins. After that the tightest fit does, which uses up offcuts and keeps long
// pieces for long orders.
data Cost { scrap: Int, spare: Int }
Cost is Ordered

data Candidate { place: Place, cost: Cost }

// Returns none if the demand doesn't fit anywhere unless reservations move.
pub fn best_place(rack: Rack, demand: Demand) -> Place? {
  need = rack.need(demand)
  rooms = rack.rooms()
  if demand.is_pair { return best_for_pair(rack, rooms, need) }

  fitting = pieces_that_fit(rooms, need)
  :one(try fitting.min_by(piece => cost_of(rack, rooms[piece] - need)))
}

fn pieces_that_fit(rooms: [Int], need: Int) -> List<Size> {
  var pieces = List<Size>()
  for piece, room in rooms {
    if room >= need { pieces.push(piece) }
  }

  pieces
}

// The cost of a cut that has this much room to spare.
fn cost_of(rack: Rack, spare: Int) -> Cost {
  leaves_an_offcut = spare - rack.trim >= rack.shortest_offcut
  Cost { scrap: if leaves_an_offcut { rack.trim } else { spare }, spare }
}

// A pair comes from one piece, or from the two cheapest in a batch.
fn best_for_pair(rack: Rack, rooms: [Int], need: Int) -> Place? {
  var candidates = List<Candidate>(), cheapest_in_batch = Map<Text, (Size, Cost)>()
  for piece in pieces_that_fit(rooms, need) {
    if rooms[piece] >= 2 * need {
      last = cost_of(rack, rooms[piece] - 2 * need)
      cost = Cost { ..last, scrap: rack.trim + last.scrap }
      candidates.push(Candidate { place: :two(piece, piece), cost })
    }

    batch = rack.pieces[piece].batch
    own = cost_of(rack, rooms[piece] - need)
    if cheapest_in_batch.get(batch) is some((other, its)) {
      cost = Cost { scrap: its.scrap + own.scrap, spare: its.spare + own.spare }
      candidates.push(Candidate { place: :two(other, piece), cost })
      if its <= own { continue }
    }

    cheapest_in_batch[batch] = (piece, own)
  }

  candidates.min_by(candidate => candidate.cost)?.place
}
