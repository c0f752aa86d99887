import random
import ./samples { check_moves, every_place, rack_of, random_demand, try_hold }
import ./search_limit { SearchLimit }

test "clearing a piece moves nobody for nothing, and wastes no rope on those that it moves" (
  seed: u64,
) {
  var rng = random.new(seed)
  var rack = rack_of(List.filled_by(6, _ => "B{rng.below(2)} {1 + rng.below(20)}").join(","))
  for _ in 0..14 {
    demand = random_demand(edit rng)
    anywhere = every_place(rack, demand)
    if not try_hold(edit rack, demand, anywhere[rng.below(anywhere.size)]) {
      rack.remove(rack.holds.size - 1)
    }
  }

  for piece in 0..rack.pieces.size {
    before = rack.places()
    places = propose_without(rack, piece, SearchLimit().full(rack)) catch _ { continue }
    expect rack.arrange(places)
    _ = rack.cut_whole(piece)
    check_moves(before, rack)
  }
}
