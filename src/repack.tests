import random
import ./samples { can_pack, pair, rack_of, room_for, single, try_hold }

test "equal pairs are each kept within a batch" {
  var rack = rack_of("B1 20, B2 20, B1 20, B2 20")
  expect try_hold(edit rack, pair(2000), :two(1, 3))
  expect room_for(rack, pair(2000), repack) == :found([:two(0, 2), :two(1, 3)])
  expect room_for(rack, pair(2000), repack, step_limit: 3) == :gave_up

  rack.write_down(0, 1)
  expect room_for(rack, pair(2000), repack) == :impossible
}

// Those that don't fit stay on the rack with no place, as waiting reservations do.
test "a packing is found whenever there is one, and the rack accepts it" (seed: u64) {
  var rng = random.new(seed)
  lengths = List.filled_by(4, _ => rng.below(20))
  batches = List.filled_by(4, _ => rng.below(3))
  var rack = rack_of(List.filled_by(4, at => "B{batches[at]} {lengths[at]}").join(","))
  var accepted = List<Demand>()
  for _ in 0..7 {
    demand = Demand {
      length: (1 + rng.below(6)) * 200 - 5 * rng.below(2),
      is_pair: rng.below(3) == 0,
    }

    is_possible = can_pack(lengths.map(length => length * 100), batches, 5, accepted + [demand])
    newcomer = rack.add("new", demand)
    outcome = repack(rack, newcomer, 10_000_000)
    expect if is_possible { outcome is :found(_) } else { outcome == :impossible }
    if outcome is :found(places) {
      accepted.push(demand)
      expect rack.arrange(places) and places.count(place => place != :nowhere) == accepted.size
    }
  }
}

test "the largest rack is packed without running out of stack, and a larger one isn't tried" {
  count = each(max_pieces_and_holds - 1, max_pieces_and_holds)
  rack = rack_of(List.filled_by(count, at => "B 0.{at % 10}").join(","))
  expect room_for(rack, single(100), repack)
    == if count < max_pieces_and_holds { SearchResult.impossible } else { :gave_up }
}
