import random
import ./book { Demand }
import ./samples {
  can_pack, check_moves, every_place, pair, rack_of, random_demand, room_for, single, try_hold,
}

test "a reservation moves off the only long piece, and the others stay" {
  var rack = rack_of("B1 60, B1 25, B1 8, B1 6")
  expect try_hold(edit rack, single(2000), :one(0)) and try_hold(edit rack, single(500), :one(2))
  expect room_for(rack, single(5000), make_room) == :found([:one(1), :one(2), :one(0)])
  expect room_for(rack, single(5000), make_room, step_limit: 2) == :gave_up
}

test "a reserved pair moves to another batch together, or not at all" {
  var rack = rack_of("B1 60, B2 20, B3 20, B2 20")
  expect try_hold(edit rack, pair(2000), :two(0, 0))
  expect room_for(rack, single(6000), make_room) == :found([:two(1, 3), :one(0)])

  rack.write_down(3, 1)
  expect room_for(rack, single(6000), make_room) == :impossible
}

test "pieces of the same length in different batches are each tried" {
  var rack = rack_of("B1 60, B2 20, B3 20, B3 20")
  expect try_hold(edit rack, pair(2000), :two(0, 0))
  expect room_for(rack, single(6000), make_room) == :found([:two(2, 3), :one(0)])
}

test "room is found whenever any arrangement has it" (seed: u64) {
  var rng = random.new(seed)
  lengths = List.filled_by(4, _ => 1 + rng.below(20))
  batches = List.filled_by(4, _ => rng.below(2))
  var rack = rack_of(List.filled_by(4, at => "B{batches[at]} {lengths[at]}").join(","))
  var accepted = List<Demand>()
  for _ in 0..7 {
    demand = Demand {
      length: (1 + rng.below(12)) * 100 - 5 * rng.below(2),
      is_pair: rng.below(4) == 0,
    }

    is_possible = can_pack(lengths.map(length => length * 100), batches, 5, accepted + [demand])
    outcome = room_for(rack, demand, make_room)
    expect if is_possible { outcome is :found(_) } else { outcome == :impossible }
    if outcome is :found(places) {
      _ = rack.add("new", demand)
      expect rack.arrange(places) and not places.has(:nowhere)
      accepted.push(demand)
    }
  }
}

test "one long length too many is ruled out without a search" {
  var rack = rack_of(List.filled_by(12, at => "B1 {100 + at}").join(","))
  for at in 0..12 { expect try_hold(edit rack, single(6000), :one(at)) }
  expect room_for(rack, single(6000), make_room, step_limit: 0) == :impossible
}

// The small limit makes the search fall back on repacking.
test "making room moves nobody for nothing, and wastes no rope on those that it moves" (seed: u64) {
  var rng = random.new(seed)
  var rack = rack_of(List.filled_by(5, _ => "B{rng.below(2)} {1 + rng.below(14)}").join(","))
  for _ in 0..10 {
    // A reservation from the stock file can be anywhere.
    demand = random_demand(edit rng)
    anywhere = every_place(rack, demand)
    if try_hold(edit rack, demand, anywhere[rng.below(anywhere.size)]) { continue }

    before = rack.places()
    step_limit = if rng.below(2) == 0 { 30 } else { 1_000_000 }
    if make_room(rack, before.size - 1, step_limit) is :found(places) {
      expect rack.arrange(places)
      check_moves(before, rack)
    } else {
      rack.remove(before.size - 1)
    }
  }
}
