import random
import ./samples { every_place, pair, rack_of, random_demand, scrap_in_the_end, single, try_hold }

test "fifty meters in three pieces is no use" {
  expect best_place(rack_of("B1 20, B1 18, B1 12"), single(5000)) is none
}

test "an exact fit comes first, then the shortest piece that leaves an offcut, then the least stub" {
  expect best_place(rack_of("B1 200, B1 15, B1 11.50, B1 10"), single(1000)) == :one(3)
  expect best_place(rack_of("B1 200, B1 15, B1 11.50"), single(1000)) == :one(1)
  expect best_place(rack_of("B1 9.99, B1 11.90, B1 11.50"), single(1000)) == :one(2)
}

test "reserved rope isn't offered" {
  var rack = rack_of("B1 15, B1 200")
  expect try_hold(edit rack, single(500), :one(0))
  expect best_place(rack, single(1000)) == :one(1)
  expect best_place(rack, single(995)) == :one(0)
}

test "a short length comes out of the stub that a reservation would leave" {
  var rack = rack_of("B1 200, B1 10")
  expect try_hold(edit rack, single(850), :one(1))
  expect best_place(rack, single(100)) == :one(1)
  expect best_place(rack, pair(50)) == :two(1, 1)
}

test "a pair stays within a batch" {
  expect best_place(rack_of("B1 10, B2 10, B3 20"), pair(1000)) is none
  expect best_place(rack_of("B1 10, B2 10, B3 200"), pair(1000)) == :two(2, 2)
  expect best_place(rack_of("B1 10, B2 10, B1 200, B1 10"), pair(1000)) == :two(0, 3)
}

test "of the pairs that make the least scrap, the tightest fit is taken" {
  expect best_place(rack_of("B1 19, B1 19, B2 15, B2 15"), pair(1000)) == :two(2, 3)
  expect best_place(rack_of("B1 19, B1 19, B2 30"), pair(1000)) == :two(2, 2)
  expect best_place(rack_of("B1 15, B1 15, B2 40"), pair(1000)) == :two(0, 1)
}

// The scrap in the end, and then the room that's left on the place's pieces. Returns none if the
// rack refuses the place.
fn real_cost(take rack: Rack, demand: Demand, place: Place) -> (Int, Int)? {
  var trial = rack
  if not try_hold(edit trial, demand, place) { return none }
  rooms = trial.rooms()
  (scrap_in_the_end(trial), Set.of(place.pieces()).keys().sum(piece => rooms[piece]))
}

// No other place makes less scrap than the chosen one, or as little and fits tighter. Returns all
// the places that the rack accepts.
fn check_best_place(rack: Rack, demand: Demand) -> List<Place> {
  usable = every_place(rack, demand).filter(place => real_cost(rack, demand, place) is not none)
  best = best_place(rack, demand)
  expect (best is none) == usable.is_empty()
  if best is some(chosen) {
    expect real_cost(rack, demand, chosen)
      == usable.filter_map(place => real_cost(rack, demand, place)).min()
  }

  usable
}

type Short = Int where 1 <= it <= 12
data Sample { is_second_batch: Bool, meters: Short }
type Samples = List<Sample> where 1 <= it.size <= 5

// This has what the next test lacks: racks of fewer pieces, and longer lengths.
test "no other place makes less scrap" (samples: Samples, meters: Short, is_pair: Bool) {
  rack = rack_of(samples.map(sample => "{sample.is_second_batch} {sample.meters}").join(","))
  _ = check_best_place(rack, Demand { length: meters * 100, is_pair })
}

test "among reservations, no other place makes less scrap, or as little and fits tighter" (
  seed: u64,
) {
  var rng = random.new(seed)
  var rack = rack_of(List.filled_by(5, _ => "B{rng.below(2)} {1 + rng.below(14)}").join(","))
  for _ in 0..8 {
    demand = random_demand(edit rng)
    usable = check_best_place(rack, demand)
    if usable.is_empty() { continue }

    // A reservation from the stock file can be anywhere, and not just in the best place.
    expect try_hold(edit rack, demand, usable[rng.below(usable.size)])
  }
}
