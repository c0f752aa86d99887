import ./samples { pair, rack_of, single, try_hold }

test "fifty meters in three pieces is no use" {
  expect best_place(rack_of("B1 20, B1 18, B1 12"), single(5000)) is none
}

test "an exact fit comes first, then the shortest piece that leaves an offcut, then the least stub" {
  expect best_place(rack_of("B1 200, B1 15, B1 11.50, B1 10"), single(1000)) == :one(3)
  expect best_place(rack_of("B1 200, B1 15, B1 11.50"), single(1000)) == :one(1)
  expect best_place(rack_of("B1 9.99, B1 11.90, B1 11.50"), single(1000)) == :one(2)
}

test "reserved rope isn't offered" {
  var rack = rack_of("B1 15, B1 200")
  expect try_hold(edit rack, single(500), :one(0))
  expect best_place(rack, single(1000)) == :one(1)
  expect best_place(rack, single(995)) == :one(0)
}

test "a pair stays within a batch" {
  expect best_place(rack_of("B1 10, B2 10, B3 20"), pair(1000)) is none
  expect best_place(rack_of("B1 10, B2 10, B3 200"), pair(1000)) == :two(2, 2)
  expect best_place(rack_of("B1 10, B2 10, B1 200, B1 10"), pair(1000)) == :two(0, 3)
}

type Short = Int where 1 <= it <= 12
data Sample { is_second_batch: Bool, meters: Short }
type Samples = List<Sample> where 1 <= it.size <= 5

// Makes the cut on a copy, and returns none if the rack refuses the place.
fn scrap_from(take rack: Rack, demand: Demand, place: Place) -> Int? {
  var trial = rack
  if not try_hold(edit trial, demand, place) { return none }
  _ = trial.cut(0)
  trial.scrapped
}

test "no other place makes less scrap" (samples: Samples, meters: Short, is_pair: Bool) {
  rack = rack_of(samples.map(sample => "{sample.is_second_batch} {sample.meters}").join(","))
  demand = Demand { length: meters * 100, is_pair }
  var scraps = List<Int>()
  for a in 0..samples.size {
    for b in 0..samples.size {
      place: Place = if is_pair { :two(a, b) } else { :one(a) }
      if scrap_from(rack, demand, place) is some(scrap) { scraps.push(scrap) }
    }
  }

  place = best_place(rack, demand) else {
    expect scraps.is_empty()
    return
  }

  expect not scraps.is_empty() and scrap_from(rack, demand, place) == scraps.min()
}
