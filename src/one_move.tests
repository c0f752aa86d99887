import ./samples { pair, rack_of, room_for, single, try_hold }

// One move isn't a search, so it has no limit.
fn by_one_move(rack: Rack, newcomer: Size, _step_limit: Int) -> List<Place>? {
  make_room(rack, newcomer)
}

test "the scrap on both pieces decides who moves, and then the tightest fits do" {
  (first_reel, places) = each(
    ("51", [Place.one(0), :one(3), :one(1)]),
    ("50.03", [Place.one(3), :one(1), :one(0)]),
    ("59", [Place.one(3), :one(1), :one(0)]),
    ("61", [Place.one(0), :one(3), :one(1)]),
  )

  var rack = rack_of("B {first_reel}, B 60, B 21, B 30, B 40")
  expect try_hold(edit rack, single(2000), :one(0)) and try_hold(edit rack, single(2000), :one(1))
  expect room_for(rack, single(5000), by_one_move) == places[..]
}

test "a reservation moves into a stub that would be scrap, though a free piece fits tighter" {
  var rack = rack_of("B 10, B 1, B 8")
  expect try_hold(edit rack, single(100), :one(0)) and try_hold(edit rack, single(650), :one(2))
  expect room_for(rack, single(1000), by_one_move) == [:one(2), :one(2), :one(0)]
}

test "half of a pair doesn't move, and a length doesn't move to its own piece" {
  var rack = rack_of("B 50, B 10")
  (demand, place) = each((pair(500), Place.two(0, 0)), (single(1001), Place.one(0)))
  expect try_hold(edit rack, demand, place)
  expect room_for(rack, single(4200), by_one_move) is none and most_room(rack) == rack.rooms()[0]
}
