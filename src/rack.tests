import ./samples { pair, rack_of, single, try_hold }

test "each length needs a trim, except the last on its piece" {
  var rack = rack_of("B1 20.05")
  expect try_hold(edit rack, single(1000), :one(0))
  expect not try_hold(edit rack, single(1001), :one(0))
  expect try_hold(edit rack, single(1000), :one(0))
  expect rack.rooms() == [0]
}

test "a pair needs two places in one batch" {
  var rack = rack_of("B1 10, B2 10, B1 10")
  expect not try_hold(edit rack, pair(1000), each(Place.two(0, 1), :two(0, 0), :two(0, 3), :one(0)))
  expect not try_hold(edit rack, single(1000), each(Place.two(0, 2), :one(3)))
  expect try_hold(edit rack, pair(1000), :two(0, 2))
}

test "a reservation can move, but can't be left without rope" {
  var rack = rack_of("B1 30, B1 10")
  expect try_hold(edit rack, single(1000), :one(0))
  _ = rack.add("next", single(3000))
  expect not rack.arrange([:nowhere, :one(0)])
  expect rack.arrange([:one(1), :one(0)])

  rack.remove(0)
  expect rack.rooms() == [0, 1005]
}
