import ./samples { pair, rack_of, single, try_hold }

test "each length needs a trim, except the last on its piece" {
  var rack = rack_of("B1 20.05")
  expect try_hold(edit rack, single(1000), :one(0))
  expect not try_hold(edit rack, single(1001), :one(0))
  expect try_hold(edit rack, single(1000), :one(0))
  expect rack.rooms() == [0]
}

test "a pair needs two places in one batch" {
  var rack = rack_of("B1 10, B2 10, B1 10")
  expect not try_hold(edit rack, pair(1000), each(Place.two(0, 1), :two(0, 0), :two(0, 3), :one(0)))
  expect not try_hold(edit rack, single(1000), each(Place.two(0, 2), :one(3)))
  expect try_hold(edit rack, pair(1000), :two(0, 2))
}

test "a reservation can move, but can't be left without rope" {
  var rack = rack_of("B1 30, B1 10")
  expect try_hold(edit rack, single(1000), :one(0))
  _ = rack.add("next", single(3000))
  expect not rack.arrange([:nowhere, :one(0)])
  expect rack.arrange([:one(1), :one(0)])

  rack.remove(0)
  expect rack.rooms() == [0, 1005]
}

test "a cut wastes a trim, and a leftover that's too short to keep" {
  (length, trim, stub) = each((1000, 0, 0), (997, 3, 0), (995, 5, 0), (796, 5, 199), (795, 5, 0))
  var rack = rack_of("B1 10")
  expect try_hold(edit rack, single(length), :one(0))
  expect rack.cut(0) == [Cut { piece: 0, length, trim, stub }]
  expect rack.pieces[0].length == if length == 795 { 200 } else { 0 }
}

test "a short leftover isn't scrapped while it's reserved" {
  var rack = rack_of("B1 10")
  expect try_hold(edit rack, single(100), :one(0)) and try_hold(edit rack, single(850), :one(0))
  expect rack.cut(1) == [Cut { piece: 0, length: 850, trim: 5 }]
  expect rack.cut(0) == [Cut { piece: 0, length: 100, trim: 5, stub: 40 }]
}

test "half of a short pair isn't scrapped before it's cut" {
  var rack = rack_of("B1 2.05")
  expect try_hold(edit rack, pair(100), :two(0, 0))
  expect rack.cut(0) == [Cut { piece: 0, length: 100, trim: 5 }, Cut { piece: 0, length: 100 }]
}

test "a shortfall comes off the measured stock, and leaves the reservations where they are" {
  var rack = rack_of("B1 50, B1 10")
  expect try_hold(edit rack, single(2000), :one(0)) and try_hold(edit rack, pair(1000), :two(0, 0))
  rack.write_down(0, 990)
  expect rack.places() == [:one(0), :two(0, 0)] and rack.rooms() == [0, 1005]
  expect rack.measured == 5010
}
