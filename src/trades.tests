import ./samples { single }

test "of equal single lengths, only as many move as have to" {
  holds = List.filled(4, Hold { name: "", demand: single(1500), place: :nowhere })
  before: List<Place> = [:one(0), :one(1), :one(2)]
  expect without_trades(holds, before, [:one(1), :one(2), :one(0), :one(5)])
    == [:one(0), :one(1), :one(2), :one(5)]
  expect without_trades(holds, before, [:one(1), :one(3), :one(4), :one(2)])
    == [:one(3), :one(1), :one(2), :one(4)]
}
