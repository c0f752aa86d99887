import ./samples { rack_of }

test "the rationed limit shrinks with every 20 searches that give up, and the full one doesn't" {
  (give_ups, steps) = each((0, 600), (19, 600), (20, 300), (39, 300), (40, 200))
  rack = rack_of("B 10")
  var limit = SearchLimit(600)
  for _ in 0..give_ups { limit.note_give_up() }
  expect limit.rationed(rack) == steps and limit.full(rack) == 600
}
