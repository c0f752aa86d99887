import ./samples { pair, rack_of, single, try_hold }

test "a demand shares the fate of a smaller one, unless it couldn't be met at all" {
  rack = rack_of("B 50, B 50")
  var round = Round()
  round.note_give_up(rack, single(3000))
  round.note_no_room(pair(4000))

  (demand, prospect) = each(
    (single(2999), Prospect.worth_trying),
    (single(4000), Prospect.unsure),
    (pair(3000), Prospect.unsure),
    (pair(4000), Prospect.no_rope),
    (single(5001), Prospect.no_rope),
  )

  expect round.screen(rack, demand) == prospect
}

test "after four searches have given up, only a demand that needs none is tried" {
  var rack = rack_of("B 50"), round = Round()
  for length in [4900, 4800, 4700] { round.note_give_up(rack, single(length)) }
  expect try_hold(edit rack, single(1995), :one(0))
  round.note_placed(rack)
  expect round.screen(rack, single(3001)) == :worth_trying

  round.note_give_up(rack, single(4600))
  expect round.screen(rack, single(3001)) == :unsure
  expect round.screen(rack, single(3000)) == :worth_trying
}
