import ./comparison { compare }

// The old module's tally, and then the new choice's.
fn tallies(records: Str, orders: Str) -> (Tally, Tally) {
  compared = compare("ROPE A 0.05 2\n{records}", orders)
  (Tally(compared, compared.old_side), Tally(compared, compared.new_side))
}

test "fifty meters in three pieces is a fault for one side, and a refusal for the other" {
  expect tallies("OFFCUT X A B 20\nOFFCUT Y A B 18\nOFFCUT Z A B 13", "sell GULL A 50")
    == (
      Tally { in_pieces: 1, cuts: 3, sold: 5000, sold_with_fault: 5000, trim: 5, stubs: 95 },
      Tally { sales_refused: 1 },
    )
}

test "a reserved pair from two batches lets its customer down" {
  expect tallies("REEL R A B1 30\nREEL S A B2 100", "reserve GULL A 2x20\ncollect GULL")
    == (
      Tally {
        mixed_batches: 1,
        reservations_let_down: 1,
        cuts: 2,
        sold: 4000,
        sold_with_fault: 4000,
        trim: 10,
      },
      Tally { supplied_well: 1, cuts: 2, sold: 4000, trim: 10 },
    )
}

test "a refused reservation counts once, and a refused collection lets its customer down" {
  expected = Tally { reservations_refused: 1, collections_refused: 1, reservations_let_down: 1 }
  expect tallies("REEL R A B 30", "reserve AUK A 31\ncollect AUK\ncancel AUK")
    == (Tally { reservations_refused: 1 }, Tally { reservations_refused: 1 })

  expect tallies("REEL R A B 30\nRESERVED GULL A 30", "short R 1\nreserve AUK A 5\ncollect GULL").0
    == expected
}

test "a job with an item in pieces or mixed is supplied neither as asked nor in part" {
  (by_old, _) = tallies("REEL R A B1 30\nREEL S A B2 30", "sell GULL A 5 A {each("40", "2x20")}")
  expect by_old.supplied_well == 1 and by_old.in_pieces + by_old.mixed_batches == 1
  expect by_old.jobs_supplied_well == 0 and by_old.jobs_in_part == 0
}

test "every item of a refused job counts once, and the old side's part of it counts when it's cut" {
  expect tallies("REEL R A B 30", "reserve AUK A 5 A 31 A 5\ncollect AUK\ncollect AUK\ncancel AUK")
    == (
      Tally {
        supplied_well: 2,
        reservations_refused: 1,
        jobs_in_part: 1,
        cuts: 2,
        sold: 1000,
        trim: 10,
      },
      Tally { reservations_refused: 3 },
    )
}

test "a take counts as one sale, whether it's supplied or refused" {
  expected = Tally { supplied_well: 1, sales_refused: 1, cuts: 1, sold: 3000 }
  expect tallies("REEL R A B 30", "take AUK R\ntake GULL R") == (expected, expected)
}
