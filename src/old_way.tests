import ./samples { run, single }

test "a sale is refused only by the totals" {
  done = run(
    "REEL R A B 30\nRESERVED GULL A 25",
    "sell X A 30.01\nsell Y A 5.01\nreserve Z A 2x3\nreserve W A 5\ncancel W\ncancel Z",
    way: :old_way,
  )

  expect done.outcomes == [
    [:refused(:not_enough)],
    [:refused(:reserved)],
    [:refused(:reserved)],
    [:reserved("W", single(500), [])],
    [:released("W")],
    [:refused(:no_reservation)],
  ]
  expect done.records == "REEL R A B 30.00\nRESERVED GULL A 25.00\n"
}

test "it forgets the trim, so a sale can spoil a reservation" {
  done = run("REEL R A B 30\nRESERVED GULL A 25", "sell X A 5\ncollect GULL", way: :old_way)
  expect done.outcomes
    == [[:supplied([[Cut { piece: 0, length: 500, trim: 5 }]])], [:refused(:not_enough)]]
}

test "a reel that runs out is written down, and the module chooses again" {
  done = run(
    "REEL R A B 50\nREEL S A B 100\nRESERVED GULL A 45",
    "collect GULL\ncollect GULL\nshort R 10\nshort S 1",
    way: :old_way,
  )

  expect done.outcomes == [
    [
      :found_short(0, 1000),
      :supplied([[Cut { piece: 1, length: 4500, trim: 5 }]]),
      :released("GULL"),
    ],
    [:refused(:no_reservation)],
    [],
    [:found_short(1, 100)],
  ]
  expect done.records == "REEL R A B 40.00\nREEL S A B 53.95\n"
}

test "a reel is run out far enough to see that the rest is worth keeping" {
  done = run("REEL R A B 50", "sell X A 39\nshort R 10", way: :old_way)
  expect done.outcomes == [
    [:found_short(0, 1000), :supplied([[Cut { piece: 0, length: 3900, trim: 5, stub: 95 }]])],
    [],
  ]
}

test "a piece is taken if the unreserved total covers its real length, whatever the tags say" {
  done = run(
    "REEL R A B 30\nREEL S A B 26\nRESERVED GULL A 26 R",
    "take X R\ntake Y S\ntake Z R\nshort R 1\nshort S 0.01",
    way: :old_way,
  )

  expect done.outcomes[..3] == [
    [:found_short(0, 100), :supplied([[Cut { piece: 0, length: 2900 }]])],
    [:found_short(1, 1), :refused(:reserved)],
    [:refused(:used_up)],
  ]
  expect done.records == "REEL S A B 25.99\nRESERVED GULL A 26.00\n"
}
