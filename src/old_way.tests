import ./orders { read_orders }
import ./samples { events_of, single }

// Returns each order's events, and the records afterward.
fn run(records: Str, orders: Str) -> (List<List<Event>>, Text) {
  var book = Book.open("ROPE A 0.05 2\n{records}")
  outcomes = follow(edit book, read_orders(orders, book.ropes()))
  (events_of(outcomes), book.text().trim_prefix("ROPE A 0.05 2.00\n"))
}

test "a sale is refused only by the totals" {
  (outcomes, records) = run(
    "REEL R A B 30\nRESERVED GULL A 25",
    "sell X A 30.01\nsell Y A 5.01\nreserve Z A 2x3\nreserve W A 5\ncancel W\ncancel Z",
  )

  expect outcomes == [
    [:refused(:not_enough)],
    [:refused(:reserved)],
    [:refused(:reserved)],
    [:reserved("W", single(500), [])],
    [:released("W")],
    [:refused(:no_reservation)],
  ]
  expect records == "REEL R A B 30.00\nRESERVED GULL A 25.00\n"
}

test "it forgets the trim, so a sale can spoil a reservation" {
  (outcomes, _) = run("REEL R A B 30\nRESERVED GULL A 25", "sell X A 5\ncollect GULL")
  expect outcomes
    == [[:supplied([[Cut { piece: 0, length: 500, trim: 5 }]])], [:refused(:not_enough)]]
}

test "a reel that runs out is written down, and the module chooses again" {
  (outcomes, records) = run(
    "REEL R A B 50\nREEL S A B 100\nRESERVED GULL A 45",
    "collect GULL\ncollect GULL\nshort R 10\nshort S 1",
  )

  expect outcomes == [
    [
      :found_short(0, 1000),
      :supplied([[Cut { piece: 1, length: 4500, trim: 5 }]]),
      :released("GULL"),
    ],
    [:refused(:no_reservation)],
    [],
    [:found_short(1, 100)],
  ]
  expect records == "REEL R A B 40.00\nREEL S A B 53.95\n"
}

test "a reel is run out far enough to see that the rest is worth keeping" {
  (outcomes, _) = run("REEL R A B 50", "sell X A 39\nshort R 10")
  expect outcomes == [
    [:found_short(0, 1000), :supplied([[Cut { piece: 0, length: 3900, trim: 5, stub: 95 }]])],
    [],
  ]
}

test "a piece is taken if the unreserved total covers its real length, whatever the tags say" {
  (outcomes, records) = run(
    "REEL R A B 30\nREEL S A B 26\nRESERVED GULL A 26 R",
    "take X R\ntake Y S\ntake Z R\nshort R 1\nshort S 0.01",
  )

  expect outcomes[..3] == [
    [:found_short(0, 100), :supplied([[Cut { piece: 0, length: 2900 }]])],
    [:found_short(1, 1), :refused(:reserved)],
    [:refused(:used_up)],
  ]
  expect records == "REEL S A B 25.99\nRESERVED GULL A 26.00\n"
}
