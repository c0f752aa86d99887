import random
import ./book { Cut }
import ./length { meters }
import ./orders { read_orders }
import ./samples { events_of, run, single }

fn one_cut(piece: Size, length: Length, trim: Length) -> Event {
  :supplied([[Cut { piece, length, trim }]])
}

test "each refusal says what's lacking, and leaves the records alone" {
  stock = "REEL R A B1 30.00\nREEL S A B2 25.00\nRESERVED GULL A 26.00 R\n"
  (order, reason) = each(
    ("sell X A 55.01", Refusal.not_enough),
    ("sell X A 2x27.51", Refusal.not_enough),
    ("sell X A 30.01", Refusal.no_long_piece),
    ("reserve X A 2x15", Refusal.no_whole_batch),
    ("reserve X A 25.01", Refusal.reserved),
    ("sell X A 2x14", Refusal.reserved),
  )

  done = run(stock, order)
  expect done.outcomes == [[:refused(reason)]] and done.records == stock
}

test "a pair that would just use up a reserved reel is refused for the reservation's sake" {
  done = run("REEL R A B 30.05\nRESERVED GULL A 1 R", "sell X A 2x15")
  expect done.outcomes == [[:refused(:reserved)]]
}

test "the opening reservations keep good tags, and get new ones otherwise" {
  done = run(
    """
      REEL R A B1 100
      REEL S A B2 30
      RESERVED GOOD A 10 R
      RESERVED UNTAGGED A 5
      RESERVED MIXED A 2x20 R S
      RESERVED HUGE A 101 R
      """,
    "",
  )

  expect done.opening == [:moved("UNTAGGED", [1]), :moved("MIXED", [0, 0]), :no_rope("HUGE")]
}

test "a reservation is made, moved out of a sale's way, and collected" {
  done = run(
    "REEL R A B 60\nREEL S A B 21",
    "reserve GULL A 20\nsell X A 50\ncollect GULL\ncollect GULL",
  )

  expect done.outcomes == [
    [:reserved("GULL", single(2000), [0])],
    [:moved("GULL", [1]), one_cut(0, 5000, 5)],
    [:supplied([[Cut { piece: 1, length: 2000, trim: 5, stub: 95 }]]), :released("GULL")],
    [:refused(:no_reservation)],
  ]
  expect done.records == "OFFCUT R A B 9.95\n"
}

test "a reservation isn't moved to where it leaves a stub, if another piece would do" {
  done = run(
    "REEL R A B 60\nREEL S A B 21.90\nREEL T A B 25\nRESERVED GULL A 20 R",
    "sell X A 50\ncollect GULL",
  )

  expect done.outcomes[1] == [one_cut(2, 2000, 5), :released("GULL")]
}

test "two reservations of 15 m don't trade reels to make room for a third" {
  records = List.filled_by(6, at => "REEL R{at} A B{at / 3} 100\n").join("")
  sizes = "20 50 15 50 20 12 15 20 20 20 50 25 30 20 40 25 25 25 15 15 40 2x50 20".words().list()
  lines = List.filled_by(sizes.size, at => "reserve H{at} A {sizes[at]}")
  before = run(records, lines[..22].join("\n")).racks[0].holds
  after = run(records, lines.join("\n")).racks[0].holds
  expect after.last()?.name == "H22"
  for at, mover in before {
    if after[at].place == mover.place { continue }
    for other, leaver in before {
      if leaver.demand == mover.demand and leaver.place == after[at].place {
        expect after[other].place == leaver.place
      }
    }
  }
}

test "a sale doesn't take reserved rope from a reel that nobody knew was short" {
  done = run("REEL R A B 100\nRESERVED GULL A 50 R", "sell X A 45\ncollect GULL\nshort R 10")
  expect done.outcomes
    == [[:found_short(0, 1000), :refused(:reserved)], [one_cut(0, 5000, 5), :released("GULL")], []]
}

test "a sale doesn't take the only sound reel from a reservation that came on a short one" {
  done = run(
    "REEL R A B 50\nREEL S A B 50\nRESERVED Gull A 45 R",
    "sell Tern A 45\nshort R 10\ncollect Gull",
  )

  expect done.outcomes == [[:refused(:reserved)], [], [one_cut(1, 4500, 5), :released("Gull")]]
  expect done.opening == [:found_short(0, 1000), :moved("Gull", [1])]
}

test "a tagged reel is run out only as far as its reservations and an offcut" {
  (shortfall, is_found) = each((800, false), (801, true))
  done = run(
    "REEL R A B 50\nREEL S A B 1\nRESERVED GULL A 39.95 R",
    "short R {meters(shortfall)}\nshort S 1",
  )

  found: List<Event> = [:found_short(0, shortfall)]
  expect done.opening == if is_found { found } else { [] }
  expect done.outcomes == [if is_found { [] } else { found }, [:found_short(1, 100)]]
}

test "a reservation isn't moved onto a short reel" {
  done = run("REEL R A B 60\nREEL S A B 25\nRESERVED GULL A 20 R", "sell X A 50\nshort S 6")
  expect done.outcomes == [[:found_short(1, 600), :refused(:reserved)], []]
}

test "a reservation on a short reel gets other rope before any sale" {
  done = run("REEL R A B 70\nREEL S A B 45\nRESERVED GULL A 40 R", "sell X A 20\nshort R 55")
  expect done.opening == [:found_short(0, 5500), :moved("GULL", [1])]
  expect done.outcomes[0] == [:refused(:reserved)]
}

test "a reservation that has lost its rope waits for a cancellation" {
  done = run(
    "REEL R A B 50\nREEL S A B 50\nRESERVED GULL A 45 R\nRESERVED TERN A 45 S",
    "short R 10\ncollect GULL\ncancel TERN",
  )

  expect done.opening == [:found_short(0, 1000), :no_rope("GULL")]
  expect done.outcomes == [[], [:refused(:reserved)], [:released("TERN"), :moved("GULL", [1])]]
  expect done.records == "REEL R A B 40.00\nREEL S A B 50.00\nRESERVED GULL A 45.00 S\n"
}

test "rope that comes free goes to the reservation that has waited longest" {
  done =
    run("REEL R A B 50\nRESERVED AUK A 50 R\nRESERVED GULL A 45\nRESERVED TERN A 30", "cancel AUK")

  expect done.outcomes == [[:released("AUK"), :moved("GULL", [0])]]
}

test "a reservation with no rope doesn't take it from one that still fits a short reel" {
  done =
    run("REEL R A B 50\nRESERVED AUK A 39\nRESERVED GULL A 45 R\nRESERVED TERN A 4 R", "short R 10")

  expect done.records
    == "REEL R A B 40.00\nRESERVED AUK A 39.00\nRESERVED GULL A 45.00\nRESERVED TERN A 4.00 R\n"
}

test "on a short reel, the oldest reservations keep their rope" {
  (shortfall, without_rope) = each(("9.90", 0), ("30", 1), ("50", 2))
  done = run(
    "REEL R A B 50\nREEL S A B 9\nRESERVED AUK A 20 R\nRESERVED GULL A 2x10 R R\nRESERVED TERN A 5 S",
    "short R {shortfall}",
  )

  places: List<List<Place>> = [
    [:one(0), :two(0, 0), :one(1)],
    [:one(0), :nowhere, :one(1)],
    [:nowhere, :nowhere, :one(1)],
  ]

  expect done.racks[0].places() == places[without_rope]
}

test "a pair that can't keep its pieces doesn't cost a newer reservation its rope" {
  done = run(
    "REEL R A B 50\nREEL S A B 30\nRESERVED AUK A 35\nRESERVED GULL A 2x25 R S\nRESERVED TERN A 20 R",
    "short R 10\nshort S 20\ncollect TERN",
  )

  expect done.outcomes[2].last_items(2) == [one_cut(0, 2000, 5), :released("TERN")]
}

test "no collection spoils a reservation, on six reels that hold all twelve" {
  reels = [32, 64, 76, 49, 57, 34]
  reserved = [31, 31, 19, 21, 15, 27, 29, 15, 28, 28, 33, 29]
  var records = "", orders = ""
  for at, length in reels { records.add("REEL R{at} A B {length}\n") }
  for at, length in reserved {
    records.add("RESERVED H{at} A {length}\n")
    orders.add("collect H{at}\n")
  }

  done = run(records, orders)
  expect done.racks[0].holds.map(hold => hold.name) == []
}

// Each reel is made a meter longer than some of the reservations, so they're known to fit. They
// have no tags, as the old module leaves them. The seeds are fixed, because the search has a limit,
// and a rare shop may reach it.
test "everyone is supplied from a nearly full rope, in whatever order they come" {
  var rng = random.new(each(0..200)), records = "", sizes = List<Text>()
  for at in 0..6 {
    var length = 1
    for _ in 0..1 + rng.below(3) {
      (each_length, is_pair) = (10 + rng.below(31), rng.below(8) == 0)
      sizes.push(if is_pair { "2x{each_length}" } else { "{each_length}" })
      length += if is_pair { 2 * each_length } else { each_length }
    }

    records.add("REEL R{at} A B{rng.below(2)} {length}\n")
  }

  rng.shuffle(edit sizes)
  for at, size in sizes { records.add("RESERVED H{at} A {size}\n") }
  var collections = List.filled_by(sizes.size, at => "collect H{at}")
  rng.shuffle(edit collections)

  done = run(records, collections.join("\n"))
  expect done.racks[0].holds.map(hold => hold.name) == []
}

// No reel holds two of these reservations, and there's one more of them than there are reels.
test "one reservation too many never holds up a sale" (seed: u64) {
  var rng = random.new(seed), records = "RESERVED GULL A {45 + rng.below(10)}\n"
  for at in 0..1 + rng.below(40) {
    records.add(
      "REEL R{at} A B {95 + rng.below(20)}\nRESERVED H{at} A {70 + rng.below(20)} R{at}\n"
    )
  }

  done = run(records, "sell TERN A 1")
  expect done.outcomes[0] is [:supplied(_)]
}

test "a reservation that plainly can't fit on seven reels doesn't stop the sale of an offcut" {
  reels = List.filled_by(7, at => "REEL R{at} A B {100 + at}\nRESERVED H{at} A 70 R{at}\n").join("")
  done = run("{reels}OFFCUT X A B 5\nRESERVED GULL A 45", "sell TERN A 5")
  expect done.outcomes == [[one_cut(7, 500, 0)]]
}

// Twenty reels with about 70 m reserved on each, and one with a pair. There's no room for 45 m
// more, but only because the ends of the twenty are from different batches. The search would have
// to try every way of swapping them to find that out.
fn crowded_reels() -> Text {
  var records = ""
  for at in 0..20 {
    records.add("REEL R{at} A B{at} {meters(10_000 + 50 * at)}\n")
    records.add("RESERVED H{at} A {meters(7000 + at)} R{at}\n")
  }

  "{records}REEL S A B 47\nRESERVED PAIR A 2x21 S S\n"
}

test "no new order is taken while the search can't tell whether a reservation would fit" {
  done = run("{crowded_reels()}RESERVED GULL A 45", "sell X A 5\ncancel H0\nsell Y A 5")
  expect done.opening == [:unsure("GULL")]
  expect done.outcomes
    == [[:refused(:in_doubt)], [:released("H0"), :moved("GULL", [0])], [one_cut(1, 500, 5)]]
}

test "collections go on during a doubt, and new orders are taken once they've settled it" {
  collections = List.filled_by(16, at => "collect H{at + 1}\n").join("")
  done =
    run("{crowded_reels()}RESERVED GULL A 45", "collect H0\nreserve X A 5\n{collections}sell Y A 5")

  expect done.outcomes[..2]
    == [[one_cut(0, 7000, 5), :at_risk("GULL"), :released("H0")], [:refused(:in_doubt)]]
  for at in 1..=16 {
    var expected: List<Event> = [one_cut(at, 7000 + at, 5), :released("H{at}")]
    if at <= 8 { expected.insert(1, :at_risk("GULL")) }
    if at == 8 { expected.push(:no_rope("GULL")) }
    expect done.outcomes[at + 1] == expected
  }

  expect done.outcomes[18] == [one_cut(0, 500, 5)]
}

// A run only gets here if the search gave up on the reservation before, and succeeds this time.
test "a reservation that first finds rope at its collection reports the moves that made room" {
  rope =
    copy Book.open("ROPE A 0.05 2\nREEL R A B 60\nREEL S A B 25\nRESERVED TERN A 20 R").ropes()[0]
  var counter = Counter(rope, benches_for([], 1)[0])
  _ = counter.rack.add("GULL", single(5000))
  counter.act(:collect, Item { name: "GULL", rope: 0, demand: single(5000) })
  expect counter.events
    == [:moved("TERN", [1]), :moved("GULL", [0]), one_cut(0, 5000, 5), :released("GULL")]
}

test "a shortfall can settle a doubt too" {
  done = run("{crowded_reels()}RESERVED GULL A 45", "sell X A 5\nshort S 2.50\nsell Y A 5")
  expect done.outcomes
    == [[:refused(:in_doubt)], [:found_short(20, 250), :no_rope("GULL")], [one_cut(0, 500, 5)]]
}

test "an order that the search gives up on is refused, and doesn't hold up the next" {
  done = run(crowded_reels(), "{each("sell", "reserve")} X A 45\nsell Y A 5")
  expect done.outcomes == [[:refused(:gave_up)], [one_cut(0, 500, 5)]]
}

test "a reservation that can't fit doesn't hold up other orders" {
  done = run("REEL R A B 30\nREEL S A B 30\nRESERVED GULL A 45", "sell X A 5")
  expect done.outcomes == [[one_cut(0, 500, 5)]]
}

test "a reservation that doesn't fit doesn't keep a smaller one waiting" {
  done = run(
    "REEL R A B 30\nRESERVED PAIR A 2x20\nRESERVED LONG A 31\nRESERVED LONGER A 32\nRESERVED FITS A 25",
    "",
  )

  expect done.opening
    == [:no_rope("PAIR"), :no_rope("LONG"), :no_rope("LONGER"), :moved("FITS", [0])]
}

test "a larger reservation shares a smaller one's doubt, unless it's known not to fit" {
  (size, is_unsure) = each(("109.50", true), ("109.51", false), ("2x50", true), ("2x55", false))
  done = run("{crowded_reels()}RESERVED GULL A 45\nRESERVED TERN A {size}", "")
  expect done.opening
    == [:unsure("GULL"), if is_unsure { :unsure("TERN") } else { :no_rope("TERN") }]
}

test "a reservation is ruled out with a smaller one, even if the smallest is unsure" {
  done = run("{crowded_reels()}RESERVED AUK A 60\nRESERVED GULL A 45\nRESERVED TERN A 61", "")
  expect done.opening == [:no_rope("AUK"), :unsure("GULL"), :no_rope("TERN")]
}

// The search for GULL starts on P, and gets lost among the 13 reels. TERN's starts on K.
test "an unsure reservation gets the room that a newer one's moves leave" {
  reels = List.filled_by(
    13,
    at => "REEL R{at} A B{at} 50\nRESERVED H{at} A {meters(3400 + 30 * at)} R{at}\n",
  )
  done = run(
    reels.join("") + """
      REEL P A B 50
      REEL Q A B 50
      REEL K A Z 25.50
      REEL W A Z 65
      REEL T A Y 25
      REEL U A Y 25
      RESERVED PAIR A 2x33 P Q
      RESERVED AUK A 2x25 W W
      RESERVED GULL A 39
      RESERVED TERN A 2x25.50
      """,
    "",
  )

  expect done.opening == [:moved("AUK", [17, 18]), :moved("GULL", [16]), :moved("TERN", [15, 16])]
}

test "once a round has no more searches, those that need none still get their answers" {
  unsure = List.filled_by(6, at => "RESERVED U{at} A {meters(4500 - 10 * at)}\n").join("")
  done = run(
    crowded_reels() + unsure + """
      REEL T A C 41
      RESERVED AUK A 5 T
      RESERVED HUGE A 2x55
      RESERVED ONE_MOVE A 41
      RESERVED FITS A 2x19
      """,
    "",
  )

  expect done.opening
    == List.filled_by(6, at => Event.unsure("U{at}"))
      + [:moved("AUK", [0]), :no_rope("HUGE"), :moved("ONE_MOVE", [21]), :moved("FITS", [17, 17])]
}

test "an unsure reservation is saved without the tag that wouldn't do" {
  done = run("{crowded_reels()}RESERVED GULL A 45 R0", "")
  expect done.opening == [:unsure("GULL")]
  expect done.records.ends_with("RESERVED GULL A 45.00\n")
}

test "a refused collection can show that an unsure reservation has no room" {
  done = run(
    "{crowded_reels()}RESERVED GULL A 45\nRESERVED TERN A 60",
    "collect TERN\ncollect TERN\ncollect GULL\nsell X A 5",
  )

  expect done.opening == [:unsure("GULL"), :unsure("TERN")]
  expect done.outcomes == [
    [:no_rope("TERN"), :refused(:reserved)],
    [:refused(:reserved)],
    [:refused(:gave_up)],
    [:refused(:in_doubt)],
  ]
}

// After the search has given up on GULL, newer reservations take exactly the rest of each reel.
test "new orders go on once a collection has ruled out the only unsure reservation" {
  newer = List.filled_by(20, at => "RESERVED N{at} A {meters(2995 + 49 * at)}\n").join("")
  done = run("{crowded_reels()}RESERVED GULL A 45\n{newer}", "collect GULL\nsell X A 1")
  expect done.opening[0] == :unsure("GULL")
  expect done.outcomes == [[:no_rope("GULL"), :refused(:reserved)], [one_cut(20, 100, 5)]]
}

test "a job's item moves an earlier one, and each is reserved where it ends up" {
  done = run("REEL R A B 50\nREEL S A B 33", "reserve J A 20 A 25 A 30")
  expect done.outcomes[0] == [
    :reserved("J item 1", single(2000), [0]),
    :reserved("J item 2", single(2500), [0]),
    :reserved("J item 3", single(3000), [1]),
  ]
}

test "a job's cut doesn't scrap the leftover that its next item needs" {
  done = run("REEL R A B 10", "sell J A 8.50 A 1.45")
  expect done.outcomes[0] == [one_cut(0, 850, 5), one_cut(0, 145, 0)]
}

test "a refused job doesn't move the reservation that was in its first item's way" {
  stock = """
    REEL R A B 50.00
    REEL S A B 31.00
    RESERVED GULL A 25.00 R

    ROPE C 0.00 0.00
    REEL T C B 30.00
    RESERVED TERN C 5.00 T

    """

  (second, reason) = each(
    ("A 10", Refusal.earlier_items),
    ("A 51", Refusal.no_long_piece),
    ("C 26", Refusal.reserved),
    ("C 31", Refusal.not_enough),
  )

  done = run(stock, "{each("sell", "reserve")} J A 45 {second} C 99")
  expect done.outcomes[0] == [:refused(:with_job), :refused(reason), :refused(:with_job)]
  expect done.records == stock
}

test "a job starts afresh after a shortfall" {
  done = run("REEL R A B 45\nREEL S A B 60", "sell J A 10 A 30\nshort R 32")
  expect done.outcomes[0] == [:found_short(0, 3200), one_cut(0, 1000, 5), one_cut(1, 3000, 5)]

  // The second item finds S short, which makes S the tighter fit for the first.
  again = run("REEL R A B 45\nREEL S A B 60", "sell J A 10 A 40\nshort S 45")
  expect again.outcomes[0] == [:found_short(1, 4500), one_cut(1, 1000, 5), one_cut(0, 4000, 5)]
}

test "a canceled job's rope is only offered once all of it is free" {
  done = run(
    "REEL R A B 50\nRESERVED J A 20 R\nRESERVED J A 25 R\nRESERVED GULL A 45\nRESERVED TERN A 15",
    "cancel J\ncancel J",
  )

  expect done.outcomes == [
    [:released("J item 1"), :released("J item 2"), :moved("GULL", [0])],
    [:refused(:no_reservation), :refused(:no_reservation)],
  ]
}

test "a doubt refuses a new job, and a collection can settle one about its own item" {
  newer = List.filled_by(20, at => "RESERVED N{at} A {meters(2995 + 49 * at)}\n").join("")
  done =
    run("{crowded_reels()}RESERVED H0 A 45\n{newer}", "sell X A 1 A 1\ncollect H0\nsell Y A 1 A 1")

  expect done.outcomes == [
    [:refused(:in_doubt), :refused(:with_job)],
    [:no_rope("H0 item 2"), :refused(:with_job), :refused(:earlier_items)],
    [one_cut(20, 100, 5), one_cut(20, 100, 5)],
  ]
}

// Collects a job from a 50 m reel, as if the search had given up on both of its items before.
fn collect_unsure_job(second: Demand) -> (List<Event>, Counter) {
  var counter = Counter(Book.open("ROPE A 0.05 2\nREEL R A B 50").ropes()[0], benches_for([], 1)[0])
  items = [
    Item { name: "J item 1", rope: 0, demand: single(3000) },
    Item { name: "J item 2", rope: 0, demand: second },
  ]

  for item in items {
    _ = counter.rack.add(item.name, item.demand)
    counter.unsure.add(item.name)
  }

  var counters = [counter]
  outcome = serve_job(edit counters, :collect, items, proof_only([]), proof_only([]))
  (events_of([outcome])[0], counters[0])
}

test "a job's cut doesn't warn of its own item that has just found rope" {
  expect collect_unsure_job(single(1000)).0 == [
    :moved("J item 1", [0]),
    :moved("J item 2", [0]),
    one_cut(0, 3000, 5),
    :released("J item 1"),
    one_cut(0, 1000, 5),
    :released("J item 2"),
  ]
}

test "an item that would fit alone isn't ruled out beside one that gives its rope back" {
  (events, counter) = collect_unsure_job(single(2500))
  expect events == [:refused(:with_job), :refused(:earlier_items)]
  expect counter.rack.places() == [:nowhere, :nowhere] and counter.unsure.size == 2
}

// GULL is put on the books unsearched, so that trying it again shows.
test "after a job finds a shortfall, a waiting reservation goes ahead of all its items" {
  rope = copy Book.open("ROPE A 0.05 2\nREEL R A B 30\nREEL S A B 50").ropes()[0]
  var counters = [Counter(rope, benches_for(read_orders("short S 30", [rope]), 1)[0])]
  _ = counters[0].rack.add("GULL", single(2800))
  :request(verb, items) =
    read_orders("sell J A 25 A 40", [rope])[0].action else panic("it's a sale")
  expect events_of([serve_job(edit counters, verb, items, proof_only([]), proof_only([]))])[0]
    == [:found_short(1, 3000), :moved("GULL", [0]), :refused(:reserved), :refused(:with_job)]
}

test "a reservation that a job moves twice is reported once, where it ends up" {
  done = run(
    "REEL R A B 60\nREEL S A B 30\nREEL T A B 40\nRESERVED GULL A 20 R",
    "reserve J A 55 A 15 A 28",
  )
  expect done.outcomes[0].filter(event => event is :moved(_, _) | :no_rope(_))
    == [:moved("GULL", [2])]
}

test "a piece is measured and taken whole, though another is the better fit" {
  done =
    run("REEL R A B 50\nOFFCUT X A B 49\nOFFCUT Y A B 0", "take G R\ntake T R\ntake S Y\nshort R 1")

  expect done.outcomes
    == [[:found_short(0, 100), one_cut(0, 4900, 0)], [:refused(:used_up)], [:refused(:used_up)], []]
  expect done.records == "OFFCUT X A B 49.00\n"
}

test "a piece isn't taken from a reservation that has nowhere else to go" {
  stock = "REEL R A B 50.00\nREEL S A B 30.00\nRESERVED GULL A 31.00 R\n"
  done = run(stock, "take X R")
  expect done.outcomes == [[:refused(:reserved)]] and done.records == stock
}

test "a doubt refuses a take, unless measuring the piece settles it" {
  done = run(
    "{crowded_reels()}OFFCUT X A C 21\nOFFCUT Y A B 0\nRESERVED GULL A 45",
    "take A X\ntake B Y\ntake C S\ntake D X\nshort S 2.50",
  )

  expect done.outcomes == [
    [:refused(:in_doubt)],
    [:refused(:used_up)],
    [:found_short(20, 250), :no_rope("GULL"), :refused(:reserved)],
    [one_cut(21, 2100, 0)],
    [],
  ]
}

test "a piece is taken during a doubt if it turns out too short for anyone" {
  done = run("{crowded_reels()}OFFCUT X A C 21\nRESERVED GULL A 45", "take A X\nshort X 0.01")
  expect done.outcomes == [[:found_short(21, 1), one_cut(21, 2099, 0)], []]
}

test "the reservations on a taken piece move to where they make the least scrap" {
  done = run(
    "REEL R A B 60\nREEL S A B 21\nREEL T A B 25\nOFFCUT X A B 4\nRESERVED AUK A 4 R\nRESERVED GULL A 20 R",
    "take TERN R\ncollect GULL",
  )

  expect done.outcomes == [
    [:moved("AUK", [3]), :moved("GULL", [2]), one_cut(0, 6000, 0)],
    [one_cut(2, 2000, 5), :released("GULL")],
  ]
  expect done.records
    == "REEL S A B 21.00\nOFFCUT T A B 4.95\nOFFCUT X A B 4.00\nRESERVED AUK A 4.00 X\n"
}

test "a take moves a reservation on another piece, to make room for one on its own" {
  done = run(
    "REEL R A B 40\nREEL S A B 40\nOFFCUT X A B 10\nRESERVED AUK A 10 S\nRESERVED GULL A 35 R",
    "take TERN R",
  )

  expect done.outcomes == [[:moved("AUK", [2]), :moved("GULL", [1]), one_cut(0, 4000, 0)]]
}

test "a pair that loses one of its pieces stays within a batch, or the take is refused" {
  stock = "REEL R A B1 20\nREEL S A B1 20\nREEL T A B2 20\nREEL U A B2 20\nRESERVED GULL A 2x20 R S"
  done = run(stock, "take AUK S\ntake TERN T")
  expect done.outcomes == [[:moved("GULL", [2, 3]), one_cut(1, 2000, 0)], [:refused(:reserved)]]
}

test "a take that can only move some of its piece's reservations moves none" {
  stock = """
    REEL R A B 50.00
    REEL S A B 31.00
    REEL T A B 19.00
    RESERVED J A 25.00 R
    RESERVED J A 20.00 R

    """

  done = run(stock, "take X R")
  expect done.outcomes == [[:refused(:reserved)]] and done.records == stock
}

test "a take doesn't move a reservation onto a short reel" {
  stock = "REEL R A B 60\nREEL S A B 25\nREEL T A B 30\nRESERVED GULL A 20 R"
  done = run(stock, "take X R\nshort S 6")
  expect done.outcomes[0] == [:found_short(1, 600), :moved("GULL", [2]), one_cut(0, 6000, 0)]

  again = run(stock, "take X R\nshort S 6\nshort T 11")
  expect again.outcomes[0] == [:found_short(1, 600), :found_short(2, 1100), :refused(:reserved)]
}

test "a reservation that certainly has no rope doesn't hold up a take" {
  done = run("REEL R A B 30\nREEL S A B 30\nRESERVED GULL A 45 R", "take X R")
  expect done.outcomes == [[one_cut(0, 3000, 0)]]
}

test "a take that the search gives up on is refused, and doesn't hold up the next order" {
  done = run("{crowded_reels()}REEL T A C 45\nRESERVED GULL A 45 T", "take X T\nsell Y A 5")
  expect done.outcomes == [[:refused(:gave_up)], [one_cut(0, 500, 5)]]
}

test "a take that the totals rule out needs no search" {
  var book = Book.open("""
    ROPE A 0 0
    REEL R A B 40
    REEL S A B 30
    REEL T A B 10
    RESERVED AUK A 10 S
    RESERVED GULL A 25 R
    RESERVED TERN A 6 R
    """)

  stock = book.ropes()
  done = follow(edit book, stock, read_orders("take X R", stock), step_limit: 0)
  expect events_of(done.outcomes) == [[:refused(:reserved)]]
}
