import random
import ./book { Cut, Demand }
import ./length { meters }
import ./orders { Action }

test "books that don't add up are refused" {
  book = Book.open("ROPE A 0 0\nREEL R A B 10")
  expect audited_totals(book, book.ropes(), [1000]).size == 1
  expect audited_totals(book, book.ropes(), [999]) fails Unbalanced { rope: "A" }
}

test "records that differ from the rack are noticed" {
  var book = Book.open("ROPE A 0 0\nREEL R A B 10")
  rack = Rack(book.ropes()[0])
  expect agree(rack, book.ropes()[0], book.totals(0))
  if each(true, false) {
    book.write_down(0, 0, 1)
  } else {
    book.reserve(0, "GULL", Demand { length: 1, is_pair: false })
  }

  expect not agree(rack, book.ropes()[0], book.totals(0))
}

// A small, busy shop, whose lengths are counted in a few centimeters so that ties and exact fits
// are common. Returns its records and its orders.
fn random_shop(edit rng: random.Rng) -> (Text, Text) {
  var records = "ROPE A {meters(rng.below(3))} {meters(rng.below(6))}\n", lines = List<Text>()
  var shorts = List<Text>(), reserved = List<Text>()
  piece_count = 1 + rng.below(6)
  for piece in 0..piece_count {
    length = 1 + rng.below(60)
    records.add(
      "{if piece % 2 == 0 { "REEL" } else { "OFFCUT" }} P{piece} A B{rng.below(2)} {meters(length)}\n"
    )
    if rng.below(3) == 0 {
      shorts.push("short P{piece} {meters(1 + rng.below(length))}")
    }
  }

  for number in 0..rng.below(4) {
    size = random_size(edit rng)
    tags =
      List.filled_by(if size.starts_with("2x") { 2 } else { 1 }, _ => "P{rng.below(piece_count)}")
    records.add(
      "RESERVED S{number} A {size} {if rng.below(3) == 0 { "" } else { tags.join(" ") }}\n"
    )
    reserved.push("S{number}")
  }

  for number in 0..rng.below(20) {
    kind = rng.below(6)
    if kind < 2 and rng.choice(reserved) is some(name) {
      lines.push("{if kind == 0 { "cancel" } else { "collect" }} {name}")
    } else if kind < 4 {
      lines.push("reserve N{number} A {random_size(edit rng)}")
      reserved.push("N{number}")
    } else {
      lines.push("sell N{number} A {random_size(edit rng)}")
    }
  }

  for line in shorts { lines.insert(rng.below(lines.size + 1), line) }
  (records, lines.join("\n"))
}

fn random_size(edit rng: random.Rng) -> Text {
  if rng.below(4) == 0 { "2x{meters(1 + rng.below(15))}" } else { meters(1 + rng.below(30)) }
}

// The real rope, which has been short from the start, and what each customer has been told.
type Shop {
  rope: Rope,
  real: List<Int>,
  promises: Map<Text, (Demand, List<Size>)>,
  sold: Int = 0,
  scrapped: Int = 0,
}

fn Shop.new(comparison: Comparison) -> Shop {
  rope = comparison.stock[0]
  var real: List<Int> = rope.pieces.map(piece => Int(piece.length))
  for order in comparison.orders {
    if order.action is :short(piece, shortfall) { real[piece] -= shortfall }
  }

  Shop {
    rope,
    real,
    promises: Map.of(rope.reservations, each => (each.name, (each.demand, each.pieces))),
  }
}

fn Shop.apply(edit self, event: Event) {
  match event {
    :supplied(lengths) => for cut in lengths.join([]) {
      // A cut that leaves rope behind has to pay its whole trim.
      @real[cut.piece] -= Int(cut.length) + cut.trim + cut.stub
      expect @real[cut.piece] >= 0
      expect cut.trim == @rope.trim or (@real[cut.piece] == 0 and cut.stub == 0)
      @sold += cut.length
      @scrapped += Int(cut.trim) + cut.stub
    }
    :reserved(name, demand, pieces) => @promises[name] = (demand, pieces)
    :moved(name, pieces) => @promises[name] = (@demand_of(name), pieces)
    :released(name) => _ = @promises.swap_remove(name)
    :refused(_) | :found_short(_, _) => {}
  }
}

fn Shop.demand_of(self, name: Str) -> Demand { (@promises.get(name) else panic("it's reserved")).0 }

fn Shop.ordered(self, action: Action) -> Demand {
  match action {
    :sell(_, demand) => demand
    :collect(name) => @demand_of(name)
    else => panic("only a sale or a collection is supplied")
  }
}

// The reservations whose pieces could really be cut up into all that's promised from them.
fn Shop.sound_promises(self) -> List<Text> {
  var left = copy @real
  for _, (demand, pieces) in @promises {
    for piece in pieces { left[piece] -= Int(demand.length) + @rope.trim }
  }

  @promises.filter_map((name, promise) => {
    is_sound = not promise.1.is_empty() and promise.1.all(piece => left[piece] >= -Int(@rope.trim))
    if is_sound { some(copy name) } else { none }
  })
}

fn Shop.totals(self) -> Totals {
  Totals { sold: @sold, scrapped: @scrapped, remaining: @real.sum() }
}

fn check_new_side(comparison: Comparison) {
  var shop = Shop(comparison)
  for opening in comparison.opening { shop.apply(opening.event) }
  for at, order in comparison.orders {
    sound = shop.sound_promises()
    outcome = comparison.new_side.outcomes[at]
    for event in outcome {
      if event is :supplied(lengths) {
        demand = shop.ordered(order.action)
        expect lengths.size == if demand.is_pair { 2 } else { 1 }
        expect lengths.all(cuts => cuts.size == 1 and cuts[0].length == demand.length)
        expect Set.of(lengths.map(cuts => shop.rope.pieces[cuts[0].piece].batch)).size == 1
      }

      shop.apply(event)
    }

    is_refused = outcome.any(event => event is :refused(_))
    still_sound = shop.sound_promises()
    for name in sound {
      is_ended = order.action == :collect(name) or order.action == :cancel(name)
      expect if is_ended { not is_refused } else { still_sound.has(name) }
    }

    if order.action is :reserve(name, _) { expect is_refused != still_sound.has(name) }
    if order.action is :sell(_, demand) {
      expect is_refused != outcome.any(event => event is :supplied(_))

      // A single length isn't refused while a piece that nobody has reserved could supply it.
      for piece, length in shop.real {
        is_free = not shop.promises.any((_, promise) => promise.1.has(piece))
        expect not (is_refused and is_free and not demand.is_pair and length >= demand.length)
      }
    }
  }

  expect comparison.new_side.totals == [shop.totals()]
  expect Book.open(comparison.new_records).ropes()[0].pieces.map(piece => Int(piece.length))
    == shop.real.filter(length => length > 0)
}

fn check_old_side(comparison: Comparison) {
  var shop = Shop(comparison)
  for at, order in comparison.orders {
    for event in comparison.old_side.outcomes[at] {
      if event is :supplied(lengths) {
        demand = shop.ordered(order.action)
        expect lengths.size == if demand.is_pair { 2 } else { 1 }
        expect lengths.all(cuts => cuts.sum(cut => cut.length) == demand.length)
      }

      shop.apply(event)
    }
  }

  expect comparison.old_side.totals == [shop.totals()]
}

test "the rules hold for the real rope, however short the reels turn out" (seed: u64) {
  var rng = random.new(seed)
  for _ in 0..5 {
    (records, lines) = random_shop(edit rng)
    comparison = compare(records, lines)
    check_new_side(comparison)
    check_old_side(comparison)
  }
}
