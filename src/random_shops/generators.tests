// Makes the files of random shops. Lengths are a few centimeters, so that ties and exact fits are
// common.
import random
import ../comparison { Comparison, compare }
import ../length { meters }
import ../orders { Verb }

// The lines of a stock file and of an orders file.
pub data Files { stock: List<Text>, orders: List<Text> }

pub fn Files.run(self, step_limit: Int? = none) -> Comparison {
  compare(@stock.join("\n"), @orders.join("\n"), step_limit)
}

// One rope of a small, busy shop.
pub fn random_rope(edit rng: random.Rng, rope: Str) -> Files {
  var stock: List<Text> = ["ROPE {rope} {meters(rng.below(3))} {meters(rng.below(6))}"]
  var orders = List<Text>(), shorts = List<Text>(), reserved = List<Text>()
  piece_count = 1 + rng.below(6)
  for piece in 0..piece_count {
    length = 1 + rng.below(60)
    kind = if piece % 2 == 0 { "REEL" } else { "OFFCUT" }
    stock.push("{kind} {rope}P{piece} {rope} B{rng.below(2)} {meters(length)}")
    if rng.below(3) == 0 {
      shorts.push("short {rope}P{piece} {meters(1 + rng.below(length))}")
    }
  }

  for number in 0..rng.below(4) {
    size = random_size(edit rng)
    count = if rng.below(3) == 0 { 0 } else if size.starts_with("2x") { 2 } else { 1 }
    tags = List.filled_by(count, _ => "{rope}P{rng.below(piece_count)}")
    stock.push("RESERVED {rope}S{number} {rope} {size} {tags.join(" ")}")
    reserved.push("{rope}S{number}")
  }

  for number in 0..rng.below(20) {
    kind = rng.below(6)
    if kind < 2 and rng.choice(reserved) is some(name) {
      orders.push("{if kind == 0 { "cancel" } else { "collect" }} {name}")
    } else if kind < 4 {
      orders.push("reserve {rope}N{number} {rope} {random_size(edit rng)}")
      reserved.push("{rope}N{number}")
    } else {
      orders.push("sell {rope}N{number} {rope} {random_size(edit rng)}")
    }
  }

  for line in shorts { orders.insert(rng.below(orders.size + 1), line) }
  Files { stock, orders }
}

// Three reels that are promised many times over, and that mostly turn out short.
pub fn overbooked_rope(edit rng: random.Rng, rope: Str) -> Files {
  var stock: List<Text> = ["ROPE {rope} {meters(rng.below(3))} {meters(rng.below(6))}"]
  var shorts = List<Text>()
  for piece in 0..3 {
    stock.push("REEL {rope}P{piece} {rope} B {meters(20 + rng.below(20))}")
    if rng.below(4) > 0 {
      shorts.push("short {rope}P{piece} {meters(1 + rng.below(20))}")
    }
  }

  for number in 0..6 {
    count = 1 + rng.below(2)
    size = "{if count == 2 { "2x" } else { "" }}{meters(5 + rng.below(20))}"
    tags = List.filled_by(count * min(rng.below(4), 1), _ => "{rope}P{rng.below(3)}")
    stock.push("RESERVED {rope}S{number} {rope} {size} {tags.join(" ")}")
  }

  Files { stock, orders: shorts }
}

// Four reels with about as much reserved as they hold. Most reservations are untagged or badly
// tagged, so they depend on the search, and most orders are collections.
pub fn crowded_rope(edit rng: random.Rng, has_jobs: Bool = false) -> Files {
  var stock: List<Text> = ["ROPE K {meters(rng.below(2))} {meters(rng.below(4))}"]
  var orders = List<Text>()
  for piece in 0..4 {
    stock.push("REEL P{piece} K B{rng.below(4) / 3} {meters(20 + rng.below(25))}")
    if rng.below(4) == 0 { orders.push("short P{piece} {meters(1 + rng.below(10))}") }
  }

  // Reservations that share a customer's name are one job.
  for customer in eight_customers(edit rng, merges: if has_jobs { 5 } else { 0 }) {
    size = if rng.below(12) == 0 { meters(30 + rng.below(20)) } else { random_size(edit rng) }
    is_tagged = not size.starts_with("2x") and rng.below(3) == 0
    stock.push("RESERVED {customer} K {size} {if is_tagged { "P{rng.below(4)}" } else { "" }}")
    orders.push("{if rng.below(5) == 0 { "cancel" } else { "collect" }} {customer}")
  }

  // A small first item turns the new reservation, and one of the sales, into a job.
  first_items: List<Text> = if has_jobs { ["K 0.03 ", "K 0.02 ", "", ""] } else { ["", "", "", ""] }
  for number, first_item in first_items {
    verb = if number == 0 { "reserve" } else { "sell" }
    orders.push("{verb} N{number} {first_item}K {meters(1 + rng.below(8))}")
  }

  rng.shuffle(edit orders)
  Files { stock, orders }
}

// The customer for each of eight reservations. Each merge gives all of one's to another.
fn eight_customers(edit rng: random.Rng, merges: Size) -> List<Text> {
  var customers = List.filled_by(8, number => "S{number}")
  for _ in 0..merges {
    (from, to) = ("S{rng.below(8)}", "S{rng.below(8)}")
    for edit customer in customers {
      if customer == from { customer = to }
    }
  }

  customers
}

// Six reels, and more than enough orders of every kind to fill them. There are few different
// lengths, so equal ones are common. Many of the stock file's reservations are untagged.
pub fn busy_rope(edit rng: random.Rng, has_jobs: Bool) -> Files {
  var stock: List<Text> = ["ROPE K {meters(rng.below(2))} {meters(rng.below(8))}"]
  var orders = List<Text>()
  for piece in 0..6 {
    stock.push("REEL P{piece} K B{piece / 3} {meters(40 + rng.below(60))}")
    if rng.below(6) == 0 { orders.push("short P{piece} {meters(1 + rng.below(10))}") }
    if rng.below(3) == 0 { orders.push("take T{piece} P{piece}") }
  }

  for number in 0..8 + rng.below(10) {
    size = common_size(edit rng)
    is_tagged = not size.starts_with("2x") and rng.below(3) > 0
    stock.push("RESERVED S{number} K {size} {if is_tagged { "P{rng.below(6)}" } else { "" }}")
    if rng.below(2) == 0 {
      orders.push("{if rng.below(3) == 0 { "collect" } else { "cancel" }} S{number}")
    }
  }

  for number in 0..10 {
    count = if has_jobs { 1 + rng.below(3) } else { 1 }
    items = List.filled_by(count, _ => "K {common_size(edit rng)}").join(" ")
    orders.push("{if rng.below(4) == 0 { "sell" } else { "reserve" }} N{number} {items}")
  }

  rng.shuffle(edit orders)
  Files { stock, orders }
}

// One shop that has all of these ropes.
pub fn shop_of(edit rng: random.Rng, ropes: [Files]) -> Files {
  stock = interleave(edit rng, ropes.map(rope => rope.stock))
  Files { stock, orders: interleave(edit rng, ropes.map(rope => rope.orders)) }
}

// Three random ropes, with jobs that span them among their other reservations and orders.
pub fn shop_with_jobs(edit rng: random.Rng) -> Files {
  ropes = List.filled_by(3, at => random_rope(edit rng, "K{at}"))
  jobs = random_jobs(edit rng)
  stock = interleave(edit rng, ropes.map(rope => rope.stock)) + jobs.stock
  Files { stock, orders: interleave(edit rng, ropes.map(rope => rope.orders) + [jobs.orders]) }
}

// Two reserved jobs, and some orders for jobs. The stock has no ropes or pieces of its own.
fn random_jobs(edit rng: random.Rng) -> Files {
  var stock = List<Text>(), orders = List<Text>(), reserved: List<Text> = ["Auk", "Gull"]
  for name in reserved {
    for item in random_items(edit rng) { stock.push("RESERVED {name} {item}") }
  }

  for number in 0..16 {
    verb = Verb.all[rng.below(4)]
    if verb is :collect | :cancel {
      orders.push("{verb.name} {reserved[rng.below(reserved.size)]}")
    } else {
      orders.push("{verb.name} J{number} {random_items(edit rng).join(" ")}")
      if verb == :reserve { reserved.push("J{number}") }
    }
  }

  Files { stock, orders }
}

// The items of a job, such as "K1 0.12", of ropes K0 to K2.
pub fn random_items(edit rng: random.Rng) -> List<Text> {
  List.filled_by(2 + rng.below(3), _ => "K{rng.below(3)} {random_size(edit rng)}")
}

// Puts in three orders to take a piece, among the others. Their names begin with the prefix.
pub fn Files.add_takes(edit self, edit rng: random.Rng, prefix: Str = "") {
  pieces = @stock.filter(line => line.starts_with("REEL") or line.starts_with("OFFCUT"))
  for number in 0..3 {
    piece = pieces[rng.below(pieces.size)].words().list()[1]
    @orders.insert(rng.below(@orders.size + 1), "take {prefix}T{number} {piece}")
  }
}

// Adds four short offcuts of rope K, and takes them before any other order.
pub fn Files.add_taken_offcuts(edit self, edit rng: random.Rng) {
  for number in 0..4 {
    @stock.push("OFFCUT X{number} K B0 {meters(2 + rng.below(8))}")
    @orders.insert(0, "take T{number} X{number}")
    if rng.below(3) == 0 { @orders.push("short X{number} 0.01") }
  }
}

// Shuffles several lists of lines into one, and keeps each list's in order.
fn interleave(edit rng: random.Rng, lists: [List<Text>]) -> List<Text> {
  var turns = List<Int>(), taken = List.filled(lists.size, 0), mixed = List<Text>()
  for at, lines in lists { turns.grow_by(lines.size, at) }
  rng.shuffle(edit turns)
  for at in turns {
    mixed.push(lists[at][taken[at]])
    taken[at] += 1
  }

  mixed
}

fn random_size(edit rng: random.Rng) -> Text {
  if rng.below(4) == 0 { "2x{meters(1 + rng.below(15))}" } else { meters(1 + rng.below(30)) }
}

fn common_size(edit rng: random.Rng) -> Text {
  length = [12, 15, 15, 20, 20, 25, 30, 40, 50][rng.below(9)]
  "{if rng.below(10) == 0 { "2x" } else { "" }}{meters(length)}"
}
