// Runs the same orders through both sides, each on its own copy of the stock records, and audits
// the books. Nothing is proved about C, so its figures are checked on every run.
import ./book { Book, Rope, Totals }
import ./events { Opening, Outcome }
import ./new_way
import ./old_way
import ./orders { Order, read_orders }
import ./rack { Rack }
import ./service { are_all_served }

// The outcome of each order, and the totals for each rope.
pub data Side { outcomes: List<Outcome>, totals: List<Totals> }

pub data Comparison {
  stock: List<Rope>,  // as it was before the orders
  orders: List<Order>,
  measured: List<Int>,  // for each rope, its opening records less the shortfalls
  old_side: Side,
  new_side: Side,
  opening: List<Opening>,
  new_records: Text,
}

pub fn Comparison.has_jobs(self) -> Bool {
  @orders.any(order => order.is_job())
    or @stock.any(rope => rope.reservations.any(each => each.name != each.customer()))
}

pub data Unbalanced { rope: Text }

// `step_limit` replaces the usual limit on the new side's search.
pub fn compare(records: Str, order_lines: Str, step_limit: Int? = none) -> Comparison {
  claim if succeeds {
    adds_up(result.old_side.totals, result.measured)
      and adds_up(result.new_side.totals, result.measured)
  }

  claim if succeeds {
    result.new_side.outcomes.size == result.orders.size
      and are_all_served(result.stock, result.opening, result.orders, result.new_side.outcomes)
  }

  var old_book = Book.open(records), new_book = Book.open(records)
  stock = old_book.ropes()
  orders = read_orders(order_lines, stock)
  measured = measured_stock(stock, orders)

  old_outcomes = old_way.follow(edit old_book, orders)
  run = new_way.follow(edit new_book, stock, orders, step_limit)
  for at, rope in new_book.ropes() {
    if not agree(run.racks[at], rope, new_book.totals(at)) { fail Unbalanced { rope: rope.name } }
  }

  old_side = Side { outcomes: old_outcomes, totals: audited_totals(old_book, stock, measured) }
  new_side = Side { outcomes: run.outcomes, totals: audited_totals(new_book, stock, measured) }
  Comparison {
    stock,
    orders,
    measured,
    old_side,
    new_side,
    opening: run.opening,
    new_records: new_book.text(),
  }
}

spec fn adds_up(ropes: [Totals], measured: [Int]) -> Bool {
  ropes.size == measured.size and every at, totals in ropes {
    totals.sold + totals.scrapped + totals.remaining == measured[at]
  }
}

fn measured_stock(stock: [Rope], orders: [Order]) -> List<Int> {
  var measured: List<Int> = stock.map(rope => rope.pieces.sum(piece => piece.length))
  for order in orders {
    if order.action is :short(rope, _, shortfall) { measured[rope] -= shortfall }
  }

  measured
}

fn audited_totals(book: Book, stock: [Rope], measured: [Int]) -> List<Totals> {
  claim if succeeds { adds_up(result, measured) }

  var audited = List<Totals>()
  for at, length in measured {
    totals = book.totals(at)
    if totals.sold + totals.scrapped + totals.remaining != length {
      fail Unbalanced { rope: stock[at].name }
    }

    audited.push(totals)
  }

  audited
}

// Whether the C module's records say just what the rack does.
fn agree(rack: Rack, rope: Rope, totals: Totals) -> Bool {
  totals.sold == rack.sold
    and totals.scrapped == rack.scrapped
    and rope.pieces.map(piece => piece.length) == rack.pieces.map(piece => piece.length)
    and rope.reservations.map(each => (each.name, each.demand, each.pieces))
      == rack.holds.map(hold => (hold.name, hold.demand, hold.place.pieces()))
}
