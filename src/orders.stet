// Reads the orders file, and checks it against the stock before anything is cut.
import ./book { Demand, Rope }
import ./length { Length, OrderedLength, read_meters }

pub type Action =
  | sell(name: Text, demand: Demand)
  | reserve(name: Text, demand: Demand)
  | collect(name: Text)
  | cancel(name: Text)
  | short(piece: Size, shortfall: Length)  // the piece holds this much less than its record says

// `rope` is a position in the stock, and `text` is the line as the report shows it.
pub data Order { line: Size, text: Text, rope: Size, action: Action }

pub data BadOrder { line: Size, problem: Problem }

pub table Problem     | message: Str {
  control_character   | "the line has a control character"
  unknown_action      | "expected sell, reserve, collect, cancel or short"
  bad_order           | "expected sell or reserve, and then NAME ROPE LENGTH"
  bad_reference       | "expected collect or cancel, and then NAME"
  bad_short           | "expected short PIECE LENGTH"
  bad_length          | "expected a length in meters, such as 12.50, from 0.01 to 21474836.47"
  unknown_rope        | "the stock has no rope by that name"
  unknown_piece       | "the stock has no piece by that name"
  unknown_reservation | "no reservation in the stock or above has that name"
  name_taken          | "another order or reservation has that name"
  already_short       | "an earlier line says how short that piece is"
  short_by_too_much   | "a piece can't be short by more than its length"
}

data StockPiece { rope: Size, position: Size, length: Length, is_short: Bool = false }

// What a line may refer to.
type Names {
  ropes: Map<Text, Size> = Map(),
  pieces: Map<Text, StockPiece> = Map(),
  reservations: Map<Text, Size> = Map(),  // gives the rope
  sales: Set<Text> = Set(),
}

pub fn read_orders(text: Str, stock: [Rope]) -> List<Order> {
  var names = Names.in_stock(stock), orders = List<Order>()
  for index, content in text.lines() {
    line = index + 1

    // This goes for comments too, or one could hide the orders after a bare CR.
    if content.bytes.any(byte => (byte < ' ' and byte != '\t') or byte == 0x7f) {
      fail BadOrder { line, problem: :control_character }
    }

    if content.is_blank() or content.trim().starts_with("#") { continue }
    (rope, action) = names.read_line(content) catch problem { fail BadOrder { line, problem } }
    orders.push(Order { line, text: content.words().list().join(" "), rope, action })
  }

  orders
}

fn Names.in_stock(stock: [Rope]) -> Names {
  var names = Names {}
  for rope, record in stock {
    names.ropes[record.name] = rope
    for position, piece in record.pieces {
      names.pieces[piece.name] = StockPiece { rope, position, length: piece.length }
    }

    for reservation in record.reservations { names.reservations[reservation.name] = rope }
  }

  names
}

fn Names.read_line(edit self, line: Str) -> (Size, Action) {
  match line.words().list() {
    ["sell", name, rope_name, size] => {
      rope = @rope_for_new_order(name, rope_name)
      @sales.add(name)
      (rope, :sell(name, read_demand(size)))
    }
    ["reserve", name, rope_name, size] => {
      rope = @rope_for_new_order(name, rope_name)
      @reservations[name] = rope
      (rope, :reserve(name, read_demand(size)))
    }
    ["collect", name] => (@reserved_rope(name), :collect(name))
    ["cancel", name] => (@reserved_rope(name), :cancel(name))
    ["short", name, amount] => @read_short(name, read_length(amount))
    ["sell" | "reserve", ..] => fail Problem.bad_order
    ["collect" | "cancel", ..] => fail Problem.bad_reference
    ["short", ..] => fail Problem.bad_short
    else => fail Problem.unknown_action
  }
}

fn Names.rope_for_new_order(self, name: Str, rope: Str) -> Size {
  if @sales.has(name) or @reservations.has(name) { fail Problem.name_taken }
  @ropes.get(rope) else fail Problem.unknown_rope
}

fn Names.reserved_rope(self, name: Str) -> Size {
  @reservations.get(name) else fail Problem.unknown_reservation
}

fn Names.read_short(edit self, name: Str, shortfall: Length) -> (Size, Action) {
  edit piece = @pieces.get(name) else fail Problem.unknown_piece
  if piece.is_short { fail Problem.already_short }
  if shortfall > piece.length { fail Problem.short_by_too_much }
  piece.is_short = true
  (piece.rope, :short(piece.position, shortfall))
}

fn read_demand(word: Str) -> Demand {
  Demand { length: read_length(word.trim_prefix("2x")), is_pair: word.starts_with("2x") }
}

fn read_length(word: Str) -> OrderedLength {
  length = read_meters(word) else fail Problem.bad_length
  OrderedLength.of(length) else fail Problem.bad_length
}
