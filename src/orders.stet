// Reads the orders file, and checks it against the stock before anything is cut.
import ./book { Demand, Rope }
import ./length { Length, OrderedLength, read_meters }

// One length or pair that a customer wants. `rope` is a position in the stock. In a job, `name` has
// the item's number, just as the C module gives it to the stock's.
pub data Item { name: Text, rope: Size, demand: Demand }

// Two or more make a job. They're in the stock's order of ropes, and within a rope as written.
pub type Items = List<Item> where it.size > 0
pub type Verb = sell | reserve | collect | cancel

pub type Action =
  | request(verb: Verb, items: Items)
  | take_piece(rope: Size, piece: Size)
  // it holds this much less than its record says
  | short(rope: Size, piece: Size, shortfall: Length)

// `text` is the line as the report shows it.
pub data Order { line: Size, text: Text, action: Action }

pub fn Order.is_job(self) -> Bool { @action is :request(_, items) and items.size > 1 }

pub data BadOrder { line: Size, problem: Problem }

pub table Problem     | message: Str {
  control_character   | "the line has a control character"
  unknown_action      | "expected sell, take, reserve, collect, cancel or short"
  bad_order           | "expected sell or reserve, and then NAME ROPE LENGTH"
  incomplete_item     | "expected ROPE LENGTH for each item"
  bad_take            | "expected take NAME PIECE"
  bad_reference       | "expected collect or cancel, and then NAME"
  bad_short           | "expected short PIECE LENGTH"
  bad_length          | "expected a length in meters, such as 12.50, from 0.01 to 21474836.47"
  unknown_rope        | "the stock has no rope by that name"
  unknown_piece       | "the stock has no piece by that name"
  unknown_reservation | "no reservation in the stock or above has that name"
  name_taken          | "another order or reservation has that name"
  already_short       | "an earlier line says how short that piece is"
  short_by_too_much   | "a piece can't be short by more than its length"
}

data StockPiece { rope: Size, position: Size, length: Length, is_short: Bool = false }

// What a line may refer to.
type Names {
  ropes: Map<Text, Size> = Map(),
  pieces: Map<Text, StockPiece> = Map(),
  reservations: Map<Text, List<Item>> = Map(),
  sales: Set<Text> = Set(),
}

pub fn read_orders(text: Str, stock: [Rope]) -> List<Order> {
  var names = Names.in_stock(stock), orders = List<Order>()
  for index, content in text.lines() {
    line = index + 1

    // This goes for comments too, or one could hide the orders after a bare CR.
    if content.chars.any(is_control) { fail BadOrder { line, problem: :control_character } }

    if content.is_blank() or content.trim().starts_with("#") { continue }
    action = names.read_line(content) catch problem { fail BadOrder { line, problem } }
    orders.push(Order { line, text: content.words().list().join(" "), action })
  }

  orders
}

// Any control character but a tab, a line or paragraph separator, or a character that overrides the
// direction of text. legacy/stkfile.c has the same list for the stock.
fn is_control(char: Char) -> Bool {
  char != '\t' and Int(char) is 0..=0x1f | 0x7f..=0x9f | 0x2028..=0x202e | 0x2066..=0x2069
}

fn Names.in_stock(stock: [Rope]) -> Names {
  var names = Names {}
  for rope, record in stock {
    names.ropes[record.name] = rope
    for position, piece in record.pieces {
      names.pieces[piece.name] = StockPiece { rope, position, length: piece.length }
    }

    for reservation in record.reservations {
      item = Item { name: reservation.name, rope, demand: reservation.demand }
      names.reservations.get_or_insert(reservation.customer(), []).push(item)
    }
  }

  names
}

fn Names.read_line(edit self, line: Str) -> Action {
  words = line.words().list()
  match words {
    ["sell", name, _, _, ..] => {
      items = @read_items(name, words[2..])
      @sales.add(name)
      :request(:sell, items)
    }
    ["take", name, piece_name] => {
      @check_new(name)
      piece = @pieces.get(piece_name) else fail Problem.unknown_piece
      @sales.add(name)
      :take_piece(piece.rope, piece.position)
    }
    ["reserve", name, _, _, ..] => {
      items = @read_items(name, words[2..])
      @reservations[name] = items
      :request(:reserve, items)
    }
    ["collect", name] => :request(:collect, @reserved_items(name))
    ["cancel", name] => :request(:cancel, @reserved_items(name))
    ["short", name, amount] => @read_short(name, read_length(amount))
    ["sell" | "reserve", ..] => fail Problem.bad_order
    ["take", ..] => fail Problem.bad_take
    ["collect" | "cancel", ..] => fail Problem.bad_reference
    ["short", ..] => fail Problem.bad_short
    else => fail Problem.unknown_action
  }
}

fn Names.check_new(self, name: Str) {
  if @sales.has(name) or @reservations.has(name) { fail Problem.name_taken }
}

fn Names.read_items(self, name: Str, words: [Str]) -> Items {
  if words.size % 2 == 1 { fail Problem.incomplete_item }
  @check_new(name)

  var items = List<Item>()
  for at in 0..words.size by 2 {
    rope = @ropes.get(words[at]) else fail Problem.unknown_rope
    items.push(Item { name, rope, demand: read_demand(words[at + 1]) })
  }

  if items.size > 1 {
    items.sort_by(item => item.rope)
    for at in 0..items.size { items[at].name = "{name} item {at + 1}" }
  }

  items
}

fn Names.reserved_items(self, name: Str) -> Items {
  @reservations.get(name) else fail Problem.unknown_reservation
}

fn Names.read_short(edit self, name: Str, shortfall: Length) -> Action {
  edit piece = @pieces.get(name) else fail Problem.unknown_piece
  if piece.is_short { fail Problem.already_short }
  if shortfall > piece.length { fail Problem.short_by_too_much }
  piece.is_short = true
  :short(piece.rope, piece.position, shortfall)
}

fn read_demand(word: Str) -> Demand {
  Demand { length: read_length(word.trim_prefix("2x")), is_pair: word.starts_with("2x") }
}

fn read_length(word: Str) -> OrderedLength {
  length = read_meters(word) else fail Problem.bad_length
  OrderedLength.of(length) else fail Problem.bad_length
}
