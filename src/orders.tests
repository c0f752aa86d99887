import ./book { Book }
import ./samples { pair, single }

const records = """
  ROPE POLY12 0.05 2
  ROPE SISAL 0.10 1
  REEL S1 SISAL B1 100
  REEL S2 SISAL B1 50
  RESERVED GULL SISAL 10
  """

const sample = """
  # Monday
  sell   AUK   POLY12  12.5

  reserve TERN SISAL 2x6
  short S2 50
  collect GULL
  cancel TERN
  """

fn read_with_stock(text: Str) -> List<Order> { read_orders(text, Book.open(records).ropes()) }

test "each kind of order is read" {
  orders = read_with_stock(sample)
  expect orders.map(order => order.line) == [2, 4, 5, 6, 7]
  expect orders[0].text == "sell AUK POLY12 12.5"
  expect orders.map(order => order.action) == [
    :request(:sell, [Item { name: "AUK", rope: 0, demand: single(1250) }]),
    :request(:reserve, [Item { name: "TERN", rope: 1, demand: pair(600) }]),
    :short(1, 1, 5000),
    :request(:collect, [Item { name: "GULL", rope: 1, demand: single(1000) }]),
    :request(:cancel, [Item { name: "TERN", rope: 1, demand: pair(600) }]),
  ]
}

test "a take names a piece, and uses up its name without reserving anything" {
  expect read_with_stock("take AUK S2")[0].action == :take_piece(1, 1)
  (next, problem) = each(
    ("take AUK S1", Problem.name_taken),
    ("reserve AUK SISAL 1", Problem.name_taken),
    ("collect AUK", Problem.unknown_reservation),
  )

  _ = read_with_stock("take AUK S2\n{next}") catch BadOrder(bad) {
    expect bad == BadOrder { line: 2, problem }
    return
  }

  panic("it was accepted")
}

test "a job's items are numbered alike in both files, by rope and then as written" {
  items: Items = [
    Item { name: "AUK item 1", rope: 0, demand: single(900) },
    Item { name: "AUK item 2", rope: 1, demand: pair(500) },
    Item { name: "AUK item 3", rope: 1, demand: single(100) },
  ]

  list = "AUK SISAL 2x5 POLY12 9 SISAL 1"
  expect read_with_stock("sell {list}")[0].action == :request(:sell, items)
  expect read_with_stock("reserve {list}\ncollect AUK\ncancel AUK").map(order => order.action)
    == [:request(:reserve, items), :request(:collect, items), :request(:cancel, items)]

  book = Book.open("{records}\nRESERVED AUK SISAL 2x5\nRESERVED AUK POLY12 9\nRESERVED AUK SISAL 1")
  expect read_orders("collect AUK", book.ropes())[0].action == :request(:collect, items)
  expect read_orders("sell AUK SISAL 1", book.ropes()) fails BadOrder {
    line: 1,
    problem: :name_taken,
  }
}

test "a bad order is refused with its line" {
  (added, problem) = each(
    ("sell A\0 SISAL 1", Problem.control_character),
    ("lend A SISAL 1", Problem.unknown_action),
    ("sell A SISAL", Problem.bad_order),
    ("sell A SISAL 1 POLY12", Problem.incomplete_item),
    ("reserve A SISAL 1 2", Problem.incomplete_item),
    ("sell A SISAL 1 HEMP 1", Problem.unknown_rope),
    ("sell A SISAL 1 POLY12 SISAL", Problem.bad_length),
    ("collect GULL item 1", Problem.bad_reference),
    ("collect", Problem.bad_reference),
    ("short S1", Problem.bad_short),
    ("sell A SISAL 0", Problem.bad_length),
    ("sell A SISAL 3x5", Problem.bad_length),
    ("sell A SISAL 2x2x5", Problem.bad_length),
    ("sell A HEMP 1", Problem.unknown_rope),
    ("short S3 1", Problem.unknown_piece),
    ("collect AUK", Problem.unknown_reservation),
    ("reserve AUK SISAL 1", Problem.name_taken),
    ("sell GULL SISAL 1", Problem.name_taken),
    ("reserve TERN SISAL 1", Problem.name_taken),
    ("take A", Problem.bad_take),
    ("take A S1 S2", Problem.bad_take),
    ("take A SISAL", Problem.unknown_piece),
    ("take AUK S1", Problem.name_taken),
    ("take GULL S1", Problem.name_taken),
    ("short S2 1", Problem.already_short),
    ("short S1 100.01", Problem.short_by_too_much),
  )

  _ = read_with_stock("{sample}\n{added}") catch BadOrder(bad) {
    expect bad == BadOrder { line: 8, problem }
    return
  }

  panic("it was accepted")
}

test "orders aren't swallowed by a comment when the lines end in a bare CR" {
  expect read_with_stock("# Monday\rsell AUK SISAL 5\rshort S1 20\r") fails BadOrder {
    line: 1,
    problem: :control_character,
  }
}

test "the two files skip the same lines, and neither hides anything behind a control character" {
  byte = u8(each(0..128))
  text = each("{Char(byte)}", "#{Char(byte)}#", " {Char(byte)}# Monday")
  is_skipped_in_stock = {
    _ = Book.open("{text}\n")
    true
  } catch _ {
    false
  }

  is_skipped_in_orders = read_with_stock("{text}\n").is_empty() catch _ { false }
  expect is_skipped_in_orders == is_skipped_in_stock
  if text.starts_with("#") {
    expect is_skipped_in_orders == (byte is '\t' | '\n' | ' '..='~')
  }
}

// What the stock and the orders each say is wrong with this text, in a name and in a comment.
fn problems_with(text: Str) -> List<Text> {
  var problems = List<Text>()
  for line in ["RESERVED A{text} SISAL 1", "# {text}"] {
    _ = Book.open("{records}\n{line}") catch bad { problems.push(bad.problem) }
  }

  for line in ["sell A{text} SISAL 1", "# {text}"] {
    _ = read_with_stock(line) catch BadOrder(bad) { problems.push(bad.problem.message) }
  }

  problems
}

test "beyond ASCII, both files refuse just the characters that could garble the report" {
  var welcome = ""
  for code in 0x80..=0x10ffff {
    char = Char.of(u32(code)) else continue
    if code is 0x80..=0x9f | 0x2028..=0x202e | 0x2066..=0x2069 {
      expect problems_with("{char}") == List.filled(4, "the line has a control character")
    } else {
      welcome.push_char(char)
    }
  }

  expect problems_with(welcome) == []
}

test "damaged orders don't cause a panic" (position: u16, inserted: Text) {
  at = Int(position) % sample.size
  _ = read_with_stock("{sample[..at]}{inserted}{sample[at + 1..]}") catch BadOrder(_) { return }
}
