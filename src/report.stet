// Writes a comparison for people: what each side did with each order, and then the totals.
import unicode
import ./book { Cut, Rope, Totals }
import ./comparison { Comparison }
import ./events { Answer, Event }
import ./length { meters }
import ./orders { Order }
import ./tally { Tally, fault_in }

pub fn report(comparison: Comparison) -> Text {
  sections = [opening(comparison), each_order(comparison), summary(comparison), balance(comparison)]
  sections.filter(section => not section.is_empty()).join("\n")
}

fn opening(comparison: Comparison) -> Text {
  if comparison.opening.is_empty() { return "" }
  var text = "RESERVATIONS TAKEN OVER\n"
  for each in comparison.opening {
    text.add("  new  {describe(each.event, comparison.stock[each.rope])}\n")
  }

  text
}

fn each_order(comparison: Comparison) -> Text {
  if comparison.orders.is_empty() { return "" }
  var text = "ORDERS\n"
  for at, order in comparison.orders {
    text.add("Line {order.line}: {order.text}\n")
    text.add("  old  {outcome(order, comparison.old_side.outcomes[at], comparison.stock)}\n")
    text.add("  new  {outcome(order, comparison.new_side.outcomes[at], comparison.stock)}\n")
  }

  text
}

fn outcome(order: Order, answers: [Answer], stock: [Rope]) -> Text {
  var lines = List<Text>()
  for answer in answers {
    for event in answer.events {
      // It goes without saying that collecting a reservation ends it.
      if event is :released(_) and order.action is :request(:collect, _) { continue }
      lines.push(describe(event, stock[answer.rope]))
    }
  }

  // Only a `short` line can have no events.
  if lines.is_empty() { "already found" } else { lines.join("\n       ") }
}

fn describe(event: Event, rope: Rope) -> Text {
  match event {
    :supplied(lengths) => describe_supply(lengths, rope)
    :refused(reason) => "refused: {reason.message}"
    :reserved(_, _, pieces) if pieces.is_empty() => "reserved against the total"
    :reserved(_, _, pieces) => "reserved on {piece_names(pieces, rope)}"
    :moved(name, pieces) if pieces.is_empty() => "NO ROPE for reservation {name}"
    :moved(name, pieces) => "reservation {name} is now on {piece_names(pieces, rope)}"
    :unsure(name) => "UNSURE of rope for reservation {name}: the search reached its limit"
    :at_risk(name) => "CHECK: this cut may take rope that reservation {name} needs"
    :released(_) => "canceled"
    :found_short(piece, shortfall) => "found {rope.pieces[piece].name} {meters(shortfall)} short"
  }
}

fn piece_names(pieces: [Size], rope: Rope) -> Text {
  pieces.map(piece => copy rope.pieces[piece].name).join(" and ")
}

fn describe_supply(lengths: [List<Cut>], rope: Rope) -> Text {
  var parts = List<Text>()
  for cuts in lengths {
    parts.push(
      cuts.map(cut => "{meters(cut.length)} from {rope.pieces[cut.piece].name}").join(" + ")
    )
  }

  scrap = lengths.join([]).sum(cut => Int(cut.trim) + cut.stub)
  warning = match fault_in(lengths, rope) {
    none => ""
    some(:in_pieces) => ", IN PIECES"
    some(:mixed_batches) => ", MIXED BATCHES"
  }

  "cut {parts.join(" and ")}, scrap {meters(scrap)}{warning}"
}

fn summary(comparison: Comparison) -> Text {
  a = Tally(comparison, comparison.old_side)
  b = Tally(comparison, comparison.new_side)
  rows: List<List<Text>> = [
    ["SUMMARY", "Old", "New"],
    counts("Orders supplied as asked", a.supplied_well, b.supplied_well),
    counts("Orders supplied in pieces", a.in_pieces, b.in_pieces),
    counts("Pairs from mixed batches", a.mixed_batches, b.mixed_batches),
    counts("Sales refused", a.sales_refused, b.sales_refused),
    counts("Reservations refused", a.reservations_refused, b.reservations_refused),
    counts("Collections refused", a.collections_refused, b.collections_refused),
    counts("Reservations let down", a.reservations_let_down, b.reservations_let_down),
    counts("Cuts", a.cuts, b.cuts),
    lengths("Meters sold as asked", a.sold - a.sold_with_fault, b.sold - b.sold_with_fault),
    lengths("Meters sold in pieces or mixed", a.sold_with_fault, b.sold_with_fault),
    lengths("Meters scrapped as trim", a.trim, b.trim),
    lengths("Meters scrapped as stubs", a.stubs, b.stubs),
  ]

  unicode.format_table(rows, [:left, :right, :right])
}

fn counts(label: Str, a: Int, b: Int) -> List<Text> { [label, "{a}", "{b}"] }
fn lengths(label: Str, a: Int, b: Int) -> List<Text> { [label, meters(a), meters(b)] }

fn balance(comparison: Comparison) -> Text {
  var rows: List<List<Text>> = [["BALANCE", "", "Sold", "Scrapped", "Remaining", "Measured"]]
  for at, rope in comparison.stock {
    measured = comparison.measured[at]
    rows.push(balance_row(rope.name, "old", comparison.old_side.totals[at], measured))
    rows.push(balance_row(rope.name, "new", comparison.new_side.totals[at], measured))
  }

  unicode.format_table(rows, [:left, :left, :right, :right, :right, :right])
}

fn balance_row(rope: Str, side: Str, totals: Totals, measured: Int) -> List<Text> {
  [
    rope,
    side,
    meters(totals.sold),
    meters(totals.scrapped),
    meters(totals.remaining),
    meters(measured),
  ]
}
