// Writes a comparison for people: what each side did with each order, and then the totals.
import unicode
import ./book { Cut, Demand, Rope, Totals }
import ./comparison { Comparison }
import ./events { Answer, Event }
import ./length { meters }
import ./orders { Item, Order, Verb }
import ./tally { Tally, fault_in, is_in_part }

const next_line = "\n       "

type Way = old_way | new_way

// The new side reports a job in these stages, each of which goes through the ropes in order.
type Stage = finding | moving | replying | retrying

pub fn report(comparison: Comparison) -> Text {
  sections = [opening(comparison), each_order(comparison), summary(comparison), balance(comparison)]
  sections.filter(section => not section.is_empty()).join("\n")
}

fn opening(comparison: Comparison) -> Text {
  if comparison.opening.is_empty() { return "" }
  var text = "RESERVATIONS TAKEN OVER\n"
  for each in comparison.opening {
    text.add("  new  {describe(each.event, comparison.stock[each.rope])}\n")
  }

  text
}

fn each_order(comparison: Comparison) -> Text {
  if comparison.orders.is_empty() { return "" }
  var text = "ORDERS\n"
  for at, order in comparison.orders {
    text.add("Line {order.line}: {order.text}\n")
    text.add(
      "  old  {outcome(:old_way, order, comparison.old_side.outcomes[at], comparison.stock)}\n"
    )
    text.add(
      "  new  {outcome(:new_way, order, comparison.new_side.outcomes[at], comparison.stock)}\n"
    )
  }

  text
}

fn outcome(way: Way, order: Order, answers: [Answer], stock: [Rope]) -> Text {
  if order.is_job() and order.action is :request(verb, items) {
    return job_lines(way, verb, items, answers, stock).join(next_line)
  }

  // Only a `short` line can have no events.
  Answer { rope, events } = answers[0]
  if events.is_empty() { return "already found" }

  // It goes without saying that collecting a reservation ends it.
  shown =
    events.filter(event => not (event is :released(_) and order.action is :request(:collect, _)))
  shown.map(event => describe(event, stock[rope])).join(next_line)
}

fn job_lines(way: Way, verb: Verb, items: [Item], answers: [Answer], stock: [Rope]) -> List<Text> {
  not_held: Event = :refused(:no_reservation)
  first_held = answers.find_where(answer => not answer.events.has(not_held))
    else return [describe(not_held, stock[items[0].rope])]

  var lines = List<(Stage, Text)>()
  for at, answer in answers {
    rope = stock[answer.rope]
    var is_released = false  // Any news after that is from trying the waiting reservations again.
    for event in answer.events {
      text = describe(event, rope)
      match event {
        :found_short(_, _) => lines.push((if is_released { :retrying } else { :finding }, text))
        :moved(_, _) | :no_rope(_) | :unsure(_) =>
          lines.push((if is_released { :retrying } else { :moving }, text))
        :at_risk(_) => lines.push((:replying, text))
        :released(_) => {
          is_released = true
          if verb == :cancel and at == first_held { lines.push((:replying, text)) }
        }
        :refused(reason) if reason == :with_job or verb == :cancel => {}
        :refused(_) | :supplied(_) | :reserved(_, _, _) =>
          lines.push((:replying, "{label(at + 1, items[at].demand, rope)}: {text}"))
      }
    }
  }

  if way == :new_way { lines.sort_by(line => Int(line.0)) }
  if is_in_part(answers) { lines.push((:replying, "IN PART")) }
  lines.map(line => line.1)
}

fn label(number: Int, demand: Demand, rope: Rope) -> Text {
  "item {number} ({rope.name} {if demand.is_pair { "2x" } else { "" }}{meters(demand.length)})"
}

fn describe(event: Event, rope: Rope) -> Text {
  match event {
    :supplied(lengths) => describe_supply(lengths, rope)
    :refused(reason) => "refused: {reason.message}"
    :reserved(_, _, pieces) if pieces.is_empty() => "reserved against the total"
    :reserved(_, _, pieces) => "reserved on {piece_names(pieces, rope)}"
    :moved(name, pieces) => "reservation {name} is now on {piece_names(pieces, rope)}"
    :no_rope(name) => "NO ROPE for reservation {name}"
    :unsure(name) => "UNSURE of rope for reservation {name}: the search reached its limit"
    :at_risk(name) => "CHECK: this cut may take rope that reservation {name} needs"
    :released(_) => "canceled"
    :found_short(piece, shortfall) => "found {rope.pieces[piece].name} {meters(shortfall)} short"
  }
}

fn piece_names(pieces: [Size], rope: Rope) -> Text {
  pieces.map(piece => copy rope.pieces[piece].name).join(" and ")
}

fn describe_supply(lengths: [List<Cut>], rope: Rope) -> Text {
  var parts = List<Text>()
  for cuts in lengths {
    parts.push(
      cuts.map(cut => "{meters(cut.length)} from {rope.pieces[cut.piece].name}").join(" + ")
    )
  }

  scrap = lengths.join([]).sum(cut => Int(cut.trim) + cut.stub)
  warning = match fault_in(lengths, rope) {
    none => ""
    some(:in_pieces) => ", IN PIECES"
    some(:mixed_batches) => ", MIXED BATCHES"
  }

  "cut {parts.join(" and ")}, scrap {meters(scrap)}{warning}"
}

fn summary(comparison: Comparison) -> Text {
  a = Tally(comparison, comparison.old_side)
  b = Tally(comparison, comparison.new_side)
  var rows: List<List<Text>> = [
    ["SUMMARY", "Old", "New"],
    counts("Orders supplied as asked", a.supplied_well, b.supplied_well),
    counts("Orders supplied in pieces", a.in_pieces, b.in_pieces),
    counts("Pairs from mixed batches", a.mixed_batches, b.mixed_batches),
    counts("Sales refused", a.sales_refused, b.sales_refused),
    counts("Reservations refused", a.reservations_refused, b.reservations_refused),
    counts("Collections refused", a.collections_refused, b.collections_refused),
    counts("Reservations let down", a.reservations_let_down, b.reservations_let_down),
  ]

  if comparison.has_jobs() {
    rows.push(counts("Jobs supplied as asked", a.jobs_supplied_well, b.jobs_supplied_well))
    rows.push(counts("Jobs supplied in part", a.jobs_in_part, b.jobs_in_part))
  }

  rows += [
    counts("Cuts", a.cuts, b.cuts),
    lengths("Meters sold as asked", a.sold - a.sold_with_fault, b.sold - b.sold_with_fault),
    lengths("Meters sold in pieces or mixed", a.sold_with_fault, b.sold_with_fault),
    lengths("Meters scrapped as trim", a.trim, b.trim),
    lengths("Meters scrapped as stubs", a.stubs, b.stubs),
  ]

  unicode.format_table(rows, [:left, :right, :right])
}

fn counts(label: Str, a: Int, b: Int) -> List<Text> { [label, "{a}", "{b}"] }
fn lengths(label: Str, a: Int, b: Int) -> List<Text> { [label, meters(a), meters(b)] }

fn balance(comparison: Comparison) -> Text {
  var rows: List<List<Text>> = [["BALANCE", "", "Sold", "Scrapped", "Remaining", "Measured"]]
  for at, rope in comparison.stock {
    measured = comparison.measured[at]
    rows.push(balance_row(rope.name, "old", comparison.old_side.totals[at], measured))
    rows.push(balance_row(rope.name, "new", comparison.new_side.totals[at], measured))
  }

  unicode.format_table(rows, [:left, :left, :right, :right, :right, :right])
}

fn balance_row(rope: Str, side: Str, totals: Totals, measured: Int) -> List<Text> {
  [
    rope,
    side,
    meters(totals.sold),
    meters(totals.scrapped),
    meters(totals.remaining),
    meters(measured),
  ]
}
