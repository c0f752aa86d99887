// Checks against the model that the tests of several subjects share.
import ../book { Cut, Demand, Rope }
import ../comparison { Comparison }
import ../events { Event, Refusal }
import ../samples { can_pack }
import ./model { Promise, Shop, Step, history }

// Each length is one whole cut, and a pair is from one batch.
pub fn check_as_ordered(shop: Shop, lengths: [List<Cut>], demand: Demand) {
  expect lengths.size == if demand.is_pair { 2 } else { 1 }
  expect lengths.all(cuts => cuts.size == 1 and cuts[0].length == demand.length)
  expect Set.of(lengths.map(cuts => shop.rope.pieces[cuts[0].piece].batch)).size == 1
}

// On either side, the piece is measured, and its customer gets all that's really left or nothing.
// Returns the reason for a refusal.
pub fn check_take(shop: Shop, piece: Size, events: [Event]) -> Refusal? {
  shortfall = shop.booked[piece] - shop.real[piece]
  if shortfall > 0 { expect events[0] == :found_short(piece, shortfall) }

  replies = events.filter(
    event => not (event is :found_short(_, _) | :moved(_, _) | :no_rope(_) | :unsure(_))
  )
  expect (replies == [:refused(:used_up)]) == (shop.real[piece] == 0)
  if replies is [:refused(reason)] {
    // Only a shortfall can change anything.
    expect events.size == 1 or events[0] is :found_short(_, _)
    return reason
  }

  expect replies == [:supplied([[Cut { piece, length: shop.real[piece] }]])]
  expect events.last() == replies[0]
  none
}

// The names in the warnings that these events begin with. There must be no others.
pub fn warnings_in(events: [Event]) -> List<Text> {
  names = events.filter_map(event => if event is :at_risk(name) { some(copy name) } else { none })
  expect events[..names.size].all(event => event is :at_risk(_))
  names
}

// A cut warns of everyone whose room it takes. In fact it warns of just those who are unsure, and a
// take warns of nobody, so it mustn't take anyone's room.
pub fn check_cut(shop: Shop, step: Step, cut: Event, warnings: [Text]) {
  var after = copy shop
  after.apply(cut)
  if step is :collect(name) { after.apply(:released(name)) }
  still_hopeful = after.hopeful()
  expect shop.hopeful().all(name => still_hopeful.has(name) or warnings.has(name))
  expect warnings
    == shop.waiting().filter(name => shop.unsure.has(name) and step is not :take_piece(_))
}

// No reservation that was last said to have no rope could be fitted beside those that have some.
// One that's unsure could at least be met if nothing else were reserved, as far as anyone knows.
pub fn check_no_rope(shop: Shop) {
  sound = shop.sound_promises()
  for name, Promise { demand, pieces } in shop.promises {
    if shop.unsure.has(name) {
      expect can_pack(shop.booked, shop.batches(), shop.rope.trim, [demand])
    } else if pieces.is_empty() {
      expect not shop.has_room(demand, sound)
    }
  }
}

// No single length is left waiting if one move would give it rope.
pub fn check_none_one_move_away(shop: Shop) {
  singles = shop.waiting().map(name => shop.demand_of(name)).filter(demand => not demand.is_pair)
  if singles.map(demand => demand.length).min() is some(shortest) {
    expect shop.easiest_way(shortest) is none
  }
}

// The saved stock has the rope that's really left, and each promise just as it was made. Pieces are
// compared by name, since those that are used up have gone.
pub fn check_saved(shop: Shop, saved: Rope) {
  expect (saved.name, saved.trim, saved.shortest_offcut)
    == (shop.rope.name, shop.rope.trim, shop.rope.shortest_offcut)

  var left = List<(Text, Text, Int)>()
  for at, piece in shop.rope.pieces {
    if shop.real[at] > 0 { left.push((piece.name, piece.batch, shop.real[at])) }
  }

  expect saved.pieces.map(piece => (piece.name, piece.batch, Int(piece.length))) == left
  expect saved.reservations.map(each => (each.name, each.demand, names_of(each.pieces, saved)))
    == shop.promises.map(
      (name, promise) => (name, promise.demand, names_of(promise.pieces, shop.rope))
    )
}

fn names_of(pieces: [Size], rope: Rope) -> List<Text> {
  pieces.map(piece => copy rope.pieces[piece].name)
}

pub fn check_old_side(comparison: Comparison, rope: Size) {
  var shop = Shop(comparison, rope)
  for (step, events) in history(comparison, comparison.old_side, rope) {
    // It never refuses an order that the real totals cover, with the waste between a pair's
    // lengths.
    is_refused = events.any(event => event is :refused(_))
    if is_refused and step is :sell(_, demand) | :reserve(_, demand) {
      expect shop.real.sum() - shop.reserved_total()
        < demand.total() + shop.rope.trim + shop.rope.shortest_offcut
    }

    if step is :sell(_, _) {
      expect is_refused != events.any(event => event is :supplied(_))
    }

    if step is :take_piece(piece) and check_take(shop, piece, events) != :used_up {
      expect is_refused == (shop.booked.sum() - shop.booked[piece] < shop.reserved_total())
    }

    for event in events {
      if event is :supplied(lengths) {
        demand = shop.ordered(step)
        expect lengths.size == if demand.is_pair { 2 } else { 1 }
        expect lengths.all(cuts => cuts.sum(cut => cut.length) == demand.length)
      }

      shop.apply(event)
    }
  }

  expect comparison.old_side.totals[rope] == shop.totals()
}
