// Making room takes one move if that's enough, and never trades equal lengths.
import random
import ../book { Demand }
import ../events { Event }
import ../samples { events_of }
import ./checks { check_none_one_move_away }
import ./generators { busy_rope }
import ./model { Shop, Step, history, opening_events }

test "if one move is enough, the best one is made, however soon the search gives up" (seed: u64) {
  var rng = random.new(seed)
  files = busy_rope(edit rng, has_jobs: false)
  for step_limit in [0, 300] {
    comparison = files.run(step_limit)
    var shop = Shop(comparison, 0)
    for event in opening_events(comparison, 0) { shop.apply(event) }
    check_none_one_move_away(shop)
    for (step, events) in history(comparison, comparison.new_side, 0) {
      check_one_move(shop, step, events)
      for event in events { shop.apply(event) }
      check_none_one_move_away(shop)
    }
  }
}

test "making room never moves a length onto a piece that an equal one leaves" (seed: u64) {
  var rng = random.new(seed)
  files = busy_rope(edit rng, has_jobs: true)
  for step_limit in [0, 100, 3000] {
    comparison = files.run(step_limit)
    var shop = Shop(comparison, 0)
    check_no_trades(edit shop, opening_events(comparison, 0))
    for events in events_of(comparison.new_side.outcomes) { check_no_trades(edit shop, events) }
  }
}

// If one move is enough, or none, the order makes no more than that, and leaves the least scrap.
fn check_one_move(before: Shop, step: Step, events: [Event]) {
  var shop = copy before
  (seeker, demand) = find_seeker(edit shop, step, events) else return
  if demand.is_pair or events.has(:refused(:in_doubt)) { return }
  (fewest, least_scrap) = shop.easiest_way(demand.length) else return

  var moves = 0
  for event in events {
    if event is :moved(name, _) and name != seeker { moves += 1 }
    if event is :moved(_, _) | :no_rope(_) | :reserved(_, _, _) { shop.apply(event) }
    if event is :supplied([[cut]]) and step is :sell(_, _) {
      shop.apply(:reserved(seeker, demand, [cut.piece]))
    }
  }

  expect not events.any(event => event is :refused(_))
  expect moves == fewest and shop.scrap_from(shop.tags()) == least_scrap
}

// Leaves the shop as the order finds it when it seeks room, and returns who that's for, unless it's
// for several.
fn find_seeker(edit shop: Shop, step: Step, events: [Event]) -> (Text, Demand)? {
  for event in events {
    if event is :found_short(_, _) { shop.apply(event) }
  }

  match step {
    :sell(name, demand) | :reserve(name, demand) => (name, demand)
    :take_piece(piece) => {
      if not shop.unsure.is_empty() { return none }
      [name] = shop.held_on(piece) else return none
      shop.booked[piece] = 0
      shop.apply(:no_rope(name))
      (name, shop.demand_of(name))
    }
    :cancel(ended) => {
      shop.apply(:released(ended))
      [name] = shop.waiting() else return none
      (name, shop.demand_of(name))
    }
    :collect(_) | :short(_, _) => none
  }
}

// Applies the events. There's no trade among the moves that are reported together.
fn check_no_trades(edit shop: Shop, events: [Event]) {
  var before = copy shop
  for event in events {
    shop.apply(event)
    if event is :found_short(_, _) | :supplied(_) | :released(_) { before = shop }
    expect not shop.has_traded_since(before)
  }
}
