import random
import ./book { Books, Cut, Demand }
import ./events { Answer, Event, Refusal }
import ./orders { Item, Verb }
import ./random_shops/generators {
  Files, busy_rope, crowded_rope, overbooked_rope, random_items, random_rope, shop_of,
  shop_with_jobs,
}
import ./random_shops/model { Promise, Shop, Step, history, opening_events, promise_in, step_for }
import ./samples { can_pack, events_of, single, try_hold }

test "books that don't add up are refused" {
  book = Book.open("ROPE A 0 0\nREEL R A B 10")
  expect audited_totals(book, book.ropes(), [1000]).size == 1
  expect audited_totals(book, book.ropes(), [999]) fails Unbalanced { rope: "A" }
}

test "records that differ from the rack are noticed" {
  var book = Book.open("ROPE A 0 0\nREEL R A B 10")
  rack = Rack(book.ropes()[0])
  expect agree(rack, book.ropes()[0], book.totals(0))
  if each(true, false) {
    book.write_down(0, 0, 1)
  } else {
    book.reserve(0, "GULL", Demand { length: 1, is_pair: false })
  }

  expect not agree(rack, book.ropes()[0], book.totals(0))
}

test "records with the right lengths are noticed if a cut or a tag was booked wrongly" {
  var book = Book.open("ROPE A 0 0\nREEL R A B 10\nREEL S A B 10"), rack = Rack(book.ropes()[0])
  expect try_hold(edit rack, single(100), :one(0)) and try_hold(edit rack, single(200), :one(0))
  _ = rack.cut(1)

  (trim, tag) = each((0, 0), (1, 0), (0, 1))
  book.cut(0, Cut { piece: 0, length: 200 - trim, trim })
  book.reserve(0, "H0", single(100))
  book.tag(0, "H0", [tag])
  expect agree(rack, book.ropes()[0], book.totals(0)) == (trim == 0 and tag == 0)
}

test "a run stops if the C module's totals add up, but aren't the rack's" {
  Books.totals.answer_next(Totals { sold: 1, scrapped: 0, remaining: 999 })
  expect compare("ROPE A 0 0\nREEL R A B 10", "") fails Unbalanced { rope: "A" }
}

// A reservation only goes without rope if there's no room for it beside those that had rope
// already, and the older ones that have just been given some.
fn check_waiting(shop: Shop, had_rope: [Text]) {
  expect shop.unsure.is_empty()
  var ahead = had_rope.filter(name => shop.promises.has(name))
  for name, Promise { demand, pieces } in shop.promises {
    if pieces.is_empty() {
      expect not shop.has_room(demand, ahead)
    } else {
      ahead.push_unique(name)
    }
  }
}

// A reservation whose rope is really there keeps some, and only moves to make room for another.
fn check_opening(edit shop: Shop, opening: [Event]) {
  for event in opening { shop.apply(event) }
  kept = shop.well_tagged()
  sound = shop.sound_promises()
  expect kept.all(each => sound.has(each.name))
  if sound.size == kept.size {
    expect kept.all(each => shop.promises.get(each.name) == promise_in(each))
  }

  check_waiting(shop, kept.map(each => each.name))
}

// The saved stock has the rope that's really left, and each promise just as it was made. Pieces are
// compared by name, since those that are used up have gone.
fn check_saved(shop: Shop, saved: Rope) {
  expect (saved.name, saved.trim, saved.shortest_offcut)
    == (shop.rope.name, shop.rope.trim, shop.rope.shortest_offcut)

  var left = List<(Text, Text, Int)>()
  for at, piece in shop.rope.pieces {
    if shop.real[at] > 0 { left.push((piece.name, piece.batch, shop.real[at])) }
  }

  expect saved.pieces.map(piece => (piece.name, piece.batch, Int(piece.length))) == left
  expect saved.reservations.map(each => (each.name, each.demand, names_of(each.pieces, saved)))
    == shop.promises.map(
      (name, promise) => (name, promise.demand, names_of(promise.pieces, shop.rope))
    )
}

fn names_of(pieces: [Size], rope: Rope) -> List<Text> {
  pieces.map(piece => copy rope.pieces[piece].name)
}

// Each length is one whole cut, and a pair is from one batch.
fn check_as_ordered(shop: Shop, lengths: [List<Cut>], demand: Demand) {
  expect lengths.size == if demand.is_pair { 2 } else { 1 }
  expect lengths.all(cuts => cuts.size == 1 and cuts[0].length == demand.length)
  expect Set.of(lengths.map(cuts => shop.rope.pieces[cuts[0].piece].batch)).size == 1
}

// On either side, the piece is measured, and its customer gets all that's really left or nothing.
// Returns the reason for a refusal.
fn check_take(shop: Shop, piece: Size, events: [Event]) -> Refusal? {
  shortfall = shop.booked[piece] - shop.real[piece]
  if shortfall > 0 { expect events[0] == :found_short(piece, shortfall) }

  replies = events.filter(
    event => not (event is :found_short(_, _) | :moved(_, _) | :no_rope(_) | :unsure(_))
  )
  expect (replies == [:refused(:used_up)]) == (shop.real[piece] == 0)
  if replies is [:refused(reason)] {
    // Only a shortfall can change anything.
    expect events.size == 1 or events[0] is :found_short(_, _)
    return reason
  }

  expect replies == [:supplied([[Cut { piece, length: shop.real[piece] }]])]
  expect events.last() == replies[0]
  none
}

fn check_new_side(comparison: Comparison, rope: Size) {
  var shop = Shop(comparison, rope)
  check_opening(edit shop, opening_events(comparison, rope))
  for (step, events) in history(comparison, comparison.new_side, rope) {
    // No promise rests on rope that isn't there, even one that came from the stock file.
    sound = shop.sound_promises()
    expect shop.promises.all((name, promise) => not promise.has_rope() or sound.has(name))

    if step is :take_piece(piece) {
      reason = check_take(shop, piece, events)
      if reason != :used_up {
        expect reason == if shop.can_spare(piece) { none } else { some(Refusal.reserved) }
      }

      if shop.held_on(piece).is_empty() {
        expect not events.any(event => event is :moved(_, _) | :no_rope(_))
      }
    }

    for event in events {
      if event is :supplied(lengths) { check_as_ordered(shop, lengths, shop.ordered(step)) }
      shop.apply(event)
    }

    is_refused = events.any(event => event is :refused(_))
    still_sound = shop.sound_promises()
    for name in sound {
      is_ended = step == :collect(name) or step == :cancel(name)
      expect if is_ended { not is_refused } else { still_sound.has(name) }
    }

    check_waiting(shop, sound)
    if is_refused and step is :sell(_, demand) | :reserve(_, demand) {
      expect not shop.has_room(demand, sound)
    }

    if step is :reserve(name, _) { expect is_refused != still_sound.has(name) }
    if step is :sell(_, demand) {
      expect is_refused != events.any(event => event is :supplied(_))

      // A single length isn't refused while a piece that nobody has reserved could supply it.
      for piece, length in shop.real {
        is_free = shop.held_on(piece).is_empty()
        expect not (is_refused and is_free and not demand.is_pair and length >= demand.length)
      }
    }
  }

  expect comparison.new_side.totals[rope] == shop.totals()
  check_saved(shop, Book.open(comparison.new_records).ropes()[rope])
}

fn check_old_side(comparison: Comparison, rope: Size) {
  var shop = Shop(comparison, rope)
  for (step, events) in history(comparison, comparison.old_side, rope) {
    // It never refuses an order that the real totals cover, with the waste between a pair's
    // lengths.
    is_refused = events.any(event => event is :refused(_))
    if is_refused and step is :sell(_, demand) | :reserve(_, demand) {
      expect shop.real.sum() - shop.reserved_total()
        < demand.total() + shop.rope.trim + shop.rope.shortest_offcut
    }

    if step is :sell(_, _) {
      expect is_refused != events.any(event => event is :supplied(_))
    }

    if step is :take_piece(piece) and check_take(shop, piece, events) != :used_up {
      expect is_refused == (shop.booked.sum() - shop.booked[piece] < shop.reserved_total())
    }

    for event in events {
      if event is :supplied(lengths) {
        demand = shop.ordered(step)
        expect lengths.size == if demand.is_pair { 2 } else { 1 }
        expect lengths.all(cuts => cuts.sum(cut => cut.length) == demand.length)
      }

      shop.apply(event)
    }
  }

  expect comparison.old_side.totals[rope] == shop.totals()
}

test "the rules hold for the real rope, however short the reels turn out" (seed: u64) {
  var rng = random.new(seed)
  ropes = List.filled_by(5, at => random_rope(edit rng, "K{at}"))
  comparison = shop_of(edit rng, ropes).run()
  for rope in 0..ropes.size {
    check_new_side(comparison, rope)
    check_old_side(comparison, rope)
  }
}

test "a piece is taken whole, just when the real rope can spare it" (seed: u64) {
  var rng = random.new(seed)
  var ropes = List.filled_by(5, at => random_rope(edit rng, "K{at}"))
  for at, edit rope in ropes { rope.add_takes(edit rng, "K{at}") }
  comparison = shop_of(edit rng, ropes).run()
  for rope in 0..ropes.size {
    check_new_side(comparison, rope)
    check_old_side(comparison, rope)
  }
}

test "the real rope decides which of the stock file's reservations keep theirs" (seed: u64) {
  var rng = random.new(seed)
  ropes = List.filled_by(5, at => overbooked_rope(edit rng, "K{at}"))
  comparison = shop_of(edit rng, ropes).run()
  for rope in 0..ropes.size { check_new_side(comparison, rope) }
}

test "each rope fares just as it would in a shop of its own" (seed: u64) {
  var rng = random.new(seed)
  ropes = List.filled_by(3, at => random_rope(edit rng, "K{at}"))
  together = shop_of(edit rng, ropes).run()
  for number, files in ropes {
    alone = files.run()
    rope = together.stock.find_where(each => each.name == "K{number}") else panic("it's in stock")
    expect together.stock[rope] == alone.stock[0] and together.measured[rope] == alone.measured[0]
    expect opening_events(together, rope) == opening_events(alone, 0)
    expect history(together, together.old_side, rope) == history(alone, alone.old_side, 0)
    expect history(together, together.new_side, rope) == history(alone, alone.new_side, 0)
  }
}

// No reservation that was last said to have no rope could be fitted beside those that have some.
// One that's unsure could at least be met if nothing else were reserved, as far as anyone knows.
fn check_no_rope(shop: Shop) {
  sound = shop.sound_promises()
  for name, Promise { demand, pieces } in shop.promises {
    if shop.unsure.has(name) {
      expect can_pack(shop.booked, shop.batches(), shop.rope.trim, [demand])
    } else if pieces.is_empty() {
      expect not shop.has_room(demand, sound)
    }
  }
}

// The names in the warnings that these events begin with. There must be no others.
fn warnings_in(events: [Event]) -> List<Text> {
  names = events.filter_map(event => if event is :at_risk(name) { some(copy name) } else { none })
  expect events[..names.size].all(event => event is :at_risk(_))
  names
}

// A cut warns of everyone whose room it takes. In fact it warns of just those who are unsure, and a
// take warns of nobody, so it mustn't take anyone's room.
fn check_cut(shop: Shop, step: Step, cut: Event, warnings: [Text]) {
  var after = copy shop
  after.apply(cut)
  if step is :collect(name) { after.apply(:released(name)) }
  still_hopeful = after.hopeful()
  expect shop.hopeful().all(name => still_hopeful.has(name) or warnings.has(name))
  expect warnings
    == shop.waiting().filter(name => shop.unsure.has(name) and step is not :take_piece(_))
}

// Checks what the owner is told about the reservations that have no rope.
fn check_news(comparison: Comparison) {
  var shop = Shop(comparison, 0)
  for event in opening_events(comparison, 0) { shop.apply(event) }
  check_no_rope(shop)
  for (step, events) in history(comparison, comparison.new_side, 0) {
    lengths = copy shop.real
    is_new_order = match step {
      :sell(_, _) | :reserve(_, _) => true
      :take_piece(piece) => check_take(shop, piece, events) != :used_up
      else => false
    }

    for at, event in events {
      if event is :supplied(_) { check_cut(shop, step, event, warnings_in(events[at + 1..])) }

      // Nothing is repeated, and nobody loses their rope.
      if event is :unsure(name) {
        expect shop.waiting().has(name) and not shop.unsure.has(name)
      }

      if event is :no_rope(name) { expect shop.unsure.has(name) }
      shop.apply(event)
    }

    check_no_rope(shop)
    if not events.any(event => event is :supplied(_)) {
      expect not events.any(event => event is :at_risk(_))
    }

    if step is :take_piece(piece) and shop.is_too_short_for_all(lengths[piece]) {
      expect not is_new_order or events.last() is some(:supplied(_))
    } else if is_new_order {
      expect events.has(:refused(:in_doubt)) == not shop.unsure.is_empty()
    }

    if step is :take_piece(piece) and events.has(:refused(:reserved)) {
      expect not shop.can_spare(piece)
    }
  }

  check_saved(shop, Book.open(comparison.new_records).ropes()[0])
}

test "the owner is told the truth, however soon the search gives up" (seed: u64) {
  var rng = random.new(seed)
  files = crowded_rope(edit rng)
  for step_limit in [0, 5, 15, 40] { check_news(files.run(step_limit)) }
}

test "a take spoils no reservation, however soon the search gives up" (seed: u64) {
  var rng = random.new(seed)
  var files = crowded_rope(edit rng)
  files.add_takes(edit rng)
  for step_limit in [0, 5, 15, 40] { check_news(files.run(step_limit)) }
}

test "a doubt only holds up the take of an offcut that a reservation could use" (seed: u64) {
  var rng = random.new(seed)
  var files = crowded_rope(edit rng)
  files.add_taken_offcuts(edit rng)
  for step_limit in [0, 15] { check_news(files.run(step_limit)) }
}

fn refusal_in(answer: Answer) -> Refusal? {
  if answer.events.last() is some(:refused(reason)) { reason } else { none }
}

// One item is blamed. The real rope has room for those before it, and none for it beside them.
fn check_blame(shops: [Shop], items: [Item], answers: [Answer]) {
  expect answers.count(answer => refusal_in(answer) != :with_job) == 1
  var trials = copy shops, ahead = shops.map(shop => shop.sound_promises())
  for at, item in items {
    reason = refusal_in(answers[at]) else panic("the job was refused")
    if reason is :gave_up | :in_doubt { return }

    Item { name, rope, demand } = item
    has_room = ahead[rope].has(name) or trials[rope].has_room(demand, ahead[rope])
    expect has_room == (reason == :with_job)
    if reason is :reserved | :earlier_items {
      expect (reason == :earlier_items) == items[..at].any(earlier => earlier.rope == rope)
    }

    if not has_room { return }
    trials[rope].promises[name] = Promise { demand, pieces: [] }
    ahead[rope].push_unique(name)
  }
}

// Applies one item's events. It gets just what it asked for, or nothing if it's refused.
fn check_item(edit shop: Shop, verb: Verb, item: Item, answer: Answer) {
  was_held = shop.promises.has(item.name)
  for at, event in answer.events {
    if event is :supplied(lengths) {
      check_as_ordered(shop, lengths, item.demand)
      check_cut(shop, step_for(verb, item), event, warnings_in(answer.events[at + 1..]))
    }

    shop.apply(event)
  }

  is_served = refusal_in(answer) is none
  is_cut = is_served and verb is :sell | :collect
  expect answer.events.count(event => event is :supplied(_)) == if is_cut { 1 } else { 0 }
  expect shop.promises.has(item.name) == if is_served { verb == :reserve } else { was_held }
  if is_served and verb == :reserve { expect shop.sound_promises().has(item.name) }
  if is_served and verb is :sell | :reserve { expect shop.unsure.is_empty() }
  if refusal_in(answer) == :in_doubt { expect not shop.unsure.is_empty() }
}

fn check_request(edit shops: List<Shop>, verb: Verb, items: [Item], answers: [Answer]) {
  before = copy shops
  refusals = answers.filter_map(answer => refusal_in(answer))
  expect answers.map(answer => answer.rope) == items.map(item => item.rope)
  for at, item in items { check_item(edit shops[item.rope], verb, item, answers[at]) }
  for rope, shop in shops {
    sound = shop.sound_promises()
    for name in before[rope].sound_promises() {
      expect sound.has(name) or (refusals.is_empty() and items.any(item => item.name == name))
    }
  }

  if refusals.is_empty() { return }
  expect refusals.size == items.size
  expect not items.all(item => before[item.rope].sound_promises().has(item.name))
  for rope, shop in shops {
    expect shop.real == before[rope].real
    if shop.booked == before[rope].booked { expect shop.promises == before[rope].promises }
  }

  if refusals.has(:no_reservation) {
    expect refusals.all(reason => reason == :no_reservation)
    expect not items.any(item => before[item.rope].promises.has(item.name))
  } else {
    check_blame(before, items, answers)
  }
}

// Follows the new side on the real rope, with all of the ropes together.
fn check_jobs(comparison: Comparison) {
  var shops = List.filled_by(comparison.stock.size, rope => Shop(comparison, rope))
  for each in comparison.opening { shops[each.rope].apply(each.event) }
  for at, order in comparison.orders {
    answers = comparison.new_side.outcomes[at]
    match order.action {
      :request(verb, items) => check_request(edit shops, verb, items, answers)
      :take_piece(rope, _) | :short(rope, _, _) => for event in answers[0].events {
        shops[rope].apply(event)
      }
    }

    for answer in answers {
      check_no_rope(shops[answer.rope])
      check_none_one_move_away(shops[answer.rope])
    }
  }

  for rope, saved in Book.open(comparison.new_records).ropes() {
    expect comparison.new_side.totals[rope] == shops[rope].totals()
    check_saved(shops[rope], saved)
  }
}

test "a job is served whole if the real rope has room, and otherwise changes nothing" (seed: u64) {
  var rng = random.new(seed)
  files = shop_with_jobs(edit rng)
  comparison = files.run()
  check_jobs(comparison)
  for rope in 0..comparison.stock.size { check_old_side(comparison, rope) }
  check_jobs(files.run(step_limit: 0))
}

test "jobs keep the rules, however soon the search gives up" (seed: u64) {
  var rng = random.new(seed)
  files = crowded_rope(edit rng, has_jobs: true)
  for step_limit in [0, 5, 15, 40] { check_jobs(files.run(step_limit)) }
}

test "a job is placed just as its items would be, if they were reserved in turn" (seed: u64) {
  var rng = random.new(seed)
  stock = List.filled_by(3, at => random_rope(edit rng, "K{at}")).flat_map(rope => rope.stock)
  items = random_items(edit rng)

  // A job's items are placed in the order of their ropes, whose digit is each item's second byte.
  var orders = List<Text>()
  for at, item in items.sorted_by(item => item[1]) { orders.push("reserve J{at} {item}") }

  step_limit = if rng.below(2) == 0 { some(0) } else { none }
  job = Files { stock, orders: ["reserve J {items.join(" ")}"] }.run(step_limit)
  apart = Files { stock, orders }.run(step_limit)
  if apart.new_side.outcomes.find_where(answers => refusal_in(answers[0]) is not none) is some(at) {
    expect job.new_side.outcomes[0].find_where(answer => refusal_in(answer) != :with_job) == at
    expect job.new_records == Files { stock, orders: [] }.run(step_limit).new_records
  } else {
    // The saved stocks only differ in that the job's lines all have its one name.
    var renamed = copy apart.new_records
    for at in 0..items.size { renamed = renamed.replace(" J{at} ", " J ") }
    expect job.new_records == renamed
  }
}

// Leaves the shop as the order finds it when it seeks room, and returns who that's for, unless it's
// for several.
fn find_seeker(edit shop: Shop, step: Step, events: [Event]) -> (Text, Demand)? {
  for event in events {
    if event is :found_short(_, _) { shop.apply(event) }
  }

  match step {
    :sell(name, demand) | :reserve(name, demand) => (name, demand)
    :take_piece(piece) => {
      if not shop.unsure.is_empty() { return none }
      [name] = shop.held_on(piece) else return none
      shop.booked[piece] = 0
      shop.apply(:no_rope(name))
      (name, shop.demand_of(name))
    }
    :cancel(ended) => {
      shop.apply(:released(ended))
      [name] = shop.waiting() else return none
      (name, shop.demand_of(name))
    }
    :collect(_) | :short(_, _) => none
  }
}

// If one move is enough, or none, the order makes no more than that, and leaves the least scrap.
fn check_one_move(before: Shop, step: Step, events: [Event]) {
  var shop = copy before
  (seeker, demand) = find_seeker(edit shop, step, events) else return
  if demand.is_pair or events.has(:refused(:in_doubt)) { return }
  (fewest, least_scrap) = shop.easiest_way(demand.length) else return

  var moves = 0
  for event in events {
    if event is :moved(name, _) and name != seeker { moves += 1 }
    if event is :moved(_, _) | :no_rope(_) | :reserved(_, _, _) { shop.apply(event) }
    if event is :supplied([[cut]]) and step is :sell(_, _) {
      shop.apply(:reserved(seeker, demand, [cut.piece]))
    }
  }

  expect not events.any(event => event is :refused(_))
  expect moves == fewest and shop.scrap_from(shop.tags()) == least_scrap
}

// No single length is left waiting if one move would give it rope.
fn check_none_one_move_away(shop: Shop) {
  singles = shop.waiting().map(name => shop.demand_of(name)).filter(demand => not demand.is_pair)
  if singles.map(demand => demand.length).min() is some(shortest) {
    expect shop.easiest_way(shortest) is none
  }
}

test "if one move is enough, the best one is made, however soon the search gives up" (seed: u64) {
  var rng = random.new(seed)
  files = busy_rope(edit rng, has_jobs: false)
  for step_limit in [0, 300] {
    comparison = files.run(step_limit)
    var shop = Shop(comparison, 0)
    for event in opening_events(comparison, 0) { shop.apply(event) }
    check_none_one_move_away(shop)
    for (step, events) in history(comparison, comparison.new_side, 0) {
      check_one_move(shop, step, events)
      for event in events { shop.apply(event) }
      check_none_one_move_away(shop)
    }
  }
}

// Applies the events. There's no trade among the moves that are reported together.
fn check_no_trades(edit shop: Shop, events: [Event]) {
  var before = copy shop
  for event in events {
    shop.apply(event)
    if event is :found_short(_, _) | :supplied(_) | :released(_) { before = shop }
    expect not shop.has_traded_since(before)
  }
}

test "making room never moves a length onto a piece that an equal one leaves" (seed: u64) {
  var rng = random.new(seed)
  files = busy_rope(edit rng, has_jobs: true)
  for step_limit in [0, 100, 3000] {
    comparison = files.run(step_limit)
    var shop = Shop(comparison, 0)
    check_no_trades(edit shop, opening_events(comparison, 0))
    for events in events_of(comparison.new_side.outcomes) { check_no_trades(edit shop, events) }
  }
}
