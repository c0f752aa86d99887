// A job is served whole or not at all, and the right item is blamed for a refusal.
import random
import ../book { Book }
import ../comparison { Comparison }
import ../events { Answer, Refusal }
import ../orders { Item, Verb }
import ./checks {
  check_as_ordered, check_cut, check_no_rope, check_none_one_move_away, check_old_side, check_saved,
  warnings_in,
}
import ./generators { Files, crowded_rope, random_items, random_rope, shop_with_jobs }
import ./model { Promise, Shop, step_for }

test "a job is served whole if the real rope has room, and otherwise changes nothing" (seed: u64) {
  var rng = random.new(seed)
  files = shop_with_jobs(edit rng)
  comparison = files.run()
  check_jobs(comparison)
  for rope in 0..comparison.stock.size { check_old_side(comparison, rope) }
  check_jobs(files.run(step_limit: 0))
}

test "jobs keep the rules, however soon the search gives up" (seed: u64) {
  var rng = random.new(seed)
  files = crowded_rope(edit rng, has_jobs: true)
  for step_limit in [0, 5, 15, 40] { check_jobs(files.run(step_limit)) }
}

test "a job is placed just as its items would be, if they were reserved in turn" (seed: u64) {
  var rng = random.new(seed)
  stock = List.filled_by(3, at => random_rope(edit rng, "K{at}")).flat_map(rope => rope.stock)
  items = random_items(edit rng)

  // A job's items are placed in the order of their ropes, whose digit is each item's second byte.
  var orders = List<Text>()
  for at, item in items.sorted_by(item => item[1]) { orders.push("reserve J{at} {item}") }

  step_limit = if rng.below(2) == 0 { some(0) } else { none }
  job = Files { stock, orders: ["reserve J {items.join(" ")}"] }.run(step_limit)
  apart = Files { stock, orders }.run(step_limit)
  if apart.new_side.outcomes.find_where(answers => refusal_in(answers[0]) is not none) is some(at) {
    expect job.new_side.outcomes[0].find_where(answer => refusal_in(answer) != :with_job) == at
    expect job.new_records == Files { stock, orders: [] }.run(step_limit).new_records
  } else {
    // The saved stocks only differ in that the job's lines all have its one name.
    var renamed = copy apart.new_records
    for at in 0..items.size { renamed = renamed.replace(" J{at} ", " J ") }
    expect job.new_records == renamed
  }
}

// Follows the new side on the real rope, with all of the ropes together.
fn check_jobs(comparison: Comparison) {
  var shops = List.filled_by(comparison.stock.size, rope => Shop(comparison, rope))
  for each in comparison.opening { shops[each.rope].apply(each.event) }
  for at, order in comparison.orders {
    answers = comparison.new_side.outcomes[at]
    match order.action {
      :request(verb, items) => check_request(edit shops, verb, items, answers)
      :take_piece(rope, _) | :short(rope, _, _) => for event in answers[0].events {
        shops[rope].apply(event)
      }
    }

    for answer in answers {
      check_no_rope(shops[answer.rope])
      check_none_one_move_away(shops[answer.rope])
    }
  }

  for rope, saved in Book.open(comparison.new_records).ropes() {
    expect comparison.new_side.totals[rope] == shops[rope].totals()
    check_saved(shops[rope], saved)
  }
}

fn check_request(edit shops: List<Shop>, verb: Verb, items: [Item], answers: [Answer]) {
  before = copy shops
  refusals = answers.filter_map(answer => refusal_in(answer))
  expect answers.map(answer => answer.rope) == items.map(item => item.rope)
  for at, item in items { check_item(edit shops[item.rope], verb, item, answers[at]) }
  for rope, shop in shops {
    sound = shop.sound_promises()
    for name in before[rope].sound_promises() {
      expect sound.has(name) or (refusals.is_empty() and items.any(item => item.name == name))
    }
  }

  if refusals.is_empty() { return }
  expect refusals.size == items.size
  expect not items.all(item => before[item.rope].sound_promises().has(item.name))
  for rope, shop in shops {
    expect shop.real == before[rope].real
    if shop.booked == before[rope].booked { expect shop.promises == before[rope].promises }
  }

  if refusals.has(:no_reservation) {
    expect refusals.all(reason => reason == :no_reservation)
    expect not items.any(item => before[item.rope].promises.has(item.name))
  } else {
    check_blame(before, items, answers)
  }
}

// Applies one item's events. It gets just what it asked for, or nothing if it's refused.
fn check_item(edit shop: Shop, verb: Verb, item: Item, answer: Answer) {
  was_held = shop.promises.has(item.name)
  for at, event in answer.events {
    if event is :supplied(lengths) {
      check_as_ordered(shop, lengths, item.demand)
      check_cut(shop, step_for(verb, item), event, warnings_in(answer.events[at + 1..]))
    }

    shop.apply(event)
  }

  is_served = refusal_in(answer) is none
  is_cut = is_served and verb is :sell | :collect
  expect answer.events.count(event => event is :supplied(_)) == if is_cut { 1 } else { 0 }
  expect shop.promises.has(item.name) == if is_served { verb == :reserve } else { was_held }
  if is_served and verb == :reserve { expect shop.sound_promises().has(item.name) }
  if is_served and verb is :sell | :reserve { expect shop.unsure.is_empty() }
  if refusal_in(answer) == :in_doubt { expect not shop.unsure.is_empty() }
}

// One item is blamed. The real rope has room for those before it, and none for it beside them.
fn check_blame(shops: [Shop], items: [Item], answers: [Answer]) {
  expect answers.count(answer => refusal_in(answer) != :with_job) == 1
  var trials = copy shops, ahead = shops.map(shop => shop.sound_promises())
  for at, item in items {
    reason = refusal_in(answers[at]) else panic("the job was refused")
    if reason is :gave_up | :in_doubt { return }

    Item { name, rope, demand } = item
    has_room = ahead[rope].has(name) or trials[rope].has_room(demand, ahead[rope])
    expect has_room == (reason == :with_job)
    if reason is :reserved | :earlier_items {
      expect (reason == :earlier_items) == items[..at].any(earlier => earlier.rope == rope)
    }

    if not has_room { return }
    trials[rope].promises[name] = Promise { demand, pieces: [] }
    ahead[rope].push_unique(name)
  }
}

fn refusal_in(answer: Answer) -> Refusal? {
  if answer.events.last() is some(:refused(reason)) { reason } else { none }
}
