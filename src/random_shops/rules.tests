// Single orders and takes keep the rules on the real rope, when no search gives up.
import random
import ../book { Book }
import ../comparison { Comparison }
import ../events { Event, Refusal }
import ./checks { check_as_ordered, check_old_side, check_saved, check_take }
import ./generators { overbooked_rope, random_rope, shop_of }
import ./model { Promise, Shop, history, opening_events, promise_in }

test "the rules hold for the real rope, however short the reels turn out" (seed: u64) {
  var rng = random.new(seed)
  ropes = List.filled_by(5, at => random_rope(edit rng, "K{at}"))
  comparison = shop_of(edit rng, ropes).run()
  for rope in 0..ropes.size {
    check_new_side(comparison, rope)
    check_old_side(comparison, rope)
  }
}

test "a piece is taken whole, just when the real rope can spare it" (seed: u64) {
  var rng = random.new(seed)
  var ropes = List.filled_by(5, at => random_rope(edit rng, "K{at}"))
  for at, edit rope in ropes { rope.add_takes(edit rng, "K{at}") }
  comparison = shop_of(edit rng, ropes).run()
  for rope in 0..ropes.size {
    check_new_side(comparison, rope)
    check_old_side(comparison, rope)
  }
}

test "the real rope decides which of the stock file's reservations keep theirs" (seed: u64) {
  var rng = random.new(seed)
  ropes = List.filled_by(5, at => overbooked_rope(edit rng, "K{at}"))
  comparison = shop_of(edit rng, ropes).run()
  for rope in 0..ropes.size { check_new_side(comparison, rope) }
}

test "each rope fares just as it would in a shop of its own" (seed: u64) {
  var rng = random.new(seed)
  ropes = List.filled_by(3, at => random_rope(edit rng, "K{at}"))
  together = shop_of(edit rng, ropes).run()
  for number, files in ropes {
    alone = files.run()
    rope = together.stock.find_where(each => each.name == "K{number}") else panic("it's in stock")
    expect together.stock[rope] == alone.stock[0] and together.measured[rope] == alone.measured[0]
    expect opening_events(together, rope) == opening_events(alone, 0)
    expect history(together, together.old_side, rope) == history(alone, alone.old_side, 0)
    expect history(together, together.new_side, rope) == history(alone, alone.new_side, 0)
  }
}

fn check_new_side(comparison: Comparison, rope: Size) {
  var shop = Shop(comparison, rope)
  check_opening(edit shop, opening_events(comparison, rope))
  for (step, events) in history(comparison, comparison.new_side, rope) {
    // No promise rests on rope that isn't there, even one that came from the stock file.
    sound = shop.sound_promises()
    expect shop.promises.all((name, promise) => not promise.has_rope() or sound.has(name))

    if step is :take_piece(piece) {
      reason = check_take(shop, piece, events)
      if reason != :used_up {
        expect reason == if shop.can_spare(piece) { none } else { some(Refusal.reserved) }
      }

      if shop.held_on(piece).is_empty() {
        expect not events.any(event => event is :moved(_, _) | :no_rope(_))
      }
    }

    for event in events {
      if event is :supplied(lengths) { check_as_ordered(shop, lengths, shop.ordered(step)) }
      shop.apply(event)
    }

    is_refused = events.any(event => event is :refused(_))
    still_sound = shop.sound_promises()
    for name in sound {
      is_ended = step == :collect(name) or step == :cancel(name)
      expect if is_ended { not is_refused } else { still_sound.has(name) }
    }

    check_waiting(shop, sound)
    if is_refused and step is :sell(_, demand) | :reserve(_, demand) {
      expect not shop.has_room(demand, sound)
    }

    if step is :reserve(name, _) { expect is_refused != still_sound.has(name) }
    if step is :sell(_, demand) {
      expect is_refused != events.any(event => event is :supplied(_))

      // A single length isn't refused while a piece that nobody has reserved could supply it.
      for piece, length in shop.real {
        is_free = shop.held_on(piece).is_empty()
        expect not (is_refused and is_free and not demand.is_pair and length >= demand.length)
      }
    }
  }

  expect comparison.new_side.totals[rope] == shop.totals()
  check_saved(shop, Book.open(comparison.new_records).ropes()[rope])
}

// A reservation whose rope is really there keeps some, and only moves to make room for another.
fn check_opening(edit shop: Shop, opening: [Event]) {
  for event in opening { shop.apply(event) }
  kept = shop.well_tagged()
  sound = shop.sound_promises()
  expect kept.all(each => sound.has(each.name))
  if sound.size == kept.size {
    expect kept.all(each => shop.promises.get(each.name) == promise_in(each))
  }

  check_waiting(shop, kept.map(each => each.name))
}

// A reservation only goes without rope if there's no room for it beside those that had rope
// already, and the older ones that have just been given some.
fn check_waiting(shop: Shop, had_rope: [Text]) {
  expect shop.unsure.is_empty()
  var ahead = had_rope.filter(name => shop.promises.has(name))
  for name, Promise { demand, pieces } in shop.promises {
    if pieces.is_empty() {
      expect not shop.has_room(demand, ahead)
    } else {
      ahead.push_unique(name)
    }
  }
}
