// What the owner is told about NO ROPE, UNSURE and CHECK is true, when searches give up early.
import random
import ../book { Book }
import ../comparison { Comparison }
import ./checks { check_cut, check_no_rope, check_saved, check_take, warnings_in }
import ./generators { crowded_rope }
import ./model { Shop, history, opening_events }

test "the owner is told the truth, however soon the search gives up" (seed: u64) {
  var rng = random.new(seed)
  files = crowded_rope(edit rng)
  for step_limit in [0, 5, 15, 40] { check_news(files.run(step_limit)) }
}

test "a take spoils no reservation, however soon the search gives up" (seed: u64) {
  var rng = random.new(seed)
  var files = crowded_rope(edit rng)
  files.add_takes(edit rng)
  for step_limit in [0, 5, 15, 40] { check_news(files.run(step_limit)) }
}

test "a doubt only holds up the take of an offcut that a reservation could use" (seed: u64) {
  var rng = random.new(seed)
  var files = crowded_rope(edit rng)
  files.add_taken_offcuts(edit rng)
  for step_limit in [0, 15] { check_news(files.run(step_limit)) }
}

// Checks what the owner is told about the reservations that have no rope.
fn check_news(comparison: Comparison) {
  var shop = Shop(comparison, 0)
  for event in opening_events(comparison, 0) { shop.apply(event) }
  check_no_rope(shop)
  for (step, events) in history(comparison, comparison.new_side, 0) {
    lengths = copy shop.real
    is_new_order = match step {
      :sell(_, _) | :reserve(_, _) => true
      :take_piece(piece) => check_take(shop, piece, events) != :used_up
      else => false
    }

    for at, event in events {
      if event is :supplied(_) { check_cut(shop, step, event, warnings_in(events[at + 1..])) }

      // Nothing is repeated, and nobody loses their rope.
      if event is :unsure(name) {
        expect shop.waiting().has(name) and not shop.unsure.has(name)
      }

      if event is :no_rope(name) { expect shop.unsure.has(name) }
      shop.apply(event)
    }

    check_no_rope(shop)
    if not events.any(event => event is :supplied(_)) {
      expect not events.any(event => event is :at_risk(_))
    }

    if step is :take_piece(piece) and shop.is_too_short_for_all(lengths[piece]) {
      expect not is_new_order or events.last() is some(:supplied(_))
    } else if is_new_order {
      expect events.has(:refused(:in_doubt)) == not shop.unsure.is_empty()
    }

    if step is :take_piece(piece) and events.has(:refused(:reserved)) {
      expect not shop.can_spare(piece)
    }
  }

  check_saved(shop, Book.open(comparison.new_records).ropes()[0])
}
