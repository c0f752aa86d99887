// Serves the waiting reservations, which are those of the stock file's that have no rope.
part of new_way

// The waiting reservations are tried again after most orders, so a round of offers only has time
// for a few searches that give up.
const max_give_ups_per_round = 4

fn Counter.rehouse(edit self, before: [Place]) {
  claim is_quiet(old self, self) and are_kept(old @rack.holds, @rack.holds)
  claim is_same_rope(old self, self)

  were_unsure = @unsure
  @house_waiting(before)
  @note_changes(before, were_unsure)
}

// Finds rope for the holds that have none, oldest first, as far as that's possible. `before` has
// the places that the owner last knew of.
fn Counter.house_waiting(edit self, before: [Place]) {
  claim is_quiet(old self, self) and are_kept(old @rack.holds, @rack.holds)
  claim is_same_rope(old self, self)

  while not @offer_rope_to_waiting() {}
  @undo_trades(before)
}

// One round of offers. Returns false if it has to start again, because a piece turned out short, or
// because the moves for one reservation have left room for an older one.
fn Counter.offer_rope_to_waiting(edit self) -> Bool {
  claim is_quiet(old self, self) and are_kept(old @rack.holds, @rack.holds)
  claim is_same_rope(old self, self)

  @unsure = Set()
  var hopeless = List<Demand>(), doubtful = List<Demand>()
  var most_room = 0  // that one move can make. It's only kept up to date once there's a doubt.
  for at in 0..@rack.holds.size {
    if @rack.holds[at].place != :nowhere { continue }

    // Searching is slow, and there's no more hope for a larger demand than for a smaller one.
    hold = @rack.holds[at]
    demand = hold.demand
    if hopeless.any(smaller => includes(demand, smaller)) { continue }
    is_passed_over = doubtful.any(smaller => includes(demand, smaller))
      or (doubtful.size >= max_give_ups_per_round and not needs_no_search(@rack, demand, most_room))
    if is_passed_over {
      if lack(@rack, demand) is none { @unsure.add(hold.name) } else { hopeless.push(demand) }
      continue
    }

    is_placed = @try_to_place(at, @limit.rationed(@rack)) catch reason {
      if reason == :gave_up {
        @unsure.add(hold.name)
        doubtful.push(demand)
        @limit.note_give_up()
        most_room = one_move.most_room(@rack)
      } else {
        hopeless.push(demand)
      }

      continue
    }

    if not is_placed { return false }
    if doubtful.is_empty() { continue }

    most_room = one_move.most_room(@rack)
    for older in @rack.holds[..at] {
      is_waiting_single = older.place == :nowhere and not older.demand.is_pair
      if is_waiting_single and needs_no_search(@rack, older.demand, most_room) { return false }
    }
  }

  true
}

// Whether the demand fits as things stand, or is a single length that one move would fit.
fn needs_no_search(rack: Rack, demand: Demand, most_room: Int) -> Bool {
  rack.need(demand) <= most_room
    and (not demand.is_pair or choice.best_place(rack, demand) is not none)
}

fn includes(larger: Demand, smaller: Demand) -> Bool {
  larger.length >= smaller.length and (larger.is_pair or not smaller.is_pair)
}

// A reservation's own collection has shown that there's no room for it.
fn Counter.rule_out(edit self, name: Str) {
  if @settle(name) { @events.push(:no_rope(name)) }
}

// Ends any doubt about a reservation, and returns whether there was one.
fn Counter.settle(edit self, name: Str) -> Bool {
  was_unsure = @unsure.has(name)
  if was_unsure { @unsure.retain(other => other != name) }
  was_unsure
}
