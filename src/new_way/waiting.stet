// Serves the waiting reservations, which are those of the stock file's that have no rope.
part of new_way

// A round of offers has to start again unless it's finished.
type RoundEnd = finished | found_short | room_for_older

// Whether the waiting are to be tried again once a collection or a cancellation is over. Only a
// cancellation frees any rope, but a collection leaves a smaller search, which may settle a doubt.
fn Counter.is_retry_due(self, verb: Verb) -> Bool { verb == :cancel or @is_in_doubt() }

// Tries the waiting reservations again, and reports what came of it.
fn Counter.retry_waiting(edit self) {
  claim is_quiet(old self, self) and are_kept(old @rack.holds, @rack.holds)
  claim is_same_rope(old self, self)

  before = @rack.places()
  were_unsure = @unsure
  @place_waiting(before)
  @report_changes(before, were_unsure)
}

// Finds rope for the holds that have none, oldest first, as far as that's possible. `before` has
// the places that the owner last knew of.
fn Counter.place_waiting(edit self, before: [Place]) {
  claim is_quiet(old self, self) and are_kept(old @rack.holds, @rack.holds)
  claim is_same_rope(old self, self)

  while @offer_round() != :finished {}
  @undo_trades(before)
}

// Offers rope to each waiting reservation in turn, and decides afresh which of them are unsure.
fn Counter.offer_round(edit self) -> RoundEnd {
  claim is_quiet(old self, self) and are_kept(old @rack.holds, @rack.holds)
  claim is_same_rope(old self, self)

  @unsure = Set()
  var round = Round()
  for at in 0..@rack.holds.size {
    if @rack.holds[at].place != :nowhere { continue }
    match round.screen(@rack, @rack.holds[at].demand) {
      :worth_trying => if @offer(at, edit round) is some(early_end) { return early_end }
      :unsure => @unsure.add(@rack.holds[at].name)
      :no_rope => {}
    }
  }

  :finished
}

// Tries to place one waiting reservation. Returns none if the round can go on.
fn Counter.offer(edit self, at: Size, edit round: Round) -> RoundEnd? {
  claim is_quiet(old self, self) and are_kept(old @rack.holds, @rack.holds)
  claim is_same_rope(old self, self)

  demand = @rack.holds[at].demand
  attempt = @try_to_place(at, @limit.rationed(@rack)) catch reason {
    if reason == :gave_up {
      @unsure.add(@rack.holds[at].name)
      @limit.note_give_up()
      round.note_give_up(@rack, demand)
    } else {
      round.note_no_room(demand)
    }

    return none
  }

  if attempt == :found_short { return :found_short }
  round.note_placed(@rack)
  if round.has_room_for_older(@rack, at) { :room_for_older } else { none }
}
