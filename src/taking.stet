// Follows an order to take a piece, which sells all that's really left of it.
part of new_way

fn Counter.serve_take(edit self, rope: Size, piece: Size) -> Answer {
  @sell_whole(piece) catch reason { @events.push(:refused(reason)) }
  @answer(rope)
}

fn Counter.sell_whole(edit self, piece: Size) {
  if @measure(piece) { @rehouse(@rack.places()) }
  if @rack.pieces[piece].length == 0 { fail Refusal.used_up }
  @clear(piece)
  @events.push(:supplied([[@rack.cut_whole(piece)]]))
}

// Moves every reservation off a piece, onto rope that's really there, or else moves none. If
// another piece turns out short on the way, the reservations that are waiting are tried again
// first.
fn Counter.clear(edit self, piece: Size) {
  loop {
    if not @unsure.is_empty() { fail Refusal.in_doubt }
    before = @rack.places()
    if not before.any(place => place.is_on(piece)) { return }
    if @move_to(propose_without(@rack, piece, @step_limit), none) {
      @note_changes(before, @unsure)
      return
    }

    @rehouse(before)
  }
}

// A place for every hold, with none on this piece.
fn propose_without(rack: Rack, piece: Size, step_limit: Int?) -> List<Place> {
  // If the totals rule it out, no search gets the chance to give up on the way.
  if rack.rooms().sum() < rack.pieces[piece].length + rack.trim { fail Refusal.reserved }

  var displaced = List<Size>()
  for at, hold in rack.holds {
    if hold.place.is_on(piece) { displaced.push(at) }
  }

  displaced.sort_by(at => -Int(rack.holds[at].demand.length))
  rest = rack.without_piece(piece)
  var trial = copy rest
  for at in displaced {
    places = propose(trial, at, step_limit) catch reason {
      fail if reason == :gave_up { reason } else { Refusal.reserved }
    }

    if not trial.arrange(places) { panic("the proposed places break the rack's rules") }
  }

  // Placing a later one may have made an earlier move needless or wasteful.
  choice.improve(rest, trial.places())
}
