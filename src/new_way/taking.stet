// Follows an order to take a piece, which sells all that's really left of it.
part of new_way

// `promises` is what customers have been told.
fn Counter.serve_take(
  edit self,
  rope: Size,
  piece: Size,
  promises: ProofOnly<List<Promise>>,
) -> Answer {
  proved require @events.is_empty() and are_backed_by(promises, @rack.holds)
  require piece < @rack.pieces.size
  claim @events.is_empty() and batches_of(@rack) == batches_of(old @rack)
  claim result.rope == rope and is_taken(piece, replies(result.events))
  claim are_backed_by(promises, @rack.holds)

  // The customer gets all that's really left of the piece, and no other rope goes.
  claim if replies(result.events) is [:supplied([[cut]])] {
    cut.length == real_length(old self, piece) and is_only_gone(old self, self, piece)
  } else {
    is_same_rope(old self, self)
  }

  claim (replies(result.events) is [:refused(:used_up)]) == (real_length(old self, piece) == 0)

  // A piece that no reservation could use is always sold, and during a doubt no other is.
  claim if replies(result.events) is [:refused(reason)] {
    reason == :used_up or not is_too_short_for_all(self, real_length(old self, piece))
  } else {
    @unsure.is_empty() or is_too_short_for_all(self, real_length(old self, piece))
  }

  reply = Event.supplied([[@sell_whole(piece)]]) catch reason { Event.refused(reason) }
  @events.push(reply)
  @answer(rope)
}

fn Counter.sell_whole(edit self, piece: Size) -> Cut {
  claim is_quiet(old self, self) and are_kept(old @rack.holds, @rack.holds)
  claim if succeeds {
    result.piece == piece
      and result.length == real_length(old self, piece)
      and result.trim == 0
      and result.stub == 0
      and is_only_gone(old self, self, piece)
  } else {
    is_same_rope(old self, self)
  }

  claim (fails :used_up) == (real_length(old self, piece) == 0)
  claim if succeeds {
    @unsure.is_empty() or is_too_short_for_all(self, real_length(old self, piece))
  } else {
    (fails :used_up) or not is_too_short_for_all(self, real_length(old self, piece))
  }

  if @measure(piece) { @retry_waiting() }
  if @rack.pieces[piece].length == 0 { fail Refusal.used_up }
  @clear(piece)

  // allow(slow-guard): one pass over the holds checks that the search really cleared the piece.
  @rack.cut_whole(piece)
}

// Moves every reservation off a piece, onto rope that's really there, or else moves none.
// This also decides which takes a doubt holds up: all but those of a piece that's of no use.
fn Counter.clear(edit self, piece: Size) {
  claim is_quiet(old self, self) and are_kept(old @rack.holds, @rack.holds)
  claim is_same_rope(old self, self) and never (fails :used_up)

  @keep_trying((edit counter) => counter.try_to_clear(piece))
}

fn Counter.try_to_clear(edit self, piece: Size) -> Attempt {
  if not @is_of_use(piece) { return :done }
  @refuse_if_in_doubt()
  before = @rack.places()
  if not before.any(place => place.is_on(piece)) { return :done }
  attempt = @move_to(propose_without(@rack, piece, @limit.full(@rack)), none)
  if attempt == :done { @report_changes(before, @unsure) }
  attempt
}
