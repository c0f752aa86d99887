// Follows an order to take a piece, which sells all that's really left of it.
part of new_way

fn Counter.serve_take(edit self, rope: Size, piece: Size) -> Answer {
  @sell_whole(piece) catch reason { @events.push(:refused(reason)) }
  @answer(rope)
}

fn Counter.sell_whole(edit self, piece: Size) {
  if @measure(piece) { @rehouse(@rack.places()) }
  if @rack.pieces[piece].length == 0 { fail Refusal.used_up }
  if not @unsure.is_empty() { fail Refusal.in_doubt }
  if @rack.holds.any(hold => hold.place.is_on(piece)) { fail Refusal.reserved }
  @events.push(:supplied([[@rack.cut_whole(piece)]]))
}
