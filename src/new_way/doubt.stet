// A rope is in doubt while one of its reservations is unsure, since any cut might take the rope
// that it needs. Here's what that means for other orders.
part of new_way

fn Counter.is_in_doubt(self) -> Bool { not @unsure.is_empty() }

// New orders wait for a doubt to end. Collections don't, and nor does the take of a piece that
// isn't of use to any reservation.
fn Counter.refuse_if_in_doubt(self) {
  if @is_in_doubt() { fail Refusal.in_doubt }
}

// Whether the piece is long enough for any reservation that has rope or is unsure. Even one that
// has rope counts, since moving it here could make room for one that's unsure.
fn Counter.is_of_use(self, piece: Size) -> Bool {
  length = @rack.pieces[piece].length
  @rack.holds.any(
    hold => hold.demand.length <= length and (hold.place != :nowhere or @unsure.has(hold.name))
  )
}

// Warns that the cut for this name may take the rope that each other unsure reservation needs.
fn Counter.warn_of_cut(edit self, name: Str) {
  for other in @unsure {
    if other != name { @events.push(:at_risk(other)) }
  }
}

// A reservation's own collection has shown that there's no room for it.
fn Counter.rule_out(edit self, name: Str) {
  if @settle(name) { @events.push(:no_rope(name)) }
}

// Ends any doubt about a reservation, and returns whether there was one.
fn Counter.settle(edit self, name: Str) -> Bool {
  was_unsure = @unsure.has(name)
  if was_unsure { @unsure.retain(other => other != name) }
  was_unsure
}
