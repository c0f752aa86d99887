// Proposes where a rope's holds should go, or says why there's no room. It goes by the rack's
// records and changes nothing, so a piece in a proposal may still turn out short.
import ./book { Demand }
import ./choice
import ./events { Refusal }
import ./one_move
import ./rack { Place, Rack }
import ./rearrange

// A place for every hold, which gives this one rope. The ways to find one are tried from the
// easiest to the hardest, and only the last has a limit.
pub fn propose(rack: Rack, at: Size, step_limit: Int) -> List<Place> {
  claim if succeeds { result.size == rack.holds.size and result[at] != :nowhere }

  hold = rack.holds[at]
  if hold.place != :nowhere { return rack.places() }
  if choice.best_place(rack, hold.demand) is some(place) { return rack.places_with(at, place) }
  if lack(rack, hold.demand) is some(reason) { fail reason }
  if one_move.make_room(rack, at) is some(places) { return places }
  match rearrange.make_room(rack, at, step_limit) {
    :found(places) => places
    :impossible => fail Refusal.reserved
    :gave_up => fail Refusal.gave_up
  }
}

// A place for every hold, with none on this piece.
pub fn propose_without(rack: Rack, piece: Size, step_limit: Int) -> List<Place> {
  claim if succeeds { result.size == rack.holds.size } else { never (fails :used_up) }

  // If the totals rule it out, no search gets the chance to give up on the way.
  if rack.rooms().sum() < rack.capacity(piece) { fail Refusal.reserved }

  var displaced = List<Size>()
  for at, hold in rack.holds {
    if hold.place.is_on(piece) { displaced.push(at) }
  }

  displaced.sort_by(at => -Int(rack.holds[at].demand.length))
  rest = rack.without_piece(piece)
  var trial = copy rest
  for at in displaced {
    places = propose(trial, at, step_limit) catch reason {
      fail if reason == :gave_up { reason } else { Refusal.reserved }
    }

    if not trial.arrange(places) { panic("the proposed places break the rack's rules") }
  }

  // Placing a later one may have made an earlier move needless or wasteful.
  choice.improve(rest, trial.places())
}

// Why the demand couldn't be met even if nothing were reserved.
pub fn lack(rack: Rack, demand: Demand) -> Refusal? {
  if rack.pieces.sum(piece => piece.length) < demand.total() { return :not_enough }
  if rack.pieces.all(piece => piece.length < demand.length) { return :no_long_piece }
  if not demand.is_pair { return none }

  var batches = Set<Text>()
  for at, piece in rack.pieces {
    if piece.length < demand.length { continue }
    if batches.has(piece.batch) or rack.capacity(at) >= 2 * rack.need(demand) { return none }
    batches.add(piece.batch)
  }

  :no_whole_batch
}
