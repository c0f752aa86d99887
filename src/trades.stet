// Every move means retagging rope, so equal single lengths shouldn't take each other's places.
//
// Placing a hold where there's room moves no other. A single move is never a trade either, since a
// mover that's equal to the newcomer would leave for a piece where the newcomer fits. So trades
// only have to be undone in two cases:
// - A search, or the clearing of a piece, may move any number of holds. Both end in
//   `choice.improve`.
// - Several placements may add up to a trade, if they're reported together as those of a job or of
//   the waiting reservations are. Both end in `Counter.undo_trades`.
import ./book { Demand }
import ./rack { Hold, Place }

// The holds that leave each piece, by what they're for.
type Leavers = Map<(Demand, Place), List<Size>>

// If a single length would come onto a piece that an equal one leaves, that one stays, and the
// first goes wherever it was going. So each piece has the same lengths on it as was proposed.
// `before` needn't have the newest holds.
pub fn without_trades(holds: [Hold], before: [Place], proposed: [Place]) -> List<Place> {
  require before.size <= holds.size and proposed.size == holds.size
  claim result.size == proposed.size
  claim every at, place in proposed { place == :nowhere or result[at] != :nowhere }
  claim every at in 0..holds.size {
    every other in 0..before.size { not replaces(holds, before, result, at, other) }
  }

  var places = copy proposed, leavers = Leavers()
  for at, home in before {
    invariant are_leavers(leavers, holds, before[..at], places)

    if home is :one(_) and places[at] is :one(_) and places[at] != home {
      leavers.get_or_insert((holds[at].demand, home), []).push(at)
    }
  }

  if leavers.is_empty() { return places }
  for at, hold in holds {
    invariant places.size == proposed.size and are_leavers(leavers, holds, before, places)
    invariant every each, place in proposed { place == :nowhere or places[each] != :nowhere }
    invariant every done in 0..at { is_settled(leavers, holds, before, places, done) }

    while places[at] != before.get(at) {
      invariant places.size == proposed.size and are_leavers(leavers, holds, before, places)
      invariant every each, place in proposed { place == :nowhere or places[each] != :nowhere }
      invariant every done in 0..at { is_settled(leavers, holds, before, places, done) }

      edit equals = leavers.get((hold.demand, places[at])) else break
      places.swap(at, equals.pop() else break)
    }
  }

  places
}

// One hold has come onto the piece that another, for an equal single length, has left.
spec fn replaces(holds: [Hold], before: [Place], after: [Place], at: Int, other: Int) -> Bool {
  after[at] != before.get(at)
    and after[at] == before[other]
    and holds[at].demand == holds[other].demand
    and has_left(before[other], after[other])
}

spec fn has_left(home: Place, place: Place) -> Bool {
  home is :one(_) and place is :one(_) and place != home
}

// Each hold that has left its piece is listed under its demand and that piece. One that has gone
// back may be too.
spec fn are_leavers(leavers: Leavers, holds: [Hold], before: [Place], places: [Place]) -> Bool {
  (every key, equals in leavers {
    key.1 is :one(_) and every at in equals {
      at < before.size and key == (holds[at].demand, before[at]) and places[at] is :one(_)
    }
  })
    and every at, home in before {
      if has_left(home, places[at]) {
        leavers.get((holds[at].demand, home)) is some(equals) and equals.has(at)
      }
    }
}

// The hold is where it was, or where no equal one is listed as leaving.
spec fn is_settled(
  leavers: Leavers,
  holds: [Hold],
  before: [Place],
  places: [Place],
  at: Int,
) -> Bool {
  places[at] == before.get(at) or (leavers.get((holds[at].demand, places[at]))?.size else 0) == 0
}
