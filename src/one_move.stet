// Makes room for a single length by moving just one other, to a piece that already has room for it.
// That needs no search, so no limit can prevent it.
import ./choice { Cost, cost_of, is_reserved }
import ./rack { Place, Rack }

// A single length that another piece has room for, and the room that its own would have without it.
data Mover { hold: Size, need: Int, home: Size, room_left: Int }

// A piece that a mover could go to.
data Gap { piece: Size, room: Int }

// Every piece, in order of room, so that a mover needn't try them all.
type Gaps { reserved: List<Gap> = [], unreserved: List<Gap> = [] }

// A place for every hold, for a newcomer that doesn't fit as things stand. The move that leaves the
// least scrap wins, then the one with the tightest fits, and then the oldest reservation's.
pub fn make_room(rack: Rack, newcomer: Size) -> List<Place>? {
  require newcomer < rack.holds.size
  claim if result is some(places) {
    places.size == rack.holds.size and places[newcomer] != :nowhere
  }

  demand = rack.holds[newcomer].demand
  if demand.is_pair { return none }

  need = rack.need(demand)
  rooms = rack.rooms()
  helpful = movers(rack, rooms).filter(mover => mover.room_left >= need)
  if helpful.is_empty() { return none }

  gaps = Gaps(rack, rooms)
  best = try helpful.min_by(mover => cost_of_move(rack, mover, gaps.best_for(rack, mover), need))
  var places = rack.places_with(best.hold, :one(gaps.best_for(rack, best).piece))
  places[newcomer] = :one(best.home)
  places
}

// The most room that a single length can be given, by one move or by none.
pub fn most_room(rack: Rack) -> Int {
  rooms = rack.rooms()
  (rooms + movers(rack, rooms).map(mover => mover.room_left)).max() else 0
}

fn movers(rack: Rack, rooms: [Int]) -> List<Mover> {
  roomiest = rooms.find_max_by(room => room) else return []
  next_most = max(rooms[..roomiest].max() else 0, rooms[roomiest + 1..].max() else 0)
  var found = List<Mover>()
  for at, hold in rack.holds {
    :one(home) = hold.place else continue
    need = rack.need(hold.demand)
    most_elsewhere = if home == roomiest { next_most } else { rooms[roomiest] }
    if need <= most_elsewhere {
      found.push(Mover { hold: at, need, home, room_left: rooms[home] + need })
    }
  }

  found
}

// The cost of the mover going to the gap, and of a newcomer with this need taking its place.
fn cost_of_move(rack: Rack, mover: Mover, gap: Gap, need: Int) -> Cost {
  stayed = cost_of(rack, mover.home, mover.room_left, mover.need)
  moved = cost_of(rack, gap.piece, gap.room, mover.need)
  arrived = cost_of(rack, mover.home, mover.room_left, need)
  Cost { scrap: moved.scrap - stayed.scrap + arrived.scrap, spare: moved.spare + arrived.spare }
}

fn Gaps.new(rack: Rack, rooms: [Int]) -> Gaps {
  var gaps = Gaps {}
  for piece, room in rooms {
    edit kind = if is_reserved(rack, piece, room) { gaps.reserved } else { gaps.unreserved }
    kind.push(Gap { piece, room })
  }

  gaps.reserved.sort_by_int(gap => gap.room)
  gaps.unreserved.sort_by_int(gap => gap.room)
  gaps
}

// Of each kind of piece, the cheapest is the tightest fit, or the tightest that leaves an offcut.
fn Gaps.best_for(self, rack: Rack, mover: Mover) -> Gap {
  var candidates = List<Gap>()
  for need in [mover.need, mover.need + rack.trim + rack.shortest_offcut] {
    if tightest(@reserved, need, except: mover.home) is some(gap) { candidates.push(gap) }
    if tightest(@unreserved, need, except: mover.home) is some(gap) { candidates.push(gap) }
  }

  candidates.min_by(gap => (cost_of(rack, gap.piece, gap.room, mover.need), gap.piece))
    else panic("another piece has room for a mover")
}

fn tightest(gaps: [Gap], need: Int, except: Size) -> read Gap? {
  gaps[gaps.partition_point(gap => gap.room < need)..].first_where(gap => gap.piece != except)
}
