// All the pieces of one rope, and the lengths that are promised from each. This module keeps the
// rules. Others only propose where a length should go, and a proposal that breaks one is refused.
import ./book { Cut, Demand, Rope }
import ./length { Length }

pub data Piece { batch: Text, length: Length }

// The piece that a length is to be cut from, or the pieces for a pair, which may be the same.
pub type Place = nowhere | one(Size) | two(Size, Size)

// A reservation, or a sale that's about to be cut.
pub data Hold { name: Text, demand: Demand, place: Place }

pub type Rack {
  pub readonly trim: Length,
  pub readonly shortest_offcut: Length,
  pub readonly pieces: List<Piece>,
  pub readonly holds: List<Hold>,  // oldest first
  pub readonly measured: Int,
  pub readonly sold: Int,
  pub readonly scrapped: Int,
}
  // The books add up.
  claim @sold >= 0 and @scrapped >= 0
  claim @sold + @scrapped + @pieces.sum(piece => piece.length) == @measured
  // Each length is promised from one piece, and a pair from one batch.
  claim every hold in @holds { suits(hold.place, hold.demand, @pieces) }
  // Every piece has room for all that's promised from it. Each length needs a trim as well, except
  // the last, which can run to the very end.
  claim every at, piece in @pieces { load(@holds, at, @trim) <= piece.length + @trim }

spec fn suits(place: Place, demand: Demand, pieces: [Piece]) -> Bool {
  match place {
    :nowhere => true
    :one(at) => not demand.is_pair and at < pieces.size
    :two(a, b) =>
      demand.is_pair and a < pieces.size and b < pieces.size and pieces[a].batch == pieces[b].batch
  }
}

spec fn share(hold: Hold, piece: Int, trim: Int) -> Int {
  each_length = hold.demand.length + trim
  match hold.place {
    :nowhere => 0
    :one(at) => if at == piece { each_length } else { 0 }
    :two(a, b) =>
      (if a == piece { each_length } else { 0 }) + (if b == piece { each_length } else { 0 })
  }
}

spec fn load(holds: [Hold], piece: Int, trim: Int) -> Int {
  holds.sum(hold => share(hold, piece, trim))
}

pub fn Place.pieces(self) -> List<Size> {
  match self {
    :nowhere => []
    :one(at) => [at]
    :two(a, b) => [a, b]
  }
}

pub fn Place.from_pieces(pieces: [Size]) -> Place {
  match pieces {
    [] => :nowhere
    [at] => :one(at)
    [a, b] => :two(a, b)
    else => panic("an order is for one length or two")
  }
}

// The rack starts with no holds, since each reservation's place has to be checked.
pub fn Rack.new(rope: Rope) -> Rack {
  claim result.measured == rope.pieces.sum(piece => piece.length)
  claim result.sold == 0 and result.scrapped == 0 and result.holds.is_empty()

  pieces = rope.pieces.map(piece => Piece { batch: piece.batch, length: piece.length })
  Rack {
    trim: rope.trim,
    shortest_offcut: rope.shortest_offcut,
    pieces,
    holds: [],
    measured: pieces.sum(piece => piece.length),
    sold: 0,
    scrapped: 0,
  }
}

// The room that one of the demand's lengths takes up on a piece.
pub fn Rack.need(self, demand: Demand) -> Int { demand.length + @trim }

// The room that's free on each piece. A length fits if its `need` is no more than that.
pub fn Rack.rooms(self) -> List<Int> {
  claim result.size == @pieces.size

  rooms_after(@holds, @pieces, @trim)
}

fn rooms_after(holds: [Hold], pieces: [Piece], trim: Length) -> List<Int> {
  proved require every hold in holds { suits(hold.place, hold.demand, pieces) }
  claim result.size == pieces.size
  claim every at, piece in pieces { result[at] == piece.length + trim - load(holds, at, trim) }

  var rooms: List<Int> = pieces.map(piece => Int(piece.length) + trim)
  for done, hold in holds {
    invariant rooms.size == pieces.size
    invariant every at, piece in pieces {
      rooms[at] == piece.length + trim - load(holds[..done], at, trim)
    }

    need = Int(hold.demand.length) + trim
    match hold.place {
      :nowhere => {}
      :one(at) => rooms[at] -= need
      :two(a, b) => {
        rooms[a] -= need
        rooms[b] -= need
      }
    }
  }

  rooms
}

// Adds a hold that has no place yet, and returns its position.
pub fn Rack.add(edit self, name: Str, demand: Demand) -> Size {
  claim result == (old @holds).size and @holds.size == result + 1
  claim @holds[..result] == old @holds
  claim identical(self, Rack { ..old self, holds: @holds })

  @holds.push(Hold { name, demand, place: :nowhere })
  @holds.size - 1
}

pub fn Rack.remove(edit self, at: Size) {
  require at < @holds.size
  claim identical(self, Rack { ..old self, holds: (old @holds).without(at) })

  _ = @holds.remove(at)
}

// Gives every hold the place that's proposed for it, or changes nothing and returns false.
pub fn Rack.arrange(edit self, places: [Place]) -> Bool {
  require places.size == @holds.size
  claim identical(self, Rack { ..old self, holds: @holds }) and @holds.size == (old @holds).size
  claim every at, hold in old @holds {
    @holds[at] == Hold { ..hold, place: if result { places[at] } else { hold.place } }
  }

  // No reservation gives up its rope to make room for another order.
  claim every at, hold in old @holds { hold.place == :nowhere or @holds[at].place != :nowhere }

  proposed = List.filled_by(places.size, at => Hold { ..@holds[at], place: places[at] })
  for at, hold in proposed {
    if hold.place == :nowhere and @holds[at].place != :nowhere { return false }
    if not is_suitable(hold, @pieces) { return false }
  }

  if rooms_after(proposed, @pieces, @trim).any(room => room < 0) { return false }
  @holds = proposed
  true
}

fn is_suitable(hold: Hold, pieces: [Piece]) -> Bool {
  match hold.place {
    :nowhere => true
    :one(at) => at < pieces.size and not hold.demand.is_pair
    :two(a, b) =>
      hold.demand.is_pair and max(a, b) < pieces.size and pieces[a].batch == pieces[b].batch
  }
}
