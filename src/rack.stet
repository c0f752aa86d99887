// All the pieces of one rope, and the lengths that are promised from each. This module keeps the
// rules. Others only propose where a length should go, and a proposal that breaks one is refused.
import ./book { Cut, Demand, Rope }
import ./length { Length }

pub data Piece { batch: Text, length: Length }

// The piece that a length is to be cut from, or the pieces for a pair, which may be the same.
pub type Place = nowhere | one(Size) | two(Size, Size)

// A reservation, or a sale that's about to be cut.
pub data Hold { name: Text, demand: Demand, place: Place }

pub type Rack {
  pub readonly trim: Length,
  pub readonly shortest_offcut: Length,
  pub readonly pieces: List<Piece>,
  pub readonly holds: List<Hold>,  // oldest first
  pub readonly measured: Int,
  pub readonly sold: Int,
  pub readonly scrapped: Int,
}
  // The books add up.
  claim @sold >= 0 and @scrapped >= 0
  claim @sold + @scrapped + @pieces.sum(piece => piece.length) == @measured
  // Each length is promised from one piece, and a pair from one batch.
  claim every hold in @holds { suits(hold.place, hold.demand, @pieces) }
  // Every piece has room for all that's promised from it. Each length needs a trim as well, except
  // the last, which can run to the very end.
  claim every at, piece in @pieces { load(@holds, at, @trim) <= piece.length + @trim }

spec fn suits(place: Place, demand: Demand, pieces: [Piece]) -> Bool {
  match place {
    :nowhere => true
    :one(at) => not demand.is_pair and at < pieces.size
    :two(a, b) =>
      demand.is_pair and a < pieces.size and b < pieces.size and pieces[a].batch == pieces[b].batch
  }
}

// How much of a piece's room a hold takes up.
pub spec fn room_taken(hold: Hold, piece: Int, trim: Int) -> Int {
  each_length = hold.demand.length + trim
  match hold.place {
    :nowhere => 0
    :one(at) => if at == piece { each_length } else { 0 }
    :two(a, b) =>
      (if a == piece { each_length } else { 0 }) + (if b == piece { each_length } else { 0 })
  }
}

pub spec fn load(holds: [Hold], piece: Int, trim: Int) -> Int {
  holds.sum(hold => room_taken(hold, piece, trim))
}

pub fn Place.pieces(self) -> List<Size> {
  match self {
    :nowhere => []
    :one(at) => [at]
    :two(a, b) => [a, b]
  }
}

pub fn Place.is_on(self, piece: Size) -> Bool {
  match self {
    :nowhere => false
    :one(at) => at == piece
    :two(a, b) => a == piece or b == piece
  }
}

pub fn Place.from_pieces(pieces: [Size]) -> Place {
  match pieces {
    [] => :nowhere
    [at] => :one(at)
    [a, b] => :two(a, b)
    else => panic("an order is for one length or two")
  }
}

// The rack starts with no holds, since each reservation's place has to be checked.
pub fn Rack.new(rope: Rope) -> Rack {
  claim result.measured == rope.pieces.sum(piece => piece.length)
  claim result.trim == rope.trim and result.shortest_offcut == rope.shortest_offcut
  claim result.pieces.size == rope.pieces.size
  claim every at, piece in rope.pieces {
    result.pieces[at].batch == piece.batch and result.pieces[at].length == piece.length
  }

  claim result.sold == 0 and result.scrapped == 0 and result.holds.is_empty()

  pieces = rope.pieces.map(piece => Piece { batch: piece.batch, length: piece.length })
  Rack {
    trim: rope.trim,
    shortest_offcut: rope.shortest_offcut,
    pieces,
    holds: [],
    measured: pieces.sum(piece => piece.length),
    sold: 0,
    scrapped: 0,
  }
}

// The room that one of the demand's lengths takes up on a piece.
pub fn Rack.need(self, demand: Demand) -> Int { demand.length + @trim }

// The room on a piece with nothing reserved. Every length's `need` includes a trim, but the last
// can run to the very end of the rope without one. So a piece has a trim more room than it has
// rope.
pub fn Rack.capacity(self, piece: Size) -> Int { @pieces[piece].length + @trim }

pub fn Rack.capacities(self) -> List<Int> { List.filled_by(@pieces.size, at => @capacity(at)) }

// The room that's free on each piece. A length fits if its `need` is no more than that.
pub fn Rack.rooms(self) -> List<Int> {
  claim result.size == @pieces.size

  @rooms_after(@holds)
}

fn Rack.rooms_after(self, holds: [Hold]) -> List<Int> {
  proved require every hold in holds { suits(hold.place, hold.demand, @pieces) }
  claim result.size == @pieces.size
  claim every at, piece in @pieces { result[at] == piece.length + @trim - load(holds, at, @trim) }

  var rooms = @capacities()
  for done, hold in holds {
    invariant every at, piece in @pieces {
      rooms[at] == piece.length + @trim - load(holds[..done], at, @trim)
    }

    need = @need(hold.demand)
    match hold.place {
      :nowhere => {}
      :one(at) => rooms[at] -= need
      :two(a, b) => {
        rooms[a] -= need
        rooms[b] -= need
      }
    }
  }

  rooms
}

pub fn Rack.places(self) -> List<Place> { @holds.map(hold => hold.place) }

// A proposal that changes just one hold's place.
pub fn Rack.places_with(self, at: Size, place: Place) -> List<Place> {
  var places = @places()
  places[at] = place
  places
}

// A copy to try things out on, in which this piece is gone and the holds on it have no place.
pub fn Rack.without_piece(self, piece: Size) -> Rack {
  require piece < @pieces.size

  holds = @holds.map(hold => Hold {
    ..hold,
    place: if hold.place.is_on(piece) { :nowhere } else { hold.place },
  })

  var trial = Rack { ..self, holds }
  trial.write_down(piece, @pieces[piece].length)
  trial
}

// Adds a hold that has no place yet, and returns its position.
pub fn Rack.add(edit self, name: Str, demand: Demand) -> Size {
  claim result == (old @holds).size and @holds.size == result + 1
  claim @holds == old @holds + [Hold { name, demand, place: :nowhere }]
  claim identical(self, Rack { ..old self, holds: @holds })

  @holds.push(Hold { name, demand, place: :nowhere })
  @holds.size - 1
}

pub fn Rack.remove(edit self, at: Size) {
  require at < @holds.size
  claim identical(self, Rack { ..old self, holds: (old @holds).without(at) })

  _ = @holds.remove(at)
}

// Gives every hold the place that's proposed for it, or changes nothing and returns false.
pub fn Rack.arrange(edit self, places: [Place]) -> Bool {
  require places.size == @holds.size
  claim identical(self, Rack { ..old self, holds: @holds }) and @holds.size == (old @holds).size
  claim every at, hold in old @holds {
    @holds[at] == Hold { ..hold, place: if result { places[at] } else { hold.place } }
  }

  // No reservation gives up its rope to make room for another order.
  claim every at, hold in old @holds { hold.place == :nowhere or @holds[at].place != :nowhere }

  proposed = List.filled_by(places.size, at => Hold { ..@holds[at], place: places[at] })
  for at, hold in proposed {
    if hold.place == :nowhere and @holds[at].place != :nowhere { return false }
    if not is_suitable(hold, @pieces) { return false }
  }

  if @rooms_after(proposed).any(room => room < 0) { return false }
  @holds = proposed
  true
}

fn is_suitable(hold: Hold, pieces: [Piece]) -> Bool {
  match hold.place {
    :nowhere => true
    :one(at) => at < pieces.size and not hold.demand.is_pair
    :two(a, b) =>
      hold.demand.is_pair and max(a, b) < pieces.size and pieces[a].batch == pieces[b].batch
  }
}

// Cuts a hold from its place, and returns a cut for each of its lengths.
pub fn Rack.cut(edit self, at: Size) -> List<Cut> {
  require at < @holds.size and @holds[at].place != :nowhere
  claim never panics
  spec demand = old @holds[at].demand

  // Each length is one whole cut, and a pair's two cuts are from the same batch.
  claim result.size == if demand.is_pair { 2 } else { 1 }
  claim every cut in result { cut.length == demand.length and cut.piece < @pieces.size }
  claim every cut in result { @pieces[cut.piece].batch == @pieces[result[0].piece].batch }

  // The cuts are from the hold's own pieces.
  claim match old @holds[at].place {
    :nowhere => false
    :one(piece) => result[0].piece == piece
    :two(a, b) => result[0].piece == a and result[1].piece == b
  }

  // What comes off each piece is just what its cuts say, and is booked as sold or scrapped.
  claim @pieces.size == (old @pieces).size
  claim every number, before in old @pieces {
    @pieces[number].batch == before.batch
      and @pieces[number].length == before.length - result.sum(cut => taken_by(cut, number))
  }

  claim @sold == old @sold + result.sum(cut => cut.length)
  claim @scrapped == old @scrapped + result.sum(cut => cut.trim + cut.stub)
  claim @measured == old @measured

  // Rope that's worth keeping is never thrown away.
  claim every cut in result {
    cut.trim <= @trim and (cut.stub == 0 or cut.stub < @shortest_offcut)
  }

  // A cut that leaves any rope behind books a whole trim, and a stub is the very end of its piece.
  claim every cut in result { cut.trim == @trim or cut.stub == 0 }
  claim every cut in result {
    if @pieces[cut.piece].length > 0 { cut.trim == @trim and cut.stub == 0 }
  }

  claim if result is [first, second] and first.piece == second.piece {
    first.trim == @trim and first.stub == 0
  }

  // A leftover that's too short to keep only stays if it's reserved.
  claim every cut in result {
    left = @pieces[cut.piece].length
    left == 0 or left >= @shortest_offcut or @holds.any(hold => hold.place.is_on(cut.piece))
  }

  // Every other reservation keeps its place, and its piece is still long enough for it.
  claim @holds == (old @holds).without(at)
  claim every hold in @holds { is_on_hand(hold, @pieces) }

  hold = @holds.remove(at)
  length = hold.demand.length
  match hold.place {
    :nowhere => never
    :one(piece) => [@cut_length(piece, length, is_last: true)]
    :two(a, b) => {
      first = @cut_length(a, length, is_last: a != b)
      [first, @cut_length(b, length, is_last: true)]
    }
  }
}

// Sells all of a piece that nothing is promised from.
pub fn Rack.cut_whole(edit self, piece: Size) -> Cut {
  require piece < @pieces.size and not @holds.any(hold => hold.place.is_on(piece))
  claim result == Cut { piece, length: (old @pieces)[piece].length }
  claim @pieces.size == (old @pieces).size
  claim every at, before in old @pieces {
    @pieces[at].batch == before.batch
      and @pieces[at].length == if at == piece { 0 } else { before.length }
  }

  claim identical(self, Rack { ..old self, pieces: @pieces, sold: old @sold + result.length })

  @cut_length(piece, @pieces[piece].length, is_last: true)
}

spec fn taken_by(cut: Cut, piece: Int) -> Int {
  if cut.piece == piece { cut.length + cut.trim + cut.stub } else { 0 }
}

spec fn is_on_hand(hold: Hold, pieces: [Piece]) -> Bool {
  length = hold.demand.length
  match hold.place {
    :nowhere => true
    :one(at) => length <= pieces[at].length
    :two(a, b) => if a == b {
      2 * length <= pieces[a].length
    } else {
      length <= pieces[a].length and length <= pieces[b].length
    }
  }
}

// `is_last` is false if the other half of a pair is still to come off this piece.
fn Rack.cut_length(edit self, piece: Size, length: Length, is_last: Bool) -> Cut {
  proved require piece < @pieces.size
  proved require load(@holds, piece, @trim) + length <= @pieces[piece].length

  rest = @pieces[piece].length - length
  trim = min(@trim, rest)
  is_wanted = not is_last or @holds.any(hold => hold.place.is_on(piece))
  stub = if is_wanted or rest - trim >= @shortest_offcut { 0 } else { rest - trim }

  @pieces[piece].length = rest - trim - stub
  @sold += length
  @scrapped += trim + stub
  Cut { piece, length, trim, stub }
}

// Corrects the length of a piece that has turned out short. A piece is run out before anything is
// promised from it, so the shortfall never reaches reserved rope.
pub fn Rack.write_down(edit self, piece: Size, shortfall: Length) {
  require piece < @pieces.size and shortfall <= @pieces[piece].length
  proved require is_unreserved(self, piece, shortfall)
  claim @pieces.size == (old @pieces).size
  claim every at, before in old @pieces {
    @pieces[at].batch == before.batch
      and @pieces[at].length == before.length - if at == piece { shortfall } else { 0 }
  }

  claim identical(self, Rack { ..old self, pieces: @pieces, measured: old @measured - shortfall })

  @pieces[piece].length -= shortfall
  @measured -= shortfall
}

// The piece would have room for all that's promised from it, even without this much.
pub spec fn is_unreserved(rack: Rack, piece: Size, length: Int) -> Bool {
  promised = load(rack.holds, piece, rack.trim)
  promised == 0 or promised <= rack.pieces[piece].length - length + rack.trim
}
