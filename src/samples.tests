// Helpers that several modules' tests share.
import ./book { Book, Demand }
import ./length { OrderedLength }
import ./rack { Place, Rack }

pub fn single(length: OrderedLength) -> Demand { Demand { length, is_pair: false } }
pub fn pair(length: OrderedLength) -> Demand { Demand { length, is_pair: true } }

// Takes pieces such as "B1 20, B2 7.50". A cut wastes 5 cm, and a leftover under 2 m is scrap.
pub fn rack_of(pieces: Str) -> Rack {
  var records = "ROPE A 0.05 2\n"
  for at, piece in pieces.split(',').list() { records.add("REEL R{at} A {piece}\n") }
  Rack(Book.open(records).ropes()[0])
}

// Adds a hold and proposes a place for it, with the others left where they are.
pub fn try_hold(edit rack: Rack, demand: Demand, place: Place) -> Bool {
  places = rack.holds.map(hold => hold.place) + [place]
  _ = rack.add("H{rack.holds.size}", demand)
  rack.arrange(places)
}

// Whether the pieces could be cut up into all of the demands. Tries every piece for every length.
pub fn can_pack<Batch: Equal>(
  lengths: [Int],
  batches: [Batch],
  trim: Int,
  demands: [Demand],
) -> Bool {
  demand = demands.first() else return true
  for a in 0..lengths.size {
    for b in 0..lengths.size {
      if batches[a] != batches[b] or b < a or (a != b and not demand.is_pair) { continue }
      var left = copy lengths
      left[a] -= demand.length + trim
      if demand.is_pair { left[b] -= demand.length + trim }
      if min(left[a], left[b]) >= -trim and can_pack(left, batches, trim, demands[1..]) {
        return true
      }
    }
  }

  false
}
