// The cutting bench, which stands for the real rope. It knows which pieces are shorter than their
// records, and a side can only find out by running one out or by measuring it.
import ./length { Length }
import ./orders { Order }

pub type Bench { unnoticed: Map<Size, Length> }

// One bench for each rope.
pub fn benches_for(orders: [Order], rope_count: Size) -> List<Bench> {
  var benches = List.filled(rope_count, Bench { unnoticed: Map() })
  for order in orders {
    if order.action is :short(rope, piece, shortfall) { benches[rope].unnoticed[piece] = shortfall }
  }

  benches
}

// How much less the piece really holds than its record says.
pub spec fn Bench.missing(self, piece: Size) -> Int { @unnoticed.get(piece) else 0 }

// Returns how short the piece is, unless it's sound or that's already been noticed.
pub fn Bench.measure(edit self, piece: Size) -> Length? {
  claim @missing(piece) == 0 and (result else 0) == (old self).missing(piece)
  claim every other: Size {
    other == piece or @missing(other) == (old self).missing(other)
  }

  @unnoticed.swap_remove(piece)
}

// Unrolls this much of a piece. If its end comes into sight, that measures it.
pub fn Bench.run_out(edit self, piece: Size, recorded: Length, distance: Int) -> Length? {
  shortfall = try @unnoticed.get(piece)
  if recorded - shortfall >= distance { none } else { @measure(piece) }
}

test "a shortfall is noticed once, when the rope runs out" {
  var bench = copy benches_for([Order { line: 1, text: "", action: :short(1, 3, 10) }], 2)[1]
  expect bench.run_out(2, recorded: 100, distance: 200) is none
  expect bench.run_out(3, recorded: 100, distance: 90) is none
  expect bench.run_out(3, recorded: 100, distance: 91) == 10
  expect bench.measure(3) is none
}
