// The stock records, which the older C module in legacy/ keeps. book.c answers the port.
import ./length { Length, OrderedLength }

pub data Piece { name: Text, batch: Text, is_reel: Bool, length: Length }

// One length, or a matched pair of that length.
pub data Demand { length: OrderedLength, is_pair: Bool }

// `pieces` has the piece that each length is to be cut from, or is empty if that isn't decided.
pub data Reservation { name: Text, demand: Demand, pieces: List<Size> }

pub data Rope {
  name: Text,
  trim: Length,             // what a cut wastes
  shortest_offcut: Length,  // a leftover that's shorter than this is scrap
  pieces: List<Piece>,
  reservations: List<Reservation>,  // oldest first
}

pub data BadRecord { line: Size, problem: Text }

pub foreign type Book

pub port Books {
  Book.open(records: Str) -> Book fails BadRecord
  Book.ropes(self) readonly -> List<Rope>
}
