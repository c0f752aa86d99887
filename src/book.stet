// The stock records, which the older C module in legacy/ keeps. book.c answers the port.
import ./length { Length, OrderedLength }

pub data Piece { name: Text, batch: Text, is_reel: Bool, length: Length }

// One length, or a matched pair of that length.
pub data Demand { length: OrderedLength, is_pair: Bool }

pub fn Demand.total(self) -> Int {
  if @is_pair { 2 * @length } else { @length }
}

// `pieces` has the piece that each length is to be cut from, or is empty if that isn't decided.
pub data Reservation { name: Text, demand: Demand, pieces: List<Size> }

// The name that the files use. An item of a job has its number after that, as in "Gull item 2".
pub fn Reservation.customer(self) -> Str { @name.cut(' ').0 }

pub data Rope {
  name: Text,
  trim: Length,             // what a cut wastes
  shortest_offcut: Length,  // a leftover that's shorter than this is scrap
  pieces: List<Piece>,
  reservations: List<Reservation>,  // oldest first
}

// `length` is sold. The rest is scrap: what the cut wasted, and a leftover too short to keep.
pub data Cut { piece: Size, length: Length, trim: Length = 0, stub: Length = 0 }

// What has been sold and scrapped since the book was opened, and what's in stock.
pub data Totals { sold: Int, scrapped: Int, remaining: Int }

pub data BadRecord { line: Size, problem: Text }

pub foreign type Book

// Ropes and pieces go by their positions in `ropes()`, which never change.
pub port Books {
  Book.open(records: Str) -> Book fails BadRecord
  Book.ropes(self) readonly -> List<Rope>
  Book.totals(self, rope: Size) readonly -> Totals
  Book.length(self, rope: Size, piece: Size) readonly -> Length

  Book.reservation(self, rope: Size, name: Str) readonly -> Demand?
    require not name.has(0)

  Book.text(self) readonly -> Text

  Book.cut(edit self, rope: Size, cut: Cut)
  Book.write_down(edit self, rope: Size, piece: Size, shortfall: Length)

  Book.reserve(edit self, rope: Size, name: Str, demand: Demand)
    require not name.has(0)

  Book.tag(edit self, rope: Size, name: Str, pieces: [Size])
    require not name.has(0)

  Book.release(edit self, rope: Size, name: Str)
    require not name.has(0)

  // The old way to choose, which goes by totals. It gives the cuts that make up each length, or
  // nothing if the rope runs out.
  Book.unreserved(self, rope: Size) readonly -> Int
  Book.old_choice(self, rope: Size, demand: Demand) readonly -> List<List<Cut>>
}
