// What following an order leads to. Both sides speak in these, and `post` is the only way in which
// either changes its stock records.
import ./book { Book, Cut, Demand }
import ./length { Length }

pub type Event =
  | supplied(lengths: List<List<Cut>>)  // the cuts that make up each length
  | refused(Refusal)
  | reserved(name: Text, demand: Demand, pieces: List<Size>)
  | moved(name: Text, pieces: List<Size>)  // the reservation is now held on these pieces
  | no_rope(name: Text)  // there's certainly no room for it
  | unsure(name: Text)  // it has no rope, and the search couldn't tell whether there's room
  | at_risk(name: Text)  // the cut just before may take rope that this reservation needs
  | released(name: Text)
  | found_short(piece: Size, shortfall: Length)

// What one item of an order led to.
pub data Answer { rope: Size, events: List<Event> }

// An order has an answer for each of its items, and a `short` line has one.
pub type Outcome = List<Answer>

// What was done about a reservation in the opening records.
pub data Opening { rope: Size, event: Event }

pub table Refusal | message: Str {
  not_enough      | "there isn't enough rope"
  no_long_piece   | "no piece is long enough"
  no_whole_batch  | "no batch has both lengths"
  used_up         | "that piece is used up"
  reserved        | "the rope is needed for reservations"
  earlier_items   | "no room beside the earlier items"
  gave_up         | "the search for room among the reservations reached its limit"
  in_doubt        | "a reservation that has no rope may need this"
  no_reservation  | "there's no such reservation"
  with_job        | "another item of the job can't be placed"
}

pub fn post(edit book: Book, rope: Size, event: Event) {
  match event {
    :supplied(lengths) => for cuts in lengths {
      for cut in cuts { book.cut(rope, cut) }
    }
    :refused(_) | :at_risk(_) => {}
    :reserved(name, demand, pieces) => {
      book.reserve(rope, name, demand)
      book.tag(rope, name, pieces)
    }
    :moved(name, pieces) => book.tag(rope, name, pieces)
    :no_rope(name) | :unsure(name) => book.tag(rope, name, [])
    :released(name) => book.release(rope, name)
    :found_short(piece, shortfall) => book.write_down(rope, piece, shortfall)
  }
}
