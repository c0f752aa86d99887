// Decides how many steps each search for room may take before it gives up.
import ./rack { Rack }

const give_ups_at_each_limit = 20

// One rope's limits, over a run.
pub type SearchLimit {
  fixed: Int?,         // replaces the usual full limit
  give_ups: Size = 0,  // by the searches for waiting reservations
}

// Tests give a `fixed` limit, so that the search gives up even in a small shop.
pub fn SearchLimit.new(fixed: Int? = none) -> SearchLimit { SearchLimit { fixed } }

// For a new order, a `take` or a reservation's own collection. The usual limit is a few
// milliseconds of search, on top of some passes over the whole rack.
pub fn SearchLimit.full(self, rack: Rack) -> Int {
  @fixed else (200_000 + 200 * (rack.pieces.size + rack.holds.size))
}

// For a waiting reservation. Those are tried again after most orders, so their limit shrinks: after
// 20 of their searches have given up it's a half, after 40 a third, and so on.
pub fn SearchLimit.rationed(self, rack: Rack) -> Int {
  @full(rack) / (1 + @give_ups / give_ups_at_each_limit)
}

// Counts a search that has reached the rationed limit.
pub fn SearchLimit.note_give_up(edit self) { @give_ups += 1 }
