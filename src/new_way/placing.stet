// Puts holds on rope that's really there. Each piece is run out before anything more is promised
// from it, and is written down if it turns out short.
part of new_way

// An attempt that finds a piece short writes that down, and moves nobody.
type Attempt = done | found_short

// Makes attempts at an order until it's done or refused. After each shortfall, the waiting
// reservations go first, and what that leads to is reported at once. A job reports everything at
// its end instead, so it passes the places that the holds had before it as `before_job`.
fn Counter.keep_trying<E>(
  edit self,
  attempt: fn(edit Counter) -> Attempt fails E,
  before_job: [Place]? = none,
) {
  while attempt(edit self) == :found_short {
    if before_job is some(before) { @place_waiting(before) } else { @retry_waiting() }
  }
}

// Gives a hold rope that's really there, and moves others if it has to.
fn Counter.try_to_place(edit self, at: Size, step_limit: Int) -> Attempt {
  claim if fails { (old @rack.holds)[at].place == :nowhere }
  claim if succeeds and result == :done { @rack.holds[at].place != :nowhere }
  claim is_quiet(old self, self) and are_kept(old @rack.holds, @rack.holds)
  claim is_same_rope(old self, self)

  @move_to(propose(@rack, at, step_limit), at)
}

// Gives every hold its proposed place. The pieces are run out first, so that no sound reservation
// moves onto a short reel. `at` is a hold whose pieces are run out even if it stays put.
fn Counter.move_to(edit self, places: [Place], at: Size?) -> Attempt {
  proved require places.size == @rack.holds.size
  claim is_quiet(old self, self) and are_kept(old @rack.holds, @rack.holds)
  claim is_same_rope(old self, self)
  claim if result == :done {
    every each, hold in @rack.holds { hold.place == places[each] }
  }

  if @run_out(places, at) is some((piece, shortfall)) {
    @write_down(piece, shortfall)
    return :found_short
  }

  if not @rack.arrange(places) { panic("the proposed places break the rack's rules") }
  :done
}

// No proposal trades equal lengths, but several in a row can add up to that. So this follows any
// series of placements that's reported as one change from `before`.
fn Counter.undo_trades(edit self, before: [Place]) {
  claim is_quiet(old self, self) and are_kept(old @rack.holds, @rack.holds)
  claim is_same_rope(old self, self)

  now = @rack.places()
  places = without_trades(@rack.holds, before, now)
  if places != now and @move_to(places, none) != :done {
    panic("no piece has more on it than it had")
  }
}

// Runs out the pieces of this hold and of each that would move. Returns the first that's short.
fn Counter.run_out(edit self, places: [Place], at: Size?) -> (Size, Length)? {
  proved require places.size == @rack.holds.size
  claim if result is some((piece, shortfall)) { is_harmless(@rack, @bench, piece, shortfall) }
  claim if result is none {
    every piece in 0..@rack.pieces.size { is_ready(old self, places, piece) }
  }

  claim if result is none { identical(self, old self) }

  for other, place in places {
    invariant identical(self, old self)
    invariant every piece in 0..@rack.pieces.size {
      is_ready(old self, places, piece)
        or every done in 0..other { not moves_onto(@rack, places, done, piece) }
    }

    if other != at and place == @rack.holds[other].place { continue }
    for half, piece in place.pieces() {
      invariant identical(self, old self)
      invariant every done in place.pieces()[..half] { is_ready(old self, places, done) }

      if run_out_piece(edit @bench, @rack, places, piece) is some(shortfall) {
        return (piece, shortfall)
      }
    }
  }

  prove every piece in 0..@rack.pieces.size { is_ready(old self, places, piece) } by {
    load_grows_only_by_moves(@rack, places, piece)
  }

  none
}

// Unrolls a piece past all that it would be promised for, and far enough to see that the rest is
// worth keeping.
fn run_out_piece(edit bench: Bench, rack: Rack, places: [Place], piece: Size) -> Length? {
  proved require places.size == rack.holds.size

  distance = promised(rack, places, piece) + rack.shortest_offcut
  bench.run_out(piece, rack.pieces[piece].length, distance)
}

fn promised(rack: Rack, places: [Place], piece: Size) -> Int {
  proved require places.size == rack.holds.size
  claim result == load_with(rack, places, piece)

  var total = 0
  for at, place in places {
    if place.is_on(piece) {
      total += rack.need(rack.holds[at].demand) * place.pieces().count(each => each == piece)
    }
  }

  total
}

// Returns whether the piece had to be written down.
fn Counter.measure(edit self, piece: Size) -> Bool {
  claim is_quiet(old self, self) and are_kept(old @rack.holds, @rack.holds)
  claim is_same_rope(old self, self)

  shortfall = @bench.measure(piece) else return false
  @write_down(piece, shortfall)
  true
}

fn Counter.write_down(edit self, piece: Size, shortfall: Length) {
  proved require is_harmless(@rack, @bench, piece, shortfall)
  claim is_quiet(old self, self) and are_kept(old @rack.holds, @rack.holds)

  @rack.write_down(piece, shortfall)
  @events.push(:found_short(piece, shortfall))
}
