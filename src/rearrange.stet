// Makes room for an order by moving reservations to other pieces.
//
// This is bin packing, so it's a search with backtracking, and a limit on its work. Each
// reservation tries its own piece first, so that few of them move. If that gets nowhere, the whole
// rack is packed afresh.
import ./choice
import ./rack { Place, Rack }
import ./repack { SearchResult, repack }

// One length to place. The halves of a pair are neighbors in the search.
data Slot { hold: Size, need: Int, home: Size?, is_second_half: Bool }

type Search {
  slots: List<Slot>,
  chosen: List<Size> = [],  // the piece for each slot so far
  rooms: List<Int>,         // on each piece, after the slots so far
  expected: List<Int>,      // what the later slots need on each piece, if they all stay at home
  steps: Int = 0,
}

// The order in which a slot tries pieces. Two that tie have the same room and batch, so only one
// of them has to be tried.
data Rank { is_away: Bool, displaces_others: Bool, misfit: Int, room: Int, batch: Str }
Rank is Ordered

// Looks for a place for the newcomer, which has none, and for every hold that has one now.
pub fn make_room(rack: Rack, newcomer: Size, step_limit: Int) -> SearchResult {
  require newcomer < rack.holds.size
  claim if result is :found(places) {
    places.size == rack.holds.size and places[newcomer] != :nowhere
  }

  var outcome = move_lengths(rack, newcomer, step_limit)

  // Repacking's steps are about ten times as quick.
  if outcome == :gave_up { outcome = repack(rack, newcomer, 10 * step_limit) }
  if outcome is :found(places) { :found(choice.improve(rack, places)) } else { outcome }
}

fn move_lengths(rack: Rack, newcomer: Size, step_limit: Int) -> SearchResult {
  require newcomer < rack.holds.size
  claim if result is :found(places) {
    places.size == rack.holds.size and places[newcomer] != :nowhere
  }

  var search = Search(rack, newcomer)
  if not search.might_fit() { return :impossible }

  var rejected: Size? = none
  while search.chosen.size < search.slots.size {
    if search.steps >= step_limit { return :gave_up }
    if search.next_piece(rack, after: rejected) is some(piece) {
      search.choose(piece)
      rejected = none
    } else {
      rejected = search.take_back() else return :impossible
    }
  }

  :found(search.places(rack))
}

fn Search.new(rack: Rack, newcomer: Size) -> Search {
  claim if newcomer < rack.holds.size { result.slots.any(slot => slot.hold == newcomer) }

  var slots = List<Slot>(), expected = List.filled(rack.pieces.size, 0)
  for at, hold in rack.holds {
    need = rack.need(hold.demand)
    for half, home in hold.place.pieces() {
      slots.push(Slot { hold: at, need, home, is_second_half: half == 1 })
      expected[home] += need
    }

    if at == newcomer {
      slots.push(Slot { hold: at, need, home: none, is_second_half: false })
      if hold.demand.is_pair {
        slots.push(Slot { hold: at, need, home: none, is_second_half: true })
      }
    }
  }

  // The newcomer goes first, and then the longest. The sort is stable, so pairs stay together.
  slots.sort_by(slot => (slot.hold != newcomer, -slot.need))
  Search { slots, rooms: rack.capacities(), expected }
}

// A quick test that settles most hopeless cases, for the slots that have no piece yet. Lengths of a
// given size or more can only come from pieces of that size or more, which need enough rope for
// them, and enough whole lengths.
fn Search.might_fit(edit self) -> Bool {
  needs = @slots[@chosen.size..].map(slot => slot.need).sorted().reversed()
  rooms = @rooms.sorted().reversed()
  @steps += needs.size + rooms.size
  var total_need = 0, total_room = 0, long_enough = 0
  for at, need in needs {
    total_need += need
    while rooms.get(long_enough) is some(room) and room >= need {
      total_room += room
      long_enough += 1
    }

    if total_need > total_room { return false }

    // Counting is slow, and there's no need if there'd be enough with each piece a length short.
    is_last_of_size = needs.get(at + 1) != need
    if is_last_of_size and long_enough <= at and total_room < (at + 1 + long_enough) * need {
      @steps += long_enough
      if rooms[..long_enough].sum(room => room / need) <= at { return false }
    }
  }

  true
}

// The best piece for the next slot, out of those that rank after the one that was just rejected.
fn Search.next_piece(edit self, rack: Rack, after: Size?) -> Size? {
  @steps += 1
  if after is none and @slots[@chosen.size].home is some(home) and @fits(rack, home) { return home }

  // Without this, a bad early choice is only undone after every way of going on from it has failed.
  if not @might_fit() { return none }

  @steps += @rooms.size
  var best: Size? = none
  for piece in 0..@rooms.size {
    if not @fits(rack, piece) { continue }
    rank = @rank(rack, piece)
    if after is some(rejected) and rank <= @rank(rack, rejected) { continue }
    if best is some(leader) and @rank(rack, leader) <= rank { continue }
    best = piece
  }

  best
}

fn Search.fits(self, rack: Rack, piece: Size) -> Bool {
  slot = @slots[@chosen.size]
  if @rooms[piece] < slot.need { return false }
  not slot.is_second_half
    or rack.pieces[piece].batch == rack.pieces[@chosen[@chosen.size - 1]].batch
}

fn Search.rank(self, rack: Rack, piece: Size) -> Rank {
  slot = @slots[@chosen.size]
  spare = @rooms[piece] - @expected[piece] - slot.need
  Rank {
    is_away: slot.home != piece,
    displaces_others: spare < 0,
    misfit: spare.abs(),
    room: @rooms[piece],
    batch: rack.pieces[piece].batch,
  }
}

fn Search.choose(edit self, piece: Size) {
  slot = @slots[@chosen.size]
  @rooms[piece] -= slot.need
  if slot.home is some(home) { @expected[home] -= slot.need }
  @chosen.push(piece)
}

// Undoes the latest choice, and returns its piece.
fn Search.take_back(edit self) -> Size? {
  piece = try @chosen.pop()
  slot = @slots[@chosen.size]
  @rooms[piece] += slot.need
  if slot.home is some(home) { @expected[home] += slot.need }
  piece
}

fn Search.places(self, rack: Rack) -> List<Place> {
  claim result.size == rack.holds.size
  claim every slot in @slots { slot.hold < result.size and result[slot.hold] != :nowhere }

  var places = List.filled(rack.holds.size, Place.nowhere)
  for at, slot in @slots {
    places[slot.hold] = if slot.is_second_half {
      :two(@chosen[at - 1], @chosen[at])
    } else {
      :one(@chosen[at])
    }
  }

  places
}
