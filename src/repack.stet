// Makes room for an order by packing every reservation afresh, one piece at a time.
//
// On a nearly full rope, hardly any rope can go spare, so there are few ways to fill each piece.
// That settles most of the cases in which moving one length at a time gets nowhere.
import ./book { Demand }
import ./rack { Place, Rack }

pub type SearchResult = found(List<Place>) | impossible | gave_up

// The search calls itself for each piece and each length, so this keeps it within the stack.
const max_pieces_and_holds = 1000

type Packing {
  pieces: List<Size>,  // in the order that they're filled, which is batch by batch
  demands: List<Demand>,  // each different one, longest first
  left: List<Int>,  // for each demand, the lengths that have no piece yet
  chosen: List<List<Size>>,  // for each demand, the pieces of its other lengths
  tried: Set<(Size, List<Int>)> = Set(),  // each piece that's been started on, and what was left
  steps_left: Int,
}

// Looks for a place for the newcomer, which has none, and for every hold that has one now.
pub fn repack(rack: Rack, newcomer: Size, step_limit: Int) -> SearchResult {
  require newcomer < rack.holds.size
  claim if result is :found(places) {
    places.size == rack.holds.size and places[newcomer] != :nowhere
  }

  if rack.pieces.size + rack.holds.size > max_pieces_and_holds { return :gave_up }

  var counts = Map<Demand, Int>()
  for at, hold in rack.holds {
    if at == newcomer or hold.place != :nowhere {
      counts.get_or_insert(hold.demand, 0) += if hold.demand.is_pair { 2 } else { 1 }
    }
  }

  demands = counts.keys().sorted_by(demand => -Int(demand.length))
  var packing = Packing {
    pieces: List
      .filled_by(rack.pieces.size, at => Size(at))
      .sorted_by(at => (rack.pieces[at].batch[..], rack.pieces[at].length)),
    demands,
    left: demands.map(demand => counts.get(demand) else panic("it's one of the keys")),
    chosen: List.filled(demands.size, []),
    steps_left: step_limit,
  }

  spare = rack.capacities().sum() - counts.map((demand, count) => rack.need(demand) * count).sum()
  if packing.start_piece(rack, 0, spare) { return :found(packing.places(rack, newcomer)) }
  if packing.steps_left <= 0 { :gave_up } else { :impossible }
}

// Packs what's left into the pieces from this position on, which have `spare` more room than that.
fn Packing.start_piece(edit self, rack: Rack, position: Size, spare: Int) -> Bool {
  @steps_left -= @left.size
  piece = @pieces.get(position) else return @left.all(count => count == 0) and not @splits_a_pair()
  is_new_batch =
    position > 0 and rack.pieces[piece].batch != rack.pieces[@pieces[position - 1]].batch
  if is_new_batch and @splits_a_pair() { return false }
  if @tried.has((position, @left)) { return false }

  @tried.add((position, @left))
  @fill(rack, position, from: 0, room: rack.capacity(piece), spare: spare)
}

fn Packing.splits_a_pair(self) -> Bool {
  for at, demand in @demands {
    if demand.is_pair and @left[at] % 2 == 1 { return true }
  }

  false
}

// Tries each way to go on filling a piece, with the demands from `from` on.
fn Packing.fill(edit self, rack: Rack, position: Size, from: Size, room: Int, spare: Int) -> Bool {
  @steps_left -= 1 + @demands.size - from
  for at in from..@demands.size {
    if @steps_left <= 0 { return false }
    need = rack.need(@demands[at])
    if @left[at] == 0 or need > room { continue }

    @left[at] -= 1
    @chosen[at].push(@pieces[position])
    if @fill(rack, position, at, room - need, spare) { return true }
    _ = @chosen[at].pop()
    @left[at] += 1
  }

  room <= spare
    and not @has_a_single_for(rack, room)
    and @start_piece(rack, position + 1, spare - room)
}

// A single length that still fits might as well go here as on a later piece. Half of a pair can't
// be moved so freely.
fn Packing.has_a_single_for(self, rack: Rack, room: Int) -> Bool {
  for at, demand in reverse @demands {
    if rack.need(demand) > room { break }
    if @left[at] > 0 and not demand.is_pair { return true }
  }

  false
}

// A demand's pieces were chosen batch by batch, so each two in a row suit a pair.
fn Packing.places(take self, rack: Rack, newcomer: Size) -> List<Place> {
  claim result.size == rack.holds.size
  claim if newcomer < result.size { result[newcomer] != :nowhere }

  var chosen = take @chosen, places = List<Place>()
  for at, hold in rack.holds {
    if at != newcomer and hold.place == :nowhere {
      places.push(:nowhere)
      continue
    }

    edit pieces = chosen[@demands.find(hold.demand) else panic("every demand was counted")]
    first = pieces.remove(0)
    places.push(if hold.demand.is_pair { :two(first, pieces.remove(0)) } else { :one(first) })
  }

  places
}
