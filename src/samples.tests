// Helpers that several modules' tests share.
import random
import ./book { Book, Demand }
import ./events { Event, Outcome }
import ./length { OrderedLength }
import ./new_way
import ./old_way
import ./orders { read_orders }
import ./rack { Place, Rack }

pub fn single(length: OrderedLength) -> Demand { Demand { length, is_pair: false } }
pub fn pair(length: OrderedLength) -> Demand { Demand { length, is_pair: true } }

// All the events of each order.
pub fn events_of(outcomes: [Outcome]) -> List<List<Event>> {
  outcomes.map(outcome => outcome.flat_map(answer => answer.events))
}

pub type Way = old_way | new_way

// What one side did. Only the new side has an opening and racks.
pub data Done {
  outcomes: List<List<Event>>,
  records: Text,  // as they'd be saved, without the first line
  opening: List<Event>,
  racks: List<Rack>,
}

// Follows orders for rope A, of which a cut wastes 5 cm, and a leftover under 2 m is scrap.
pub fn run(records: Str, orders: Str, way: Way = :new_way) -> Done {
  rope_line = "ROPE A 0.05 2.00\n"
  var book = Book.open(rope_line + records)
  stock = book.ropes()
  followed = match way {
    :new_way => new_way.follow(edit book, stock, read_orders(orders, stock))
    :old_way => new_way.Run {
      opening: [],
      outcomes: old_way.follow(edit book, read_orders(orders, stock)),
      racks: [],
    }
  }

  Done {
    outcomes: events_of(followed.outcomes),
    records: book.text().trim_prefix(rope_line),
    opening: followed.opening.map(each => each.event),
    racks: followed.racks,
  }
}

// Takes pieces such as "B1 20, B2 7.50". A cut wastes 5 cm, and a leftover under 2 m is scrap.
pub fn rack_of(pieces: Str) -> Rack {
  var records = "ROPE A 0.05 2\n"
  for at, piece in pieces.split(',').list() { records.add("REEL R{at} A {piece}\n") }
  Rack(Book.open(records).ropes()[0])
}

// Adds a hold and proposes a place for it, with the others left where they are.
pub fn try_hold(edit rack: Rack, demand: Demand, place: Place) -> Bool {
  places = rack.holds.map(hold => hold.place) + [place]
  _ = rack.add("H{rack.holds.size}", demand)
  rack.arrange(places)
}

// What a search proposes for one more demand, which is added to a copy of the rack.
pub fn room_for<R: Owned>(
  take rack: Rack,
  demand: Demand,
  search: fn(Rack, Size, Int) -> R,
  step_limit: Int = 1_000_000,
) -> R {
  var trial = rack
  newcomer = trial.add("new", demand)
  search(trial, newcomer, step_limit)
}

// Whether the pieces could be cut up into all of the demands. Tries every piece for every length.
pub fn can_pack<Batch: Equal>(
  lengths: [Int],
  batches: [Batch],
  trim: Int,
  demands: [Demand],
) -> Bool {
  demand = demands.first() else return true
  for a in 0..lengths.size {
    for b in 0..lengths.size {
      if batches[a] != batches[b] or b < a or (a != b and not demand.is_pair) { continue }
      var left = copy lengths
      left[a] -= demand.length + trim
      if demand.is_pair { left[b] -= demand.length + trim }
      if min(left[a], left[b]) >= -trim and can_pack(left, batches, trim, demands[1..]) {
        return true
      }
    }
  }

  false
}

// All the scrap that there will have been, once everything on the rack has been cut.
pub fn scrap_in_the_end(take rack: Rack) -> Int {
  var trial = rack
  while not trial.holds.is_empty() { _ = trial.cut(0) }
  trial.scrapped
}

pub fn every_place(rack: Rack, demand: Demand) -> List<Place> {
  var places = List<Place>()
  for a in 0..rack.pieces.size {
    if not demand.is_pair { places.push(:one(a)) }
    for b in 0..rack.pieces.size {
      if demand.is_pair { places.push(:two(a, b)) }
    }
  }

  places
}

// Half meters, some less a trim or so, make exact fits and leftovers near the limit common.
pub fn random_demand(edit rng: random.Rng) -> Demand {
  Demand { length: 50 * (1 + rng.below(10)) - 5 * rng.below(3), is_pair: rng.below(2) == 0 }
}

// Each hold that has been given a new place couldn't have kept its old one, and wouldn't make less
// scrap in any other, given where the rest are.
pub fn check_moves(before: [Place], rack: Rack) {
  for at, hold in rack.holds {
    if hold.place == before[at] { continue }
    for place in every_place(rack, hold.demand) {
      var trial = copy rack
      if not trial.arrange(rack.places_with(at, place)) { continue }
      expect place != before[at]
      expect scrap_in_the_end(trial) >= scrap_in_the_end(rack)
    }
  }
}

// Eight reels of one rope, with a reservation for each of these lengths. They're named from H0 on,
// and the first ones are tagged with the reels that have these numbers.
pub fn eight_reels(tags: [Int]) -> Text {
  stock_of(
    "65.75 75.95 89.08 57.72 36.46 53.63 65.75 58.68",
    [34, 25, 23, 11, 5, 11, 37, 24, 35, 29, 40, 8, 23, 9, 30, 18, 35, 28, 5, 30, 37],
    tags,
  )
}

// Where the first twenty are put if none is tagged, which leaves H20 unsure.
pub const first_twenty: List<Int> = [4, 5, 5, 3, 3, 3, 7, 3, 0, 6, 1, 7, 0, 7, 1, 2, 2, 6, 0, 2]

pub fn stock_of(reels: Str, reserved: [Int], tags: [Int]) -> Text {
  var records = "ROPE POLY12 0.05 2\n"
  for at, length in reels.words().list() { records.add("REEL R{at} POLY12 B41 {length}\n") }
  for at, length in reserved {
    records.add("RESERVED H{at} POLY12 {length} {tags.get(at).map(reel => "R{reel}") else ""}\n")
  }

  records
}
