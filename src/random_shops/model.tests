// A slow, plain model of a shop. It replays what a side reported on the real rope, and answers
// questions by trying every arrangement. It shares no logic with the code that it checks.
import ../book { Demand, Reservation, Rope, Totals }
import ../comparison { Comparison, Side }
import ../events { Event }
import ../orders { Item, Verb }
import ../samples { can_pack, single }

// What an order asks of one rope.
pub type Step =
  | sell(Text, Demand)
  | take_piece(Size)
  | reserve(Text, Demand)
  | collect(Text)
  | cancel(Text)
  | short(piece: Size, shortfall: Int)

pub fn step_for(verb: Verb, item: Item) -> Step {
  match verb {
    :sell => :sell(item.name, item.demand)
    :reserve => :reserve(item.name, item.demand)
    :collect => :collect(item.name)
    :cancel => :cancel(item.name)
  }
}

// Each order for one rope, with what a side did about it.
pub fn history(comparison: Comparison, side: Side, rope: Size) -> List<(Step, List<Event>)> {
  var steps = List<(Step, List<Event>)>()
  for at, order in comparison.orders {
    for number, answer in side.outcomes[at] {
      step: Step = match order.action {
        :request(verb, items) => step_for(verb, items[number])
        :take_piece(_, piece) => :take_piece(piece)
        :short(_, piece, shortfall) => :short(piece, shortfall)
      }

      if answer.rope == rope { steps.push((step, answer.events)) }
    }
  }

  steps
}

pub fn opening_events(comparison: Comparison, rope: Size) -> List<Event> {
  comparison.opening.filter(each => each.rope == rope).map(each => each.event)
}

// A reservation, and the piece for each of its lengths. It has none if it's waiting, or on the old
// side.
pub data Promise { demand: Demand, pieces: List<Size> }

pub fn Promise.has_rope(self) -> Bool { not @pieces.is_empty() }

pub fn promise_in(reservation: Reservation) -> Promise {
  Promise { demand: reservation.demand, pieces: reservation.pieces }
}

// One real rope, which has been short from the start, and what each customer has been told.
pub data Shop {
  rope: Rope,
  real: List<Int>,
  booked: List<Int>,             // more than the real length, until a shortfall is found
  promises: Map<Text, Promise>,  // oldest first
  unsure: Set<Text> = Set(),
  sold: Int = 0,
  scrapped: Int = 0,
}

pub fn Shop.new(comparison: Comparison, number: Size) -> Shop {
  rope = comparison.stock[number]
  var real: List<Int> = rope.pieces.map(piece => Int(piece.length))
  for order in comparison.orders {
    if order.action is :short(its_rope, piece, shortfall) and its_rope == number {
      real[piece] -= shortfall
    }
  }

  Shop {
    rope,
    real,
    booked: rope.pieces.map(piece => Int(piece.length)),
    promises: Map.of(rope.reservations, each => (each.name, promise_in(each))),
  }
}

pub fn Shop.apply(edit self, event: Event) {
  match event {
    :supplied(lengths) => for cut in lengths.join([]) {
      // A cut that leaves rope behind has to pay its whole trim.
      @real[cut.piece] -= Int(cut.length) + cut.trim + cut.stub
      @booked[cut.piece] -= Int(cut.length) + cut.trim + cut.stub
      expect @real[cut.piece] >= 0
      expect cut.trim == @rope.trim or (@real[cut.piece] == 0 and cut.stub == 0)
      @sold += cut.length
      @scrapped += Int(cut.trim) + cut.stub
    }
    :reserved(name, demand, pieces) => @promises[name] = Promise { demand, pieces }
    :moved(name, pieces) => {
      expect not pieces.is_empty()
      @retag(name, pieces)
      @unsure.retain(other => other != name)
    }
    :no_rope(name) => {
      @retag(name, [])
      @unsure.retain(other => other != name)
    }
    :unsure(name) => {
      @retag(name, [])
      @unsure.add(name)
    }
    :released(name) => {
      @promises.retain((other, _) => other != name)
      @unsure.retain(other => other != name)
    }
    :found_short(piece, shortfall) => @booked[piece] -= shortfall
    :refused(_) | :at_risk(_) => {}
  }
}

fn Shop.retag(edit self, name: Str, pieces: [Size]) {
  @promises[name] = Promise { demand: @demand_of(name), pieces }
}

pub fn Shop.demand_of(self, name: Str) -> Demand {
  (@promises.get(name) else panic("it's reserved")).demand
}

pub fn Shop.ordered(self, step: Step) -> Demand {
  match step {
    :sell(_, demand) => demand
    :take_piece(piece) => single(@real[piece])
    :collect(name) => @demand_of(name)
    else => panic("only a sale or a collection is supplied")
  }
}

pub fn Shop.batches(self) -> List<Text> { @rope.pieces.map(piece => copy piece.batch) }

pub fn Shop.totals(self) -> Totals {
  Totals { sold: @sold, scrapped: @scrapped, remaining: @real.sum() }
}

pub fn Shop.reserved_total(self) -> Int {
  @promises.values().sum(promise => promise.demand.total())
}

// The reservations that are held on this piece.
pub fn Shop.held_on(self, piece: Size) -> List<Text> {
  @promises.filter_map((name, promise) => if promise.pieces.has(piece) {
    some(copy name)
  } else {
    none
  })
}

// The reservations that have no rope, oldest first.
pub fn Shop.waiting(self) -> List<Text> {
  @promises.filter_map((name, promise) => if promise.has_rope() { none } else { some(copy name) })
}

// The reservations whose pieces could really be cut up into all that's promised from them.
pub fn Shop.sound_promises(self) -> List<Text> {
  var left = copy @real
  for _, Promise { demand, pieces } in @promises {
    for piece in pieces { left[piece] -= Int(demand.length) + @rope.trim }
  }

  @promises.filter_map((name, promise) => {
    is_sound = promise.has_rope() and promise.pieces.all(piece => left[piece] >= -Int(@rope.trim))
    if is_sound { some(copy name) } else { none }
  })
}

// Whether the real rope could supply this as well as the named reservations, however they moved.
pub fn Shop.has_room(self, demand: Demand, names: [Text]) -> Bool {
  demands = names.map(name => @demand_of(name)) + [demand]
  can_pack(@real, @batches(), @rope.trim, demands.sorted_by(each => -each.total()))
}

// The reservations without rope that the real rope has room for.
pub fn Shop.hopeful(self) -> List<Text> {
  sound = @sound_promises()
  @waiting().filter(name => @has_room(@demand_of(name), sound))
}

// Whether the real rope could supply all who have rope, however they moved, without this piece.
pub fn Shop.can_spare(self, piece: Size) -> Bool {
  var rest = copy @real
  rest[piece] = 0
  demands = @sound_promises().map(name => @demand_of(name)).sorted_by(each => -each.total())
  can_pack(rest, @batches(), @rope.trim, demands)
}

// Whether every reservation that has rope or is unsure is for longer lengths than this.
pub fn Shop.is_too_short_for_all(self, length: Int) -> Bool {
  @promises.all(
    (name, promise) => length < promise.demand.length
      or (not promise.has_rope() and not @unsure.has(name))
  )
}

// The stock file's reservations whose tags are good by the real rope, beside older ones like that.
pub fn Shop.well_tagged(self) -> List<Reservation> {
  var left = copy @real, kept = List<Reservation>()
  for each in @rope.reservations {
    var trial = copy left
    for piece in each.pieces { trial[piece] -= Int(each.demand.length) + @rope.trim }
    batches = Set.of(each.pieces.map(piece => @rope.pieces[piece].batch))
    if batches.size == 1 and trial.all(length => length >= -Int(@rope.trim)) {
      left = trial
      kept.push(each)
    }
  }

  kept
}

// Whether a single length has come onto a piece that an equal one has left for another.
pub fn Shop.has_traded_since(self, before: Shop) -> Bool {
  var arrived = List<Promise>(), left = List<Promise>()
  for name, Promise { demand, pieces } in @promises {
    earlier = before.promises.get(name).map(promise => promise.pieces) else []
    if pieces.size != 1 or pieces == earlier { continue }
    arrived.push(Promise { demand, pieces })
    left.push(Promise { demand, pieces: earlier })
  }

  arrived.any(place => left.has(place))
}

// One length, and the piece that it's to be cut from.
pub data Tag { length: Int, piece: Size, is_single: Bool = true }

pub fn Shop.tags(self) -> List<Tag> {
  @promises.values().flat_map(promise => {
    Promise { demand, pieces } = promise
    pieces.map(piece => Tag { length: demand.length, piece, is_single: not demand.is_pair })
  })
}

// The scrap from cutting all of these, as far as anyone knows, or none if they don't fit.
pub fn Shop.scrap_from(self, tags: [Tag]) -> Int? {
  var left = copy @booked, scrap = 0
  for at, tag in tags {
    if left[tag.piece] < tag.length { return none }
    rest = left[tag.piece] - tag.length
    is_kept = rest - @rope.trim >= @rope.shortest_offcut
      or tags[at + 1..].any(later => later.piece == tag.piece)
    waste = if is_kept { min(rest, @rope.trim) } else { rest }
    left[tag.piece] = rest - waste
    scrap += waste
  }

  scrap
}

// The fewest moves that give a single length a piece, if one is enough, and then the least scrap.
// Tries every move of a single length that fits, and then every piece.
pub fn Shop.easiest_way(self, length: Int) -> (Int, Int)? {
  tags = @tags()
  var layouts: List<(Int, List<Tag>)> = [(0, tags)]
  var ways = List<(Int, Int)>()
  for at, tag in tags {
    for piece in 0..@booked.size {
      var moved = copy tags
      moved[at].piece = piece
      if tag.is_single and @scrap_from(moved) is not none { layouts.push((1, moved)) }
    }
  }

  for (moves, layout) in layouts {
    for piece in 0..@booked.size {
      if @scrap_from(layout + [Tag { length, piece }]) is some(scrap) { ways.push((moves, scrap)) }
    }
  }

  ways.min()
}
