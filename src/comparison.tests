import random
import ./book { Books, Cut, Demand, Reservation }
import ./events { Answer, Event, Refusal }
import ./orders { Item, Verb }
import ./random_shops/generators {
  Files, busy_rope, crowded_rope, overbooked_rope, random_items, random_rope, shop_of,
  shop_with_jobs,
}
import ./samples { can_pack, events_of, single, try_hold }

test "books that don't add up are refused" {
  book = Book.open("ROPE A 0 0\nREEL R A B 10")
  expect audited_totals(book, book.ropes(), [1000]).size == 1
  expect audited_totals(book, book.ropes(), [999]) fails Unbalanced { rope: "A" }
}

test "records that differ from the rack are noticed" {
  var book = Book.open("ROPE A 0 0\nREEL R A B 10")
  rack = Rack(book.ropes()[0])
  expect agree(rack, book.ropes()[0], book.totals(0))
  if each(true, false) {
    book.write_down(0, 0, 1)
  } else {
    book.reserve(0, "GULL", Demand { length: 1, is_pair: false })
  }

  expect not agree(rack, book.ropes()[0], book.totals(0))
}

test "records with the right lengths are noticed if a cut or a tag was booked wrongly" {
  var book = Book.open("ROPE A 0 0\nREEL R A B 10\nREEL S A B 10"), rack = Rack(book.ropes()[0])
  expect try_hold(edit rack, single(100), :one(0)) and try_hold(edit rack, single(200), :one(0))
  _ = rack.cut(1)

  (trim, tag) = each((0, 0), (1, 0), (0, 1))
  book.cut(0, Cut { piece: 0, length: 200 - trim, trim })
  book.reserve(0, "H0", single(100))
  book.tag(0, "H0", [tag])
  expect agree(rack, book.ropes()[0], book.totals(0)) == (trim == 0 and tag == 0)
}

test "a run stops if the C module's totals add up, but aren't the rack's" {
  Books.totals.answer_next(Totals { sold: 1, scrapped: 0, remaining: 999 })
  expect compare("ROPE A 0 0\nREEL R A B 10", "") fails Unbalanced { rope: "A" }
}

// What an order asks of one rope.
type Step =
  | sell(Text, Demand)
  | take_piece(Size)
  | reserve(Text, Demand)
  | collect(Text)
  | cancel(Text)
  | short(piece: Size, shortfall: Int)

fn step_for(verb: Verb, item: Item) -> Step {
  match verb {
    :sell => :sell(item.name, item.demand)
    :reserve => :reserve(item.name, item.demand)
    :collect => :collect(item.name)
    :cancel => :cancel(item.name)
  }
}

// Each order for one rope, with what a side did about it.
fn history(comparison: Comparison, side: Side, rope: Size) -> List<(Step, List<Event>)> {
  var steps = List<(Step, List<Event>)>()
  for at, order in comparison.orders {
    for number, answer in side.outcomes[at] {
      step: Step = match order.action {
        :request(verb, items) => step_for(verb, items[number])
        :take_piece(_, piece) => :take_piece(piece)
        :short(_, piece, shortfall) => :short(piece, shortfall)
      }

      if answer.rope == rope { steps.push((step, answer.events)) }
    }
  }

  steps
}

fn opening_events(comparison: Comparison, rope: Size) -> List<Event> {
  comparison.opening.filter(each => each.rope == rope).map(each => each.event)
}

// A reservation, and the piece for each of its lengths. It has none if it's waiting, or on the old
// side.
data Promise { demand: Demand, pieces: List<Size> }

fn Promise.has_rope(self) -> Bool { not @pieces.is_empty() }

// One real rope, which has been short from the start, and what each customer has been told.
type Shop {
  rope: Rope,
  real: List<Int>,
  booked: List<Int>,             // more than the real length, until a shortfall is found
  promises: Map<Text, Promise>,  // oldest first
  unsure: Set<Text> = Set(),
  sold: Int = 0,
  scrapped: Int = 0,
}

fn Shop.new(comparison: Comparison, number: Size) -> Shop {
  rope = comparison.stock[number]
  var real: List<Int> = rope.pieces.map(piece => Int(piece.length))
  for order in comparison.orders {
    if order.action is :short(its_rope, piece, shortfall) and its_rope == number {
      real[piece] -= shortfall
    }
  }

  Shop {
    rope,
    real,
    booked: rope.pieces.map(piece => Int(piece.length)),
    promises: Map.of(rope.reservations, each => (each.name, promise_in(each))),
  }
}

fn promise_in(reservation: Reservation) -> Promise {
  Promise { demand: reservation.demand, pieces: reservation.pieces }
}

fn Shop.apply(edit self, event: Event) {
  match event {
    :supplied(lengths) => for cut in lengths.join([]) {
      // A cut that leaves rope behind has to pay its whole trim.
      @real[cut.piece] -= Int(cut.length) + cut.trim + cut.stub
      @booked[cut.piece] -= Int(cut.length) + cut.trim + cut.stub
      expect @real[cut.piece] >= 0
      expect cut.trim == @rope.trim or (@real[cut.piece] == 0 and cut.stub == 0)
      @sold += cut.length
      @scrapped += Int(cut.trim) + cut.stub
    }
    :reserved(name, demand, pieces) => @promises[name] = Promise { demand, pieces }
    :moved(name, pieces) => {
      expect not pieces.is_empty()
      @retag(name, pieces)
      @unsure.retain(other => other != name)
    }
    :no_rope(name) => {
      @retag(name, [])
      @unsure.retain(other => other != name)
    }
    :unsure(name) => {
      @retag(name, [])
      @unsure.add(name)
    }
    :released(name) => {
      @promises.retain((other, _) => other != name)
      @unsure.retain(other => other != name)
    }
    :found_short(piece, shortfall) => @booked[piece] -= shortfall
    :refused(_) | :at_risk(_) => {}
  }
}

fn Shop.retag(edit self, name: Str, pieces: [Size]) {
  @promises[name] = Promise { demand: @demand_of(name), pieces }
}

fn Shop.demand_of(self, name: Str) -> Demand {
  (@promises.get(name) else panic("it's reserved")).demand
}

fn Shop.batches(self) -> List<Text> { @rope.pieces.map(piece => copy piece.batch) }

fn Shop.reserved_total(self) -> Int { @promises.values().sum(promise => promise.demand.total()) }

// The reservations that are held on this piece.
fn Shop.held_on(self, piece: Size) -> List<Text> {
  @promises.filter_map((name, promise) => if promise.pieces.has(piece) {
    some(copy name)
  } else {
    none
  })
}

fn Shop.ordered(self, step: Step) -> Demand {
  match step {
    :sell(_, demand) => demand
    :take_piece(piece) => single(@real[piece])
    :collect(name) => @demand_of(name)
    else => panic("only a sale or a collection is supplied")
  }
}

// The reservations whose pieces could really be cut up into all that's promised from them.
fn Shop.sound_promises(self) -> List<Text> {
  var left = copy @real
  for _, Promise { demand, pieces } in @promises {
    for piece in pieces { left[piece] -= Int(demand.length) + @rope.trim }
  }

  @promises.filter_map((name, promise) => {
    is_sound = promise.has_rope() and promise.pieces.all(piece => left[piece] >= -Int(@rope.trim))
    if is_sound { some(copy name) } else { none }
  })
}

// Whether the real rope could supply this as well as the named reservations, however they moved.
fn Shop.has_room(self, demand: Demand, names: [Text]) -> Bool {
  demands = names.map(name => @demand_of(name)) + [demand]
  can_pack(@real, @batches(), @rope.trim, demands.sorted_by(each => -each.total()))
}

// A reservation only goes without rope if there's no room for it beside those that had rope
// already, and the older ones that have just been given some.
fn Shop.check_waiting(self, had_rope: [Text]) {
  expect @unsure.is_empty()
  var ahead = had_rope.filter(name => @promises.has(name))
  for name, Promise { demand, pieces } in @promises {
    if pieces.is_empty() { expect not @has_room(demand, ahead) } else { ahead.push_unique(name) }
  }
}

// The stock file's reservations whose tags are good by the real rope, beside older ones like that.
fn Shop.well_tagged(self) -> List<Reservation> {
  var left = copy @real, kept = List<Reservation>()
  for each in @rope.reservations {
    var trial = copy left
    for piece in each.pieces { trial[piece] -= Int(each.demand.length) + @rope.trim }
    batches = Set.of(each.pieces.map(piece => @rope.pieces[piece].batch))
    if batches.size == 1 and trial.all(length => length >= -Int(@rope.trim)) {
      left = trial
      kept.push(each)
    }
  }

  kept
}

// A reservation whose rope is really there keeps some, and only moves to make room for another.
fn Shop.take_over(edit self, opening: [Event]) {
  for event in opening { @apply(event) }
  kept = @well_tagged()
  sound = @sound_promises()
  expect kept.all(each => sound.has(each.name))
  if sound.size == kept.size {
    expect kept.all(each => @promises.get(each.name) == promise_in(each))
  }

  @check_waiting(kept.map(each => each.name))
}

fn Shop.totals(self) -> Totals {
  Totals { sold: @sold, scrapped: @scrapped, remaining: @real.sum() }
}

// The saved stock has the rope that's really left, and each promise just as it was made. Pieces are
// compared by name, since those that are used up have gone.
fn Shop.check_saved(self, saved: Rope) {
  expect (saved.name, saved.trim, saved.shortest_offcut)
    == (@rope.name, @rope.trim, @rope.shortest_offcut)

  var left = List<(Text, Text, Int)>()
  for at, piece in @rope.pieces {
    if @real[at] > 0 { left.push((piece.name, piece.batch, @real[at])) }
  }

  expect saved.pieces.map(piece => (piece.name, piece.batch, Int(piece.length))) == left
  expect saved.reservations.map(each => (each.name, each.demand, names_of(each.pieces, saved)))
    == @promises.map((name, promise) => (name, promise.demand, names_of(promise.pieces, @rope)))
}

fn names_of(pieces: [Size], rope: Rope) -> List<Text> {
  pieces.map(piece => copy rope.pieces[piece].name)
}

// Each length is one whole cut, and a pair is from one batch.
fn Shop.check_as_ordered(self, lengths: [List<Cut>], demand: Demand) {
  expect lengths.size == if demand.is_pair { 2 } else { 1 }
  expect lengths.all(cuts => cuts.size == 1 and cuts[0].length == demand.length)
  expect Set.of(lengths.map(cuts => @rope.pieces[cuts[0].piece].batch)).size == 1
}

// On either side, the piece is measured, and its customer gets all that's really left or nothing.
// Returns the reason for a refusal.
fn Shop.check_take(self, piece: Size, events: [Event]) -> Refusal? {
  shortfall = @booked[piece] - @real[piece]
  if shortfall > 0 { expect events[0] == :found_short(piece, shortfall) }

  replies = events.filter(
    event => not (event is :found_short(_, _) | :moved(_, _) | :no_rope(_) | :unsure(_))
  )
  expect (replies == [:refused(:used_up)]) == (@real[piece] == 0)
  if replies is [:refused(reason)] {
    // Only a shortfall can change anything.
    expect events.size == 1 or events[0] is :found_short(_, _)
    return reason
  }

  expect replies == [:supplied([[Cut { piece, length: @real[piece] }]])]
  expect events.last() == replies[0]
  none
}

// Whether the real rope could supply all who have rope, however they moved, without this piece.
fn Shop.can_spare(self, piece: Size) -> Bool {
  var rest = copy @real
  rest[piece] = 0
  demands = @sound_promises().map(name => @demand_of(name)).sorted_by(each => -each.total())
  can_pack(rest, @batches(), @rope.trim, demands)
}

fn check_new_side(comparison: Comparison, rope: Size) {
  var shop = Shop(comparison, rope)
  shop.take_over(opening_events(comparison, rope))
  for (step, events) in history(comparison, comparison.new_side, rope) {
    // No promise rests on rope that isn't there, even one that came from the stock file.
    sound = shop.sound_promises()
    expect shop.promises.all((name, promise) => not promise.has_rope() or sound.has(name))

    if step is :take_piece(piece) {
      reason = shop.check_take(piece, events)
      if reason != :used_up {
        expect reason == if shop.can_spare(piece) { none } else { some(Refusal.reserved) }
      }

      if shop.held_on(piece).is_empty() {
        expect not events.any(event => event is :moved(_, _) | :no_rope(_))
      }
    }

    for event in events {
      if event is :supplied(lengths) { shop.check_as_ordered(lengths, shop.ordered(step)) }
      shop.apply(event)
    }

    is_refused = events.any(event => event is :refused(_))
    still_sound = shop.sound_promises()
    for name in sound {
      is_ended = step == :collect(name) or step == :cancel(name)
      expect if is_ended { not is_refused } else { still_sound.has(name) }
    }

    shop.check_waiting(sound)
    if is_refused and step is :sell(_, demand) | :reserve(_, demand) {
      expect not shop.has_room(demand, sound)
    }

    if step is :reserve(name, _) { expect is_refused != still_sound.has(name) }
    if step is :sell(_, demand) {
      expect is_refused != events.any(event => event is :supplied(_))

      // A single length isn't refused while a piece that nobody has reserved could supply it.
      for piece, length in shop.real {
        is_free = shop.held_on(piece).is_empty()
        expect not (is_refused and is_free and not demand.is_pair and length >= demand.length)
      }
    }
  }

  expect comparison.new_side.totals[rope] == shop.totals()
  shop.check_saved(Book.open(comparison.new_records).ropes()[rope])
}

fn check_old_side(comparison: Comparison, rope: Size) {
  var shop = Shop(comparison, rope)
  for (step, events) in history(comparison, comparison.old_side, rope) {
    // It never refuses an order that the real totals cover, with the waste between a pair's
    // lengths.
    is_refused = events.any(event => event is :refused(_))
    if is_refused and step is :sell(_, demand) | :reserve(_, demand) {
      expect shop.real.sum() - shop.reserved_total()
        < demand.total() + shop.rope.trim + shop.rope.shortest_offcut
    }

    if step is :sell(_, _) {
      expect is_refused != events.any(event => event is :supplied(_))
    }

    if step is :take_piece(piece) and shop.check_take(piece, events) != :used_up {
      expect is_refused == (shop.booked.sum() - shop.booked[piece] < shop.reserved_total())
    }

    for event in events {
      if event is :supplied(lengths) {
        demand = shop.ordered(step)
        expect lengths.size == if demand.is_pair { 2 } else { 1 }
        expect lengths.all(cuts => cuts.sum(cut => cut.length) == demand.length)
      }

      shop.apply(event)
    }
  }

  expect comparison.old_side.totals[rope] == shop.totals()
}

test "the rules hold for the real rope, however short the reels turn out" (seed: u64) {
  var rng = random.new(seed)
  ropes = List.filled_by(5, at => random_rope(edit rng, "K{at}"))
  comparison = shop_of(edit rng, ropes).run()
  for rope in 0..ropes.size {
    check_new_side(comparison, rope)
    check_old_side(comparison, rope)
  }
}

test "a piece is taken whole, just when the real rope can spare it" (seed: u64) {
  var rng = random.new(seed)
  var ropes = List.filled_by(5, at => random_rope(edit rng, "K{at}"))
  for at, edit rope in ropes { rope.add_takes(edit rng, "K{at}") }
  comparison = shop_of(edit rng, ropes).run()
  for rope in 0..ropes.size {
    check_new_side(comparison, rope)
    check_old_side(comparison, rope)
  }
}

test "the real rope decides which of the stock file's reservations keep theirs" (seed: u64) {
  var rng = random.new(seed)
  ropes = List.filled_by(5, at => overbooked_rope(edit rng, "K{at}"))
  comparison = shop_of(edit rng, ropes).run()
  for rope in 0..ropes.size { check_new_side(comparison, rope) }
}

test "each rope fares just as it would in a shop of its own" (seed: u64) {
  var rng = random.new(seed)
  ropes = List.filled_by(3, at => random_rope(edit rng, "K{at}"))
  together = shop_of(edit rng, ropes).run()
  for number, files in ropes {
    alone = files.run()
    rope = together.stock.find_where(each => each.name == "K{number}") else panic("it's in stock")
    expect together.stock[rope] == alone.stock[0] and together.measured[rope] == alone.measured[0]
    expect opening_events(together, rope) == opening_events(alone, 0)
    expect history(together, together.old_side, rope) == history(alone, alone.old_side, 0)
    expect history(together, together.new_side, rope) == history(alone, alone.new_side, 0)
  }
}

// No reservation that was last said to have no rope could be fitted beside those that have some.
// One that's unsure could at least be met if nothing else were reserved, as far as anyone knows.
fn Shop.check_no_rope(self) {
  sound = @sound_promises()
  for name, Promise { demand, pieces } in @promises {
    if @unsure.has(name) {
      expect can_pack(@booked, @batches(), @rope.trim, [demand])
    } else if pieces.is_empty() {
      expect not @has_room(demand, sound)
    }
  }
}

// The reservations that have no rope, oldest first.
fn Shop.waiting(self) -> List<Text> {
  @promises.filter_map((name, promise) => if promise.has_rope() { none } else { some(copy name) })
}

// The reservations without rope that the real rope has room for.
fn Shop.hopeful(self) -> List<Text> {
  sound = @sound_promises()
  @waiting().filter(name => @has_room(@demand_of(name), sound))
}

// The names in the warnings that these events begin with. There must be no others.
fn warnings_in(events: [Event]) -> List<Text> {
  names = events.filter_map(event => if event is :at_risk(name) { some(copy name) } else { none })
  expect events[..names.size].all(event => event is :at_risk(_))
  names
}

// A cut warns of everyone whose room it takes. In fact it warns of just those who are unsure, and a
// take warns of nobody, so it mustn't take anyone's room.
fn Shop.check_cut(self, step: Step, cut: Event, warnings: [Text]) {
  var after = copy self
  after.apply(cut)
  if step is :collect(name) { after.apply(:released(name)) }
  still_hopeful = after.hopeful()
  expect @hopeful().all(name => still_hopeful.has(name) or warnings.has(name))
  expect warnings == @waiting().filter(name => @unsure.has(name) and step is not :take_piece(_))
}

// Whether every reservation that has rope or is unsure is for longer lengths than this.
fn Shop.is_too_short_for_all(self, length: Int) -> Bool {
  @promises.all(
    (name, promise) => length < promise.demand.length
      or (not promise.has_rope() and not @unsure.has(name))
  )
}

// Checks what the owner is told about the reservations that have no rope.
fn check_news(comparison: Comparison) {
  var shop = Shop(comparison, 0)
  for event in opening_events(comparison, 0) { shop.apply(event) }
  shop.check_no_rope()
  for (step, events) in history(comparison, comparison.new_side, 0) {
    lengths = copy shop.real
    is_new_order = match step {
      :sell(_, _) | :reserve(_, _) => true
      :take_piece(piece) => shop.check_take(piece, events) != :used_up
      else => false
    }

    for at, event in events {
      if event is :supplied(_) { shop.check_cut(step, event, warnings_in(events[at + 1..])) }

      // Nothing is repeated, and nobody loses their rope.
      if event is :unsure(name) {
        expect shop.waiting().has(name) and not shop.unsure.has(name)
      }

      if event is :no_rope(name) { expect shop.unsure.has(name) }
      shop.apply(event)
    }

    shop.check_no_rope()
    if not events.any(event => event is :supplied(_)) {
      expect not events.any(event => event is :at_risk(_))
    }

    if step is :take_piece(piece) and shop.is_too_short_for_all(lengths[piece]) {
      expect not is_new_order or events.last() is some(:supplied(_))
    } else if is_new_order {
      expect events.has(:refused(:in_doubt)) == not shop.unsure.is_empty()
    }

    if step is :take_piece(piece) and events.has(:refused(:reserved)) {
      expect not shop.can_spare(piece)
    }
  }

  shop.check_saved(Book.open(comparison.new_records).ropes()[0])
}

test "the owner is told the truth, however soon the search gives up" (seed: u64) {
  var rng = random.new(seed)
  files = crowded_rope(edit rng)
  for step_limit in [0, 5, 15, 40] { check_news(files.run(step_limit)) }
}

test "a take spoils no reservation, however soon the search gives up" (seed: u64) {
  var rng = random.new(seed)
  var files = crowded_rope(edit rng)
  files.add_takes(edit rng)
  for step_limit in [0, 5, 15, 40] { check_news(files.run(step_limit)) }
}

test "a doubt only holds up the take of an offcut that a reservation could use" (seed: u64) {
  var rng = random.new(seed)
  var files = crowded_rope(edit rng)
  files.add_taken_offcuts(edit rng)
  for step_limit in [0, 15] { check_news(files.run(step_limit)) }
}

fn refusal_in(answer: Answer) -> Refusal? {
  if answer.events.last() is some(:refused(reason)) { reason } else { none }
}

// One item is blamed. The real rope has room for those before it, and none for it beside them.
fn check_blame(shops: [Shop], items: [Item], answers: [Answer]) {
  expect answers.count(answer => refusal_in(answer) != :with_job) == 1
  var trials = copy shops, ahead = shops.map(shop => shop.sound_promises())
  for at, item in items {
    reason = refusal_in(answers[at]) else panic("the job was refused")
    if reason is :gave_up | :in_doubt { return }

    Item { name, rope, demand } = item
    has_room = ahead[rope].has(name) or trials[rope].has_room(demand, ahead[rope])
    expect has_room == (reason == :with_job)
    if reason is :reserved | :earlier_items {
      expect (reason == :earlier_items) == items[..at].any(earlier => earlier.rope == rope)
    }

    if not has_room { return }
    trials[rope].promises[name] = Promise { demand, pieces: [] }
    ahead[rope].push_unique(name)
  }
}

// Applies one item's events. It gets just what it asked for, or nothing if it's refused.
fn Shop.check_item(edit self, verb: Verb, item: Item, answer: Answer) {
  was_held = @promises.has(item.name)
  for at, event in answer.events {
    if event is :supplied(lengths) {
      @check_as_ordered(lengths, item.demand)
      @check_cut(step_for(verb, item), event, warnings_in(answer.events[at + 1..]))
    }

    @apply(event)
  }

  is_served = refusal_in(answer) is none
  is_cut = is_served and verb is :sell | :collect
  expect answer.events.count(event => event is :supplied(_)) == if is_cut { 1 } else { 0 }
  expect @promises.has(item.name) == if is_served { verb == :reserve } else { was_held }
  if is_served and verb == :reserve { expect @sound_promises().has(item.name) }
  if is_served and verb is :sell | :reserve { expect @unsure.is_empty() }
  if refusal_in(answer) == :in_doubt { expect not @unsure.is_empty() }
}

fn check_request(edit shops: List<Shop>, verb: Verb, items: [Item], answers: [Answer]) {
  before = copy shops
  refusals = answers.filter_map(answer => refusal_in(answer))
  expect answers.map(answer => answer.rope) == items.map(item => item.rope)
  for at, item in items { shops[item.rope].check_item(verb, item, answers[at]) }
  for rope, shop in shops {
    sound = shop.sound_promises()
    for name in before[rope].sound_promises() {
      expect sound.has(name) or (refusals.is_empty() and items.any(item => item.name == name))
    }
  }

  if refusals.is_empty() { return }
  expect refusals.size == items.size
  expect not items.all(item => before[item.rope].sound_promises().has(item.name))
  for rope, shop in shops {
    expect shop.real == before[rope].real
    if shop.booked == before[rope].booked { expect shop.promises == before[rope].promises }
  }

  if refusals.has(:no_reservation) {
    expect refusals.all(reason => reason == :no_reservation)
    expect not items.any(item => before[item.rope].promises.has(item.name))
  } else {
    check_blame(before, items, answers)
  }
}

// Follows the new side on the real rope, with all of the ropes together.
fn check_jobs(comparison: Comparison) {
  var shops = List.filled_by(comparison.stock.size, rope => Shop(comparison, rope))
  for each in comparison.opening { shops[each.rope].apply(each.event) }
  for at, order in comparison.orders {
    answers = comparison.new_side.outcomes[at]
    match order.action {
      :request(verb, items) => check_request(edit shops, verb, items, answers)
      :take_piece(rope, _) | :short(rope, _, _) => for event in answers[0].events {
        shops[rope].apply(event)
      }
    }

    for answer in answers {
      shops[answer.rope].check_no_rope()
      shops[answer.rope].check_none_one_move_away()
    }
  }

  for rope, saved in Book.open(comparison.new_records).ropes() {
    expect comparison.new_side.totals[rope] == shops[rope].totals()
    shops[rope].check_saved(saved)
  }
}

test "a job is served whole if the real rope has room, and otherwise changes nothing" (seed: u64) {
  var rng = random.new(seed)
  files = shop_with_jobs(edit rng)
  comparison = files.run()
  check_jobs(comparison)
  for rope in 0..comparison.stock.size { check_old_side(comparison, rope) }
  check_jobs(files.run(step_limit: 0))
}

test "jobs keep the rules, however soon the search gives up" (seed: u64) {
  var rng = random.new(seed)
  files = crowded_rope(edit rng, has_jobs: true)
  for step_limit in [0, 5, 15, 40] { check_jobs(files.run(step_limit)) }
}

test "a job is placed just as its items would be, if they were reserved in turn" (seed: u64) {
  var rng = random.new(seed)
  stock = List.filled_by(3, at => random_rope(edit rng, "K{at}")).flat_map(rope => rope.stock)
  items = random_items(edit rng)

  // A job's items are placed in the order of their ropes, whose digit is each item's second byte.
  var orders = List<Text>()
  for at, item in items.sorted_by(item => item[1]) { orders.push("reserve J{at} {item}") }

  step_limit = if rng.below(2) == 0 { some(0) } else { none }
  job = Files { stock, orders: ["reserve J {items.join(" ")}"] }.run(step_limit)
  apart = Files { stock, orders }.run(step_limit)
  if apart.new_side.outcomes.find_where(answers => refusal_in(answers[0]) is not none) is some(at) {
    expect job.new_side.outcomes[0].find_where(answer => refusal_in(answer) != :with_job) == at
    expect job.new_records == Files { stock, orders: [] }.run(step_limit).new_records
  } else {
    // The saved stocks only differ in that the job's lines all have its one name.
    var renamed = copy apart.new_records
    for at in 0..items.size { renamed = renamed.replace(" J{at} ", " J ") }
    expect job.new_records == renamed
  }
}

// One length, and the piece that it's to be cut from.
data Tag { length: Int, piece: Size, is_single: Bool = true }

fn Shop.tags(self) -> List<Tag> {
  @promises.values().flat_map(promise => {
    Promise { demand, pieces } = promise
    pieces.map(piece => Tag { length: demand.length, piece, is_single: not demand.is_pair })
  })
}

// The scrap from cutting all of these, as far as anyone knows, or none if they don't fit.
fn Shop.scrap_from(self, tags: [Tag]) -> Int? {
  var left = copy @booked, scrap = 0
  for at, tag in tags {
    if left[tag.piece] < tag.length { return none }
    rest = left[tag.piece] - tag.length
    is_kept = rest - @rope.trim >= @rope.shortest_offcut
      or tags[at + 1..].any(later => later.piece == tag.piece)
    waste = if is_kept { min(rest, @rope.trim) } else { rest }
    left[tag.piece] = rest - waste
    scrap += waste
  }

  scrap
}

// The fewest moves that give a single length a piece, if one is enough, and then the least scrap.
// Tries every move of a single length that fits, and then every piece.
fn Shop.easiest_way(self, length: Int) -> (Int, Int)? {
  tags = @tags()
  var layouts: List<(Int, List<Tag>)> = [(0, tags)]
  var ways = List<(Int, Int)>()
  for at, tag in tags {
    for piece in 0..@booked.size {
      var moved = copy tags
      moved[at].piece = piece
      if tag.is_single and @scrap_from(moved) is not none { layouts.push((1, moved)) }
    }
  }

  for (moves, layout) in layouts {
    for piece in 0..@booked.size {
      if @scrap_from(layout + [Tag { length, piece }]) is some(scrap) { ways.push((moves, scrap)) }
    }
  }

  ways.min()
}

// Leaves the shop as the order finds it when it seeks room, and returns who that's for, unless it's
// for several.
fn Shop.seeker(edit self, step: Step, events: [Event]) -> (Text, Demand)? {
  for event in events {
    if event is :found_short(_, _) { @apply(event) }
  }

  match step {
    :sell(name, demand) | :reserve(name, demand) => (name, demand)
    :take_piece(piece) => {
      if not @unsure.is_empty() { return none }
      [name] = @held_on(piece) else return none
      @booked[piece] = 0
      @apply(:no_rope(name))
      (name, @demand_of(name))
    }
    :cancel(ended) => {
      @apply(:released(ended))
      [name] = @waiting() else return none
      (name, @demand_of(name))
    }
    :collect(_) | :short(_, _) => none
  }
}

// If one move is enough, or none, the order makes no more than that, and leaves the least scrap.
fn Shop.check_one_move(self, step: Step, events: [Event]) {
  var shop = copy self
  (seeker, demand) = shop.seeker(step, events) else return
  if demand.is_pair or events.has(:refused(:in_doubt)) { return }
  (fewest, least_scrap) = shop.easiest_way(demand.length) else return

  var moves = 0
  for event in events {
    if event is :moved(name, _) and name != seeker { moves += 1 }
    if event is :moved(_, _) | :no_rope(_) | :reserved(_, _, _) { shop.apply(event) }
    if event is :supplied([[cut]]) and step is :sell(_, _) {
      shop.apply(:reserved(seeker, demand, [cut.piece]))
    }
  }

  expect not events.any(event => event is :refused(_))
  expect moves == fewest and shop.scrap_from(shop.tags()) == least_scrap
}

// No single length is left waiting if one move would give it rope.
fn Shop.check_none_one_move_away(self) {
  singles = @waiting().map(name => @demand_of(name)).filter(demand => not demand.is_pair)
  if singles.map(demand => demand.length).min() is some(shortest) {
    expect @easiest_way(shortest) is none
  }
}

test "if one move is enough, the best one is made, however soon the search gives up" (seed: u64) {
  var rng = random.new(seed)
  files = busy_rope(edit rng, has_jobs: false)
  for step_limit in [0, 300] {
    comparison = files.run(step_limit)
    var shop = Shop(comparison, 0)
    for event in opening_events(comparison, 0) { shop.apply(event) }
    shop.check_none_one_move_away()
    for (step, events) in history(comparison, comparison.new_side, 0) {
      shop.check_one_move(step, events)
      for event in events { shop.apply(event) }
      shop.check_none_one_move_away()
    }
  }
}

// Whether a single length has come onto a piece that an equal one has left for another.
fn Shop.has_traded_since(self, before: Shop) -> Bool {
  var arrived = List<Promise>(), left = List<Promise>()
  for name, Promise { demand, pieces } in @promises {
    earlier = before.promises.get(name).map(promise => promise.pieces) else []
    if pieces.size != 1 or pieces == earlier { continue }
    arrived.push(Promise { demand, pieces })
    left.push(Promise { demand, pieces: earlier })
  }

  arrived.any(place => left.has(place))
}

// Applies the events. There's no trade among the moves that are reported together.
fn Shop.check_no_trades(edit self, events: [Event]) {
  var before = copy self
  for event in events {
    @apply(event)
    if event is :found_short(_, _) | :supplied(_) | :released(_) { before = self }
    expect not @has_traded_since(before)
  }
}

test "making room never moves a length onto a piece that an equal one leaves" (seed: u64) {
  var rng = random.new(seed)
  files = busy_rope(edit rng, has_jobs: true)
  for step_limit in [0, 100, 3000] {
    comparison = files.run(step_limit)
    var shop = Shop(comparison, 0)
    shop.check_no_trades(opening_events(comparison, 0))
    for events in events_of(comparison.new_side.outcomes) { shop.check_no_trades(events) }
  }
}
