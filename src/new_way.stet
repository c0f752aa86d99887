// Follows orders with the new choice. Each rope's rack decides, and the C module keeps the records.
part jobs, taking, proofs/jobs, proofs/new_way

import ./bench { Bench, benches_for }
import ./book { Book, Cut, Demand, Rope }
import ./choice
import ./events { Answer, Event, Opening, Outcome, Refusal, post }
import ./length { Length }
import ./one_move
import ./orders { Action, Item, Order, Verb }
import ./rack { Hold, Place, Rack, is_unreserved, load, room_taken }
import ./proposal { lack, propose, propose_without }
import ./search_limit { SearchLimit }
import ./service {
  Promise, are_all_owed, are_all_served, is_answered, is_as_ordered, is_owed, is_refusal,
  is_refused_whole, is_served, is_served_whole, is_taken, ledger_after, opening_promises,
  promises_after, replies, says_is_waiting, standing, standing_after,
}
import ./trades { without_trades }

// The waiting reservations are tried again after most orders, so a round of offers only has time
// for a few searches that give up.
const max_give_ups_per_round = 4

pub data Run { opening: List<Opening>, outcomes: List<Outcome>, racks: List<Rack> }

type Counter {
  rack: Rack,
  bench: Bench,
  limit: SearchLimit,
  events: List<Event> = [],
  // The reservations without rope for which the search couldn't tell whether there's room, oldest
  // first. A new order might take the rope that one needs, so none is accepted while there are any.
  unsure: Set<Text> = Set(),
}
  // No promise rests on rope that isn't there, however short the reels turn out to be.
  claim every piece in 0..@rack.pieces.size {
    is_run_out(@rack, @bench, piece, load(@rack.holds, piece, @rack.trim))
  }

// The piece is as long as its record, or else really has this much rope and an offcut besides.
spec fn is_run_out(rack: Rack, bench: Bench, piece: Size, promised: Int) -> Bool {
  promised == 0
    or bench.missing(piece) == 0
    or promised + rack.shortest_offcut <= rack.pieces[piece].length - bench.missing(piece)
}

// `stock` is what the book holds at the start. Tests give a `step_limit`, so that the search gives
// up even in a small shop.
pub fn follow(edit book: Book, stock: [Rope], orders: [Order], step_limit: Int? = none) -> Run {
  claim result.outcomes.size == orders.size
  claim are_all_served(stock, result.opening, orders, result.outcomes)

  var (counters, opening) = take_over(edit book, stock, orders, step_limit)
  var outcomes = List<Outcome>()
  for at, order in orders {
    invariant outcomes.size == at and are_all_served(stock, opening, orders, outcomes)

    // Between orders, the racks hold just what customers have been promised.
    invariant are_between_orders(counters, stock, ledger_after(stock, opening, outcomes))

    spec ledger = ledger_after(stock, opening, outcomes)
    outcome = serve_order(edit counters, order.action, proof_only(stock), proof_only(ledger))
    for answer in outcome {
      for event in answer.events { post(edit book, answer.rope, event) }
    }

    outcomes.push(outcome)
  }

  Run { opening, outcomes, racks: counters.map(counter => counter.rack) }
}

// `ledger` is what each rope's customers have been told.
fn serve_order(
  edit counters: [Counter],
  action: Action,
  stock: ProofOnly<List<Rope>>,
  ledger: ProofOnly<List<List<Promise>>>,
) -> Outcome {
  proved require are_between_orders(counters, stock, ledger)
  claim is_answered(action, result, ledger, stock)
  claim are_between_orders(counters, stock, standing_after(ledger, result))

  match action {
    :request(verb, items) => {
      [item] = items else return serve_job(edit counters, verb, items, stock, ledger)
      [counters[item.rope].serve(verb, item, proof_only(ledger[item.rope]))]
    }
    :take_piece(rope, piece) => [counters[rope].serve_take(rope, piece, proof_only(ledger[rope]))]
    :short(rope, piece, _) => {
      edit counter = counters[rope]
      if counter.measure(piece) { counter.rehouse(counter.rack.places()) }
      [counter.answer(rope)]
    }
  }
}

// Opens a counter for each rope.
fn take_over(
  edit book: Book,
  stock: [Rope],
  orders: [Order],
  step_limit: Int?,
) -> (List<Counter>, List<Opening>) {
  claim result.0.size == stock.size and every rope, counter in result.0 {
    is_between_orders(counter, stock[rope])
      and are_backed_by(opening_promises(stock, result.1, rope), counter.rack.holds)
  }

  var counters = List<Counter>(), opening = List<Opening>()
  for rope, bench in benches_for(orders, stock.size) {
    invariant counters.size == rope and every done, counter in counters {
      is_between_orders(counter, stock[done])
        and are_backed_by(opening_promises(stock, opening, done), counter.rack.holds)
    }

    var counter = Counter(stock[rope], bench, step_limit)
    events = replace(edit counter.events, [])
    for event in events { post(edit book, rope, event) }
    opening.append(events.map(event => Opening { rope, event }))
    counters.push(counter)
  }

  (counters, opening)
}

// Takes over the reservations in the records. Nobody has run out the pieces that they're tagged
// with, so that comes first, or a sale could take the rope that one of them turns out to need.
fn Counter.new(rope: Rope, take bench: Bench, step_limit: Int? = none) -> Counter {
  claim batches_of(result.rack) == rope.pieces.map(piece => piece.batch)
  claim are_reservations_of(rope, result.rack.holds)
  claim every hold in result.rack.holds {
    hold.place != :nowhere or result.events.any(event => says_is_waiting(event, hold.name))
  }

  var counter = Counter { rack: Rack(rope), bench, limit: SearchLimit(step_limit) }
  for done, reservation in rope.reservations {
    invariant counter.rack.holds.size == done and every at, hold in counter.rack.holds {
      hold.name == rope.reservations[at].name and hold.demand == rope.reservations[at].demand
    }

    at = counter.rack.add(reservation.name, reservation.demand)
    if not reservation.pieces.is_empty() {
      counter.try_tags(at, Place.from_pieces(reservation.pieces))
    }
  }

  counter.house_waiting(rope.reservations.map(each => Place.from_pieces(each.pieces)))
  for at, hold in counter.rack.holds {
    invariant every done in counter.rack.holds[..at] {
      done.place != :nowhere or counter.events.any(event => says_is_waiting(event, done.name))
    }

    pieces = hold.place.pieces()
    if pieces.is_empty() or pieces != rope.reservations[at].pieces {
      counter.events.push(counter.news_of(hold))
    }
  }

  counter
}

// A reservation keeps the pieces that it's tagged with if they'll really do. The old module doesn't
// tag reservations, and may have cut into one that was tagged.
fn Counter.try_tags(edit self, at: Size, tags: Place) {
  claim is_quiet(old self, self) and are_kept(old @rack.holds, @rack.holds)

  places = @rack.places_with(at, tags)
  while @run_out(places, at) is some((piece, shortfall)) { @write_down(piece, shortfall) }
  _ = @rack.arrange(places)
}

// Follows an order for one item. `promises` is what customers have been told.
fn Counter.serve(edit self, verb: Verb, item: Item, promises: ProofOnly<List<Promise>>) -> Answer {
  proved require @events.is_empty() and are_backed_by(promises, @rack.holds)
  claim @events.is_empty() and batches_of(@rack) == batches_of(old @rack)
  claim result.rope == item.rope
  claim is_served(verb, item, replies(result.events), promises, batches_of(@rack))
  claim are_backed_by(promises_after(promises, replies(result.events)), @rack.holds)

  @act(verb, item) catch reason { @events.push(:refused(reason)) }
  @answer(item.rope)
}

fn Counter.answer(edit self, rope: Size) -> Answer {
  Answer { rope, events: replace(edit @events, []) }
}

fn Counter.act(edit self, verb: Verb, item: Item) {
  Item { name, demand, .. } = item
  match verb {
    :sell => @cut(@admit(name, demand))
    :reserve => @confirm(@admit(name, demand))
    :collect => {
      at = @find(name)
      @secure(at)
      @cut(at)
      @events.push(:released(name))
      if not @unsure.is_empty() { @rehouse(@rack.places()) }
    }
    :cancel => {
      @rack.remove(@find(name))
      @events.push(:released(name))
      @rehouse(@rack.places())
    }
  }
}

fn Counter.find(self, name: Str) -> Size {
  @rack.holds.find_where(hold => hold.name == name) else fail Refusal.no_reservation
}

fn Counter.confirm(edit self, at: Size) {
  require at < @rack.holds.size and @rack.holds[at].place != :nowhere

  hold = @rack.holds[at]
  @events.push(:reserved(hold.name, hold.demand, hold.place.pieces()))
}

// Every cut of an ordered length comes through here, and warns of each other unsure reservation.
fn Counter.cut(edit self, at: Size) {
  claim @rack.holds == (old @rack.holds).without(at) and batches_of(@rack) == batches_of(old @rack)
  claim replies(@events).last() is some(event)
    and replies(@events) == replies(old @events) + [event]
  claim replies(@events).last() is some(:supplied(lengths))
    and is_as_ordered(lengths, (old @rack.holds)[at].demand, batches_of(@rack))

  name = @rack.holds[at].name
  @events.push(:supplied(@rack.cut(at).map(cut => [cut])))
  for other in @unsure {
    if other != name { @events.push(:at_risk(other)) }
  }
}

// Returns whether the piece had to be written down.
fn Counter.measure(edit self, piece: Size) -> Bool {
  claim is_quiet(old self, self) and are_kept(old @rack.holds, @rack.holds)
  claim is_same_rope(old self, self)

  shortfall = @bench.measure(piece) else return false
  @write_down(piece, shortfall)
  true
}

fn Counter.write_down(edit self, piece: Size, shortfall: Length) {
  proved require is_harmless(@rack, @bench, piece, shortfall)
  claim is_quiet(old self, self) and are_kept(old @rack.holds, @rack.holds)

  @rack.write_down(piece, shortfall)
  @events.push(:found_short(piece, shortfall))
}

// Adds a hold with rope that's really there, or else adds nothing. If a piece turns out short on
// the way, the reservations that are waiting are tried again first.
fn Counter.admit(edit self, name: Str, demand: Demand) -> Size {
  claim is_quiet(old self, self)
  claim if fails { are_kept(old @rack.holds, @rack.holds) }
  claim if succeeds {
    result == (old @rack.holds).size
      and @rack.holds[result].place != :nowhere
      and are_kept(old @rack.holds + [Hold { name, demand, place: :nowhere }], @rack.holds)
  }

  loop {
    invariant is_quiet(old self, self) and are_kept(old @rack.holds, @rack.holds)

    if not @unsure.is_empty() { fail Refusal.in_doubt }
    before = @rack.places()
    at = @rack.add(name, demand)
    is_placed = @try_to_place(at, @limit.full(@rack)) catch reason {
      @rack.remove(at)
      fail reason
    }

    if is_placed {
      @note_changes(before, @unsure)
      return at
    }

    @rack.remove(at)
    @rehouse(before)
  }
}

// Makes sure that a reservation has rope that's really there.
fn Counter.secure(edit self, at: Size) {
  claim if fails { (old @rack.holds)[at].place == :nowhere }
  claim is_quiet(old self, self) and are_kept(old @rack.holds, @rack.holds)

  loop {
    invariant is_quiet(old self, self) and are_kept(old @rack.holds, @rack.holds)

    before = @rack.places()
    is_placed = @try_to_place(at, @limit.full(@rack)) catch reason {
      if reason != :gave_up { @rule_out(@rack.holds[at].name) }
      fail reason
    }

    if is_placed {
      @note_changes(before, @unsure)
      return
    }

    @rehouse(before)
  }
}

// A reservation's own collection has shown that there's no room for it.
fn Counter.rule_out(edit self, name: Str) {
  if @settle(name) { @events.push(:no_rope(name)) }
}

// Ends any doubt about a reservation, and returns whether there was one.
fn Counter.settle(edit self, name: Str) -> Bool {
  was_unsure = @unsure.has(name)
  if was_unsure { @unsure.retain(other => other != name) }
  was_unsure
}

fn Counter.rehouse(edit self, before: [Place]) {
  claim is_quiet(old self, self) and are_kept(old @rack.holds, @rack.holds)
  claim is_same_rope(old self, self)

  were_unsure = @unsure
  @house_waiting(before)
  @note_changes(before, were_unsure)
}

// Finds rope for the holds that have none, oldest first, as far as that's possible. `before` has
// the places that the owner last knew of.
fn Counter.house_waiting(edit self, before: [Place]) {
  claim is_quiet(old self, self) and are_kept(old @rack.holds, @rack.holds)
  claim is_same_rope(old self, self)

  while not @offer_rope_to_waiting() {}
  @undo_trades(before)
}

// Making room for one order trades no equal lengths, but the moves for several can add up to that.
fn Counter.undo_trades(edit self, before: [Place]) {
  claim is_quiet(old self, self) and are_kept(old @rack.holds, @rack.holds)
  claim is_same_rope(old self, self)

  now = @rack.places()
  places = without_trades(@rack.holds, before, now)
  if places != now and not @move_to(places, none) { panic("no piece has more on it than it had") }
}

// One round of offers. Returns false if it has to start again, because a piece turned out short, or
// because the moves for one reservation have left room for an older one.
fn Counter.offer_rope_to_waiting(edit self) -> Bool {
  claim is_quiet(old self, self) and are_kept(old @rack.holds, @rack.holds)
  claim is_same_rope(old self, self)

  @unsure = Set()
  var hopeless = List<Demand>(), doubtful = List<Demand>()
  var most_room = 0  // that one move can make. It's only kept up to date once there's a doubt.
  for at in 0..@rack.holds.size {
    if @rack.holds[at].place != :nowhere { continue }

    // Searching is slow, and there's no more hope for a larger demand than for a smaller one.
    hold = @rack.holds[at]
    demand = hold.demand
    if hopeless.any(smaller => includes(demand, smaller)) { continue }
    is_passed_over = doubtful.any(smaller => includes(demand, smaller))
      or (doubtful.size >= max_give_ups_per_round and not needs_no_search(@rack, demand, most_room))
    if is_passed_over {
      if lack(@rack, demand) is none { @unsure.add(hold.name) } else { hopeless.push(demand) }
      continue
    }

    is_placed = @try_to_place(at, @limit.rationed(@rack)) catch reason {
      if reason == :gave_up {
        @unsure.add(hold.name)
        doubtful.push(demand)
        @limit.note_give_up()
        most_room = one_move.most_room(@rack)
      } else {
        hopeless.push(demand)
      }

      continue
    }

    if not is_placed { return false }
    if doubtful.is_empty() { continue }

    most_room = one_move.most_room(@rack)
    for older in @rack.holds[..at] {
      is_waiting_single = older.place == :nowhere and not older.demand.is_pair
      if is_waiting_single and needs_no_search(@rack, older.demand, most_room) { return false }
    }
  }

  true
}

// Whether the demand fits as things stand, or is a single length that one move would fit.
fn needs_no_search(rack: Rack, demand: Demand, most_room: Int) -> Bool {
  rack.need(demand) <= most_room
    and (not demand.is_pair or choice.best_place(rack, demand) is not none)
}

fn includes(larger: Demand, smaller: Demand) -> Bool {
  larger.length >= smaller.length and (larger.is_pair or not smaller.is_pair)
}

// Returns false if a piece turned out short, in which case that's written down and nothing is
// placed. The pieces are run out first, so that no sound reservation moves onto a short reel.
fn Counter.try_to_place(edit self, at: Size, step_limit: Int) -> Bool {
  claim if fails { (old @rack.holds)[at].place == :nowhere }
  claim if succeeds and result { @rack.holds[at].place != :nowhere }
  claim is_quiet(old self, self) and are_kept(old @rack.holds, @rack.holds)
  claim is_same_rope(old self, self)

  @move_to(propose(@rack, at, step_limit), at)
}

// The same, for places that have been proposed. `at` is a hold to run out even if it stays put.
fn Counter.move_to(edit self, places: [Place], at: Size?) -> Bool {
  proved require places.size == @rack.holds.size
  claim is_quiet(old self, self) and are_kept(old @rack.holds, @rack.holds)
  claim is_same_rope(old self, self)
  claim if result {
    every each, hold in @rack.holds { hold.place == places[each] }
  }

  if @run_out(places, at) is some((piece, shortfall)) {
    @write_down(piece, shortfall)
    return false
  }

  if not @rack.arrange(places) { panic("the proposed places break the rack's rules") }
  true
}

// Runs out the pieces of this hold and of each that would move. Returns the first that's short.
fn Counter.run_out(edit self, places: [Place], at: Size?) -> (Size, Length)? {
  proved require places.size == @rack.holds.size
  claim if result is some((piece, shortfall)) { is_harmless(@rack, @bench, piece, shortfall) }
  claim if result is none {
    every piece in 0..@rack.pieces.size { is_ready(old self, places, piece) }
  }

  claim if result is none { identical(self, old self) }

  for other, place in places {
    invariant identical(self, old self)
    invariant every piece in 0..@rack.pieces.size {
      is_ready(old self, places, piece)
        or every done in 0..other { not moves_onto(@rack, places, done, piece) }
    }

    if other != at and place == @rack.holds[other].place { continue }
    for half, piece in place.pieces() {
      invariant identical(self, old self)
      invariant every done in place.pieces()[..half] { is_ready(old self, places, done) }

      if run_out_piece(edit @bench, @rack, places, piece) is some(shortfall) {
        return (piece, shortfall)
      }
    }
  }

  prove every piece in 0..@rack.pieces.size { is_ready(old self, places, piece) } by {
    load_grows_only_by_moves(@rack, places, piece)
  }

  none
}

// Unrolls a piece past all that it would be promised for, and far enough to see that the rest is
// worth keeping.
fn run_out_piece(edit bench: Bench, rack: Rack, places: [Place], piece: Size) -> Length? {
  proved require places.size == rack.holds.size

  distance = promised(rack, places, piece) + rack.shortest_offcut
  bench.run_out(piece, rack.pieces[piece].length, distance)
}

fn promised(rack: Rack, places: [Place], piece: Size) -> Int {
  proved require places.size == rack.holds.size
  claim result == load_with(rack, places, piece)

  var total = 0
  for at, place in places {
    if place.is_on(piece) {
      total += rack.need(rack.holds[at].demand) * place.pieces().count(each => each == piece)
    }
  }

  total
}

// Reports each hold that has moved, or that has gone from one kind of waiting to the other.
fn Counter.note_changes(edit self, before: [Place], were_unsure: Set<Text>) {
  claim is_quiet(old self, self)

  for at, place in before {
    hold = @rack.holds[at]
    is_new_kind = place == :nowhere and @unsure.has(hold.name) != were_unsure.has(hold.name)
    if hold.place != place or is_new_kind { @events.push(@news_of(hold)) }
  }
}

fn Counter.news_of(self, hold: Hold) -> Event {
  if hold.place != :nowhere { return :moved(hold.name, hold.place.pieces()) }
  if @unsure.has(hold.name) { :unsure(hold.name) } else { :no_rope(hold.name) }
}
