// Follows orders by the C module's totals, and its choice of where to cut.
import ./bench { Bench, benches_for }
import ./book { Book, Cut, Demand }
import ./events { Answer, Event, Outcome, Refusal, post }
import ./orders { Item, Order, Verb }

type Counter { rope: Size, shortest_offcut: Int, bench: Bench, events: List<Event> = [] }

// Returns each order's outcome, which has been posted to the book.
pub fn follow(edit book: Book, orders: [Order]) -> List<Outcome> {
  stock = book.ropes()
  var counters = List<Counter>(), outcomes = List<Outcome>()
  for rope, bench in benches_for(orders, stock.size) {
    counters.push(Counter { rope, shortest_offcut: stock[rope].shortest_offcut, bench })
  }

  for order in orders {
    outcomes.push(match order.action {
      :request(verb, items) => items.map(item => counters[item.rope].serve(edit book, verb, item))
      :take_piece(rope, piece) => [counters[rope].serve_take(edit book, piece)]
      :short(rope, piece, _) => {
        counters[rope].measure(edit book, piece)
        [counters[rope].answer()]
      }
    })
  }

  outcomes
}

fn Counter.serve(edit self, edit book: Book, verb: Verb, item: Item) -> Answer {
  @act(edit book, verb, item) catch reason { @record(edit book, :refused(reason)) }
  @answer()
}

fn Counter.serve_take(edit self, edit book: Book, piece: Size) -> Answer {
  @sell_whole(edit book, piece) catch reason { @record(edit book, :refused(reason)) }
  @answer()
}

fn Counter.measure(edit self, edit book: Book, piece: Size) {
  if @bench.measure(piece) is some(shortfall) { @record(edit book, :found_short(piece, shortfall)) }
}

fn Counter.answer(edit self) -> Answer { Answer { rope: @rope, events: replace(edit @events, []) } }

fn Counter.act(edit self, edit book: Book, verb: Verb, item: Item) {
  match verb {
    :sell => @supply(edit book, item.demand, is_reserved: false)
    :reserve => {
      @check_total(book, item.demand)
      @record(edit book, :reserved(item.name, item.demand, []))
    }
    :collect => {
      demand = book.reservation(@rope, item.name) else fail Refusal.no_reservation
      @supply(edit book, demand, is_reserved: true)
      @record(edit book, :released(item.name))
    }
    :cancel => {
      if book.reservation(@rope, item.name) is none { fail Refusal.no_reservation }
      @record(edit book, :released(item.name))
    }
  }
}

// Like any sale, it has to be covered by the unreserved total.
fn Counter.sell_whole(edit self, edit book: Book, piece: Size) {
  @measure(edit book, piece)
  length = book.length(@rope, piece)
  if length == 0 { fail Refusal.used_up }
  @check_total(book, Demand { length, is_pair: false })
  @record(edit book, :supplied([[Cut { piece, length }]]))
}

fn Counter.record(edit self, edit book: Book, take event: Event) {
  post(edit book, @rope, event)
  @events.push(event)
}

fn Counter.check_total(self, book: Book, demand: Demand) {
  if book.totals(@rope).remaining < demand.total() { fail Refusal.not_enough }
  if book.unreserved(@rope) < demand.total() { fail Refusal.reserved }
}

// If a chosen piece turns out short, nothing is cut, and the module chooses again.
fn Counter.supply(edit self, edit book: Book, demand: Demand, is_reserved: Bool) {
  loop {
    if not is_reserved { @check_total(book, demand) }
    lengths = book.old_choice(@rope, demand)
    if lengths.is_empty() { fail Refusal.not_enough }
    found_short = @run_out(book, lengths.join([])) else {
      @record(edit book, :supplied(lengths))
      return
    }

    @record(edit book, found_short)
  }
}

// Each piece is unrolled past its cuts, far enough to see that the rest is worth keeping.
fn Counter.run_out(edit self, book: Book, cuts: [Cut]) -> Event? {
  var distances = Map<Size, Int>()
  for cut in cuts {
    distances.get_or_insert(cut.piece, @shortest_offcut) += Int(cut.length) + cut.trim + cut.stub
  }

  for piece, distance in distances {
    if @bench.run_out(piece, book.length(@rope, piece), distance) is some(shortfall) {
      return :found_short(piece, shortfall)
    }
  }

  none
}
