// What customers are owed, in terms of their orders and of the events that they're told about.
// Only claims use this, and it knows nothing of how the new choice works.
import ./book { Cut, Demand, Rope }
import ./events { Event, Opening }
import ./orders { Action, Order }

// A reservation that's on the books.
pub spec data Promise { name: Text, demand: Demand, has_rope: Bool }

// What the customer gets, without the news of other reservations and short pieces.
pub spec fn replies(events: [Event]) -> [Event] {
  events.filter(
    event => not (event is :moved(_, _) | :unsure(_) | :at_risk(_) | :found_short(_, _))
  )
}

// Each length is one whole cut of the length that was ordered, and a pair is from one batch.
pub spec fn is_as_ordered(lengths: [List<Cut>], demand: Demand, batches: [Text]) -> Bool {
  match lengths {
    [[cut]] => not demand.is_pair and cut.length == demand.length and cut.piece < batches.size
    [[a], [b]] => demand.is_pair
      and a.length == demand.length
      and b.length == demand.length
      and max(a.piece, b.piece) < batches.size
      and batches[a.piece] == batches[b.piece]
    else => false
  }
}

pub spec fn position_of(name: Str, promises: [Promise]) -> Int? {
  promises.find_where(promise => promise.name == name)
}

// An order gets just what it asks for, or a refusal and nothing else. A reservation that has rope
// is never refused.
pub spec fn is_served(
  action: Action,
  reply: [Event],
  promises: [Promise],
  batches: [Text],
) -> Bool {
  match action {
    :sell(_, demand) => reply is [:refused(_)]
      or (reply is [:supplied(lengths)] and is_as_ordered(lengths, demand, batches))
    :reserve(name, demand) => reply is [:refused(_)]
      or (reply is [:reserved(who, what, _)] and who == name and what == demand)
    :collect(name) => {
      at = position_of(name, promises) else return reply is [:refused(:no_reservation)]
      (reply is [:refused(_)] and not promises[at].has_rope)
        or (reply is [:supplied(lengths), :released(who)]
          and who == name
          and is_as_ordered(lengths, promises[at].demand, batches))
    }
    :cancel(name) => if position_of(name, promises) is none {
      reply is [:refused(:no_reservation)]
    } else {
      reply is [:released(who)] and who == name
    }
    :short(_, _) => reply.is_empty()
  }
}

// A reservation in the stock file has rope, unless the opening says NO ROPE or UNSURE of it.
pub spec fn opening_promises(stock: [Rope], opening: [Opening], rope: Size) -> [Promise] {
  stock[rope].reservations.map(each => Promise {
    name: each.name,
    demand: each.demand,
    has_rope: not opening.any(told => told.rope == rope and says_no_rope(told.event, each.name)),
  })
}

pub spec fn says_no_rope(event: Event, name: Str) -> Bool {
  match event {
    :moved(who, pieces) => who == name and pieces.is_empty()
    :unsure(who) => who == name
    else => false
  }
}

// A reservation that's accepted has rope, and it stands until its customer is told that it's ended.
pub spec fn promises_after(promises: [Promise], reply: [Event]) -> [Promise] {
  match reply.last() {
    some(:reserved(name, demand, _)) => promises + [Promise { name, demand, has_rope: true }]
    some(:released(name)) => if position_of(name, promises) is some(at) {
      promises.without(at)
    } else {
      promises
    }
    else => promises
  }
}

// One rope's reservations, after the orders that have an outcome so far.
pub spec fn standing(
  first: [Promise],
  rope: Size,
  orders: [Order],
  outcomes: [List<Event>],
) -> [Promise] {
  outcome = outcomes.last() else return first
  at = outcomes.size - 1
  before = standing(first, rope, orders, outcomes[..at])
  if orders.get(at)?.rope == rope { promises_after(before, replies(outcome)) } else { before }
}

// Each order with an outcome was served, given the stock file and what was promised before it.
pub spec fn are_all_served(
  stock: [Rope],
  opening: [Opening],
  orders: [Order],
  outcomes: [List<Event>],
) -> Bool {
  outcomes.size <= orders.size and every at, outcome in outcomes {
    rope = orders[at].rope
    rope < stock.size
      and is_served(
        orders[at].action,
        replies(outcome),
        standing(opening_promises(stock, opening, rope), rope, orders, outcomes[..at]),
        stock[rope].pieces.map(piece => piece.batch),
      )
  }
}
