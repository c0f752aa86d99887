// What customers are owed, in terms of their orders and of the events that they're told about.
// Only claims use this, and it knows nothing of how the new choice works.
import ./book { Cut, Demand, Rope }
import ./events { Answer, Event, Opening, Outcome }
import ./orders { Action, Item, Order, Verb }

// A reservation that's on the books.
pub spec data Promise { name: Text, demand: Demand, has_rope: Bool }

// What the customer gets, without the news of other reservations and short pieces.
pub spec fn replies(events: [Event]) -> [Event] {
  events.filter(
    event => not (event is :moved(_, _)
      | :no_rope(_)
      | :unsure(_)
      | :at_risk(_)
      | :found_short(_, _))
  )
}

// Each length is one whole cut of the length that was ordered, and a pair is from one batch.
pub spec fn is_as_ordered(lengths: [List<Cut>], demand: Demand, batches: [Text]) -> Bool {
  match lengths {
    [[cut]] => not demand.is_pair and cut.length == demand.length and cut.piece < batches.size
    [[a], [b]] => demand.is_pair
      and a.length == demand.length
      and b.length == demand.length
      and max(a.piece, b.piece) < batches.size
      and batches[a.piece] == batches[b.piece]
    else => false
  }
}

pub spec fn position_of(name: Str, promises: [Promise]) -> Int? {
  promises.find_where(promise => promise.name == name)
}

// An item gets just what it asks for, or a refusal and nothing else. A reservation that has rope
// is never refused.
pub spec fn is_served(
  verb: Verb,
  item: Item,
  reply: [Event],
  promises: [Promise],
  batches: [Text],
) -> Bool {
  Item { name, demand, .. } = item
  match verb {
    :sell => reply is [:refused(_)]
      or (reply is [:supplied(lengths)] and is_as_ordered(lengths, demand, batches))
    :reserve => reply is [:refused(_)]
      or (reply is [:reserved(who, what, _)] and who == name and what == demand)
    :collect => {
      at = position_of(name, promises) else return reply is [:refused(:no_reservation)]
      (reply is [:refused(_)] and not promises[at].has_rope)
        or (reply is [:supplied(lengths), :released(who)]
          and who == name
          and is_as_ordered(lengths, promises[at].demand, batches))
    }
    :cancel => if position_of(name, promises) is none {
      reply is [:refused(:no_reservation)]
    } else {
      reply is [:released(who)] and who == name
    }
  }
}

// Whoever takes a piece gets one length from that very piece with no scrap, or else a refusal.
pub spec fn is_taken(piece: Size, reply: [Event]) -> Bool {
  reply is [:refused(_)]
    or (reply is [:supplied([[cut]])]
      and cut.piece == piece
      and cut.length > 0
      and cut.trim == 0
      and cut.stub == 0)
}

// A reservation in the stock file has rope, unless the opening says NO ROPE or UNSURE of it.
pub spec fn opening_promises(stock: [Rope], opening: [Opening], rope: Int) -> [Promise] {
  stock[rope].reservations.map(each => Promise {
    name: each.name,
    demand: each.demand,
    has_rope: not opening.any(told => told.rope == rope and says_is_waiting(told.event, each.name)),
  })
}

pub spec fn says_is_waiting(event: Event, name: Str) -> Bool {
  match event {
    :no_rope(who) | :unsure(who) => who == name
    else => false
  }
}

// A reservation that's accepted has rope, and it stands until its customer is told that it's ended.
pub spec fn promises_after(promises: [Promise], reply: [Event]) -> [Promise] {
  match reply.last() {
    some(:reserved(name, demand, _)) => promises + [Promise { name, demand, has_rope: true }]
    some(:released(name)) => if position_of(name, promises) is some(at) {
      promises.without(at)
    } else {
      promises
    }
    else => promises
  }
}

// One rope's reservations, after these answers.
pub spec fn standing(first: [Promise], rope: Int, answers: [Answer]) -> [Promise] {
  claim if every each in answers { each.rope != rope or is_refusal(each) } { result == first }

  answer = answers.last() else return first
  before = standing(first, rope, answers[..answers.size - 1])
  if answer.rope == rope { promises_after(before, replies(answer.events)) } else { before }
}

// A ledger has each rope's reservations.
pub spec fn standing_after(ledger: [List<Promise>], answers: [Answer]) -> [List<Promise>] {
  range_list(0, ledger.size).map(rope => standing(ledger[rope], rope, answers))
}

pub spec fn ledger_after(
  stock: [Rope],
  opening: [Opening],
  outcomes: [Outcome],
) -> [List<Promise>] {
  claim result.size == stock.size

  outcome = outcomes.last()
    else return range_list(0, stock.size).map(rope => opening_promises(stock, opening, rope))

  standing_after(ledger_after(stock, opening, outcomes[..outcomes.size - 1]), outcome)
}

// Each item was served from its own rope, given what was promised before it.
pub spec fn is_each_served(
  verb: Verb,
  items: [Item],
  answers: [Answer],
  ledger: [List<Promise>],
  stock: [Rope],
) -> Bool {
  answers.size == items.size and every at, item in items {
    answers[at].rope == item.rope
      and item.rope < min(stock.size, ledger.size)
      and is_served(
        verb,
        item,
        replies(answers[at].events),
        standing(ledger[item.rope], item.rope, answers[..at]),
        stock[item.rope].pieces.map(piece => piece.batch),
      )
  }
}

pub spec fn is_refusal(answer: Answer) -> Bool { replies(answer.events) is [:refused(_)] }

// A reservation can always be canceled, and can be collected if it has rope.
pub spec fn is_owed(verb: Verb, name: Str, promises: [Promise]) -> Bool {
  position_of(name, promises) is some(at)
    and (verb == :cancel or (verb == :collect and promises[at].has_rope))
}

// Every item is refused, which never happens if they're all owed.
pub spec fn is_refused_whole(
  verb: Verb,
  items: [Item],
  answers: [Answer],
  ledger: [List<Promise>],
) -> Bool {
  answers.size == items.size
    and (every answer in answers { is_refusal(answer) })
    and not are_all_owed(verb, items, ledger)
}

pub spec fn are_all_owed(verb: Verb, items: [Item], ledger: [List<Promise>]) -> Bool {
  every item in items {
    item.rope < ledger.size and is_owed(verb, item.name, ledger[item.rope])
  }
}

pub spec fn is_served_whole(
  verb: Verb,
  items: [Item],
  answers: [Answer],
  ledger: [List<Promise>],
  stock: [Rope],
) -> Bool {
  is_each_served(verb, items, answers, ledger, stock)
    and every answer in answers { not is_refusal(answer) }
}

// A job is served whole or not at all.
pub spec fn is_answered(
  action: Action,
  answers: [Answer],
  ledger: [List<Promise>],
  stock: [Rope],
) -> Bool {
  match action {
    :request(verb, items) if items.size > 1 => is_served_whole(verb, items, answers, ledger, stock)
      or is_refused_whole(verb, items, answers, ledger)
    :request(verb, items) => is_each_served(verb, items, answers, ledger, stock)
    :take_piece(rope, piece) =>
      answers is [answer] and answer.rope == rope and is_taken(piece, replies(answer.events))
    :short(rope, _, _) =>
      answers is [answer] and answer.rope == rope and replies(answer.events).is_empty()
  }
}

// Each order with an outcome was served, given the stock file and what was promised before it.
pub spec fn are_all_served(
  stock: [Rope],
  opening: [Opening],
  orders: [Order],
  outcomes: [Outcome],
) -> Bool {
  outcomes.size <= orders.size and every at, outcome in outcomes {
    is_answered(orders[at].action, outcome, ledger_after(stock, opening, outcomes[..at]), stock)
  }
}
