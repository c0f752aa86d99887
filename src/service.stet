// What customers are owed, in terms of their orders and of the events that they're told about.
// Only claims use this, and it knows nothing of how the new choice works.
import ./book { Cut, Demand }
import ./events { Event }
import ./orders { Action }

// A reservation that's on the books.
pub spec data Promise { name: Text, demand: Demand, has_rope: Bool }

// What the customer gets, without the news of other reservations and short pieces.
pub spec fn replies(events: [Event]) -> [Event] {
  events.filter(event => not (event is :moved(_, _) | :found_short(_, _)))
}

// Each length is one whole cut of the length that was ordered, and a pair is from one batch.
pub spec fn is_as_ordered(lengths: [List<Cut>], demand: Demand, batches: [Text]) -> Bool {
  match lengths {
    [[cut]] => not demand.is_pair and cut.length == demand.length and cut.piece < batches.size
    [[a], [b]] => demand.is_pair
      and a.length == demand.length
      and b.length == demand.length
      and max(a.piece, b.piece) < batches.size
      and batches[a.piece] == batches[b.piece]
    else => false
  }
}

pub spec fn position_of(name: Str, promises: [Promise]) -> Int? {
  promises.find_where(promise => promise.name == name)
}

// An order gets just what it asks for, or a refusal and nothing else. A reservation that has rope
// is never refused.
pub spec fn is_served(
  action: Action,
  reply: [Event],
  promises: [Promise],
  batches: [Text],
) -> Bool {
  match action {
    :sell(_, demand) => reply is [:refused(_)]
      or (reply is [:supplied(lengths)] and is_as_ordered(lengths, demand, batches))
    :reserve(name, demand) => reply is [:refused(_)]
      or (reply is [:reserved(who, what, _)] and who == name and what == demand)
    :collect(name) => {
      at = position_of(name, promises) else return reply is [:refused(:no_reservation)]
      (reply is [:refused(_)] and not promises[at].has_rope)
        or (reply is [:supplied(lengths), :released(who)]
          and who == name
          and is_as_ordered(lengths, promises[at].demand, batches))
    }
    :cancel(name) => if position_of(name, promises) is none {
      reply is [:refused(:no_reservation)]
    } else {
      reply is [:released(who)] and who == name
    }
    :short(_, _) => reply.is_empty()
  }
}
