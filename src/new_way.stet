// Follows orders with the new choice. Each rope's rack decides, and the C module keeps the records.
part new_way/counter, new_way/opening             // each rope's state, and how it starts
part new_way/items, new_way/jobs, new_way/taking  // each kind of order
part new_way/placing                              // finding rope that's really there
part new_way/waiting, new_way/doubt               // the reservations that have none
part proofs/jobs, proofs/new_way

import ./bench { Bench, benches_for }
import ./book { Book, Cut, Demand, Rope }
import ./events { Answer, Event, Opening, Outcome, Refusal, post }
import ./length { Length }
import ./orders { Action, Item, Order, Verb }
import ./proposal { propose, propose_without }
import ./rack { Hold, Place, Rack, is_unreserved, load, room_taken }
import ./round { Round }
import ./search_limit { SearchLimit }
import ./service {
  Promise, are_all_owed, are_all_served, is_answered, is_as_ordered, is_owed, is_refusal,
  is_refused_whole, is_served, is_served_whole, is_taken, ledger_after, opening_promises,
  promises_after, replies, says_is_waiting, standing, standing_after,
}
import ./trades { without_trades }

pub data Run { opening: List<Opening>, outcomes: List<Outcome>, racks: List<Rack> }

// `stock` is what the book holds at the start. Tests give a `step_limit`, so that the search gives
// up even in a small shop.
pub fn follow(edit book: Book, stock: [Rope], orders: [Order], step_limit: Int? = none) -> Run {
  claim result.outcomes.size == orders.size
  claim are_all_served(stock, result.opening, orders, result.outcomes)

  var (counters, opening) = take_over(edit book, stock, orders, step_limit)
  var outcomes = List<Outcome>()
  for at, order in orders {
    invariant outcomes.size == at and are_all_served(stock, opening, orders, outcomes)

    // Between orders, the racks hold just what customers have been promised.
    invariant are_between_orders(counters, stock, ledger_after(stock, opening, outcomes))

    spec ledger = ledger_after(stock, opening, outcomes)
    outcome = serve_order(edit counters, order.action, proof_only(stock), proof_only(ledger))
    for answer in outcome {
      for event in answer.events { post(edit book, answer.rope, event) }
    }

    outcomes.push(outcome)
  }

  Run { opening, outcomes, racks: counters.map(counter => counter.rack) }
}

// `ledger` is what each rope's customers have been told.
fn serve_order(
  edit counters: [Counter],
  action: Action,
  stock: ProofOnly<List<Rope>>,
  ledger: ProofOnly<List<List<Promise>>>,
) -> Outcome {
  proved require are_between_orders(counters, stock, ledger)
  claim is_answered(action, result, ledger, stock)
  claim are_between_orders(counters, stock, standing_after(ledger, result))

  match action {
    :request(verb, items) => {
      [item] = items else return serve_job(edit counters, verb, items, stock, ledger)
      [counters[item.rope].serve(verb, item, proof_only(ledger[item.rope]))]
    }
    :take_piece(rope, piece) => [counters[rope].serve_take(rope, piece, proof_only(ledger[rope]))]
    :short(rope, piece, _) => {
      edit counter = counters[rope]
      if counter.measure(piece) { counter.retry_waiting() }
      [counter.answer(rope)]
    }
  }
}
