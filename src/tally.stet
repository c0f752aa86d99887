// Scores one side of a comparison. Both sides are judged by the same code, from their cuts.
import ./book { Cut, Rope }
import ./comparison { Comparison, Side }
import ./events { Answer, Event }
import ./orders { Verb }

// Why rope that was handed over is no use to the customer.
pub type Fault = in_pieces | mixed_batches

pub data Tally {
  supplied_well: Int = 0,
  in_pieces: Int = 0,
  mixed_batches: Int = 0,
  sales_refused: Int = 0,
  reservations_refused: Int = 0,
  collections_refused: Int = 0,
  reservations_let_down: Int = 0,  // collections that were refused or had a fault
  jobs_supplied_well: Int = 0,
  jobs_in_part: Int = 0,
  cuts: Int = 0,
  sold: Int = 0,
  sold_with_fault: Int = 0,
  trim: Int = 0,
  stubs: Int = 0,
}

// An order that has both faults counts as being in pieces.
pub fn fault_in(lengths: [List<Cut>], rope: Rope) -> Fault? {
  if lengths.any(cuts => cuts.size > 1) { return :in_pieces }
  batches = Set.of(lengths.map(cuts => copy rope.pieces[cuts[0].piece].batch))
  if batches.size > 1 { :mixed_batches } else { none }
}

// Whether one order cut some of its items, but not all.
pub fn is_in_part(answers: [Answer]) -> Bool {
  0 < answers.count(answer => answer.events.any(event => event is :supplied(_))) < answers.size
}

pub fn Tally.new(comparison: Comparison, side: Side) -> Tally {
  var tally = Tally {}
  for at, order in comparison.orders {
    verb: Verb = match order.action {
      :request(asked, _) => asked
      :take_piece(_, _) => :sell
      :short(_, _, _) => continue
    }

    well_before = tally.supplied_well
    answers = side.outcomes[at]
    for answer in answers {
      tally.add_item(verb, answer.events, comparison.stock[answer.rope])
    }

    if order.is_job() and tally.supplied_well == well_before + answers.size {
      tally.jobs_supplied_well += 1
    }

    if is_in_part(answers) { tally.jobs_in_part += 1 }
  }

  tally
}

fn Tally.add_item(edit self, verb: Verb, events: [Event], rope: Rope) {
  for event in events {
    match event {
      :supplied(lengths) => @add_supply(verb, lengths, rope)
      // That reservation's refusal has been counted already, or it's been collected or canceled.
      :refused(:no_reservation) => {}
      :refused(_) => @add_refusal(verb)
      :reserved(_, _, _) | :released(_) | :found_short(_, _) => {}
      :moved(_, _) | :no_rope(_) | :unsure(_) | :at_risk(_) => {}
    }
  }
}

fn Tally.add_supply(edit self, verb: Verb, lengths: [List<Cut>], rope: Rope) {
  fault = fault_in(lengths, rope)
  match fault {
    none => @supplied_well += 1
    some(:in_pieces) => @in_pieces += 1
    some(:mixed_batches) => @mixed_batches += 1
  }

  if fault is not none and verb == :collect { @reservations_let_down += 1 }
  for cut in lengths.join([]) {
    @cuts += 1
    @sold += cut.length
    if fault is not none { @sold_with_fault += cut.length }
    @trim += cut.trim
    @stubs += cut.stub
  }
}

fn Tally.add_refusal(edit self, verb: Verb) {
  match verb {
    :sell => @sales_refused += 1
    :reserve => @reservations_refused += 1
    :collect => {
      @collections_refused += 1
      @reservations_let_down += 1
    }
    :cancel => panic("only a request for rope can be refused for lack of it")
  }
}
