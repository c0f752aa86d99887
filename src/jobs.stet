// Follows an order for a job, which is served whole or not at all.
//
// A rope's share of a job is the items that are of that rope. Each share is first placed on a copy
// of its counter, so a refusal has nothing to undo. The real racks follow once all have rope.
part of new_way

// A place for each of a rope's holds, and then for each new item. The rest is how things stood
// before the job, so that each reservation is reported once, however often it was moved.
type Plan { places: List<Place> = [], before: List<Place>, were_unsure: Set<Text> }

// The first item that can't be placed.
type Setback { name: Text, reason: Refusal }

fn serve_job(edit counters: [Counter], verb: Verb, items: [Item]) -> Outcome {
  var plans = Map<Size, Plan>()
  plan_job(edit counters, verb, items, edit plans) catch setback {
    return refuse_job(edit counters, items, plans, setback)
  }

  var answers = List<Answer>()
  for share in items.chunks_by(item => item.rope) {
    rope = share[0].rope
    plan = plans.get(rope) else panic("every share was planned")
    answers.append(match verb {
      :sell | :reserve => counters[rope].accept_share(verb, share, plan)
      :collect | :cancel => counters[rope].release_share(verb, share, plan)
    })
  }

  answers
}

// Adds a plan for each rope that it reaches. Ropes don't affect each other, so starting one share
// afresh comes to the same as starting the whole job afresh.
fn plan_job(edit counters: [Counter], verb: Verb, items: [Item], edit plans: Map<Size, Plan>) {
  for share in items.chunks_by(item => item.rope) {
    rope = share[0].rope
    edit counter = counters[rope]
    edit plan =
      plans.get_or_insert(rope, Plan { before: counter.rack.places(), were_unsure: counter.unsure })
    plan.places = counter.place_share(verb, share)
  }
}

// Changes the rack only if a piece turns out short. The waiting reservations then go first.
fn Counter.place_share(edit self, verb: Verb, share: [Item]) -> List<Place> {
  loop {
    var trial = Counter { ..self, events: [] }
    is_placed = trial.try_share(verb, share) catch setback {
      // If an earlier item was only given rope in the trial, this one might fit without it.
      is_certain = setback.reason != :gave_up and trial.rack.places() == @rack.places()
      if is_certain { _ = @settle(setback.name) }
      fail setback
    }

    if is_placed { return trial.rack.places() }
    [:found_short(piece, _)] = trial.events else panic("only a shortfall stops a trial")
    _ = @measure(piece)
    @house_waiting()
  }
}

// Returns false if a piece turned out short.
fn Counter.try_share(edit self, verb: Verb, share: [Item]) -> Bool {
  for earlier, item in share {
    is_placed = @try_item(verb, item) catch reason {
      is_crowded = reason == :reserved and earlier > 0
      fail Setback { name: item.name, reason: if is_crowded { :earlier_items } else { reason } }
    }

    if not is_placed { return false }
  }

  true
}

fn Counter.try_item(edit self, verb: Verb, item: Item) -> Bool {
  match verb {
    :sell | :reserve => {
      if not @unsure.is_empty() { fail Refusal.in_doubt }
      @try_to_place(@rack.add(item.name, item.demand))
    }
    :collect => @try_to_place(@find(item.name))
    :cancel => {
      _ = @find(item.name)
      true
    }
  }
}

fn refuse_job(
  edit counters: [Counter],
  items: [Item],
  plans: Map<Size, Plan>,
  setback: Setback,
) -> Outcome {
  for rope, plan in plans { counters[rope].note_changes(plan.before, plan.were_unsure) }

  var answers = List<Answer>()
  for item in items {
    // A job is held whole, so if one item isn't on the books then none is.
    is_cause = item.name == setback.name or setback.reason == :no_reservation
    edit counter = counters[item.rope]
    counter.events.push(:refused(if is_cause { setback.reason } else { :with_job }))
    answers.push(counter.answer(item.rope))
  }

  answers
}

// Sells or reserves a share. It's all held before the first cut, so that no cut scraps a leftover
// that a later item needs.
fn Counter.accept_share(edit self, verb: Verb, share: [Item], plan: Plan) -> List<Answer> {
  first = @rack.holds.size
  for item in share { _ = @rack.add(item.name, item.demand) }
  @adopt(plan)

  var answers = List<Answer>()
  for done, item in share {
    if verb == :sell { @cut(first) } else { @confirm(first + done) }
    answers.push(@answer(item.rope))
  }

  answers
}

// Collects or cancels a share. The waiting reservations are only tried after its last item.
fn Counter.release_share(edit self, verb: Verb, share: [Item], plan: Plan) -> List<Answer> {
  @adopt(plan)
  is_retry_due = verb == :cancel or not @unsure.is_empty()
  for item in share { _ = @settle(item.name) }

  var answers = List<Answer>()
  for done, item in share {
    at = @find(item.name) catch _ { panic("the trial found every item") }
    if verb == :collect { @cut(at) } else { @rack.remove(at) }
    @events.push(:released(item.name))
    if is_retry_due and done == share.size - 1 { @rehouse(@rack.places()) }
    answers.push(@answer(item.rope))
  }

  answers
}

fn Counter.adopt(edit self, plan: Plan) {
  require plan.places.size == @rack.holds.size
  claim is_quiet(old self, self) and are_kept(old @rack.holds, @rack.holds)

  if not @move_to(plan.places, none) { panic("the trial ran these pieces out") }
  @note_changes(plan.before, plan.were_unsure)
}
