// Follows an order for a job, which is served whole or not at all.
//
// A rope's share of a job is the items that are of that rope. Each share is first placed on a copy
// of its counter, so a refusal has nothing to undo. The real racks follow once all have rope.
part of new_way

// A place for each of a rope's holds, and then for each new item. The rest is how things stood
// before the job, so that each reservation is reported once, however often it was moved.
type Plan { places: List<Place> = [], before: List<Place>, were_unsure: Set<Text> }

// The first item that can't be placed.
type Setback { name: Text, reason: Refusal }

fn serve_job(
  edit counters: [Counter],
  verb: Verb,
  items: [Item],
  stock: ProofOnly<List<Rope>>,
  ledger: ProofOnly<List<List<Promise>>>,
) -> Outcome {
  proved require are_between_orders(counters, stock, ledger)
  claim is_served_whole(verb, items, result, ledger, stock)
    or is_refused_whole(verb, items, result, ledger)
  claim are_between_orders(counters, stock, standing_after(ledger, result))

  // A refused job leaves each rack just as it was, unless it reports a shortfall in that rope.
  claim if result.any(answer => is_refusal(answer)) {
    every rope, counter in counters {
      identical(counter.rack, (old counters)[rope].rack) or reports_shortfall(result, rope)
    }
  }

  var plans = Map<Size, Plan>()
  plan_job(edit counters, verb, items, edit plans) catch setback {
    return refuse_job(edit counters, items, plans, setback)
  }

  carry_out(edit counters, verb, items, plans, stock, ledger)
}

// The items that have the same rope as the first.
fn first_share(items: [Item]) -> [Item] {
  require not items.is_empty()
  claim 0 < result.size <= items.size and result == items[..result.size]
  claim every item in result { item.rope == items[0].rope }

  items[..items.find_where(item => item.rope != items[0].rope) else items.size]
}

// Adds a plan for each rope that it reaches. Ropes don't affect each other, so starting one share
// afresh comes to the same as starting the whole job afresh.
fn plan_job(edit counters: [Counter], verb: Verb, items: [Item], edit plans: Map<Size, Plan>) {
  proved require have_news_only_for(counters, items, 0)
  claim have_news_only_for(counters, items, 0) and have_only_planned(old counters, counters)
  claim if fails {
    any item in items {
      item.rope < counters.size
        and not is_due(verb, item.name, (old counters)[item.rope].rack.holds)
    }
  }

  var done = 0
  while done < items.size {
    invariant have_news_only_for(counters, items, 0) and have_only_planned(old counters, counters)

    share = first_share(items[done..])
    rope = items[done].rope
    edit counter = counters[rope]
    edit plan =
      plans.get_or_insert(rope, Plan { before: counter.rack.places(), were_unsure: counter.unsure })
    plan.places = counter.place_share(verb, share, plan.before)
    done += share.size
  }
}

// Changes the rack only if a piece turns out short.
fn Counter.place_share(edit self, verb: Verb, share: [Item], before: [Place]) -> List<Place> {
  claim has_only_planned(old self, self)
  claim if fails {
    any item in share { not is_due(verb, item.name, old @rack.holds) }
  }

  var places = List<Place>()
  @keep_trying(before_job: before, attempt: (edit counter) => {
    invariant has_only_planned(old self, self)

    places = counter.run_trial(verb, share, before) else return :found_short
    :done
  })

  places
}

// Places a share on a copy of the counter. Returns none if a piece turned out short there, and then
// writes it down here too.
fn Counter.run_trial(edit self, verb: Verb, share: [Item], before: [Place]) -> List<Place>? {
  claim has_only_planned(old self, self)
  claim if fails {
    any item in share { not is_due(verb, item.name, old @rack.holds) }
  }

  var trial = Counter { ..self, events: [] }
  attempt = trial.try_share(verb, share) catch setback {
    // If an earlier item was only given rope in the trial, this one might fit without it.
    is_certain = setback.reason != :gave_up and trial.rack.places() == @rack.places()
    if is_certain { _ = @settle(setback.name) }
    fail setback
  }

  if attempt == :done {
    trial.undo_trades(before)
    return trial.rack.places()
  }

  [:found_short(piece, _)] = trial.events else panic("only a shortfall stops a trial")
  if not @measure(piece) { panic("the trial found that piece short") }
  none
}

fn Counter.try_share(edit self, verb: Verb, share: [Item]) -> Attempt {
  claim if fails {
    any item in share { not is_due(verb, item.name, old @rack.holds) }
  }

  for earlier, item in share {
    attempt = @try_item(verb, item) catch reason {
      is_crowded = reason == :reserved and earlier > 0
      fail Setback { name: item.name, reason: if is_crowded { :earlier_items } else { reason } }
    }

    if attempt == :found_short { return :found_short }
  }

  :done
}

fn Counter.try_item(edit self, verb: Verb, item: Item) -> Attempt {
  claim verb is :sell | :reserve or are_kept(old @rack.holds, @rack.holds)
  claim if fails { not is_due(verb, item.name, old @rack.holds) }

  match verb {
    :sell | :reserve => {
      @refuse_if_in_doubt()
      at = @rack.add(item.name, item.demand)
      @try_to_place(at, @limit.full(@rack))
    }
    :collect => @try_to_place(@find(item.name), @limit.full(@rack))
    :cancel => {
      _ = @find(item.name)
      :done
    }
  }
}

// What the shortfalls led to goes out with the first item of each rope.
fn refuse_job(
  edit counters: [Counter],
  items: [Item],
  take plans: Map<Size, Plan>,
  setback: Setback,
) -> Outcome {
  proved require have_news_only_for(counters, items, 0)
  proved require every counter in counters { replies(counter.events).is_empty() }
  claim result.size == items.size and every answer in result { is_refusal(answer) }
  claim every rope, counter in counters {
    counter.events.is_empty() and identical(counter.rack, (old counters)[rope].rack)
  }

  claim every rope, counter in old counters {
    if has_shortfall(counter.events) { reports_shortfall(result, rope) }
  }

  var unreported = plans, answers = List<Answer>()
  for done, item in items {
    invariant have_news_only_for(counters, items, done)
    invariant every rope, counter in counters {
      replies(counter.events).is_empty() and identical(counter.rack, (old counters)[rope].rack)
    }

    invariant every rope, counter in old counters {
      if has_shortfall(counter.events) {
        has_shortfall(counters[rope].events) or reports_shortfall(answers, rope)
      }
    }

    edit counter = counters[item.rope]
    if unreported.swap_remove(item.rope) is some(plan) {
      counter.report_changes(plan.before, plan.were_unsure)
    }

    // A job is held whole, so if one item isn't on the books then none is.
    is_cause = item.name == setback.name or setback.reason == :no_reservation
    counter.events.push(:refused(if is_cause { setback.reason } else { :with_job }))
    answers.push(counter.answer(item.rope))
  }

  answers
}

fn carry_out(
  edit counters: [Counter],
  verb: Verb,
  items: [Item],
  plans: Map<Size, Plan>,
  stock: ProofOnly<List<Rope>>,
  ledger: ProofOnly<List<List<Promise>>>,
) -> Outcome {
  proved require are_ready_to_reply(counters, stock, ledger)
    and have_news_only_for(counters, items, 0)
  claim is_served_whole(verb, items, result, ledger, stock)
  claim are_between_orders(counters, stock, standing_after(ledger, result))

  var answers = List<Answer>()
  while answers.size < items.size {
    invariant answers.size <= items.size and have_news_only_for(counters, items, answers.size)
    invariant are_ready_to_reply(counters, stock, standing_after(ledger, answers))

    share = first_share(items[answers.size..])
    rope = share[0].rope
    plan = plans.get(rope) else panic("every share was planned")
    edit counter = counters[rope]
    spec promises = standing(ledger[rope], rope, answers)
    more = match verb {
      :sell | :reserve => counter.accept_share(verb, share, plan, proof_only(promises))
      :collect | :cancel => counter.release_share(verb, share, plan, proof_only(promises))
    }

    proof share_follows_on(verb, items, answers, share, more, ledger, stock)
    answers.append(more)
  }

  answers
}

// Sells or reserves a share. It's all held before the first cut, so that no cut scraps a leftover
// that a later item needs.
fn Counter.accept_share(
  edit self,
  verb: Verb,
  share: [Item],
  plan: Plan,
  promises: ProofOnly<List<Promise>>,
) -> List<Answer> {
  proved require verb is :sell | :reserve and is_one_rope(share)
  proved require replies(@events).is_empty() and are_backed_by(promises, @rack.holds)
  claim @events.is_empty() and batches_of(@rack) == batches_of(old @rack)
  claim result.size == share.size
    and is_share_served(verb, share, result, promises, batches_of(@rack))
  claim are_backed_by(standing(promises, share[0].rope, result), @rack.holds)

  first = @rack.holds.size
  for done, item in share {
    invariant is_quiet(old self, self) and are_lined_up(promises, share[..done], @rack.holds)

    _ = @rack.add(item.name, item.demand)
  }

  @adopt(plan)

  var answers = List<Answer>()
  for done, item in share {
    invariant answers.size == done and batches_of(@rack) == batches_of(old @rack)
    invariant replies(@events).is_empty() and (done == 0 or @events.is_empty())
    invariant is_share_served(verb, share, answers, promises, batches_of(@rack))
    invariant are_lined_up(standing(promises, share[0].rope, answers), share[done..], @rack.holds)
    invariant standing(promises, share[0].rope, answers).size
      == if verb == :sell { first } else { first + done }

    // A sale's hold goes once it's cut, so the next item's takes its position.
    @accept(verb, if verb == :sell { first } else { first + done })
    answers.push(@answer(item.rope))
  }

  answers
}

// Collects or cancels a share. The waiting reservations are only tried after its last item.
fn Counter.release_share(
  edit self,
  verb: Verb,
  share: [Item],
  plan: Plan,
  promises: ProofOnly<List<Promise>>,
) -> List<Answer> {
  proved require verb is :collect | :cancel and is_one_rope(share)
  proved require replies(@events).is_empty() and are_backed_by(promises, @rack.holds)
  claim @events.is_empty() and batches_of(@rack) == batches_of(old @rack)
  claim result.size == share.size
    and is_share_served(verb, share, result, promises, batches_of(@rack))
  claim are_backed_by(standing(promises, share[0].rope, result), @rack.holds)

  @adopt(plan)
  is_retry_due = @is_retry_due(verb)

  // The share's own items are no longer waiting, so no cut is to warn of them. A doubt about one of
  // them still makes the retry due, which is why that's decided first.
  for item in share { _ = @settle(item.name) }

  var answers = List<Answer>()
  for done, item in share {
    @release_item(verb, item, proof_only(standing(promises, share[0].rope, answers)))
    if is_retry_due and done == share.size - 1 { @retry_waiting() }
    answers.push(@answer(item.rope))
  }

  answers
}

fn Counter.release_item(edit self, verb: Verb, item: Item, promises: ProofOnly<List<Promise>>) {
  proved require verb is :collect | :cancel
  proved require replies(@events).is_empty() and are_backed_by(promises, @rack.holds)
  claim replies(@events).last() is some(:released(_)) and batches_of(@rack) == batches_of(old @rack)
  claim is_served(verb, item, replies(@events), promises, batches_of(@rack))
  claim are_backed_by(promises_after(promises, replies(@events)), @rack.holds)

  at = @find(item.name) catch _ { panic("the trial found every item") }
  @release(verb, at)
}

fn Counter.adopt(edit self, plan: Plan) {
  require plan.places.size == @rack.holds.size
  claim is_quiet(old self, self) and are_kept(old @rack.holds, @rack.holds)

  if @move_to(plan.places, none) != :done { panic("the trial ran these pieces out") }
  @report_changes(plan.before, plan.were_unsure)
}
