// Follows an order for one length or pair. A job's items are accepted and released by the same
// steps.
part of new_way

// Follows an order for one item. `promises` is what customers have been told.
fn Counter.serve(edit self, verb: Verb, item: Item, promises: ProofOnly<List<Promise>>) -> Answer {
  proved require @events.is_empty() and are_backed_by(promises, @rack.holds)
  claim @events.is_empty() and batches_of(@rack) == batches_of(old @rack)
  claim result.rope == item.rope
  claim is_served(verb, item, replies(result.events), promises, batches_of(@rack))
  claim are_backed_by(promises_after(promises, replies(result.events)), @rack.holds)

  @act(verb, item) catch reason { @events.push(:refused(reason)) }
  @answer(item.rope)
}

fn Counter.act(edit self, verb: Verb, item: Item) {
  match verb {
    :sell | :reserve => @accept(verb, @admit(item.name, item.demand))
    :collect | :cancel => {
      at = @find(item.name)
      if verb == :collect { @secure(at) }
      @release(verb, at)
      if @is_retry_due(verb) { @retry_waiting() }
    }
  }
}

// Adds a hold with rope that's really there, or else adds nothing.
fn Counter.admit(edit self, name: Str, demand: Demand) -> Size {
  claim is_quiet(old self, self)
  claim if fails { are_kept(old @rack.holds, @rack.holds) }
  claim if succeeds {
    result == (old @rack.holds).size
      and @rack.holds[result].place != :nowhere
      and are_kept(old @rack.holds + [Hold { name, demand, place: :nowhere }], @rack.holds)
  }

  @keep_trying((edit counter) => counter.try_to_admit(name, demand))

  @rack.holds.size - 1
}

// The new hold only stays if it gets rope, or it would be taken for a waiting reservation.
fn Counter.try_to_admit(edit self, name: Str, demand: Demand) -> Attempt {
  @refuse_if_in_doubt()
  before = @rack.places()
  at = @rack.add(name, demand)
  attempt = @try_to_place(at, @limit.full(@rack)) catch reason {
    @rack.remove(at)
    fail reason
  }

  if attempt == :done { @report_changes(before, @unsure) } else { @rack.remove(at) }
  attempt
}

// Makes sure that a reservation has rope that's really there.
fn Counter.secure(edit self, at: Size) {
  claim if fails { (old @rack.holds)[at].place == :nowhere }
  claim is_quiet(old self, self) and are_kept(old @rack.holds, @rack.holds)

  @keep_trying((edit counter) => counter.try_to_secure(at))
}

fn Counter.try_to_secure(edit self, at: Size) -> Attempt {
  before = @rack.places()
  attempt = @try_to_place(at, @limit.full(@rack)) catch reason {
    if reason != :gave_up { @rule_out(@rack.holds[at].name) }
    fail reason
  }

  if attempt == :done { @report_changes(before, @unsure) }
  attempt
}

// Cuts a sale, or confirms a reservation, once its hold has rope.
fn Counter.accept(edit self, verb: Verb, at: Size) {
  require at < @rack.holds.size and @rack.holds[at].place != :nowhere

  if verb == :sell { return @cut(at) }
  hold = @rack.holds[at]
  @events.push(:reserved(hold.name, hold.demand, hold.place.pieces()))
}

// Ends a reservation. A collection cuts it, and a cancellation lets its rope go.
fn Counter.release(edit self, verb: Verb, at: Size) {
  name = @rack.holds[at].name
  if verb == :collect { @cut(at) } else { @rack.remove(at) }
  @events.push(:released(name))
}

// Every cut of an ordered length comes through here.
fn Counter.cut(edit self, at: Size) {
  claim @rack.holds == (old @rack.holds).without(at) and batches_of(@rack) == batches_of(old @rack)
  claim replies(@events).last() is some(event)
    and replies(@events) == replies(old @events) + [event]
  claim replies(@events).last() is some(:supplied(lengths))
    and is_as_ordered(lengths, (old @rack.holds)[at].demand, batches_of(@rack))

  name = @rack.holds[at].name
  @events.push(:supplied(@rack.cut(at).map(cut => [cut])))
  @warn_of_cut(name)
}
