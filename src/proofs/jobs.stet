// The terms in which the steps of a job are described, and how its shares add up.
part of new_way

// The counters are in the middle of a job. Their holds back the ledger's promises, and they may
// have news to report, but no reply yet.
spec fn are_ready_to_reply(counters: [Counter], stock: [Rope], ledger: [List<Promise>]) -> Bool {
  counters.size == stock.size and ledger.size == stock.size and every rope, counter in counters {
    replies(counter.events).is_empty()
      and batches_of(counter.rack) == stock[rope].pieces.map(piece => piece.batch)
      and are_backed_by(ledger[rope], counter.rack.holds)
  }
}

// Any news will go out with the answer to one of the items that aren't done yet.
spec fn have_news_only_for(counters: [Counter], items: [Item], done: Size) -> Bool {
  every rope, counter in counters {
    counter.events.is_empty() or any at in done..items.size { items[at].rope == rope }
  }
}

spec fn has_only_planned(before: Counter, after: Counter) -> Bool {
  is_quiet(before, after)
    and are_kept(before.rack.holds, after.rack.holds)
    and (identical(after.rack, before.rack) or has_shortfall(after.events))
}

spec fn reports_shortfall(answers: [Answer], rope: Int) -> Bool {
  answers.any(answer => answer.rope == rope and has_shortfall(answer.events))
}

spec fn have_only_planned(before: [Counter], after: [Counter]) -> Bool {
  after.size == before.size
    and every rope, counter in after { has_only_planned(before[rope], counter) }
}

// What `is_owed` says of promises, said of holds.
spec fn is_due(verb: Verb, name: Str, holds: [Hold]) -> Bool {
  holds.find_where(hold => hold.name == name) is some(at)
    and (verb == :cancel or (verb == :collect and holds[at].place != :nowhere))
}

spec fn is_one_rope(share: [Item]) -> Bool {
  not share.is_empty() and every item in share { item.rope == share[0].rope }
}

// The holds are those for the promises, and then one for each of these new items.
spec fn are_lined_up(promises: [Promise], items: [Item], holds: [Hold]) -> Bool {
  holds.size == promises.size + items.size
    and are_backed_by(promises, holds[..promises.size])
    and every at, item in items {
      holds[promises.size + at].name == item.name
        and holds[promises.size + at].demand == item.demand
    }
}

// Each item that has an answer so far got what it asked for.
spec fn is_share_served(
  verb: Verb,
  share: [Item],
  answers: [Answer],
  promises: [Promise],
  batches: [Text],
) -> Bool {
  answers.size <= share.size and every at, answer in answers {
    answer.rope == share[0].rope
      and not is_refusal(answer)
      and is_served(
        verb,
        share[at],
        replies(answer.events),
        standing(promises, answer.rope, answers[..at]),
        batches,
      )
  }
}

proof fn standing_in_two_parts(first: [Promise], rope: Int, earlier: [Answer], later: [Answer]) {
  claim standing(first, rope, earlier + later)
    == standing(standing(first, rope, earlier), rope, later)
}

// Serving the next share extends the part of the job that's served, and leaves other ropes alone.
proof fn share_follows_on(
  verb: Verb,
  items: [Item],
  answers: [Answer],
  share: [Item],
  more: [Answer],
  ledger: [List<Promise>],
  stock: [Rope],
) {
  require answers.size + share.size <= items.size and more.size == share.size
  require share == items[answers.size..answers.size + share.size] and is_one_rope(share)
  require share[0].rope < stock.size and ledger.size == stock.size
  require is_served_whole(verb, items[..answers.size], answers, ledger, stock)
  require is_share_served(
    verb,
    share,
    more,
    standing(ledger[share[0].rope], share[0].rope, answers),
    stock[share[0].rope].pieces.map(piece => piece.batch),
  )
  claim is_served_whole(verb, items[..answers.size + more.size], answers + more, ledger, stock)
  claim every rope, first in ledger {
    before = standing(first, rope, answers)
    standing(first, rope, answers + more)
      == if rope == share[0].rope { standing(before, rope, more) } else { before }
  }

  own = share[0].rope
  prove every rope, first in ledger {
    standing(first, rope, answers + more) == standing(standing(first, rope, answers), rope, more)
  } by {
    standing_in_two_parts(first, rope, answers, more)
  }

  prove every at in answers.size..answers.size + more.size {
    standing(ledger[own], own, (answers + more)[..at])
      == standing(standing(ledger[own], own, answers), own, more[..at - answers.size])
  }
}
