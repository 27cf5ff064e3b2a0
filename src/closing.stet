// Finishes a day by the office's decisions.
part of settlement

// `outcomes` has one for each decision, in their order.
pub data Closing { verdicts: Map<Text, Verdict>, outcomes: List<Outcome> }

// The devices that the decisions give up on aren't asked, so their sources are marked already.
pub fn close(sources: [Source], decided: [Decision], rates: Rates, day: time.Date) -> Closing {
  // Whatever is decided, no ticket is charged over the cap or settled while it has to wait.
  claim every ticket, verdict in result.verdicts { is_safe(ticket, verdict, sources, rates) }

  // Every ticket that was seen has a verdict, which accounts for exactly what was paid on it.
  claim every source in sources {
    every event in source.log.events.values() { result.verdicts.has(event.ticket) }
  }

  claim every ticket, verdict in result.verdicts {
    is_seen(ticket, sources) and accounted_for(verdict) == logged_payments(ticket, sources)
  }

  claim every ticket, verdict in result.verdicts { blames_fairly(ticket, verdict, sources) }
  claim every _, verdict in result.verdicts { verdict.has_no_fee_from_bad_time(day) }

  claim if settle(sources, rates, day) returns undecided {
    every ticket, before in undecided {
      result.verdicts.get(ticket) is some(after)
        and follows(ticket, before, after, sources, decided, rates, day)
    }
  }

  var by_ticket = settle(sources, rates, day)
  spec undecided = by_ticket
  ticket_rulings = rulings.gather(decided)
  ruled = apply_rulings(edit by_ticket, ticket_rulings, sources, rates, day)
  spec released = by_ticket
  write_off(edit by_ticket, unread_lots(sources))
  prove every ticket, before in undecided {
    follows(ticket, before, by_ticket[ticket], sources, decided, rates, day)
      and is_sound(ticket, by_ticket[ticket], sources, rates, day)
  } by {
    stays_sound(ticket, before, released[ticket], by_ticket[ticket], sources, decided, rates, day)
  }

  Closing { verdicts: by_ticket, outcomes: outcomes_of(decided, sources, ticket_rulings, ruled) }
}

// Nobody is marked underpaid while a device of their lot is unread, given up or not. And nothing is
// written off unless one of those has been given up.
spec fn blames_fairly(ticket: Str, verdict: Verdict, sources: [Source]) -> Bool {
  :settled(lines) = verdict else return true
  every line in lines {
    (line.status() != :underpaid or not has_unread(lot_of(ticket), sources))
      and (line.status() != :written_off or any source in sources {
        source.is_given_up and not source.is_read() and takes_tickets_of(source, lot_of(ticket))
      })
  }
}

// Apart from writing off, a verdict changes only if it was held for a person and a row names it.
spec fn follows(
  ticket: Str,
  before: Verdict,
  after: Verdict,
  sources: [Source],
  decided: [Decision],
  rates: Rates,
  day: time.Date,
) -> Bool {
  is_named = any decision in decided { decision.subject == ticket }
  any ruled: Verdict {
    (ruled == before or (is_named and is_released(before, ruled, sources, rates, day)))
      and after == if has_unread(lot_of(ticket), sources) { ruled.written_off() } else { ruled }
  }
}

spec fn is_sound(
  ticket: Str,
  verdict: Verdict,
  sources: [Source],
  rates: Rates,
  day: time.Date,
) -> Bool {
  is_safe(ticket, verdict, sources, rates)
    and accounted_for(verdict) == logged_payments(ticket, sources)
    and blames_fairly(ticket, verdict, sources)
    and verdict.has_no_fee_from_bad_time(day)
}

// Follows one ticket from `settle`, through its ruling, to being written off.
proof fn stays_sound(
  ticket: Text,
  before: Verdict,
  ruled: Verdict,
  after: Verdict,
  sources: [Source],
  decided: [Decision],
  rates: Rates,
  day: time.Date,
) {
  require is_safe(ticket, before, sources, rates) and is_ready_for_office(ticket, before, sources)
  require accounted_for(before) == logged_payments(ticket, sources)
  require before.is_priced(rates, is_validated(ticket, sources)) and before.has_cause(day)
  require ruled == before
    or (is_released(before, ruled, sources, rates, day)
      and any decision in decided { decision.subject == ticket })
  require after == if has_unread(lot_of(ticket), sources) { ruled.written_off() } else { ruled }

  claim follows(ticket, before, after, sources, decided, rates, day)
  claim is_sound(ticket, after, sources, rates, day)

  // Neither settling nor a ruling writes anything off.
  prove if ruled is :settled(lines) {
    every line in lines { not line.is_written_off }
  }

  prove blames_fairly(ticket, after, sources)
}

spec fn has_unread(lot: Str, sources: [Source]) -> Bool {
  any source in sources { not source.is_read() and takes_tickets_of(source, lot) }
}

// Returns what became of the ruling on each ticket that's in the logs.
fn apply_rulings(
  edit by_ticket: Map<Text, Verdict>,
  ticket_rulings: Map<Text, Ruling>,
  sources: [Source],
  rates: Rates,
  day: time.Date,
) -> Map<Text, Outcome> {
  claim every ticket: Text { by_ticket.has(ticket) == (old by_ticket).has(ticket) }
  claim every ticket, before in old by_ticket {
    by_ticket[ticket] == before
      or (ticket_rulings.has(ticket)
        and is_released(before, by_ticket[ticket], sources, rates, day))
  }

  is_any_awaited = sources.any(source => source.is_awaited())
  var ruled = Map<Text, Outcome>()
  for ticket, ruling in ticket_rulings {
    invariant every other: Text { by_ticket.has(other) == (old by_ticket).has(other) }
    invariant every other, before in old by_ticket {
      by_ticket[other] == before
        or (ticket_rulings.has(other)
          and is_released(before, by_ticket[other], sources, rates, day))
    }

    edit verdict = by_ticket.get(ticket) else continue
    ruled[ticket] = ruling.apply(edit verdict, rates, day, is_any_awaited)
  }

  ruled
}

spec fn is_released(
  before: Verdict,
  after: Verdict,
  sources: [Source],
  rates: Rates,
  day: time.Date,
) -> Bool {
  rulings.is_release(before, after, rates, day)
    and not (before is :held(hold)
      and hold.reason is :unknown_lot
      and any source in sources { source.is_awaited() })
}

fn outcomes_of(
  decided: [Decision],
  sources: [Source],
  ticket_rulings: Map<Text, Ruling>,
  ruled: Map<Text, Outcome>,
) -> List<Outcome> {
  giving_up: Map<Text, Outcome> = Map.of(sources, source => {
    (source.device.name, if source.is_read() { :already_read } else { :used })
  })

  var outcomes = List<Outcome>(), earlier = Set<Decision>()
  for decision in decided {
    outcomes.push(match decision.action {
      _ if earlier.has(decision) => :repeated
      :give_up => giving_up.get(decision.subject) else :unknown_device
      action if action != :accept and ticket_rulings[decision.subject].is_accepted => :outranked
      else => ruled.get(decision.subject) else :unknown_ticket
    })

    _ = earlier.add(decision)
  }

  outcomes
}

// A ticket that falls short is only settled in these lots if the office has given up on what's
// unread, which may have held its payment or discount.
fn write_off(edit by_ticket: Map<Text, Verdict>, lots: Set<Text>) {
  claim every ticket: Text { by_ticket.has(ticket) == (old by_ticket).has(ticket) }
  claim every ticket, before in old by_ticket {
    by_ticket[ticket] == if lots.has(lot_of(ticket)) { before.written_off() } else { before }
  }

  for ticket, edit verdict in by_ticket {
    if lots.has(lot_of(ticket)) { verdict = verdict.written_off() }
  }
}

// The lots whose tickets an unread device may have seen, whether or not it has been given up.
fn unread_lots(sources: [Source]) -> Set<Text> {
  claim every lot: Text { result.has(lot) == has_unread(lot, sources) }

  var lots = Set<Text>()
  for at, source in sources {
    invariant every lot: Text { lots.has(lot) == has_unread(lot, sources[..at]) }

    if not source.is_read() { lots.add_all(source.lots_taken()) }
  }

  lots
}

// Decisions never alter a ticket that settles without them. `marked` are the same logs, with any of
// their devices given up.
pub proof fn settled_needs_no_decision(
  ticket: Text,
  sources: [Source],
  marked: [Source],
  decided: [Decision],
  rates: Rates,
  day: time.Date,
) {
  require sources.size == marked.size
  require every at, source in sources {
    not source.is_given_up
      and marked[at].device == source.device
      and identical(marked[at].log, source.log)
      and marked[at].is_in_doubt == source.is_in_doubt
  }

  claim if settle(sources, rates, day) returns before
      and close(marked, decided, rates, day) returns after
      and before.get(ticket) is some(:settled(lines)) {
    after.verdicts.get(ticket) == :settled(lines)
  }

  settled_is_final(ticket, sources, marked, rates, day)
}
