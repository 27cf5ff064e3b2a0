// Finishes a day by the office's decisions.
part of settlement

// `outcomes` has one for each decision, in their order.
pub data Closing { verdicts: Map<Text, Verdict>, outcomes: List<Outcome> }

// The devices that the decisions give up on aren't asked, so their sources are marked already.
pub fn close(sources: [Source], decided: [Decision], rates: Rates, day: time.Date) -> Closing {
  var by_ticket = settle(sources, rates, day)
  is_any_awaited = sources.any(source => source.is_awaited())
  ticket_rulings = rulings.gather(decided)
  var ruled = Map<Text, Outcome>()
  for ticket, ruling in ticket_rulings {
    edit verdict = by_ticket.get(ticket) else continue
    ruled[ticket] = ruling.apply(edit verdict, rates, day, is_any_awaited)
  }

  write_off(edit by_ticket, unread_lots(sources))
  Closing { verdicts: by_ticket, outcomes: outcomes_of(decided, sources, ticket_rulings, ruled) }
}

// `ruled` says what became of the ruling on each ticket that's in the logs.
fn outcomes_of(
  decided: [Decision],
  sources: [Source],
  ticket_rulings: Map<Text, Ruling>,
  ruled: Map<Text, Outcome>,
) -> List<Outcome> {
  giving_up: Map<Text, Outcome> = Map.of(sources, source => {
    (source.device.name, if source.is_read() { :already_read } else { :used })
  })

  var outcomes = List<Outcome>(), earlier = Set<Decision>()
  for decision in decided {
    outcomes.push(match decision.action {
      _ if earlier.has(decision) => :repeated
      :give_up => giving_up.get(decision.subject) else :unknown_device
      action if action != :accept and ticket_rulings[decision.subject].is_accepted => :outranked
      else => ruled.get(decision.subject) else :unknown_ticket
    })

    _ = earlier.add(decision)
  }

  outcomes
}

// A ticket that falls short is only settled in these lots if the office has given up on what's
// unread, which may have held its payment or discount.
fn write_off(edit by_ticket: Map<Text, Verdict>, lots: Set<Text>) {
  for ticket, edit verdict in by_ticket {
    if lots.has(lot_of(ticket)) and verdict is :settled(lines) {
      verdict = :settled(lines.map(line => line.written_off()))
    }
  }
}

// The lots whose tickets an unread device may have seen, whether or not it has been given up.
fn unread_lots(sources: [Source]) -> Set<Text> {
  var lots = Set<Text>()
  for source in sources {
    if source.is_read() { continue }
    for lot in source.device.lots { lots.add(lot) }
    for _, event in source.log.events { lots.add(lot_of(event.ticket)) }
  }

  lots
}
