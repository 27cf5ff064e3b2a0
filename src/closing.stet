// Finishes a day by the office's decisions.
part of settlement

pub fn close(sources: [Source], rates: Rates, day: time.Date) -> Map<Text, Verdict> {
  var by_ticket = settle(sources, rates, day)
  write_off(edit by_ticket, unread_lots(sources))
  by_ticket
}

// A ticket that falls short is only settled in these lots if the office has given up on what's
// unread, which may have held its payment or discount.
fn write_off(edit by_ticket: Map<Text, Verdict>, lots: Set<Text>) {
  for ticket, edit verdict in by_ticket {
    if lots.has(lot_of(ticket)) and verdict is :settled(lines) {
      verdict = :settled(lines.map(line => line.written_off()))
    }
  }
}

// The lots whose tickets an unread device may have seen, whether or not it has been given up.
fn unread_lots(sources: [Source]) -> Set<Text> {
  var lots = Set<Text>()
  for source in sources {
    if source.is_read() { continue }
    for lot in source.device.lots { lots.add(lot) }
    for _, event in source.log.events { lots.add(lot_of(event.ticket)) }
  }

  lots
}
