// Settles a whole day. The result depends only on the logs and the rates, and nothing is carried
// over from an earlier run's result, so a rerun can't count anything twice.
import ./devices { Action, Device, LotName, lot_of }
import ./logs { Event }
import ./rates { Rates }
import ./sources { Source }
import ./tickets { Activity }
import ./verdicts { Verdict }

pub fn settle(sources: [Source], rates: Rates) -> Map<Text, Verdict> {
  claim every ticket, verdict in result { is_safe(ticket, verdict, sources, rates) }

  // Every ticket that was seen has a verdict, which accounts for exactly what was paid on it.
  claim every source in sources {
    every event in source.log.events.values() { result.has(event.ticket) }
  }

  claim every ticket, verdict in result {
    accounted_for(verdict) == logged_payments(ticket, sources)
  }

  // Each logged entry and exit is in exactly one of its ticket's visits, and no other is.
  claim every ticket, verdict in result {
    is_permutation(verdict.entry_times(), logged_times(ticket, :entry, sources))
      and is_permutation(verdict.exit_times(), logged_times(ticket, :exit, sources))
  }

  // A settled ticket is charged by the rates, with the discount exactly if a log has its
  // validation.
  claim every ticket, verdict in result { verdict.is_priced(rates, is_validated(ticket, sources)) }

  lots = Set.of(sources.flat_map(source => source.device.lots))
  unread = unread_devices(sources, lots)
  var by_ticket = Map<Text, Verdict>()
  for ticket, activity in activities(sources) {
    lot = lot_of(ticket)
    by_ticket[ticket] = if lots.has(lot) {
      verdicts.decide(activity, rates, unread.filter(device => device.serves(lot)))
    } else {
      verdicts.held(activity, :unknown_lot)
    }
  }

  by_ticket
}

// The three ways in which a settled ticket could wrong its driver.
spec fn is_safe(ticket: Str, verdict: Verdict, sources: [Source], rates: Rates) -> Bool {
  :settled(lines) = verdict else return true
  lines.sum(line => line.charged_cents) <= rates.daily_cap_cents and every source in sources {
    if source.device.serves(lot_of(ticket)) and not source.log.is_read() {
      source.device.only_validates()
        and every line in lines { line.paid_cents >= line.charged_cents }
    }
  }
}

spec fn accounted_for(verdict: Verdict) -> Int {
  match verdict {
    :settled(lines) => lines.sum(line => line.paid_cents)
    :held(hold) => hold.paid_cents
  }
}

spec fn logged_payments(ticket: Str, sources: [Source]) -> Int {
  sources.sum(source => tickets.paid_for(ticket, source.log.events.values()))
}

// When the logs say that this ticket did this, once for each event.
spec fn logged_times(ticket: Str, action: Action, sources: [Source]) -> [Moment] {
  sources.flat_map(source => tickets.times_of(ticket, action, source.log.events.values()))
}

spec fn is_validated(ticket: Str, sources: [Source]) -> Bool {
  not logged_times(ticket, :validation, sources).is_empty()
}

fn activities(sources: [Source]) -> Map<Text, Activity> {
  claim every source in sources {
    every event in source.log.events.values() { result.has(event.ticket) }
  }

  claim every ticket, activity in result { is_logged(activity, ticket, sources) }

  tickets.gather(all_events(sources))
}

spec fn is_logged(activity: Activity, ticket: Str, sources: [Source]) -> Bool {
  activity.entries == logged_times(ticket, :entry, sources)
    and activity.exits == logged_times(ticket, :exit, sources)
    and activity.paid_cents == logged_payments(ticket, sources)
    and activity.is_rider == is_validated(ticket, sources)
}

fn all_events(sources: [Source]) -> List<Event> {
  claim every ticket: Text {
    tickets.paid_for(ticket, result) == logged_payments(ticket, sources)
  }

  claim every ticket: Text, action: Action {
    tickets.times_of(ticket, action, result) == logged_times(ticket, action, sources)
  }

  claim every source in sources {
    every event in source.log.events.values() { result.has(event) }
  }

  var events = List<Event>()
  for at, source in sources {
    invariant every ticket: Text {
      tickets.paid_for(ticket, events) == logged_payments(ticket, sources[..at])
    }

    invariant every ticket: Text, action: Action {
      tickets.times_of(ticket, action, events) == logged_times(ticket, action, sources[..at])
    }

    invariant every earlier in sources[..at] {
      every event in earlier.log.events.values() { events.has(event) }
    }

    events.append(source.log.events.values())
  }

  events
}

fn unread_devices(sources: [Source], lots: Set<LotName>) -> List<Device> {
  sources.filter(source => not source.log.is_read()).map(source => with_lots_seen(source, lots))
}

// A device that has logged another lot's ticket may hold more of them, whatever the site file says.
fn with_lots_seen(source: Source, lots: Set<LotName>) -> Device {
  others = lots.keys().filter(lot => {
    not source.device.serves(lot)
      and source.log.events.any((_, event) => lot_of(event.ticket) == lot)
  })

  Device { ..source.device, lots: source.device.lots + others }
}
