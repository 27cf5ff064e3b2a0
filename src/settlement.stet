// Settles a whole day. The result depends only on the logs, the rates and the date, and nothing is
// carried over from an earlier run's result, so a rerun can't count anything twice.
part closing, finality

import time
import ./decisions { Decision, Outcome }
import ./devices { Action, Device, LotName, lot_of }
import ./logs { Event }
import ./rates { Rates }
import ./rulings { Ruling }
import ./sources { Source, takes_tickets_of }
import ./tickets { Activity }
import ./verdicts { Verdict }

// This is the day before the office's decisions, except that it waits for no given-up device.
pub fn settle(sources: [Source], rates: Rates, day: time.Date) -> Map<Text, Verdict> {
  claim every ticket, verdict in result { is_safe(ticket, verdict, sources, rates) }

  // Every ticket that was seen has a verdict, which accounts for exactly what was paid on it.
  claim every source in sources {
    every event in source.log.events.values() { result.has(event.ticket) }
  }

  claim every ticket, verdict in result {
    is_seen(ticket, sources) and accounted_for(verdict) == logged_payments(ticket, sources)
  }

  // Each logged entry and exit is in exactly one of its ticket's visits, and no other is.
  claim every ticket, verdict in result {
    is_permutation(verdict.entry_times(), logged_times(ticket, :entry, sources))
      and is_permutation(verdict.exit_times(), logged_times(ticket, :exit, sources))
  }

  // A settled ticket is charged by the rates, with the discount exactly if a log has its
  // validation.
  claim every ticket, verdict in result { verdict.is_priced(rates, is_validated(ticket, sources)) }

  claim every ticket, verdict in result { names_its_devices(ticket, verdict, sources, rates, day) }
  claim every _, verdict in result { verdict.has_cause(day) }
  claim every ticket, verdict in result { is_ready_for_office(ticket, verdict, sources) }

  // This is for `settled_is_final`, which compares two runs.
  claim every ticket, verdict in result { is_decided(ticket, verdict, sources, rates, day) }

  lots = known_lots(sources)
  awaited = awaited_devices(sources, lots)
  var by_ticket = Map<Text, Verdict>()
  for ticket, activity in activities(sources) {
    by_ticket[ticket] = judge(ticket, activity, rates, day, lots, awaited)
  }

  by_ticket
}

fn judge(
  ticket: Str,
  activity: Activity,
  rates: Rates,
  day: time.Date,
  lots: Set<LotName>,
  awaited: [Device],
) -> Verdict {
  claim accounted_for(result) == activity.paid_cents and result.is_priced(rates, activity.is_rider)
  claim result.has_cause(day)
  claim is_permutation(result.entry_times(), activity.entries)
  claim is_permutation(result.exit_times(), activity.exits)
  claim every sources: List<Source> {
    if is_logged(activity, ticket, sources) and describes(lots, awaited, lot_of(ticket), sources) {
      is_safe(ticket, result, sources, rates)
        and names_its_devices(ticket, result, sources, rates, day)
        and is_ready_for_office(ticket, result, sources)
    }
  }

  claim every sources: List<Source> {
    if is_logged(activity, ticket, sources) and describes(lots, awaited, lot_of(ticket), sources) {
      is_decided(ticket, result, sources, rates, day)
    }
  }

  lot = lot_of(ticket)
  if not lots.has(lot) { return verdicts.held(activity, :unknown_lot) }
  at_lot = awaited.filter(device => device.serves(lot))
  verdict = verdicts.decide(activity, rates, day, at_lot)
  prove every sources: List<Source> {
    if is_logged(activity, ticket, sources) and describes(lots, awaited, lot, sources) {
      decides(activity, at_lot, ticket, verdict, sources, rates, day)
    }
  }

  verdict
}

// Whether `lots` and `awaited` say of this lot what the sources do.
spec fn describes(lots: Set<LotName>, awaited: [Device], lot: Str, sources: [Source]) -> Bool {
  lots.has(lot) == is_known(lot, sources)
    and (not lots.has(lot) or lists_awaited(awaited, lot, sources))
}

// A ticket waits only for awaited devices that may hold more of it, and it names all of those. The
// exception is a validator, for a ticket with no bad time that has paid in full and would gain
// nothing by it.
spec fn names_its_devices(
  ticket: Str,
  verdict: Verdict,
  sources: [Source],
  rates: Rates,
  day: time.Date,
) -> Bool {
  lot = lot_of(ticket)
  if verdict is :held(hold) and hold.reason is :unknown_lot { return not is_known(lot, sources) }

  is_known(lot, sources)
    and (every named in verdict.waiting_for() {
      any source in sources {
        source.device.name == named.name and may_hold_more(source, lot)
      }
    })
    and every source in sources {
      if may_hold_more(source, lot) and not verdict.names(source.device) {
        source.device.only_validates()
          and not verdict.has_bad_time(day)
          and verdict.is_covered(rates, is_validated(ticket, sources))
      }
    }
}

// A held ticket keeps its discount, and one of a known lot needs a person only once none of that
// lot's devices is awaited.
spec fn is_ready_for_office(ticket: Str, verdict: Verdict, sources: [Source]) -> Bool {
  :held(hold) = verdict else return true
  hold.is_rider == is_validated(ticket, sources)
    and (hold.reason is :waiting(_) | :unknown_lot
      or every source in sources { not may_hold_more(source, lot_of(ticket)) })
}

spec fn is_known(lot: Str, sources: [Source]) -> Bool {
  any source in sources { source.device.serves(lot) }
}

spec fn may_hold_more(source: Source, lot: Str) -> Bool {
  source.is_awaited() and takes_tickets_of(source, lot)
}

// The three ways in which a settled ticket could wrong its driver.
spec fn is_safe(ticket: Str, verdict: Verdict, sources: [Source], rates: Rates) -> Bool {
  :settled(lines) = verdict else return true
  lines.sum(line => line.charged_cents) <= rates.daily_cap_cents and every source in sources {
    if may_hold_more(source, lot_of(ticket)) {
      source.device.only_validates()
        and every line in lines { line.paid_cents >= line.charged_cents }
    }
  }
}

spec fn accounted_for(verdict: Verdict) -> Int {
  match verdict {
    :settled(lines) => lines.sum(line => line.paid_cents)
    :held(hold) => hold.paid_cents
  }
}

spec fn logged_payments(ticket: Str, sources: [Source]) -> Int {
  sources.sum(source => tickets.paid_for(ticket, source.log.events.values()))
}

// When the logs say that this ticket did this, once for each event.
spec fn logged_times(ticket: Str, action: Action, sources: [Source]) -> [Moment] {
  sources.flat_map(source => tickets.times_of(ticket, action, source.log.events.values()))
}

spec fn is_seen(ticket: Str, sources: [Source]) -> Bool {
  any source in sources {
    any _, event in source.log.events { event.ticket == ticket }
  }
}

spec fn is_validated(ticket: Str, sources: [Source]) -> Bool {
  not logged_times(ticket, :validation, sources).is_empty()
}

fn activities(sources: [Source]) -> Map<Text, Activity> {
  claim every source in sources {
    every event in source.log.events.values() { result.has(event.ticket) }
  }

  claim every ticket, _ in result { is_seen(ticket, sources) }
  claim every ticket, activity in result { is_logged(activity, ticket, sources) }

  tickets.gather(all_events(sources))
}

spec fn is_logged(activity: Activity, ticket: Str, sources: [Source]) -> Bool {
  activity.entries == logged_times(ticket, :entry, sources)
    and activity.exits == logged_times(ticket, :exit, sources)
    and activity.paid_cents == logged_payments(ticket, sources)
    and activity.is_rider == is_validated(ticket, sources)
}

fn all_events(sources: [Source]) -> List<Event> {
  claim every ticket: Text {
    tickets.paid_for(ticket, result) == logged_payments(ticket, sources)
  }

  claim every ticket: Text, action: Action {
    tickets.times_of(ticket, action, result) == logged_times(ticket, action, sources)
  }

  claim every source in sources {
    every event in source.log.events.values() { result.has(event) }
  }

  claim every event in result { is_seen(event.ticket, sources) }

  var events = List<Event>()
  for source in sources { events.append(source.log.events.values()) }

  events
}

fn known_lots(sources: [Source]) -> Set<LotName> {
  claim every lot: Text { result.has(lot) == is_known(lot, sources) }

  Set.of(sources.flat_map(source => source.device.lots))
}

// Whether those of `awaited` that serve this lot are just the devices that may hold more of it.
spec fn lists_awaited(awaited: [Device], lot: Str, sources: [Source]) -> Bool {
  (every source in sources {
    if may_hold_more(source, lot) {
      any device in awaited { device.serves(lot) and stands_for(device, source) }
    }
  })
    and every device in awaited {
      if device.serves(lot) {
        any source in sources { may_hold_more(source, lot) and stands_for(device, source) }
      }
    }
}

spec fn stands_for(device: Device, source: Source) -> Bool {
  device.name == source.device.name and device.only_validates() == source.device.only_validates()
}

fn awaited_devices(sources: [Source], lots: Set<LotName>) -> List<Device> {
  claim every lot in lots { lists_awaited(result, lot, sources) }

  sources.filter(source => source.is_awaited()).map(source => stand_in(source, lots))
}

// The source's device, as if it were listed for each of these lots whose tickets it takes.
fn stand_in(source: Source, lots: Set<LotName>) -> Device {
  claim stands_for(result, source)
  claim every lot in lots { result.serves(lot) == takes_tickets_of(source, lot) }

  taken = source.lots_taken()
  Device { ..source.device, lots: lots.keys().filter(lot => taken.has(lot)) }
}
