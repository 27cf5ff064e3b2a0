// The proof that what's settled stays settled as the missing devices are read.
part of settlement

// A ticket that's settled from one run's logs is settled in just the same way from a later run's.
pub proof fn settled_is_final(
  ticket: Text,
  first: [Source],
  later: [Source],
  rates: Rates,
  day: time.Date,
) {
  require first.size == later.size
  require every at in 0..first.size { reads_on(first[at], later[at], lot_of(ticket)) }

  claim if settle(first, rates, day) returns before
      and settle(later, rates, day) returns after
      and before.get(ticket) is some(:settled(lines)) {
    after.get(ticket) == :settled(lines)
  }

  if settle(first, rates, day) returns before
      and settle(later, rates, day) returns after
      and before.get(ticket) is some(:settled(lines)) {
    lot = lot_of(ticket)

    // Only validators were awaited, so all that the ticket can have gained is a validation.
    prove every source in first {
      if may_hold_more(source, lot) { source.device.only_validates() }
    }

    prove every at in 0..first.size { adds_only_validations(ticket, first[at], later[at]) } by {
      one_device(ticket, first[at], later[at])
    }

    all_devices(ticket, first, later)

    // It's still in the logs, and still has only validators to wait for.
    prove is_known(lot, first) and is_known(lot, later)
    prove is_seen(ticket, first)
    prove is_seen(ticket, later)
    prove after.has(ticket)
    prove every source in later {
      if may_hold_more(source, lot) {
        source.device.only_validates() and any earlier in first { may_hold_more(earlier, lot) }
      }
    }

    // So `decide` gives both runs the same lines.
    prove every activity: Activity, awaited: List<Device>, later_activity: Activity, still_awaited: List<Device> {
      if decides(activity, awaited, ticket, before[ticket], first, rates, day)
          and decides(later_activity, still_awaited, ticket, after[ticket], later, rates, day) {
        after[ticket] == :settled(lines)
      }
    } by {
      // The two differ in nothing else.
      prove identical(later_activity, Activity { ..activity, is_rider: later_activity.is_rider })
      verdicts.stays_settled(activity, later_activity.is_rider, rates, day, awaited, still_awaited)
    }

    prove is_decided(ticket, before[ticket], first, rates, day)
    prove is_decided(ticket, after[ticket], later, rates, day)
    prove every activity: Activity, awaited: List<Device> {
      if decides(activity, awaited, ticket, before[ticket], first, rates, day) {
        after[ticket] == :settled(lines)
      }
    }
  }
}

// A log that was read or given up is left as it is, and any other only grows. This takes the site
// file's word that a device won't bring up a lot that it isn't listed for, unless it already has.
spec fn reads_on(first: Source, later: Source, lot: Str) -> Bool {
  if not first.is_awaited() {
    return later.device == first.device
      and identical(later.log, first.log)
      and not later.is_awaited()
  }

  later.device == first.device
    and (every number, event in first.log.events { later.log.events.get(number) == event })
    and (takes_tickets_of(first, lot) or not takes_tickets_of(later, lot))
}

// Whether the verdict is what `decide` makes of the ticket's events and its lot's awaited devices.
spec fn is_decided(
  ticket: Str,
  verdict: Verdict,
  sources: [Source],
  rates: Rates,
  day: time.Date,
) -> Bool {
  not is_known(lot_of(ticket), sources) or any activity: Activity, awaited: List<Device> {
    decides(activity, awaited, ticket, verdict, sources, rates, day)
  }
}

spec fn decides(
  activity: Activity,
  awaited: [Device],
  ticket: Str,
  verdict: Verdict,
  sources: [Source],
  rates: Rates,
  day: time.Date,
) -> Bool {
  is_logged(activity, ticket, sources)
    and lists_awaited(awaited, lot_of(ticket), sources)
    and (every device in awaited { device.serves(lot_of(ticket)) })
    and verdicts.decide(activity, rates, day, awaited) returns _
    and verdicts.decide(activity, rates, day, awaited) == verdict
}

spec fn adds_only_validations(ticket: Str, first: Source, later: Source) -> Bool {
  (before, after) = (first.log.events.values(), later.log.events.values())
  was_validated = not tickets.times_of(ticket, :validation, before).is_empty()
  is_now = not tickets.times_of(ticket, :validation, after).is_empty()
  tickets.times_of(ticket, :entry, after) == tickets.times_of(ticket, :entry, before)
    and tickets.times_of(ticket, :exit, after) == tickets.times_of(ticket, :exit, before)
    and tickets.paid_for(ticket, after) == tickets.paid_for(ticket, before)
    and (is_now == was_validated or (is_now and may_hold_more(first, lot_of(ticket))))
}

proof fn one_device(ticket: Text, first: Source, later: Source) {
  require reads_on(first, later, lot_of(ticket))
  require not may_hold_more(first, lot_of(ticket)) or first.device.only_validates()

  claim adds_only_validations(ticket, first, later)

  if first.is_awaited() {
    (before, after) = (first.log.events.values(), later.log.events.values())
    only_validated(ticket, before)
    only_validated(ticket, after)
  }
}

proof fn only_validated(ticket: Text, events: [Event]) {
  require every event in events { event.ticket != ticket or event.action == :validation }

  claim tickets.times_of(ticket, :entry, events).is_empty()
  claim tickets.times_of(ticket, :exit, events).is_empty()
  claim tickets.paid_for(ticket, events) == 0
  claim tickets.times_of(ticket, :validation, events).is_empty()
    == every event in events { event.ticket != ticket }
}

proof fn all_devices(ticket: Text, first: [Source], later: [Source]) {
  require first.size == later.size
  require every at in 0..first.size { adds_only_validations(ticket, first[at], later[at]) }

  claim logged_times(ticket, :entry, later) == logged_times(ticket, :entry, first)
  claim logged_times(ticket, :exit, later) == logged_times(ticket, :exit, first)
  claim logged_payments(ticket, later) == logged_payments(ticket, first)
  claim is_validated(ticket, later) == is_validated(ticket, first)
    or (is_validated(ticket, later)
      and any source in first { may_hold_more(source, lot_of(ticket)) })

  if first.size > 0 {
    all_devices(ticket, first[..first.size - 1], later[..first.size - 1])
  }
}
