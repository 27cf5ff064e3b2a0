// Decides whether one ticket's visits are settled or held. They share a discount, a cap and
// payments, so they're all settled together or not at all.
import time
import ./bills { Line, bill, day_total, due, price, total_fees }
import ./devices { Device }
import ./rates { Rates }
import ./tickets { Activity, Stay, Visit, alternate, entry_times, exit_times }

pub type Verdict = settled(List<Line>) | held(Hold)

pub data Hold { visits: List<Visit>, paid_cents: Int, is_rider: Bool, reason: Reason }

// A rerun can end only the first of these. The others need a person.
pub type Reason = waiting(List<Device>) | bad_time | unpaired | unknown_lot

// `awaited` are the devices that could have seen this ticket, and are neither read nor given up.
pub fn decide(activity: Activity, rates: Rates, day: time.Date, awaited: [Device]) -> Verdict {
  claim if result is :settled(lines) {
    lines.sum(line => line.charged_cents) <= rates.daily_cap_cents
      and lines.sum(line => line.paid_cents) == activity.paid_cents
      and (every device in awaited { device.only_validates() })
      and (awaited.is_empty() or every line in lines { line.status() != :underpaid })
  }

  claim result.is_priced(rates, activity.is_rider)
  claim result.entry_times() == activity.entries.sorted()
  claim result.exit_times() == activity.exits.sorted()
  claim if result is :held(hold) {
    hold.paid_cents == activity.paid_cents and hold.is_rider == activity.is_rider
  }

  claim if result is :held(hold) and hold.reason is :waiting(devices) {
    not devices.is_empty() and every device in devices { awaited.has(device) }
  }

  claim every device in awaited {
    result.names(device)
      or (device.only_validates() and result.is_covered(rates, activity.is_rider))
  }

  claim if result.has_bad_time(day) {
    every device in awaited { result.names(device) }
  }

  claim if result.needs_person() { awaited.is_empty() }

  // Nothing is held without a cause.
  claim if awaited.is_empty() and activity.visits().all(visit => visit is :whole(_)) {
    result is :settled(_) or result.has_bad_time(day)
  }

  claim result.has_cause(day)
  claim not (result is :held(hold) and hold.reason is :unknown_lot)

  if activity.entries.any(at => is_bad_time(at, day))
      or activity.exits.any(at => is_bad_time(at, day)) {
    return held(activity, if awaited.is_empty() { :bad_time } else { :waiting(copy awaited) })
  }

  visits = activity.visits()
  if not visits.all(visit => visit is :whole(_)) {
    return held(activity, if awaited.is_empty() { :unpaired } else { :waiting(copy awaited) })
  }

  // A gate could add a visit, and there's no telling what that visit would need.
  if awaited.any(device => device.may_be(:entry_gate) or device.may_be(:exit_gate)) {
    return held(activity, :waiting(copy awaited))
  }

  stays = visits.map(visit => visit.stay() else panic("every visit is whole"))
  lines = bill(stays, rates, activity.is_rider, activity.paid_cents)
  prove lines.map(line => line.visit) == visits
  needs_validators = lines.any(line => line.status() == :underpaid)
    or lines != bill(stays, rates, true, activity.paid_cents)
  prove fees_of(visits, rates) == total_fees(lines)
  prove needs_validators or lines.sum(line => line.charged_cents) <= activity.paid_cents

  // A pay station always matters, since even a driver who has paid in full may have paid twice.
  needed = awaited.filter(device => device.may_be(:pay_station) or needs_validators)
  if needed.is_empty() { :settled(lines) } else { held(activity, :waiting(needed)) }
}

// Whether only a wrong clock could show this time.
fn is_bad_time(at: Moment, day: time.Date) -> Bool {
  claim result == (days_off(at, day) > 1)

  midnight = day.start_of_day()
  at < midnight - 24h or at >= midnight + 48h
}

pub fn held(activity: Activity, take reason: Reason) -> Verdict {
  :held(Hold {
    visits: activity.visits(),
    paid_cents: activity.paid_cents,
    is_rider: activity.is_rider,
    reason,
  })
}

pub fn Verdict.written_off(self) -> Verdict {
  claim result.visits() == @visits()
  claim if self is :settled(before) {
    result is :settled(after) and is_written_off(before, after)
  } else {
    result == self
  }

  match self {
    :settled(lines) => :settled(lines.map(line => line.written_off()))
    :held(_) => self
  }
}

// The amounts are the same, and just the visits that fall short are written off.
spec fn is_written_off(before: [Line], after: [Line]) -> Bool {
  after.size == before.size
    and after.sum(line => line.paid_cents) == before.sum(line => line.paid_cents)
    and after.sum(line => line.charged_cents) == before.sum(line => line.charged_cents)
    and every at, line in before {
      after[at] == Line { ..line, is_written_off: line.paid_cents < line.charged_cents }
    }
}

pub spec fn Verdict.needs_person(self) -> Bool {
  self is :held(hold) and hold.reason is not :waiting(_)
}

// Each stay has its own fee, and the day's charges are those fees less any discount, plus the
// re-entry fees, up to the cap.
pub spec fn Verdict.is_priced(self, rates: Rates, is_rider: Bool) -> Bool {
  :settled(lines) = self else return true
  (every line in lines { line.is_priced(rates) })
    and lines.sum(line => line.charged_cents) == day_total(lines, rates, is_rider)
    and bills.is_charged_in_turn(lines, rates, is_rider)
    and bills.keeps_reentry_fees(lines, rates)
}

// Settled stays never overlap or have a bad time, and a ticket is held for a person only for a
// reason that's true of it. A bad time is named first, since it may be why the passages don't pair
// up.
pub spec fn Verdict.has_cause(self, day: time.Date) -> Bool {
  (entries, exits) = (@entry_times(), @exit_times())
  :held(hold) = self else return alternate(entries, exits) and not @has_bad_time(day)
  match hold.reason {
    :waiting(devices) => not devices.is_empty()
    :bad_time => @has_bad_time(day)
    :unpaired => is_in_order(entries)
      and is_in_order(exits)
      and not alternate(entries, exits)
      and not @has_bad_time(day)
    :unknown_lot => true
  }
}

// Whether an entry or an exit is dated more than a day from this one, in UTC.
pub spec fn Verdict.has_bad_time(self, day: time.Date) -> Bool {
  (any at in @entry_times() { days_off(at, day) > 1 })
    or any at in @exit_times() { days_off(at, day) > 1 }
}

pub spec fn Verdict.has_no_fee_from_bad_time(self, day: time.Date) -> Bool {
  :settled(lines) = self else return true
  not @has_bad_time(day) or every line in lines { line.fee_cents is none }
}

spec fn days_off(at: Moment, day: time.Date) -> Int {
  (at.micros().floor_div(86_400_000_000) - day.day_number()).abs()
}

spec fn is_in_order(times: [Moment]) -> Bool {
  every at in 1..times.size { times[at - 1] <= times[at] }
}

pub spec fn Verdict.waiting_for(self) -> [Device] {
  if self is :held(hold) and hold.reason is :waiting(devices) { devices } else { [] }
}

pub spec fn Verdict.names(self, device: Device) -> Bool {
  any named in @waiting_for() { named.name == device.name }
}

// Whether the ticket has paid all that it owes, and would owe no less with a validation.
pub spec fn Verdict.is_covered(self, rates: Rates, is_rider: Bool) -> Bool {
  (fees, paid_cents) = match self {
    :settled(lines) => (total_fees(lines), lines.sum(line => line.paid_cents))
    :held(hold) if hold.visits.all(visit => visit is :whole(_)) =>
      (fees_of(hold.visits, rates), hold.paid_cents)
    :held(_) => return false
  }

  visit_count = @visits().size
  due(fees, visit_count, rates, true) == due(fees, visit_count, rates, is_rider) <= paid_cents
}

spec fn fees_of(visits: [Visit], rates: Rates) -> Int {
  visits.sum(visit => if visit is :whole(stay) { price(stay, rates) } else { 0 })
}

pub spec fn Verdict.visits(self) -> [Visit] {
  match self {
    :settled(lines) => lines.map(line => line.visit)
    :held(hold) => hold.visits
  }
}

pub spec fn Verdict.entry_times(self) -> [Moment] { entry_times(@visits()) }
pub spec fn Verdict.exit_times(self) -> [Moment] { exit_times(@visits()) }

// A ticket with just one visit is settled or held in the same way, whatever the re-entry fee is.
pub proof fn one_visit_ignores_reentry_fee(
  activity: Activity,
  rates: Rates,
  day: time.Date,
  awaited: [Device],
) {
  claim if activity.visits().size == 1 {
    decide(activity, rates, day, awaited)
      == decide(activity, Rates { ..rates, reentry_cents: 0 }, day, awaited)
  }

  // Its bill is the same, with the discount and without it.
  prove every stays: List<Stay>, is_rider: Bool {
    if stays.size == 1 {
      bill(stays, rates, is_rider, activity.paid_cents)
        == bill(stays, Rates { ..rates, reentry_cents: 0 }, is_rider, activity.paid_cents)
    }
  }
}

// Only validators can be awaited when a ticket is settled. Its lines stay as they are, whichever of
// them a rerun reads, and whether or not one turns out to have seen the ticket.
pub proof fn stays_settled(
  activity: Activity,
  is_rider: Bool,
  rates: Rates,
  day: time.Date,
  awaited: [Device],
  still_awaited: [Device],
) {
  require is_rider == activity.is_rider or (is_rider and not awaited.is_empty())
  require every device in still_awaited { device.only_validates() and not awaited.is_empty() }

  claim if decide(activity, rates, day, awaited) returns :settled(lines)
      and decide(Activity { ..activity, is_rider }, rates, day, still_awaited) returns verdict {
    verdict == :settled(lines)
  } by {
    cases is_rider == activity.is_rider
  }

  // With no gate or pay station among them, they're either all waited for or none is.
  prove every device in still_awaited {
    not (device.may_be(:entry_gate) or device.may_be(:exit_gate) or device.may_be(:pay_station))
  }
}
