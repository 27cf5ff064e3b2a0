// Decides whether one ticket's visits are settled or held. They share a discount, a cap and
// payments, so they're all settled together or not at all.
import ./bills { Line, bill, day_total, is_priced }
import ./devices { Device }
import ./rates { Rates }
import ./tickets { Activity, Visit, entry_times, exit_times }

pub type Verdict = settled(List<Line>) | held(Hold)

pub data Hold { visits: List<Visit>, paid_cents: Int, reason: Reason }

// A rerun can end only the first of these. The others need a person.
pub type Reason = waiting(List<Device>) | unpaired | unknown_lot

// `unread` are the unread devices that could have seen this ticket.
pub fn decide(activity: Activity, rates: Rates, unread: [Device]) -> Verdict {
  claim if result is :settled(lines) {
    lines.sum(line => line.charged_cents) <= rates.daily_cap_cents
      and lines.sum(line => line.paid_cents) == activity.paid_cents
      and (every device in unread { device.only_validates() })
      and (unread.is_empty() or every line in lines { line.status() != :underpaid })
  }

  claim result.is_priced(rates, activity.is_rider)
  claim result.entry_times() == activity.entries.sorted()
  claim result.exit_times() == activity.exits.sorted()
  claim if result is :held(hold) { hold.paid_cents == activity.paid_cents }
  claim if result is :held(hold) and hold.reason is :waiting(devices) {
    not devices.is_empty() and every device in devices { unread.has(device) }
  }

  // Nothing is held without a cause.
  claim if unread.is_empty() and activity.visits().all(visit => visit is :whole(_)) {
    result is :settled(_)
  }

  visits = activity.visits()
  if not visits.all(visit => visit is :whole(_)) {
    return held(activity, if unread.is_empty() { :unpaired } else { :waiting(copy unread) })
  }

  // A gate could add a visit, and there's no telling what that visit would need.
  if unread.any(device => device.may_be(:entry_gate) or device.may_be(:exit_gate)) {
    return held(activity, :waiting(copy unread))
  }

  stays = visits.map(visit => visit.stay() else panic("every visit is whole"))
  lines = bill(stays, rates, activity.is_rider, activity.paid_cents)
  proof whole_visits(visits, lines)
  needs_validators = lines.any(line => line.status() == :underpaid)
    or lines != bill(stays, rates, true, activity.paid_cents)

  // A pay station always matters, since even a driver who has paid in full may have paid twice.
  awaited = unread.filter(device => device.may_be(:pay_station) or needs_validators)
  if awaited.is_empty() { :settled(lines) } else { held(activity, :waiting(awaited)) }
}

pub fn held(activity: Activity, take reason: Reason) -> Verdict {
  :held(Hold { visits: activity.visits(), paid_cents: activity.paid_cents, reason })
}

// Each stay has its own fee, and the day's charges are those fees less any discount, up to the cap.
pub spec fn Verdict.is_priced(self, rates: Rates, is_rider: Bool) -> Bool {
  :settled(lines) = self else return true
  (every line in lines { is_priced(line, rates) })
    and lines.sum(line => line.charged_cents) == day_total(lines, rates, is_rider)
}

pub spec fn Verdict.entry_times(self) -> [Moment] {
  match self {
    :settled(lines) => lines.map(line => line.stay.entered)
    :held(hold) => entry_times(hold.visits)
  }
}

pub spec fn Verdict.exit_times(self) -> [Moment] {
  match self {
    :settled(lines) => lines.map(line => line.stay.exited)
    :held(hold) => exit_times(hold.visits)
  }
}

proof fn whole_visits(visits: [Visit], lines: [Line]) {
  require visits.size == lines.size, every at, line in lines { visits[at] == :whole(line.stay) }
  claim entry_times(visits) == lines.map(line => line.stay.entered)
  claim exit_times(visits) == lines.map(line => line.stay.exited)
}

// Only validators can be unread when a ticket is settled. Whether or not one of them turns out to
// have seen the ticket, its lines stay as they are.
pub proof fn settled_is_final(activity: Activity, rates: Rates, unread: [Device]) {
  require not unread.is_empty()

  claim if decide(activity, rates, unread) is :settled(lines) {
    decide(activity, rates, []) == :settled(lines)
      and decide(Activity { ..activity, is_rider: true }, rates, []) == :settled(lines)
  }
}
