// Applies the office's decisions about one ticket to its verdict.
import time
import ./bills
import ./decisions { Action, Decision, Outcome }
import ./rates { Rates }
import ./tickets { Activity }
import ./verdicts { Hold, Verdict }

// All that has been decided about one ticket. A repeated decision adds nothing to it.
pub data Ruling {
  is_accepted: Bool = false,
  entries: Correction = Correction {},
  exits: Correction = Correction {},
}

pub data Correction { added: Set<Moment> = Set(), dropped: Set<Moment> = Set() }

pub fn gather(decided: [Decision]) -> Map<Text, Ruling> {
  var by_ticket = Map<Text, Ruling>()
  for decision in decided {
    if decision.action == :give_up { continue }
    by_ticket.get_or_insert(decision.subject, Ruling {}).record(decision.action)
  }

  by_ticket
}

fn Ruling.record(edit self, action: Action) {
  require action != :give_up

  match action {
    :add_entry(at) => _ = @entries.added.add(at)
    :add_exit(at) => _ = @exits.added.add(at)
    :drop_entry(at) => _ = @entries.dropped.add(at)
    :drop_exit(at) => _ = @exits.dropped.add(at)
    :accept => @is_accepted = true
    :give_up => panic("that's a device's decision")
  }
}

// Settles a ticket that's held for a person, or leaves it as it was and says why.
pub fn Ruling.apply(
  self,
  edit verdict: Verdict,
  rates: Rates,
  day: time.Date,
  is_any_device_awaited: Bool,
) -> Outcome {
  :held(hold) = verdict else return :already_settled
  if hold.reason is :waiting(_) { return :waiting }
  if hold.reason is :unknown_lot {
    if not @is_accepted { return :unknown_lot }
    if is_any_device_awaited { return :waiting }  // Any of them may have seen it.
  }

  if @is_accepted {
    verdict = :settled(bills.accept(hold.visits, rates, hold.paid_cents))
    return :used
  }

  activity = @corrected(hold) else return :unmatched_drop

  // A ticket isn't held for a person until its lot has no device left to wait for.
  match verdicts.decide(activity, rates, day, []) {
    :settled(lines) => {
      verdict = :settled(lines)
      :used
    }
    :held(still) => if still.reason is :bad_time { :bad_time } else { :unpaired }
  }
}

fn Ruling.corrected(self, hold: Hold) -> Activity? {
  Activity {
    entries: try @entries.applied_to(hold.visits.filter_map(visit => visit.entered())),
    exits: try @exits.applied_to(hold.visits.filter_map(visit => visit.exited())),
    paid_cents: hold.paid_cents,
    is_rider: hold.is_rider,
  }
}

// Each drop takes out one logged time. The result is none if a drop matches none.
fn Correction.applied_to(self, logged: [Moment]) -> List<Moment>? {
  var kept = List<Moment>(), matched = Set<Moment>()
  for at in logged {
    if @dropped.has(at) and not matched.has(at) { _ = matched.add(at) } else { kept.push(at) }
  }

  if matched.has_all(@dropped) { kept + @added.keys() } else { none }
}
