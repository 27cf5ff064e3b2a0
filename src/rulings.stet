// Applies the office's decisions about one ticket to its verdict.
import time
import ./bills
import ./decisions { Decision, Instruction, Outcome }
import ./rates { Rates }
import ./tickets { Activity, entry_times, exit_times }
import ./verdicts { Hold, Verdict }

// All that has been decided about one ticket. A repeated decision adds nothing to it.
pub data Ruling {
  is_accepted: Bool = false,
  entries: Correction = Correction {},
  exits: Correction = Correction {},
}

pub data Correction { added: Set<Moment> = Set(), dropped: Set<Moment> = Set() }

pub fn gather(decided: [Decision]) -> Map<Text, Ruling> {
  claim every ticket, _ in result {
    any decision in decided { decision.subject == ticket and decision.action != :give_up }
  }

  var by_ticket = Map<Text, Ruling>()
  for decision in decided {
    if decision.action == :give_up { continue }
    by_ticket.get_or_insert(decision.subject, Ruling {}).record(decision.action)
  }

  by_ticket
}

fn Ruling.record(edit self, action: Instruction) {
  require action != :give_up

  match action {
    :add_entry(at) => _ = @entries.added.add(at)
    :add_exit(at) => _ = @exits.added.add(at)
    :drop_entry(at) => _ = @entries.dropped.add(at)
    :drop_exit(at) => _ = @exits.dropped.add(at)
    :accept => @is_accepted = true
    :give_up => panic("that's a device's decision")
  }
}

// Settles a ticket that's held for a person, or leaves it as it was and says why.
pub fn Ruling.apply(
  self,
  edit verdict: Verdict,
  rates: Rates,
  day: time.Date,
  is_any_device_awaited: Bool,
) -> Outcome {
  claim if result == :used {
    is_release(old verdict, verdict, rates, day)
  } else {
    verdict == old verdict
  }

  claim if old verdict is :held(hold) and hold.reason is :unknown_lot and is_any_device_awaited {
    result != :used
  }

  // Accepting works on every ticket that's held for a person, and changes none of its visits.
  claim if @is_accepted and old verdict is :held(hold) and hold.reason is not :waiting(_) {
    if hold.reason != :unknown_lot or not is_any_device_awaited {
      verdict is :settled(lines)
        and bills.is_accepted(lines, rates, hold.paid_cents)
        and verdict.visits() == hold.visits
    }
  }

  // Otherwise it's all of the adds and drops, and nothing else, that change its passages.
  claim if result == :used and not @is_accepted {
    @entries.turns((old verdict).entry_times(), verdict.entry_times())
      and @exits.turns((old verdict).exit_times(), verdict.exit_times())
  }

  :held(hold) = verdict else return :already_settled
  if hold.reason is :waiting(_) { return :waiting }
  if hold.reason is :unknown_lot {
    if not @is_accepted { return :unknown_lot }
    if is_any_device_awaited { return :waiting }  // Any of them may have seen it.
  }

  if @is_accepted {
    verdict = :settled(bills.accept(hold.visits, rates, hold.paid_cents))
    return :used
  }

  activity = @corrected(hold) else return :unmatched_drop

  // A ticket isn't held for a person until its lot has no device left to wait for.
  match verdicts.decide(activity, rates, day, []) {
    :settled(lines) => {
      // `decide` only puts the corrected entries and exits in order.
      proof sorting_keeps_turns(@entries, entry_times(hold.visits), activity.entries)
      proof sorting_keeps_turns(@exits, exit_times(hold.visits), activity.exits)
      verdict = :settled(lines)
      :used
    }
    :held(still) => if still.reason is :bad_time { :bad_time } else { :unpaired }
  }
}

// Whether a ticket that was held for a person is now settled with the same payments, either on just
// those or by the usual rules.
pub spec fn is_release(before: Verdict, after: Verdict, rates: Rates, day: time.Date) -> Bool {
  (:held(hold), :settled(lines)) = (before, after) else return false
  before.needs_person()
    and lines.sum(line => line.paid_cents) == hold.paid_cents
    and lines.sum(line => line.charged_cents) <= rates.daily_cap_cents
    and (bills.is_accepted(lines, rates, hold.paid_cents)
      or (hold.reason != :unknown_lot
        and after.is_priced(rates, hold.is_rider)
        and after.has_cause(day)))
}

// Whether `corrected` is `logged` with each drop taken out once, and each add put in.
spec fn Correction.turns(self, logged: [Moment], corrected: [Moment]) -> Bool {
  every at: Moment {
    (logged.has(at) or not @dropped.has(at))
      and corrected.count(other => other == at) + (if @dropped.has(at) { 1 } else { 0 })
        == logged.count(other => other == at) + (if @added.has(at) { 1 } else { 0 })
  }
}

proof fn sorting_keeps_turns(correction: Correction, logged: [Moment], corrected: [Moment]) {
  require correction.turns(logged, corrected)
  claim correction.turns(logged, corrected.sorted())
}

fn Ruling.corrected(self, hold: Hold) -> Activity? {
  claim if result is some(activity) {
    @entries.turns(entry_times(hold.visits), activity.entries)
      and @exits.turns(exit_times(hold.visits), activity.exits)
      and activity.paid_cents == hold.paid_cents
      and activity.is_rider == hold.is_rider
  }

  (entered, exited) = tickets.passages(hold.visits)
  Activity {
    entries: try @entries.applied_to(entered),
    exits: try @exits.applied_to(exited),
    paid_cents: hold.paid_cents,
    is_rider: hold.is_rider,
  }
}

// Each drop takes out one logged time. The result is none if a drop matches none.
fn Correction.applied_to(self, logged: [Moment]) -> List<Moment>? {
  claim (result is not none) == every at in @dropped { logged.has(at) }
  claim if result is some(corrected) { @turns(logged, corrected) }

  var kept = List<Moment>(), matched = Set<Moment>()
  for index, at in logged {
    invariant every moment: Moment {
      matched.has(moment) == (@dropped.has(moment) and logged[..index].has(moment))
    }

    invariant every moment: Moment {
      kept.count(other => other == moment) + (if matched.has(moment) { 1 } else { 0 })
        == logged[..index].count(other => other == moment)
    }

    if @dropped.has(at) and not matched.has(at) { _ = matched.add(at) } else { kept.push(at) }
  }

  if matched.has_all(@dropped) { kept + @added.keys() } else { none }
}
