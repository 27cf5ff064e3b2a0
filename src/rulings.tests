import ./samples { bus, day, hour, usual_rates }

fn verdict_on(activity: Activity) -> Verdict { verdicts.decide(activity, usual_rates, day, []) }

// The verdict after these decisions. One that they aren't used on has to stay as it was.
fn ruled(before: Verdict, actions: [Instruction], is_any_device_awaited: Bool = false) -> Text {
  var ruling = Ruling {}, verdict = before
  for action in actions { ruling.record(action) }
  outcome = ruling.apply(edit verdict, usual_rates, day, is_any_device_awaited)
  if outcome != :used {
    expect verdict == before
    return outcome.name
  }

  :settled(lines) = verdict else panic("a ruling that's used settles its ticket")
  lines.map(line => "{line.status().name} {line.charged_cents}").join(", ")
}

test "a corrected ticket is settled by the usual rules, with its payments and its discount" {
  still_there = Activity { entries: [hour(8)], paid_cents: 150 }
  expect ruled(verdict_on(still_there), [:add_exit(hour(11))]) == "underpaid 450"
  expect ruled(verdict_on(Activity { ..still_there, is_rider: true }), [:add_exit(hour(11))])
    == "paid 150"
  expect ruled(verdict_on(Activity { paid_cents: 150 }), [:add_exit(hour(9)), :add_entry(hour(8))])
    == "paid 150"
}

test "a drop takes out one passage, at exactly its moment" {
  twice = verdict_on(Activity { entries: [hour(8), hour(8)], exits: [hour(9)], paid_cents: 150 })
  expect ruled(twice, [:drop_entry(hour(8))]) == "paid 150"
  expect ruled(twice, [:drop_entry(hour(8)), :drop_entry(hour(8))]) == "paid 150"
  expect ruled(twice, [:drop_entry(hour(8) + 1us)]) == "unmatched_drop"
  expect ruled(twice, [:drop_exit(hour(8))]) == "unmatched_drop"
}

test "adds and drops are used together or not at all" {
  still_there = verdict_on(Activity { entries: [hour(8)] })
  expect ruled(still_there, [:add_exit(hour(9)), :drop_exit(hour(10))]) == "unmatched_drop"
  expect ruled(still_there, [:add_exit(hour(9)), :add_exit(hour(10))]) == "unpaired"
  expect ruled(still_there, [:add_exit(hour(7))]) == "unpaired"
  expect ruled(still_there, [:drop_entry(hour(8))]) == "unpaired"
  expect ruled(still_there, [:add_exit(hour(48))]) == "bad_time"
}

test "a drop can't match a passage that's added" {
  actions: List<Instruction> = [:add_exit(hour(9)), :add_exit(hour(10)), :drop_exit(hour(10))]
  expect ruled(verdict_on(Activity { entries: [hour(8)] }), actions) == "unmatched_drop"
}

test "a bad time is released by dropping it, or by accepting the ticket" {
  reset = verdict_on(Activity { entries: [Moment.epoch()], exits: [hour(9)], paid_cents: 150 })
  expect ruled(reset, [:add_entry(hour(8))]) == "bad_time"
  expect ruled(reset, [:add_entry(hour(8)), :drop_entry(Moment.epoch())]) == "paid 150"
  expect ruled(reset, [:accept]) == "accepted 150"
}

test "accepting outranks a correction, whether or not that would work" {
  still_there = verdict_on(Activity { entries: [hour(8)], paid_cents: 100 })
  expect ruled(still_there, [each(Instruction.add_exit(hour(9)), :drop_exit(hour(9))), :accept])
    == "accepted 100"
}

test "a ticket that's settled or waiting is left alone" {
  action = each(Instruction.accept, :add_exit(hour(9)))
  expect ruled(verdict_on(Activity { entries: [hour(8)], exits: [hour(9)] }), [action])
    == "already_settled"
  expect ruled(verdicts.decide(Activity { entries: [hour(8)] }, usual_rates, day, [bus]), [action])
    == "waiting"
}

test "a ticket of an unknown lot can only be accepted, once no device at all is awaited" {
  stray = verdicts.held(Activity { entries: [hour(8)], paid_cents: 450 }, :unknown_lot)
  expect ruled(stray, [:add_exit(hour(9))]) == "unknown_lot"
  expect ruled(stray, [:accept], is_any_device_awaited: true) == "waiting"
  expect ruled(stray, [:accept]) == "accepted 450"
}

test "another lot's device doesn't keep a ticket from being decided" {
  expect ruled(verdict_on(Activity { entries: [hour(8)] }), [:accept], is_any_device_awaited: true)
    == "accepted 0"
}
