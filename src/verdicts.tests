import ./samples { bus, day, hour, north_in, north_out, north_pay, reentry_rates, usual_rates }

fn parked(hours: Int, paid_cents: Int, is_rider: Bool = false) -> Activity {
  Activity { entries: [hour(8)], exits: [hour(8 + hours)], paid_cents, is_rider }
}

fn verdict_on(activity: Activity, awaited: [Device], rates: Rates = usual_rates) -> Text {
  match decide(activity, rates, day, awaited) {
    :settled(lines) => lines.map(line => "{line.status().name} {line.charged_cents}").join(", ")
    :held(hold) => match hold.reason {
      :waiting(devices) => "waits for {devices.map(device => "{device.name}").join(" ")}"
      :bad_time => "bad time"
      :unpaired => "unpaired"
      :unknown_lot => "unknown lot"
    }
  }
}

test "a visit is underpaid only once every device is read" {
  expect verdict_on(parked(3, 150), [north_pay, bus]) == "waits for north-pay bus"
  expect verdict_on(parked(3, 150), [north_pay]) == "waits for north-pay"
  expect verdict_on(parked(3, 150), [bus]) == "waits for bus"
  expect verdict_on(parked(12, 150), [bus]) == "waits for bus"
  expect verdict_on(parked(3, 150), []) == "underpaid 450"
}

test "a paid visit waits for a device that could show a second payment or another visit" {
  expect verdict_on(parked(3, 450), [north_pay]) == "waits for north-pay"
  expect verdict_on(parked(3, 450), [north_in]) == "waits for north-in"
  expect verdict_on(parked(3, 450), [north_out]) == "waits for north-out"
}

test "a paid visit waits for a validator only if the discount would change it" {
  expect verdict_on(parked(3, 450), [bus]) == "waits for bus"
  expect verdict_on(parked(3, 150, is_rider: true), [bus]) == "paid 150"
  expect verdict_on(parked(3, 150, is_rider: true), [north_pay, bus]) == "waits for north-pay"
  expect verdict_on(parked(0, 0), [bus]) == "paid 0"
  expect verdict_on(parked(12, 800), [bus]) == "paid 800"
}

test "a skipped re-entry fee is underpaid only once the validator is read" {
  back_again = Activity { entries: [hour(8), hour(9)], exits: [hour(8), hour(9)] }
  expect verdict_on(back_again, [bus], reentry_rates) == "waits for bus"
  expect verdict_on(back_again, [], reentry_rates) == "paid 0, underpaid 100"
  expect verdict_on(Activity { ..back_again, paid_cents: 100 }, [bus], reentry_rates)
    == "paid 0, paid 100"
}

test "a ticket that re-entries take to the cap waits if the discount would move its charges" {
  capped = Activity { entries: [hour(1), hour(12)], exits: [hour(6), hour(14)], paid_cents: 800 }
  expect verdict_on(capped, [], reentry_rates) == "paid 750, paid 50"
  expect verdict_on(Activity { ..capped, is_rider: true }, [], reentry_rates)
    == "paid 450, paid 350"
  expect verdict_on(capped, [bus], reentry_rates) == "waits for bus"
}

test "a car that never left waits for the devices, and then for a person" {
  still_there = Activity { entries: [hour(8)] }
  expect verdict_on(still_there, [north_out]) == "waits for north-out"
  expect verdict_on(still_there, []) == "unpaired"
}

test "one unpaired visit holds the ticket's others" {
  expect verdict_on(Activity { entries: [hour(8), hour(20)], exits: [hour(9)] }, []) == "unpaired"
}

test "a bad time waits for every device, and then for a person, paired or not" {
  activity = each(
    parked(40, 800),
    Activity { entries: [hour(-25)] },
    Activity { entries: [hour(8)], exits: [hour(9), hour(48)] },
  )
  expect verdict_on(activity, [north_pay, bus]) == "waits for north-pay bus"
  expect verdict_on(activity, [bus]) == "waits for bus"
  expect verdict_on(activity, []) == "bad time"
}
