import ./samples { bus, north_in, north_out, north_pay, usual_rates }

const first_run = Terms { rates: usual_rates, devices: [north_in, north_pay] }

test "an unchanged site file changes nothing" {
  expect first_run.for_rerun(first_run.devices) == first_run
}

test "a rerun gains devices, and loses none" {
  gained = [north_out, bus].map(device => Device { ..device, possible_old_names: ["north-pay"] })
  expect first_run.for_rerun([north_in, north_out, bus]).devices
    == [north_in, gained[0], gained[1], north_pay]
}

test "a new name may stand for one that has gone, until they're listed together" {
  pay2 = Device { ..north_pay, name: "pay2" }
  renamed = first_run.for_rerun([north_in, pay2])
  expect renamed.devices[1].may_be_renamed(north_pay)
  expect renamed.for_rerun([north_in, pay2]) == renamed

  together = renamed.for_rerun([north_in, pay2, north_pay])
  expect together.for_rerun([north_in, pay2]).devices == [north_in, pay2, north_pay]
}

test "a device that has moved serves both lots" {
  moved = Device { ..north_pay, lots: ["south"] }
  expect first_run.for_rerun([north_in, moved]).devices
    == [north_in, Device { ..north_pay, lots: ["north", "south"] }]
}

test "a device keeps each kind that it has been listed as" {
  as_validator = Device { ..north_pay, kind: :validator }
  second_run = first_run.for_rerun([as_validator])
  expect second_run.devices[0] == Device { ..as_validator, former_kinds: [:pay_station] }
  expect second_run.for_rerun([as_validator]) == second_run
  expect second_run.for_rerun([north_pay]).devices[0]
    == Device { ..north_pay, former_kinds: [:validator] }
}
