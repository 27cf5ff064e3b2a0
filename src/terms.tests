import ./samples { bus, north_in, north_out, north_pay, usual_rates }

const first_run = Terms { rates: usual_rates, devices: [north_in, north_pay] }

test "an unchanged site file changes nothing" {
  expect first_run.for_rerun(first_run.devices) == first_run
}

test "a rerun gains devices, and loses none" {
  expect first_run.for_rerun([north_in, north_out, bus]).devices
    == [north_in, north_out, bus, north_pay]
}

test "a device that has moved serves both lots" {
  moved = Device { ..north_pay, lots: ["south"] }
  expect first_run.for_rerun([north_in, moved]).devices
    == [north_in, Device { ..north_pay, lots: ["north", "south"] }]
}
