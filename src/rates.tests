import ./samples { reentry_rates, usual_rates }

test "each period that's begun after the grace is charged" {
  expect usual_rates.fee(0s) == 0
  expect usual_rates.fee(10m) == 0
  expect usual_rates.fee(10m + 1us) == 150
  expect usual_rates.fee(70m) == 150
  expect usual_rates.fee(70m + 1s) == 300
  expect usual_rates.fee(10h) == 1500
}

test "the discount comes off before the cap, and never makes a credit" {
  expect usual_rates.owed(450, 0, false) == 450
  expect usual_rates.owed(450, 0, true) == 150
  expect usual_rates.owed(150, 0, true) == 0
  expect usual_rates.owed(900, 0, false) == 800
  expect usual_rates.owed(900, 0, true) == 600
  expect usual_rates.owed(1500, 0, true) == 800
}

test "re-entry fees are added after the discount, and before the cap" {
  expect reentry_rates.owed(450, 2, false) == 650
  expect reentry_rates.owed(450, 2, true) == 350
  expect reentry_rates.owed(150, 2, true) == 200
  expect reentry_rates.owed(750, 1, false) == 800
  expect reentry_rates.owed(0, 9, true) == 800
}

test "the longest stay at the highest price is still capped" {
  steep = Rates { ..usual_rates, period_minutes: 1, period_cents: 100_000_000 }
  expect steep.owed(steep.fee(forever), 0, false) == 800
}
