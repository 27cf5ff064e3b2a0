import ./samples { hour, usual_rates }

// The fee, the charge, the payment and the status of each stay, at 150 cents an hour.
fn billed(hours: [(Int, Int)], is_rider: Bool, paid_cents: Int) -> List<(Int, Int, Int, Status)> {
  stays = hours.map(((entered, exited)) => Stay { entered: hour(entered), exited: hour(exited) })
  bill(stays, usual_rates, is_rider, paid_cents)
    .map(line => (line.fee_cents, line.charged_cents, line.paid_cents, line.status()))
}

test "a stay is paid, underpaid or overpaid to the cent" {
  expect billed([(8, 10)], false, 300) == [(300, 300, 300, :paid)]
  expect billed([(8, 10)], false, 299) == [(300, 300, 299, :underpaid)]
  expect billed([(8, 10)], false, 301) == [(300, 300, 301, :overpaid)]
}

test "a ticket's visits share one cap" {
  expect billed([(6, 10), (11, 15), (16, 20)], false, 800)
    == [(600, 600, 600, :paid), (600, 200, 200, :paid), (600, 0, 0, :paid)]
}

test "a rider gets one discount, which carries over from a short visit" {
  expect billed([(8, 9), (10, 13)], true, 300) == [(150, 0, 0, :paid), (450, 300, 300, :paid)]
}

test "payments go to the earliest visits, and any excess to the last" {
  expect billed([(8, 10), (11, 13)], false, 400)
    == [(300, 300, 300, :paid), (300, 300, 100, :underpaid)]
  expect billed([(8, 10), (11, 13)], false, 700)
    == [(300, 300, 300, :paid), (300, 300, 400, :overpaid)]
}
