import ./samples { hour, reentry_rates, usual_rates }

// The fee, the charge, the payment and the status of each stay, at 150 cents an hour.
fn billed(
  hours: [(Int, Int)],
  is_rider: Bool,
  paid_cents: Int,
  rates: Rates = usual_rates,
) -> List<(Int, Int, Int, Status)> {
  stays = hours.map(((entered, exited)) => Stay { entered: hour(entered), exited: hour(exited) })
  bill(stays, rates, is_rider, paid_cents).map(line => {
    fee = line.fee_cents else panic("a stay has a fee")
    (fee, line.charged_cents, line.paid_cents, line.status())
  })
}

test "a stay is paid, underpaid or overpaid to the cent" {
  expect billed([(8, 10)], false, 300) == [(300, 300, 300, :paid)]
  expect billed([(8, 10)], false, 299) == [(300, 300, 299, :underpaid)]
  expect billed([(8, 10)], false, 301) == [(300, 300, 301, :overpaid)]
}

test "a ticket's visits share one cap" {
  expect billed([(6, 10), (11, 15), (16, 20)], false, 800)
    == [(600, 600, 600, :paid), (600, 200, 200, :paid), (600, 0, 0, :paid)]
}

test "a rider gets one discount, which carries over from a short visit" {
  expect billed([(8, 9), (10, 13)], true, 300) == [(150, 0, 0, :paid), (450, 300, 300, :paid)]
}

test "payments go to the earliest visits, and any excess to the last" {
  expect billed([(8, 10), (11, 13)], false, 400)
    == [(300, 300, 300, :paid), (300, 300, 100, :underpaid)]
  expect billed([(8, 10), (11, 13)], false, 700)
    == [(300, 300, 300, :paid), (300, 300, 400, :overpaid)]
}

test "each visit after the first is charged the re-entry fee, however short it is" {
  expect billed([(8, 8), (8, 8), (9, 10)], false, 250, reentry_rates)
    == [(0, 0, 0, :paid), (0, 100, 100, :paid), (150, 250, 150, :underpaid)]
}

test "what's left of the discount comes off a later stay, but not off its re-entry fee" {
  expect billed([(8, 9), (10, 10), (11, 13)], true, 350, reentry_rates)
    == [(150, 0, 0, :paid), (0, 100, 100, :paid), (300, 250, 250, :paid)]
}

test "re-entry fees stop at the cap" {
  expect billed([(6, 11), (12, 12), (13, 13)], false, 800, reentry_rates)
    == [(750, 750, 750, :paid), (0, 50, 50, :paid), (0, 0, 0, :paid)]
}

test "an accepted ticket is charged what it paid, up to the cap" {
  (paid, charged, status) =
    each((0, 0, Status.accepted), (800, 800, :accepted), (801, 800, :overpaid))
  lines = accept([:no_entry(hour(7)), :no_exit(hour(8))], each(usual_rates, reentry_rates), paid)
  expect lines.map(line => (line.charged_cents, line.paid_cents, line.status()))
    == [(charged, paid, status), (0, 0, :accepted)]
}
