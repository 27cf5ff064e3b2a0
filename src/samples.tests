// Values that the tests of several modules share.
import ./rates { Rates }

pub const usual_rates = Rates {
  grace_minutes: 10,
  period_minutes: 60,
  period_cents: 150,
  rider_discount_cents: 300,
  daily_cap_cents: 800,
}
