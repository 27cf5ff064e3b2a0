// Values that the tests of several modules share.
import time
import ./devices { Device }
import ./rates { Rates }

pub const usual_rates = Rates {
  grace_minutes: 10,
  period_minutes: 60,
  period_cents: 150,
  rider_discount_cents: 300,
  daily_cap_cents: 800,
}

pub const reentry_rates = Rates { ..usual_rates, reentry_cents: 100 }

pub const day = time.Date { year: 2027, month: 1, day: 6 }

pub fn hour(hours: Int) -> Moment { day.start_of_day() + 1h * hours }

pub const north_in = Device { name: "north-in", kind: :entry_gate, lots: ["north"] }
pub const north_out = Device { name: "north-out", kind: :exit_gate, lots: ["north"] }
pub const north_pay = Device { name: "north-pay", kind: :pay_station, lots: ["north"] }
pub const bus = Device { name: "bus", kind: :validator, lots: ["north"] }
