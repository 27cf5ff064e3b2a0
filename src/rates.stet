// The operator's prices, which are the same at every lot.
import json { Json }

// An amount in the site file or on a pay station's log. The range keeps a fee from overflowing.
pub type Cents = Int where 0 <= it <= 100_000_000
type Minutes = Int where 0 <= it <= 1_000_000
type PeriodMinutes = Minutes where it >= 1

pub data Rates {
  grace_minutes: Minutes,
  period_minutes: PeriodMinutes,
  period_cents: Cents,
  rider_discount_cents: Cents,
  daily_cap_cents: Cents,
  reentry_cents: Cents = 0,
}

pub Rates is Json

// The price of one stay, before the discount and the cap. The grace comes off every stay, and not
// just the short ones, so that the walk from the pay station doesn't start another period.
pub fn Rates.fee(self, stay: Duration) -> Int {
  claim result >= 0
  claim result == @periods_begun(stay) * @period_cents

  billed_micros = stay.micros() - @grace_minutes * 60_000_000
  if billed_micros <= 0 { return 0 }
  billed_micros.ceil_div(@period_minutes * 60_000_000) * @period_cents
}

// The fewest periods that, with the grace, last as long as the stay.
pub spec fn Rates.periods_begun(self, stay: Duration) -> Int {
  claim result >= 0 and stay.micros() <= @micros_covered(result)
  claim result == 0 or stay.micros() > @micros_covered(result - 1)

  if stay.micros() <= @micros_covered(0) { return 0 }
  (stay.micros() - @micros_covered(0) - 1) / (@period_minutes * 60_000_000) + 1
}

spec fn Rates.micros_covered(self, periods: Int) -> Int {
  (@grace_minutes + periods * @period_minutes) * 60_000_000
}

// What a ticket owes for a day whose stays' fees add up to `fees`. The discount comes off just
// those, but the cap covers the re-entries too.
pub fn Rates.owed(self, fees: Int, reentries: Size, is_rider: Bool) -> Cents {
  require fees >= 0
  claim result <= @daily_cap_cents and result <= fees + reentries * @reentry_cents

  discount = if is_rider { @rider_discount_cents } else { 0 }
  min(max(fees - discount, 0) + reentries * @reentry_cents, @daily_cap_cents)
}

pub proof fn riding_never_costs_more(rates: Rates, fees: Size, reentries: Size) {
  claim rates.owed(fees, reentries, true) <= rates.owed(fees, reentries, false)
}

pub proof fn without_a_fee_reentries_are_free(
  rates: Rates,
  fees: Size,
  reentries: Size,
  is_rider: Bool,
) {
  require rates.reentry_cents == 0
  claim rates.owed(fees, reentries, is_rider) == rates.owed(fees, 0, is_rider)
}

pub proof fn leaving_sooner_never_costs_more(rates: Rates, shorter: Duration, longer: Duration) {
  require shorter <= longer
  claim rates.fee(shorter) <= rates.fee(longer)
}
