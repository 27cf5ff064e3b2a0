// Prices a ticket's stays, and sets its payments against them.
import ./rates { Rates }
import ./tickets { Stay, Visit }

// `fee_cents` is the price of the stay, and `charged_cents` is after the discount, any re-entry fee
// and the cap. A visit that the office has accepted has no fee, and needn't be whole.
pub data Line {
  visit: Visit,
  fee_cents: Int?,
  charged_cents: Int,
  paid_cents: Int,
  is_written_off: Bool = false,
}

pub type Status = paid | underpaid | overpaid | written_off | accepted

pub fn Line.status(self) -> Status {
  if @paid_cents < @charged_cents {
    if @is_written_off { :written_off } else { :underpaid }
  } else if @paid_cents > @charged_cents {
    :overpaid
  } else if @fee_cents is none {
    :accepted
  } else {
    :paid
  }
}

// The same amounts, with any shortfall no longer put down to the driver.
pub fn Line.written_off(self) -> Line {
  Line { ..self, is_written_off: @paid_cents < @charged_cents }
}

// Each stay is charged what it adds to the ticket's day, so the discount goes to the first stays,
// and the cap spares the last. Payments go to the earliest charges, and any excess to the last.
pub fn bill(stays: [Stay], rates: Rates, is_rider: Bool, paid_cents: Int) -> List<Line> {
  require not stays.is_empty(), paid_cents >= 0

  claim result.size == stays.size
  claim every at, line in result { line.visit == :whole(stays[at]) and line.is_priced(rates) }

  claim result.sum(line => line.charged_cents) <= rates.daily_cap_cents
  claim result.sum(line => line.charged_cents) == day_total(result, rates, is_rider)
  claim every at, line in result {
    0 <= line.charged_cents <= (line.fee_cents else 0) + reentry_fee(at, rates)
  }

  claim is_charged_in_turn(result, rates, is_rider) and keeps_reentry_fees(result, rates)

  // No cent is lost, and a driver who paid enough for the day has no underpaid visit.
  claim result.sum(line => line.paid_cents) == paid_cents
  claim if paid_cents >= result.sum(line => line.charged_cents) {
    every line in result { line.status() != :underpaid }
  }

  var lines = List<Line>(), fees = 0, owed = 0, unspent = paid_cents
  for at, stay in stays {
    invariant fees == total_fees(lines)
    invariant owed == lines.sum(line => line.charged_cents)
    invariant owed == day_total(lines, rates, is_rider)
    invariant is_charged_in_turn(lines, rates, is_rider)
    invariant unspent == paid_cents - lines.sum(line => line.paid_cents)
    invariant unspent == if at == stays.size { 0 } else { max(paid_cents - owed, 0) }
    invariant if paid_cents >= owed {
      every line in lines { line.paid_cents >= line.charged_cents }
    }

    fee_cents = rates.fee(stay.exited - stay.entered)
    fees += fee_cents
    charged_cents = rates.owed(fees, reentries: at, is_rider: is_rider) - owed
    owed += charged_cents
    share = if at == stays.size - 1 { unspent } else { min(unspent, charged_cents) }
    unspent -= share
    lines.push(Line { visit: :whole(stay), fee_cents, charged_cents, paid_cents: share })
  }

  lines
}

// Closes a ticket on what it paid, whatever its visits were.
pub fn accept(visits: [Visit], rates: Rates, paid_cents: Int) -> List<Line> {
  require not visits.is_empty()

  claim result.map(line => line.visit) == visits
  claim is_accepted(result, rates, paid_cents)

  charged_cents = min(paid_cents, rates.daily_cap_cents)
  first = Line { visit: visits[0], fee_cents: none, charged_cents, paid_cents }
  others =
    visits[1..].map(visit => Line { visit, fee_cents: none, charged_cents: 0, paid_cents: 0 })
  [first] + others
}

// Whether these have no fee, and the first has all of the payments and is charged them up to the
// cap.
pub spec fn is_accepted(lines: [Line], rates: Rates, paid_cents: Int) -> Bool {
  lines.size > 0
    and lines[0].paid_cents == lines.sum(line => line.paid_cents) == paid_cents
    and lines.sum(line => line.charged_cents) == min(paid_cents, rates.daily_cap_cents)
    and every at, line in lines {
      line.fee_cents is none
        and not line.is_written_off
        and line.charged_cents <= line.paid_cents
        and (at == 0 or line.charged_cents == line.paid_cents == 0)
    }
}

// Whether this is a whole stay at its own fee, with nothing written off.
pub spec fn Line.is_priced(self, rates: Rates) -> Bool {
  @visit is :whole(stay) and @fee_cents == price(stay, rates) and not @is_written_off
}

pub spec fn total_fees(lines: [Line]) -> Int { lines.sum(line => line.fee_cents else 0) }

pub spec fn price(stay: Stay, rates: Rates) -> Int {
  rates.periods_begun(stay.exited - stay.entered) * rates.period_cents
}

// Whether each visit is charged just what it adds to the ticket's day.
pub spec fn is_charged_in_turn(lines: [Line], rates: Rates, is_rider: Bool) -> Bool {
  every end in 0..=lines.size {
    lines[..end].sum(line => line.charged_cents) == day_total(lines[..end], rates, is_rider)
  }
}

// Whether nothing but the cap has taken anything off a re-entry fee.
pub spec fn keeps_reentry_fees(lines: [Line], rates: Rates) -> Bool {
  every at, line in lines {
    line.charged_cents >= reentry_fee(at, rates)
      or lines[..at + 1].sum(earlier => earlier.charged_cents) == rates.daily_cap_cents
  }
}

// What the visit at this position costs on top of its stay.
spec fn reentry_fee(at: Int, rates: Rates) -> Int {
  if at == 0 { 0 } else { rates.reentry_cents }
}

pub spec fn day_total(lines: [Line], rates: Rates, is_rider: Bool) -> Int {
  due(total_fees(lines), lines.size, rates, is_rider)
}

pub spec fn due(fees: Int, visit_count: Int, rates: Rates, is_rider: Bool) -> Int {
  discounted = if is_rider { fees - rates.rider_discount_cents } else { fees }
  for_stays = if discounted < 0 { 0 } else { discounted }
  for_reentries = if visit_count > 1 { (visit_count - 1) * rates.reentry_cents } else { 0 }
  min(for_stays + for_reentries, rates.daily_cap_cents)
}
