import ./devices { Action }
import ./logs { Extent }
import ./samples { bus, hour, north_in, north_out, north_pay, reentry_rates, usual_rates }

const site: List<Device> = [
  north_in,
  north_out,
  north_pay,
  Device { ..bus, lots: ["north", "south"] },
  Device { name: "south-in", kind: :entry_gate, lots: ["south"] },
  Device { name: "south-out", kind: :exit_gate, lots: ["south"] },
  Device { name: "south-pay", kind: :pay_station, lots: ["south"] },
]

table Car | ticket: Str {
  red     | "north-1"
  blue    | "north-2"
  green   | "south-1"
}

type Hours = Int where 0 <= it <= 7
type Coins = Int where 0 <= it <= 6

// A car comes some hours after it last left, and pays in coins of 150 cents.
data Trip { car: Car, away: Hours, stay: Hours, coins: Coins, rides: Bool }

type Trips = List<Trip> where it.size <= 8

// The events of a day of trips, still to be numbered.
fn events_of(trips: [Trip]) -> List<Event> {
  var events = List<Event>(), left_at = Map<Car, Int>()
  for trip in trips {
    entered = (left_at.get(trip.car) else 0) + trip.away
    left_at[trip.car] = entered + trip.stay
    entry = Event { number: 1, at: hour(entered), ticket: trip.car.ticket, action: :entry }
    exit = Event { ..entry, at: hour(entered + trip.stay), action: :exit }
    events.extend([entry, exit])
    if trip.coins > 0 {
      events.push(Event { ..exit, action: :payment, cents: trip.coins * 150 })
    }

    if trip.rides { events.push(Event { ..entry, action: :validation }) }
  }

  events
}

// A source that has these events, apart from the one at `lost`. If that's past the end, it's
// silent.
fn source_of(device: Device, events: [Event], lost: Int? = none) -> Source {
  var source = Source(device, samples.day)
  if lost is some(at) and at >= events.size { return source }
  for at, event in events {
    if at != lost {
      source.add(Extent { total_events: events.size, page_size: 1 }, [
        Event { ..event, number: at + 1 },
      ])
    }
  }

  source.add(Extent { total_events: events.size, page_size: 1 }, [])
  source
}

type DeviceIndex = Int where 0 <= it <= 6
data Loss { device: DeviceIndex, event: Hours }

fn sources_of(events: [Event], losses: [Loss] = []) -> List<Source> {
  var sources = List<Source>()
  for at, device in site {
    own = events.filter(event => {
      event.action == device.kind.records and device.serves(lot_of(event.ticket))
    })

    sources.push(source_of(device, own, losses.first_where(loss => loss.device == at)?.event))
  }

  sources
}

fn day_of(trips: [Trip], losses: [Loss] = [], rates: Rates = usual_rates) -> Map<Text, Verdict> {
  settle(sources_of(events_of(trips), losses), rates, samples.day)
}

// Whether the car's last exit is dated later than the day after.
fn leaves_too_late(ticket: Str, trips: [Trip]) -> Bool {
  trips.filter(trip => trip.car.ticket == ticket).sum(trip => trip.away + trip.stay) >= 48
}

type ReentryFee = Int where 0 <= it <= 900

// What each of one car's trips is charged, as it uses up the discount and the room under the cap.
fn modeled_charges(own: [Trip], reentry_cents: Int) -> List<Int> {
  var discount = if own.any(trip => trip.rides) { 300 } else { 0 }
  var charges = List<Int>()
  for trip in own {
    taken_off = min(discount, trip.stay * 150)
    discount -= taken_off
    for_coming_back = if charges.is_empty() { 0 } else { reentry_cents }
    charges.push(min(trip.stay * 150 - taken_off + for_coming_back, 800 - charges.sum()))
  }

  charges
}

test "with every device read, the charges match a plain model" (
  trips: List<Trip>,
  drawn: ReentryFee,
) {
  reentry_cents = each(0, drawn)
  day = day_of(trips, rates: Rates { ..usual_rates, reentry_cents })
  for car in Car.all {
    own = trips.filter(trip => trip.car == car)
    if own.is_empty() {
      expect not day.has(car.ticket)
      continue
    }

    if leaves_too_late(car.ticket, trips) {
      expect day[car.ticket] is :held(hold)
        and hold.reason == :bad_time
        and hold.visits.size == own.size
        and hold.paid_cents == own.sum(trip => trip.coins * 150)
      continue
    }

    var owed = own.sum(trip => trip.stay * 150)
    if own.any(trip => trip.rides) { owed = max(owed - 300, 0) }
    owed += (own.size - 1) * reentry_cents
    expect day[car.ticket] is :settled(lines)
      and lines.map(line => line.fee_cents) == own.map(trip => some(trip.stay * 150))
      and lines.sum(line => line.charged_cents) == min(owed, 800)
      and lines.map(line => line.charged_cents) == modeled_charges(own, reentry_cents)
      and lines.sum(line => line.paid_cents) == own.sum(trip => trip.coins * 150)
  }
}

test "what's settled from part of the logs is what the whole logs say" (
  trips: List<Trip>,
  losses: List<Loss>,
) {
  rates = each(usual_rates, reentry_rates)
  truth = day_of(trips, [], rates)
  some_losses = losses.first_items(2)
  for ticket, verdict in day_of(trips, some_losses, rates) {
    if verdict is :held(hold) and hold.reason != :bad_time {
      expect hold.reason is :waiting(awaited)
        and awaited.all(device => some_losses.any(loss => site[loss.device] == device))
    } else {
      expect verdict == truth[ticket]
    }
  }
}

test "a held ticket is settled once the devices that it names are read" (
  trips: Trips,
  losses: List<Loss>,
) {
  rates = each(usual_rates, reentry_rates)
  some_losses = losses.first_items(3)
  for ticket, verdict in day_of(trips, some_losses, rates) {
    :held(hold) = verdict else continue
    is_late = leaves_too_late(ticket, trips)
    if is_late and hold.reason == :bad_time { continue }

    :waiting(awaited) = hold.reason else panic("every trip is whole, so only a device can hold it")
    others = some_losses.filter(loss => not awaited.has(site[loss.device]))
    match day_of(trips, others, rates)[ticket] {
      :settled(_) => expect not is_late
      :held(still) => expect is_late and still.reason == :bad_time
    }
  }
}

test "one lot's missing device doesn't hold another lot" {
  trips = Car.all.map(car => Trip { car, away: 7, stay: 2, coins: 1, rides: false })
  day = day_of(trips, [Loss { device: 2, event: 1 }])
  expect day["north-1"] is :held(hold) and hold.reason == :waiting([north_pay])
  expect day["south-1"] is :settled([line]) and line.status() == :underpaid
}

test "a half-read device that took another lot's ticket holds that lot too" {
  events = events_of([Trip { car: :green, away: 7, stay: 2, coins: 1, rides: false }])
  day = settle(
    [
      source_of(site[4], [events[0]]),
      source_of(site[5], [events[1]]),
      source_of(north_pay, [events[2], events[2]], lost: 1),
    ],
    usual_rates,
    samples.day,
  )
  expect day["south-1"] is :held(hold)
    and hold.reason is :waiting([device])
    and device.name == "north-pay"
}

test "a ticket of no known lot is held, with its money" {
  stray = Event { number: 1, at: hour(8), ticket: "", action: :payment, cents: 200 }
  expect settle([source_of(north_pay, [stray])], usual_rates, samples.day)[""]
    == :held(verdicts.Hold {
      visits: [:no_passage],
      paid_cents: 200,
      is_rider: false,
      reason: :unknown_lot,
    })
}

test "an unknown lot is named before a bad time" {
  stray = Event { number: 1, at: Moment.epoch(), ticket: "east-1", action: :entry }
  expect settle([source_of(north_in, [stray])], usual_rates, samples.day)["east-1"] is :held(hold)
    and hold.reason == :unknown_lot
}

// ## The office's decisions

fn closed(sources: [Source], decided: [Decision], rates: Rates = usual_rates) -> Closing {
  names = decisions.given_up(decided)
  marked = sources.map(source => source.with_given_up(names.has(source.device.name)))
  close(marked, decided, rates, samples.day)
}

fn giving_up(sources: [Source], names: [Str]) -> Map<Text, Verdict> {
  closed(sources, names.map(name => Decision { action: :give_up, subject: name })).verdicts
}

// Each visit's status, charge and payment, or why the ticket is held.
fn described(verdict: Verdict) -> Text {
  match verdict {
    :settled(lines) =>
      lines.map(line => "{line.status().name} {line.charged_cents} {line.paid_cents}").join(", ")
    :held(hold) if hold.reason is :waiting(devices) =>
      "waits for {devices.map(device => "{device.name}").join(" ")}"
    :held(hold) => "{hold.reason}"
  }
}

fn two_hours(car: Car, coins: Coins) -> Trip { Trip { car, away: 7, stay: 2, coins, rides: false } }

test "what a given-up device might have shown is written off, in its own lots" {
  trips = [two_hours(:red, 2), two_hours(:red, 1), two_hours(:blue, 2), two_hours(:green, 1)]
  day = giving_up(sources_of(events_of(trips), [Loss { device: 2, event: 2 }]), ["north-pay"])
  expect described(day["north-1"]) == "paid 300 300, written_off 300 150"
  expect described(day["north-2"]) == "written_off 300 0"
  expect described(day["south-1"]) == "underpaid 300 150"
}

test "giving up on one device leaves the others waited for" {
  losses = [Loss { device: 2, event: 7 }, Loss { device: 3, event: 7 }]
  sources = sources_of(events_of([two_hours(:red, 2)]), losses)
  expect described(giving_up(sources, ["north-pay"])["north-1"]) == "waits for bus"
  expect described(giving_up(sources, ["bus"])["north-1"]) == "waits for north-pay"
}

test "giving up on a device that's read writes nothing off" {
  day = giving_up(sources_of(events_of([two_hours(:red, 1)])), ["north-pay"])
  expect described(day["north-1"]) == "underpaid 300 150"
}

test "a given-up device's lots include one whose ticket it has logged" {
  events = events_of([two_hours(:green, 1)])
  sources = [
    source_of(site[4], [events[0]]),
    source_of(site[5], [events[1]]),
    source_of(north_pay, [events[2], events[2]], lost: 1),
  ]
  expect described(giving_up(sources, ["north-pay"])["south-1"]) == "written_off 300 150"
}

test "each decision is used, or has a reason why not" {
  events = events_of([two_hours(:red, 1), two_hours(:blue, 1), two_hours(:green, 2)])
  missed = events.filter(event => event.action != :exit or event.ticket == "south-1")
  cases: List<(decisions.Instruction, Text, Outcome)> = [
    (:give_up, "north-out", :used),
    (:give_up, "north-out", :repeated),
    (:give_up, "bus", :already_read),
    (:give_up, "north-1", :unknown_device),
    (:add_exit(hour(9)), "north-1", :used),
    (:add_exit(hour(9)), "north-1", :repeated),
    (:add_exit(hour(9)), "north-2", :outranked),
    (:accept, "north-2", :used),
    (:accept, "south-1", :already_settled),
    (:accept, "bus", :unknown_ticket),
  ]
  closing = closed(
    sources_of(missed, [Loss { device: 1, event: 0 }]),
    cases.map(((action, subject, _)) => Decision { action, subject }),
  )
  expect closing.outcomes == cases.map(case => case.2)
  expect described(closing.verdicts["north-1"]) == "written_off 300 150"
  expect described(closing.verdicts["north-2"]) == "accepted 150 150"
  expect described(closing.verdicts["south-1"]) == "paid 300 300"
}

// ## Generated decisions, against a plain model

// Drawn days are small, and their times are few, so that decisions often hit something.
table Plate | ticket: Str {
  first     | "north-1"
  second    | "south-1"
  stray     | "nrth-1"
}

table Time | hours: Int {
  eight    | 8
  ten      | 10
  evening  | 20
  reset    | -100
}

data Sighting { plate: Plate, action: Action, time: Time, coins: Coins }
data Fault { device: DeviceIndex, event: Hours, is_given_up: Bool }
data Order { plate: Plate, is_drop: Bool, is_exit: Bool, time: Time }

type Sightings = List<Sighting> where it.size <= 6
type Faults = List<Fault> where it.size <= 2
type Orders = List<Order> where it.size <= 3

fn Order.decision(self) -> Decision {
  at = hour(@time.hours)
  action: decisions.Instruction = match (@is_drop, @is_exit) {
    (false, false) => :add_entry(at)
    (false, true) => :add_exit(at)
    (true, false) => :drop_entry(at)
    (true, true) => :drop_exit(at)
  }

  Decision { action, subject: @plate.ticket }
}

// Makes the adds and drops in a copy of the logs. The result is none if a drop matches nothing.
fn edited(logged: [Event], orders: [Order]) -> List<Event>? {
  var events = copy logged, added = List<Event>()
  for index, order in orders {
    if orders[..index].has(order) { continue }
    action: Action = if order.is_exit { :exit } else { :entry }
    passage = Event { number: 1, at: hour(order.time.hours), ticket: order.plate.ticket, action }
    if order.is_drop {
      _ = events.remove(try events.find_where(event => Event { ..event, number: 1 } == passage))
    } else {
      added.push(passage)
    }
  }

  events + added
}

// What the office's decisions should make of a ticket that's held for a person, if they're used.
fn modeled(
  hold: verdicts.Hold,
  logged: [Event],
  orders: [Order],
  is_accepted: Bool,
  rates: Rates,
) -> Text? {
  if is_accepted {
    paid = logged.sum(event => event.cents else 0)
    first = if paid > 800 { "overpaid 800 {paid}" } else { "accepted {paid} {paid}" }
    return first + ", accepted 0 0".repeat(hold.visits.size - 1)
  }

  if hold.reason == :unknown_lot { return none }
  events = try edited(logged, orders)
  verdict = try settle(sources_of(events), rates, samples.day).values().first()
  if verdict is :settled(_) { described(verdict) } else { none }
}

fn check_decisions(
  sightings: [Sighting],
  faults: [Fault],
  orders: [Order],
  accepted: Plate?,
  rates: Rates,
) {
  events = sightings.map(seen => Event {
    number: 1,
    at: hour(seen.time.hours),
    ticket: seen.plate.ticket,
    action: seen.action,
    cents: if seen.action == :payment { seen.coins * 150 } else { none },
  })

  // The stray ticket is logged by one more device, which is read.
  strays = events.filter(event => event.ticket == "nrth-1" and event.action == :payment)
  sources = sources_of(events, faults.map(fault => Loss {
    device: fault.device,
    event: fault.event,
  })) + [source_of(Device { ..north_pay, name: "kiosk" }, strays)]

  given_up = faults.filter(fault => fault.is_given_up).map(fault => site[fault.device].name)
  decided = orders.map(order => order.decision())
    + Plate.all
      .filter(plate => plate == accepted)
      .map(plate => Decision { action: :accept, subject: plate.ticket })
    + given_up.map(name => Decision { action: :give_up, subject: name })
  closing = closed(sources, decided, rates)

  // Giving up is like finding that a device had nothing more.
  undecided = settle(sources, rates, samples.day)
  cut_short = sources.map(source => {
    if given_up.has(source.device.name) {
      source_of(source.device, source.log.events.values())
    } else {
      source
    }
  })

  // The re-entry fee makes no difference to a ticket that ends up with one visit.
  without_fee = closed(sources, decided).verdicts
  for ticket, verdict in closing.verdicts {
    visit_count = match verdict {
      :settled(lines) => lines.size
      :held(hold) => hold.visits.size
    }

    if visit_count == 1 { expect verdict == without_fee[ticket] }
  }

  expect closing.verdicts.size == undecided.size
  for ticket, before in settle(cut_short, rates, samples.day) {
    logged =
      sources.flat_map(source => source.log.events.values()).filter(event => event.ticket == ticket)
    is_accepted = accepted?.ticket == ticket
    ruled: Text? = match before {
      :settled(_) => none
      :held(hold) if hold.reason is :waiting(_) => none
      :held(hold)
        if hold.reason is :unknown_lot and cut_short.any(source => not source.is_read()) => none
      :held(hold) => modeled(
        hold,
        logged,
        orders.filter(order => order.plate.ticket == ticket),
        is_accepted,
        rates,
      )
    }

    is_lot_unread =
      sources.any(source => not source.is_read() and source.device.serves(lot_of(ticket)))
    shortfall = if is_lot_unread { "written_off" } else { "underpaid" }
    after = closing.verdicts[ticket]
    expect described(after) == (ruled else described(before)).replace("underpaid", shortfall)
    if before is :held(_) and ruled is none { expect after == before }
    if undecided[ticket] is :settled(_) { expect after == undecided[ticket] }

    for at, decision in decided {
      if decision.subject != ticket { continue }
      is_used = ruled is not none
        and not decided[..at].has(decision)
        and is_accepted == (decision.action == :accept)
      expect (closing.outcomes[at] == :used) == is_used
    }
  }
}

test "any decisions about any day come out as a plain model says" (
  sightings: Sightings,
  faults: Faults,
  orders: Orders,
  accepted: Plate?,
) {
  check_decisions(sightings, faults, orders, accepted, each(usual_rates, reentry_rates))
}

// Few drawn corrections would settle a ticket, so this tries every one that has up to two rows.
test "each small correction of a held ticket comes out as the model says" {
  entry = Sighting { plate: :first, action: :entry, time: :eight, coins: 0 }
  exit = Sighting { ..entry, action: :exit, time: :ten }
  passages: List<Sighting> = match each(0..4) {
    0 => []
    1 => [entry]
    2 => [entry, entry, exit]
    else => [Sighting { ..entry, time: :reset }, exit]
  }

  others = [
    Sighting { ..entry, action: :payment, coins: 1 },
    Sighting { ..entry, action: :validation },
  ]
  faults: List<Fault> = if each(false, true) {
    [Fault { device: 3, event: 7, is_given_up: true }]
  } else {
    []
  }

  rates = each(usual_rates, reentry_rates)
  var orders = List<Order>()
  for time in Time.all {
    for (is_drop, is_exit) in [(false, false), (false, true), (true, false), (true, true)] {
      orders.push(Order { plate: :first, is_drop, is_exit, time })
    }
  }

  for one in orders {
    for other in orders {
      check_decisions(passages + others, faults, [one, other], none, rates)
    }
  }
}
