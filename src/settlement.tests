import ./devices { Action }
import ./logs { Extent }
import ./samples { bus, hour, north_in, north_out, north_pay, usual_rates }

const site: List<Device> = [
  north_in,
  north_out,
  north_pay,
  Device { ..bus, lots: ["north", "south"] },
  Device { name: "south-in", kind: :entry_gate, lots: ["south"] },
  Device { name: "south-out", kind: :exit_gate, lots: ["south"] },
  Device { name: "south-pay", kind: :pay_station, lots: ["south"] },
]

table Car | ticket: Str {
  red     | "north-1"
  blue    | "north-2"
  green   | "south-1"
}

type Hours = Int where 0 <= it <= 7
type Coins = Int where 0 <= it <= 6

// A car comes some hours after it last left, and pays in coins of 150 cents.
data Trip { car: Car, away: Hours, stay: Hours, coins: Coins, rides: Bool }

type Trips = List<Trip> where it.size <= 8

// The events of a day of trips, still to be numbered.
fn events_of(trips: [Trip]) -> List<Event> {
  var events = List<Event>(), left_at = Map<Car, Int>()
  for trip in trips {
    entered = (left_at.get(trip.car) else 0) + trip.away
    left_at[trip.car] = entered + trip.stay
    entry = Event { number: 1, at: hour(entered), ticket: trip.car.ticket, action: :entry }
    exit = Event { ..entry, at: hour(entered + trip.stay), action: :exit }
    events.extend([entry, exit])
    if trip.coins > 0 {
      events.push(Event { ..exit, action: :payment, cents: trip.coins * 150 })
    }

    if trip.rides { events.push(Event { ..entry, action: :validation }) }
  }

  events
}

// A source that has these events, apart from the one at `lost`. If that's past the end, it's
// silent.
fn source_of(device: Device, events: [Event], lost: Int? = none) -> Source {
  var source = Source(device, samples.day)
  if lost is some(at) and at >= events.size { return source }
  for at, event in events {
    if at != lost {
      source.add(Extent { total_events: events.size, page_size: 1 }, [
        Event { ..event, number: at + 1 },
      ])
    }
  }

  source.add(Extent { total_events: events.size, page_size: 1 }, [])
  source
}

type DeviceIndex = Int where 0 <= it <= 6
data Loss { device: DeviceIndex, event: Hours }

fn sources_of(events: [Event], losses: [Loss] = []) -> List<Source> {
  var sources = List<Source>()
  for at, device in site {
    own = events.filter(event => {
      event.action == device.kind.records and device.serves(lot_of(event.ticket))
    })

    sources.push(source_of(device, own, losses.first_where(loss => loss.device == at)?.event))
  }

  sources
}

fn day_of(trips: [Trip], losses: [Loss] = []) -> Map<Text, Verdict> {
  settle(sources_of(events_of(trips), losses), usual_rates, samples.day)
}

// Whether the car's last exit is dated later than the day after.
fn leaves_too_late(ticket: Str, trips: [Trip]) -> Bool {
  trips.filter(trip => trip.car.ticket == ticket).sum(trip => trip.away + trip.stay) >= 48
}

test "with every device read, the totals match a plain model" (trips: List<Trip>) {
  day = day_of(trips)
  for car in Car.all {
    own = trips.filter(trip => trip.car == car)
    if own.is_empty() {
      expect not day.has(car.ticket)
      continue
    }

    if leaves_too_late(car.ticket, trips) {
      expect day[car.ticket] is :held(hold)
        and hold.reason == :bad_time
        and hold.visits.size == own.size
        and hold.paid_cents == own.sum(trip => trip.coins * 150)
      continue
    }

    var owed = own.sum(trip => trip.stay * 150)
    if own.any(trip => trip.rides) { owed = max(owed - 300, 0) }
    expect day[car.ticket] is :settled(lines)
      and lines.map(line => line.fee_cents) == own.map(trip => some(trip.stay * 150))
      and lines.sum(line => line.charged_cents) == min(owed, 800)
      and lines.sum(line => line.paid_cents) == own.sum(trip => trip.coins * 150)
  }
}

test "what's settled from part of the logs is what the whole logs say" (
  trips: List<Trip>,
  losses: List<Loss>,
) {
  truth = day_of(trips)
  some_losses = losses.first_items(2)
  for ticket, verdict in day_of(trips, some_losses) {
    if verdict is :held(hold) and hold.reason != :bad_time {
      expect hold.reason is :waiting(awaited)
        and awaited.all(device => some_losses.any(loss => site[loss.device] == device))
    } else {
      expect verdict == truth[ticket]
    }
  }
}

test "a held ticket is settled once the devices that it names are read" (
  trips: Trips,
  losses: List<Loss>,
) {
  some_losses = losses.first_items(3)
  for ticket, verdict in day_of(trips, some_losses) {
    :held(hold) = verdict else continue
    is_late = leaves_too_late(ticket, trips)
    if is_late and hold.reason == :bad_time { continue }

    :waiting(awaited) = hold.reason else panic("every trip is whole, so only a device can hold it")
    others = some_losses.filter(loss => not awaited.has(site[loss.device]))
    match day_of(trips, others)[ticket] {
      :settled(_) => expect not is_late
      :held(still) => expect is_late and still.reason == :bad_time
    }
  }
}

test "one lot's missing device doesn't hold another lot" {
  trips = Car.all.map(car => Trip { car, away: 7, stay: 2, coins: 1, rides: false })
  day = day_of(trips, [Loss { device: 2, event: 1 }])
  expect day["north-1"] is :held(hold) and hold.reason == :waiting([north_pay])
  expect day["south-1"] is :settled([line]) and line.status() == :underpaid
}

test "a half-read device that took another lot's ticket holds that lot too" {
  events = events_of([Trip { car: :green, away: 7, stay: 2, coins: 1, rides: false }])
  day = settle(
    [
      source_of(site[4], [events[0]]),
      source_of(site[5], [events[1]]),
      source_of(north_pay, [events[2], events[2]], lost: 1),
    ],
    usual_rates,
    samples.day,
  )
  expect day["south-1"] is :held(hold)
    and hold.reason is :waiting([device])
    and device.name == "north-pay"
}

test "a ticket of no known lot is held, with its money" {
  stray = Event { number: 1, at: hour(8), ticket: "", action: :payment, cents: 200 }
  expect settle([source_of(north_pay, [stray])], usual_rates, samples.day)[""]
    == :held(verdicts.Hold {
      visits: [:no_passage],
      paid_cents: 200,
      is_rider: false,
      reason: :unknown_lot,
    })
}

test "an unknown lot is named before a bad time" {
  stray = Event { number: 1, at: Moment.epoch(), ticket: "east-1", action: :entry }
  expect settle([source_of(north_in, [stray])], usual_rates, samples.day)["east-1"] is :held(hold)
    and hold.reason == :unknown_lot
}

// ## The office's decisions

fn closed(take sources: List<Source>, decided: [Decision]) -> Closing {
  names = decisions.given_up(decided)
  for edit source in sources {
    if names.has(source.device.name) { source.give_up() }
  }

  close(sources, decided, usual_rates, samples.day)
}

fn giving_up(sources: List<Source>, names: [Str]) -> Map<Text, Verdict> {
  closed(sources, names.map(name => Decision { action: :give_up, subject: name })).verdicts
}

// Each visit's status, charge and payment, or why the ticket is held.
fn described(verdict: Verdict) -> Text {
  match verdict {
    :settled(lines) =>
      lines.map(line => "{line.status().name} {line.charged_cents} {line.paid_cents}").join(", ")
    :held(hold) if hold.reason is :waiting(devices) =>
      "waits for {devices.map(device => "{device.name}").join(" ")}"
    :held(hold) => "{hold.reason}"
  }
}

fn two_hours(car: Car, coins: Coins) -> Trip { Trip { car, away: 7, stay: 2, coins, rides: false } }

test "what a given-up device might have shown is written off, in its own lots" {
  trips = [two_hours(:red, 2), two_hours(:red, 1), two_hours(:blue, 2), two_hours(:green, 1)]
  day = giving_up(sources_of(events_of(trips), [Loss { device: 2, event: 2 }]), ["north-pay"])
  expect described(day["north-1"]) == "paid 300 300, written_off 300 150"
  expect described(day["north-2"]) == "written_off 300 0"
  expect described(day["south-1"]) == "underpaid 300 150"
}

test "giving up on one device leaves the others waited for" {
  losses = [Loss { device: 2, event: 7 }, Loss { device: 3, event: 7 }]
  sources = sources_of(events_of([two_hours(:red, 2)]), losses)
  expect described(giving_up(sources, ["north-pay"])["north-1"]) == "waits for bus"
  expect described(giving_up(sources, ["bus"])["north-1"]) == "waits for north-pay"
}

test "giving up on a device that's read writes nothing off" {
  day = giving_up(sources_of(events_of([two_hours(:red, 1)])), ["north-pay"])
  expect described(day["north-1"]) == "underpaid 300 150"
}

test "a given-up device's lots include one whose ticket it has logged" {
  events = events_of([two_hours(:green, 1)])
  sources = [
    source_of(site[4], [events[0]]),
    source_of(site[5], [events[1]]),
    source_of(north_pay, [events[2], events[2]], lost: 1),
  ]
  expect described(giving_up(sources, ["north-pay"])["south-1"]) == "written_off 300 150"
}

test "each decision is used, or has a reason why not" {
  events = events_of([two_hours(:red, 1), two_hours(:blue, 1), two_hours(:green, 2)])
  missed = events.filter(event => event.action != :exit or event.ticket == "south-1")
  cases: List<(decisions.Action, Text, Outcome)> = [
    (:give_up, "north-out", :used),
    (:give_up, "north-out", :repeated),
    (:give_up, "bus", :already_read),
    (:give_up, "north-1", :unknown_device),
    (:add_exit(hour(9)), "north-1", :used),
    (:add_exit(hour(9)), "north-1", :repeated),
    (:add_exit(hour(9)), "north-2", :outranked),
    (:accept, "north-2", :used),
    (:accept, "south-1", :already_settled),
    (:accept, "bus", :unknown_ticket),
  ]
  closing = closed(
    sources_of(missed, [Loss { device: 1, event: 0 }]),
    cases.map(((action, subject, _)) => Decision { action, subject }),
  )
  expect closing.outcomes == cases.map(case => case.2)
  expect described(closing.verdicts["north-1"]) == "written_off 300 150"
  expect described(closing.verdicts["north-2"]) == "accepted 150 150"
  expect described(closing.verdicts["south-1"]) == "paid 300 300"
}
