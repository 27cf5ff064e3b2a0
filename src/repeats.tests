import ./devices { Action }
import ./logs { Event, Extent, Number }
import ./samples { day, hour, north_pay, usual_rates }
import ./settlement
import ./terms { Terms }

const pay2 = Device { ..north_pay, name: "pay2" }
const renamed = Device { ..pay2, possible_old_names: ["north-pay"] }

// Each number is a payment of that many cents, or none for an event that hasn't been read.
fn payments(device: Device, amounts: [Int?]) -> Source {
  var source = Source(device, day), page = List<Event>()
  for at, amount in amounts {
    cents = amount else continue
    page.push(Event { number: at + 1, at: hour(8), ticket: "north-1", action: :payment, cents })
  }

  source.add(Extent { total_events: amounts.size, page_size: 9 }, page)
  source
}

test "two logs are related by their events, and by whether their names were listed together" {
  (device, amounts, expected): (Device, List<Int?>, Relation) = each(
    (renamed, [1, none], :renamed),
    (renamed, [1, 2, 3], :renamed),
    (renamed, [1, 3], :conflicting),
    (renamed, [2, 1], :separate),
    (pay2, [1, none], :duplicated),
    (pay2, [1, 2, 3], :separate),
    (pay2, [1, 3], :separate),
    (pay2, [none, none], :separate),
  )
  (one, other) = (payments(device, amounts), payments(north_pay, [1, 2]))
  expect relation(one, other) == expected and relation(other, one) == expected

  later = count_once([one, other], [device])[1]
  expect (later.same_log_as == "pay2") == (expected is :renamed | :duplicated)
  expect later.is_in_doubt == (expected is :conflicting | :duplicated)
}

// The numbers that count in pay2's log and in north-pay's, and whether each is read.
fn counted(first: [Int?], second: [Int?], listed: [Device]) -> List<(List<Int>, Bool)> {
  count_once([payments(listed[0], first), payments(north_pay, second)], listed)
    .map(source => (source.log.events.keys(), source.is_read()))
}

test "a renamed device's events count under its new name, and the old one isn't waited for" {
  expect counted([1, 2], [1, 2], [renamed]) == [([1, 2], true), ([], true)]
  expect counted([1, 2], [none, 2], [renamed]) == [([1, 2], true), ([], true)]
}

test "the old name is waited for until the new one has all of its log" {
  expect counted([1, none], [1, 2], [renamed]) == [([1], false), ([2], false)]
  expect counted([1], [1, none], [renamed]) == [([1], true), ([], false)]
  expect counted([1, 2], [none, none], [renamed]) == [([1, 2], true), ([], false)]
}

test "of two listed devices with the same log, neither is read, even after one has gone" {
  expect counted([1, 2], [1, 2], [pay2, north_pay]) == [([1, 2], false), ([], false)]
  expect counted([1, 2], [1, 2], [pay2]) == [([1, 2], false), ([], false)]
}

test "an old name and a new one that agree only in part are unread, and the new one's counts" {
  expect counted([1, 2], [1, 3], [renamed]) == [([1, 2], false), ([], false)]
  expect counted([1, 2], [1, 3, 4], [renamed]) == [([1, 2], false), ([3], false)]
}

test "any other two logs that differ both count in full, even where they agree" {
  expect counted([1, 2], [2, 1], [renamed]) == [([1, 2], true), ([1, 2], true)]
  expect counted([1, 2], [1, 3], [pay2, north_pay]) == [([1, 2], true), ([1, 2], true)]
  expect counted([], [], [pay2, north_pay]) == [([], true), ([], true)]
  expect counted([1], [1, 2], [pay2, north_pay]) == [([1], true), ([1, 2], true)]
}

// ## Pay stations whose names change between runs

// Each station has a lot of its own, where one driver has paid in full, in two parts.
type Station = east | west

type Name = first | second | third | fourth
type EventsSent = Int where 0 <= it <= 2

// A line of the site file, and the station that's behind it in that run.
data Listing { name: Name, station: Station, events_sent: EventsSent }
type Listings = List<Listing> where it.size <= 3
type Reruns = List<Listings> where it.size <= 3

fn Listing.device(self) -> Device {
  Device { name: @name.name, kind: :pay_station, lots: [@station.name] }
}

fn log_of(station: Station, action: Action) -> List<Event> {
  event = Event { number: 1, at: hour(8), ticket: "{station.name}-1", action: :entry }
  match action {
    :entry => [event]
    :exit => [Event { ..event, at: hour(10), action }]
    else => [1, 2].map(number => Event { ..event, number: Number(number), action, cents: 150 })
  }
}

fn gate(station: Station, kind: Kind) -> Source {
  var source =
    Source(Device { name: "{station.name}-{kind.name}", kind, lots: [station.name] }, day)
  source.add(Extent { total_events: 1, page_size: 1 }, log_of(station, kind.records))
  source
}

test "however stations are renamed, a settled driver has paid just what they did" (
  east_sent: EventsSent,
  west_sent: EventsSent,
  reruns: Reruns,
) {
  // A station that's silent in the first run is dead for good.
  first_run = [
    Listing { name: :first, station: :east, events_sent: east_sent },
    Listing { name: :second, station: :west, events_sent: west_sent },
  ]
  gates = Station.all.flat_map(station => [gate(station, :entry_gate), gate(station, :exit_gate)])
  var terms = Terms { rates: usual_rates, devices: [] }, saved = Map<Text, Log>()
  for run in [copy first_run] + reruns.map(listings => copy listings[..]) {
    listings = Map.of(run, listing => (listing.name, listing)).values()
    listed = listings.map(listing => listing.device())
    terms = terms.for_rerun(listed)

    var sources = List<Source>()
    for at, device in terms.devices {
      var source = Source(device, day, saved.get(device.name) else Log())
      if listings.get(at) is some(listing) and first_run[Int(listing.station)].events_sent > 0 {
        page = log_of(listing.station, :payment)[..listing.events_sent]
        if not page.is_empty() {
          source.add(Extent { total_events: 2, page_size: 1 }, page) catch _ {}
        }
      }

      saved[device.name] = source.log
      sources.push(source)
    }

    for _, verdict in settlement.settle(gates + count_once(sources, listed), usual_rates, day) {
      if verdict is :settled(lines) { expect lines.map(line => line.paid_cents) == [300] }
    }
  }
}

// ## One station whose events change as it's renamed

// What a name's log has after its first event, which is the same under every name.
type Version = Int where 1 <= it <= 2
type LaterEvents = List<Version?> where it.size <= 2
type Renames = List<(Name, LaterEvents)> where it.size <= 4

test "however a station is renamed, each number counts once, as its newest name has it" (
  renames: Renames,
) {
  var terms = Terms { rates: usual_rates, devices: [] }
  var amounts = Map<Text, List<Int?>>(), newest = Map<Int, Int>(), versions = Set<(Int, Int)>()
  for (name, later_events) in renames {
    listed = [Device { ..north_pay, name: name.name }]
    terms = terms.for_rerun(listed)

    // A name that comes back into use keeps the log that it had.
    log = amounts.get_or_insert(name.name, [some(1)] + later_events.map(v => v.map(n => Int(n))))
    for at, amount in log {
      cents = amount else continue
      newest[at + 1] = cents
      versions.add((at + 1, cents))
    }

    counted =
      count_once(terms.devices.map(device => payments(device, amounts[device.name])), listed)
    events = counted.flat_map(source => source.log.events.values())
    expect events.size == newest.size
    expect events.all(event => event.cents == newest[event.number])
    if versions.size > newest.size { expect counted.count(source => source.is_in_doubt) >= 2 }
  }
}
