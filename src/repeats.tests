import ./logs { Event, Extent }
import ./samples { day, hour, north_pay }

const pay2 = Device { ..north_pay, name: "pay2" }

// Each number is a payment of that many cents, or none for an event that hasn't been read.
fn payments(device: Device, amounts: [Int?]) -> Source {
  var source = Source(device, day), page = List<Event>()
  for at, amount in amounts {
    cents = amount else continue
    page.push(Event { number: at + 1, at: hour(8), ticket: "north-1", action: :payment, cents })
  }

  source.add(Extent { total_events: amounts.size, page_size: 9 }, page)
  source
}

// The numbers that count in pay2's log and in north-pay's, and whether each is read.
fn counted(first: [Int?], second: [Int?], listed: [Device]) -> List<(List<Int>, Bool)> {
  count_once([payments(pay2, first), payments(north_pay, second)], listed)
    .map(source => (source.log.events.keys(), source.log.is_read()))
}

test "a renamed device's events count under its new name, and the old one isn't waited for" {
  expect counted([1, 2], [1, 2], [pay2]) == [([1, 2], true), ([], true)]
  expect counted([1, 2], [none, 2], [pay2]) == [([1, 2], true), ([], true)]
}

test "the old name is waited for until the new one has all of its log" {
  expect counted([1, none], [1, 2], [pay2]) == [([1], false), ([2], false)]
  expect counted([1], [1, none], [pay2]) == [([1], true), ([], false)]
  expect counted([1, 2], [none, none], [pay2]) == [([1, 2], true), ([], false)]
}

test "of two listed devices with the same log, one is unread" {
  expect counted([1, 2], [1, 2], [pay2, north_pay]) == [([1, 2], true), ([], false)]
}

test "two logs that differ both count in full, even where they agree" {
  expect counted([1, 2], [1, 3], [pay2]) == [([1, 2], true), ([1, 2], true)]
  expect counted([], [], [pay2, north_pay]) == [([], true), ([], true)]
}
