import ./samples { bus, day, hour, north_pay }

const one_event = Extent { total_events: 1, page_size: 1 }
const payment = Event { number: 1, at: hour(8), ticket: "north-1", action: :payment, cents: 450 }

test "a page of another kind's events is refused" {
  var source = Source(bus, day)
  expect source.add(one_event, [payment]) fails Misfit.other_kind(1, _)
  expect source.log.extent is none
}

test "a saved log is taken only by its own device, on its own day" {
  var source = Source(north_pay, day)
  source.add(one_event, each([], [payment]))
  expect Source(north_pay, day, source.log) == source
  expect Source(Device { ..north_pay, name: "pay2" }, day, source.log) fails :other_origin(_)
  expect Source(north_pay, time.Date { ..day, day: 7 }, source.log) fails :other_origin(_)
}

test "a log that names no device is taken by one of the right kind" {
  var log = Log()
  log.add(one_event, [payment])
  expect Source(north_pay, day, log).log.is_read()
  expect Source(bus, day, log) fails :other_kind(1, _)
}

test "a device takes the tickets of the lots that it's listed for, and of any that it has logged" {
  var source = Source(north_pay, day)
  source.add(one_event, [Event { ..payment, ticket: "south-1" }])
  expect source.lots_taken().keys() == ["north", "south"]
}
