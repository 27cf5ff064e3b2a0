const seven_by_threes = Extent { total_events: 7, page_size: 3 }

fn payment(number: Number, cents: Cents = 150) -> Event {
  Event { number, at: Moment.epoch(), ticket: "north-1", action: :payment, cents }
}

fn log_of(numbers: [Number]) -> Log {
  var log = Log()
  log.add(seven_by_threes, numbers.map(number => payment(number)))
  log
}

test "a silent device is unread, and one that says it has no events is read" {
  var log = Log()
  expect not log.is_read() and log.next_page(0) == 1 and log.next_page(1) == 1

  log.add(Extent { total_events: 0, page_size: 50 }, [])
  expect log.is_read() and log.next_page(1) is none
}

test "the pages with gaps are asked for in turn" {
  log = log_of([4, 5, 6, 1])
  expect log.gaps() == [Span { first: 2, last: 3 }, Span { first: 7, last: 7 }]
  expect log.next_page(0) == 1
  expect log.next_page(1) == 3
  expect log.next_page(3) == 1
}

test "a page that contradicts the log is refused whole" {
  var log = log_of([1, 2])
  expect log.add(seven_by_threes, [payment(3), payment(2, 999)]) fails :event_changed(2)
  expect log.add(seven_by_threes, [payment(3), payment(3, 999)]) fails :event_changed(3)
  expect log.add(seven_by_threes, [payment(7), payment(8)]) fails :past_the_end(8)
  expect log.add(Extent { total_events: 2, page_size: 3 }, []) fails :extent_changed
  expect log == log_of([1, 2])
}

test "a device that claims billions of events costs no more than what it sent" {
  var log = Log()
  log.add(Extent { total_events: 4_294_967_295, page_size: 4_294_967_295 }, [payment(1)])
  expect not log.is_read() and log.next_page(1) == 1
  expect log.gaps() == [Span { first: 2, last: 4_294_967_295 }]
}

type UpToSeven = Int where 1 <= it <= 7

test "repeated, overlapping and shuffled pages count each event once" (
  pages: List<List<UpToSeven>>,
) {
  var log = Log(), seen = Set<Int>()
  for page in pages {
    log.add(seven_by_threes, page.map(number => payment(number)))
    for number in page { seen.add(number) }
    expect log.events.size == seen.size
    expect log.is_read() == (seen.size == 7)
    expect (log.next_page(page.size) is none) == (seen.size == 7)
    expect log.gaps().sum(gap => gap.last - gap.first + 1) == 7 - seen.size
  }
}

test "a payment has to say how much" {
  start = `{"number":1,"at":"2027-01-06T08:00:00Z","ticket":"north-1","action":`
  expect json.try_decode<Event>(start + `"payment","cents":150}`) is not none
  expect json.try_decode<Event>(start + `"payment"}`) is none
  expect json.try_decode<Event>(start + `"payment","cents":-1}`) is none
  expect json.try_decode<Event>(start + `"exit","cents":150}`) is none
}
