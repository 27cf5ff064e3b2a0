// What has been read of one device's log for one day.
//
// Events are kept by their numbers, and not by the pages that brought them. So a page that comes
// twice, overlaps another or has holes in it needs no special care.
import json { Json }
import time
import ./devices { Action, DeviceName }
import ./rates { Cents }

pub type Count = Int where 0 <= it <= 4_294_967_295
pub type Number = Count where it >= 1

pub data Event { number: Number, at: Moment, ticket: Text, action: Action, cents: Cents? = none }
  where (action == :payment) == (cents is not none), "only a payment has cents, and it must"

pub Event is Json

// The shape of a closed log, which each of its pages repeats.
pub data Extent { total_events: Count, page_size: Number }

// Numbers from `first` to `last`, inclusive.
pub data Span { first: Int, last: Int }

// Page 1 has the events from 1 to `page_size`, and so on. It may repeat others too.
pub fn Extent.numbers_on(self, page: Int) -> Span {
  Span { first: (page - 1) * @page_size + 1, last: min(page * @page_size, @total_events) }
}

// Whose log it is. This is saved with it, so that a file that's copied or moved can't pass for
// another's.
pub data Origin { device: DeviceName, day: time.Date }

pub type Log {
  pub readonly origin: Origin? = none,  // The first version saved none.
  pub readonly extent: Extent? = none,  // This is none until a page has come.
  pub readonly events: Map<Int, Event> = Map(),

  // The missing page whose turn is next. It's saved, or a run of bad pages that lasts until the
  // cutoff would hide the ones behind it from every rerun.
  pub readonly resume_at: Number? = none,
}
  // An event is kept under its own number, so no number is here twice.
  claim every number, event in @events {
    event.number == number and @extent is some(extent) and number <= extent.total_events
  }

pub Log is Json { is_saved = true }

pub type Contradiction = extent_changed | past_the_end(Int) | event_changed(Int)

pub Contradiction is Shown {
  fn text(self) -> Text {
    match self {
      :extent_changed => "its total_events or page_size has changed"
      :past_the_end(number) => "event {number} is past total_events"
      :event_changed(number) => "event {number} has two versions"
    }
  }
}

pub fn Log.new() -> Log { Log {} }

pub fn Log.with_origin(take self, origin: Origin) -> Log { Log { ..self, origin } }

// Takes in a page. If the device contradicts itself, none of the page is trusted.
pub fn Log.add(edit self, extent: Extent, page: [Event]) {
  claim if fails { identical(self, old self) }
  claim @origin == old @origin
  claim every number, event in old @events { @events.get(number) == event }
  claim if succeeds {
    every event in page { @events.get(event.number) == event }
  }

  claim every number, event in @events { (old @events).has(number) or page.has(event) }

  // A log never gets shorter, which could make it look read. And any page that fits is taken.
  claim if succeeds { @extent == extent }
  claim succeeds == (old self).fits(extent, page)

  if @extent is some(known) and known != extent { fail Contradiction.extent_changed }

  arrived = by_number(page)
  for number, event in arrived {
    if number > extent.total_events { fail Contradiction.past_the_end(number) }
    if @events.get(number) is some(known) and known != event {
      fail Contradiction.event_changed(number)
    }
  }

  @extent = extent
  for number, event in arrived {
    invariant every key: Int {
      is_added = arrived.has(key) and not _rest.has(key)
      @events.get(key) == if is_added { arrived.get(key) } else { (old @events).get(key) }
    }

    @events[number] = event
  }
}

// Whether the page agrees with itself and with all that has been read.
pub spec fn Log.fits(self, extent: Extent, page: [Event]) -> Bool {
  (@extent is none or @extent == extent) and is_consistent(page) and every event in page {
    event.number <= extent.total_events and (@events.get(event.number) else event) == event
  }
}

spec fn is_consistent(page: [Event]) -> Bool {
  every one in page {
    every other in page { one.number != other.number or one == other }
  }
}

fn by_number(page: [Event]) -> Map<Int, Event> {
  claim succeeds == is_consistent(page)
  claim if succeeds {
    every event in page { result.get(event.number) == event }
  }

  claim if succeeds {
    every number, event in result { event.number == number and page.has(event) }
  }

  var events = Map<Int, Event>()
  for event in page {
    if events.get(event.number) is some(known) and known != event {
      fail Contradiction.event_changed(event.number)
    }

    events[event.number] = event
  }

  events
}

// Drops the numbers that `other` has.
pub fn Log.forget(edit self, other: Log) {
  claim @origin == old @origin and @extent == old @extent
  claim every number: Int {
    @events.get(number) == if other.events.has(number) { none } else { (old @events).get(number) }
  }

  @events.retain((number, _) => not other.events.has(number))
}

// Stands in for the log of a device's old name, once all of it has been read under the new one. Its
// events count there, but just dropping them here would leave gaps that held its lots for good. So
// it becomes a log that never had any. This is only for settling, and the saved log stays whole.
pub fn Log.retire(edit self) {
  claim @is_read() and @events.is_empty()

  self = Log { origin: @origin, extent: Extent { total_events: 0, page_size: 1 }, resume_at: none }
}

// Whether the device has said how many events it has, and every one of them is here.
pub fn Log.is_read(self) -> Bool {
  claim result == (@extent is some(known) and every n in 1..=known.total_events { @events.has(n) })

  extent = @extent else return false
  @has_all(Span { first: 1, last: extent.total_events })
}

pub fn Log.has_page(self, page: Int) -> Bool {
  extent = @extent else return false
  @has_all(extent.numbers_on(page))
}

fn Log.has_all(self, span: Span) -> Bool {
  every number in span.first..=span.last { @events.has(number) }
}

// The page to ask for, or none if the log is read.
pub fn Log.due_page(self) -> Number? { @next_page(after: (@resume_at else 1) - 1) }

// Ends this page's turn, whether or not it came.
pub fn Log.move_past(edit self, page: Number) {
  if @extent is not none { @resume_at = @next_page(after: page) }
}

// The page to ask for after this one, or none if the log is read. It goes round the gaps in turn,
// so that a page that never comes doesn't hide the ones behind it.
fn Log.next_page(self, after: Int) -> Number? {
  require after >= 0
  claim if @is_read() { result is none }

  extent = @extent else return 1
  pages = extent.total_events.ceil_div(extent.page_size)
  for step in 0..pages {
    page = Number((after + step) % pages + 1)
    if not @has_page(page) { return page }
  }

  none
}

// The event numbers that are known to be missing.
pub fn Log.gaps(self) -> List<Span> {
  extent = @extent else return []
  var gaps = List<Span>(), first = 1
  for number in @events.keys().sorted() + [extent.total_events + 1] {
    if first < number { gaps.push(Span { first, last: number - 1 }) }
    first = number + 1
  }

  gaps
}
