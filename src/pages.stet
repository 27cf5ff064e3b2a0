// Reads a page as a device sends it. Each event is read by itself, so that one that's malformed
// doesn't cost the others.
import json { Json, RawJson }
import time
import ./devices { Action }
import ./logs { Contradiction, Count, Event, Extent, Number, Origin }
import ./rates { Cents }
import ./times

pub data Page { extent: Extent, events: List<Event>, malformed: Set<Malformed> }

// The page says that it's this device's for this day, which isn't the log that was asked for.
pub data OtherLog { device: Text, day: time.Date }

pub OtherLog is Shown {
  fn text(self) -> Text { "it's the log of {json.quote(@device)} for {@day}" }
}

// An event that was left out, and why. Its number may be what's wrong with it.
pub data Malformed { number: Number?, reason: Text }

pub Malformed is Shown {
  fn text(self) -> Text {
    if @number is some(number) { "event {number}: {@reason}" } else { "an event: {@reason}" }
  }
}

data SentPage is Json {
  device: Text,
  day: time.Date,
  total_events: Count,
  page_size: Number,
  events: List<RawJson>,
}

data SentEvent is Json {
  number: Number,
  at: Text,
  ticket: Text,
  action: Action,
  cents: Cents? = none,
}

data Numbered is Json { number: Number }

// Reads the answer to a call for page `number` of this log, or refuses all of it.
pub fn parse(body: [u8], asked: Origin, number: Number) -> Page {
  sent = json.decode<SentPage>(body)
  if sent.device != asked.device or sent.day != asked.day {
    fail OtherLog { device: sent.device, day: sent.day }
  }

  var events = List<Event>(), malformed = Set<Malformed>()
  for written in sent.events {
    event = parse_event(written) catch flaw {
      malformed.add(flaw)
      continue
    }

    events.push(event)
  }

  extent = Extent { total_events: sent.total_events, page_size: sent.page_size }
  page = Page { extent, events, malformed }
  page.check_end(number)
  page
}

// A malformed event usually leaves a gap, which keeps its device unread. But one that's numbered
// past the end leaves none, if the page has all of its own events too. The log would then look
// whole, though that event may be a payment.
fn Page.check_end(self, page: Number) {
  numbers = @malformed.filter_map(flaw => flaw.number)
  past_the_end = numbers.first_where(number => number > @extent.total_events) else return
  (own, arrived) = (@extent.numbers_on(page), Set.of(@events.map(event => Int(event.number))))
  if every number in own.first..=own.last { arrived.has(number) } {
    fail Contradiction.past_the_end(past_the_end)
  }
}

fn parse_event(written: RawJson) -> Event {
  SentEvent { number, at, ticket, action, cents } = written.decode<SentEvent>() catch e {
    numbered = written.decode<Numbered>() catch _ { fail Malformed { number: none, reason: "{e}" } }
    fail Malformed { number: numbered.number, reason: "{e}" }
  }

  moment = times.parse(at)
    else fail Malformed { number, reason: `"at": must be a time such as 2027-01-06T08:00:00Z` }
  if (action == :payment) != (cents is not none) {
    fail Malformed { number, reason: "only a payment has cents, and it must" }
  }

  Event { number, at: moment, ticket, action, cents }
}
