// Reads a page as a device sends it. Each event is read by itself, so that one that's malformed
// doesn't cost the others.
import json { Json, RawJson }
import time
import ./devices { Action }
import ./logs { Count, Event, Extent, Number }
import ./rates { Cents }
import ./times

pub data Page {
  device: Text,
  day: time.Date,
  extent: Extent,
  events: List<Event>,
  malformed: Set<Malformed>,
}

// An event that was left out, and why. Its number may be what's wrong with it.
pub data Malformed { number: Number?, reason: Text }

pub Malformed is Shown {
  fn text(self) -> Text {
    if @number is some(number) { "event {number}: {@reason}" } else { "an event: {@reason}" }
  }
}

data SentPage is Json {
  device: Text,
  day: time.Date,
  total_events: Count,
  page_size: Number,
  events: List<RawJson>,
}

data SentEvent is Json {
  number: Number,
  at: Text,
  ticket: Text,
  action: Action,
  cents: Cents? = none,
}

data Numbered is Json { number: Number }

pub fn parse(body: [u8]) -> Page {
  sent = json.decode<SentPage>(body)
  var events = List<Event>(), malformed = Set<Malformed>()
  for written in sent.events {
    event = parse_event(written) catch flaw {
      malformed.add(flaw)
      continue
    }

    events.push(event)
  }

  extent = Extent { total_events: sent.total_events, page_size: sent.page_size }
  Page { device: sent.device, day: sent.day, extent, events, malformed }
}

// The number of a malformed event that's past the end of the log, if this page has all of its own
// events too. That leaves no gap, so the log would look whole, though the event may be a payment.
pub fn Page.surplus(self, page: Number) -> Number? {
  Extent { total_events, page_size } = @extent
  past_the_end = @malformed.filter_map(flaw => flaw.number).filter(number => number > total_events)
  surplus = try past_the_end.first()
  numbers = Set.of(@events.map(event => Int(event.number)))
  (first, last) = ((page - 1) * page_size + 1, min(page * page_size, total_events))
  if every number in first..=last { numbers.has(number) } { surplus } else { none }
}

fn parse_event(written: RawJson) -> Event {
  SentEvent { number, at, ticket, action, cents } = written.decode<SentEvent>() catch e {
    numbered = written.decode<Numbered>() catch _ { fail Malformed { number: none, reason: "{e}" } }
    fail Malformed { number: numbered.number, reason: "{e}" }
  }

  moment = times.parse(at)
    else fail Malformed { number, reason: `"at": must be a time such as 2027-01-06T08:00:00Z` }
  if (action == :payment) != (cents is not none) {
    fail Malformed { number, reason: "only a payment has cents, and it must" }
  }

  Event { number, at: moment, ticket, action, cents }
}
