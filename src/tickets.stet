// Brings together what all the devices saw of each ticket, and pairs its entries with its exits.
import ./devices { Action }
import ./logs { Event }

// Everything that's known of one ticket's day.
pub data Activity {
  entries: List<Moment> = [],
  exits: List<Moment> = [],
  paid_cents: Int = 0,
  is_rider: Bool = false,
} where paid_cents >= 0

pub data Stay { entered: Moment, exited: Moment } where entered <= exited

// `no_passage` stands for a ticket that was paid or validated, but that no gate saw.
pub type Visit = whole(Stay) | no_exit(entered: Moment) | no_entry(exited: Moment) | no_passage

pub fn gather(events: [Event]) -> Map<Text, Activity> {
  claim every event in events { result.has(event.ticket) }
  claim every ticket, _ in result {
    any event in events { event.ticket == ticket }
  }

  claim every ticket, activity in result { activity.paid_cents == paid_for(ticket, events) }
  claim every ticket, activity in result {
    activity.entries == times_of(ticket, :entry, events)
      and activity.exits == times_of(ticket, :exit, events)
      and activity.is_rider == not times_of(ticket, :validation, events).is_empty()
  }

  var tickets = Map<Text, Activity>()
  for at, event in events {
    invariant every ticket, _ in tickets {
      any event in events { event.ticket == ticket }
    }

    invariant every earlier in events[..at] { tickets.has(earlier.ticket) }
    invariant every ticket: Text {
      (tickets.get(ticket)?.paid_cents else 0) == paid_for(ticket, events[..at])
    }

    invariant every ticket: Text {
      so_far = tickets.get(ticket) else Activity {}
      so_far.entries == times_of(ticket, :entry, events[..at])
        and so_far.exits == times_of(ticket, :exit, events[..at])
        and so_far.is_rider == not times_of(ticket, :validation, events[..at]).is_empty()
    }

    tickets.get_or_insert(event.ticket, Activity {}).record(event)
  }

  tickets
}

pub spec fn paid_for(ticket: Str, events: [Event]) -> Int {
  events.sum(event => if event.ticket == ticket { event.cents else 0 } else { 0 })
}

pub spec fn times_of(ticket: Str, action: Action, events: [Event]) -> [Moment] {
  events.filter(event => event.ticket == ticket and event.action == action).map(event => event.at)
}

fn Activity.record(edit self, event: Event) {
  match event.action {
    :entry => @entries.push(event.at)
    :exit => @exits.push(event.at)
    :payment => @paid_cents += event.cents else panic("a payment has cents")
    :validation => @is_rider = true
  }
}

// The ticket's visits in order of time. An entry is paired with the next exit, unless the ticket
// entered again before that.
pub fn Activity.visits(self) -> List<Visit> {
  claim result.size > 0
  claim entry_times(result) == @entries.sorted() and exit_times(result) == @exits.sorted()
  claim result.all(visit => visit is :whole(_)) == alternate(@entries.sorted(), @exits.sorted())

  if @entries.is_empty() and @exits.is_empty() { return [:no_passage] }

  entries = @entries.sorted()
  exits = @exits.sorted()
  var visits = List<Visit>(), next_exit = 0
  for at, entered in entries {
    invariant entry_times(visits) == entries[..at] and exit_times(visits) == exits[..next_exit]
    invariant if alternate(entries, exits) {
      next_exit == at and visits.all(visit => visit is :whole(_))
    }

    invariant if visits.all(visit => visit is :whole(_)) {
      next_exit == at and every done in 0..at { is_in_turn(entries, exits, done) }
    }

    while exits.get(next_exit) is some(exited) and exited < entered {
      invariant entry_times(visits) == entries[..at] and exit_times(visits) == exits[..next_exit]
      invariant if alternate(entries, exits) {
        next_exit == at and visits.all(visit => visit is :whole(_))
      }

      invariant if visits.all(visit => visit is :whole(_)) {
        next_exit == at and every done in 0..at { is_in_turn(entries, exits, done) }
      }

      visits.push(:no_entry(exited))
      next_exit += 1
    }

    if exits.get(next_exit) is some(exited)
        and not (entries.get(at + 1) is some(again) and again < exited) {
      visits.push(:whole(Stay { entered, exited }))
      next_exit += 1
    } else {
      visits.push(:no_exit(entered))
    }
  }

  spec were_whole = visits.all(visit => visit is :whole(_))
  for at, exited in exits[next_exit..] {
    invariant entry_times(visits) == entries and exit_times(visits) == exits[..next_exit + at]
    invariant visits.all(visit => visit is :whole(_)) == (at == 0 and were_whole)

    visits.push(:no_entry(exited))
  }

  visits
}

// Whether the ticket went in and out by turns, and ended outside.
pub spec fn alternate(entries: [Moment], exits: [Moment]) -> Bool {
  entries.size == exits.size > 0 and every at in 0..entries.size { is_in_turn(entries, exits, at) }
}

spec fn is_in_turn(entries: [Moment], exits: [Moment], at: Int) -> Bool {
  entries.get(at) is some(entered)
    and exits.get(at) is some(exited)
    and entered <= exited <= (entries.get(at + 1) else exited)
}

pub spec fn entry_times(visits: [Visit]) -> [Moment] {
  visits.flat_map(visit => match visit {
    :whole(stay) => [stay.entered]
    :no_exit(entered) => [entered]
    :no_entry(_) | :no_passage => []
  })
}

pub spec fn exit_times(visits: [Visit]) -> [Moment] {
  visits.flat_map(visit => match visit {
    :whole(stay) => [stay.exited]
    :no_entry(exited) => [exited]
    :no_exit(_) | :no_passage => []
  })
}

// The entries and the exits that these visits were made from.
pub fn passages(visits: [Visit]) -> (List<Moment>, List<Moment>) {
  claim result.0 == entry_times(visits) and result.1 == exit_times(visits)

  var entries = List<Moment>(), exits = List<Moment>()
  for visit in visits {
    if visit.entered() is some(at) { entries.push(at) }
    if visit.exited() is some(at) { exits.push(at) }
  }

  (entries, exits)
}

pub fn Visit.stay(self) -> Stay? {
  if self is :whole(stay) { stay } else { none }
}

pub fn Visit.entered(self) -> Moment? {
  match self {
    :whole(stay) => stay.entered
    :no_exit(entered) => entered
    :no_entry(_) | :no_passage => none
  }
}

pub fn Visit.exited(self) -> Moment? {
  match self {
    :whole(stay) => stay.exited
    :no_entry(exited) => exited
    :no_exit(_) | :no_passage => none
  }
}
