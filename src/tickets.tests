import ./samples { hour }

fn visits_of(entries: [Int], exits: [Int]) -> List<Visit> {
  Activity { entries: entries.map(at => hour(at)), exits: exits.map(at => hour(at)) }.visits()
}

fn whole(entered: Int, exited: Int) -> Visit {
  :whole(Stay { entered: hour(entered), exited: hour(exited) })
}

test "each ticket gets its own events" {
  tickets = gather([
    Event { number: 1, at: hour(9), ticket: "north-1", action: :payment, cents: 100 },
    Event { number: 1, at: hour(8), ticket: "north-1", action: :entry },
    Event { number: 1, at: hour(8), ticket: "north-2", action: :validation },
    Event { number: 2, at: hour(9), ticket: "north-1", action: :payment, cents: 100 },
    Event { number: 1, at: hour(10), ticket: "north-1", action: :exit },
  ])
  expect tickets["north-1"] == Activity { entries: [hour(8)], exits: [hour(10)], paid_cents: 200 }
  expect tickets["north-2"] == Activity { is_rider: true }
}

test "passages are paired by time, whatever order they came in" {
  expect visits_of([13, 8], [17, 12]) == [whole(8, 12), whole(13, 17)]
}

test "passages at the same instant are paired if they can be" {
  expect visits_of([8], [8]) == [whole(8, 8)]
  expect visits_of([8, 12], [12, 17]) == [whole(8, 12), whole(12, 17)]
}

test "a passage with no partner is a visit of its own" {
  expect visits_of([], []) == [:no_passage]
  expect visits_of([9], [8]) == [:no_entry(hour(8)), :no_exit(hour(9))]
  expect visits_of([8, 9], [12]) == [:no_exit(hour(8)), whole(9, 12)]
  expect visits_of([8], [12, 13]) == [whole(8, 12), :no_entry(hour(13))]
}

type Hour = Int where 0 <= it <= 6

test "every passage is in one visit, and no time is counted twice" (
  entries: List<Hour>,
  exits: List<Hour>,
) {
  visits = visits_of(entries.map(at => Int(at)), exits.map(at => Int(at)))
  expect visits.filter_map(visit => visit.entered()) == entries.sorted().map(at => hour(at))
  expect visits.filter_map(visit => visit.exited()) == exits.sorted().map(at => hour(at))

  stays = visits.filter_map(visit => visit.stay())
  for at in 1..stays.size { expect stays[at - 1].exited <= stays[at].entered }
}
