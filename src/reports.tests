import ./logs { Event, Extent }
import ./samples { bus, hour, north_pay, usual_rates }
import ./tickets { Activity }

fn mixed_day() -> Map<Text, Verdict> {
  parked = Activity { entries: [hour(8)], exits: [hour(10)], paid_cents: 150 }
  came_back = Activity { ..parked, entries: [hour(8), hour(20)] }
  Map.of_pairs([
    ("north-5", verdicts.decide(came_back, usual_rates, [])),
    ("north-4", verdicts.decide(parked, usual_rates, [north_pay, bus])),
    ("north-2", verdicts.decide(Activity { ..parked, is_rider: true }, usual_rates, [])),
    ("north-1", verdicts.decide(parked, usual_rates, [])),
  ])
}

test "the settled list has a row for each visit" {
  expect settled_csv(mixed_day()).lines() == [
    "ticket,entered,exited,fee_cents,charged_cents,paid_cents,status",
    "north-1,2027-01-06T08:00:00.000Z,2027-01-06T10:00:00.000Z,300,300,150,underpaid",
    "north-2,2027-01-06T08:00:00.000Z,2027-01-06T10:00:00.000Z,300,0,150,overpaid",
  ]
}

test "the held list names the devices that each visit waits for" {
  expect held_csv(mixed_day()).lines() == [
    "ticket,entered,exited,paid_cents,reason,waiting_for",
    "north-4,2027-01-06T08:00:00.000Z,2027-01-06T10:00:00.000Z,150,waiting,north-pay bus",
    "north-5,2027-01-06T08:00:00.000Z,2027-01-06T10:00:00.000Z,150,other_visit_unpaired,",
    "north-5,2027-01-06T20:00:00.000Z,,0,no_exit,",
  ]
}

test "the summary adds up both lists" {
  expect summary(mixed_day()).lines() == [
    "Settled: 2 visits, charged $3.00",
    "Underpaid: 1 visit, by $1.50",
    "Overpaid: 1 visit, by $1.50",
    "Held for a device: 1 visit",
    "Held for a person: 2 visits",
  ]
}

test "a ticket can't be a spreadsheet formula" {
  day: Map<Text, Verdict> = Map.of_pairs([("=1+1", verdicts.held(Activity {}, :unknown_lot))])
  expect held_csv(day).contains("'=1+1")
}

test "an unread log's gaps are listed" {
  var log = Log()
  expect shortfall(log) == "nothing was read"

  entry = Event { number: 2, at: hour(8), ticket: "north-1", action: :entry }
  log.add(Extent { total_events: 9, page_size: 3 }, [entry])
  expect shortfall(log) == "missing events 1, 3-9"
}
