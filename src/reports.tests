import ./bills
import ./devices { Device }
import ./logs { Event, Extent }
import ./samples { bus, hour, north_pay, usual_rates }
import ./tickets { Activity }

fn mixed_day() -> Map<Text, Verdict> {
  parked = Activity { entries: [hour(8)], exits: [hour(10)], paid_cents: 150 }
  came_back = Activity { ..parked, entries: [hour(8), hour(20)] }
  Map.of_pairs([
    ("north-5", verdicts.decide(came_back, usual_rates, samples.day, [])),
    ("north-4", verdicts.decide(parked, usual_rates, samples.day, [north_pay, bus])),
    (
      "north-2",
      verdicts.decide(Activity { ..parked, is_rider: true }, usual_rates, samples.day, []),
    ),
    ("north-1", verdicts.decide(parked, usual_rates, samples.day, [])),
  ])
}

test "the settled list has a row for each visit" {
  expect settled_csv(mixed_day()).lines() == [
    "ticket,entered,exited,fee_cents,charged_cents,paid_cents,status",
    "north-1,2027-01-06T08:00:00.000Z,2027-01-06T10:00:00.000Z,300,300,150,underpaid",
    "north-2,2027-01-06T08:00:00.000Z,2027-01-06T10:00:00.000Z,300,0,150,overpaid",
  ]
}

test "the held list names the devices that each visit waits for" {
  expect held_csv(mixed_day()).lines() == [
    "ticket,entered,exited,paid_cents,reason,waiting_for",
    "north-4,2027-01-06T08:00:00.000Z,2027-01-06T10:00:00.000Z,150,waiting,north-pay bus",
    "north-5,2027-01-06T08:00:00.000Z,2027-01-06T10:00:00.000Z,150,other_visit_unpaired,",
    "north-5,2027-01-06T20:00:00.000Z,,0,no_exit,",
  ]
}

test "the summary adds up both lists" {
  expect summary(mixed_day(), []).lines() == [
    "Settled: 2 visits, charged $3.00",
    "Underpaid: 1 visit, by $1.50",
    "Overpaid: 1 visit, by $1.50",
    "Held for a device: 1 visit",
    "Held for a person: 2 visits",
  ]
}

test "a ticket can't be a spreadsheet formula" {
  day: Map<Text, Verdict> = Map.of_pairs([("=1+1", verdicts.held(Activity {}, :unknown_lot))])
  expect held_csv(day).contains("'=1+1")
}

test "an unread log's gaps are listed" {
  var log = Log()
  expect shortfall(log) == "nothing was read"

  entry = Event { number: 2, at: hour(8), ticket: "north-1", action: :entry }
  log.add(Extent { total_events: 9, page_size: 3 }, [entry])
  expect shortfall(log) == "missing events 1, 3-9"
}

test "an unread device's line says that it's given up, that it's in doubt, or what it lacks" {
  var source = Source(bus, samples.day)
  expect unread_line(source, []) == "Unread: bus: nothing was read"
  expect unread_line(source, ["one", "two"]) == "Unread: bus: nothing was read (one; two)"

  source.doubt()
  expect unread_line(source, ["one"]) == "Unread: bus: its log may be another device's"
  expect unread_line(source.with_given_up(true), ["one"]) == "Given up: bus"
}

test "the rows that leave the held list are those of the tickets that aren't held now" {
  held = held_csv(mixed_day())
  gone = "\"north,\n9\",,,0,no_passage,\n'=1,,,0,unknown_lot,\n"
  expect rows_leaving(held + gone, held) == gone
  expect rows_leaving(each("", "\n\n", "\"spoiled", held), held) == ""
}

// Few drawn times are good ones, so this moves them all into the day.
fn within_day(drawn: Activity) -> Activity {
  Activity {
    ..drawn,
    entries: drawn.entries.map(at => hour(0) + (at - at.round_down(24h))),
    exits: drawn.exits.map(at => hour(0) + (at - at.round_down(24h))),
  }
}

test "the lists read back as the verdicts, whatever is in a ticket" (
  ticket: Text,
  drawn: Activity,
  awaited: List<Device>,
) {
  activity = each(drawn, within_day(drawn))
  verdict = verdicts.decide(activity, usual_rates, samples.day, awaited)
  day: Map<Text, Verdict> = Map.of_pairs([(ticket, verdict)])
  settled = csv.rows(settled_csv(day), ',')[1..]
  held = csv.rows(held_csv(day), ',')[1..]
  expect (settled + held).all(row => csv.unescape_formula(row[0]) == ticket)
  expect rows_leaving(held_csv(day), held_csv(day)) == ""
  match verdict {
    :settled(lines) => {
      expect held.is_empty()
      expect settled.map(row => (row[3].to_int(), row[4].to_int(), row[5].to_int()))
        == lines.map(line => (line.fee_cents, some(line.charged_cents), some(line.paid_cents)))
    }
    :held(hold) => {
      names = if hold.reason is :waiting(devices) {
        devices.map(device => "{device.name}")
      } else {
        []
      }

      expect settled.is_empty() and held.size == hold.visits.size
      expect held.sum(row => row[3].to_int() else panic("it's a number")) == hold.paid_cents
      expect held.all(row => csv.unescape_formula(row[5]) == names.join(" "))
    }
  }
}

test "each passage with no partner has its own reason" {
  day: Map<Text, Verdict> = Map.of_pairs([
    ("north-1", verdicts.decide(Activity { exits: [hour(9)] }, usual_rates, samples.day, [])),
    ("north-2", verdicts.decide(Activity { paid_cents: 50 }, usual_rates, samples.day, [])),
  ])
  expect held_csv(day).lines()[1..]
    == ["north-1,,2027-01-06T09:00:00.000Z,0,no_entry,", "north-2,,,50,no_passage,"]
}

test "an accepted visit has no fee, and only the times that it had" {
  visits = Activity { entries: [Moment.epoch(), hour(12)], exits: [hour(9)] }.visits()
  day: Map<Text, Verdict> = Map.of_pairs([
    ("north-1", :settled(bills.accept(visits, usual_rates, 1050))),
    ("north-2", :settled(bills.accept([:no_passage], usual_rates, 300))),
  ])
  expect settled_csv(day).lines()[1..] == [
    "north-1,1970-01-01T00:00:00.000Z,2027-01-06T09:00:00.000Z,,800,1050,overpaid",
    "north-1,2027-01-06T12:00:00.000Z,,,0,0,accepted",
    "north-2,,,,300,300,accepted",
  ]
}

test "the decided list reads back as the rows, with no formula in it" (note: Text) {
  cells: List<Text> = ["2027-01-06", "accept", "=1+1", "", note]
  row = Row { decision: decisions.Decision { action: :accept, subject: "=1+1" }, cells }
  [_, written] = csv.rows(decided_csv([row], [:waiting]), ',') else panic("it has one row")
  expect written.map(cell => csv.unescape_formula(cell)) == cells + ["waiting"]
  expect not written.any(cell => cell.starts_with("="))
}
