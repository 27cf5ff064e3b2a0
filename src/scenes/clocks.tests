// Devices whose clocks are wrong, or show a leap second.
import time
import server/scenarios { Peers, set_peer, write_file }
import ../main { with_site }
import ../samples { bus, hour, north_in, north_out, north_pay }
import ./fake_devices { FakeDevices, gates, none_held }
import ./office {
  awaited, cents_in_both_lists, close, close_with, decided, held, last_column, rows, settled,
  sheet_of, site_file, summary, write_log,
}

with scenarios
with Peers = FakeDevices()

test "an entry stamped 1970 is held for a person, but a payment or a validation counts" {
  with_site(() => {
    Peers.serve_log(north_in, [
      ("1970-01-01T00:05:00Z", "north-1", none),
      ("2027-01-06T08:00:00Z", "north-2", none),
    ])
    Peers.serve_log(north_out, [
      ("2027-01-06T09:00:00Z", "north-1", none),
      ("2027-01-06T11:00:00Z", "north-2", none),
    ])
    Peers.serve_log(north_pay, [
      ("2027-01-06T08:58:00Z", "north-1", 150),
      ("1970-01-01T02:00:00Z", "north-2", 150),
    ])
    Peers.serve_log(bus, [("1970-01-01T00:10:00Z", "north-2", none)])
    result = close()
    expect result.exit_code == 0
    expect result.stdout == summary(settled: "1 visit, charged $1.50", for_a_person: "1 visit")
    was_held = held()
    expect rows(was_held)
      == ["north-1,1970-01-01T00:05:00.000Z,2027-01-06T09:00:00.000Z,150,bad_time,"]

    // A day that an earlier version closed has the visit in its settled list.
    was_settled = settled() else panic("there's a list")
    underpaid =
      "north-1,1970-01-01T00:05:00.000Z,2027-01-06T09:00:00.000Z,74967750,800,150,underpaid"
    write_file("books/2027-01-06/settled.csv", "{was_settled}{underpaid}\n")
    write_file("books/2027-01-06/held.csv", none_held)
    expect close("0s") == result and settled() == was_settled and held() == was_held
  })
}

test "a time is good from the start of the day before to the end of the day after, in UTC" {
  with_site(() => {
    Peers.serve_log(north_in, [
      ("2027-01-05T00:00:00Z", "north-1", none),
      ("2027-01-04T23:59:59.999Z", "north-2", none),
      ("2027-01-07T22:00:00Z", "north-3", none),
      ("2027-01-06T08:00:00Z", "north-4", none),
      ("2027-01-07T23:00:00Z", "north-4", none),
    ])
    Peers.serve_log(north_out, [
      ("2027-01-05T01:00:00Z", "north-1", none),
      ("2027-01-05T01:00:00Z", "north-2", none),
      ("2027-01-07T23:59:59.999Z", "north-3", none),
      ("2027-01-06T09:00:00Z", "north-4", none),
      ("2027-01-07T19:00:00-05:00", "north-4", none),
    ])
    Peers.serve_log(north_pay, [
      ("2027-01-06T09:00:00Z", "north-1", 150),
      ("2027-01-06T09:01:00Z", "north-2", 150),
      ("2027-01-06T09:02:00Z", "north-3", 200),
      ("2027-01-06T09:03:00Z", "north-4", 300),
    ])
    Peers.serve_log(bus, [])
    result = close()
    expect result.exit_code == 0
    expect result.stdout == summary(
      settled: "2 visits, charged $4.50",
      underpaid: "1 visit, by $1.00",
      for_a_person: "3 visits",
    )
    expect rows(held()) == [
      "north-2,2027-01-04T23:59:59.999Z,2027-01-05T01:00:00.000Z,150,bad_time,",
      "north-4,2027-01-06T08:00:00.000Z,2027-01-06T09:00:00.000Z,300,bad_time,",
      "north-4,2027-01-07T23:00:00.000Z,2027-01-08T00:00:00.000Z,0,bad_time,",
    ]
  })
}

test "an exit stamped 2099 waits for the validator, though the ticket has paid the cap" {
  with_site(() => {
    Peers.serve_log(north_in, [("2027-01-06T08:00:00Z", "north-1", none)])
    Peers.serve_log(north_out, [("2099-01-01T00:00:00Z", "north-1", none)])
    Peers.serve_log(north_pay, [("2027-01-06T08:58:00Z", "north-1", 800)])
    set_peer("bus", :down)
    expect close().exit_code == 1 and awaited() == ["north-1: bus"]
    expect close("0s").stdout
      == summary(for_a_device: "1 visit", devices: ["Unread: bus: nothing was read"])
  })
}

// What a device's clock may show. Most of these hours are within a day of the day that's closed.
type NearbyHour = Int where -30 <= it <= 54
type Stamp = nearby(NearbyHour) | anywhen(Moment)
type Stamps = List<Stamp> where it.size <= 2

fn Stamp.written(self) -> Text {
  time.format(match self {
    :nearby(hours) => hour(hours)
    :anywhen(at) => at
  })
}

test "whatever the clocks show, a ticket is held for its times exactly if a gate's date is off" (
  entries: Stamps,
  exits: Stamps,
  paid_at: Stamp,
  is_bus_dead: Bool,
) {
  (entered, exited) = (entries.map(at => at.written()), exits.map(at => at.written()))
  good_dates = ["2027-01-05", "2027-01-06", "2027-01-07"]
  is_off = (entered + exited).any(at => not good_dates.any(date => at.starts_with(date)))
  with_site(() => {
    Peers.serve_log(north_in, entered.map(at => (at[..], "north-1", none)))
    Peers.serve_log(north_out, exited.map(at => (at[..], "north-1", none)))
    Peers.serve_log(north_pay, [(paid_at.written(), "north-1", 800)])
    if is_bus_dead { set_peer("bus", :down) } else { Peers.serve_log(bus, []) }

    expect close("1s").exit_code == if is_bus_dead { 1 } else { 0 }
    expect cents_in_both_lists() == 800
    if is_off {
      reason = if is_bus_dead { ",waiting,bus" } else { ",bad_time," }
      expect rows(settled()).is_empty() and rows(held()).all(row => row.ends_with(reason))
    } else {
      expect not rows(held()).any(row => row.contains("bad_time"))
    }
  })
}

test "an exit at second 60 is read as second 59, from a page or a decision" {
  is_decided = each(false, true)
  with_site(() => {
    write_file("site.json", site_file(gates + [north_pay]))
    write_log(north_in, [("2027-01-06T22:49:59Z", "north-1", none)])
    write_log(north_pay, [("2027-01-06T23:55:00Z", "north-1", 150)])
    result = if is_decided {
      write_log(north_out, [])
      close_with(sheet_of(["add_exit,north-1,2027-01-06T23:59:60Z,"]), "0s")
    } else {
      Peers.serve_log(north_out, [("2027-01-06T23:59:60Z", "north-1", none)])
      close()
    }

    expect result.exit_code == 0
    expect result.stdout == summary(
      settled: "1 visit, charged $1.50",
      decisions: if is_decided { "1 used, 0 unused" } else { none },
    )
    expect rows(settled())
      == ["north-1,2027-01-06T22:49:59.000Z,2027-01-06T23:59:59.000Z,150,150,150,paid"]
    if is_decided { expect last_column(decided()) == ["used"] }
  })
}
