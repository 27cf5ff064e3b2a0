// One log that turns up under two names, because a device was renamed or two were mixed up.
import json
import server/scenarios { Peers, remove_file, set_peer, write_file }
import ../devices { Device }
import ../main { with_site }
import ../samples { bus, north_in, north_out, north_pay, usual_rates }
import ../terms { Terms }
import ./fake_devices {
  FakeDevices, all_settled, gates, none_held, pay2, rear_door, roster, server_error, spare_in,
  spare_out,
}
import ./office {
  awaited, cents_held, close, close_with, held, log_path, settled, sheet_of, site_file, summary,
  terms_path, write_log, write_stays,
}

with scenarios
with Peers = FakeDevices()

// ## A renamed station

const same_log = "closeout: pay2 and north-pay have the same log, and its events are counted once\n"

test "a renamed pay station's payments count once" {
  with_site(() => {
    if each(false, true) { Peers.replace_page(north_pay, 2, server_error) }
    _ = close()
    write_file("site.json", site_file([north_in, north_out, pay2, bus]))
    for _ in 0..2 {
      result = close()
      expect result.exit_code == 0 and result.stderr == same_log
      expect settled() == all_settled and held() == none_held
    }
  })
}

// Saves the terms and the log of north-pay, and a log for pay2, which the site file now has in its
// place.
fn rename_station(old_log: [(Str, Str, Int?)], new_log: [(Str, Str, Int?)]) {
  write_stays(2)
  write_file(terms_path, json.encode(Terms { rates: usual_rates, devices: gates + [north_pay] }))
  write_log(north_pay, old_log)
  write_file("site.json", site_file(gates + [pay2]))
  write_log(pay2, new_log)
}

test "a renamed station that changed an event is unread, and counts once if it's given up" {
  with_site(() => {
    rename_station(
      [("2027-01-06T08:55:00Z", "north-1", 150), ("2027-01-06T08:55:00Z", "north-2", 150)],
      [("2027-01-06T08:55:00Z", "north-1", 150), ("2027-01-06T08:56:00Z", "north-2", 200)],
    )
    first = close("0s")
    expect first.exit_code == 1 and first.stderr == ""
    expect first.stdout == summary(for_a_device: "2 visits", devices: [
      "Unread: pay2: its log may be another device's",
      "Unread: north-pay: its log may be another device's",
    ])
    expect cents_held() == 350

    second = close_with(sheet_of(["give_up,north-pay,,", "give_up,pay2,,"]), "0s")
    expect second.exit_code == 0
    expect second.stdout
      == summary(
        settled: "2 visits, charged $3.00",
        overpaid: "1 visit, by $0.50",
        decisions: "2 used, 0 unused",
        devices: ["Given up: pay2", "Given up: north-pay"],
      )
  })
}

test "an old name and a new one with no identical event both count in full" {
  with_site(() => {
    rename_station(
      [("2027-01-06T08:55:00Z", "north-1", 150)],
      [("2027-01-06T08:55:00Z", "north-2", 150)],
    )
    result = close("0s")
    expect result.exit_code == 0
    expect result.stdout == summary(settled: "2 visits, charged $3.00")
  })
}

test "a station that has left the site file can be given up" {
  with_site(() => {
    set_peer("north-pay", :down)
    _ = close()
    write_file("site.json", site_file([north_in, north_out, pay2, bus]))
    result = close_with(sheet_of(["give_up,north-pay,,renamed"]))
    expect result.exit_code == 0 and result.stdout.ends_with("Given up: north-pay\n")
    expect settled() == all_settled.replace("underpaid", "written_off")
  })
}

test "giving up on an old name is unused once its log is read under the new one" {
  with_site(() => {
    Peers.replace_page(north_pay, 2, server_error)
    _ = close()
    write_file("site.json", site_file([north_in, north_out, pay2, bus]))
    result = close_with(sheet_of(["give_up,north-pay,,"]))
    expect result.exit_code == 0 and result.stdout.ends_with("Decisions: 0 used, 1 unused\n")
    expect settled() == all_settled
  })
}

test "a renamed station counts once, and is in doubt once both of its names are listed" {
  log: [(Str, Str, Int?)] = [
    ("2027-01-06T08:55:00Z", "north-1", 150),
    ("2027-01-06T08:56:00Z", "north-2", 150),
  ]
  with_site(() => {
    rename_station(log, log)
    renamed = close("0s")
    expect renamed.exit_code == 0 and renamed.stderr == same_log
    expect renamed.stdout == summary(settled: "2 visits, charged $3.00")

    write_file("site.json", site_file(gates + [north_pay, pay2]))
    together = close("0s")
    expect together.exit_code == 1 and together.stderr.contains("north-pay and pay2 have the same")
    expect together.stdout == summary(for_a_device: "2 visits", devices: [
      "Unread: north-pay: its log may be another device's",
      "Unread: pay2: its log may be another device's",
    ])
  })
}

// ## Two devices with the same log

test "a log that's listed under two names counts once, and holds its lot until it's put right" {
  with_site(() => {
    _ = close()
    write_file("site.json", site_file([pay2] + roster))
    result = close()
    expect result.exit_code == 1 and result.stderr == same_log
    expect result.stdout.lines()[5..] == [
      "Unread: pay2: its log may be another device's",
      "Unread: north-pay: its log may be another device's",
    ]
    expect held()?.lines().map(row => row.split(',').list()[3..].join(" ")) == [
      "paid_cents reason waiting_for",
      "150 waiting pay2 north-pay",
      "150 waiting pay2 north-pay",
      "800 waiting pay2 north-pay",
    ]

    // Taking pay2 out isn't enough, since it may be a station that has never answered.
    write_file("site.json", site_file())
    expect close().exit_code == 1 and awaited().size == 3

    remove_file(log_path("pay2"))
    remove_file(terms_path)
    expect close().exit_code == 0 and settled() == all_settled
  })
}

test "a dead pay station is still waited for when another is given its name" {
  with_site(() => {
    write_file("site.json", site_file(roster + [pay2]))
    set_peer("pay2", :down)
    expect close().exit_code == 1

    // The one that works is now called pay2, and serves the same log as before.
    write_file("site.json", site_file([north_in, north_out, pay2, bus]))
    set_peer("pay2", :ok, optional: true)
    for _ in 0..2 {
      expect close().exit_code == 1
      expect awaited().size == 3
    }
  })
}

test "a dead pay station is still waited for when another lot's answers under its name" {
  south_log: [(Str, Str, Int?)] = [("2027-01-06T09:00:00Z", "south-1", 150)]
  with_site(() => {
    south = [spare_in, spare_out, pay2].map(device => Device { ..device, lots: ["south"] })
    write_file("site.json", site_file(roster + south))
    Peers.replace_page(north_pay, 1, server_error)
    Peers.serve_log(pay2, south_log)
    expect close().exit_code == 1

    Peers.restore_pages()
    Peers.serve_log(north_pay, south_log)
    expect close().exit_code == 1
    expect awaited().first_items(3)
      == ["north-1: north-pay", "north-2: north-pay", "north-3: north-pay"]
  })
}

test "a validator whose only event is also another's first is a device of its own" {
  with_site(() => {
    write_file("site.json", site_file(roster + [rear_door]))
    Peers.serve_log(rear_door, [("2027-01-06T07:00:00Z", "north-3", none)])
    result = close()
    expect result.exit_code == 0 and result.stderr == ""
    expect settled() == all_settled and held() == none_held
  })
}

test "names that are listed together both count in full, if their logs agree only in part" {
  with_site(() => {
    write_file("site.json", site_file(gates + [north_pay, pay2]))
    write_stays(3)
    first: (Str, Str, Int?) = ("2027-01-06T08:55:00Z", "north-1", 150)
    write_log(north_pay, [first, ("2027-01-06T08:56:00Z", "north-2", 150)])
    write_log(pay2, [first, ("2027-01-06T08:57:00Z", "north-3", 150)])
    result = close("0s")
    expect result.exit_code == 0 and result.stderr == ""
    expect result.stdout
      == summary(settled: "3 visits, charged $4.50", overpaid: "1 visit, by $1.50")
  })
}

test "two devices with the same log can be given up, and it counts once" {
  with_site(() => {
    write_file("site.json", site_file(roster + [pay2]))
    expect close().exit_code == 1
    expect close_with(sheet_of(["give_up,pay2,,"])).exit_code == 1 and awaited().size == 3

    result = close_with(sheet_of(["give_up,pay2,,", "give_up,north-pay,,"]))
    expect result.exit_code == 0
      and result.stdout.ends_with("2 used, 0 unused\nGiven up: north-pay\nGiven up: pay2\n")
    expect settled() == all_settled.replace("underpaid", "written_off")
  })
}
