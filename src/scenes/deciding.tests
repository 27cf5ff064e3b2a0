// Finishing a day by the office's decisions.
import server/scenarios { Peers, checkpoint, remove_file, set_peer, write_file }
import ../devices { Device }
import ../main { with_site }
import ../samples { bus, north_in, north_out, north_pay }
import ./fake_devices {
  FakeDevices, all_settled, counterpart, none_held, rear_door, roster, server_error,
}
import ./office {
  awaited, close, close_with, command, decided, held, kept_path, last_column, rows, saved_log,
  settled, sheet_of, site_file, stop_of, summary, write_log,
}

with scenarios
with Peers = FakeDevices()

// ## Giving up a device

test "a given-up device isn't asked or waited for, and what was read from it counts" {
  with_site(() => {
    Peers.replace_page(north_pay, 2, server_error)
    expect close().exit_code == 1
    log = saved_log("north-pay")

    Peers.restore_pages()
    since = checkpoint()
    result = close_with(sheet_of(["give_up,north-pay,,"]))
    expect since.outgoing_calls("GET").is_empty() and saved_log("north-pay") == log
    expect result.exit_code == 0
    expect result.stdout
      == summary(
        settled: "3 visits, charged $12.50",
        written_off: "2 visits, by $2.00",
        decisions: "1 used, 0 unused",
        devices: ["Given up: north-pay"],
      )
    expect rows(settled()) == [
      "north-1,2027-01-06T08:00:00.000Z,2027-01-06T11:00:00.000Z,450,150,100,written_off",
      "north-2,2027-01-06T09:00:00.000Z,2027-01-06T11:00:00.000Z,300,300,150,written_off",
      "north-3,2027-01-06T06:00:00.000Z,2027-01-06T18:00:00.000Z,1800,800,800,paid",
    ]
  })
}

test "a dead pay station is given up, and the rest follows once the validator is read" {
  south_in = counterpart(north_in, "south")
  south_out = counterpart(north_out, "south")
  south_pay = counterpart(north_pay, "south")
  north: List<Device> = [north_in, north_out, north_pay, Device { ..north_pay, name: "north-pay2" }]
  with_site(() => {
    others = [south_in, south_out, south_pay, Device { ..bus, lots: ["north", "south"] }]
    write_file("site.json", site_file(north + others))
    write_log(north_in, [
      ("2027-01-06T08:00:00Z", "north-1", none),
      ("2027-01-06T08:00:00Z", "north-2", none),
      ("2027-01-06T08:00:00Z", "north-3", none),
    ])
    write_log(north_out, [
      ("2027-01-06T17:00:00Z", "north-1", none),
      ("2027-01-06T12:00:00Z", "north-2", none),
    ])
    write_log(north_pay, [
      ("2027-01-06T16:55:00Z", "north-1", 800),
      ("2027-01-06T11:00:00Z", "nrth-4", 450),
    ])
    write_log(south_in, [("2027-01-06T08:00:00Z", "south-1", none)])
    write_log(south_out, [("2027-01-06T09:00:00Z", "south-1", none)])
    write_log(south_pay, [])
    first = close_with(
      sheet_of([
        "give_up,north-pay2,,", "add_exit,north-3,2027-01-06T09:00:00Z,", "accept,nrth-4,,",
      ]),
      "0s",
    )
    expect first.exit_code == 1
    expect first.stdout
      == summary(
        settled: "1 visit, charged $8.00",
        for_a_device: "3 visits",
        for_a_person: "1 visit",
        decisions: "1 used, 2 unused",
        devices: ["Given up: north-pay2", "Unread: bus: nothing was read"],
      )

    write_log(bus, [("2027-01-06T08:10:00Z", "north-2", none)])
    second = close("0s")
    expect second.exit_code == 0
    expect second.stdout
      == summary(
        settled: "5 visits, charged $18.50",
        underpaid: "1 visit, by $1.50",
        written_off: "2 visits, by $4.50",
        decisions: "3 used, 0 unused",
        devices: ["Given up: north-pay2"],
      )

    undone = close_with(sheet_of([]), "0s")
    expect undone.exit_code == 1
    expect undone.stdout
      == summary(
        settled: "1 visit, charged $1.50",
        underpaid: "1 visit, by $1.50",
        for_a_device: "3 visits",
        for_a_person: "1 visit",
        devices: ["Unread: north-pay2: nothing was read"],
      )
  })
}

// ## Deciding tickets

test "a decision that was waiting takes effect on the run that reads the last device" {
  with_site(() => {
    Peers.serve_log(north_out, [("2027-01-06T11:00:00Z", "north-2", none)])
    set_peer("bus", :down)
    _ = close_with(sheet_of(["add_exit,north-1,2027-01-06T11:00:00Z,", "accept,north-3,,"]))
    expect rows(decided()).all(row => row.ends_with(",waiting")) and awaited().size == 3

    set_peer("bus", :ok, optional: true)
    expect close().exit_code == 0 and held() == none_held
    expect rows(decided()).all(row => row.ends_with(",used"))
    expect rows(settled())
      == rows(all_settled)[..2] + ["north-3,2027-01-06T06:00:00.000Z,,,800,800,accepted"]
  })
}

test "missed, doubled and misdated passages are put right, until another set replaces that" {
  with_site(() => {
    write_log(north_in, [
      ("2027-01-06T08:00:00Z", "north-1", none),
      ("2027-01-06T08:00:00Z", "north-2", none),
      ("2027-01-06T08:00:03Z", "north-2", none),
      ("1970-01-01T00:05:00Z", "north-3", none),
      ("2027-01-06T18:00:00Z", "north-5", none),
      ("2027-01-06T12:00:00Z", "north-6", none),
    ])
    write_log(north_out, [
      ("2027-01-06T07:00:00Z", "north-4", none),
      ("2027-01-06T09:00:00Z", "north-3", none),
      ("2027-01-06T10:00:00Z", "north-2", none),
      ("2027-01-06T13:00:00Z", "north-6", none),
    ])
    write_log(north_pay, [
      ("2027-01-06T06:55:00Z", "north-4", 800),
      ("2027-01-06T08:55:00Z", "north-3", 150),
      ("2027-01-06T09:55:00Z", "north-2", 100),
      ("2027-01-06T10:55:00Z", "north-1", 150),
    ])
    write_log(bus, [("2027-01-06T08:10:00Z", "north-1", none)])
    first = close_with(
      sheet_of([
        "add_exit,north-1,2027-01-06T11:00:00Z,", "drop_entry,north-2,2027-01-06T09:00:03+01:00,",
        "add_entry,north-3,2027-01-06T08:00:00Z,", "drop_entry,north-3,1970-01-01T00:05:00Z,",
        "add_entry,north-4,2027-01-05T18:00:00Z,", "accept,north-5,,", "accept,north-6,,",
      ]),
      "0s",
    )
    expect first.exit_code == 0
    expect first.stdout == summary(
      settled: "6 visits, charged $15.50",
      underpaid: "2 visits, by $3.50",
      decisions: "6 used, 1 unused",
    )
    expect last_column(decided())
      == ["used", "used", "used", "used", "used", "used", "already_settled"]

    write_file("yesterday.csv", sheet_of(["accept,north-2,,"]) + "2027-01-05,accept,north-4,,\n")
    expect stop_of(2, "{command("0s")} --decisions yesterday.csv").contains("line 3")
    expect close("0s") == first

    second = close_with(
      sheet_of([
        "add_exit,north-1,2027-01-06T11:00:00Z,", "add_exit,north-1,2027-01-06T06:00:00-05:00,",
        "drop_entry,north-2,2027-01-06T08:00:03Z,", "drop_exit,north-2,2027-01-06T10:01:00Z,",
        "drop_entry,north-3,1970-01-01T00:05:00Z,", "add_entry,north-4,2027-01-04T18:00:00Z,",
        "accept,north-99,,", "give_up,bus,,", "give_up,tram,,",
      ]),
      "0s",
    )
    expect second.exit_code == 0
    expect second.stdout == summary(
      settled: "2 visits, charged $3.00",
      underpaid: "1 visit, by $1.50",
      for_a_person: "5 visits",
      decisions: "1 used, 8 unused",
    )
    expect last_column(decided()) == [
      "used", "repeated", "unmatched_drop", "unmatched_drop", "unpaired", "bad_time",
      "unknown_ticket", "already_read", "unknown_device",
    ]
  })
}

test "accepted tickets are closed on what they paid" {
  with_site(() => {
    write_log(north_in, [
      ("2027-01-06T08:00:00Z", "north-1", none),
      ("2027-01-06T12:00:00Z", "north-1", none),
      ("1970-01-01T00:05:00Z", "north-3", none),
    ])
    write_log(north_out, [
      ("2027-01-06T09:00:00Z", "north-1", none),
      ("2027-01-06T09:00:00Z", "north-3", none),
    ])
    write_log(north_pay, [
      ("2027-01-06T08:55:00Z", "north-1", 800),
      ("2027-01-06T15:00:00Z", "north-1", 250),
      ("2027-01-06T10:00:00Z", "north-2", 300),
      ("2027-01-06T08:55:00Z", "north-3", 150),
      ("2027-01-06T11:00:00Z", "nrth-4", 450),
    ])
    write_log(bus, [])
    sheet = sheet_of([
      "add_exit,north-1,2027-01-06T13:00:00Z,",
      "accept,north-1,,",
      "accept,north-1,,",
      `accept,north-2,,"gate was up, ""free flow"""`,
      "accept,north-3,,",
      "accept,nrth-4,,",
    ])
    result = close_with("\u{feff}" + sheet.replace("\n", "\r\n"), "0s")
    expect result.exit_code == 0
    expect result.stdout == summary(
      settled: "5 visits, charged $17.00",
      overpaid: "1 visit, by $2.50",
      decisions: "4 used, 2 unused",
    )
    expect last_column(decided()) == ["outranked", "used", "repeated", "used", "used", "used"]
    expect rows(settled()) == [
      "north-1,2027-01-06T08:00:00.000Z,2027-01-06T09:00:00.000Z,,800,1050,overpaid",
      "north-1,2027-01-06T12:00:00.000Z,,,0,0,accepted",
      "north-2,,,,300,300,accepted",
      "north-3,1970-01-01T00:05:00.000Z,2027-01-06T09:00:00.000Z,,150,150,accepted",
      "nrth-4,,,,450,450,accepted",
    ]
  })
}

// ## Keeping and replacing the set

test "a set of decisions is kept until another replaces it, and taking a row out undoes it" {
  with_site(() => {
    set_peer("bus", :down)
    expect close().exit_code == 1
    (undecided, was_settled, was_held) = (close("0s"), settled(), held())
    expect decided() is none

    sheet = sheet_of([
      `give_up,bus,,"stolen, ""we think"""`,
      "add_exit,north-9,2027-01-06T06:00:00-05:00,",
    ])
    first = close_with(sheet, "0s")
    remove_file("decisions.csv")
    remove_file("books/2027-01-06/decided.csv")
    expect close("0s") == first and first.stdout.contains("Given up: bus") and held() == none_held
    expect decided()?.lines() == [
      "day,action,subject,time,note,outcome",
      `2027-01-06,give_up,bus,,"stolen, ""we think""",used`,
      "2027-01-06,add_exit,north-9,2027-01-06T06:00:00-05:00,,unknown_ticket",
    ]

    expect close_with(sheet_of([]), "0s") == undecided and close("0s") == undecided
    expect settled() == was_settled and held() == was_held
    expect decided() == "day,action,subject,time,note,outcome\n"

    set_peer("bus", :ok, optional: true)
    expect close().exit_code == 0 and settled() == all_settled
  })
}

test "a decisions file that's missing or has a mistake is refused, and changes nothing" {
  with_site(() => {
    set_peer("bus", :down, optional: true)
    if each(false, true) { _ = close_with(sheet_of(["accept,north-1,,"])) }

    write_file("wrong.csv", sheet_of(["give_up,bus,,", "waive,north-1,,", "accept,,,"]))
    expect stop_of(2, "{command()} --decisions wrong.csv")
      == "closeout: --decisions: line 3: \"waive\" isn't an action\n"
    expect stop_of(2, "{command()} --decisions missing.csv").contains("missing.csv")
  })
}

test "a refused site file leaves the kept decisions as they were" {
  with_site(() => {
    _ = close_with(sheet_of(["accept,north-1,,"]))
    write_file("decisions.csv", sheet_of([]))
    write_file("site.json", each("", site_file(roster + [Device { ..rear_door, lots: ["nrth"] }])))
    _ = stop_of(2, "{command()} --decisions decisions.csv")
  })
}

test "damaged decisions stop the run, until they're replaced" {
  with_site(() => {
    sheet = sheet_of(["accept,north-1,,"])
    first = close_with(sheet)
    write_file(kept_path, each("", sheet.replace("01-06", "01-05")))
    result = close()
    expect result.exit_code == 3 and result.stderr.contains("kept_decisions.csv is damaged")
    expect close_with(sheet) == first and close() == first
  })
}
