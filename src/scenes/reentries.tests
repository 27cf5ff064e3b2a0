// The fee for each visit after a ticket's first.
import json
import server/scenarios { CommandResult, Peers, remove_file, write_file }
import ../main { with_site }
import ../samples { bus, north_in, north_out, north_pay, usual_rates }
import ../terms { Terms }
import ./fake_devices { FakeDevices, roster }
import ./office {
  close, close_with, log_path, refusal_of, rows, settled, sheet_of, site_file, summary, terms_path,
  write_log,
}

with scenarios
with Peers = FakeDevices()

// The roster's site file, with this JSON as its re-entry fee, or without one.
fn site_with_fee(fee: Str?) -> Text {
  field = if fee is some(written) { ",\"reentry_cents\":{written}" } else { "" }
  site_file().replace(`,"reentry_cents":0`, field)
}

// Saves the logs of three tickets that stay an hour. Two come back for another, and of those,
// north-2 pays 100 cents extra.
fn write_returning_day() {
  write_log(north_in, [
    ("2027-01-06T08:00:00Z", "north-1", none),
    ("2027-01-06T08:01:00Z", "north-2", none),
    ("2027-01-06T08:02:00Z", "north-3", none),
    ("2027-01-06T12:00:00Z", "north-2", none),
    ("2027-01-06T12:01:00Z", "north-3", none),
  ])
  write_log(north_out, [
    ("2027-01-06T09:00:00Z", "north-1", none),
    ("2027-01-06T09:01:00Z", "north-2", none),
    ("2027-01-06T09:02:00Z", "north-3", none),
    ("2027-01-06T13:00:00Z", "north-2", none),
    ("2027-01-06T13:01:00Z", "north-3", none),
  ])
  write_log(north_pay, [
    ("2027-01-06T08:55:00Z", "north-1", 150),
    ("2027-01-06T08:56:00Z", "north-2", 150),
    ("2027-01-06T08:57:00Z", "north-3", 150),
    ("2027-01-06T12:55:00Z", "north-2", 250),
    ("2027-01-06T12:56:00Z", "north-3", 150),
  ])
  write_log(bus, [])
}

const summary_without_fee =
  summary(settled: "5 visits, charged $7.50", overpaid: "1 visit, by $1.00")

test "a driver who skips the re-entry fee falls short by it, and the day keeps its first fee" {
  with_site(() => {
    write_returning_day()
    write_file("site.json", site_with_fee("100"))
    first = close("0s")
    expect first.exit_code == 0 and first.stderr == ""
    expect first.stdout
      == summary(settled: "5 visits, charged $9.50", underpaid: "1 visit, by $1.00")

    write_file("site.json", each(site_with_fee("200"), site_with_fee(none)))
    second = close("0s")
    expect second.exit_code == 0 and second.stdout == first.stdout
    expect second.stderr.contains("the rates have changed")
  })
}

test "a re-entry fee that's left out is 0" {
  with_site(() => {
    write_returning_day()
    expect not site_with_fee(none).contains("reentry_cents")
    for site in [site_with_fee(none), site_with_fee("0")] {
      write_file("site.json", site)
      expect close("0s") == CommandResult { exit_code: 0, stdout: summary_without_fee }
    }
  })
}

test "a day that was begun before there were re-entry fees has none" {
  with_site(() => {
    write_returning_day()
    terms = json.encode(Terms { rates: usual_rates, devices: roster })
    old_terms = terms.replace(`,"reentry_cents":0`, "")
    expect not old_terms.contains("reentry_cents")
    write_file(terms_path, old_terms)
    write_file("site.json", site_with_fee("100"))
    result = close("0s")
    expect result.exit_code == 0 and result.stdout == summary_without_fee
    expect result.stderr.contains("the rates have changed")
  })
}

test "a bad re-entry fee is refused" {
  fee = each("-1", "100000001", "1.5", `"100"`, "null")
  with_site(() => {
    expect refusal_of(site_with_fee(fee)).contains("reentry_cents")
  })
}

test "a loop through the gates is charged, and so is a rider with some discount left" {
  with_site(() => {
    write_file("site.json", site_with_fee("100"))
    write_log(north_in, [
      ("2027-01-06T07:00:00Z", "north-1", none),
      ("2027-01-06T07:11:00Z", "north-1", none),
      ("2027-01-06T07:22:00Z", "north-1", none),
      ("2027-01-06T08:00:00Z", "north-2", none),
      ("2027-01-06T17:00:00Z", "north-2", none),
    ])
    write_log(north_out, [
      ("2027-01-06T07:10:00Z", "north-1", none),
      ("2027-01-06T07:21:00Z", "north-1", none),
      ("2027-01-06T07:32:00Z", "north-1", none),
      ("2027-01-06T09:00:00Z", "north-2", none),
      ("2027-01-06T17:05:00Z", "north-2", none),
    ])
    write_log(north_pay, [("2027-01-06T17:03:00Z", "north-2", 100)])
    write_log(bus, [("2027-01-06T08:10:00Z", "north-2", none)])
    result = close("0s")
    expect result.exit_code == 0
    expect result.stdout
      == summary(settled: "5 visits, charged $3.00", underpaid: "2 visits, by $2.00")
    expect rows(settled()) == [
      "north-1,2027-01-06T07:00:00.000Z,2027-01-06T07:10:00.000Z,0,0,0,paid",
      "north-1,2027-01-06T07:11:00.000Z,2027-01-06T07:21:00.000Z,0,100,0,underpaid",
      "north-1,2027-01-06T07:22:00.000Z,2027-01-06T07:32:00.000Z,0,100,0,underpaid",
      "north-2,2027-01-06T08:00:00.000Z,2027-01-06T09:00:00.000Z,150,0,0,paid",
      "north-2,2027-01-06T17:00:00.000Z,2027-01-06T17:05:00.000Z,0,100,100,paid",
    ]
  })
}

test "re-entries are counted after adds and drops, and an accepted ticket has none" {
  with_site(() => {
    write_file("site.json", site_with_fee("100"))
    write_log(north_in, [
      ("2027-01-06T08:00:00Z", "north-1", none),
      ("2027-01-06T08:01:00Z", "north-1", none),
      ("2027-01-06T08:10:00Z", "north-2", none),
      ("2027-01-06T08:20:00Z", "north-3", none),
      ("2027-01-06T12:00:00Z", "north-2", none),
      ("2027-01-06T12:10:00Z", "north-3", none),
    ])
    write_log(north_out, [
      ("2027-01-06T09:00:00Z", "north-1", none),
      ("2027-01-06T09:20:00Z", "north-3", none),
      ("2027-01-06T13:00:00Z", "north-2", none),
    ])
    write_log(north_pay, [
      ("2027-01-06T08:55:00Z", "north-1", 150),
      ("2027-01-06T09:15:00Z", "north-3", 150),
      ("2027-01-06T12:55:00Z", "north-2", 400),
    ])
    write_log(bus, [])
    result = close_with(
      sheet_of([
        "drop_entry,north-1,2027-01-06T08:01:00Z,", "add_exit,north-2,2027-01-06T09:10:00Z,",
        "accept,north-3,,",
      ]),
      "0s",
    )
    expect result.exit_code == 0
    expect result.stdout
      == summary(settled: "5 visits, charged $7.00", decisions: "3 used, 0 unused")
  })
}

test "a skipped re-entry fee is written off if a device is given up" {
  with_site(() => {
    write_returning_day()
    remove_file(log_path("bus"))
    write_file("site.json", site_with_fee("100"))
    result = close_with(sheet_of(["give_up,bus,,"]), "0s")
    expect result.exit_code == 0
    expect result.stdout
      == summary(
        settled: "5 visits, charged $9.50",
        written_off: "1 visit, by $1.00",
        decisions: "1 used, 0 unused",
        devices: ["Given up: bus"],
      )
  })
}
