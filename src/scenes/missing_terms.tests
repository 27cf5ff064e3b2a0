// Removing a day's terms.json, and the two stops that keep that from wronging a driver.
import server/scenarios { Peers, read_file, remove_file, run_command, write_file }
import ../devices { Device, Kind, LotName }
import ../main { with_site }
import ../samples { bus, north_in, north_out, north_pay }
import ./fake_devices {
  FakeDevices, all_settled, counterpart, event_json, gates, pay2, roster, server_error, spare_in,
  spare_out, spare_pay,
}
import ./office {
  cents_in_both_lists, close, close_with, command, decided, kept_path, last_column, settled,
  sheet_of, site_file, stop_of, summary, terms_path, write_log, write_stays,
}
import ./site_mistakes { Lot, RosterIndex, Slip, roster_with }

with scenarios
with Peers = FakeDevices()

// ## A log whose device is no longer listed

test "removing the terms doesn't lose the payments of a station that has left the site file" {
  with_site(() => {
    write_file("site.json", site_file(roster + [spare_pay]))
    _ = close()
    write_file("site.json", site_file([north_in, north_out, spare_pay, bus]))
    remove_file(terms_path)
    for _ in 0..2 {
      result = close()
      expect settled() == all_settled
      expect result.exit_code == 3 and result.stderr.contains("logs/north-pay.json")
    }

    write_file("site.json", site_file(roster + [spare_pay]))
    expect close("0s").exit_code == 0 and settled() == all_settled
  })
}

test "a log that's left over stops each run, though the first has saved new terms" {
  with_site(() => {
    write_file("site.json", site_file(gates + [north_pay]))
    write_stays(1)
    write_log(north_pay, [])
    write_log(pay2, [("2027-01-06T08:55:00Z", "north-1", 150)])
    first = close("0s")
    expect first.exit_code == 3 and first.stdout == "" and settled() is none
    expect first.stderr.contains(
      "logs/pay2.json is left over: list pay2 in the site file, or remove it"
    )
    expect read_file(terms_path) is not none and stop_of(3) == first.stderr
  })
}

// What the operator does before a rerun. The entry gate and two spares stay, to keep the lot
// complete.
data Change { dropped: List<Kind>, is_renamed: Bool, removes_terms: Bool }

type Changes = List<Change> where it.size <= 3

test "whatever becomes of the site file and the terms, each cent that was read is in a list" (
  changes: Changes,
) {
  with_site(() => {
    write_file("site.json", site_file(roster + [spare_out, spare_pay]))
    expect close().exit_code == 0
    for change in changes {
      others = [north_out, if change.is_renamed { pay2 } else { north_pay }, bus]
      kept = others.filter(device => not change.dropped.has(device.kind))
      write_file("site.json", site_file([north_in, spare_out, spare_pay] + kept))
      if change.removes_terms { remove_file(terms_path) }

      expect close().exit_code != 2
      expect cents_in_both_lists() == 1100
    }
  })
}

// ## A given-up device that is no longer listed

// Of two drivers, north-2 paid at pay2, which is given up. Then the site file loses pay2, and the
// day loses its terms.
fn give_up_and_forget_pay2() {
  write_stays(2)
  write_log(north_pay, [("2027-01-06T08:55:00Z", "north-1", 150)])
  write_file("site.json", site_file(gates + [north_pay, pay2]))
  expect close_with(sheet_of(["give_up,pay2,,"]), "0s").exit_code == 0
  expect last_column(settled()) == ["paid", "written_off"]

  write_file("site.json", site_file(gates + [north_pay]))
  remove_file(terms_path)
}

test "a day with no terms stops for a given-up station that isn't listed, until it is" {
  with_site(() => {
    give_up_and_forget_pay2()
    expect stop_of(3).contains("pay2")
    expect stop_of(3, "{command()} --decisions decisions.csv").contains("pay2")

    corrected = site_file(gates + [north_pay, pay2])
    write_file("site.json", corrected.replace(`"period_cents":150`, `"period_cents":125`))
    result = close("0s")
    expect result.exit_code == 0
    expect result.stdout
      == summary(
        settled: "2 visits, charged $2.50",
        overpaid: "1 visit, by $0.25",
        written_off: "1 visit, by $1.25",
        decisions: "1 used, 0 unused",
        devices: ["Given up: pay2"],
      )
  })
}

test "a day with no terms goes on without that row, and any other unknown name is just unknown" {
  with_site(() => {
    give_up_and_forget_pay2()
    result = close_with(sheet_of(["give_up,pay9,,"]), "0s")
    expect result.exit_code == 0
      and last_column(decided()) == ["unknown_device"]
      and close("0s") == result
    expect result.stdout == summary(
      settled: "2 visits, charged $3.00",
      underpaid: "1 visit, by $1.50",
      decisions: "0 used, 1 unused",
    )
  })
}

type Relisting = List<Slip> where it.size <= 3

test "whatever has become of the site file, removing the terms turns no write-off into a debt" (
  slips: Relisting,
  is_validator: Bool,
  was_partly_read: Bool,
  passes_decisions_again: Bool,
) {
  at: RosterIndex = if is_validator { 3 } else { 2 }
  lots: List<LotName> = Lot.all.map(lot => lot.name)
  spares = [spare_in, spare_out, spare_pay].map(device => Device { ..device, lots })
  relisted = roster_with(slips.map(slip => (at, slip))).filter(device => device != spare_in)
  with_site(() => {
    write_file("site.json", site_file(roster + spares))
    if was_partly_read and not is_validator {
      Peers.replace_page(north_pay, 2, server_error)
      _ = close("1s")
    }

    expect close_with(sheet_of(["give_up,{roster[at].name},,"])).exit_code == 0
    was_settled = settled()
    expect last_column(settled())[..2] == ["written_off", "written_off"]

    write_file("site.json", site_file(relisted + spares))
    expect close("0s").exit_code == 0 and settled() == was_settled

    remove_file(terms_path)
    options = if passes_decisions_again { " --decisions decisions.csv" } else { "" }
    for _ in 0..2 {
      _ = run_command(command("0s") + options)
      expect settled() == was_settled
    }

    // If that stopped the day, putting the listing back lets it go on.
    write_file("site.json", site_file(roster + spares))
    expect close("0s").exit_code == 0 and settled() == was_settled
  })
}

test "a day with no terms stops for a given-up station that has moved to another lot" {
  south = [spare_in, spare_out, pay2].map(device => Device { ..device, lots: ["south"] })
  with_site(() => {
    give_up_and_forget_pay2()
    write_file("site.json", site_file(gates + [north_pay] + south))
    expect stop_of(3).contains("pay2 at north")

    Peers.serve_log(pay2, [])
    expect close_with(sheet_of([])).exit_code == 0
      and last_column(settled()) == ["paid", "underpaid"]
  })
}

test "a given-up station needn't be listed for a lot that only its log shows it to take" {
  north = gates + [north_pay]
  others = ["south", "east"].flat_map(lot => north.map(device => counterpart(device, lot)))
  payers = ["north-1", "north-2", "south-1", "north-3", "north-4", "north-5"]
  payments = List.filled_by(payers.size, at => {
    event_json(north_pay, at + 1, ("2027-01-06T08:55:00Z", payers[at], 150))
  })

  with_site(() => {
    write_file("site.json", site_file(north + others))
    for (lot, drivers) in [("north", 1), ("south", 2), ("east", 1)] { write_stays(drivers, lot) }
    for lot in ["south", "east"] { write_log(counterpart(north_pay, lot), []) }

    // Only the payments of north-1 and south-1 come.
    Peers.serve_json(north_pay, payments, page_size: 1)
    for page in [2, 4, 5, 6] { Peers.replace_page(north_pay, page, server_error) }
    expect close().exit_code == 1
    expect close("0s").stdout
      == summary(
        settled: "1 visit, charged $1.50",
        underpaid: "1 visit, by $1.50",
        for_a_device: "3 visits",
        devices: ["Unread: north-pay: missing events 2, 4-6"],
      )

    given_up = close_with(sheet_of(["give_up,north-pay,,"]), "0s")
    expect given_up.exit_code == 0
    expect given_up.stdout
      == summary(
        settled: "4 visits, charged $6.00",
        underpaid: "1 visit, by $1.50",
        written_off: "1 visit, by $1.50",
        decisions: "1 used, 0 unused",
        devices: ["Given up: north-pay"],
      )

    remove_file(terms_path)
    expect close("0s") == given_up
  })
}

test "a day with no terms stops for damaged decisions, until they're replaced" {
  with_site(() => {
    give_up_and_forget_pay2()
    write_file(kept_path, "")
    expect stop_of(3).contains("kept_decisions.csv is damaged")
    expect close_with(sheet_of([])).exit_code == 0
  })
}
