// Runs that are killed, that meet a failing disk or network, or that overlap another run.
import sim
import tasks
import server/scenarios {
  Peers, read_file, run_command, set_disk_fault, set_peer, start_command, wait, write_file,
}
import ../main { with_site }
import ../samples { north_in, north_out, north_pay }
import ./fake_devices { FakeDevices, all_settled, none_held, roster, server_error }
import ./office {
  awaited, cents_in_both_lists, close, close_with, command, decided, held, kept_path, rows, settled,
  sheet_of, site_file,
}

with scenarios
with Peers = FakeDevices()

// ## Failures

test "a run that's killed keeps the pages that it had for a while" {
  with_site(() => {
    Peers.replace_page(north_pay, 2, server_error)
    process = start_command(command("1h"))
    wait(20s)
    process.signal(:kill)
    _ = process.wait_for_exit(1s)
    expect close("0s").stdout.ends_with("Unread: north-pay: missing events 3\n")
  })
}

test "a full disk is reported" {
  with_site(() => {
    set_disk_fault(:full)
    expect close().exit_code == 3 and settled() is none
  })
}

fn expect_only_true_rows() {
  if settled() is some(sheet) {
    expect sheet.lines().all(row => all_settled.lines().has(row))
  }
}

test "whatever fails, nothing is settled wrongly, and a rerun finishes the day" {
  set_time_limit(120s)
  with_site(() => {
    _ = simulate(() => close("3s"))
    expect_only_true_rows()

    expect close().exit_code == 0
    expect settled() == all_settled and held() == none_held
  })
}

test "however a rerun ends, each visit is in a list" {
  set_time_limit(120s)
  with_site(() => {
    set_peer("bus", :down)
    expect close("1s").exit_code == 1

    set_peer("bus", :ok, optional: true)
    _ = simulate(() => close("3s"))
    expect_only_true_rows()
    for ticket in ["north-1", "north-2", "north-3"] {
      expect [settled(), held()].any(list => list is some(sheet) and sheet.contains(ticket))
    }
  })
}

test "however a rerun ends, a visit that goes back to being held is in a list" {
  set_time_limit(120s)
  with_site(() => {
    write_file("site.json", site_file([north_in, north_out, north_pay]))
    expect close().exit_code == 0

    write_file("site.json", site_file())
    _ = simulate(() => close("0s"))
    for ticket in ["north-1", "north-2", "north-3"] {
      expect [settled(), held()].any(list => list is some(sheet) and sheet.contains(ticket))
    }
  })
}

test "flaky devices and short runs add up to the same day" {
  set_time_limit(120s)
  with_site(() => {
    for device in roster { set_peer(device.name, :flaky(40), optional: true) }
    simulate(
      only: [],
      () => for _ in 0..3 {
        expect close("1s").exit_code <= 1
        expect_only_true_rows()
      },
    )

    for device in roster { set_peer(device.name, :ok, optional: true) }
    expect close().exit_code == 0
    expect settled() == all_settled and held() == none_held
  })
}

test "however a run with new decisions ends, each visit is in a list, and one whole set is kept" {
  set_time_limit(120s)
  with_site(() => {
    // Going from the first set to the second settles north-1, and holds north-3 again.
    Peers.serve_log(north_out, [("2027-01-06T11:00:00Z", "north-2", none)])
    sheets = [sheet_of(["accept,north-3,,"]), sheet_of(["accept,north-1,,"])]
    expect close_with(sheets[0]).exit_code == 0

    write_file("decisions.csv", sheets[1])
    result = simulate(() => run_command("{command("0s")} --decisions decisions.csv"))
    for ticket in ["north-1", "north-2", "north-3"] {
      expect [settled(), held()].any(list => list is some(sheet) and sheet.contains(ticket))
    }

    is_replaced = read_file(kept_path) == sheets[1]
    expect is_replaced or (result.exit_code != 0 and read_file(kept_path) == sheets[0])
    expect close("0s").exit_code == 0
    expect awaited() == [if is_replaced { "north-3: " } else { "north-1: " }]
    expect cents_in_both_lists() == 1100
  })
}

// ## Two runs at once

test "of two runs at once, one closes the day and the other gives way" {
  with_site(() => {
    set_peer("bus", :slow(2s))
    results = simulate(only: [], () => {
      sim.set_max_delay(10ms)  // Or one run could be put off until the other has ended.
      tasks.map_index(2, _ => close())
    })

    expect results.map(result => result.exit_code).sorted() == [0, 3]
    expect results.any(result => result.stderr.contains("another run is closing this day"))
    expect settled() == all_settled and held() == none_held
  })
}

test "a run that gives way to another doesn't replace its decisions" {
  with_site(() => {
    set_peer("bus", :slow(2s))
    for name in ["0", "1"] {
      write_file("{name}.csv", sheet_of(["accept,north-{name},,"]))
    }

    results = simulate(only: [], () => {
      sim.set_max_delay(10ms)  // Or one run could be put off until the other has ended.
      tasks.map_index(2, at => run_command("{command()} --decisions {at}.csv"))
    })

    expect results.map(result => result.exit_code).sorted() == [0, 3]
    winner = if results[0].exit_code == 0 { 0 } else { 1 }
    expect read_file(kept_path) == read_file("{winner}.csv")
    expect rows(decided())[0].contains("north-{winner}")
  })
}
