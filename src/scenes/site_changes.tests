// A site file that changes between a day's runs.
import json
import server/scenarios { Peers, remove_file, set_peer, write_file }
import ../devices { Device, Kind }
import ../main { with_site }
import ../samples { bus, north_in, north_out, north_pay, usual_rates }
import ../terms { Terms }
import ./fake_devices { FakeDevices, all_settled, gates, pay2, roster, server_error, spare_pay }
import ./office {
  awaited, close, held, saved_terms, settled, site_file, summary, terms_path, write_log,
}

with scenarios
with Peers = FakeDevices()

test "new rates don't reprice a day, unless its terms are removed" {
  with_site(() => {
    _ = close()
    write_file("site.json", site_file().replace(`"period_cents":150`, `"period_cents":200`))
    expect close().stderr.contains("the rates have changed")
    expect settled() == all_settled

    remove_file(terms_path)
    expect close().stdout.starts_with("Settled: 3 visits, charged $15.00\n")
  })
}

test "taking a dead pay station out of the site file doesn't make anyone underpaid" {
  with_site(() => {
    set_peer("north-pay", :down)
    _ = close()
    write_file("site.json", site_file([north_in, north_out, bus]))
    expect close().stdout.contains("north-pay: nothing was read (it's no longer in the site file)")
    expect awaited() == ["north-1: north-pay", "north-2: north-pay", "north-3: north-pay"]
  })
}

test "a pay station that was forgotten counts once it's listed" {
  with_site(() => {
    write_file("site.json", site_file([north_in, north_out, spare_pay, bus]))
    expect close().exit_code == 0
    write_file("site.json", site_file(roster + [spare_pay]))
    expect close().exit_code == 0 and settled() == all_settled
  })
}

fn with_kind(name: Str, kind: Kind) -> List<Device> {
  roster.map(device => if device.name == name { Device { ..device, kind } } else { device })
}

test "listing a dead device as a validator settles nothing that was waiting for it" {
  device = each(north_pay, north_out)
  with_site(() => {
    Peers.replace_page(device, each(1, 2), server_error)
    _ = close()
    (was_settled, was_held) = (settled(), held())
    expect awaited().size == 3

    write_file("site.json", site_file(with_kind(device.name, :validator)))
    for _ in 0..2 {
      expect close().exit_code == 1
      expect settled() == was_settled and held() == was_held
    }

    Peers.restore_pages()
    expect close().exit_code == 0 and settled() == all_settled
  })
}

test "a dead pay station that's now listed as a validator holds a ticket that has paid the cap" {
  with_site(() => {
    write_file(terms_path, json.encode(Terms {
      rates: usual_rates,
      devices: gates + [north_pay, pay2],
    }))

    write_file("site.json", site_file(gates + [north_pay, Device { ..pay2, kind: :validator }]))
    write_log(north_in, [("2027-01-06T06:00:00Z", "north-1", none)])
    write_log(north_out, [("2027-01-06T18:00:00Z", "north-1", none)])
    write_log(north_pay, [("2027-01-06T17:55:00Z", "north-1", 800)])
    result = close("0s")
    expect result.exit_code == 1
    expect result.stdout
      == summary(for_a_device: "1 visit", devices: ["Unread: pay2: nothing was read"])
  })
}

test "a device that was listed as the wrong kind is read once that's put right" {
  with_site(() => {
    write_file("site.json", site_file(with_kind("north-pay", :validator) + [spare_pay]))
    expect close().stdout.contains("north-pay: nothing was read (page 1: event 1 is no validation)")

    write_file("site.json", site_file(roster + [spare_pay]))
    expect close().exit_code == 0 and settled() == all_settled
  })
}

test "saved terms that list a device twice stop the run" {
  with_site(() => {
    _ = close()
    write_file(terms_path, saved_terms().replace("north-in", "north-pay"))
    result = close()
    expect result.exit_code == 3 and result.stderr.contains("two devices have the same name")
  })
}
