// Site files that are refused, and ones that only look as if they should be.
import json
import server/scenarios { Peers, remove_file, set_peer, write_file }
import ../devices { Device, Kind }
import ../main { with_site }
import ../samples { bus, north_in, north_out, north_pay, usual_rates }
import ../terms { Terms }
import ./fake_devices { FakeDevices, all_settled, roster, spare_in, spare_out }
import ./office {
  close, log_path, refusal_of, saved_log, saved_terms, settled, site_file, summary, terms_path,
}

with scenarios
with Peers = FakeDevices()

test "a mistake in the site file is refused before any device is asked" {
  (before, after, complaint) = each(
    (`"north-out"`, `"north-in"`, "two devices are named north-in"),
    (`"north-out"`, `"../out"`, "must be lower-case letters"),
    (`["north"]`, "[]", "can't be empty"),
    (`["north"]`, `["north-side"]`, "have a -"),
    ("http:", "ftp:", "north-in has a bad url"),
    (`"period_minutes":60`, `"period_minutes":0`, "period_minutes"),
    ("daily_cap_cents", "daily_cap", "daily_cap"),
  )
  with_site(() => {
    expect refusal_of(site_file().replace(before, after)).contains(complaint) and settled() is none
  })
}

// ## Incomplete lots

fn lacks(lot: Str, kinds: Str) -> Text {
  "closeout: lot \"{lot}\" in the site file has no {kinds}\n"
}

test "a misspelled lot is refused, and none of that site file reaches the next run" {
  with_site(() => {
    Peers.serve_log(north_in, [
      ("2027-01-06T06:00:00Z", "north-2", none),
      ("2027-01-06T08:00:00Z", "north-1", none),
    ])
    Peers.serve_log(north_out, [
      ("2027-01-06T09:00:00Z", "north-1", none),
      ("2027-01-06T18:00:00Z", "north-2", none),
    ])
    Peers.serve_log(north_pay, [("2027-01-06T17:58:00Z", "north-2", 800)])
    set_peer("bus", :down)
    wrong = site_file([north_in, north_out, north_pay, Device { ..bus, lots: ["nrth"] }])
    expect refusal_of(wrong.replace(`"daily_cap_cents":800`, `"daily_cap_cents":900`))
      == lacks("nrth", "entry_gate or exit_gate or pay_station")

    write_file("site.json", site_file())
    expect close().exit_code == 1
    result = close("0s")
    expect result.stderr == ""
    expect result.stdout
      == summary(settled: "1 visit, charged $8.00", for_a_device: "1 visit", devices: [
        "Unread: bus: nothing was read",
      ])
  })
}

test "a lot whose only pay station is left out or misspelled is refused" {
  with_site(() => {
    expect refusal_of(site_file([north_in, north_out, bus])) == lacks("north", "pay_station")
    expect refusal_of(site_file([north_in, north_out, Device { ..north_pay, lots: ["nrth"] }]))
      == lacks("north", "pay_station") + lacks("nrth", "entry_gate or exit_gate")
  })
}

test "a pay station that's only in the day's terms completes its lot" {
  with_site(() => {
    Peers.serve_log(north_in, [("2027-01-06T08:00:00Z", "north-1", none)])
    Peers.serve_log(north_out, [("2027-01-06T09:00:00Z", "north-1", none)])
    Peers.serve_log(bus, [])
    set_peer("north-pay", :down)
    _ = close()
    write_file("site.json", site_file([north_in, north_out, bus]))
    result = close("0s")
    expect result.exit_code == 1
    expect result.stdout == summary(for_a_device: "1 visit", devices: [
      "Unread: north-pay: nothing was read (it's no longer in the site file)",
    ])
  })
}

test "a device's new lot doesn't get the kind that it had at another" {
  with_site(() => {
    _ = close()
    south = [spare_in, spare_out, Device { ..north_pay, kind: :validator }].map(device => Device {
      ..device,
      lots: ["south"],
    })

    expect refusal_of(site_file(south)) == lacks("south", "pay_station")
  })
}

test "a misspelled lot that an earlier version saved doesn't stop the corrected site file" {
  with_site(() => {
    devices = [north_in, north_out, north_pay, Device { ..bus, lots: ["nrth"] }]
    write_file(terms_path, json.encode(Terms { rates: usual_rates, devices }))
    expect close().exit_code == 0 and settled() == all_settled
  })
}

pub type Lot = north | south | nrth
pub type RosterIndex = Int where 0 <= it <= 3

// A way in which one of the roster's devices may be listed differently.
pub type Slip = left_out | moved(Lot) | also_at(Lot) | listed_as(Kind)
pub type Slips = List<(RosterIndex, Slip)> where it.size <= 4
type SiteFiles = List<Slips> where it.size <= 4

pub fn roster_with(slips: Slips) -> List<Device> {
  var listed = Map.of(roster, device => (device.name, device))
  for (at, slip) in slips {
    edit device = listed.get(roster[at].name) else continue
    match slip {
      :left_out => { listed.retain((name, _) => name != roster[at].name) }
      :moved(lot) => device.lots = [lot.name]
      :also_at(lot) => device.lots.push(lot.name)
      :listed_as(kind) => device.kind = kind
    }
  }

  listed.values() + [spare_in]
}

test "a site file is refused exactly if a lot that it names is incomplete" (sites: SiteFiles) {
  with_site(() => {
    // Each lot and each kind that a name has had, in the site files that were taken.
    var past_lots = Set<(Text, Text)>(), past_kinds = Set<(Text, Kind)>()
    for slips in sites {
      listed = roster_with(slips)
      var complaints = List<Text>()
      for lot in Lot.all.filter(lot => listed.any(device => device.lots.has(lot.name))) {
        missing = [Kind.entry_gate, Kind.exit_gate, Kind.pay_station].filter(kind => {
          not listed.any(device => device.kind == kind and device.lots.has(lot.name))
            and not past_lots.any(((name, had)) => had == lot.name and past_kinds.has((name, kind)))
        })

        if not missing.is_empty() {
          complaints.push(lacks(lot.name, missing.map(kind => kind.name).join(" or ")))
        }
      }

      if not complaints.is_empty() {
        expect refusal_of(site_file(listed)).lines().map(line => "{line}\n").sorted()
          == complaints.sorted()
        continue
      }

      write_file("site.json", site_file(listed))
      expect close("1s").exit_code <= 1
      for device in listed {
        past_kinds.add((device.name, device.kind))
        for lot in device.lots { past_lots.add((device.name, lot)) }
      }
    }
  })
}

// ## Long names

// The roster's site file, with the bus under a name of this many letters.
fn with_long_name(letters: Int) -> Text {
  site_file().replace(`"name":"bus"`, "\"name\":\"{"b".repeat(letters)}\"")
}

test "a very long device name is refused, and the corrected site file closes the day" {
  with_site(() => {
    expect refusal_of(with_long_name(each(255, 201))).contains("200 characters")
    write_file("site.json", site_file())
    expect close().exit_code == 0 and settled() == all_settled
  })
}

type NameLength = Int where 1 <= it <= 400

test "a name of any length is either refused or kept in books that open again" (drawn: NameLength) {
  letters = each(drawn, 200)
  with_site(() => {
    if letters > 200 {
      expect refusal_of(with_long_name(letters)).contains("200 characters")
      return
    }

    write_file("site.json", with_long_name(letters))
    Peers.alter_page(bus, 1, "bus", "b".repeat(letters))
    for cutoff in ["30s", "0s"] {
      expect close(cutoff).exit_code == 0 and settled() == all_settled
    }
  })
}

test "books that an earlier version saved with a longer name still open" {
  with_site(() => {
    _ = close()
    name = "b".repeat(240)
    write_file(terms_path, saved_terms().replace("bus", name))
    write_file(log_path(name), saved_log("bus").replace("bus", name))
    remove_file(log_path("bus"))
    expect close().exit_code == 0 and settled() == all_settled
  })
}
