// Asking devices that are slow, dead or missing a page.
import tasks
import server/scenarios { PeerResponse, Peers, checkpoint, read_file, set_peer }
import ../main { with_site }
import ../samples { north_pay }
import ./fake_devices { FakeDevices, all_settled, roster, server_error }
import ./office { awaited, close, log_path, settled }

with scenarios
with Peers = FakeDevices()

test "the devices are read at the same time" {
  with_site(() => {
    for device in roster { set_peer(device.name, :slow(5s)) }
    expect close("16s").exit_code == 0
  })
}

test "a device that's slower than the first timeout is still read" {
  with_site(() => {
    set_peer("bus", :slow(25s))
    expect close("2m").exit_code == 0
  })
}

test "a slow device is read if its pages fit before the cutoff, after one timeout" {
  with_site(() => {
    set_peer("north-pay", :slow(11s))
    expect close("50s").exit_code == 0
  })
}

type Seconds = Int where 0 <= it <= 59

test "at any steady pace, a device that has answered isn't asked twice" (seconds: Seconds) {
  with_site(() => {
    set_peer("north-pay", :slow(1s * seconds))
    since = checkpoint()
    expect close("10m").exit_code == 0
    for page in [2, 3] {
      calls = since.outgoing_calls("GET /2027-01-06/{page}")
      expect calls.count(call => call.peer == "north-pay") == 1
    }
  })
}

test "a device that hangs for most of the run is read when it recovers" {
  with_site(() => {
    set_peer("bus", :stall)
    (result, _) = tasks.all(
      () => close("10m"),
      () => {
        _ = tasks.sleep(8m)
        set_peer("bus", :ok, optional: true)
      },
    )
    expect result.exit_code == 0
  })
}

test "a page that never comes doesn't hide the ones behind it" {
  with_site(() => {
    Peers.replace_page(north_pay, 2, server_error)
    expect close().stdout.ends_with("Unread: north-pay: missing events 3 (page 2: status 500)\n")
    expect awaited() == ["north-1: north-pay", "north-2: north-pay", "north-3: north-pay"]
  })
}

test "a gap is asked for again until it's filled" {
  with_site(() => {
    Peers.replace_page(north_pay, 2, server_error)
    (result, _) = tasks.all(
      () => close(),
      () => {
        _ = tasks.sleep(20s)
        Peers.restore_pages()
      },
    )
    expect result.exit_code == 0 and settled() == all_settled
  })
}

test "a device that never answers is asked only now and then, and gets no log" {
  (response, most_calls) = each((PeerResponse.stall, 12), (:status(500), 180))
  with_site(() => {
    set_peer("bus", response)
    for _ in 0..2 {
      since = checkpoint()
      expect close("10m").exit_code == 1 and read_file(log_path("bus")) is none
      expect since.outgoing_calls("GET").count(call => call.peer == "bus") <= most_calls
    }
  })
}
