// What a rerun makes of the logs that earlier runs saved.
import server/scenarios { Peers, remove_file, set_peer, write_file }
import ../main { with_site }
import ../samples { north_pay }
import ./fake_devices { FakeDevices, all_settled, none_held, roster, server_error }
import ./office { close, held, log_path, saved_log, settled }

with scenarios
with Peers = FakeDevices()

test "a closed day comes out the same when the devices have gone" {
  with_site(() => {
    first = close()
    for device in roster { set_peer(device.name, :down, optional: true) }
    expect close(each("30s", "0s")) == first
    expect settled() == all_settled and held() == none_held
  })
}

test "a device can't change an event that an earlier run saved" {
  with_site(() => {
    Peers.replace_page(north_pay, 2, server_error)
    expect close().exit_code == 1

    Peers.alter_page(north_pay, 2, `"cents":150`, `"cents":300`)
    expect close().stdout.contains("event 2 has two versions")
  })
}

test "a damaged log stops the run, until it's removed" {
  with_site(() => {
    _ = close()
    (path, saved) = (log_path("north-pay"), saved_log("north-pay"))
    write_file(path, each("", saved.replace(`"number":2`, `"number":1`)))
    result = close()
    expect result.exit_code == 3 and result.stderr.contains("logs/north-pay.json is damaged")

    remove_file(path)
    expect close().exit_code == 0 and settled() == all_settled
  })
}

// A log as the first version saved it.
fn without_origin(log: Str) -> Text {
  "\{" + (log.cut_text("},").1 else panic("the origin comes first"))
}

test "a log that's another device's or another day's stops the run" {
  with_site(() => {
    _ = close()
    (log, complaint) = each(
      (saved_log("north-pay"), "it's the log of north-pay for 2027-01-06"),
      (saved_log("bus").replace(`"2027-01-06"`, `"2027-01-05"`), "the log of bus for 2027-01-05"),
      (without_origin(saved_log("north-pay")), "event 1 is no validation"),
    )
    write_file(log_path("bus"), log)
    result = close()
    expect result.exit_code == 3 and result.stderr.contains("logs/bus.json is out of place")
    expect result.stderr.contains(complaint) and settled() == all_settled
  })
}

test "logs that the first version saved still count" {
  with_site(() => {
    first = close()
    for device in roster {
      write_file(log_path(device.name), without_origin(saved_log(device.name)))
    }

    expect close("0s") == first and settled() == all_settled
  })
}
