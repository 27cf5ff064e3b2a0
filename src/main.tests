// A scene runs the real main against fake devices, on a simulated disk, network and clock. Those
// here show the main job, and the others are in scenes/, with a file for each topic. Their helpers
// are in scenes/fake_devices.tests and scenes/office.tests.
import server/scenarios { Peers, checkpoint, set_peer }
import ./samples { north_pay }
import ./scenes/fake_devices { FakeDevices, all_settled, none_held, server_error }
import ./scenes/office { awaited, close, held, settled, site_file }

with scenarios
with Peers = FakeDevices()

// Plays a scene on a machine that has the usual site file, and no books yet.
pub fn with_site(scene: fn()) {
  scenarios.run(main, autostart: false, files: [("site.json", site_file().bytes)], scene)
  Peers.expect_all_asked()
}

test "a day with every device read is settled whole" {
  with_site(() => {
    result = close()
    expect result.exit_code == 0 and result.stderr == ""
    expect result.stdout.starts_with("Settled: 3 visits, charged $12.50\n")
    expect settled() == all_settled and held() == none_held
  })
}

test "a dead validator holds the visits that it could change, until the cutoff" {
  with_site(() => {
    set_peer("bus", each(:down, :stall, :drop, :status(404)))
    started = Clock.monotonic()
    result = close()
    expect 30s <= Clock.monotonic() - started < 31s
    expect result.exit_code == 1
      and result.stdout.contains("Unread: bus: nothing was read (page 1: ")
    expect awaited() == ["north-1: bus", "north-2: bus"]
    expect settled()?.lines() == [all_settled.lines()[0], all_settled.lines()[3]]
  })
}

test "a rerun asks only for the gaps, and settles what was held" {
  with_site(() => {
    Peers.replace_page(north_pay, 2, server_error)
    expect close().exit_code == 1

    Peers.restore_pages()
    since = checkpoint()
    expect close().exit_code == 0
    expect since.outgoing_calls("GET").size == 1
    expect since.outgoing_calls("GET /2027-01-06/2").size == 1
    expect settled() == all_settled and held() == none_held
  })
}
