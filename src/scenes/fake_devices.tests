// The devices that the scenes run against. Each serves its usual log, unless a scene gives it
// another or replaces one of its pages.
import json
import server/scenarios { FakeResponse, PeerRequest, Peers }
import ../devices { Device }
import ../logs { Event }
import ../rates { Cents }
import ../samples { bus, hour, north_in, north_out, north_pay }

pub const roster: List<Device> = [north_in, north_out, north_pay, bus]
pub const gates: List<Device> = [north_in, north_out]

// This is north-pay under another name.
pub const pay2 = Device { ..north_pay, name: "pay2" }

pub const rear_door = Device { ..bus, name: "rear-door" }

// Nobody uses these. They keep a lot complete while a test moves or drops its other devices.
pub const spare_in = Device { ..north_in, name: "spare-in" }
pub const spare_out = Device { ..north_out, name: "spare-out" }
pub const spare_pay = Device { ..north_pay, name: "spare-pay" }

// Another lot's counterpart of one of north's devices, such as south-in for north-in.
pub fn counterpart(device: Device, lot: Str) -> Device {
  Device { ..device, name: device.name.replace("north", lot), lots: [lot] }
}

// ## The usual day

// north-1 is a rider who stays for three hours and pays in two parts. north-2 stays for two and
// pays for one. north-3 is a rider who stays all day and pays the cap.
table usual_events(device: Str) -> List<(Int, Text, Int?)> {
  "north-in"                               => [(6, "north-3", none), (8, "north-1", none), (9, "north-2", none)]
  "north-out"                              => [(11, "north-1", none), (11, "north-2", none), (18, "north-3", none)]
  "north-pay" or "pay2"                    => [
    (10, "north-1", 100),
    (10, "north-2", 150),
    (11, "north-1", 50),
    (17, "north-3", 500),
    (18, "north-3", 300),
  ]
  "spare-in" or "spare-out" or "spare-pay" => []
  else                                     => [(7, "north-3", none), (8, "north-1", none)]
}

// The two lists, once all of the usual logs are read.
pub const all_settled = """
  ticket,entered,exited,fee_cents,charged_cents,paid_cents,status
  north-1,2027-01-06T08:00:00.000Z,2027-01-06T11:00:00.000Z,450,150,150,paid
  north-2,2027-01-06T09:00:00.000Z,2027-01-06T11:00:00.000Z,300,300,150,underpaid
  north-3,2027-01-06T06:00:00.000Z,2027-01-06T18:00:00.000Z,1800,800,800,paid

  """
pub const none_held = "ticket,entered,exited,paid_cents,reason,waiting_for\n"

// Each event is JSON. A page begins by repeating the last `overlap` events of the page before.
data SentLog { events: List<Text>, page_size: Int, overlap: Int = 0 }

fn usual_log(device: Device) -> SentLog {
  var events = List<Text>()
  for at, (hours, ticket, cents) in usual_events(device.name) {
    events.push(json.encode(Event {
      number: at + 1,
      at: hour(hours),
      ticket,
      action: device.kind.records,
      cents: cents.map(n => Cents(n)),
    }))
  }

  SentLog { events, page_size: 2, overlap: 1 }
}

// ## The fake

// A page is known by its device's name and its number.
pub shared type FakeDevices {
  logs: Map<Text, SentLog> = Map(),
  replaced: Map<(Text, Int), FakeResponse> = Map(),
  unasked: Set<(Text, Int)> = Set(),  // A scene has set these up, and no run has asked for them.
}

pub fn FakeDevices.new() -> FakeDevices { FakeDevices {} }

pub FakeDevices is Peers {
  fn respond(edit self, request: PeerRequest) -> FakeResponse {
    known = roster + [pay2, rear_door, spare_in, spare_out, spare_pay]
    device = known.first_where(device => device.name == request.peer) else panic("it's listed")
    ["GET", "2027-01-06", page] = request.route else return FakeResponse { status: 404 }
    number = page.to_int() else panic("a page is a number")
    _ = @unasked.swap_remove((device.name, number))
    @replaced.get((device.name, number)) else FakeResponse { body: @page_body(device, number) }
  }
}

// What the device serves as this page, unless that has been replaced.
pub fn FakeDevices.page_body(self, device: Device, page: Int) -> Text {
  log = @logs.get(device.name) else usual_log(device)
  start = max((page - 1) * log.page_size - log.overlap, 0)
  json.object()
    .put("device", device.name)
    .put("day", "2027-01-06")
    .put("total_events", log.events.size)
    .put("page_size", log.page_size)
    .raw_list("events", log.events[start..min(page * log.page_size, log.events.size)])
    .finish()
}

// Gives a device a log. Each event is a time as the device writes it, a ticket and any cents.
pub fn FakeDevices.serve_log(edit self, device: Device, log: [(Str, Str, Int?)]) {
  events = List.filled_by(log.size, at => event_json(device, at + 1, log[at]))
  @serve_json(device, events, page_size: 50)
}

// Gives a device a log whose events are JSON, which may be malformed.
pub fn FakeDevices.serve_json(edit self, device: Device, take events: List<Text>, page_size: Int) {
  if not @logs.has(device.name) { @unasked.add((device.name, 1)) }
  @logs[device.name] = SentLog { events, page_size }
}

pub fn event_json(device: Device, number: Int, event: (Str, Str, Int?)) -> Text {
  (at, ticket, cents) = event
  json.object()
    .put("number", number)
    .put("at", at)
    .put("ticket", ticket)
    .put("action", device.kind.records.name)
    .put("cents", cents)
    .finish()
}

pub const hang = FakeResponse { delay_ms: 3_600_000 }
pub const server_error = FakeResponse { status: 500 }

pub fn FakeDevices.replace_page(edit self, device: Device, page: Int, take response: FakeResponse) {
  @unasked.add((device.name, page))
  @replaced[(device.name, page)] = response
}

// Replaces a page with one that has `after` wherever it had `before`.
pub fn FakeDevices.alter_page(edit self, device: Device, page: Int, before: Str, after: Str) {
  body = @page_body(device, page).replace(before, after)
  @replace_page(device, page, FakeResponse { body })
}

pub fn FakeDevices.restore_pages(edit self) {
  @expect_all_asked()
  @replaced.clear()
}

// A scene that never gets to the page that it set up would pass without testing it.
pub fn FakeDevices.expect_all_asked(self) { expect @unasked.keys() == [] }
