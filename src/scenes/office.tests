// What the office does in a scene: it writes the site file and its decisions, runs the command, and
// reads the summary and the books.
import json
import time
import server/scenarios {
  CommandResult, checkpoint, main_host, peer_address, read_file, remove_file, run_command,
  write_file,
}
import ../devices { Device }
import ../logs { Event, Extent }
import ../rates { Cents }
import ../samples { day, north_in, north_out, usual_rates }
import ../sources { Source }
import ./fake_devices { counterpart, roster }

// ## The site file

pub fn site_file(listed: [Device] = roster) -> Text {
  listings = listed.map(device => {
    json.object()
      .put("name", device.name)
      .put("kind", device.kind.name)
      .put("lots", device.lots)
      .put("url", peer_address(device.name))
      .finish()
  })

  json.object().put("rates", usual_rates).raw_list("devices", listings).finish()
}

// ## Running the command

pub fn command(cutoff: Str = "30s") -> Text {
  "2027-01-06 --site site.json --books books --cutoff {cutoff}"
}

pub fn close(cutoff: Str = "30s") -> CommandResult { run_command(command(cutoff)) }

// A decisions file for the day. Each row is an action, a subject, a time and a note.
pub fn sheet_of(decisions: [Str]) -> Text {
  "day,action,subject,time,note\n" + decisions.map(row => "2027-01-06,{row}\n").join("")
}

pub fn close_with(sheet: Str, cutoff: Str = "30s") -> CommandResult {
  write_file("decisions.csv", sheet)
  run_command("{command(cutoff)} --decisions decisions.csv")
}

// Runs a command that has to stop with this exit code, having asked no device and changed nothing
// in the books. Returns standard error.
pub fn stop_of(exit_code: Int, arguments: Str = command()) -> Text {
  (before, since) = (books_files(), checkpoint())
  result = run_command(arguments)
  expect result.exit_code == exit_code and result.stdout == ""
  expect since.outgoing_calls("GET").is_empty() and books_files() == before
  result.stderr
}

// Writes a site file that has to be refused, and returns standard error.
pub fn refusal_of(site: Str) -> Text {
  write_file("site.json", site)
  stop_of(2)
}

fn books_files() -> List<(Text, List<u8>)> {
  main_host().edit_disk(disk => {
    disk.files.keys()
      .sorted()
      .filter(path => path.contains("books/"))
      .map(path => (path, disk.files[path]))
  })
}

// ## The summary

// What a run prints. A test gives just the figures that aren't zero. The two lines on decisions are
// there only if it gives `decisions`, and `devices` are the lines for those that are unread.
pub fn summary(
  settled: Str = "0 visits, charged $0.00",
  underpaid: Str = "0 visits, by $0.00",
  overpaid: Str = "0 visits, by $0.00",
  for_a_device: Str = "0 visits",
  for_a_person: Str = "0 visits",
  written_off: Str = "0 visits, by $0.00",
  decisions: Str? = none,
  devices: [Str] = [],
) -> Text {
  var lines: List<Text> = [
    "Settled: {settled}",
    "Underpaid: {underpaid}",
    "Overpaid: {overpaid}",
    "Held for a device: {for_a_device}",
    "Held for a person: {for_a_person}",
  ]
  if decisions is some(counts) {
    lines.append(["Written off: {written_off}", "Decisions: {counts}"])
  }

  for line in devices { lines.push(line) }
  lines.join("\n") + "\n"
}

// ## The lists

pub fn settled() -> Text? { read_file("books/2027-01-06/settled.csv") }
pub fn held() -> Text? { read_file("books/2027-01-06/held.csv") }
pub fn decided() -> Text? { read_file("books/2027-01-06/decided.csv") }

// A list's rows, without its heading.
pub fn rows(sheet: Text?) -> List<Text> {
  (sheet else panic("there's a list")).lines()[1..].map(row => "{row}")
}

// These are the statuses of the settled list, or the outcomes of the decided one.
pub fn last_column(sheet: Text?) -> List<Text> { rows(sheet).map(row => last_cell(row)) }

fn last_cell(row: Str) -> Text { row.cut_last(',').1 else panic("a row has commas") }

// Each held ticket, and what it waits for.
pub fn awaited() -> List<Text> {
  rows(held()).map(row => "{row.cut(',').0}: {last_cell(row)}")
}

pub fn cents_held() -> Int { column_total(held(), 3) }
pub fn cents_in_both_lists() -> Int { column_total(settled(), 5) + cents_held() }

fn column_total(sheet: Text?, column: Int) -> Int {
  rows(sheet).sum(row => row.split(',').list()[column].to_int() else panic("it's a number"))
}

// ## The other files in the books

pub const terms_path = "books/2027-01-06/terms.json"
pub const kept_path = "books/2027-01-06/kept_decisions.csv"

pub fn log_path(device: Str) -> Text { "books/2027-01-06/logs/{device}.json" }
pub fn saved_log(device: Str) -> Text { read_file(log_path(device)) else panic("it was saved") }
pub fn saved_terms() -> Text { read_file(terms_path) else panic("it was saved") }

// Saves a device's whole log. Each event is a time as the device writes it, a ticket and any cents.
pub fn write_log(device: Device, log: [(Str, Str, Int?)]) {
  var source = Source(device, day), events = List<Event>()
  for (written, ticket, cents) in log {
    events.push(Event {
      number: events.size + 1,
      at: time.parse(written) else panic("it's a time"),
      ticket,
      action: device.kind.records,
      cents: cents.map(n => Cents(n)),
    })
  }

  source.add(Extent { total_events: log.size, page_size: 50 }, events)
  write_file(log_path(device.name), json.encode(source.log))
}

// Saves the gates' logs for the lot's ticket 1 and those after it. Each stays an hour, and so
// owes 150.
pub fn write_stays(drivers: Int, lot: Str = "north") {
  tickets = List.filled_by(drivers, at => "{lot}-{at + 1}")
  for (gate, at) in [(north_in, "2027-01-06T08:00:00Z"), (north_out, "2027-01-06T09:00:00Z")] {
    write_log(counterpart(gate, lot), tickets.map(ticket => (at, ticket[..], none)))
  }
}
