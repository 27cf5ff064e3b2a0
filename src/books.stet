// One day's folder, with its terms, its decisions, the logs that have been read and the lists made
// from them.
import io
import json { Json }
import time
import ./decisions { Sheet }
import ./devices { Device, DeviceName }
import ./given_up { GivenUp }
import ./logs { Log }
import ./reports
import ./sources { Source }
import ./terms { Terms, names_differ }

// While this is open, no other run can open the same day.
pub type Books { folder: Path, day: time.Date, lock: io.Lock }

pub type Trouble = busy | damaged(Text)

pub Trouble is Shown {
  fn text(self) -> Text {
    match self {
      :busy => "another run is closing this day"
      :damaged(reason) => reason
    }
  }
}

pub fn open(root: Path, day: time.Date) -> Books {
  folder: Path = "{root}/{day}"

  // An earlier run may have made these and failed to sync them, and a call mends only the deepest.
  io.make_folders(root)
  io.make_folders(folder)
  io.make_folders("{folder}/logs")

  lock = io.lock("{folder}/", 0s) catch io.Error { reason: :busy, .. } { fail Trouble.busy }
  Books { folder, day, lock }
}

// Returns none on the day's first run, or once terms.json has been removed.
pub fn Books.load_terms(self) -> Terms? {
  claim if succeeds { names_differ(result?.devices else []) }
  claim if succeeds { last load<Terms>(_, _) returned saved and result == saved }

  saved = load<Terms>("{@folder}/terms.json", "terms.json")
  if saved is some(earlier) and not names_differ(earlier.devices) {
    fail Trouble.damaged("terms.json is damaged: two devices have the same name")
  }

  saved
}

pub fn Books.save_terms(self, terms: Terms) { io.save("{@folder}/terms.json", json.encode(terms)) }

pub fn Books.load_given_up(self) -> GivenUp {
  load<GivenUp>("{@folder}/given_up.json", "given_up.json") else GivenUp {}
}

pub fn Books.save_given_up(self, given_up: GivenUp) {
  io.save("{@folder}/given_up.json", json.encode(given_up))
}

// Returns the decisions that this day is closed on, or none if it has never had any. A new set
// replaces the one that's kept.
pub fn Books.record_decisions(self, take new_sheet: Sheet?) -> Sheet? {
  claim if succeeds and old new_sheet is not none { result == old new_sheet }

  if new_sheet is some(sheet) {
    io.save("{@folder}/kept_decisions.csv", sheet.file)
    return new_sheet
  }

  @load_decisions()
}

pub fn Books.load_decisions(self) -> Sheet? {
  kept = io.read("{@folder}/kept_decisions.csv") catch io.Error { reason: :missing, .. } {
    return none
  }

  decisions.parse(kept, @day) catch e { fail Trouble.damaged("kept_decisions.csv is damaged: {e}") }
}

// The names of the devices that have a saved log.
pub fn Books.logged_devices(self) -> List<DeviceName> {
  io.list_names("{@folder}/logs").filter_map(file => DeviceName.of(try file.strip_suffix(".json")))
}

pub fn Books.load_source(self, device: Device) -> Source {
  claim if succeeds { result.device == device and result.log.origin?.day == @day }

  name = "logs/{device.name}.json"
  saved = load<Log>("{@folder}/logs/{device.name}.json", name) else Log()
  Source(device, @day, saved) catch e { fail Trouble.damaged("{name} is out of place: {e}") }
}

pub fn Books.save_log(self, source: Source) {
  io.save("{@folder}/logs/{source.device.name}.json", json.encode(source.log))
}

// A rerun can move visits either way. Each joins its new list before it leaves its old one, so that
// a crash can't leave it in neither.
pub fn Books.save_lists(self, settled: Str, held: Str) {
  earlier = io.read("{@folder}/held.csv") catch io.Error { reason: :missing, .. } { [] }
  leaving = reports.rows_leaving(earlier.utf8_lossy(), held)
  io.save("{@folder}/held.csv", held + leaving)
  io.save("{@folder}/settled.csv", settled)
  if not leaving.is_empty() { io.save("{@folder}/held.csv", held) }
}

pub fn Books.save_decided(self, decided: Str) { io.save("{@folder}/decided.csv", decided) }

// What a damaged file held may be nowhere else by now, so it isn't replaced unasked.
fn load<T: Json + Owned>(path: Path, name: Str) -> T? {
  saved = io.read(path) catch io.Error { reason: :missing, .. } { return none }
  json.decode_saved<T>(saved) catch e { fail Trouble.damaged("{name} is damaged: {e}") }
}
