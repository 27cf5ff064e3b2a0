// One day's folder, with its terms, its decisions, the logs that have been read and the lists made
// from them.
import io
import json { Json }
import time
import ./decisions { Sheet }
import ./devices { Device, DeviceName }
import ./logs { Log }
import ./reports
import ./sources { Source }
import ./terms { Terms, check_lots, is_complete, names_differ }

// While this is open, no other run can open the same day.
pub type Books { folder: Path, day: time.Date, lock: io.Lock }

pub type Trouble = busy | damaged(Text)

pub Trouble is Shown {
  fn text(self) -> Text {
    match self {
      :busy => "another run is closing this day"
      :damaged(reason) => reason
    }
  }
}

pub fn open(root: Path, day: time.Date) -> Books {
  folder: Path = "{root}/{day}"

  // An earlier run may have made these and failed to sync them, and a call mends only the deepest.
  io.make_folders(root)
  io.make_folders(folder)
  io.make_folders("{folder}/logs")

  lock = io.lock("{folder}/", 0s) catch io.Error { reason: :busy, .. } { fail Trouble.busy }
  Books { folder, day, lock }
}

// Returns the terms that this day is closed on, given those of today's site file, or refuses that
// file and saves nothing.
pub fn Books.record_terms(self, current: Terms) -> Terms {
  require names_differ(current.devices)

  claim if succeeds {
    names_differ(result.devices) and result.awaits_all(current.devices)
  }

  // A lot with no gate or no pay station would have nothing to wait for.
  claim if succeeds {
    every device in current.devices {
      every lot in device.lots { is_complete(lot, result.devices) }
    }
  }

  claim if succeeds { check_lots returned _ }
  claim before check_lots(listed, known) {
    last load<Terms>(_, _) returned saved
      and listed == current.devices
      and known == (saved?.devices else [])
  }

  claim if succeeds {
    every load<Terms>(_, _) returned saved {
      if saved is some(earlier) {
        result.rates == earlier.rates
          and result.awaits_all(earlier.devices)
          and result == earlier.for_rerun(current.devices)
      } else {
        result == current
      }
    }
  }

  saved = load<Terms>("{@folder}/terms.json", "terms.json")
  if saved is some(earlier) and not names_differ(earlier.devices) {
    fail Trouble.damaged("terms.json is damaged: two devices have the same name")
  }

  check_lots(current.devices, saved?.devices else [])

  terms = if saved is some(earlier) { earlier.for_rerun(current.devices) } else { current }
  if saved != terms { io.save("{@folder}/terms.json", json.encode(terms)) }
  terms
}

// Once terms.json has been removed, a log may be all that's left of a device that has gone from the
// site file. Going on without it would mark its payers underpaid.
pub fn Books.check_logs_belong(self, terms: Terms) {
  for file in io.list_names("{@folder}/logs") {
    stem = file.strip_suffix(".json") else continue
    name = DeviceName.of(stem) else continue
    if not terms.devices.any(device => device.name == name) {
      fail Trouble.damaged("logs/{file} is left over: list {name} in the site file, or remove it")
    }
  }
}

// Returns the decisions that this day is closed on, or none if it has never had any. A new set
// replaces the one that's kept.
pub fn Books.record_decisions(self, take new_sheet: Sheet?) -> Sheet? {
  claim if succeeds and old new_sheet is not none { result == old new_sheet }

  path: Path = "{@folder}/kept_decisions.csv"
  if new_sheet is some(sheet) {
    io.save(path, sheet.file)
    return new_sheet
  }

  kept = io.read(path) catch io.Error { reason: :missing, .. } { return none }
  decisions.parse(kept, @day) catch e { fail Trouble.damaged("kept_decisions.csv is damaged: {e}") }
}

pub fn Books.load_source(self, device: Device) -> Source {
  claim if succeeds { result.device == device and result.log.origin?.day == @day }

  name = "logs/{device.name}.json"
  saved = load<Log>("{@folder}/logs/{device.name}.json", name) else Log()
  Source(device, @day, saved) catch e { fail Trouble.damaged("{name} is out of place: {e}") }
}

pub fn Books.save_log(self, source: Source) {
  io.save("{@folder}/logs/{source.device.name}.json", json.encode(source.log))
}

// A rerun can move visits either way. Each joins its new list before it leaves its old one, so that
// a crash can't leave it in neither.
pub fn Books.save_lists(self, settled: Str, held: Str) {
  earlier = io.read("{@folder}/held.csv") catch io.Error { reason: :missing, .. } { [] }
  leaving = reports.rows_leaving(earlier.utf8_lossy(), held)
  io.save("{@folder}/held.csv", held + leaving)
  io.save("{@folder}/settled.csv", settled)
  if not leaving.is_empty() { io.save("{@folder}/held.csv", held) }
}

pub fn Books.save_decided(self, decided: Str) { io.save("{@folder}/decided.csv", decided) }

// What a damaged file held may be nowhere else by now, so it isn't replaced unasked.
fn load<T: Json + Owned>(path: Path, name: Str) -> T? {
  saved = io.read(path) catch io.Error { reason: :missing, .. } { return none }
  json.decode_saved<T>(saved) catch e { fail Trouble.damaged("{name} is damaged: {e}") }
}
