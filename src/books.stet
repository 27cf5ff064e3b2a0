// One day's folder, with its terms, its decisions, the logs that have been read and the lists made
// from them.
import io
import json { Json }
import time
import ./decisions { Sheet }
import ./devices { Device, DeviceName }
import ./logs { Log }
import ./reports
import ./sources { Source }
import ./terms { Terms, check_lots, is_complete, names_differ }
import ./given_up as write_offs { GivenUp }

// While this is open, no other run can open the same day.
pub type Books { folder: Path, day: time.Date, lock: io.Lock }

pub type Trouble = busy | damaged(Text) | given_up_unlisted(List<Text>)

pub Trouble is Shown {
  fn text(self) -> Text {
    match self {
      :busy => "another run is closing this day"
      :damaged(reason) => reason
      :given_up_unlisted(names) => "terms.json is missing, and the site file lacks "
        + "{names.join(", ")}: list what was given up again, or pass decisions without its give_up"
    }
  }
}

pub fn open(root: Path, day: time.Date) -> Books {
  folder: Path = "{root}/{day}"

  // An earlier run may have made these and failed to sync them, and a call mends only the deepest.
  io.make_folders(root)
  io.make_folders(folder)
  io.make_folders("{folder}/logs")

  lock = io.lock("{folder}/", 0s) catch io.Error { reason: :busy, .. } { fail Trouble.busy }
  Books { folder, day, lock }
}

// Returns the terms that this day is closed on, given those of today's site file, or refuses that
// file and saves nothing. `new_sheet` is the decisions that this run was passed.
pub fn Books.record_terms(self, current: Terms, new_sheet: Sheet?) -> Terms {
  require names_differ(current.devices)

  claim if succeeds {
    names_differ(result.devices) and result.awaits_all(current.devices)
  }

  // A lot with no gate or no pay station would have nothing to wait for.
  claim if succeeds {
    every device in current.devices {
      every lot in device.lots { is_complete(lot, result.devices) }
    }
  }

  claim if succeeds { check_lots returned _ }
  claim before check_lots(listed, known) {
    last load<Terms>(_, _) returned saved
      and listed == current.devices
      and known == (saved?.devices else [])
  }

  claim if succeeds {
    every load<Terms>(_, _) returned saved {
      if saved is some(earlier) {
        result.rates == earlier.rates
          and result.awaits_all(earlier.devices)
          and result == earlier.for_rerun(current.devices)
      } else {
        result == current
      }
    }
  }

  saved = load<Terms>("{@folder}/terms.json", "terms.json")
  if saved is some(earlier) and not names_differ(earlier.devices) {
    fail Trouble.damaged("terms.json is damaged: two devices have the same name")
  }

  check_lots(current.devices, saved?.devices else [])
  if saved is none { @check_given_up(current.devices, new_sheet) }

  terms = if saved is some(earlier) { earlier.for_rerun(current.devices) } else { current }
  if saved != terms { io.save("{@folder}/terms.json", json.encode(terms)) }
  terms
}

// Once terms.json has been removed, only the site file says that a given-up device is one of a
// lot's. If it no longer does, that lot's write-offs would become debts.
fn Books.check_given_up(self, listed: [Device], new_sheet: Sheet?) {
  kept = @load_decisions() catch Trouble(damage) {
    if new_sheet is none { fail damage }
    return  // A new set replaces a damaged one.
  }

  var names = decisions.given_up(decisions.in_sheet(kept))
  if new_sheet is not none {
    names = names.intersection(decisions.given_up(decisions.in_sheet(new_sheet)))
  }

  if names.is_empty() { return }

  earlier = load<GivenUp>("{@folder}/given_up.json", "given_up.json") else GivenUp {}
  unlisted = earlier.unlisted(names, listed)
  if not unlisted.is_empty() { fail Trouble.given_up_unlisted(unlisted) }
}

pub fn Books.save_given_up(self, given_up: GivenUp) {
  io.save("{@folder}/given_up.json", json.encode(given_up))
}

// Once terms.json has been removed, a log may be all that's left of a device that has gone from the
// site file. Going on without it would mark its payers underpaid.
pub fn Books.check_logs_belong(self, terms: Terms) {
  for file in io.list_names("{@folder}/logs") {
    stem = file.strip_suffix(".json") else continue
    name = DeviceName.of(stem) else continue
    if not terms.devices.any(device => device.name == name) {
      fail Trouble.damaged("logs/{file} is left over: list {name} in the site file, or remove it")
    }
  }
}

// Returns the decisions that this day is closed on, or none if it has never had any. A new set
// replaces the one that's kept.
pub fn Books.record_decisions(self, take new_sheet: Sheet?) -> Sheet? {
  claim if succeeds and old new_sheet is not none { result == old new_sheet }

  if new_sheet is some(sheet) {
    io.save("{@folder}/kept_decisions.csv", sheet.file)
    return new_sheet
  }

  @load_decisions()
}

fn Books.load_decisions(self) -> Sheet? {
  kept = io.read("{@folder}/kept_decisions.csv") catch io.Error { reason: :missing, .. } {
    return none
  }

  decisions.parse(kept, @day) catch e { fail Trouble.damaged("kept_decisions.csv is damaged: {e}") }
}

pub fn Books.load_source(self, device: Device) -> Source {
  claim if succeeds { result.device == device and result.log.origin?.day == @day }

  name = "logs/{device.name}.json"
  saved = load<Log>("{@folder}/logs/{device.name}.json", name) else Log()
  Source(device, @day, saved) catch e { fail Trouble.damaged("{name} is out of place: {e}") }
}

pub fn Books.save_log(self, source: Source) {
  io.save("{@folder}/logs/{source.device.name}.json", json.encode(source.log))
}

// A rerun can move visits either way. Each joins its new list before it leaves its old one, so that
// a crash can't leave it in neither.
pub fn Books.save_lists(self, settled: Str, held: Str) {
  earlier = io.read("{@folder}/held.csv") catch io.Error { reason: :missing, .. } { [] }
  leaving = reports.rows_leaving(earlier.utf8_lossy(), held)
  io.save("{@folder}/held.csv", held + leaving)
  io.save("{@folder}/settled.csv", settled)
  if not leaving.is_empty() { io.save("{@folder}/held.csv", held) }
}

pub fn Books.save_decided(self, decided: Str) { io.save("{@folder}/decided.csv", decided) }

// What a damaged file held may be nowhere else by now, so it isn't replaced unasked.
fn load<T: Json + Owned>(path: Path, name: Str) -> T? {
  saved = io.read(path) catch io.Error { reason: :missing, .. } { return none }
  json.decode_saved<T>(saved) catch e { fail Trouble.damaged("{name} is damaged: {e}") }
}
