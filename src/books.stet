// One day's folder, with the logs that have been read and the lists that were made from them.
import io
import json
import time
import ./devices { DeviceName }
import ./logs { Log }

// While this is open, no other run can open the same day.
pub type Books { folder: Path, lock: io.Lock }

pub type Trouble = busy | damaged(Text)

pub Trouble is Shown {
  fn text(self) -> Text {
    match self {
      :busy => "another run is closing this day"
      :damaged(reason) => reason
    }
  }
}

pub fn open(root: Path, day: time.Date) -> Books {
  folder: Path = "{root}/{day}"

  // An earlier run may have made these and failed to sync them, and a call mends only the deepest.
  io.make_folders(root)
  io.make_folders(folder)
  io.make_folders("{folder}/logs")

  lock = io.lock("{folder}/", 0s) catch io.Error { reason: :busy, .. } { fail Trouble.busy }
  Books { folder, lock }
}

pub fn Books.load_log(self, name: DeviceName) -> Log {
  saved = io.read("{@folder}/logs/{name}.json") catch io.Error { reason: :missing, .. } {
    return Log()
  }

  // The device may no longer have this day, so a damaged file isn't replaced unasked.
  json.decode_saved<Log>(saved) catch e { fail Trouble.damaged("logs/{name}.json is damaged: {e}") }
}

pub fn Books.save_log(self, name: DeviceName, log: Log) {
  io.save("{@folder}/logs/{name}.json", json.encode(log))
}

// A rerun moves visits from held to settled, so in this order a crash can't leave one in neither.
pub fn Books.save_lists(self, settled: Str, held: Str) {
  io.save("{@folder}/settled.csv", settled)
  io.save("{@folder}/held.csv", held)
}
