// Reads a time as a device or the office writes it.
import json

// A clock may show a leap second in any minute, and it's read as that minute's second 59.
pub fn parse(written: Str) -> Moment? {
  (to_hour, some(rest)) = written.cut(':') else return none
  usual = if rest.cut(':') is (minute, some(seconds))
      and seconds.strip_prefix("60") is some(ending) {
    "{to_hour}:{minute}:59{ending}"
  } else {
    written
  }

  // `time.parse` refuses a few times that a saved log can have.
  json.try_decode<Moment>(json.quote(usual))
}
