// The office's decisions for one day, as it writes them in a spreadsheet.
import csv
import json
import time
import ./times

// What a row's `action` and `time` tell the program to do.
pub type Instruction =
  | add_entry(Moment)
  | add_exit(Moment)
  | drop_entry(Moment)
  | drop_exit(Moment)
  | accept
  | give_up

// The subject is a device's name for `give_up`, and otherwise a ticket.
pub data Decision { action: Instruction, subject: Text }

// `cells` are as the office wrote them, so that it can find the row again.
pub data Row { decision: Decision, cells: List<Text> }

// A day's whole set of decisions, with the file that it was read from.
pub data Sheet { file: List<u8>, rows: List<Row> }

// What became of a decision.
pub type Outcome =
  | used
  | repeated         // An earlier row has the same action, subject and moment.
  | already_read     // There's nothing to give up on.
  | unknown_device   // It isn't one of the day's devices.
  | unknown_ticket   // Nothing that has been read shows the ticket.
  | outranked        // The ticket also has an `accept`.
  | already_settled  // The ticket settles without it.
  | waiting          // A device has still to be read or given up.
  | unknown_lot      // The ticket can only be accepted.
  | unmatched_drop   // One of the ticket's drops matches no logged passage.
  | bad_time         // The ticket's adds and drops would leave a bad time.
  | unpaired         // They wouldn't have it go in and out by turns.

pub const header: List<Text> = ["day", "action", "subject", "time", "note"]

pub data Mistake { line: Int, problem: Text }

pub Mistake is Shown {
  fn text(self) -> Text { "line {@line}: {@problem}" }
}

pub fn in_sheet(sheet: Sheet?) -> List<Decision> { (sheet?.rows else []).map(row => row.decision) }

// The names of the devices that these decisions give up on.
pub fn given_up(decided: [Decision]) -> Set<Text> {
  claim every name: Text {
    result.has(name) == decided.has(Decision { action: :give_up, subject: name })
  }

  Set.of(decided.filter(decision => decision.action == :give_up).map(decision => decision.subject))
}

// Fails with the first mistake in the file.
pub fn parse(file: [u8], day: time.Date) -> Sheet {
  // A spreadsheet may save a note's accents in another encoding, or end its lines with CR alone.
  text = csv.repair(file.utf8_lossy(), ',', csv.Leniency { allow_lone_cr: true })
  var reader = csv.reader(text, ','), rows = List<Row>()
  if not next_row(edit reader) or reader.row != header {
    fail Mistake { line: reader.line, problem: "the header has to be {header.join(",")}" }
  }

  while next_row(edit reader) {
    // This is how a spreadsheet saves a row that has been cleared.
    if reader.row.all(cell => cell.is_empty()) { continue }
    rows.push(parse_row(reader.row, reader.line, day))
  }

  Sheet { file, rows }
}

fn next_row(edit reader: csv.Reader) -> Bool {
  reader.next() catch e { fail Mistake { line: e.line, problem: "{e.kind.message()}" } }
}

fn parse_row(cells: [Text], line: Int, day: time.Date) -> Row {
  [date, name, marked_subject, written_time, note] = cells
    else fail Mistake { line, problem: "a row needs 5 cells, and this has {cells.size}" }
  if date != "{day}" {
    fail Mistake { line, problem: "{json.quote(date)} isn't {day}" }
  }

  action = parse_action(name, written_time, line)
  subject = csv.unescape_formula(marked_subject)  // It may have been copied from the held list.
  if subject.is_blank() { fail Mistake { line, problem: "there's no subject" } }
  Row { decision: Decision { action, subject }, cells: [date, name, subject, written_time, note] }
}

fn parse_action(name: Str, written_time: Str, line: Int) -> Instruction {
  match name {
    "add_entry" => :add_entry(parse_time(written_time, line))
    "add_exit" => :add_exit(parse_time(written_time, line))
    "drop_entry" => :drop_entry(parse_time(written_time, line))
    "drop_exit" => :drop_exit(parse_time(written_time, line))
    "accept" | "give_up" if not written_time.is_empty() => fail Mistake {
      line,
      problem: "{name} takes no time",
    }
    "accept" => :accept
    "give_up" => :give_up
    else => fail Mistake { line, problem: "{json.quote(name)} isn't an action" }
  }
}

fn parse_time(written: Str, line: Int) -> Moment {
  times.parse(written) else fail Mistake {
    line,
    problem: "expected a time such as 2027-01-06T08:00:00Z, and found {json.quote(written)}",
  }
}
