import ./logs { Origin }
import ./pages
import ./samples { day, hour }

const heading = "day,action,subject,time,note\n"

fn decisions_in(file: [u8]) -> List<Decision> { parse(file, day).rows.map(row => row.decision) }

test "each action is read, with its time in any zone" {
  file = """
    day,action,subject,time,note
    2027-01-06,add_entry,north-1,2027-01-06T08:00:00Z,
    2027-01-06,add_exit,north-1,2027-01-06T06:00:00-05:00,on camera
    2027-01-06,drop_entry,north-2,1970-01-01T00:00:00.000Z,
    2027-01-06,drop_exit,north-2,2027-01-06T10:00:00+01:00,
    2027-01-06,accept,north-3,,
    2027-01-06,give_up,bus,,
    """
  expect decisions_in(file) == [
    Decision { action: :add_entry(hour(8)), subject: "north-1" },
    Decision { action: :add_exit(hour(11)), subject: "north-1" },
    Decision { action: :drop_entry(Moment.epoch()), subject: "north-2" },
    Decision { action: :drop_exit(hour(9)), subject: "north-2" },
    Decision { action: :accept, subject: "north-3" },
    Decision { action: :give_up, subject: "bus" },
  ]
  expect decisions_in(heading).is_empty()
}

test "a file is read as a spreadsheet saves it" {
  lines = [
    "\u{feff}day,action,subject,time,note",
    ",,,,",
    `"2027-01-06","accept","north-1","","gate was up, ""free flow"""`,
    "",
  ]
  sheet = parse(lines.join(each("\r\n", "\n", "\r")), day)
  expect sheet.rows.map(row => row.cells)
    == [["2027-01-06", "accept", "north-1", "", `gate was up, "free flow"`]]
  expect parse(sheet.file, day).rows == sheet.rows
}

test "a note that isn't UTF-8 doesn't spoil its row" {
  expect decisions_in(concat([heading, "2027-01-06,accept,north-1,,caf", [0xe9]]))
    == [Decision { action: :accept, subject: "north-1" }]
}

test "any ticket can be copied from a list, with any note" (ticket: Text, note: Text) {
  subject = each("=1+1", "north-{ticket}", "-{ticket}")
  var writer = csv.Writer.for_people(',')
  writer.write_row(header)
  writer.write_row(["2027-01-06", "accept", subject, "", note])
  expect decisions_in(writer.take_text()) == [Decision { action: :accept, subject }]
}

test "a wrong header is a mistake on line 1" {
  file = each("", "day,action,subject,time", "action,day,subject,time,note", "day;action", "\"day")
  expect parse(file, day) fails Mistake { line: 1, .. }
}

test "the first bad line is named, whatever follows it" {
  (row, complaint) = each(
    ("2027-01-05,accept,north-4,,", `"2027-01-05" isn't 2027-01-06`),
    (",accept,north-4,,", `"" isn't 2027-01-06`),
    ("2027-01-06,waive,north-4,,", `"waive" isn't an action`),
    ("2027-01-06,accept,,,", "no subject"),
    ("2027-01-06,give_up, ,,", "no subject"),
    ("2027-01-06,add_exit,north-4,,", "expected a time"),
    ("2027-01-06,drop_entry,north-4,2027-01-06T08:00:00,", "expected a time"),
    ("2027-01-06,accept,north-4,2027-01-06T08:00:00Z,", "accept takes no time"),
    ("2027-01-06,give_up,bus,noon,", "give_up takes no time"),
    ("2027-01-06,accept,north-4", "this has 3"),
    ("2027-01-06,accept,north-4,,late, again", "this has 6"),
    ("2027-01-06,accept,north-4,,a 5\" nail", "quote"),
    ("2027-01-06,accept,north-4,,\"never closed", "quote"),
  )
  file = "{heading}2027-01-06,accept,north-1,,\"two\nlines\"\n\n{row}\nnonsense\n"
  expect parse(file, day) fails Mistake { line: 5, problem } and problem.contains(complaint)
}

test "a time is read just as a log's is" {
  written = each(
    "2027-01-06T08:00:00Z",
    "2027-01-06t08:00:00z",
    "2027-01-06 08:00:00Z",
    "2027-01-06T08:00:00.1234567+05:30",
    "2027-01-06T23:59:60Z",
    "2027-01-06T08:00Z",
    "2027-01-06T08:00:00",
    "2027-02-30T08:00:00Z",
    "0000-01-01T00:00:00+01:00",
    "1799222400",
  )
  logged = json.object().put("number", 1).put("at", written).put("ticket", "").put("action", "exit")
  page = json.object()
    .put("device", "north-out")
    .put("day", day)
    .put("total_events", 1)
    .put("page_size", 1)
    .raw_list("events", [logged.finish()])
  match pages.parse(page.finish(), Origin { device: "north-out", day }, 1).events.first() {
    some(event) => expect parse_time(written, 2) == event.at
    none => expect parse_time(written, 2) fails Mistake { line: 2, .. }
  }
}

test "second 60 of any minute is read as second 59, in any zone" (drawn: Moment) {
  minute = time.format(each(drawn, hour(-120) - 1m))  // The second ends 2026, as a leap second may.
  (start, _) = minute.cut_last(':')
  ending = each("Z", ".250Z", "-05:00", "+05:30")
  expect parse_time("{start}:60{ending}", 2) == parse_time("{start}:59{ending}", 2)
}
