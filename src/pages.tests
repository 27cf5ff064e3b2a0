import ./samples { day }

// Reads page 1 of a log of two events, which is sent with these.
fn page_of(events: [Str], asked: Origin = Origin { device: "in", day }) -> Page {
  body = `{"device":"in","day":"2027-01-06","total_events":2,"page_size":50,"events":[`
    + events.join(",")
    + "]\}"
  parse(body, asked, 1)
}

const first_entry = `{"number":1,"at":"2027-01-06T08:00:00Z","ticket":"north-1","action":"entry"}`

test "whatever JSON stands in an event's place, the page's other events are read" (
  sample: json.Sample,
) {
  odd = each(sample.tree().json(), json.object().put("number", 2).put("at", sample.tree()).finish())
  page = page_of([odd, first_entry])
  expect page.events == page_of([first_entry]).events and page.malformed.size == 1
}

test "another device's or another day's page is refused" {
  asked =
    each(Origin { device: "out", day }, Origin { device: "in", day: time.Date { ..day, day: 7 } })
  expect page_of([first_entry], asked) fails OtherLog { device: "in", .. }
}

test "a malformed event that's past the end refuses only a page that has all of its own" {
  second_entry = first_entry.replace(`"number":1`, `"number":2`)
  expect page_of([first_entry, second_entry, `{"number":3}`]) fails Contradiction.past_the_end(3)
  expect page_of([first_entry, `{"number":3}`]).events.size == 1
  expect page_of([first_entry, second_entry, `{"number":2}`]).events.size == 2
}
