fn page_of(events: [Str]) -> Text {
  `{"device":"in","day":"2027-01-06","total_events":2,"page_size":50,"events":[`
    + events.join(",")
    + "]\}"
}

const first_entry = `{"number":1,"at":"2027-01-06T08:00:00Z","ticket":"north-1","action":"entry"}`

test "whatever JSON stands in an event's place, the page's other events are read" (
  sample: json.Sample,
) {
  odd = each(sample.tree().json(), json.object().put("number", 2).put("at", sample.tree()).finish())
  page = parse(page_of([odd, first_entry]))
  expect page.events == parse(page_of([first_entry])).events and page.malformed.size == 1
}
