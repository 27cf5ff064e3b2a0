// Pulls a device's log, page by page.
import backoff
import json { Json }
import tasks
import time
import web
import ./books { Books }
import ./devices { Device }
import ./logs { Count, Event, Extent, Log, Number }

data Page {
  device: Text,
  day: time.Date,
  total_events: Count,
  page_size: Number,
  events: List<Event>,
}

Page is Json

// A page didn't come whole, and has to be asked for again.
type Setback = timed_out | failed(Text)

const first_timeout = 10s
const longest_timeout = 1m  // Or one call that hangs could last past the device's recovery.
const longest_pause = 5s

// Each save rewrites the whole log, so saving after every page would make a long one slow.
const save_interval = 5s

// Asks for the pages that the log lacks, until it's read or the task is canceled, and saves what
// comes. Returns the last thing that went wrong, if anything did.
pub fn pull(
  edit log: Log,
  device: Device,
  address: web.Site,
  day: time.Date,
  books: Books,
) -> Text? {
  var pauses = backoff.Backoff.new(max_delay: longest_pause)
  var page = 0, timeout = first_timeout, problem: Text? = none
  var saved = progress(log), saved_at = Clock.monotonic()
  while not tasks.is_canceled() {
    if progress(log) != saved and Clock.monotonic() - saved_at >= save_interval {
      save(books, device, log)
      (saved, saved_at) = (progress(log), Clock.monotonic())
    }

    page = log.next_page(after: page) else break
    pull_page(edit log, device, web.Client { site: address, timeout }, day, page) catch setback {
      // A call that the cutoff ended says less than the last one that the device failed.
      if tasks.is_canceled() {
        problem = problem else "page {page}: no answer yet"
        break
      }

      problem = match setback {
        :timed_out => "page {page}: no answer in {timeout}"
        :failed(reason) => "page {page}: {reason}"
      }

      // A device on a slow line would never be read if it always got the same time.
      if setback is :timed_out { timeout = min(timeout * 2, longest_timeout) }
      _ = tasks.sleep(pauses.next_delay())
      continue
    }

    pauses.reset()
    timeout = first_timeout
  }

  if progress(log) != saved { save(books, device, log) }
  problem
}

// A log only grows, so it has changed exactly when this has.
fn progress(log: Log) -> (Bool, Int) { (log.extent is not none, log.events.size) }

// The cutoff ends the asking, and mustn't end a save.
fn save(books: Books, device: Device, log: Log) {
  tasks.uncanceled(forever, () => books.save_log(device.name, log))
}

fn pull_page(edit log: Log, device: Device, api: web.Client, day: time.Date, number: Int) {
  page = fetch(api, day, number)
  if page.device != device.name or page.day != day {
    fail Setback.failed("it's the log of {json.quote(page.device)} for {page.day}")
  }

  // What a missing device could change is judged by its kind, so the kind has to be right.
  if page.events.first_where(event => event.action != device.kind.records) is some(event) {
    fail Setback.failed("event {event.number} is no {device.kind.records.name}")
  }

  extent = Extent { total_events: page.total_events, page_size: page.page_size }
  log.add(extent, page.events) catch e { fail Setback.failed("{e}") }
  if not log.has_page(number) { fail Setback.failed("some of its events were left out") }
}

fn fetch(api: web.Client, day: time.Date, number: Int) -> Page {
  match api.send("/{day}/{number}", web.Request {}) {
    :response(response) if response.status == 200 => json.decode<Page>(response.body) catch e {
      fail Setback.failed("{e}")
    }
    :response(response) => fail Setback.failed("status {response.status}")
    :timed_out | :truncated(_, :timed_out | :stalled | :out_of_time) => fail Setback.timed_out
    other => fail Setback.failed(other.describe())
  }
}
