// Pulls a device's log, page by page.
import backoff
import json { Json }
import tasks
import time
import web
import ./books { Books }
import ./logs { Count, Event, Extent, Log, Number }
import ./sources { Source }

data Page {
  device: Text,
  day: time.Date,
  total_events: Count,
  page_size: Number,
  events: List<Event>,
}

Page is Json

// A page didn't come whole, and has to be asked for again.
type Setback = timed_out | failed(Text)

const first_timeout = 10s
const longest_timeout = 1m  // Or one call that hangs could last past the device's recovery.
const longest_pause = 5s

// Each save rewrites the whole log, so saving after every page would make a long one slow.
const save_interval = 5s

// Asks for the pages that the log lacks, until it's read or the task is canceled, and saves what
// comes. Returns the last thing that went wrong, if anything did.
pub fn pull(edit source: Source, address: web.Site, day: time.Date, books: Books) -> Text? {
  claim source.device == old source.device and source.is_given_up == old source.is_given_up
  claim every number, event in old source.log.events { source.log.events.get(number) == event }
  claim if (old source).log.is_read() { identical(source, old source) }

  var pauses = backoff.Backoff.new(max_delay: longest_pause)
  var page = 0, timeout = first_timeout, problem: Text? = none
  var saved = progress(source.log), saved_at = Clock.monotonic()
  while not tasks.is_canceled() {
    if progress(source.log) != saved and Clock.monotonic() - saved_at >= save_interval {
      save(books, source)
      (saved, saved_at) = (progress(source.log), Clock.monotonic())
    }

    page = source.log.next_page(after: page) else break
    asked_at = Clock.monotonic()
    pull_page(edit source, web.Client { site: address, timeout }, day, page) catch setback {
      // A call that the cutoff ended says less than the last one that the device failed.
      if tasks.is_canceled() {
        problem = problem else "page {page}: no answer yet"
        break
      }

      problem = match setback {
        :timed_out => "page {page}: no answer in {timeout}"
        :failed(reason) => "page {page}: {reason}"
      }

      // A device on a slow line would never be read if it always got the same time.
      if setback is :timed_out { timeout = min(timeout * 2, longest_timeout) }
      _ = tasks.sleep(pauses.next_delay())
      continue
    }

    pauses.reset()

    // A slow device's next page will be slow too, and a quick one's hang should be cut short.
    timeout = min(max((Clock.monotonic() - asked_at) * 2, first_timeout), longest_timeout)
  }

  if progress(source.log) != saved { save(books, source) }
  problem
}

// A log only grows, so it has changed exactly when this has.
fn progress(log: Log) -> (Bool, Int) { (log.extent is not none, log.events.size) }

// The cutoff ends the asking, and mustn't end a save.
fn save(books: Books, source: Source) { tasks.uncanceled(forever, () => books.save_log(source)) }

fn pull_page(edit source: Source, api: web.Client, day: time.Date, number: Int) {
  page = fetch(api, day, number)
  if page.device != source.device.name or page.day != day {
    fail Setback.failed("it's the log of {json.quote(page.device)} for {page.day}")
  }

  extent = Extent { total_events: page.total_events, page_size: page.page_size }
  source.add(extent, page.events) catch e { fail Setback.failed("{e}") }
  if not source.log.has_page(number) { fail Setback.failed("some of its events were left out") }
}

fn fetch(api: web.Client, day: time.Date, number: Int) -> Page {
  match api.send("/{day}/{number}", web.Request {}) {
    :response(response) if response.status == 200 => json.decode<Page>(response.body) catch e {
      fail Setback.failed("{e}")
    }
    :response(response) => fail Setback.failed("status {response.status}")
    :timed_out | :truncated(_, :timed_out | :stalled | :out_of_time) => fail Setback.timed_out
    other => fail Setback.failed(other.describe())
  }
}
