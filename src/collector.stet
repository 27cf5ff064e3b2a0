// Pulls a device's log, page by page.
import backoff
import json
import tasks
import time
import web
import ./books { Books }
import ./logs { Log }
import ./pages { Page }
import ./sources { Source }

// A page didn't come whole, and has to be asked for again.
type Setback = timed_out | failed(Text) | malformed(Text)

const first_timeout = 10s
const longest_timeout = 1m  // Or one call that hangs could last past the device's recovery.
const longest_pause = 5s

// Each save rewrites the whole log, so saving after every page would make a long one slow.
const save_interval = 5s

// Asks for the pages that the log lacks, until it's read or the task is canceled, and saves what
// comes. Returns why malformed events are missing, and the last thing that went wrong.
pub fn pull(edit source: Source, address: web.Site, day: time.Date, books: Books) -> List<Text> {
  claim source.device == old source.device and source.is_given_up == old source.is_given_up
  claim every number, event in old source.log.events { source.log.events.get(number) == event }
  claim if (old source).log.is_read() { identical(source, old source) }

  var pauses = backoff.Backoff.new(max_delay: longest_pause)
  var page = 0, timeout = first_timeout, problem: Text? = none
  var malformed = Map<Int, Text>()  // What's wrong with a page's events, by its number.
  var saved = progress(source.log), saved_at = Clock.monotonic()
  while not tasks.is_canceled() {
    if progress(source.log) != saved and Clock.monotonic() - saved_at >= save_interval {
      save(books, source)
      (saved, saved_at) = (progress(source.log), Clock.monotonic())
    }

    page = source.log.next_page(after: page) else break
    (asked_at, had) = (Clock.monotonic(), source.log.events.size)
    pull_page(edit source, web.Client { site: address, timeout }, day, page) catch setback {
      // A call that the cutoff ended says less than the last one that the device failed.
      if tasks.is_canceled() {
        problem = problem else "page {page}: no answer yet"
        break
      }

      problem = match setback {
        :timed_out => "page {page}: no answer in {timeout}"
        :failed(reason) | :malformed(reason) => "page {page}: {reason}"
      }

      if setback is :malformed(_) and problem is some(text) { malformed[page] = text }

      // A device on a slow line would never be read if it always got the same time.
      if setback is :timed_out { timeout = min(timeout * 2, longest_timeout) }

      // A pause after each page with a bad event would leave no time for a long log's good ones.
      if source.log.events.size == had { _ = tasks.sleep(pauses.next_delay()) }
      continue
    }

    pauses.reset()

    // A slow device's next page will be slow too, and a quick one's hang should be cut short.
    timeout = min(max((Clock.monotonic() - asked_at) * 2, first_timeout), longest_timeout)
  }

  if progress(source.log) != saved { save(books, source) }
  lacking = malformed.keys().sorted().filter(number => not source.log.has_page(number))
  var problems = lacking.map(number => malformed[number])
  if problem is some(last) { problems.push_unique(last) }
  problems
}

// A log only grows, so it has changed exactly when this has.
fn progress(log: Log) -> (Bool, Int) { (log.extent is not none, log.events.size) }

// The cutoff ends the asking, and mustn't end a save.
fn save(books: Books, source: Source) { tasks.uncanceled(forever, () => books.save_log(source)) }

fn pull_page(edit source: Source, api: web.Client, day: time.Date, number: Int) {
  page = fetch(api, day, number)
  if page.device != source.device.name or page.day != day {
    fail Setback.failed("it's the log of {json.quote(page.device)} for {page.day}")
  }

  source.add(page.extent, page.events) catch e { fail Setback.failed("{e}") }
  if source.log.has_page(number) { return }

  // A page may repeat, in a malformed way, an event that has been read.
  flaws = page.malformed.filter(flaw => not (flaw.number is some(n) and source.log.events.has(n)))
  if flaws.is_empty() { fail Setback.failed("some of its events were left out") }
  fail Setback.malformed(flaws.map(flaw => "{flaw}").join("; "))
}

fn fetch(api: web.Client, day: time.Date, number: Int) -> Page {
  match api.send("/{day}/{number}", web.Request {}) {
    :response(response) if response.status == 200 => pages.parse(response.body) catch e {
      fail Setback.failed("{e}")
    }
    :response(response) => fail Setback.failed("status {response.status}")
    :timed_out | :truncated(_, :timed_out | :stalled | :out_of_time) => fail Setback.timed_out
    other => fail Setback.failed(other.describe())
  }
}
