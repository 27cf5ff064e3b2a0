// Pulls a device's log, page by page.
import backoff
import semaphore { Semaphore }
import tasks
import time
import web
import ./books { Books }
import ./logs { Log, Number, Origin }
import ./pages
import ./sources { Source }

// A page didn't come whole, and has to be asked for again.
type Setback = timed_out(is_connected: Bool) | failed(Text) | malformed(Text)

const first_timeout = 10s
const longest_timeout = 1m  // Or one call that hangs could last past the device's recovery.
const longest_pause = 5s

// Each save rewrites the whole log, so saving after every page would make a long one slow.
const save_interval = 5s

// Every unread device may save at the cutoff, and all of them at once could run out of open files.
pub shared port Saves = Semaphore
pub const saves_at_once = 8

// Asks for the pages that the log lacks, until it's read or the task is canceled, and saves what
// comes. Returns why malformed events are missing, and the last thing that went wrong.
pub fn pull(edit source: Source, address: web.Site, day: time.Date, books: Books) -> List<Text> {
  claim source.device == old source.device and source.is_given_up == old source.is_given_up
  claim every number, event in old source.log.events { source.log.events.get(number) == event }
  claim if (old source).log.is_read() { identical(source, old source) }

  var pauses = backoff.Backoff.new(max_delay: longest_pause)
  var is_first_call = true, timeout = first_timeout, problem: Text? = none
  var malformed = Map<Int, Text>()  // What's wrong with a page's events, by its number.
  var saved = progress(source.log), saved_at = Clock.monotonic()
  while not tasks.is_canceled() {
    if progress(source.log) != saved and Clock.monotonic() - saved_at >= save_interval {
      save(books, source)
      (saved, saved_at) = (progress(source.log), Clock.monotonic())
    }

    page = source.log.due_page() else break
    (asked_at, had) = (Clock.monotonic(), source.log.events.size)
    api = web.Client { site: address, timeout, network: web.Network { connect_timeout: timeout } }
    var setback: Setback? = none
    pull_page(edit source, api, day, page) catch e { setback = e }
    if setback is not none and tasks.is_canceled() {
      // A call that the cutoff ended says less than the last one that the device failed.
      problem = problem else "page {page}: no answer yet"

      // The page keeps its turn, unless it has had the whole run and so could take every rerun.
      if is_first_call { source.move_past(page) }
      break
    }

    source.move_past(page)
    is_first_call = false
    match setback {
      none => {
        pauses.reset()

        // A slow device's next page will be slow too, and a quick one's hang should be cut short.
        timeout = min(max((Clock.monotonic() - asked_at) * 2, first_timeout), longest_timeout)
        continue
      }
      some(:timed_out(is_connected)) => {
        // Stet ends a TLS handshake after 25 seconds, so connecting may not have had all this time.
        reason = if is_connected { "no answer in {timeout}" } else { "connecting took too long" }
        problem = "page {page}: {reason}"

        // A device on a slow line would never be read if it always got the same time.
        timeout = min(timeout * 2, longest_timeout)
      }
      some(:failed(reason)) => problem = "page {page}: {reason}"
      some(:malformed(reason)) => {
        malformed[page] = "page {page}: {reason}"
        problem = malformed[page]
      }
    }

    // A pause after each page with a bad event would leave no time for a long log's good ones.
    if source.log.events.size == had { _ = tasks.sleep(pauses.next_delay()) }
  }

  if progress(source.log) != saved { save(books, source) }
  lacking = malformed.keys().sorted().filter(number => not source.log.has_page(number))
  var problems = lacking.map(number => malformed[number])
  if problem is some(last) { problems.push_unique(last) }
  problems
}

// A log's events only grow, so it has changed exactly when this has.
fn progress(log: Log) -> (Bool, Int, Int?) {
  (log.extent is not none, log.events.size, log.resume_at)
}

// The cutoff ends the asking, and mustn't end a save.
fn save(books: Books, source: Source) {
  tasks.uncanceled(forever, () => semaphore.with_permit(Saves, () => books.save_log(source)))
}

fn pull_page(edit source: Source, api: web.Client, day: time.Date, number: Number) {
  asked = Origin { device: source.device.name, day }
  body = fetch(api, day, number)
  page = pages.parse(body, asked, number) catch e { fail Setback.failed("{e}") }
  source.add(page.extent, page.events) catch e { fail Setback.failed("{e}") }
  if source.log.has_page(number) { return }

  // A page may repeat, in a malformed way, an event that has been read.
  flaws = page.malformed.filter(flaw => not (flaw.number is some(n) and source.log.events.has(n)))
  if flaws.is_empty() { fail Setback.failed("some of its events were left out") }
  fail Setback.malformed(flaws.map(flaw => "{flaw}").join("; "))
}

fn fetch(api: web.Client, day: time.Date, number: Int) -> List<u8> {
  match take api.send("/{day}/{number}", web.Request {}) {
    :response(response) if response.status == 200 => response.body
    :response(response) => fail Setback.failed("status {response.status}")
    :not_sent(:timed_out) => fail Setback.timed_out(is_connected: false)
    :timed_out | :truncated(_, :timed_out | :stalled | :out_of_time) => {
      fail Setback.timed_out(is_connected: true)
    }
    other => fail Setback.failed(other.describe())
  }
}
