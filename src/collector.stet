// Pulls a device's log, page by page.
import backoff { Backoff }
import semaphore { Semaphore }
import tasks
import time
import web
import ./books { Books }
import ./logs { Log, Number, Origin }
import ./pages
import ./sources { Source }

// Asks for the pages that the log lacks, until it's read or the task is canceled, and saves what
// comes. Returns why malformed events are missing, and the last thing that went wrong.
pub fn pull(edit source: Source, address: web.Site, day: time.Date, books: Books) -> List<Text> {
  claim source.device == old source.device and source.is_given_up == old source.is_given_up
  claim every number, event in old source.log.events { source.log.events.get(number) == event }
  claim if (old source).log.is_read() { identical(source, old source) }

  var pace = Pace(), saver = Saver(source.log), problems = Problems {}, is_first_call = true
  while not tasks.is_canceled() {
    saver.save_if_due(books, source)
    page = source.log.due_page() else break
    call = ask(edit source, address, day, page, pace.timeout)
    if call.setback is not none and tasks.is_canceled() {
      problems.note_cutoff(page)

      // The page keeps its turn, unless it has had the whole run and so could take every rerun.
      if is_first_call { source.move_past(page) }
      break
    }

    source.move_past(page)
    is_first_call = false
    if call.setback is some(setback) { problems.note(page, setback) }
    pace.follow(call)
  }

  saver.save_if_changed(books, source)
  problems.remaining(source.log)
}

// ## One call

// What came of asking for a page.
data Call { setback: Setback?, took: Duration, brought_events: Bool }

// A page didn't come whole, and has to be asked for again.
type Setback = no_connection | no_answer(timeout: Duration) | failed(Text) | malformed(Text)

Setback is Shown {
  fn text(self) -> Text {
    match self {
      // Stet ends a TLS handshake after 25 seconds, so connecting may not have had the whole
      // timeout.
      :no_connection => "connecting took too long"
      :no_answer(timeout) => "no answer in {timeout}"
      :failed(reason) | :malformed(reason) => reason
    }
  }
}

fn ask(
  edit source: Source,
  address: web.Site,
  day: time.Date,
  page: Number,
  timeout: Duration,
) -> Call {
  (asked_at, had) = (Clock.monotonic(), source.log.events.size)
  var setback: Setback? = none
  take_page(edit source, fetch(address, day, page, timeout), day, page) catch e { setback = e }
  Call { setback, took: Clock.monotonic() - asked_at, brought_events: source.log.events.size > had }
}

fn fetch(address: web.Site, day: time.Date, page: Number, timeout: Duration) -> List<u8> {
  api = web.Client { site: address, timeout, network: web.Network { connect_timeout: timeout } }
  match take api.send("/{day}/{page}", web.Request {}) {
    :response(response) if response.status == 200 => response.body
    :response(response) => fail Setback.failed("status {response.status}")
    :not_sent(:timed_out) => fail Setback.no_connection
    :timed_out | :truncated(_, :timed_out | :stalled | :out_of_time) =>
      fail Setback.no_answer(timeout)
    other => fail Setback.failed(other.describe())
  }
}

fn take_page(edit source: Source, body: [u8], day: time.Date, number: Number) {
  asked = Origin { device: source.device.name, day }
  page = pages.parse(body, asked, number) catch e { fail Setback.failed("{e}") }
  source.add(page.extent, page.events) catch e { fail Setback.failed("{e}") }
  if source.log.has_page(number) { return }

  // A page may repeat, in a malformed way, an event that has been read.
  flaws = page.malformed.filter(flaw => not (flaw.number is some(n) and source.log.events.has(n)))
  if flaws.is_empty() { fail Setback.failed("some of its events were left out") }
  fail Setback.malformed(flaws.map(flaw => "{flaw}").join("; "))
}

// ## Timeouts and pauses

const first_timeout = 10s
const longest_timeout = 1m  // Or one call that hangs could last past the device's recovery.
const longest_pause = 5s

// How long a device's next call may take, and how long to wait after one that fails.
type Pace { timeout: Duration, pauses: Backoff }

fn Pace.new() -> Pace {
  Pace { timeout: first_timeout, pauses: Backoff.new(max_delay: longest_pause) }
}

// Sets the next call's timeout by this one, and pauses if this one got nowhere.
fn Pace.follow(edit self, call: Call) {
  setback = call.setback else {
    // A slow device's next page will be slow too, and a quick one's hang should be cut short.
    @timeout = min(max(call.took * 2, first_timeout), longest_timeout)
    @pauses.reset()
    return
  }

  // A device on a slow line would never be read if it always got the same time.
  if setback is :no_connection | :no_answer(_) { @timeout = min(@timeout * 2, longest_timeout) }

  // A pause after each page with a bad event would leave no time for a long log's good ones.
  if not call.brought_events { _ = tasks.sleep(@pauses.next_delay()) }
}

// ## Saving

// Each save rewrites the whole log, so saving after every page would make a long one slow.
const save_interval = 5s

// Every unread device may save at the cutoff, and all of them at once could run out of open files.
pub shared port Saves = Semaphore
pub const saves_at_once = 8

// How far a log had got when it was last saved, and when that was.
type Saver { saved: Progress, saved_at: MonotonicTime }

// A log's events only grow, so it has changed exactly when this has.
data Progress { has_extent: Bool, event_count: Int, resume_at: Number? }

fn Progress.new(log: Log) -> Progress {
  Progress {
    has_extent: log.extent is not none,
    event_count: log.events.size,
    resume_at: log.resume_at,
  }
}

fn Saver.new(saved: Log) -> Saver {
  Saver { saved: Progress(saved), saved_at: Clock.monotonic() }
}

fn Saver.save_if_due(edit self, books: Books, source: Source) {
  if Clock.monotonic() - @saved_at >= save_interval { @save_if_changed(books, source) }
}

fn Saver.save_if_changed(edit self, books: Books, source: Source) {
  if Progress(source.log) == @saved { return }

  // The cutoff ends the asking, and mustn't end a save.
  tasks.uncanceled(forever, () => semaphore.with_permit(Saves, () => books.save_log(source)))
  self = Saver(source.log)
}

// ## What went wrong

// `malformed` says what's wrong with each page's events, by the page's number.
type Problems { malformed: Map<Int, Text> = Map(), last: Text? = none }

fn Problems.note(edit self, page: Number, setback: Setback) {
  problem = "page {page}: {setback}"
  if setback is :malformed(_) { @malformed[page] = problem }
  @last = problem
}

// A call that the cutoff ended says less than the last one that the device failed.
fn Problems.note_cutoff(edit self, page: Number) {
  if @last is none { @last = "page {page}: no answer yet" }
}

// Those of the pages that are still missing, and then the last problem of any kind.
fn Problems.remaining(self, log: Log) -> List<Text> {
  missing = @malformed.keys().sorted().filter(page => not log.has_page(page))
  var problems = missing.map(page => @malformed[page])
  if @last is some(last) { problems.push_unique(last) }
  problems
}
