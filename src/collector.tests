import system { FakeDisk }
import web { Http }
import ./logs { Event, Extent }
import ./samples { bus, day, hour }

with Fs, Disk, FileInfo, FileControl = FakeDisk.new()

// The stage of a call at which its time runs out.
table Stage  | result: web.SendResult {
  connecting | :not_sent(:timed_out)
  waiting    | :timed_out
  receiving  | :truncated(200, :timed_out)
}

type Stages = List<Stage> where it.size <= 5

// Keeps the time that each call is given in all, and for connecting.
type TimeLimits { given: List<(Duration?, Duration?)> = [] }

TimeLimits is Http {
  fn send(edit self, url: Url, via: web.Route, request: web.Request) -> Http.send {
    @given.push((request.timeout, via.network?.connect_timeout))
    Http.send(url, via, request)
  }

  forward send_listed, send_public, count_try, new_call, read, write, finish, close, socket_headers
  forward accept_socket, run_socket, receive, send_message, unsent_bytes, wait_until_sent
  forward close_socket, wait_to_retry
}

test "wherever calls run out of time, the next gets twice as long for every stage, up to a minute" (
  stages: Stages,
) {
  empty_log = `{"device":"bus","day":"2027-01-06","total_events":0,"page_size":1,"events":[]}`
  replies = stages.map(stage => stage.result) + [web.reply(200, empty_log)]
  var source = Source(bus, day), limits = TimeLimits {}
  with Http = web.FakeHttp { replies }, Saves = Semaphore.new(saves_at_once) {
    with Http = edit limits {
      _ = pull(edit source, web.site("https://bus.example"), day, books.open("books", day))
    }
  }

  expect source.is_read()
  expect limits.given
    == [10s, 20s, 40s, 1m, 1m, 1m][..replies.size].map(limit => (some(limit), some(limit)))
}

test "a malformed event is reported while its page is missing, and the last problem just once" {
  var problems = Problems {}
  problems.note_cutoff(1)
  expect problems.remaining(Log()) == ["page 1: no answer yet"]

  problems.note(2, :malformed("event 2"))
  problems.note(1, :malformed("event 1"))
  expect problems.remaining(Log()) == ["page 1: event 1", "page 2: event 2"]

  problems.note(3, :no_answer(10s))
  problems.note_cutoff(1)
  var log = Log()
  tap = Event { number: 1, at: hour(8), ticket: "north-1", action: :validation }
  log.add(Extent { total_events: 3, page_size: 1 }, [tap])
  expect problems.remaining(log) == ["page 2: event 2", "page 3: no answer in 10s"]
}
