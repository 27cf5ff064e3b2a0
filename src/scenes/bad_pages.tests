// Pages that can't be trusted, that have malformed events, or that keep failing.
import tasks
import server/scenarios { CommandResult, FakeResponse, Peers, start_command, wait, write_file }
import ../main { with_site }
import ../samples { north_pay }
import ./fake_devices { FakeDevices, all_settled, event_json, gates, hang, server_error }
import ./office {
  awaited, cents_held, close, close_with, command, last_column, settled, sheet_of, site_file,
  write_stays,
}

with scenarios
with Peers = FakeDevices()

// ## Pages that are refused whole

table Damage   | before: Str             | after: Str         | complaint: Str {
  other_device | `"north-pay"`           | `"south-pay"`      | `it's the log of "south-pay"`
  other_day    | `"2027-01-06"`          | `"2027-01-05"`     | "for 2027-01-05"
  other_kind   | `"payment","cents":50}` | `"exit"}`          | "event 3 is no payment"
  rewritten    | `"cents":150`           | `"cents":15`       | "event 2 has two versions"
  shrunk       | `"total_events":5`      | `"total_events":4` | "has changed"
  renumbered   | `"number":3`            | `"number":1`       | "event 1 has two versions"
  negative     | `"cents":50}`           | `"cents":-50}`     | "cents"
  cut_off      | "]\}"                   | ""                 | "page 2: "
}

test "a page that can't be trusted leaves its device unread" {
  damage = each(Damage.all)
  with_site(() => {
    Peers.alter_page(north_pay, 2, damage.before, damage.after)
    result = close()
    expect result.exit_code == 1 and result.stdout.contains(damage.complaint)
    expect awaited().size == 3
  })
}

test "a device that answers with the wrong page isn't taken as read" {
  with_site(() => {
    Peers.replace_page(north_pay, 2, FakeResponse { body: Peers.page_body(north_pay, 1) })
    expect close().stdout.contains("missing events 3 (page 2: some of its events were left out)")
  })
}

// ## Malformed events

// Sets up a day whose drivers each stay an hour and pay at north-pay, and returns that log.
fn paying_day(drivers: Int, page_size: Int) -> List<Text> {
  write_file("site.json", site_file(gates + [north_pay]))
  write_stays(drivers)
  payments = List.filled_by(drivers, at => {
    event_json(north_pay, at + 1, ("2027-01-06T08:55:00Z", "north-{at + 1}", 150))
  })

  Peers.serve_json(north_pay, payments, page_size)
  payments
}

fn all_paid(drivers: Int) -> List<Text> { List<Text>.filled(drivers, "paid") }
fn give_up_station() -> CommandResult { close_with(sheet_of(["give_up,north-pay,,"])) }

test "a payment of -150 is left out, and giving up its station writes off just that driver" {
  with_site(() => {
    var payments = paying_day(3, page_size: 50)
    payments[1] = payments[1].replace("150", "-150")
    Peers.serve_json(north_pay, payments, 50)
    result = close()
    expect result.exit_code == 1
    expect result.stdout.lines()[5..]
      == [`Unread: north-pay: missing events 2 (page 1: event 2: "cents": must be 0 to 100000000)`]

    expect give_up_station().exit_code == 0
      and last_column(settled()) == ["paid", "written_off", "paid"]
  })
}

table Flaw      | before: Str    | after: Str              | complaint: Str {
  refund        | "150"          | "-150"                  | `"cents"`
  fortune       | "150"          | "100000001"             | `"cents"`
  fraction      | "150"          | "1.5"                   | `"cents"`
  no_amount     | `,"cents":150` | ""                      | "only a payment has cents"
  two_amounts   | `"cents":150`  | `"cents":150,"cents":1` | `"cents"`
  no_such_time  | "08:55:00"     | "08:55:61"              | `"at"`
  no_time       | `"at"`         | `"when"`                | `"at"`
  other_action  | `"payment"`    | `"refund"`              | `"action"`
  listed_ticket | `"ticket":`    | `"ticket":[],"was":`    | `"ticket"`
  no_number     | `"number":`    | `"number":-`            | `"number"`
}

type Flaws = List<Flaw?> where 1 <= it.size <= 8
type PageSize = Int where 1 <= it <= 4

test "whichever events are malformed, the rest count, and the device is unread until they're right" (
  flaws: Flaws,
  page_size: PageSize,
) {
  with_site(() => {
    payments = paying_day(flaws.size, page_size)
    var sent = copy payments
    for at, drawn in flaws {
      if drawn is some(flaw) { sent[at] = sent[at].replace(flaw.before, flaw.after) }
    }

    Peers.serve_json(north_pay, sent, page_size)
    result = close("20s")
    expect result.exit_code == if sent == payments { 0 } else { 1 }
    for at, drawn in flaws {
      flaw = drawn else continue
      event = if flaw == :no_number { "an event" } else { "event {at + 1}" }
      expect result.stdout.contains("{event}: {flaw.complaint}")
    }

    expect give_up_station().exit_code == 0
    expect last_column(settled())
      == flaws.map(flaw => copy if flaw is none { "paid" } else { "written_off" })

    Peers.serve_json(north_pay, payments, page_size)
    expect close_with(sheet_of([])).exit_code == 0
      and last_column(settled()) == all_paid(flaws.size)
  })
}

test "a long log with a malformed event on every page is read in one short run" {
  with_site(() => {
    var payments = paying_day(60, page_size: 2)
    for at in 0..60 by 2 { payments[at] = payments[at].replace("payment", "refund") }
    Peers.serve_json(north_pay, payments, 2)
    expect close("5s").exit_code == 1 and cents_held() == 30 * 150
  })
}

test "a malformed event is asked for again in the same run, and its cause goes once it's right" {
  with_site(() => {
    payments = paying_day(2, page_size: 1)
    Peers.serve_json(north_pay, payments.map(payment => payment.replace("150", "-150")), 1)
    (result, _) = tasks.all(
      () => close("1m"),
      () => {
        _ = tasks.sleep(20s)
        Peers.serve_json(north_pay, [payments[0], payments[1].replace("150", "-150")], 1)
      },
    )
    expect result.stdout.ends_with(
      `missing events 2 (page 2: event 2: "cents": must be 0 to 100000000)` + "\n"
    )
  })
}

test "a malformed event that's past the end is a contradiction only if it leaves no gap" {
  with_site(() => {
    payments = paying_day(2, page_size: 50)
    Peers.alter_page(north_pay, 1, "]", `,{"number":3}]`)
    expect close().stdout.contains("nothing was read (page 1: event 3 is past total_events)")

    Peers.restore_pages()
    Peers.serve_json(north_pay, [payments[0], `{"number":3}`], 50)
    expect close().stdout.contains("missing events 2 (page 1: event 3: ")
    expect give_up_station().exit_code == 0 and last_column(settled()) == ["paid", "written_off"]
  })
}

test "a malformed repeat of an event that has been read costs nothing" {
  with_site(() => {
    Peers.alter_page(north_pay, 2, `"cents":150`, `"cents":-150`)
    expect close().exit_code == 0 and settled() == all_settled
  })
}

// ## Long runs of bad pages

test "the good pages behind a long run of bad ones are read by the end of the second run" {
  set_time_limit(120s)
  (drivers, last_bad, response) = each((20, 16, hang), (300, 250, server_error))
  with_site(() => {
    _ = paying_day(drivers, page_size: 1)
    for page in 2..=last_bad { Peers.replace_page(north_pay, page, response) }
    expect close("10m").exit_code == 1
    expect close("10m").stdout.contains("north-pay: missing events 2-{last_bad} (")

    expect give_up_station().exit_code == 0
    expect last_column(settled()).count(status => status == "paid") == drivers - (last_bad - 1)
  })
}

// A page with no `response` is good. A slow one takes most of the shortest cutoff, so it may be the
// one that a run is cut off in.
table Answer | response: FakeResponse? | delay_ms: Int {
  prompt     | none                    | 0
  slow       | none                    | 1500
  hangs      | hang                    | 0
  errs       | server_error            | 0
}

type Answers = List<Answer> where it.size <= 6
type CutoffSeconds = Int where 2 <= it <= 12

test "whichever pages are bad, and however short the cutoff, reruns read all the good ones" (
  later_pages: Answers,
  seconds: CutoffSeconds,
) {
  set_time_limit(120s)
  answers = [Answer.prompt] + later_pages
  with_site(() => {
    _ = paying_day(answers.size, page_size: 1)
    for at, answer in answers {
      slowed = FakeResponse { body: Peers.page_body(north_pay, at + 1), delay_ms: answer.delay_ms }
      Peers.replace_page(north_pay, at + 1, answer.response else slowed)
    }

    for _ in answers { expect close("{seconds}s").exit_code <= 1 }

    expect give_up_station().exit_code == 0
    expect last_column(settled())
      == answers.map(answer => copy if answer.response is none { "paid" } else { "written_off" })
  })
}

test "a run that's killed among bad pages doesn't send the next one back to the first" {
  with_site(() => {
    _ = paying_day(4, page_size: 1)
    for page in [2, 3] { Peers.replace_page(north_pay, page, hang) }
    process = start_command(command("1h"))
    wait(15s)
    process.signal(:kill)
    _ = process.wait_for_exit(1s)
    expect close("11s").stdout.contains("north-pay: missing events 2-3 (")
  })
}
