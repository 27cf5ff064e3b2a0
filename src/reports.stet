// The settled list, the held list, the decided list and the summary of a day.
import csv
import printf
import time
import ./bills { Line, Status }
import ./decisions { Outcome, Row }
import ./logs { Log }
import ./sources { Source }
import ./tickets { Visit }
import ./verdicts { Reason, Verdict }

// The rows are in order of ticket and then of time, so the same logs always give the same files.
pub fn settled_csv(day: Map<Text, Verdict>) -> Text {
  var sheet = new_sheet()
  sheet.write_row([
    "ticket", "entered", "exited", "fee_cents", "charged_cents", "paid_cents", "status",
  ])
  for ticket in day.keys().sorted() {
    :settled(lines) = day[ticket] else continue
    for line in lines {
      sheet.write_row([
        ticket,
        time_cell(line.visit.entered()),
        time_cell(line.visit.exited()),
        if line.fee_cents is some(fee) { "{fee}" } else { "" },
        "{line.charged_cents}",
        "{line.paid_cents}",
        line.status().name,
      ])
    }
  }

  sheet.take_text()
}

// What a ticket has paid so far is on its first row, so that the column adds up.
pub fn held_csv(day: Map<Text, Verdict>) -> Text {
  var sheet = new_sheet()
  sheet.write_row(["ticket", "entered", "exited", "paid_cents", "reason", "waiting_for"])
  for ticket in day.keys().sorted() {
    :held(hold) = day[ticket] else continue
    awaited = if hold.reason is :waiting(devices) {
      devices.map(device => "{device.name}").join(" ")
    } else {
      ""
    }

    for at, visit in hold.visits {
      sheet.write_row([
        ticket,
        time_cell(visit.entered()),
        time_cell(visit.exited()),
        "{if at == 0 { hold.paid_cents } else { 0 }}",
        reason_cell(hold.reason, visit),
        awaited,
      ])
    }
  }

  sheet.take_text()
}

pub fn decided_csv(rows: [Row], outcomes: [Outcome]) -> Text {
  require rows.size == outcomes.size

  var sheet = new_sheet()
  sheet.write_row(decisions.header + ["outcome"])
  for at, row in rows { sheet.write_row(row.cells + [outcomes[at].name]) }
  sheet.take_text()
}

// The rows of an earlier held list whose tickets aren't in this one.
pub fn rows_leaving(earlier: Str, held: Str) -> Text {
  var staying = Set<Text>(), leaving = csv.Writer.for_programs(',', line_ending: :lf)
  each_row(held, row => { staying.add(row[0]) }) catch _ { panic("held_csv writes valid CSV") }

  // The list is about to be replaced, so one that someone has spoiled mustn't stop the run.
  each_row(earlier, row => if not staying.has(row[0]) { leaving.write_row(row) }) catch _ {}
  leaving.take_text()
}

fn each_row(sheet: Str, visit: fn([Text])) {
  var reader = csv.reader(sheet, ',')
  while reader.next() { visit(reader.row) }
}

// Tickets come from the devices, so a spreadsheet mustn't be able to run one as a formula.
fn new_sheet() -> csv.Writer { csv.Writer.for_people(',', line_ending: :lf) }

fn time_cell(at: Moment?) -> Text {
  if at is some(moment) { time.format(moment) } else { "" }
}

table reason_cell(reason: Reason, visit: Visit) -> Str {
  :waiting(_)  | _            => "waiting"
  :unknown_lot | _            => "unknown_lot"
  :bad_time    | _            => "bad_time"
  :unpaired    | :no_exit(_)  => "no_exit"
  :unpaired    | :no_entry(_) => "no_entry"
  :unpaired    | :no_passage  => "no_passage"
  :unpaired    | :whole(_)    => "other_visit_unpaired"
}

// The totals that begin the summary.
pub fn summary(day: Map<Text, Verdict>, outcomes: [Outcome]) -> Text {
  var settled = List<Line>(), waiting = 0, for_a_person = 0
  for _, verdict in day {
    match verdict {
      :settled(lines) => settled.extend(lines)
      :held(hold) if hold.reason is :waiting(_) => waiting += hold.visits.size
      :held(hold) => for_a_person += hold.visits.size
    }
  }

  totals = """
    Settled: {visit_count(settled.size)}, charged {dollars(settled.sum(line => line.charged_cents))}
    Underpaid: {imbalance(settled, :underpaid)}
    Overpaid: {imbalance(settled, :overpaid)}
    Held for a device: {visit_count(waiting)}
    Held for a person: {visit_count(for_a_person)}
    """
  if outcomes.is_empty() { return totals }

  used = outcomes.count(outcome => outcome == :used)
  """
    {totals}
    Written off: {imbalance(settled, :written_off)}
    Decisions: {used} used, {outcomes.size - used} unused
    """
}

fn imbalance(settled: [Line], status: Status) -> Text {
  lines = settled.filter(line => line.status() == status)
  cents = lines.sum(line => (line.charged_cents - line.paid_cents).abs())
  "{visit_count(lines.size)}, by {dollars(cents)}"
}

fn visit_count(count: Int) -> Text { count.with_noun("visit", "visits") }

type Dollars = Decimal(2)

fn dollars(cents: Int) -> Text { "${Dollars.units(cents)}" }

// The summary ends with one of these for each unread device. `problems` are what went wrong in
// asking it.
pub fn unread_line(source: Source, problems: [Text]) -> Text {
  if source.is_given_up { return "Given up: {source.device.name}" }
  if source.is_in_doubt {
    return "Unread: {source.device.name}: its log may be another device's"
  }

  cause = if problems.is_empty() {
    ""
  } else {
    " ({printf.replace_control_chars(problems.join("; "))})"
  }

  "Unread: {source.device.name}: {shortfall(source.log)}{cause}"
}

// Says what an unread log lacks.
fn shortfall(log: Log) -> Text {
  if log.extent is none { return "nothing was read" }

  ranges = log.gaps().map(gap => {
    if gap.first == gap.last { "{gap.first}" } else { "{gap.first}-{gap.last}" }
  })

  "missing events {ranges.join(", ")}"
}
