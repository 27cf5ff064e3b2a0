// closeout DAY [--site FILE] [--books FOLDER] [--cutoff DURATION] [--decisions FILE]
import cli
import client
import io
import json
import semaphore { Semaphore }
import settings
import tasks
import time
import ./books { Books }
import ./collector { Saves }
import ./decisions { Decision, Sheet }
import ./given_up { GivenUp }
import ./missing_terms
import ./repeats
import ./reports
import ./settlement
import ./site { Site }
import ./sources { Source }
import ./terms { IncompleteLots, Terms }

// Collects a day's logs from the devices, and settles the visits that no missing device could
// change.
data Options {
  day: time.Date,        // the day to close, such as 2027-01-06
  site: cli.File,        // the JSON file of rates and devices
  books: cli.File,       // the folder to write in
  cutoff: Cutoff = 10m,  // how long to keep asking the devices
  decisions: cli.File?,  // the CSV file of the office's decisions for the day
}

type Cutoff = Duration where it >= 0s, "can't be negative"

Options is cli.Cli {
  day as "DAY", site as "--site FILE", books as "--books FOLDER", decisions as "--decisions FILE"
}

table Ending   | exit_code: u8 {
  none_awaited | 0
  some_awaited | 1
  bad_input    | 2
  bad_books    | 3
}

// A device's log, and what went wrong in reading it.
data Reading { source: Source, problems: List<Text> = [] }

// No file is changed and no device is asked until the site file and any decisions file have been
// accepted.
claim before io.save(_, _) { is_input_accepted() }
claim before collector.pull(_, _, _, _) { is_input_accepted() }
claim never uses files except [files.read, io.save, io.make_folders, io.lock]
claim never uses network except [collector.pull]

spec fn is_input_accepted() -> Bool {
  settings.load returned _ and read_decisions returned _ and terms.check_lots returned _
}

fn main() -> u8 {
  options = cli.read<Options>("closeout") catch e { return cli.report(e) }
  site = settings.load(() => site.read(cli.given<Options>().site.path())) catch e {
    return io.report(Ending.bad_input.exit_code, "closeout: {e}")
  }

  new_sheet = read_decisions(options) catch e {
    io.print_error("closeout: --decisions: {e}")
    return Ending.bad_input.exit_code
  }

  // The summary says what's wrong with each device, so the client needn't log every failed call.
  with Http = client.new_pool(quiet: true), Saves = Semaphore.new(collector.saves_at_once) {
    close_day(options, site, new_sheet).exit_code catch e {
      match e {
        IncompleteLots(incomplete) => report_lots(incomplete)
        else => io.report(Ending.bad_books.exit_code, "closeout: {e}")
      }
    }
  }
}

fn read_decisions(options: Options) -> Sheet? {
  claim if succeeds and options.decisions is not none { decisions.parse returned _ }

  file = try options.decisions
  decisions.parse(io.read(file.path()), options.day)
}

fn report_lots(incomplete: IncompleteLots) -> u8 {
  for lot, kinds in incomplete.lacking {
    names = kinds.map(kind => kind.name).join(" or ")
    io.print_error("closeout: lot {json.quote(lot)} in the site file has no {names}")
  }

  Ending.bad_input.exit_code
}

fn close_day(options: Options, site: Site, new_sheet: Sheet?) -> Ending {
  // What's settled is every device in the day's terms, at the day's rates, with repeats left out.
  claim before settlement.close(given, _, rates, day) {
    last record_terms(_, _, _) returned recorded
      and rates == recorded.rates
      and day == options.day
      and given.size == recorded.devices.size
      and every at, source in given { source.device == recorded.devices[at] }
  }

  claim before settlement.close(given, _, _, _) {
    last repeats.count_once(_, _) returned trimmed and identical(given, trimmed)
  }

  claim before Books.save_lists(_, settled, held) {
    last settlement.close(_, _, _, _) returned day
      and settled == reports.settled_csv(day.verdicts)
      and held == reports.held_csv(day.verdicts)
  }

  // No fee is worked out from a time that can't be this day's.
  claim before Books.save_lists(_, _, _) {
    last settlement.close(_, _, _, _) returned day
      and every _, verdict in day.verdicts { verdict.has_no_fee_from_bad_time(options.day) }
  }

  // The devices that are given up are just those that the decisions name.
  claim before settlement.close(given, rows, _, _) {
    every source in given {
      source.is_given_up == rows.has(Decision { action: :give_up, subject: source.device.name })
    }
  }

  books = books.open(options.books.path(), options.day)
  terms = record_terms(books, site.terms, new_sheet)
  if terms.rates != site.terms.rates {
    io.print_error("closeout: the rates have changed, and this day keeps those in its terms.json")
  }

  sheet = books.record_decisions(new_sheet)
  decided = decisions.in_sheet(sheet)
  given_up = decisions.given_up(decided)
  readings = read_devices(terms, given_up, options, site, books)
  counted = repeats.count_once(readings.map(reading => reading.source), site.terms.devices)
  warn_of_same_logs(counted)
  closing = settlement.close(counted, decided, terms.rates, options.day)
  if not given_up.is_empty() { books.save_given_up(GivenUp(counted, closing.verdicts)) }
  books.save_lists(reports.settled_csv(closing.verdicts), reports.held_csv(closing.verdicts))
  if sheet is some(kept) {
    books.save_decided(reports.decided_csv(kept.rows, closing.outcomes))
  }

  Console.print(reports.summary(closing.verdicts, closing.outcomes))
  for at, source in counted {
    if not source.is_read() {
      Console.print(reports.unread_line(source, readings[at].problems))
    }
  }

  if counted.any(source => source.is_awaited()) { :some_awaited } else { :none_awaited }
}

// Works out and saves the terms that this day is closed on, given those of today's site file. If
// that file is refused, nothing is saved.
fn record_terms(books: Books, current: Terms, new_sheet: Sheet?) -> Terms {
  claim before terms.for_run(given, earlier) {
    given == current and last Books.load_terms(_) returned saved and earlier == saved
  }

  claim if succeeds {
    last terms.for_run(_, _) returned chosen and result == chosen
  }

  saved = books.load_terms()
  day_terms = terms.for_run(current, saved)
  if saved is none {
    missing_terms.check_given_up(books, current.devices, new_sheet)
  }

  if saved != day_terms { books.save_terms(day_terms) }
  missing_terms.check_logs(books, day_terms.devices)
  day_terms
}

// Asks each of the day's devices for what its saved log lacks, unless it's given up.
fn read_devices(
  terms: Terms,
  given_up: Set<Text>,
  options: Options,
  site: Site,
  books: Books,
) -> List<Reading> {
  claim before collector.pull(source, _, _, _) { not source.is_given_up }
  claim if succeeds {
    result.size == terms.devices.size and every at, reading in result {
      reading.source.device == terms.devices[at]
        and reading.source.is_given_up == given_up.has(terms.devices[at].name)
    }
  }

  var readings = terms.devices.map(device => {
    Reading { source: books.load_source(device).with_given_up(given_up.has(device.name)) }
  })

  // Every device has a task of its own, so that dead ones can't use up the places in a pool.
  tasks.limit_waits(options.cutoff, () => tasks.each(edit readings, (_, edit reading) => {
    if not reading.source.is_given_up {
      reading.problems = match site.addresses.get(reading.source.device.name) {
        some(address) => collector.pull(edit reading.source, address, options.day, books)
        none => ["it's no longer in the site file"]
      }
    }
  }))

  readings
}

fn warn_of_same_logs(counted: [Source]) {
  for source in counted {
    first = source.same_log_as else continue
    names = "{first} and {source.device.name}"
    io.print_error("closeout: {names} have the same log, and its events are counted once")
  }
}
