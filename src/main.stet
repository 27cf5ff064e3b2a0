// closeout DAY [--site FILE] [--books FOLDER] [--cutoff DURATION]
import cli
import client
import io
import json
import printf
import settings
import tasks
import time
import ./books { Books }
import ./collector
import ./repeats
import ./reports
import ./settlement
import ./site { Site }
import ./sources { Source }
import ./terms { IncompleteLots }

// Collects a day's logs from the devices, and settles the visits that no missing device could
// change.
data Options {
  day: time.Date,        // the day to close, such as 2027-01-06
  site: cli.File,        // the JSON file of rates and devices
  books: cli.File,       // the folder to write in
  cutoff: Cutoff = 10m,  // how long to keep asking the devices
}

type Cutoff = Duration where it >= 0s, "can't be negative"

Options is cli.Cli {
  day as "DAY", site as "--site FILE", books as "--books FOLDER"
}

table Ending  | exit_code: u8 {
  all_read    | 0
  some_unread | 1
  bad_site    | 2
  bad_books   | 3
}

// A device's log, and the last thing that went wrong in reading it.
data Reading { source: Source, problem: Text? = none }

// No file is changed and no device is asked until the site file has been accepted.
claim before io.save(_, _) { is_site_accepted() }
claim before collector.pull(_, _, _, _) { is_site_accepted() }
claim never uses files except [files.read, io.save, io.make_folders, io.lock]
claim never uses network except [collector.pull]

spec fn is_site_accepted() -> Bool { settings.load returned _ and terms.check_lots returned _ }

fn main() -> u8 {
  options = cli.read<Options>("closeout") catch e { return cli.report(e) }
  site = settings.load(() => site.read(cli.given<Options>().site.path())) catch e {
    return io.report(Ending.bad_site.exit_code, "closeout: {e}")
  }

  // The summary says what's wrong with each device, so the client needn't log every failed call.
  with Http = client.new_pool(quiet: true) {
    close_day(options, site).exit_code catch e {
      match e {
        IncompleteLots(incomplete) => report_lots(incomplete)
        else => io.report(Ending.bad_books.exit_code, "closeout: {e}")
      }
    }
  }
}

fn report_lots(incomplete: IncompleteLots) -> u8 {
  for lot, kinds in incomplete.lacking {
    names = kinds.map(kind => kind.name).join(" or ")
    io.print_error("closeout: lot {json.quote(lot)} in the site file has no {names}")
  }

  Ending.bad_site.exit_code
}

fn close_day(options: Options, site: Site) -> Ending {
  // What's settled is every device in the day's terms, at the day's rates, with repeats left out.
  claim before settlement.settle(given, rates, day) {
    last Books.record_terms(_, _) returned recorded
      and rates == recorded.rates
      and day == options.day
      and given.size == recorded.devices.size
      and every at, source in given { source.device == recorded.devices[at] }
  }

  claim before settlement.settle(given, _, _) {
    last repeats.count_once(_, _) returned trimmed and identical(given, trimmed)
  }

  claim before Books.save_lists(_, settled, held) {
    last settlement.settle(_, _, _) returned day
      and settled == reports.settled_csv(day)
      and held == reports.held_csv(day)
  }

  // Nobody is charged from a time that can't be this day's.
  claim before Books.save_lists(_, _, _) {
    last settlement.settle(_, _, _) returned day
      and every _, verdict in day { verdict is :held(_) or not verdict.has_bad_time(options.day) }
  }

  books = books.open(options.books.path(), options.day)
  terms = books.record_terms(site.terms)
  books.check_logs_belong(terms)
  if terms.rates != site.terms.rates {
    io.print_error("closeout: the rates have changed, and this day keeps those in its terms.json")
  }

  var readings = terms.devices.map(device => Reading { source: books.load_source(device) })

  // Every device has a task of its own, so that dead ones can't use up the places in a pool.
  tasks.limit_waits(options.cutoff, () => tasks.each(edit readings, (_, edit reading) => {
    invariant readings.size == terms.devices.size
    invariant every at, other in readings { other.source.device == terms.devices[at] }

    reading.problem = match site.addresses.get(reading.source.device.name) {
      some(address) => collector.pull(edit reading.source, address, options.day, books)
      none => "it's no longer in the site file"
    }
  }))

  collected = readings.map(reading => reading.source)
  warn_of_repeats(collected)
  counted = repeats.count_once(collected, site.terms.devices)
  verdicts = settlement.settle(counted, terms.rates, options.day)
  books.save_lists(reports.settled_csv(verdicts), reports.held_csv(verdicts))

  Console.print(reports.summary(verdicts))
  for at, source in counted {
    if not source.is_read() { Console.print(unread_line(source, readings[at].problem)) }
  }

  if counted.all(source => source.is_read()) { :all_read } else { :some_unread }
}

fn warn_of_repeats(collected: [Source]) {
  for at, source in collected {
    earlier = collected[..at]
    first = earlier.first_where(other => repeats.is_repeat(source, other)) else continue
    names = "{first.device.name} and {source.device.name}"
    io.print_error("closeout: {names} have the same log, and its events are counted once")
  }
}

fn unread_line(source: Source, problem: Text?) -> Text {
  if source.is_in_doubt {
    return "Unread: {source.device.name}: its log may be another device's"
  }

  cause = if problem is some(text) { " ({printf.replace_control_chars(text)})" } else { "" }
  "Unread: {source.device.name}: {reports.shortfall(source.log)}{cause}"
}
