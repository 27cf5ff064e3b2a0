// The office may remove a day's terms.json, as it does to correct a rate. The site file then
// becomes the day's terms, and a device that it has lost is forgotten. These two checks stop the
// run where that would put a driver in debt.
import ./books { Books, Trouble }
import ./decisions { Sheet }
import ./devices { Device }
import ./given_up { GivenUp }

// Each of `given_up_unlisted` is a device's name, or a name and a lot.
pub type Stop = given_up_unlisted(List<Text>) | log_left_over(device: Text)

pub Stop is Shown {
  fn text(self) -> Text {
    match self {
      :given_up_unlisted(names) => "terms.json is missing, and the site file lacks "
        + "{names.join(", ")}: list what was given up again, or pass decisions without its give_up"
      :log_left_over(name) =>
        "logs/{name}.json is left over: list {name} in the site file, or remove it"
    }
  }
}

// Only the site file now says that a given-up device is one of a lot's. If it no longer does, that
// lot's write-offs would become debts. This is for a day that has no terms.json, so it has to come
// before a new one is saved. `new_sheet` is the decisions that this run was passed.
pub fn check_given_up(books: Books, listed: [Device], new_sheet: Sheet?) {
  names = still_given_up(books, new_sheet)
  if names.is_empty() { return }

  unlisted = unlisted_of(names, books.load_given_up(), listed)
  if not unlisted.is_empty() { fail Stop.given_up_unlisted(unlisted) }
}

// The devices that an earlier run's decisions gave up, and that this run's do too.
fn still_given_up(books: Books, new_sheet: Sheet?) -> Set<Text> {
  kept = books.load_decisions() catch Trouble(damage) {
    if new_sheet is none { fail damage }
    return Set()  // A new set replaces a damaged one.
  }

  names = decisions.given_up(decisions.in_sheet(kept))
  if new_sheet is none { return names }
  names.intersection(decisions.given_up(decisions.in_sheet(new_sheet)))
}

// Names each of these devices that isn't listed, or isn't listed for a lot where it has a
// write-off.
fn unlisted_of(names: Set<Text>, earlier: GivenUp, listed: [Device]) -> List<Text> {
  var unlisted = List<Text>()
  for name in names {
    device = listed.first_where(device => device.name == name) else {
      unlisted.push(name)
      continue
    }

    for lot in earlier.lots.get(name) else [] {
      if not device.serves(lot) { unlisted.push("{name} at {lot}") }
    }
  }

  unlisted
}

// A log may be all that's left of a device that has gone from the site file. Going on without it
// would mark its payers underpaid. This is for every run, since the first that it stops has already
// saved terms without that device.
pub fn check_logs(books: Books, in_terms: [Device]) {
  for name in books.logged_devices() {
    if not in_terms.any(device => device.name == name) { fail Stop.log_left_over(name) }
  }
}
