# closeout

closeout closes a day's books for a park-and-ride operator. After the last bus, it reads the day's log from
every entry gate, exit gate, pay station and transit validator, all at once. It pairs each ticket's entries
and exits into visits, prices them, and compares the charges with what the driver paid.

Some devices won't answer, and a driver shouldn't be blamed for a payment that nobody has read. So closeout
*settles* only the visits that no missing device could change. It *holds* the others, and says what each is
waiting for. The office then finishes the day by running it again, or by deciding what the logs leave open.

## Try it

The folder demo/ has one lot with four drivers. Its gates and its pay station answer, but its validator, which
is called `bus`, never does. Run these from the top of the project, where there should be no books/ folder yet.

    stet build
    timeout 10 python3 -m http.server --bind 127.0.0.1 --directory demo 8000 >/dev/null 2>&1 &
    tmp/main 2027-01-06 --site demo/site.json --books books --cutoff 3s

After three seconds, it prints a summary and exits with 1, since a device is missing.

    Settled: 2 visits, charged $8.00
    Underpaid: 0 visits, by $0.00
    Overpaid: 0 visits, by $0.00
    Held for a device: 2 visits
    Held for a person: 0 visits
    Unread: bus: nothing was read (page 1: status 404)

The held visits are in books/2027-01-06/held.csv. north-1 paid less than the full fee, but the validator may
have their rider's discount. No gate saw north-4 leave.

    ticket,entered,exited,paid_cents,reason,waiting_for
    north-1,2027-01-06T08:00:00.000Z,2027-01-06T11:00:00.000Z,150,waiting,bus
    north-4,2027-01-06T12:00:00.000Z,,300,waiting,bus

The office learns that the validator was stolen, and finds north-4's exit on camera. It writes both decisions
in demo/decisions.csv.

    day,action,subject,time,note
    2027-01-06,give_up,bus,,stolen
    2027-01-06,add_exit,north-4,2027-01-06T14:00:00Z,"gate was up, seen on camera"

Run the day again with that file.

    tmp/main 2027-01-06 --site demo/site.json --books books --decisions demo/decisions.csv

Nothing is held now, and it exits with 0. north-4 has paid in full. north-1's shortfall is written off, since
nobody can tell whether they rode the bus.

    Settled: 4 visits, charged $15.50
    Underpaid: 0 visits, by $0.00
    Overpaid: 0 visits, by $0.00
    Held for a device: 0 visits
    Held for a person: 0 visits
    Written off: 1 visit, by $3.00
    Decisions: 2 used, 0 unused
    Given up: bus

## Closing a day

    closeout DAY --site FILE --books FOLDER [--cutoff 10m] [--decisions FILE]

A run asks each device for its log, and keeps asking for any gaps until the cutoff. A device is *read* once all
of its events have come, and *unread* until then. An unread device is *awaited*, unless the office has *given
it up*.

If some devices are still awaited, run the same day again later. A rerun asks only for what it lacks, and goes
on from the page where it left off. It's safe to stop a run at any point.

| Exit code | Meaning |
|-|-|
| 0 | Every device was read or given up. Some visits may still be held for a person. |
| 1 | Some devices are still awaited. |
| 2 | The command, the site file or the decisions file has a mistake, which standard error names. No device was asked, and no summary is printed. |
| 3 | The books are damaged, can't be written or are in use, or they need a device that's no longer listed. |
| 101 or 141 | The lists were saved, but the summary couldn't be printed. The code is 141 if a pipe was closed. |

### The site file

The site file has the operator's rates and devices, and [demo/site.json](demo/site.json) shows every field. Keep
it outside the books' folder.

- **Rates.** `grace_minutes` come off each stay, and each period that's begun after that costs `period_cents`.
  A validated ticket gets `rider_discount_cents` off its day's fees. Each visit after a ticket's first adds
  `reentry_cents`, which is 0 if it's left out, and the discount never comes off that. Last, the ticket's
  total is limited to `daily_cap_cents`.
- **Devices.** A device's `name` has at most 200 characters. Its `kind` is `entry_gate`, `exit_gate`,
  `pay_station` or `validator`. Its `lots` have to include every lot whose tickets it accepts, since those are
  the lots that wait for it.
- **Lots.** Each lot that the file names needs an entry gate, an exit gate and a pay station, or the file is
  refused. A device that an earlier run of the day listed counts too, for all the lots and kinds that it has
  had. A validator is optional.

For example, at the demo's rates a rider stays for an hour, and later comes back for five minutes. The fees
for those stays are 150 and 0 cents. The discount and the re-entry fee make the charges 0 and 100.

### The books

Each day has a folder, FOLDER/DAY. Every run rewrites its two lists whole, so if you copy their rows elsewhere,
replace the rows that you copied before.

| File | What it holds |
|-|-|
| settled.csv | This lists each settled visit, with the fee for its stay, what it's charged and what was paid. Its status is `paid`, `underpaid`, `overpaid`, `written_off` or `accepted`. |
| held.csv | This lists each held visit, with one of the reasons below. |
| decided.csv | Once the day has had decisions, this lists each of them with its outcome. |
| kept_decisions.csv | This is the last decisions file that a run was given. |
| terms.json | These are the day's *terms*: the rates of its first run, and every device that any of its runs listed. |
| given_up.json | This has the lots where each given-up device has a write-off. |
| logs/ | These are the events that have been read from each device. Remove a file to read that device afresh. |

| Reason | Why the visit is held |
|-|-|
| `waiting` | It's waiting for the devices in `waiting_for`. Every other reason needs a person. |
| `no_exit`, `no_entry` | No gate saw the car leave, or none saw it arrive. |
| `no_passage` | The ticket was paid or validated, but no gate saw it. |
| `other_visit_unpaired` | Another of the ticket's visits lacks its entry or its exit. |
| `bad_time` | A gate gave the ticket a date that can't be right (see [Wrong clocks](#wrong-clocks)). |
| `unknown_lot` | The ticket belongs to none of the day's lots. |

## Finishing a day by decisions

The office passes its decisions with `--decisions FILE`, which is CSV as a spreadsheet saves it. Each row has
the day, an action, a subject, a time and a note. Only adds and drops have a time, which is written as in a
log. The note is free text. An entry or an exit is called a *passage*.

| Action | Subject | What it does |
|-|-|-|
| `give_up` | a device | It stops asking the device and waiting for it. What was read from it still counts. |
| `add_entry`, `add_exit` | a ticket | It adds a passage that the gate missed, at `time`. |
| `drop_entry`, `drop_exit` | a ticket | It disregards one logged passage at exactly `time`. |
| `accept` | a ticket | It closes the ticket on what was paid. |

- **Giving up** turns each visit that would be `underpaid` in the device's lots into `written_off`, with the
  same amounts. The summary counts written-off and accepted visits as settled too.
- **A ticket's decisions** are used only if the ticket would be held for a person, after any giving up. So
  they may take effect on a later run. An `unknown_lot` ticket can only be accepted, and only once no device
  is awaited.
- **A ticket's adds and drops** are used together or not at all. Every drop has to match, and the ticket then
  has to go in and out by turns, at least once, with no bad time. It's settled by the usual rules, with the
  re-entries that it then has, so it may be underpaid.
- **Accepting** outranks the ticket's other decisions. Its held rows move to settled.csv as `accepted`, with no
  fee for a stay or a re-entry. The first row has all of the payments, and is charged them up to the daily cap,
  above which it's `overpaid`. The other rows' amounts are 0.

Each file replaces the day's whole set of decisions, so taking a row out undoes it, and a bare header undoes
them all. A run without the option uses the last set. The summary has its lines on write-offs and decisions
only while the set has rows.

A file is refused if it can't be read, or if it has a wrong header, another day, an unknown action, no subject,
or a missing, malformed or needless time. Standard error names its first bad line, and nothing changes.

In decided.csv, a row's `outcome` is `used`, or else it says why the row wasn't.

| Outcome | Why it's unused |
|-|-|
| `repeated` | An earlier row has the same action, subject and moment. |
| `already_read`, `unknown_device` | The device is read, or isn't one of the day's. |
| `unknown_ticket` | Nothing that has been read shows the ticket. |
| `already_settled` | The ticket settles without it. |
| `waiting` | A device has still to be read or given up. |
| `outranked` | The ticket also has an `accept`. |
| `unknown_lot` | The ticket can only be accepted. |
| `unmatched_drop` | One of the ticket's drops matches no logged passage. |
| `bad_time`, `unpaired` | The ticket's adds and drops would leave a bad time, or passages that don't pair up. |

## What a device serves

`GET URL/DAY/PAGE` returns a page of the device's log, counted from 1. Until the device has closed that day's
log, it has to answer with some status other than 200. A log with no events still has a page 1.

    {"device": "north-pay", "day": "2027-01-06", "total_events": 1, "page_size": 50, "events": [
      {"number": 1, "at": "2027-01-06T10:55:00Z", "ticket": "north-1", "action": "payment", "cents": 150}
    ]}

Events are numbered from 1 each day, and page 1 has the first `page_size` of them. Pages may repeat events. An
event's `action` is `entry`, `exit`, `payment` or `validation`, to match the device's kind. A ticket begins
with its lot's name and a `-`. A time's second 60 is read as second 59.

## Rarer cases

### A car that stays overnight

Suppose that north-7 comes at 18:00 on the 6th, and pays and leaves on the 7th. It's held as `no_exit` on the
first day, and as `no_entry` on the second. Accept it on the first day, which charges it nothing.

    day,action,subject,time,note
    2027-01-06,accept,north-7,,stayed overnight

Add its entry on the second day, which charges it for the whole stay, up to the cap.

    day,action,subject,time,note
    2027-01-07,add_entry,north-7,2027-01-06T18:00:00Z,from the 6th's held list

Each day's books stand alone, so payments, validations and visits don't carry over, and an entry from before
the day before is a bad time. If the car paid or was validated on the first day, or stayed longer, accept it on
both days. If it had other stays on those days, see [Limits](#limits).

### Wrong clocks

An entry or an exit has a *bad time* unless its date in UTC is the day being closed, the day before or the day
after. A ticket with one is `waiting` while any device of its lot is awaited. Then each of its rows is held as
`bad_time`, until the office drops that passage or accepts the ticket. Payments and validations count whatever
their times are.

### Malformed events

An event that's malformed, as by its time, its amount or its action, is left out, and the page's other events
count. Its number stays missing and is asked for again, and the summary says why.

    Unread: north-pay: missing events 2 (page 1: event 2: "cents": must be 0 to 100000000)

### Correcting a day's rates or devices

A day keeps its first rates, and goes on waiting for a device that has left the site file. To close it on the
site file as it is now, remove its terms.json. Where that could put a driver in debt, the run stops with 3 and
names the device.

- A device that's no longer listed may have a log. List the device again, or remove the log.
- A kept `give_up` may name a device that's no longer listed, or no longer listed for a lot where it has a
  write-off. That run changes nothing. List the device again, or pass decisions without that row.

### Renaming a device

Replace the device's name in the site file with one that the day hasn't used, and run again. Once its log has
been read under the new name, the run says that the two names have the same log, and counts it once.

The two logs may *conflict*, which means that they have an identical event but differ on another number. Both
names then count as unread, and the summary says of each that `its log may be another device's`. Each number
counts once, as the newer name has it, even after both are given up. To go by the new log alone, remove the old
log and terms.json.

Names that were ever in the site file together are two devices'. If they have the same log, both count as
unread, since one of those devices may never have answered. If the names were mixed up, put them
right and remove both logs. If there's really just one device, take the wrong name out of the site file, and
remove its log and terms.json.

## Limits

**A driver can be charged wrongly.**
- A driver who paid can be `underpaid` if a station served an empty log before closing its day or logged a
  blank ticket, or if a gate's clock is a day slow. A clock that shows a good time is always believed.
- If a lot is left off one device's list, nothing may notice. That lot's drivers can then be `underpaid` while
  the device is unread.
- Accepting an overnight car forgives its earlier stays that day. Dropping its evening entry charges them, and
  works on a second night too.

**Devices are known only by their names and their events.**
- Names that are listed together are two devices. So don't list a renamed device's old name beside its new one,
  since logs that differ then both count in full.
- Logs with no identical event can't be told from two devices' logs, so both count in full.
- Two real devices with wholly identical logs hold their lots until both are given up.
- If nothing was read under an old name, the day waits for it until it's given up or terms.json is removed.
- A device that answers under a dead one's name is noticed only if one of its events is read under both names.
- Adding a device and rerunning a closed day holds its lots until it's read or given up.

**Some things can't be decided or read.**
- If a ticket has two entries, or two exits, at one moment, only one can be dropped.
- A ticket with a blank name can't be decided, since a row needs a subject. It stays held as `unknown_lot`, with
  whatever was paid on it.
- A spreadsheet may rewrite the day as `1/6/2027`, which is refused. Keep that column as text.
- `"events": null` is malformed, and so is `"cents": 0` on an entry.
- A TLS handshake has 25 seconds at most, so an https device that needs longer is never read.

**Large days take memory and time.**
- A day of 500,000 tickets took about 3 seconds and 750 MB to settle from its saved logs. With a million
  decisions, it took about 4 seconds and 1.1 GB.
- Memory grows with held tickets times unread devices. A day with 50,000 and 100 took 1.1 GB.
- Renaming 1,000 devices took a run from under a second to 8 seconds.
- A run needs a connection for each device, so the hard limit on open files has to be above their number.

## What's proved

The compiler proves the following, whatever the logs and the rates are. The proofs start from the site file, the
decisions and the logs as the program has read them. They end at each ticket's *verdict*, which is its settled
visits or the reason why it's held. Here, a lot's devices are those that are listed for it, and any that has
logged one of its tickets.

**Whatever the office decides**
- No visit is marked underpaid while a device of its lot is unread, even one that's given up.
- No visit is written off unless an unread device of its lot is given up.
- No visit is settled while a gate or a pay station of its lot is awaited.
- No ticket is charged more than the daily cap in a day's books, re-entry fees included.
- Every ticket in the logs is either settled or held, with exactly the cents that were paid on it. No other
  ticket appears.
- A ticket that still has a bad time has no fee.
- A ticket that settles without the decisions settles in just the same way with them, on the same logs.

**What decisions can do**
- A device is given up exactly if a `give_up` row names it, and it's then not asked.
- Writing off changes no amount.
- The other rows can only settle a ticket that they name and that's held for a person. It's then charged
  what it paid, up to the cap, or else by the usual rules.
- A ticket of an unknown lot can only be accepted, and only once no device is awaited.
- Accepting settles any other ticket that's held for a person, and keeps its visits. If a ticket's adds and
  drops are used, all of them are, and nothing else changes its passages. These two are proved once the
  ticket's rows have been found. Finding them is only tested, and so is that adds and drops are used whenever
  they can be.

**Charges, before any ticket is decided or written off**
- Each of a ticket's entries and exits is in exactly one visit.
- A settled stay's fee is the price of the fewest periods that cover it after the grace. So a shorter stay
  never has a higher fee.
- A settled ticket's total is its fees, less the discount if a log has its validation, plus the re-entry fee
  for each visit after its first, up to the cap. Each visit is charged what it adds to that total.
- Only the cap takes anything off a re-entry fee.
- The discount never raises a ticket's total. It can raise a later visit's charge, by leaving room under the
  cap.
- The step that shares out a ticket's payments leaves no visit underpaid if they cover its total. That the
  verdict keeps those shares is only tested, and so is that payments go to the earliest charges.

**Settling and holding, before any ticket is decided or written off**
- A ticket of a known lot is settled if it went in and out by turns, it has no bad time and none of its
  lot's devices is awaited. One that didn't go in and out by turns is never settled.
- A ticket with a bad time is never settled, and no other is held as `bad_time`. If its lot is known, it's
  `waiting` while any of that lot's devices is awaited, and `bad_time` once none is.
- A held ticket of a known lot names all of that lot's awaited devices, and no others. It may leave out a
  validator if it has no bad time, it has paid in full and a discount wouldn't lower its total. A ticket of
  an unknown lot names none.
- A settled ticket stays just as it is when more of the logs are read. It can still change if the day's rates
  or devices change, a device turns out to take the tickets of a lot that it isn't listed for, a `give_up` is
  undone, or one log turns out to repeat another.
- The re-entry fee makes no difference to the step that settles or holds a ticket with just one visit. That it
  makes none to the finished day, with its decisions, is only tested.

**Counting each event once**
- A log holds each event once, under its number. Collecting never changes or drops an event that was there.
- A page's well-formed events are added to a log exactly if they agree with each other, with the device's
  kind, and with the log's events, `total_events` and `page_size`. Otherwise nothing changes. Picking them
  out, and refusing a page that names another device or day, are only tested.
- A device's log holds only events of its kind, or of a kind that the day's earlier runs listed it as. A
  saved log that names another device or day is never taken.
- Two logs are *related* in two cases. One is that they have an identical event, and one name may be the other
  renamed. The other is that two different devices' logs have an identical event, are equally long and differ
  on no number.
- A number that's in two related logs counts just once, and never as the log that's later in the day's terms has
  it. A rerun puts the site file's devices first in the terms, and keeps the others in their order. That the
  newer name's version then wins, over any series of renames, is only tested.
- If an old name's log and a new name's conflict, neither counts as read.
- If two different devices' logs are related, neither counts as read. A rerun never takes names that were listed
  together for one renamed device.
- A log that's related to no other counts in full. No event is left out unless it, or a renamed device's other
  version of it, is in another log.
- A device that's still in the site file is never taken as read because another is.

**The site file**
- Its lots are accepted exactly if each has an entry gate, an exit gate and a pay station, in the file or
  in the day's terms.json.
- No file is saved and no device is asked until it and any decisions file have been read, and its lots
  have been accepted.

**Reruns**
- A rerun keeps the rates that it finds in terms.json. It has every device that's there or in the site file,
  once, with all of its lots and all of its kinds.
- A run settles the day that was asked for, at those rates, with one log for each of those devices. Both
  lists are made from its verdicts.

## What's only tested

The tests run the whole program against fake devices, with lost replies, kills, power cuts, failing disks, and a
site file that changes between runs. Many of their inputs are generated. No proof covers the following.

**Reading and writing**
- The rates and the devices are taken from the site file as they're written there. A bad re-entry fee is
  refused, and one that's left out of the site file or of saved terms is 0.
- A refused site file exits with 2 and prints no summary, and each incomplete lot is named with what it lacks.
  Generated series of site files are compared with a plain model.
- The logs, the terms and the two lists hold what was saved, under any device name that's accepted. A crash
  leaves each visit in a list.
- The lists, the summary and the warnings say what they should, including `waiting_for`. Generated verdicts are
  written and read back.
- Each run ends with the right exit code.

**Collecting**
- The asking ends at the cutoff, and a slow device doesn't hold up the others.
- Connecting gets the same growing time as an answer, up to a minute.
- Reruns come to every missing page, whichever pages are bad and however short the cutoff is.
- Only a page's malformed events are left out, and second 60 is read as 59.

**Settling and deciding**
- Reading just the devices that a held ticket names is enough to settle it. Generated days are compared with a
  plain model, and with the same days when some of their events are missing.
- A renamed device's old name stops being waited for, and a settled driver's payments come out right over a
  series of renames.
- A saved log whose device isn't in the terms stops the run, and removing terms.json turns no write-off into a
  debt.
- A decisions file is read as it's written, and its mistakes are refused. A day's set is kept through reruns and
  crashes, and each row has the right outcome. Generated days and decisions are compared with a plain model.

**The built program**
- test/busy_day.py closes 50,000 tickets from 120 devices over real HTTP.
- test/decided_day.py finishes 50,000 tickets by 100,000 decisions.
- test/many_stations.py reruns 600 unread devices under a limit of 1,024 open files.
- test/slow_connections.py reads a station whose TLS handshake takes 12 seconds.

Pages, the site file, the decisions and saved files are also checked on every run, as they're read.

## Finding your way in the code

Start with `close_day` in src/main.stet, which takes these steps in order.

| Step | Modules in src/ |
|-|-|
| Read the site file and the decisions. | site, rates, devices, decisions, times |
| Open the books, and choose the day's terms. | books, terms, missing_terms, given_up |
| Ask the devices for their logs. | collector, pages, logs, sources |
| Count a log once if it has two names. | repeats |
| Settle or hold each ticket. | settlement, tickets, bills, verdicts, finality |
| Apply the decisions, and write off shortfalls. | closing, rulings |
| Write the lists and the summary. | reports |

A module's claims are in its .stet file, and its tests are in the .tests file beside it. The tests of the whole
program begin in src/main.tests, and go on by topic in src/scenes/. NOTES.md has the rules that must always
hold, and the finer ones that aren't given here. To check a change, run `stet prove --thorough` and then
`stet test --thorough --scripts`.
