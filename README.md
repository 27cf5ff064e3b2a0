# closeout

Closes a day's books for a park-and-ride operator. It pulls the logs of all the gates, pay stations
and validators at once, asks again for gaps until a cutoff, and settles the visits that no missing
device could change. The others are held, each with the devices that it's waiting for.

    closeout DAY --site FILE --books FOLDER [--cutoff 10m] [--decisions FILE]

Run it again for the same day to settle what was held. It asks only for what it lacks, going on from the
page where it left off, and it's safe to stop at any point. It exits with 0 if every device was read or
given up, 1 if some weren't, 2 for a mistake in the command, the site file or the decisions, and 3 if the
books are damaged, can't be written, are in use or need a device that's no longer listed. If the lists were
saved but the summary can't be printed, it exits with 101, or 141 for a closed pipe.

## Try it

demo/ has a site file and the pages of three devices. The fourth, a validator, never answers.

    stet build
    timeout 10 python3 -m http.server --bind 127.0.0.1 --directory demo 8000 2>/dev/null &
    tmp/main 2027-01-06 --site demo/site.json --books books --cutoff 3s

One driver paid less than the full fee, and is held in case the validator has their discount.

    Settled: 2 visits, charged $8.00
    Underpaid: 0 visits, by $0.00
    Overpaid: 0 visits, by $0.00
    Held for a device: 1 visit
    Held for a person: 0 visits
    Unread: bus: nothing was read (page 1: status 404)

## The site file

[demo/site.json](demo/site.json) has every field. Keep the file outside the books' folder.

- **Rates.** `grace_minutes` come off each stay, and each period that's begun after that costs
  `period_cents`. A validated ticket gets `rider_discount_cents` off its day's fees. Each visit after a
  ticket's first adds `reentry_cents`, which is 0 if it's left out. The discount never comes off that.
  The ticket's total, re-entries included, is limited to `daily_cap_cents`.
- **Devices.** `name` has at most 200 characters. `kind` is `entry_gate`, `exit_gate`, `pay_station` or
  `validator`. `lots` has to list every lot whose tickets the device accepts, since those are the lots
  that wait for it.
- **Lots.** Each lot that the file names needs an entry gate, an exit gate and a pay station. A validator
  is optional. A device in the day's terms.json counts too, for all the lots and kinds that it has there.
  Otherwise the file is refused, and standard error names each such lot and what it lacks. A lot that's
  merely left off one device's list can still go unnoticed, and its drivers may then be marked underpaid
  while that device is unread.

At the demo's rates, a rider who stays an hour and later comes back for five minutes has fees of 150 and
0, and charges of 0 and 100. A day keeps the rates of its first run, so one that was begun before there
were re-entry fees has none.

A site file that's refused asks no device and prints no summary. The day's terms, logs, lists and kept
decisions stay as they were.

## What a device serves

`GET URL/DAY/PAGE` returns a page, counted from 1. Until the device has closed that day's log, it has
to answer with some status other than 200. A log with no events still has a page 1.

    {"device": "north-pay", "day": "2027-01-06", "total_events": 1, "page_size": 50, "events": [
      {"number": 1, "at": "2027-01-06T10:55:00Z", "ticket": "north-1", "action": "payment", "cents": 150}
    ]}

Events are numbered from 1 each day, and page 1 has the first `page_size` of them. Pages may repeat
events. `action` is `entry`, `exit`, `payment` or `validation`, to match the device's kind. A ticket
begins with its lot's name and a `-`. A device is *read* once all of its numbers have come, and
it's *awaited* until it's read or given up.

A time's seconds of 60 are read as 59. An event that's malformed, as by its time, amount or action, is left
out, and the page's others count. Its number stays missing and is asked for again, and the summary says why.

    Unread: north-pay: missing events 2 (page 1: event 2: "cents": must be 0 to 100000000)

## What it writes, in FOLDER/DAY

| File | Holds |
|-|-|
| settled.csv | Each settled visit, with the fee for its stay, its charge after the discount, any re-entry fee and the cap, what was paid, and `paid`, `underpaid`, `overpaid`, `written_off` or `accepted` |
| held.csv | Each held visit. If its reason is `waiting`, `waiting_for` names the devices. The other reasons need a person: `no_exit`, `no_entry`, `no_passage` (no gate saw the ticket), `other_visit_unpaired`, `bad_time` and `unknown_lot` |
| decided.csv | Once the day has had decisions, each of their rows with its `outcome` |
| kept_decisions.csv | The last decisions file, for runs without `--decisions`. Pass a new file to change it |
| given_up.json | Once a device has been given up, those of its lots that have a write-off |
| logs/ | The events that have been read from each device, and which missing page is next. Remove a file to read that device afresh |
| terms.json | The day's rates and devices. Remove it to close the day on the site file as it is now. A device that has left the site file is then no longer waited for, and if it has a log, the run stops with 3 until it's listed again or the log is removed |

If terms.json is missing, and a `give_up` that's kept from an earlier run names a device that isn't in the
site file, the run stops with 3, names it and changes nothing. So it does if the device is no longer listed
for a lot where it has a write-off. List it again, or pass decisions without that row.

Each run rewrites both lists whole, so replace an earlier run's rows with them, and don't add to those.

## Deciding what's held

The office finishes a day with `--decisions FILE`, which is CSV as a spreadsheet saves it.

    day,action,subject,time,note
    2027-01-06,give_up,north-pay2,,flooded
    2027-01-06,add_exit,north-17,2027-01-06T11:00:00Z,"gate was up, seen on camera"
    2027-01-06,accept,north-40,,

| Action | Subject | Does |
|-|-|-|
| `add_entry`, `add_exit` | a ticket | Adds a passage that the gate missed, at `time` |
| `drop_entry`, `drop_exit` | a ticket | Disregards one logged passage at exactly `time` |
| `accept` | a ticket | Closes it on what it paid |
| `give_up` | a device | Stops asking it and waiting for it. What was read from it counts |

Only adds and drops have a time, written as in a log. The note is free text.

- **Giving up.** In the device's lots, a visit that would be `underpaid` is `written_off`, with the same
  amounts. The summary has `Given up: NAME` in place of its Unread line.
- **A ticket's decisions** are used only if, after any giving up, it would be held for a person. So they
  may take effect on a later run. An `unknown_lot` ticket can only be accepted, and only once every device
  is read or given up.
- **Adds and drops** are used together or not at all. Every drop has to match, and the ticket then has to
  go in and out by turns, at least once, with no bad time. It's settled by the usual rules, with the
  re-entries that it then has, and may be underpaid.
- **Accepting** outranks the ticket's other decisions. Its held rows move to settled.csv with no fee, as
  `accepted`. The first has the payments and is charged them up to the daily cap, above which it's
  `overpaid`. The others' amounts are 0, and there's no re-entry fee.
- **A ticket with a blank name** can't be decided, since a row needs a subject. It stays held as
  `unknown_lot`, with whatever was paid on it.

The file replaces the day's whole set, so taking a row out undoes it, and a bare header undoes them all. A
run without the option uses the last set. While the set has rows, the summary has two more lines, and it
counts accepted and written-off visits as settled too.

    Written off: 1 visit, by $3.00
    Decisions: 4 used, 1 unused

In decided.csv, a row's `outcome` is `used`, or one of these.

| Outcome | Why it's unused |
|-|-|
| `repeated` | An earlier row has the same action, subject and moment |
| `already_read`, `unknown_device` | The device is read, or isn't one of the day's |
| `unknown_ticket` | Nothing that has been read shows the ticket |
| `already_settled` | The ticket settles without it |
| `waiting` | A device has still to be read or given up |
| `outranked` | The ticket also has an `accept` |
| `unknown_lot` | The ticket can only be accepted |
| `unmatched_drop` | One of the ticket's drops matches no logged passage |
| `bad_time`, `unpaired` | The ticket's adds and drops would leave a bad time, or passages that don't pair up |

A file that can't be read is refused with 2. So is one with a wrong header, another day, an unknown
action, no subject, or a missing, malformed or needless time, and standard error names its first bad
line. No device is then asked, no summary is printed, and nothing changes.

### A car that stays overnight

north-7 comes at 18:00 on the 6th, and pays and leaves on the 7th. It's held as `no_exit` on the first day
and `no_entry` on the second. Accept it on the first day, which charges it nothing:

    day,action,subject,time,note
    2027-01-06,accept,north-7,,stayed overnight

Add its entry on the second, which charges it for the whole stay, up to the cap:

    day,action,subject,time,note
    2027-01-07,add_entry,north-7,2027-01-06T18:00:00Z,from the 6th's held list

Payments and validations don't carry over from one day to the next, and an entry from before the day
before is a bad time. So if it paid or was validated on the first day, or stayed longer, accept it on both.

## Wrong clocks

An entry or exit has a *bad time* unless its date in UTC is the day being closed, the day before or the
day after. A ticket with one is `waiting` while any device of its lot is awaited, and then each of its rows
is held as `bad_time`, until the office drops that passage or accepts the ticket. Payments and validations
count whatever their times. A clock that's wrong by less can't be noticed, so its visits are charged by
what it shows.

## Renaming a device

Replace its name in the site file with one that the day hasn't used, and run again. Once its log has
been read under the new name, the run says that the two have the same log, and counts it once.

If the two logs have an identical event but differ on another number, both names count as unread, with `its
log may be another device's`. Each number counts once, as the newer name has it, even once both are given up.
To go by the new log alone, remove the old one and terms.json. Don't list both names, which makes them two
devices. **Logs with no identical event can't be told from two devices', and both count in full.**

Names that were ever in the site file together are two devices'. If they have the same log, both count
as unread, since one of those devices may never have answered. If the names were mixed up, put them
right and remove both logs. If there's really just one device, take the wrong name out of the site file,
and remove its log and terms.json.

## Limits

- A TLS handshake has 25 seconds at most, so an https device that needs longer is never read.
- Names that are listed together are two devices. If you list a renamed device's old name beside its new
  one, and their logs differ, both count in full.
- A driver who paid can be `underpaid` if a station served an empty log before closing its day or logged a
  blank ticket, or if a gate's clock is a day slow.
- Adding a device and rerunning a closed day holds its lots until it's read or given up.
- Accepting an overnight car forgives its earlier stays that day. Dropping its evening entry charges them,
  and works on a second night too.
- If a ticket has two entries, or two exits, at one moment, only one can be dropped.
- A spreadsheet may rewrite the day as `1/6/2027`, which is refused. Keep that column as text.
- `"events": null` is malformed, and so is `"cents": 0` on an entry.
- Memory grows with held tickets times unread devices. A day with 50,000 and 100 took 1.1 GB.
- Renaming 1,000 devices took a run from under a second to 8 seconds.

## What's proved

These hold whatever the logs and the rates are. They start from the site file, the decisions and the logs as
the program has read them, and end at each ticket's *verdict*: its settled visits, or why it's held. Reading
and writing the files is only tested. A lot's devices are those that are listed for it, and any that has
logged one of its tickets.

**Whatever the office decides**
- No visit is marked underpaid while a device of its lot is unread, even one that's given up.
- No visit is written off unless an unread device of its lot is given up.
- No visit is settled while a gate or a pay station of its lot is awaited.
- No ticket is charged more than the daily cap in a day's books, re-entry fees included.
- Every ticket in the logs is either settled or held, with exactly the cents that were paid on it. No other
  ticket appears.
- A ticket that still has a bad time has no fee.
- A ticket that settles without the decisions settles in just the same way with them, on the same logs.

**What decisions can do**
- A device is given up exactly if a `give_up` row names it, and it's then not asked.
- Writing off changes no amount.
- The other rows can only settle a ticket that they name and that's held for a person. It's then charged
  what it paid, up to the cap, or else by the usual rules.
- A ticket of an unknown lot can only be accepted, and only once no device is awaited.
- Accepting settles any other ticket that's held for a person, and keeps its visits. If a ticket's adds and
  drops are used, all of them are, and nothing else changes its passages. These two are proved once the
  ticket's rows have been found. Finding them is only tested, and so is that adds and drops are used whenever
  they can be.

**Charges, before any ticket is decided or written off**
- Each of a ticket's entries and exits is in exactly one visit.
- A settled stay's fee is the price of the fewest periods that cover it after the grace. So a shorter stay
  never has a higher fee.
- A settled ticket's total is its fees, less the discount if a log has its validation, plus the re-entry fee
  for each visit after its first, up to the cap. Each visit is charged what it adds to that total.
- Only the cap takes anything off a re-entry fee.
- The discount never raises a ticket's total. It can raise a later visit's charge, by leaving room under the
  cap.
- The step that shares out a ticket's payments leaves no visit underpaid if they cover its total. That the
  verdict keeps those shares is only tested, and so is that payments go to the earliest charges.

**Settling and holding, before any ticket is decided or written off**
- A ticket of a known lot is settled if it went in and out by turns, it has no bad time and none of its
  lot's devices is awaited. One that didn't go in and out by turns is never settled.
- A ticket with a bad time is never settled, and no other is held as `bad_time`. If its lot is known, it's
  `waiting` while any of that lot's devices is awaited, and `bad_time` once none is.
- A held ticket of a known lot names all of that lot's awaited devices, and no others. It may leave out a
  validator if it has no bad time, it has paid in full and a discount wouldn't lower its total. A ticket of
  an unknown lot names none.
- A settled ticket stays just as it is when more of the logs are read. It can still change if the day's rates
  or devices change, a device turns out to take the tickets of a lot that it isn't listed for, a `give_up` is
  undone, or one log turns out to repeat another.
- The re-entry fee makes no difference to the step that settles or holds a ticket with just one visit. That it
  makes none to the finished day, with its decisions, is only tested.

**Counting each event once**
- A log holds each event once, under its number. Collecting never changes or drops an event that was there.
- A page's well-formed events are added to a log exactly if they agree with each other, with the device's
  kind, and with the log's events, `total_events` and `page_size`. Otherwise nothing changes. Picking them
  out, and refusing a page that names another device or day, are only tested.
- A device's log holds only events of its kind, or of a kind that the day's earlier runs listed it as. A
  saved log that names another device or day is never taken.
- Two logs are *the same* if they have an identical event, and one device may be the other renamed. Otherwise
  they also have to be equally long, and differ on no number. A number that's in both then counts just once,
  and not as the one that's later in the day's terms has it. That this is the older name is only tested.
- If an old name's and a new name's logs are the same but differ on some number, neither counts as read.
- Any other log counts in full. No event is left out unless it, or a renamed device's other version of it, is
  in another log.
- If two different devices have the same log, neither counts as read. A rerun never takes names that were
  listed together for one renamed device.
- A device that's still in the site file is never taken as read because another is.

**The site file**
- Its lots are accepted exactly if each has an entry gate, an exit gate and a pay station, in the file or
  in the day's terms.json.
- No file is saved and no device is asked until it and any decisions file have been read, and its lots
  have been accepted.

**Reruns**
- A rerun keeps the rates that it finds in terms.json. It has every device that's there or in the site file,
  once, with all of its lots and all of its kinds.
- A run settles the day that was asked for, at those rates, with one log for each of those devices. Both
  lists are made from its verdicts.

## What's only tested

- That the files hold what was saved: the logs, the terms and the two lists, and that a crash leaves each
  visit in a list. The whole program is run against fake devices, with lost replies, kills, power cuts,
  failing disks, and a site file that changes between runs.
- That the rates and devices are taken from the site file as they're written there.
- Fetching, the cutoff and the exit codes, and that a slow device doesn't hold up the others.
- That connecting gets the same growing time as an answer, up to a minute. Stet limits the TLS handshake
  within that to 25 seconds. test/slow_connections.py reads a station whose handshake takes 12.
- That reruns come to every missing page. Bad pages and short cutoffs are generated.
- That just a page's malformed events are left out, and that second 60 is read as 59. Flawed logs and times
  are generated.
- The text of the lists and the summary, including `waiting_for`. Generated verdicts are written and
  read back.
- That reading just the devices that a held ticket names is enough to settle it. Generated days are
  compared with a plain model, and with the same days when some of their events are missing.
- That a renamed device's old name stops being waited for, and that a settled driver's payments come out
  right over a series of renames. Generated renames are compared with what each real station holds.
- That a saved log whose device isn't in the terms stops the run.
- That removing terms.json turns no write-off into a debt. Changes to the given-up device's listing are
  generated.
- That a refused site file exits with 2, prints no summary, and has each incomplete lot named with what
  it lacks. Generated series of site files are compared with a plain model.
- Reading a decisions file and refusing its mistakes, keeping a day's set through reruns and crashes, and
  each row's outcome. Generated days and decisions are compared with a plain model.
- That a bad re-entry fee is refused, and that one left out of the site file or of saved terms is 0.
- That any device name that's accepted can be saved and read back.
- test/busy_day.py closes 50,000 tickets from 120 devices over real HTTP. By hand, a day of 500,000
  took about 3 seconds and 750 MB to settle from its saved logs. test/decided_day.py finishes 50,000
  tickets by 100,000 decisions. By hand, ten times that took about 4 seconds and 1.1 GB.
  test/many_stations.py reruns 600 unread devices under a limit of 1,024 open files.

## What's checked as it runs

Pages, the site file, the decisions and saved files are checked as they're read, including that a page
names the device and the day that were asked for. Nothing can check that the site file lists all of a
device's lots, that a clock that shows a good time is right, or that what answers under a device's name is
that device.
