# closeout

Closes a day's books for a park-and-ride operator. It pulls the logs of all the gates, pay stations
and validators at once, asks again for gaps until a cutoff, and settles the visits that no missing
device could change. The others are held, each with the devices that it's waiting for.

    closeout DAY --site FILE --books FOLDER [--cutoff 10m]

Run it again for the same day to settle what was held. It asks only for what it lacks, and it's safe
to stop at any point. It exits with 0 if every device was read, 1 if some weren't, 2 for a mistake in
the command or the site file, and 3 if the books are damaged, can't be written or are in use. If
the lists were saved but the summary can't be printed, it exits with 101, or 141 for a closed pipe.

## Try it

demo/ has a site file and the pages of three devices. The fourth, a validator, never answers.

    stet build
    timeout 10 python3 -m http.server --bind 127.0.0.1 --directory demo 8000 2>/dev/null &
    tmp/main 2027-01-06 --site demo/site.json --books books --cutoff 3s

One driver paid less than the full fee, and is held in case the validator has their discount.

    Settled: 2 visits, charged $8.00
    Underpaid: 0 visits, by $0.00
    Overpaid: 0 visits, by $0.00
    Held for a device: 1 visit
    Held for a person: 0 visits
    Unread: bus: nothing was read (page 1: status 404)

## The site file

[demo/site.json](demo/site.json) has every field. Keep the file outside the books' folder.

- **Rates.** `grace_minutes` come off each stay, and each period that's begun after that costs
  `period_cents`. A validated ticket gets `rider_discount_cents` off its day's fees, and what's left
  is limited to `daily_cap_cents`.
- **Devices.** `name` has at most 200 characters. `kind` is `entry_gate`, `exit_gate`, `pay_station` or
  `validator`. `lots` has to list every lot whose tickets the device accepts, since those are the lots
  that wait for it.
- **Lots.** Each lot that the file names needs an entry gate, an exit gate and a pay station. A validator
  is optional. A device in the day's terms.json counts too, for all the lots and kinds that it has there.
  Otherwise the file is refused, and standard error names each such lot and what it lacks. A lot that's
  merely left off one device's list can still go unnoticed, and its drivers may then be marked underpaid
  while that device is unread.

A site file that's refused asks no device and prints no summary. The day's terms, logs and lists stay as
they were.

## What a device serves

`GET URL/DAY/PAGE` returns a page, counted from 1. Until the device has closed that day's log, it has
to answer with some status other than 200. A log with no events still has a page 1.

    {"device": "north-pay", "day": "2027-01-06", "total_events": 1, "page_size": 50, "events": [
      {"number": 1, "at": "2027-01-06T10:55:00Z", "ticket": "north-1", "action": "payment", "cents": 150}
    ]}

Events are numbered from 1 each day, and page 1 has the first `page_size` of them. Pages may repeat
events. `action` is `entry`, `exit`, `payment` or `validation`, to match the device's kind. A ticket
begins with its lot's name and a `-`. A device is *read* once all of its numbers have come.

## What it writes, in FOLDER/DAY

| File | Holds |
|-|-|
| settled.csv | Each settled visit, with its fee, its charge after the discount and the cap, what was paid, and `paid`, `underpaid` or `overpaid` |
| held.csv | Each held visit. If its reason is `waiting`, `waiting_for` names the devices. The other reasons need a person: `no_exit`, `no_entry`, `no_passage` (no gate saw the ticket), `other_visit_unpaired`, `bad_time` and `unknown_lot` |
| logs/ | The events that have been read from each device. Remove a file to read that device afresh |
| terms.json | The day's rates and devices. Remove it to close the day on the site file as it is now. A device that has left the site file is then no longer waited for, and if it has a log, the run stops with 3 until it's listed again or the log is removed |

Each run rewrites both lists whole, so replace an earlier run's rows with them, and don't add to those.

## Wrong clocks

An entry or exit has a *bad time* unless its date in UTC is the day being closed, the day before or the
day after. A ticket with one is never settled. It's `waiting` while any device of its lot is unread, and
then each of its rows is held as `bad_time`. Payments and validations count whatever their times. A clock
that's wrong by less can't be noticed, so its visits are charged by what it shows.

## Renaming a device

Replace its name in the site file with one that the day hasn't used, and run again. Once its log has
been read under the new name, the run says that the two have the same log, and counts it once.

Names that were ever in the site file together are two devices'. If they have the same log, both count
as unread, since one of those devices may never have answered. If the names were mixed up, put them
right and remove both logs. If there's really just one device, take the wrong name out of the site file,
and remove its log and terms.json.

## What's proved

These hold whatever the logs and the rates are, for a run that gets as far as its verdicts.

**The day's verdicts**
- No visit is marked underpaid while any device that's listed for its lot is unread, and none is
  settled while a gate or a pay station of its lot is.
- A ticket with a bad time is never settled, and no other is held as `bad_time`. If its lot is known, it's
  `waiting` while any of that lot's devices is unread, and `bad_time` once they're read.
- No ticket's settled visits are charged more than the daily cap in all.
- Every ticket in the logs is settled or held, and no other is. It has exactly the cents that its
  payments add up to, and each of its entries and exits is in exactly one visit.
- A settled stay's fee is the fewest periods that cover it after the grace. A settled ticket is charged
  its fees, less the discount exactly if some log has its validation, up to the cap.
- A held ticket names only unread devices that take its lot's tickets, and it names all of those. It
  may leave out a validator, if it has no bad time, it has paid in full and a discount wouldn't lower its
  charge. A ticket of a lot that no device is listed for names none.
- A ticket of a known lot is settled if it went in and out by turns, it has no bad time and its lot's
  devices are read. One that didn't go in and out by turns is never settled.
- A settled ticket is settled in just the same way after more of the logs are read. This stops at the
  terms: it supposes that they stay the same, that no device brings up a lot that it isn't listed for,
  and that no log turns out to repeat another.
- For one ticket, no visit is underpaid if the payments cover the day's charges, and neither riding nor
  leaving sooner raises a price.

**Counting each event once**
- A log holds each event once, under its number. Collecting never changes or drops an event that was
  there. A page is taken exactly if it agrees with itself, with the device's kind, and with the log's
  events and length, and any other page changes nothing.
- A device's log holds only events of its kind, or of a kind that the day's earlier runs listed it as. A
  saved log that names another device or day is never taken.
- Two logs are *the same* if they share an event, differ on none, and either are as long or may be one
  renamed device's. Then no event counts in both, and each still counts in one. Any other log counts in
  full. A device that's still in the site file is never taken as read because another is.
- If the terms have two names as two devices', and their logs are the same, neither counts as read. A
  rerun never turns two devices of the terms or of the site file into one renamed device.

**The site file**
- Its lots are accepted exactly if each has an entry gate, an exit gate and a pay station, in the file or
  in the day's saved terms.
- No file is saved and no device is asked until it has been read and its lots have been accepted.

**Reruns**
- A rerun keeps the rates that it finds in terms.json. Its terms have every device that's there or in the
  site file, once, with all of its lots and all of its kinds.
- What a run settles is a log for each device in those terms, at those rates and for the day that was
  asked for, and both lists are made from those verdicts.

## What's only tested

- That the files hold what was saved: the logs, the terms and the two lists, and that a crash leaves each
  visit in a list. The whole program is run against fake devices, with lost replies, kills, power cuts,
  failing disks, and a site file that changes between runs.
- Fetching and the cutoff, and that a slow device doesn't hold up the others.
- The text of the lists and the summary, including `waiting_for`. Generated verdicts are written and
  read back.
- That reading just the devices that a held ticket names is enough to settle it. Generated days are
  compared with a plain model, and with the same days when some of their events are missing.
- That a renamed device's old name stops being waited for, and that a settled driver's payments come out
  right over a series of renames. Generated renames are compared with what each real station holds.
- That a saved log whose device isn't in the terms stops the run.
- That a refused site file exits with 2, prints no summary, and has each incomplete lot named with what
  it lacks. Generated series of site files are compared with a plain model.
- That any device name that's accepted can be saved and read back.
- test/busy_day.py closes 50,000 tickets from 120 devices over real HTTP. By hand, a day of 500,000
  took about 3 seconds and 750 MB to settle from its saved logs.

## What's checked as it runs

Pages, the site file and saved files are checked as they're read, including that a page names the device
and the day that were asked for. Nothing can check that the site file lists all of a device's lots, that
a clock that shows a good time is right, or that what answers under a device's name is that device.
