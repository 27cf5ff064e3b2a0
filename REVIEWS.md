# Reviews

## 2027-01-07, at 6fb1d6d

**No bug found.** All of this was run on the built program, against fake devices over HTTP.

- 400 random days of three runs each, with partly read devices, re-entries, ties, bad times and changing
  decisions. Every ticket matched a separate model of the rules.
- Odd times and ticket names, bad re-entry fees, and decisions files with stray quotes, mixed line endings
  and other encodings, or read from a pipe or from the books' folder.
- Devices that hang, trickle, redirect, stop short, never end or take 45 seconds, and 600 that hang at once.
- Kills while asking, eight runs at once, saved files cut short, linked folders and a series of renames.
- Days of up to 500,000 tickets, and a ticket name of 12 MB.

### For the owner to decide

Each of these was seen, and could hurt a driver or the books. The amounts are at the demo's rates. The
first two hadn't been noted before.

1. **A renamed device counts twice if one of its events has changed.** Read `pay`, with two payments of 150.
   Rename it `pay2`, and have it serve the second payment a minute later. Both drivers are then `overpaid`,
   with 300 paid, and the run exits with 0 and no warning. A closed log isn't meant to change, but this isn't
   among the three gaps that NOTES.md accepts. Should logs that agree in part be held?
2. **Memory grows with held tickets times unread devices.** Take 50,000 tickets in 10 lots, and validators
   that each serve all 10. The run takes 84 MB with one of them unread, 3 GB with 100 and 8.6 GB with 300.
   500,000 tickets take 8.7 GB with 30 unread, where README.md gives 750 MB for a day of that size. Each run
   finished within 25 seconds, but a smaller machine could run out. Can so many be offline at once?
3. **A driver who paid can be marked `underpaid`,** in five ways.
   - They paid at a station that isn't listed for their lot, and it's unread. Reading it puts that right.
   - A station answers with an empty log before it has closed its day. It's never asked again.
   - The station logged a blank ticket. The money is held as `unknown_lot`, and can't be moved to the driver.
   - A gate's clock is a day slow. An hour's stay, paid with 150, is charged 800.
   - An overnight car paid or was validated on the first day, and the office adds its entry on the second.

   The office can't correct any of these by a decision on the ticket, apart from accepting the last instead.
4. **One unreadable event loses its whole page.** With a refund of -150 or a time of `23:59:60` on a station's
   page 1, none of its payments is ever read. Giving it up writes off drivers who paid, with 0 paid.
5. **A new device reopens a closed day.** Add a pay station that has no log for that day, and rerun the day.
   Its lot's settled visits all go back to `waiting`, and taking the station out again doesn't undo that.
   A rename does the same until the new name is read. If only part of it is, both names have to be given up,
   and the summary says that the old one is missing events that its saved log has.
6. **A given-up validator writes off what no discount could cover.** A rider who's already validated skips a
   re-entry fee of 100. With a second validator given up, that's `written_off`, and not `underpaid`.
7. **Two passages at the same wrong moment can't both be dropped.** A gate that's stuck at 1970 lets a ticket
   in twice. The second `drop_entry` is `repeated`, so the ticket can only be accepted.
8. **A ticket at the cap comes back for nothing.** This is the open question in NOTES.md.

## 2027-01-07, at d9484dc

**Four bugs,** all in collecting or in speed. None broke SPEC.md's three rules. This review looked where the
last one didn't, again with the built program and fake devices.

- HTTPS, slow connections and handshakes, long runs of failing pages, and limits on open files.
- Site files with misspelled or doubled keys and odd URLs, odd command lines, and pages with extra, doubled
  or null fields.
- A spoiled held.csv, books with one file linked or removed, and README.md's advice for overnight cars.
- Renaming a whole fleet, a log of 20,000 pages, and one ticket with 300,000 visits.

### Bugs, worst first

1. **Good pages behind a run of bad ones are never asked for, however often the day is rerun.**
   - *Input.* 20 drivers each stay an hour and pay 150. The station has one payment on each page. Pages 2 to 16
     hang, and the others answer at once. Run twice at the default cutoff of 10m, and then give the station up.
   - *Right answer.* Pages 17 to 20 are read by the second run, and those four drivers are `paid`. SPEC.md has
     the gaps asked for again, and a test says that "a page that never comes doesn't hide the ones behind it".
   - *What it did.* Neither run got past page 13. Both said `missing events 2-20`, with nothing to show that
     some pages had never been asked for. The four were written off, and their $6.00 is in neither list. It's
     the same if pages 2 to 250 of 300 answer 500 at once: the runs reached pages 160 and 167.
2. **A device that takes over 10 seconds to connect is never read.**
   - *Input.* A pay station at an https URL takes 12 seconds over its TLS handshake, and then answers at once.
     The cutoff is 2m.
   - *Right answer.* It's read on the second call, as one that takes 12 seconds over its answer is. NOTES.md
     gives a call twice as long as the device's last timeout took, up to a minute.
   - *What it did.* It made 11 calls, gave none over 10 seconds, and exited with 1 and `nothing was read`. Over
     plain HTTP, calls to a station whose connections hang also stayed at 10 seconds each.
3. **A run can run out of open files, though the limit is above the number of devices.**
   - *Input.* The hard limit is 1,024. Of 600 devices, 597 answer page 1 and give 503 for page 2, and the cutoff
     is 3s. Or, at the default cutoff, 1,000 healthy devices keep their connections alive and take a second
     over each page, and 997 of them have eight pages.
   - *Right answer.* What was read is saved, both lists are written, and it exits with 1, or 0 in the second
     case. Rule 6 in NOTES.md asks only for a limit above the number of devices.
   - *What it did.* It exited with 3 and `too many files are open`, and wrote no lists. It saved 509 of the 600
     logs, and 503 of the 1,000. A rerun finished each day. A soft limit of 1,024 under a high hard one is fine.
4. **After a fleet is renamed, every run of that day takes minutes.**
   - *Input.* Read 2,000 validators, `bus-0000` and so on, with 41,000 events in all. Rename them to `val-0000`
     and so on, and run again. Only a very large operator would meet this.
   - *Right answer.* It takes seconds, since the first run took 1.3.
   - *What it did.* The summary was right, but took 174 seconds, and terms.json grew to 44 MB. A later run with
     `--cutoff 0s` took 191 seconds. Renaming 1,000 takes 20 seconds, and 300 takes under one.

### For the owner to decide

These were seen too. The eight above are still open.

9. **Removing terms.json can turn a write-off into `underpaid`.** Give up a station that never answered, and
   later take it out of the site file. Then remove terms.json, as you would to correct a rate. The drivers who
   were written off become `underpaid`, and it exits with 0. The only other sign is that the `give_up` is now
   `unknown_device`. README.md says that the device is no longer waited for, but not that this follows.
10. **README.md's advice for an overnight car suits only a single stay.** If it also stayed from 08:00 to 12:00
    on the first day and hadn't paid, accepting it charges nothing for that stay's 600. If it comes back on the
    second evening and stays again, the added entry is `unpaired`, and the ticket stays held.
11. **Two ordinary ways of writing a page leave a device unread.** They are `"events": null` for an empty log,
    and `"cents": 0` on an entry. The summary does say why. Could any of the devices write those?
