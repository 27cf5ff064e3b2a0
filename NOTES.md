# Notes

## Rules that must always hold
1. Nobody is marked underpaid while a device that could hold their payment or discount is unread,
   given up or not. Removing terms.json alone never turns a given-up device's write-offs into debts.
2. Each numbered event counts once, however often it's sent and however often the day is rerun. That holds
   across a rename too, once an identical event has been read under the device's old and new names.
3. No ticket is charged more than the daily cap, re-entry fees included, however many visits it makes
   and whatever is decided.
4. A settled visit doesn't change when a missing device is finally read, so long as the decisions stay
   the same and that device wasn't given up.
5. No visit and no cent that was read goes missing: whatever is decided, each is in exactly one of the
   two lists. Only a passage that the office drops is left out, or an event that a renamed device has
   another version of under its newer name.
6. A dead or slow device never holds up the reading of the others, or keeps the asking past the cutoff.
7. No fee is worked out from an entry or exit with a bad time. Its ticket's payments stay in the held list
   until the office drops that passage or accepts the ticket.
8. A site file or a decisions file that's refused changes nothing in the day's terms, logs, lists or kept
   decisions.
9. Decisions never alter a logged event, or a visit that settles without them on the same logs.
10. The rider discount never comes off a re-entry fee.
11. A malformed event never costs its page's others, and its device is unread until it comes right.

These take the site file's word for which devices are a lot's, and that names which it lists together are
two devices.

## Other rules

These are the rules that neither SPEC.md nor README.md gives. *Read*, *unread*, *awaited* and *given up* mean
what they do in README.md.

### Charging
- A ticket belongs to one lot. Its visits share one discount, one cap and its payments, and they're settled
  together or held together.
- A visit after a ticket's first is a re-entry however short it is. A ticket that has reached the cap comes back
  for nothing, and a shortfall of just a re-entry fee is like any other.
- A ticket's payments go to its earliest charges, whenever they were made, and any excess goes to its last
  visit. In the held list they're all on the ticket's first row.
- A second validation adds nothing.

### Holding
- Only a lot's own devices hold its tickets. An event counts even if its device isn't listed for the ticket's
  lot. The device is then one of that lot's own, both for waiting and for writing off, so the first such event
  can change or hold a visit that was settled.
- An awaited pay station holds even a visit that's paid in full, since it may show a second payment.
- An awaited validator holds a ticket if the discount would change it, if it would be underpaid, or if it would
  be held for a person for a bad time or an unpaired passage.
- Of the reasons to hold a ticket, `unknown_lot` comes first, then `waiting`, then `bad_time`, and then those
  for passages that don't pair up.

### Asking the devices
- The devices take no credentials.
- The cutoff is counted from when the asking starts. With `--cutoff 0s` no device is asked, and the lists are
  made from what's saved.
- A call gets twice as long as the device's last answer or timeout took, but at least 10 seconds and at most a
  minute. The pause after a failure grows to 5 seconds, and there's none after a page that brought new events.
- No other page of a device is asked for until its page 1 has come. Its missing pages then take turns. A page
  that the cutoff ended keeps its turn for the rerun, unless it was that run's first.

### Pages and events
- A page is refused whole and asked for again if it isn't JSON, is malformed outside its events, is another
  device's, day's or kind's, contradicts what was read, or is over 16 MiB. A malformed event that's numbered
  past `total_events` is a contradiction only if the page has all of its own events too.
- An amount over $1,000,000 is malformed. A malformed event has come right once its number is read, from any
  page. One with no usable number holds its device only while some number is missing.
- The summary says why an event is malformed only in a run that has asked for it.
- The device decides which day an event is in. An event with a bad time is kept, and its page is taken. Times
  are written in UTC.

### A site file that changes between runs
- Only the lots that the site file names have to be complete, so one that's only in the day's terms doesn't
  stop a run. A device counts as the site file lists it and as the terms have it, but not as a mix of the
  two: a north pay station that's now listed as a south validator doesn't give south a pay station.
- Lots are checked once the books are open. So books that are in use stop the run with 3 first, and a refused
  first run leaves the day's empty folders.
- A lot that's added to a device's list may change or hold a visit that was settled, as a new device may.
- A device whose kind changes is waited for as any of its kinds would be, and may log any of their events.
- A renamed device's old name is no longer waited for once its whole log is read, unchanged, under the new one.
  A `give_up` of that name then becomes unused.
- Of two names, the newer is the one that was in the site file last, even if the day had used it before. With
  three or more names, each pair's logs are compared by themselves.

### Decisions
- A decisions file may have a byte-order mark and any line endings, and rows whose cells are all empty are
  skipped. Any other row needs exactly five cells. Cells aren't trimmed, but a subject of just spaces is no
  subject. Bytes that aren't UTF-8 are read as U+FFFD, so a note in another encoding doesn't stop the day.
- A bad row is named by the file's line on which it starts, so line breaks in earlier notes count.
- A subject may be copied from the lists with the `'` that keeps a spreadsheet from running it. decided.csv
  marks its cells in the same way, and otherwise has them as they were written.
- A new set of decisions is kept before any device is asked, so it stands even if that run is stopped. A bare
  header counts as a set, so the day has a decided.csv from then on.
- A drop has to match a logged passage, and not one that's added.
- When terms.json is missing, a kept `give_up` has to name a listed device even if the row was unused. An
  incomplete lot is reported first, with 2.

### Damaged books
- A saved log that's in another device's or day's place, or has another kind's events, stops the run with 3.
- Kept decisions that are damaged or are another day's stop the run with 3, unless it's given a new set. That
  replaces them unchecked, even when terms.json is missing.
- After a crash while the lists are being saved, a visit may be in both until the next run. The lists are only
  complete once a run has ended with 0 or 1.

### Books that earlier versions saved
- A log that names no device or day has only its kind checked.
- A saved log may have a real leap second as the next second, where a page's is now read as second 59.
- Terms with no `reentry_cents` have a re-entry fee of 0, whatever the site file says now.
- Terms with no `possible_old_names` know of no renames. So a day that had a rename then is held on its next
  run, until the old name's log and terms.json are removed.
- Books with no given_up.json are checked for a given-up device's name, and not for its lots.
- Books with a device name of over 200 characters still open. If terms.json has one that's too long for a
  file's name, the day stops with 3 until terms.json is removed.
