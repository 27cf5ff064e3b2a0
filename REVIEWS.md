# Reviews

## 2027-01-07, at 6fb1d6d

**No bug found.** All of this was run on the built program, against fake devices over HTTP.

- 400 random days of three runs each, with partly read devices, re-entries, ties, bad times and changing
  decisions. Every ticket matched a separate model of the rules.
- Odd times and ticket names, bad re-entry fees, and decisions files with stray quotes, mixed line endings
  and other encodings, or read from a pipe or from the books' folder.
- Devices that hang, trickle, redirect, stop short, never end or take 45 seconds, and 600 that hang at once.
- Kills while asking, eight runs at once, saved files cut short, linked folders and a series of renames.
- Days of up to 500,000 tickets, and a ticket name of 12 MB.

### For the owner to decide

Each of these was seen, and could hurt a driver or the books. The amounts are at the demo's rates. The
first two hadn't been noted before.

1. **A renamed device counts twice if one of its events has changed.** Read `pay`, with two payments of 150.
   Rename it `pay2`, and have it serve the second payment a minute later. Both drivers are then `overpaid`,
   with 300 paid, and the run exits with 0 and no warning. A closed log isn't meant to change, but this isn't
   among the three gaps that NOTES.md accepts. Should logs that agree in part be held?
2. **Memory grows with held tickets times unread devices.** Take 50,000 tickets in 10 lots, and validators
   that each serve all 10. The run takes 84 MB with one of them unread, 3 GB with 100 and 8.6 GB with 300.
   500,000 tickets take 8.7 GB with 30 unread, where README.md gives 750 MB for a day of that size. Each run
   finished within 25 seconds, but a smaller machine could run out. Can so many be offline at once?
3. **A driver who paid can be marked `underpaid`,** in five ways.
   - They paid at a station that isn't listed for their lot, and it's unread. Reading it puts that right.
   - A station answers with an empty log before it has closed its day. It's never asked again.
   - The station logged a blank ticket. The money is held as `unknown_lot`, and can't be moved to the driver.
   - A gate's clock is a day slow. An hour's stay, paid with 150, is charged 800.
   - An overnight car paid or was validated on the first day, and the office adds its entry on the second.

   The office can't correct any of these by a decision on the ticket, apart from accepting the last instead.
4. **One unreadable event loses its whole page.** With a refund of -150 or a time of `23:59:60` on a station's
   page 1, none of its payments is ever read. Giving it up writes off drivers who paid, with 0 paid.
5. **A new device reopens a closed day.** Add a pay station that has no log for that day, and rerun the day.
   Its lot's settled visits all go back to `waiting`, and taking the station out again doesn't undo that.
   A rename does the same until the new name is read. If only part of it is, both names have to be given up,
   and the summary says that the old one is missing events that its saved log has.
6. **A given-up validator writes off what no discount could cover.** A rider who's already validated skips a
   re-entry fee of 100. With a second validator given up, that's `written_off`, and not `underpaid`.
7. **Two passages at the same wrong moment can't both be dropped.** A gate that's stuck at 1970 lets a ticket
   in twice. The second `drop_entry` is `repeated`, so the ticket can only be accepted.
8. **A ticket at the cap comes back for nothing.** This is the open question in NOTES.md.
