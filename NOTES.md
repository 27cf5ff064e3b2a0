# Notes

## Open questions
SPEC.md is a brief, so these were decided here. The owner should confirm them.

- **What do the devices speak?** No protocol is given. The program asks for JSON pages over HTTP,
  with no credentials. Real devices may need an adapter.
- **Can one ticket be used at several lots?** Taken as no: a ticket names its lot, as `north-1042`
  does. Otherwise one unread gate would hold every lot's visits. A ticket may come and go several
  times, and its visits share one discount, one cap and its payments.
- **Does the discount come before the cap?** Taken as yes, in the brief's order. So a rider whose
  stay is far over the cap pays the cap, as anyone else does.
- **What does a car that stays overnight owe?** Its entry and exit are in different days' logs, and
  the brief gives no rate for that. It's held for a person on both days, and never called underpaid.

## Rules that must always hold
1. Nobody is marked underpaid while a device that could hold their payment or discount is unread.
2. Each numbered event counts once, however often it's sent and however often the day is rerun.
3. No ticket is charged more than the daily cap, however many visits it makes.
4. A settled visit doesn't change when a missing device is finally read.
5. No visit and no cent that was read goes missing: each is in the settled list or the held list.
6. A dead or slow device doesn't keep the others from being read, or the run going past its cutoff.
