#!/usr/bin/env python3
"""Closes a large day over real HTTP, with flaky devices, and checks each row against a model."""
import os
import random
from datetime import datetime, timedelta

from harness import DAY, KINDS, Devices, close, listing, rows, write_site

TICKETS = int(os.environ.get("TICKETS", 50_000))
LOTS = [f"lot{n}" for n in range(10)]
PAGE_SIZE = 500

rng = random.Random(1)
logs = {f"{lot}-{action}-{n}": [] for lot in LOTS for action in KINDS for n in range(3)}


def stamp(minute):
    return (datetime.fromisoformat(DAY) + timedelta(minutes=minute)).isoformat() + ".000Z"


def record(ticket, action, minute, **more):
    log = logs[f"{ticket.split('-')[0]}-{action}-{rng.randrange(3)}"]
    log.append(dict(number=len(log) + 1, at=stamp(minute), ticket=ticket, action=action, **more))


def park(ticket):
    """Logs a ticket's day, and returns the rows that it should have in the settled list."""
    visits, minute, room, discount = [], rng.randrange(300, 600), 800, rng.choice([0, 300])
    if discount:
        record(ticket, "validation", minute)
    for is_last in rng.choice([[True], [True], [False, True], [False, False, True]]):
        stay = rng.randrange(420)
        fee = 150 * len(range(10, stay, 60))
        charge = min(max(fee - discount, 0) + (100 if visits else 0), room)
        discount, room = max(discount - fee, 0), room - charge
        paid = rng.choice([charge, charge, charge // 2, charge + 50]) if is_last else charge
        record(ticket, "entry", minute)
        record(ticket, "payment", minute + stay, cents=paid)
        record(ticket, "exit", minute + stay)
        status = "paid" if paid == charge else "underpaid" if paid < charge else "overpaid"
        visits.append([ticket, stamp(minute), stamp(minute + stay), str(fee), str(charge),
                       str(paid), status])
        minute += stay + rng.randrange(1, 60)
    return visits


expected = sorted(row for n in range(TICKETS) for row in park(f"{rng.choice(LOTS)}-{n}"))
dead = {"lot3-payment-1"}
asked = []


def answer(device, page):
    is_first_try = (device, page) not in asked
    asked.append((device, page))
    log, end = logs[device], page * PAGE_SIZE
    events = log[max(end - PAGE_SIZE - 5, 0):end]  # Each page overlaps the one before.
    if is_first_try and page == 2:
        events = events[::2]
    status = 503 if device in dead or (is_first_try and page == 3) else 200
    return status, dict(total_events=len(log), page_size=PAGE_SIZE, events=events)


url = Devices(answer).url
write_site([listing(name, KINDS[name.split("-")[1]], url, lot=name.split("-")[0]) for name in logs],
           reentry_cents=100)

close("--cutoff", "20s", exit_code=1, timeout=300)
assert rows("settled") == [row for row in expected if not row[0].startswith("lot3-")]
assert [row[:3] + row[4:] for row in rows("held")] == [
    row[:3] + ["waiting", "lot3-payment-1"] for row in expected if row[0].startswith("lot3-")]

dead.clear()
asked.clear()
close("--cutoff", "2m", exit_code=0, timeout=300)
assert {device for device, _ in asked} == {"lot3-payment-1"}
assert rows("settled") == expected and rows("held") == []
