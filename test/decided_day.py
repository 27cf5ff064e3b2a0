#!/usr/bin/env python3
"""Finishes a large day in which every ticket needs a decision, and checks each row."""
import csv
import json
import os
from datetime import datetime, timedelta

from harness import DAY, KINDS, close, listing, rows, write_site

TICKETS = int(os.environ.get("TICKETS", 50_000))

logs = dict(entry=[], exit=[], payment=[])  # The validator is dead.
decisions, expected = [], []


def stamp(hour, milliseconds=0):
    moment = datetime.fromisoformat(DAY) + timedelta(hours=hour, milliseconds=milliseconds)
    return moment.isoformat(timespec="milliseconds") + "Z"


def record(ticket, action, at, **more):
    logs[action].append(dict(number=len(logs[action]) + 1, at=at, ticket=ticket, action=action, **more))


def decide(action, subject, at=""):
    decisions.append([DAY, action, subject, at, 'seen on camera, "clearly"'])


decide("give_up", "validation")
for n in range(TICKETS):
    ticket = f"north-{n}"
    record(ticket, "entry", stamp(8))
    record(ticket, "payment", stamp(9), cents=150)
    if n % 2:
        decide("accept", ticket)
        expected.append([ticket, stamp(8), "", "", "150", "150", "accepted"])
    else:
        decide("add_exit", ticket, stamp(10))
        expected.append([ticket, stamp(8), stamp(10), "300", "300", "150", "written_off"])

# A stuck gate logged one ticket over and over, and each of those entries is dropped.
for n in range(1, TICKETS):
    record("north-0", "entry", stamp(8, n))
    decide("drop_entry", "north-0", stamp(8, n))

os.makedirs(f"books/{DAY}/logs")
for name, log in logs.items():
    with open(f"books/{DAY}/logs/{name}.json", "w") as file:
        json.dump(dict(extent=dict(total_events=len(log), page_size=500),
                       events=[[event["number"], event] for event in log]), file)
write_site([listing(name, kind, "http://127.0.0.1:9") for name, kind in KINDS.items()])
with open("decisions.csv", "w", newline="", encoding="utf-8-sig") as file:
    csv.writer(file).writerows([["day", "action", "subject", "time", "note"]] + decisions)

# The cutoff is the usual ten minutes, so a run that asked the dead validator wouldn't end in time.
for option in [["--decisions", "decisions.csv"], []]:
    close(*option, exit_code=0)
    assert rows("settled") == sorted(expected) and rows("held") == []
    assert rows("decided") == [row + ["used"] for row in decisions]
