#!/usr/bin/env python3
"""Closes a large day over real HTTP, with flaky devices, and checks each row against a model."""
import csv
import json
import os
import random
import subprocess
import threading
import time
from datetime import datetime, timedelta
from http.server import BaseHTTPRequestHandler, ThreadingHTTPServer

DAY = "2027-01-06"
TICKETS = int(os.environ.get("TICKETS", 50_000))
LOTS = [f"lot{n}" for n in range(10)]
PAGE_SIZE = 500
RATES = dict(grace_minutes=10, period_minutes=60, period_cents=150, rider_discount_cents=300,
             daily_cap_cents=800, reentry_cents=100)
KINDS = dict(entry="entry_gate", exit="exit_gate", payment="pay_station", validation="validator")

rng = random.Random(1)
logs = {f"{lot}-{action}-{n}": [] for lot in LOTS for action in KINDS for n in range(3)}


def stamp(minute):
    return (datetime.fromisoformat(DAY) + timedelta(minutes=minute)).isoformat() + ".000Z"


def record(ticket, action, minute, **more):
    log = logs[f"{ticket.split('-')[0]}-{action}-{rng.randrange(3)}"]
    log.append(dict(number=len(log) + 1, at=stamp(minute), ticket=ticket, action=action, **more))


def park(ticket):
    """Logs a ticket's day, and returns the rows that it should have in the settled list."""
    rows, minute, room, discount = [], rng.randrange(300, 600), 800, rng.choice([0, 300])
    if discount:
        record(ticket, "validation", minute)
    for is_last in rng.choice([[True], [True], [False, True], [False, False, True]]):
        stay = rng.randrange(420)
        fee = 150 * len(range(10, stay, 60))
        charge = min(max(fee - discount, 0) + (100 if rows else 0), room)
        discount, room = max(discount - fee, 0), room - charge
        paid = rng.choice([charge, charge, charge // 2, charge + 50]) if is_last else charge
        record(ticket, "entry", minute)
        record(ticket, "payment", minute + stay, cents=paid)
        record(ticket, "exit", minute + stay)
        status = "paid" if paid == charge else "underpaid" if paid < charge else "overpaid"
        rows.append([ticket, stamp(minute), stamp(minute + stay), str(fee), str(charge), str(paid),
                     status])
        minute += stay + rng.randrange(1, 60)
    return rows


expected = sorted(row for n in range(TICKETS) for row in park(f"{rng.choice(LOTS)}-{n}"))
dead = {"lot3-payment-1"}
asked = []


class Devices(BaseHTTPRequestHandler):
    protocol_version = "HTTP/1.1"

    def do_GET(self):
        _, device, day, page = self.path.split("/")
        is_first_try = self.path not in asked
        asked.append(self.path)
        log, end = logs[device], int(page) * PAGE_SIZE
        events = log[max(end - PAGE_SIZE - 5, 0):end]  # Each page overlaps the one before.
        if is_first_try and page == "2":
            events = events[::2]
        body = json.dumps(dict(device=device, day=day, total_events=len(log), page_size=PAGE_SIZE,
                               events=events)).encode()
        self.send_response(503 if device in dead or (is_first_try and page == "3") else 200)
        self.send_header("Content-Length", str(len(body)))
        self.end_headers()
        self.wfile.write(body)

    def log_message(self, *_):
        pass


def close(cutoff, exit_code):
    started = time.monotonic()
    run = subprocess.run([os.environ["PROGRAM"], DAY, "--site", "site.json", "--books", "books",
                          "--cutoff", cutoff], capture_output=True, text=True, timeout=300)
    print(f"{time.monotonic() - started:.1f}s\n{run.stdout}")
    assert (run.returncode, run.stderr) == (exit_code, ""), run


def rows(name):
    with open(f"books/{DAY}/{name}.csv", newline="") as file:
        return list(csv.reader(file))[1:]


ThreadingHTTPServer.request_queue_size = len(logs)
server = ThreadingHTTPServer(("127.0.0.1", 0), Devices)
threading.Thread(target=server.serve_forever, daemon=True).start()
with open("site.json", "w") as file:
    json.dump(dict(rates=RATES, devices=[
        dict(name=name, kind=KINDS[name.split("-")[1]], lots=[name.split("-")[0]],
             url=f"http://127.0.0.1:{server.server_port}/{name}") for name in logs]), file)

close("20s", exit_code=1)
assert rows("settled") == [row for row in expected if not row[0].startswith("lot3-")]
assert [row[:3] + row[4:] for row in rows("held")] == [
    row[:3] + ["waiting", "lot3-payment-1"] for row in expected if row[0].startswith("lot3-")]

dead.clear()
asked.clear()
close("2m", exit_code=0)
assert {path.split("/")[1] for path in asked} == {"lot3-payment-1"}
assert rows("settled") == expected and rows("held") == []
