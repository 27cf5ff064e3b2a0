"""What the scripts share: a site file, fake devices on real sockets, and a run of the program."""
import csv
import json
import os
import subprocess
import threading
import time
from http.server import BaseHTTPRequestHandler, ThreadingHTTPServer

DAY = "2027-01-06"
RATES = dict(grace_minutes=10, period_minutes=60, period_cents=150, rider_discount_cents=300,
             daily_cap_cents=800)
KINDS = dict(entry="entry_gate", exit="exit_gate", payment="pay_station", validation="validator")


def listing(name, kind, server_url, lot="north"):
    return dict(name=name, kind=kind, lots=[lot], url=f"{server_url}/{name}")


def write_site(listings, **other_rates):
    with open("site.json", "w") as file:
        json.dump(dict(rates=dict(RATES, **other_rates), devices=listings), file)


class PageHandler(BaseHTTPRequestHandler):
    protocol_version = "HTTP/1.1"

    def do_GET(self):
        _, device, day, page = self.path.split("/")
        status, fields = self.server.answer(device, int(page))
        body = json.dumps(dict(device=device, day=day, **fields)).encode()
        self.send_response(status)
        self.send_header("Content-Length", str(len(body)))
        self.end_headers()
        self.wfile.write(body)

    def log_message(self, *_):
        pass


class Devices(ThreadingHTTPServer):
    """Serves devices until the script ends.

    `answer(device, page)` returns a status, and the page's total_events, page_size and events.
    """
    scheme = "http"
    request_queue_size = 1024  # Every device may be called at once.

    def __init__(self, answer):
        super().__init__(("127.0.0.1", 0), PageHandler)
        self.answer = answer
        self.url = f"{self.scheme}://127.0.0.1:{self.server_port}"
        threading.Thread(target=self.serve_forever, daemon=True).start()

    def handle_error(self, *_):
        pass  # A timeout or the cutoff ends calls partway.


def close(*options, exit_code, launcher=(), timeout=120):
    """Runs the program, expects this exit code and no warning, and returns the summary."""
    started = time.monotonic()
    run = subprocess.run([*launcher, os.environ["PROGRAM"], DAY, "--site", "site.json",
                          "--books", "books", *options],
                         capture_output=True, text=True, timeout=timeout)
    print(f"{time.monotonic() - started:.1f}s\n{run.stdout[:500]}")
    assert (run.returncode, run.stderr) == (exit_code, ""), run
    return run.stdout


def rows(name):
    """Returns the rows of one of the day's lists, without its heading."""
    with open(f"books/{DAY}/{name}.csv", newline="") as file:
        return list(csv.reader(file))[1:]
