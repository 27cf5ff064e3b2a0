#!/usr/bin/env python3
"""Reruns a day whose 600 devices all stop after page 1, with a limit of 1,024 open files."""
import json
import os
import resource
import subprocess
import threading
from http.server import BaseHTTPRequestHandler, ThreadingHTTPServer

DAY = "2027-01-06"
RATES = dict(grace_minutes=10, period_minutes=60, period_cents=150, rider_discount_cents=300,
             daily_cap_cents=800)
KINDS = ["entry_gate", "exit_gate"] + ["pay_station"] * 598


class Devices(BaseHTTPRequestHandler):
    protocol_version = "HTTP/1.1"

    def do_GET(self):
        _, device, day, page = self.path.split("/")
        body = json.dumps(dict(device=device, day=day, total_events=9, page_size=1, events=[]))
        self.send_response(200 if page == "1" else 503)
        self.send_header("Content-Length", str(len(body)))
        self.end_headers()
        self.wfile.write(body.encode())

    def log_message(self, *_):
        pass


class Server(ThreadingHTTPServer):
    request_queue_size = len(KINDS)

    def handle_error(self, *_):
        pass  # The cutoff ends calls partway.


_, most_files = resource.getrlimit(resource.RLIMIT_NOFILE)
resource.setrlimit(resource.RLIMIT_NOFILE, (min(most_files, 4096), most_files))
server = Server(("127.0.0.1", 0), Devices)
threading.Thread(target=server.serve_forever, daemon=True).start()
with open("site.json", "w") as file:
    json.dump(dict(rates=RATES, devices=[
        dict(name=f"d{n}", kind=kind, lots=["north"],
             url=f"http://127.0.0.1:{server.server_port}/d{n}")
        for n, kind in enumerate(KINDS)]), file)

# Each run ends with every device saving which of its pages is next.
for _ in range(2):
    run = subprocess.run(["sh", "-c", 'ulimit -n 1024 && exec "$@"', "sh", os.environ["PROGRAM"], DAY,
                          "--site", "site.json", "--books", "books", "--cutoff", "3s"],
                         capture_output=True, text=True, timeout=120)
    assert (run.returncode, run.stderr) == (1, ""), (run.returncode, run.stderr)
    assert run.stdout.count("Unread: ") == len(KINDS)
