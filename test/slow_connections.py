#!/usr/bin/env python3
"""Reads an https pay station that takes 12 seconds over each TLS handshake."""
import json
import os
import ssl
import subprocess
import threading
import time
from http.server import BaseHTTPRequestHandler, ThreadingHTTPServer

DAY = "2027-01-06"
HANDSHAKE_SECONDS = 12
RATES = dict(grace_minutes=10, period_minutes=60, period_cents=150, rider_discount_cents=300,
             daily_cap_cents=800)
EVENTS = dict(entry_gate=dict(at=f"{DAY}T08:00:00Z", action="entry"),
              exit_gate=dict(at=f"{DAY}T09:00:00Z", action="exit"),
              pay_station=dict(at=f"{DAY}T08:55:00Z", action="payment", cents=150))

subprocess.run(["openssl", "req", "-x509", "-newkey", "rsa:2048", "-nodes", "-days", "2",
                "-subj", "/CN=station", "-addext", "subjectAltName=IP:127.0.0.1",
                "-addext", "basicConstraints=critical,CA:FALSE",
                "-keyout", "key.pem", "-out", "cert.pem"], check=True, capture_output=True)
tls = ssl.SSLContext(ssl.PROTOCOL_TLS_SERVER)
tls.load_cert_chain("cert.pem", "key.pem")
connections = []


class Device(BaseHTTPRequestHandler):
    def do_GET(self):
        kind = self.path.split("/")[1]
        body = json.dumps(dict(device=kind, day=DAY, total_events=1, page_size=50,
                               events=[dict(EVENTS[kind], number=1, ticket="north-1")])).encode()
        self.send_response(200)
        self.send_header("Content-Length", str(len(body)))
        self.end_headers()
        self.wfile.write(body)

    def log_message(self, *_):
        pass


class SlowServer(ThreadingHTTPServer):
    def finish_request(self, connection, address):
        connections.append(address)
        time.sleep(HANDSHAKE_SECONDS)
        with tls.wrap_socket(connection, server_side=True) as secured:
            super().finish_request(secured, address)

    def handle_error(self, *_):
        pass  # A call that times out ends its handshake partway.


def serve(scheme, server):
    threading.Thread(target=server.serve_forever, daemon=True).start()
    return f"{scheme}://127.0.0.1:{server.server_port}"


gates = serve("http", ThreadingHTTPServer(("127.0.0.1", 0), Device))
station = serve("https", SlowServer(("127.0.0.1", 0), Device))
with open("site.json", "w") as file:
    json.dump(dict(rates=RATES, devices=[
        dict(name=kind, kind=kind, lots=["north"],
             url=f"{station if kind == 'pay_station' else gates}/{kind}") for kind in EVENTS]), file)

run = subprocess.run([os.environ["PROGRAM"], DAY, "--site", "site.json", "--books", "books",
                      "--cutoff", "2m"],
                     env=dict(os.environ, SSL_CERT_FILE=os.path.abspath("cert.pem")),
                     capture_output=True, text=True, timeout=300)
assert run.returncode == 0 and run.stdout.startswith("Settled: 1 visit, charged $1.50\n"), run
assert len(connections) == 2, connections
