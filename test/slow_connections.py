#!/usr/bin/env python3
"""Reads an https pay station that takes 12 seconds over each TLS handshake."""
import os
import ssl
import subprocess
import time

from harness import DAY, Devices, close, listing, write_site

HANDSHAKE_SECONDS = 12
EVENTS = dict(entry_gate=dict(at=f"{DAY}T08:00:00Z", action="entry"),
              exit_gate=dict(at=f"{DAY}T09:00:00Z", action="exit"),
              pay_station=dict(at=f"{DAY}T08:55:00Z", action="payment", cents=150))

subprocess.run(["openssl", "req", "-x509", "-newkey", "rsa:2048", "-nodes", "-days", "2",
                "-subj", "/CN=station", "-addext", "subjectAltName=IP:127.0.0.1",
                "-addext", "basicConstraints=critical,CA:FALSE",
                "-keyout", "key.pem", "-out", "cert.pem"], check=True, capture_output=True)
tls = ssl.SSLContext(ssl.PROTOCOL_TLS_SERVER)
tls.load_cert_chain("cert.pem", "key.pem")
os.environ["SSL_CERT_FILE"] = os.path.abspath("cert.pem")
connections = []


def answer(kind, _page):
    event = dict(EVENTS[kind], number=1, ticket="north-1")
    return 200, dict(total_events=1, page_size=50, events=[event])


class SlowDevices(Devices):
    scheme = "https"

    def finish_request(self, connection, address):
        connections.append(address)
        time.sleep(HANDSHAKE_SECONDS)
        with tls.wrap_socket(connection, server_side=True) as secured:
            super().finish_request(secured, address)


gates, station = Devices(answer), SlowDevices(answer)
write_site([listing(kind, kind, station.url if kind == "pay_station" else gates.url)
            for kind in EVENTS])

summary = close("--cutoff", "2m", exit_code=0, timeout=300)
assert summary.startswith("Settled: 1 visit, charged $1.50\n"), summary
assert len(connections) == 2, connections
