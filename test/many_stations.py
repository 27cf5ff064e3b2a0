#!/usr/bin/env python3
"""Reruns a day whose 600 devices all stop after page 1, with a limit of 1,024 open files."""
import resource

from harness import Devices, close, listing, write_site

FLEET = ["entry_gate", "exit_gate"] + ["pay_station"] * 598
FEW_FILES = ["sh", "-c", 'ulimit -n 1024 && exec "$@"', "sh"]


def answer(_device, page):
    return 200 if page == 1 else 503, dict(total_events=9, page_size=1, events=[])


_, most_files = resource.getrlimit(resource.RLIMIT_NOFILE)
resource.setrlimit(resource.RLIMIT_NOFILE, (min(most_files, 4096), most_files))
url = Devices(answer).url
write_site([listing(f"d{n}", kind, url) for n, kind in enumerate(FLEET)])

# Each run ends with every device saving which of its pages is next.
for _ in range(2):
    summary = close("--cutoff", "3s", exit_code=1, launcher=FEW_FILES)
    assert summary.count("Unread: ") == len(FLEET)
