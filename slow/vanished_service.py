#!/usr/bin/env python3
"""Checks, on real sockets, how long a vanished service stays listed. It takes 17 minutes.

    stet build && PROGRAM=tmp/main PORT=7070 slow/vanished_service.py
"""
import pathlib
import sys
import time

sys.path.insert(0, str(pathlib.Path(__file__).parent.parent / "test"))
from harness import fields, running_hub, service, vanish, watcher

with running_hub():
    ann = watcher()
    here, quiet, told = (service(name) for name in ["mail@here", "shop@quiet", "mail@told"])
    time.sleep(1)  # By now, all that the hub has sent is acknowledged.
    vanish(quiet)
    vanish(told)
    start, last_listed = time.monotonic(), {}

    # TCP stops probing once it has a line to deliver, and tries that for much longer.
    assert ann.ask("watch mail debug") == b"ok\n"
    while (listed := fields(ann.ask("services"))) != {"mail@here": 1}:
        seconds = round(time.monotonic() - start)
        last_listed.update(dict.fromkeys(listed, seconds))
        assert seconds < 17 * 60, last_listed
        time.sleep(1)

    print("last listed, in seconds:", last_listed)
    assert last_listed["shop@quiet"] < 200
    print("passed")
