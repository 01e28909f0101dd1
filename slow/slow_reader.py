#!/usr/bin/env python3
"""Checks, on real sockets, who is disconnected for not reading. It takes three minutes.

    stet build && PROGRAM=tmp/main PORT=7070 slow/slow_reader.py
"""
import pathlib
import sys
import time

sys.path.insert(0, str(pathlib.Path(__file__).parent.parent / "test"))
from harness import running_hub, send_and_finish, service, watcher

with running_hub():
    # Each watcher also wants a logger of its own, whose level shows whether it's still there.
    # The rates are in bytes a second. At 1,500, one of TCP's steps takes well over a minute.
    rates = {"stopped": 0, "crawling": 1_500, "slow": 2_000}
    watchers = {name: watcher("watch shop debug", f"watch probe.{name} info") for name in rates}

    # Large entries make for the largest steps.
    send_and_finish(service("shop"), (b"log debug shop ".ljust(10_000, b"x") + b"\n") * 1_000)

    for _ in range(180):
        time.sleep(1)
        for name, rate in rates.items():
            assert rate == 0 or watchers[name].socket.recv(rate)

    levels = service("probe").levels
    assert levels == b"levels probe=off probe.crawling=info probe.slow=info\n", levels
    print("passed")
