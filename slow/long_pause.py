#!/usr/bin/env python3
"""Checks, on real sockets, that a pause outlasts TCP's time limits, unless its watcher has
vanished. It takes five minutes.

    stet build && PROGRAM=tmp/main PORT=7070 slow/long_pause.py
"""
import pathlib
import sys
import time

sys.path.insert(0, str(pathlib.Path(__file__).parent.parent / "test"))
from harness import running_hub, send_and_finish, service, vanish, watcher

with running_hub():
    # Each watcher also wants a logger of its own, whose level shows whether it's still there.
    here, gone = (
        watcher("watch shop debug", f"watch probe.{name} info", "pause") for name in ["here", "gone"]
    )
    time.sleep(1)  # By now, all that the hub has sent is acknowledged.
    vanish(gone)

    first = b"log error shop first\n"
    noise = b"log debug shop ".ljust(10_000, b"x") + b"\n"
    send_and_finish(service("shop"), first)
    for step in range(1, 31):
        time.sleep(10)
        send_and_finish(service("shop"), noise * 100)
        if step >= 14:
            assert service("probe").levels == b"levels probe=off probe.here=info\n"

    assert here.ask("resume") == b"ok\n"
    held = b"dropped 2586 debug=2586\n" + first + noise * 414
    assert here.lines.read(len(held)) == held
    assert here.ask("stats") == b"stats matched=3001 delivered=415 waiting=0 dropped=2586\n"
    print("the watcher who paused for five minutes got what was held")
