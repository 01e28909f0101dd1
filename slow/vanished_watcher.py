#!/usr/bin/env python3
"""Checks, on real sockets, that a vanished watcher's wishes go. It takes four minutes.

    stet build && PROGRAM=tmp/main PORT=7070 slow/vanished_watcher.py
"""
import pathlib
import sys
import threading
import time

sys.path.insert(0, str(pathlib.Path(__file__).parent.parent / "test"))
from harness import read_on, running_hub, service, vanish, watcher

# How many entries a logger gets in each second.
traffic = {
    "quiet": lambda second: 0,
    "once": lambda second: int(second == 0),
    "late": lambda second: int(second == 90),
    "trickle": lambda second: 1,
    "steady": lambda second: 30,
    "flood": lambda second: 3_000,
}


def wanted_loggers():
    words = service("*").levels.decode().split()
    return {word.removesuffix("=debug") for word in words if word.endswith("=debug")}


with running_hub():
    here = {f"here.{kind}": watcher(f"watch here.{kind} debug") for kind in traffic}
    gone = {f"gone.{kind}": watcher(f"watch gone.{kind} debug") for kind in traffic}
    sender = service("*")
    time.sleep(1)  # By now, all that the hub has sent is acknowledged.
    for client in gone.values():
        vanish(client)
    for client in here.values():
        client.socket.settimeout(None)
        threading.Thread(target=read_on, args=(client,), daemon=True).start()

    for second in range(230):
        for kind, count in traffic.items():
            entries = f"log debug here.{kind} {'x' * 80}\nlog debug gone.{kind} {'x' * 80}\n"
            sender.socket.sendall(entries.encode() * count(second))
        time.sleep(1)

        # TCP starts its two minutes again at the first entry that goes unanswered.
        if second == 135:
            assert wanted_loggers() - {"gone.late"} == set(here), sorted(wanted_loggers())

    assert wanted_loggers() == set(here), sorted(wanted_loggers())
    print("passed")
