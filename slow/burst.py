#!/usr/bin/env python3
"""Checks, on real sockets, that a fast watcher loses nothing in a burst. It takes seconds, but needs
a quiet machine, since on a busy one this script's own reading can fall behind.

    stet build && PROGRAM=tmp/main PORT=7070 slow/burst.py
"""
import multiprocessing
import pathlib
import sys
import threading

sys.path.insert(0, str(pathlib.Path(__file__).parent.parent / "test"))
from load import fields, running_hub, send_all, service, watcher

LAST = b"log fatal shop over\n"


def send_burst(services, entries):
    shops = [service("shop") for _ in range(services)]
    senders = [threading.Thread(target=send_all, args=(shop, entries)) for shop in shops]
    for sender in senders:
        sender.start()
    for sender in senders:
        sender.join()
    send_all(service("shop"), LAST)


def check_burst(services, count, text_size):
    with running_hub():
        ann = watcher("watch * debug")
        entries = (b"log debug shop.db " + b"x" * text_size + b"\n") * count

        # The senders have a process of their own, so that they don't slow the reading down.
        senders = multiprocessing.Process(target=send_burst, args=(services, entries))
        senders.start()
        buffer, tail = memoryview(bytearray(4 << 20)), b""
        while tail != LAST:
            size = ann.socket.recv_into(buffer)
            assert size, "the hub hung up"
            tail = (tail + buffer[:size][-len(LAST):])[-len(LAST):]
        senders.join()

        total = services * count + 1  # LAST counts too.
        stats = fields(ann.ask("stats"))
        assert stats == {"matched": total, "delivered": total, "waiting": 0, "dropped": 0}, stats


if __name__ == "__main__":
    check_burst(services=50, count=20_000, text_size=20)
    print("passed")
