#!/usr/bin/env python3
"""Checks, on real sockets, that a fast watcher loses nothing in a burst. It takes seconds, but needs
a quiet machine, since on a busy one this script's own reading can fall behind.

    stet build && PROGRAM=tmp/main PORT=7070 slow/burst.py
"""
import contextlib
import multiprocessing
import pathlib
import socket
import sys
import time

sys.path.insert(0, str(pathlib.Path(__file__).parent.parent / "test"))
from bursts import share_a_burst
from harness import at_once, fields, running_hub, send_and_finish, service, watcher


def send_burst(services, entries):
    at_once(lambda shop: send_and_finish(shop, entries), [service("shop") for _ in range(services)])


def watch_burst(services, count, text_size):
    """Returns the watcher's stats, and how many bytes short of the whole burst it was sent."""
    ann = watcher("watch * debug")
    entries = (b"log debug shop.db " + b"x" * text_size + b"\n") * count

    # The senders have a process of their own, so that they don't slow the reading down.
    senders = multiprocessing.Process(target=send_burst, args=(services, entries))
    senders.start()
    buffer, unread = bytearray(4 << 20), services * len(entries)
    ann.socket.settimeout(5)
    with contextlib.suppress(TimeoutError):
        while unread:
            # This counts the bytes without copying them.
            size = ann.socket.recv_into(buffer, 0, socket.MSG_TRUNC)
            assert size, "the hub hung up"
            unread -= size
    senders.join()
    assert senders.exitcode == 0
    return fields(ann.ask("stats")), unread


def check_burst(services, count, text_size):
    with running_hub():
        total = services * count
        stats, unread = watch_burst(services, count, text_size)
        assert stats == {"matched": total, "delivered": total, "waiting": 0, "dropped": 0}, stats
        assert unread == 0


def time_for_crowd(watchers, services):
    with running_hub():
        mail_reader = watcher("watch shop debug", "watch mail info")
        crowd = [watcher("watch shop debug") for _ in range(watchers - 1)]
        mail = multiprocessing.Process(target=expect_mail_in_burst, args=(mail_reader,))
        mail.start()
        start = time.monotonic()
        share_a_burst(crowd, services, count=200_000)
        seconds = time.monotonic() - start
        mail.join()
        assert mail.exitcode == 0
        return seconds


def expect_mail_in_burst(reader):
    for _ in range(50_000):
        assert reader.lines.readline().startswith(b"log debug shop.db ")
    start = time.monotonic()
    service("mail").socket.sendall(b"log fatal mail down\n")
    while (line := reader.lines.readline()) != b"log fatal mail down\n":
        assert line.startswith(b"log debug shop.db ")
    assert time.monotonic() - start < 1


def check_crowd(watchers):
    fifty, one = time_for_crowd(watchers, 50), time_for_crowd(watchers, 1)
    print(f"{watchers} watchers: {one:.1f} s from one service, and {fifty:.1f} s from 50")
    assert one < 3 * fifty


if __name__ == "__main__":
    check_burst(services=50, count=20_000, text_size=20)
    check_burst(services=500, count=200, text_size=1_000)
    check_burst(services=500, count=10, text_size=10_000)
    check_burst(services=50, count=8, text_size=250_000)
    check_crowd(watchers=20)
    check_crowd(watchers=100)
    print("passed")
