#!/usr/bin/env python3
"""Sends the built hub bursts of large entries while it has little memory."""
import collections
import concurrent.futures
import random
import re
import select
import socket
import time

from load import WATCHER_TOKEN, Client, at_once, fields, run, send_all, service, take_every_seat, watcher

TRACE = b"log+1 error mail boom\n" + b"x" * 250_000 + b"\n"
LINE = b"log error mail " + b"x" * 250_000 + b"\n"
DRAW = random.Random(1)


def fill_backlogs(count):
    """Returns that many paused watchers, each with a full backlog of its own."""
    paused = [watcher(f"watch shop.w{number} info", "pause") for number in range(count)]
    for number in range(count):
        send_all(service("shop"), (b"log info shop.w%d %s\n" % (number, b"x" * 10_000)) * 420)
    return paused


def send_and_finish(client, entries):
    """Returns what the service is told."""
    client.socket.sendall(entries)
    client.socket.shutdown(socket.SHUT_WR)
    return client.lines.readlines()


def first_lines(client):
    """Yields all but the further lines of traces, of which there are too many to take singly."""
    while text := client.lines.read1(1 << 20):
        text = b"\n" + text + (b"" if text.endswith(b"\n") else client.lines.readline())
        yield from re.findall(rb"\n([^|\n].*)", text)


def read_to_last_stats(client):
    """Reads until nothing is waiting. Returns the counts, which it checks against what it read."""
    delivered = dropped = 0
    for line in first_lines(client):
        if line.startswith(b"log"):
            delivered += 1
        elif line.startswith(b"dropped "):
            dropped += int(line.split()[1])
        elif line.startswith(b"stats "):
            stats = fields(line)
            assert (stats["delivered"], stats["dropped"]) == (delivered, dropped)
            if stats["waiting"] == 0:
                return stats
            client.socket.sendall(b"stats\n")
    raise AssertionError("the hub hung up")


def expect_whole_burst(ann, services, entry, count):
    with concurrent.futures.ThreadPoolExecutor() as pool:
        stats = pool.submit(read_to_last_stats, ann)
        try:
            entries = entry * count
            replies = at_once(lambda client: send_and_finish(client, entries), services)
        finally:
            ann.socket.sendall(b"stats\n")
        assert stats.result()["matched"] == count * len(services), stats.result()
    assert replies == [[]] * len(services)


def burst_from_500(paused_count, entry):
    def check(_hub):
        ann, paused = watcher("watch mail info"), fill_backlogs(paused_count)
        expect_whole_burst(ann, [service("mail") for _ in range(500)], entry, count=3)
        for client in paused:
            assert client.ask("levels").startswith(b"levels shop.w")

    check.__name__ = f"a_burst_of_{entry.split()[0].decode()}_with_{paused_count}_paused"
    return check


def draw_entry(logger):
    """One of those that cost the most: an escape grows to three bytes, as does a blank line."""
    size = DRAW.choice([30_000, 100_000, 262_000])
    return DRAW.choice([
        b"log error %s %s\n" % (logger, b"x" * size),
        b"log+1 error %s a\n%s\n" % (logger, b"\x1b" * size),
        b"log+%d error %s a\r\n%s" % (size // 3, logger, b"xx\r\n" * (size // 3)),
    ])


def no_burst_cuts_anyone_off_at_a_full_hub(connections):
    """Every seat and connection is taken, and all the watchers but one are as far behind as can be."""

    def check(_hub):
        ann, *stuck = take_every_seat()
        assert ann.ask("watch mail info") == b"ok\n"
        for number, client in enumerate(stuck):
            assert client.ask(f"watch shop.w{number} info") == b"ok\n"
            filler = draw_entry(b"shop.w%d" % number)
            assert send_and_finish(service("shop"), filler * (6_000_000 // len(filler))) == []

        services = [service("mail") for _ in range(connections - len(stuck) - 1)]
        assert all(client.welcome == b"ok\n" for client in services)
        expect_whole_burst(ann, services, draw_entry(b"mail"), count=1)
        for client in stuck:
            client.socket.sendall(b"stats\n")
            assert read_to_last_stats(client)["dropped"] > 0

    check.__name__ = f"no_burst_cuts_anyone_off_among_{connections}"
    return check


def a_shutdown_frees_the_memory_that_a_large_entry_waits_for(hub):
    ann, stalled = watcher("watch shop info"), [service("shop") for _ in range(16)]
    for shop in stalled:
        shop.socket.sendall(b"log warn shop " + b"x" * 40_000)
    time.sleep(0.5)
    entries = [b"log fatal shop " + b"x" * 40_000 + b"\n", b"log info shop after\n"]
    waiting = service("shop")
    waiting.socket.sendall(b"".join(entries))
    assert select.select([ann.socket], [], [], 1)[0] == []

    hub.terminate()
    *lines, last = ann.lines.readlines()
    drops = [fields(line) for line in lines if line.startswith(b"dropped ")]
    assert [line for line in lines if not line.startswith(b"dropped ")] == entries
    assert sum(map(collections.Counter, drops), collections.Counter()) == {"warn": 16}
    assert last == b"bye\n" and waiting.lines.read() == b"bye\n"
    for shop in stalled:
        assert shop.lines.read() == b"error unfinished entry\nbye\n"
    assert hub.wait(10) == 0


def services_can_take_every_connection(_hub):
    shops = [service("shop") for _ in range(512)]
    assert all(shop.welcome == b"ok\n" for shop in shops)
    assert Client(f"watcher {WATCHER_TOKEN}").welcome == b"error the hub is full\n"
    assert send_and_finish(shops[0], b"") == []
    time.sleep(1)
    watcher()


checks = [
    (burst_from_500(paused_count, entry), memory)
    for paused_count, memory in [(21, "256M"), (0, "128M")]
    for entry in [TRACE, LINE]
]
checks += 2 * [(no_burst_cuts_anyone_off_at_a_full_hub(512), "128M")]
checks += [(a_shutdown_frees_the_memory_that_a_large_entry_waits_for, "128M")]
checks += [(services_can_take_every_connection, "128M")]

if __name__ == "__main__":
    run(checks)
