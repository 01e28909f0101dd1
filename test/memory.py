#!/usr/bin/env python3
"""Sends the built hub bursts of large entries while it has little memory."""
import concurrent.futures
import socket

from load import at_once, fields, run, send_all, service, watcher

TRACE = b"log+1 error mail boom\n" + b"x" * 250_000 + b"\n"
LINE = b"log error mail " + b"x" * 250_000 + b"\n"


def fill_backlogs(count, text=b"x" * 10_000, entries=420):
    """Returns that many paused watchers, each with a full backlog of its own."""
    paused = [watcher(f"watch shop.w{number} info", "pause") for number in range(count)]
    for number in range(count):
        send_all(service("shop"), (b"log info shop.w%d %s\n" % (number, text)) * entries)
    return paused


def send_and_finish(client, entries):
    """Returns what the service is told."""
    client.socket.sendall(entries)
    client.socket.shutdown(socket.SHUT_WR)
    return client.lines.readlines()


def read_to_last_stats(client):
    """Reads until nothing is waiting. Returns the counts, which it checks against what it read."""
    delivered = dropped = 0
    for line in client.lines:
        if line.startswith(b"log"):
            delivered += 1
        elif line.startswith(b"dropped "):
            dropped += int(line.split()[1])
        elif line.startswith(b"stats "):
            stats = fields(line)
            assert (stats["delivered"], stats["dropped"]) == (delivered, dropped)
            if stats["waiting"] == 0:
                return stats
            client.socket.sendall(b"stats\n")
    raise AssertionError("the hub hung up")


def expect_whole_burst(ann, paused, services, entry, count):
    with concurrent.futures.ThreadPoolExecutor() as pool:
        stats = pool.submit(read_to_last_stats, ann)
        try:
            entries = entry * count
            replies = at_once(lambda client: send_and_finish(client, entries), services)
        finally:
            ann.socket.sendall(b"stats\n")
        assert stats.result()["matched"] == count * len(services), stats.result()
    assert replies == [[]] * len(services)
    for client in paused:
        assert client.ask("levels").startswith(b"levels shop.w")


def burst_from_500(paused_count, entry):
    def check(_hub):
        ann, paused = watcher("watch mail info"), fill_backlogs(paused_count)
        expect_whole_burst(ann, paused, [service("mail") for _ in range(500)], entry, count=3)

    check.__name__ = f"a_burst_of_{entry.split()[0].decode()}_with_{paused_count}_paused"
    return check


checks = [
    (burst_from_500(paused_count, entry), memory)
    for paused_count, memory in [(21, "256M"), (0, "128M")]
    for entry in [TRACE, LINE]
]

if __name__ == "__main__":
    run(checks)
