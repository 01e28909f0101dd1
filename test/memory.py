#!/usr/bin/env python3
"""Runs the built hub with little memory: large entries, full backlogs and too many clients."""
import collections
import select
import time

from bursts import expect_whole_burst, no_burst_cuts_anyone_off_at_a_full_hub
from harness import (
    WATCHER_TOKEN,
    Client,
    catch_up,
    fields,
    fill_backlogs,
    fill_separate_backlogs,
    leave,
    run,
    send_and_finish,
    service,
    take_every_seat,
    watcher,
)

TRACE = b"log+1 error mail boom\n" + b"x" * 250_000 + b"\n"
LINE = b"log error mail " + b"x" * 250_000 + b"\n"


def burst_from_500(paused_count, entry):
    def check(_hub):
        ann, paused = watcher("watch mail info"), [watcher("pause") for _ in range(paused_count)]
        fill_separate_backlogs(paused)
        expect_whole_burst(ann, [service("mail") for _ in range(500)], entry, count=3)
        for client in paused:
            assert client.ask("levels").startswith(b"levels shop.w")

    check.__name__ = f"a_burst_of_{entry.split()[0].decode()}_with_{paused_count}_paused"
    return check


def a_shutdown_frees_the_memory_that_a_large_entry_waits_for(hub):
    ann, stalled = watcher("watch shop info"), [service("shop") for _ in range(16)]
    for shop in stalled:
        shop.socket.sendall(b"log warn shop " + b"x" * 40_000)
    time.sleep(0.5)
    entries = [b"log fatal shop " + b"x" * 40_000 + b"\n", b"log info shop after\n"]
    waiting = service("shop")
    waiting.socket.sendall(b"".join(entries))
    assert select.select([ann.socket], [], [], 1)[0] == []

    hub.terminate()
    *lines, last = ann.lines.readlines()
    drops = [fields(line) for line in lines if line.startswith(b"dropped ")]
    assert [line for line in lines if not line.startswith(b"dropped ")] == entries
    assert sum(map(collections.Counter, drops), collections.Counter()) == {"warn": 16}
    assert last == b"bye\n" and waiting.lines.read() == b"bye\n"
    for shop in stalled:
        assert shop.lines.read() == b"error unfinished entry\nbye\n"
    assert hub.wait(10) == 0


def stalled_watchers_cannot_fill_the_memory(_hub):
    watchers = take_every_seat()
    assert 5 <= len(watchers) < 16

    # Each is sent 60 of the largest entries, whose bytes each grow to three on the way.
    for number, client in enumerate(watchers):
        assert client.ask(f"watch shop.w{number} info") == b"ok\n"
        header = b"log info shop.w%d " % number
        send_and_finish(service("shop"), (header.ljust(256 << 10, b"\x1b") + b"\n") * 60)
    for client in watchers:
        delivered, dropped = catch_up(client)
        assert delivered["info"] + dropped["info"] == 60


def a_watcher_can_come_back_while_the_others_are_behind(_hub):
    ann, *others = take_every_seat()
    fill_separate_backlogs(others)
    leave([ann])
    watcher()


def the_number_of_seats_never_changes(_hub):
    """Backlogs that hold the same entries share their memory, but may stop at any time."""
    leave(everyone := take_every_seat())
    seats = len(everyone)
    for count in [1, seats // 2, seats]:
        for is_shared in [True, False]:
            behind = [watcher() for _ in range(count)]
            if is_shared:
                fill_backlogs(behind, "shop")
            else:
                fill_separate_backlogs(behind)
            everyone = behind + take_every_seat()
            assert len(everyone) == seats, f"{len(everyone)} seats of {seats}, with {count} behind"
            leave(everyone)


def services_can_take_every_connection(_hub):
    shops = [service("shop") for _ in range(512)]
    assert all(shop.welcome == b"ok\n" for shop in shops)
    assert Client(f"watcher {WATCHER_TOKEN}").welcome == b"error the hub is full\n"
    send_and_finish(shops[0], b"")
    time.sleep(1)
    watcher()


checks = [
    (burst_from_500(paused_count, entry), memory)
    for paused_count, memory in [(21, "256M"), (0, "128M")]
    for entry in [TRACE, LINE]
]
checks += 2 * [(no_burst_cuts_anyone_off_at_a_full_hub(512), "128M")]
checks += [
    (a_shutdown_frees_the_memory_that_a_large_entry_waits_for, "128M"),
    (stalled_watchers_cannot_fill_the_memory, "128M"),
    (a_watcher_can_come_back_while_the_others_are_behind, "128M"),
    (the_number_of_seats_never_changes, "128M"),
    (services_can_take_every_connection, "128M"),
]

if __name__ == "__main__":
    run(checks)
