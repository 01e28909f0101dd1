#!/usr/bin/env python3
"""Floods the built hub, and gives it the most watchers, choices and replicas, on real sockets."""
import fcntl
import os
import socket
import threading
import time

from bursts import share_a_burst
from harness import (
    PORT,
    SERVICE_TOKEN,
    at_once,
    catch_up,
    fields,
    frozen,
    leave,
    read_on,
    run,
    send_and_finish,
    service,
    watcher,
    watcher_behind,
)

TRACE = [b"\tat frame %d\n" % i for i in range(20)]
SIOCOUTQNSD = 0x894B  # Asks Linux how many bytes a socket has yet to send.


def a_flood_costs_a_slow_watcher_only_debug_entries(_hub):
    slow = watcher("watch * debug")
    noise = b"log debug shop.db " + b"x" * 80 + b"\n"
    trace = b"log+20 error shop boom\n" + b"".join(TRACE)
    entries = (noise * 99 + trace) * 100
    at_once(lambda shop: send_and_finish(shop, entries), [service("shop") for _ in range(50)])

    delivered, dropped = catch_up(slow, TRACE)
    assert delivered["error"] == 5_000 and list(dropped) == ["debug"]
    assert delivered["debug"] + dropped["debug"] == 495_000


def a_watcher_can_turn_a_flood_off(_hub):
    ann = watcher("watch shop debug")
    shops = [service("shop") for _ in range(20)]
    is_over = threading.Event()

    def flood(shop):
        while not is_over.is_set():
            shop.socket.sendall(b"log debug shop noise\n" * 1000)

    senders = [threading.Thread(target=flood, args=(shop,), daemon=True) for shop in shops]
    for thread in senders + [threading.Thread(target=read_on, args=(ann,), daemon=True)]:
        thread.start()
    time.sleep(1)
    ann.socket.sendall(b"unwatch shop\n")
    for shop in shops:
        assert shop.lines.readline() == b"levels shop=off\n"
    is_over.set()
    for sender in senders:
        sender.join()


def cpu_time(hub):
    user, system = open(f"/proc/{hub.pid}/stat").read().rpartition(")")[2].split()[11:13]
    return (int(user) + int(system)) / os.sysconf("SC_CLK_TCK")


def one_service_is_about_as_quick_as_fifty(hub):
    """The burst fits in a backlog, and it's the hub's own time, so the machine may be busy."""
    watchers = [watcher("watch shop debug") for _ in range(100)]

    def cost(services):
        before = cpu_time(hub)
        share_a_burst(watchers, services, count=20_000)
        return cpu_time(hub) - before

    fifty, one = cost(50), cost(1)
    assert one < 3 * fifty, (one, fifty)


def a_flood_holds_up_no_command_newcomer_or_other_service(hub):
    for services in [1, 500]:
        ann = watcher("watch mail info")
        crowd = [watcher("watch shop debug", "pause") for _ in range(99)]
        shops = [service("shop") for _ in range(services)]
        with frozen(hub):
            for shop in shops:
                shop.socket.send(b"log debug shop noise\n" * (1_000_000 // services))

        start = time.monotonic()
        assert ann.ask("levels") == b"levels mail=info\n"
        service("mail").socket.sendall(b"log fatal mail down\n")
        assert ann.lines.readline() == b"log fatal mail down\n"
        assert time.monotonic() - start < 1
        leave([ann] + crowd + shops)


def a_service_that_exits_loses_no_entries(_hub):
    ann, bob = watcher("watch shop info"), watcher()
    ann.socket.settimeout(10)
    noise = (b"log trace shop ".ljust(100, b"x") + b"\n") * 200_000
    for number in range(10):
        shop = service("shop")
        shop.socket.sendall(noise + b"log fatal shop last words\n")
        while any(fcntl.ioctl(shop.socket, SIOCOUTQNSD, bytes(4))):
            pass
        shop.close()

        # The hub is still reading, and now has levels to write to a connection that's gone.
        for level in ["debug", "info"] * 5:
            assert bob.ask(f"watch shop.n{number} {level}") == b"ok\n"
        assert ann.lines.readline() == b"log fatal shop last words\n"

    # Each of these may be gone before it's even welcomed.
    for _ in range(2_000):
        with socket.create_connection(("127.0.0.1", PORT)) as job:
            job.setsockopt(socket.IPPROTO_TCP, socket.TCP_NODELAY, 1)
            job.sendall(f"service shop {SERVICE_TOKEN}\n".encode())
            job.sendall(b"log info shop done\n")
        assert ann.lines.readline() == b"log info shop done\n"


def a_job_that_finishes_as_the_readme_says_loses_no_entries(_hub):
    ann = watcher("watch shop info")
    with socket.create_connection(("127.0.0.1", PORT), timeout=60) as job:
        job.sendall(f"service shop {SERVICE_TOKEN}\n".encode() + b"log info shop x\n" * 50_000)
        job.shutdown(socket.SHUT_WR)
        while job.recv(1024):
            pass
    delivered, dropped = catch_up(ann)
    assert delivered["info"] + dropped["info"] == 50_000


def a_bad_line_is_reported_after_the_burst_before_it(_hub):
    ann, shop = watcher("watch shop info"), service("shop")
    shop.socket.sendall(b"log info shop x\n" * 50_000)
    assert shop.ask("end").startswith(b"error expected: log")
    delivered, dropped = catch_up(ann)
    assert delivered["info"] + dropped["info"] == 50_000


def a_wild_count_is_reported_though_the_service_sends_on(_hub):
    ann, shop = watcher("watch * info"), service("shop")
    shop.socket.sendall(b"log+1000000 error shop.cart boom\n" + b"log error shop more\n" * 100_000)
    assert shop.lines.read() == b"error an entry can have at most 100000 more lines\n"
    assert catch_up(ann) == ({}, {"error": 1})


def a_watcher_who_reads_nothing_can_turn_a_flood_off(_hub):
    slow, shop = watcher_behind()
    slow.socket.sendall(b"levels\nunwatch shop\n")
    assert shop.lines.readline() == b"levels shop=off\n"
    slow.socket.sendall(b"watch shop warn\n")
    assert shop.lines.readline() == b"levels shop=warn\n"
    slow.socket.shutdown(socket.SHUT_WR)
    assert shop.lines.readline() == b"levels shop=off\n"

    # The write that was stuck is finished, so no line is torn.
    lines = slow.lines.readlines()
    assert all(len(line) == 100 for line in lines if line.startswith(b"log "))
    replies = [line for line in lines if not line.startswith((b"log ", b"dropped "))]
    assert replies == [b"levels shop=debug\n", b"ok\n", b"ok\n"]


def the_most_watchers_set_the_most_loggers(_hub):
    watchers = [watcher(*(f"watch shop.w{i}.n{j} debug" for j in range(100))) for i in range(100)]
    shop = service("shop")
    assert shop.levels.count(b"=debug") == 10_000
    watchers[0].close()
    assert shop.lines.readline().count(b"=debug") == 9_900


def start_replicas():
    return {number: service(f"shop@web-{number}") for number in range(1, 901)}


def change_for_all(client, command, replicas):
    """Returns the next line that each replica gets, which has to come within a second."""
    start = time.monotonic()
    assert client.ask(command) == b"ok\n"
    lines = {number: replica.lines.readline() for number, replica in replicas.items()}
    assert time.monotonic() - start < 1
    return lines


def a_change_soon_reaches_900_replicas(_hub):
    replicas = start_replicas()
    ann, *_others = (
        watcher(*(f"watch shop.db@web-{20 * i + j} debug" for j in range(1, 21))) for i in range(20)
    )
    for number in range(1, 401):
        assert replicas[number].lines.readline() == b"levels shop=off shop.db=debug\n"
    assert ann.ask("watch shop.cart@web-900 trace") == b"ok\n"
    assert replicas[900].lines.readline() == b"levels shop=off shop.cart=trace\n"

    for number, line in change_for_all(ann, "watch * warn", replicas).items():
        own = b" shop.db=debug" if number <= 400 else b" shop.cart=trace" if number == 900 else b""
        assert line == b"levels shop=warn" + own + b"\n"
    assert fields(ann.ask("services")) == {f"shop@web-{number}": 1 for number in replicas}


def the_most_watchers_single_out_every_replica(_hub):
    plain = [f"watch shop.n{j} debug" for j in range(90)]
    ann, *_others = (
        watcher(*plain, *(f"watch shop.db@web-{9 * i + j} info" for j in range(1, 10)))
        for i in range(100)
    )
    for line in change_for_all(ann, "watch * warn", start_replicas()).values():
        assert line.startswith(b"levels shop=warn shop.db=info ") and line.count(b"=debug") == 90


checks = [
    (a_flood_costs_a_slow_watcher_only_debug_entries, "256M"),
    (a_watcher_can_turn_a_flood_off, "256M"),
    (one_service_is_about_as_quick_as_fifty, "2G"),
    (a_flood_holds_up_no_command_newcomer_or_other_service, "2G"),
    (a_service_that_exits_loses_no_entries, "256M"),
    (a_job_that_finishes_as_the_readme_says_loses_no_entries, "256M"),
    (a_bad_line_is_reported_after_the_burst_before_it, "256M"),
    (a_wild_count_is_reported_though_the_service_sends_on, "256M"),
    (a_watcher_who_reads_nothing_can_turn_a_flood_off, "256M"),
    (the_most_watchers_set_the_most_loggers, "2G"),
    (a_change_soon_reaches_900_replicas, "2G"),
    (the_most_watchers_single_out_every_replica, "2G"),
]

if __name__ == "__main__":
    run(checks)
