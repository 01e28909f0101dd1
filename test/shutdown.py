#!/usr/bin/env python3
"""Shuts the built hub down on real sockets. Those that depend on timing are run several times."""
import concurrent.futures
import contextlib
import fcntl
import itertools
import random
import re
import socket
import struct
import termios
import time

from harness import (
    PORT,
    SERVICE_TOKEN,
    at_once,
    fields,
    fill_separate_backlogs,
    filler,
    frozen,
    run,
    service,
    take_every_seat,
    watcher,
    watcher_behind,
)

LEFT_UNREAD = b"error entries were left unread\nbye\n"
DRAW = random.Random(5)


def shut_down(hub, watchers):
    """Returns all that each of the watchers reads."""
    with concurrent.futures.ThreadPoolExecutor() as pool:
        texts = pool.submit(at_once, lambda client: client.lines.read(), watchers)
        hub.terminate()
        assert hub.wait(10) == 0
        return texts.result()


def paused_crowd():
    """Returns 20 paused watchers, a service, and the entries from it that wait for each."""
    crowd = [watcher("watch shop info", "pause") for _ in range(20)]
    shop = service("shop@web-1")
    shop.socket.sendall((b"log error shop " + b"x" * 80 + b"\n") * 17_000)
    while (stats := fields(crowd[0].ask("stats")))["matched"] < 17_000:
        time.sleep(0.01)
    assert stats["waiting"] == 17_000
    return crowd, shop, (b"log error shop@web-1 " + b"x" * 80 + b"\n") * 17_000


def half_a_trace_costs_paused_watchers_nothing(hub):
    crowd, shop, entries = paused_crowd()
    shop.socket.sendall(b"log+1 error shop boom\n")
    time.sleep(0.1)
    for text in shut_down(hub, crowd):
        assert b"".join(text.split(b"dropped 1 error=1\n", 1)) == entries + b"bye\n", text[-40:]
        assert b"dropped" in text
    assert shop.lines.read() == b"error unfinished entry\nbye\n"


def half_a_command_or_greeting_costs_paused_watchers_nothing(hub):
    crowd, _shop, entries = paused_crowd()
    typist, stranger = watcher(), socket.create_connection(("127.0.0.1", PORT))
    typist.socket.sendall(b"sta")
    stranger.sendall(b"wat")
    time.sleep(0.1)
    for text in shut_down(hub, crowd):
        assert text == entries + b"bye\n", text[-40:]


def a_shutdown_finishes_a_stuck_write(hub):
    slow, _ = watcher_behind()
    hub.terminate()
    time.sleep(0.5)
    *lines, last = slow.lines.readlines()
    entries = [line for line in lines if line.startswith(b"log ")]
    dropped = sum(fields(line)["debug"] for line in lines if not line.startswith(b"log "))
    assert all(len(line) == 100 for line in entries)
    assert len(entries) + dropped == 100_000 and last == b"bye\n"
    assert hub.wait(20) == 0


def every_watcher_pauses_with_a_full_backlog(hub):
    everyone = take_every_seat()
    for client in everyone:
        assert client.ask("pause") == b"ok\n"
    fill_separate_backlogs(everyone)

    def held(number):
        return b"dropped 86 info=86\n" + filler(f"shop.w{number}") * 414

    assert everyone[0].ask("resume") == b"ok\n"
    assert everyone[0].lines.read(len(held(0))) == held(0)

    # A shutdown ends all the other pauses at once.
    for number, text in enumerate(shut_down(hub, everyone[1:]), 1):
        assert text == held(number) + b"bye\n", (number, len(text), text[-40:])


def acknowledged(client_socket, sent):
    """How many of the bytes that were sent have reached the hub's system."""
    return sent - struct.unpack("i", fcntl.ioctl(client_socket, termios.TIOCOUTQ, bytes(4)))[0]


def a_finished_burst_is_delivered(hub, delay=0):
    crowd, shop = [watcher("watch shop debug") for _ in range(100)], service("shop")
    entries = b"log info shop ok\n" * 6_999 + b"log fatal shop down\n"
    shop.socket.sendall(entries)
    shop.socket.shutdown(socket.SHUT_WR)
    while acknowledged(shop.socket, len(entries)) < len(entries):
        pass
    time.sleep(delay)
    for text in shut_down(hub, crowd):
        assert text == entries + b"bye\n", (len(text), text[-40:])
    assert b"error" not in shop.lines.read()


def a_burst_that_finished_just_before_is_delivered(hub):
    a_finished_burst_is_delivered(hub, delay=0.5)


def services_that_are_yet_to_be_let_in_are_read_too(hub):
    crowd, _shop, entries = paused_crowd()
    with frozen(hub):
        jobs = [socket.create_connection(("127.0.0.1", PORT)) for _ in range(200)]
        for job in jobs:
            job.sendall(f"service shop {SERVICE_TOKEN}\nlog fatal shop down\n".encode())
        hub.terminate()
    for text in shut_down(hub, crowd):
        assert text == entries + b"log fatal shop down\n" * 200 + b"bye\n", (len(text), text[-40:])


def services_that_have_gone_are_read_too(hub):
    ann, shops = watcher("watch shop info"), [service("shop") for _ in range(20)]
    entries = b"log info shop x\n" * 3_000
    with frozen(hub):
        for shop in shops:
            shop.socket.sendall(entries)
            while acknowledged(shop.socket, len(entries)) < len(entries):
                time.sleep(0.01)
            shop.socket.setsockopt(socket.SOL_SOCKET, socket.SO_LINGER, struct.pack("ii", 1, 0))
            shop.close()
        hub.terminate()
    [text] = shut_down(hub, [ann])
    assert accounted_for(text) == 60_000 and text.endswith(b"x\nbye\n")


def accounted_for(text):
    """How many entries a watcher had or counted."""
    drops = re.findall(rb"^dropped (\d+) ", text, re.MULTILINE)
    return len(re.findall(rb"^log[ +]", text, re.MULTILINE)) + sum(map(int, drops))


def an_endless_stream_is_read_as_far_as_the_signal(hub):
    ann, shop = watcher("watch shop info"), service("shop")
    sent, entry = 0, b"log info shop %09d\n"

    def stream():
        nonlocal sent
        with contextlib.suppress(OSError):
            for start in itertools.count(0, 1000):
                shop.socket.sendall(b"".join(entry % n for n in range(start, start + 1000)))
                sent += 1000 * len(entry % 0)

    with concurrent.futures.ThreadPoolExecutor() as pool:
        pool.submit(stream)
        text = pool.submit(ann.lines.read)
        time.sleep(0.3)
        reached = acknowledged(shop.socket, sent) // len(entry % 0)
        hub.terminate()
        assert hub.wait(10) == 0
        text = text.result()
    assert text.endswith(b"\nbye\n")
    assert text.endswith(LEFT_UNREAD) or accounted_for(text) >= reached > 0


def read_tails(hub, watchers):
    """Returns the end of what each reads, once the hub has exited."""

    def tail(client):
        last = b""
        while more := client.socket.recv(1 << 20):
            last = last[-100:] + more[-100:]
        return last

    with concurrent.futures.ThreadPoolExecutor() as pool:
        tails = pool.submit(at_once, tail, watchers)
        assert hub.wait(10) == 0
        return tails.result()


def a_plain_bye_means_that_nothing_was_missed(hub):
    """Draws a burst that takes from no time at all to more than a shutdown has."""
    watchers, services = DRAW.choice([1, 10, 100]), DRAW.choice([1, 30, 900])
    entry = DRAW.choice([b"log info shop x\n", b"log+1 info shop x\n" + b"y" * 40_000 + b"\n"])
    ann, *crowd = [watcher("watch shop info") for _ in range(watchers)]
    shops = [service("shop") for _ in range(services)]
    with frozen(hub):
        sizes = [shop.socket.send(entry * (90_000 // len(entry))) for shop in shops]
        time.sleep(0.3)  # The system puts off acknowledging what hasn't been read.
        reached = sum(acknowledged(s.socket, size) // len(entry) for s, size in zip(shops, sizes))
        hub.terminate()
    with concurrent.futures.ThreadPoolExecutor() as pool:
        text = pool.submit(ann.lines.read)
        tails = (read_tails(hub, crowd) if crowd else []) + [text.result()]

    is_admitted = any(shop.socket.recv(1024).endswith(LEFT_UNREAD) for shop in shops)
    for tail in tails:
        assert tail.endswith(b"bye\n") and tail.endswith(LEFT_UNREAD) == is_admitted, tail[-40:]
    assert is_admitted or accounted_for(text.result()) >= reached > 0, (watchers, services, len(entry))


def everyone_is_told_if_there_is_too_much_to_read(hub):
    """Publishing all this would take about a minute."""
    idle, quiet = watcher(), service("mail")
    crowd = [watcher("watch shop debug") for _ in range(99)]
    shops = [service("shop") for _ in range(900)]
    with frozen(hub):
        for shop in shops:
            shop.socket.send(b"log info shop x\n" * 6_000)
        hub.terminate()
    assert all(tail.endswith(b"\n" + LEFT_UNREAD) for tail in read_tails(hub, crowd))
    assert idle.lines.read() == LEFT_UNREAD and quiet.lines.read() == b"bye\n"
    for shop in shops:
        assert shop.socket.recv(1024).removeprefix(b"error unfinished entry\n") == LEFT_UNREAD


checks = 3 * [
    (half_a_trace_costs_paused_watchers_nothing, "2G"),
    (half_a_command_or_greeting_costs_paused_watchers_nothing, "2G"),
    (a_finished_burst_is_delivered, "2G"),
    (a_burst_that_finished_just_before_is_delivered, "2G"),
    (services_that_are_yet_to_be_let_in_are_read_too, "2G"),
    (an_endless_stream_is_read_as_far_as_the_signal, "2G"),
]
checks += 8 * [(a_plain_bye_means_that_nothing_was_missed, "2G")]
checks += [
    (a_shutdown_finishes_a_stuck_write, "256M"),
    (every_watcher_pauses_with_a_full_backlog, "128M"),
    (every_watcher_pauses_with_a_full_backlog, "2G"),
    (services_that_have_gone_are_read_too, "2G"),
    (everyone_is_told_if_there_is_too_much_to_read, "2G"),
]

if __name__ == "__main__":
    run(checks)
