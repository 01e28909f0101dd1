#!/usr/bin/env python3
"""Shuts the built hub down on real sockets. These depend on timing, so each is run several times."""
import concurrent.futures
import socket
import time

from load import PORT, at_once, fields, run, service, watcher


def shut_down(hub, watchers):
    """Returns all that each of the watchers reads."""
    with concurrent.futures.ThreadPoolExecutor() as pool:
        texts = pool.submit(at_once, lambda client: client.lines.read(), watchers)
        hub.terminate()
        assert hub.wait(10) == 0
        return texts.result()


def paused_crowd():
    """Returns 20 paused watchers, a service, and the entries from it that wait for each."""
    crowd = [watcher("watch shop info", "pause") for _ in range(20)]
    shop = service("shop@web-1")
    shop.socket.sendall((b"log error shop " + b"x" * 80 + b"\n") * 17_000)
    while (stats := fields(crowd[0].ask("stats")))["matched"] < 17_000:
        time.sleep(0.01)
    assert stats["waiting"] == 17_000
    return crowd, shop, (b"log error shop@web-1 " + b"x" * 80 + b"\n") * 17_000


def half_a_trace_costs_paused_watchers_nothing(hub):
    crowd, shop, entries = paused_crowd()
    shop.socket.sendall(b"log+1 error shop boom\n")
    time.sleep(0.1)
    for text in shut_down(hub, crowd):
        assert b"".join(text.split(b"dropped 1 error=1\n", 1)) == entries + b"bye\n", text[-40:]
        assert b"dropped" in text
    assert shop.lines.read() == b"error unfinished entry\nbye\n"


def half_a_command_or_greeting_costs_paused_watchers_nothing(hub):
    crowd, _shop, entries = paused_crowd()
    typist, stranger = watcher(), socket.create_connection(("127.0.0.1", PORT))
    typist.socket.sendall(b"sta")
    stranger.sendall(b"wat")
    time.sleep(0.1)
    for text in shut_down(hub, crowd):
        assert text == entries + b"bye\n", text[-40:]


checks = 3 * [
    (half_a_trace_costs_paused_watchers_nothing, "2G"),
    (half_a_command_or_greeting_costs_paused_watchers_nothing, "2G"),
]

if __name__ == "__main__":
    run(checks)
