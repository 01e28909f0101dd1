"""Starts the built hub and acts as its clients, for the scripts here and in slow/."""
import collections
import concurrent.futures
import contextlib
import ctypes
import itertools
import os
import signal
import socket
import struct
import subprocess
import time

PORT = int(os.environ["PORT"])
SERVICE_TOKEN = "service-0123456789abcdef"
WATCHER_TOKEN = "watcher-0123456789abcdef"
SO_ATTACH_FILTER = 26
DROP_EVERY_PACKET = ctypes.create_string_buffer(struct.pack("HBBI", 6, 0, 0, 0))  # BPF's `ret #0`


@contextlib.contextmanager
def running_hub(**settings):
    tokens = {"SERVICE_TOKENS": f"*:{SERVICE_TOKEN}", "WATCHER_TOKENS": f"ann:{WATCHER_TOKEN}"}
    hub = subprocess.Popen(
        [os.environ["PROGRAM"], "--listen", f"127.0.0.1:{PORT}"],
        env={**os.environ, **tokens, **settings},
        stdout=subprocess.PIPE,
    )
    try:
        assert hub.stdout.readline().startswith(b"listening on ")
        yield hub
        hub.terminate()
        assert hub.wait(20) == 0
    finally:
        hub.kill()


def run(checks):
    for check, memory in checks:
        start = time.monotonic()
        with running_hub(STET_MEMORY=memory) as hub:
            check(hub)
        print(f"{check.__name__}: {time.monotonic() - start:.1f} s", flush=True)


@contextlib.contextmanager
def frozen(hub):
    """What's sent meanwhile reaches the hub's system, and the hub then finds it all at once."""
    hub.send_signal(signal.SIGSTOP)
    os.waitid(os.P_PID, hub.pid, os.WSTOPPED)
    yield
    hub.send_signal(signal.SIGCONT)


def at_once(function, items):
    with concurrent.futures.ThreadPoolExecutor(len(items)) as pool:
        return list(pool.map(function, items))


class Client:
    def __init__(self, greeting):
        self.socket = socket.create_connection(("127.0.0.1", PORT), timeout=60)
        self.lines = self.socket.makefile("rb")
        self.welcome = self.ask(greeting)

    def ask(self, line):
        self.socket.sendall(line.encode() + b"\n")
        return self.lines.readline()

    def close(self):
        self.lines.close()
        self.socket.close()


def watcher(*commands):
    client = Client(f"watcher {WATCHER_TOKEN}")
    assert client.welcome == b"ok\n", client.welcome
    for command in commands:
        assert client.ask(command) == b"ok\n"
    return client


def service(name):
    client = Client(f"service {name} {SERVICE_TOKEN}")
    client.levels = client.lines.readline()
    return client


def take_every_seat():
    watchers = []
    while (client := Client(f"watcher {WATCHER_TOKEN}")).welcome == b"ok\n":
        watchers.append(client)
    assert client.welcome == b"error the hub is full\n"
    return watchers


def send_and_finish(client, entries):
    """Ends the service's connection after the entries. Returns once the hub has handled them all,
    and checks that it had no complaint."""
    client.socket.sendall(entries)
    client.socket.shutdown(socket.SHUT_WR)
    assert (told := client.lines.read()) == b"", told


def filler(logger):
    return f"log info {logger} ".encode().ljust(10_000, b"x") + b"\n"


def fill_backlogs(watchers, logger):
    """Has them all watch the logger, and sends it 500 fillers, of which a backlog holds 414."""
    for client in watchers:
        assert client.ask(f"watch {logger} info") == b"ok\n"
    send_and_finish(service(logger), filler(logger) * 500)


def fill_separate_backlogs(watchers):
    """Each gets entries of its own, so that their backlogs share no memory."""
    for number, client in enumerate(watchers):
        fill_backlogs([client], f"shop.w{number}")


def watcher_behind():
    """Returns a watcher whose socket is full, and a service that it has chosen a level for."""
    slow, shop = watcher("watch shop debug"), service("shop")
    send_and_finish(service("shop"), (b"log debug shop ".ljust(99, b"x") + b"\n") * 100_000)
    shop.socket.settimeout(5)
    return slow, shop


def leave(watchers):
    """Returns once the hub has closed their connections too."""
    for client in watchers:
        client.socket.shutdown(socket.SHUT_WR)
        client.lines.read()
        client.close()


def vanish(client):
    """Has this one socket ignore all that it's sent, as a laptop does once its lid is shut."""
    program = struct.pack("HP", 1, ctypes.addressof(DROP_EVERY_PACKET))
    client.socket.setsockopt(socket.SOL_SOCKET, SO_ATTACH_FILTER, program)


def fields(line):
    pairs = (word.split("=") for word in line.decode().split() if "=" in word)
    return {key: int(value) for key, value in pairs}


def read_on(client):
    while client.socket.recv(1 << 20):
        pass


def catch_up(client, trace=None):
    client.socket.sendall(b"stats\n")
    return read_until_caught_up(client, trace)


def read_until_caught_up(client, trace=None):
    """Reads as far as a `stats` reply, and asks again until nothing is waiting. Checks each reply
    against what came before it, and each stack trace against `trace`, if that's given. Returns
    (delivered, dropped) by level."""
    delivered, dropped = collections.Counter(), collections.Counter()
    for line in client.lines:
        verb, level = line.decode().split(maxsplit=2)[:2]
        if verb == "dropped":
            assert int(line.split()[1]) == sum(fields(line).values())
            dropped.update(fields(line))
        elif verb == "stats":
            stats = fields(line)
            assert (stats["delivered"], stats["dropped"]) == (delivered.total(), dropped.total())
            assert stats["matched"] == stats["delivered"] + stats["waiting"] + stats["dropped"]
            if stats["waiting"] == 0:
                return delivered, dropped
            client.socket.sendall(b"stats\n")
        else:
            assert verb.startswith("log"), line[:100]
            delivered[level] += 1
            if count := verb.partition("+")[2]:
                further = list(itertools.islice(client.lines, int(count)))
                assert trace is None or further == [b"| " + at for at in trace]
    raise AssertionError("the hub hung up")
