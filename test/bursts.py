"""The bursts that both the scripts here and those in slow/ send."""
import concurrent.futures
import random
import selectors

from harness import (
    at_once,
    catch_up,
    read_until_caught_up,
    send_and_finish,
    service,
    take_every_seat,
)

DRAW = random.Random(1)


def expect_from_all(clients, expected):
    """Reads from all of them as fast as it can, until each has had just these bytes."""
    buffer = memoryview(bytearray(1 << 20))
    with selectors.DefaultSelector() as unfinished:
        sizes = {client.socket: 0 for client in clients}
        for each in sizes:
            unfinished.register(each, selectors.EVENT_READ)
        while unfinished.get_map():
            assert (ready := unfinished.select(60)), "nothing came for a minute"
            for each in (key.fileobj for key, _ in ready):
                text = buffer[: each.recv_into(buffer)]
                assert text and expected.startswith(text, sizes[each]), bytes(text[:200])
                sizes[each] += len(text)
                if sizes[each] == len(expected):
                    unfinished.unregister(each)


def share_a_burst(watchers, services, count):
    """Returns once every watcher has had every entry, in order."""
    entry, last = b"log debug shop.db " + b"x" * 61 + b"\n", b"log fatal shop down\n"
    shops = [service("shop") for _ in range(services)]
    with concurrent.futures.ThreadPoolExecutor() as pool:
        reading = pool.submit(expect_from_all, watchers, entry * count + last)
        at_once(lambda shop: send_and_finish(shop, entry * (count // services)), shops)
        send_and_finish(service("shop"), last)
        reading.result()


def expect_whole_burst(ann, services, entry, count):
    with concurrent.futures.ThreadPoolExecutor() as pool:
        reading = pool.submit(read_until_caught_up, ann)
        try:
            entries = entry * count
            at_once(lambda client: send_and_finish(client, entries), services)
        finally:
            ann.socket.sendall(b"stats\n")
        delivered, dropped = reading.result()
    assert delivered.total() + dropped.total() == count * len(services), (delivered, dropped)


def draw_entry(logger):
    """One of those that cost the most: an escape grows to three bytes, as does a blank line."""
    size = DRAW.choice([30_000, 100_000, 262_000])
    return DRAW.choice([
        b"log error %s %s\n" % (logger, b"x" * size),
        b"log+1 error %s a\n%s\n" % (logger, b"\x1b" * size),
        b"log+%d error %s a\r\n%s" % (size // 3, logger, b"xx\r\n" * (size // 3)),
    ])


def no_burst_cuts_anyone_off_at_a_full_hub(connections):
    """Every seat and connection is taken, and all the watchers but one are as far behind as can be."""

    def check(_hub):
        ann, *stuck = take_every_seat()
        assert ann.ask("watch mail info") == b"ok\n"
        for number, client in enumerate(stuck):
            assert client.ask(f"watch shop.w{number} info") == b"ok\n"
            entry = draw_entry(b"shop.w%d" % number)
            send_and_finish(service("shop"), entry * (6_000_000 // len(entry)))

        services = [service("mail") for _ in range(connections - len(stuck) - 1)]
        assert all(client.welcome == b"ok\n" for client in services)
        expect_whole_burst(ann, services, draw_entry(b"mail"), count=1)
        for client in stuck:
            _, dropped = catch_up(client)
            assert dropped.total() > 0

    check.__name__ = f"no_burst_cuts_anyone_off_among_{connections}"
    return check
