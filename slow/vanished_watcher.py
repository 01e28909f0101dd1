#!/usr/bin/env python3
"""Checks, on real sockets, that a watcher who vanishes loses its wishes. It takes 2.5 minutes.

    stet build && PROGRAM=tmp/main PORT=7070 slow/vanished_watcher.py
"""
import ctypes
import pathlib
import socket
import struct
import sys
import time

sys.path.insert(0, str(pathlib.Path(__file__).parent.parent / "test"))
from load import running_hub, service, watcher

SO_ATTACH_FILTER = 26
DROP_EVERY_PACKET = ctypes.create_string_buffer(struct.pack("HBBI", 6, 0, 0, 0))  # BPF's `ret #0`


def vanish(client):
    """Has this one socket ignore all that it's sent, as a laptop does once its lid is shut."""
    program = struct.pack("HP", 1, ctypes.addressof(DROP_EVERY_PACKET))
    client.socket.setsockopt(socket.SOL_SOCKET, SO_ATTACH_FILTER, program)


with running_hub():
    gone, shop = watcher("watch shop debug"), service("shop")
    time.sleep(1)
    vanish(gone)
    for _ in range(140):
        shop.socket.sendall(b"log debug shop hello\n")
        time.sleep(1)

    levels = service("shop").levels
    assert levels == b"levels shop=off\n", levels
    print("passed")
