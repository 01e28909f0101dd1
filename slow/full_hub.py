#!/usr/bin/env python3
"""Draws more bursts at a full hub than test/memory.py has time for. It takes a minute or two.

    stet build && PROGRAM=tmp/main PORT=7070 slow/full_hub.py
"""
import pathlib
import sys

sys.path.insert(0, str(pathlib.Path(__file__).parent.parent / "test"))
from bursts import no_burst_cuts_anyone_off_at_a_full_hub
from harness import run

if __name__ == "__main__":
    for memory, connections, draws in [("128M", 512, 4), ("256M", 1024, 2), ("64M", 256, 4)]:
        run(draws * [(no_burst_cuts_anyone_off_at_a_full_hub(connections), memory)])
    print("passed")
