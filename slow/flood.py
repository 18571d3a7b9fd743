#!/usr/bin/env python3
"""Floods the real server at README.md's rates, and expects every dealer to be answered.

It depends on the machine's speed, so the gate doesn't run it. On a machine that's otherwise idle:

    stet build && PROGRAM=tmp/main PORT=9000 slow/flood.py
"""
import itertools
import os
import pathlib
import select
import sys
import time

sys.path.insert(0, str(pathlib.Path(__file__).parent.parent / "test"))
from load import SCHOOL, connect, running_server

# This is README.md's, in requests a second.
MEDIUM_RATE = 1000

SECONDS = 20
BURST = 10
SECONDS_BETWEEN_DEALERS = 0.2
SECONDS_FOR_LAST_REPLY = 3

# Its list has to be grouped a long way.
SLOW_TO_GROUP = (
    "LIST b shape=hip length=86185 width=56524 pitch=15 overhang=0 sheet=703 rib=300 sidelap=379"
    " truck=30000 turn=no"
).ljust(400)


def count_unanswered(port, rate, flood, roofs):
    """Sends `flood`'s requests over and over, in bursts, while dealers ask about `roofs` in turn."""
    flood, roofs = itertools.cycle(flood), itertools.cycle(roofs)
    with running_server(port), connect(port) as stranger, connect(port) as dealer:
        start, sent, asked, answered = time.monotonic(), 0, 0, 0
        while (now := time.monotonic() - start) < SECONDS + SECONDS_FOR_LAST_REPLY:
            while sent < min(now, SECONDS) * rate:
                for request in itertools.islice(flood, BURST):
                    stranger.send(request.encode())
                sent += BURST
            if asked * SECONDS_BETWEEN_DEALERS < min(now, SECONDS):
                dealer.send(f"LIST a {next(roofs)}".ljust(400).encode())
                asked += 1
            if select.select([dealer], [], [], 0.001)[0]:
                assert dealer.recv(65536).startswith(b"OK a\n")
                answered += 1
        assert stranger.recv(65536).startswith(b"OK b\n")
    return asked - answered, asked


def main():
    lost, asked = count_unanswered(int(os.environ["PORT"]), MEDIUM_RATE, [SLOW_TO_GROUP], [SCHOOL])
    print(f"{lost} of {asked} unanswered")
    sys.exit(1 if lost else 0)


if __name__ == "__main__":
    main()
