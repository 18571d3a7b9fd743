#!/usr/bin/env python3
"""Floods the real server at README.md's rates, and expects every dealer to be answered.

It takes seven minutes and depends on the machine's speed, so the gate doesn't run it. On a machine
that's otherwise idle:

    stet build && PROGRAM=tmp/main PORT=9000 slow/flood.py
"""
import itertools
import os
import pathlib
import select
import sys
import time

sys.path.insert(0, str(pathlib.Path(__file__).parent.parent / "test"))
from load import HOUSE, SCHOOL, SLOWEST, STORE, connect, running_server

# These are README.md's. Each is in requests a second, with the roofs that it keeps answered.
SAFE_RATES = {2000: [HOUSE], 100: [HOUSE, SCHOOL], 4: [HOUSE, SCHOOL, STORE]}
BURST = 10

# Each rate is tried at this many times itself.
MARGIN = 2

SECONDS = 20
SECONDS_BETWEEN_DEALERS = 0.2
SECONDS_FOR_LAST_REPLY = 3

# The slowest roofs known of each size, with the padding that makes them slowest.
SMALL = (
    "LIST b shape=hip length=503 width=512 pitch=59 overhang=109 sheet=482 rib=1 sidelap=477"
    " endlap=56 truck=28078"
)
MEDIUM = (
    "LIST b shape=hip length=500 width=619 pitch=52 overhang=591 sheet=505 rib=1 sidelap=500"
    " endlap=500 truck=7087"
).ljust(1500)
LARGE = f"LIST b {SLOWEST} truck=3448 shortest=3261 step=13".ljust(1500)

# A medium roof whose list has to be grouped a long way.
SLOW_TO_GROUP = (
    "LIST b shape=hip length=86185 width=56524 pitch=15 overhang=0 sheet=703 rib=300 sidelap=379"
    " truck=30000 turn=no"
).ljust(400)

# A firewall can't tell one size from another, so each rate has to be safe from all of these. In a
# mix, a few large roofs take time from the rest.
FLOODS = {
    "small": [SMALL],
    "medium": [MEDIUM],
    "slow to group": [SLOW_TO_GROUP],
    "large": [LARGE],
    "mostly small": [LARGE, MEDIUM, *[SMALL] * 18],
    "mostly medium": [LARGE, *[MEDIUM] * 9],
}


def count_unanswered(port, rate, flood, roofs):
    """Sends `flood`'s requests over and over, in bursts, while dealers ask about `roofs` in turn."""
    flood, roofs = itertools.cycle(flood), itertools.cycle(roofs)
    with running_server(port), connect(port) as stranger, connect(port) as dealer:
        start, sent, asked, answered = time.monotonic(), 0, 0, 0
        while (now := time.monotonic() - start) < SECONDS + SECONDS_FOR_LAST_REPLY:
            while sent < min(now, SECONDS) * rate:
                for request in itertools.islice(flood, BURST):
                    stranger.send(request.encode())
                sent += BURST
            if asked * SECONDS_BETWEEN_DEALERS < min(now, SECONDS):
                dealer.send(f"LIST a {next(roofs)}".ljust(400).encode())
                asked += 1
            if select.select([dealer], [], [], 0.001)[0]:
                assert dealer.recv(65536).startswith(b"OK a\n")
                answered += 1
        assert stranger.recv(65536).startswith(b"OK b\n")
    return asked - answered, asked


def main():
    port, is_safe = int(os.environ["PORT"]), True
    for (rate, roofs), (name, flood) in itertools.product(SAFE_RATES.items(), FLOODS.items()):
        lost, asked = count_unanswered(port, MARGIN * rate, flood, roofs)
        print(f"{MARGIN * rate} a second, {name}: {lost} of {asked} unanswered", flush=True)
        is_safe = is_safe and lost == 0
    sys.exit(0 if is_safe else 1)


if __name__ == "__main__":
    main()
