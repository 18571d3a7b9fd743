#!/usr/bin/env python3
"""Floods the real server at README.md's rates, and expects every dealer to be answered.

It takes seven minutes and depends on the machine's speed, so the gate doesn't run it. On a machine
that's otherwise idle:

    stet build && PROGRAM=tmp/main PORT=9000 slow/flood.py
"""
import itertools
import pathlib
import select
import sys
import time

sys.path.insert(0, str(pathlib.Path(__file__).parent.parent / "test"))
from support.roofs import (
    HOUSE, SCHOOL, SLOW_TO_GROUP, SLOWEST_LARGE, SLOWEST_MEDIUM, SLOWEST_SMALL, STORE,
)
from support.server import LONGEST_REQUEST, PADDED, Client, running_server

# These are README.md's. Each is in requests a second, with the roofs that it keeps answered.
SAFE_RATES = {2000: [HOUSE], 100: [HOUSE, SCHOOL], 4: [HOUSE, SCHOOL, STORE]}
BURST = 10

# Each rate is tried at this many times itself.
MARGIN = 2

SECONDS = 20
SECONDS_BETWEEN_DEALERS = 0.2
SECONDS_FOR_LAST_REPLY = 3

# Each is a roof, and the padding that makes it slowest.
SMALL = (SLOWEST_SMALL, 0)
MEDIUM = (SLOWEST_MEDIUM, LONGEST_REQUEST)
LARGE = (SLOWEST_LARGE, LONGEST_REQUEST)

# A firewall can't tell one size from another, so each rate has to be safe from all of these. In a
# mix, a few large roofs take time from the rest.
FLOODS = {
    "small": [SMALL],
    "medium": [MEDIUM],
    "slow to group": [(SLOW_TO_GROUP, PADDED)],
    "large": [LARGE],
    "mostly small": [LARGE, MEDIUM, *[SMALL] * 18],
    "mostly medium": [LARGE, *[MEDIUM] * 9],
}


def count_unanswered(rate, flood, roofs):
    """Sends `flood` over and over, in bursts, while dealers ask about `roofs` in turn."""
    flood, roofs = itertools.cycle(flood), itertools.cycle(roofs)
    with running_server(), Client() as stranger, Client() as dealer:
        start, sent, asked, answered = time.monotonic(), 0, 0, 0
        while (now := time.monotonic() - start) < SECONDS + SECONDS_FOR_LAST_REPLY:
            while sent < min(now, SECONDS) * rate:
                for roof, pad_to in itertools.islice(flood, BURST):
                    stranger.send_request(f"LIST b {roof}", pad_to)
                sent += BURST
            if asked * SECONDS_BETWEEN_DEALERS < min(now, SECONDS):
                dealer.send_request(f"LIST a {next(roofs)}", PADDED)
                asked += 1
            if select.select([dealer], [], [], 0.001)[0]:
                assert dealer.next_reply().startswith("OK a\n")
                answered += 1
        assert stranger.next_reply().startswith("OK b\n")
    return asked - answered, asked


def main():
    is_safe = True
    for (rate, roofs), (name, flood) in itertools.product(SAFE_RATES.items(), FLOODS.items()):
        lost, asked = count_unanswered(MARGIN * rate, flood, roofs)
        print(f"{MARGIN * rate} a second, {name}: {lost} of {asked} unanswered", flush=True)
        is_safe = is_safe and lost == 0
    sys.exit(0 if is_safe else 1)


if __name__ == "__main__":
    main()
