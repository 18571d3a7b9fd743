#!/usr/bin/env python3
"""Runs the largest requests through the real server, alone and then as a flood."""
import os
import signal
import time

from support.roofs import HOUSE, LARGEST, SCHOOL, SLOW_TO_PACK, SLOW_TO_PAIR, STORE, pyramid
from support.server import LONGEST_REQUEST, PADDED, Client, running_server


def check_largest():
    mill = "shortest=3000 step=1"
    roofs = [
        LARGEST,
        SLOW_TO_PAIR,
        SLOW_TO_PACK,
        f"{LARGEST} {mill}",
        f"{SLOW_TO_PAIR} {mill}",
        # The highest rise over the longest run and over the shortest, and the most pieces.
        "shape=mono length=100000 width=100000 rise=30000 overhang=3000",
        "shape=hip length=100000 width=16077 rise=30000 overhang=3000",
        pyramid(10_000, cover=1, slope="rise=808"),
    ]
    client = Client()
    for verb in ("LIST", "CUTS"):
        for roof in roofs:
            reply = client.ask(f"{verb} a {roof}", LONGEST_REQUEST)
            assert reply.startswith("OK a\n"), reply
    too_many = pyramid(10_004, cover=1)
    assert client.ask(f"LIST a {too_many}", LONGEST_REQUEST) == "ERR a too-many-sheets\n"


def check_crowd(roof, line):
    """100 dealers ask at once, and each gets the answer that the idle server gave."""
    idle = Client().ask(f"LIST a {roof}", LONGEST_REQUEST)
    assert line in idle.splitlines(), idle
    dealers = [Client() for _ in range(100)]
    for number, dealer in enumerate(dealers):
        dealer.send_request(f"LIST d{number} {roof}", PADDED)
    for number, dealer in enumerate(dealers):
        assert dealer.next_reply() == idle.replace("OK a", f"OK d{number}")


def check_flood():
    """The flood is about a minute's work, and a dealer's request mustn't wait behind it."""
    dealer, stranger = Client(), Client()
    expected = dealer.ask(f"LIST a {HOUSE}", LONGEST_REQUEST)
    slowest = 0
    for _ in range(5):
        for _ in range(100):
            stranger.send_request(f"LIST b {SLOW_TO_PAIR}")
            time.sleep(0.001)
        start = time.monotonic()
        assert dealer.ask(f"LIST a {HOUSE}", LONGEST_REQUEST) == expected
        slowest = max(slowest, time.monotonic() - start)
    print(f"the slowest reply during the flood took {slowest:.3f} s")


def check_memory(pid):
    """Working on the whole flood at once would take over 500 MB. Only Linux is checked."""
    if os.path.exists(f"/proc/{pid}/status"):
        with open(f"/proc/{pid}/status") as status:
            peak_kb = next(int(line.split()[1]) for line in status if line.startswith("VmHWM:"))
        assert peak_kb < 200_000, peak_kb


def check_overtakes(roof, flood):
    """A roof that arrives behind 100 of `flood` is answered before most of them.

    It counts replies and not seconds, and pauses the server while they're sent, so it doesn't
    depend on the machine's speed.
    """
    with running_server() as server:
        client = Client()
        server.send_signal(signal.SIGSTOP)
        os.waitpid(server.pid, os.WUNTRACED)
        for _ in range(100):
            client.send_request(f"LIST b {flood}")
        client.send_request(f"LIST a {roof}")
        server.send_signal(signal.SIGCONT)

        ahead = 0
        while (reply := client.next_reply()).startswith("OK b\n"):
            ahead += 1
        assert reply.startswith("OK a\n"), reply
        assert ahead < 50, f"{roof} waited for {ahead} of {flood}"


def check_floods_of_every_size():
    """A roof of up to 200 places never waits behind more, and nor does one of up to 1,000."""

    def roof_of(places):
        return f"{pyramid(places, cover=10)} truck=30000"

    floods = [204, 1000, 1004, 10_000, *(int(200 * 1.3**step) for step in range(1, 15))]
    for most in (200, 1000):
        for places in floods:
            if places > most:
                check_overtakes(roof_of(most), roof_of(places))


def main():
    with running_server() as server:
        check_largest()
        check_crowd(SCHOOL, "ridge 39x2000")
        check_crowd(STORE, "sheets 1134x2872 162x2869")
        check_flood()
        check_memory(server.pid)

    # This flood is of the largest roofs that still count as medium.
    check_overtakes(HOUSE, flood=pyramid(1000, cover=1))
    check_floods_of_every_size()


if __name__ == "__main__":
    main()
