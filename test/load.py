#!/usr/bin/env python3
"""Runs the largest requests through the real server, alone and then as a flood."""
import contextlib
import os
import signal
import socket
import subprocess
import time

HOUSE = "shape=hip length=8000 width=6000 pitch=30 overhang=600"
SCHOOL = "shape=hip length=30000 width=18000 pitch=25 overhang=600"
STORE = "shape=gable length=60000 width=40000 pitch=20 overhang=600 truck=3000"
LARGEST = "shape=hip length=100000 width=100000 pitch=75 overhang=3000 truck=30000"
MILL = "shortest=3000 step=1"

# Exactly the most pieces that a roof may have, and all of them angled.
SLOWEST = "shape=hip length=2799 width=2799 pitch=30 overhang=0 sheet=300 rib=1 sidelap=299"

# Each part is short, and every sheet that was started before it has room, but would rise too much.
SLOWEST_TO_PACK = (
    "shape=mono length=10299 width=900 pitch=0 overhang=0 sheet=300 rib=1 sidelap=299"
    " shortest=1000 step=1000"
)

# The highest rise over the widest span and over the narrowest, and the most pieces.
BY_RISE = (
    "shape=mono length=100000 width=100000 rise=30000 overhang=3000",
    "shape=hip length=100000 width=16077 rise=30000 overhang=3000",
    SLOWEST.replace("pitch=30", "rise=808"),
)


@contextlib.contextmanager
def running_server(port):
    command = [os.environ["PROGRAM"], "--listen", f"127.0.0.1:{port}"]
    with subprocess.Popen(command, stdout=subprocess.PIPE) as server:
        try:
            assert server.stdout.readline().startswith(b"listening")
            yield server
            server.terminate()
            assert server.wait(10) == 0
        finally:
            server.kill()


def connect(port):
    client = socket.socket(socket.AF_INET, socket.SOCK_DGRAM)
    client.connect(("127.0.0.1", port))
    client.settimeout(10)
    return client


def ask(client, request):
    client.send(request.ljust(1500).encode())
    return client.recv(65536).decode()


def check_largest(port):
    client = connect(port)
    by_pitch = (LARGEST, SLOWEST, SLOWEST_TO_PACK, f"{LARGEST} {MILL}", f"{SLOWEST} {MILL}")
    for verb in ("LIST", "CUTS"):
        for roof in (*by_pitch, *BY_RISE):
            reply = ask(client, f"{verb} a {roof}")
            assert reply.startswith("OK a\n") and len(reply) <= 1200, reply
    assert ask(client, f"LIST a {SLOWEST.replace('2799', '2800')}") == "ERR a too-many-sheets\n"


def check_crowd(port, roof, line):
    """100 dealers ask at once, and each gets the answer that the idle server gave."""
    idle = ask(connect(port), f"LIST a {roof}")
    assert line in idle.splitlines(), idle
    dealers = [connect(port) for _ in range(100)]
    for number, dealer in enumerate(dealers):
        dealer.send(f"LIST d{number} {roof}".ljust(400).encode())
    for number, dealer in enumerate(dealers):
        assert dealer.recv(65536).decode() == idle.replace("OK a", f"OK d{number}")


def check_flood(port):
    """The flood is about a minute's work, and a dealer's request mustn't wait behind it."""
    dealer, stranger = connect(port), connect(port)
    expected = ask(dealer, f"LIST a {HOUSE}")
    slowest = 0
    for _ in range(5):
        for _ in range(100):
            stranger.send(f"LIST b {SLOWEST}".encode())
            time.sleep(0.001)
        start = time.monotonic()
        assert ask(dealer, f"LIST a {HOUSE}") == expected
        slowest = max(slowest, time.monotonic() - start)
    print(f"the slowest reply during the flood took {slowest:.3f} s")


def check_memory(pid):
    """Working on the whole flood at once would take over 500 MB. Only Linux is checked."""
    if os.path.exists(f"/proc/{pid}/status"):
        with open(f"/proc/{pid}/status") as status:
            peak_kb = next(int(line.split()[1]) for line in status if line.startswith("VmHWM:"))
        assert peak_kb < 200_000, peak_kb


def check_overtakes(port, roof, flood):
    """A roof that arrives behind 100 of `flood` is answered before most of them.

    It counts replies and not seconds, and pauses the server while they're sent, so it doesn't
    depend on the machine's speed.
    """
    with running_server(port) as server:
        client = connect(port)
        server.send_signal(signal.SIGSTOP)
        os.waitpid(server.pid, os.WUNTRACED)
        for _ in range(100):
            client.send(f"LIST b {flood}".encode())
        client.send(f"LIST a {roof}".encode())
        server.send_signal(signal.SIGCONT)

        ahead = 0
        while (reply := client.recv(65536)).startswith(b"OK b\n"):
            ahead += 1
        assert reply.startswith(b"OK a\n"), reply
        assert ahead < 50, f"{roof} waited for {ahead} of {flood}"


def pyramid(places):
    """Each face has one course, and a column every 10 mm. All of its pieces are angled."""
    wall = 290 + 10 * (places // 4)
    stock = "sheet=300 rib=1 sidelap=290 truck=30000"
    return f"shape=hip length={wall} width={wall} pitch=30 overhang=0 {stock}"


def check_floods_of_every_size(port):
    """A roof of up to 200 places never waits behind more, and nor does one of up to 1,000."""
    floods = [204, 1000, 1004, 10_000, *(int(200 * 1.3**step) for step in range(1, 15))]
    for most in (200, 1000):
        for places in floods:
            if places > most:
                check_overtakes(port, pyramid(most), pyramid(places))


def main():
    port = int(os.environ["PORT"])
    with running_server(port) as server:
        check_largest(port)
        check_crowd(port, SCHOOL, "ridge 39x2000")
        check_crowd(port, STORE, "sheets 1134x2872 162x2869")
        check_flood(port)
        check_memory(server.pid)
    check_overtakes(port, HOUSE, SLOWEST.replace("2799", "549"))
    check_floods_of_every_size(port)


if __name__ == "__main__":
    main()
