#!/usr/bin/env python3
"""Builds roofs from the real server's replies, and checks them against geometry of its own."""
import math
import os
import random
import socket
import subprocess
from collections import namedtuple

Piece = namedtuple("Piece", "face x y length left right")
Face = namedtuple("Face", "width height inset")
TOLERANCE = 1e-6  # for this script's floats, in millimeters

client = socket.socket(socket.AF_INET, socket.SOCK_DGRAM)
client.settimeout(30)


def ask(verb, roof, size):
    """Returns the reply's lines after the first, each as a list of words."""
    fields = " ".join(f"{name}={value}" for name, value in roof.items())
    request = f"{verb} t {fields}".ljust(size).encode()
    client.send(request)
    reply = client.recv(65536)
    assert len(reply) <= min(1200, 3 * len(request)), request
    assert reply.startswith(b"OK t\n"), (request, reply)
    return [line.split() for line in reply.decode().splitlines()[1:]]


def read_piece(face, place, length, cut=None):
    left, right = cut.split("/") if cut else (length, length)
    return Piece(face, *map(int, (*place.split(","), length, left, right)))


def read_sheets(roof):
    """Returns each sheet's length and pieces, from every page of CUTS."""
    sheets = []
    while True:
        (_, shown, _, count), *lines = ask("CUTS", {**roof, "from": len(sheets) + 1}, 400)
        assert shown == f"{len(sheets) + 1}-{len(sheets) + len(lines)}"
        for length, *words in lines:
            parts = " ".join(words).split(" + ")
            sheets.append((int(length), [read_piece(*part.split()) for part in parts]))
        if len(sheets) == int(count):
            return sheets


def measure(roof):
    """Returns the faces and the ridges' lengths, from the roof's corners in space."""
    along, across = (roof[wall] + 2 * roof["overhang"] for wall in ("length", "width"))
    if roof["shape"] == "hip":
        across, along = sorted((along, across))
    run = across if roof["shape"] == "mono" else across / 2
    rise = run * math.tan(math.radians(roof["pitch"]))
    slope = math.hypot(run, rise)
    if roof["shape"] == "mono":
        return {"front": Face(along, slope, 0)}, []
    if roof["shape"] == "gable":
        return dict.fromkeys(("front", "back"), Face(along, slope, 0)), [along]
    side, end = Face(along, slope, run), Face(across, slope, run)
    ridges = [math.hypot(run, run, rise)] * 4 + [along - across]
    return {"front": side, "back": side, "left": end, "right": end}, ridges


def top_of(face, x):
    return face.height * min(1, min(x, face.width - x) / face.inset) if face.inset else face.height


def steel_at(piece, across, width):
    return min(piece.length, piece.left + (piece.right - piece.left) * across / width)


def check_cover(roof, face, pieces):
    """Walks up lines beside every edge of a sheet, and looks for gaps and short laps."""
    width = roof["sheet"]
    starts = sorted({piece.x for piece in pieces})
    assert starts[0] <= 0 and starts[-1] + width >= face.width
    for a, b in zip(starts, starts[1:]):
        assert a + width - b >= roof["sidelap"] and (b - a) % roof["rib"] == 0
    for start in starts:
        column = sorted(piece for piece in pieces if piece.x == start)
        for x in (start, start + width / 3, start + width, face.inset, face.width - face.inset):
            if not start <= x <= min(start + width, face.width):
                continue
            reach, top = 0, top_of(face, x) - TOLERANCE
            for piece in column:
                if reach < top:
                    assert piece.y == 0 or reach - piece.y >= roof["endlap"] - TOLERANCE
                    reach = piece.y + steel_at(piece, x - start, width)
            assert reach >= top


def check_cutting(roof, length, pieces):
    assert max(piece.length for piece in pieces) <= length <= roof["truck"]
    if len(pieces) > 1:
        piece, offcut = pieces
        width = roof["sheet"]
        assert roof["turn"] == "yes" and length < piece.length + offcut.length
        for across in (width * tenth / 10 for tenth in range(11)):
            used = steel_at(piece, across, width) + steel_at(offcut, width - across, width)
            assert used <= length + TOLERANCE


def laid_area(roof, face, piece):
    strips = 50
    strip = min(roof["sheet"], face.width - piece.x) / strips
    tops = (top_of(face, piece.x + (i + 0.5) * strip) for i in range(strips))
    return strip * sum(min(max(top - piece.y, 0), piece.length) for top in tops)


def check_list(roof, size, needed, ridges, laid):
    """Returns whether the lengths were grouped."""
    lines = {name: words for name, *words in ask("LIST", roof, size)}
    lots = [tuple(map(int, lot.split("x"))) for lot in lines["sheets"]]
    ordered = sorted(length for count, length in lots for _ in range(count))
    assert len(ordered) == len(needed) and ordered[-1] <= roof["truck"]
    assert all(given >= wanted for given, wanted in zip(ordered, needed))
    assert int(lines.get("grouped", [0])[0]) == sum(ordered) - sum(needed)

    count, cap = map(int, lines["ridge"][0].split("x")) if ridges else (0, 1000)
    lap = roof["endlap"]
    assert cap <= roof["truck"]
    assert count >= sum(max(math.ceil((run - lap) / (cap - lap)), 1) for run in ridges if run)

    # The server rounds each face up by as much as a millimeter.
    waste = float(lines["m2"][2].removeprefix("waste="))
    assert abs(waste - (sum(ordered) * roof["sheet"] - laid) / 1e6) <= 0.06 + laid / 1e9
    return "grouped" in lines


def check_roof(roof):
    faces, ridges = measure(roof)
    sheets = read_sheets(roof)
    pieces = [piece for _, cut in sheets for piece in cut]
    for name, face in faces.items():
        check_cover(roof, face, [piece for piece in pieces if piece.face == name])
    for length, cut in sheets:
        check_cutting(roof, length, cut)
    needed = sorted(length for length, _ in sheets)
    laid = sum(laid_area(roof, faces[piece.face], piece) for piece in pieces)
    return any([check_list(roof, size, needed, ridges, laid) for size in (0, 400)])


def random_roof(rng):
    length = rng.randint(500, 30_000)
    return {
        "shape": rng.choice(["mono", "gable", "hip", "hip", "hip"]),
        "length": length,
        "width": rng.choice([length, rng.randint(500, 3000), rng.randint(500, 30_000)]),
        "pitch": rng.choice([0, 45, 60, rng.randint(0, 600) / 10, rng.randint(0, 600) / 10]),
        "overhang": rng.choice([0, rng.randint(0, 3000)]),
        "sheet": rng.randint(700, 2000),
        "rib": rng.randint(1, 250),
        "sidelap": rng.randint(1, 200),
        "endlap": rng.randint(1, 500),
        "truck": rng.choice([2000, 6000, rng.randint(2000, 30_000)]),
        "cap": rng.randint(1000, 4000),
        "turn": rng.choice(["yes", "yes", "no"]),
    }


def check_random_roofs():
    rng = random.Random(1)
    grouped = 0
    for roof in (random_roof(rng) for _ in range(300)):
        try:
            grouped += check_roof(roof)
        except AssertionError as error:
            raise AssertionError(roof) from error
    assert grouped > 0


def main():
    port = int(os.environ["PORT"])
    command = [os.environ["PROGRAM"], "--listen", f"127.0.0.1:{port}"]
    with subprocess.Popen(command, stdout=subprocess.PIPE) as server:
        try:
            assert server.stdout.readline().startswith(b"listening")
            client.connect(("127.0.0.1", port))
            check_random_roofs()
        finally:
            server.terminate()
    assert server.returncode == 0


if __name__ == "__main__":
    main()
