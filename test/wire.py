#!/usr/bin/env python3
"""Builds roofs from the real server's replies, and checks them against geometry of its own."""
import bisect
import math
import random
from collections import namedtuple

from support.server import LONGEST_REQUEST, PADDED, Client, running_server

Piece = namedtuple("Piece", "face x y length left right")
Part = namedtuple("Part", "length pieces")
Face = namedtuple("Face", "width height inset")
TOLERANCE = 1e-6  # for this script's floats, in millimeters

# These are README.md's.
DEFAULTS = {"profile": "corrugated", "truck": 6000, "endlap": 150, "cap": 2000}
PROFILES = {
    "corrugated": {"sheet": 870, "rib": 76, "sidelap": 100, "turn": "yes"},
    "box": {"sheet": 1070, "rib": 250, "sidelap": 60, "turn": "no"},
}

client = Client()


def ask(verb, asked, pad_to=0):
    fields = " ".join(f"{name}={value}" for name, value in asked.items())
    return client.ask(f"{verb} t {fields}", pad_to)


def answer_to(verb, asked, pad_to):
    """Returns the reply's lines after the first, each as a list of words."""
    reply = ask(verb, asked, pad_to)
    assert reply.startswith("OK t\n"), reply
    return [line.split() for line in reply.splitlines()[1:]]


def read_piece(face, place, length, cut=None):
    left, right = cut.split("/") if cut else (length, length)
    return Piece(face, *map(int, (*place.split(","), length, left, right)))


def read_part(text):
    length, pieces = text.split(" ", 1)
    return Part(int(length), [read_piece(*piece.split()) for piece in pieces.split(" + ")])


def read_sheet(asked, line):
    if "shortest" not in asked:
        part = read_part(line)
        return part.length, [part]
    length, parts = line.split(" = ")
    return int(length), [read_part(part) for part in parts.split(" | ")]


def read_sheets(asked):
    """Returns each sheet's length and parts, from every page of CUTS."""
    sheets = []
    while True:
        page = answer_to("CUTS", {**asked, "from": len(sheets) + 1}, PADDED)
        (_, shown, _, count), *lines = page
        assert shown == f"{len(sheets) + 1}-{len(sheets) + len(lines)}"
        sheets += [read_sheet(asked, " ".join(words)) for words in lines]
        if len(sheets) == int(count):
            return sheets


def measure(roof):
    """Returns the faces and the ridges' lengths, from the roof's corners in space."""
    along, across = (roof[wall] + 2 * roof["overhang"] for wall in ("length", "width"))
    if roof["shape"] == "hip":
        across, along = sorted((along, across))
    run = across if roof["shape"] == "mono" else across / 2
    rise = run * math.tan(math.radians(roof["pitch"]))
    slope = math.hypot(run, rise)
    if roof["shape"] == "mono":
        return {"front": Face(along, slope, 0)}, []
    if roof["shape"] == "gable":
        return dict.fromkeys(("front", "back"), Face(along, slope, 0)), [along]
    side, end = Face(along, slope, run), Face(across, slope, run)
    ridges = [math.hypot(run, run, rise)] * 4 + [along - across]
    return {"front": side, "back": side, "left": end, "right": end}, ridges


def run_of(roof):
    """The level distance over which a rise is reached."""
    shorter = min(roof["length"], roof["width"])
    return {"mono": roof["width"], "gable": roof["width"] / 2, "hip": shorter / 2}[roof["shape"]]


def as_built(roof):
    """Returns the roof with its real pitch, which isn't rounded."""
    if "rise" not in roof:
        return roof
    return {**roof, "pitch": math.degrees(math.atan(roof["rise"] / run_of(roof)))}


def pitch_to_show(roof):
    """The nearest tenth, or the next if sheets for the nearest would stop short of the ridge."""
    built = as_built(roof)
    tenths = round(built["pitch"] * 10)
    needed, given = (
        math.ceil(measure(each)[0]["front"].height - 1e-9)
        for each in (built, {**roof, "pitch": tenths / 10})
    )
    return (tenths if given >= needed else tenths + 1) / 10


def count_to_span(span, size, lap):
    return max(math.ceil((span - TOLERANCE - lap) / (size - lap)), 1)


def cover_of(roof):
    return (roof["sheet"] - roof["sidelap"]) // roof["rib"] * roof["rib"]


def sold_lengths(roof):
    most = min(roof.get("longest", roof["truck"]), roof["truck"])
    return range(roof.get("shortest", 1), most + 1, roof.get("step", 1))


def columns_on(roof, face):
    return count_to_span(face.width, roof["sheet"], roof["sheet"] - cover_of(roof))


def courses_on(roof, face):
    return count_to_span(face.height, sold_lengths(roof)[-1], roof["endlap"])


def top_of(face, x):
    return face.height * min(1, min(x, face.width - x) / face.inset) if face.inset else face.height


def steel_at(piece, across, width):
    return min(piece.length, piece.left + (piece.right - piece.left) * across / width)


def check_cover(roof, face, pieces):
    """Walks up lines beside every edge of a sheet, and looks for gaps and short laps."""
    width = roof["sheet"]
    starts = sorted({piece.x for piece in pieces})
    assert starts[0] <= 0 and starts[-1] + width >= face.width
    for a, b in zip(starts, starts[1:]):
        assert a + width - b >= roof["sidelap"] and (b - a) % roof["rib"] == 0
    for start in starts:
        column = sorted(piece for piece in pieces if piece.x == start)
        for x in (start, start + width / 3, start + width, face.inset, face.width - face.inset):
            if not start <= x <= min(start + width, face.width):
                continue
            reach, top = 0, top_of(face, x) - TOLERANCE
            for piece in column:
                if reach < top:
                    assert piece.y == 0 or reach - piece.y >= roof["endlap"] - TOLERANCE
                    reach = piece.y + steel_at(piece, x - start, width)
            assert reach >= top


def check_nothing_spare(roof, face, pieces):
    """A list with extra or overlong sheets would cover the roof too."""
    starts = [column * cover_of(roof) for column in range(columns_on(roof, face))]
    assert sorted({piece.x for piece in pieces}) == starts
    for start in starts:
        column = sorted(piece for piece in pieces if piece.x == start)
        assert len(column) <= courses_on(roof, face) and column[0].y == 0
        for lower, upper in zip(column, column[1:]):
            assert lower.y + lower.length - upper.y == roof["endlap"]

        # The slope and the hip are each rounded up by under a millimeter. The hip may also be moved
        # half a millimeter along the eave, which at 75 degrees is under two up the slope.
        highest = top_of(face, min(max(face.width / 2, start), start + roof["sheet"]))
        assert column[-1].y + column[-1].length < highest + 4


def check_courses(roof, face, pieces):
    """Starts a mill's courses at its shortest, and lengthens each in turn until they reach."""
    sold = sold_lengths(roof)
    courses = [sold[0]] * courses_on(roof, face)
    short_by = face.height - TOLERANCE + (len(courses) - 1) * roof["endlap"] - sum(courses)
    for turn in range(math.ceil(short_by / sold.step)):
        courses[turn % len(courses)] += sold.step
    for start in {piece.x for piece in pieces}:
        *lower, top = sorted(piece for piece in pieces if piece.x == start)
        assert [piece.length for piece in lower] == courses[: len(lower)]
        assert not lower or top.y + top.length - lower[-1].y > sold[-1]


def check_packing(roof, sheets):
    """Puts the parts on sheets again, as NOTES.md says, and expects the same sheets."""
    sold = sold_lengths(roof)

    def ordered(lengths):
        return sold[bisect.bisect_left(sold, sum(lengths))]

    model = []
    for length in sorted((part.length for _, parts in sheets for part in parts), reverse=True):
        growths = [
            (ordered([*held, length]) - ordered(held), at)
            for at, held in enumerate(model if length < roof["shortest"] else [])
            if len(held) < 4 and sum(held) + length <= sold[-1]
        ]
        if growths and min(growths)[0] < roof["shortest"]:
            model[min(growths)[1]].append(length)
        else:
            model.append([length])
    cut = [(length, [part.length for part in parts]) for length, parts in sheets]
    assert cut == [(ordered(held), held) for held in model]


def check_part(roof, length, pieces):
    assert max(piece.length for piece in pieces) <= length <= sold_lengths(roof)[-1]
    if len(pieces) == 1:
        assert length == pieces[0].length
    else:
        piece, offcut = pieces
        width = roof["sheet"]
        assert roof["turn"] == "yes" and length < piece.length + offcut.length
        for across in (width * tenth / 10 for tenth in range(11)):
            used = steel_at(piece, across, width) + steel_at(offcut, width - across, width)
            assert used <= length + TOLERANCE


def laid_area(roof, face, piece):
    """Steel that only covers a slope's rounding, up to a whole millimeter, isn't waste."""
    face = face._replace(height=math.ceil(face.height - TOLERANCE))
    edges = (piece.x, piece.x + roof["sheet"])
    is_level = all(top_of(face, x) >= min(piece.y + piece.length, face.height) for x in edges)
    strips = 1 if is_level else 50
    strip = min(roof["sheet"], face.width - piece.x) / strips
    tops = (top_of(face, piece.x + (i + 0.5) * strip) for i in range(strips))
    return strip * sum(min(max(top - piece.y, 0), piece.length) for top in tops)


def check_ridge(roof, ridges, listed):
    if not ridges:
        assert listed == "none"
        return
    count, cap = map(int, listed.split("x"))
    assert cap == min(roof["cap"], roof["truck"])

    # A hip and the slope under it are each rounded up by under a millimeter. A ridge is exact.
    hips = 4 if roof["shape"] == "hip" else 0
    rounded = [run + 2 for run in ridges[:hips]] + ridges[hips:]
    least, most = (
        sum(count_to_span(run, cap, roof["endlap"]) for run in runs if run)
        for runs in (ridges, rounded)
    )
    assert least <= count <= most
    _, built = measure(as_built(roof))
    assert count >= sum(count_to_span(run, cap, roof["endlap"]) for run in built if run)


def check_list(roof, lines, needed, laid):
    faces, ridges = measure(roof)
    widths = [f"sheet={roof['sheet']}", f"cover={cover_of(roof)}"]
    assert lines["profile"] == [roof["profile"], *widths]
    assert lines.get("pitch") == ([f"{roof['pitch']:.1f}"] if "rise" in roof else None)
    check_ridge(roof, ridges, *lines["ridge"])

    lots = [tuple(map(int, lot.split("x"))) for lot in lines["sheets"]]
    ordered = sorted(length for count, length in lots for _ in range(count))
    assert len(ordered) == len(needed) and ordered[-1] <= roof["truck"]
    assert all(length in sold_lengths(roof) for _, length in lots)
    assert {length for _, length in lots} <= set(needed)
    assert ordered == [min(length for _, length in lots if length >= wanted) for wanted in needed]
    assert int(lines.get("grouped", [0])[0]) == sum(ordered) - sum(needed)

    # An area is given to a tenth, and the server rounds each face up by as much as a millimeter.
    area = sum((face.width - face.inset) * face.height for face in faces.values())
    rounding = sum(face.width + face.height for face in faces.values())
    m2 = {name: float(value) for name, value in (word.split("=") for word in lines["m2"])}
    bought = sum(ordered) * roof["sheet"]
    assert -50_001 <= m2["roof"] * 1e6 - area <= 50_001 + rounding
    assert abs(m2["bought"] * 1e6 - bought) <= 50_001
    assert abs(m2["waste"] - (bought - laid) / 1e6) <= 0.06 + laid / 1e9


def with_defaults(asked):
    roof = {**DEFAULTS, **asked}
    return {**PROFILES[roof["profile"]], **roof}


def as_planned(roof):
    """Returns the roof with the pitch that its sheets are worked out from."""
    return {**roof, "pitch": pitch_to_show(roof)} if "rise" in roof else roof


def expected_refusal(roof):
    """Returns None if it should be answered. A drawn roof can have no other faults than these."""
    rise = roof.get("rise", 0)
    if 0 < rise < 100 or rise > 30_000 or as_built(roof)["pitch"] > 75:
        return "invalid rise"
    if 2 <= roof["rib"] <= 19:
        return "invalid rib"
    if roof["rib"] + roof["sidelap"] > roof["sheet"]:
        return "no-cover"
    if not sold_lengths(roof):
        return "no-length"
    faces, _ = measure(as_planned(roof))
    if sum(columns_on(roof, face) * courses_on(roof, face) for face in faces.values()) > 10_000:
        return "too-many-sheets"
    return None


def check_sheets(roof, sheets):
    """Checks what CUTS gave, and returns the area of the steel that ends up on the roof."""
    faces, _ = measure(roof)
    parts = [part for _, cut in sheets for part in cut]
    pieces = [piece for part in parts for piece in part.pieces]
    for name, face in faces.items():
        on_face = [piece for piece in pieces if piece.face == name]
        check_cover(roof, face, on_face)
        if "rise" in roof:
            check_cover(roof, measure(as_built(roof))[0][name], on_face)
        check_nothing_spare(roof, face, on_face)
        if "shortest" in roof:
            check_courses(roof, face, on_face)
    for part in parts:
        check_part(roof, *part)
    if "shortest" in roof:
        check_packing(roof, sheets)
    return sum(laid_area(roof, faces[piece.face], piece) for piece in pieces)


def check_answers(asked):
    """Checks CUTS, and LIST with and without padding. Returns whether either list was grouped."""
    roof, sheets = as_planned(with_defaults(asked)), read_sheets(asked)
    laid = check_sheets(roof, sheets)
    needed = sorted(length for length, _ in sheets)
    answers = [answer_to("LIST", asked, pad_to) for pad_to in (0, PADDED)]
    lists = [{name: words for name, *words in answer} for answer in answers]
    for lines in lists:
        check_list(roof, lines, needed, laid)
    return any("grouped" in lines for lines in lists)


def check_roof(asked):
    """Returns "exact", "grouped" or the reason that it was refused."""
    if reason := expected_refusal(with_defaults(asked)):
        assert ask("LIST", asked) == f"ERR t {reason}\n"
        return reason
    return "grouped" if check_answers(asked) else "exact"


def draw_moderate_roof(rng):
    """Keeps to walls of 30 m, 60 degrees and wide sheets, so that few are refused."""
    length = rng.randint(500, 30_000)
    return {
        "shape": rng.choice(["mono", "gable", "hip", "hip", "hip"]),
        "length": length,
        "width": rng.choice([length, rng.randint(500, 3000), rng.randint(500, 30_000)]),
        "pitch": rng.choice([0, 45, 60, rng.randint(0, 600) / 10, rng.randint(0, 600) / 10]),
        "overhang": rng.choice([0, rng.randint(100, 3000)]),
        "sheet": rng.randint(700, 2000),
        "rib": rng.randint(1, 250),
        "sidelap": rng.randint(20, 200),
        "endlap": rng.randint(50, 500),
        "truck": rng.choice([2000, 6000, rng.randint(2000, 30_000)]),
        "cap": rng.randint(1000, 4000),
        "turn": rng.choice(["yes", "yes", "no"]),
    }


def draw_full_range_roof(rng):
    """Draws from each field's whole range, and leaves about half of the optional ones out."""

    def draw(least, usual, most):
        usually = [rng.randint(least, usual) for _ in range(5)]
        return rng.choice([least, most, rng.randint(least, most), *usually])

    optional = {
        "profile": rng.choice(list(PROFILES)),
        "sheet": draw(300, 1200, 2000),
        "rib": draw(1, 250, 2000),
        "sidelap": draw(20, 200, 500),
        "endlap": draw(50, 300, 500),
        "truck": draw(1000, 8000, 30_000),
        "cap": draw(1000, 4000, 30_000),
        "turn": rng.choice(["yes", "no"]),
    }
    return {
        "shape": rng.choice(["mono", "gable", "hip", "hip"]),
        "length": draw(500, 15_000, 100_000),
        "width": draw(500, 15_000, 100_000),
        "pitch": rng.choice([draw(0, 600, 750), rng.randint(600, 750)]) / 10,
        "overhang": rng.choice([0, *(draw(100, 900, 3000) for _ in range(7))]),
        **{name: value for name, value in optional.items() if rng.random() < 0.5},
    }


def draw_mill(rng):
    shortest = rng.choice([1000, 1000, 2000, rng.randint(1000, 4000), rng.randint(1000, 30_000)])
    step = rng.choice([1, 10, 100, 500, 3000, rng.randint(1, 3000)])
    near = min(shortest + rng.randint(0, 3000), 30_000)
    longest = rng.choice([shortest, near, near, rng.randint(1000, 30_000), 30_000])
    return {"shortest": shortest, "step": step, **rng.choice([{}, {"longest": longest}])}


def by_rise(rng, roof):
    """Gives a rise in place of the pitch. It's for any angle within a degree, and not a tenth."""
    degrees = max(roof["pitch"] + rng.uniform(-1, 1), 0)
    rise = round(run_of(roof) * math.tan(math.radians(degrees)))
    others = {name: value for name, value in roof.items() if name != "pitch"}
    return {**others, "rise": rise, **rng.choice([{}, {}, draw_mill(rng)])}


def outcomes_of(roofs):
    outcomes = set()
    for asked in roofs:
        try:
            outcomes.add(check_roof(asked))
        except AssertionError as error:
            raise AssertionError(asked) from error
    return outcomes


def check_random_roofs():
    rng = random.Random(1)
    kinds = (draw_moderate_roof, draw_full_range_roof)
    roofs = [draw(rng) for draw in kinds for _ in range(300)]
    outcomes = {"exact", "grouped", "invalid rib", "no-cover", "too-many-sheets"}
    assert outcomes_of(roofs) == outcomes
    assert outcomes_of({**roof, **draw_mill(rng)} for roof in roofs) == outcomes | {"no-length"}

    # Few roofs with too many sheets have a rise that's in range.
    store = {"shape": "gable", "length": 100_000, "width": 100_000, "pitch": 20, "overhang": 600}
    risen = (by_rise(rng, roof) for roof in (*roofs, {**store, "truck": 1000}))
    assert outcomes_of(risen) == outcomes | {"no-length", "invalid rise"}


def check_long_thin_roof():
    """Its slope is rounded up by nearly a millimeter in 378, which shows in its waste."""
    roof = {"shape": "hip", "length": 500, "width": 12_637, "pitch": 0.9, "overhang": 127}
    assert check_roof({**roof, "profile": "box", "rib": 39, "turn": "yes"}) == "exact"


def check_grouped_for_mills():
    """A mill has few lengths, so random roofs are seldom grouped."""
    hall = {"shape": "hip", "length": 41_300, "width": 30_000, "pitch": 25, "overhang": 600}
    for shortest, step in ((1000, 10), (1003, 7), (1250, 1)):
        mill = {"shortest": shortest, "step": step}
        assert check_roof({**hall, "profile": "box", **mill}) == "grouped"


def check_too_long():
    """A request that was cut at 1,500 bytes and then answered would lose its truck."""
    house = "shape=gable length=8000 width=6000 pitch=30 overhang=600"
    client.send_request(f"LIST long {house}".ljust(LONGEST_REQUEST) + " truck=3000")
    assert client.ask(f"LIST t {house}").startswith("OK t\n")


def main():
    with running_server():
        check_too_long()
        check_long_thin_roof()
        check_grouped_for_mills()
        check_random_roofs()


if __name__ == "__main__":
    main()
