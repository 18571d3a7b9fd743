"""The fields of the roofs that load the server.

A roof's places are its columns times its courses. It's small with up to 200, medium with up to
1,000, and large with up to 10,000, which is the most that's answered.
"""

# What a dealer might ask about: one small, one medium and one large.
HOUSE = "shape=hip length=8000 width=6000 pitch=30 overhang=600"
SCHOOL = "shape=hip length=30000 width=18000 pitch=25 overhang=600"
STORE = "shape=gable length=60000 width=40000 pitch=20 overhang=600 truck=3000"

LARGEST = "shape=hip length=100000 width=100000 pitch=75 overhang=3000 truck=30000"


def pyramid(places, cover, slope="pitch=30"):
    """A square hip roof with a column every `cover` mm, all of whose pieces are angled.

    Each of its four faces has a quarter of the places, so long as the truck allows one course.
    """
    sheet, columns = 300, places // 4
    wall = sheet + (columns - 1) * cover
    stock = f"sheet={sheet} rib=1 sidelap={sheet - cover}"
    return f"shape=hip length={wall} width={wall} {slope} overhang=0 {stock}"


# It has the most pieces that a roof may have, and each has to look for a partner.
SLOW_TO_PAIR = pyramid(10_000, cover=1)

# Each part is short, and every sheet that was started before it has room, but would grow too much.
SLOW_TO_PACK = (
    "shape=mono length=10299 width=900 pitch=0 overhang=0 sheet=300 rib=1 sidelap=299"
    " shortest=1000 step=1000"
)

# A medium roof whose list has to be grouped a long way.
SLOW_TO_GROUP = (
    "shape=hip length=86185 width=56524 pitch=15 overhang=0 sheet=703 rib=300 sidelap=379"
    " truck=30000 turn=no"
)

# The slowest roofs of each size that a search has found.
SLOWEST_SMALL = (
    "shape=hip length=503 width=512 pitch=59 overhang=109 sheet=482 rib=1 sidelap=477"
    " endlap=56 truck=28078"
)
SLOWEST_MEDIUM = (
    "shape=hip length=500 width=619 pitch=52 overhang=591 sheet=505 rib=1 sidelap=500"
    " endlap=500 truck=7087"
)
SLOWEST_LARGE = f"{SLOW_TO_PAIR} truck=3448 shortest=3261 step=13"
