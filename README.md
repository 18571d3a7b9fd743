# Sheets for This Roof
This server is for hardware dealers in rural Kenya who order roofing sheets cut to length, often over a poor phone connection. You send it a building's measurements in one short message. It replies with the sheets and ridge pieces to order, allowing for overlaps, sloping cuts and the length of the truck.

## Get a list
Build and start the server from this folder:

    stet build
    tmp/main --listen 127.0.0.1:9000

Then, in another bash shell, ask about a house of 8 m by 6 m. The first two lines set up `ask`, which all the examples use.

    exec 3<>/dev/udp/127.0.0.1/9000
    ask() { printf '%-400s' "$*" >&3; timeout 5 dd bs=1200 count=1 status=none <&3; }
    ask LIST k7 shape=hip length=8000 width=6000 pitch=30 overhang=600

The reply is:

    OK k7
    profile corrugated sheet=870 cover=760
    sheets 8x4770 10x4516 4x4157 1x970 1x416
    ridge 13x2000
    m2 roof=76.5 bought=88.2 waste=0.7

It says to order eight sheets of 4,770 mm, and so on, and 13 ridge pieces of 2,000 mm. Each sheet is 870 mm wide, and is laid 760 mm from the last. The last line gives the square meters of roof, of sheets bought, and of steel cut away. Overlaps don't count as waste.

## Words used here
- A *face* is one flat side of a roof. A lean-to has one, a gable roof has two, and a hip roof has four. The *eave* is a face's lower edge, and a *hip* is a sloping edge where two faces meet.
- A face is covered in *columns*, each one sheet wide. A slope that's too long for one sheet is split into rows, called *courses*. A *lap* is an overlap between columns or courses.
- A *place* is one course of one column. A roof's size is counted in places, as each face's columns times its courses.
- A *piece* is the steel that goes in one place.
- A *part* is a square-ended length of steel that gives one piece, or a pair of angled ones. Each part is a sheet of its own, unless you give your mill's lengths.

## Write a request
A request is one UDP datagram of at most 1,500 bytes. It has `LIST` or `CUTS`, then an id of 1 to 16 letters or digits that the reply repeats, and then fields in any order and any case. Lengths are whole millimeters. If no reply comes, send the request again.

| Field | Meaning | Range | Default |
|-|-|-|-|
| `shape` | a lean-to, a gable roof or a hip roof | `mono`, `gable`, `hip` | required |
| `length` | the wall along the ridge, or along a lean-to's eave | 500 to 100000 | required |
| `width` | the other wall. For `hip`, the two may be either way round | 500 to 100000 | required |
| `pitch` | in degrees, such as `22.5`, to a tenth at most, with a digit before any point and no exponent | 0 to 75 | required, unless there's a `rise` |
| `rise` | the height from the top of the walls to the ridge | 0, or 100 to 30000 | |
| `overhang` | measured level, on all four sides | 0, or 100 to 3000 | required |
| `truck` | the longest thing that can be delivered | 1000 to 30000 | 6000 |
| `profile` | sets the next four defaults | `corrugated`, `box` | `corrugated` |
| `sheet` | a sheet's full width | 300 to 2000 | 870, or 1070 for `box` |
| `rib` | from one rib to the next, or 1 for sheets that needn't nest | 1, or 20 to 2000 | 76, or 250 |
| `sidelap` | the least lap between columns | 20 to 500 | 100, or 60 |
| `turn` | whether the ribs still match when a sheet is turned end for end | `yes`, `no` | `yes`, or `no` |
| `endlap` | the least lap between courses, and between ridge pieces | 50 to 500 | 150 |
| `cap` | a ridge piece's length, if the truck can carry it | 1000 to 30000 | 2000 |
| `shortest` | the shortest sheet that the mill sells | 1000 to 30000 | any length is sold |
| `step` | from one sold length to the next | 1 to 3000 | required with `shortest` |
| `longest` | the mill sells no sheet longer than this | 1000 to 30000 | as `truck` allows |

The defaults are typical figures, and no mill's own. Without `shortest`, a list may hold very short sheets, even under 100 mm.

**Nothing is converted.** A figure that's too small to be millimeters is refused, such as `overhang=2` for feet, `endlap=15` for centimeters or `rib=3` for inches. A slip that stays in range can't be caught, so `overhang=120`, `rib=25` or `step=50` meant as centimeters gets a list for that many millimeters.

**Look at the area after `roof=`.** A wall in centimeters can't be caught either. A gable with `length=8100 pitch=30 overhang=600` shows `roof=77.3` for `width=6000`. With `width=600` it shows `roof=19.3`, and gets sheets of 1,040 mm where the house needs 4,157.

**Pad a request with spaces to 400 bytes,** as `ask` does. A reply is at most 1,200 bytes, and at most three times the size of its request. A list that doesn't fit is *grouped*, which means that similar lengths are rounded up together. A last line such as `grouped +1870` then says how many millimeters that added in all.

### If it's refused
A refusal is `ERR`, the id and a reason. A datagram with no `LIST` or `CUTS`, or no id, gets no reply.

| Reason | Meaning |
|-|-|
| `missing NAME`, `invalid NAME`, `repeated NAME`, `unknown NAME` | That field is at fault. |
| `malformed` | A word isn't `name=value`, with a name of 1 to 16 letters, digits, `-` or `_`. |
| `pitch-and-rise` | The request has both. |
| `no-cover` | `rib` and `sidelap` add up to more than `sheet`. |
| `no-length` | `shortest` is more than `longest` or `truck`. |
| `too-many-sheets` | The roof has over 10,000 places. |
| `pad` | The request was too short for its reply. |

A mistyped name is never taken for a field's. `end-lap=200` gets `unknown end-lap`, and `over-hang=600` in place of `overhang` gets `missing overhang`.

### Give a rise instead of a pitch
Measure `rise` without the overhang. It's reached over half of `width` for `gable`, and half of the shorter wall for `hip`. For `mono`, it's how much higher one wall is than the other, over all of `width`.

    ask LIST k6 shape=gable length=8000 width=6000 rise=1730 overhang=600

The list is worked out from a pitch, which it shows on an extra line, here `pitch 30.0`. That's the nearest tenth of a degree, unless its sheets would stop short of the ridge, and then it's the next tenth up. A rise that's steeper than 75 degrees, before any rounding, gets `invalid rise`.

**Look at the `pitch` line,** since nothing else catches a rise in centimeters. On this house `rise=150` shows `pitch 2.9`, where `rise=1500` shows `pitch 26.6`.

### Order only what your mill sells
The *sold lengths* start at `shortest` and go up by `step`, as far as both `longest` and `truck` allow. `step` and `longest` both need `shortest`. This shop stocks 2, 2.5 and 3 m:

    house='shape=hip length=8000 width=6000 pitch=30 overhang=600 profile=box'
    ask LIST k9 $house shortest=2000 step=500 longest=3000

It gets `sheets 8x3000 24x2500 8x2000`. Slopes are split into courses of sold lengths, and up to four parts share a sheet, end to end. `bought` and `waste` count all of the steel that's ordered, and `grouped` counts only what grouping added. Ridge pieces still go by `cap` and `truck`.

**Longer sheets can cost more.** A slope gets the fewest courses that will do, since each end lap needs a purlin under it and can leak. So a longer `longest` or `truck` can buy more steel. Asking again with a smaller `longest` may save some, at the price of more laps:

    barn='shape=gable length=10300 width=3700 rise=1100 overhang=300 shortest=2000 step=500'
    ask LIST k10 $barn longest=3000
    ask LIST k11 $barn longest=2500

The first gets `bought=78.3` with no end lap, and the second gets `bought=69.6` with one across each face.

**A list might not be the cheapest possible.** Pairing pieces, sharing sheets and choosing which lengths to group all save steel, but none promises the least. NOTES.md has their rules.

## Cut the sheets
`CUTS` takes the same fields as `LIST`, and gives a line for each sheet, as many as fit. Add `from=N` to carry on from sheet N.

    ask CUTS k8 shape=hip length=8000 width=6000 pitch=30 overhang=600 from=4

Its reply begins:

    OK k8
    cuts 4-23 of 24
    4157 front 3800,0 4157
    4516 right 3040,0 4157 3511/4515 + front 0,0 1005 0/1005

A line has the sheet's length, and one or two pieces. If the list was grouped, use the shortest ordered length that's long enough.
- `right 3040,0 4157` is a piece of 4,157 mm for the right face. Seen from outside, its lower left corner is 3,040 mm along the eave and 0 mm up the slope. A hip roof's `front` and `back` are its longer sides.
- `3511/4515` is a sloping cut. It meets the piece's left edge 3,511 mm from the square lower end, and its right edge at 4,515 mm. The line may run past either end of the piece, so a number may be negative. Trim what's left over a ridge, a second hip or a face's far edge on the roof.
- The piece after `+` comes from the offcut. Turn that end for end with its paint still up, and measure from the sheet's other square end.

With sold lengths, a line has the ordered length and then the sheet's parts, with ` | ` between them. First cut each part off square, and then treat it as a sheet of its own. No part is turned in order to share a sheet, so `turn=no` doesn't prevent that.

    3000 = 2541 front 7000,0 2541 2541/1305 | 231 front 9000,0 231 231/-1004

**Cut with shears.** Nothing is allowed for a cut's width. Two pieces may meet on one line, and parts may fill a sheet exactly, so a grinder would leave them a little short.

## Run the server
Start it as above, with the address that dealers will use. Anyone who can reach the port may ask, and no request is logged or saved. Replies are kept small so that a forged sender can't use the server to flood someone else.

A roof of up to 200 places is answered at once. Larger roofs take turns, in one line for up to 1,000 places and another for the rest. The lines hold 128 and 256 roofs. A roof gets no reply if its line is full, if it has waited 2 seconds, or if the server is stopped while it waits.

**The server limits no sender, so a flood can crowd out dealers.** Stop that with a firewall. These rates are safe to let through:

| To keep answering | Places | Requests a second |
|-|-|-|
| houses | up to 200 | 2,000 |
| schools too | up to 1,000 | 100 |
| every roof, even the largest | up to 10,000 | 4 |

Each rate is for all senders and all sizes of roof together, in bursts of ten at most. A firewall can't tell one size from another, so only the last protects every dealer. The rates were measured on four cores with the slowest roofs known, and nobody went unanswered at twice the rate. A slower roof could lower them. On a slower or busier machine, check them with slow/flood.py.

## What's proved and what's only tested
### Proved
The server is written in Stet, whose prover shows that these hold for every request. The one exception is a request on which the server *panics*, which means that it finds a fault of its own and sends nothing.
- A request is accepted only if every measurement is there, every word is a known field, and no field has two different values. Each value is used as written, and the defaults are those above.
- A request is refused if it has both a pitch and a rise, a rise out of range, or an overhang, a lap or a rib that's too small to be millimeters. Only a word that isn't `name=value`, as described above, makes it malformed.
- The pieces cover the roof that you asked for, with at least your laps, and columns are a whole number of ribs apart. The ridge and the hips get enough ridge pieces. With `rise`, all of that is for the pitch that the list shows.
- Every piece is cut from exactly one sheet. Pieces are paired only if their ribs can be turned, and a pair shares no steel with both painted sides up.
- A sheet's parts fit in it, and it's the shortest sold length that holds them. Sharing never takes more steel than a sheet for each part would.
- Nothing on a list is too long for the truck, and every sheet is a length that the mill sells.
- A list and every page of `CUTS` describe the same sheets, and a page has just those that its heading names. Grouping only takes each sheet up to the shortest listed length that's long enough.
- If a request's fields are accepted and it has 400 bytes, it's refused only for too many sheets or a `from` that names no sheet.
- A request gets at most one reply, which goes to its sender and is the same however busy the server is. Once it's received, it goes unanswered only for the reasons under "Run the server".

The proofs show that there's enough steel, and not that none is wasted. They trust the standard library to read a pitch's digits, to keep the lines and to time a wait. They also rely on the `spec fn` definitions in src/, which say what a request, a roof, a sheet and a reply are, and are only as right as they read.

### Checked on every call
Two rules hold because the server checks its own work, and would sooner send nothing. It's proved that neither check is skipped.
- A reply is within its size limits.
- With `rise`, the sheets reach the ridge as it was measured, and so cover the real roof.

### Only tested
- Every valid request is accepted without a panic, the ranges are those in the table, and each refusal gives the right reason.
- The table that turns a pitch into a slope's length is never too small. The proofs take it as given, and a test checks all 751 entries exactly.
- A rise gets its nearest tenth, is refused above 75 degrees, and gets enough ridge pieces for its hips as they were measured.
- The `m2` and `grouped` lines are right, and `cover` is the distance between columns.
- No piece is spare or longer than it has to be, and offcuts are reused. A hip gets no more ridge pieces than it would need if it were 2 mm longer.
- Courses and shared sheets follow the rules in NOTES.md, and a list is grouped no further than it has to be.
- A roof's places are counted correctly, each size joins its own line, the lines hold 128 and 256, and turns come round.
- Datagrams are received, a flood of larger roofs doesn't hold up a house, and the rates above are safe.

test/wire.py also asks the real server about 600 random roofs, each as drawn, with a mill and with a rise, and checks the answers against geometry of its own. To check everything but the rates, run `stet prove --thorough` and then `stet test --thorough --scripts`.
