# Sheets for This Roof

A stateless UDP server that turns a few roof measurements into a list of sheet lengths. It unfolds the roof into flat faces, lays overlapping sheets across them, and cuts two angled pieces from one sheet where the ribs and the paint allow. It can keep to the lengths that a mill sells.

    stet build
    tmp/main --listen 127.0.0.1:9000

Then, in another bash shell, ask about a house of 8 m by 6 m:

    exec 3<>/dev/udp/127.0.0.1/9000
    ask() { printf '%-400s' "$*" >&3; timeout 5 dd bs=1200 count=1 status=none <&3; }
    ask LIST k7 shape=hip length=8000 width=6000 pitch=30 overhang=600

The reply is:

    OK k7
    profile corrugated sheet=870 cover=760
    sheets 8x4770 10x4516 4x4157 1x970 1x416
    ridge 13x2000
    m2 roof=76.5 bought=88.2 waste=0.7

That's eight sheets of 4,770 mm, and so on. Each is 870 mm wide, and is laid 760 mm from the last. `waste` is the sheet steel that's cut away, so it doesn't include laps. Unless the request gives its mill's lengths, no shortest sheet is assumed, so a list may hold very short ones, even under 100 mm.

**If you run the server,** know that it limits no sender, so a flood can crowd out dealers. A firewall is the place to stop that, and these rates are safe to let through:

| To keep answering | Columns times courses | Requests a second |
|-|-|-|
| houses | up to 200 | 2,000 |
| schools too | up to 1,000 | 100 |
| every roof, even the largest | up to 10,000 | 4 |

Each rate is for all senders and all sizes of roof together, in bursts of ten at most. A firewall can't tell one size from another, so only the last protects every dealer. They were measured on four cores, with the slowest roofs known of each size, and nobody went unanswered at twice the rate. On a slower or busier machine, run slow/flood.py to check them.

## Requests
A request is one datagram of at most 1,500 bytes. It has `LIST` or `CUTS`, an id of 1 to 16 letters or digits that the reply repeats, and then fields in any order and any case. If no reply comes, send it again. Lengths are whole millimeters.

| Field | Meaning | Range | Default |
|-|-|-|-|
| `shape` | | `mono`, `gable`, `hip` | required |
| `length` | the wall that runs along the ridge or a lean-to's eave | 500 to 100000 | required |
| `width` | the other wall. For `hip`, the two may be either way round | 500 to 100000 | required |
| `pitch` | in degrees, such as `22.5`, to a tenth at most, with a digit before any point and no exponent | 0 to 75 | required, unless there's a `rise` |
| `rise` | in place of `pitch`, the height from the top of the walls to the ridge | 0, or 100 to 30000 | |
| `overhang` | measured level, on all four sides | 0, or 100 to 3000 | required |
| `truck` | the longest thing that can be delivered | 1000 to 30000 | 6000 |
| `profile` | sets the next four defaults | `corrugated`, `box` | `corrugated` |
| `sheet` | a sheet's full width | 300 to 2000 | 870, or 1070 for `box` |
| `rib` | from one rib to the next, or 1 for sheets that needn't nest | 1, or 20 to 2000 | 76, or 250 |
| `sidelap` | the least overlap between columns | 20 to 500 | 100, or 60 |
| `turn` | whether the ribs still match when a sheet is turned end for end | `yes`, `no` | `yes`, or `no` |
| `endlap` | the least overlap up the slope, and between ridge pieces | 50 to 500 | 150 |
| `cap` | a ridge piece's length, if the truck can carry it | 1000 to 30000 | 2000 |
| `shortest` | the shortest sheet that the mill sells | 1000 to 30000 | any length is sold |
| `step` | from one sold length to the next | 1 to 3000 | required with `shortest` |
| `longest` | the mill sells no sheet longer than this | 1000 to 30000 | as `truck` allows |

The defaults are typical figures, and no mill's own.

**Nothing is converted.** An overhang, a lap or a rib that's too small to be millimeters, such as `overhang=2` for feet, `endlap=15` for centimeters or `rib=3` for inches, is refused as `invalid`. A slip that stays inside the ranges can't be caught: `overhang=120`, `rib=25` or `step=50` meant as centimeters gets a list for that many millimeters.

**Look at the figure after `roof=`,** which is the roof's area in square meters. A wall in centimeters can't be caught either, since a canopy can be that narrow. A gable with `length=8100 pitch=30 overhang=600` shows `roof=77.3` for `width=6000`, but `width=600` shows `roof=19.3`, and gets sheets of 1,040 mm where the house needs 4,157.

**Pad a request with spaces to 400 bytes,** as `ask` does. A reply is at most 1,200 bytes, and at most three times the size of its request, so that a forged sender can't use the server to flood someone. If a list doesn't fit, similar lengths are rounded up together, and a last line such as `grouped +1870` says how many millimeters that added in all.

A refusal is `ERR`, the id and a reason. A datagram with no verb and id gets no reply.

| Reason | Meaning |
|-|-|
| `missing NAME`, `invalid NAME`, `repeated NAME`, `unknown NAME` | that field is at fault |
| `malformed` | a word isn't `name=value`, with a name of 1 to 16 letters, digits, `-` or `_` |
| `pitch-and-rise` | the request has both |
| `no-cover` | `rib` and `sidelap` add up to more than `sheet` |
| `no-length` | `shortest` is more than `longest` or `truck` |
| `too-many-sheets` | the faces' columns times their courses come to over 10,000 |
| `pad` | the request was too short for its reply |

A mistyped name is never taken for a field's. `end-lap=200` gets `unknown end-lap`, and `over-hang=600` in place of `overhang` gets `missing overhang`. A name that's empty, too long or has any other character, as in `end.lap=200`, gets `malformed`.

## A rise in place of a pitch
`rise` is measured without the overhang. It's reached over half of `width` for `gable`, and half of the shorter wall for `hip`. For `mono` it's how much higher one wall is than the other, over all of `width`.

    ask LIST k6 shape=gable length=8000 width=6000 rise=1730 overhang=600

The server answers as if it had been sent the pitch, and `LIST` shows that on a line of its own:

    OK k6
    profile corrugated sheet=870 cover=760
    pitch 30.0
    sheets 24x4157
    ridge 5x2000
    m2 roof=76.5 bought=86.8 waste=0.2

The pitch is the nearest tenth of a degree, **unless its sheets would stop short of the ridge.** Then it's the next tenth up. So `rise=1735`, which is 30.04 degrees, gets `pitch 30.1`. A rise that's steeper than 75 degrees, before any rounding, gets `invalid rise`.

**Look at the `pitch` line.** `rise=150` meant as centimeters can't be caught in any other way. On this house it shows `pitch 2.9`, where `rise=1500` shows `pitch 26.6`.

## How to cut the sheets
`CUTS` takes the same fields, and gives a line for each sheet, as many as fit. Add `from=N` to carry on from sheet N.

    ask CUTS k8 shape=hip length=8000 width=6000 pitch=30 overhang=600 from=4

Its reply begins:

    OK k8
    cuts 4-23 of 24
    4157 front 3800,0 4157
    4516 right 3040,0 4157 3511/4515 + front 0,0 1005 0/1005

A line has the sheet's length, and one or two pieces. If the list was grouped, use the shortest ordered length that's long enough.
- `right 3040,0 4157` is a piece for the right face. Seen from outside, its lower left corner is 3,040 mm along the eave and 0 mm up the slope, and it's 4,157 mm long. A hip roof's `front` and `back` are its longer sides.
- `3511/4515` is a sloping cut. Its line meets the piece's left edge 3,511 mm from the square lower end, and its right edge at 4,515 mm. The line may run past either end of the piece, so a number may be negative. What's left over a ridge, a second hip or a face's far edge is trimmed on the roof.
- The piece after `+` comes from the offcut. Turn that end for end with its paint still up, and measure from the sheet's other square end.
- Shared sheets are measured for shears. A cut has no width, so two pieces may meet on one line, and a grinder would leave each a little short.

## Only the lengths that a mill sells
With `shortest` and `step`, the list can be ordered as it stands. The *sold lengths* are `shortest`, `shortest` plus `step`, plus two steps, and so on, as far as both `longest` and `truck` allow. `step` or `longest` without `shortest` gets `missing shortest`. For a shop that stocks 2, 2.5 and 3 m:

    house='shape=hip length=8000 width=6000 pitch=30 overhang=600 profile=box'
    ask LIST k9 $house shortest=2000 step=500 longest=3000

The reply is:

    OK k9
    profile box sheet=1070 cover=1000
    sheets 8x3000 24x2500 8x2000
    ridge 13x2000
    m2 roof=76.5 bought=107.0 waste=22.7

Slopes are split into courses of sold lengths, and short parts share a sheet. A *part* is what would otherwise be a sheet, with its one piece or its pair. A sheet holds one to four, end to end, and is ordered at the shortest sold length that holds them. **Sharing saves steel, but doesn't promise the least possible.** NOTES.md has the rules. `bought` and `waste` count all of the steel that's ordered, and `grouped` counts only what grouping added to that. Ridge pieces still go by `cap` and `truck`.

A line of `CUTS` then has the ordered length, ` = `, and the sheet's parts with ` | ` between them. Each part is written like one of the lines above:

    3000 = 2541 front 7000,0 2541 2541/1305 | 231 front 9000,0 231 231/-1004
    2500 = 2391 front 1000,0 2391 1155/2391

First cut each part off square at its length, and then treat it as a sheet of its own. No part is turned in order to share, so `turn=no` doesn't prevent it. Parts may fill a sheet exactly, with nothing allowed for a cut's width. The heading and `from` count sheets, in the order that they were started.

**Longer sheets can cost more.** A slope gets the fewest courses that will do, even where more would take less steel, since each end lap needs a purlin and can leak. So a longer `longest`, or a longer `truck`, can buy more steel. Asking again with a smaller `longest` may save some, at the price of more laps:

    barn='shape=gable length=10300 width=3700 rise=1100 overhang=300 shortest=2000 step=500'
    ask LIST k10 $barn longest=3000
    ask LIST k11 $barn longest=2500

The first gets `sheets 30x3000` and `bought=78.3`, with no end lap. The second gets `sheets 40x2000` and `bought=69.6`, with an end lap across each face.

## What's proved
The proofs run from a datagram's bytes to the text that's sent back. They cover every request on which the server doesn't panic, and a panic sends nothing.

**The request**
- A request is only accepted if every measurement is there, every word is a known field, and no field has two different values. Each value is used as it was written, and a field that's left out gets the default in the table above.
- A request is never accepted with both a pitch and a rise, or with a rise that's out of range.
- A request with an overhang of 1 to 99, an end lap under 50, a side lap under 20 or a rib of 2 to 19 is refused.
- A request is refused if a name isn't spelled just as some field's is, apart from its case. It's only found malformed if some word isn't `name=value`, with a name of 1 to 16 letters, digits, `-` or `_`. The wording of the refusal is only tested.
- A `LIST` and every page of `CUTS` for the same fields are about the same sheets, planned for that roof, that truck and that mill.

**The sheets**
- The pieces cover the roof that was asked for, overhang included, to the millimeter. No joint overlaps by less than the side lap or end lap that was asked for. Columns are a whole number of ribs apart.
- With `rise`, they also cover the roof as it was measured, before its pitch was rounded. That's because the slope's length is checked on every call, and the pitch goes up a tenth just when the slope falls short. Finding the nearest tenth in the first place is only tested.
- Every piece is cut from exactly one sheet. The two pieces of a pair don't share any steel when both have their paint up, and no pieces are paired unless their ribs can be turned.
- A sheet has one part, or up to four if the request gives sold lengths, and they fit in it end to end. It's the shortest sheet that can be ordered and holds those parts. Sharing never takes more steel than ordering a sheet for each part would.
- The ridge and each hip get enough ridge pieces to span them with their end laps, and the ridge gets none to spare. With `rise`, that's for the pitch that the list shows.
- No sheet or ridge piece is too long for the truck.

**The reply**
- The `sheets` line lists those sheets and no others, and the `ridge` line lists those ridge pieces. Grouping takes each sheet up to the shortest listed length that's long enough, and every listed length is one that some sheet needs.
- A list that fits isn't grouped. That's proved of the grouping step, but it's only tested that the step is given all the room that the reply has.
- A list has a `pitch` line after `profile` just when its request has `rise`. That's the pitch that its sheets and cuts were worked out from.
- Every sheet on a list, grouped or not, is a length that the mill sells and the truck carries.
- A page of `CUTS` begins at the sheet that was asked for, and gives the length, parts, pieces and cuts of just the sheets that its heading names.
- A request whose fields are accepted is never told to pad if it has 400 bytes. It's only refused if it has too many sheets or `from` names no sheet.
- A request gets at most one reply, which goes to its sender and depends on the request alone. So a busy server gives the same answer as an idle one.
- Every request that's received is sent a reply, unless its roof is big enough to wait in line for a turn. That takes more than 200 places for pieces, counted as columns along the eaves times courses up the slope.
- A roof that has to wait goes unanswered only if it's refused a place in its line, or has waited 2 seconds, or the server is told to stop.

**Where the proofs stop**
- They show that there's enough steel, but not that the layout is thrifty. They'd allow extra pieces, pieces and parts that are longer than they need be, no reuse of offcuts, spare ridge pieces on a hip, and a list that's too long being grouped into one length. Only tests guard against those.
- A slope's length comes from a table with a factor for each pitch, and the proofs take that table as given. A test checks in exact arithmetic that none of the 751 is too small.
- The standard library is trusted to read a pitch's digits, to refuse a place only when a line is full, and to time a wait.
- src/meaning.stet, src/cover.stet, src/measured.stet, src/ridge.stet and src/protocol.stet define a request, a roof and a reply for the claims, and the spec functions in src/stock.stet, src/cutting.stet and src/packing.stet define a sold length, a part and a sheet. They're only as right as they read.

## What's checked at run time
A reply's size is checked on every call, against 1,200 bytes and three times its request. It's proved that nothing is sent without that check.

A rise's pitch is checked on every call too, in whole numbers, for a slope that reaches the measured ridge. If neither the nearest tenth nor the next did, the server would panic and send nothing.

## What's only tested
- That every valid request is accepted without a panic, that the fields' ranges are those in the table, and which reason a refusal gives.
- Finding a rise's nearest tenth, telling that it's steeper than 75 degrees, and that the ridge pieces span the hips as they were measured.
- The `m2` and `grouped` lines, and that `cover` is the distance between the columns.
- That no more pieces are laid than the roof needs, that none is longer than it has to be, and that a hip gets no more ridge pieces than it would need if it were 2 mm longer.
- That any offcuts are reused, and that grouping stops as soon as a list fits.
- That a mill's courses have the least total, differ by one step at most and have the longer ones nearer the eave.
- That parts are placed from the longest down, each on the sheet that NOTES.md says. The search for that sheet is proved, but the proofs would allow its answer to be ignored.
- Counting a roof's columns and courses, which decides `too-many-sheets` and whether it takes turns.
- That each size of roof joins its own line, that the lines hold 128 and 256, and that turns come round.
- Receiving datagrams, and that a flood of roofs that take turns doesn't hold up a house.
- The rates that are safe to let through, which slow/flood.py measures. A roof that's slower than any known could lower them.

test/wire.py asks the real server about 600 random roofs, drawn from every field's range, and about each again with a random mill, and with a rise. It rebuilds each that's answered, and checks it against geometry, courses and sharing of its own.

Pairing offcuts, sharing sheets and grouping lengths all save steel, but none promises the least possible.
