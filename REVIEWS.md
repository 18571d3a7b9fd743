# Reviews

## 2027-01-09, at 1406d94, after `rise` was added
**No bug was found.**

### What was tried
All of it was sent to the built server.
- About 9,000 random rises, many at 0, 100 or either side of 75 degrees, and half with a mill. The 7,500 that got a list were checked by a separate script for cover and laps on the measured roof, ridge pieces, pairs, shared sheets, sold lengths and grouping. Each one's `CUTS` was the same as for the pitch that its list showed.
- Odd numbers (signs, commas, exponents, units, overflow), odd spaces and bytes, a request sent twice in one datagram, a reply sent as a request, and datagrams of 0 to 65,000 bytes.
- 700 roofs with very many columns or courses, with and without a mill. The slowest took under 0.1 s.
- 150 dealers at once, senders that go away, a flood, and a stop and restart while busy. Every answer was the idle server's.

### For the owner to decide
These are gaps that README.md or NOTES.md names. HOUSE is `LIST a shape=gable length=8000 width=6000`.
1. **A rise often doesn't get the nearest tenth that the ticket asks for** (question 1 in NOTES.md). With `HOUSE overhang=600`, 922 of the 2,901 rises from 100 to 3000 get the next tenth up, and round figures are among them. `rise=1000` is 18.43 degrees and shows `pitch 18.5`, because the sheets for 18.4 would be 0.7 mm short. Every roof is covered, but a dealer's calculator will disagree with the `pitch` line. Should a shortfall of a millimeter or two be allowed?
2. **Centimeters inside a range get sheets that are too short.** `HOUSE overhang=600 rise=150` gets `24x3605`, where `rise=1500` needs `24x4027`. Only `LIST`'s `pitch 2.9` shows it, and `CUTS` shows nothing. `HOUSE overhang=120 rise=1500` gets `22x3490`, where `overhang=1200` needs `28x4698`. Walls can slip too, which README.md doesn't mention: `shape=gable length=8000 width=600 overhang=600 pitch=30` gets `24x1040`, for a house that needs `24x4157`. Should a list warn of a very low pitch, or of walls that are small beside their overhang?
3. **Offering more sold lengths can buy more steel.** `shape=gable length=10300 width=3700 rise=1100 overhang=300 shortest=2000 step=500` buys 78.3 m2 with `longest=3000`, and 69.6 with `longest=2500`, since the fewest courses come first. `shape=hip length=3900 width=3100 rise=1800 overhang=600 step=500 longest=3000` buys 47.0 with `shortest=2000`, and 41.8 with `shortest=3000`. That's 12% more in both, and the worst of 25,000 houses. Is it worth trying other layouts?

The owner has already accepted these, and they're as README.md says:
- Twenty of the slowest roofs a second left 13 of 20 requests for a large store unanswered, and no house or medium roof.
- `shape=hip length=7871 width=6000 pitch=15 overhang=600 profile=box` lists two sheets of 74 mm.
- Nothing is allowed for a cut's width.

## 2027-01-09, at 479c6d7, where the last review didn't look
**No bug was found.**

### What was tried
All of it was sent to the built server.
- Rule 13, against the server as it was built before `rise` (7becb0b). 15,000 requests, with shuffled and mistyped fields, got the same bytes from both. The 7,500 with no mill also matched the server from before sold lengths (ad81233).
- 22,500 roofs built to land on, or within 2 mm of, an exact number of columns and courses, with laps of up to half a sheet's length. All passed test/wire.py's checks.
- 150 hip roofs at every request size up to 401 bytes, with ids of 1 and 16 letters. More padding never bought more steel or changed a line of `CUTS`, and grouping added under 1%.
- 20,000 houses, changing one thing at a time: `turn`, `truck`, `width`, the padding, and which way round a hip's walls are.
- A search for the slowest roof of each size, floods of two sizes at once, a crowd of schools during a flood of the largest roofs, and a server held to one core. No house went unanswered, and a flood of the largest roofs cost no school its reply.
- 400,000 requests, each from a new socket, with no growth in memory. Also IPv6, a second server on the same port, senders forged as port 0 or as the server itself, and README.md's examples as they're written.

Listening on every interface wasn't tried, since the review kept to the loopback address.

### For the owner to decide
These carry on from the three above, which are still open. HOUSE is `LIST a shape=gable length=8100 width=6000 pitch=30 overhang=600`.

4. **It takes about half the flood that README.md says to crowd out dealers,** so a firewall that's set by its figures would let one through. These were measured on four cores, and rule 9 allows them.
   - README.md says 1,000 requests a second for schools. 500 a second of `shape=hip length=86185 width=56524 pitch=15 overhang=0 sheet=703 rib=300 sidelap=379 truck=30000 turn=no` left 30 of 160 requests for a school unanswered. 400 a second left none.
   - It says 20 for the largest roofs. 10 a second of test/load.py's `SLOWEST` left 9 of 100 requests for a store unanswered. 8 a second left none in 20 seconds.

   Should README.md give rates that are safe?
5. **A slip in `rib` or `step` gets a list that can't be used,** as README.md warns. `HOUSE rib=3`, meant as inches, gets `24x4157`, but sheets that nest on 76 mm ribs need `26x4157`, so each face is a column short. Only `cover=768`, in place of 760, shows it. `HOUSE shortest=2000 step=50`, meant as centimeters, gets `26x4200` from a mill that sells 4000 and 4500. The owner has kept `rib`'s range so that 1 can be sent. Should 2 to 19 be refused?
6. **A longer truck can buy more steel,** for the same reason as in 3, and by more than was found there. `shape=mono length=5900 width=3000 pitch=30 overhang=300 shortest=2000 step=1000` buys 39.2 m2 with the default truck, and 33.9 with `truck=4000`, so nearly 16% more. About 7% of the houses bought less with the shorter truck. With a mill, `turn=no` can also buy less than `turn=yes`, but that was rare, and 4% at most.

A small thing: `HOUSE end-lap=200` gets `malformed`, which names no field, though the word is `name=value`. `endlab=200` gets `unknown endlab`.
