# Reviews

## 2027-01-09, at 1406d94, after `rise` was added
**No bug was found.**

### What was tried
All of it was sent to the built server.
- About 9,000 random rises, many at 0, 100 or either side of 75 degrees, and half with a mill. The 7,500 that got a list were checked by a separate script for cover and laps on the measured roof, ridge pieces, pairs, shared sheets, sold lengths and grouping. Each one's `CUTS` was the same as for the pitch that its list showed.
- Odd numbers (signs, commas, exponents, units, overflow), odd spaces and bytes, a request sent twice in one datagram, a reply sent as a request, and datagrams of 0 to 65,000 bytes.
- 700 roofs with very many columns or courses, with and without a mill. The slowest took under 0.1 s.
- 150 dealers at once, senders that go away, a flood, and a stop and restart while busy. Every answer was the idle server's.

### For the owner to decide
These are gaps that README.md or NOTES.md names. HOUSE is `LIST a shape=gable length=8000 width=6000`.
1. **A rise often doesn't get the nearest tenth that the ticket asks for** (question 1 in NOTES.md). With `HOUSE overhang=600`, 922 of the 2,901 rises from 100 to 3000 get the next tenth up, and round figures are among them. `rise=1000` is 18.43 degrees and shows `pitch 18.5`, because the sheets for 18.4 would be 0.7 mm short. Every roof is covered, but a dealer's calculator will disagree with the `pitch` line. Should a shortfall of a millimeter or two be allowed?
2. **Centimeters inside a range get sheets that are too short.** `HOUSE overhang=600 rise=150` gets `24x3605`, where `rise=1500` needs `24x4027`. Only `LIST`'s `pitch 2.9` shows it, and `CUTS` shows nothing. `HOUSE overhang=120 rise=1500` gets `22x3490`, where `overhang=1200` needs `28x4698`. Walls can slip too, which README.md doesn't mention: `shape=gable length=8000 width=600 overhang=600 pitch=30` gets `24x1040`, for a house that needs `24x4157`. Should a list warn of a very low pitch, or of walls that are small beside their overhang?
3. **Offering more sold lengths can buy more steel.** `shape=gable length=10300 width=3700 rise=1100 overhang=300 shortest=2000 step=500` buys 78.3 m2 with `longest=3000`, and 69.6 with `longest=2500`, since the fewest courses come first. `shape=hip length=3900 width=3100 rise=1800 overhang=600 step=500 longest=3000` buys 47.0 with `shortest=2000`, and 41.8 with `shortest=3000`. That's 12% more in both, and the worst of 25,000 houses. Is it worth trying other layouts?

The owner has already accepted these, and they're as README.md says:
- Twenty of the slowest roofs a second left 13 of 20 requests for a large store unanswered, and no house or medium roof.
- `shape=hip length=7871 width=6000 pitch=15 overhang=600 profile=box` lists two sheets of 74 mm.
- Nothing is allowed for a cut's width.
