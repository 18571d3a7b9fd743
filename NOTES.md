# Notes
README.md explains the words that are used here, such as course, part and place.

## Rules that must always hold
1. The sheets that I'm told to buy cover every face of my roof, with at least the overlap that I asked for.
2. Nothing on my list is too long for the truck, and every sheet on it, grouped or not, is a length that my mill sells.
3. No offcut has to go on with its painted side down, or against its ribs, and no steel is counted on twice.
4. Every piece of my roof is cut from exactly one sheet, and the parts that share a sheet fit in it end to end.
5. Grouping only rounds lengths up, in whole millimeters, and never loses a sheet.
6. The pitch that my list shows is the one that its sheets and cuts were worked out from.
7. Nothing is guessed. My request is refused if a measurement is missing, mistyped or out of range, if a field's name is mistyped, or if an overhang, a lap or a rib is too small to be millimeters.
8. A reply comes in one datagram, and is never more than three times the size of its request.
9. My request gets the same answer whenever I send it, however busy the server is. It goes unanswered only if its line is full or it has waited 2 seconds.

## Other rules
**Refusals**
- A request with several faults is refused for the first of these:
  1. the first word that's malformed or repeated
  2. `shape`, `length`, `width`, `pitch-and-rise`, `pitch` or `rise`, and `overhang`
  3. `profile`, `sheet`, `rib`, `sidelap`, `no-cover`, `turn`, `endlap`, `truck` and `cap`
  4. `shortest`, `step`, `longest` and `no-length`
  5. a `from` that isn't a number, `unknown NAME`, `too-many-sheets`, and a `from` that names no sheet

**The roof**
- Every building is rectangular, so no roof has a valley.
- A pitch's sheets stop short of the ridge if its slope, rounded up to a whole millimeter, is shorter than the measured roof's from eave to ridge. So a rise's pitch can depend on the overhang, but never on the sheets, the truck or the mill.
- Each ridge and each hip gets whole ridge pieces of its own. A lean-to gets none, and flashing isn't listed.

**Columns and courses**
- Columns start flush with each face's left corner, and every piece is a sheet's full width.
- The longest sheet is the longest sold length, or the truck's length if a request names no sold lengths. It limits courses and pairs of angled pieces.
- Courses are at the same heights across a face. A column whose remainder fits in the longest sheet isn't split again. Every end lap is exactly `endlap`, and a column's top piece is only as long as it needs to be.
- Without sold lengths, the courses are equal. With them, the courses are sold lengths with the least total that reaches up the slope, end laps included. They differ by one step at most, and the longer ones are nearer the eave.

**Sharing and grouping**
- Parts are put on sheets from the longest down. One that's at least `shortest` starts a sheet. A shorter one joins the sheet whose ordered length grows least, of those that can take it, if it grows by less than `shortest`. A tie goes to the sheet that was started first. Otherwise the part starts a sheet.
- `CUTS` numbers the sheets in the order that they were started.
- Each step of grouping rounds up the length for which that adds the least steel.
- The `pitch` line counts toward a reply's size, so a list that only just fits with `pitch` may be grouped further with `rise`.

**The server**
- The 128 and 256 roofs that fill a line include the one whose turn it is.
- A datagram that's too long gets no reply, and is noted on standard error at most once an hour.
