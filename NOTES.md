# Notes

## Open questions about the spec
None.

## Rules that must always hold
1. The sheets that I'm told to buy cover every face of my roof, with at least the overlap that I asked for.
2. Nothing on the list is too long for the truck.
3. No offcut has to go on upside down, or against its ribs, and no steel is counted on twice.
4. Grouping only rounds lengths up, in whole millimeters, and never loses a sheet.
5. A reply comes in one datagram, and is never more than three times the size of its request.
6. If I send a request again, I get the same answer.
7. A measurement that's missing, mistyped or out of range is refused, and never guessed.
8. An overhang or a lap that's too small to be millimeters is refused, and never guessed.
9. My roof goes unanswered only if its line is full or it has waited 2 seconds, and any answer that I get is the one that an idle server gives.
10. Every sheet on my list, grouped or not, is a length that my mill sells and my truck carries.
11. Every piece of my roof is cut from exactly one sheet, and the parts that share a sheet fit in it end to end.
12. The pitch that my list shows is the one that its sheets and cuts were worked out from.
13. A request without `rise` gets the reply that it got before there was such a field, except that rule 14 refuses more ribs, and a name with `-` or `_` is refused like any other unknown name.
14. A rib of 2 to 19 is too small to be millimeters, so it's refused, and never guessed.
15. A field whose name is mistyped never gets me a list.

## Other rules
- Upside down means painted side down. An offcut may be turned end for end, but only if its profile's ribs are the same both ways.
- Every building is rectangular, so no roof has a valley.
- A rise gets the nearest tenth of a degree, unless that pitch's slope, rounded up to a whole millimeter, is shorter than the measured roof's from eave to ridge. Then it gets the next tenth up. So a rise's pitch can depend on the overhang, but never on the sheets, the truck or the mill.
- `pitch-and-rise` and `invalid rise` are decided after `width` and before `overhang`. A malformed word or a repeated field is still refused first.
- The `pitch` line counts toward a reply's size, so a list that only just fits with `pitch` may be grouped further with `rise`.
- Columns start flush with each face's left corner, and every piece is a sheet's full width.
- The longest sheet is the longest sold length, or the truck's length if a request names no sold lengths. It limits courses and pairs of angled pieces, but not ridge pieces.
- A slope that's too long for the longest sheet is split into as few courses as will do, at the same heights across the face. A column whose remainder fits in the longest sheet isn't split again. Every end lap is exactly `endlap`, and a column's top piece is only as long as it needs to be.
- Without sold lengths, the courses are equal. With them, the courses are sold lengths with the least total that reaches up the slope, end laps included. They differ by one step at most, and the longer ones are nearer the eave.
- A part is one piece, or a pair of angled ones. Without sold lengths, each part is a sheet. With them, a sheet holds one to four parts, and is ordered at the shortest sold length that holds them.
- Parts are placed from the longest down. One that's at least `shortest` starts a sheet. A shorter one joins the sheet whose ordered length rises least, of those that can take it, if the rise is less than `shortest`. A tie goes to the sheet that was started first. Otherwise it starts a sheet.
- `invalid rib` is decided after `sheet`, and before `sidelap` and `no-cover`.
- `shortest`, `step` and `longest` are read in that order, after the other measurements, and the first that's at fault is the one refused. `no-length` is decided next, so like `no-cover` it comes before `unknown NAME` and `invalid from`.
- Each ridge and each hip gets whole ridge pieces of its own. A lean-to gets none, and flashing isn't listed.
- Grouping stops as soon as the reply fits. Each time, it rounds up the length for which that adds the least steel.
- A roof with up to 200 places for pieces (its columns times its courses) is answered at once. Larger ones take turns, in one line for up to 1,000 places and another for the rest. One that waits more than 2 seconds gets no reply, and nor does one that finds its line full, at 128 and 256 roofs. Those counts include the roof whose turn it is.
- A server that's told to stop doesn't finish its lines, so those roofs have to be sent again.
- Anyone who can reach the port may ask, and no request is logged or saved. A datagram that's too long is noted on standard error, at most once an hour.
