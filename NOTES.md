# Notes

## Open questions about the spec
- **What is "upside down"?** Taken to mean painted side down. On a roof with no valleys an angled offcut fits nowhere until it's turned end for end, so that's allowed, but only for a profile whose ribs are the same both ways.
- **Which shapes?** The spec names none. There are three, all on a rectangular building: mono (a lean-to), gable and hip. There are no valleys.
- **Is the overhang level, or along the slope?** Taken as level, and the same on all four sides. That's the reading that gives longer sheets.
- **Which sheets, laps and truck?** The spec gives no sizes. The defaults are typical figures and no mill's own, so a request can change each. The owner should check them against what the dealers sell.
- **When is a reply too long?** When it's over 1,200 bytes, or over three times the size of its request. A UDP sender's address can be forged, and a server with no state has no other way to keep from flooding a stranger. A client pads its request with spaces to get the full size.
- **Should a sender be limited?** None is, since an address can be forged and many phones may share one. So a flood can crowd out roofs of its own size: about 20 requests a second does it for those over 1,000 places, and 1,000 a second for those over 200. At about 10,000 a second, a flood of small roofs starts to crowd out everyone. The alternative is a limit for each address, in a firewall or here.
- **Is there a shortest sheet that a mill will cut?** None is assumed. `shape=hip length=7871 width=6000 pitch=15 overhang=600 profile=box` lists two sheets of 74 mm. The alternative is to round those up to the mill's minimum.
- **Does a cut have a width?** Taken as none, as with shears, so two pieces that share a sheet may meet on one line. A grinder would leave each a millimeter or two short along the hip. The alternative is to add that to each shared sheet.

## Rules that must always hold
1. The sheets that I'm told to buy cover every face of my roof, with at least the overlap that I asked for.
2. Nothing on the list is too long for the truck.
3. No offcut has to go on upside down, or against its ribs, and no steel is counted on twice.
4. Grouping only rounds lengths up, in whole millimeters, and never loses a sheet.
5. A reply comes in one datagram, and is never more than three times the size of its request.
6. If I send a request again, I get the same answer.
7. A measurement that's missing, mistyped or out of range is refused, and never guessed.
8. An overhang or a lap that's too small to be millimeters is refused, and never guessed.
9. My roof goes unanswered only if its line is full or it has waited 2 seconds, and any answer that I get is the one that an idle server gives.

## Other rules
- Columns start flush with each face's left corner, and every piece is a sheet's full width.
- A slope that's too long for the truck is split into as few equal courses as will do, at the same heights across the face. A column whose remainder fits on the truck isn't split again.
- A sheet gives at most two pieces.
- Each ridge and each hip gets whole ridge pieces of its own. A lean-to gets none, and flashing isn't listed.
- Grouping stops as soon as the reply fits. Each time, it rounds up the length for which that adds the least steel.
- A roof with up to 200 places for pieces (its columns times its courses) is answered at once. Larger ones take turns, in one line for up to 1,000 places and another for the rest. One that waits more than 2 seconds gets no reply, and nor does one that finds its line full, at 128 and 256 roofs.
- Anyone who can reach the port may ask, and no request is logged or saved. A datagram that's too long is noted on standard error, at most once an hour.
