# Notes

## Open questions
- **Layers.** The spec names none, so all copper is taken to lie in one plane. If both sides of a board go in one file, copper on opposite sides counts as neighbouring. That asks for more measurements than are needed, and never for fewer. Where copper overlaps, the net whose name comes later is drawn on top. So a covered net can hide one that isn't, and a tick can show through another net's pad. The report is unaffected. The alternative is a layer on each line, and a panel for each.
- **When is a net tested for opens?** The spec only defines shorts. Here it's when measurements between the net's own pads join all of them, directly or in a chain. A net with fewer than two pads has nothing to measure.
- **Does a measurement count if the route never visits one of its pads?** The spec makes the log decide, so it counts. The report warns of such pads, since the log may come from another program.
- **Is a net with no neighbours short-covered?** Here it is, since no measurement is missing. So a lone pad or trace is green even if the log is empty. The alternative is a fifth colour, for "nothing to measure".
- **What about a net with no pads?** It can't be probed, so if it has neighbours, neither it nor they can ever be short-covered, and the report says why. The alternatives are to refuse such a board, or to let those neighbours off.
- **Should there be copper areas that can't be probed?** A poured area has to be given as traces that cover it. If it's given as a `rect`, it's a pad, so the report asks for it to be probed.
- **How large may a board be?** The spec gives no size. The time grows with the square of the number of pieces that lie above one another, or that are long parallel diagonals. 45,000 pads in one column take about 4 s, and 4,500 such diagonals about 18 s. The alternative is a spatial index, which would need a new proof.

## Rules that must always hold
1. A net is short-covered only when the log holds a measurement between it and every other net whose copper comes within the clearance.
2. If A is a neighbour of B, then B is a neighbour of A.
3. Every pad belongs to exactly one net.
4. The route touches only pads that exist on the board.
5. A net is open-covered only when measurements join all of its pads.
6. Every net that still needs a measurement is printed, and making the printed measurements is enough, except for a short to or from a net with no pads.
7. The picture marks the short-covered nets, and no others. Each tick lies wholly on the copper that it marks.

## Other rules
- Nets whose copper touches or overlaps are neighbours like any others. The board's design isn't checked.
- A short-covered net with no pads has its tick on its first trace.
- The log holds no readings, since coverage is about what was measured and not whether it passed. A line with a third word is refused, and so is a pad that's measured against itself.
- A pad in the route or the log that isn't on the board is an error. Nothing is saved or printed after an error in the input.
- Pads lie along the axes. There are no rotated pads, arcs or poured areas, so those have to be given as traces and pads that cover them.
- A number is never rounded: one with more than six decimals is refused. So is one beyond a kilometre, which keeps the arithmetic exact. A size must be more than 0, but the clearance may be 0.
- Names are case-sensitive. Nets are printed in the byte order of their names, and a missing measurement between two nets is listed under both. The suggested pads are the first of each net in the board's file, and may be off the route.
- A name is refused if it has a character that can't be seen, such as a control character, a no-break space, a direction mark or a zero-width joiner. Letters that only look alike still make different names.
- The files must be UTF-8, even in their comments. One that isn't counts as a file that can't be read.
- A line, and so a comment, ends at any of Unicode's line breaks: LF, CR LF, CR, a vertical tab, a form feed, U+0085, U+2028 or U+2029. Each counts in a message's line number.
- `--out` is refused if it names one of the inputs.
