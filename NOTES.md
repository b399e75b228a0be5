# Notes

## Open questions
- **Layers.** The spec names none, so all copper is taken to lie in one plane. If both sides of a board go in one file, copper on opposite sides counts as neighbouring. That asks for more measurements than are needed, and never for fewer.
- **When is a net tested for opens?** The spec only defines shorts. Here it's when measurements between the net's own pads join all of them, directly or in a chain. A net with fewer than two pads has nothing to measure.
- **Does a measurement count if the route never visits one of its pads?** The spec makes the log decide, so it counts. The report warns of such pads, since the log may come from another program.
- **Is a net with no neighbours short-covered?** Here it is, since no measurement is missing.

## Rules that must always hold
1. A net is short-covered only when the log holds a measurement between it and every other net whose copper comes within the clearance.
2. If A is a neighbour of B, then B is a neighbour of A.
3. Every pad belongs to exactly one net.
4. The route touches only pads that exist on the board.
5. A net is open-covered only when measurements join all of its pads.
6. Every net that still needs a measurement is printed, and making the printed measurements is enough.
7. The picture marks the short-covered nets, and no others.
