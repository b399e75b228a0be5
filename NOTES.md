# Notes

## Rules that must always hold
1. A net is short-covered exactly when the log holds a measurement between it and every other net whose copper comes within the clearance of either net on a shared layer, including the layers that a pad or a via passes through. A net's clearance is the one on its `clearance` line, or else `--clearance`. So where two nets' clearances differ, the larger holds for both, and neither net's is ever cut short by the other's.
2. If A is a neighbour of B on a layer, then B is a neighbour of A on that layer.
3. Every pad belongs to exactly one net.
4. The route touches only pads that exist on the board.
5. A net is open-covered only when measurements join all of its pads.
6. Every net that still needs a measurement is printed, and making the printed measurements is enough, except for a short to or from a net with no pads. On a board with layers, a short line names exactly the layers on which the two nets are neighbours.
7. The picture marks the short-covered nets, and no others. Each tick lies wholly on the copper that it marks, and no part of it is on copper that's shown as a net that isn't short-covered.
8. Each piece of copper is drawn in the panel of every layer that it's on, and in no other.
9. No accepted name has a hidden character. No two nets on an accepted board have canonically equivalent names, and nor do two pads or two layers.
10. A stop's dot never hides its pad. With its rim it's at most half as wide as the pad's shorter side, and so are a line and its arrowhead for both of the pads that they join. Pointing at a pad outside its dot and tick gives its net, even under a line or a label.
11. Exit 0 means that saving the picture didn't cost the report.

## Other rules
- A net with no neighbours is short-covered, and one with fewer than two pads is open-covered, even if the log is empty.
- The route's line is a tenth as wide as its median pad's shorter side, up to 2 pixels, and only gets thinner where a pad needs that. A pad under about a hundredth of a pixel gets no visible dot or line.
- No name is reserved, so a pad, a net or a layer may be called `on`, `to`, `via`, `layers` or `clearance`.
- `on top to top` means that one layer for a pad or a via. It's refused for a trace, like any ending with `to`.
- A `layers` line with one name still makes a board with layers. A layer with no copper still has a panel.
- The heading counts every `clearance` line, even one that's the same as `--clearance`.
- Only one bad line is reported, which is the first. But a `clearance` line for a net with no copper is only reported once the rest of the board's file is good, since a bad line may have been meant as that copper.
- Nets are printed in the byte order of their names. The suggested pads are the first of each net in the board's file, and may be off the route.
- The hidden characters are Unicode's control characters, spaces, format characters, default-ignorable characters and non-characters, and U+2800, U+FFFC, U+16FE4 and U+1D159. So are U+10FE80 to U+10FEFF, which Stet uses for bytes that aren't UTF-8.
- Only copper brings in a net's spelling, so a `clearance` line that spells it another way is refused as naming a net with no copper. An ending, the route and the log must also spell a layer or a pad just as the board does. A net, a pad and a layer may each spell one name in its own way.
- The files must be UTF-8, even in their comments. One that isn't counts as a file that can't be read.
- A line, and so a comment, ends at any of Unicode's line breaks: LF, CR LF, CR, a vertical tab, a form feed, U+0085, U+2028 or U+2029. Each counts in a message's line number.
- As `--out`, a hard link to the file that standard output is sent to is refused like that file. A symbolic link to it acts like `/dev/stdout`, so the file gets the picture and then the report.
