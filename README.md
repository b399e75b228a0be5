# netcover

Shows which nets of a printed circuit board a flying-probe program really tests for shorts and opens. It saves an SVG of the board, and prints the nets that still need a measurement.

    stet build
    tmp/main example/board.txt example/route.txt example/log.txt --clearance 1 --out tmp/board.svg

The report begins like this, and example/report.txt has all of it:

    7 of 9 nets still need a measurement:
    ANODE
      short to LED: measure R3.2 U1.7
      open: measure R3.2 D1.A

Two nets are *neighbours* if, on some layer, the gap between their copper is at most the clearance, which is in millimetres. The board may give a net a clearance of its own, and then the larger of the two nets' clearances holds. A net is *short-covered* if the log has a measurement between it and each of its neighbours, at any of their pads. It's *open-covered* if measurements between its own pads join them all.

example/layered has a four-layer board, with its report at the same clearance. On a board with layers, a short line names each layer on which the two nets are neighbours, top first. One measurement covers them all.

      short to SDA on top in1 in2 bottom: measure J1.4 J1.3

In the picture, a net is green if it's covered for both, blue for shorts only, yellow for opens only and orange for neither. A short-covered net has a tick on each pad. A via is a ring with a dark centre. In a browser, point at copper to see its net, even under a line or a label, or at a dot to see its pad.

Where nets overlap, as in a net tie, a short-covered net is drawn on top of one that isn't, so a tick only shows on green or blue. Otherwise the net whose name comes later is on top. The copper beneath is hidden, even if that's all of a net that still needs a measurement. The report lists it all the same.

The route has a dot at each stop, and goes from white to violet. A dot is at most half as wide as its pad's shorter side, and a line and its arrowhead are as small for both of the pads that they join. But the route is drawn over the copper, so lines that cross a pad may still cover it. So may a net's label, or the dot of a larger pad that overlaps it. An empty route file gives a picture with no lines.

A board with layers has a panel for each, top first. They all show the same area at the same scale, seen from above. A stop is in the top panel if its pad reaches that layer, and otherwise in the bottom one. Each panel joins its own stops, which keep their numbers and colours from the whole route.

The exit code is 0 even if nets still need a measurement. It's 1 for a bad line in a file, 2 for a bad argument or a file that can't be read, and 3 if the output couldn't be written. If the report is piped to a command that stops reading, such as `head`, it can be 141.

`--out x.svg > x.svg` is refused with 2 before anything is saved, since the picture would replace the report's file. So is `>>`. The command can't see where a pipe leads, so `| tee x.svg` isn't caught. `--out /dev/stdout` gives the picture and then the report.

## The files
Words are separated by spaces or tabs, and a word that starts with `#` begins a comment. Lengths are in millimetres, with up to six decimals, and y points up.

A name can't have a hidden character, such as a zero-width space. It's printed as it's written, and has to be spelled one way throughout. If two nets' names differ but are canonically equivalent in Unicode, as É is to E with a combining accent, the line of copper that brings in the second is a bad line. The same goes for two pads and for two layers. But names that differ in case, or only look alike, such as a Latin and a Greek A, are different names. So `Live` on one pad of LIVE makes a net of its own, with no warning.

The **board** has a pad, a trace or a via on each line. A pad's X and Y are its centre, and no two pads have the same name. A trace has round ends and two or more points. A via is round, can't be probed and needs no open test.

    pad NAME NET round X Y DIAMETER
    pad NAME NET rect X Y WIDTH HEIGHT
    pad NAME NET oval X Y WIDTH HEIGHT
    trace NET WIDTH X Y X Y ...
    via NET X Y DIAMETER

A board is one plane, unless it lists 1 to 64 different layers, from top to bottom, once and before any copper. Then each trace must end with `on LAYER`. A pad or a via may end with that too, or with `on LAYER to LAYER`, in either order, for those two and every layer between. With neither, it goes through all the layers. A pad must reach the top or the bottom layer, but a via may be buried.

    layers top in1 in2 bottom
    pad J1.4 GND round 3 1.38 1.7
    trace GND 0.8 3 1.38 30 1.38 on in1
    via GND 30 1.38 0.6 on top to in1

A net can have its own clearance in place of `--clearance`, which is still required. Here the mains nets are tested for shorts across 2 mm:

    clearance LIVE 2
    clearance NEUTRAL 2

The line is `clearance NET MM`, and may stand anywhere in the board's file, even before `layers`. MM may be larger or smaller than `--clearance`, or 0, and applies to all of the net's copper on every layer. A gap of exactly MM counts. The net must have copper somewhere in the file, and can only have one such line. The picture's heading counts these nets, as in "at a clearance of 0.5 mm (2 nets have their own)".

Being neighbours goes both ways, so the larger clearance holds for both nets. A logic net that's 1 mm from LIVE isn't short-covered until the two are measured. And a clearance below `--clearance` only saves a measurement between two nets that both have one, such as a differential pair.

The **route** is the names of the pads that the probe visits, in order, with any number on a line.

The **log** has one measurement on each line, as the names of its two pads. Pads on two nets test for a short, and pads on one net test for an open.

## What's proved
These hold for all inputs, in any run that doesn't panic or run out of memory.

**Reading the files**

Three things are only tested here: splitting a file into lines, that a size or a clearance is the number that's written, and which boards are refused, except as said below.
- A board that's accepted gives each net just the copper that its lines describe, with their centres, sizes, bends and layers. No line is skipped unless it's blank or a comment.
- An X or a Y is the number that's written, and is never rounded.
- A net has its own clearance exactly when a `clearance` line names it, and it's the one from that line. A board is refused if such a line names a net with no copper.
- If the file has a `layers` line, the board has those layers, in that order. All copper is on the board's layers, and every pad reaches the top or the bottom one.
- Every pad, trace and via belongs to exactly one net. Each pad has the name and the net on its line, and the board has no other pads.
- No two nets, no two pads and no two layers of an accepted board have canonically equivalent names. That all other names are accepted is only tested.
- The route's stops and the log's measurements are those in their files, in order, with none added or dropped. A route is accepted exactly when all its pads are on the board, and a log when each line names two different pads that are.

**Coverage**
- Two nets are neighbours on a layer exactly when the gap between their copper on that layer is at most the larger of their clearances. A net's clearance is its own, or else `--clearance`. A pad or a via counts on every layer that it passes through. Gaps are compared exactly, with no rounding or overflow.
- If A is a neighbour of B on a layer, then B is a neighbour of A on that layer.
- Every net's coverage is worked out, once. It's short-covered exactly when the log has a measurement between it and each of its neighbours.
- No net is short-covered until it has been measured against every net whose copper comes within its clearance on a shared layer, whatever clearance that net has.
- A net is open-covered exactly when measurements between its own pads join them all, directly or in a chain.

**The report and the picture**

The proofs cover what's chosen for the report and the picture. Writing it out is only tested. That includes the pads, nets and layers that a printed line names, where anything lands in the SVG, and that each panel really draws the ticks, colours and stops that were chosen for it.
- A net is listed exactly when it isn't covered for both shorts and opens. It gets a line for each measurement that it needs.
- A net's short lines are for just its unmeasured neighbours, each with the layers on which the two are neighbours, top first.
- The chosen measurements are enough. Once they're in the log, every net is open-covered, and has been measured against each neighbour unless one of the two has no pad.
- Ticks are chosen for just the short-covered nets: one for every pad, on each layer that the pad is on. A net with no pads gets just one, on the highest layer of its first trace or via.
- In each panel, all of the nets that aren't short-covered are drawn before any that is. That the SVG keeps them in that order is only tested.
- The colour that's chosen for a net matches its coverage.
- Each layer has a panel, with every pad, trace and via on that layer, and none from another.
- Each stop is chosen for one panel, in order: the top one if its pad reaches that layer, and otherwise the bottom one.
- The picture and the report come from the same board, route, log and clearance that the command read. If it succeeds, it has handed the picture over to be saved, and has printed the report.

## What's only tested
Most of these are compared with a plain model, on generated boards that have up to four layers or none, traces, vias, pads of each shape, nets without pads and nets with their own clearance.
- The report's text and order, and its warning about pads that are off the route.
- The SVG: the panels' titles and places, where the copper and the route are drawn, that vias are rings, that each tick lies wholly on its own copper and shows on no net that isn't short-covered, the colours, the labels and the counts in the heading.
- That dots, lines and arrowheads are small enough for pads of any size, and that the pointer passes through lines and labels.
- Line breaks, which of Unicode's characters count as hidden (every one is tried), the messages and exit codes for bad input, that each file is read from the right argument, and that the picture is saved whole or not at all, and never over an input or the file that the report is sent to.
- That the reports and the pictures of both examples stay as they are.
- A grid of 22,500 nets and 45,000 pads, which takes about a second, and a four-layer one of 20,000 nets, which takes under two, even if a few small nets have a clearance that reaches all the others. NOTES.md has the layouts that are slower.
