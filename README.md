# netcover

A flying-probe tester checks a printed circuit board by touching its pads two at a time. netcover tells a test engineer which of the board's nets the tester's program really tests for shorts and opens. It prints the measurements that are still needed, and saves an SVG picture of the board in which each net is coloured by its coverage.

## A small example
The command reads three files, and these are in example/small. The first, board.txt, gives the copper. Each pad has a name, a net, a shape, a centre and a size in millimetres. Here three header pins stand in a row, 0.4 mm apart, and a trace joins the last one to a chip.

    pad J1.1 VCC round 0 0 1.6
    pad J1.2 GND round 2 0 1.6
    pad J1.3 SDA round 4 0 1.6
    pad U1.1 SDA rect 4 6 1.6 1
    trace SDA 0.3 4 0 4 6

The second, route.txt, lists the pads that the probe visits.

    J1.1 J1.2 J1.3 U1.1

The third, log.txt, lists the pairs of pads that were measured. There's only one so far.

    J1.1 J1.2

Build the program and run it from the project's top folder. `--clearance 0.5` says that nets within 0.5 mm of each other could be shorted, and `--out` says where to save the picture.

    stet build
    tmp/main example/small/board.txt example/small/route.txt example/small/log.txt --clearance 0.5 --out tmp/board.svg

It prints this report.

    2 of 3 nets still need a measurement:
    GND
      short to SDA: measure J1.2 J1.3
    SDA
      short to GND: measure J1.3 J1.2
      open: measure J1.3 U1.1

VCC isn't listed, because it was measured against GND, which is the only net near it. GND and SDA haven't been measured against each other, so that measurement is listed under both. Nothing has checked that SDA's two pads are connected, either. Open tmp/board.svg in a browser to see VCC in green with a tick, GND in yellow and SDA in orange. If you add the lines `J1.2 J1.3` and `J1.3 U1.1` to the log, every net is covered.

There's a larger board in example, and a four-layer one in example/layered. Each has its report for a clearance of 1 mm.

## The report
Two nets are *neighbours* if, on some layer, the gap between their copper is at most the clearance. The board may give a net a clearance of its own, and then the larger of the two nets' clearances holds. A net is *short-covered* if the log has a measurement between it and each of its neighbours, at any of their pads. It's *open-covered* if measurements between its own pads join them all. The report lists each net that isn't both.

On a board with layers, a short line names each layer on which the two nets are neighbours, top first. One measurement covers them all.

      short to SDA on top in1 in2 bottom: measure J1.4 J1.3

A measurement counts even if the route never visits one of its pads, but the report then ends with a warning that names those pads.

## The picture
A net is green if it's covered for both shorts and opens, blue for shorts only, yellow for opens only and orange for neither. A short-covered net has a tick on each pad. A via is a ring with a dark centre. In a browser, point at copper to see its net, even under a line or a label, or at a dot to see its pad.

The route has a dot at each stop, and goes from white to violet. A dot is at most half as wide as its pad's shorter side, and a line and its arrowhead are as small for both of the pads that they join. An empty route file gives a picture with no lines.

A board with layers has a panel for each, top first. They all show the same area at the same scale, seen from above. A stop is in the top panel if its pad reaches that layer, and otherwise in the bottom one. Each panel joins its own stops, which keep their numbers and colours from the whole route.

Where nets overlap, as in a net tie, a short-covered net is drawn on top of one that isn't, so a tick only shows on green or blue. Otherwise the net whose name comes later is on top.

## The files
Words are separated by spaces or tabs, and a word that starts with `#` begins a comment. Lengths are in millimetres, and y points up. A size must be more than 0, but a clearance may be 0.

The **board** has a pad, a trace or a via on each line. A pad's X and Y are its centre, and no two pads have the same name. A trace has round ends and two or more points. A via is round, can't be probed and needs no open test.

    pad NAME NET round X Y DIAMETER
    pad NAME NET rect X Y WIDTH HEIGHT
    pad NAME NET oval X Y WIDTH HEIGHT
    trace NET WIDTH X Y X Y ...
    via NET X Y DIAMETER

A board is one plane, unless it lists 1 to 64 different layers, from top to bottom, once and before any copper. Then each trace must end with `on LAYER`. A pad or a via may end with that too, or with `on LAYER to LAYER`, in either order, for those two and every layer between. With neither, it goes through all the layers. A pad must reach the top or the bottom layer, but a via may be buried.

    layers top in1 in2 bottom
    pad J1.4 GND round 3 1.38 1.7
    trace GND 0.8 3 1.38 30 1.38 on in1
    via GND 30 1.38 0.6 on top to in1

A net can have its own clearance in place of `--clearance`, which is still required. Here the mains nets are tested for shorts across 2 mm:

    clearance LIVE 2
    clearance NEUTRAL 2

The line is `clearance NET MM`, and may stand anywhere in the board's file, even before `layers`. MM may be larger or smaller than `--clearance`, or 0, and applies to all of the net's copper on every layer. A gap of exactly MM counts. The net must have copper somewhere in the file, and can only have one such line. The picture's heading counts these nets, as in "at a clearance of 0.5 mm (2 nets have their own)".

Being neighbours goes both ways, so the larger clearance holds for both nets. A logic net that's 1 mm from LIVE isn't short-covered until the two are measured. And a clearance below `--clearance` only saves a measurement between two nets that both have one, such as a differential pair.

The **route** is the names of the pads that the probe visits, in order, with any number on a line.

The **log** has one measurement on each line, as the names of its two pads. Pads on two nets test for a short, and pads on one net test for an open. The log holds no readings, since coverage is about what was measured and not whether it passed. So a line with a third word is a bad line. So is a pad that's measured against itself, and a pad in the log or the route that isn't on the board.

A name can't have a hidden character, such as a zero-width space. It's printed as it's written, and has to be spelled one way throughout. If two nets' names differ but are canonically equivalent in Unicode, as É is to E with a combining accent, the line of copper that brings in the second is a bad line. The same goes for two pads and for two layers.

## Exit codes
The exit code is 0 even if nets still need a measurement. It's 1 for a bad line in a file, 2 for a bad argument or a file that can't be read, and 3 if the output couldn't be written. Nothing is saved and no report is printed after an error in the input. If the report is piped to a command that stops reading, such as `head`, the code can be 141.

`--out` is refused with 2 if it names one of the inputs. So is `--out x.svg > x.svg`, or the same with `>>`, since the picture would replace the report's file. `--out /dev/stdout` gives the picture and then the report.

## What's proved
`stet prove` shows that these hold for all inputs, in any run that doesn't panic or run out of memory. The next section lists what they leave out.

**Reading the files**
- A board that's accepted gives each net just the copper that its lines describe, with their centres, sizes, bends and layers. No line is skipped unless it's blank or a comment.
- An X or a Y is the number that's written, and is never rounded.
- A net has its own clearance exactly when a `clearance` line names it, and it's the one from that line. A board is refused if such a line names a net with no copper.
- If the file has a `layers` line, the board has those layers, in that order. All copper is on the board's layers, and every pad reaches the top or the bottom one.
- Every pad, trace and via belongs to exactly one net. Each pad has the name and the net on its line, and the board has no other pads.
- No two nets, no two pads and no two layers of an accepted board have canonically equivalent names.
- The route's stops and the log's measurements are those in their files, in order, with none added or dropped. A route is accepted exactly when all its pads are on the board, and a log when each line names two different pads that are.

**Coverage**
- Two nets are neighbours on a layer exactly when the gap between their copper on that layer is at most the larger of their clearances. A net's clearance is its own, or else `--clearance`. A pad or a via counts on every layer that it passes through. Gaps are compared exactly, with no rounding or overflow.
- If A is a neighbour of B on a layer, then B is a neighbour of A on that layer.
- Every net's coverage is worked out, once. It's short-covered exactly when the log has a measurement between it and each of its neighbours.
- No net is short-covered until it has been measured against every net whose copper comes within its clearance on a shared layer, whatever clearance that net has.
- A net is open-covered exactly when measurements between its own pads join them all, directly or in a chain.

**What's chosen for the report and the picture**
- A net is listed exactly when it isn't covered for both shorts and opens. It gets a line for each measurement that it needs.
- A net's short lines are for just its unmeasured neighbours, each with the layers on which the two are neighbours, top first.
- The chosen measurements are enough. Once they're in the log, every net is open-covered, and has been measured against each neighbour unless one of the two has no pad.
- Ticks are chosen for just the short-covered nets: one for every pad, on each layer that the pad is on. A net with no pads gets just one, on the highest layer of its first trace or via.
- In each panel's order of drawing, all of the nets that aren't short-covered come before any that is.
- The colour that's chosen for a net matches its coverage.
- Each layer has a panel, with every pad, trace and via on that layer, and none from another.
- Each stop is chosen for one panel, in order: the top one if its pad reaches that layer, and otherwise the bottom one.
- The picture and the report come from the same board, route, log and clearance that the command read. If it succeeds, it has handed the picture over to be saved, and has printed the report.

## What's only tested
`stet test --scripts` checks the rest on some inputs. The report and the picture are mostly compared with a plain model, on generated boards that have up to four layers or none, traces, vias, pads of each shape, nets without pads and nets with their own clearance.

**Reading the files**
- A file is split into lines at the right places, and a size or a clearance is the number that's written.
- The right boards are refused. The proofs say what an accepted board is like, but not that a good board, or a name that's no second spelling, is accepted.
- Just the hidden characters are kept out of names. Every character of Unicode is tried.
- Each file is read from the right argument, and bad input gets the right message and exit code.

**Writing out what was chosen**
- The report has the right text in the right order. That includes the pads, nets and layers that each line names, and the warning about pads that are off the route.
- Each panel really draws the ticks, colours and stops that were chosen for it, and the SVG keeps the short-covered nets on top.
- Everything lands in the right place in the SVG. Vias are rings, and the panels' titles, the labels and the counts in the heading are right.
- Each tick lies wholly on its own copper, and shows on no net that isn't short-covered.
- Dots, lines and arrowheads are small enough for pads of any size, and the pointer passes through lines and labels.
- The picture is saved whole or not at all, and never over an input or the file that the report is sent to.

**Whole runs**
- The example above runs as shown, and the reports and the pictures of all three examples stay as they are.
- A grid of 22,500 nets and 45,000 pads gets the right report, and so does a four-layer one of 20,000 nets.

## Limits
**Mistakes that get no warning**
- A log that's cut off in the middle of a pad's name can give a false tick. If `J1 U1.12` is cut to `J1 U1.1` and the board has that pad too, the wrong measurement counts.
- Names that differ in case, or only look alike, such as a Latin and a Greek A, are different names. So `Live` on one pad of LIVE makes a net of its own.
- If `--clearance` is given twice, the last one wins. Only the picture's heading says which was used.
- The board's design isn't checked. Nets whose copper touches or overlaps are neighbours like any others, and nothing has to join a net's copper on two layers.
- The command can't see where a pipe leads, so `--out x.svg | tee x.svg` can lose the report.

**What a board can have**
- Pads lie along the axes. There are no rotated pads, arcs or poured areas, so those have to be given as traces and pads that cover them. Give a pour as traces, since a `rect` is a pad that the report asks to probe.
- A number is never rounded, so one with more than six decimals is refused. So is one beyond a kilometre, which keeps the arithmetic exact.
- A net with no pads can't be probed. If it has neighbours, neither it nor they can ever be short-covered, and the report says why.

**What the picture can hide**
- Where nets overlap, the copper beneath is hidden, even if that's all of a net that still needs a measurement. The report lists it all the same.
- The route is drawn over the copper, so lines that cross a pad may cover it. So may a net's label, or the dot of a larger pad that overlaps it.
- A long label on a pad near the board's left or right edge can run off the page.

**Speed**

The grid of 22,500 nets takes about a second. The four-layer one takes under two, even if a few small nets have a clearance that reaches all the others. These layouts are slower.
- The time grows with the square of the number of pieces on a layer that lie above one another, or that are long parallel diagonals. 45,000 pads in one column take about 4 s for each layer that they're on, and 4,500 such diagonals about 18 s.
- A wide clearance costs time for each of its net's pieces, and each piece that they reach. On a four-layer board of 20,000 nets, a net of 5,000 vias takes about 1 s at 8 mm, 3 s at 50 mm, and 20 s if it reaches the whole board.
- Copper is searched and drawn once for each layer that it's on. So 45,000 pads that all go through 64 layers take about 20 s and 2.5 GB of memory, and make a picture of 1.3 GB.
