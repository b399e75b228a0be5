# netcover

Shows which nets of a printed circuit board a flying-probe program really tests for shorts and opens. It saves an SVG of the board, and prints the nets that still need a measurement.

    stet build
    tmp/main example/board.txt example/route.txt example/log.txt --clearance 1 --out tmp/board.svg

The report begins like this, and example/report.txt has all of it:

    7 of 9 nets still need a measurement:
    ANODE
      short to LED: measure R3.2 U1.7
      open: measure R3.2 D1.A

Two nets are *neighbours* if the gap between their copper is at most the clearance, which is in millimetres. A net is *short-covered* if the log has a measurement between it and each of its neighbours, at any of their pads. It's *open-covered* if measurements between its own pads join them all.

In the picture, a net is green if it's covered for both, blue for shorts only, yellow for opens only and orange for neither. A short-covered net has a tick on each pad. The route has a dot at each stop, and goes from white to violet. In a browser, point at copper to see its net, or at a dot to see its pad.

The exit code is 0 even if nets still need a measurement. It's 1 for a bad line in a file, 2 for a bad argument or a file that can't be read, and 3 if the output couldn't be written. If the report is piped to a command that stops reading, such as `head`, it can be 141.

## The files
Words are separated by spaces or tabs, and a word that starts with `#` begins a comment. Lengths are in millimetres, with up to six decimals, and y points up.

The **board** has a pad or a trace on each line. A pad's X and Y are its centre, and no two pads have the same name. A trace has round ends and two or more points.

    pad NAME NET round X Y DIAMETER
    pad NAME NET rect X Y WIDTH HEIGHT
    pad NAME NET oval X Y WIDTH HEIGHT
    trace NET WIDTH X Y X Y ...

The **route** is the names of the pads that the probe visits, in order, with any number on a line.

The **log** has one measurement on each line, as the names of its two pads. Pads on two nets test for a short, and pads on one net test for an open.

## What's proved
These hold for all inputs, in any run that doesn't panic or run out of memory.

**Reading the files**

Splitting a file into lines is only tested, and these start from its lines.
- A board that's accepted gives each net just the copper that its lines describe, with their centres, sizes and bends. No line is skipped unless it's blank or a comment. Which boards are refused is only tested.
- A length is just the decimal number that Stet's library reads from its word, and one up to a kilometre is never rounded.
- Every pad and trace belongs to exactly one net. Each pad has the name and the net on its line, the board has no other pads, and adding one never moves another.
- The route's stops and the log's measurements are those in their files, in order, with none added or dropped. A route is accepted exactly when all its pads are on the board, and a log when each line names two different pads that are.

**Coverage**
- Two nets are neighbours exactly when some point of one's copper is within the clearance of some point of the other's. That's stated for points with rational coordinates, and with none of the code's distance formulas, which never overflow.
- If A is a neighbour of B, then B is a neighbour of A.
- Every net is assessed, once. It's short-covered exactly when the log has a measurement between it and each of its neighbours, and its list of unmeasured neighbours is exact too.
- A net is open-covered exactly when measurements between its own pads join them all, directly or in a chain.

**The report and the picture**
- The report lists a net exactly when it isn't covered for both shorts and opens, and has a line for each measurement that it needs. The wording of the lines, and joining them into one text, are only tested.
- Once those measurements are added to the log, every net is open-covered, and has been measured against each neighbour unless one of the two has no pad.
- The nets that are chosen for ticks are just the short-covered ones. Each gets a tick for every pad, and at least one, and no tick is chosen for another net's copper. The kind of colour that's chosen for a net matches its coverage. Where a tick lands, and writing the ticks and colours into the SVG, are only tested.
- The command assesses the board and the log that it read, at the clearance that it was given. The picture and the report are made from that assessment, with the same board, clearance, route and log. If it succeeds, it has passed the picture to be saved, and has printed the report. That each file is read from the right argument, and the saving itself, are only tested.

## What's only tested
Most of these are compared with a plain model, on generated boards that have traces, pads of each shape and nets without pads.
- The report's text and order, and its warning about pads that are off the route.
- The SVG: where the copper and the route are drawn, that each tick lies wholly on its own copper, the colours, the labels and the counts in the heading.
- Line breaks, names with hidden characters, the messages and exit codes for bad input, and that the picture is saved whole or not at all, and never over an input.
- A grid of 22,500 nets and 45,000 pads, which takes about a second. NOTES.md has the layouts that are slower.
