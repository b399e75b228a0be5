# netcover

Shows which nets of a printed circuit board a flying-probe program really tests for shorts and opens. It saves an SVG of the board, and prints the nets that still need a measurement.

    stet build
    tmp/main example/board.txt example/route.txt example/log.txt --clearance 1 --out tmp/board.svg

The report begins like this, and example/report.txt has all of it:

    7 of 9 nets still need a measurement:
    ANODE
      short to LED: measure R3.2 U1.7
      open: measure R3.2 D1.A

Two nets are *neighbours* if the gap between their copper is at most the clearance, which is in millimetres. A net is *short-covered* if the log has a measurement between it and each of its neighbours, at any of their pads. It's *open-covered* if measurements between its own pads join them all.

In the picture, a net is green if it's covered for both, blue for shorts only, yellow for opens only and orange for neither. A short-covered net has a tick on each pad. The route has a dot at each stop, and goes from white to violet. In a browser, point at copper to see its net, or at a dot to see its pad.

The exit code is 0 even if nets still need a measurement. It's 1 for a bad line in a file, 2 for a bad argument or a file that can't be read, and 3 if the output couldn't be written.

## The files
Words are separated by spaces or tabs, and a word that starts with `#` begins a comment. Lengths are in millimetres, with up to six decimals, and y points up.

The **board** has a pad or a trace on each line. A pad's X and Y are its centre, and no two pads have the same name. A trace has round ends and two or more points.

    pad NAME NET round X Y DIAMETER
    pad NAME NET rect X Y WIDTH HEIGHT
    pad NAME NET oval X Y WIDTH HEIGHT
    trace NET WIDTH X Y X Y ...

The **route** is the names of the pads that the probe visits, in order, with any number on a line.

The **log** has one measurement on each line, as the names of its two pads. Pads on two nets test for a short, and pads on one net test for an open.

## What's proved
For every board, clearance and log, once they've been read:
- Every net is assessed, and it's short-covered exactly when the log has a measurement between it and each of its neighbours. Its list of unmeasured neighbours is exact too.
- The search for neighbours finds just the nets that comparing every pad and trace with every other would. The test of whether two shapes are within the clearance is proved to be symmetric and never to overflow, but that it measures the right distance is only tested.
- If A is a neighbour of B, then B is a neighbour of A.
- Every pad and trace belongs to exactly one net, and adding a pad never moves another.
- A route or a log that's accepted names only pads that are on the board.

## What's only tested
- The distance between two shapes, against a numerical search for their closest points.
- Open coverage, which nets are printed, and which are ticked and how they're coloured, against a plain model on generated boards.
- That making the printed measurements leaves nothing to measure, where every net has a pad.
- Reading the files, where things are drawn, and that the picture is saved whole or not at all.
- A board of 22,500 nets and 45,000 pads, which takes about a second.
