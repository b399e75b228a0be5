#!/bin/sh
# Runs the built program, $PROGRAM, on a very large board without layers.
set -eu

# A grid of nets, each with two pads and a trace, and 0.2 mm from the nets on its four sides. The
# log has every measurement but the one between the first two nets.
side=150
awk -v side="$side" 'BEGIN {
  for (row = 0; row < side; row++) for (column = 0; column < side; column++) {
    net = "N" row "_" column; x = column * 2.2; y = row * 1.2
    printf "pad %s.1 %s rect %.1f %.1f 0.8 1\n", net, net, x, y > "board"
    printf "pad %s.2 %s rect %.1f %.1f 0.8 1\n", net, net, x + 1.2, y > "board"
    printf "trace %s 0.2 %.1f %.1f %.1f %.1f\n", net, x, y, x + 1.2, y > "board"
    print net ".1", net ".2" > "route"
    print net ".1", net ".2" > "log"
    if (row > 0) print net ".1", "N" (row - 1) "_" column ".2" > "log"
    if (column > 0 && net != "N0_1") print "N" row "_" (column - 1) ".1", net ".1" > "log"
  }
}'
"$PROGRAM" board route log --clearance 0.2 --out large.svg > report
diff - report <<'END'
2 of 22,500 nets still need a measurement:
N0_0
  short to N0_1: measure N0_0.1 N0_1.1
N0_1
  short to N0_0: measure N0_1.1 N0_0.1
END
[ "$(grep -c 'class="short-covered"' large.svg)" = $((side * side - 2)) ]
