#!/bin/sh
# Runs the built program, $PROGRAM, on very large layered boards.
set -eu

# A four-layer grid of 20,000 nets. Each has a pad on the top and one on the bottom, which a via and
# a trace on every layer join. The pads are 0.2 mm from those above and below them. On in1 a trace
# comes as close to the next net's via, and on in2 one passes under that net's pad. The log has every
# measurement but the two between the first net and its neighbours.
awk 'BEGIN {
  print "layers top in1 in2 bottom" > "board"
  for (row = 0; row < 125; row++) for (column = 0; column < 160; column++) {
    net = "N" row "_" column; x = column * 3; y = row * 1.2
    printf "pad %s.1 %s rect %.1f %.1f 0.6 1 on top\n", net, net, x - 1, y > "board"
    printf "pad %s.2 %s rect %.1f %.1f 0.6 1 on bottom\n", net, net, x - 1, y > "board"
    printf "via %s %.1f %.1f 0.6\n", net, x, y > "board"
    printf "trace %s 0.2 %.1f %.1f %.1f %.1f on top\n", net, x, y, x - 1, y > "board"
    printf "trace %s 0.2 %.1f %.1f %.1f %.1f on in1\n", net, x, y, x + 2.4, y > "board"
    printf "trace %s 0.2 %.1f %.1f %.1f %.1f on in2\n", net, x, y, x + 2, y > "board"
    printf "trace %s 0.2 %.1f %.1f %.1f %.1f on bottom\n", net, x, y, x - 1, y > "board"
    print net ".1", net ".2" > "route"
    print net ".1", net ".2" > "log"
    if (row > 0 && net != "N1_0") print net ".1", "N" (row - 1) "_" column ".2" > "log"
    if (column > 0 && net != "N0_1") print "N" row "_" (column - 1) ".1", net ".1" > "log"
  }
}'
"$PROGRAM" board route log --clearance 0.2 --out large.svg > report
diff - report <<'END'
3 of 20,000 nets still need a measurement:
N0_0
  short to N0_1 on in1: measure N0_0.1 N0_1.1
  short to N1_0 on top bottom: measure N0_0.1 N1_0.1
N0_1
  short to N0_0 on in1: measure N0_1.1 N0_0.1
N1_0
  short to N0_0 on top bottom: measure N1_0.1 N0_0.1
END
[ "$(grep -c 'class="via"' large.svg)" = $((4 * 20000)) ]
[ "$(grep -c 'class="short-covered"' large.svg)" = $((2 * (20000 - 3))) ]

# The most layers that a board can have.
names=$(seq -s ' ' 1 64)
printf 'layers %s\npad a A round 0 0 1\npad b B round 1 0 1\n' "$names" > board
"$PROGRAM" board /dev/null /dev/null --clearance 0 --out deep.svg > report
grep -qx "  short to B on $names: measure a b" report
[ "$(grep -c 'class="layer"' deep.svg)" = 64 ]
