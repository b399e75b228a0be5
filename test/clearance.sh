#!/bin/sh
# Runs the built program, $PROGRAM, on a very large board where a few nets have a wide clearance.
set -eu

# A four-layer grid of 20,000 nets, 3 mm apart. Each has a 1 mm pad through every layer, with a via
# in it, so none are neighbours at 0.5 mm. The widest clearance is the largest that there can be.
awk 'BEGIN {
  own["N10_10"] = 2; own["N100_20"] = 8; own["N60_80"] = 50; own["N124_159"] = 1000000
  for (wide in own) print "clearance", wide, own[wide] > "board"
  print "layers top in1 in2 bottom" > "board"
  for (row = 0; row < 125; row++) for (column = 0; column < 160; column++) {
    net = "N" row "_" column
    print "pad", net ".1", net, "round", column * 3, row * 3, 1 > "board"
    print "via", net, column * 3, row * 3, 0.6 > "board"
    for (wide in own) {
      split(substr(wide, 2), at, "_")
      if (net == wide || 9 * ((row - at[1]) ^ 2 + (column - at[2]) ^ 2) > (own[wide] + 1) ^ 2) continue
      print net ".1", wide ".1" > "pairs"
      print wide ".1", net ".1" > "pairs"
    }
  }
}'
sort -u pairs > wanted

# With an empty log, the report asks for just those pairs, under both of their nets.
"$PROGRAM" board /dev/null /dev/null --clearance 0.5 --out large.svg > report
sed -n 's/^  short to .* on top in1 in2 bottom: measure //p' report | sort | diff wanted -
[ "$(wc -l < report)" = $((1 + 20000 + $(wc -l < wanted))) ]
grep -q '>0 of 20000 short-covered at a clearance of 0.5 mm (4 nets have their own), and' large.svg

# They're enough.
"$PROGRAM" board wanted wanted --clearance 0.5 --out large.svg > report
[ "$(cat report)" = "Every net is covered for shorts and opens." ]
