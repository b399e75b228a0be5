#!/bin/sh
# Runs the built program, $PROGRAM, with the picture and the report sent to the same place.
set -eu

printf 'pad a A round 0 0 1\npad b B round 1.2 0 1\n' > board
run() { "$PROGRAM" board /dev/null /dev/null --clearance 0.5 --out "$1"; }

# A file that takes the report can't take the picture too, and is left as the shell left it.
refusal="netcover: --out is the file that the report is sent to"
code=0; run x.svg > x.svg 2> error || code=$?
[ "$code $(cat error)" = "2 $refusal" ]
[ ! -s x.svg ]

echo older > x.svg
code=0; run x.svg >> x.svg 2> error || code=$?
[ "$code $(cat error)" = "2 $refusal" ]
[ "$(cat x.svg)" = older ]
