#!/bin/sh
# Runs the built program, $PROGRAM, on the examples. Their reports and pictures are pinned, so that
# they can't change unnoticed.
set -eu
project=$(dirname "$0")/..

# check FOLDER CLEARANCE CHECKSUM: leaves the example's picture in example.svg.
check() {
  folder=$project/$1
  "$PROGRAM" "$folder/board.txt" "$folder/route.txt" "$folder/log.txt" -c "$2" -o example.svg > report
  diff "$folder/report.txt" report
  [ "$(cksum < example.svg)" = "$3" ]
}

check example 1 "3422418575 16694"
[ "$(grep -c 'class="short-covered"' example.svg)" = 4 ]

check example/layered 1 "503649239 15941"
[ "$(grep -c 'class="layer"' example.svg)" = 4 ]
