#!/bin/sh
# Runs the built program, $PROGRAM, on the examples. Their reports and pictures are pinned, so that
# they can't change unnoticed.
set -eu
project=$(dirname "$0")/..

# check FOLDER CLEARANCE CHECKSUM: leaves the example's picture in example.svg.
check() {
  folder=$project/$1
  "$PROGRAM" "$folder/board.txt" "$folder/route.txt" "$folder/log.txt" -c "$2" -o example.svg > report
  diff "$folder/report.txt" report
  [ "$(cksum < example.svg)" = "$3" ]
}

check example/small 0.5 "2221301400 4224"

check example 1 "3422418575 16694"
[ "$(grep -c 'class="short-covered"' example.svg)" = 4 ]

check example/layered 1 "503649239 15941"
[ "$(grep -c 'class="layer"' example.svg)" = 4 ]

# README.md's first five indented blocks are the small example's files, its commands and its report.
awk '/^    / { if (!is_inside) count++; is_inside = 1; print substr($0, 5) > ("block" count); next }
  { is_inside = 0 }' "$project/README.md"
diff "$project/example/small/board.txt" block1
diff "$project/example/small/route.txt" block2
diff "$project/example/small/log.txt" block3

mkdir tmp
ln -s "$PROGRAM" tmp/main
ln -s "$project/example" example
grep -vx 'stet build' block4 | sh > report
diff block5 report
