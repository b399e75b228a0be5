#!/bin/sh
# Runs the built program, $PROGRAM, with the picture and the report sent to the same place.
set -eu

printf 'pad a A round 0 0 1\npad b B round 1.2 0 1\n' > board
: > empty
run() { "$PROGRAM" board empty empty --clearance 0.5 --out "$1"; }

# A file that takes the report can't take the picture too, and is left as the shell left it.
refusal="netcover: --out is the file that the report is sent to"
code=0; run x.svg > x.svg 2> error || code=$?
[ "$code $(cat error)" = "2 $refusal" ]
[ ! -s x.svg ]

echo older > x.svg
code=0; run x.svg >> x.svg 2> error || code=$?
[ "$code $(cat error)" = "2 $refusal" ]
[ "$(cat x.svg)" = older ]

# However --out and the redirection are spelled, the command either keeps the report or refuses.
run picture > report
cat picture report > both
mkdir folder
ln -s . here
ln -s file link
ln -s link link_to_link
ln -s /dev/stdout stream

# check OUT WANTED: runs with standard output sent to `file`, and compares what that then holds.
check() {
  for target in file link; do
    for how in '>' '>>'; do
      rm -f file hard
      : > file
      ln file hard
      code=0; eval 'run "$1"' "$how" "$target" '2> error 3>&1' || code=$?
      if [ "$2" = refused ]; then
        [ "$code $(cat error)" = "2 $refusal" ] && [ ! -s file ] && [ ! -s hard ] && continue
      else
        [ "$code" = 0 ] && [ ! -s error ] && cmp -s "$2" file && continue
      fi

      echo "--out $1 $how $target: wanted $2, but it exited with $code and left $(wc -c < file) bytes"
      exit 1
    done
  done
}

for out in file ./file "$PWD/file" folder/../file here/file hard; do check "$out" refused; done
for out in /dev/stdout /dev/fd/1 /dev/fd/3 stream link link_to_link; do check "$out" both; done
for out in x.svg folder/file /dev/null; do check "$out" report; done
cmp picture x.svg
cmp picture folder/file

# What isn't a file has nothing to replace.
run /dev/null > /dev/null
run /dev/stdout | cmp both -
run x.svg | cmp report -
mkfifo pipe
cat pipe > piped &
run pipe > pipe
wait
cmp both piped
