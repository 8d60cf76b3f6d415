#!/bin/sh
# Runs $PROGRAM on the largest lattice. It takes over 8 GiB of memory and about half a minute.
set -eu

folder=$(mktemp -d)
trap 'rm -r "$folder"' EXIT
"$PROGRAM" --size 1024 --schedule 250@1 --out "$folder/run" > "$folder/out"
grep -q "each with 536,870,912 A and 536,870,912 B" "$folder/out"
grep -q "^ *250 *0.1484 " "$folder/out"
[ -s "$folder/run/001-250K.png" ]
