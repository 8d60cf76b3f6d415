#!/bin/sh
# What --film may cost $PROGRAM in time and memory. It takes a minute or two.
set -eu

folder=$(mktemp -d)
trap 'rm -r "$folder"' EXIT

env time -f %e -o "$folder/without" "$PROGRAM" > /dev/null
env time -f %e -o "$folder/with" "$PROGRAM" --film > /dev/null
echo "$(cat "$folder/with") s with --film, and $(cat "$folder/without") s without"
awk "BEGIN { exit !($(cat "$folder/with") <= 2 * $(cat "$folder/without")) }"

# The largest film, with every option that costs memory.
env time -f %M -o "$folder/kib" \
  "$PROGRAM" --film --size 512 --schedule 300@0,300@0 --compare --out "$folder/run" > "$folder/out"
grep -q "0.90      64      64  0.9787  0.9787  0.9787" "$folder/out"
echo "$(cat "$folder/kib") KiB"
[ "$(cat "$folder/kib")" -le $((5 * 1024 * 1024)) ]
