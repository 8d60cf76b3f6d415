#!/bin/sh
# Has $PROGRAM judge the largest film, with every option that costs memory. It takes a minute or two.
set -eu

folder=$(mktemp -d)
trap 'rm -r "$folder"' EXIT
env time -f %M -o "$folder/kib" \
  "$PROGRAM" --film --size 512 --schedule 300@0,300@0 --compare --out "$folder/run" > "$folder/out"
grep -q "0.90      64      64  0.9787  0.9787  0.9787" "$folder/out"
echo "$(cat "$folder/kib") KiB"
[ "$(cat "$folder/kib")" -le $((5 * 1024 * 1024)) ]
