#!/bin/sh
# Size 256 has an eighth of size 512's sites, so --film gets an eighth of 5 GiB. slow/film.sh runs the
# largest film, and times the default one.
set -eu

env time -f %M -o kib "$PROGRAM" --film --size 256 --schedule 300@0,300@1 > /dev/null
echo "$(cat kib) KiB at size 256"
[ "$(cat kib)" -le $((640 * 1024)) ]
