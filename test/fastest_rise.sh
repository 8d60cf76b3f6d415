#!/bin/sh
# An even mix separates a little below the critical point, since the crystal is small. With no
# attraction, it doesn't separate.
set -eu

"$PROGRAM" --size 16 --schedule 400:160:40 > out
grep -q "separated fastest between 280 K and 240 K" out
grep -q "start to separate at 314.1 K" out
"$PROGRAM" --size 16 --attraction 0 --sweeps 5 | grep "no clear point of separation"
