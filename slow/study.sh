#!/bin/sh
# Times $PROGRAM on the study that it was tuned for, and checks that the results haven't changed.
set -eu

folder=$(mktemp -d)
trap 'rm -r "$folder"' EXIT

check() {
  expected=$1
  run="$folder/$expected"
  shift
  env time -f '%e s, %M KiB' "$PROGRAM" "$@" --attraction 12 --out "$run" > "$run.txt"
  found=$(cat "$run.txt" "$run/clumping.csv" "$run"/*.png | cksum | cut -d' ' -f1)
  [ "$found" = "$expected" ] || { echo "the results have changed for $*"; exit 1; }
}

check 1744518846 --size 32 --schedule 360:240:10 --sweeps 2000
check 3736038254 --size 64 --fraction 0.3 --schedule 500:100:20,0 --sweeps 200
check 1710403893 --size 250 --fraction 0.4 --schedule 400:200:50 --sweeps 10
