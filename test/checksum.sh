# A helper for answers.sh and slow/study.sh, which read it in with `.`.

folder=$(mktemp -d)
trap 'rm -r "$folder"' EXIT

# check CHECKSUM OPTION... times a run of $PROGRAM. It ends the script unless the run's output,
# clumping.csv and pictures have that checksum.
check() {
  expected=$1
  run="$folder/$expected"
  shift
  env time -f '%e s, %M KiB' "$PROGRAM" "$@" --out "$run" > "$run.txt"
  found=$(cat "$run.txt" "$run/clumping.csv" "$run"/*.png | cksum | cut -d' ' -f1)
  [ "$found" = "$expected" ] || { echo "the results have changed for $*"; exit 1; }
}
