#!/bin/sh
# A run's pictures sort by name into the order of its stages, and a later run won't join them.
set -eu
export LC_ALL=C

complain() {
  echo "$1"
  failed=1
}

check() {
  digits=$1
  schedule=$2
  rm -rf film left
  "$PROGRAM" --size 3 --schedule "$schedule" --sweeps 1 --out film > /dev/null
  ls film | grep -v clumping.csv > sorted
  awk -F, -v format="%0${digits}d-%sK.png\n" 'NR > 1 { printf format, $1, $2 }' \
    film/clumping.csv > stages
  cmp -s sorted stages || complain "the pictures of $schedule don't sort as its stages do"

  mkdir left
  cp "film/$(head -n 1 sorted)" left
  if "$PROGRAM" --size 3 --schedule 300@1 --out left > /dev/null; then
    complain "a run was saved beside a picture of $schedule"
  fi
}

failed=0
check 3 300
check 3 100:1:1
check 3 999:1:1
check 4 300@0,1:500:1,499:0.5:1
check 4 1000:1:1
for name in 0001-1000K.png 0101-900K.png 1000-1K.png; do
  [ -s "film/$name" ] || complain "there's no $name"
done

# A side view is named and padded like its stage's picture.
"$PROGRAM" --film --size 3 --schedule 1000:1:1 --sweeps 1 --out judged > /dev/null
ls judged | sed -n 's/^side-//p' | cmp -s - stages || complain "the side views are misnamed"
exit $failed
