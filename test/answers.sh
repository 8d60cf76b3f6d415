#!/bin/sh
# A seed always gives the same table, CSV and pictures, so that a user can repeat an old run.
set -eu
. "$(dirname "$0")/checksum.sh"

check 386271887 --size 3 --schedule 500:0:250
check 4078366279 --size 7 --attraction 0 --schedule 0@50 --seed 0
check 908944163 --size 16 --attraction 0.001 --schedule 1000000@20,0.02@20
check 947684977 --size 23 --fraction 0.99 --schedule 100@50,30@50,0@50,900@50
check 2520783583 --size 32 --schedule 360:240:10 --sweeps 20
check 2769194561 --size 64 --fraction 0.3 --schedule 500:100:20,0 --sweeps 3
check 3351807448 --size 65 --fraction 0.1 --schedule 150@20 --seed 18446744073709551615
check 1598887614 --size 127 --fraction 0.0001 --schedule 300@0,300@3
check 3289219616 --size 250 --fraction 0.4 --schedule 400,200 --sweeps 1
