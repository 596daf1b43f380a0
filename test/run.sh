#!/bin/sh
# Runs the built program, $PROGRAM, on real files and pipes. It starts in an empty folder.
set -eu

pack() { "$PROGRAM" pack --flat 1000 --climb 125 --regen 75 "$@"; }

printf '# one road\n1 10 11 0:5 100:5.5 200:5\n' > roads
pack roads -o net > report
grep -qx '1,200.000,3,2,0.500,225.000,0.000,225.000,0.000' report
pack - -o redirected < roads > report
cmp net redirected

# One line that's several times the size of a batch.
awk 'BEGIN {
  printf "1 1 2 0:0 5:0\n2 2 3"
  for (i = 0; i <= 2000000; i++) printf " %d:0.%d", i, i % 2
  printf "\n3 3 4 0:0 7:0\n"
}' | tee long_line | pack - -o long > report
grep -qx '2,2000000.000,2000001,2,100000.000,7000000.000,0.000,7000000.000,0.000' report
grep -q '^3,7.000,' report

# A mistake that comes several batches in is reported at its own line.
awk 'BEGIN {
  for (i = 1; i <= 600000; i++) printf "%d 1 2 0:0 5:0\r\n", i
  print "0 1 2 0:0 5:high"
}' > late
code=0
pack late -o never 2> errors || code=$?
[ "$code" = 1 ]
[ ! -e never ]
grep -q '^roadclimb: line 600001, column 11: ' errors

# A cut is noticed on either side of a batch's end, and in a line that's longer than a batch.
cp net before
is_cut_short() {
  code=0
  pack "$1" -o net > report 2> errors || code=$?
  [ "$code" = 1 ]
  [ ! -s report ]
  grep -q "^roadclimb: line $2, .* cut short$" errors
  cmp net before
}

for size in 4194303 4194304 4194305 8388608; do
  head -c "$size" late > cut
  line=$(($(wc -l < cut) + 1))
  is_cut_short cut "$line"
  cat cut | is_cut_short - "$line"
done

head -c 9000000 long_line | is_cut_short - 2

# Several batches of comments are still no roads.
code=0
sed 's/^/# /' late | pack - -o net 2> errors || code=$?
[ "$code" = 1 ]
grep -q 'no roads' errors
cmp net before

# A road with very many breakpoints isn't measured again each time that it's driven.
pack long_line -o bends --step 0.001 --tolerance 0.001 > report
grep -q '^2,2000000.000,2000001,2000001,' report
drive() { "$PROGRAM" drive --battery 1000 --charge 1000 "$@"; }
awk 'BEGIN { print "start 2"; for (i = 0; i < 1000000; i++) print "road 2" }' > laps
code=0
drive bends laps > report 2> errors || code=$?
[ "$code" = 4 ]

# Each pass costs 14,500,000 Wh and recovers 7,500,000, except the first, which starts full.
[ "$(tail -n 1 report)" = '2,2,2000000000000.000,-7000014999000.000,-7000007499000.000' ]

{ drive bends laps 2> errors || echo $? > code; } | head -n 1 > report
[ "$(cat code)" = 141 ]
[ ! -s errors ]
