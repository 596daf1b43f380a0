#!/bin/sh
# Runs the built program, $PROGRAM, on real files and pipes. It starts in an empty folder.
set -eu

pack() { "$PROGRAM" pack --flat 1000 --climb 125 --regen 75 "$@"; }

printf '# one road\n1 10 11 0:5 100:5.5 200:5\n' > roads
pack roads -o net > report
grep -qx '1,200.000,3,2,0.500,225.000,0.000,225.000,0.000' report
pack - -o redirected < roads > report
cmp net redirected

# However the samples arrive, they aren't written over.
cp roads original
keeps_the_samples() {
  code=0
  pack "$1" -o roads 2> errors || code=$?
  [ "$code" = 2 ]
  grep -q 'would overwrite' errors
  cmp roads original
}

keeps_the_samples - < roads
keeps_the_samples - <> roads
cat roads | keeps_the_samples -
{ read -r _ && keeps_the_samples -; } < roads

# The network isn't mixed with the report.
code=0
pack roads -o /dev/stdout > mixed 2> errors || code=$?
[ "$code" = 2 ]
[ ! -s mixed ]
grep -q 'is also where the report goes' errors

# A network that's named by a descriptor can't be replaced all at once, so it's left as it is. The
# limit on a file's size stands in for a full disk.
seq 2000 | awk '{ print $1, $1, $1 + 1, "0:" $1 % 97, "100:" ($1 + 1) % 97 }' > chain
pack chain -o held > report
cp held before
keeps_the_network() {
  code=0
  (trap '' XFSZ; ulimit -f 1; pack chain -o "$1" > report 2> errors) || code=$?
  cmp held before
  [ "$code" = 2 ]
  [ ! -s report ]
  grep -q "give the file's own name" errors
}

keeps_the_network /dev/fd/3 3<> held
keeps_the_network /dev/stdin < held

# The report can be had without the file.
pack roads -o /dev/null > report
grep -q '^1,200.000,' report

# One line that's several times the size of a batch.
awk 'BEGIN {
  printf "1 1 2 0:0 5:0\n2 2 3"
  for (i = 0; i <= 2000000; i++) printf " %d:0.%d", i, i % 2
  printf "\n3 3 4 0:0 7:0\n"
}' | tee long_line | pack - -o long > report
grep -qx '2,2000000.000,2000001,2,100000.000,7000000.000,0.000,7000000.000,0.000' report
grep -q '^3,7.000,' report

# A mistake that comes several batches in is reported at its own line.
awk 'BEGIN {
  for (i = 1; i <= 600000; i++) printf "%d 1 2 0:0 5:0\r\n", i
  print "0 1 2 0:0 5:high"
}' > late
code=0
pack late -o never 2> errors || code=$?
[ "$code" = 1 ]
[ ! -e never ]
grep -q '^roadclimb: line 600001, column 11: ' errors

# A cut is noticed on either side of a batch's end, and in a line that's longer than a batch.
cp net before
is_cut_short() {
  code=0
  pack "$1" -o net > report 2> errors || code=$?
  [ "$code" = 1 ]
  [ ! -s report ]
  grep -q "^roadclimb: line $2, .* cut short$" errors
  cmp net before
}

for size in 4194303 4194304 4194305 8388608; do
  head -c "$size" late > cut
  line=$(($(wc -l < cut) + 1))
  is_cut_short cut "$line"
  cat cut | is_cut_short - "$line"
done

head -c 9000000 long_line | is_cut_short - 2

# Several batches of comments are still no roads.
code=0
sed 's/^/# /' late | pack - -o net 2> errors || code=$?
[ "$code" = 1 ]
grep -q 'no roads' errors
cmp net before

# Output that can't be written is an error, for both commands.
ln -s circular circular
code=0
pack roads -o circular 2> errors || code=$?
[ "$code" = 3 ]
code=0
pack roads -o net > /dev/full 2> errors || code=$?
[ "$code" = 3 ]
code=0
"$PROGRAM" unpack net > /dev/full 2> errors || code=$?
[ "$code" = 3 ]

# A reader that stops early ends either command quietly, and the network has been saved by then.
head -n 50000 late > many
{ pack many -o early 2> errors || echo $? > code; } | head -n 1 > report
[ "$(cat code)" = 141 ]
[ ! -s errors ]
rm code
{ "$PROGRAM" unpack early 2> errors || echo $? > code; } | head -n 1 > listing
[ "$(cat code)" = 141 ]
[ ! -s errors ]
grep -q '^truck ' listing

# drive's verdict comes after its rows, and lost rows matter more than a trip that fails.
drive() { "$PROGRAM" drive --battery 1000 --charge 1000 "$@"; }
printf 'start 10\nroad 1\n' > trip
drive net trip > both 2>&1
[ "$(sed -n 2p both)" = '1,11,200.000,737.500,737.500' ]
[ "$(sed -n 3p both)" = 'lowest charge: 737.500 Wh, on road 1' ]
code=0
drive net trip --reserve 1000 > /dev/full 2> errors || code=$?
[ "$code" = 3 ]

# So does a lost verdict. A lost summary is an error too, though the network has been saved by then.
for reserve in 0 1000; do
  code=0
  drive net trip --reserve "$reserve" > report 2> /dev/full || code=$?
  [ "$code" = 3 ]
done
code=0
pack roads -o unreported > report 2> /dev/full || code=$?
[ "$code" = 3 ]
cmp net unreported

# A road with very many breakpoints isn't measured again each time that it's driven.
pack long_line -o bends --step 0.001 --tolerance 0.001 > report
grep -q '^2,2000000.000,2000001,2000001,' report
awk 'BEGIN { print "start 2"; for (i = 0; i < 1000000; i++) print "road 2" }' > laps
code=0
drive bends laps > report 2> errors || code=$?
[ "$code" = 4 ]

# Each pass costs 14,500,000 Wh and recovers 7,500,000, except the first, which starts full.
[ "$(tail -n 1 report)" = '2,2,2000000000000.000,-7000014999000.000,-7000007499000.000' ]

rm code
{ drive bends laps 2> errors || echo $? > code; } | head -n 1 > report
[ "$(cat code)" = 141 ]
[ ! -s errors ]
