# Reviews

## 2027-01-09, at da680d5
**No bug found.**

### What was tried
- About 20,000 random networks and 79,000 trips, against an exact model written for this review. Ids,
  lengths, heights, rates, steps and charges leaned to their limits, and trips used the network's truck and
  others. No road was cheaper than its samples, no printed charge was too high, and `needs` was exact to
  0.001 Wh. As many forged files with a right checksum crashed neither `unpack` nor `drive`.
- Odd text and options: CR LF, stray CRs, NUL, UTF-16, a byte order mark that arrives a byte at a time,
  `01` beside `1`, `1,000`, numbers that overflow, the same input twice, and each output piped back in.
- Files: `--out` through symbolic and hard links, or as a pipe or a folder; a survey replaced or emptied
  while it's read; a network cut at every byte; a save that's killed or has no room; and two `pack`s racing
  while `drive` reads. No samples were lost, and the network was always the whole old one or the whole new one.
- Size: roads of 4 million samples shaped against the breakpoint search, 2 million roads at one junction,
  lines of 100 MB, and a trip of 5 million lines. None took over 3 seconds or 900 MB.

### For the owner to decide
These are the gaps that README.md and NOTES.md name, and one that they don't. Each was tried. The rates
are `--flat 1000 --climb 125 --regen 75` unless others are given.

1. **`drive` can ignore `--regen` without saying so.** Pack these roads with `--regen 0`:

       1 1 2 0:700 10000:100
       2 2 3 0:100 10000:400

   Drive `start 1`, `road 1`, `road 2` with `--battery 100000 --charge 20000 --regen 75`. The 600 m descent
   recovers nothing, so the trip fails and `needs 57500.000 Wh`, just as it does without the option. Packed
   with `--regen 75`, it passes and needs 12,500 Wh. Any truck with a higher regen ÷ climb than the
   network's can lose some recovery in this way. It's on the safe side, and is NOTES.md's open question.
   But the ticket asks for the trip to be worked out for that truck, and a dispatcher who turns down a
   good trip sees no hint that packing again would pass it. Should `drive` say when it has held back?
2. **A trip that's cut just after a line ending can pass.** On those roads packed with `--regen 75`, and
   with the same battery, `start 1`, `road 1`, `road 2`, `road 2`, `road 1` falls to -65,000 Wh and exits
   with 4. Its first three lines exit with 0. A survey that's cut like that replaces the network with the
   roads that arrived. Both are documented. Is a closing line worth requiring?
3. **An estimate for part of a road can be too low.** `0:0 100:1 200:0 300:0` is stored as one level stretch
   of 350 Wh, though its first third takes 225 Wh. `drive` isn't affected, but on-board code that reads the
   file could be. This is documented.
4. **One bad end sample can inflate a road, and `pack` still succeeds.** A level road of 100 m that's
   surveyed 50 m above the two others at its junction gets 75 m of hidden climbing, and takes 10,100 Wh one
   way for a real 100 Wh. The report shows it, but the summary names only the worst such end. Should a move
   beyond some limit be refused?
5. **A verdict that can't be written isn't an error.** With standard error on a full disk, `drive` loses its
   `lowest charge` and `needs` lines, and `pack` its summary, yet both exit with 0. README.md gives 3 "if the
   output can't be written", which may only mean the rows. The exit code still says that the trip passed.

## 2027-01-09, at 3babf75
**One bug, which takes an unusual `--out`.** No wrong height, energy or verdict was found. The rates are
`--flat 1000 --climb 125 --regen 75` unless others are given.

### Bug: a failed save to `/dev/fd/N` destroys the old network
A script may hold the network open, as for a lock, and name it by its descriptor. In bash, with a limit
on a file's size standing in for a full disk:

    R='--flat 1000 --climb 125 --regen 75'
    seq 2000 | awk '{ print $1, $1, $1 + 1, "0:" $1 % 97, "100:" ($1 + 1) % 97 }' > roads
    tmp/main pack roads -o net $R > /dev/null
    (trap '' XFSZ; ulimit -f 1; tmp/main pack roads -o /dev/fd/3 $R 3<> net)
    tmp/main unpack net

- **Right answer:** `pack` fails or refuses that `--out`, and `net` is as it was. NOTES.md says that `pack`
  "replaces its output file all at once", and README.md that a save is all or nothing. With `-o net`, the
  old network survives such a failure.
- **What it did:** `pack` exited with 3, and left `net` with 1,024 of its 4,235 bytes. `unpack` refuses it
  as damaged.
- It shows with no fault too. While a network of 46 KB was packed 200 times to `/dev/fd/3`, 23 of 669 runs
  of `drive` on it failed. With the file's own name as `--out`, none of 688 did.

A file of samples is still refused when it's named this way, so only a network can be lost.

### What else was tried
This review looked where the last one didn't.
- A decoder written from the format's comments alone. On 1,400 random networks it agreed with every line
  of `unpack`, as it did on the files that the first version (e4e058d) packs from the same surveys.
- The version before the ticket (f85d313) gave the same files and reports, and the same answers on 16,800
  trips, with no rates or with the network's own.
- Those trips, most of them mangled, and 8,400 surveys made the same way, against readers written for this
  review. They agreed on what's accepted, and on a trip's bad line, route and first failing line. On the
  6,000 good trips, a truck with less climb and more regen never printed a lower charge.
- Input that stops just after a line ending through a signal, a reset socket or a terminal that hangs up.
  None was taken for a whole survey or trip. Closed and non-blocking streams, one core against four, and
  thousands of bad lines at once also gave the right answers.
- `--out` as `missing/../roads`, `roads/`, links to those, a descriptor on the samples, a name of 255 bytes
  and one that isn't UTF-8; and options that are repeated, empty or oddly spelled. No samples were lost.
- README.md's examples print what it shows.

### For the owner to decide
The last review's five gaps are still open. These two are new, and both err on the safe side.

1. **Packing for the highest regen ÷ climb, as README.md advises, has a cost that it doesn't mention.** The
   nearer regen is to climb, the more hidden climbing a rounded junction needs, and every other truck pays
   for it. Pack `1 1 2 0:100.04 1000:99.96`, and drive it there and back with `--battery 100000 --charge
   50000 --regen 40`. It needs 2,042 Wh if it's packed with `--regen 40`, and 4,100 Wh with `--regen 124`.
   On a made-up grid with 0.3 m of noise, a trip of 59 km for that truck needed 2% more when packed with
   `--regen 75`, 9% more with 100 and 20% more with 112. Should README.md say so?
2. **A larger `--step` can give a larger file,** though README.md says that it gives a smaller one. It was
   seen with steps of 1.5 to 2 times the tolerance. 200 roads of 2 km, level at 101 m with 3 cm of noise,
   took 476 bytes by default and 966 with `--step 2`, whose estimate was also 7% higher. This road takes
   43 bytes and 50:

       awk 'BEGIN { printf "1 1 2"; for (i = 0; i <= 1000; i++) printf " %d:%.2f", 10 * i, 101 + 0.05 * sin(i / 5); print "" }'

   It reads as a rule of thumb, so it isn't counted as a bug. Should it be qualified?
