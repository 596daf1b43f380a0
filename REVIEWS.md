# Reviews

## 2027-01-09, at da680d5
**No bug found.**

### What was tried
- About 20,000 random networks and 79,000 trips, against an exact model written for this review. Ids,
  lengths, heights, rates, steps and charges leaned to their limits, and trips used the network's truck and
  others. No road was cheaper than its samples, no printed charge was too high, and `needs` was exact to
  0.001 Wh. As many forged files with a right checksum crashed neither `unpack` nor `drive`.
- Odd text and options: CR LF, stray CRs, NUL, UTF-16, a byte order mark that arrives a byte at a time,
  `01` beside `1`, `1,000`, numbers that overflow, the same input twice, and each output piped back in.
- Files: `--out` through symbolic and hard links, or as a pipe or a folder; a survey replaced or emptied
  while it's read; a network cut at every byte; a save that's killed or has no room; and two `pack`s racing
  while `drive` reads. No samples were lost, and the network was always the whole old one or the whole new one.
- Size: roads of 4 million samples shaped against the breakpoint search, 2 million roads at one junction,
  lines of 100 MB, and a trip of 5 million lines. None took over 3 seconds or 900 MB.

### For the owner to decide
These are the gaps that README.md and NOTES.md name, and one that they don't. Each was tried. The rates
are `--flat 1000 --climb 125 --regen 75` unless others are given.

1. **`drive` can ignore `--regen` without saying so.** Pack these roads with `--regen 0`:

       1 1 2 0:700 10000:100
       2 2 3 0:100 10000:400

   Drive `start 1`, `road 1`, `road 2` with `--battery 100000 --charge 20000 --regen 75`. The 600 m descent
   recovers nothing, so the trip fails and `needs 57500.000 Wh`, just as it does without the option. Packed
   with `--regen 75`, it passes and needs 12,500 Wh. Any truck with a higher regen ÷ climb than the
   network's can lose some recovery in this way. It's on the safe side, and is NOTES.md's open question.
   But the ticket asks for the trip to be worked out for that truck, and a dispatcher who turns down a
   good trip sees no hint that packing again would pass it. Should `drive` say when it has held back?
2. **A trip that's cut just after a line ending can pass.** On those roads packed with `--regen 75`, and
   with the same battery, `start 1`, `road 1`, `road 2`, `road 2`, `road 1` falls to -65,000 Wh and exits
   with 4. Its first three lines exit with 0. A survey that's cut like that replaces the network with the
   roads that arrived. Both are documented. Is a closing line worth requiring?
3. **An estimate for part of a road can be too low.** `0:0 100:1 200:0 300:0` is stored as one level stretch
   of 350 Wh, though its first third takes 225 Wh. `drive` isn't affected, but on-board code that reads the
   file could be. This is documented.
4. **One bad end sample can inflate a road, and `pack` still succeeds.** A level road of 100 m that's
   surveyed 50 m above the two others at its junction gets 75 m of hidden climbing, and takes 10,100 Wh one
   way for a real 100 Wh. The report shows it, but the summary names only the worst such end. Should a move
   beyond some limit be refused?
5. **A verdict that can't be written isn't an error.** With standard error on a full disk, `drive` loses its
   `lowest charge` and `needs` lines, and `pack` its summary, yet both exit with 0. README.md gives 3 "if the
   output can't be written", which may only mean the rows. The exit code still says that the trip passed.
