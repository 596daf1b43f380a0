# roadclimb

roadclimb is a command that compresses the heights of a road network, so that an electric truck can carry
them on board and estimate its range. Smoothing away small hills would make that estimate too hopeful, so
each road keeps a few breakpoints and a record of the climbing that's hidden between them. Roads share one
rounded height at each junction, and keep their exact lengths.

- `pack` compresses a survey of height samples into a network's file.
- `unpack` prints what that file holds.
- `drive` tells whether a battery lasts a trip through the network, for any truck.

Compression never lowers the estimate for a whole road, or for a route from junction to junction. **An
estimate for part of a road can be too low,** since the file doesn't say where a hill lies between two
breakpoints. With the truck below, the first 100 m of `0:0 100:1 200:0 300:0` take 225 Wh, but a third
of the road's estimate is 117 Wh.

## Try it
Build the program with `stet build -o tmp/roadclimb`. Then write a survey of three roads, and pack it for a
truck that uses 1,000 Wh a kilometre and 125 Wh for each metre up, and gets 75 Wh back for each metre down.

```sh
cat > tmp/roads.txt <<'END'
# ROAD FROM TO  DISTANCE:HEIGHT …
1 10 11  0:100.02 100:100.6 200:100.1 300:100.8 400:100.2 500.25:100.53
2 11 12  0:100.47 150:106.5 300:112.3 600:112.94
3 12 10  0:112.9 400:108.1 800:104.4 1200:99.98
END

tmp/roadclimb pack tmp/roads.txt -o tmp/roads.rcp --flat 1000 --climb 125 --regen 75
```

`pack` saves the network and prints a row for each road, and then a summary on standard error. An
`extra` column is how much higher the compressed road's estimate is than its samples'.

```text
road,length_m,samples,breakpoints,hidden_climb_m,forward_wh,forward_extra_wh,backward_wh,backward_extra_wh
1,500.250,6,2,1.200,622.750,3.750,522.750,5.750
2,600.000,4,3,0.200,2160.000,1.250,-320.000,15.250
3,1200.000,4,2,0.100,237.500,6.500,2817.500,2.500
3 roads and 3 junctions in 56 bytes, with 7 breakpoints for 14 samples
forward: 3020.250 Wh, which is 11.500 Wh more than the samples give
backward: 3020.250 Wh, which is 23.500 Wh more than the samples give
largest change at a junction: 0.040 m, to road 2 at junction 12
```

`unpack` prints what the file holds. `~1.200` means that the road goes up 1.2 m and down again between
those two breakpoints, beyond what a straight line does.

```sh
tmp/roadclimb unpack tmp/roads.rcp
```

```text
truck flat 1000.000 climb 125.000 regen 75.000
step 0.100
junction 10 100.000
junction 11 100.500
junction 12 112.900
road 1 10 11 forward 622.750 backward 522.750 0.000:100.000 ~1.200 500.250:100.500
road 2 11 12 forward 2160.000 backward -320.000 0.000:100.500 300.000:112.300 ~0.200 600.000:112.900
road 3 12 10 forward 237.500 backward 2817.500 0.000:112.900 ~0.100 1200.000:100.000
```

`drive` follows a trip through the network, with a battery of the size and charge that you give it.

```sh
cat > tmp/trip.txt <<'END'
start 10
road 1
road 2
charge 500
road 2  # back down
END

tmp/roadclimb drive tmp/roads.rcp tmp/trip.txt --battery 5000 --charge 3000 --reserve 500
```

It prints a row for each road and stop, and then its verdict on standard error. This trip fails.

```text
road,junction,distance_m,lowest_wh,charge_wh
1,11,500.250,2287.250,2377.250
2,12,1100.250,202.250,217.250
charge,12,1100.250,217.250,717.250
2,11,1700.250,92.250,1037.250
lowest charge: 92.250 Wh, on road 2
needs 3407.750 Wh at the start
below the reserve on road 2, line 3
```

Give it other rates to check the same trip for another truck, without packing again. This lighter one passes.

```sh
tmp/roadclimb drive tmp/roads.rcp tmp/trip.txt --battery 5000 --charge 3000 --reserve 500 \
  --flat 800 --climb 90 --regen 50
```

```text
road,junction,distance_m,lowest_wh,charge_wh
1,11,500.250,2446.800,2506.800
2,12,1100.250,892.800,902.800
charge,12,1100.250,902.800,1402.800
2,11,1700.250,904.800,1534.800
lowest charge: 892.800 Wh, on road 2
needs 2607.200 Wh at the start
```

If you give `-` as an input, a command reads standard input, though `drive` can't do that for both.

## Packing a survey
### The survey
Each line is a road: its id, the ids of the junctions at its two ends, and its samples. Ids are whole
numbers, and `#` starts a comment. Distances and heights are in metres, with up to three decimals.
Distances start at 0 and rise, and the last is the road's length. Lines end with LF or CR LF, and a
lone CR is refused.

The last line needs its line ending too, even if it's only a comment or spaces. Without one, `pack`
takes the input to have been cut short, exits with 1 and leaves `--out` as it was. It refuses input
with no roads in the same way. **A cut that falls exactly after a line ending, with a road before it,
isn't noticed.** It can't be told from a shorter survey, so the roads that arrived replace the network.

### Options
You have to give `--out`, and the three rates that describe the truck:

    energy = flat × kilometres + climb × metres climbed − regen × metres descended

| Option | Meaning |
|-|-|
| `-o FILE`, `--out FILE` | Where to save the network |
| `--flat WH` | Energy used for each kilometre on the level |
| `--climb WH` | Energy used for each metre climbed: 2.725 Wh a tonne, divided by the drive's efficiency |
| `--regen WH` | Energy recovered for each metre descended. It has to be less than `--climb` |
| `--tolerance M` | How far a road may be from the samples between its junctions. The default is 1 |
| `--step M` | Heights and hidden climbing are multiples of this. The default is 0.1, and the most is twice the tolerance |

A larger step or tolerance usually gives a smaller file, and a smaller step usually gives closer estimates.
But a step near twice the tolerance can give a larger file, since rounding then uses up the tolerance:
`0:101.1 100:100.9 200:100.9 300:101.1` takes 41 bytes by default, and 47 with `--step 2`. The file's
format is described at the top of src/network_file.stet and src/columns.stet.

On four cores, a made-up grid of a million roads with 57 million samples (636 MB) packs to 7.9 MB in
about 2 seconds and 870 MB of memory. With the truck above, its total estimate rises by 0.8%.

### Saving
`pack` replaces an older network all at once, but won't write over a file that holds anything else. Give
`--out` the file's own name, or a symbolic link to it. A descriptor such as `/dev/fd/3` or `/dev/stdin` is
refused, since a failed write there would destroy the old network. To get only the report, give `/dev/null`.

**Don't send standard error to the network's own file.** `pack` refuses to save there, but its refusal
lands in that file and spoils it.

## Driving a trip
### The trip
A trip has one line `start JUNCTION`, and then `road ID` and `charge WH` lines in any order, with at least
one road. A road is driven forward if the truck is at its first junction, and otherwise backward from its
second. A `charge` line adds that much, stopping at the capacity. Comments, spacing and line endings are
as in a survey. A bad trip is refused by its first bad line, and no rows are printed. **A trip that's cut
exactly after a line ending, with a road before it, isn't noticed,** and the shorter trip may pass.

A trip of a million lines on a network of a million roads takes about a second and 270 MB. The whole trip
is held in memory, at about 140 bytes a line.

### Options
You have to give `--battery` and `--charge`.

| Option | Meaning |
|-|-|
| `--battery WH` | The battery's capacity, which has to be more than 0 |
| `--charge WH` | What it holds at the start, up to the capacity |
| `--reserve WH` | The least that it may fall to on a road, up to the capacity. The default is 0 |

These and a stop's WH are from 0 to 100,000,000, with up to three decimals.

`--flat`, `--climb` and `--regen` are as for `pack`, and last for one run. One that's left out keeps the
network's own value, and regen has to be less than climb, wherever each comes from.

### How a trip is judged
A road's cost is its flat energy and that of all its climbing, and its recovery is the regen from all its
descent. Both use those rates, and include hidden climbing. The file can't settle their order
within a road, so `drive` assumes the worst:

    lowest = charge before − cost
    charge after = min(capacity, charge before + recovery) − cost

A trip passes if no road's lowest is below the reserve. A stop's lowest is the charge before it, and isn't
judged. Every row is printed either way, so charges may be negative, and they're rounded down. `needs` is
the least `--charge` with which the trip passes. If there's none, it says `no starting charge is enough`.

### When the estimate is more cautious
**The estimate is more cautious on long roads,** which a survey can split at extra junctions. With the
truck above and a full battery of 100,000 Wh, `0:100 10000:700 20000:100` leaves 5,000 Wh. As two roads
that meet at the crest, it leaves 50,000 Wh.

**It's also more cautious for a truck whose regen ÷ climb is higher than the network's,** as it is if you
only raise `--regen` or only lower `--climb`. A moved junction can give a road descent that it doesn't
have, and the hidden climbing only makes up for that at the network's ratio. So such a truck's cost is as
above, but its recovery is only what's certain. With *slopes* as climb × metres climbed − regen × metres
descended at the network's rates:

    recovery = climb × metres climbed − slopes × climb ÷ the network's climb    if slopes ≥ 0
    recovery = climb × metres climbed − slopes × regen ÷ the network's regen    otherwise

A road that only descends, with no hidden climbing, still recovers in full, unless the network's regen is
0. Then no road recovers anything. The single road above recovers 45,000 Wh with `--regen 100`, and
60,000 Wh if it's packed for that truck. Whenever a trip loses any recovery in this way, whether it passes
or fails, the verdict ends with a line that says how much:

    held back 15000.000 Wh of recovery: pack for this truck to count more of it

That's the truck's regen × metres descended, hidden ones included, less the recovery that was counted,
whatever room the battery had. It's summed over each time that a road is driven, and rounded up once.

Nothing is held back if a fleet's network is packed for the truck with the highest ratio. **But the other
trucks' estimates can then become more cautious,** especially as its regen nears its climb, since a rounded
junction then needs more hidden climbing. No `held back` line shows that. With `--flat 1000 --climb 125`,
driving `0:100.04 1000:99.96` there and back with `--regen 40` needs 2,042 Wh if it's packed with
`--regen 40`, and 4,100 Wh if it's packed with `--regen 124`. Packing for each truck avoids both costs.

## Exit codes
| Code | Meaning |
|-|-|
| 0 | The command succeeded, and for `drive`, the trip passes |
| 1 | The survey, the network or the trip is bad |
| 2 | An option is wrong, a file can't be read, or `--out` is refused |
| 3 | The network or the output can't be written |
| 4 | The trip fails |
| 141 | The output's reader stopped early, as `head` does. There's no message |

The summary and the verdict are output too, so losing them gives 3 or 141, even for a trip that fails.
`pack`'s network stays saved. A refusal keeps its own code, even if its message is lost. **`--help` exits
with 101 if it can't be written,** and not with 3.

## What's proved
### Of the compressed network
These hold for any samples within the limits, which NOTES.md gives.
- Compression finishes, with no crash or overflow, short of running out of memory.
- For the truck that it's packed for, no whole road costs less than its samples do, in either direction.
  That needn't hold if you apply another truck's rates to `unpack`'s heights yourself, so use `drive`.
- No road has less climbing than its samples, counting what's hidden.
- No road has more hidden climbing than it needs. With one `--step` less, a road that has any would cost
  that truck too little in some direction.
- Between its junctions, a road is within the tolerance of every sample. Its two ends may be farther off.
- Each stretch between two breakpoints records its own hills to within a `--step`, until the road's hidden
  climbing runs out. Only the last stretch may record more than that.
- Every road keeps its ids and its exact length.
- Each junction has one height, and every road there ends at it. So every closed loop descends exactly
  as much as it climbs.
- A junction is between the lowest and the highest of its roads' end samples, to within half a `--step`.

### Of a trip
These hold on a network that `pack` made, with any battery and any truck's rates.
- `drive` never works out more charge than the truck would have by driving over the original samples,
  either after a road or stop, or at its lowest. So on a trip that passes, the truck is never below the
  reserve while it's on a road. How much too cautious the estimate may be isn't proved.
- The trip passes with the charge that's needed, or with more, and fails with any less. If none is said to
  be enough, then it fails with every charge up to the capacity.
- The charges, the lowest road, the first road that fails and the verdict follow the rules above, with
  the options that were given, and the network's value of any rate that wasn't.
- The recovery that's held back follows the rule above too. It's above 0 exactly when some road
  recovered less than in full, which never happens to a truck whose ratio is no higher than the network's.
- A truck whose regen isn't less than its climb is refused before the trip is opened.
- Each road or stop after the first begins where the one before it ended, and a road is driven from that end.
- No file is changed.

### Of reading, saving and reporting
- No whole line of a survey can crash the parser, and every road that it accepts is within the limits.
- A survey of any size is packed only if it ends with a line ending, assuming that a file doesn't change
  while it's read. No network without a road is saved.
- `pack` compresses the roads that it read, with the options that it was given. It only reports on that
  network once the save has succeeded.
- The bytes that are saved are that network's. A save that succeeds has passed them once to Stet's call
  for writing, and has passed it nothing else.
- No file but `--out` is changed, and that only after it has been checked. The call that can write in place
  is only used where `pack` has just found something that isn't a file.
- `pack` succeeds, and `drive` passes or fails a trip, only if the summary or the verdict was written.
- The energies that `pack` works out for a road follow the formula above, the totals are their sums over
  all roads, and the road end that's found for the summary moved the farthest.
- Reading a network's file can't crash or hang, short of running out of memory. It never gives a junction
  with two heights, an id that's repeated or a road whose distances don't rise. A file with the wrong
  checksum is refused.

### Checked on every run
Before it saves, `pack` decodes the new file and stops unless that gives the same network. That's what
carries the proofs over to the file. It's proved that the encoder has no other way to crash.

## What's only tested
- **Reading a survey.** Tests check that it's split into lines, that good lines are accepted, and that the
  right numbers are read. They check how a cut is reported, with no crash, by cutting small surveys at
  every byte and large ones at a few.
- **Reading a trip.** Tests check that its roads and stops are the ones that the text names, that it sets
  off from its `start` in the right direction, and that a bad trip is refused.
- **Compressing.** Tests check that a junction gets the median, and which samples become breakpoints,
  including where the search for a longer stretch gives up. No proof says that the file is small, or that
  packing is quick.
- **The network's file.** Tests check that a new file passes `pack`'s check, on surveys up to the limits of
  every number. They check that damage is noticed for each single bit, each cut and some added bytes.
- **Saving.** Tests check that a save is all or nothing, and what `--out` is refused for, including that
  `pack` won't write over a file of samples.
- **Printing.** Tests check that the numbers go in the right rows, and how they're subtracted, rounded and
  printed. They also check the summary's counts, all that `unpack` prints, a trip's distances and verdict,
  and when the `held back` line appears.
- **The commands.** Tests check how the options are read, and the exit codes. They also check that nothing
  crashes while `pack` reports, while `unpack` lists, or in `drive`.

## Working on it
`stet prove --thorough` proves the claims, and `stet test --thorough --scripts` runs the tests. Start
reading at src/main.stet. A module's tests are beside it, and those in src/end_to_end/ run the commands on a
simulated machine. The scripts in test/ run the built program:

| Script | What it does |
|-|-|
| model.py | Checks the rows, the summary, the listing and trips against its own exact fractions. It drives those trips over the samples too, for the network's truck and for others |
| large.py | Packs and lists a million roads, and drives a trip of as many |
| long_trip.py | Drives one very long road a million times |
| batches.py | Packs surveys that are longer than a batch, whole and cut short |
| saves.py | Names a file in many ways, and saves with and without room |
| outputs_apart.py | Checks that the network and the report never mix |
| lost_output.py | Breaks standard output and standard error in every mix of ways |
| readme.py | Runs the examples under "Try it" |
