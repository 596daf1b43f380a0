# Notes

## Open questions about the spec
None.

## Rules that must always hold
1. Roads that meet at a junction have exactly one height there, so every closed loop returns to the
   height that it started at.
2. Compression never makes a whole road look cheaper to drive than its samples do, in either direction.
   So the same holds for any route from junction to junction, but not for part of a road.
3. Every road keeps its exact length.
4. No road is padded with more hidden climbing than rule 2 needs, even if a hill goes unrecorded.
5. Between its junctions, a road stays within the tolerance of every sample.
6. The file holds the network that the report describes, and a damaged file is refused.
7. `pack` replaces a file all at once or not at all, before it reports, and never writes over samples,
   however they reach it. So it writes nothing, and exits with 2, if `--out` is:
   - a file that isn't empty and doesn't begin as a network does;
   - the file or pipe that the report or the summary goes to;
   - a file that it could only write in place, even an empty one. That's a file that's named by a
     descriptor, or by a path in /dev or /sys other than /dev/shm;
   - a link to a file that a save won't follow, such as one to a descriptor, or another user's in /tmp.

   If a path of those last two kinds leads to nothing yet, it makes no file and exits with 3. It does the
   same for a roundabout path that it has no access to, such as /proc/self/cwd/net.
8. A survey that's cut anywhere but just after a line ending never replaces a network, and neither does
   one with no roads.
9. No charge that `drive` prints is higher than the truck would have there by driving over the original
   samples with the same battery, whatever rates it's given. So a trip that passes never goes below the
   reserve, even partway along a road.
10. A truck whose regen ÷ climb is higher than the network's is driven, but recovers only what's certain,
    since counting more could break rule 9. `drive` says that it has held back recovery exactly when it
    has, whether the trip passes or fails.
11. With the starting charge that's reported as needed, the trip passes. With 0.001 Wh less, it doesn't.
12. `drive` changes no file.
13. An exit with 0 or 4 means that all the output was written, on standard error too.

## Other rules that a user would notice
### Surveys and trips
- A road can be up to 4,000 km long, a height up to 100 km from zero, a rate up to 100,000 Wh, and an id
  up to 2^63 - 1. These keep the arithmetic exact.
- A number that's finer than a millimetre is refused and not rounded, since lengths have to stay exact.
  A trip's numbers are written in the same way, so `charge 1.5000` is accepted, and `charge 1e3`,
  `charge +5` and `charge .5` aren't.
- A road's id can be given only once. Two roads may join the same junctions, and a road may be a loop.
- A survey's first bad line is the one that's reported, and a repeated id only if no line is bad.
- An unended last line is reported as cut short whatever else is wrong, even if there are no roads, unless
  it has a lone CR. So a cut between CR and LF is reported as a lone CR.
- A survey or a trip may begin with a byte order mark. That isn't a line by itself, so input with nothing
  else is reported as having no roads.
- A trip with no `start` line is refused at its first `road` or `charge` line, or else as having no roads.

### Networks
- A junction takes the rounded median of its roads' end samples, however far apart those are. Each
  road's energy is still judged against its own samples, so the error is on the safe side, and the
  report shows it.
- A hill is recorded in the span that hides it, to within rounding. Whatever else a road needs, as for
  a moved junction, goes in its last span. If rounding or a moved junction has already added climbing,
  rule 4 may leave less than the hills, and then it's the later spans that go short.
- A network's file with no roads isn't damaged, although `pack` never makes one.

### What's printed
- Roads and junctions are printed in order of their ids. Forward is from a road's first junction.
- In `pack` and `unpack`, an estimate is negative if the road charges the battery, which they never take
  to be full.
- Energies are rounded up to a thousandth of a watt-hour, and so is the charge that a trip needs. A total
  is rounded once, so it can be less than the sum of its rows.
- The summary names the road end that moved farthest to meet its junction, which may be beyond the
  tolerance. Of a tie it names the first, and it has no such line if no end moved.
- A trip's lowest road is chosen before rounding, so an earlier road may print the same lowest.

### Driving
- A trip that starts below the reserve, and charges before its first road, can pass. So the charge that
  it needs may be less than the reserve.
- `drive` checks its options, then reads the network, then checks the truck against any rate that it takes
  from there, and only then opens the trip. So a damaged network exits with 1 even if the trip can't be
  read, but with 2 if `--regen` and `--climb` are both given and regen isn't less.
