# Notes

## Open questions about the spec
- **Which energy model?** The spec only says "simple". Ours has three rates: energy per kilometre,
  energy per metre climbed, and energy recovered per metre descended. A truck that recovers all that
  it spends on a climb is refused, since no rounding of a junction is then safe in both directions.
- **What if roads disagree about a junction's height?** They share the median of their end samples,
  rounded, however far apart those are. Each road's energy is still judged against its own samples.
  So two level roads that disagree by 8 m each get a slope of 4 m, and 6 m of hills with README.md's
  truck. The alternative is to refuse a survey whose ends move more than some limit.
- **Does "never lowers" cover part of a road?** We take it to mean whole roads, and so any route from
  junction to junction. An estimate for part of a road can be too low. In `0:0 100:1 200:0 300:0`, the
  first 100 m take 225 Wh with that truck, but the file only says that the hill is somewhere in the
  300 m, and a third of the road's estimate is 117 Wh. Covering parts would take a larger file.
- **Must every hidden hill be recorded, even if the road costs enough without it?** We keep rule 4. If
  both ends of a valley road are raised by 0.5 m, a hill of 0.5 m on its floor isn't recorded. The
  alternative is to record it anyway, which raises the estimate.

## Rules that must always hold
1. Roads that meet at a junction have exactly one height there, so every closed loop returns to the
   height that it started at.
2. Compression never makes a road look cheaper to drive than its samples do, in either direction.
3. Every road keeps its exact length.
4. No road is padded with more hidden climbing than rule 2 needs.
5. Between its junctions, a road stays within the tolerance of every sample.
6. The file holds the network that the report describes, and a damaged file is refused.
7. `pack` never writes over a file of samples, however they reach it.
8. A survey that's cut anywhere but just after a line ending never replaces a network, and neither does
   one with no roads.

## Other rules that a user would notice
- A number that's finer than a millimetre is refused and not rounded, since lengths have to stay exact.
- A road can be up to 4,000 km long, a height up to 100 km from zero, a rate up to 100,000 Wh, and an id
  up to 2^63 - 1. These keep the arithmetic exact.
- A road's id can be given only once. Two roads may join the same junctions, and a road may be a loop.
- The first bad line is the one that's reported, and a repeated id only if no line is bad. An unended
  last line is reported as cut short whatever else is wrong with it, unless it has a lone CR. So a cut
  between CR and LF is reported as a lone CR.
- Input that has no roads and an unended last line is reported as cut short. A byte order mark by itself
  isn't a line, so that's reported as having no roads.
- An empty network that an earlier version saved still unpacks, and `pack` may replace it.
- Roads and junctions are printed in order of their ids. Forward is from a road's first junction.
- An estimate is negative if the road charges the battery, which is never taken to be full.
- Printed energies are rounded up to a thousandth of a watt-hour. A total is rounded once, so it can be
  less than the sum of its rows.
- A hill is recorded in the span that hides it, to within rounding. Whatever else a road needs, as for
  a moved junction, goes in its last span. If rounding or a moved junction has already added climbing,
  rule 4 may leave less than the hills, and then it's the later spans that go short.
- The summary names the road end that moved farthest to meet its junction, which may be beyond the
  tolerance. Of a tie it names the first, and it has no such line if no end moved.
- `pack` replaces its output file all at once, before it reports. It only replaces a file that's empty
  or begins as a network does, and otherwise exits with 2. It does the same if `--out` is the file or
  pipe that the report or the summary goes to.
