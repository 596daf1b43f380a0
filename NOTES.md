# Notes

## Open questions about the spec
- **Which energy model?** The spec only says "simple". Ours has three rates: energy per kilometre,
  energy per metre climbed, and energy recovered per metre descended. A truck that recovers all that
  it spends on a climb is refused, since no rounding of a junction is then safe in both directions.
- **What if roads disagree about a junction's height?** They share the median of their end samples,
  rounded, however far apart those are. Each road's energy is still judged against its own samples.
- **Does "never lowers" cover part of a road?** We take it to mean whole roads, and so any route from
  junction to junction. An estimate for part of a road can be too low.

## Rules that must always hold
1. Roads that meet at a junction have exactly one height there, so every closed loop returns to the
   height that it started at.
2. Compression never makes a road look cheaper to drive than its samples do, in either direction.
3. Every road keeps its exact length.
4. No road is padded with more hidden climbing than rule 2 needs.
5. Between its junctions, a road stays within the tolerance of every sample.
6. The file holds the network that the report describes, and a damaged file is refused.

## Other rules that a user would notice
