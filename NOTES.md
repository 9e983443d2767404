# Notes

## Open questions
- **What makes equipment fail?** SPEC.md doesn't say. The planner lists the breakdowns along with
  its invented weather, so that every upgrade is tried against the same bad luck.
- **Who is responsible when failures overlap?** Of a village's chains to the gateway, we take the
  one with the fewest failures, and blame its failure nearest the gateway. So mending what was
  blamed may only uncover another failure. To value an upgrade, run the season again with it.
- **Does a breakdown count as shutting down?** We say that it does, so a repaired solar tower also
  waits for its recovery charge. That wait is blamed on its battery.

## Rules that must always hold
1. **Service.** A village has service exactly when a chain of powered towers and working links
   reaches the gateway.
2. **Recovery.** A tower that shut down restarts only at its recovery charge.
3. **Counted once.** Each village's lost minutes are counted once, however many failures overlap.
4. **Fair blame.** Every lost minute is traced to one tower or link, which really was down then.
5. **No free energy.** A tower never runs on energy that it doesn't have, and a battery never holds
   more than its capacity.
6. **Safe trails.** The technician never walks a closed trail, and nothing is repaired from afar.

## Other rules
- Links carry traffic both ways, and traffic finds another chain at once.
- A mode stands a fade of up to 0.001 dB over its margin, so that rounding doesn't drop a link
  that's exactly at it.
- If chains tie for the fewest failures, a tower is blamed before a link, and then the lowest id.
- The map is flat, every day has the same sunrise and sunset, and a clear sky's sun follows half a
  sine wave between them. Overlapping clouds each block their share of the light that's left.
- A tower starts the season running, unless its charge is below its cutoff. It shuts down in the
  first minute that it can't pay for without going below the cutoff.
- A tower that's off or broken draws nothing, and its panels still charge its battery.
- A tower may be on the mains, as a gateway in town would be. Mains power never fails.
- There's one technician, who hears of a breakdown at once, and walks and works only in daylight.
  A flat battery or a faded link gets no visit.
- Each trip goes from the base to one tower and back. It's for the oldest breakdown whose trail is
  open, and mends everything at that tower, turning back if the tower breaks again on the way home.
- Of two breakdowns in the same minute, the one that's listed first counts as the older, so it's
  visited first. At a tower, the oldest breakdown is mended first.
- One closed crossing closes its whole trail. A technician who's on it waits there, and one who has
  reached the tower goes on working.
- Each village is served by one tower. A plan is refused if a village has no chain even when
  everything works, since nothing could be blamed for that.
- Equipment that's both broken and flat, or broken and faded, counts as broken.
- A storm or a breakdown that starts after the season's end has no effect.
