# Notes

## Open questions
- **What makes equipment fail?** SPEC.md doesn't say. The planner lists the breakdowns along with
  its invented weather, so that every upgrade is tried against the same bad luck.
- **Who is responsible when failures overlap?** Of a village's chains to the gateway, we take the
  one with the fewest failures, and blame its failure nearest the gateway. So mending what was
  blamed may only uncover another failure. To value an upgrade, run the season again with it.
- **Who is responsible when both sides of a ring are down?** A tie goes to a tower before a link,
  and then to the lowest id, so the order of the planner's list can decide it. In the demo, Deurali
  and Chautara go flat together, and 144 of Pipalbot's 224 lost hours go to whichever is listed
  first. The totals and the best upgrade don't change. A tie could instead go to the failure that
  began last, or the report could name both.
- **Does a breakdown count as shutting down?** We say that it does, so a repaired solar tower also
  waits for its recovery charge. That wait is blamed on its battery. So a one-minute breakdown can
  show as hours of "flat battery" at a tower that never reached its cutoff. The wait could instead
  be blamed on the breakdown, or a repaired tower could restart at once.
- **May the technician turn back from a closed trail?** We say no, since a crossing has no position
  along its trail. So in the demo's district, a landslide one minute into a trip holds the
  technician for three days, even if the gateway breaks at the base. To allow it, the planner would
  have to say how far along each crossing is.
- **Should a village with no chain at all be refused?** We refuse the plan, since nothing could be
  blamed. It could instead lose the whole season, to a cause of its own.

## Rules that must always hold
1. **Service.** A village has service exactly when a chain of powered towers and working links
   reaches the gateway.
2. **Recovery.** A tower that shut down restarts only at its recovery charge.
3. **Counted once.** Each village's lost minutes are counted once, however many failures overlap.
4. **Fair blame.** Every lost minute is traced to one tower or link, which really was down then,
   on one of that village's own chains to the gateway.
5. **No free energy.** A tower never runs on energy that it doesn't have, and a battery never holds
   more than its capacity.
6. **Safe trails.** The technician never walks a closed trail, and nothing is repaired from afar.

## Other rules
- Links carry traffic both ways, and traffic finds another chain at once.
- A mode stands a fade of up to 0.001 dB over its margin, so that rounding doesn't drop a link
  that's exactly at it.
- A storm is looked at once a minute, where it is at the minute's start. So a cell that drifts
  further than its own width in a minute can jump over a path or a crossing.
- The map is flat, every day has the same sunrise and sunset, and a clear sky's sun follows half a
  sine wave between them. Overlapping clouds each block their share of the light that's left.
- A tower starts the season running, unless its charge is below its cutoff. It shuts down in the
  first minute that it can't pay for without going below the cutoff.
- A tower that's off or broken draws nothing, and its panels still charge its battery.
- A tower may be on the mains, as a gateway in town would be. Mains power never fails.
- There's one technician, who hears of a breakdown at once, and walks and works only in daylight.
  A flat battery or a faded link gets no visit.
- Each trip goes from the base to one tower and back. It's for the oldest breakdown whose trail is
  open, and mends everything at that tower, turning back if the tower breaks again on the way home.
- Of two breakdowns in the same minute, the one that's listed first counts as the older, so it's
  visited first. At a tower, the oldest breakdown is mended first.
- One closed crossing closes its whole trail. A technician who's on it waits there, and one who has
  reached the tower goes on working.
- Each village is served by one tower.
- Equipment that's both broken and flat, or broken and faded, counts as broken.
- A storm or a breakdown that starts after the season's end has no effect, though such a
  breakdown must still name a real tower and radio.
