# Notes

## Open questions
None.

## Rules that must always hold
1. **Service.** A village has service exactly when a chain of powered towers and working links
   reaches the gateway.
2. **Recovery.** A tower that shut down restarts only at its recovery charge, even if it has slept
   since.
3. **Counted once.** Each village's lost minutes are counted once, however many failures overlap.
4. **Fair blame.** Every lost minute is traced to one tower or link, which really was down then,
   on one of that village's own chains to the gateway.
5. **No free energy.** A tower never runs on energy that it doesn't have, and a battery never holds
   more than its capacity.
6. **Safe trails.** The technician never walks a closed trail, and nothing is repaired from afar.
7. **Real savings.** Putting a tower on the mains, with the same timer, and running the same seasons
   saves each village exactly that tower's power figure, and no panels or battery there can save
   more. Likewise, links that can't fade save exactly its dishes figure.
8. **Won once.** A village never wins back a minute that it didn't lose, and one remedy wins a
   minute once, however many failures it clears.
9. **Any order.** Listing the towers or links in another order changes no figure of what's won back.
10. **Sleep.** A tower never carries traffic or draws power during its timer's hours.
11. **No timer, no change.** A network without timers gets the same answers as before timers.
12. **Same limits.** The demo values an upgrade under the same battery limits as the rest of the
    district.
13. **No hidden losers.** The demo never lists an upgrade without naming the villages that it leaves
    worse off.
14. **Any order, same time.** No order of a network's links takes more than about twice as long as
    another, in either call and in any weather.

## Other rules
- Equipment fails only when the planner says. It lists the breakdowns along with its invented
  weather, so that every upgrade is tried against the same bad luck.
- When failures overlap, the blame goes to the village's chain with the fewest failures, and to that
  chain's failure nearest the gateway. So mending what was blamed may only uncover another failure.
- When chains tie, as when both sides of a ring are down, the blame goes to a tower before a link,
  and then to the one that's listed first.
- A breakdown counts as shutting down, so a repaired solar tower also waits for its recovery charge.
  That wait is blamed on its battery, even if it never reached its cutoff.
- The technician never turns back from a closed trail, even if something breaks at the base.
- A plan is refused if a village has no chain even when everything works.
- Links carry traffic both ways, and traffic finds another chain at once.
- A mode stands a fade of up to 0.001 dB over its margin, so that rounding doesn't drop a link
  that's exactly at it.
- A storm is looked at once a minute, where it is at the minute's start. So a cell that drifts
  further than its own width in a minute can jump over a path or a crossing.
- The map is flat, every day has the same sunrise and sunset, and a clear sky's sun follows half a
  sine wave between them. Overlapping clouds each block their share of the light that's left.
- A tower starts the season shut down only if its charge is below its cutoff. Otherwise it shuts
  down in the first minute that it should run, and can't pay for without going below the cutoff.
- A tower that's off or broken draws nothing, and its panels still charge its battery.
- A tower may be on the mains, as a gateway in town would be. Mains power never fails.
- There's one technician, who hears of a breakdown at once, and walks and works only in daylight.
  A flat battery or a faded link gets no visit.
- Each trip goes from the base to one tower and back. It's for the oldest breakdown whose trail is
  open, and mends everything at that tower, turning back if the tower breaks again on the way home.
- Of two breakdowns in the same minute, the one that's listed first counts as the older, so it's
  visited first. At a tower, the oldest breakdown is mended first.
- One closed crossing closes its whole trail. A technician who's on it waits there, and one who has
  reached the tower goes on working.
- Each village is served by one tower.
- Equipment that's both broken and flat, or broken and faded, counts as broken.
- A storm or a breakdown that starts after the season's end has no effect, though such a
  breakdown must still name a real tower and radio.

### Timers
- Any tower may have one timer, even the gateway or one on the mains. It has a minute of the day to
  switch off and another to switch on, each from 0 to 1,439. Two equal minutes, or one out of range,
  are rejected as impossible numbers.
- Its hours run from the first minute until just before the second, every day, and may cross
  midnight. A season that starts inside them starts with the tower asleep.
- During those hours the tower counts as asleep, even if its battery is flat, unless the tower
  itself is broken. Its panels still charge its battery, and the technician works on it as usual.
- Going to sleep isn't a shutdown, so the tower wakes without waiting for its recovery charge. If it
  can't pay for its first minute awake, it shuts down then.
- Sleep doesn't undo a shutdown either. A tower that was already shut down, or that broke in its
  sleep, still waits for its recovery charge, and counts as flat until then, outside its hours.
- Minutes lost to a sleeping tower are lost like any others. Sleep is a cause of its own, and for
  blame it's that tower's failure. A tower's minutes asleep are apart from its flat and broken ones.

### Winning back
- Each season starts afresh, and the figures are summed over the seasons. With none, they're zero.
- Each tower, the gateway included, is given three remedies, one at a time:
  - **Power.** Its battery is never flat, so it doesn't wait for its recovery charge after a repair
    either. While it's broken or asleep, it's still down.
  - **Dishes.** No link that ends at it fades. A link with a broken radio is still down.
  - **Whole relay.** It always runs, even in its timer's hours, none of its links fades, and its own
    radios always work. A radio that's broken at the far end of a link is still broken.
- A remedy wins back a minute that a village lost, if the village would have had service in it, at
  any speed, with that remedy alone. Everything else stays as it was in that minute, even what the
  technician has mended. The blame doesn't matter, and several remedies may win the same minute.
- A lost minute is beyond one relay if no remedy at any tower wins it back.
- Each remedy's towers are ranked by household-minutes, most first: each village's minutes times its
  households, added up. Towers that tie keep the order of their list, and a zero is left out.
- A village may have no households. Its minutes are still given.
- The network is checked first, even with no seasons, then the number of households, and then each
  season in order. Seasons are numbered from 0, as everything else is.

### The demo
- An upgrade leaves a village worse off if it loses more minutes with it than without, over all the
  monsoons together. It's named, in the district's order, even if it has no households or its extra
  hours round to 0.0.
- Those villages are named again under the best upgrade for the budget, if it has any.
