# Notes

## Rules that must always hold
1. **Service.** A village has service exactly when a chain of powered towers and working links
   reaches the gateway.
2. **Recovery.** A tower that shut down restarts only at its recovery charge, even if it has slept
   since.
3. **Counted once.** Each village's lost minutes are counted once, however many failures overlap.
4. **Fair blame.** Every lost minute is traced to one tower or link, which really was down then,
   on one of that village's own chains to the gateway.
5. **No free energy.** A tower never runs on energy that it doesn't have, and a battery never holds
   more than its capacity.
6. **Safe trails.** The technician never walks a closed trail, and nothing is repaired from afar.
7. **Sleep.** A tower never carries traffic or draws power during its timer's hours.
8. **Real savings.** Putting a tower on the mains, with the same timer, and running the same seasons
   saves each village exactly that tower's power figure, and no panels or battery there can save
   more. Likewise, links that can't fade save exactly its dishes figure.
9. **Won once.** A village never wins back a minute that it didn't lose, and one remedy wins a
   minute once, however many failures it clears.
10. **Any order.** Listing the towers or links in another order changes no figure of what's won
    back. No order of the links takes more than about twice as long as another, in either call and
    in any weather.
11. **Same limits.** The demo values an upgrade under the same battery limits as the rest of the
    district: a cutoff at 20% of its capacity, a recovery charge at 30%, and a full start.
12. **No hidden losers.** The demo never lists an upgrade, even as the best for the budget, without
    naming the villages that it leaves worse off.

## Other rules

### The network and the weather
- Each village is served by one tower. A plan is refused if a village has no chain even when
  everything works, though a tower with no village needs none.
- Links carry traffic both ways, and traffic finds another chain at once.
- Every day has the same sunrise and sunset, and a clear sky's sun follows half a sine wave between
  them. Overlapping clouds each block their share of the light that's left.
- In each minute, a storm counts as being where it is at the minute's start.
- A storm or a breakdown that starts after the season's last minute has no effect, though such a
  breakdown must still name a real tower and radio.

### Power and timers
- Mains power never fails.
- A solar tower shuts down when it breaks, even in its sleep, and in the first minute that it should
  run and can't pay for without going below its cutoff. It starts the season shut down only if its
  charge is below its cutoff.
- A tower that's waiting for its recovery charge counts as flat, even if it never reached its
  cutoff, and so the wait after a repair is blamed on its battery.
- A timer's hours may cross midnight, and a season that starts inside them starts with the tower
  asleep.

### Blame
- Equipment counts as down for one reason at a time. A tower is broken before it's asleep, and
  asleep before it's flat. A link is broken before it's faded.
- When chains tie for the fewest failures, as when both sides of a ring are down, the blame goes to
  a tower before a link, and then to the one that's listed first. Sleep is its tower's failure.

### Repairs
- Equipment fails only when the planner says. It lists the breakdowns along with its invented
  weather, so that every upgrade is tried against the same bad luck.
- There's one technician, who hears of a breakdown at once, and works on a sleeping tower as usual.
  A flat battery or a faded link gets no visit.
- Each trip goes from the base to one tower and back. It's for the oldest breakdown whose trail is
  open, and mends everything at that tower, oldest first, turning back if the tower breaks again on
  the way home. Of two breakdowns in the same minute, the one that's listed first is the older.
- A technician who's on a trail when it closes waits there, and never turns back, even if something
  breaks at the base. One who has reached the tower goes on working.

### Winning back
- The figures are summed over the seasons. With none, they're zero.
- A tower with the power remedy doesn't wait for its recovery charge after a repair.
- A whole relay doesn't mend a radio that's broken at the far end of one of its links.
- A village may have no households. Its minutes are still given.
- The network is checked first, even with no seasons, then the number of households, and then each
  season in order. Seasons are numbered from 0, as everything else is.

### The demo
- An upgrade leaves a village worse off if it loses more minutes with it than without, over all the
  monsoons together. It's named, in the district's order, even if it has no households or its extra
  hours round to 0.0.
