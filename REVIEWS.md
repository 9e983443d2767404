# Reviews

The owner has since settled every point that the two reviews of 2027-01-08 raise. README.md and
NOTES.md say what holds now.

## 2027-01-08, at 0e9cc46, after timers

**No bug found.**

### What was tried
All of it went through the built crate, from a Rust caller that isn't committed.

- **A second model.** 20,000 random plans were compared with a new, brute-force model that has its
  own weather formulas. They had up to 8 towers and 3 days, with rings, parallel links, timers at
  any minute, and tied breakdowns. Both calls' answers agreed, with four threads calling at once.
- **One change at a time,** in the same plans. Reversing the towers, links and storms changed no
  figure of what's won back, and putting a tower on the mains saved exactly its power figure.
- **Before timers.** On 2,000 plans without timers, both calls gave the same answers as b9b262e.
- **Edges.** Timers of 1 and 1,439 minutes, on each side of midnight; bad timers in both calls; sleep
  that meets a flat battery or a breakdown; no towers; no minutes; and the largest tower id.
- **Size.** 200 towers with up to 19,900 links, 1,000 towers for 10 days, a line of 50,000 for a few
  minutes, a ten-year season, 100,000 storms and 2,000 breakdowns. Nothing panicked.
- The README's example runs, and the demo prints the lines that the README quotes.

### For the owner to decide
None of these breaks a written rule, but each could mislead or hold up a planner.

1. **The whole-relay figure can be far below what preventing a breakdown saves.** Take a link G–A,
   with a village at A, and daylight from 06:00 to 18:00. G is at the base, and A is 480 minutes'
   walk away. A breaks at minute 360, a landslide closes its trail for three days at 361, and G
   breaks at 362. Each repair takes 30 minutes. The village loses 6,061 minutes, and the whole relay
   at A wins back 2. Without A's breakdown it loses 30, since the technician isn't stuck on the
   trail. You settled both rules behind this, but the README also called every remedy "a ceiling".
2. **Planned sleep counts as much as a daytime outage in the rankings.** Take links G–A and G–B, with
   one household at each, for one day. A sleeps from 23:00 to 05:00, and B is broken from 10:00 to
   15:00. The whole-relay ranking puts A first, by 360 to 300, though all that it would do at A is
   undo the timer. `compare_remedies` has no way to count just the waking hours.
3. **A timer doesn't always wake its tower.** The ticket says that it does, "without waiting for more
   charge", and NOTES.md makes an exception for a tower that went flat or broke. Take a tower at the
   base with 200 W of panels, 400 Wh, a cutoff of 240 and a recovery charge of 600, which sleeps
   from 23:00 to 05:00, with daylight from 04:00 to 18:00. A one-minute breakdown at 04:10 keeps it
   off until 07:03. Those 123 minutes are blamed on a flat battery, which never fell below 400 Wh.
   That follows from your rules on recovery, but you haven't been asked about it for timers.
4. **Equal timers make the blame tie every night.** On a ring G–A–C–B–G, where A and B both sleep
   from 23:00 to 05:00, all 360 of C's minutes go to whichever is listed first. You settled that
   rule before timers, which make such ties routine.
5. **The order of the links can change the time thirteenfold,** when many links differ in speed.
   Take a wheel of 200 mains towers with the gateway at its hub, where spoke i has 1,000 − 4i Mbps
   and the rim has 2,000. A dry season of 100 days takes 65 s with the spokes listed slowest first
   and then the rim, and 5 s with that list reversed. The reports are equal. That's contrived, and
   on random maps of 200 towers the order made at most a twofold difference.
6. **A small, fast cell can miss a link,** as NOTES.md says. One that's 800 m wide and drifts 1 km a
   minute dropped a link for a minute, and left no fade at all when it started 500 m further on.
   The demo's cells are too wide and slow for that.

## 2027-01-08, at e9e773d, a second look

**No bug found.** The six points above still stand.

### What was tried
This looked where the review above didn't, from a Rust caller that isn't committed.

- **The crate that ships.** `stet release` works as the README says. On 10,000 random plans, both
  calls gave the same answers from it as from the `stet build` crate.
- **The same weather, said another way,** in those plans: the map moved, turned and mirrored, links
  turned round, modes shuffled and repeated, storms shuffled or split in two, and empty storms
  added. No village's report changed. Rounding showed in three plans. Shuffled storms once moved a
  lowest charge by a joule. With the map 2 million km from its origin, one lowest charge moved by
  0.06 Wh and one repair by a minute, in plans where a storm's rim fell exactly on a place.
- **Known answers.** In 3,000 plans, each link's fade matched 20,000 samples along its path, to
  0.02 dB. In all 10,000, a season cut short gave the start of the full season's outages and repairs.
- **Upgrades.** More panels, more battery, less load and wider margins, one at a time (point 1), and
  the demo's recommendation in 40 monsoons (point 2).
- **The Rust side.** 500,000 calls, most of them refused, left memory flat. 2,000 threads with 64 KiB
  stacks, 100 to a batch, got the same report. The `borrowed` calls agree with the plain ones. A call
  that's stopped by a memory limit does no harm to the next. Refusals of NaN, infinity and other bad
  numbers name the item at fault.
- **Other kinds of size,** each for 100 days. 5,000 villages, a backlog of 5,000 repairs, 50 crossings
  on each trail, and 4.6 million outages each took under 12 s a call. 500 storms that all last the
  whole season, over 50 towers, took 103 s, but that's no real weather. On 18 networks of 200 towers
  that were built to slow it, `compare_remedies` took at most 3.5 times as long as simulating, which
  is about what the README says.

### For the owner to decide
None of these breaks a written rule.

1. **An upgrade can cost a village hours, and nothing warns of it.** Take a line G–A–B, with a
   village at A and one at B, for 100 clear days with daylight from 06:00 to 18:00. G is on the
   mains. A and B each have 80 W of panels, a load of 35 W, and a full battery of 1,200 Wh, with a
   cutoff of 240 and a recovery charge of 600. With 90 W at A, A's village loses 25,103 minutes in
   place of 37,973, but B's loses 45,713 in place of 37,973. A separate model agrees, since the two
   relays no longer go flat together. The README says only that real panels "may save less" than the
   power figure, which is 0 here for B's village. The demo prints only totals, so it doesn't show
   that the battery it recommends costs Pipalbot 58 minutes in the third monsoon.
2. **The demo's "Best for a budget" rests on an unstated choice.** Its battery at Chautara saves
   84,577 household-hours for Rs 140,000, and panels there save 84,125 for Rs 60,000. Every battery
   in the district has its cutoff at 20% and its recovery charge at 30%, but the enlarged one keeps
   its old 360 and 540 Wh, which are 9% and 13%. At 20% and 30% it saves 70,968, and the panels win
   clearly. Even as it is, the panels win in five of the next seven sets of five monsoons (seeds 6
   to 40). The numbers are invented, but a planner may copy the method.
3. **Service that's too slow to use counts for nothing in the rankings.** Take a 5 km link with the
   demo's rain loss, and modes of 100 Mbps at 6 dB and 1 Mbps at 30 dB, under 50 mm an hour for a
   day. A village that needs 50 Mbps is slow for all 1,440 minutes, and the dishes ranking is empty.
   You asked for "any speed". Slow minutes can also be too few, as the README implies: ten villages
   that each need 100 Mbps, behind one link of 100, are never slow.
