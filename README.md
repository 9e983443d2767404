# Monsoon Over the Relay Towers

A library, written in Stet and called from Rust, that takes a network of solar-powered radio relays
through a monsoon, a minute at a time. Storms drift over the map, rain slows and drops links, cloud
drains batteries, and a technician walks out to breakdowns when the trails allow. It returns each
village's hours without service, traced to the tower or link responsible. A second call says what
improving each relay would win back.

## Run the demo

    stet build --lib rust monsoon.stet -o dist/rust
    cargo run --manifest-path hosts/rust/Cargo.toml

The planner in hosts/rust keeps an invented district's map, costs and weather. It prints what each
village loses in one monsoon, and what each remedy would win back in five. Then it ranks the priced
upgrades by the net household-hours that they save in the same five. Under each, it names every
village that would be worse off, with the extra hours that it would lose in an average monsoon:

    Besigaun: 154.7 h without service, 1.5 h slow
       144.9 h  flat battery at Deurali
         9.7 h  breakdown at Deurali
         0.1 h  rain on Bazaar - Deurali
    …
    Power
      613248 h  Chautara
      198802 h  Deurali
    …
      1033.8 h  Pipalbot, of 1761.5 h without service
    …
        4716 h  Rs 140000  2.4 kWh more battery at Kot Danda
                           but Dandagaun loses 8.6 h more
                           but Tatopani loses 9.6 h more
    …
    Best for a budget of Rs 150000: 300 W more panels at Chautara

An enlarged battery is valued like every other in the district: its cutoff is at 20% of its new
capacity, its recovery charge is at 30%, and it starts full.

`sh test/hosts.sh` runs the Rust tests, and `sh slow/speed.sh` times the two calls.

## Call it

Add `stet_monsoon = { path = "dist/rust" }` to your dependencies, with the path from your own crate.
For a crate to ship, write `release` in place of `build` above, which also checks the proofs.

```rust
use stet_monsoon::*;

fn main() -> Result<(), Box<dyn std::error::Error>> {
    let at = |east_m, north_m| Point { east_m, north_m };
    let trail = |walk_minutes| Trail { walk_minutes, crossings: vec![] };
    let battery = Battery { capacity_wh: 1200, cutoff_wh: 240, recovery_wh: 360, initial_wh: 400 };
    let solar = Solar { panel_watts: 200, load_watts: 35, battery };
    let radio = Radio {
        rain_loss: RainLoss { k: 0.0177, alpha: 1.214 },
        modes: vec![Mode { mbps: 300, margin_db: 6.0 }, Mode { mbps: 30, margin_db: 20.0 }],
    };

    // The relay is switched off from 23:00 until 05:00.
    let timer = Some(Timer { off_at: 23 * 60, on_at: 5 * 60 });

    // Towers and links are named by their positions in these lists.
    let network = Network {
        towers: vec![
            Tower { place: at(0, 0), power: Power::Mains, trail: trail(0), timer: None },
            Tower { place: at(10_000, 0), power: Power::Solar(solar), trail: trail(180), timer },
        ],
        links: vec![Link { from: 0, to: 1, radio }],
        villages: vec![Village { tower: 1, needs_mbps: 100 }],
        gateway: 0,
        uplink_mbps: 500,
    };
    let storm = Storm {
        start: 14 * 60,
        duration: 240,
        from: at(5000, -20_000),
        to: at(5000, 20_000),
        rain_radius_m: 4000,
        rain_mm_per_hour: 80,
        cloud_radius_m: 15_000,
        shade_percent: 80,
    };
    let daylight = Daylight { sunrise: 6 * 60, sunset: 19 * 60 };
    let season = Season { minutes: 24 * 60, daylight, storms: vec![storm], breakdowns: vec![] };

    let village = &simulate_season(&network, &season)?.villages[0];
    println!("{:.1} hours without service", village.lost_hours()?);
    for loss in &village.losses {
        println!("{} minutes: {:?}", loss.minutes, loss.cause);
    }

    // What would improving one relay win back? The one village has 120 households.
    let comparison = compare_remedies(&network, &[season], &[120])?;
    for standing in &comparison.dishes.ranking {
        println!("dishes at {}: {} household-minutes", standing.tower, standing.household_minutes);
    }
    let (tower, village) = (1, 0);
    println!("power wins back {} minutes", comparison.power.minutes_won[tower][village]);
    println!("{} are beyond one relay", comparison.villages[village].beyond_one_relay_minutes);
    Ok(())
}
```

`simulate_season`'s report also has each village's outages in order of time and its minutes of slow
service, each tower's and link's own downtime, and when each repair was done. `cargo doc` describes
the types, and NOTES.md has the rules for blame, repairs and winning back.

A plan whose parts don't fit, such as a link to a missing tower, fails with a `BadPlan`. An
impossible number, such as a recovery charge above the capacity, is rejected as an
`InvalidArgument`. `compare_remedies` fails with a `BadComparison`, which holds the network's
`BadPlan`, or a season's along with its position, or says that the households don't match the
villages in number.

The model leaves out terrain, the ageing of batteries, and villages competing for a link's speed.

## Switch a tower off at night

Any tower may have a `Timer`, as the relay above does, even the gateway or one on the mains. It puts
the tower to sleep every day, from `off_at` until just before `on_at`. Those are two different
minutes of the day, from 0 to 1,439, and anything else is an `InvalidArgument`.

A sleeping tower carries no traffic and draws nothing, and its panels still charge its battery. It
wakes without waiting for more charge. But if it had gone flat or broken down, it still needs its
recovery charge to restart.

Minutes that a village loses to it are lost like any others, with the cause `Cause::Sleep(tower)`,
and the tower's report has its `asleep_minutes`. So a timer can raise `lost_hours` and still be
worth having. To count just the waking hours, go through a village's `outages`. With the demo's
solar towers off from 23:00 to 05:00, the first monsoon's losses in waking hours fall from 928
village-hours to 562, while the total rises from 1,341 to 3,562.

## Winning back isn't blame

Blame gives each lost minute to one failure, whatever else was down. So it can point at the wrong
relay. In the demo's first monsoon, Deurali's battery is blamed for 579 village-hours and Thulo
Lekh's for 205. Yet mains power would save 145 at Deurali and 204 at Thulo Lekh, because other
towers go flat along with Deurali.

`compare_remedies` tries three remedies at every tower, one at a time:

- **Power.** The tower's battery is never flat. While it's broken or asleep, it's still down.
- **Dishes.** No link that ends at the tower fades. A link with a broken radio is still down.
- **Whole relay.** The tower always runs, whatever its timer says, none of its links fades, and its
  own radios always work.

A remedy wins back a lost minute if the village would have had service in it, at any speed, with
that remedy alone. What the minute was blamed on doesn't matter. A minute that no remedy at any
tower wins back is *beyond one relay*.

- **Don't add the figures of different remedies,** at one tower or at several. They may win the same
  minutes, and two together may win minutes that neither wins alone.
- **The technician's time isn't counted.** Really preventing a breakdown would also free the
  technician for other repairs, but here everything else stays as it was in each minute.
- **Power and dishes are ceilings.** Real panels, batteries or dishes may save less, and more panels
  or battery can even cost a village hours, as the next section shows. The whole relay isn't a
  ceiling, since freeing the technician can save far more.

With 200 towers and as many villages, the call took 1.2 to 3 times as long as simulating the same
seasons, on lines, grids, stars and wheels. The worst that we could contrive took 4.5 times as long:
198 flat relays side by side, any of which would bring back all 200 villages.

## An upgrade can cost a village hours

More panels or battery change when a relay goes flat and when it restarts. A village behind two
relays that go flat together loses those minutes once. Improve one of them, and they fall out of
step, so the village can be cut off by each in turn. A larger battery with a higher recovery charge
also takes longer to restart once it's flat.

Take a line G–A–B for 100 clear days, with daylight from 06:00 to 18:00. The gateway G is on the
mains. A and B each serve a village, and have 80 W of panels, a load of 35 W and a full battery of
1,200 Wh, with a cutoff of 240 and a recovery charge of 600. Each village loses 37,973 minutes. With
90 W at A, its village loses 25,103, but B's loses 45,713.

The remedies' figures never show such a loss, and a total can hide it. So to value an upgrade,
change the network, simulate the same seasons again, and **compare village by village,** as the demo
does.

## Three limits that can mislead

- **A small, fast cell can jump over a link or a crossing,** since storms are looked at once a
  minute. One that's 800 m wide and drifts 1 km a minute closed a trail for three days, and didn't
  close it at all when it started 500 m further on. Keep each cell's rain several times as wide as
  the distance that it drifts in a minute, by widening it or slowing it down. Even then its very
  edge can miss. To be sure that a place is hit, add a short storm that stands still over it.
- **With timers, the whole-relay figures mostly measure taking the timer off,** since they count
  planned sleep like any other loss. With the demo's solar towers off from 23:00 to 05:00,
  Chautara's figure for the first monsoon rises from about 98,000 household-hours to 291,000. If the
  timers are to stay, go by the power and dishes figures, which keep them. Or simulate the improved
  network with its timers, and count the waking hours in each village's `outages`.
- **No remedy wins back slow minutes,** since they aren't lost minutes. A village that needs
  50 Mbps, and gets 1 Mbps through a whole day of rain, leaves the dishes ranking empty. So read
  each village's `slow_minutes` too, and simulate again with larger dishes to see what they'd save.
  Or leave out the modes that are too slow to use, so that the link counts as down in those minutes,
  for every village behind it.

## What's proved

These rules are proved for every minute of every report that `simulate_season` returns.
src/history.stet and proved.stet state them exactly.

The weather is only tested, for both calls: when and where each storm is, and how much rain, sun and
fade there is. The rules say what follows from that weather.

- **Service.** A village loses a minute exactly when no chain of powered towers and working links
  reaches the gateway during that minute. A minute is slow exactly when it has a chain, but none
  that's as fast as it needs, counting the uplink.
- **Counted once.** A village loses a minute just once, however many things are down. Its outages
  never overlap, and cover exactly its lost minutes. Its `losses` list each cause once, with all of
  that cause's minutes.
- **Fair blame.** The tower or link that's blamed for an outage was down throughout it, for the
  reason given. It's the failure nearest the gateway, on whichever of the village's chains had the
  fewest failures. Choosing between chains that tie is only tested.
- **Recovery.** A solar tower that went flat, broke down or started the season below its cutoff
  restarts only at its recovery charge, even if it has slept since. Apart from that wait, a tower
  runs whenever it's awake, isn't broken and has the charge for that minute.
- **Sleep.** In its timer's hours, a tower carries no traffic and draws nothing. It's asleep in
  exactly those minutes, unless it's broken, and one without a timer never is. A tower that was
  running wakes as soon as the hours end, if it has the charge for that minute and hasn't broken.
- **No free energy.** Each minute, a battery gains what its own panels make, even if the tower is
  off or broken, and they make nothing at night. It loses the load if its tower runs, and wastes
  only what's over its capacity. No tower runs its battery below the cutoff, or ever uses more than
  its first charge and its panels gave it.
- **Safe trails.** From heavy rain on any of a trail's crossings until that crossing has drained,
  the technician doesn't move on that trail, and it's closed for no longer than that. The technician
  moves at walking pace, and walks and works only in daylight.
- **Repairs.** Equipment is broken from its breakdown until the technician has done all of its work,
  at its tower. Trips follow the order in NOTES.md, and the technician is idle only at night, on a
  closed trail, or with nothing to reach.
- **Links.** A link that isn't broken runs in the fastest mode that can stand that minute's fade on
  its own path, to within 0.001 dB, and is down only if none can.
- **The other reports.** These figures are exact: each tower's flat, broken and sleeping minutes,
  each link's faded and broken minutes, and each repair's time and closed-trail minutes.

Every answer from `compare_remedies` is proved to run each season afresh by those same rules, and to
keep these too. src/remedies_rules.stet says exactly what the remedies do.

- **Winning back.** A remedy's figure for a tower and a village is exactly the minutes that the
  village lost, and wouldn't have lost with that remedy there. Each village's lost minutes, and
  those beyond one relay, are exact too.
- **Won once.** No figure is more than the village's lost minutes, less those beyond one relay.
- **Real savings.** Run a season again with one tower on the mains and the same timers, and each
  village saves exactly that tower's power figure. No panels or battery there save more. Likewise,
  if none of a tower's links ever fades, each village saves exactly its dishes figure, and no radios
  on those links save more.
- **Rankings.** Each lists just the towers whose household-minutes aren't zero, once each and with
  that figure, most first. Towers that tie keep the order of their list.

Three more things are proved of both calls:

- **Refusals.** A `BadPlan` or a `BadComparison` names a fault that's really there, and no call with
  such a fault gets an answer. Which is named when there are several isn't proved.
- **Every call ends,** though nothing is proved about how soon, or that it doesn't end in a panic.
- **Short searches.** A search for the best chains takes no more turns than there are towers, where
  a turn goes through one tower's links. That holds however the links are listed.

The prover lists one assumption, that `Sky.rain_along`, a weather formula, doesn't panic or hang.
That's true of any call that returns an answer.

## What's only tested

- When a storm starts and ends, where it is, how much rain, shade and fade it brings, and how strong
  the sun is by day.
- Which chain is blamed when several have equally few failures. That's compared with trying every
  chain of small random networks.
- A tower's lowest charge, a link's slowed minutes and deepest fade, and `lost_hours`.
- That the largest loss is listed first, and that an outage isn't split while its cause stays the
  same.
- That listing the towers or links in another order changes no figure of what's won back.
- How long the calls take, and that no order of the links takes more than about twice as long as
  another. slow/speed.sh tests those.
- That a call doesn't panic, that impossible numbers from Rust are rejected, and the Rust planner,
  including its battery limits and the villages that it names as worse off.

tests/model.tests also compares both calls' whole answers, for small random networks and seasons,
with and without timers, against a slow and plain model. It shares the weather's formulas, which
have tests of their own.

## What's checked at run time

Panels never make more than their rating, which is checked on every call. So are the overflows and
indexes that aren't proved. A check that failed would come back as an error.
