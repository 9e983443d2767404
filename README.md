# Monsoon Over the Relay Towers

This library helps a planner to choose which radio relay to improve before the monsoon. It takes a
network of solar-powered relays through a season, a minute at a time. Rain slows and drops links,
cloud drains batteries, and a technician walks out to breakdowns when the trails allow. It's written
in Stet and called from Rust.

## Find out what a season costs

`simulate_season` returns each village's time without service, traced to the tower or link
responsible. `compare_remedies` says how much of that time improving each relay would win back.

Build the crate, and add `stet_monsoon = { path = "dist/rust" }` to your dependencies, with the path
from your own crate. To ship it, write `release` in place of `build`, which also checks the proofs.

    stet build --lib rust monsoon.stet -o dist/rust

This program takes one relay through a day. Its battery goes flat before dawn, and a storm crosses
its link in the afternoon.

```rust
use stet_monsoon::*;

fn main() -> Result<(), Box<dyn std::error::Error>> {
    let at = |east_m, north_m| Point { east_m, north_m };
    let tower = |place, power, walk_minutes| {
        Tower { place, power, trail: Trail { walk_minutes, crossings: vec![] }, timer: None }
    };
    let battery = Battery { capacity_wh: 1200, cutoff_wh: 240, recovery_wh: 360, initial_wh: 400 };
    let solar = Power::Solar(Solar { panel_watts: 200, load_watts: 35, battery });
    let radio = Radio {
        rain_loss: RainLoss { k: 0.0177, alpha: 1.214 },
        modes: vec![Mode { mbps: 300, margin_db: 6.0 }, Mode { mbps: 30, margin_db: 20.0 }],
    };

    // Towers and links are named by their positions in these lists.
    let network = Network {
        towers: vec![tower(at(0, 0), Power::Mains, 0), tower(at(10_000, 0), solar, 180)],
        links: vec![Link { from: 0, to: 1, radio }],
        villages: vec![Village { tower: 1, needs_mbps: 100 }],
        gateway: 0,
        uplink_mbps: 500,
    };
    let storm = Storm {
        start: 14 * 60,
        duration: 240,
        from: at(5000, -20_000),
        to: at(5000, 20_000),
        rain_radius_m: 4000,
        rain_mm_per_hour: 80,
        cloud_radius_m: 15_000,
        shade_percent: 80,
    };
    let daylight = Daylight { sunrise: 6 * 60, sunset: 19 * 60 };
    let season = Season { minutes: 24 * 60, daylight, storms: vec![storm], breakdowns: vec![] };

    let village = &simulate_season(&network, &season)?.villages[0];
    println!("{:.1} hours without service", village.lost_hours()?);
    for loss in &village.losses {
        println!("{} minutes: {:?}", loss.minutes, loss.cause);
    }

    // What would improving the relay win back? The one village has 120 households.
    let comparison = compare_remedies(&network, &[season], &[120])?;
    let (relay, village) = (1, 0);
    println!("power wins back {} minutes", comparison.power.minutes_won[relay][village]);
    println!("dishes win back {} minutes", comparison.dishes.minutes_won[relay][village]);
    for Standing { tower, household_minutes } in &comparison.power.ranking {
        println!("power at tower {tower} is worth {household_minutes} household-minutes");
    }
    Ok(())
}
```

It prints:

```text
4.3 hours without service
222 minutes: FlatBattery(1)
35 minutes: RainFade(0)
power wins back 222 minutes
dishes win back 35 minutes
power at tower 1 is worth 26640 household-minutes
```

The report also has each village's outages and slow minutes, each tower's and link's own downtime,
and the time of each repair. `cargo doc` describes the types, and NOTES.md has the finer rules.

A plan whose parts don't fit, such as a link to a missing tower, fails with a `BadPlan`, or with a
`BadComparison` from the second call. An impossible number, such as a recovery charge above the
capacity, is rejected as an `InvalidArgument`.

### The remedies

`compare_remedies` tries three remedies at every tower, one at a time:

- **Power.** The tower's battery is never flat. While it's broken or asleep, it's still down.
- **Dishes.** No link that ends at the tower fades. A link with a broken radio is still down.
- **Whole relay.** The tower always runs, whatever its timer says, none of its links fades, and its
  own radios always work.

A remedy wins back a lost minute if the village would have had service in it, at any speed, with
that remedy alone and all else as it was. A minute that no remedy at any tower wins back is *beyond
one relay*. The towers are ranked by household-minutes, which are each village's minutes times its
households, added up. With 200 towers, comparing usually takes up to 3 times as long as simulating,
and took 4.5 times in the worst case that we could contrive.

### Timers

Any tower may have a `Timer`, which puts it to sleep every day from `off_at` until just before
`on_at`. Those must be two different minutes of the day, from 0 to 1,439. Minutes that a village
loses to it are lost like any others, with the cause `Cause::Sleep(tower)`.

## Run the demo

    cargo run --manifest-path hosts/rust/Cargo.toml

Once the crate is built, this runs a planner for an invented district, which you can copy. It prints
what each village loses in one monsoon, and what each remedy would win back in five. Then it ranks
priced upgrades by the household-hours that they save in an average monsoon, and ends like this:

        4716 h  Rs 140000  2.4 kWh more battery at Kot Danda
                           but Dandagaun loses 8.6 h more
                           but Tatopani loses 9.6 h more
    …
    Best for a budget of Rs 150000: 300 W more panels at Chautara

## Before you trust a figure

- **Blame can point at the wrong relay,** since mending one failure may only uncover another. In the
  demo's first monsoon, Deurali's battery is blamed for 579 village-hours and Thulo Lekh's for 205.
  Yet mains power would save 145 at Deurali and 204 at Thulo Lekh. Go by what's won back.
- **Don't add the figures of different remedies,** at one tower or at several. They may win the same
  minutes, and two together may win minutes that neither wins alone.
- **Power and dishes are ceilings, and the whole relay isn't.** Real panels, batteries or dishes may
  save less. Really preventing a breakdown may save far more, since it also frees the technician.
- **More panels or battery can cost a village hours.** Two relays that went flat together fall out
  of step, and cut it off in turn. On one line of two relays, 10 W more at the first cut its own
  village's loss from 37,973 minutes to 25,103, and raised the next one's from 37,973 to 45,713. A
  higher recovery charge also delays a restart. No remedy's figure shows such a loss, so simulate
  the changed network in the same seasons and compare village by village, as the demo does.
- **Planned sleep counts as a loss.** With the demo's solar towers off from 23:00 to 05:00, its
  first monsoon's losses rise from 1,341 village-hours to 3,562, though those in waking hours fall
  from 928 to 562. The whole-relay figures then mostly measure taking the timer off, and Chautara's
  rises from about 98,000 household-hours to 291,000. If the timers are to stay, go by power and
  dishes, or count the waking hours in each village's `outages`.
- **No remedy wins back slow minutes.** A village that needs 50 Mbps and gets 1 Mbps all day leaves
  the dishes ranking empty. So read its `slow_minutes` too, or leave out the modes that are too slow
  to use, which puts the link down for every village behind it.
- **A small, fast cell can jump over a link or a crossing,** since storms are looked at once a
  minute. Keep each cell's rain several times as wide as the distance that it drifts in a minute.
  Even then its edge can miss, so to be sure of a hit, add a short storm that stands still.
- **The model leaves out** terrain, ageing batteries, and villages competing for a link's speed.

## What's proved

These rules are proved for every minute of every report that `simulate_season` returns, given its
weather. src/history.stet and proved.stet state them exactly.

- **Service.** A village loses a minute exactly when no chain of powered towers and working links
  reaches the gateway during that minute. A minute is slow exactly when it has a chain, but none
  that's as fast as it needs, counting the uplink.
- **Counted once.** A village loses a minute just once, however many things are down. Its outages
  never overlap, and cover exactly its lost minutes. Its `losses` list each cause once, with all of
  that cause's minutes.
- **Fair blame.** The tower or link that's blamed for an outage was down throughout it, for the
  reason given. It's the failure nearest the gateway, on whichever of the village's chains had the
  fewest failures.
- **Recovery.** A solar tower that went flat, broke down or started the season below its cutoff
  restarts only at its recovery charge, even if it has slept since. Apart from that wait, a tower
  runs whenever it's awake, isn't broken and has the charge for that minute.
- **Sleep.** In its timer's hours, a tower carries no traffic and draws nothing. It's asleep in
  exactly those minutes, unless it's broken, and one without a timer never is. A tower that was
  running wakes as soon as the hours end, if it has the charge for that minute and hasn't broken.
- **No free energy.** Each minute, a battery gains what its own panels make, even if the tower is
  off or broken, and they make nothing at night. It loses the load if its tower runs, and wastes
  only what's over its capacity. No tower runs its battery below the cutoff, or ever uses more than
  its first charge and its panels gave it.
- **Safe trails.** From heavy rain on any of a trail's crossings until that crossing has drained,
  the technician doesn't move on that trail, and it's closed for no longer than that. The technician
  moves at walking pace, and walks and works only in daylight.
- **Repairs.** Equipment is broken from its breakdown until the technician has done all of its work,
  at its tower. Trips follow the order in NOTES.md, and the technician is idle only at night, on a
  closed trail, or with nothing to reach.
- **Links.** A link that isn't broken runs in the fastest mode that can stand that minute's fade on
  its own path, and is down only if none can. A mode stands up to 0.001 dB over its margin.
- **The other reports.** These figures are exact: each tower's flat, broken and sleeping minutes,
  each link's faded and broken minutes, and each repair's time and closed-trail minutes.

Every answer from `compare_remedies` is proved to run each season afresh by those same rules, and to
keep these too. src/remedies_rules.stet says exactly what the remedies do.

- **Winning back.** A remedy's figure for a tower and a village is exactly the minutes that the
  village lost, and wouldn't have lost with that remedy there. Each village's lost minutes, and
  those beyond one relay, are exact too.
- **Won once.** No figure is more than the village's lost minutes, less those beyond one relay.
- **Real savings.** Run a season again with one tower on the mains and the same timers, and each
  village saves exactly that tower's power figure. No panels or battery there save more. Likewise,
  if none of a tower's links ever fades, each village saves exactly its dishes figure, and no radios
  on those links save more.
- **Rankings.** Each lists just the towers whose household-minutes aren't zero, once each and with
  that figure, most first. Towers that tie keep the order of their list.

Three more things are proved of both calls:

- **Refusals.** A `BadPlan` or a `BadComparison` names a fault that's really there, and no call with
  such a fault gets an answer. Which is named when there are several isn't proved.
- **Every call ends,** though nothing is proved about how soon, or that it doesn't end in a panic.
- **Short searches.** A search for the best chains takes no more turns than there are towers, where
  a turn goes through one tower's links. That holds however the links are listed.

The prover lists one assumption, that `Sky.rain_along`, a weather formula, doesn't panic or hang.
That's true of any call that returns an answer.

## What's only tested

The weather is only tested, for both calls. That covers when and where each storm is, and how much
rain, shade, sun and fade there is. Tests alone also check these:

- The right chain is blamed when several have equally few failures.
- A tower's lowest charge, a link's slowed minutes and deepest fade, and `lost_hours` are right.
- The largest loss is listed first, and an outage isn't split while its cause stays the same.
- The order of the towers and links changes no figure of what's won back.
- A comparison with several faults is refused in the order that NOTES.md gives.
- A call doesn't panic, and impossible numbers from Rust are rejected.
- The demo keeps its rules in NOTES.md, and the example above prints what's shown.

tests/model.tests compares both calls' whole answers on small random plans with a slow, plain model,
which shares the weather's formulas.

Every call checks that panels make no more than their rating, and checks the sums and indexes that
aren't proved. A check that failed would come back as an error.

`stet prove` checks the proofs, and `stet test --scripts` runs the Stet and Rust tests. On a quiet
machine, `sh slow/speed.sh` tests how long the calls take, with the links in several orders.
