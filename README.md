# Monsoon Over the Relay Towers

A library, written in Stet and called from Rust, that takes a network of solar-powered radio relays
through a monsoon, a minute at a time. Storms drift over the map, rain slows and drops links, cloud
drains batteries, and a technician walks out to breakdowns when the trails allow. It returns each
village's hours without service, traced to the tower or link responsible.

## Run the demo

    stet build --lib rust monsoon.stet -o dist/rust
    cargo run --manifest-path hosts/rust/Cargo.toml

The planner in hosts/rust keeps an invented district's map, costs and weather. It prints what each
village loses, and then tries each upgrade against the same five monsoons:

    Besigaun: 154.7 h without service, 1.5 h slow
       144.9 h  flat battery at Deurali
         9.7 h  breakdown at Deurali
         0.1 h  rain on Bazaar - Deurali
    …
    Best for a budget of Rs 150000: 300 W more panels at Thulo Lekh

`sh test/hosts.sh` runs the Rust tests.

## Call it

Add `stet_monsoon = { path = "dist/rust" }` to your dependencies, with the path from your own crate.
For a crate to ship, write `release` in place of `build` above, which also checks the proofs.

```rust
use stet_monsoon::*;

fn main() -> Result<(), Box<dyn std::error::Error>> {
    let at = |east_m, north_m| Point { east_m, north_m };
    let trail = |walk_minutes| Trail { walk_minutes, crossings: vec![] };
    let battery = Battery { capacity_wh: 1200, cutoff_wh: 240, recovery_wh: 360, initial_wh: 400 };
    let solar = Solar { panel_watts: 200, load_watts: 35, battery };
    let radio = Radio {
        rain_loss: RainLoss { k: 0.0177, alpha: 1.214 },
        modes: vec![Mode { mbps: 300, margin_db: 6.0 }, Mode { mbps: 30, margin_db: 20.0 }],
    };

    // Towers and links are named by their positions in these lists.
    let network = Network {
        towers: vec![
            Tower { place: at(0, 0), power: Power::Mains, trail: trail(0) },
            Tower { place: at(10_000, 0), power: Power::Solar(solar), trail: trail(180) },
        ],
        links: vec![Link { from: 0, to: 1, radio }],
        villages: vec![Village { tower: 1, needs_mbps: 100 }],
        gateway: 0,
        uplink_mbps: 500,
    };
    let storm = Storm {
        start: 14 * 60,
        duration: 240,
        from: at(5000, -20_000),
        to: at(5000, 20_000),
        rain_radius_m: 4000,
        rain_mm_per_hour: 80,
        cloud_radius_m: 15_000,
        shade_percent: 80,
    };
    let daylight = Daylight { sunrise: 6 * 60, sunset: 19 * 60 };
    let season = Season { minutes: 24 * 60, daylight, storms: vec![storm], breakdowns: vec![] };

    let village = &simulate_season(&network, &season)?.villages[0];
    println!("{:.1} hours without service", village.lost_hours()?);
    for loss in &village.losses {
        println!("{} minutes: {:?}", loss.minutes, loss.cause);
    }
    Ok(())
}
```

The report also has each village's outages in order of time and its minutes of slow service, each
tower's and link's own downtime, and when each repair was done. `cargo doc` describes the types, and
NOTES.md has the rules for blame and repairs.

A plan whose parts don't fit, such as a link to a missing tower, fails with a `BadPlan`. An impossible
number, such as a recovery charge above the capacity, is rejected as an `InvalidArgument`.

The model leaves out terrain, the ageing of batteries, and villages competing for a link's speed.

## What's proved

These hold for every call that returns a report.

- **Service.** A village loses a minute exactly when no chain of powered towers and working links
  reaches the gateway during that minute.
- **Counted once.** It loses just that one minute, however many things are down. Its outages never
  overlap, and both they and its losses by cause add up to its lost minutes.
- **Fair blame.** Each lost minute is entered in an outage whose tower or link was down during that
  minute, in the way that it says.
- **Recovery.** A solar tower that shut down restarts only at its recovery charge.
- **No free energy.** Each minute, a battery gains what it's given and pays for the load if its tower
  runs, and spills only what's over its capacity. No tower runs its battery below the cutoff.
- **Safe trails.** The technician never moves on a trail that's marked as closed or faster than
  walking pace, and works on a breakdown only at its tower.
- For a given fade, a radio picks the fastest mode that can stand it, and is down only if none can.

## What's only tested

- Where storms are, and how much rain, fade and solar energy they lead to.
- Which of several failures is blamed, and a chain's speed. Both are compared with trying every chain
  of small random networks.
- How the lost minutes are split among the losses by cause, the slow minutes, and the reports on
  towers, links and repairs.
- When trails close and reopen, that the technician does set out and finish, and that equipment is
  broken from its breakdown until then.
- Which plans are refused, that a call ends, and the Rust planner.

Overflow and indexes that aren't proved are checked at run time, and would come back as an error.
