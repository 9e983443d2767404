// Invents small, crowded networks and seasons. Batteries and trails last for minutes, and numbers
// come from short ranges, so that failures overlap and tie.

import random { Rng }
import ../src/plan { Link, Network, Season, Tower, Village }
import ../src/power { Battery, Solar }
import ../src/radio { Mode, Radio, RainLoss }
import ../src/repairs { Breakdown }
import ../src/timer { Timer }
import ../src/trails { Crossing, Trail }
import ../src/weather { Daylight, Point, Storm }

fn up_to(edit rng: Rng, most: Int) -> u32 { u32(rng.between(0, most)) }

fn speed(edit rng: Rng) -> u32 { 10 + 10 * up_to(edit rng, 4) }

fn place(edit rng: Rng) -> Point {
  Point { east_m: i32(rng.between(-2, 2) * 1000), north_m: i32(rng.between(-2, 2) * 1000) }
}

fn tower(edit rng: Rng) -> Tower {
  cutoff_wh = up_to(edit rng, 3)
  recovery_wh = cutoff_wh + 1 + up_to(edit rng, 3)
  capacity_wh = recovery_wh + up_to(edit rng, 10)
  solar = Solar {
    panel_watts: 20 * up_to(edit rng, 6),
    load_watts: 5 * up_to(edit rng, 3),
    battery: Battery {
      capacity_wh,
      cutoff_wh,
      recovery_wh,
      initial_wh: up_to(edit rng, capacity_wh),
    },
  }

  crossings = List.filled_by(rng.below(4), _ => Crossing {
    place: place(edit rng),
    closes_at_mm_per_hour: 10 + 10 * up_to(edit rng, 2),
    drain_minutes: 5 * up_to(edit rng, 3),
  })

  Tower {
    place: place(edit rng),
    power: if rng.chance(0.3) { :mains } else { :solar(solar) },
    trail: Trail { walk_minutes: 3 * up_to(edit rng, 4), crossings },
  }
}

fn link(edit rng: Rng, a: Size, b: Size) -> Link {
  modes = List.filled_by(rng.between(1, 3), _ => Mode {
    mbps: speed(edit rng),
    margin_db: F64(up_to(edit rng, 8)),
  })

  (from, to) = if rng.chance(0.5) { (a, b) } else { (b, a) }
  Link { from, to, radio: Radio { rain_loss: RainLoss { k: 0.1, alpha: 1.2 }, modes } }
}

fn network(edit rng: Rng) -> Network {
  count = rng.between(2, 5)
  var links = List.filled_by(count - 1, id => link(edit rng, id + 1, rng.below(id + 1)))
  for _ in 0..rng.below(3) {
    from = rng.below(count)
    links.push(link(edit rng, from, (from + rng.between(1, count - 1)) % count))
  }

  Network {
    towers: List.filled_by(count, _ => tower(edit rng)),
    links,
    villages: List.filled_by(4, _ => Village {
      tower: rng.below(count),
      needs_mbps: speed(edit rng),
    }),
    gateway: rng.below(count),
    uplink_mbps: speed(edit rng),
  }
}

// Each day's troubles start in its first 220 minutes, which is when its sun is up.
fn start(edit rng: Rng, minutes: u32) -> u32 {
  1440 * up_to(edit rng, minutes / 1440) + 10 * up_to(edit rng, 22)
}

fn storm(edit rng: Rng, minutes: u32) -> Storm {
  Storm {
    start: start(edit rng, minutes),
    duration: up_to(edit rng, 50),
    from: place(edit rng),
    to: place(edit rng),
    rain_radius_m: up_to(edit rng, 3000),
    rain_mm_per_hour: 10 * up_to(edit rng, 4),
    cloud_radius_m: up_to(edit rng, 5000),
    shade_percent: u8(10 * up_to(edit rng, 10)),
  }
}

fn breakdown(edit rng: Rng, links: [Link], minutes: u32) -> Breakdown {
  id = rng.below(links.size)
  Breakdown {
    minute: start(edit rng, minutes),
    tower: if rng.chance(0.5) { links[id].from } else { links[id].to },
    part: if rng.chance(0.5) { :whole_tower } else { :radio(id) },
    work_minutes: 1 + up_to(edit rng, 10),
  }
}

fn season(edit rng: Rng, links: [Link], minutes: u32) -> Season {
  Season {
    minutes,
    daylight: Daylight { sunrise: 10 * up_to(edit rng, 3), sunset: 150 + 10 * up_to(edit rng, 7) },
    storms: List.filled_by(rng.below(16), _ => storm(edit rng, minutes)),
    breakdowns: List.filled_by(rng.below(12), _ => breakdown(edit rng, links, minutes)),
  }
}

// Gives about half of the towers a timer, which switches while the day's troubles are going on.
fn add_timers(edit rng: Rng, edit towers: [Tower]) {
  for edit relay in towers {
    if rng.chance(0.5) { continue }
    (early, minutes) = (10 * up_to(edit rng, 14), 5 + 5 * up_to(edit rng, 12))
    relay.timer = if rng.chance(0.7) {
      Timer { off_at: early, on_at: early + minutes }
    } else {
      Timer { off_at: early + 3 * minutes, on_at: early }
    }
  }
}

// Returns a plan that's valid. A seed gives the same one with timers as without, apart from those.
pub fn random_world(seed: Int, minutes: u32, has_timers: Bool) -> (Network, Season) {
  var rng = random.new(seed), world = network(edit rng)
  only = season(edit rng, world.links, minutes)
  if has_timers { add_timers(edit rng, edit world.towers) }
  (world, only)
}

// Returns a network, and two seasons of different lengths that are valid for it.
pub fn random_seasons(seed: Int, has_timers: Bool) -> (Network, List<Season>) {
  var rng = random.new(seed), world = network(edit rng)
  seasons: List<Season> = [season(edit rng, world.links, 150), season(edit rng, world.links, 50)]
  if has_timers { add_timers(edit rng, edit world.towers) }
  (world, seasons)
}
