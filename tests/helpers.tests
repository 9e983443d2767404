// Builds the tests' small networks and seasons, whose figures can be worked out by hand.
// Label the numbers in a call, so that the test can be read without this file.

import ../src/comparison { Comparison }
import ../src/plan { Link, Network, Season, Tower, Village }
import ../src/power { Battery, Power, Solar }
import ../src/radio { Mode, Radio, RainLoss }
import ../src/repairs { Breakdown, Part }
import ../src/skies { point, six_to_six, storm_over }
import ../src/trails { Trail }
import ../src/weather { Daylight, Point, Storm }

// The towers. G is the gateway.
pub const g = 0
pub const a = 1
pub const b = 2
pub const c = 3

// The towers stand in a row, 10 km apart.
pub fn place_of(tower: Int) -> Point { point(i32(tower * 10_000)) }

pub fn midway(from: Int, to: Int) -> Point { point(i32((from + to) * 5000)) }

pub fn solar(
  load_watts: u32,
  initial_wh: u32,
  recovery_wh: u32,
  cutoff_wh: u32 = 0,
  panel_watts: u32 = 0,
  capacity_wh: u32 = 2000,
) -> Power {
  battery = Battery { capacity_wh, cutoff_wh, recovery_wh, initial_wh }
  :solar(Solar { panel_watts, load_watts, battery })
}

// It has no panels, so it stays flat.
pub fn flat_from(minute: u32) -> Power { solar(load_watts: 60, initial_wh: minute, recovery_wh: 1) }

// Rain fades it by k dB for each mm an hour, along each kilometer.
pub fn radio_with(modes: [Mode], k: F64 = 1.0) -> Radio {
  Radio { rain_loss: RainLoss { k, alpha: 1.0 }, modes }
}

// Each village is given by its tower. Unless a test gives its own radio, they all need more speed
// than the links have, so that slow service is never mistaken for none.
pub fn network(
  powers: [Power],
  links: [(Int, Int)],
  villages: [Int],
  radio: Radio = radio_with([Mode { mbps: 10, margin_db: 30.0 }]),
  needs_mbps: u32 = 100,
  walk_minutes: u32 = 0,
) -> Network {
  trail = Trail { walk_minutes, crossings: [] }
  Network {
    towers: List.filled_by(powers.size, id => Tower {
      place: place_of(id),
      power: powers[id],
      trail,
    }),
    links: links.map(((from, to)) => Link { from, to, radio }),
    villages: villages.map(tower => Village { tower, needs_mbps }),
    gateway: g,
    uplink_mbps: 1000,
  }
}

pub fn season(
  minutes: u32,
  storms: [Storm] = [],
  breakdowns: [Breakdown] = [],
  daylight: Daylight = six_to_six,
) -> Season {
  Season { minutes, daylight, storms, breakdowns }
}

pub fn shower(over: Point, mm_per_hour: u32, start: u32, end: u32, width_m: u32 = 1000) -> Storm {
  Storm { ..storm_over(over, width_m / 2, mm_per_hour), start, duration: end - start }
}

pub fn every_link_fades(start: u32, end: u32) -> Storm {
  shower(place_of(g), mm_per_hour: 100, start: start, end: end, width_m: 200_000)
}

pub fn breaks(tower: Size, minute: u32, work_minutes: u32, part: Part = :whole_tower) -> Breakdown {
  Breakdown { minute, tower, part, work_minutes }
}

pub fn breaks_for_good(tower: Size, minute: u32, part: Part = :whole_tower) -> Breakdown {
  breaks(tower, minute, u32.max_value(), part)
}

// Returns each village's lost minutes, and those that are beyond one relay.
pub fn lost_and_beyond(comparison: Comparison) -> List<(Int, Int)> {
  comparison.villages.map(village => (village.lost_minutes, village.beyond_one_relay_minutes))
}
