// The parts of small networks and seasons, whose figures can be worked out by hand.

import ../src/comparison { Comparison }
import ../src/plan { Link, Network, Season, Tower, Village }
import ../src/power { Battery, Power, Solar }
import ../src/radio { Mode, Radio, RainLoss }
import ../src/repairs { Breakdown, Part }
import ../src/skies { point, six_to_six, storm_over }
import ../src/trails { Trail }
import ../src/weather { Storm }

// The towers. G is the gateway.
pub const g = 0
pub const a = 1
pub const b = 2
pub const c = 3

// It has no panels, and is flat from this minute on.
pub fn lasts(minutes: u32) -> Power {
  battery = Battery { capacity_wh: 1000, cutoff_wh: 0, recovery_wh: 1, initial_wh: minutes }
  :solar(Solar { panel_watts: 0, load_watts: 60, battery })
}

// The trails are too long for anything to be repaired, and each village needs more speed than any
// link has.
pub fn network(powers: [Power], links: [(Int, Int)], villages: [Int]) -> Network {
  trail = Trail { walk_minutes: 1000, crossings: [] }
  modes = [Mode { mbps: 10, margin_db: 30.0 }]
  radio = Radio { rain_loss: RainLoss { k: 1.0, alpha: 1.0 }, modes }
  Network {
    towers: List.filled_by(powers.size, id => Tower {
      place: point(i32(id * 1000)),
      power: powers[id],
      trail,
    }),
    links: links.map(((from, to)) => Link { from, to, radio }),
    villages: villages.map(tower => Village { tower, needs_mbps: 100 }),
    gateway: g,
    uplink_mbps: 1000,
  }
}

pub fn season(storms: [Storm] = [], breakdowns: [Breakdown] = []) -> Season {
  Season { minutes: 100, daylight: six_to_six, storms, breakdowns }
}

// It drops every link.
pub fn rain(start: u32, end: u32) -> Storm {
  Storm { ..storm_over(point(0), 10_000, 100), start, duration: end - start }
}

pub fn breaks(tower: Size, minute: u32, part: Part = :whole_tower) -> Breakdown {
  Breakdown { minute, tower, part, work_minutes: 1 }
}

// Returns each village's lost minutes, and those that are beyond one relay.
pub fn totals(comparison: Comparison) -> List<(Int, Int)> {
  comparison.villages.map(village => (village.lost_minutes, village.beyond_one_relay_minutes))
}
