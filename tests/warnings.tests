// The examples that the README gives of figures that can mislead a planner.

import ../monsoon { compare_remedies, simulate_season }
import ../src/plan { Network, Season }
import ../src/power { Battery, Power, Solar }
import ./by_hand { a, b, g, network, season }

fn with_panels(panel_watts: u32) -> Power {
  battery = Battery { capacity_wh: 1200, cutoff_wh: 240, recovery_wh: 600, initial_wh: 1200 }
  :solar(Solar { panel_watts, load_watts: 35, battery })
}

// The line G - A - B, with a village at A and one at B.
fn line(watts_at_a: u32) -> Network {
  network([:mains, with_panels(watts_at_a), with_panels(80)], [(g, a), (a, b)], [a, b])
}

test "more panels at one relay can cost the next village hours, which no figure shows" {
  clear = Season { ..season(), minutes: 100 * 1440 }
  (before, after) = (simulate_season(line(80), clear), simulate_season(line(90), clear))
  expect before.villages.map(village => village.lost_minutes) == [37_973, 37_973]
  expect after.villages.map(village => village.lost_minutes) == [25_103, 45_713]

  // B itself is flat for just as long, but no longer in the same minutes as A.
  expect after.towers[b] == before.towers[b]
  expect compare_remedies(line(80), [clear], [1, 1]).power.minutes_won[a] == [37_973, 0]
}
