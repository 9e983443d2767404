// Examples of the figures that the README warns a planner about.

import ../monsoon { compare_remedies, simulate_season }
import ../src/plan { Network }
import ../src/radio { Mode }
import ../src/skies { point }
import ../src/trails { Crossing }
import ../src/weather { Storm }
import ./helpers { a, b, breaks, g, midway, network, radio_with, season, shower, solar }

// The line G - A - B, with a village at A and one at B.
fn line(watts_at_a: u32) -> Network {
  relays = [watts_at_a, 80].map(
    panel_watts => solar(
      load_watts: 35,
      initial_wh: 1200,
      recovery_wh: 600,
      cutoff_wh: 240,
      panel_watts: panel_watts,
      capacity_wh: 1200,
    )
  )
  network([:mains, relays[0], relays[1]], [(g, a), (a, b)], [a, b])
}

test "more panels at one relay can cost the next village hours, which no figure shows" {
  clear = season(100 * 1440)
  (before, after) = (simulate_season(line(80), clear), simulate_season(line(90), clear))
  expect before.villages.map(village => village.lost_minutes) == [37_973, 37_973]
  expect after.villages.map(village => village.lost_minutes) == [25_103, 45_713]

  // B itself is flat for just as long, but no longer in the same minutes as A.
  expect after.towers[b] == before.towers[b]
  expect compare_remedies(line(80), [clear], [1, 1]).power.minutes_won[a] == [37_973, 0]
}

// Returns how long a repair waits for a crossing that takes three days to drain, when a cell of
// this width starts at `start_m` east of it and drifts east at 1 km a minute.
fn wait_for_trail(width_m: u32, start_m: i32) -> Int {
  var plan = network([:mains; 2], [(g, a)], [a], walk_minutes: 60)
  plan.towers[a].trail.crossings = [
    Crossing { place: point(0), closes_at_mm_per_hour: 60, drain_minutes: 3 * 1440 },
  ]
  still = shower(point(start_m), mm_per_hour: 100, start: 0, end: 10, width_m: width_m)
  cell = Storm { ..still, to: point(start_m + 10_000) }
  report = simulate_season(plan, season(4 * 1440, [cell], [breaks(a, 0, work_minutes: 1)]))
  report.repairs[0].closed_trail_minutes
}

test "a small, fast cell can jump over a crossing, and one that's wider than its drift can't" {
  expect wait_for_trail(800, -5000) / 1440 == 3
  expect wait_for_trail(800, -4500) == 0
  expect wait_for_trail(1002, each(-5000, -4750, -4500, -4250)) / 1440 == 3
}

test "no remedy wins back slow minutes, unless the slow mode is left out" {
  radio = radio_with([Mode { mbps: 100, margin_db: 6.0 }, Mode { mbps: 1, margin_db: 200.0 }])
  var plan = network([:mains; 2], [(g, a)], [a], radio, needs_mbps: 50)
  wet_day = season(1440, [shower(midway(g, a), mm_per_hour: 100, start: 0, end: 1440)])
  village = simulate_season(plan, wet_day).villages[0]
  expect (village.slow_minutes, village.lost_minutes) == (1440, 0)
  expect compare_remedies(plan, [wet_day], [1]).dishes.ranking.is_empty()

  plan.links[0].radio.modes.retain(mode => mode.mbps >= 50)
  expect compare_remedies(plan, [wet_day], [1]).dishes.minutes_won[a] == [1440]
}
