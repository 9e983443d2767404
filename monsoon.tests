import ./src/equipment { TowerReport }
import ./src/ledger { Loss, Outage }
import ./src/radio { Mode }
import ./src/repairs { RepairReport }
import ./src/routing { Cause }
import ./src/skies { point, storm_over }
import ./src/trails { Crossing }
import ./src/weather { Storm }
import ./tests/helpers {
  a, b, breaks, g, midway, network, place_of, radio_with, season, shower, solar,
}

// G, A and B each serve a village. A shower that's 1 km wide slows a link above 10 mm an hour, and
// drops it above 30.
fn joined_by(links: [(Int, Int)]) -> Network {
  radio = radio_with([Mode { mbps: 100, margin_db: 10.0 }, Mode { mbps: 10, margin_db: 30.0 }])
  network([:mains; 3], links, [g, a, b], radio, needs_mbps: 100, walk_minutes: 60)
}

fn line() -> Network { joined_by([(g, a), (a, b)]) }

fn lost(report: Report) -> List<Int> { report.villages.map(village => village.lost_minutes) }

test "a fine day loses nothing" {
  expect lost(simulate_season(line(), season(1440))) == [0, 0, 0]
}

test "light rain slows the villages behind a link, and heavy rain cuts them off" {
  storms = [
    shower(midway(g, a), mm_per_hour: 20, start: 100, end: 140),
    shower(midway(a, b), mm_per_hour: 40, start: 130, end: 160),
  ]
  report = simulate_season(line(), season(1440, storms))
  expect report.villages.map(village => village.slow_minutes) == [0, 40, 30]
  expect lost(report) == [0, 0, 30]
  expect report.villages[2].losses == [Loss { cause: :rain_fade(1), minutes: 30 }]
}

test "an uplink that's thinner than a village needs makes it slow all season" {
  (uplink_mbps, slow) = each((99, 1440), (100, 0))
  report = simulate_season(Network { ..line(), uplink_mbps: u32(uplink_mbps) }, season(1440))
  expect report.villages.map(village => village.slow_minutes) == [slow, slow, slow]
  expect lost(report) == [0, 0, 0]
}

test "a drifting storm drops one link and then the next" {
  still = shower(place_of(g), mm_per_hour: 100, start: 0, end: 200, width_m: 320)
  storm = Storm { ..still, to: place_of(b) }
  expect simulate_season(line(), season(1440, [storm])).villages[2].outages == [
    Outage { start: 2, end: 99, cause: :rain_fade(0) },
    Outage { start: 102, end: 199, cause: :rain_fade(1) },
  ]
}

test "a shower that a link can just stand doesn't drop it while drifting along its path" {
  storm = Storm { ..shower(point(2000), mm_per_hour: 30, start: 0, end: 700), to: point(8000) }
  report = simulate_season(line(), season(1440, [storm]))
  expect lost(report) == [0, 0, 0]
  expect report.links[0].slowed_minutes == 700
}

test "failures that overlap are counted once" {
  storms = [
    shower(midway(g, a), mm_per_hour: 40, start: 620, end: 640),
    shower(midway(a, b), mm_per_hour: 40, start: 610, end: 700),
  ]
  report = simulate_season(line(), season(1440, storms, [breaks(a, 600, work_minutes: 30)]))
  expect lost(report) == [0, 90, 100]
  expect report.villages[2].losses == [
    Loss { cause: :broken_tower(a), minutes: 70 },
    Loss { cause: :rain_fade(0), minutes: 20 },
    Loss { cause: :rain_fade(1), minutes: 10 },
  ]
}

test "a second chain keeps a village in service" {
  ring = joined_by([(g, a), (a, b), (b, g)])
  unlucky = season(1440, breakdowns: [breaks(a, 600, work_minutes: 30)])
  expect lost(simulate_season(ring, unlucky)) == [0, 90, 0]
}

test "a flat battery cuts off the valley behind it, for longer under cloud" {
  var plan = line()
  plan.towers[a].power =
    solar(load_watts: 60, initial_wh: 200, recovery_wh: 200, cutoff_wh: 100, panel_watts: 600)

  // By t minutes after sunrise, the panels have made 7200/π × (1 - cos(πt/720)) Wh. That reaches
  // the 100 Wh that's needed at t = 67.95, or in half the light at t = 96.46.
  (storms, restart) =
    each((List<Storm>(), 428), (List.filled(1, storm_over(place_of(a), 500, 0)), 457))
  report = simulate_season(plan, season(1440, storms))
  expect report.villages[0].outages.is_empty()
  expect report.villages[each(1, 2)].outages
    == [Outage { start: 100, end: restart, cause: :flat_battery(a) }]
}

test "a broken radio waits for a flooded ford to drain" {
  var plan = line()
  plan.towers[b].trail.crossings = [
    Crossing { place: point(-5000), closes_at_mm_per_hour: 20, drain_minutes: 120 },
  ]
  flood = shower(point(-5000), mm_per_hour: 20, start: 500, end: 560)
  unlucky = season(1440, [flood], [breaks(b, 600, work_minutes: 30, part: :radio(1))])
  report = simulate_season(plan, unlucky)
  expect report.repairs == [RepairReport { repaired_at: 770, closed_trail_minutes: 80 }]
  expect report.villages[2].outages == [Outage { start: 600, end: 770, cause: :broken_link(1) }]
}

test "a landslide at any one of a trail's crossings stops the technician" {
  var plan = line()
  places: [i32; 3] = [-5000, -10_000, -15_000]
  plan.towers[b].trail.crossings = places.map(east_m => Crossing {
    place: point(east_m),
    closes_at_mm_per_hour: 20,
    drain_minutes: 120,
  })

  // It comes down when the technician is half way there.
  landslide = shower(point(places[each(0..3)]), mm_per_hour: 20, start: 630, end: 640)
  unlucky = season(1440, [landslide], [breaks(b, 600, work_minutes: 30)])
  expect simulate_season(plan, unlucky).repairs
    == [RepairReport { repaired_at: 820, closed_trail_minutes: 130 }]
}

test "a tower that charged while it was broken restarts as soon as it's repaired" {
  var plan = line()
  plan.towers[a].power =
    solar(load_watts: 60, initial_wh: 200, recovery_wh: 200, cutoff_wh: 100, panel_watts: 600)

  // It breaks 50 Wh short of its recovery charge, and has made 171 Wh by the end of the repair.
  unlucky = season(1440, breakdowns: [breaks(a, 50, work_minutes: 30)])
  expect simulate_season(plan, unlucky).villages[1].outages
    == [Outage { start: 50, end: 450, cause: :broken_tower(a) }]
}

test "a breakdown at dusk lasts until the next morning, or the season's end" {
  at_dusk = [breaks(g, 1080, work_minutes: 30)]
  expect lost(simulate_season(line(), season(1440, breakdowns: at_dusk))) == [360, 360, 360]
  expect lost(simulate_season(line(), season(2880, breakdowns: at_dusk))) == [810, 810, 810]
}

test "a long repair uses every minute of daylight, day after day" {
  // The walk and the work take exactly ten days of twelve hours.
  unlucky = season(11 * 1440, breakdowns: [breaks(a, 0, work_minutes: 10 * 720 - 60)])
  expect simulate_season(line(), unlucky).repairs[0].repaired_at == 9 * 1440 + 1080
}

test "each tower's and link's own troubles are reported, even where another was blamed" {
  var plan = line()
  plan.towers[b].power = solar(load_watts: 60, initial_wh: 200, recovery_wh: 200, cutoff_wh: 100)
  storms = [
    shower(midway(a, b), mm_per_hour: 20, start: 0, end: 10),
    shower(midway(a, b), mm_per_hour: 40, start: 580, end: 620),
  ]
  breakdowns = [breaks(b, 600, work_minutes: 30, part: :radio(1)), breaks(b, 900, work_minutes: 30)]
  report = simulate_season(plan, season(1440, storms, breakdowns))
  expect report.towers[g] == TowerReport { lowest_charge_wh: none }
  expect report.towers[b]
    == TowerReport { flat_minutes: 1250, broken_minutes: 90, lowest_charge_wh: 100.0 }

  far = report.links[1]
  expect (far.slowed_minutes, far.faded_minutes, far.broken_minutes) == (10, 20, 90)
  expect far.deepest_fade_db == 40.0 and report.links[0].deepest_fade_db == 0.0
}

test "a season may have no minutes, and a network no villages" {
  expect lost(simulate_season(line(), season(0, breakdowns: [breaks(g, 0, work_minutes: 30)])))
    == [0, 0, 0]
  expect simulate_season(Network { ..line(), links: [], villages: [] }, season(1440)).villages
    .is_empty()
}

test "a plan whose parts don't fit together is refused" {
  fine = season(1440)
  expect simulate_season(Network { ..line(), gateway: 3 }, fine) fails :unknown_gateway
  expect simulate_season(joined_by([each((g, 3), (3, g))]), fine) fails :link_to_unknown_tower(0)
  expect simulate_season(joined_by([(a, a)]), fine) fails :link_to_itself(0)
  expect simulate_season(joined_by([(g, a)]), fine) fails :isolated_village(2)

  stray_village = network([:mains; 3], [(g, a), (a, b)], [3])
  expect simulate_season(stray_village, fine) fails :village_at_unknown_tower(0)

  no_tower = season(1440, breakdowns: [breaks(3, 0, work_minutes: 30)])
  no_radio = season(1440, breakdowns: [breaks(g, 0, work_minutes: 30, part: :radio(each(1, 2)))])
  expect simulate_season(line(), no_tower) fails :breakdown_at_unknown_tower(0)
  expect simulate_season(line(), no_radio) fails :breakdown_of_unknown_radio(0)
}

test "a refusal says in words which item is at fault, and how" {
  (fault, words) = each(
    (BadPlan.unknown_gateway, "the gateway isn't one of the towers"),
    (BadPlan.link_to_unknown_tower(7), "link 7 ends at a tower that doesn't exist"),
    (BadPlan.link_to_itself(7), "link 7 joins a tower to itself"),
    (BadPlan.village_at_unknown_tower(7), "village 7 is served by a tower that doesn't exist"),
    (BadPlan.isolated_village(7), "village 7 can't reach the gateway even when everything works"),
    (BadPlan.breakdown_at_unknown_tower(7), "breakdown 7 is at a tower that doesn't exist"),
    (
      BadPlan.breakdown_of_unknown_radio(7),
      "breakdown 7 names a link that doesn't end at its tower",
    ),
  )
  expect "{fault}" == words
}

type LineLink = Int where 0 <= it < 2
type LineTower = Int where 0 <= it < 3

test "a village on the line loses exactly the minutes in which anything upstream is down" (
  rains: [(LineLink, u8, u8); 4],
  faults: [(LineTower, u8); 2],
) {
  storms = rains.map(
    ((id, start, length)) => shower(
      midway(id, id + 1),
      mm_per_hour: 40,
      start: 300 + u32(start),
      end: 300 + u32(start) + length,
    )
  )
  breakdowns = faults.map(((tower, minute)) => breaks(tower, 300 + u32(minute), work_minutes: 30))
  report = simulate_season(line(), season(700, storms, breakdowns))

  // Walk down the line from the gateway, keeping each minute's first failure.
  var expected = Map<Int, Cause>()
  for tower in 0..3 {
    for id, storm in storms {
      if rains[id].0 + 1 != tower { continue }
      for minute in Int(storm.start)..min(Int(storm.start + storm.duration), 700) {
        _ = expected.get_or_insert(minute, :rain_fade(tower - 1))
      }
    }

    for id, breakdown in breakdowns {
      if breakdown.tower != tower { continue }
      for minute in Int(breakdown.minute)..(report.repairs[id].repaired_at else 700) {
        _ = expected.get_or_insert(minute, :broken_tower(tower))
      }
    }

    expect report.villages[tower].lost_minutes == expected.size
    for outage in report.villages[tower].outages {
      for minute in outage.start..outage.end { expect expected.get(minute) == outage.cause }
    }
  }
}

test "a spare link never costs a village any service" (
  rains: [(LineLink, u8, u8); 4],
  dark: LineTower,
) {
  var plan = line()
  plan.towers[dark].power = solar(load_watts: 60, initial_wh: 200, recovery_wh: 200, cutoff_wh: 100)
  storms = rains.map(
    ((id, rain, start)) => shower(
      midway(id, id + 1),
      mm_per_hour: rain,
      start: start,
      end: u32(start) + 40,
    )
  )
  unlucky = season(300, storms)
  before = lost(simulate_season(plan, unlucky))
  plan.links = joined_by([(g, a), (a, b), (g, b)]).links
  for id, minutes in lost(simulate_season(plan, unlucky)) { expect minutes <= before[id] }
}
