import ./src/equipment { TowerReport }
import ./src/ledger { Loss, Outage }
import ./src/plan { Link, Tower, Village }
import ./src/power { Battery, Power, Solar }
import ./src/radio { Mode, Radio, RainLoss }
import ./src/repairs { Breakdown, Part, RepairReport }
import ./src/routing { Cause }
import ./src/skies { point, six_to_six, storm_over }
import ./src/trails { Crossing, Trail }
import ./src/weather { Storm }

// A shower slows this link above 10 mm an hour, and drops it above 30.
fn link(from: Size, to: Size) -> Link {
  modes = [Mode { mbps: 100, margin_db: 10.0 }, Mode { mbps: 10, margin_db: 30.0 }]
  Link { from, to, radio: Radio { rain_loss: RainLoss { k: 1.0, alpha: 1.0 }, modes } }
}

// The gateway and two relays, 10 km apart. Each serves a village, and is an hour's walk away.
fn line() -> Network {
  trail = Trail { walk_minutes: 60, crossings: [] }
  Network {
    towers: List.filled_by(3, id => Tower { place: point(i32(id * 10_000)), power: :mains, trail }),
    links: [link(0, 1), link(1, 2)],
    villages: List.filled_by(3, tower => Village { tower, needs_mbps: 100 }),
    gateway: 0,
    uplink_mbps: 1000,
  }
}

// It uses 1 Wh a minute, so its first charge lasts for 100 minutes.
fn solar(panel_watts: u32) -> Power {
  battery = Battery { capacity_wh: 2000, cutoff_wh: 100, recovery_wh: 200, initial_wh: 200 }
  :solar(Solar { panel_watts, load_watts: 60, battery })
}

fn day(storms: [Storm] = [], breakdowns: [Breakdown] = []) -> Season {
  Season { minutes: 1440, daylight: six_to_six, storms, breakdowns }
}

// Rain over one kilometer of the line.
fn shower(east_m: i32, rain: u32, start: u32, end: u32) -> Storm {
  Storm { ..storm_over(point(east_m), 500, rain), start, duration: end - start }
}

fn breaks(tower: Size, minute: u32, part: Part = :whole_tower) -> Breakdown {
  Breakdown { minute, tower, part, work_minutes: 30 }
}

fn lost(report: Report) -> List<Int> { report.villages.map(village => village.lost_minutes) }

test "a fine day loses nothing" { expect lost(simulate_season(line(), day())) == [0, 0, 0] }

test "light rain slows the villages behind a link, and heavy rain cuts them off" {
  report = simulate_season(line(), day([shower(5000, 20, 100, 140), shower(15_000, 40, 130, 160)]))
  expect report.villages.map(village => village.slow_minutes) == [0, 40, 30]
  expect lost(report) == [0, 0, 30]
  expect report.villages[2].losses == [Loss { cause: :rain_fade(1), minutes: 30 }]
}

test "an uplink that's thinner than a village needs makes it slow all season" {
  (uplink_mbps, slow) = each((99, 1440), (100, 0))
  report = simulate_season(Network { ..line(), uplink_mbps: u32(uplink_mbps) }, day())
  expect report.villages.map(village => village.slow_minutes) == [slow, slow, slow]
  expect lost(report) == [0, 0, 0]
}

test "a drifting storm drops one link and then the next" {
  storm = Storm { ..shower(0, 100, 0, 200), to: point(20_000), rain_radius_m: 160 }
  expect simulate_season(line(), day([storm])).villages[2].outages == [
    Outage { start: 2, end: 99, cause: :rain_fade(0) },
    Outage { start: 102, end: 199, cause: :rain_fade(1) },
  ]
}

test "a shower that a link can just stand doesn't drop it while drifting along its path" {
  storm = Storm { ..shower(2000, 30, 0, 700), to: point(8000) }
  report = simulate_season(line(), day([storm]))
  expect lost(report) == [0, 0, 0]
  expect report.links[0].slowed_minutes == 700
}

test "failures that overlap are counted once" {
  season = day([shower(5000, 40, 620, 640), shower(15_000, 40, 610, 700)], [breaks(1, 600)])
  report = simulate_season(line(), season)
  expect lost(report) == [0, 90, 100]
  expect report.villages[2].losses == [
    Loss { cause: :broken_tower(1), minutes: 70 },
    Loss { cause: :rain_fade(0), minutes: 20 },
    Loss { cause: :rain_fade(1), minutes: 10 },
  ]
}

test "a second chain keeps a village in service" {
  var network = line()
  network.links.push(link(2, 0))
  expect lost(simulate_season(network, day([], [breaks(1, 600)]))) == [0, 90, 0]
}

test "a flat battery cuts off the valley behind it, for longer under cloud" {
  var network = line()
  network.towers[1].power = solar(600)

  // By t minutes after sunrise, the panels have made 7200/π × (1 - cos(πt/720)) Wh. That reaches
  // the 100 Wh that's needed at t = 67.95, or in half the light at t = 96.46.
  (storms, restart) =
    each((List<Storm>(), 428), (List.filled(1, storm_over(point(10_000), 500, 0)), 457))
  report = simulate_season(network, day(storms))
  expect report.villages[0].outages.is_empty()
  expect report.villages[each(1, 2)].outages
    == [Outage { start: 100, end: restart, cause: :flat_battery(1) }]
}

test "a broken radio waits for a flooded ford to drain" {
  var network = line()
  network.towers[2].trail.crossings = [
    Crossing { place: point(-5000), closes_at_mm_per_hour: 20, drain_minutes: 120 },
  ]
  report = simulate_season(network, day([shower(-5000, 20, 500, 560)], [breaks(2, 600, :radio(1))]))
  expect report.repairs == [RepairReport { repaired_at: 770, closed_trail_minutes: 80 }]
  expect report.villages[2].outages == [Outage { start: 600, end: 770, cause: :broken_link(1) }]
}

test "a landslide at any one of a trail's crossings stops the technician" {
  var network = line()
  places: [i32; 3] = [-5000, -10_000, -15_000]
  network.towers[2].trail.crossings = places.map(east_m => Crossing {
    place: point(east_m),
    closes_at_mm_per_hour: 20,
    drain_minutes: 120,
  })

  // It comes down when the technician is half way there.
  season = day([shower(places[each(0..3)], 20, 630, 640)], [breaks(2, 600)])
  expect simulate_season(network, season).repairs
    == [RepairReport { repaired_at: 820, closed_trail_minutes: 130 }]
}

test "a tower that charged while it was broken restarts as soon as it's repaired" {
  var network = line()
  network.towers[1].power = solar(600)

  // It breaks 50 Wh short of its recovery charge, and has made 171 Wh by the end of the repair.
  expect simulate_season(network, day([], [breaks(1, 50)])).villages[1].outages
    == [Outage { start: 50, end: 450, cause: :broken_tower(1) }]
}

test "a breakdown at dusk lasts until the next morning, or the season's end" {
  season = day([], [breaks(0, 1080)])
  expect lost(simulate_season(line(), season)) == [360, 360, 360]
  expect lost(simulate_season(line(), Season { ..season, minutes: 2880 })) == [810, 810, 810]
}

test "a long repair uses every minute of daylight, day after day" {
  // The walk and the work take exactly ten days of twelve hours.
  season = day([], [Breakdown { ..breaks(1, 0), work_minutes: 10 * 720 - 60 }])
  expect simulate_season(line(), Season { ..season, minutes: 11 * 1440 }).repairs[0].repaired_at
    == 9 * 1440 + 1080
}

test "each tower's and link's own troubles are reported, even where another was blamed" {
  var network = line()
  network.towers[2].power = solar(0)
  storms = [shower(15_000, 20, 0, 10), shower(15_000, 40, 580, 620)]
  report = simulate_season(network, day(storms, [breaks(2, 600, :radio(1)), breaks(2, 900)]))
  expect report.towers[0] == TowerReport { lowest_charge_wh: none }
  expect report.towers[2]
    == TowerReport { flat_minutes: 1250, broken_minutes: 90, lowest_charge_wh: 100.0 }

  far = report.links[1]
  expect (far.slowed_minutes, far.faded_minutes, far.broken_minutes) == (10, 20, 90)
  expect far.deepest_fade_db == 40.0 and report.links[0].deepest_fade_db == 0.0
}

test "a season may have no minutes, and a network no villages" {
  expect lost(simulate_season(line(), Season { ..day([], [breaks(0, 0)]), minutes: 0 }))
    == [0, 0, 0]
  expect simulate_season(Network { ..line(), links: [], villages: [] }, day()).villages.is_empty()
}

test "a plan whose parts don't fit together is refused" {
  expect simulate_season(Network { ..line(), gateway: 3 }, day()) fails :unknown_gateway
  expect simulate_season(
    Network { ..line(), links: [each(link(0, 3), link(3, 0))] },
    day(),
  ) fails :link_to_unknown_tower(0)
  expect simulate_season(Network { ..line(), links: [link(1, 1)] }, day()) fails :link_to_itself(0)
  expect simulate_season(Network { ..line(), links: [link(0, 1)] }, day()) fails :isolated_village(
    2
  )
  expect simulate_season(
    Network { ..line(), villages: [Village { tower: 3, needs_mbps: 0 }] },
    day(),
  ) fails :village_at_unknown_tower(0)
  expect simulate_season(line(), day([], [breaks(3, 0)])) fails :breakdown_at_unknown_tower(0)
  expect simulate_season(
    line(),
    day([], [breaks(0, 0, :radio(each(1, 2)))]),
  ) fails :breakdown_of_unknown_radio(0)
}

test "a refusal says in words which item is at fault, and how" {
  (fault, words) = each(
    (BadPlan.unknown_gateway, "the gateway isn't one of the towers"),
    (BadPlan.link_to_unknown_tower(7), "link 7 ends at a tower that doesn't exist"),
    (BadPlan.link_to_itself(7), "link 7 joins a tower to itself"),
    (BadPlan.village_at_unknown_tower(7), "village 7 is served by a tower that doesn't exist"),
    (BadPlan.isolated_village(7), "village 7 can't reach the gateway even when everything works"),
    (BadPlan.breakdown_at_unknown_tower(7), "breakdown 7 is at a tower that doesn't exist"),
    (
      BadPlan.breakdown_of_unknown_radio(7),
      "breakdown 7 names a link that doesn't end at its tower",
    ),
  )
  expect "{fault}" == words
}

type LineLink = Int where 0 <= it < 2
type LineTower = Int where 0 <= it < 3

test "a village on the line loses exactly the minutes in which anything upstream is down" (
  rains: [(LineLink, u8, u8); 4],
  faults: [(LineTower, u8); 2],
) {
  storms = rains.map(
    ((id, start, length)) => shower(
      i32(5000 + id * 10_000),
      40,
      300 + u32(start),
      300 + u32(start) + length,
    )
  )
  breakdowns = faults.map(((tower, minute)) => breaks(tower, 300 + u32(minute)))
  report = simulate_season(line(), Season { ..day(storms, breakdowns), minutes: 700 })

  // Walk down the line from the gateway, keeping each minute's first failure.
  var expected = Map<Int, Cause>()
  for tower in 0..3 {
    for id, storm in storms {
      if rains[id].0 + 1 != tower { continue }
      for minute in Int(storm.start)..min(Int(storm.start + storm.duration), 700) {
        _ = expected.get_or_insert(minute, :rain_fade(tower - 1))
      }
    }

    for id, breakdown in breakdowns {
      if breakdown.tower != tower { continue }
      for minute in Int(breakdown.minute)..(report.repairs[id].repaired_at else 700) {
        _ = expected.get_or_insert(minute, :broken_tower(tower))
      }
    }

    expect report.villages[tower].lost_minutes == expected.size
    for outage in report.villages[tower].outages {
      for minute in outage.start..outage.end { expect expected.get(minute) == outage.cause }
    }
  }
}

test "a spare link never costs a village any service" (
  rains: [(LineLink, u8, u8); 4],
  dark: LineTower,
) {
  var network = line()
  network.towers[dark].power = solar(0)
  storms =
    rains.map(((id, rain, start)) => shower(i32(5000 + id * 10_000), rain, start, u32(start) + 40))
  season = Season { ..day(storms), minutes: 300 }
  before = lost(simulate_season(network, season))
  network.links.push(link(0, 2))
  for id, minutes in lost(simulate_season(network, season)) { expect minutes <= before[id] }
}
