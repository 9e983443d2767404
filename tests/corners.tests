// Corners of the rules, in seasons of 100 minutes whose sun is up all day.

import ../monsoon { compare_remedies, simulate_season }
import ../src/ledger { Loss, Outage }
import ../src/plan { Network, Season }
import ../src/radio { Mode }
import ../src/ranking { Standing }
import ../src/repairs { RepairReport }
import ../src/skies { point }
import ../src/weather { Daylight }
import ./helpers { a, breaks, every_link_fades, g, network, radio_with, season, shower, solar }

const all_day = Daylight { sunrise: 0, sunset: 1440 }

test "of two links between the same towers, the slower one stands in until it fades too" {
  var plan = Network { ..network([:mains; 2], [(g, a); 2], [a, a]), uplink_mbps: 500 }
  plan.towers[a].place = point(5000)
  plan.links[0].radio = radio_with([Mode { mbps: 100, margin_db: 10.0 }], k: 0.1)
  plan.links[1].radio = radio_with([Mode { mbps: 20, margin_db: 30.0 }], k: 0.1)
  plan.villages[0].needs_mbps = 50
  plan.villages[1].needs_mbps = 20

  // These fade the path by 20 dB, and then by 40.
  storms = [
    shower(point(2500), mm_per_hour: 40, start: 10, end: 30, width_m: 6000),
    shower(point(2500), mm_per_hour: 80, start: 30, end: 40, width_m: 6000),
  ]
  wet = season(100, storms, daylight: all_day)
  villages = simulate_season(plan, wet).villages
  expect villages.map(village => (village.slow_minutes, village.lost_minutes))
    == [(20, 10), (0, 10)]
  expect villages[each(0, 1)].losses == [Loss { cause: :rain_fade(0), minutes: 10 }]
  expect compare_remedies(plan, [wet], [3, 4]).dishes.ranking
    == [Standing { tower: g, household_minutes: 70 }, Standing { tower: a, household_minutes: 70 }]
}

test "a tower with no link and no village is accepted, and can hold up the technician" {
  spare = 2
  var plan = network([:mains; 3], [(g, a)], [a], walk_minutes: 10)
  plan.towers[spare].trail.walk_minutes = 20
  breakdowns = [breaks(spare, 0, work_minutes: 5), breaks(a, 1, work_minutes: 5)]
  unlucky = season(100, [], breakdowns, all_day)
  report = simulate_season(plan, unlucky)
  expect report.repairs == [RepairReport { repaired_at: 25 }, RepairReport { repaired_at: 60 }]
  expect report.villages[0].lost_minutes == 59
  expect report.villages[0].losses == [Loss { cause: :broken_tower(a), minutes: 59 }]
  expect compare_remedies(plan, [unlucky], [1]).whole_relay.minutes_won == [[0], [59], [0]]
}

test "the gateway may be the only tower" {
  alone = network([solar(load_watts: 60, initial_wh: 40, recovery_wh: 20, cutoff_wh: 10)], [], [g])
  fine = season(100, daylight: all_day)
  expect simulate_season(alone, fine).villages[0].outages
    == [Outage { start: 30, end: 100, cause: :flat_battery(g) }]

  comparison = compare_remedies(alone, [fine], [2])
  expect each(comparison.power, comparison.whole_relay).ranking
    == [Standing { tower: g, household_minutes: 140 }]
  expect comparison.dishes.ranking.is_empty()
}

// One storm takes no time, and the other starts as the season ends, when this tower breaks.
fn too_late(tower: Size) -> Season {
  storms = [every_link_fades(50, 50), every_link_fades(100, 200)]
  season(100, storms, [breaks(tower, 100, work_minutes: 1)], all_day)
}

test "trouble that takes no time or comes too late costs nothing, but must name a real tower" {
  pair = network([:mains; 2], [(g, a)], [a])
  report = simulate_season(pair, too_late(a))
  expect report.villages[0].lost_minutes == 0
  expect report.repairs == [RepairReport { repaired_at: none, closed_trail_minutes: 0 }]
  expect simulate_season(pair, too_late(2)) fails :breakdown_at_unknown_tower(0)
}

test "a comparison checks the network, then the households, and then the seasons" {
  (pair, seasons) = (network([:mains; 2], [(g, a)], [a]), [too_late(2)])
  no_gateway = Network { ..pair, gateway: 2 }
  expect compare_remedies(no_gateway, seasons, [1, 1]) fails :bad_network(:unknown_gateway)
  expect compare_remedies(pair, seasons, [1, 1]) fails :wrong_household_count(1, 2)
  expect compare_remedies(pair, seasons, [1]) fails :bad_season(0, :breakdown_at_unknown_tower(0))
}
