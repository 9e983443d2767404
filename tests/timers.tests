// What a timer does to a tower and its villages, and what it leaves alone.

import ../monsoon { compare_remedies, simulate_season }
import ../src/equipment { TowerReport }
import ../src/ledger { Loss, Outage }
import ../src/plan { Network }
import ../src/power { Power }
import ../src/timer { Timer }
import ./helpers {
  a, b, breaks, breaks_for_good, c, every_link_fades, g, lost_and_beyond, network, season, solar,
}
import ./worlds { random_seasons }

fn sleeping(take plan: Network, tower: Int, off_at: u32, on_at: u32) -> Network {
  plan.towers[tower].timer = Timer { off_at, on_at }
  plan
}

// One link from the gateway to A, which serves a village.
fn pair(power: Power = :mains) -> Network { network([:mains, power], [(g, a)], [a]) }

// Returns a tower's minutes asleep, flat and broken.
fn downtime(tower: TowerReport) -> (Int, Int, Int) {
  (tower.asleep_minutes, tower.flat_minutes, tower.broken_minutes)
}

test "a tower sleeps every night, and starts the season asleep" {
  report = simulate_season(sleeping(pair(), a, 1380, 300), season(2880))
  expect report.villages[0].outages == [
    Outage { start: 0, end: 300, cause: :sleep(a) },
    Outage { start: 1380, end: 1740, cause: :sleep(a) },
    Outage { start: 2820, end: 2880, cause: :sleep(a) },
  ]
  expect report.villages[0].losses == [Loss { cause: :sleep(a), minutes: 720 }]
  expect downtime(report.towers[a]) == (720, 0, 0)
}

test "a tower wakes with the charge that it had, and power doesn't win back its sleep" {
  plan = sleeping(pair(solar(load_watts: 60, initial_wh: 60, recovery_wh: 100)), a, 20, 50)
  until_waking = simulate_season(plan, season(50))
  expect until_waking.towers[a].lowest_charge_wh == 40.0
  expect simulate_season(plan, season(100)).villages[0].outages == [
    Outage { start: 20, end: 50, cause: :sleep(a) },
    Outage { start: 90, end: 100, cause: :flat_battery(a) },
  ]

  comparison = compare_remedies(plan, [season(100)], [1])
  expect comparison.power.minutes_won == [[0], [10]]
  expect comparison.whole_relay.minutes_won == [[0], [40]]
}

test "two sleeping towers on a line cost each minute once, blamed nearest the gateway" {
  line = network([:mains; 3], [(g, a), (a, b)], [b])
  plan = sleeping(sleeping(line, a, 20, 50), b, 40, 70)
  report = simulate_season(plan, season(100))
  expect report.villages[0].losses
    == [Loss { cause: :sleep(a), minutes: 30 }, Loss { cause: :sleep(b), minutes: 20 }]
  expect report.towers.map(tower => tower.asleep_minutes) == [0, 30, 30]

  comparison = compare_remedies(plan, [season(100)], [1])
  expect comparison.whole_relay.minutes_won == [[0], [20], [20]]
  expect lost_and_beyond(comparison) == [(50, 10)]
}

test "a ring is only cut while both of its sides sleep" {
  ring = network([:mains; 4], [(g, a), (a, c), (c, b), (b, g)], [c])
  plan = sleeping(sleeping(ring, a, 20, 50), b, 40, 70)
  expect simulate_season(plan, season(100)).villages[0].outages
    == [Outage { start: 40, end: 50, cause: :sleep(a) }]
}

test "a tower that breaks in its sleep counts as broken" {
  report =
    simulate_season(sleeping(pair(), a, 20, 50), season(100, breakdowns: [breaks_for_good(a, 40)]))
  expect downtime(report.towers[a]) == (20, 0, 60)
  expect report.villages[0].losses
    == [Loss { cause: :broken_tower(a), minutes: 60 }, Loss { cause: :sleep(a), minutes: 20 }]
}

test "the gateway can sleep, and only its own whole relay wakes it" {
  (plan, wet) = (sleeping(pair(), g, 20, 50), season(100, [every_link_fades(40, 60)]))
  expect simulate_season(plan, wet).villages[0].losses
    == [Loss { cause: :sleep(g), minutes: 30 }, Loss { cause: :rain_fade(0), minutes: 10 }]

  comparison = compare_remedies(plan, [wet], [1])
  expect comparison.power.minutes_won == [[0], [0]]
  expect comparison.dishes.minutes_won == [[10], [10]]
  expect comparison.whole_relay.minutes_won == [[40], [10]]
}

test "a season that starts in a timer's hours wakes the tower without its recovery charge" {
  plan = sleeping(pair(solar(load_watts: 60, initial_wh: 60, recovery_wh: 100)), a, 1430, 10)
  expect downtime(simulate_season(plan, season(100)).towers[a]) == (10, 30, 0)
}

test "a flat tower counts as asleep in its timer's hours, so power doesn't win those" {
  plan = sleeping(pair(solar(load_watts: 60, initial_wh: 10, recovery_wh: 100)), a, 20, 50)
  expect downtime(simulate_season(plan, season(100)).towers[a]) == (30, 60, 0)
  expect compare_remedies(plan, [season(100)], [1]).power.minutes_won == [[0], [60]]
}

test "the technician mends a sleeping tower, which then waits for its recovery charge" {
  power = solar(load_watts: 60, initial_wh: 60, recovery_wh: 100)
  plan = sleeping(network([:mains, power], [(g, a)], [a], walk_minutes: 10), a, 0, 400)

  // The walk starts at sunrise, in minute 360.
  morning = season(420, breakdowns: [breaks(a, 300, work_minutes: 5)])
  expect simulate_season(plan, morning).villages[0].outages == [
    Outage { start: 0, end: 300, cause: :sleep(a) },
    Outage { start: 300, end: 375, cause: :broken_tower(a) },
    Outage { start: 375, end: 400, cause: :sleep(a) },
    Outage { start: 400, end: 420, cause: :flat_battery(a) },
  ]
}

test "timers change nothing about the repairs or the links, or any tower that has none" (
  seed: Int,
) {
  (network, seasons) = random_seasons(seed, has_timers: true)
  with_timers = simulate_season(network, seasons[0])
  without = simulate_season(random_seasons(seed, has_timers: false).0, seasons[0])
  expect with_timers.repairs == without.repairs and with_timers.links == without.links
  for id, tower in network.towers {
    expect with_timers.towers[id].broken_minutes == without.towers[id].broken_minutes
    if tower.timer is none { expect with_timers.towers[id] == without.towers[id] }
  }
}
