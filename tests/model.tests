// Compares whole reports with a slow, plain model of the rules in SPEC.md, README.md and NOTES.md.
// The model shares only the geometry of the sky and the formula for fade with the library, so that
// one slip can't be in both.

import ../monsoon { compare_remedies, simulate_season }
import ../src/chains { Wire, best_by_trying_all }
import ../src/comparison { VillageTotals }
import ../src/equipment { LinkReport, TowerReport }
import ../src/ledger { Loss, Outage, VillageReport }
import ../src/plan { Link, Network, Season, Tower, Village }
import ../src/radio { Radio }
import ../src/ranking { Standing }
import ../src/remedies { Remedy }
import ../src/repairs { Breakdown, Part, RepairReport }
import ../src/routing { LinkState, Service, TowerState }
import ../src/simulation { Report }
import ../src/trails { Trail }
import ../src/weather { Sky }
import ./worlds { random_seasons, random_world }

// Returns whether the trail is open, for each minute.
fn openings(trail: Trail, skies: [Sky]) -> List<Bool> {
  var is_open = List.filled(skies.size, true)
  for minute, sky in skies {
    for crossing in trail.crossings {
      if sky.rain_at(crossing.place) < crossing.closes_at_mm_per_hour { continue }
      for wet in minute..min(minute + 1 + crossing.drain_minutes, skies.size) {
        is_open[wet] = false
      }
    }
  }

  is_open
}

fn repair(towers: [Tower], season: Season, skies: [Sky]) -> List<RepairReport> {
  Season { breakdowns, daylight, .. } = season
  is_open = towers.map(tower => openings(tower.trail, skies))
  oldest_first =
    List.filled_by(breakdowns.size, id => id).sorted_by(id => (breakdowns[id].minute, id))
  var reports = List.filled(breakdowns.size, RepairReport {})
  var worked = List.filled(breakdowns.size, 0), walked = 0
  var bound_for: Size? = none
  for minute in 0..skies.size {
    waiting =
      oldest_first.filter(id => breakdowns[id].minute <= minute and reports[id].repaired_at is none)
    for id in waiting {
      if not is_open[breakdowns[id].tower][minute] { reports[id].closed_trail_minutes += 1 }
    }

    if not daylight.sunrise <= minute % 1440 < daylight.sunset { continue }
    if bound_for is none {
      bound_for = waiting.map(id => breakdowns[id].tower).first_where(at => is_open[at][minute])
    }

    tower = bound_for else continue
    there = waiting.filter(id => breakdowns[id].tower == tower)
    if there.first() is some(id) and walked == towers[tower].trail.walk_minutes {
      worked[id] += 1
      if worked[id] == breakdowns[id].work_minutes { reports[id].repaired_at = minute + 1 }
    } else if is_open[tower][minute] {
      walked += if there.is_empty() { -1 } else { 1 }
    }

    if walked == 0 and there.all(id => reports[id].repaired_at is not none) { bound_for = none }
  }

  reports
}

// Returns whether any breakdown that `matters` is waiting for its repair, for each minute.
fn breakages(
  season: Season,
  repairs: [RepairReport],
  matters: fn(Breakdown) -> Bool,
) -> List<Bool> {
  var is_broken = List.filled(season.minutes, false)
  for id, breakdown in season.breakdowns {
    if not matters(breakdown) { continue }
    for minute in Int(breakdown.minute)..(repairs[id].repaired_at else Int(season.minutes)) {
      is_broken[minute] = true
    }
  }

  is_broken
}

// Returns whether a tower's timer has it off, for each minute of a day, by following the switch.
fn hours_off(tower: Tower) -> List<Bool> {
  var is_off = List.filled(1440, false)
  timer = tower.timer else return is_off
  var minute = timer.off_at
  while minute != timer.on_at {
    is_off[minute] = true
    minute = (minute + 1) % 1440
  }

  is_off
}

// These lists have an item for each minute.
data TowerRun { states: List<TowerState>, lowest_charge_wh: F64? }
data LinkRun { states: List<LinkState>, fades_db: List<F64> }

fn run_tower(tower: Tower, skies: [Sky], is_broken: [Bool]) -> TowerRun {
  var states = is_broken.map(broken => if broken { TowerState.broken } else { :powered })
  is_off = hours_off(tower)
  for minute, broken in is_broken {
    if is_off[minute % 1440] and not broken { states[minute] = :asleep }
  }

  :solar(solar) = tower.power else return TowerRun { states, lowest_charge_wh: none }
  battery = solar.battery
  var joules = Int(battery.initial_wh) * 3600, lowest = joules
  var is_on = battery.initial_wh >= battery.cutoff_wh
  for minute, sky in skies {
    if joules >= Int(battery.recovery_wh) * 3600 { is_on = true }
    made = F64(solar.panel_watts * 60) * sky.sunlight_at(tower.place)
    joules += made.round().to_int() else panic("it's finite")
    if is_broken[minute] {
      is_on = false
    } else if states[minute] is :asleep {
      // It draws nothing, and this isn't a shutdown.
    } else if is_on and joules - solar.load_watts * 60 >= Int(battery.cutoff_wh) * 3600 {
      joules -= solar.load_watts * 60
    } else {
      is_on = false
      states[minute] = :flat
    }

    joules = min(joules, Int(battery.capacity_wh) * 3600)
    lowest = min(lowest, joules)
  }

  TowerRun { states, lowest_charge_wh: F64(lowest) / 3600.0 }
}

fn fastest(radio: Radio, fade_db: F64) -> LinkState {
  speeds = radio.modes.filter(mode => mode.margin_db + 0.001 >= fade_db).map(mode => mode.mbps)
  if speeds.max() is some(speed) { :working(speed) } else { :faded }
}

// All that happened in a season.
data SeasonRun {
  repairs: List<RepairReport>,
  towers: List<TowerRun>,
  links: List<LinkRun>,
  // This is by minute and then by tower.
  services: List<List<Service>>,
}

// Runs a season, with a remedy at one tower or with none. The repairs are those of the season as it
// was, whatever the remedy.
fn run_season(network: Network, season: Season, remedy: (Remedy, Int)?) -> SeasonRun {
  storms = season.storms.sorted_by(storm => storm.start)
  skies = List.filled_by(season.minutes, minute => Sky(storms, season.daylight, minute))
  repairs = repair(network.towers, season, skies)
  towers = List.filled_by(network.towers.size, id => {
    is_broken = breakages(season, repairs, b => b.tower == id and b.part is :whole_tower)
    var run = run_tower(network.towers[id], skies, is_broken)
    for edit state in run.states {
      if remedy == (:whole_relay, id) or (remedy == (:power, id) and state is :flat) {
        state = :powered
      }
    }

    run
  })

  links = List.filled_by(network.links.size, id => {
    Link { from, to, radio } = network.links[id]
    is_broken = breakages(
      season,
      repairs,
      b => b.part == Part.radio(id) and remedy != (:whole_relay, Int(b.tower)),
    )
    never_fades = remedy is some((:dishes | :whole_relay, at)) and (at == from or at == to)
    fades_db = skies.map(sky => {
      rain = sky.rain_along(network.towers[from].place, network.towers[to].place)
      if never_fades { 0.0 } else { radio.fade_db(rain) }
    })

    states = List.filled_by(skies.size, minute => if is_broken[minute] {
      LinkState.broken
    } else {
      fastest(radio, fades_db[minute])
    })

    LinkRun { states, fades_db }
  })

  services = List.filled_by(skies.size, minute => {
    wires = List.filled_by(links.size, id => Wire {
      from: network.links[id].from,
      to: network.links[id].to,
      state: links[id].states[minute],
    })

    states = towers.map(run => run.states[minute])
    best_by_trying_all(states, wires, network.gateway, network.uplink_mbps)
  })

  SeasonRun { repairs, towers, links, services }
}

fn tower_report(run: TowerRun) -> TowerReport {
  TowerReport {
    flat_minutes: run.states.count(state => state is :flat),
    broken_minutes: run.states.count(state => state is :broken),
    asleep_minutes: run.states.count(state => state is :asleep),
    lowest_charge_wh: run.lowest_charge_wh,
  }
}

fn link_report(radio: Radio, run: LinkRun) -> LinkReport {
  when_dry = fastest(radio, 0.0)
  LinkReport {
    slowed_minutes: run.states.count(state => state is :working(_) and state != when_dry),
    faded_minutes: run.states.count(state => state is :faded),
    broken_minutes: run.states.count(state => state is :broken),
    deepest_fade_db: run.fades_db.max() else 0.0,
  }
}

fn village_report(village: Village, services: [Service]) -> VillageReport {
  var outages = List<Outage>(), losses = List<Loss>(), minute = 0
  causes = services.map(service => if service is :cut_off(_, cause) { cause } else { none })
  for run in causes.chunks_by(cause => cause) {
    if run[0] is some(cause) {
      outages.push(Outage { start: minute, end: minute + run.size, cause })
    }

    minute += run.size
  }

  for outage in outages {
    losses.push_unique(Loss { cause: outage.cause, minutes: causes.count(c => c == outage.cause) })
  }

  VillageReport {
    lost_minutes: services.count(service => service is not :served(_)),
    losses: losses.sorted_by(loss => -loss.minutes),
    outages,
    slow_minutes: services.count(
      service => service is :served(speed) and speed < village.needs_mbps
    ),
  }
}

fn plain_report(network: Network, season: Season) -> Report {
  SeasonRun { repairs, towers, links, services } = run_season(network, season, remedy: none)
  Report {
    villages: network.villages.map(
      village => village_report(village, services.map(at => at[village.tower]))
    ),
    towers: towers.map(tower_report),
    links: List.filled_by(links.size, id => link_report(network.links[id].radio, links[id])),
    repairs,
  }
}

// Returns whether each village has service in each minute, by minute and then by village.
fn service_with(network: Network, season: Season, remedy: (Remedy, Int)?) -> List<List<Bool>> {
  services = run_season(network, season, remedy).services
  services.map(at => network.villages.map(village => at[village.tower] is :served(_)))
}

fn plain_ranking(minutes_won: [List<Int>], households: [u32]) -> List<Standing> {
  var standings =
    List.filled_by(minutes_won.size, tower => Standing { tower, household_minutes: 0 })
  for tower, by_village in minutes_won {
    for village, minutes in by_village {
      standings[tower].household_minutes += minutes * households[village]
    }
  }

  standings
    .filter(standing => standing.household_minutes != 0)
    .sorted_by(standing => (-standing.household_minutes, standing.tower))
}

fn expect_agreement(seed: Int, minutes: u32) {
  (network, season) = random_world(seed, minutes, has_timers: each(false, true))
  (report, plain) = (simulate_season(network, season), plain_report(network, season))
  expect report.repairs == plain.repairs
  expect report.towers == plain.towers
  expect report.links == plain.links
  expect report.villages == plain.villages
}

test "a short season agrees with the plain model" (seed: Int) { expect_agreement(seed, 200) }

test "a season that runs into a second day agrees with the plain model" {
  expect_agreement(each(0..8), 1700)
}

type FewHouseholds = u32 where it <= 3

test "what's won back agrees with trying every remedy in every minute" (
  seed: Int,
  households: [FewHouseholds; 4],
) {
  (network, seasons) = random_seasons(seed, has_timers: each(false, true))
  comparison = compare_remedies(network, seasons, households)
  before = seasons.flat_map(season => service_with(network, season, none))
  var is_beyond = before.map(minute => minute.map(is_served => not is_served))
  for (remedy, report) in [
    (Remedy.power, comparison.power),
    (Remedy.dishes, comparison.dishes),
    (Remedy.whole_relay, comparison.whole_relay),
  ] {
    var won = List.filled(network.towers.size, List.filled(4, 0))
    for tower in 0..network.towers.size {
      for minute, after in seasons.flat_map(
        season => service_with(network, season, (remedy, tower))
      ) {
        for village in 0..4 {
          if before[minute][village] or not after[village] { continue }
          won[tower][village] += 1
          is_beyond[minute][village] = false
        }
      }
    }

    expect report.minutes_won == won
    expect report.ranking == plain_ranking(won, households)
  }

  expect comparison.villages == List.filled_by(4, village => VillageTotals {
    lost_minutes: before.count(minute => not minute[village]),
    beyond_one_relay_minutes: is_beyond.count(minute => minute[village]),
  })
}

test "the random seasons have minutes that each remedy wins, and some that none does" {
  has_timers = each(false, true)
  comparisons = List.filled_by(20, seed => {
    (network, seasons) = random_seasons(seed, has_timers)
    compare_remedies(network, seasons, [1; 4])
  })

  expect comparisons.count(found => not found.power.ranking.is_empty()) >= 10
  expect comparisons.count(found => not found.dishes.ranking.is_empty()) >= 10
  expect comparisons.count(found => found.whole_relay.ranking.size > 1) >= 10
  expect comparisons.count(found => found.villages.any(v => v.beyond_one_relay_minutes > 0)) >= 10
}

// Without this, a change to the worlds could leave the two agreeing that nothing happens.
test "the random worlds have every kind of trouble" {
  has_timers = each(false, true)
  reports = List.filled_by(20, seed => {
    (network, season) = random_world(seed, 200, has_timers)
    simulate_season(network, season)
  })

  villages = reports.flat_map(report => report.villages)
  causes = villages.flat_map(village => village.losses).map(loss => loss.cause)
  repairs = reports.flat_map(report => report.repairs)
  expect causes.count(cause => cause is :flat_battery(_)) >= 10
  expect causes.count(cause => cause is :broken_tower(_)) >= 10
  expect causes.count(cause => cause is :rain_fade(_)) >= 10
  expect causes.count(cause => cause is :broken_link(_)) >= 10
  sleeps = causes.count(cause => cause is :sleep(_))
  expect if has_timers { sleeps >= 10 } else { sleeps == 0 }
  expect villages.count(village => village.slow_minutes > 0) >= 10
  expect repairs.count(done => done.repaired_at is not none and done.closed_trail_minutes > 0) >= 10
  expect repairs.count(done => done.repaired_at is none) >= 10
}
