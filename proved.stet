// Harms that never happen in any season. simulate_season claims that its report tells a history
// that keeps the rules of each minute, and these say what follows for every such history. They're
// worded apart from those rules, so that a slip in a rule would show here.

import ./src/comparison { Record, count_lost, count_won }
import ./src/history { History, harvest_at }
import ./src/plan { Network, Season, Tower }
import ./src/power { Solar }
import ./src/remedies { Remedy }
import ./src/reruns { Rerun, season_keeps_promise }
import ./src/trails { Crossing }

spec fn runs(history: History, tower: Int, minute: Int) -> Bool {
  history.minutes.get(minute) is some(during)
    and during.conditions.towers.get(tower) is some(:powered)
}

spec fn sleeps(history: History, tower: Int, minute: Int) -> Bool {
  history.minutes.get(minute) is some(during)
    and during.conditions.towers.get(tower) is some(:asleep)
}

spec fn joules_at(history: History, tower: Int, minute: Int) -> Int {
  if history.state_at(minute).supplies.get(tower) is some(supply) { supply.joules } else { 0 }
}

spec fn is_solar(network: Network, tower: Int, solar: Solar) -> Bool {
  network.towers.get(tower) is some(relay) and relay.power == :solar(solar)
}

// Points the prover at the rules of one minute.
proof fn recall(history: History, network: Network, season: Season, minute: Int) {
  require history.is_of(network, season), 0 <= minute < history.minutes.size
  claim history.minutes[minute].follows(history.state_at(minute), network, season, u32(minute))
}

// Nothing that the planner gave is changed along the way.
proof fn plan_is_kept(history: History, network: Network, season: Season, minute: Int) {
  require history.is_of(network, season), 0 <= minute <= history.minutes.size

  spec state = history.state_at(minute)
  claim state.repairs.breakdowns == season.breakdowns and state.repairs.minute == minute
  claim every id, tower in network.towers {
    state.supplies.get(id) is some(supply)
      and supply.power == tower.power
      and state.trails.get(id) is some(trail)
      and trail.walk_minutes == tower.trail.walk_minutes
  }

  if minute > 0 {
    plan_is_kept(history, network, season, minute - 1)
    recall(history, network, season, minute - 1)
  }
}

// Says that the tower was flat or broken when it was last awake before `minute`, or else that it
// started the season below its cutoff.
spec fn was_shut_down(history: History, tower: Int, solar: Solar, minute: Int) -> Bool {
  if minute <= 0 { return solar.battery.initial_wh < solar.battery.cutoff_wh }
  if sleeps(history, tower, minute - 1) { return was_shut_down(history, tower, solar, minute - 1) }
  not runs(history, tower, minute - 1)
}

proof fn shutdown_is_remembered(
  history: History,
  network: Network,
  season: Season,
  tower: Int,
  solar: Solar,
  minute: Int,
) {
  require history.is_of(network, season), is_solar(network, tower, solar)
  require 0 <= minute <= history.minutes.size
  claim history.state_at(minute).supplies.get(tower) is some(supply)
    and supply.is_shut_down == was_shut_down(history, tower, solar, minute)

  if minute > 0 {
    shutdown_is_remembered(history, network, season, tower, solar, minute - 1)
    recall(history, network, season, minute - 1)
  }
}

// **Recovery.** No sleep, however long, lets a tower that shut down restart early.
pub proof fn no_tower_restarts_early(
  history: History,
  network: Network,
  season: Season,
  tower: Int,
  solar: Solar,
  minute: Int,
) {
  require history.is_of(network, season), is_solar(network, tower, solar)
  require was_shut_down(history, tower, solar, minute), runs(history, tower, minute)
  claim joules_at(history, tower, minute) >= solar.battery.recovery_wh * 3600

  plan_is_kept(history, network, season, minute)
  shutdown_is_remembered(history, network, season, tower, solar, minute)
}

// Says that the tower has a timer, and that `minute` is in its hours.
spec fn is_in_hours(tower: Tower, minute: Int) -> Bool {
  timer = tower.timer else return false
  end = if timer.on_at > timer.off_at { Int(timer.on_at) } else { timer.on_at + 1440 }
  timer.off_at <= minute % 1440 < end or timer.off_at <= minute % 1440 + 1440 < end
}

// **Sleep.** In its timer's hours a tower doesn't run, so no chain reaches it or passes through it.
// Its battery keeps all that it had and all that its panels make, up to its capacity.
pub proof fn no_tower_works_in_its_hours(
  history: History,
  network: Network,
  season: Season,
  tower: Int,
  minute: u32,
) {
  require history.is_of(network, season), minute < history.minutes.size
  require 0 <= tower < network.towers.size, is_in_hours(network.towers[tower], minute)
  claim not runs(history, tower, minute)
  claim not history.mesh.has_chain(history.minutes[minute].conditions, tower)
  claim if network.towers[tower].power is :solar(solar) {
    joules_at(history, tower, minute + 1) == min(
      joules_at(history, tower, minute) + harvest_at(network.towers[tower], season.sky_at(minute)),
      solar.battery.capacity_wh * 3600,
    )
  }

  plan_is_kept(history, network, season, minute)
  recall(history, network, season, minute)
}

// A tower is asleep exactly when it's in its timer's hours and isn't broken. So one without a timer
// never is.
pub proof fn towers_sleep_just_in_their_hours(
  history: History,
  network: Network,
  season: Season,
  tower: Int,
  minute: u32,
) {
  require history.is_of(network, season), minute < history.minutes.size
  require 0 <= tower < network.towers.size
  claim sleeps(history, tower, minute)
    == (is_in_hours(network.towers[tower], minute)
      and not history.minutes[minute].damage.towers.has(tower))
}

// Going to sleep isn't a shutdown. Outside its hours, a tower that isn't broken runs if it's on the
// mains, or if it hadn't shut down and can pay for the minute.
pub proof fn no_tower_oversleeps(
  history: History,
  network: Network,
  season: Season,
  tower: Int,
  minute: u32,
) {
  require history.is_of(network, season), minute < history.minutes.size
  require 0 <= tower < network.towers.size, not is_in_hours(network.towers[tower], minute)
  require not history.minutes[minute].damage.towers.has(tower)
  claim runs(history, tower, minute)
    or (network.towers[tower].power is :solar(solar)
      and (was_shut_down(history, tower, solar, minute)
        or joules_at(history, tower, minute)
            + harvest_at(network.towers[tower], season.sky_at(minute))
            - solar.load_watts * 60
          < solar.battery.cutoff_wh * 3600))

  plan_is_kept(history, network, season, minute)
  recall(history, network, season, minute)
  if network.towers[tower].power is :solar(solar) {
    shutdown_is_remembered(history, network, season, tower, solar, minute)
  }
}

spec fn joules_made(network: Network, season: Season, tower: Int, minutes: Int) -> Int {
  if not 0 < minutes <= season.minutes or not 0 <= tower < network.towers.size { return 0 }
  joules_made(network, season, tower, minutes - 1)
    + harvest_at(network.towers[tower], season.sky_at(u32(minutes - 1)))
}

// **No free energy.** At no time has a tower used more than its first charge and its panels gave
// it.
pub proof fn no_tower_outspends_the_sun(
  history: History,
  network: Network,
  season: Season,
  tower: Int,
  solar: Solar,
  minutes: Int,
) {
  require history.is_of(network, season), is_solar(network, tower, solar)
  require 0 <= minutes <= history.minutes.size

  spec used = range_list(0, minutes)
    .sum(minute => if runs(history, tower, minute) { solar.load_watts * 60 } else { 0 })
  spec left = joules_at(history, tower, minutes)
  claim used + left
    <= solar.battery.initial_wh * 3600 + joules_made(network, season, tower, minutes)
  claim 0 <= left <= solar.battery.capacity_wh * 3600

  plan_is_kept(history, network, season, minutes)
  if minutes > 0 {
    no_tower_outspends_the_sun(history, network, season, tower, solar, minutes - 1)
    recall(history, network, season, minutes - 1)
  }
}

proof fn trail_stays_closed(
  history: History,
  network: Network,
  season: Season,
  tower: Int,
  crossing: Crossing,
  flooded_at: u32,
  minute: Int,
) {
  require history.is_of(network, season), flooded_at <= minute < history.minutes.size
  require 0 <= tower < network.towers.size, network.towers[tower].trail.crossings.has(crossing)
  require crossing.is_flooded(season.sky_at(flooded_at))
  claim history.minutes[minute].end.trails.get(tower) is some(trail)
    and trail.opens_at > flooded_at + crossing.drain_minutes

  recall(history, network, season, minute)
  if minute > flooded_at {
    trail_stays_closed(history, network, season, tower, crossing, flooded_at, minute - 1)
  }
}

// **Safe trails.** From heavy rain on any crossing until it has drained, nobody moves on its trail.
pub proof fn nobody_walks_through_a_flood(
  history: History,
  network: Network,
  season: Season,
  tower: Int,
  crossing: Crossing,
  flooded_at: u32,
  minute: Int,
) {
  require history.is_of(network, season), minute < history.minutes.size
  require 0 <= tower < network.towers.size, network.towers[tower].trail.crossings.has(crossing)
  require crossing.is_flooded(season.sky_at(flooded_at))
  require flooded_at <= minute <= flooded_at + crossing.drain_minutes
  claim history.state_at(minute + 1).repairs.technician.distance_toward(tower)
    == history.state_at(minute).repairs.technician.distance_toward(tower)

  trail_stays_closed(history, network, season, tower, crossing, flooded_at, minute)
}

// Says that the technician was at a breakdown's tower, in daylight, some time after it happened.
spec fn attends(history: History, network: Network, season: Season, id: Int, minute: Int) -> Bool {
  breakdown = season.breakdowns.get(id) else return false
  tower = network.towers.get(breakdown.tower) else return false
  technician = history.state_at(minute).repairs.technician
  minute >= breakdown.minute
    and season.daylight.sunrise <= minute % 1440 < season.daylight.sunset
    and technician.distance_toward(breakdown.tower) == tower.trail.walk_minutes
    and (every other in 0..network.towers.size {
      other == breakdown.tower or technician.distance_toward(other) == 0
    })
}

proof fn work_is_earned(history: History, network: Network, season: Season, id: Int, minutes: Int) {
  require history.is_of(network, season), 0 <= id < season.breakdowns.size
  require 0 <= minutes <= history.minutes.size

  spec repairs = history.state_at(minutes).repairs
  spec needed = season.breakdowns[id].work_minutes
  claim repairs.work_left.get(id) is some(left)
    and needed - left
      <= range_list(0, minutes).count(minute => attends(history, network, season, id, minute))
  claim repairs.reports.get(id) is some(report)
    and if report.repaired_at is some(end) {
      0 <= end <= minutes
        and needed
          <= range_list(0, end).count(minute => attends(history, network, season, id, minute))
    } else {
      true
    }

  plan_is_kept(history, network, season, minutes)
  if minutes > 0 {
    plan_is_kept(history, network, season, minutes - 1)
    work_is_earned(history, network, season, id, minutes - 1)
    recall(history, network, season, minutes - 1)
  }
}

// **Safe trails.** Nothing is reported as repaired until the technician has spent its work at its
// tower.
pub proof fn nothing_mends_itself(history: History, network: Network, season: Season, id: Int) {
  require history.is_of(network, season), 0 <= id < season.breakdowns.size

  spec reports = history.state_at(history.minutes.size).repairs.reports
  claim if reports.get(id) is some(report) and report.repaired_at is some(end) {
    end >= 0
      and range_list(0, end).count(minute => attends(history, network, season, id, minute))
        >= season.breakdowns[id].work_minutes
  }

  work_is_earned(history, network, season, id, history.minutes.size)
}

// **No free energy.** Panels make nothing at night, and never more than their rating.
pub proof fn panels_need_the_sun(tower: Tower, solar: Solar, season: Season, minute: u32) {
  require tower.power == :solar(solar)

  spec made = harvest_at(tower, season.sky_at(minute))
  claim 0 <= made <= solar.panel_watts * 60
  claim season.daylight.sunrise <= minute % 1440 < season.daylight.sunset or made == 0
}

// **Won once.** A remedy wins back only minutes that were lost and aren't beyond one relay, and no
// village loses more minutes than there were.
pub proof fn nothing_is_won_that_was_not_lost(
  record: Record,
  network: Network,
  seasons: [Season],
  remedy: Remedy,
  tower: Int,
  at: Int,
) {
  require record.is_of(network, seasons), 0 <= tower < network.towers.size
  claim record.won(remedy, tower, at) >= 0 and record.beyond(at) >= 0
  claim record.won(remedy, tower, at) + record.beyond(at) <= record.lost(at)
  claim record.lost(at) <= record.histories.sum(history => history.minutes.size)
}

// **Real savings.** Run a season again with other power at one tower, or other radios on its links.
// No village saves more than that tower's power or dishes figure. On the mains, or with links that
// never fade, each saves exactly that.
pub proof fn a_refit_saves_what_was_won_back(rerun: Rerun, at: Int) {
  require rerun.is_valid()

  spec saved = count_lost(rerun.before, at) - count_lost(rerun.after, at)
  spec won = count_won(rerun.before, rerun.remedy, rerun.tower, at)
  claim saved <= won
  claim if rerun.is_complete() { saved == won }

  season_keeps_promise(rerun, at, rerun.before.minutes.size)
}
