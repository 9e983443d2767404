// What it means for a report to be true: it tells a history whose every minute keeps these rules.
// Only claims use this, and none of it is built into the library.

import ./equipment { LinkReport, TowerReport }
import ./ledger { Outage, VillageReport, blames }
import ./plan { Network, Season, Tower, Village }
import ./power { Supply }
import ./repairs { Damage, Repairs }
import ./routing { Cause, Conditions, LinkState, Mesh }
import ./simulation { Report }
import ./trails { Access }
import ./weather { Minutes, Sky }

pub spec data History { mesh: Mesh, start: State, minutes: List<Minute> }

// How things stood when a minute began.
pub spec fn History.state_at(self, minute: Int) -> State {
  if @minutes.get(minute - 1) is some(before) { before.end } else { @start }
}

// Says that this is what happens to `network` in the first minutes of `season`.
pub spec fn History.is_of(self, network: Network, season: Season) -> Bool {
  network.has_shape(@mesh)
    and @start.starts(network, season)
    and @minutes.size <= season.minutes
    and (every at, minute in @minutes { minute.follows(@state_at(at), network, season, u32(at)) })
}

// Says that this is the history `before`, and then a minute with these conditions and this damage.
pub spec fn History.has_one_more(self, before: History, now: Conditions, damage: Damage) -> Bool {
  @mesh == before.mesh
    and @minutes.last() is some(latest)
    and identical(@minutes, before.minutes + [latest])
    and latest.conditions == now
    and identical(latest.damage, damage)
}

// How things stand between two minutes. The lists have an item for each tower.
pub spec data State { trails: List<Access>, repairs: Repairs, supplies: List<Supply> }

pub spec fn State.starts(self, network: Network, season: Season) -> Bool {
  @repairs.starts_with(season.breakdowns) and every id, tower in network.towers {
    @trails.get(id) == Access { walk_minutes: tower.trail.walk_minutes, opens_at: 0 }
      and @supplies.get(id) is some(supply)
      and supply.starts_with(tower.power)
  }
}

// What was broken and what worked during one minute, and how things stood at its end.
pub spec data Minute { damage: Damage, conditions: Conditions, end: State }

// Says that each trail, the repairs and each supply took exactly one step from `start`, under that
// minute's own sky.
pub spec fn Minute.follows(
  self,
  start: State,
  network: Network,
  season: Season,
  minute: Minutes,
) -> Bool {
  opaque
  sky = season.sky_at(minute)
  are_soaked(@end.trails, start.trails, network, sky, minute)
    and start.repairs.minute == minute
    and @end.repairs.follows(start.repairs, @end.trails, sky.is_day)
    and @damage.is_of(start.repairs)
    and are_powered(@end.supplies, start.supplies, network, sky, @damage, minute)
    and @conditions.towers.size == @end.supplies.size
    and (every id, supply in @end.supplies { @conditions.towers[id] == supply.state })
    and are_faded(@conditions.links, network, sky, @damage)
}

pub spec fn are_soaked(
  trails: [Access],
  before: [Access],
  network: Network,
  sky: Sky,
  minute: Int,
) -> Bool {
  trails.size == network.towers.size
    and before.size == trails.size
    and every id, tower in network.towers {
      trails[id].follows(before[id], tower.trail.crossings, sky, minute)
    }
}

pub spec fn are_powered(
  supplies: [Supply],
  before: [Supply],
  network: Network,
  sky: Sky,
  damage: Damage,
  minute: Int,
) -> Bool {
  supplies.size == network.towers.size
    and before.size == supplies.size
    and every id, tower in network.towers {
      supplies[id].follows(
        before[id],
        harvest_at(tower, sky),
        damage.towers.has(id),
        is_timed_off(tower, minute),
      )
    }
}

pub spec fn is_timed_off(tower: Tower, minute: Int) -> Bool {
  tower.timer is some(timer) and timer.last_switched_off(minute)
}

pub spec fn harvest_at(tower: Tower, sky: Sky) -> Int {
  tower.power.exact_harvest(sky.sunlight_at(tower.place))
}

pub spec fn are_faded(links: [LinkState], network: Network, sky: Sky, damage: Damage) -> Bool {
  links.size == network.links.size
    and every id, state in links { is_link_state(state, network, id, sky, damage) }
}

pub spec fn is_link_state(
  state: LinkState,
  network: Network,
  id: Int,
  sky: Sky,
  damage: Damage,
) -> Bool {
  link = network.links.get(id) else return false
  from = network.towers.get(link.from) else return false
  to = network.towers.get(link.to) else return false
  if damage.links.has(id) { return state is :broken }
  state == link.radio.state_at(link.radio.fade_db(sky.rain_along(from.place, to.place)))
}

// Says that `report` has exactly what happened in this history.
pub spec fn History.is_told_by(self, report: Report, network: Network) -> Bool {
  report.villages.size == network.villages.size
    and (every id, village in network.villages {
      tells_village(report.villages[id], village, @mesh, @minutes)
    })
    and report.towers.size == network.towers.size
    and (every id, tower in report.towers { tells_tower(tower, id, @minutes) })
    and report.links.size == network.links.size
    and (every id, link in report.links { tells_link(link, id, @minutes) })
    and report.repairs == @state_at(@minutes.size).repairs.reports
}

// **Service. Counted once.**
pub spec fn tells_village(
  report: VillageReport,
  village: Village,
  mesh: Mesh,
  minutes: [Minute],
) -> Bool {
  report.counts_once(minutes.size)
    and report.lost_minutes
      == minutes.count(minute => not mesh.has_chain(minute.conditions, village.tower))
    and report.slow_minutes == minutes.count(minute => is_slow(village, mesh, minute.conditions))
    and (every at, minute in minutes {
      tells_minute(report.outages, at, village, mesh, minute.conditions)
    })
}

pub spec fn is_slow(village: Village, mesh: Mesh, now: Conditions) -> Bool {
  mesh.has_chain(now, village.tower)
    and not mesh.has_chain_at(now, village.tower, village.needs_mbps)
}

// **Fair blame.** A minute is in an outage exactly when there's no chain, and its cause was down
// then, on the village's own way to the gateway.
pub spec fn tells_minute(
  outages: [Outage],
  at: Int,
  village: Village,
  mesh: Mesh,
  now: Conditions,
) -> Bool {
  (any cause: Cause { blames(outages, at, cause) }) == (not mesh.has_chain(now, village.tower))
    and (every cause: Cause {
      if blames(outages, at, cause) {
        now.shows(cause) and mesh.is_responsible(now, village.tower, cause)
      }
    })
}

pub spec fn tells_tower(report: TowerReport, id: Int, minutes: [Minute]) -> Bool {
  report.flat_minutes == minutes.count(minute => minute.conditions.towers.get(id) is some(:flat))
    and report.broken_minutes
      == minutes.count(minute => minute.conditions.towers.get(id) is some(:broken))
    and report.asleep_minutes
      == minutes.count(minute => minute.conditions.towers.get(id) is some(:asleep))
}

pub spec fn tells_link(report: LinkReport, id: Int, minutes: [Minute]) -> Bool {
  report.faded_minutes == minutes.count(minute => minute.conditions.links.get(id) is some(:faded))
    and report.broken_minutes
      == minutes.count(minute => minute.conditions.links.get(id) is some(:broken))
}
