// The rules that a season's minutes keep, as the claims state them. None of this is built into the
// library.

import ./plan { Network, Season, Tower }
import ./power { Supply }
import ./repairs { Damage, Repairs }
import ./routing { Conditions, LinkState }
import ./trails { Access }
import ./weather { Minutes, Sky }

// How things stand between two minutes. The lists have an item for each tower.
pub spec data State { trails: List<Access>, repairs: Repairs, supplies: List<Supply> }

pub spec fn State.starts(self, network: Network, season: Season) -> Bool {
  @repairs.starts_with(season.breakdowns) and every id, tower in network.towers {
    @trails.get(id) == Access { walk_minutes: tower.trail.walk_minutes, opens_at: 0 }
      and @supplies.get(id) is some(supply)
      and supply.starts_with(tower.power)
  }
}

// What was broken and what worked during one minute, and how things stood at its end.
pub spec data Minute { damage: Damage, conditions: Conditions, end: State }

// Says that each trail, the repairs and each supply took exactly one step from `start`, under that
// minute's own sky.
pub spec fn Minute.follows(
  self,
  start: State,
  network: Network,
  season: Season,
  minute: Minutes,
) -> Bool {
  sky = season.sky_at(minute)
  are_soaked(@end.trails, start.trails, network, sky, minute)
    and start.repairs.minute == minute
    and @end.repairs.follows(start.repairs, @end.trails, sky.is_day)
    and @damage.is_of(start.repairs)
    and are_powered(@end.supplies, start.supplies, network, sky, @damage)
    and @conditions.towers.size == @end.supplies.size
    and (every id, supply in @end.supplies { @conditions.towers[id] == supply.state })
    and are_faded(@conditions.links, network, sky, @damage)
}

pub spec fn are_soaked(
  trails: [Access],
  before: [Access],
  network: Network,
  sky: Sky,
  minute: Int,
) -> Bool {
  trails.size == network.towers.size
    and before.size == trails.size
    and every id, tower in network.towers {
      trails[id].follows(before[id], tower.trail.crossings, sky, minute)
    }
}

pub spec fn are_powered(
  supplies: [Supply],
  before: [Supply],
  network: Network,
  sky: Sky,
  damage: Damage,
) -> Bool {
  supplies.size == network.towers.size
    and before.size == supplies.size
    and every id, tower in network.towers {
      supplies[id].follows(before[id], harvest_at(tower, sky), damage.towers.has(id))
    }
}

pub spec fn harvest_at(tower: Tower, sky: Sky) -> Int {
  tower.power.exact_harvest(sky.sunlight_at(tower.place))
}

pub spec fn are_faded(links: [LinkState], network: Network, sky: Sky, damage: Damage) -> Bool {
  links.size == network.links.size
    and every id, state in links { is_link_state(state, network, id, sky, damage) }
}

pub spec fn is_link_state(
  state: LinkState,
  network: Network,
  id: Int,
  sky: Sky,
  damage: Damage,
) -> Bool {
  link = network.links.get(id) else return false
  from = network.towers.get(link.from) else return false
  to = network.towers.get(link.to) else return false
  if damage.links.has(id) { return state is :broken }
  state == link.radio.state_at(link.radio.fade_db(sky.rain_along(from.place, to.place)))
}
