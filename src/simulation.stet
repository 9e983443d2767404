// Takes a network through a season, one minute at a time.

import ./equipment { LinkReport, TowerReport }
import ./ledger { Entry, Ledger, VillageReport, blames }
import ./plan { BadPlan, Network, Season, Village }
import ./power { Supply }
import ./repairs { RepairReport, Repairs }
import ./routing { Cause, Conditions, LinkState, Mesh, Service }
import ./trails { Access }
import ./weather { Forecast, Minutes }

// What happened during a season. Each list is in the same order as the planner's.
pub data Report {
  villages: List<VillageReport>,
  towers: List<TowerReport>,
  links: List<LinkReport>,
  repairs: List<RepairReport>,
}

pub type Simulation {
  network: Network,
  mesh: Mesh,
  pub readonly minute: Minutes = 0,
  forecast: Forecast,
  repairs: Repairs,
  // These have an item for each tower.
  trails: List<Access>,
  supplies: List<Supply>,
  tower_reports: List<TowerReport>,
  // This has an item for each link.
  link_reports: List<LinkReport>,
  // This has an item for each village.
  pub readonly ledgers: List<Ledger>,
}
  claim @network.has_shape(@mesh)
  claim @supplies.size == @network.towers.size and @ledgers.size == @network.villages.size
  claim every id, supply in @supplies { supply.power == @network.towers[id].power }
  claim every ledger in @ledgers { ledger.minutes == @minute }
  claim @repairs.minute == @minute

pub fn Simulation.new(network: Network, season: Season) -> Simulation fails BadPlan {
  claim if succeeds {
    result.minute == 0 and result.ledgers.size == network.villages.size
  }

  mesh = network.mesh()
  season.check_against(mesh)
  supplies = network.towers.map(tower => Supply(tower.power))
  Simulation {
    network,
    mesh,
    forecast: Forecast(season.storms, season.daylight),
    repairs: Repairs(season.breakdowns),
    trails: network.towers.map(tower => Access { walk_minutes: tower.trail.walk_minutes }),
    supplies,
    tower_reports: supplies.map(supply => TowerReport { lowest_charge_wh: supply.charge_wh() }),
    link_reports: List.filled(network.links.size, LinkReport {}),
    ledgers: List.filled(network.villages.size, Ledger()),
  }
}

// Passes one minute, and returns the state of the equipment during it.
pub fn Simulation.step(edit self) -> Conditions {
  claim @minute == old @minute + 1 and identical(@network, old @network)

  // **Recovery.**
  claim every id, supply in @supplies {
    result.towers[id] == supply.state and supply.restarts_only_at_recovery((old @supplies)[id])
  }

  // **Service. Counted once. Fair blame.**
  claim every id, village in @network.villages {
    lost = @ledgers[id].so_far.lost_minutes - (old @ledgers)[id].so_far.lost_minutes
    if @mesh.has_chain(result, village.tower) {
      lost == 0
    } else {
      lost == 1 and any cause: Cause {
        blames(@ledgers[id].so_far.outages, old @minute, cause) and result.shows(cause)
      }
    }
  }

  sky = @forecast.next()
  for id, tower in @network.towers { @trails[id].soak(tower.trail.crossings, sky, @minute) }
  damage = @repairs.step(@trails, @minute, sky.is_day)

  for id, tower in @network.towers {
    @supplies[id].step(tower.power.harvest(sky.sunlight_at(tower.place)), damage.towers.has(id))
    @tower_reports[id].record(@supplies[id].state, @supplies[id].charge_wh())
  }

  var links = List<LinkState>()
  for id, link in @network.links {
    rain = sky.rain_along(@network.towers[link.from].place, @network.towers[link.to].place)
    fade_db = link.radio.fade_db(rain)
    state: LinkState = if damage.links.has(id) { :broken } else { link.radio.state_at(fade_db) }
    @link_reports[id].record(state, link.radio.state_at(0.0), fade_db)
    links.push(state)
  }

  now = Conditions { towers: @supplies.map(supply => supply.state), links }
  services = @mesh.route(now)
  for id, village in @network.villages {
    @ledgers[id].record(entry_for(village, services[village.tower]))
  }

  @minute += 1
  now
}

fn entry_for(village: Village, service: Service) -> Entry {
  match service {
    :served(speed) => if speed < village.needs_mbps { :slow } else { :good }
    :cut_off(_, cause) => :lost(cause)
    :isolated => panic("a plan with an isolated village is refused")
  }
}

pub fn Simulation.report(self) -> Report {
  claim result.villages.size == @ledgers.size
  claim every id, village in result.villages {
    village.counts_once(@minute) and village.outages == @ledgers[id].so_far.outages
  }

  Report {
    villages: @ledgers.map(ledger => ledger.report()),
    towers: @tower_reports,
    links: @link_reports,
    repairs: @repairs.reports,
  }
}
