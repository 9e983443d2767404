// Takes a network through a season, one minute at a time.

import ./equipment { LinkReport, TowerReport }
import ./history { Minute, State, are_faded, are_powered, are_soaked, harvest_at, is_link_state }
import ./ledger { Entry, Ledger, VillageReport, blames }
import ./plan { BadPlan, Network, Season, Village }
import ./power { Supply }
import ./repairs { Damage, RepairReport, Repairs }
import ./routing { Cause, Conditions, LinkState, Mesh, Service }
import ./trails { Access }
import ./weather { Forecast, Minutes, Sky, earliest_first }

// What happened during a season. Each list is in the same order as the planner's.
pub data Report {
  villages: List<VillageReport>,
  towers: List<TowerReport>,
  links: List<LinkReport>,
  repairs: List<RepairReport>,
}

pub type Simulation {
  pub readonly network: Network,
  pub readonly season: ProofOnly<Season>,
  pub readonly mesh: Mesh,
  pub readonly minute: Minutes = 0,
  forecast: Forecast,
  repairs: Repairs,
  // These have an item for each tower.
  trails: List<Access>,
  supplies: List<Supply>,
  tower_reports: List<TowerReport>,
  // This has an item for each link.
  link_reports: List<LinkReport>,
  // This has an item for each village.
  pub readonly ledgers: List<Ledger>,
}
  claim @network.has_shape(@mesh)
  claim @supplies.size == @network.towers.size and @ledgers.size == @network.villages.size
  claim every id, supply in @supplies { supply.power == @network.towers[id].power }
  claim every ledger in @ledgers { ledger.minutes == @minute }
  claim @repairs.minute == @minute and @forecast.minute == @minute
  claim @forecast.storms == earliest_first(@season.storms)
    and @forecast.daylight == @season.daylight
  claim @trails.size == @network.towers.size

pub spec fn Simulation.state(self) -> State {
  State { trails: @trails, repairs: @repairs, supplies: @supplies }
}

pub fn Simulation.new(network: Network, season: Season) -> Simulation fails BadPlan {
  claim if succeeds {
    result.minute == 0 and result.ledgers.size == network.villages.size
  }

  claim if succeeds {
    identical(result.network, network)
      and result.season == season
      and result.state().starts(network, season)
  }

  mesh = network.mesh()
  season.check_against(mesh)
  supplies = network.towers.map(tower => Supply(tower.power))
  Simulation {
    network,
    season: proof_only(season),
    mesh,
    forecast: Forecast(season.storms, season.daylight),
    repairs: Repairs(season.breakdowns),
    trails: network.towers.map(tower => Access { walk_minutes: tower.trail.walk_minutes }),
    supplies,
    tower_reports: supplies.map(supply => TowerReport { lowest_charge_wh: supply.charge_wh() }),
    link_reports: List.filled(network.links.size, LinkReport {}),
    ledgers: List.filled(network.villages.size, Ledger()),
  }
}

// Passes one minute, and returns the state of the equipment during it.
pub fn Simulation.step(edit self) -> Conditions {
  claim @minute == old @minute + 1 and identical(@network, old @network)

  claim @season == old @season and identical(@mesh, old @mesh)

  // **No free energy. Safe trails.** Everything takes one step, under this minute's sky.
  claim any damage: Damage {
    minute = Minute { damage, conditions: result, end: @state() }
    minute.follows((old self).state(), @network, @season, old @minute)
  }

  // **Recovery.**
  claim every id, supply in @supplies {
    result.towers[id] == supply.state and supply.restarts_only_at_recovery((old @supplies)[id])
  }

  // **Service. Counted once. Fair blame.**
  claim every id, village in @network.villages {
    lost = @ledgers[id].so_far.lost_minutes - (old @ledgers)[id].so_far.lost_minutes
    if @mesh.has_chain(result, village.tower) {
      lost == 0
    } else {
      lost == 1 and any cause: Cause {
        blames(@ledgers[id].so_far.outages, old @minute, cause) and result.shows(cause)
      }
    }
  }

  sky = @forecast.next()
  soak_trails(edit @trails, @network, sky, @minute)
  damage = @repairs.step(@trails, @minute, sky.is_day)
  power_towers(edit @supplies, edit @tower_reports, @network, sky, damage)
  links = fade_links(edit @link_reports, @network, sky, damage)

  now = Conditions { towers: @supplies.map(supply => supply.state), links }
  services = @mesh.route(now)
  for id, village in @network.villages {
    @ledgers[id].record(entry_for(village, services[village.tower]))
  }

  prove Minute {
    damage,
    conditions: now,
    end: State { trails: @trails, repairs: @repairs, supplies: @supplies },
  }.follows((old self).state(), @network, @season, @minute)

  @minute += 1
  now
}

fn soak_trails(edit trails: [Access], network: Network, sky: Sky, minute: Minutes) {
  proved require trails.size == network.towers.size
  claim are_soaked(trails, old trails, network, sky, minute)

  for id, tower in network.towers { trails[id].soak(tower.trail.crossings, sky, minute) }
}

fn power_towers(
  edit supplies: [Supply],
  edit reports: [TowerReport],
  network: Network,
  sky: Sky,
  damage: Damage,
) {
  proved require supplies.size == network.towers.size
  claim are_powered(supplies, old supplies, network, sky, damage)

  for id, tower in network.towers {
    invariant every done in 0..id {
      supplies[done].follows(
        (old supplies)[done],
        harvest_at(network.towers[done], sky),
        damage.towers.has(done),
      )
    }

    invariant every later in id..supplies.size { supplies[later] == (old supplies)[later] }

    supplies[id].step(tower.power.harvest(sky.sunlight_at(tower.place)), damage.towers.has(id))
    reports[id].record(supplies[id].state, supplies[id].charge_wh())
  }
}

fn fade_links(
  edit reports: [LinkReport],
  network: Network,
  sky: Sky,
  damage: Damage,
) -> List<LinkState> {
  claim are_faded(result, network, sky, damage)

  var links = List<LinkState>()
  for id, link in network.links {
    invariant links.size == id
      and every done, state in links { is_link_state(state, network, done, sky, damage) }

    rain = sky.rain_along(network.towers[link.from].place, network.towers[link.to].place)
    fade_db = link.radio.fade_db(rain)
    state: LinkState = if damage.links.has(id) { :broken } else { link.radio.state_at(fade_db) }
    reports[id].record(state, link.radio.state_at(0.0), fade_db)
    links.push(state)
  }

  links
}

fn entry_for(village: Village, service: Service) -> Entry {
  match service {
    :served(speed) => if speed < village.needs_mbps { :slow } else { :good }
    :cut_off(_, cause) => :lost(cause)
    :isolated => panic("a plan with an isolated village is refused")
  }
}

pub fn Simulation.report(self) -> Report {
  claim result.villages.size == @ledgers.size
  claim every id, village in result.villages {
    village.counts_once(@minute) and village.outages == @ledgers[id].so_far.outages
  }

  Report {
    villages: @ledgers.map(ledger => ledger.report()),
    towers: @tower_reports,
    links: @link_reports,
    repairs: @repairs.reports,
  }
}
