// Takes a network through a season, one minute at a time.

part simulation_proof

import ./equipment { LinkReport, TowerReport }
import ./history {
  History, Minute, State, are_faded, are_powered, are_soaked, harvest_at, is_link_state, is_slow,
  is_timed_off, tells_link, tells_tower, tells_village,
}
import ./ledger { Entry, Ledger, VillageReport }
import ./plan { BadPlan, Network, Season, Village }
import ./power { Supply }
import ./repairs { Damage, RepairReport, Repairs }
import ./router { Router, are_served }
import ./routing { Conditions, LinkState, Mesh, Service }
import ./trails { Access }
import ./weather { Forecast, Minutes, Sky, earliest_first }

// What happened during a season. Each list is in the same order as the planner's.
pub data Report {
  villages: List<VillageReport>,
  towers: List<TowerReport>,
  links: List<LinkReport>,
  repairs: List<RepairReport>,
}

pub type Simulation {
  pub readonly network: Network,
  pub readonly router: Router,
  pub readonly minute: Minutes = 0,
  forecast: Forecast,
  repairs: Repairs,
  // These have an item for each tower.
  trails: List<Access>,
  supplies: List<Supply>,
  tower_reports: List<TowerReport>,
  // This has an item for each link.
  link_reports: List<LinkReport>,
  // This has an item for each village.
  ledgers: List<Ledger>,
  pub readonly season: ProofOnly<Season>,
  pub readonly history: ProofOnly<History>,
}
  claim @trails.size == @network.towers.size and @supplies.size == @network.towers.size
  claim @tower_reports.size == @network.towers.size and @link_reports.size == @network.links.size
  claim @ledgers.size == @network.villages.size
  claim every ledger in @ledgers { ledger.minutes == @minute }
  claim @repairs.minute == @minute and @forecast.minute == @minute
  claim @forecast.storms == earliest_first(@season.storms)
    and @forecast.daylight == @season.daylight

  // The history keeps the rules, and ends with how things stand now.
  claim @history.is_of(@network, @season) and @history.minutes.size == @minute
  claim @history.mesh == @router.mesh
  claim @history.state_at(@minute)
    == State { trails: @trails, repairs: @repairs, supplies: @supplies }

  // The tallies are of that history.
  claim every id, village in @network.villages {
    tells_village(@ledgers[id].so_far, village, @router.mesh, @history.minutes)
  }
  claim every id, report in @tower_reports { tells_tower(report, id, @history.minutes) }
  claim every id, report in @link_reports { tells_link(report, id, @history.minutes) }

pub fn Simulation.new(network: Network, season: Season) -> Simulation fails BadPlan {
  claim if fails BadPlan(fault) { fault.is_true_of(network, season) }
  claim if succeeds {
    every fault: BadPlan { not fault.is_true_of(network, season) }
  }

  claim if succeeds {
    result.minute == 0 and identical(result.network, network) and result.season == season
  }

  mesh = network.mesh()
  season.check_against(mesh, proof_only(network))
  repairs = Repairs(season.breakdowns)
  trails = network.towers.map(tower => Access { walk_minutes: tower.trail.walk_minutes })
  supplies = network.towers.map(tower => Supply(tower.power))
  Simulation {
    network,
    router: Router(mesh),
    forecast: Forecast(season.storms, season.daylight),
    repairs,
    trails,
    supplies,
    tower_reports: supplies.map(supply => TowerReport { lowest_charge_wh: supply.charge_wh() }),
    link_reports: List.filled(network.links.size, LinkReport {}),
    ledgers: List.filled(network.villages.size, Ledger()),
    season: proof_only(season),
    history: proof_only(History { mesh, start: State { trails, repairs, supplies }, minutes: [] }),
  }
}

// Passes one minute, and returns what worked and what was broken during it.
pub fn Simulation.step(edit self) -> (Conditions, Damage) {
  proved require @minute < @season.minutes
  claim @minute == old @minute + 1 and identical(@network, old @network) and @season == old @season
  claim @history.has_one_more(old @history, result.0, result.1) and @router.mesh == @history.mesh

  sky = @forecast.next()
  soak_trails(edit @trails, @network, sky, @minute)
  damage = @repairs.step(@trails, @minute, sky.is_day)
  power_towers(edit @supplies, edit @tower_reports, @network, sky, damage, @minute)
  links = fade_links(edit @link_reports, @network, sky, damage)
  now = Conditions { towers: @supplies.map(supply => supply.state), links }
  @router.update(now)
  serve_villages(edit @ledgers, @network.villages, @router, proof_only(now))

  spec latest = Minute {
    damage,
    conditions: now,
    end: State { trails: @trails, repairs: @repairs, supplies: @supplies },
  }

  proof {
    prove latest.follows(@history.state_at(@minute), @network, @season, @minute) by {
      unfold latest.follows(@history.state_at(@minute), @network, @season, @minute)
    }

    history_grows(@history, latest, @network, @season)
    prove every id, village in @network.villages {
      tells_village(@ledgers[id].so_far, village, @router.mesh, @history.minutes + [latest])
    } by {
      ledger_keeps_up(
        @ledgers[id],
        (old @ledgers)[id],
        village,
        @router.mesh,
        @history.minutes,
        latest,
      )
    }
  }

  @history = proof_only(History { ..@history, minutes: @history.minutes + [latest] })
  @minute += 1
  (now, damage)
}

fn soak_trails(edit trails: [Access], network: Network, sky: Sky, minute: Minutes) {
  proved require trails.size == network.towers.size
  claim are_soaked(trails, old trails, network, sky, minute)

  for id, tower in network.towers { trails[id].soak(tower.trail.crossings, sky, minute) }
}

fn power_towers(
  edit supplies: [Supply],
  edit reports: [TowerReport],
  network: Network,
  sky: Sky,
  damage: Damage,
  minute: Minutes,
) {
  proved require supplies.size == network.towers.size, reports.size == supplies.size
  claim are_powered(supplies, old supplies, network, sky, damage, minute)
  claim every id, supply in supplies { reports[id].follows((old reports)[id], supply.state) }

  for id, tower in network.towers {
    invariant every done in 0..id {
      supplies[done].follows(
        (old supplies)[done],
        harvest_at(network.towers[done], sky),
        damage.towers.has(done),
        is_timed_off(network.towers[done], minute),
      )
    }

    harvest = tower.power.harvest(sky.sunlight_at(tower.place))
    is_switched_off = tower.timer is some(timer) and timer.includes(minute)
    supplies[id].step(harvest, damage.towers.has(id), is_switched_off)
    reports[id].record(supplies[id].state, supplies[id].charge_wh())
  }
}

fn fade_links(
  edit reports: [LinkReport],
  network: Network,
  sky: Sky,
  damage: Damage,
) -> List<LinkState> {
  proved require reports.size == network.links.size
  claim are_faded(result, network, sky, damage)
  claim every id, state in result { reports[id].follows((old reports)[id], state) }

  var links = List<LinkState>()
  for id, link in network.links {
    rain = sky.rain_along(network.towers[link.from].place, network.towers[link.to].place)
    fade_db = link.radio.fade_db(rain)
    state: LinkState = if damage.links.has(id) { :broken } else { link.radio.state_at(fade_db) }
    reports[id].record(state, link.radio.state_at(0.0), fade_db)
    links.push(state)
  }

  links
}

fn serve_villages(
  edit ledgers: [Ledger],
  villages: [Village],
  router: Router,
  now: ProofOnly<Conditions>,
) {
  proved require ledgers.size == villages.size, are_served(router.services, router.mesh, now)
  claim every id, village in villages {
    has_entered(ledgers[id], (old ledgers)[id], village, router.mesh, now)
  }

  for id, village in villages {
    entry = entry_for(village, router.services[village.tower])
    ledgers[id].record(entry)
  }
}

fn entry_for(village: Village, service: Service) -> Entry {
  match service {
    :served(speed) => if speed < village.needs_mbps { :slow } else { :good }
    :cut_off(_, cause) => :lost(cause)
    :isolated => panic("a plan with an isolated village is refused")
  }
}

pub fn Simulation.report(self) -> Report {
  claim @history.is_told_by(result, @network)

  Report {
    villages: @ledgers.map(ledger => ledger.report()),
    towers: @tower_reports,
    links: @link_reports,
    repairs: @repairs.reports,
  }
}
