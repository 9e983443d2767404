// Adds up the lost minutes that each remedy at each tower would win back.

import ./plan { BadPlan, Network, Season, Village }
import ./ranking { Standing, rank }
import ./remedies { Remedy, Situation }
import ./routing { IslandId }
import ./simulation { Simulation }

// What one remedy would win back, at each tower in turn.
pub data RemedyReport {
  // The minutes by tower and then by village, as in `minutes_won[tower][village]`.
  minutes_won: List<List<Int>>,
  // The towers by household-minutes, most first. Ties keep their order, and zeros are left out.
  ranking: List<Standing>,
}

pub data VillageTotals {
  // The minutes without service.
  lost_minutes: Int = 0,
  // Those of them that no remedy at any tower wins back.
  beyond_one_relay_minutes: Int = 0,
}

// What improving one relay would win back, over all the seasons. Several remedies may each win the
// same minute, so their figures can't be added.
pub data Comparison {
  // The tower's battery is never flat. While the tower is broken, it's still down.
  power: RemedyReport,
  // No link that ends at the tower fades. A link with a broken radio is still down.
  dishes: RemedyReport,
  // The tower always runs, none of its links fades, and its own radios always work.
  whole_relay: RemedyReport,
  villages: List<VillageTotals>,
}

// Why remedies can't be compared.
pub type BadComparison =
  | bad_network(BadPlan)
  | wrong_household_count(villages: Size, given: Size)
  // The number is the season's position in its list.
  | bad_season(season: Size, fault: BadPlan)

pub BadComparison is Shown {
  fn text(self) -> Text {
    match self {
      :bad_network(fault) => "{fault}"
      :wrong_household_count(villages, given) => "households are given for {given.with_noun("village", "villages")}, but the network has {villages}"
      :bad_season(season, fault) => "season {season}: {fault}"
    }
  }
}

// Checks everything before the first season is run, so that a refusal doesn't have to wait.
pub fn check(network: Network, seasons: [Season], households: [u32]) fails BadComparison {
  mesh = network.mesh() catch fault { fail :bad_network(fault) }
  if households.size != network.villages.size {
    fail :wrong_household_count(network.villages.size, households.size)
  }

  for id, season in seasons {
    season.check_against(mesh, proof_only(network)) catch fault { fail :bad_season(id, fault) }
  }
}

// The figures so far. The minutes that are won back are by tower and then by village.
//
// A whole relay wins all that power or dishes do, and those two never win the same minute. So each
// minute is entered in just one of the three, which halves the work when every tower wins for every
// village.
pub type Tally {
  power: List<List<Int>>,
  dishes: List<List<Int>>,
  only_whole_relay: List<List<Int>>,
  villages: List<VillageTotals>,
}

pub fn Tally.new(network: Network) -> Tally {
  zeros = List.filled(network.towers.size, List.filled(network.villages.size, 0))
  villages = List.filled(network.villages.size, VillageTotals {})
  Tally { power: zeros, dishes: zeros, only_whole_relay: zeros, villages }
}

pub fn Tally.add_season(edit self, network: Network, season: Season) {
  var simulation = Simulation(network, season) catch _ { panic("a faulty plan is refused first") }
  while simulation.minute < season.minutes {
    (now, damage) = simulation.step()
    @add_minute(Situation(simulation.mesh, now, damage), network.villages)
  }
}

fn Tally.add_minute(edit self, situation: Situation, villages: [Village]) {
  if villages.all(village => situation.is_served(village.tower)) { return }

  residents = villages_by_island(situation, villages)
  var is_won = List.filled(residents.size, false)
  var by_whole_relay = Set<IslandId>(), by_power = Set<IslandId>(), by_dishes = Set<IslandId>()
  for tower in 0..residents.size {
    situation.find_reconnected(:whole_relay, tower, edit by_whole_relay)
    if by_whole_relay.is_empty() { continue }
    situation.find_reconnected(:power, tower, edit by_power)
    situation.find_reconnected(:dishes, tower, edit by_dishes)
    for island in by_whole_relay {
      is_won[island] = true
      if by_power.has(island) {
        add_one(edit @power[tower], residents[island])
      } else if by_dishes.has(island) {
        add_one(edit @dishes[tower], residents[island])
      } else {
        add_one(edit @only_whole_relay[tower], residents[island])
      }
    }
  }

  for id, village in villages {
    if situation.is_served(village.tower) { continue }
    @villages[id].lost_minutes += 1
    if not is_won[situation.islands[village.tower]] { @villages[id].beyond_one_relay_minutes += 1 }
  }
}

fn villages_by_island(situation: Situation, villages: [Village]) -> List<List<Size>> {
  var residents = List.filled(situation.islands.size, List<Size>())
  for id, village in villages { residents[situation.islands[village.tower]].push(id) }
  residents
}

fn add_one(edit minutes: [Int], villages: [Size]) {
  for village in villages { minutes[village] += 1 }
}

pub fn Tally.report(self, households: [u32]) -> Comparison {
  whole_relay = List.filled_by(
    @power.size,
    tower => List.filled_by(
      @villages.size,
      village => @power[tower][village]
        + @dishes[tower][village]
        + @only_whole_relay[tower][village],
    ),
  )

  Comparison {
    power: RemedyReport { minutes_won: @power, ranking: rank(@power, households) },
    dishes: RemedyReport { minutes_won: @dishes, ranking: rank(@dishes, households) },
    whole_relay: RemedyReport { minutes_won: whole_relay, ranking: rank(whole_relay, households) },
    villages: @villages,
  }
}
