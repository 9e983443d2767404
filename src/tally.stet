// Adds up the lost minutes that each remedy at each tower would win back.

part tally_proof

import ./comparison {
  Comparison, Record, RemedyReport, VillageTotals, count_beyond, count_lost, count_won, is_grid,
}
import ./history { History }
import ./plan { Network, Season, Village }
import ./ranking { is_ranking_of, rank }
import ./remedies { Remedy, Situation, is_beyond_one_relay, remedies_nest }
import ./repairs { Damage }
import ./routing { Conditions, IslandId, Mesh }
import ./simulation { Simulation }

// The minutes that one tower's remedies have won back, by village.
//
// A whole relay wins all that power or dishes do, and those two never win the same minute. So each
// minute is entered in just one of the three lists, which halves the work when every tower wins for
// every village.
type Wins { power: List<Int>, dishes: List<Int>, only_whole_relay: List<Int> }

fn Wins.minutes(self, remedy: Remedy, village: Size) -> Int {
  claim result == @exact_minutes(remedy, village)

  match remedy {
    :power => @power[village]
    :dishes => @dishes[village]
    :whole_relay => @power[village] + @dishes[village] + @only_whole_relay[village]
  }
}

// The islands that each of one tower's remedies would reconnect, during one minute.
type Reconnected {
  by_power: Set<IslandId> = Set(),
  by_dishes: Set<IslandId> = Set(),
  by_whole_relay: Set<IslandId> = Set(),
}

// The figures so far.
pub type Tally {
  towers: List<Wins>,
  villages: List<VillageTotals>,
  pub readonly record: ProofOnly<Record>,
}

pub fn Tally.new(network: Network) -> Tally {
  claim result.record.histories.is_empty() and result.tells_record(network)

  zeros = List.filled(network.villages.size, 0)
  Tally {
    towers: List.filled(network.towers.size, Wins {
      power: zeros,
      dishes: zeros,
      only_whole_relay: zeros,
    }),
    villages: List.filled(network.villages.size, VillageTotals {}),
    record: proof_only(Record { histories: [] }),
  }
}

pub fn Tally.add_season(edit self, network: Network, season: Season) {
  proved require @tells_record(network)
  proved require every village in network.villages { village.tower < network.towers.size }
  claim @tells_record(network) and @record.follows(old @record, network, season)

  var simulation = Simulation(network, season) catch _ { panic("a faulty plan is refused first") }
  while simulation.minute < season.minutes {
    decreases season.minutes - simulation.minute
    invariant @record == old @record and @has_added(old self, simulation.history, network)

    spec before = self
    spec history = simulation.history
    (now, damage) = simulation.step()
    @add_minute(Situation(simulation.router.mesh, now, damage), network.villages)
    proof tally_keeps_up(self, before, old self, simulation.history, history, network)
  }

  @record = proof_only(Record { histories: @record.histories + [simulation.history] })
}

fn Tally.add_minute(edit self, situation: Situation, villages: [Village]) {
  proved require @has_size(situation.islands.size, villages.size)
  proved require every village in villages { village.tower < situation.islands.size }
  claim @record == old @record
  claim @follows(old self, villages, situation.mesh, situation.now, situation.damage)

  if villages.all(village => situation.is_served(village.tower)) { return }

  proof remedies_nest(situation)
  is_won = add_wins(edit @towers, situation, villages)
  for id, village in villages {
    if situation.is_served(village.tower) { continue }
    @villages[id].lost_minutes += 1
    if not is_won[situation.islands[village.tower]] { @villages[id].beyond_one_relay_minutes += 1 }
  }
}

// Tries the remedies at each tower, and returns whether each island was won back by any.
fn add_wins(edit towers: [Wins], situation: Situation, villages: [Village]) -> List<Bool> {
  proved require towers.size == situation.islands.size
    and towers.all(wins => wins.has_size(villages.size))
  proved require every village in villages { village.tower < situation.islands.size }
  claim every tower, wins in towers {
    wins.follows(
      (old towers)[tower],
      tower,
      villages,
      situation.mesh,
      situation.now,
      situation.damage,
    )
  }

  claim is_won_by_first(situation, towers.size, result)

  proof remedies_nest(situation)
  residents = villages_by_island(situation.islands, villages)
  var is_won = List.filled(towers.size, false)
  var reconnected = Reconnected {}
  for tower in 0..towers.size {
    // The towers so far have had this minute entered.
    invariant every done in 0..tower {
      towers[done].follows(
        (old towers)[done],
        done,
        villages,
        situation.mesh,
        situation.now,
        situation.damage,
      )
    }

    // The rest still have what they had before it.
    invariant every later in tower..towers.size { towers[later] == (old towers)[later] }

    // Only the whole relay marks an island, since it wins all that the other remedies do.
    invariant is_won_by_first(situation, tower, is_won)

    situation.find_reconnected(:whole_relay, tower, edit reconnected.by_whole_relay)
    if reconnected.by_whole_relay.is_empty() { continue }
    situation.find_reconnected(:power, tower, edit reconnected.by_power)
    situation.find_reconnected(:dishes, tower, edit reconnected.by_dishes)
    towers[tower].add(
      reconnected,
      residents,
      proof_only(villages.map(village => situation.islands[village.tower])),
    )
    mark(edit is_won, reconnected.by_whole_relay)
  }

  is_won
}

// Enters a minute for each village on the islands that the remedies reconnect.
fn Wins.add(
  edit self,
  reconnected: Reconnected,
  residents: [List<Size>],
  homes: ProofOnly<List<IslandId>>,
) {
  proved require @has_size(homes.size) and are_residents(residents, homes)
  claim @has_size(homes.size)
    and every village, home in homes { @has_entered(old self, village, home, reconnected) }

  for island in reconnected.by_whole_relay {
    invariant @has_size(homes.size) and every village, home in homes {
      if _rest.has(home) {
        @is_unchanged(old self, village)
      } else {
        @has_entered(old self, village, home, reconnected)
      }
    }

    if reconnected.by_power.has(island) {
      add_one(edit @power, residents[island])
    } else if reconnected.by_dishes.has(island) {
      add_one(edit @dishes, residents[island])
    } else {
      add_one(edit @only_whole_relay, residents[island])
    }
  }
}

fn mark(edit is_won: [Bool], islands: Set<IslandId>) {
  claim every island in 0..is_won.size {
    is_won[island] == ((old is_won)[island] or islands.has(island))
  }

  for island in islands { is_won[island] = true }
}

fn villages_by_island(islands: [IslandId], villages: [Village]) -> List<List<Size>> {
  proved require every village in villages { village.tower < islands.size }
  claim result.size == islands.size
  claim are_residents(result, villages.map(village => islands[village.tower]))

  var residents = List.filled(islands.size, List<Size>())
  for id, village in villages {
    invariant every island, ids in residents {
      every other in 0..villages.size {
        ids.count(listed => listed == other)
          == Int(other < id and islands[villages[other].tower] == island)
      }
    }

    residents[islands[village.tower]].push(id)
  }

  residents
}

fn add_one(edit minutes: [Int], villages: [Size]) {
  claim every id, total in minutes {
    total == (old minutes)[id] + villages.count(village => village == id)
  }

  for village in villages { minutes[village] += 1 }
}

pub fn Tally.report(self, households: [u32], network: ProofOnly<Network>) -> Comparison {
  proved require @tells_record(network)
  claim @record.is_told_by(result, network) and result.is_ranked_by(households)

  Comparison {
    power: @report_on(:power, households),
    dishes: @report_on(:dishes, households),
    whole_relay: @report_on(:whole_relay, households),
    villages: @villages,
  }
}

fn Tally.report_on(self, remedy: Remedy, households: [u32]) -> RemedyReport {
  claim is_ranking_of(result.ranking, result.minutes_won, households)
  claim is_grid(result.minutes_won, @towers.size, @villages.size)
  claim every tower, wins in @towers {
    every village in 0..@villages.size {
      result.minutes_won[tower][village] == wins.exact_minutes(remedy, village)
    }
  }

  minutes_won =
    @towers.map(wins => List.filled_by(@villages.size, village => wins.minutes(remedy, village)))
  RemedyReport { ranking: rank(minutes_won, households), minutes_won }
}
