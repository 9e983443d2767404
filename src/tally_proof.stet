// Why each minute and each season keeps the tally true.

part of tally

spec fn Wins.has_size(self, villages: Int) -> Bool {
  @power.size == villages and @dishes.size == villages and @only_whole_relay.size == villages
}

spec fn Wins.exact_minutes(self, remedy: Remedy, village: Int) -> Int {
  power = @power.get(village) else 0
  dishes = @dishes.get(village) else 0
  match remedy {
    :power => power
    :dishes => dishes
    :whole_relay => power + dishes + (@only_whole_relay.get(village) else 0)
  }
}

spec fn Wins.is_unchanged(self, before: Wins, village: Int) -> Bool {
  every remedy: Remedy {
    @exact_minutes(remedy, village) == before.exact_minutes(remedy, village)
  }
}

// Says that a village has one more minute if a whole relay reconnects its home, and that the minute
// is in the first list that fits.
spec fn Wins.has_entered(
  self,
  before: Wins,
  village: Int,
  home: IslandId,
  reconnected: Reconnected,
) -> Bool {
  by_power = reconnected.by_power.has(home)
  by_dishes = reconnected.by_dishes.has(home)
  by_whole_relay = reconnected.by_whole_relay.has(home)
  @exact_minutes(:whole_relay, village)
      == before.exact_minutes(:whole_relay, village) + Int(by_whole_relay)
    and @exact_minutes(:power, village)
      == before.exact_minutes(:power, village) + Int(by_whole_relay and by_power)
    and @exact_minutes(:dishes, village)
      == before.exact_minutes(:dishes, village) + Int(by_whole_relay and not by_power and by_dishes)
}

// Says that these are a tower's wins `before`, exactly one minute later.
spec fn Wins.follows(
  self,
  before: Wins,
  tower: Int,
  villages: [Village],
  mesh: Mesh,
  now: Conditions,
  damage: Damage,
) -> Bool {
  @has_size(villages.size) and every id, village in villages {
    every remedy: Remedy {
      @exact_minutes(remedy, id)
        == before.exact_minutes(remedy, id)
          + Int(remedy.wins(tower, village.tower, mesh, now, damage))
    }
  }
}

// Says that each village is listed once, under the island that's its home.
spec fn are_residents(residents: [List<Size>], homes: [IslandId]) -> Bool {
  every island, ids in residents {
    every village, home in homes { ids.count(id => id == village) == Int(home == island) }
  }
}

// Says which islands are won back by a whole relay at one of the first `towers`.
spec fn is_won_by_first(situation: Situation, towers: Int, is_won: [Bool]) -> Bool {
  is_won.size == situation.islands.size and every at, island in situation.islands {
    is_won.get(island) == any tower in 0..towers { situation.wins(:whole_relay, tower, at) }
  }
}

spec fn Tally.has_size(self, towers: Int, villages: Int) -> Bool {
  @towers.size == towers
    and @villages.size == villages
    and (every wins in @towers { wins.has_size(villages) })
}

// Says that this is the tally `before`, exactly one minute later.
spec fn Tally.follows(
  self,
  before: Tally,
  villages: [Village],
  mesh: Mesh,
  now: Conditions,
  damage: Damage,
) -> Bool {
  @has_size(before.towers.size, villages.size)
    and before.villages.size == villages.size
    and (every tower, wins in @towers {
      wins.follows(before.towers[tower], tower, villages, mesh, now, damage)
    })
    and (every id, village in villages {
      @villages[id].lost_minutes
          == before.villages[id].lost_minutes + Int(not mesh.has_chain(now, village.tower))
        and @villages[id].beyond_one_relay_minutes
          == before.villages[id].beyond_one_relay_minutes
            + Int(is_beyond_one_relay(village.tower, mesh, now, damage))
    })
}

// Says that this is the tally `start`, plus the minutes of `history`.
spec fn Tally.has_added(self, start: Tally, history: History, network: Network) -> Bool {
  @has_size(network.towers.size, network.villages.size)
    and start.has_size(network.towers.size, network.villages.size)
    and (every tower, wins in @towers {
      every id, village in network.villages {
        every remedy: Remedy {
          wins.exact_minutes(remedy, id)
            == start.towers[tower].exact_minutes(remedy, id)
              + count_won(history, remedy, tower, village.tower)
        }
      }
    })
    and (every id, village in network.villages {
      @villages[id].lost_minutes
          == start.villages[id].lost_minutes + count_lost(history, village.tower)
        and @villages[id].beyond_one_relay_minutes
          == start.villages[id].beyond_one_relay_minutes + count_beyond(history, village.tower)
    })
}

// Says that the tally has exactly the minutes of its record.
pub spec fn Tally.tells_record(self, network: Network) -> Bool {
  @has_size(network.towers.size, network.villages.size)
    and (every tower, wins in @towers {
      every id, village in network.villages {
        every remedy: Remedy {
          wins.exact_minutes(remedy, id) == @record.won(remedy, tower, village.tower)
        }
      }
    })
    and (every id, village in network.villages {
      @villages[id].lost_minutes == @record.lost(village.tower)
        and @villages[id].beyond_one_relay_minutes == @record.beyond(village.tower)
    })
}

proof fn tally_keeps_up(
  tally: Tally,
  before: Tally,
  start: Tally,
  history: History,
  earlier: History,
  network: Network,
) {
  require before.has_added(start, earlier, network)
  require history.minutes.last() is some(latest)
    and history.has_one_more(earlier, latest.conditions, latest.damage)
    and tally.follows(before, network.villages, history.mesh, latest.conditions, latest.damage)
  claim tally.has_added(start, history, network)
}
