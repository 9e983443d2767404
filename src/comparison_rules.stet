// What it means for a comparison to be true: it counts the minutes of each season's history.

part of comparison

// What happened in each of the seasons.
pub spec data Record { histories: List<History> }

// Says that each history is that of a whole season, from its start.
pub spec fn Record.is_of(self, network: Network, seasons: [Season]) -> Bool {
  @histories.size == seasons.size and every id, history in @histories {
    history.is_of(network, seasons[id]) and history.minutes.size == seasons[id].minutes
  }
}

// Says that this is the record `before`, and then the whole of `season`.
pub spec fn Record.follows(self, before: Record, network: Network, season: Season) -> Bool {
  @histories.last() is some(latest)
    and identical(@histories, before.histories + [latest])
    and latest.is_of(network, season)
    and latest.minutes.size == season.minutes
}

// These three count one history's minutes, for a village at tower `at`.
pub spec fn count_lost(history: History, at: Int) -> Int {
  history.minutes.count(minute => not history.mesh.has_chain(minute.conditions, at))
}

pub spec fn count_won(history: History, remedy: Remedy, tower: Int, at: Int) -> Int {
  history.minutes.count(
    minute => remedy.wins(tower, at, history.mesh, minute.conditions, minute.damage)
  )
}

pub spec fn count_beyond(history: History, at: Int) -> Int {
  history.minutes.count(
    minute => is_beyond_one_relay(at, history.mesh, minute.conditions, minute.damage)
  )
}

pub spec fn Record.lost(self, at: Int) -> Int { @histories.sum(history => count_lost(history, at)) }

pub spec fn Record.won(self, remedy: Remedy, tower: Int, at: Int) -> Int {
  @histories.sum(history => count_won(history, remedy, tower, at))
}

pub spec fn Record.beyond(self, at: Int) -> Int {
  @histories.sum(history => count_beyond(history, at))
}

// Says that `comparison` has exactly the minutes of these histories.
pub spec fn Record.is_told_by(self, comparison: Comparison, network: Network) -> Bool {
  @is_won_in(comparison.power, :power, network)
    and @is_won_in(comparison.dishes, :dishes, network)
    and @is_won_in(comparison.whole_relay, :whole_relay, network)
    and comparison.villages.size == network.villages.size
    and (every id, village in network.villages {
      comparison.villages[id].lost_minutes == @lost(village.tower)
        and comparison.villages[id].beyond_one_relay_minutes == @beyond(village.tower)
    })
}

spec fn Record.is_won_in(self, report: RemedyReport, remedy: Remedy, network: Network) -> Bool {
  is_grid(report.minutes_won, network.towers.size, network.villages.size)
    and (every tower, minutes in report.minutes_won {
      every id, village in network.villages { minutes[id] == @won(remedy, tower, village.tower) }
    })
}

pub spec fn is_grid(minutes: [List<Int>], towers: Int, villages: Int) -> Bool {
  minutes.size == towers and every row in minutes { row.size == villages }
}

pub spec fn Comparison.is_ranked_by(self, households: [u32]) -> Bool {
  is_ranking_of(@power.ranking, @power.minutes_won, households)
    and is_ranking_of(@dishes.ranking, @dishes.minutes_won, households)
    and is_ranking_of(@whole_relay.ranking, @whole_relay.minutes_won, households)
}
