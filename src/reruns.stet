// Why running a season again, with one tower improved, changes nothing but that tower and its
// links. Only claims use this, and none of it is built into the library.

import ./comparison { count_lost, count_won }
import ./history { History, Minute, State }
import ./plan { Network, Season }
import ./remedies { Remedy }
import ./repairs { repairs_keep_matching }
import ./routing { Conditions, mending_never_cuts_a_chain }

// Says that `improved` is `network`, apart from what this remedy stands for at `tower`: its power,
// or the radios of its links.
pub spec fn is_refit(improved: Network, network: Network, remedy: Remedy, tower: Int) -> Bool {
  remedy is :power | :dishes
    and improved.gateway == network.gateway
    and improved.uplink_mbps == network.uplink_mbps
    and improved.towers.size == network.towers.size
    and (every id, was in network.towers {
      improved.towers[id].place == was.place
        and improved.towers[id].trail == was.trail
        and improved.towers[id].timer == was.timer
        and (improved.towers[id].power == was.power or (remedy is :power and id == tower))
    })
    and improved.links.size == network.links.size
    and (every id, was in network.links {
      improved.links[id].from == was.from
        and improved.links[id].to == was.to
        and (identical(improved.links[id].radio, was.radio)
          or (remedy is :dishes and (was.from == tower or was.to == tower)))
    })
}

// One season, run on a network and then on a refit of it.
pub spec data Rerun {
  network: Network,
  improved: Network,
  remedy: Remedy,
  tower: Int,
  season: Season,
  before: History,
  after: History,
}

pub spec fn Rerun.is_valid(self) -> Bool {
  is_refit(@improved, @network, @remedy, @tower)
    and @before.is_of(@network, @season)
    and @after.is_of(@improved, @season)
    and @before.minutes.size == @after.minutes.size
}

// Says that the refit does all that its remedy does: the tower is on the mains, or none of its
// links ever fades.
pub spec fn Rerun.is_complete(self) -> Bool {
  if @remedy is :power {
    return @improved.towers.get(@tower) is some(relay) and relay.power is :mains
  }

  every minute in @after.minutes {
    every id, link in @network.links {
      if link.from == @tower or link.to == @tower {
        minute.conditions.links.get(id) is not some(:faded)
      }
    }
  }
}

spec fn Rerun.agrees(self, a: State, b: State) -> Bool {
  a.repairs.matches(b.repairs) and every id, tower in @improved.towers {
    a.trails.get(id) == b.trails.get(id)
      and b.supplies.get(id) is some(supply)
      and supply.power == tower.power
      and a.supplies.get(id) is some(was)
      and ((@remedy is :power and id == @tower)
        or (was.power == supply.power
          and was.state == supply.state
          and was.is_shut_down == supply.is_shut_down
          and (was.power is :mains or was.joules == supply.joules)))
  }
}

proof fn one_minute_agrees(
  rerun: Rerun,
  a_start: State,
  a: Minute,
  b_start: State,
  b: Minute,
  minute: u32,
) {
  require is_refit(rerun.improved, rerun.network, rerun.remedy, rerun.tower),
    rerun.agrees(a_start, b_start)
  require a.follows(a_start, rerun.network, rerun.season, minute)
  require b.follows(b_start, rerun.improved, rerun.season, minute)
  claim rerun.agrees(a.end, b.end) and rerun.is_alike(a.conditions, b.conditions)

  unfold a.follows(a_start, rerun.network, rerun.season, minute)
  unfold b.follows(b_start, rerun.improved, rerun.season, minute)
  prove every id in 0..a.end.trails.size { a.end.trails[id] == b.end.trails[id] }
  prove a.end.trails == b.end.trails
  repairs_keep_matching(
    a.end.repairs,
    a_start.repairs,
    b.end.repairs,
    b_start.repairs,
    a.end.trails,
    rerun.season.sky_at(minute).is_day,
  )
  prove every id in 0..rerun.network.towers.size {
    a.damage.towers.has(id) == b.damage.towers.has(id)
  }

  prove every id in 0..rerun.network.links.size { a.damage.links.has(id) == b.damage.links.has(id) }
}

// Says that the same things are broken or asleep in both, and that only what was refitted differs
// otherwise.
spec fn Rerun.is_alike(self, a: Conditions, b: Conditions) -> Bool {
  a.towers.size == @network.towers.size
    and b.towers.size == a.towers.size
    and a.links.size == @network.links.size
    and b.links.size == a.links.size
    and (every id, tower in @improved.towers {
      (a.towers.get(id) is some(:broken)) == (b.towers.get(id) is some(:broken))
        and (a.towers.get(id) is some(:asleep)) == (b.towers.get(id) is some(:asleep))
        and (a.towers.get(id) == b.towers.get(id) or (@remedy is :power and id == @tower))
        and not (tower.power is :mains and b.towers.get(id) is some(:flat))
    })
    and (every id, link in @network.links {
      (a.links[id] is :broken) == (b.links[id] is :broken)
        and (a.links[id] == b.links[id]
          or (@remedy is :dishes and (link.from == @tower or link.to == @tower)))
    })
}

proof fn every_minute_agrees(rerun: Rerun, minutes: Int) {
  require rerun.is_valid(), 0 <= minutes <= rerun.before.minutes.size
  claim rerun.agrees(rerun.before.state_at(minutes), rerun.after.state_at(minutes))
  claim minutes == 0
    or rerun.is_alike(
      rerun.before.minutes[minutes - 1].conditions,
      rerun.after.minutes[minutes - 1].conditions,
    )

  if minutes > 0 {
    last = minutes - 1
    every_minute_agrees(rerun, last)
    one_minute_agrees(
      rerun,
      rerun.before.state_at(last),
      rerun.before.minutes[last],
      rerun.after.state_at(last),
      rerun.after.minutes[last],
      u32(last),
    )
  }
}

// Says whether a village at tower `at` had service in a minute of the first run, or won it back.
spec fn Rerun.is_promised(self, minute: Minute, at: Int) -> Bool {
  @before.mesh.has_chain(minute.conditions, at)
    or @remedy.wins(@tower, at, @before.mesh, minute.conditions, minute.damage)
}

proof fn minute_keeps_promise(rerun: Rerun, minute: Int, at: Int) {
  require rerun.is_valid(), 0 <= minute < rerun.before.minutes.size

  spec was = rerun.before.minutes[minute]
  spec now = rerun.after.minutes[minute].conditions
  claim if rerun.after.mesh.has_chain(now, at) { rerun.is_promised(was, at) }
  claim if rerun.is_complete() and rerun.is_promised(was, at) {
    rerun.after.mesh.has_chain(now, at)
  }

  spec mesh = rerun.before.mesh
  spec best = rerun.remedy.applied(rerun.tower, mesh, was.conditions, was.damage)
  every_minute_agrees(rerun, minute + 1)
  unfold rerun.remedy.applied(rerun.tower, mesh, was.conditions, was.damage)
  prove best.is_no_worse_than(was.conditions)
  prove best.is_no_worse_than(now)
  prove if rerun.is_complete() { now.is_no_worse_than(best) }
  prove mesh.links == rerun.after.mesh.links
  mending_never_cuts_a_chain(mesh, was.conditions, best, at)
  mending_never_cuts_a_chain(mesh, best, now, at)
}

// Returns the minutes that the refit saved a village at tower `at`, less those that were won back,
// in the first `minutes`.
pub spec fn Rerun.surplus(self, at: Int, minutes: Int) -> Int {
  if not 0 <= minutes <= min(@before.minutes.size, @after.minutes.size) { return 0 }
  before = History { ..@before, minutes: @before.minutes[..minutes] }
  after = History { ..@after, minutes: @after.minutes[..minutes] }
  count_lost(before, at) - count_lost(after, at) - count_won(before, @remedy, @tower, at)
}

pub proof fn season_keeps_promise(rerun: Rerun, at: Int, minutes: Int) {
  require rerun.is_valid(), 0 <= minutes <= rerun.before.minutes.size
  claim rerun.surplus(at, minutes) <= 0
  claim if rerun.is_complete() { rerun.surplus(at, minutes) == 0 }

  if minutes > 0 {
    season_keeps_promise(rerun, at, minutes - 1)
    minute_keeps_promise(rerun, minutes - 1, at)
  }
}
