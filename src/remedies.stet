// The ways to improve one relay, and what each of them would reconnect during one minute.

part remedies_rules, remedies_proof

import ./repairs { Damage }
import ./routing {
  Conditions, IslandId, LinkId, LinkState, Mesh, TowerId, TowerState, one_tower_joins_islands,
  only_the_gateways_island_is_served,
}

pub type Remedy = power | dishes | whole_relay

// Says whether a tower would run if it had the remedy.
table runs_with(remedy: Remedy, state: TowerState) -> Bool {
  _            | :powered => true
  :power       | :flat    => true
  :whole_relay | _        => true
  _            | _        => false
}

// A network during one minute, split into islands.
pub type Situation {
  pub readonly mesh: read Mesh,
  pub readonly now: read Conditions,
  pub readonly damage: read Damage,
  pub readonly islands: List<IslandId>,
}
  claim @mesh.is_split_into(@now, @islands)

pub spec fn Situation.wins(self, remedy: Remedy, tower: Int, at: Int) -> Bool {
  remedy.wins(tower, at, @mesh, @now, @damage)
}

pub fn Situation.new(mesh: Mesh, now: Conditions, damage: Damage) -> Situation {
  require now.towers.size == mesh.links_at.size, now.links.size == mesh.links.size
  claim result.mesh == mesh and result.now == now and identical(result.damage, damage)

  Situation { mesh, now, damage, islands: mesh.islands(now) }
}

fn Situation.is_with_gateway(self, tower: TowerId) -> Bool {
  @islands[tower] == @islands[@mesh.gateway]
}

pub fn Situation.is_served(self, tower: TowerId) -> Bool {
  require tower < @islands.size
  claim result == @mesh.has_chain(@now, tower)

  proof only_the_gateways_island_is_served(@mesh, @now, @islands, tower)
  @now.towers[@mesh.gateway] is :powered and @is_with_gateway(tower)
}

// Replaces `reconnected` with the islands that have no service, and would have it with `remedy` at
// `tower`. A remedy only changes one tower and its links, so all that it can do is join that
// tower's island to its neighbors'. Finding those takes no search and, as the set is reused, no
// allocation, which makes it cheap to try every tower in every minute.
pub fn Situation.find_reconnected(
  self,
  remedy: Remedy,
  tower: TowerId,
  edit reconnected: Set<IslandId>,
) {
  require tower < @islands.size
  claim every island in reconnected { island < @islands.size }
  claim every at, island in @islands { reconnected.has(island) == @wins(remedy, tower, at) }

  prove every at, island in @islands {
    @wins(remedy, tower, at)
      == (not @is_served(at)
        and runs_with(remedy, @now.towers[tower])
        and @touches(remedy, tower, @mesh.links_at[tower], @islands[@mesh.gateway])
        and @touches(remedy, tower, @mesh.links_at[tower], island))
  } by {
    remedy_joins_islands(self, remedy, tower, at)
  }

  reconnected.clear()
  if not runs_with(remedy, @now.towers[tower]) { return }

  links = @mesh.links_at[tower]
  reaches_gateway = @is_with_gateway(tower)
    or links.any(link => @hop(remedy, tower, link) is some(far) and @is_with_gateway(far))
  if not reaches_gateway { return }

  if not @is_served(tower) { reconnected.add(@islands[tower]) }
  for done, link in links {
    invariant every at, island in @islands {
      reconnected.has(island)
        == (not @is_served(at) and @touches(remedy, tower, links[..done], island))
    }

    if @hop(remedy, tower, link) is some(far) and not @is_served(far) {
      reconnected.add(@islands[far])
    }
  }
}

// Returns the tower at a link's far end, if it's powered and the link would work with `remedy`.
fn Situation.hop(self, remedy: Remedy, tower: TowerId, link: LinkId) -> TowerId? {
  works = match @now.links[link] {
    :working(_) => true
    :faded => remedy is :dishes | :whole_relay
    :broken => remedy is :whole_relay and not @damage.is_far_radio_broken(link, tower)
  }

  far = @mesh.links[link].opposite(tower)
  if works and @now.towers[far] is :powered { far } else { none }
}
