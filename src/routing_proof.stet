// Why the search serves exactly the towers that have a chain. It only serves a tower by extending a
// neighbor's chain, and it only stops once every served tower has offered its chain to all of its
// neighbors.

part of routing

// This holds throughout the search.
spec fn Mesh.is_sound(self, now: Conditions, best: [Service]) -> Bool {
  best.size == @links_at.size
    and (now.towers.get(@gateway) is not some(:powered) or best.get(@gateway) is some(:served(_)))
    and (every tower, service in best {
      if service is :served(_) { @has_chain(now, tower) }
    })
    and (every service in best {
      if service is :cut_off(_, cause) { now.shows(cause) }
    })
}

// If the tower is served, so is each powered neighbor that it can reach by one of `links`.
spec fn Mesh.has_offered(
  self,
  now: Conditions,
  best: [Service],
  tower: Int,
  links: [LinkId],
) -> Bool {
  every link in links {
    if best.get(tower) is some(:served(_))
        and now.links.get(link) is some(:working(_))
        and @links.get(link) is some(ends) {
      neighbor = if ends.from == tower { ends.to } else { ends.from }
      now.towers.get(neighbor) is not some(:powered) or best.get(neighbor) is some(:served(_))
    }
  }
}

// No tower has lost its service, and each one that changed is queued.
spec fn only_improves(before: [Service], after: [Service], queued: [TowerId]) -> Bool {
  before.size == after.size and every tower in 0..before.size {
    (after[tower] == before[tower] or queued.has(tower))
      and (before[tower] is not :served(_) or after[tower] is :served(_))
  }
}

proof fn chain_exists(mesh: Mesh, now: Conditions, chain: Chain, tower: Int) {
  claim if mesh.is_chain(now, chain.towers, tower) { mesh.has_chain(now, tower) }
}

proof fn chain_grows(mesh: Mesh, now: Conditions, tower: Int, neighbor: Int) {
  spec can_hop = mesh.joins(now, tower, neighbor) and now.towers.get(neighbor) is some(:powered)
  claim if can_hop and mesh.has_chain(now, tower) { mesh.has_chain(now, neighbor) }

  prove every chain: Chain {
    if can_hop and mesh.is_chain(now, chain.towers, tower) { mesh.has_chain(now, neighbor) }
  } by {
    chain_exists(mesh, now, Chain { towers: chain.towers + [neighbor] }, neighbor)
  }
}

proof fn chain_is_served(mesh: Mesh, now: Conditions, best: [Service], chain: [Int], tower: Int) {
  require mesh.is_sound(now, best)
  require every other in 0..best.size { mesh.has_offered(now, best, other, mesh.links_at[other]) }
  claim if mesh.is_chain(now, chain, tower) { best.get(tower) is some(:served(_)) }

  if chain.size > 1 {
    chain_is_served(mesh, now, best, chain[..chain.size - 1], chain[chain.size - 2])
  }
}
