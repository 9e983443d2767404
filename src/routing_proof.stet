// Why the search serves exactly the towers that have a chain. It only serves a tower by extending a
// neighbor's chain, and it only stops once every served tower has offered its chain to all of its
// neighbors.

part of routing

spec fn delivers(best: [Service], tower: Int, mbps: Int) -> Bool {
  best.get(tower) is some(service) and service.delivers(mbps)
}

// This holds throughout the search.
spec fn Mesh.is_sound(self, now: Conditions, best: [Service]) -> Bool {
  best.size == @links_at.size
    and (now.towers.get(@gateway) is not some(:powered) or delivers(best, @gateway, @uplink))
    and (every tower, service in best {
      if service is :served(speed) { @has_chain_at(now, tower, speed) }
    })
    and (every service in best {
      if service is :cut_off(_, cause) { now.shows(cause) }
    })
}

// If the tower is served, so is each powered neighbor that it can reach by one of `links`, at no
// less than the speed that the tower and that link allow.
spec fn Mesh.has_offered(
  self,
  now: Conditions,
  best: [Service],
  tower: Int,
  links: [LinkId],
) -> Bool {
  every link in links {
    if best.get(tower) is some(:served(speed))
        and now.links.get(link) is some(:working(limit))
        and @links.get(link) is some(ends) {
      neighbor = if ends.from == tower { ends.to } else { ends.from }
      now.towers.get(neighbor) is not some(:powered) or delivers(best, neighbor, min(speed, limit))
    }
  }
}

// No neighbor would be faster, or have fewer failures, by way of this tower.
spec fn Mesh.has_nothing_to_offer(self, now: Conditions, best: [Service], tower: TowerId) -> Bool {
  @links_at.get(tower) is some(links)
    and @has_offered(now, best, tower, links)
    and @has_shared(now, best, tower, links)
}

proof fn improving_leaves_nothing_to_offer(
  mesh: Mesh,
  now: Conditions,
  before: [Service],
  after: [Service],
  tower: TowerId,
) {
  require before.size == after.size, tower < before.size, after[tower].beats(before[tower])
  require every other in 0..before.size { other == tower or after[other] == before[other] }
  require before[tower] is not :cut_off(failures, _) or failures >= 1
  claim every other in 0..before.size {
    if other != tower and mesh.has_nothing_to_offer(now, before, other) {
      mesh.has_nothing_to_offer(now, after, other)
    }
  }
}

proof fn dead_end_has_nothing_to_offer(
  mesh: Mesh,
  now: Conditions,
  best: [Service],
  tower: TowerId,
  link: LinkId,
) {
  require best.size == mesh.links_at.size, link < mesh.links.size, mesh.links[link].has(tower)

  spec neighbor = mesh.links[link].opposite(tower)

  require not best[neighbor].beats(best[tower])
  require best[neighbor] is not :cut_off(failures, _) or failures >= 1

  claim if mesh.links_at[neighbor].size <= 1 { mesh.has_nothing_to_offer(now, best, neighbor) }
}

proof fn chain_exists(mesh: Mesh, now: Conditions, chain: Chain, tower: Int, mbps: Int) {
  claim if mesh.is_chain(now, chain.towers, tower, mbps) { mesh.has_chain_at(now, tower, mbps) }
}

proof fn chain_carries_less(mesh: Mesh, now: Conditions, tower: Int, mbps: Int, less: Int) {
  claim if less <= mbps and mesh.has_chain_at(now, tower, mbps) {
    mesh.has_chain_at(now, tower, less)
  }
}

proof fn chain_grows(mesh: Mesh, now: Conditions, tower: Int, neighbor: Int, mbps: Int) {
  spec can_hop =
    mesh.joins(now, tower, neighbor, mbps) and now.towers.get(neighbor) is some(:powered)
  claim if can_hop and mesh.has_chain_at(now, tower, mbps) {
    mesh.has_chain_at(now, neighbor, mbps)
  }

  prove every chain: Chain {
    if can_hop and mesh.is_chain(now, chain.towers, tower, mbps) {
      mesh.has_chain_at(now, neighbor, mbps)
    }
  } by {
    chain_exists(mesh, now, Chain { towers: chain.towers + [neighbor] }, neighbor, mbps)
  }
}

proof fn chain_is_served(
  mesh: Mesh,
  now: Conditions,
  best: [Service],
  chain: [Int],
  tower: Int,
  mbps: Int,
) {
  require mesh.is_sound(now, best)
  require every other in 0..best.size { mesh.has_offered(now, best, other, mesh.links_at[other]) }
  claim if mesh.is_chain(now, chain, tower, mbps) { delivers(best, tower, mbps) }

  if chain.size > 1 {
    chain_is_served(mesh, now, best, chain[..chain.size - 1], chain[chain.size - 2], mbps)
  }
}

proof fn search_is_exact(mesh: Mesh, now: Conditions, best: [Service], tower: Int, mbps: Int) {
  require mesh.is_sound(now, best), 0 <= tower < best.size
  require every other in 0..best.size { mesh.has_offered(now, best, other, mesh.links_at[other]) }
  claim best[tower].delivers(mbps) == mesh.has_chain_at(now, tower, mbps)

  prove every chain: Chain {
    if mesh.is_chain(now, chain.towers, tower, mbps) { best[tower].delivers(mbps) }
  } by {
    chain_is_served(mesh, now, best, chain.towers, tower, mbps)
  }
}

pub proof fn same_shape_has_same_chains(a: Mesh, b: Mesh, now: Conditions, tower: Int) {
  spec is_same = a.gateway == b.gateway and a.uplink == b.uplink and a.links == b.links
  claim if is_same and a.has_chain(now, tower) { b.has_chain(now, tower) }
}
