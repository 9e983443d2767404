// Why the search serves exactly the towers that have a chain, each at its best speed. It only
// serves a tower by extending a neighbor's chain, so no speed is too high. It only stops once no
// tower has a faster chain to offer a neighbor, so none is too low.

part of routing

spec fn delivers(best: [Service], tower: Int, mbps: Int) -> Bool {
  best.get(tower) is some(service) and service.delivers(mbps)
}

// Says that every speed in `best` is that of a real chain, and that a powered gateway has its
// uplink.
spec fn Mesh.has_real_speeds(self, now: Conditions, best: [Service]) -> Bool {
  best.size == @links_at.size
    and (now.towers.get(@gateway) is not some(:powered) or delivers(best, @gateway, @uplink))
    and (every tower, service in best {
      if service is :served(speed) { @has_chain_at(now, tower, speed) }
    })
}

// Says that no neighbor by one of `links` would be faster by way of this tower. So if the tower is
// served, so is each powered neighbor that it can reach, as fast as the tower and the link allow.
spec fn Mesh.offers_no_more_speed(
  self,
  now: Conditions,
  best: [Service],
  tower: Int,
  links: [LinkId],
) -> Bool {
  every link in links {
    if best.get(tower) is some(:served(speed))
        and now.links.get(link) is some(:working(limit))
        and @links.get(link) is some(ends) {
      neighbor = if ends.from == tower { ends.to } else { ends.from }
      now.towers.get(neighbor) is not some(:powered) or delivers(best, neighbor, min(speed, limit))
    }
  }
}

proof fn chain_exists(mesh: Mesh, now: Conditions, chain: Chain, tower: Int, mbps: Int) {
  claim if mesh.is_chain(now, chain.towers, tower, mbps) { mesh.has_chain_at(now, tower, mbps) }
}

proof fn chain_carries_less(mesh: Mesh, now: Conditions, tower: Int, mbps: Int, less: Int) {
  claim if less <= mbps and mesh.has_chain_at(now, tower, mbps) {
    mesh.has_chain_at(now, tower, less)
  }
}

proof fn chain_grows(mesh: Mesh, now: Conditions, tower: Int, neighbor: Int, mbps: Int) {
  spec can_hop =
    mesh.joins(now, tower, neighbor, mbps) and now.towers.get(neighbor) is some(:powered)
  claim if can_hop and mesh.has_chain_at(now, tower, mbps) {
    mesh.has_chain_at(now, neighbor, mbps)
  }

  prove every chain: Chain {
    if can_hop and mesh.is_chain(now, chain.towers, tower, mbps) {
      mesh.has_chain_at(now, neighbor, mbps)
    }
  } by {
    chain_exists(mesh, now, Chain { towers: chain.towers + [neighbor] }, neighbor, mbps)
  }
}

proof fn chain_is_served(
  mesh: Mesh,
  now: Conditions,
  best: [Service],
  chain: [Int],
  tower: Int,
  mbps: Int,
) {
  require mesh.has_real_speeds(now, best)
  require every other in 0..best.size {
    mesh.offers_no_more_speed(now, best, other, mesh.links_at[other])
  }

  claim if mesh.is_chain(now, chain, tower, mbps) { delivers(best, tower, mbps) }

  if chain.size > 1 {
    chain_is_served(mesh, now, best, chain[..chain.size - 1], chain[chain.size - 2], mbps)
  }
}

proof fn search_is_exact(mesh: Mesh, now: Conditions, best: [Service], tower: Int, mbps: Int) {
  require mesh.has_real_speeds(now, best), 0 <= tower < best.size
  require every other in 0..best.size {
    mesh.offers_no_more_speed(now, best, other, mesh.links_at[other])
  }

  claim best[tower].delivers(mbps) == mesh.has_chain_at(now, tower, mbps)

  prove every chain: Chain {
    if mesh.is_chain(now, chain.towers, tower, mbps) { best[tower].delivers(mbps) }
  } by {
    chain_is_served(mesh, now, best, chain.towers, tower, mbps)
  }
}

pub proof fn same_shape_has_same_chains(a: Mesh, b: Mesh, now: Conditions, tower: Int) {
  spec is_same = a.gateway == b.gateway and a.uplink == b.uplink and a.links == b.links
  claim if is_same and a.has_chain(now, tower) { b.has_chain(now, tower) }
}
