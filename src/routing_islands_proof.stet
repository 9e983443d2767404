// Why the islands are right, and why they're enough to tell what mending one tower would do.

part of routing

// Says that whatever is up in `now` is up in these conditions too.
pub spec fn Conditions.is_no_worse_than(self, now: Conditions) -> Bool {
  (every id, state in now.towers { state is not :powered or @towers.get(id) is some(:powered) })
    and (every id, state in now.links {
      state is not :working(_) or @links.get(id) is some(:working(_))
    })
}

// Says that a chain reaches both towers or neither, whatever else is mended.
spec fn Mesh.are_bound(self, now: Conditions, a: Int, b: Int) -> Bool {
  opaque
  every better: Conditions {
    if better.is_no_worse_than(now) { @has_chain(better, a) == @has_chain(better, b) }
  }
}

// Says that a link works, and that the towers at both of its ends are powered.
spec fn Mesh.is_live(self, now: Conditions, link: Int) -> Bool {
  @links.get(link) is some(ends)
    and now.links.get(link) is some(:working(_))
    and now.towers.get(ends.from) is some(:powered)
    and now.towers.get(ends.to) is some(:powered)
}

// Says that no island is too large.
spec fn Mesh.holds_together(self, now: Conditions, islands: [IslandId]) -> Bool {
  now.towers.size == @links_at.size
    and now.links.size == @links.size
    and islands.size == @links_at.size
    and (every tower, island in islands {
      island < islands.size
        and @are_bound(now, tower, island)
        and (island == tower or (now.towers[tower] is :powered and now.towers[island] is :powered))
    })
}

pub spec fn Mesh.is_split_into(self, now: Conditions, islands: [IslandId]) -> Bool {
  @holds_together(now, islands)
    and (every id, ends in @links {
      if @is_live(now, id) { islands[ends.from] == islands[ends.to] }
    })
}

// This holds throughout the search.
spec fn Mesh.is_partly_split(
  self,
  now: Conditions,
  islands: [IslandId],
  is_placed: [Bool],
) -> Bool {
  @holds_together(now, islands)
    and is_placed.size == islands.size
    and (every tower, island in islands { is_placed[tower] or island == tower })
}

spec fn is_shore_of(
  island: Int,
  shore: [TowerId],
  now: Conditions,
  islands: [IslandId],
  is_placed: [Bool],
) -> Bool {
  every tower in shore {
    is_placed.get(tower) == true
      and islands.get(tower) is some(own)
      and own == island
      and now.towers.get(tower) is some(:powered)
  }
}

// Says that a live link has neither end placed, or both on the same island.
spec fn Mesh.is_settled(
  self,
  now: Conditions,
  islands: [IslandId],
  is_placed: [Bool],
  link: Int,
) -> Bool {
  ends = @links.get(link) else return true
  not @is_live(now, link)
    or (is_placed.get(ends.from) == is_placed.get(ends.to)
      and (is_placed.get(ends.from) == false or islands.get(ends.from) == islands.get(ends.to)))
}

// Says that a link leads from the shore to a tower that hasn't been placed.
spec fn Mesh.is_at_shore(self, link: Int, shore: [TowerId], is_placed: [Bool]) -> Bool {
  @links.get(link) is some(ends)
    and ((shore.has(ends.from) and is_placed.get(ends.to) == false)
      or (shore.has(ends.to) and is_placed.get(ends.from) == false))
}

proof fn towers_are_bound_to_themselves(mesh: Mesh, now: Conditions) {
  claim every tower in 0..mesh.links_at.size { mesh.are_bound(now, tower, tower) }
}

proof fn live_link_carries(mesh: Mesh, now: Conditions, link: Int) {
  require mesh.is_live(now, link)

  spec ends = mesh.links[link]
  claim mesh.has_chain(now, ends.from) == mesh.has_chain(now, ends.to)

  chain_grows(mesh, now, ends.from, ends.to, 0)
}

proof fn live_link_binds(mesh: Mesh, now: Conditions, link: Int, tower: TowerId, island: Int) {
  require mesh.is_live(now, link), mesh.links[link].has(tower), mesh.are_bound(now, tower, island)

  spec neighbor = mesh.links[link].opposite(tower)
  claim mesh.are_bound(now, neighbor, island)

  prove every better: Conditions {
    if better.is_no_worse_than(now) {
      mesh.has_chain(better, neighbor) == mesh.has_chain(better, island)
    }
  } by {
    live_link_carries(mesh, better, link)
  }
}

// Says that these conditions are `now`, with nothing mended but `tower` and its links.
pub spec fn Mesh.mends_only(self, better: Conditions, now: Conditions, tower: TowerId) -> Bool {
  better.is_no_worse_than(now)
    and (every id, state in better.towers { id == tower or now.towers.get(id) == state })
    and (every id, ends in @links { ends.has(tower) or better.links.get(id) == now.links.get(id) })
}

// Says that `tower` is powered, and is on `island` or has a live link to it.
pub spec fn Mesh.touches(
  self,
  better: Conditions,
  islands: [IslandId],
  tower: TowerId,
  island: IslandId,
) -> Bool {
  better.towers.get(tower) is some(:powered)
    and (islands.get(tower) == island or any id, ends in @links {
      ends.has(tower) and @is_live(better, id) and islands.get(ends.opposite(tower)) == island
    })
}

// Says that `other` is on the island of a gateway that's powered, or that `tower` joins the two.
pub spec fn Mesh.is_reached(
  self,
  now: Conditions,
  better: Conditions,
  islands: [IslandId],
  tower: TowerId,
  other: Int,
) -> Bool {
  home = islands.get(@gateway) else return false
  island = islands.get(other) else return false
  (now.towers.get(@gateway) is some(:powered) and island == home)
    or (@touches(better, islands, tower, home) and @touches(better, islands, tower, island))
}

proof fn chain_is_reached(
  mesh: Mesh,
  now: Conditions,
  better: Conditions,
  islands: [IslandId],
  tower: TowerId,
  chain: [Int],
  other: Int,
) {
  require mesh.is_split_into(now, islands), mesh.mends_only(better, now, tower)
  claim if mesh.is_chain(better, chain, other, 0) {
    mesh.is_reached(now, better, islands, tower, other)
  }

  if chain.size > 1 {
    chain_is_reached(
      mesh,
      now,
      better,
      islands,
      tower,
      chain[..chain.size - 1],
      chain[chain.size - 2],
    )
  }
}

proof fn touching_binds(
  mesh: Mesh,
  now: Conditions,
  better: Conditions,
  islands: [IslandId],
  tower: TowerId,
  other: Int,
) {
  require mesh.is_split_into(now, islands), better.is_no_worse_than(now), 0 <= other < islands.size
  claim if mesh.touches(better, islands, tower, islands[other]) {
    mesh.has_chain(better, other) == mesh.has_chain(better, tower)
      and better.towers.get(other) is some(:powered)
  }

  prove every id in 0..islands.size {
    mesh.has_chain(better, id) == mesh.has_chain(better, islands[id])
  }

  prove every id, ends in mesh.links {
    if mesh.is_live(better, id) {
      mesh.has_chain(better, ends.from) == mesh.has_chain(better, ends.to)
    }
  } by {
    live_link_carries(mesh, better, id)
  }
}

pub proof fn one_tower_joins_islands(
  mesh: Mesh,
  now: Conditions,
  better: Conditions,
  islands: [IslandId],
  tower: TowerId,
  other: Int,
) {
  require mesh.is_split_into(now, islands),
    mesh.mends_only(better, now, tower),
    0 <= other < islands.size
  claim mesh.has_chain(better, other) == mesh.is_reached(now, better, islands, tower, other)

  chain_exists(mesh, better, Chain { towers: [mesh.gateway] }, mesh.gateway, 0)
  touching_binds(mesh, now, better, islands, tower, mesh.gateway)
  touching_binds(mesh, now, better, islands, tower, other)
  prove mesh.has_chain(better, other) == mesh.has_chain(better, islands[other]) by {
    unfold mesh.are_bound(now, other, islands[other])
  }

  prove mesh.has_chain(better, mesh.gateway) == mesh.has_chain(better, islands[mesh.gateway]) by {
    unfold mesh.are_bound(now, mesh.gateway, islands[mesh.gateway])
  }

  prove every chain: Chain {
    if mesh.is_chain(better, chain.towers, other, 0) {
      mesh.is_reached(now, better, islands, tower, other)
    }
  } by {
    chain_is_reached(mesh, now, better, islands, tower, chain.towers, other)
  }
}

pub proof fn only_the_gateways_island_is_served(
  mesh: Mesh,
  now: Conditions,
  islands: [IslandId],
  other: Int,
) {
  require mesh.is_split_into(now, islands), 0 <= other < islands.size
  claim mesh.has_chain(now, other)
    == (now.towers[mesh.gateway] is :powered and islands[other] == islands[mesh.gateway])

  one_tower_joins_islands(mesh, now, now, islands, mesh.gateway, other)
}

pub proof fn mending_never_cuts_a_chain(
  mesh: Mesh,
  now: Conditions,
  better: Conditions,
  tower: Int,
) {
  claim if better.is_no_worse_than(now) and mesh.has_chain(now, tower) {
    mesh.has_chain(better, tower)
  }
}
