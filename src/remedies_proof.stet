// Why a look at one tower's links is enough to tell what a remedy wins.

part of remedies

// Says that `tower` would run with the remedy, and is on `island` or could hop to it.
spec fn Situation.touches(
  self,
  remedy: Remedy,
  tower: TowerId,
  links: [LinkId],
  island: IslandId,
) -> Bool {
  @islands.get(tower) == island or any link in links {
    link < @mesh.links.size
      and @hop(remedy, tower, link) is some(far)
      and @islands.get(far) == island
  }
}

proof fn remedy_joins_islands(situation: Situation, remedy: Remedy, tower: TowerId, at: TowerId) {
  require tower < situation.islands.size, at < situation.islands.size

  spec mesh = situation.mesh
  spec islands = situation.islands
  spec links = mesh.links_at[tower]
  claim remedy.wins(tower, at, mesh, situation.now, situation.damage)
    == (not situation.is_served(at)
      and runs_with(remedy, situation.now.towers[tower])
      and situation.touches(remedy, tower, links, islands[mesh.gateway])
      and situation.touches(remedy, tower, links, islands[at]))

  spec better = remedy.applied(tower, mesh, situation.now, situation.damage)
  prove mesh.mends_only(better, situation.now, tower)

  hops_are_live(situation, remedy, tower, islands[mesh.gateway])
  one_tower_joins_islands(mesh, situation.now, better, islands, tower, at)
}

proof fn hops_are_live(situation: Situation, remedy: Remedy, tower: TowerId, island: IslandId) {
  require tower < situation.islands.size

  spec mesh = situation.mesh
  spec better = remedy.applied(tower, mesh, situation.now, situation.damage)
  claim mesh.touches(better, situation.islands, tower, island)
    == (runs_with(remedy, situation.now.towers[tower])
      and situation.touches(remedy, tower, mesh.links_at[tower], island))
}

// A whole relay wins all that power or dishes do, and those two never both win.
pub proof fn remedies_nest(situation: Situation) {
  claim every tower in 0..situation.islands.size {
    every at in 0..situation.islands.size {
      Int(situation.wins(:power, tower, at)) + Int(situation.wins(:dishes, tower, at))
        <= Int(situation.wins(:whole_relay, tower, at))
    }
  } by {
    remedy_joins_islands(situation, :power, tower, at)
    remedy_joins_islands(situation, :dishes, tower, at)
    remedy_joins_islands(situation, :whole_relay, tower, at)
  }
}
