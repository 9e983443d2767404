// The two things that hold throughout the search: all that it has found is real, and it has missed
// no offer. Once no tower is waiting, they mean that each has its best chain. Both have a half
// about speed, in routing_speed.stet, and a half about failures, in routing_blame.stet.

part of routing

// Says that each tower really can get what `best` gives it, though it may yet get better.
spec fn Mesh.is_real(self, now: Conditions, best: [Service]) -> Bool {
  @has_real_speeds(now, best) and @has_real_failures(now, best)
}

// Says that no neighbor would be faster, or have fewer failures, by way of this tower.
spec fn Mesh.has_nothing_to_offer(self, now: Conditions, best: [Service], tower: TowerId) -> Bool {
  @links_at.get(tower) is some(links)
    and @offers_no_more_speed(now, best, tower, links)
    and @offers_no_fewer_failures(now, best, tower, links)
}

// Says that every tower is still waiting for its turn, or has nothing to offer. That leaves out the
// `current` one, which is part way through its turn.
spec fn Mesh.has_missed_no_offer(self, now: Conditions, search: Search, current: TowerId?) -> Bool {
  every tower in 0..@links_at.size {
    current == tower or search.is_waiting(tower) or @has_nothing_to_offer(now, search.best, tower)
  }
}

proof fn improving_leaves_nothing_to_offer(
  mesh: Mesh,
  now: Conditions,
  before: [Service],
  after: [Service],
  tower: TowerId,
) {
  require before.size == after.size, tower < before.size, after[tower].beats(before[tower])
  require every other in 0..before.size { other == tower or after[other] == before[other] }
  require before[tower] is not :cut_off(failures, _) or failures >= 1
  claim every other in 0..before.size {
    if other != tower and mesh.has_nothing_to_offer(now, before, other) {
      mesh.has_nothing_to_offer(now, after, other)
    }
  }
}

proof fn dead_end_has_nothing_to_offer(
  mesh: Mesh,
  now: Conditions,
  best: [Service],
  tower: TowerId,
  link: LinkId,
) {
  require best.size == mesh.links_at.size, link < mesh.links.size, mesh.links[link].has(tower)

  spec neighbor = mesh.links[link].opposite(tower)

  require not best[neighbor].beats(best[tower])
  require best[neighbor] is not :cut_off(failures, _) or failures >= 1

  claim if mesh.links_at[neighbor].size <= 1 { mesh.has_nothing_to_offer(now, best, neighbor) }
}
