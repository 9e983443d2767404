// What it means to win a minute back. It's said in terms of chains, and doesn't mention islands.

part of remedies

// Returns a minute's conditions as they'd be with this remedy at `tower`, and no other change.
pub spec fn Remedy.applied(
  self,
  tower: Int,
  mesh: Mesh,
  now: Conditions,
  damage: Damage,
) -> Conditions {
  opaque
  Conditions {
    towers: List.filled_by(now.towers.size, id => if id == tower {
      @tower_state(now.towers[id])
    } else {
      now.towers[id]
    }),
    links: List.filled_by(
      now.links.size,
      id => if mesh.links.get(id) is some(ends) and (ends.from == tower or ends.to == tower) {
        @link_state(now.links[id], damage.is_far_radio_broken(id, tower))
      } else {
        now.links[id]
      },
    ),
  }
}

spec fn Remedy.tower_state(self, state: TowerState) -> TowerState {
  match self {
    :power => if state is :broken | :asleep { state } else { :powered }
    :dishes => state
    :whole_relay => :powered
  }
}

// Service at any speed counts, so the speed of a link that's brought back doesn't matter.
spec fn Remedy.link_state(self, state: LinkState, is_far_radio_broken: Bool) -> LinkState {
  match self {
    :power => state
    :dishes => if state is :broken { :broken } else { :working(1) }
    :whole_relay => if state is :broken and is_far_radio_broken { :broken } else { :working(1) }
  }
}

// Says that a village at tower `at` has no service in this minute, and would have with this remedy
// at `tower`.
pub spec fn Remedy.wins(
  self,
  tower: Int,
  at: Int,
  mesh: Mesh,
  now: Conditions,
  damage: Damage,
) -> Bool {
  opaque
  not mesh.has_chain(now, at) and mesh.has_chain(@applied(tower, mesh, now, damage), at)
}

// Says that a village at tower `at` has no service in this minute, whichever remedy is tried.
pub spec fn is_beyond_one_relay(at: Int, mesh: Mesh, now: Conditions, damage: Damage) -> Bool {
  opaque
  not mesh.has_chain(now, at) and every tower in 0..mesh.links_at.size {
    every remedy: Remedy { not remedy.wins(tower, at, mesh, now, damage) }
  }
}
