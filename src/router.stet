// Routes one mesh minute after minute. Most minutes change nothing, and need no new search.

import ./routing { Conditions, Mesh, Service }

pub type Router {
  pub readonly mesh: Mesh,
  // The conditions of the latest search.
  searched: Conditions? = none,
  // What each tower's best chain delivers in them.
  pub readonly services: List<Service> = [],
}
  claim if @searched is some(now) { are_served(@services, @mesh, now) }

// Says that each tower's service is right for these conditions.
pub spec fn are_served(services: [Service], mesh: Mesh, now: Conditions) -> Bool {
  every tower, service in services {
    (service is :served(_)) == mesh.has_chain(now, tower)
      and (every mbps: u32 {
        service.delivers(mbps) == mesh.has_chain_at(now, tower, mbps)
      })
      and (service is not :cut_off(_, cause)
        or (now.shows(cause) and mesh.is_responsible(now, tower, cause)))
  }
}

pub fn Router.new(mesh: Mesh) -> Router {
  claim result.mesh == mesh

  Router { mesh }
}

// Brings `services` up to date with these conditions. Without `inline`, a season takes 1 to 2% more
// instructions.
pub inline fn Router.update(edit self, now: Conditions) {
  claim @mesh == old @mesh and are_served(@services, @mesh, now)

  if @searched == now { return }
  @services = @mesh.route(now)
  @searched = now
}
