// Which failure is responsible for lost service, and why the search finds it. The argument is that
// of routing_speed.stet, with the number of failures in place of the speed.

part of routing

// The links that lead from the gateway to a tower, in order, whether or not they work.
spec data Way { links: List<LinkId> }

spec fn Mesh.leads_to(self, links: [LinkId], tower: TowerId) -> Bool {
  link = links.last() else return tower == @gateway
  ends = @links.get(link) else return false
  ends.has(tower) and @leads_to(links[..links.size - 1], ends.opposite(tower))
}

spec fn Conditions.tower_failures(self, tower: TowerId) -> [Cause] {
  match @towers.get(tower) {
    some(:flat) => [:flat_battery(tower)]
    some(:broken) => [:broken_tower(tower)]
    some(:asleep) => [:sleep(tower)]
    some(:powered) | none => []
  }
}

spec fn Conditions.link_failures(self, link: LinkId) -> [Cause] {
  match @links.get(link) {
    some(:faded) => [:rain_fade(link)]
    some(:broken) => [:broken_link(link)]
    some(:working(_)) | none => []
  }
}

// Lists what's down on the way to `tower` by `links`, starting from the gateway.
spec fn Mesh.failures_on(self, now: Conditions, links: [LinkId], tower: TowerId) -> [Cause] {
  link = links.last() else return now.tower_failures(tower)
  ends = @links.get(link) else return []
  @failures_on(now, links[..links.size - 1], ends.opposite(tower))
    + now.link_failures(link)
    + now.tower_failures(tower)
}

// Says that some way to `tower` has this many failures, of which `first` is nearest the gateway.
spec fn Mesh.has_way(self, now: Conditions, tower: TowerId, count: Int, first: Cause?) -> Bool {
  any way: Way {
    @leads_to(way.links, tower)
      and @failures_on(now, way.links, tower).size == count
      and @failures_on(now, way.links, tower).first() == first
  }
}

// Says that no way to `tower` has fewer failures than this.
spec fn Mesh.has_no_better_way(self, now: Conditions, tower: TowerId, count: Int) -> Bool {
  every way: Way {
    if @leads_to(way.links, tower) { @failures_on(now, way.links, tower).size >= count }
  }
}

// **Fair blame.** Says that `cause` is the failure nearest the gateway, on a way to `tower` that
// has the fewest failures.
pub spec fn Mesh.is_responsible(self, now: Conditions, tower: TowerId, cause: Cause) -> Bool {
  opaque
  any count: Int {
    @has_way(now, tower, count, cause) and @has_no_better_way(now, tower, count)
  }
}

// Says that `service` is what one of the ways to `tower` delivers.
spec fn Mesh.is_by_some_way(self, now: Conditions, tower: TowerId, service: Service) -> Bool {
  match service {
    :served(_) => @has_way(now, tower, 0, none)
    :cut_off(failures, cause) => failures >= 1 and @has_way(now, tower, failures, cause)
    :isolated => true
  }
}

spec fn Service.has_at_most(self, count: Int) -> Bool {
  match self {
    :served(_) => 0 <= count
    :cut_off(failures, _) => failures <= count
    :isolated => false
  }
}

// Says that this has at most `more` failures beyond those of `other`.
spec fn Service.is_within(self, more: Int, other: Service) -> Bool {
  match other {
    :served(_) => @has_at_most(more)
    :cut_off(failures, _) => @has_at_most(failures + more)
    :isolated => true
  }
}

// Says that every count of failures in `best`, and its cause, is that of a real way, and that the
// gateway has no failure but its own.
spec fn Mesh.has_real_failures(self, now: Conditions, best: [Service]) -> Bool {
  best.size == @links_at.size
    and best[@gateway].has_at_most(now.tower_failures(@gateway).size)
    and (every tower in 0..@links_at.size { @is_by_some_way(now, tower, best[tower]) })
    and (every service in best {
      if service is :cut_off(_, cause) { now.shows(cause) }
    })
}

// Says that no neighbor by one of `links` would have fewer failures by way of this tower.
spec fn Mesh.offers_no_fewer_failures(
  self,
  now: Conditions,
  best: [Service],
  tower: TowerId,
  links: [LinkId],
) -> Bool {
  every link in links {
    if best.get(tower) is some(service) and @links.get(link) is some(ends) {
      neighbor = ends.opposite(tower)
      more = now.link_failures(link).size + now.tower_failures(neighbor).size
      best.get(neighbor) is some(reached) and reached.is_within(more, service)
    }
  }
}

proof fn way_exists(mesh: Mesh, now: Conditions, way: Way, tower: TowerId) {
  spec failures = mesh.failures_on(now, way.links, tower)
  claim if mesh.leads_to(way.links, tower) {
    mesh.has_way(now, tower, failures.size, failures.first())
  }
}

proof fn way_grows(
  mesh: Mesh,
  now: Conditions,
  tower: TowerId,
  link: LinkId,
  count: Int,
  first: Cause?,
) {
  require link < mesh.links.size, mesh.links[link].has(tower)

  spec neighbor = mesh.links[link].opposite(tower)
  spec more = now.link_failures(link) + now.tower_failures(neighbor)
  claim if mesh.has_way(now, tower, count, first) {
    mesh.has_way(now, neighbor, count + more.size, first else more.first())
  }

  prove every way: Way {
    if mesh.leads_to(way.links, tower)
        and mesh.failures_on(now, way.links, tower).size == count
        and mesh.failures_on(now, way.links, tower).first() == first {
      mesh.has_way(now, neighbor, count + more.size, first else more.first())
    }
  } by {
    way_exists(mesh, now, Way { links: way.links + [link] }, neighbor)
  }
}

proof fn offer_is_real(
  mesh: Mesh,
  now: Conditions,
  tower: TowerId,
  link: LinkId,
  service: Service,
) {
  require now.towers.size == mesh.links_at.size, now.links.size == mesh.links.size
  require link < mesh.links.size,
    mesh.links[link].has(tower),
    mesh.is_by_some_way(now, tower, service)

  spec neighbor = mesh.links[link].opposite(tower)
  claim mesh.is_by_some_way(
    now,
    neighbor,
    service.through_link(link, now.links[link]).through_tower(neighbor, now.towers[neighbor]),
  )

  match service {
    :served(_) => way_grows(mesh, now, tower, link, 0, none)
    :cut_off(failures, cause) => way_grows(mesh, now, tower, link, failures, cause)
    :isolated => {}
  }
}

proof fn way_is_matched(
  mesh: Mesh,
  now: Conditions,
  best: [Service],
  links: [LinkId],
  tower: TowerId,
) {
  require mesh.has_real_failures(now, best)
  require every other in 0..mesh.links_at.size {
    mesh.offers_no_fewer_failures(now, best, other, mesh.links_at[other])
  }

  claim if mesh.leads_to(links, tower) {
    best.get(tower) is some(service)
      and service.has_at_most(mesh.failures_on(now, links, tower).size)
  }

  if links.last() is some(link) and mesh.links.get(link) is some(ends) {
    way_is_matched(mesh, now, best, links[..links.size - 1], ends.opposite(tower))
  }
}

proof fn blame_is_right(mesh: Mesh, now: Conditions, best: [Service], tower: TowerId) {
  require mesh.has_real_failures(now, best), tower < best.size
  require every other in 0..mesh.links_at.size {
    mesh.offers_no_fewer_failures(now, best, other, mesh.links_at[other])
  }

  claim if best[tower] is :cut_off(_, cause) { mesh.is_responsible(now, tower, cause) }

  if best[tower] is :cut_off(failures, cause) {
    prove every way: Way {
      if mesh.leads_to(way.links, tower) {
        mesh.failures_on(now, way.links, tower).size >= failures
      }
    } by {
      way_is_matched(mesh, now, best, way.links, tower)
    }
  }
}
