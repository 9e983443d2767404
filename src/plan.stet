// What the planner supplies, and the checks that its parts fit together.

import ./power { Power }
import ./radio { Radio }
import ./repairs { Breakdown }
import ./routing {
  Conditions, Ends, LinkId, LinkState, Mbps, Mesh, TowerId, TowerState, same_shape_has_same_chains,
}
import ./timer { Timer }
import ./trails { Trail }
import ./weather { Daylight, Minutes, Point, Sky, Storm, earliest_first }

pub data Tower {
  place: Point,
  power: Power,
  trail: Trail,
  // This is none for a tower that runs day and night.
  timer: Timer? = none,
}

// A straight radio path between two towers, which carries traffic both ways.
pub data Link { from: TowerId, to: TowerId, radio: Radio }

pub data Village {
  // The tower that serves it.
  tower: TowerId,
  // Service below this speed is counted as slow, and not as lost.
  needs_mbps: u32,
}

pub data Network {
  towers: List<Tower>,
  links: List<Link>,
  villages: List<Village>,
  // The tower that joins the network to the internet.
  gateway: TowerId,
  uplink_mbps: Mbps,
}

// The weather and the bad luck that a network goes through. The lists may be in any order, though
// of two breakdowns in the same minute, the one that's listed first is visited first.
pub data Season {
  minutes: Minutes,
  daylight: Daylight,
  storms: List<Storm>,
  breakdowns: List<Breakdown>,
}

pub spec fn Season.sky_at(self, minute: Minutes) -> Sky {
  Sky(earliest_first(@storms), @daylight, minute)
}

// Why a plan can't be simulated. Each number is the faulty item's position in its list.
pub type BadPlan =
  | unknown_gateway
  | link_to_unknown_tower(LinkId)
  | link_to_itself(LinkId)
  | village_at_unknown_tower(Size)
  | isolated_village(Size)
  | breakdown_at_unknown_tower(Size)
  | breakdown_of_unknown_radio(Size)

pub BadPlan is Shown {
  fn text(self) -> Text {
    match self {
      :unknown_gateway => "the gateway isn't one of the towers"
      :link_to_unknown_tower(id) => "link {id} ends at a tower that doesn't exist"
      :link_to_itself(id) => "link {id} joins a tower to itself"
      :village_at_unknown_tower(id) => "village {id} is served by a tower that doesn't exist"
      :isolated_village(id) => "village {id} can't reach the gateway even when everything works"
      :breakdown_at_unknown_tower(id) => "breakdown {id} is at a tower that doesn't exist"
      :breakdown_of_unknown_radio(id) => "breakdown {id} names a link that doesn't end at its tower"
    }
  }
}

// Says that a plan really has this fault.
pub spec fn BadPlan.is_true_of(self, network: Network, season: Season) -> Bool {
  match self {
    :breakdown_at_unknown_tower(id) =>
      season.breakdowns.get(id) is some(breakdown) and breakdown.tower >= network.towers.size
    :breakdown_of_unknown_radio(id) => season.breakdowns.get(id) is some(breakdown)
      and breakdown.part is :radio(link)
      and not network.ends_at(link, breakdown.tower)
    :unknown_gateway
      | :link_to_unknown_tower(_)
      | :link_to_itself(_)
      | :village_at_unknown_tower(_)
      | :isolated_village(_) => network.has_fault(self)
  }
}

pub spec fn Network.has_fault(self, fault: BadPlan) -> Bool {
  match fault {
    :unknown_gateway => @gateway >= @towers.size
    :link_to_unknown_tower(id) =>
      @links.get(id) is some(link) and max(link.from, link.to) >= @towers.size
    :link_to_itself(id) => @links.get(id) is some(link) and link.from == link.to
    :village_at_unknown_tower(id) =>
      @villages.get(id) is some(village) and village.tower >= @towers.size
    :isolated_village(id) => @villages.get(id) is some(village) and any mesh: Mesh {
      @has_shape(mesh) and not mesh.has_chain(@at_best(), village.tower)
    }
    :breakdown_at_unknown_tower(_) | :breakdown_of_unknown_radio(_) => false
  }
}

spec fn Network.ends_at(self, link: Int, tower: Int) -> Bool {
  @links.get(link) is some(ends) and (ends.from == tower or ends.to == tower)
}

// Says that `mesh` has this network's towers, links, gateway and uplink.
pub spec fn Network.has_shape(self, mesh: Mesh) -> Bool {
  mesh.gateway == @gateway
    and mesh.uplink == @uplink_mbps
    and mesh.links_at.size == @towers.size
    and mesh.links.size == @links.size
    and (every id, link in @links {
      mesh.links[id].from == link.from and mesh.links[id].to == link.to
    })
}

// Returns the conditions when everything works.
fn Network.at_best(self) -> Conditions {
  claim result.towers.size == @towers.size and result.towers.all(state => state is :powered)
  claim result.links.size == @links.size and result.links.all(state => state is :working(_))

  Conditions {
    towers: List.filled(@towers.size, TowerState.powered),
    links: List.filled(@links.size, LinkState.working(@uplink_mbps)),
  }
}

// Checks the network, and returns its shape.
pub fn Network.mesh(self) -> Mesh fails BadPlan {
  claim if succeeds { @has_shape(result) }
  claim if succeeds {
    every fault: BadPlan { not @has_fault(fault) }
  }

  claim if fails BadPlan(fault) { @has_fault(fault) }

  tower_count = @towers.size
  if @gateway >= tower_count { fail :unknown_gateway }
  for id, link in @links {
    if link.from >= tower_count or link.to >= tower_count { fail :link_to_unknown_tower(id) }
    if link.from == link.to { fail :link_to_itself(id) }
  }

  ends = @links.map(link => Ends { from: link.from, to: link.to })
  mesh = Mesh(tower_count, ends, @gateway, @uplink_mbps)
  at_best = mesh.route(@at_best())
  for id, village in @villages {
    if village.tower >= tower_count { fail :village_at_unknown_tower(id) }

    // No tower or link could be blamed for such a village's lost minutes.
    if at_best[village.tower] is :isolated { fail :isolated_village(id) }
  }

  prove every village in @villages {
    every other: Mesh {
      if @has_shape(other) { other.has_chain(@at_best(), village.tower) }
    }
  } by {
    same_shape_has_same_chains(mesh, other, @at_best(), village.tower)
  }

  mesh
}

pub fn Season.check_against(self, mesh: Mesh, network: ProofOnly<Network>) fails BadPlan {
  proved require network.has_shape(mesh)
  claim if fails BadPlan(fault) { fault.is_true_of(network, self) }
  claim if succeeds {
    every fault: BadPlan { fault.is_true_of(network, self) == network.has_fault(fault) }
  }

  for id, breakdown in @breakdowns {
    links = mesh.links_at.get(breakdown.tower) else fail :breakdown_at_unknown_tower(id)
    if breakdown.part is :radio(link) and not links.has(link) {
      fail :breakdown_of_unknown_radio(id)
    }
  }
}
