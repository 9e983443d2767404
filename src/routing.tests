fn mesh_of(tower_count: Size, pairs: [(TowerId, TowerId)]) -> Mesh {
  Mesh(tower_count, pairs.map(((from, to)) => Ends { from, to }), 0, 100)
}

// Routes the line 0 - 1 - 2.
fn line(towers: [TowerState], links: [LinkState]) -> List<Service> {
  mesh_of(3, [(0, 1), (2, 1)]).route(Conditions { towers, links })
}

// Routes the ring 0 - 1 - 2 - 3 - 0, and returns the service on its far side.
fn across_ring(towers: [TowerState], links: [LinkState]) -> Service {
  mesh_of(4, [(0, 1), (1, 2), (2, 3), (3, 0)]).route(Conditions { towers, links })[2]
}

test "a chain is as fast as its slowest link, or the uplink" {
  expect line([:powered; 3], [:working(300), :working(20)])
    == [:served(100), :served(100), :served(20)]
}

test "the failure nearest the gateway is blamed" {
  expect line([:powered, :flat, :broken], [:working(50), :faded])[2]
    == :cut_off(3, :flat_battery(1))
}

test "a gateway that's down cuts off everyone" {
  expect line([:broken, :powered, :powered], [:working(50); 2])
    .all(service => service == :cut_off(1, :broken_tower(0)))
}

test "a ring uses its faster side, and survives one failure" {
  links: [LinkState; 4] = [:working(80), :working(80), :working(10), :working(10)]
  expect across_ring([:powered; 4], links) == :served(80)
  expect across_ring([:powered, :flat, :powered, :powered], links) == :served(10)
}

test "the blame goes to the side of a ring that needs the least mending" {
  expect across_ring(
    [:powered, :flat, :powered, :powered],
    [:faded, :working(5), :broken, :working(5)],
  ) == :cut_off(1, :broken_link(2))
}

test "a tower with no links is isolated" {
  expect mesh_of(2, []).route(Conditions { towers: [:powered, :flat], links: [] })[1] == :isolated
}

type FewTowers = Int where 0 <= it < 5
data DrawnLink { from: FewTowers, to: FewTowers, state: LinkState }
data TriedChain { towers: List<TowerId>, speed: Mbps, failures: List<Cause> }

// Lists `start`, extended to `tower`, and every longer chain that visits no tower twice.
fn chains_from(
  start: TriedChain,
  tower: TowerId,
  towers: [TowerState],
  links: [DrawnLink],
) -> List<TriedChain> {
  var chain = TriedChain { ..start, towers: start.towers + [tower] }
  if towers[tower] is :flat { chain.failures.push(:flat_battery(tower)) }
  if towers[tower] is :broken { chain.failures.push(:broken_tower(tower)) }

  var found: List<TriedChain> = [chain]
  for id, link in links {
    for (near, far) in [(link.from, link.to), (link.to, link.from)] {
      if near != tower or chain.towers.has(far) { continue }
      var longer = copy chain
      match link.state {
        :working(speed) => longer.speed = min(longer.speed, speed)
        :faded => longer.failures.push(:rain_fade(id))
        :broken => longer.failures.push(:broken_link(id))
      }

      found.append(chains_from(longer, far, towers, links))
    }
  }

  found
}

fn best_of(chains: [TriedChain]) -> Service {
  fewest = chains.map(chain => chain.failures.size).min() else return :isolated
  best = chains.filter(chain => chain.failures.size == fewest)
  if fewest == 0 {
    return :served(best.map(chain => chain.speed).sorted()[best.size - 1])
  }

  causes = best.map(chain => chain.failures[0]).sorted_by(cause => match cause {
    :flat_battery(tower) | :broken_tower(tower) => tower
    :rain_fade(link) | :broken_link(link) => 5 + link
  })

  :cut_off(fewest, causes[0])
}

test "routing agrees with trying every chain" (
  towers: [TowerState; 5],
  drawn: [DrawnLink; 8],
  gateway: FewTowers,
  uplink: Mbps,
) {
  links = drawn[..each(3, 8)]
  states = each(towers, [TowerState.powered; 5])
  mesh = Mesh(5, links.map(link => Ends { from: link.from, to: link.to }), gateway, uplink)
  chains =
    chains_from(TriedChain { towers: [], speed: uplink, failures: [] }, gateway, states, links)
  for tower, service in mesh.route(Conditions {
    towers: states,
    links: links.map(link => link.state),
  }) {
    expect service == best_of(chains.filter(chain => chain.towers.last() == tower))
  }
}
