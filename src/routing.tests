import ./chains { Wire, best_by_trying_all }

fn mesh_of(tower_count: Size, pairs: [(TowerId, TowerId)]) -> Mesh {
  Mesh(tower_count, pairs.map(((from, to)) => Ends { from, to }), 0, 100)
}

// Routes the line 0 - 1 - 2.
fn line(towers: [TowerState], links: [LinkState]) -> List<Service> {
  mesh_of(3, [(0, 1), (2, 1)]).route(Conditions { towers, links })
}

// Routes the ring 0 - 1 - 2 - 3 - 0, and returns the service on its far side.
fn across_ring(towers: [TowerState], links: [LinkState]) -> Service {
  mesh_of(4, [(0, 1), (1, 2), (2, 3), (3, 0)]).route(Conditions { towers, links })[2]
}

test "a chain is as fast as its slowest link, or the uplink" {
  expect line([:powered; 3], [:working(300), :working(20)])
    == [:served(100), :served(100), :served(20)]
}

test "the failure nearest the gateway is blamed" {
  expect line([:powered, :flat, :broken], [:working(50), :faded])[2]
    == :cut_off(3, :flat_battery(1))
}

test "a gateway that's down cuts off everyone" {
  expect line([:broken, :powered, :powered], [:working(50); 2])
    .all(service => service == :cut_off(1, :broken_tower(0)))
}

test "a ring uses its faster side, and survives one failure" {
  links: [LinkState; 4] = [:working(80), :working(80), :working(10), :working(10)]
  expect across_ring([:powered; 4], links) == :served(80)
  expect across_ring([:powered, :flat, :powered, :powered], links) == :served(10)
}

test "the blame goes to the side of a ring that needs the least mending" {
  expect across_ring(
    [:powered, :flat, :powered, :powered],
    [:faded, :working(5), :broken, :working(5)],
  ) == :cut_off(1, :broken_link(2))
}

test "sleep is blamed as its tower's failure, so it wins a tie with a link or a later tower" {
  expect across_ring(
    [:powered, :powered, :powered, :asleep],
    [:faded, :working(5), :working(5), :working(5)],
  ) == :cut_off(1, :sleep(3))
  expect across_ring([:powered, :asleep, :powered, :flat], [:working(5); 4])
    == :cut_off(1, :sleep(1))
  expect across_ring([:powered, :flat, :powered, :asleep], [:working(5); 4])
    == :cut_off(1, :flat_battery(1))
}

test "a tower with no links is isolated" {
  expect mesh_of(2, []).route(Conditions { towers: [:powered, :flat], links: [] })[1] == :isolated
}

type FewTowers = Int where 0 <= it < 5
data DrawnLink { from: FewTowers, to: FewTowers, state: LinkState }

test "routing agrees with trying every chain" (
  towers: [TowerState; 5],
  drawn: [DrawnLink; 8],
  gateway: FewTowers,
  uplink: Mbps,
) {
  links = drawn[..each(3, 8)]
  states = each(towers, [TowerState.powered; 5])
  mesh = Mesh(5, links.map(link => Ends { from: link.from, to: link.to }), gateway, uplink)
  wires = links.map(link => Wire { from: link.from, to: link.to, state: link.state })
  now = Conditions { towers: states, links: links.map(link => link.state) }
  expect mesh.route(now) == best_by_trying_all(states, wires, gateway, uplink)
}

type ManyTowers = Int where 0 <= it < 12

// This doesn't look at the rule for blame, and its networks are too large to try every chain.
test "mending what's blamed, one failure after another, brings service back with no wasted trip" (
  towers: [TowerState; 12],
  links: [LinkState; 14],
  spares: [(ManyTowers, ManyTowers); 3],
  tower: ManyTowers,
) {
  var pairs = List.filled_by(11, id => (TowerId(id), TowerId(id + 1)))
  for (from, to) in spares { pairs.push((from, to)) }
  mesh = mesh_of(12, pairs)
  var now = Conditions { towers, links }
  needed = if mesh.route(now)[tower] is :cut_off(failures, _) { failures } else { 0 }
  for mended in 0..needed {
    :cut_off(failures, cause) = mesh.route(now)[tower] else panic("service came back early")
    expect failures == needed - mended
    match cause {
      :flat_battery(id) | :broken_tower(id) | :sleep(id) => now.towers[id] = :powered
      :rain_fade(id) | :broken_link(id) => now.links[id] = :working(1)
    }
  }

  expect mesh.route(now)[tower] is :served(_)
}

test "a tower that's down is an island of its own, and so is what's behind it" {
  mesh = mesh_of(5, [(0, 1), (1, 2), (2, 4), (4, 3)])
  now = Conditions {
    towers: [:powered, :powered, :flat, :powered, :powered],
    links: [:working(5); 4],
  }

  expect mesh.islands(now) == [0, 0, 2, 3, 3]
}

test "two towers share an island exactly when one could be the other's gateway" (
  towers: [TowerState; 5],
  links: [DrawnLink; 6],
) {
  states = each(towers, [TowerState.powered; 5])
  mesh = mesh_of(5, links.map(link => (TowerId(link.from), TowerId(link.to))))
  islands = mesh.islands(Conditions { towers: states, links: links.map(link => link.state) })
  wires = links.map(link => Wire { from: link.from, to: link.to, state: link.state })
  for gateway in 0..5 {
    for tower, service in best_by_trying_all(states, wires, gateway, 100) {
      expect (islands[tower] == islands[gateway]) == (tower == gateway or service is :served(_))
    }
  }
}

type FewSpeeds = u32 where 1 <= it <= 3

// Any link may be down, and few speeds make many ties.
test "a network with dead ends and ties is routed like trying every chain" (
  towers: [TowerState; 8],
  parents: [u8; 7],
  spares: [(u8, u8); 3],
  speeds: [FewSpeeds?; 10],
) {
  var pairs = List.filled_by(7, id => (TowerId(parents[id] % (id + 1)), TowerId(id + 1)))
  for (from, to) in spares { pairs.push((from % 8, to % 8)) }
  links = speeds.map(speed => if speed is some(mbps) { LinkState.working(mbps) } else { :faded })
  wires = List.filled_by(10, id => Wire { from: pairs[id].0, to: pairs[id].1, state: links[id] })
  states = each(towers, [TowerState.powered; 8])
  expect mesh_of(8, pairs).route(Conditions { towers: states, links })
    == best_by_trying_all(states, wires, 0, 100)
}
