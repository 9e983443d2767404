// Routing done the slow way, for the tests to compare with.

import ./routing { Cause, LinkState, Mbps, Service, TowerId, TowerState }

pub data Wire { from: TowerId, to: TowerId, state: LinkState }
data TriedChain { towers: List<TowerId>, speed: Mbps, failures: List<Cause> }

// Lists `start`, extended to `tower`, and every longer chain that visits no tower twice.
fn chains_from(
  start: TriedChain,
  tower: TowerId,
  towers: [TowerState],
  links: [Wire],
) -> List<TriedChain> {
  var chain = TriedChain { ..start, towers: start.towers + [tower] }
  if towers[tower] is :flat { chain.failures.push(:flat_battery(tower)) }
  if towers[tower] is :broken { chain.failures.push(:broken_tower(tower)) }
  if towers[tower] is :asleep { chain.failures.push(:sleep(tower)) }

  var found: List<TriedChain> = [chain]
  for id, link in links {
    for (near, far) in [(link.from, link.to), (link.to, link.from)] {
      if near != tower or chain.towers.has(far) { continue }
      var longer = copy chain
      match link.state {
        :working(speed) => longer.speed = min(longer.speed, speed)
        :faded => longer.failures.push(:rain_fade(id))
        :broken => longer.failures.push(:broken_link(id))
      }

      found.append(chains_from(longer, far, towers, links))
    }
  }

  found
}

fn best_of(chains: [TriedChain]) -> Service {
  fewest = chains.map(chain => chain.failures.size).min() else return :isolated
  best = chains.filter(chain => chain.failures.size == fewest)
  if fewest == 0 {
    return :served(best.map(chain => chain.speed).sorted()[best.size - 1])
  }

  causes = best.map(chain => chain.failures[0]).sorted_by(cause => match cause {
    :flat_battery(tower) | :broken_tower(tower) | :sleep(tower) => (0, tower)
    :rain_fade(link) | :broken_link(link) => (1, link)
  })

  :cut_off(fewest, causes[0])
}

// Returns what each tower's best chain delivers.
pub fn best_by_trying_all(
  towers: [TowerState],
  links: [Wire],
  gateway: TowerId,
  uplink: Mbps,
) -> List<Service> {
  chains =
    chains_from(TriedChain { towers: [], speed: uplink, failures: [] }, gateway, towers, links)
  List.filled_by(
    towers.size,
    tower => best_of(chains.filter(chain => chain.towers.last() == tower)),
  )
}
