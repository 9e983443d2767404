// Why the search ends. A tower is only queued when its service improves, and no service can improve
// forever.

part of routing

spec fn Service.failure_count(self) -> Int {
  claim result >= 0

  if self is :cut_off(failures, _) { max(failures, 0) } else { 0 }
}

// This falls when a service gets faster, or wins a tie for the blame.
spec fn Service.handicap(self) -> Int {
  claim result >= 0

  match self {
    :served(speed) => (1 << 32) - speed
    :cut_off(_, :flat_battery(tower) | :broken_tower(tower) | :sleep(tower)) => tower
    :cut_off(_, :rain_fade(link) | :broken_link(link)) => (1 << 57) + link
    :isolated => 0
  }
}

spec fn count_isolated(best: [Service]) -> Int { best.count(service => service is :isolated) }
spec fn total_failures(best: [Service]) -> Int { best.sum(service => service.failure_count()) }
spec fn total_handicap(best: [Service]) -> Int { best.sum(service => service.handicap()) }

spec fn room_to_improve(best: [Service]) -> (Int, Int, Int) {
  (count_isolated(best), total_failures(best), total_handicap(best))
}
