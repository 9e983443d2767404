// Finds the best chain from the gateway to each tower, and what to blame if that chain is down.

part routing_blame
part routing_islands
part routing_islands_proof
part routing_proof
part routing_search
part routing_speed

// A position in the network's list of towers.
pub type TowerId = Size

// A position in the network's list of links.
pub type LinkId = Size

// A speed, in megabits a second.
pub type Mbps = u32 where it >= 1

pub type TowerState = powered | flat | broken | asleep
pub type LinkState = working(Mbps) | faded | broken

// The state of every tower and link during one minute.
pub data Conditions { towers: List<TowerState>, links: List<LinkState> }

// The tower or link that's responsible for lost service, and what was wrong with it.
pub type Cause =
  | flat_battery(TowerId)
  | broken_tower(TowerId)
  | rain_fade(LinkId)
  | broken_link(LinkId)
  | sleep(TowerId)

// What a chain delivers: the speed of its slowest link, or else how many of its towers and links
// are down, and which of those is nearest the gateway. A tower with no chain at all is `isolated`.
pub type Service = served(Mbps) | cut_off(failures: Int, cause: Cause) | isolated

// The two towers that a link joins. It carries traffic both ways.
pub data Ends { from: TowerId, to: TowerId }

pub fn Ends.has(self, tower: TowerId) -> Bool { @from == tower or @to == tower }

pub fn Ends.opposite(self, tower: TowerId) -> TowerId {
  claim if @has(tower) {
    (tower, result) == (@from, @to) or (tower, result) == (@to, @from)
  }

  if @from == tower { @to } else { @from }
}

// The shape of a network, which doesn't change during a season.
pub type Mesh {
  pub readonly gateway: TowerId,
  pub readonly uplink: Mbps,
  pub readonly links: List<Ends>,
  pub readonly links_at: List<List<LinkId>>,
}
  claim @gateway < @links_at.size
  claim every ends in @links { ends.from < @links_at.size and ends.to < @links_at.size }
  claim every tower, ids in @links_at {
    every id in ids { id < @links.size and @links[id].has(tower) }
  }
  claim every id, ends in @links { @links_at[ends.from].has(id) and @links_at[ends.to].has(id) }

pub fn Mesh.new(tower_count: Size, links: [Ends], gateway: TowerId, uplink: Mbps) -> Mesh {
  require gateway < tower_count
  require every ends in links { ends.from < tower_count and ends.to < tower_count }
  claim result.gateway == gateway and result.uplink == uplink and result.links == links
  claim result.links_at.size == tower_count

  var links_at = List.filled(tower_count, List<LinkId>())
  for id, ends in links {
    links_at[ends.from].push(id)
    links_at[ends.to].push(id)
  }

  Mesh { gateway, uplink, links, links_at }
}

// Says whether two towers are joined by a working link that's at least as fast as `mbps`.
spec fn Mesh.joins(self, now: Conditions, a: Int, b: Int, mbps: Int) -> Bool {
  any id, ends in @links {
    now.links.get(id) is some(:working(speed))
      and speed >= mbps
      and ((ends.from == a and ends.to == b) or (ends.from == b and ends.to == a))
  }
}

// Says whether `chain` leads from the gateway to `tower` by powered towers and working links, and
// whether those links and the uplink are all at least as fast as `mbps`.
spec fn Mesh.is_chain(self, now: Conditions, chain: [Int], tower: Int, mbps: Int) -> Bool {
  chain.size > 0
    and chain[0] == @gateway
    and chain[chain.size - 1] == tower
    and @uplink >= mbps
    and (every stop in chain { now.towers.get(stop) is some(:powered) })
    and (every i in 1..chain.size { @joins(now, chain[i - 1], chain[i], mbps) })
}

spec data Chain { towers: List<Int> }

pub spec fn Mesh.has_chain_at(self, now: Conditions, tower: Int, mbps: Int) -> Bool {
  any chain: Chain { @is_chain(now, chain.towers, tower, mbps) }
}

// Says whether there's a chain of any speed.
pub spec fn Mesh.has_chain(self, now: Conditions, tower: Int) -> Bool {
  @has_chain_at(now, tower, 0)
}

pub spec fn Service.delivers(self, mbps: Int) -> Bool { self is :served(speed) and speed >= mbps }

// Says whether the tower or link that `cause` names is down in the way that it says.
pub spec fn Conditions.shows(self, cause: Cause) -> Bool {
  match cause {
    :flat_battery(tower) => @towers.get(tower) is some(:flat)
    :broken_tower(tower) => @towers.get(tower) is some(:broken)
    :sleep(tower) => @towers.get(tower) is some(:asleep)
    :rain_fade(link) => @links.get(link) is some(:faded)
    :broken_link(link) => @links.get(link) is some(:broken)
  }
}

// Returns what each tower's best chain delivers.
pub fn Mesh.route(self, now: Conditions) -> List<Service> {
  require now.towers.size == @links_at.size, now.links.size == @links.size
  claim result.size == @links_at.size

  // **Service.**
  claim every tower, service in result { (service is :served(_)) == @has_chain(now, tower) }

  // Its speed is that of its fastest chain.
  claim every tower, service in result {
    every mbps: u32 { service.delivers(mbps) == @has_chain_at(now, tower, mbps) }
  }

  // **Fair blame.**
  claim every tower, service in result {
    if service is :cut_off(_, cause) { now.shows(cause) and @is_responsible(now, tower, cause) }
  }

  // No tower's links are gone through again and again, whatever order they're listed in.
  claim Mesh.offer.calls.size <= @links_at.size

  proof chain_exists(self, now, Chain { towers: [@gateway] }, @gateway, @uplink)
  proof way_exists(self, now, Way { links: [] }, @gateway)
  at_gateway = Service.served(@uplink).through_tower(@gateway, now.towers[@gateway])
  var search = Search(@links_at.size, @gateway, at_gateway)
  while search.next_turn() is some(tower) {
    decreases search.turns_left()
    invariant Mesh.offer.calls.size + search.turns_left() <= @links_at.size
    invariant @is_real(now, search.best) and @has_missed_no_offer(now, search, current: none)

    @offer(now, tower, edit search)
  }

  best = take search.best
  prove every tower in 0..best.size {
    every mbps: u32 {
      best[tower].delivers(mbps) == @has_chain_at(now, tower, mbps)
    }
  } by {
    search_is_exact(self, now, best, tower, mbps)
  }

  prove every tower in 0..best.size {
    if best[tower] is :cut_off(_, cause) { @is_responsible(now, tower, cause) }
  } by {
    blame_is_right(self, now, best, tower)
  }

  best
}

// Offers a tower's best chain to each of its neighbors that hasn't had its turn.
fn Mesh.offer(self, now: Conditions, tower: TowerId, edit search: Search) {
  proved require now.towers.size == @links_at.size, now.links.size == @links.size
  proved require @is_real(now, search.best), @has_missed_no_offer(now, search, current: tower)
  proved require search.is_turn_of(tower)
  claim @is_real(now, search.best) and @has_missed_no_offer(now, search, current: none)
  claim search.turns_left() == (old search).turns_left()

  service = search.best[tower]
  for at, link in @links_at[tower] {
    invariant @is_real(now, search.best) and @has_missed_no_offer(now, search, current: tower)
    invariant search.is_turn_of(tower) and search.best[tower] == service
    invariant @offers_no_more_speed(now, search.best, tower, @links_at[tower][..at])
    invariant @offers_no_fewer_failures(now, search.best, tower, @links_at[tower][..at])

    neighbor = @links[link].opposite(tower)
    if search.stages[neighbor] is :done { continue }
    offered =
      service.through_link(link, now.links[link]).through_tower(neighbor, now.towers[neighbor])
    if offered.beats(search.best[neighbor]) {
      proof if service is :served(speed) and offered is :served(slowest) {
        chain_carries_less(self, now, tower, speed, slowest)
        chain_grows(self, now, tower, neighbor, slowest)
      }

      proof offer_is_real(self, now, tower, link, service)
      spec before = search.best

      // A tower with no other link has nobody to offer its chain to.
      search.improve(neighbor, offered, needs_turn: @links_at[neighbor].size > 1)
      proof improving_leaves_nothing_to_offer(self, now, before, search.best, neighbor)
      proof dead_end_has_nothing_to_offer(self, now, search.best, tower, link)
    }
  }
}

fn Service.through_tower(self, tower: TowerId, state: TowerState) -> Service {
  match state {
    :powered => self
    :flat => @through_failure(:flat_battery(tower))
    :broken => @through_failure(:broken_tower(tower))
    :asleep => @through_failure(:sleep(tower))
  }
}

fn Service.through_link(self, link: LinkId, state: LinkState) -> Service {
  match state {
    :working(limit) => if self is :served(speed) { :served(min(speed, limit)) } else { self }
    :faded => @through_failure(:rain_fade(link))
    :broken => @through_failure(:broken_link(link))
  }
}

fn Service.through_failure(self, failure: Cause) -> Service {
  match self {
    :served(_) => :cut_off(1, failure)
    :cut_off(failures, cause) => :cut_off(failures + 1, cause)
    :isolated => :isolated
  }
}

fn Service.beats(self, other: Service) -> Bool {
  match (self, other) {
    (:served(speed), :served(other_speed)) => speed > other_speed
    (:cut_off(failures, cause), :cut_off(other_failures, other_cause)) =>
      (failures, cause.rank()) < (other_failures, other_cause.rank())
    (:served(_), _) | (:cut_off(_, _), :isolated) => true
    (:isolated, _) | (:cut_off(_, _), :served(_)) => false
  }
}

// Breaks a tie between chains, so that the blame doesn't depend on the order of the search.
fn Cause.rank(self) -> (Int, Size) {
  match self {
    :flat_battery(tower) | :broken_tower(tower) | :sleep(tower) => (0, tower)
    :rain_fade(link) | :broken_link(link) => (1, link)
  }
}
