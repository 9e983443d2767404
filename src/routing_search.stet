// Keeps each tower's best chain so far, and says whose turn it is to offer its chain to its
// neighbors. A tower gets at most one turn, once its chain is final. Any sooner, and one
// improvement after another could ripple through the whole network. A dead end needs no turn, since
// its one link leads back to where its chain came from.
//
// A chain never gets better by growing, so the best of those that are waiting is always final.

part of routing

// A tower is idle until it needs a turn, and then waits in the part of Search of the same name.
type Stage = idle | ready | unsorted | sorted | done

// A tower, and what its chain delivered when it was sorted.
data Lead { tower: TowerId, service: Service }

fn is_ahead(a: Lead, b: Lead) -> Bool { a.service.beats(b.service) }

// Says that no chain that grows from one of `level`, or worse, could give `tower` more than this.
fn Service.is_final_at(self, tower: TowerId, level: Service) -> Bool {
  match self {
    // The only failure is the tower's own, which every chain to it has.
    :cut_off(1, :flat_battery(down) | :broken_tower(down) | :sleep(down)) if down == tower => true
    else => not level.beats(self)
  }
}

type Search {
  best: List<Service>,
  stages: List<Stage>,
  // No tower that's waiting gets more than this.
  level: Service,
  // These are plainly final, so they can go next without the cost of sorting.
  ready: List<TowerId>,
  // These are only sorted when none is ready, so that it's done once for each, however many times
  // it has improved in the meantime.
  unsorted: List<TowerId>,
  // This may also have leads that a tower has since bettered.
  sorted: Heap<Lead>,
}
  claim @stages.size == @best.size
  claim every tower, stage in @stages {
    match stage {
      :idle => true
      :ready => @ready.has(tower)
      :unsorted => @unsorted.has(tower)
      :sorted => @sorted.items().has(Lead { tower, service: @best[tower] })
      :done => @best[tower].is_final_at(tower, @level)
    }
  }
  claim every tower, stage in @stages {
    if stage.is_waiting() { not @best[tower].beats(@level) }
  }
  claim every tower in @ready {
    tower < @stages.size and @stages[tower] is not :idle and @best[tower].is_final_at(tower, @level)
  }
  claim every tower in @unsorted { tower < @stages.size }
  claim every lead in @sorted.items() {
    lead.tower < @stages.size
      and @stages[lead.tower] is not :idle
      and not lead.service.beats(@best[lead.tower])
  }
  claim is_heap(@sorted.items(), is_ahead)

spec fn Stage.is_waiting(self) -> Bool { self is :ready | :unsorted | :sorted }

spec fn Search.is_waiting(self, tower: Int) -> Bool {
  @stages.get(tower) is some(stage) and stage.is_waiting()
}

spec fn Search.is_turn_of(self, tower: TowerId) -> Bool {
  @stages.get(tower) is some(:done) and not @best[tower].beats(@level)
}

spec fn Search.turns_left(self) -> Int { @stages.count(stage => stage is not :done) }

spec fn Search.has_same_turns(self, before: Search) -> Bool {
  @best == before.best
    and @turns_left() == before.turns_left()
    and (every tower in 0..@best.size { @is_waiting(tower) == before.is_waiting(tower) })
}

fn Search.new(tower_count: Size, gateway: TowerId, service: Service) -> Search {
  proved require gateway < tower_count
  claim result.best.size == tower_count and result.is_waiting(gateway)
  claim every tower, found in result.best {
    found == if tower == gateway { service } else { Service.isolated }
  }

  var best = List.filled(tower_count, Service.isolated)
  var stages = List.filled(tower_count, Stage.idle)
  best[gateway] = service
  stages[gateway] = :ready
  Search { best, stages, level: service, ready: [gateway], unsorted: [], sorted: Heap() }
}

// Gives a tower a better chain, and makes sure that it gets a turn if it needs one.
fn Search.improve(edit self, tower: TowerId, service: Service, needs_turn: Bool) {
  proved require tower < @best.size, not @best[tower].is_final_at(tower, @level)
  proved require service.beats(@best[tower]), not service.beats(@level)
  claim @best.size == (old @best).size and @best[tower] == service and @level == old @level
  claim every other in 0..@best.size {
    other == tower
      or (@best[other] == (old @best)[other] and @stages[other] == (old @stages)[other])
  }

  claim @turns_left() == (old self).turns_left() and (@is_waiting(tower) or not needs_turn)

  @best[tower] = service
  if not needs_turn and @stages[tower] is :idle { return }
  if service.is_final_at(tower, @level) {
    @stages[tower] = :ready
    @ready.push(tower)
  } else if @stages[tower] is not :unsorted {
    @stages[tower] = :unsorted
    @unsorted.push(tower)
  }
}

// Returns a waiting tower whose chain is final.
fn Search.next_turn(edit self) -> TowerId? {
  claim @best == old @best
  claim if result is some(tower) {
    @is_turn_of(tower) and @turns_left() == (old self).turns_left() - 1
  } else {
    @turns_left() == (old self).turns_left()
      and every tower in 0..@best.size { not @is_waiting(tower) }
  }

  claim every tower in 0..@best.size {
    result == tower or @is_waiting(tower) == (old self).is_waiting(tower)
  }

  // The level stays where it is. A tower may be ready just because its only failure is its own, and
  // then better chains than its own may still be waiting.
  while @ready.pop() is some(tower) {
    invariant @has_same_turns(old self)

    if @stages[tower] is :done { continue }
    @stages[tower] = :done
    return tower
  }

  // The first lead is the best of all that are waiting, so the level can come down to it.
  @sort()
  while @sorted.pop(is_ahead) is some(Lead { tower, .. }) {
    invariant @has_same_turns(old self) and @ready.is_empty() and @unsorted.is_empty()

    if @stages[tower] is :done { continue }
    @stages[tower] = :done
    @level = @best[tower]
    return tower
  }

  none
}

fn Search.sort(edit self) {
  claim @has_same_turns(old self) and @unsorted.is_empty() and @ready == old @ready
  claim @sorted.size <= old @sorted.size + old @unsorted.size

  while @unsorted.pop() is some(tower) {
    invariant @has_same_turns(old self) and @ready == old @ready
    invariant @sorted.size + @unsorted.size <= old @sorted.size + old @unsorted.size

    if @stages[tower] is not :unsorted { continue }
    @stages[tower] = :sorted
    @sorted.push(Lead { tower, service: @best[tower] }, is_ahead)
  }
}
