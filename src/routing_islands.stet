// Splits a network into islands. An island is a set of powered towers that working links join, or
// else one tower that's down. So a chain reaches either all of an island's towers, or none.

part of routing

// An island goes by the id of one of its towers.
pub type IslandId = TowerId

// Returns each tower's island.
pub fn Mesh.islands(self, now: Conditions) -> List<IslandId> {
  require now.towers.size == @links_at.size, now.links.size == @links.size
  claim @is_split_into(now, result)

  proof towers_are_bound_to_themselves(self, now)
  var islands = List.filled_by(@links_at.size, tower => IslandId(tower))
  var is_placed = List.filled(@links_at.size, false)

  // These towers have been placed, but their neighbors may not have been.
  var shore = List<TowerId>()
  for first in 0..@links_at.size {
    invariant @is_partly_split(now, islands, is_placed) and shore.is_empty()
    invariant every id in 0..@links.size { @is_settled(now, islands, is_placed, id) }
    invariant every tower in 0..first { is_placed[tower] or now.towers[tower] is not :powered }

    if is_placed[first] or now.towers[first] is not :powered { continue }
    is_placed[first] = true
    shore.push(first)
    while shore.pop() is some(tower) {
      decreases is_placed.count(is_done => not is_done) + shore.size
      invariant @is_partly_split(now, islands, is_placed)
        and is_shore_of(first, shore, now, islands, is_placed)
      invariant every id in 0..@links.size {
        @is_settled(now, islands, is_placed, id) or @is_at_shore(id, shore, is_placed)
      }

      invariant every other in 0..=first { is_placed[other] or now.towers[other] is not :powered }

      spec left = is_placed.count(is_done => not is_done) + shore.size
      for at, link in @links_at[tower] {
        invariant is_placed.count(is_done => not is_done) + shore.size == left
        invariant @is_partly_split(now, islands, is_placed)
          and is_shore_of(first, shore, now, islands, is_placed)
        invariant is_placed[tower] and islands[tower] == first
        invariant every id in 0..@links.size {
          @is_settled(now, islands, is_placed, id)
            or @is_at_shore(id, shore, is_placed)
            or (@links_at[tower][at..].has(id) and not is_placed[@links[id].opposite(tower)])
        }

        invariant every other in 0..=first { is_placed[other] or now.towers[other] is not :powered }

        neighbor = @links[link].opposite(tower)
        can_hop = now.links[link] is :working(_) and now.towers[neighbor] is :powered
        if can_hop and not is_placed[neighbor] {
          proof live_link_binds(self, now, link, tower, first)
          islands[neighbor] = first
          is_placed[neighbor] = true
          shore.push(neighbor)
        }
      }
    }
  }

  islands
}
