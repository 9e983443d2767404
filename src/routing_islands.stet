// Splits a network into islands. An island is a set of powered towers that working links join, or
// else one tower that's down. So a chain reaches either all of an island's towers, or none.

part of routing

// An island goes by the id of one of its towers.
pub type IslandId = TowerId

// Returns each tower's island.
pub fn Mesh.islands(self, now: Conditions) -> List<IslandId> {
  require now.towers.size == @links_at.size, now.links.size == @links.size

  var islands = List.filled_by(@links_at.size, tower => IslandId(tower))
  var is_placed = List.filled(@links_at.size, false)

  // These towers have been placed, but their neighbors may not have been.
  var shore = List<TowerId>()
  for first in 0..@links_at.size {
    if is_placed[first] or now.towers[first] is not :powered { continue }
    is_placed[first] = true
    shore.push(first)
    while shore.pop() is some(tower) {
      for link in @links_at[tower] {
        neighbor = @links[link].opposite(tower)
        can_hop = now.links[link] is :working(_) and now.towers[neighbor] is :powered
        if can_hop and not is_placed[neighbor] {
          islands[neighbor] = first
          is_placed[neighbor] = true
          shore.push(neighbor)
        }
      }
    }
  }

  islands
}
