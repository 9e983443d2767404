import ./routing { Ends }

// Returns the islands that a remedy at tower 1 reconnects, on the line 0 - 1 - 2.
fn on_line(
  remedy: Remedy,
  towers: [TowerState],
  links: [LinkState],
  damage: Damage = Damage {},
) -> List<IslandId> {
  mesh = Mesh(3, [Ends { from: 0, to: 1 }, Ends { from: 2, to: 1 }], 0, 100)
  now = Conditions { towers, links }
  var found = Set<IslandId>()
  Situation(mesh, now, damage).find_reconnected(remedy, 1, edit found)
  found.keys().sorted()
}

test "only the right remedy brings back a tower, and what's behind it" {
  (state, remedies) = each(
    (TowerState.flat, Set.of([Remedy.power, Remedy.whole_relay])),
    (TowerState.broken, Set.of([Remedy.whole_relay])),
    (TowerState.asleep, Set.of([Remedy.whole_relay])),
  )
  remedy = each(Remedy.all)
  expected: List<IslandId> = if remedies.has(remedy) { [1, 2] } else { [] }
  expect on_line(remedy, [:powered, state, :powered], [:working(5); 2]) == expected
}

test "dishes clear both of a tower's faded links at once, and power neither" {
  expect on_line(each(:dishes, :whole_relay), [:powered; 3], [:faded; 2]) == [1, 2]
  expect on_line(:power, [:powered; 3], [:faded; 2]).is_empty()
}

test "a whole relay mends its own radio, and not the far one" {
  links: [LinkState; 2] = [:working(5), :broken]
  own = Damage { links: Map.of_pairs([(1, :only_at(1))]) }
  expect on_line(:whole_relay, [:powered; 3], links, own) == [2]
  expect on_line(each(:power, :dishes), [:powered; 3], links, own).is_empty()

  far = Damage { links: Map.of_pairs([(1, each(:only_at(2), :both))]) }
  expect on_line(:whole_relay, [:powered; 3], links, far).is_empty()
}

test "no other tower's remedy helps while the gateway is down" {
  expect on_line(each(Remedy.all), [:flat, :flat, :powered], [:working(5); 2]).is_empty()
}
