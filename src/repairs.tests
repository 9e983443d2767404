// Tower 0 is at the base.
const walks: [Minutes; 3] = [0, 10, 30]

data Closure { tower: TowerId, start: Int, end: Int }

fn breaks(tower: TowerId, minute: Minutes) -> Breakdown {
  Breakdown { minute, tower, part: :whole_tower, work_minutes: 5 }
}

// Runs 2,000 minutes, of which those from 500 until 600 are dark.
fn run(breakdowns: [Breakdown], closures: [Closure]) -> List<RepairReport> {
  var repairs = Repairs(breakdowns), trails = walks.map(walk_minutes => Access { walk_minutes })
  for minute in 0..2000 {
    for closure in closures {
      if closure.start == minute { trails[closure.tower].opens_at = closure.end }
    }

    _ = repairs.step(trails, u32(minute), not 500 <= minute < 600)
  }

  repairs.reports
}

fn repair_times(breakdowns: [Breakdown], closures: [Closure] = []) -> List<Int> {
  run(breakdowns, closures).filter_map(report => report.repaired_at)
}

test "a repair takes the walk and the work" {
  tower = each(0, 1, 2)
  expect repair_times([breaks(tower, 100)]) == [105 + Int(walks[tower])]
}

test "equipment is broken until the last minute of the work is over" {
  var repairs = Repairs([Breakdown { ..breaks(0, 2), part: :radio(7) }])
  for minute in 0..12 {
    damage = repairs.step([Access { walk_minutes: 3 }], u32(minute), true)
    expect damage.links.has(7) == (2 <= minute < 10) and damage.towers.is_empty()
  }
}

test "each end of a link is broken until its own radio is mended" {
  // The radio at tower 1 breaks twice, and is mended by minute 10. The one at tower 0 comes next.
  radio = Breakdown { ..breaks(1, 0), part: :radio(7) }
  var repairs = Repairs([radio, radio, Breakdown { ..radio, tower: 0, minute: 3 }])
  for minute in 0..20 {
    damage = repairs.step([Access { walk_minutes: 0 }; 2], u32(minute), true)
    expect damage.is_far_radio_broken(7, 0) == (minute < 10)
    expect damage.is_far_radio_broken(7, 1) == (3 <= minute < 15)
  }
}

test "the oldest breakdown goes first, and each trip starts from the base" {
  expect repair_times([breaks(1, 1), breaks(2, 0)]) == [80, 35]
}

test "of two breakdowns in the same minute, the one listed first goes first" {
  expect repair_times([breaks(1, 0), breaks(2, 0)]) == [15, 60]
  expect repair_times([breaks(2, 0), breaks(1, 0)]) == [35, 80]
  expect repair_times([breaks(1, 0), breaks(1, 0)]) == [15, 20]
}

test "one trip mends everything at a tower" {
  expect repair_times([breaks(2, 0), breaks(1, 1), breaks(2, 2)]) == [35, 85, 40]
}

test "the technician turns back if the tower breaks again" {
  expect repair_times([breaks(2, 0), breaks(2, 45)]) == [35, 60]
}

test "a closed trail delays only its own repair" {
  expect run([breaks(2, 0), breaks(1, 1)], [Closure { tower: 2, start: 0, end: 200 }]) == [
    RepairReport { repaired_at: 235, closed_trail_minutes: 200 },
    RepairReport { repaired_at: 16 },
  ]
}

test "the technician shelters when the trail closes on the way" {
  expect repair_times([breaks(2, 0)], [Closure { tower: 2, start: 20, end: 120 }]) == [135]
}

test "a technician who's cut off at a tower can work, but can't leave" {
  expect repair_times([breaks(2, 0), breaks(0, 1)], [Closure { tower: 2, start: 30, end: 200 }])
    == [35, 235]
}

test "walking and work both stop for the night" {
  minute = each(480, 468)
  expect repair_times([breaks(2, u32(minute))]) == [minute + 135]
}

test "a repair may not be done when the season ends" {
  expect run([breaks(2, each(1966, 5000))], [])[0].repaired_at is none
  expect repair_times([breaks(2, 1965)]) == [2000]
}

type FewTowers = Int where 0 <= it < 3

test "every breakdown is repaired in the end, and none sooner than its work takes" (
  drawn: [(FewTowers, u8); 6],
  floods: [(FewTowers, u8, u8); 4],
) {
  breakdowns = drawn.map(((tower, minute)) => breaks(tower, minute))
  closures =
    floods.map(((tower, start, length)) => Closure { tower, start, end: Int(start) + length })
  for id, report in run(breakdowns, closures) {
    expect report.repaired_at is some(minute) and minute >= breakdowns[id].minute + 5
  }
}
