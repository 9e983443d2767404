// Ranks the towers by the household-minutes that a remedy would win back at each.

import ./routing { TowerId }

pub data Standing {
  tower: TowerId,
  // Each village's minutes times its households, added up.
  household_minutes: i128,
}

// Returns the towers that win anything, with the most first. Those that tie keep their order.
pub fn rank(minutes_won: [List<Int>], households: [u32]) -> List<Standing> {
  var ranking = List<Standing>()
  for tower, minutes in minutes_won {
    household_minutes = weigh(minutes, households)
    if household_minutes > 0 { ranking.push(Standing { tower, household_minutes }) }
  }

  ranking.sorted_by(standing => -standing.household_minutes)
}

fn weigh(minutes: [Int], households: [u32]) -> i128 {
  require minutes.size == households.size

  var total: i128 = 0
  for village, count in households { total += i128(minutes[village]) * count }
  total
}
