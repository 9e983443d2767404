// Ranks the towers by the household-minutes that a remedy would win back at each.

import ./routing { TowerId }

pub data Standing {
  tower: TowerId,
  // Each village's minutes times its households, added up.
  household_minutes: i128,
}

spec fn exact_weight(minutes: [Int], households: [u32]) -> Int {
  range_list(0, households.size).sum(village => (minutes.get(village) else 0) * households[village])
}

// Says that `ranking` has each tower that wins anything, once, with its own figure, and in order.
pub spec fn is_ranking_of(
  ranking: [Standing],
  minutes_won: [List<Int>],
  households: [u32],
) -> Bool {
  (every standing in ranking {
    minutes_won.get(standing.tower) is some(minutes)
      and standing.household_minutes == exact_weight(minutes, households)
      and standing.household_minutes > 0
  })
    and (every tower, minutes in minutes_won {
      exact_weight(minutes, households) <= 0 or any standing in ranking { standing.tower == tower }
    })
    and (every j in 0..ranking.size {
      every i in 0..j {
        ranking[i].household_minutes > ranking[j].household_minutes
          or (ranking[i].household_minutes == ranking[j].household_minutes
            and ranking[i].tower < ranking[j].tower)
      }
    })
}

// Returns the towers that win anything, with the most first. Those that tie keep their order.
pub fn rank(minutes_won: [List<Int>], households: [u32]) -> List<Standing> {
  claim is_ranking_of(result, minutes_won, households)

  var ranking = List<Standing>()
  for tower, minutes in minutes_won {
    invariant every standing in ranking {
      standing.tower < tower
        and standing.household_minutes == exact_weight(minutes_won[standing.tower], households)
        and standing.household_minutes > 0
    }

    invariant every done in 0..tower {
      exact_weight(minutes_won[done], households) <= 0
        or any standing in ranking { standing.tower == done }
    }

    invariant every j in 0..ranking.size {
      every i in 0..j { ranking[i].tower < ranking[j].tower }
    }

    household_minutes = weigh(minutes, households)
    if household_minutes > 0 { ranking.push(Standing { tower, household_minutes }) }
  }

  ranking.sorted_by(standing => -standing.household_minutes)
}

fn weigh(minutes: [Int], households: [u32]) -> i128 {
  require minutes.size == households.size
  claim result == exact_weight(minutes, households)

  var total: i128 = 0
  for village, count in households { total += i128(minutes[village]) * count }
  total
}
