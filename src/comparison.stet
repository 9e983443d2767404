// What a caller gets back from comparing the remedies.

part comparison_rules

import ./history { History }
import ./plan { Network, Season }
import ./ranking { Standing, is_ranking_of }
import ./remedies { Remedy, is_beyond_one_relay }

// What one remedy would win back, at each tower in turn.
pub data RemedyReport {
  // The minutes by tower and then by village, as in `minutes_won[tower][village]`.
  minutes_won: List<List<Int>>,
  // The towers by household-minutes, most first. Ties keep their order, and zeros are left out.
  ranking: List<Standing>,
}

pub data VillageTotals {
  // The minutes without service.
  lost_minutes: Int = 0,
  // Those of them that no remedy at any tower wins back.
  beyond_one_relay_minutes: Int = 0,
}

// What improving one relay would win back, over all the seasons. Several remedies may each win the
// same minute, so their figures can't be added. Really preventing a breakdown would also free the
// technician, which isn't counted.
pub data Comparison {
  // The tower's battery is never flat. While the tower is broken or asleep, it's still down.
  power: RemedyReport,
  // No link that ends at the tower fades. A link with a broken radio is still down.
  dishes: RemedyReport,
  // The tower always runs, whatever its timer says, none of its links fades, and its own radios
  // always work.
  whole_relay: RemedyReport,
  villages: List<VillageTotals>,
}
