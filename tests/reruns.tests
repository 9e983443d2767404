// Checks what's won back against running the seasons again on a changed network. These don't look
// at the rules for remedies.

import random
import ../monsoon { compare_remedies, simulate_season }
import ../src/comparison { RemedyReport }
import ../src/plan { Link, Network, Season, Village }
import ../src/power { Battery, Solar }
import ../src/repairs { Breakdown }
import ./worlds { random_seasons }

const households: [u32; 4] = [3, 0, 1, 7]

fn lost(network: Network, seasons: [Season]) -> List<Int> {
  reports = seasons.map(season => simulate_season(network, season))
  List.filled_by(4, village => reports.sum(report => report.villages[village].lost_minutes))
}

fn saved(network: Network, improved: Network, seasons: [Season]) -> List<Int> {
  (before, after) = (lost(network, seasons), lost(improved, seasons))
  List.filled_by(4, village => before[village] - after[village])
}

test "the mains save exactly a tower's power figure" (seed: Int) {
  (network, seasons) = random_seasons(seed, has_timers: each(false, true))
  for tower, minutes in compare_remedies(network, seasons, households).power.minutes_won {
    var improved = copy network
    improved.towers[tower].power = :mains
    expect saved(network, improved, seasons) == minutes
  }
}

test "no panels or battery save more than a tower's power figure" (
  seed: Int,
  panel_watts: u16,
  load_watts: u8,
  charge_wh: u8,
) {
  (network, seasons) = random_seasons(seed, has_timers: each(false, true))
  battery = Battery { capacity_wh: 255, cutoff_wh: 0, recovery_wh: 1, initial_wh: charge_wh }
  for tower, minutes in compare_remedies(network, seasons, households).power.minutes_won {
    var improved = copy network
    improved.towers[tower].power = :solar(Solar { panel_watts, load_watts, battery })
    for village, gain in saved(network, improved, seasons) { expect gain <= minutes[village] }
  }
}

test "links that can't fade save exactly a tower's dishes figure" (seed: Int) {
  (network, seasons) = random_seasons(seed, has_timers: each(false, true))
  for tower, minutes in compare_remedies(network, seasons, households).dishes.minutes_won {
    var improved = copy network
    for edit link in improved.links {
      if link.from == tower or link.to == tower { link.radio.modes[0].margin_db = 1e9 }
    }

    expect saved(network, improved, seasons) == minutes
  }
}

test "the lost minutes are those of the seasons' own reports, and no more are won back" (
  seed: Int,
) {
  (network, seasons) = random_seasons(seed, has_timers: each(false, true))
  comparison = compare_remedies(network, seasons, households)
  expect comparison.villages.map(village => village.lost_minutes) == lost(network, seasons)
  for report in [comparison.power, comparison.dishes, comparison.whole_relay] {
    for minutes in report.minutes_won {
      for id, village in comparison.villages {
        expect 0 <= minutes[id] <= village.lost_minutes - village.beyond_one_relay_minutes
      }
    }
  }
}

// Returns a new position for each of a list's items.
fn shuffled(count: Size, seed: Int) -> List<Size> {
  var rng = random.new(seed), positions = List.filled_by(count, id => Size(id))
  rng.shuffle(edit positions)
  positions
}

fn figure(report: RemedyReport, tower: Size) -> i128? {
  report.ranking.first_where(standing => standing.tower == tower)?.household_minutes
}

test "listing the towers and links in another order changes no figure" (
  seed: Int,
  order: (Int, Int),
) {
  (network, seasons) = random_seasons(seed, has_timers: each(false, true))
  (towers, links) = (shuffled(network.towers.size, order.0), shuffled(network.links.size, order.1))
  var reordered = Network {
    ..network,
    villages: network.villages.map(village => Village { ..village, tower: towers[village.tower] }),
    gateway: towers[network.gateway],
  }

  for id, tower in network.towers { reordered.towers[towers[id]] = tower }
  for id, link in network.links {
    reordered.links[links[id]] = Link { ..link, from: towers[link.from], to: towers[link.to] }
  }

  same_seasons = seasons.map(season => Season {
    ..season,
    breakdowns: season.breakdowns.map(breakdown => Breakdown {
      ..breakdown,
      tower: towers[breakdown.tower],
      part: if breakdown.part is :radio(link) { :radio(links[link]) } else { :whole_tower },
    }),
  })

  a = compare_remedies(network, seasons, households)
  b = compare_remedies(reordered, same_seasons, households)
  expect a.villages == b.villages
  for (before, after) in [
    (a.power, b.power),
    (a.dishes, b.dishes),
    (a.whole_relay, b.whole_relay),
  ] {
    for id, moved_to in towers {
      expect before.minutes_won[id] == after.minutes_won[moved_to]
      expect figure(before, id) == figure(after, moved_to)
    }
  }
}
