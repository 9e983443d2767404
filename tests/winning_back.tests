// Small networks whose figures can be worked out by hand.

import ../monsoon { compare_remedies, simulate_season }
import ../src/comparison { RemedyReport }
import ../src/ledger { Loss }
import ../src/plan { Network, Season }
import ../src/refusals { BadComparison }
import ./by_hand { a, b, breaks, c, g, lasts, network, rain, season, totals }

fn ranking(report: RemedyReport) -> List<(Int, i128)> {
  report.ranking.map(standing => (Int(standing.tower), standing.household_minutes))
}

test "power wins back less than a battery is blamed for, when the next tower goes flat too" {
  line = network([:mains, lasts(60), lasts(80)], [(g, a), (a, b)], [a, b])
  expect simulate_season(line, season()).villages[each(0, 1)].losses
    == [Loss { cause: :flat_battery(a), minutes: 40 }]

  comparison = compare_remedies(line, [season()], [10, 30])
  expect comparison.power.minutes_won == [[0, 0], [40, 20], [0, 0]]
  expect totals(comparison) == [(40, 0), (40, 20)]
  expect ranking(comparison.power) == [(a, 1000)]
  expect ranking(comparison.dishes).is_empty()
}

test "power on either side of a ring wins back the same minutes, however slow the service" {
  // Whichever side is listed first is ranked first.
  (first, second) = each((lasts(60), lasts(70)), (lasts(70), lasts(60)))
  ring = network([:mains, first, second, :mains], [(g, a), (a, c), (c, b), (b, g)], [c])
  comparison = compare_remedies(ring, [season()], [1])
  expect comparison.power.minutes_won == [[0], [30], [30], [0]]
  expect totals(comparison) == [(30, 0)]
  expect ranking(comparison.power) == [(1, 30), (2, 30)]
}

test "dishes that clear two links win each minute once" {
  line = network([:mains; 3], [(g, a), (a, b)], [b])
  comparison = compare_remedies(line, [season([rain(10, 40)])], [1])
  expect comparison.dishes.minutes_won == [[0], [30], [0]]
  expect comparison.whole_relay.minutes_won == [[0], [30], [0]]
  expect comparison.power.minutes_won == [[0], [0], [0]]
}

test "a broken radio is only won back by the whole relay at its own end" {
  pair = network([:mains; 2], [each((g, a), (a, g))], [a])
  one = compare_remedies(pair, [season([rain(40, 60)], [breaks(a, 50, :radio(0))])], [1])
  expect totals(one) == [(60, 0)]
  expect one.dishes.minutes_won == [[10], [10]]
  expect one.whole_relay.minutes_won == [[10], [60]]
  expect ranking(one.dishes) == [(g, 10), (a, 10)]
  expect ranking(one.whole_relay) == [(a, 60), (g, 10)]

  breakdowns = [breaks(a, 50, :radio(0)), breaks(g, 90, :radio(0))]
  both = compare_remedies(pair, [season([rain(40, 60)], breakdowns)], [1])
  expect totals(both) == [(60, 10)]
  expect both.whole_relay.minutes_won == [[10], [50]]
}

test "power doesn't help a tower while it's broken" {
  pair = network([:mains, lasts(30)], [(g, a)], [a])
  comparison = compare_remedies(pair, [season([], [breaks(a, 70)])], [1])
  expect totals(comparison) == [(70, 0)]
  expect comparison.power.minutes_won == [[0], [40]]
  expect comparison.whole_relay.minutes_won == [[0], [70]]
}

test "the gateway has remedies too" {
  pair = network([lasts(30), :mains], [(g, a)], [g, a])
  comparison = compare_remedies(pair, [season([rain(50, 55)], [breaks(g, 70)])], [1, 1])
  expect comparison.power.minutes_won == [[40, 35], [0, 0]]
  expect comparison.dishes.minutes_won == [[0, 0], [0, 0]]
  expect comparison.whole_relay.minutes_won == [[70, 70], [0, 0]]
}

fn fork() -> Network {
  network([:mains, lasts(40), lasts(80)], [(g, a), (g, b)], [a, b])
}

test "each season starts afresh, and the figures are summed" {
  comparison = compare_remedies(fork(), [season(), season()], [10, 50])
  expect comparison.power.minutes_won == [[0, 0], [120, 0], [0, 40]]
  expect totals(comparison) == [(120, 0), (40, 0)]
  expect ranking(comparison.power) == [(b, 2000), (a, 1200)]
}

test "a village with no households has its minutes, but no weight" {
  comparison = compare_remedies(fork(), [season(), season()], [10, 0])
  expect comparison.power.minutes_won == [[0, 0], [120, 0], [0, 40]]
  expect ranking(comparison.power) == [(a, 1200)]
}

test "with no seasons, every figure is zero" {
  comparison = compare_remedies(fork(), [], [10, 50])
  report = each(comparison.power, comparison.dishes, comparison.whole_relay)
  expect report.minutes_won == [[0, 0], [0, 0], [0, 0]] and report.ranking.is_empty()
  expect totals(comparison) == [(0, 0), (0, 0)]
}

test "a faulty network is refused, even with no seasons" {
  seasons = List.filled(each(0, 2), season())
  expect compare_remedies(Network { ..fork(), gateway: 3 }, seasons, [1, 1]) fails :bad_network(
    :unknown_gateway
  )
  expect compare_remedies(Network { ..fork(), links: [] }, seasons, [1, 1]) fails :bad_network(
    :isolated_village(0)
  )
}

test "households that don't match the villages in number are refused" {
  seasons = List.filled(each(0, 1), season())
  expect compare_remedies(fork(), seasons, [1, 1, 1]) fails :wrong_household_count(2, 3)
  expect compare_remedies(fork(), seasons, [1]) fails :wrong_household_count(2, 1)
}

test "the first faulty season is named, before any is run" {
  endless = Season { ..season(), minutes: u32.max_value() }
  no_tower = season([], [breaks(a, 5), breaks(3, 0)])
  no_radio = season([], [breaks(a, 0, :radio(1))])
  expect compare_remedies(fork(), [endless, season(), no_tower], [1, 1]) fails :bad_season(
    2,
    :breakdown_at_unknown_tower(1),
  )
  expect compare_remedies(fork(), [no_radio, no_tower], [1, 1]) fails :bad_season(
    0,
    :breakdown_of_unknown_radio(0),
  )
}

test "a refusal says in words what's at fault" {
  (fault, words) = each(
    (BadComparison.bad_network(:link_to_itself(7)), "link 7 joins a tower to itself"),
    (
      BadComparison.wrong_household_count(2, 3),
      "households are given for 3 villages, but the network has 2",
    ),
    (
      BadComparison.bad_season(2, :breakdown_at_unknown_tower(1)),
      "season 2: breakdown 1 is at a tower that doesn't exist",
    ),
  )
  expect "{fault}" == words
}
