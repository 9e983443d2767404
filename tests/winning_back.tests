// What the remedies win back in small networks, and which comparisons are refused.

import ../monsoon { compare_remedies, simulate_season }
import ../src/comparison { RemedyReport }
import ../src/ledger { Loss }
import ../src/plan { Network }
import ../src/refusals { BadComparison }
import ./helpers {
  a, b, breaks_for_good, c, every_link_fades, flat_from, g, lost_and_beyond, network, season,
}

fn ranking(report: RemedyReport) -> List<(Int, i128)> {
  report.ranking.map(standing => (Int(standing.tower), standing.household_minutes))
}

test "power wins back less than a battery is blamed for, when the next tower goes flat too" {
  line = network([:mains, flat_from(60), flat_from(80)], [(g, a), (a, b)], [a, b])
  expect simulate_season(line, season(100)).villages[each(0, 1)].losses
    == [Loss { cause: :flat_battery(a), minutes: 40 }]

  comparison = compare_remedies(line, [season(100)], [10, 30])
  expect comparison.power.minutes_won == [[0, 0], [40, 20], [0, 0]]
  expect lost_and_beyond(comparison) == [(40, 0), (40, 20)]
  expect ranking(comparison.power) == [(a, 1000)]
  expect ranking(comparison.dishes).is_empty()
}

test "power on either side of a ring wins back the same minutes, however slow the service" {
  // Whichever side is listed first is ranked first.
  (first, second) = each((flat_from(60), flat_from(70)), (flat_from(70), flat_from(60)))
  ring = network([:mains, first, second, :mains], [(g, a), (a, c), (c, b), (b, g)], [c])
  comparison = compare_remedies(ring, [season(100)], [1])
  expect comparison.power.minutes_won == [[0], [30], [30], [0]]
  expect lost_and_beyond(comparison) == [(30, 0)]
  expect ranking(comparison.power) == [(1, 30), (2, 30)]
}

test "dishes that clear two links win each minute once" {
  line = network([:mains; 3], [(g, a), (a, b)], [b])
  comparison = compare_remedies(line, [season(100, [every_link_fades(10, 40)])], [1])
  expect comparison.dishes.minutes_won == [[0], [30], [0]]
  expect comparison.whole_relay.minutes_won == [[0], [30], [0]]
  expect comparison.power.minutes_won == [[0], [0], [0]]
}

test "a broken radio is only won back by the whole relay at its own end" {
  pair = network([:mains; 2], [each((g, a), (a, g))], [a])
  (storms, at_a) = ([every_link_fades(40, 60)], breaks_for_good(a, 50, :radio(0)))
  one = compare_remedies(pair, [season(100, storms, [at_a])], [1])
  expect lost_and_beyond(one) == [(60, 0)]
  expect one.dishes.minutes_won == [[10], [10]]
  expect one.whole_relay.minutes_won == [[10], [60]]
  expect ranking(one.dishes) == [(g, 10), (a, 10)]
  expect ranking(one.whole_relay) == [(a, 60), (g, 10)]

  at_g = breaks_for_good(g, 90, :radio(0))
  both = compare_remedies(pair, [season(100, storms, [at_a, at_g])], [1])
  expect lost_and_beyond(both) == [(60, 10)]
  expect both.whole_relay.minutes_won == [[10], [50]]
}

test "power doesn't help a tower while it's broken" {
  pair = network([:mains, flat_from(30)], [(g, a)], [a])
  comparison = compare_remedies(pair, [season(100, breakdowns: [breaks_for_good(a, 70)])], [1])
  expect lost_and_beyond(comparison) == [(70, 0)]
  expect comparison.power.minutes_won == [[0], [40]]
  expect comparison.whole_relay.minutes_won == [[0], [70]]
}

test "the gateway has remedies too" {
  pair = network([flat_from(30), :mains], [(g, a)], [g, a])
  unlucky = season(100, [every_link_fades(50, 55)], [breaks_for_good(g, 70)])
  comparison = compare_remedies(pair, [unlucky], [1, 1])
  expect comparison.power.minutes_won == [[40, 35], [0, 0]]
  expect comparison.dishes.minutes_won == [[0, 0], [0, 0]]
  expect comparison.whole_relay.minutes_won == [[70, 70], [0, 0]]
}

fn fork() -> Network {
  network([:mains, flat_from(40), flat_from(80)], [(g, a), (g, b)], [a, b])
}

test "each season starts afresh, and the figures are summed" {
  comparison = compare_remedies(fork(), [season(100), season(100)], [10, 50])
  expect comparison.power.minutes_won == [[0, 0], [120, 0], [0, 40]]
  expect lost_and_beyond(comparison) == [(120, 0), (40, 0)]
  expect ranking(comparison.power) == [(b, 2000), (a, 1200)]
}

test "a village with no households has its minutes, but no weight" {
  comparison = compare_remedies(fork(), [season(100), season(100)], [10, 0])
  expect comparison.power.minutes_won == [[0, 0], [120, 0], [0, 40]]
  expect ranking(comparison.power) == [(a, 1200)]
}

test "with no seasons, every figure is zero" {
  comparison = compare_remedies(fork(), [], [10, 50])
  report = each(comparison.power, comparison.dishes, comparison.whole_relay)
  expect report.minutes_won == [[0, 0], [0, 0], [0, 0]] and report.ranking.is_empty()
  expect lost_and_beyond(comparison) == [(0, 0), (0, 0)]
}

test "a faulty network is refused, even with no seasons" {
  seasons = List.filled(each(0, 2), season(100))
  expect compare_remedies(Network { ..fork(), gateway: 3 }, seasons, [1, 1]) fails :bad_network(
    :unknown_gateway
  )
  expect compare_remedies(Network { ..fork(), links: [] }, seasons, [1, 1]) fails :bad_network(
    :isolated_village(0)
  )
}

test "households that don't match the villages in number are refused" {
  seasons = List.filled(each(0, 1), season(100))
  expect compare_remedies(fork(), seasons, [1, 1, 1]) fails :wrong_household_count(2, 3)
  expect compare_remedies(fork(), seasons, [1]) fails :wrong_household_count(2, 1)
}

test "the first faulty season is named, before any is run" {
  endless = season(u32.max_value())
  no_tower = season(100, breakdowns: [breaks_for_good(a, 5), breaks_for_good(3, 0)])
  no_radio = season(100, breakdowns: [breaks_for_good(a, 0, :radio(1))])
  expect compare_remedies(fork(), [endless, season(100), no_tower], [1, 1]) fails :bad_season(
    2,
    :breakdown_at_unknown_tower(1),
  )
  expect compare_remedies(fork(), [no_radio, no_tower], [1, 1]) fails :bad_season(
    0,
    :breakdown_of_unknown_radio(0),
  )
}

test "a refusal says in words what's at fault" {
  (fault, words) = each(
    (BadComparison.bad_network(:link_to_itself(7)), "link 7 joins a tower to itself"),
    (
      BadComparison.wrong_household_count(2, 3),
      "households are given for 3 villages, but the network has 2",
    ),
    (
      BadComparison.bad_season(2, :breakdown_at_unknown_tower(1)),
      "season 2: breakdown 1 is at a tower that doesn't exist",
    ),
  )
  expect "{fault}" == words
}
