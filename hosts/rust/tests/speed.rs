//! How long the two calls take. These tests need a quiet machine, so only slow/speed.sh runs them.

mod common;

use common::{chain, cloudburst, mesh, season, wheel_both_ways};
use planner::weather::Dice;
use std::time::{Duration, Instant};
use stet_monsoon::*;

fn simulate(network: &Network, season: &Season) {
    simulate_season(network, season).unwrap();
}

fn compare(network: &Network, season: &Season) {
    let households = vec![1; network.villages.len()];
    compare_remedies(network, std::slice::from_ref(season), &households).unwrap();
}

/// Returns the seconds that `run` takes on each of the rivals. They're timed in turn, and each
/// one's fastest turn counts, so that a busy machine doesn't decide it.
fn fastest_of<T>(turns: usize, rivals: &[T], run: impl Fn(&T)) -> Vec<f64> {
    let mut times = vec![Duration::MAX; rivals.len()];
    for _ in 0..turns {
        for (rival, fastest) in rivals.iter().zip(&mut times) {
            let start = Instant::now();
            run(rival);
            *fastest = start.elapsed().min(*fastest);
        }
    }
    times.iter().map(Duration::as_secs_f64).collect()
}

/// Returns how many times longer comparing takes than simulating.
fn slowdown(network: &Network, season: &Season) -> f64 {
    let seconds = fastest_of(40, &[simulate, compare], |call| call(network, season));
    seconds[1] / seconds[0]
}

#[test]
#[ignore = "it needs a quiet machine, so slow/speed.sh runs it"]
fn comparing_takes_at_most_three_times_as_long_as_simulating() {
    // Every relay has a tiny battery, so that different ones are flat in almost every minute.
    let mut line = chain(200);
    line.towers[0].power = Power::Mains;
    for (id, tower) in line.towers.iter_mut().enumerate().skip(1) {
        let battery = Battery { capacity_wh: 10, cutoff_wh: 0, recovery_wh: 1, initial_wh: 0 };
        tower.power =
            Power::Solar(Solar { panel_watts: 200 + id as u32, load_watts: 400, battery });
    }
    let mut star = line.clone();
    star.links.iter_mut().for_each(|link| link.from = 0);
    let wheel = Network { links: [&line.links[1..], &star.links].concat(), ..line.clone() };

    let day = Season { daylight: Daylight { sunrise: 0, sunset: 1440 }, ..season(1, vec![]) };
    for (shape, network) in [("line", line), ("star", star), ("wheel", wheel)] {
        let times = slowdown(&network, &day);
        println!("a {shape} took {times:.1} times as long");
        assert!(times <= 3.0);
    }
}

/// Times both calls on each of a network's orders, in dry weather and in rain that comes and goes
/// every minute, and returns the most that one order took as a multiple of another.
fn worst_ratio(orders: &[Network], rained_on: u32) -> f64 {
    let dry = Season { minutes: 120, ..season(0, vec![]) };
    let shower = |n: u32| Storm { duration: 1, ..cloudburst(rained_on, 2 * n) };
    let wet = Season { storms: (0..60).map(shower).collect(), ..dry.clone() };

    let mut worst: f64 = 1.0;
    for season in [dry, wet] {
        for call in [simulate, compare] {
            let mut seconds = fastest_of(20, orders, |network| call(network, &season));
            seconds.sort_by(f64::total_cmp);
            worst = worst.max(seconds[seconds.len() - 1] / seconds[0]);
        }
    }
    worst
}

#[test]
#[ignore = "it needs a quiet machine, so slow/speed.sh runs it"]
fn a_wheel_takes_at_most_twice_as_long_with_its_links_reversed() {
    // The first rain drops every spoke, and the second just the last tower's links.
    for rained_on in [0, 198] {
        let times = worst_ratio(&wheel_both_ways(), rained_on);
        println!("one order of the wheel took {times:.1} times as long as the other");
        assert!(times <= 2.0);
    }
}

#[test]
#[ignore = "it needs a quiet machine, so slow/speed.sh runs it"]
fn no_order_of_a_random_networks_links_takes_twice_as_long_as_another() {
    let mut dice = Dice(1);
    let mut below = |limit: usize| dice.between(0, limit as u32 - 1) as usize;
    for _ in 0..30 {
        // A fast line, with slower shortcuts from its first towers. Some join the same two towers.
        let count = 3 + below(198);
        let (hubs, speeds) = (1 + below(count - 1) / (1 + below(count)), 1 + below(1000));
        let mut links: Vec<_> = (1..count).map(|tower| (tower - 1, tower, 2000)).collect();
        for _ in 0..below(600) {
            let from = below(hubs);
            links.push((from, from + 1 + below(count - from - 1), 1 + below(speeds) as u32));
        }

        let mut orders = vec![];
        for order in 0..3 {
            links.sort_by_cached_key(|&(_, to, mbps)| [mbps as usize, to, below(1 << 30)][order]);
            orders.push(mesh(count, links.iter().copied()));
            orders.push(mesh(count, links.iter().copied().rev()));
        }
        let times = worst_ratio(&orders, below(count - 1) as u32);
        println!(
            "{count} towers and {} links: one order took {times:.1} times another",
            links.len()
        );
        assert!(times <= 2.0);
    }
}
