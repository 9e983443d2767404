//! What a Rust caller sees of the library: its results, its refusals and its extremes.

use std::time::{Duration, Instant};
use stet_monsoon::*;

fn point(east_m: i32) -> Point {
    Point { east_m, north_m: 0 }
}

/// Towers 10 km apart, each with a village, and a battery that lasts 50 hours.
fn chain(count: usize) -> Network {
    let tower = |id| Tower {
        place: point(id as i32 * 10_000),
        power: Power::Solar(Solar {
            panel_watts: 200,
            load_watts: 20,
            battery: Battery {
                capacity_wh: 1200,
                cutoff_wh: 200,
                recovery_wh: 400,
                initial_wh: 1200,
            },
        }),
        trail: Trail { walk_minutes: 60, crossings: vec![] },
        timer: None,
    };
    let link = |to| Link {
        from: to - 1,
        to,
        radio: Radio {
            rain_loss: RainLoss { k: 1.0, alpha: 1.0 },
            modes: vec![Mode { mbps: 100, margin_db: 30.0 }],
        },
    };
    Network {
        towers: (0..count).map(tower).collect(),
        links: (1..count).map(link).collect(),
        villages: (0..count).map(|tower| Village { tower, needs_mbps: 10 }).collect(),
        gateway: 0,
        uplink_mbps: 1000,
    }
}

fn season(days: u32, storms: Vec<Storm>) -> Season {
    Season {
        minutes: days * 1440,
        daylight: Daylight { sunrise: 360, sunset: 1080 },
        storms,
        breakdowns: vec![],
    }
}

/// Puts one link of a chain down for half an hour.
fn cloudburst(link: u32, start: u32) -> Storm {
    let middle = link as i32 * 10_000 + 5000;
    Storm {
        start,
        duration: 30,
        from: point(middle),
        to: point(middle),
        rain_radius_m: 500,
        rain_mm_per_hour: 80,
        cloud_radius_m: 500,
        shade_percent: 90,
    }
}

#[test]
fn overlapping_failures_are_counted_once_and_traced() {
    let season = season(1, vec![cloudburst(0, 100), cloudburst(1, 115)]);
    let far = &simulate_season(&chain(3), &season).unwrap().villages[2];
    assert_eq!(far.lost_hours().unwrap(), 0.75);
    assert_eq!(
        far.losses,
        [
            Loss { cause: Cause::RainFade(0), minutes: 30 },
            Loss { cause: Cause::RainFade(1), minutes: 15 }
        ]
    );
}

#[test]
fn a_bad_plan_names_the_item_at_fault() {
    let mut network = chain(3);
    network.links.pop();
    let error = simulate_season(&network, &season(1, vec![])).unwrap_err();
    assert!(matches!(error, stet::Error::Failed(BadPlan::IsolatedVillage(2))));
    assert_eq!(error.to_string(), "village 2 can't reach the gateway even when everything works");
}

fn solar(network: &mut Network) -> &mut Solar {
    match &mut network.towers[0].power {
        Power::Solar(solar) => solar,
        Power::Mains => unreachable!("every tower of a chain is solar"),
    }
}

#[test]
fn impossible_numbers_are_rejected() {
    let mistakes: [fn(&mut Network, &mut Season); 18] = [
        |network, _| solar(network).battery.recovery_wh = 1201,
        |network, _| solar(network).battery.recovery_wh = 200,
        |network, _| solar(network).battery.initial_wh = 1201,
        |network, _| network.links[0].radio.rain_loss.k = f64::NAN,
        |network, _| network.links[0].radio.modes[0].margin_db = -1.0,
        |network, _| network.links[0].radio.modes.clear(),
        |network, _| network.links[0].radio.modes[0].mbps = 0,
        |network, _| network.links[0].radio.modes[0].margin_db = f64::INFINITY,
        |network, _| network.links[0].radio.rain_loss.alpha = 0.0,
        |network, _| network.uplink_mbps = 0,
        |network, _| network.towers[1].timer = Some(Timer { off_at: 300, on_at: 300 }),
        |network, _| network.towers[1].timer = Some(Timer { off_at: 300, on_at: 1440 }),
        |network, _| network.towers[1].timer = Some(Timer { off_at: 1440, on_at: 300 }),
        |network, _| {
            let ford = Crossing { place: point(0), closes_at_mm_per_hour: 0, drain_minutes: 0 };
            network.towers[0].trail.crossings.push(ford)
        },
        |_, season| {
            let part = Part::WholeTower;
            season.breakdowns.push(Breakdown { minute: 0, tower: 0, part, work_minutes: 0 })
        },
        |_, season| season.daylight.sunset = 1441,
        |_, season| season.daylight.sunset = 360,
        |_, season| season.storms[0].shade_percent = 101,
    ];
    for mistake in mistakes {
        let (mut network, mut season) = (chain(2), season(1, vec![cloudburst(0, 0)]));
        mistake(&mut network, &mut season);
        match simulate_season(&network, &season) {
            Err(stet::Error::Call(error)) => {
                assert_eq!(error.kind, stet::ErrorKind::InvalidArgument)
            }
            other => panic!("expected a rejection, and got {other:?}"),
        }
    }
}

#[test]
fn the_largest_numbers_do_not_overflow() {
    const MAX: u32 = u32::MAX;
    let corner = |at| Point { east_m: at, north_m: at };
    let mut network = chain(2);
    *solar(&mut network) = Solar {
        panel_watts: MAX,
        load_watts: MAX,
        battery: Battery { capacity_wh: MAX, cutoff_wh: 0, recovery_wh: MAX, initial_wh: MAX },
    };
    network.towers[0].place = corner(i32::MIN);
    network.towers[1].place = corner(i32::MAX);
    network.towers[1].trail = Trail {
        walk_minutes: MAX,
        crossings: vec![Crossing {
            place: point(0),
            closes_at_mm_per_hour: MAX,
            drain_minutes: MAX,
        }],
    };
    network.links[0].radio.rain_loss = RainLoss { k: f64::MAX, alpha: f64::MAX };

    let deluge = Storm {
        start: 0,
        duration: MAX,
        from: corner(i32::MAX),
        to: corner(i32::MIN),
        rain_radius_m: MAX,
        rain_mm_per_hour: MAX,
        cloud_radius_m: MAX,
        shade_percent: 100,
    };
    let mut season = season(1, vec![deluge; 2]);
    season.breakdowns = [0, MAX]
        .map(|minute| Breakdown { minute, tower: 1, part: Part::WholeTower, work_minutes: MAX })
        .into();

    let report = simulate_season(&network, &season).unwrap();
    assert_eq!(report.villages[1].lost_minutes, 1440);
    assert_eq!(report.links[0].faded_minutes, 1440);
    assert_eq!(report.repairs[0].closed_trail_minutes, 1440);
}

#[test]
fn two_hundred_towers_go_through_a_whole_monsoon() {
    // Each of the 199 links goes down 25 times, and no two at once.
    let storms = (0..199 * 25).map(|n| cloudburst(n % 199, n * 34)).collect();
    let report = simulate_season(&chain(200), &season(120, storms)).unwrap();
    for (links_to_gateway, village) in report.villages.iter().enumerate() {
        assert_eq!(village.lost_minutes, links_to_gateway as i64 * 25 * 30);
        assert_eq!(village.losses.len(), links_to_gateway);
    }
}

#[test]
fn two_hundred_towers_sleep_in_turn_through_a_whole_monsoon() {
    // Each sleeps for 7 minutes a day, and no two at once. The gateway's cross midnight.
    let mut network = chain(200);
    for (id, tower) in (0..).zip(&mut network.towers) {
        tower.timer = Some(Timer { off_at: (1439 + id * 7) % 1440, on_at: 6 + id * 7 });
    }
    let report = simulate_season(&network, &season(120, vec![])).unwrap();
    for (id, village) in report.villages.iter().enumerate() {
        assert_eq!(report.towers[id].asleep_minutes, 120 * 7);
        assert_eq!(village.lost_minutes, (id as i64 + 1) * 120 * 7);
        assert!(village.losses.contains(&Loss { cause: Cause::Sleep(id), minutes: 120 * 7 }));
    }
}

#[test]
fn a_comparison_names_the_season_at_fault() {
    let mut seasons = vec![season(1, vec![]); 3];
    let breakdown = Breakdown { minute: 0, tower: 3, part: Part::WholeTower, work_minutes: 1 };
    seasons[2].breakdowns.push(breakdown);
    let error = compare_remedies(&chain(3), &seasons, &[1; 3]).unwrap_err();
    assert!(matches!(
        error,
        stet::Error::Failed(BadComparison::BadSeason {
            season: 2,
            fault: BadPlan::BreakdownAtUnknownTower(0)
        })
    ));
    assert_eq!(error.to_string(), "season 2: breakdown 0 is at a tower that doesn't exist");

    seasons[1].daylight.sunset = 1441;
    match compare_remedies(&chain(3), &seasons, &[1; 3]) {
        Err(stet::Error::Call(error)) => {
            assert_eq!(error.kind, stet::ErrorKind::InvalidArgument);
            assert!(error.to_string().contains("seasons[1]"), "{error}");
        }
        other => panic!("expected a rejection, and got {other:?}"),
    }
}

#[test]
fn two_hundred_towers_are_compared_over_a_whole_monsoon() {
    // Each of the 199 links goes down 25 times, and no two at once. Dishes at either end clear it.
    let storms = (0..199 * 25).map(|n| cloudburst(n % 199, n * 34)).collect();
    let found = compare_remedies(&chain(200), &[season(120, storms)], &[u32::MAX; 200]).unwrap();
    for (tower, by_village) in found.dishes.minutes_won.iter().enumerate() {
        for (village, &minutes) in by_village.iter().enumerate() {
            let links_cleared =
                i64::from(0 < tower && tower <= village) + i64::from(tower < village);
            assert_eq!(minutes, links_cleared * 25 * 30);
        }
    }
    let household_minutes = (199 + 198) * 25 * 30 * i128::from(u32::MAX);
    assert_eq!(found.dishes.ranking[0], Standing { tower: 1, household_minutes });
    assert_eq!(found.whole_relay, found.dishes);
    assert_eq!(found.power.ranking, []);
}

/// Returns how many times longer comparing takes than simulating. Each is timed in short turns, and
/// the fastest turn counts, so that a busy machine doesn't decide it.
fn slowdown(network: &Network, season: &Season) -> f64 {
    let (mut simulating, mut comparing) = (Duration::MAX, Duration::MAX);
    for _ in 0..40 {
        let start = Instant::now();
        simulate_season(network, season).unwrap();
        simulating = simulating.min(start.elapsed());

        let start = Instant::now();
        compare_remedies(network, std::slice::from_ref(season), &[1; 200]).unwrap();
        comparing = comparing.min(start.elapsed());
    }
    comparing.as_secs_f64() / simulating.as_secs_f64()
}

#[test]
#[ignore = "it needs a quiet machine, so slow/speed.sh runs it"]
fn comparing_takes_at_most_three_times_as_long_as_simulating() {
    // Every relay has a tiny battery, so that different ones are flat in almost every minute.
    let mut line = chain(200);
    line.towers[0].power = Power::Mains;
    for (id, tower) in line.towers.iter_mut().enumerate().skip(1) {
        let battery = Battery { capacity_wh: 10, cutoff_wh: 0, recovery_wh: 1, initial_wh: 0 };
        tower.power =
            Power::Solar(Solar { panel_watts: 200 + id as u32, load_watts: 400, battery });
    }
    let mut star = line.clone();
    star.links.iter_mut().for_each(|link| link.from = 0);
    let wheel = Network { links: [&line.links[1..], &star.links].concat(), ..line.clone() };

    let day = Season { daylight: Daylight { sunrise: 0, sunset: 1440 }, ..season(1, vec![]) };
    for (shape, network) in [("line", line), ("star", star), ("wheel", wheel)] {
        let times = slowdown(&network, &day);
        println!("a {shape} took {times:.1} times as long");
        assert!(times <= 3.0);
    }
}

/// Towers on the mains, placed as in a chain, and joined by links of these speeds.
fn mesh(count: usize, links: impl IntoIterator<Item = (usize, usize, u32)>) -> Network {
    let mut network = Network { uplink_mbps: 5000, ..chain(count) };
    network.towers.iter_mut().for_each(|tower| tower.power = Power::Mains);
    let rain_loss = network.links[0].radio.rain_loss;
    let link = |(from, to, mbps)| {
        let modes = vec![Mode { mbps, margin_db: 30.0 }];
        Link { from, to, radio: Radio { rain_loss, modes } }
    };
    Network { links: links.into_iter().map(link).collect(), ..network }
}

/// Spokes that are listed slowest first and then a fast rim, and the same with that list reversed.
fn wheel_both_ways() -> [Network; 2] {
    let spokes = (1..200).rev().map(|tower| (0, tower, 1000 - 4 * tower as u32));
    let links = spokes.chain((1..199).map(|tower| (tower, tower + 1, 2000)));
    [mesh(200, links.clone()), mesh(200, links.rev())]
}

#[test]
fn every_tower_of_a_wheel_gets_its_fastest_spoke_whichever_is_listed_first() {
    for (needs_mbps, slow_minutes) in [(996, 0), (997, 10 * 1440)] {
        let [listed, reversed] = wheel_both_ways().map(|mut wheel| {
            wheel.villages.iter_mut().for_each(|village| village.needs_mbps = needs_mbps);
            simulate_season(&wheel, &season(10, vec![])).unwrap().villages
        });
        assert_eq!(listed, reversed);
        assert!(listed.iter().all(|village| village.lost_minutes == 0));
        assert_eq!(listed[0].slow_minutes, 0);
        assert!(listed[1..].iter().all(|village| village.slow_minutes == slow_minutes));
    }
}

/// Times both calls on each of a network's orders, in dry weather and in rain that comes and goes
/// every minute, and returns the most that one order took as a multiple of another.
fn worst_ratio(orders: &[Network], rained_on: u32) -> f64 {
    let dry = Season { minutes: 120, ..season(0, vec![]) };
    let shower = |n: u32| Storm { duration: 1, ..cloudburst(rained_on, 2 * n) };
    let wet = Season { storms: (0..60).map(shower).collect(), ..dry.clone() };
    let households = vec![1; orders[0].villages.len()];
    let calls: [&dyn Fn(&Network, &[Season; 1]); 2] = [
        &|network, seasons| drop(simulate_season(network, &seasons[0]).unwrap()),
        &|network, seasons| drop(compare_remedies(network, seasons, &households).unwrap()),
    ];

    let mut worst: f64 = 1.0;
    for seasons in [[dry], [wet]] {
        for call in calls {
            let mut times = vec![Duration::MAX; orders.len()];
            for _ in 0..20 {
                for (network, fastest) in orders.iter().zip(&mut times) {
                    let start = Instant::now();
                    call(network, &seasons);
                    *fastest = start.elapsed().min(*fastest);
                }
            }
            times.sort();
            worst = worst.max(times[times.len() - 1].as_secs_f64() / times[0].as_secs_f64());
        }
    }
    worst
}

#[test]
#[ignore = "it needs a quiet machine, so slow/speed.sh runs it"]
fn a_wheel_takes_at_most_twice_as_long_with_its_links_reversed() {
    // The first rain drops every spoke, and the second just the last tower's links.
    for rained_on in [0, 198] {
        let times = worst_ratio(&wheel_both_ways(), rained_on);
        println!("one order of the wheel took {times:.1} times as long as the other");
        assert!(times <= 2.0);
    }
}

#[test]
#[ignore = "it needs a quiet machine, so slow/speed.sh runs it"]
fn no_order_of_a_random_networks_links_takes_twice_as_long_as_another() {
    let mut state = 1_u64;
    let mut below = |limit: usize| {
        state = state.wrapping_mul(6364136223846793005).wrapping_add(1442695040888963407);
        (state >> 33) as usize % limit
    };
    for _ in 0..30 {
        // A fast line, with slower shortcuts from its first towers. Some join the same two towers.
        let count = 3 + below(198);
        let (hubs, speeds) = (1 + below(count - 1) / (1 + below(count)), 1 + below(1000));
        let mut links: Vec<_> = (1..count).map(|tower| (tower - 1, tower, 2000)).collect();
        for _ in 0..below(600) {
            let from = below(hubs);
            links.push((from, from + 1 + below(count - from - 1), 1 + below(speeds) as u32));
        }

        let mut orders = vec![];
        for order in 0..3 {
            links.sort_by_cached_key(|&(_, to, mbps)| [mbps as usize, to, below(1 << 30)][order]);
            orders.push(mesh(count, links.iter().copied()));
            orders.push(mesh(count, links.iter().copied().rev()));
        }
        let times = worst_ratio(&orders, below(count - 1) as u32);
        println!(
            "{count} towers and {} links: one order took {times:.1} times another",
            links.len()
        );
        assert!(times <= 2.0);
    }
}
