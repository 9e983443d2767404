//! What a Rust caller sees of the library: its results, its refusals and its extremes.

mod common;

use common::{chain, cloudburst, point, season, wheel_both_ways};
use stet_monsoon::*;

#[test]
fn overlapping_failures_are_counted_once_and_traced() {
    let season = season(1, vec![cloudburst(0, 100), cloudburst(1, 115)]);
    let far = &simulate_season(&chain(3), &season).unwrap().villages[2];
    assert_eq!(far.lost_hours().unwrap(), 0.75);
    assert_eq!(
        far.losses,
        [
            Loss { cause: Cause::RainFade(0), minutes: 30 },
            Loss { cause: Cause::RainFade(1), minutes: 15 }
        ]
    );
}

#[test]
fn a_bad_plan_names_the_item_at_fault() {
    let mut network = chain(3);
    network.links.pop();
    let error = simulate_season(&network, &season(1, vec![])).unwrap_err();
    assert!(matches!(error, stet::Error::Failed(BadPlan::IsolatedVillage(2))));
    assert_eq!(error.to_string(), "village 2 can't reach the gateway even when everything works");
}

fn solar(network: &mut Network) -> &mut Solar {
    match &mut network.towers[0].power {
        Power::Solar(solar) => solar,
        Power::Mains => unreachable!("every tower of a chain is solar"),
    }
}

#[test]
fn impossible_numbers_are_rejected() {
    let mistakes: [fn(&mut Network, &mut Season); 18] = [
        |network, _| solar(network).battery.recovery_wh = 1201,
        |network, _| solar(network).battery.recovery_wh = 200,
        |network, _| solar(network).battery.initial_wh = 1201,
        |network, _| network.links[0].radio.rain_loss.k = f64::NAN,
        |network, _| network.links[0].radio.modes[0].margin_db = -1.0,
        |network, _| network.links[0].radio.modes.clear(),
        |network, _| network.links[0].radio.modes[0].mbps = 0,
        |network, _| network.links[0].radio.modes[0].margin_db = f64::INFINITY,
        |network, _| network.links[0].radio.rain_loss.alpha = 0.0,
        |network, _| network.uplink_mbps = 0,
        |network, _| network.towers[1].timer = Some(Timer { off_at: 300, on_at: 300 }),
        |network, _| network.towers[1].timer = Some(Timer { off_at: 300, on_at: 1440 }),
        |network, _| network.towers[1].timer = Some(Timer { off_at: 1440, on_at: 300 }),
        |network, _| {
            let ford = Crossing { place: point(0), closes_at_mm_per_hour: 0, drain_minutes: 0 };
            network.towers[0].trail.crossings.push(ford)
        },
        |_, season| {
            let part = Part::WholeTower;
            season.breakdowns.push(Breakdown { minute: 0, tower: 0, part, work_minutes: 0 })
        },
        |_, season| season.daylight.sunset = 1441,
        |_, season| season.daylight.sunset = 360,
        |_, season| season.storms[0].shade_percent = 101,
    ];
    for mistake in mistakes {
        let (mut network, mut season) = (chain(2), season(1, vec![cloudburst(0, 0)]));
        mistake(&mut network, &mut season);
        match simulate_season(&network, &season) {
            Err(stet::Error::Call(error)) => {
                assert_eq!(error.kind, stet::ErrorKind::InvalidArgument)
            }
            other => panic!("expected a rejection, and got {other:?}"),
        }
    }
}

#[test]
fn the_largest_numbers_do_not_overflow() {
    const MAX: u32 = u32::MAX;
    let corner = |at| Point { east_m: at, north_m: at };
    let mut network = chain(2);
    *solar(&mut network) = Solar {
        panel_watts: MAX,
        load_watts: MAX,
        battery: Battery { capacity_wh: MAX, cutoff_wh: 0, recovery_wh: MAX, initial_wh: MAX },
    };
    network.towers[0].place = corner(i32::MIN);
    network.towers[1].place = corner(i32::MAX);
    network.towers[1].trail = Trail {
        walk_minutes: MAX,
        crossings: vec![Crossing {
            place: point(0),
            closes_at_mm_per_hour: MAX,
            drain_minutes: MAX,
        }],
    };
    network.links[0].radio.rain_loss = RainLoss { k: f64::MAX, alpha: f64::MAX };

    let deluge = Storm {
        start: 0,
        duration: MAX,
        from: corner(i32::MAX),
        to: corner(i32::MIN),
        rain_radius_m: MAX,
        rain_mm_per_hour: MAX,
        cloud_radius_m: MAX,
        shade_percent: 100,
    };
    let mut season = season(1, vec![deluge; 2]);
    season.breakdowns = [0, MAX]
        .map(|minute| Breakdown { minute, tower: 1, part: Part::WholeTower, work_minutes: MAX })
        .into();

    let report = simulate_season(&network, &season).unwrap();
    assert_eq!(report.villages[1].lost_minutes, 1440);
    assert_eq!(report.links[0].faded_minutes, 1440);
    assert_eq!(report.repairs[0].closed_trail_minutes, 1440);
}

/// A monsoon in which each of a chain's 199 links goes down 25 times, and no two at once.
fn cloudbursts_in_turn() -> Season {
    season(120, (0..199 * 25).map(|n| cloudburst(n % 199, n * 34)).collect())
}

#[test]
fn two_hundred_towers_go_through_a_whole_monsoon() {
    let report = simulate_season(&chain(200), &cloudbursts_in_turn()).unwrap();
    for (links_to_gateway, village) in report.villages.iter().enumerate() {
        assert_eq!(village.lost_minutes, links_to_gateway as i64 * 25 * 30);
        assert_eq!(village.losses.len(), links_to_gateway);
    }
}

#[test]
fn two_hundred_towers_sleep_in_turn_through_a_whole_monsoon() {
    // Each sleeps for 7 minutes a day, and no two at once. The gateway's cross midnight.
    let mut network = chain(200);
    for (id, tower) in (0..).zip(&mut network.towers) {
        tower.timer = Some(Timer { off_at: (1439 + id * 7) % 1440, on_at: 6 + id * 7 });
    }
    let report = simulate_season(&network, &season(120, vec![])).unwrap();
    for (id, village) in report.villages.iter().enumerate() {
        assert_eq!(report.towers[id].asleep_minutes, 120 * 7);
        assert_eq!(village.lost_minutes, (id as i64 + 1) * 120 * 7);
        assert!(village.losses.contains(&Loss { cause: Cause::Sleep(id), minutes: 120 * 7 }));
    }
}

#[test]
fn a_comparison_names_the_season_at_fault() {
    let mut seasons = vec![season(1, vec![]); 3];
    let breakdown = Breakdown { minute: 0, tower: 3, part: Part::WholeTower, work_minutes: 1 };
    seasons[2].breakdowns.push(breakdown);
    let error = compare_remedies(&chain(3), &seasons, &[1; 3]).unwrap_err();
    assert!(matches!(
        error,
        stet::Error::Failed(BadComparison::BadSeason {
            season: 2,
            fault: BadPlan::BreakdownAtUnknownTower(0)
        })
    ));
    assert_eq!(error.to_string(), "season 2: breakdown 0 is at a tower that doesn't exist");

    seasons[1].daylight.sunset = 1441;
    match compare_remedies(&chain(3), &seasons, &[1; 3]) {
        Err(stet::Error::Call(error)) => {
            assert_eq!(error.kind, stet::ErrorKind::InvalidArgument);
            assert!(error.to_string().contains("seasons[1]"), "{error}");
        }
        other => panic!("expected a rejection, and got {other:?}"),
    }
}

#[test]
fn two_hundred_towers_are_compared_over_a_whole_monsoon() {
    // Dishes at either end of a link clear it.
    let found = compare_remedies(&chain(200), &[cloudbursts_in_turn()], &[u32::MAX; 200]).unwrap();
    for (tower, by_village) in found.dishes.minutes_won.iter().enumerate() {
        for (village, &minutes) in by_village.iter().enumerate() {
            let links_cleared =
                i64::from(0 < tower && tower <= village) + i64::from(tower < village);
            assert_eq!(minutes, links_cleared * 25 * 30);
        }
    }
    let household_minutes = (199 + 198) * 25 * 30 * i128::from(u32::MAX);
    assert_eq!(found.dishes.ranking[0], Standing { tower: 1, household_minutes });
    assert_eq!(found.whole_relay, found.dishes);
    assert_eq!(found.power.ranking, []);
}

#[test]
fn every_tower_of_a_wheel_gets_its_fastest_spoke_whichever_is_listed_first() {
    for (needs_mbps, slow_minutes) in [(996, 0), (997, 10 * 1440)] {
        let [listed, reversed] = wheel_both_ways().map(|mut wheel| {
            wheel.villages.iter_mut().for_each(|village| village.needs_mbps = needs_mbps);
            simulate_season(&wheel, &season(10, vec![])).unwrap().villages
        });
        assert_eq!(listed, reversed);
        assert!(listed.iter().all(|village| village.lost_minutes == 0));
        assert_eq!(listed[0].slow_minutes, 0);
        assert!(listed[1..].iter().all(|village| village.slow_minutes == slow_minutes));
    }
}
