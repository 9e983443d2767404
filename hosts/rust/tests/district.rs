//! What the library finds in the demo's district, including the figures that the README quotes.

use planner::district::{self, CHAUTARA, DEURALI, KOT_DANDA, THULO_LEKH};
use planner::weather;
use stet_monsoon::*;

fn ranking(report: &RemedyReport) -> Vec<(usize, i128)> {
    report.ranking.iter().map(|standing| (standing.tower, standing.household_minutes)).collect()
}

#[test]
fn power_wins_most_at_thulo_lekh_though_deurali_is_blamed_most() {
    let network = district::network();
    let found = compare_remedies(&network, &[weather::monsoon(&network, 1)], &[1; 5]).unwrap();
    assert_eq!(
        ranking(&found.power),
        [(THULO_LEKH, 12_261), (CHAUTARA, 11_462), (DEURALI, 8714), (KOT_DANDA, 6333)]
    );
    assert_eq!(ranking(&found.dishes)[0], (THULO_LEKH, 492));
    assert_eq!(ranking(&found.whole_relay)[0], (CHAUTARA, 14_103));

    let lost: i64 = found.villages.iter().map(|village| village.lost_minutes).sum();
    let beyond: i64 = found.villages.iter().map(|village| village.beyond_one_relay_minutes).sum();
    assert_eq!((lost, beyond), (80_478, 32_679));
}

/// Returns the first monsoon's lost village-hours from 05:00 to 23:00, and in all.
fn waking_and_total_losses(network: &Network) -> (usize, usize) {
    let report = simulate_season(network, &weather::monsoon(network, 1)).unwrap();
    let outages = report.villages.iter().flat_map(|village| &village.outages);
    let lost = outages.flat_map(|outage| outage.start..outage.end);
    let waking = lost.clone().filter(|minute| (5 * 60..23 * 60).contains(&(minute % 1440)));
    (waking.count() / 60, lost.count() / 60)
}

fn district_with_timers() -> Network {
    let mut network = district::network();
    for tower in network.towers.iter_mut().filter(|tower| tower.power != Power::Mains) {
        tower.timer = Some(Timer { off_at: 23 * 60, on_at: 5 * 60 });
    }
    network
}

#[test]
fn switching_the_solar_towers_off_at_night_saves_waking_hours() {
    assert_eq!(waking_and_total_losses(&district::network()), (928, 1341));
    assert_eq!(waking_and_total_losses(&district_with_timers()), (562, 3562));
}

#[test]
fn timers_triple_the_whole_relay_figure_at_chautara() {
    let thousands_of_hours = [district::network(), district_with_timers()].map(|network| {
        let seasons = [weather::monsoon(&network, 1)];
        let found = compare_remedies(&network, &seasons, &district::households()).unwrap();
        let (_, won) = *ranking(&found.whole_relay).iter().find(|each| each.0 == CHAUTARA).unwrap();
        (won as f64 / 60_000.0).round()
    });
    assert_eq!(thousands_of_hours, [98.0, 291.0]);
}

#[test]
fn nothing_is_blamed_for_longer_than_it_was_down() {
    let network = district::network();
    let report = simulate_season(&network, &weather::monsoon(&network, 1)).unwrap();
    for village in &report.villages {
        assert!(!village.losses.is_empty());
        for loss in &village.losses {
            let down = match loss.cause {
                Cause::FlatBattery(tower) => report.towers[tower].flat_minutes,
                Cause::BrokenTower(tower) => report.towers[tower].broken_minutes,
                Cause::Sleep(tower) => report.towers[tower].asleep_minutes,
                Cause::RainFade(link) => report.links[link].faded_minutes,
                Cause::BrokenLink(link) => report.links[link].broken_minutes,
            };
            assert!(loss.minutes <= down, "{loss:?}");
        }
    }
}
