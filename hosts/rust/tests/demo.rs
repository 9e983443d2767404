//! What the demo prints.

use planner::report::write_upgrades;
use planner::weather::{self, Dice};
use planner::{district, upgrades};
use std::process::Command;
use stet_monsoon::{simulate_season, Daylight, Network, Power, Season};

#[test]
fn the_demo_prints_its_losses_remedies_and_upgrades() {
    let output = Command::new(env!("CARGO_BIN_EXE_planner")).output().unwrap();
    assert!(output.status.success(), "{output:?}");

    let (printed, expected) = (String::from_utf8(output.stdout).unwrap(), include_str!("demo.txt"));
    for (line, expected_line) in printed.lines().zip(expected.lines()) {
        assert_eq!(line, expected_line);
    }
    assert_eq!(printed, expected);
}

#[test]
fn no_upgrade_is_listed_for_fine_weather() {
    let daylight = Daylight { sunrise: 360, sunset: 1080 };
    let fine = Season { minutes: 2 * 1440, daylight, storms: vec![], breakdowns: vec![] };
    let mut out = Vec::new();
    write_upgrades(&mut out, &district::network(), &[fine], &district::households()).unwrap();
    assert_eq!(String::from_utf8(out).unwrap(), "\nNo upgrade within the budget would help.\n");
}

/// Draws a district whose relays often go flat, two short seasons, and its households.
fn struggling_district(seed: u64) -> (Network, [Season; 2], [u32; 5]) {
    let (mut dice, mut network) = (Dice(seed), district::network());
    for tower in &mut network.towers {
        if let Power::Solar(solar) = &mut tower.power {
            solar.panel_watts = dice.between(40, 120);
            solar.battery = district::battery(dice.between(100, 600));
        }
    }
    let seasons = [2 * seed, 2 * seed + 1]
        .map(|seed| Season { minutes: 8 * 1440, ..weather::monsoon(&network, seed) });
    (network, seasons, [(); 5].map(|_| dice.between(0, 3).pow(4)))
}

/// Returns what has to be said of the villages that lose more in `after` than in `before`.
fn warnings(before: &Network, after: &Network, seasons: &[Season; 2]) -> Vec<String> {
    let mut extra_minutes = [0; 5];
    for season in seasons {
        let [old, new] = [before, after].map(|each| simulate_season(each, season).unwrap());
        for (id, extra) in extra_minutes.iter_mut().enumerate() {
            *extra += new.villages[id].lost_minutes - old.villages[id].lost_minutes;
        }
    }
    (district::VILLAGES.iter().zip(extra_minutes).filter(|&(_, extra)| extra > 0))
        .map(|(village, extra)| {
            format!("but {} loses {:.1} h more", village.name, extra as f64 / 120.0)
        })
        .collect()
}

#[test]
fn wherever_an_upgrade_is_printed_just_the_villages_that_it_costs_are_named_under_it() {
    let (mut harmless, mut harmful, mut harmful_and_best) = (0, 0, 0);
    for seed in 0..16 {
        let (network, seasons, households) = struggling_district(seed);
        let mut out = Vec::new();
        write_upgrades(&mut out, &network, &seasons, &households).unwrap();
        let printed = String::from_utf8(out).unwrap();
        let lines: Vec<&str> = printed.lines().map(str::trim).collect();

        for (upgrade, improved) in upgrades::improvements(&network) {
            for at in (0..lines.len()).filter(|&at| lines[at].ends_with(&upgrade.describe())) {
                let below = lines[at + 1..].iter().copied();
                let named: Vec<_> = below.take_while(|line| line.starts_with("but")).collect();
                let expected = warnings(&network, &improved, &seasons);
                assert_eq!(named, expected, "seed {seed}, under {:?}", lines[at]);
                match (named.is_empty(), lines[at].starts_with("Best")) {
                    (true, _) => harmless += 1,
                    (false, false) => harmful += 1,
                    (false, true) => harmful_and_best += 1,
                }
            }
        }
    }
    assert!(harmless > 0 && harmful > 0 && harmful_and_best > 0, "the draws are too tame");
}
