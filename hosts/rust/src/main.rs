//! Shows what a monsoon costs each of the cooperative's villages, and which relay to improve.

mod district;
mod upgrades;
mod weather;

use std::error::Error;
use std::io::{self, stdout, Write};
use stet_monsoon::{compare_remedies, simulate_season, Network, Season};
use upgrades::Valuation;

const BUDGET_RUPEES: u32 = 150_000;
const MONSOONS: u64 = 5;

fn main() -> Result<(), Box<dyn Error>> {
    let network = district::network();
    let seasons: Vec<Season> =
        (1..=MONSOONS).map(|seed| weather::monsoon(&network, seed)).collect();
    print_losses(&network, &seasons[0])?;
    print_remedies(&network, &seasons)?;
    write_upgrades(&mut stdout(), &network, &seasons, &district::HOUSEHOLDS)
}

fn hours(minutes: i64) -> f64 {
    minutes as f64 / 60.0
}

fn print_losses(network: &Network, season: &Season) -> Result<(), Box<dyn Error>> {
    println!("One monsoon of {} days, with the network as it is", weather::DAYS);
    let report = simulate_season(network, season)?;
    for ((name, _), village) in district::VILLAGES.iter().zip(&report.villages) {
        let (lost, slow) = (village.lost_hours()?, hours(village.slow_minutes));
        println!("\n{name}: {lost:.1} h without service, {slow:.1} h slow");
        for loss in &village.losses {
            println!("{:8.1} h  {}", hours(loss.minutes), district::describe(network, &loss.cause));
        }
    }
    Ok(())
}

fn print_remedies(network: &Network, seasons: &[Season]) -> Result<(), Box<dyn Error>> {
    let comparison = compare_remedies(network, seasons, &district::HOUSEHOLDS)?;
    println!(
        "\nHousehold-hours that one remedy would win back, over all {} monsoons",
        seasons.len()
    );
    println!("Remedies may win the same hours, so these can't be added.");
    for (remedy, report) in [
        ("Power", &comparison.power),
        ("Dishes", &comparison.dishes),
        ("Whole relay", &comparison.whole_relay),
    ] {
        println!("\n{remedy}");
        for standing in &report.ranking {
            let won = standing.household_minutes as f64 / 60.0;
            println!("{won:8.0} h  {}", district::TOWER_NAMES[standing.tower]);
        }
    }

    println!("\nHours beyond one relay, over all {} monsoons\n", seasons.len());
    for ((name, _), village) in district::VILLAGES.iter().zip(&comparison.villages) {
        let (beyond, lost) = (hours(village.beyond_one_relay_minutes), hours(village.lost_minutes));
        println!("{beyond:8.1} h  {name}, of {lost:.1} h without service");
    }
    Ok(())
}

fn write_upgrades(
    out: &mut impl Write,
    network: &Network,
    seasons: &[Season],
    households: &[u32],
) -> Result<(), Box<dyn Error>> {
    let ranking = upgrades::rank(network, seasons, households, BUDGET_RUPEES)?;
    let Some(best) = ranking.first() else {
        writeln!(out, "\nNo upgrade within the budget would help.")?;
        return Ok(());
    };

    writeln!(out, "\nHousehold-hours saved in a monsoon, averaged over {}\n", seasons.len())?;
    for valuation in &ranking {
        let saved = hours(valuation.household_minutes) / seasons.len() as f64;
        write!(out, "{saved:8.0} h  Rs {:6}  ", valuation.upgrade.rupees())?;
        write_upgrade(out, valuation, seasons.len())?;
    }
    write!(out, "\nBest for a budget of Rs {BUDGET_RUPEES}: ")?;
    Ok(write_upgrade(out, best, seasons.len())?)
}

/// Ends a line with an upgrade, and names under it each village that it leaves worse off.
fn write_upgrade(out: &mut impl Write, valuation: &Valuation, monsoons: usize) -> io::Result<()> {
    writeln!(out, "{}", valuation.upgrade.describe())?;
    for &(village, minutes) in &valuation.worse_off {
        let (name, _) = district::VILLAGES[village];
        let extra = hours(minutes) / monsoons as f64;
        writeln!(out, "{:23}but {name} loses {extra:.1} h more", "")?;
    }
    Ok(())
}

#[cfg(test)]
mod tests {
    use super::*;
    use district::{CHAUTARA, DEURALI, KOT_DANDA, THULO_LEKH};
    use stet_monsoon::{Cause, Daylight, Power, RemedyReport, Timer};
    use weather::Dice;

    fn ranking(report: &RemedyReport) -> Vec<(usize, i128)> {
        report.ranking.iter().map(|standing| (standing.tower, standing.household_minutes)).collect()
    }

    #[test]
    fn power_wins_most_at_thulo_lekh_though_deurali_is_blamed_most() {
        let network = district::network();
        let found = compare_remedies(&network, &[weather::monsoon(&network, 1)], &[1; 5]).unwrap();
        assert_eq!(
            ranking(&found.power),
            [(THULO_LEKH, 12_261), (CHAUTARA, 11_462), (DEURALI, 8714), (KOT_DANDA, 6333)]
        );
        assert_eq!(ranking(&found.dishes)[0], (THULO_LEKH, 492));
        assert_eq!(ranking(&found.whole_relay)[0], (CHAUTARA, 14_103));

        let lost: i64 = found.villages.iter().map(|village| village.lost_minutes).sum();
        let beyond: i64 =
            found.villages.iter().map(|village| village.beyond_one_relay_minutes).sum();
        assert_eq!((lost, beyond), (80_478, 32_679));
    }

    /// Returns the first monsoon's lost village-hours from 05:00 to 23:00, and in all.
    fn waking_and_total_losses(network: &Network) -> (usize, usize) {
        let report = simulate_season(network, &weather::monsoon(network, 1)).unwrap();
        let outages = report.villages.iter().flat_map(|village| &village.outages);
        let lost = outages.flat_map(|outage| outage.start..outage.end);
        let waking = lost.clone().filter(|minute| (5 * 60..23 * 60).contains(&(minute % 1440)));
        (waking.count() / 60, lost.count() / 60)
    }

    fn district_with_timers() -> Network {
        let mut network = district::network();
        for tower in network.towers.iter_mut().filter(|tower| tower.power != Power::Mains) {
            tower.timer = Some(Timer { off_at: 23 * 60, on_at: 5 * 60 });
        }
        network
    }

    #[test]
    fn switching_the_solar_towers_off_at_night_saves_waking_hours() {
        assert_eq!(waking_and_total_losses(&district::network()), (928, 1341));
        assert_eq!(waking_and_total_losses(&district_with_timers()), (562, 3562));
    }

    #[test]
    fn timers_triple_the_whole_relay_figure_at_chautara() {
        let thousands_of_hours = [district::network(), district_with_timers()].map(|network| {
            let seasons = [weather::monsoon(&network, 1)];
            let found = compare_remedies(&network, &seasons, &district::HOUSEHOLDS).unwrap();
            let (_, won) =
                *ranking(&found.whole_relay).iter().find(|each| each.0 == CHAUTARA).unwrap();
            (won as f64 / 60_000.0).round()
        });
        assert_eq!(thousands_of_hours, [98.0, 291.0]);
    }

    #[test]
    fn nothing_is_blamed_for_longer_than_it_was_down() {
        let network = district::network();
        let report = simulate_season(&network, &weather::monsoon(&network, 1)).unwrap();
        for village in &report.villages {
            assert!(!village.losses.is_empty());
            for loss in &village.losses {
                let down = match loss.cause {
                    Cause::FlatBattery(tower) => report.towers[tower].flat_minutes,
                    Cause::BrokenTower(tower) => report.towers[tower].broken_minutes,
                    Cause::Sleep(tower) => report.towers[tower].asleep_minutes,
                    Cause::RainFade(link) => report.links[link].faded_minutes,
                    Cause::BrokenLink(link) => report.links[link].broken_minutes,
                };
                assert!(loss.minutes <= down, "{loss:?}");
            }
        }
    }

    #[test]
    fn no_upgrade_is_listed_for_fine_weather() {
        let daylight = Daylight { sunrise: 360, sunset: 1080 };
        let fine = Season { minutes: 2 * 1440, daylight, storms: vec![], breakdowns: vec![] };
        let mut out = Vec::new();
        write_upgrades(&mut out, &district::network(), &[fine], &district::HOUSEHOLDS).unwrap();
        assert_eq!(String::from_utf8(out).unwrap(), "\nNo upgrade within the budget would help.\n");
    }

    /// Draws a district whose relays often go flat, two short seasons, and its households.
    fn struggling_district(seed: u64) -> (Network, [Season; 2], [u32; 5]) {
        let (mut dice, mut network) = (Dice(seed), district::network());
        for tower in &mut network.towers {
            if let Power::Solar(solar) = &mut tower.power {
                solar.panel_watts = dice.between(40, 120);
                solar.battery = district::battery(dice.between(100, 600));
            }
        }
        let seasons = [2 * seed, 2 * seed + 1]
            .map(|seed| Season { minutes: 8 * 1440, ..weather::monsoon(&network, seed) });
        (network, seasons, [(); 5].map(|_| dice.between(0, 3).pow(4)))
    }

    /// Returns what has to be said of the villages that lose more in `after` than in `before`.
    fn warnings(before: &Network, after: &Network, seasons: &[Season; 2]) -> Vec<String> {
        let mut extra_minutes = [0; 5];
        for season in seasons {
            let [old, new] = [before, after].map(|each| simulate_season(each, season).unwrap());
            for (id, extra) in extra_minutes.iter_mut().enumerate() {
                *extra += new.villages[id].lost_minutes - old.villages[id].lost_minutes;
            }
        }
        (district::VILLAGES.iter().zip(extra_minutes).filter(|&(_, extra)| extra > 0))
            .map(|((name, _), extra)| {
                format!("but {name} loses {:.1} h more", extra as f64 / 120.0)
            })
            .collect()
    }

    #[test]
    fn wherever_an_upgrade_is_printed_just_the_villages_that_it_costs_are_named_under_it() {
        let (mut harmless, mut harmful, mut harmful_and_best) = (0, 0, 0);
        for seed in 0..16 {
            let (network, seasons, households) = struggling_district(seed);
            let mut out = Vec::new();
            write_upgrades(&mut out, &network, &seasons, &households).unwrap();
            let printed = String::from_utf8(out).unwrap();
            let lines: Vec<&str> = printed.lines().map(str::trim).collect();

            for (upgrade, improved) in upgrades::improvements(&network) {
                for at in (0..lines.len()).filter(|&at| lines[at].ends_with(&upgrade.describe())) {
                    let below = lines[at + 1..].iter().copied();
                    let named: Vec<_> = below.take_while(|line| line.starts_with("but")).collect();
                    let expected = warnings(&network, &improved, &seasons);
                    assert_eq!(named, expected, "seed {seed}, under {:?}", lines[at]);
                    match (named.is_empty(), lines[at].starts_with("Best")) {
                        (true, _) => harmless += 1,
                        (false, false) => harmful += 1,
                        (false, true) => harmful_and_best += 1,
                    }
                }
            }
        }
        assert!(harmless > 0 && harmful > 0 && harmful_and_best > 0, "the draws are too tame");
    }
}
