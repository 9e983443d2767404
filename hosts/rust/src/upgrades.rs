//! Prices the ways to improve one relay, and ranks them by the service that they save.

use crate::district::{self, TOWER_NAMES};
use std::cmp::Reverse;
use stet_monsoon::{simulate_season, stet, BadPlan, Network, Power, Season};

// What each kind of work adds.
const PANELS_WATTS: u32 = 300;
const BATTERY_WH: u32 = 2400;
const DISHES_DB: f64 = 6.0;

#[derive(Clone, Copy, Debug, PartialEq)]
pub enum Work {
    Panels,
    Battery,
    Dishes,
}

#[derive(Clone, Copy, Debug, PartialEq)]
pub struct Upgrade {
    pub tower: usize,
    pub work: Work,
}

impl Upgrade {
    pub fn rupees(self) -> u32 {
        match self.work {
            Work::Panels => 60_000,
            Work::Battery => 140_000,
            Work::Dishes => 90_000,
        }
    }

    pub fn describe(self) -> String {
        let work = match self.work {
            Work::Panels => format!("{PANELS_WATTS} W more panels"),
            Work::Battery => format!("{} kWh more battery", f64::from(BATTERY_WH) / 1000.0),
            Work::Dishes => format!("{DISHES_DB} dB larger dishes"),
        };
        format!("{work} at {}", TOWER_NAMES[self.tower])
    }

    /// Returns the improved network, or `None` if the tower isn't a solar relay.
    fn apply(self, network: &Network) -> Option<Network> {
        let mut network = network.clone();
        let Power::Solar(solar) = &mut network.towers[self.tower].power else { return None };
        match self.work {
            Work::Panels => solar.panel_watts += PANELS_WATTS,
            Work::Battery => {
                solar.battery = district::battery(solar.battery.capacity_wh + BATTERY_WH)
            }
            Work::Dishes => {
                for link in &mut network.links {
                    if link.from == self.tower || link.to == self.tower {
                        link.radio.modes.iter_mut().for_each(|mode| mode.margin_db += DISHES_DB);
                    }
                }
            }
        }
        Some(network)
    }
}

/// Lists every upgrade that a network can have, with the network that it would make.
pub fn improvements(network: &Network) -> impl Iterator<Item = (Upgrade, Network)> + '_ {
    (0..network.towers.len())
        .flat_map(|tower| {
            [Work::Panels, Work::Battery, Work::Dishes].map(|work| Upgrade { tower, work })
        })
        .filter_map(|upgrade| Some((upgrade, upgrade.apply(network)?)))
}

/// What an upgrade would do, over all the seasons together.
#[derive(Debug)]
pub struct Valuation {
    pub upgrade: Upgrade,
    /// What it saves the whole district, less what it costs any village.
    pub household_minutes: i64,
    /// The villages that it leaves worse off, in order, each with the extra minutes that it loses.
    pub worse_off: Vec<(usize, i64)>,
}

/// Returns the minutes that each village loses, over all the seasons.
fn lost_minutes(network: &Network, seasons: &[Season]) -> Result<Vec<i64>, stet::Error<BadPlan>> {
    let mut totals = vec![0; network.villages.len()];
    for season in seasons {
        for (total, village) in totals.iter_mut().zip(simulate_season(network, season)?.villages) {
            *total += village.lost_minutes;
        }
    }
    Ok(totals)
}

/// Values each affordable upgrade that helps the district as a whole, best first. Each one is
/// simulated, since it may fall short of a remedy, or even cost a village hours.
pub fn rank(
    network: &Network,
    seasons: &[Season],
    households: &[u32],
    budget_rupees: u32,
) -> Result<Vec<Valuation>, stet::Error<BadPlan>> {
    let baseline = lost_minutes(network, seasons)?;
    let mut ranking = Vec::new();
    for (upgrade, improved) in improvements(network) {
        if upgrade.rupees() > budget_rupees {
            continue;
        }
        let mut valuation = Valuation { upgrade, household_minutes: 0, worse_off: vec![] };
        for (village, lost) in lost_minutes(&improved, seasons)?.into_iter().enumerate() {
            let saved = baseline[village] - lost;
            valuation.household_minutes += saved * i64::from(households[village]);
            if saved < 0 {
                valuation.worse_off.push((village, -saved));
            }
        }
        if valuation.household_minutes > 0 {
            ranking.push(valuation);
        }
    }
    ranking.sort_by_key(|each| (Reverse(each.household_minutes), each.upgrade.rupees()));
    Ok(ranking)
}

#[cfg(test)]
mod tests {
    use super::*;
    use crate::district::{km, CHAUTARA, KHARKA, KOT_DANDA, THULO_LEKH, VILLAGES};
    use crate::weather;
    use stet_monsoon::{Battery, Daylight, Storm};

    const ONE_EACH: [u32; 5] = [1; 5];

    fn village(name: &str) -> usize {
        VILLAGES.iter().position(|village| village.name == name).unwrap()
    }

    /// Gives these villages their households, and the others none.
    fn households_only_in(villages: &[(&str, u32)]) -> Vec<u32> {
        let mut households = vec![0; VILLAGES.len()];
        for &(name, count) in villages {
            households[village(name)] = count;
        }
        households
    }

    /// Returns the ranked upgrades, with the household-minutes that each saves.
    fn savings(
        network: &Network,
        seasons: &[Season],
        households: &[u32],
        budget_rupees: u32,
    ) -> Vec<(Upgrade, i64)> {
        let ranking = rank(network, seasons, households, budget_rupees).unwrap();
        ranking.iter().map(|each| (each.upgrade, each.household_minutes)).collect()
    }

    fn two_days(storms: Vec<Storm>) -> [Season; 1] {
        let daylight = Daylight { sunrise: 360, sunset: 1080 };
        [Season { minutes: 2880, daylight, storms, breakdowns: vec![] }]
    }

    fn darkness_over_thulo_lekh() -> Storm {
        Storm {
            start: 0,
            duration: 2880,
            from: km(12, 22),
            to: km(12, 22),
            rain_radius_m: 0,
            rain_mm_per_hour: 0,
            cloud_radius_m: 1000,
            shade_percent: 100,
        }
    }

    #[test]
    fn nothing_is_worth_buying_for_fine_weather() {
        assert_eq!(savings(&district::network(), &two_days(vec![]), &ONE_EACH, u32::MAX), []);
    }

    #[test]
    fn only_a_battery_helps_in_the_dark_if_the_budget_allows() {
        // 960 Wh lasts 1,645 whole minutes at 35 W, and two villages depend on this relay.
        let seasons = two_days(vec![darkness_over_thulo_lekh()]);
        let battery = Upgrade { tower: THULO_LEKH, work: Work::Battery };
        assert_eq!(
            savings(&district::network(), &seasons, &ONE_EACH, 140_000),
            [(battery, 2 * (2880 - 1645))]
        );
        assert_eq!(savings(&district::network(), &seasons, &ONE_EACH, 139_999), []);
    }

    #[test]
    fn an_enlarged_battery_is_only_run_down_to_a_fifth() {
        // At 35 W, the old battery's 960 Wh last 1,645 whole minutes, and the new one's 2,880 last
        // 4,937.
        let [season] = two_days(vec![Storm { duration: 7200, ..darkness_over_thulo_lekh() }]);
        let seasons = [Season { minutes: 7200, ..season }];
        let battery = Upgrade { tower: THULO_LEKH, work: Work::Battery };
        for name in ["Dandagaun", "Tatopani"] {
            let one_village = households_only_in(&[(name, 1)]);
            assert_eq!(
                savings(&district::network(), &seasons, &one_village, u32::MAX),
                [(battery, 3292)]
            );
        }

        let improved = battery.apply(&district::network()).unwrap();
        let Power::Solar(solar) = &improved.towers[THULO_LEKH].power else { panic!("it's solar") };
        assert_eq!(
            solar.battery,
            Battery { capacity_wh: 3600, cutoff_wh: 720, recovery_wh: 1080, initial_wh: 3600 }
        );
    }

    fn batteries(network: &Network) -> impl Iterator<Item = &Battery> {
        network.towers.iter().filter_map(|tower| match &tower.power {
            Power::Solar(solar) => Some(&solar.battery),
            Power::Mains => None,
        })
    }

    #[test]
    fn after_any_two_upgrades_every_battery_has_the_same_limits_and_starts_full() {
        let district = district::network();
        let once: Vec<_> = improvements(&district).map(|(_, network)| network).collect();
        let twice: Vec<_> = once.iter().flat_map(improvements).map(|(_, next)| next).collect();
        assert!(!twice.is_empty());
        for battery in [district].iter().chain(&once).chain(&twice).flat_map(batteries) {
            let hundredfold =
                [battery.cutoff_wh, battery.recovery_wh, battery.initial_wh].map(|wh| wh * 100);
            let limits = [20, 30, 100].map(|percent| percent * battery.capacity_wh);
            assert_eq!(hundredfold, limits, "{battery:?}");
        }
    }

    #[test]
    fn the_upgrade_that_saves_most_comes_first_even_if_it_costs_more() {
        // The relay needs 1,680 Wh and has 960 to spend. Even with more panels it makes only about
        // 400 in this light, so they just delay its shutdown. A larger battery prevents it.
        let gloom = Storm { shade_percent: 95, ..darkness_over_thulo_lekh() };
        let (network, seasons) = (district::network(), two_days(vec![gloom]));
        let ranking = savings(&network, &seasons, &ONE_EACH, u32::MAX);
        let [(best, most), (second, less)] = ranking[..] else { panic!("got {ranking:?}") };
        assert_eq!(best, Upgrade { tower: THULO_LEKH, work: Work::Battery });
        assert_eq!(second, Upgrade { tower: THULO_LEKH, work: Work::Panels });
        assert_eq!(most, lost_minutes(&network, &seasons).unwrap().iter().sum::<i64>());
        assert!(less < most);
    }

    #[test]
    fn a_market_town_outweighs_two_hamlets() {
        // Chautara's 1,440 Wh last 2,468 whole minutes. Thulo Lekh is dark for longer, and serves
        // Dandagaun and Tatopani.
        let dark_town = Storm { from: km(11, 4), to: km(11, 4), ..darkness_over_thulo_lekh() };
        let seasons = two_days(vec![darkness_over_thulo_lekh(), dark_town]);
        let households = households_only_in(&[("Salleri", 100), ("Dandagaun", 7), ("Tatopani", 3)]);
        let battery = |tower| Upgrade { tower, work: Work::Battery };
        assert_eq!(
            savings(&district::network(), &seasons, &households, 140_000),
            [(battery(CHAUTARA), 100 * (2880 - 2468)), (battery(THULO_LEKH), 10 * (2880 - 1645))]
        );
    }

    #[test]
    fn dishes_at_either_end_save_a_faded_link() {
        // This fades the last link by 25 dB, where its margin is 21.
        let rain = Storm {
            duration: 60,
            from: km(16, 24),
            to: km(16, 24),
            rain_radius_m: 3000,
            rain_mm_per_hour: 90,
            ..darkness_over_thulo_lekh()
        };
        assert_eq!(
            savings(&district::network(), &two_days(vec![rain]), &ONE_EACH, u32::MAX),
            [THULO_LEKH, KHARKA].map(|tower| (Upgrade { tower, work: Work::Dishes }, 60))
        );
    }

    #[test]
    fn a_village_is_worse_off_by_what_it_loses_over_all_the_monsoons_together() {
        let network = district::network();
        let seasons: Vec<_> = (1..=5).map(|seed| weather::monsoon(&network, seed)).collect();
        let extra_minutes = |tower, seasons: &[Season], name| {
            let improved = Upgrade { tower, work: Work::Battery }.apply(&network).unwrap();
            lost_minutes(&improved, seasons).unwrap()[village(name)]
                - lost_minutes(&network, seasons).unwrap()[village(name)]
        };
        assert_eq!(extra_minutes(KOT_DANDA, &seasons, "Dandagaun"), 2577);
        assert_eq!(extra_minutes(KOT_DANDA, &seasons, "Tatopani"), 2877);

        // So the demo doesn't name Pipalbot.
        assert_eq!(extra_minutes(CHAUTARA, &seasons[2..3], "Pipalbot"), 58);
        assert_eq!(extra_minutes(CHAUTARA, &seasons, "Pipalbot"), -409);
    }
}
