//! Writes the three parts of the planner's report.

use crate::district::{self, Settlement, BUDGET_RUPEES, VILLAGES};
use crate::upgrades::{self, Valuation};
use crate::weather;
use std::error::Error;
use std::io::{self, Write};
use stet_monsoon::{compare_remedies, simulate_season, Network, Season};

fn hours(minutes: i64) -> f64 {
    minutes as f64 / 60.0
}

pub fn write_losses(
    out: &mut impl Write,
    network: &Network,
    season: &Season,
) -> Result<(), Box<dyn Error>> {
    writeln!(out, "One monsoon of {} days, with the network as it is", weather::DAYS)?;
    let report = simulate_season(network, season)?;
    for (Settlement { name, .. }, village) in VILLAGES.iter().zip(&report.villages) {
        let (lost, slow) = (village.lost_hours()?, hours(village.slow_minutes));
        writeln!(out, "\n{name}: {lost:.1} h without service, {slow:.1} h slow")?;
        for loss in &village.losses {
            let cause = district::describe(network, &loss.cause);
            writeln!(out, "{:8.1} h  {cause}", hours(loss.minutes))?;
        }
    }
    Ok(())
}

pub fn write_remedies(
    out: &mut impl Write,
    network: &Network,
    seasons: &[Season],
    households: &[u32],
) -> Result<(), Box<dyn Error>> {
    let comparison = compare_remedies(network, seasons, households)?;
    writeln!(
        out,
        "\nHousehold-hours that one remedy would win back, over all {} monsoons",
        seasons.len()
    )?;
    writeln!(out, "Remedies may win the same hours, so these can't be added.")?;
    for (remedy, report) in [
        ("Power", &comparison.power),
        ("Dishes", &comparison.dishes),
        ("Whole relay", &comparison.whole_relay),
    ] {
        writeln!(out, "\n{remedy}")?;
        for standing in &report.ranking {
            let won = standing.household_minutes as f64 / 60.0;
            writeln!(out, "{won:8.0} h  {}", district::TOWER_NAMES[standing.tower])?;
        }
    }

    writeln!(out, "\nHours beyond one relay, over all {} monsoons\n", seasons.len())?;
    for (Settlement { name, .. }, village) in VILLAGES.iter().zip(&comparison.villages) {
        let (beyond, lost) = (hours(village.beyond_one_relay_minutes), hours(village.lost_minutes));
        writeln!(out, "{beyond:8.1} h  {name}, of {lost:.1} h without service")?;
    }
    Ok(())
}

pub fn write_upgrades(
    out: &mut impl Write,
    network: &Network,
    seasons: &[Season],
    households: &[u32],
) -> Result<(), Box<dyn Error>> {
    let ranking = upgrades::rank(network, seasons, households, BUDGET_RUPEES)?;
    let Some(best) = ranking.first() else {
        writeln!(out, "\nNo upgrade within the budget would help.")?;
        return Ok(());
    };

    writeln!(out, "\nHousehold-hours saved in a monsoon, averaged over {}\n", seasons.len())?;
    for valuation in &ranking {
        let saved = hours(valuation.household_minutes) / seasons.len() as f64;
        write!(out, "{}", columns(saved, valuation.upgrade.rupees()))?;
        write_upgrade(out, valuation, seasons.len())?;
    }
    write!(out, "\nBest for a budget of Rs {BUDGET_RUPEES}: ")?;
    Ok(write_upgrade(out, best, seasons.len())?)
}

/// Returns the figures that come before an upgrade in the list.
fn columns(hours_saved: f64, rupees: u32) -> String {
    format!("{hours_saved:8.0} h  Rs {rupees:6}  ")
}

/// Ends a line with an upgrade, and names under it each village that it leaves worse off.
fn write_upgrade(out: &mut impl Write, valuation: &Valuation, monsoons: usize) -> io::Result<()> {
    writeln!(out, "{}", valuation.upgrade.describe())?;
    let past_columns = " ".repeat(columns(0.0, 0).len());
    for &(village, minutes) in &valuation.worse_off {
        let name = VILLAGES[village].name;
        let extra = hours(minutes) / monsoons as f64;
        writeln!(out, "{past_columns}but {name} loses {extra:.1} h more")?;
    }
    Ok(())
}
