//! Shows what a monsoon costs each of the cooperative's villages, and which relay to improve.

use planner::report::{write_losses, write_remedies, write_upgrades};
use planner::{district, weather};
use std::error::Error;
use std::io::stdout;
use stet_monsoon::Season;

const MONSOONS: u64 = 5;

fn main() -> Result<(), Box<dyn Error>> {
    let (network, households) = (district::network(), district::households());
    let seasons: Vec<Season> =
        (1..=MONSOONS).map(|seed| weather::monsoon(&network, seed)).collect();
    let out = &mut stdout();
    write_losses(out, &network, &seasons[0])?;
    write_remedies(out, &network, &seasons, &households)?;
    write_upgrades(out, &network, &seasons, &households)
}
