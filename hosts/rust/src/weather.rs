//! Invents a monsoon. A seed always gives the same one.

use crate::district::km;
use stet_monsoon::{Breakdown, Daylight, Network, Part, Season, Storm};

pub const DAYS: u32 = 100;
const MINUTES: u32 = DAYS * 1440;

/// A linear congruential generator, which saves the planner a dependency.
pub struct Dice(pub u64);

impl Dice {
    pub fn between(&mut self, low: u32, high: u32) -> u32 {
        self.0 = self.0.wrapping_mul(6364136223846793005).wrapping_add(1442695040888963407);
        low + (self.0 >> 33) as u32 % (high - low + 1)
    }
}

pub fn monsoon(network: &Network, seed: u64) -> Season {
    let dice = &mut Dice(seed);
    let mut storms: Vec<Storm> = (0..16).map(|_| overcast_spell(dice)).collect();
    storms.extend((0..220).flat_map(|_| thunderstorm(dice)));
    Season {
        minutes: MINUTES,
        daylight: Daylight { sunrise: 5 * 60 + 30, sunset: 19 * 60 },
        storms,
        breakdowns: (0..6).map(|_| breakdown(network, dice)).collect(),
    }
}

/// Days of cloud and drizzle over the whole district.
fn overcast_spell(dice: &mut Dice) -> Storm {
    Storm {
        start: dice.between(0, MINUTES - 1),
        duration: dice.between(2, 6) * 1440,
        from: km(60, 0),
        to: km(-40, 30),
        rain_radius_m: 30_000,
        rain_mm_per_hour: 2,
        cloud_radius_m: 60_000,
        shade_percent: dice.between(55, 80) as u8,
    }
}

/// A shower and its violent core, which cross the district from the southeast.
fn thunderstorm(dice: &mut Dice) -> [Storm; 2] {
    let north = dice.between(0, 40) as i32 - 15;
    let shower = Storm {
        start: dice.between(0, MINUTES - 1),
        duration: dice.between(150, 420),
        from: km(40, north),
        to: km(-20, north + 15),
        rain_radius_m: dice.between(4000, 9000),
        rain_mm_per_hour: dice.between(8, 30),
        cloud_radius_m: 15_000,
        shade_percent: 80,
    };
    let core = Storm {
        rain_radius_m: dice.between(1000, 3500),
        rain_mm_per_hour: dice.between(30, 110),
        shade_percent: 0,
        ..shower
    };
    [shower, core]
}

fn breakdown(network: &Network, dice: &mut Dice) -> Breakdown {
    let link = dice.between(0, network.links.len() as u32 - 1) as usize;
    Breakdown {
        minute: dice.between(0, MINUTES - 1),
        tower: network.links[link].to,
        part: if dice.between(0, 1) == 0 { Part::WholeTower } else { Part::Radio(link) },
        work_minutes: dice.between(60, 240),
    }
}
