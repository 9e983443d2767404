//! The cooperative's map and budget. The district and all of its numbers are invented.

use stet_monsoon::*;

pub const BUDGET_RUPEES: u32 = 150_000;

pub const BAZAAR: usize = 0;
pub const DEURALI: usize = 1;
pub const KOT_DANDA: usize = 2;
pub const THULO_LEKH: usize = 3;
pub const CHAUTARA: usize = 4;
pub const KHARKA: usize = 5;

pub const TOWER_NAMES: [&str; 6] =
    ["Bazaar", "Deurali", "Kot Danda", "Thulo Lekh", "Chautara", "Kharka"];

/// A village, as the cooperative knows it.
pub struct Settlement {
    pub name: &'static str,
    /// The tower that serves it.
    pub tower: usize,
    pub households: u32,
}

pub const VILLAGES: [Settlement; 5] = [
    Settlement { name: "Besigaun", tower: DEURALI, households: 180 },
    Settlement { name: "Pipalbot", tower: KOT_DANDA, households: 95 },
    Settlement { name: "Salleri", tower: CHAUTARA, households: 420 },
    Settlement { name: "Dandagaun", tower: THULO_LEKH, households: 60 },
    Settlement { name: "Tatopani", tower: KHARKA, households: 25 },
];

/// Returns each village's households, in the order of the network's villages.
pub fn households() -> Vec<u32> {
    VILLAGES.iter().map(|village| village.households).collect()
}

pub fn km(east: i32, north: i32) -> Point {
    Point { east_m: east * 1000, north_m: north * 1000 }
}

/// Every battery in the district shuts its tower down at 20%, restarts it at 30%, and starts full.
pub fn battery(capacity_wh: u32) -> Battery {
    Battery {
        capacity_wh,
        cutoff_wh: capacity_wh / 5,
        recovery_wh: capacity_wh * 3 / 10,
        initial_wh: capacity_wh,
    }
}

fn solar(panel_watts: u32, load_watts: u32, capacity_wh: u32) -> Power {
    Power::Solar(Solar { panel_watts, load_watts, battery: battery(capacity_wh) })
}

fn tower(place: Point, power: Power, walk_minutes: u32, crossings: Vec<Crossing>) -> Tower {
    Tower { place, power, trail: Trail { walk_minutes, crossings }, timer: None }
}

/// An 11 GHz link, whose slowest mode can stand a fade of `margin_db`.
fn link(from: usize, to: usize, margin_db: f64) -> Link {
    let modes = vec![
        Mode { mbps: 300, margin_db: margin_db - 18.0 },
        Mode { mbps: 120, margin_db: margin_db - 10.0 },
        Mode { mbps: 30, margin_db },
    ];
    Link { from, to, radio: Radio { rain_loss: RainLoss { k: 0.0177, alpha: 1.214 }, modes } }
}

pub fn network() -> Network {
    let ford = || Crossing { place: km(7, 8), closes_at_mm_per_hour: 15, drain_minutes: 6 * 60 };
    let slide =
        || Crossing { place: km(11, 19), closes_at_mm_per_hour: 60, drain_minutes: 72 * 60 };
    Network {
        towers: vec![
            tower(km(0, 0), Power::Mains, 0, vec![]),
            tower(km(3, 6), solar(400, 45, 2400), 150, vec![]),
            tower(km(9, 13), solar(300, 45, 2400), 300, vec![ford()]),
            tower(km(12, 22), solar(220, 35, 1200), 480, vec![ford(), slide()]),
            tower(km(11, 4), solar(260, 35, 1800), 210, vec![ford()]),
            tower(km(22, 27), solar(200, 22, 1200), 780, vec![ford(), slide()]),
        ],
        links: vec![
            link(BAZAAR, DEURALI, 30.0),
            link(DEURALI, KOT_DANDA, 27.0),
            link(BAZAAR, CHAUTARA, 24.0),
            link(CHAUTARA, KOT_DANDA, 26.0),
            link(KOT_DANDA, THULO_LEKH, 24.0),
            link(THULO_LEKH, KHARKA, 21.0),
        ],
        villages: VILLAGES
            .map(|Settlement { tower, .. }| Village { tower, needs_mbps: 100 })
            .into(),
        gateway: BAZAAR,
        uplink_mbps: 500,
    }
}

pub fn describe(network: &Network, cause: &Cause) -> String {
    let path = |id: usize| {
        let link = &network.links[id];
        format!("{} - {}", TOWER_NAMES[link.from], TOWER_NAMES[link.to])
    };
    match *cause {
        Cause::FlatBattery(tower) => format!("flat battery at {}", TOWER_NAMES[tower]),
        Cause::BrokenTower(tower) => format!("breakdown at {}", TOWER_NAMES[tower]),
        Cause::Sleep(tower) => format!("sleep at {}", TOWER_NAMES[tower]),
        Cause::RainFade(link) => format!("rain on {}", path(link)),
        Cause::BrokenLink(link) => format!("broken radio on {}", path(link)),
    }
}
