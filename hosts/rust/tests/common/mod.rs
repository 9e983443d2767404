//! The networks and weather that library.rs and speed.rs share.

use stet_monsoon::*;

pub fn point(east_m: i32) -> Point {
    Point { east_m, north_m: 0 }
}

/// Towers 10 km apart, each with a village, and a battery that lasts 50 hours.
pub fn chain(count: usize) -> Network {
    let tower = |id| Tower {
        place: point(id as i32 * 10_000),
        power: Power::Solar(Solar {
            panel_watts: 200,
            load_watts: 20,
            battery: Battery {
                capacity_wh: 1200,
                cutoff_wh: 200,
                recovery_wh: 400,
                initial_wh: 1200,
            },
        }),
        trail: Trail { walk_minutes: 60, crossings: vec![] },
        timer: None,
    };
    let link = |to| Link {
        from: to - 1,
        to,
        radio: Radio {
            rain_loss: RainLoss { k: 1.0, alpha: 1.0 },
            modes: vec![Mode { mbps: 100, margin_db: 30.0 }],
        },
    };
    Network {
        towers: (0..count).map(tower).collect(),
        links: (1..count).map(link).collect(),
        villages: (0..count).map(|tower| Village { tower, needs_mbps: 10 }).collect(),
        gateway: 0,
        uplink_mbps: 1000,
    }
}

pub fn season(days: u32, storms: Vec<Storm>) -> Season {
    Season {
        minutes: days * 1440,
        daylight: Daylight { sunrise: 360, sunset: 1080 },
        storms,
        breakdowns: vec![],
    }
}

/// Puts one link of a chain down for half an hour.
pub fn cloudburst(link: u32, start: u32) -> Storm {
    let middle = link as i32 * 10_000 + 5000;
    Storm {
        start,
        duration: 30,
        from: point(middle),
        to: point(middle),
        rain_radius_m: 500,
        rain_mm_per_hour: 80,
        cloud_radius_m: 500,
        shade_percent: 90,
    }
}

/// Towers on the mains, placed as in a chain, and joined by links of these speeds.
pub fn mesh(count: usize, links: impl IntoIterator<Item = (usize, usize, u32)>) -> Network {
    let mut network = Network { uplink_mbps: 5000, ..chain(count) };
    network.towers.iter_mut().for_each(|tower| tower.power = Power::Mains);
    let rain_loss = network.links[0].radio.rain_loss;
    let link = |(from, to, mbps)| {
        let modes = vec![Mode { mbps, margin_db: 30.0 }];
        Link { from, to, radio: Radio { rain_loss, modes } }
    };
    Network { links: links.into_iter().map(link).collect(), ..network }
}

/// Spokes that are listed slowest first and then a fast rim, and the same with that list reversed.
pub fn wheel_both_ways() -> [Network; 2] {
    let spokes = (1..200).rev().map(|tower| (0, tower, 1000 - 4 * tower as u32));
    let links = spokes.chain((1..199).map(|tower| (tower, tower + 1, 2000)));
    [mesh(200, links.clone()), mesh(200, links.rev())]
}
