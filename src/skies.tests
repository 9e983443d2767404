// Weather for the other modules' tests.

import ./weather { Daylight, Point, Sky, Storm }

pub const six_to_six = Daylight { sunrise: 360, sunset: 1080 }
pub const noon = 720

pub fn point(east_m: i32, north_m: i32 = 0) -> Point { Point { east_m, north_m } }

// A storm that stays over one place for the first day, and blocks half of the sun.
pub fn storm_over(center: Point, radius_m: u32, rain_mm_per_hour: u32) -> Storm {
  Storm {
    start: 0,
    duration: 1440,
    from: center,
    to: center,
    rain_radius_m: radius_m,
    rain_mm_per_hour,
    cloud_radius_m: radius_m,
    shade_percent: 50,
  }
}

pub fn noon_sky(storms: [Storm]) -> Sky { Sky(storms, six_to_six, noon) }
