// Drifts storms across the map, and says how much rain and sun each place gets.

import math { pi }

// A length of time, or a time counted from the midnight that starts the season.
pub type Minutes = u32

// A place on a flat map, in meters from any origin.
pub data Point { east_m: i32, north_m: i32 }

pub type Percent = u8 where it <= 100

// A round rain cell under a round cloud, which drift together in a straight line. Rain adds up
// where storms overlap, so a small storm inside a large one makes a core. An overcast spell is a
// wide storm with no rain.
pub data Storm {
  start: Minutes,
  duration: Minutes,
  // Where its center is when it starts.
  from: Point,
  // Where its center is when it ends.
  to: Point,
  rain_radius_m: u32,
  rain_mm_per_hour: u32,
  cloud_radius_m: u32,
  // How much of the sunlight its cloud blocks.
  shade_percent: Percent,
}

pub const minutes_per_day = 24 * 60

// When the sun rises and sets each day, in minutes after midnight.
pub data Daylight { sunrise: Minutes, sunset: Minutes } where sunrise < sunset <= minutes_per_day

pub fn Daylight.includes(self, minute: Int) -> Bool {
  @sunrise <= minute % minutes_per_day < @sunset
}

// Returns the strength of a clear sky's sun in the middle of a minute, which is 1 at noon.
fn Daylight.sun(self, minute: Int) -> F64 {
  if not @includes(minute) { return 0.0 }
  since_sunrise = F64(minute % minutes_per_day - @sunrise) + 0.5
  (pi * since_sunrise / F64(@sunset - @sunrise)).sin()
}

// A storm, and where its center is now.
type Cell { storm: Storm, east_m: F64, north_m: F64 }

fn Storm.cell_at(self, minute: Int) -> Cell? {
  if not @start <= minute < Int(@start) + @duration { return none }
  age = minute - @start
  Cell {
    storm: self,
    east_m: drift(@from.east_m, @to.east_m, age, @duration),
    north_m: drift(@from.north_m, @to.north_m, age, @duration),
  }
}

fn drift(from: i32, to: i32, age: Int, duration: Minutes) -> F64 {
  F64(from) + (F64(to) - F64(from)) * F64(age) / F64(duration)
}

// Returns how far east and north of `place` the cell's center is.
fn Cell.offset_from(self, place: Point) -> (F64, F64) {
  (@east_m - F64(place.east_m), @north_m - F64(place.north_m))
}

fn Cell.is_near(self, place: Point, radius_m: u32) -> Bool {
  (east, north) = @offset_from(place)
  east * east + north * north < F64(radius_m) * F64(radius_m)
}

// The weather during one minute.
pub type Sky { pub readonly is_day: Bool, sun: F64, cells: List<Cell> }

pub fn Sky.new(storms: [Storm], daylight: Daylight, minute: Int) -> Sky {
  claim result.is_day == (daylight.sunrise <= minute % 1440 < daylight.sunset)

  Sky {
    is_day: daylight.includes(minute),
    sun: daylight.sun(minute),
    cells: storms.filter_map(storm => storm.cell_at(minute)),
  }
}

pub spec fn Sky.exact_rain_at(self, place: Point) -> Int {
  @cells.sum(cell => if cell.is_near(place, cell.storm.rain_radius_m) {
    Int(cell.storm.rain_mm_per_hour)
  } else {
    0
  })
}

// Returns the rain, in millimeters an hour.
pub fn Sky.rain_at(self, place: Point) -> Int {
  claim result == @exact_rain_at(place)

  @cells.sum(cell => if cell.is_near(place, cell.storm.rain_radius_m) {
    Int(cell.storm.rain_mm_per_hour)
  } else {
    0
  })
}

// Returns the share of its rated power that a panel makes, from 0 to 1.
pub fn Sky.sunlight_at(self, place: Point) -> F64 {
  claim if @sun == 0.0 { result == 0.0 }

  var light = @sun
  for cell in @cells {
    if cell.is_near(place, cell.storm.cloud_radius_m) {
      light *= F64(100 - cell.storm.shade_percent) / 100.0
    }
  }

  light
}

// A part of a radio path over which the rain is even.
pub data WetStretch { length_m: F64, rain_mm_per_hour: Int }

// Returns the parts of a straight path that are in rain, in order. They're worked out from the
// cells' edges, since sampling the path could miss a small, violent cell.
pub fn Sky.rain_along(self, from: Point, to: Point) -> List<WetStretch> {
  // Each is a distance along the path, and the change in the rain there.
  var edges = List<(F64, Int)>()
  for cell in @cells {
    if cell.storm.rain_mm_per_hour > 0 and cell.overlap(from, to) is some((enters, leaves)) {
      edges.push((enters, Int(cell.storm.rain_mm_per_hour)))
      edges.push((leaves, -Int(cell.storm.rain_mm_per_hour)))
    }
  }

  edges.sort_by(edge => edge.0)
  var stretches = List<WetStretch>(), previous = 0.0, rain = 0
  for (distance, change) in edges {
    if rain > 0 and distance > previous {
      stretches.push(WetStretch { length_m: distance - previous, rain_mm_per_hour: rain })
    }

    previous = distance
    rain += change
  }

  stretches
}

// Returns the distances along a path at which it enters and leaves the cell's rain.
fn Cell.overlap(self, from: Point, to: Point) -> (F64, F64)? {
  if from == to { return none }
  path_east = F64(to.east_m) - F64(from.east_m)
  path_north = F64(to.north_m) - F64(from.north_m)
  length = (path_east * path_east + path_north * path_north).sqrt()

  (east, north) = @offset_from(from)
  along = (east * path_east + north * path_north) / length
  aside = (east * path_north - north * path_east) / length
  radius = F64(@storm.rain_radius_m)
  if aside.abs() >= radius { return none }

  half_chord = (radius * radius - aside * aside).sqrt()
  enters = max(along - half_chord, 0.0)
  leaves = min(along + half_chord, length)
  if enters < leaves { (enters, leaves) } else { none }
}

// Storms that start together stay in the order in which they were listed.
pub fn earliest_first(storms: [Storm]) -> List<Storm> {
  claim is_permutation(result, storms) and are_in_order(result)

  storms.sorted_by(storm => storm.start)
}

spec fn are_in_order(storms: [Storm]) -> Bool {
  every j in 0..storms.size {
    every i in 0..j { storms[i].start <= storms[j].start }
  }
}

// A season's storms. Only those under way are looked at, since a season may have thousands.
pub type Forecast {
  pub readonly daylight: Daylight,
  pub readonly storms: List<Storm>,
  // How many of the storms have started.
  started: Size = 0,
  under_way: List<Storm> = [],
  pub readonly minute: Int = 0,
}
  claim are_in_order(@storms) and @started <= @storms.size and @minute >= 0
  claim every id in @started..@storms.size { @storms[id].start >= @minute }
  claim @under_way == not_over(@storms[..@started], @minute - 1)

pub fn Forecast.new(storms: [Storm], daylight: Daylight) -> Forecast {
  claim result.storms == earliest_first(storms) and result.daylight == daylight
  claim result.minute == 0

  Forecast { daylight, storms: earliest_first(storms) }
}

// Returns the sky for the next minute, starting with minute 0.
pub fn Forecast.next(edit self) -> Sky {
  claim @storms == old @storms and @daylight == old @daylight and @minute == old @minute + 1

  // It's the sky that looking at every storm would give.
  claim identical(result, Sky(@storms, @daylight, old @minute))

  minute = @minute
  while @storms.get(@started) is some(storm) and storm.start <= minute {
    invariant @started <= @storms.size and @under_way == not_over(@storms[..@started], minute - 1)

    @under_way.push(storm)
    @started += 1
  }

  @minute += 1
  @under_way.retain(storm => minute - storm.start < storm.duration)
  proof ended_storms_stay_over(@storms[..@started], minute)
  proof only_storms_under_way_matter(@storms, @started, minute)
  Sky(@under_way, @daylight, minute)
}

spec fn not_over(storms: [Storm], minute: Int) -> [Storm] {
  storms.filter(storm => minute - storm.start < storm.duration)
}

proof fn ended_storms_stay_over(storms: [Storm], minute: Int) {
  claim not_over(not_over(storms, minute - 1), minute) == not_over(storms, minute)
}

proof fn only_storms_under_way_matter(storms: [Storm], started: Int, minute: Int) {
  require 0 <= started <= storms.size, 0 <= minute <= Int.max_value()
  require every i in started..storms.size { storms[i].start > minute }
  claim identical(
    not_over(storms[..started], minute).filter_map(storm => storm.cell_at(minute)),
    storms.filter_map(storm => storm.cell_at(minute)),
  )
}
