import ./skies { noon, noon_sky, point, six_to_six, storm_over }

fn stretches(storms: [Storm], from: Point, to: Point) -> List<(F64, Int)> {
  noon_sky(storms).rain_along(from, to).map(wet => (wet.length_m, wet.rain_mm_per_hour))
}

test "a storm rains on a place only while it drifts over it" {
  storm = Storm {
    ..storm_over(point(0), 1000, 30),
    start: 100,
    duration: 100,
    to: point(6000, 8000),
  }

  minute = each(0..300)
  expect Sky([storm], six_to_six, minute).rain_at(point(3000, 4000))
    == if 140 < minute < 160 { 30 } else { 0 }
}

test "a storm drifts in any direction, from wherever it starts" {
  (east, north) = (i32(each(-4000, 0, 4000)), i32(each(-8000, 0, 8000)))
  storm = Storm {
    ..storm_over(point(700, -300), 1, 30),
    duration: 100,
    to: point(700 + east, north - 300),
  }

  expect Sky([storm], six_to_six, 25).rain_at(point(700 + east / 4, north / 4 - 300)) == 30
}

test "a storm drifts steadily, however late it starts and however long it lasts" (
  start: u32,
  length: u16,
) {
  quarter_minutes = 1 + u32(length)
  storm = Storm {
    ..storm_over(point(0), 1, 30),
    start,
    duration: 4 * quarter_minutes,
    to: point(4000, -8000),
  }

  quarters = each(0..4)
  sky = Sky([storm], six_to_six, Int(start) + quarters * quarter_minutes)
  expect sky.rain_at(point(i32(1000 * quarters), i32(-2000 * quarters))) == 30
}

test "a storm lasts exactly its duration" {
  var forecast =
    Forecast([Storm { ..storm_over(point(0), 1, 9), start: 1, duration: 2 }], six_to_six)
  for rain in [0, 9, 9, 0] { expect forecast.next().rain_at(point(0)) == rain }
}

test "the sun follows half a sine wave each day" {
  day = each(0, 99) * 1440
  expect six_to_six.sun(day + each(0, 359, 1080)) == 0.0
  expect (six_to_six.sun(day + 480) - 0.5).abs() < 0.01
  expect six_to_six.sun(day + noon) > 0.999
}

test "a day of any length is brightest in its middle, and has 2/π of full sun in all" {
  (sunrise, sunset) = each((0, 1440), (300, 1140), (600, 700))
  daylight = Daylight { sunrise: u32(sunrise), sunset: u32(sunset) }
  expect daylight.sun((sunrise + sunset) / 2) > 0.999

  var total = 0.0
  for minute in 0..1440 { total += daylight.sun(minute) }
  expect (total - F64(sunset - sunrise) * 2.0 / pi).abs() < 0.01
}

test "rain that falls beyond its cloud gives no shade" {
  sky = noon_sky([Storm { ..storm_over(point(0), 5000, 30), cloud_radius_m: 1000 }])
  expect sky.rain_at(point(2000)) == 30
  expect sky.sunlight_at(point(2000)) == noon_sky([]).sunlight_at(point(2000))
}

test "each cloud blocks its share of the light, even beyond its rain" {
  storm = Storm { ..storm_over(point(0), 1000, 30), cloud_radius_m: 5000, shade_percent: 75 }
  sky = noon_sky([storm, storm])
  expect sky.rain_at(point(2000)) == 0
  expect sky.sunlight_at(point(2000)) == sky.sunlight_at(point(5000)) / 16.0
}

// Its sizes are in tens of meters.
data DrawnCell { east: i8, north: i8, rain_radius: u8, rain: u8, cloud_radius: u8, shade: Percent }

fn DrawnCell.storm(self) -> Storm {
  Storm {
    ..storm_over(point(i32(@east) * 10, i32(@north) * 10), u32(@rain_radius) * 10, @rain),
    cloud_radius_m: u32(@cloud_radius) * 10,
    shade_percent: @shade,
  }
}

test "a place gets the rain and the shade of every cell that's over it" (cells: List<DrawnCell>) {
  place = point(70, -30)
  var rain = 0, light = noon_sky([]).sunlight_at(place)
  for cell in cells {
    distance_squared = (Int(cell.east) - 7).pow(2) + (Int(cell.north) + 3).pow(2)
    if distance_squared < Int(cell.rain_radius).pow(2) { rain += cell.rain }
    if distance_squared < Int(cell.cloud_radius).pow(2) { light -= light * F64(cell.shade) / 100.0 }
  }

  sky = noon_sky(cells.map(cell => cell.storm()))
  expect sky.rain_at(place) == rain
  expect (sky.sunlight_at(place) - light).abs() < 1e-12
}

test "a path is wet only where it cuts through a cell" {
  (from, to) = (point(0), point(10_000))
  expect stretches([storm_over(point(5000, each(300, -300)), 500, 20)], from, to) == [(800.0, 20)]
  expect stretches([storm_over(point(-200), 500, 20)], from, to) == [(300.0, 20)]
  expect stretches([storm_over(point(0), 99_000, 20)], from, to) == [(10_000.0, 20)]
  expect stretches(
    [
      storm_over(
        each(point(5000, 500), point(5000, -900), point(5000, 900), point(10_500)),
        500,
        20,
      ),
    ],
    from,
    to,
  ).is_empty()
  expect stretches([storm_over(from, 500, 20)], from, from).is_empty()
}

test "rain adds up where cells overlap" {
  storms = [storm_over(point(3000, 4000), 2000, 10), storm_over(point(3000, 4000), 500, 70)]
  expect stretches(storms, point(0), point(6000, 8000))
    == [(1500.0, 10), (1000.0, 80), (1500.0, 10)]
}

test "the rain along a path agrees with a gauge at every 5 m" (cells: List<DrawnCell>) {
  sky = noon_sky(cells.map(cell => cell.storm()))
  var gauged = 0, exact = 0.0
  for step in -200..200 {
    gauged += 5 * sky.rain_at(point(i32(3 * step), i32(-4 * step)))
  }

  for wet in sky.rain_along(point(-600, 800), point(600, -800)) {
    exact += wet.length_m * F64(wet.rain_mm_per_hour)
  }

  // The gauges can be off by one gap for each cell.
  expect (exact - F64(gauged)).abs() <= 5.001 * F64(cells.sum(cell => Int(cell.rain)))
}

test "a forecast finds the storms under way, in whatever order they're listed" (
  times: List<(u8, u8)>,
) {
  storms = times.map(((start, duration)) => Storm { ..storm_over(point(0), 1, 1), start, duration })
  var forecast = Forecast(storms, six_to_six)
  for minute in 0..300 {
    expect forecast.next().rain_at(point(0))
      == times.count(((start, duration)) => start <= minute < Int(start) + duration)
  }
}
