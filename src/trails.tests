import ./skies { noon_sky, point, storm_over }

const ford = Crossing { place: point(0), closes_at_mm_per_hour: 20, drain_minutes: 60 }
const slide = Crossing { place: point(5000), closes_at_mm_per_hour: 50, drain_minutes: 1000 }

fn Access.rain_on(edit self, crossing: Crossing, rain: u32, minute: Minutes) {
  @soak([ford, slide], noon_sky([storm_over(crossing.place, 100, rain)]), minute)
}

test "light rain leaves a trail open" {
  var access = Access { walk_minutes: 90 }
  access.rain_on(ford, 19, 10)
  expect access.is_open(10)
}

test "a trail is closed until its crossing has drained after the last heavy rain" {
  var access = Access { walk_minutes: 90 }
  access.rain_on(ford, 20, 10)
  expect not access.is_open(each(10, 70)) and access.is_open(71)
  access.rain_on(ford, 20, 30)
  expect not access.is_open(90) and access.is_open(91)
}

test "a ford that drains quickly doesn't clear a landslide" {
  var access = Access { walk_minutes: 90 }
  access.rain_on(slide, 50, 0)
  access.rain_on(ford, 50, 10)
  expect access.opens_at == 1001
}
