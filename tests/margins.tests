// Puts a link exactly at its margin, by a fade that's worked out in whole numbers. The result
// mustn't depend on how the library's own arithmetic happens to round.

import ../monsoon { simulate_season }
import ../src/equipment { LinkReport }
import ../src/radio { Mode }
import ../src/skies { point, storm_over }
import ../src/weather { Point, Storm }
import ./helpers { a, g, network, radio_with, season }

const minutes = 7

// The link has one mode.
fn link_under(storm: Storm, from: Point, to: Point, k: F64, margin_db: F64) -> LinkReport {
  var plan = network([:mains; 2], [(g, a)], [], radio_with([Mode { mbps: 10, margin_db }], k))
  plan.towers[g].place = from
  plan.towers[a].place = to
  simulate_season(plan, season(minutes, [storm])).links[0]
}

test "a link stands a fade of exactly its margin, and not a hundredth of a decibel more" (
  origin: (i16, i16),
  size: u8,
  rain: u8,
  k_thousandths: u8,
) {
  // Both are right triangles with whole sides. The cell is centered on the path, cuts it off
  // center, or only touches it.
  (east, north, step_m) = each((1, 0, 1), (3, 4, 5), (-12, 5, 13))
  (aside, half_chord, radius) = each((0, 5, 5), (3, 4, 5), (5, 0, 5))
  places = [(0, 0), (1500, aside * size), (2500, aside * size), (4000, 0)].map(
    ((along, left)) => point(
      i32(100 * Int(origin.0) + along * east - left * north),
      i32(100 * Int(origin.1) + along * north + left * east),
    )
  )

  cell = storm_over(places[1], u32(radius * size * step_m), rain)
  storm = Storm { ..cell, to: places[2], duration: minutes }
  k = 1 + Int(k_thousandths)
  fade_db = F64(k * rain * 2 * half_chord * size * step_m) / 1e6
  expect link_under(storm, places[0], places[3], F64(k) / 1e3, fade_db).faded_minutes == 0
  if fade_db >= 0.01 {
    expect link_under(storm, places[0], places[3], F64(k) / 1e3, fade_db - 0.01).faded_minutes
      == minutes
  }
}
