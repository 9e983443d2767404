// Closes a trail when heavy rain falls on one of its crossings, and reopens it later.

import ./weather { Minutes, Point, Sky }

// A ford or a slope on a trail that rain can make impassable.
pub data Crossing {
  place: Point,
  // It's closed by rain that's at least this heavy.
  closes_at_mm_per_hour: u32,
  // How long it stays closed after that rain eases.
  drain_minutes: Minutes,
} where closes_at_mm_per_hour >= 1

// The way from the technician's base to one tower. With no crossings, it never closes.
pub data Trail { walk_minutes: Minutes, crossings: List<Crossing> }

// What the technician needs to know about a trail.
pub data Access { walk_minutes: Minutes, opens_at: Int = 0 }

pub fn Access.is_open(self, minute: Int) -> Bool { minute >= @opens_at }

pub spec fn Crossing.is_flooded(self, sky: Sky) -> Bool {
  sky.exact_rain_at(@place) >= @closes_at_mm_per_hour
}

// Says that this is the trail `before`, after one minute's rain. It's closed until every crossing
// has drained, and for no longer.
pub spec fn Access.follows(
  self,
  before: Access,
  crossings: [Crossing],
  sky: Sky,
  minute: Int,
) -> Bool {
  @walk_minutes == before.walk_minutes
    and @opens_at >= before.opens_at
    and (every crossing in crossings {
      if crossing.is_flooded(sky) { @opens_at > minute + crossing.drain_minutes }
    })
    and (@opens_at == before.opens_at or any crossing in crossings {
      crossing.is_flooded(sky) and @opens_at == minute + crossing.drain_minutes + 1
    })
}

// Applies one minute's rain.
pub fn Access.soak(edit self, crossings: [Crossing], sky: Sky, minute: Minutes) {
  claim @follows(old self, crossings, sky, minute)

  for crossing in crossings {
    if sky.rain_at(crossing.place) >= crossing.closes_at_mm_per_hour {
      @opens_at = max(@opens_at, Int(minute) + 1 + crossing.drain_minutes)
    }
  }
}
