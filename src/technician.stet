// Walks the cooperative's one technician out to broken equipment and home again.

import ./routing { TowerId }
import ./trails { Access }

// A breakdown that hasn't been repaired. `id` is its position in the season's list.
pub data Job { id: Size, tower: TowerId, minutes_left: Int }

// The technician is on this tower's trail, `distance` minutes' walk from the base.
pub data Trip { tower: TowerId, distance: Int }

// With no trip, the technician is at the base.
pub type Technician { pub readonly trip: Trip? }

pub fn Technician.new() -> Technician { Technician { trip: none } }

pub spec fn Technician.distance_toward(self, tower: Int) -> Int {
  if @trip is some(trip) and trip.tower == tower { trip.distance } else { 0 }
}

// A tower may be at the base, but a technician who's out on another trail isn't there.
pub spec fn Technician.is_at(self, tower: Int, trails: [Access]) -> Bool {
  trails.get(tower) is some(trail)
    and @distance_toward(tower) == trail.walk_minutes
    and (@trip is not some(trip) or trip.tower == tower or trip.distance == 0)
}

// Says that the technician only moved on an open trail, and at walking pace.
pub spec fn Technician.walked_safely(
  self,
  before: Technician,
  trails: [Access],
  minute: Int,
) -> Bool {
  every tower, trail in trails {
    moved = (@distance_toward(tower) - before.distance_toward(tower)).abs()
    moved <= if minute < trail.opens_at { 0 } else { 1 }
  }
}

// Says that the technician spent a minute on the trip to `tower`, where there was work to do before
// that minute if `had_work`, and after it if `has_work`.
pub spec fn Technician.went_on(
  self,
  before: Technician,
  tower: Int,
  trails: [Access],
  minute: Int,
  had_work: Bool,
  has_work: Bool,
) -> Bool {
  trail = trails.get(tower) else return false
  stays = minute < trail.opens_at or (had_work and before.is_at(tower, trails))
  distance = before.distance_toward(tower) + if stays { 0 } else if had_work { 1 } else { -1 }
  if distance == 0 and not has_work {
    @trip is none
  } else {
    @trip is some(trip) and trip.tower == tower and trip.distance == distance
  }
}

// Returns the tower of the trip that's under way, or else of the first job whose trail is open.
pub spec fn Technician.destination(self, jobs: [Job], trails: [Access], minute: Int) -> Int? {
  if @trip is some(trip) { return trip.tower }
  job = try jobs.first_where(
    job => trails.get(job.tower) is some(trail) and minute >= trail.opens_at
  )
  job.tower
}

pub spec fn has_job_at(jobs: [Job], tower: Int) -> Bool {
  any job in jobs { job.tower == tower and job.minutes_left > 0 }
}

// Spends one minute of daylight walking, working or waiting. The jobs are listed oldest first.
// Returns the position of the job that was worked on, if any.
pub fn Technician.step(edit self, edit jobs: [Job], trails: [Access], minute: Int) -> Size? {
  // **Safe trails.**
  claim @walked_safely(old self, trails, minute)

  // Nothing is repaired from afar, or faster than the clock.
  claim every at, job in old jobs {
    if result == at {
      jobs[at].id == job.id
        and jobs[at].tower == job.tower
        and jobs[at].minutes_left == job.minutes_left - 1
        and (old self).is_at(job.tower, trails)
        and @is_at(job.tower, trails)
    } else {
      jobs[at] == job
    }
  }

  // No minute is wasted.
  claim if (old self).destination(old jobs, trails, minute) is some(tower) {
    @went_on(old self, tower, trails, minute, has_job_at(old jobs, tower), has_job_at(jobs, tower))
      and if (old self).is_at(tower, trails) {
        result == (old jobs).find_where(job => job.tower == tower and job.minutes_left > 0)
      } else {
        result is none
      }
  } else {
    @trip is none and result is none
  }

  var trip = @trip else next_trip(jobs, trails, minute) else return none
  trail = trails[trip.tower]
  var worked_on: Size? = none
  if next_job(jobs, trip.tower) is some(at) {
    if trip.distance == trail.walk_minutes {
      jobs[at].minutes_left -= 1
      worked_on = at
    } else if trail.is_open(minute) {
      trip.distance += 1
    }
  } else if trail.is_open(minute) {
    trip.distance -= 1
  }

  is_over = trip.distance == 0 and next_job(jobs, trip.tower) is none
  @trip = if is_over { none } else { trip }
  worked_on
}

// A closed trail mustn't hold up the repairs that can be reached.
fn next_trip(jobs: [Job], trails: [Access], minute: Int) -> Trip? {
  job = try jobs.first_where(job => trails[job.tower].is_open(minute))
  Trip { tower: job.tower, distance: 0 }
}

fn next_job(jobs: [Job], tower: TowerId) -> Size? {
  jobs.find_where(job => job.tower == tower and job.minutes_left > 0)
}
