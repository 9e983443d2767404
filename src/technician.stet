// Walks the cooperative's one technician out to broken equipment and home again.

import ./routing { TowerId }
import ./trails { Access }

// A breakdown that hasn't been repaired. `id` is its position in the season's list.
pub data Job { id: Size, tower: TowerId, minutes_left: Int }

// The technician is on this tower's trail, `distance` minutes' walk from the base.
data Trip { tower: TowerId, distance: Int }

// With no trip, the technician is at the base.
pub type Technician { trip: Trip? }

pub fn Technician.new() -> Technician { Technician { trip: none } }

spec fn Technician.distance_toward(self, tower: Int) -> Int {
  if @trip is some(trip) and trip.tower == tower { trip.distance } else { 0 }
}

// Spends one minute of daylight walking, working or waiting. The jobs are listed oldest first.
pub fn Technician.step(edit self, edit jobs: [Job], trails: [Access], minute: Int) {
  // **Safe trails.** The technician only moves on an open trail, and at walking pace.
  claim every tower, trail in trails {
    moved = (@distance_toward(tower) - (old self).distance_toward(tower)).abs()
    moved <= if minute < trail.opens_at { 0 } else { 1 }
  }

  // Nothing is repaired from afar, or faster than the clock.
  claim every at, job in old jobs {
    jobs[at] == job
      or (jobs[at].minutes_left == job.minutes_left - 1
        and (old self).distance_toward(job.tower) == trails[job.tower].walk_minutes)
  }

  var trip = @trip else next_trip(jobs, trails, minute) else return
  trail = trails[trip.tower]
  if next_job(jobs, trip.tower) is some(at) {
    if trip.distance == trail.walk_minutes {
      jobs[at].minutes_left -= 1
    } else if trail.is_open(minute) {
      trip.distance += 1
    }
  } else if trail.is_open(minute) {
    trip.distance -= 1
  }

  is_over = trip.distance == 0 and next_job(jobs, trip.tower) is none
  @trip = if is_over { none } else { trip }
}

// A closed trail mustn't hold up the repairs that can be reached.
fn next_trip(jobs: [Job], trails: [Access], minute: Int) -> Trip? {
  job = try jobs.first_where(job => trails[job.tower].is_open(minute))
  Trip { tower: job.tower, distance: 0 }
}

fn next_job(jobs: [Job], tower: TowerId) -> Size? {
  jobs.find_where(job => job.tower == tower and job.minutes_left > 0)
}
