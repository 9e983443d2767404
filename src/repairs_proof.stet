// Why the technician's list of jobs is exactly the breakdowns that are waiting, oldest first.

part of repairs

// Says that `latest_first` lists the breakdowns from `minute` on, and that none has been worked on.
spec fn are_to_come(
  latest_first: [Size],
  breakdowns: [Breakdown],
  work_left: [Int],
  minute: Int,
) -> Bool {
  work_left.size == breakdowns.size
    and (every id in latest_first {
      id < breakdowns.size
        and breakdowns[id].minute >= minute
        and work_left[id] == breakdowns[id].work_minutes
    })
    and (every id, breakdown in breakdowns {
      breakdown.minute < minute or any listed in latest_first { listed == id }
    })
    and (every j in 0..latest_first.size {
      every i in 0..j { is_older(breakdowns, latest_first[j], latest_first[i]) }
    })
}

// Says that each job is for a breakdown from before `minute`, and that they're oldest first.
spec fn are_jobs(jobs: [Job], breakdowns: [Breakdown], work_left: [Int], minute: Int) -> Bool {
  work_left.size == breakdowns.size
    and (every job in jobs {
      job.id < breakdowns.size
        and breakdowns[job.id].minute < minute
        and job.tower == breakdowns[job.id].tower
        and job.minutes_left == work_left[job.id]
    })
    and (every j in 0..jobs.size {
      every i in 0..j { is_older(breakdowns, jobs[i].id, jobs[j].id) }
    })
}

// Says that, and that no breakdown from before `minute` has been forgotten.
spec fn is_queue(jobs: [Job], breakdowns: [Breakdown], work_left: [Int], minute: Int) -> Bool {
  are_jobs(jobs, breakdowns, work_left, minute) and every id, breakdown in breakdowns {
    if breakdown.minute < minute and work_left[id] > 0 { has_job_for(jobs, id) }
  }
}

spec fn has_job_for(jobs: [Job], id: Int) -> Bool {
  any job in jobs { job.id == id }
}

proof fn destination_is_right(repairs: Repairs, jobs: [Job], trails: [Access]) {
  require is_queue(jobs, repairs.breakdowns, repairs.work_left, repairs.minute + 1)
  require every job in jobs { job.minutes_left > 0 }
  claim if repairs.technician.destination(jobs, trails, repairs.minute) is some(tower) {
    repairs.can_make_trip(trails) and repairs.is_destination(tower, trails)
  } else {
    not repairs.can_make_trip(trails)
  }
}

proof fn first_job_is_oldest(repairs: Repairs, jobs: [Job], tower: Int) {
  require is_queue(jobs, repairs.breakdowns, repairs.work_left, repairs.minute + 1)
  require every job in jobs { job.minutes_left > 0 }

  spec first = jobs.find_where(job => job.tower == tower and job.minutes_left > 0)
  claim has_job_at(jobs, tower) == repairs.has_work_at(tower, repairs.work_left)
  claim every id in 0..repairs.breakdowns.size {
    repairs.is_oldest_at(id, tower) == (first is some(at) and jobs[at].id == id)
  }
}

// Says that the same things are broken, and that the technician is as far along with them.
pub spec fn Repairs.matches(self, other: Repairs) -> Bool {
  @breakdowns == other.breakdowns
    and @minute == other.minute
    and @technician == other.technician
    and @work_left == other.work_left
}

// The rules leave the technician no choice.
pub proof fn repairs_keep_matching(
  a: Repairs,
  a_before: Repairs,
  b: Repairs,
  b_before: Repairs,
  trails: [Access],
  is_day: Bool,
) {
  require a_before.matches(b_before)
  require a.follows(a_before, trails, is_day), b.follows(b_before, trails, is_day)
  claim a.matches(b)

  prove a_before.can_make_trip(trails) == b_before.can_make_trip(trails)
  prove every one in 0..trails.size {
    every other in 0..trails.size {
      if a_before.is_destination(one, trails) and b_before.is_destination(other, trails) {
        one == other
      }
    }
  }

  prove every tower in 0..trails.size {
    if a.made_trip(a_before, tower, trails) and b.made_trip(b_before, tower, trails) {
      a.work_left == b.work_left and a.technician == b.technician
    }
  } by {
    prove every id in 0..a.work_left.size {
      a_before.is_oldest_at(id, tower) == b_before.is_oldest_at(id, tower)
    }

    prove a.work_left == b.work_left
  }
}
