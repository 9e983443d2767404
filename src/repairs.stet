// Breaks equipment at the times that the planner gave, and follows each repair to its end.

import ./routing { LinkId, TowerId }
import ./technician { Job, Technician }
import ./trails { Access }
import ./weather { Minutes }

// What breaks: a whole tower, or just its radio for one link.
pub type Part = whole_tower | radio(LinkId)

pub data Breakdown {
  minute: Minutes,
  // Where the technician has to go.
  tower: TowerId,
  part: Part,
  // How long the repair takes, once the technician is there.
  work_minutes: Minutes,
} where work_minutes >= 1

// What became of one breakdown.
pub data RepairReport {
  // When the work ended, or none if the season ended first.
  repaired_at: Int? = none,
  // The minutes for which the equipment was broken while its trail was closed.
  closed_trail_minutes: Int = 0,
}

pub type Repairs {
  breakdowns: List<Breakdown>,
  // The ids of the breakdowns that are still to come.
  latest_first: List<Size>,
  jobs: List<Job>,
  technician: Technician,
  pub readonly reports: List<RepairReport>,
}

pub fn Repairs.new(breakdowns: [Breakdown]) -> Repairs {
  ids = List.filled_by(breakdowns.size, id => Size(id))
  Repairs {
    breakdowns,
    latest_first: ids.sorted_by(id => breakdowns[id].minute).reversed(),
    jobs: [],
    technician: Technician(),
    reports: List.filled(breakdowns.size, RepairReport {}),
  }
}

// The equipment that's broken during one minute.
pub data Damage { towers: Set<TowerId> = Set(), links: Set<LinkId> = Set() }

// Passes one minute, and returns what was broken during it.
pub fn Repairs.step(edit self, trails: [Access], minute: Minutes, is_day: Bool) -> Damage {
  while @latest_first.last() is some(id) and @breakdowns[id].minute <= minute {
    @jobs.push(Job { id, tower: @breakdowns[id].tower, minutes_left: @breakdowns[id].work_minutes })
    _ = @latest_first.pop()
  }

  if is_day { _ = @technician.step(edit @jobs, trails, minute) }

  var damage = Damage {}
  for job in @jobs {
    _ = match @breakdowns[job.id].part {
      :whole_tower => damage.towers.add(job.tower)
      :radio(link) => damage.links.add(link)
    }

    edit report = @reports[job.id]
    if not trails[job.tower].is_open(minute) { report.closed_trail_minutes += 1 }
    if job.minutes_left == 0 { report.repaired_at = Int(minute) + 1 }
  }

  @jobs.retain(job => job.minutes_left > 0)
  damage
}
