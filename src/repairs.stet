// Breaks equipment at the times that the planner gave, and follows each repair to its end.

part repairs_rules, repairs_proof

import ./routing { LinkId, TowerId }
import ./technician { Job, Technician, has_job_at }
import ./trails { Access }
import ./weather { Minutes }

// What breaks: a whole tower, or just its radio for one link.
pub type Part = whole_tower | radio(LinkId)

pub data Breakdown {
  minute: Minutes,
  // Where the technician has to go.
  tower: TowerId,
  part: Part,
  // How long the repair takes, once the technician is there.
  work_minutes: Minutes,
} where work_minutes >= 1

// What became of one breakdown.
pub data RepairReport {
  // When the work ended, or none if the season ended first.
  repaired_at: Int? = none,
  // The minutes for which the equipment was broken while its trail was closed.
  closed_trail_minutes: Int = 0,
}

pub type Repairs {
  pub readonly breakdowns: List<Breakdown>,
  // The ids of the breakdowns that are still to come.
  latest_first: List<Size>,
  jobs: List<Job>,
  pub readonly technician: Technician,
  pub readonly reports: List<RepairReport>,
  // The minute that's about to pass.
  pub readonly minute: ProofOnly<Int>,
  // The minutes of work that each breakdown still needs.
  pub readonly work_left: ProofOnly<List<Int>>,
}
  claim @reports.size == @breakdowns.size and @work_left.size == @breakdowns.size
  claim are_to_come(@latest_first, @breakdowns, @work_left, @minute)
  claim is_queue(@jobs, @breakdowns, @work_left, @minute)
  claim every job in @jobs { job.minutes_left > 0 }

pub fn Repairs.new(breakdowns: [Breakdown]) -> Repairs {
  claim result.starts_with(breakdowns)

  ids = List.filled_by(breakdowns.size, id => Size(id))
  Repairs {
    breakdowns,
    latest_first: ids.sorted_by(id => breakdowns[id].minute).reversed(),
    jobs: [],
    technician: Technician(),
    reports: List.filled(breakdowns.size, RepairReport {}),
    minute: proof_only(0),
    work_left: proof_only(breakdowns.map(breakdown => Int(breakdown.work_minutes))),
  }
}

// Which of a broken link's two radios are at fault.
pub type BrokenRadios = only_at(TowerId) | both

// The equipment that's broken during one minute.
pub data Damage { towers: Set<TowerId> = Set(), links: Map<LinkId, BrokenRadios> = Map() }

// Says whether a link would still be broken if the radio at `tower` worked.
pub fn Damage.is_far_radio_broken(self, link: LinkId, tower: TowerId) -> Bool {
  @links.get(link) is some(radios) and radios != :only_at(tower)
}

// Says that this is what's broken during the minute that `repairs` is about to pass.
pub spec fn Damage.is_of(self, repairs: Repairs) -> Bool {
  (every tower: TowerId { @towers.has(tower) == repairs.is_tower_broken(tower) })
    and (every link: LinkId { @links.has(link) == repairs.is_link_broken(link) })
    and (every link: LinkId {
      every tower: TowerId {
        @is_far_radio_broken(link, tower) == repairs.is_far_radio_broken(link, tower)
      }
    })
}

// Passes one minute, and returns what was broken during it.
pub fn Repairs.step(edit self, trails: [Access], minute: Minutes, is_day: Bool) -> Damage {
  proved require minute == @minute
  claim @follows(old self, trails, is_day)
  claim result.is_of(old self)

  add_jobs(edit @jobs, edit @latest_first, @breakdowns, minute, @work_left)
  spec queue = @jobs
  worked_on = if is_day { @technician.step(edit @jobs, trails, minute) } else { none }
  @work_left = proof_only(
    if worked_on is some(at) {
      @work_left.with_item_at(@jobs[at].id, @jobs[at].minutes_left)
    } else {
      @work_left
    }
  )

  proof {
    destination_is_right(old self, queue, trails)
    if (old self).technician.destination(queue, trails, minute) is some(tower) {
      first_job_is_oldest(old self, queue, tower)
      prove has_job_at(@jobs, tower) == (old self).has_work_at(tower, @work_left)
    }
  }

  damage = damage_from(@jobs, @breakdowns)
  update_reports(edit @reports, @jobs, trails, minute)
  @jobs.retain(job => job.minutes_left > 0)
  @minute = proof_only(minute + 1)
  prove if is_day and (old self).technician.destination(queue, trails, minute) is some(tower) {
    0 <= tower < trails.size and @made_trip(old self, tower, trails)
  }

  damage
}

// Adds a job for each of this minute's breakdowns.
fn add_jobs(
  edit jobs: List<Job>,
  edit latest_first: List<Size>,
  breakdowns: [Breakdown],
  minute: Minutes,
  work_left: ProofOnly<List<Int>>,
) {
  proved require are_to_come(latest_first, breakdowns, work_left, minute)
  proved require is_queue(jobs, breakdowns, work_left, minute)
  proved require every job in jobs { job.minutes_left > 0 }
  claim are_to_come(latest_first, breakdowns, work_left, minute + 1)
  claim is_queue(jobs, breakdowns, work_left, minute + 1)
  claim every job in jobs { job.minutes_left > 0 }

  while latest_first.last() is some(id) and breakdowns[id].minute <= minute {
    invariant every job in jobs {
      every other in latest_first { is_older(breakdowns, job.id, other) }
    }

    invariant every other in 0..breakdowns.size {
      if work_left[other] > 0 { latest_first.has(other) or has_job_for(jobs, other) }
    }

    jobs.push(Job { id, tower: breakdowns[id].tower, minutes_left: breakdowns[id].work_minutes })
    _ = latest_first.pop()
  }
}

fn damage_from(jobs: [Job], breakdowns: [Breakdown]) -> Damage {
  proved require every job in jobs { job.id < breakdowns.size }
  claim every tower: TowerId {
    result.towers.has(tower) == any job in jobs {
      job.tower == tower and breakdowns[job.id].part is :whole_tower
    }
  }

  claim every link: LinkId {
    result.links.has(link) == any job in jobs { breakdowns[job.id].part == :radio(link) }
  }

  claim every link: LinkId {
    every tower: TowerId {
      result.is_far_radio_broken(link, tower) == any job in jobs {
        breakdowns[job.id].part == :radio(link) and job.tower != tower
      }
    }
  }

  var damage = Damage {}
  for job in jobs {
    match breakdowns[job.id].part {
      :whole_tower => _ = damage.towers.add(job.tower)
      :radio(link) => {
        edit radios = damage.links.get_or_insert(link, :only_at(job.tower))
        if radios != :only_at(job.tower) { radios = :both }
      }
    }
  }

  damage
}

fn update_reports(edit reports: [RepairReport], jobs: [Job], trails: [Access], minute: Minutes) {
  proved require every job in jobs { job.id < reports.size }
  proved require every j in 0..jobs.size {
    every i in 0..j { jobs[i].id != jobs[j].id }
  }

  claim every id in 0..reports.size { has_job_for(jobs, id) or reports[id] == (old reports)[id] }
  claim every job in jobs {
    reports[job.id].follows(
      (old reports)[job.id],
      is_open(trails, job.tower, minute),
      job.minutes_left,
      minute,
    )
  }

  for at, job in jobs {
    invariant every id in 0..reports.size {
      has_job_for(jobs[..at], id) or reports[id] == (old reports)[id]
    }

    edit report = reports[job.id]
    if not trails[job.tower].is_open(minute) { report.closed_trail_minutes += 1 }
    if job.minutes_left == 0 { report.repaired_at = Int(minute) + 1 }
  }
}
