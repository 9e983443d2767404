// What one minute of repairs must do, in terms of the breakdowns and the work that each still
// needs.

part of repairs

pub spec fn Repairs.starts_with(self, breakdowns: [Breakdown]) -> Bool {
  @breakdowns == breakdowns
    and @minute == 0
    and @technician.trip is none
    and (every id, breakdown in breakdowns {
      @work_left.get(id) is some(left)
        and left == breakdown.work_minutes
        and @reports.get(id) == RepairReport {}
    })
}

// Says that these are the repairs `before`, exactly one minute later.
pub spec fn Repairs.follows(self, before: Repairs, trails: [Access], is_day: Bool) -> Bool {
  @breakdowns == before.breakdowns
    and @minute == before.minute + 1
    and @is_safe_after(before, trails)
    and @does_duty_after(before, trails, is_day)
    and @reports_after(before, trails)
}

// Says that a breakdown has happened by the minute that's about to pass, and isn't repaired.
pub spec fn Repairs.is_waiting(self, id: Int) -> Bool {
  0 <= id < @breakdowns.size and @breakdowns[id].minute <= @minute and @work_left[id] > 0
}

pub spec fn Repairs.is_tower_broken(self, tower: Int) -> Bool {
  any id, breakdown in @breakdowns {
    @is_waiting(id) and breakdown.tower == tower and breakdown.part is :whole_tower
  }
}

pub spec fn Repairs.is_link_broken(self, link: Int) -> Bool {
  any id, breakdown in @breakdowns {
    @is_waiting(id) and breakdown.part is :radio(broken) and broken == link
  }
}

// Says that one of a link's radios is broken, other than the one at `tower`.
pub spec fn Repairs.is_far_radio_broken(self, link: Int, tower: Int) -> Bool {
  any id, breakdown in @breakdowns {
    @is_waiting(id)
      and breakdown.part is :radio(broken)
      and broken == link
      and breakdown.tower != tower
  }
}

// **Safe trails.** Nobody walks a closed trail, and nothing is repaired from afar or faster than
// the clock.
spec fn Repairs.is_safe_after(self, before: Repairs, trails: [Access]) -> Bool {
  @technician.walked_safely(before.technician, trails, before.minute)
    and (every id, breakdown in before.breakdowns {
      @work_left.get(id) is some(left)
        and (left == before.work_left[id]
          or (left == before.work_left[id] - 1
            and before.is_waiting(id)
            and before.technician.is_at(breakdown.tower, trails)
            and @technician.is_at(breakdown.tower, trails)))
    })
}

// Says that the technician spent the minute on the right trip, or else had nothing to do.
spec fn Repairs.does_duty_after(self, before: Repairs, trails: [Access], is_day: Bool) -> Bool {
  if is_day and before.can_make_trip(trails) {
    any tower in 0..trails.size {
      before.is_destination(tower, trails) and @made_trip(before, tower, trails)
    }
  } else {
    @technician == before.technician and @work_left == before.work_left
  }
}

spec fn Repairs.can_make_trip(self, trails: [Access]) -> Bool {
  @technician.trip is not none or any id in 0..@breakdowns.size { @is_reachable(id, trails) }
}

spec fn Repairs.is_reachable(self, id: Int, trails: [Access]) -> Bool {
  @is_waiting(id) and is_open(trails, @breakdowns[id].tower, @minute)
}

// A trip that's under way goes on, and a new one is for the oldest breakdown whose trail is open.
spec fn Repairs.is_destination(self, tower: Int, trails: [Access]) -> Bool {
  if @technician.trip is some(trip) { return trip.tower == tower }
  any id, breakdown in @breakdowns {
    breakdown.tower == tower and @is_reachable(id, trails) and every other in 0..@breakdowns.size {
      if @is_reachable(other, trails) { not is_older(@breakdowns, other, id) }
    }
  }
}

// The technician walks to the tower, works on its oldest breakdown, or walks home.
spec fn Repairs.made_trip(self, before: Repairs, tower: Int, trails: [Access]) -> Bool {
  had_work = before.has_work_at(tower, before.work_left)
  has_work = before.has_work_at(tower, @work_left)
  @technician.went_on(before.technician, tower, trails, before.minute, had_work, has_work)
    and every id, left in before.work_left {
      is_worked_on = before.technician.is_at(tower, trails) and before.is_oldest_at(id, tower)
      @work_left.get(id) == left - Int(is_worked_on)
    }
}

spec fn Repairs.is_waiting_at(self, id: Int, tower: Int) -> Bool {
  @is_waiting(id) and @breakdowns[id].tower == tower
}

spec fn Repairs.has_work_at(self, tower: Int, work_left: [Int]) -> Bool {
  any id, left in work_left { @is_waiting_at(id, tower) and left > 0 }
}

spec fn Repairs.is_oldest_at(self, id: Int, tower: Int) -> Bool {
  @is_waiting_at(id, tower) and every other in 0..@breakdowns.size {
    if @is_waiting_at(other, tower) { not is_older(@breakdowns, other, id) }
  }
}

// Of two breakdowns in the same minute, the one that's listed first counts as the older.
spec fn is_older(breakdowns: [Breakdown], a: Int, b: Int) -> Bool {
  breakdowns.get(a) is some(first)
    and breakdowns.get(b) is some(second)
    and (first.minute < second.minute or (first.minute == second.minute and a < b))
}

spec fn is_open(trails: [Access], tower: Int, minute: Int) -> Bool {
  trails.get(tower) is some(trail) and minute >= trail.opens_at
}

// Says that the minute was entered in the report of each breakdown that was waiting, and no other.
spec fn Repairs.reports_after(self, before: Repairs, trails: [Access]) -> Bool {
  @reports.size == before.reports.size and every id, report in @reports {
    if before.is_waiting(id) {
      was_open = is_open(trails, before.breakdowns[id].tower, before.minute)
      report.follows(before.reports[id], was_open, @work_left[id], before.minute)
    } else {
      report == before.reports[id]
    }
  }
}

spec fn RepairReport.follows(
  self,
  before: RepairReport,
  was_open: Bool,
  work_left: Int,
  minute: Int,
) -> Bool {
  @closed_trail_minutes == before.closed_trail_minutes + Int(not was_open)
    and if work_left == 0 {
      @repaired_at is some(end) and end == minute + 1
    } else {
      @repaired_at == before.repaired_at
    }
}
