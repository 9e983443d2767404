// Tallies how each tower and link fared, so that the planner also sees what only just held up.

import ./routing { LinkState, TowerState }

pub data TowerReport {
  // The minutes outside its timer's hours for which it was off, waiting for its recovery charge.
  flat_minutes: Int = 0,
  broken_minutes: Int = 0,
  // The minutes of its timer's hours for which it wasn't broken.
  asleep_minutes: Int = 0,
  // This is none for a tower on the mains.
  lowest_charge_wh: F64?,
}

pub spec fn TowerReport.follows(self, before: TowerReport, state: TowerState) -> Bool {
  @flat_minutes == before.flat_minutes + Int(state is :flat)
    and @broken_minutes == before.broken_minutes + Int(state is :broken)
    and @asleep_minutes == before.asleep_minutes + Int(state is :asleep)
}

pub fn TowerReport.record(edit self, state: TowerState, charge_wh: F64?) {
  match state {
    :powered => {}
    :flat => @flat_minutes += 1
    :broken => @broken_minutes += 1
    :asleep => @asleep_minutes += 1
  }

  if charge_wh is some(charge) and @lowest_charge_wh is some(lowest) and charge < lowest {
    @lowest_charge_wh = charge
  }
}

pub data LinkReport {
  // The minutes for which it worked, but more slowly than in dry weather.
  slowed_minutes: Int = 0,
  // The minutes for which rain put it down.
  faded_minutes: Int = 0,
  broken_minutes: Int = 0,
  // The most that rain faded its path, even while it was broken.
  deepest_fade_db: F64 = 0.0,
}

pub spec fn LinkReport.follows(self, before: LinkReport, state: LinkState) -> Bool {
  @faded_minutes == before.faded_minutes + Int(state is :faded)
    and @broken_minutes == before.broken_minutes + Int(state is :broken)
}

pub fn LinkReport.record(edit self, state: LinkState, when_dry: LinkState, fade_db: F64) {
  match state {
    :working(_) => if state != when_dry { @slowed_minutes += 1 }
    :faded => @faded_minutes += 1
    :broken => @broken_minutes += 1
  }

  @deepest_fade_db = max(@deepest_fade_db, fade_db)
}
