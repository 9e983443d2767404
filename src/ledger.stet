// Keeps one village's account of the minutes that it lost, and of what was responsible.

import ./routing { Cause }

// A stretch without service that has one cause, from minute `start` until just before minute `end`.
pub data Outage { start: Int, end: Int, cause: Cause }

// All the minutes that a village lost to one cause.
pub data Loss { cause: Cause, minutes: Int }

// How a village fared during a season.
pub data VillageReport {
  // The minutes without service.
  lost_minutes: Int,
  // The same minutes by their cause, with the largest loss first.
  losses: List<Loss>,
  // The same minutes in order of time.
  outages: List<Outage>,
  // The minutes with service that was slower than the village needs. These aren't lost.
  slow_minutes: Int,
}

// Returns the hours without service.
export fn VillageReport.lost_hours(self) -> F64 { F64(@lost_minutes) / 60.0 }

// Says that the outages lie within the first `minutes`, and that no two of them overlap.
spec fn are_apart(outages: [Outage], minutes: Int) -> Bool {
  (every outage in outages { 0 <= outage.start < outage.end <= minutes })
    and (every i in 1..outages.size { outages[i - 1].end <= outages[i].start })
}

spec fn minutes_lost_to(outages: [Outage], cause: Cause) -> Int {
  outages.sum(outage => if outage.cause == cause { outage.end - outage.start } else { 0 })
}

// Says that each of the outages' causes has one loss, which has all of that cause's minutes.
spec fn are_split_by_cause(losses: [Loss], outages: [Outage]) -> Bool {
  (every loss in losses {
    loss.minutes > 0
      and loss.minutes == minutes_lost_to(outages, loss.cause)
      and losses.count(other => other.cause == loss.cause) == 1
  })
    and (every outage in outages {
      any loss in losses { loss.cause == outage.cause }
    })
}

pub spec fn VillageReport.counts_once(self, minutes: Int) -> Bool {
  are_apart(@outages, minutes)
    and @lost_minutes == @outages.sum(outage => outage.end - outage.start)
    and @lost_minutes == @losses.sum(loss => loss.minutes)
    and are_split_by_cause(@losses, @outages)
    and @lost_minutes >= 0
    and @slow_minutes >= 0
    and @lost_minutes + @slow_minutes <= minutes
}

// What one minute was like for a village.
pub type Entry = good | slow | lost(Cause)

pub type Ledger { pub readonly minutes: Int, pub readonly so_far: VillageReport }
  // **Counted once.**
  claim @so_far.counts_once(@minutes)

pub fn Ledger.new() -> Ledger {
  Ledger {
    minutes: 0,
    so_far: VillageReport { lost_minutes: 0, losses: [], outages: [], slow_minutes: 0 },
  }
}

// Says that an outage covers `minute`, and has this cause.
pub spec fn blames(outages: [Outage], minute: Int, cause: Cause) -> Bool {
  any outage in outages {
    outage.start <= minute < outage.end and outage.cause == cause
  }
}

// Says that this is the ledger `before`, with `entry` as one more minute and the rest unchanged.
pub spec fn Ledger.follows(self, before: Ledger, entry: Entry) -> Bool {
  @minutes == before.minutes + 1
    and @so_far.lost_minutes == before.so_far.lost_minutes + Int(entry is :lost(_))
    and @so_far.slow_minutes == before.so_far.slow_minutes + Int(entry is :slow)
    and (every cause: Cause {
      blames(@so_far.outages, before.minutes, cause) == (entry == :lost(cause))
        and every minute in 0..before.minutes {
          blames(@so_far.outages, minute, cause) == blames(before.so_far.outages, minute, cause)
        }
    })
}

// Enters the next minute.
pub fn Ledger.record(edit self, entry: Entry) {
  claim @follows(old self, entry)

  match entry {
    :good => {}
    :slow => @so_far.slow_minutes += 1
    :lost(cause) => {
      proof unlisted_cause_has_no_minutes(@so_far.losses, @so_far.outages, cause)
      @so_far.lost_minutes += 1
      add_to_losses(edit @so_far.losses, cause)
      add_to_outages(edit @so_far.outages, cause, @minutes)
    }
  }

  @minutes += 1
}

fn add_to_losses(edit losses: List<Loss>, cause: Cause) {
  if losses.find_where(loss => loss.cause == cause) is some(at) {
    losses[at].minutes += 1
  } else {
    losses.push(Loss { cause, minutes: 1 })
  }
}

fn add_to_outages(edit outages: List<Outage>, cause: Cause, minute: Int) {
  claim every other: Cause {
    minutes_lost_to(outages, other) == minutes_lost_to(old outages, other) + Int(other == cause)
  }

  if outages.last() is some(latest) and latest.end == minute and latest.cause == cause {
    outages[outages.size - 1].end += 1
  } else {
    outages.push(Outage { start: minute, end: minute + 1, cause })
  }
}

pub fn Ledger.report(self) -> VillageReport {
  claim result.counts_once(@minutes)
  claim result.lost_minutes == @so_far.lost_minutes and result.outages == @so_far.outages
  claim result.slow_minutes == @so_far.slow_minutes

  VillageReport { ..@so_far, losses: @so_far.losses.sorted_by(loss => -loss.minutes) }
}

proof fn unlisted_cause_has_no_minutes(losses: [Loss], outages: [Outage], cause: Cause) {
  require are_split_by_cause(losses, outages)
  claim (any loss in losses { loss.cause == cause }) or minutes_lost_to(outages, cause) == 0
}
