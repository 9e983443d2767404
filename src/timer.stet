// Says when a timer switch has its tower off.

import ./weather { Minutes, minutes_per_day }

// A switch that puts a tower to sleep every day, from `off_at` until just before `on_at`. Both are
// minutes after midnight, and the hours between them may cross midnight.
pub data Timer { off_at: Minutes, on_at: Minutes }
  where off_at < minutes_per_day and on_at < minutes_per_day and off_at != on_at

// Says that the timer has switched off more recently than it has switched on.
pub spec fn Timer.last_switched_off(self, minute: Int) -> Bool {
  (minute - @off_at).floor_mod(1440) < (minute - @on_at).floor_mod(1440)
}

// Says whether a minute of the season is in the timer's hours.
pub fn Timer.includes(self, minute: Minutes) -> Bool {
  claim result == @last_switched_off(minute)

  time = minute % minutes_per_day
  if @off_at < @on_at { @off_at <= time < @on_at } else { time >= @off_at or time < @on_at }
}
