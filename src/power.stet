// Charges and drains a tower's battery, and decides when the tower shuts down and restarts.

import ./routing { TowerState }

pub data Battery {
  capacity_wh: u32,
  // The tower shuts down rather than take its battery below this charge.
  cutoff_wh: u32,
  // A tower that shut down stays off until it has this charge.
  recovery_wh: u32,
  // The charge when the season starts.
  initial_wh: u32,
} where cutoff_wh < recovery_wh <= capacity_wh and initial_wh <= capacity_wh

pub data Solar {
  // What the panels deliver at noon under a clear sky, after any losses.
  panel_watts: u32,
  // What the tower draws while it's running.
  load_watts: u32,
  battery: Battery,
}

// Mains power never runs out.
pub type Power = solar(Solar) | mains

// Charge is kept in whole joules, so that nothing is lost to rounding over a long season.
const joules_per_wh = 3600
const seconds_per_minute = 60

fn to_joules(wh: u32) -> Int { Int(wh) * joules_per_wh }

// A tower's power during a season.
pub type Supply {
  pub readonly power: Power,
  pub readonly joules: Int,
  pub readonly state: TowerState,
  // Whether it has been flat or broken since it last ran. `state` forgets that once it's asleep.
  pub readonly is_shut_down: Bool,
}
  // **No free energy.**
  claim if @power is :solar(solar) { 0 <= @joules <= solar.battery.capacity_wh * 3600 }
  // **Recovery.**
  claim @state is :asleep or @is_shut_down == (@state is not :powered)
  claim every method { @restarts_only_at_recovery(old self) }

pub spec fn Supply.restarts_only_at_recovery(self, before: Supply) -> Bool {
  @power == before.power
    and if @power is :solar(solar) and before.is_shut_down and not @is_shut_down {
      before.joules >= solar.battery.recovery_wh * 3600
    } else {
      true
    }
}

// Says that this is how a tower with `power` starts the season.
pub spec fn Supply.starts_with(self, power: Power) -> Bool {
  @power == power and @is_shut_down == (@state is :flat) and match power {
    :mains => @state is :powered
    :solar(Solar { battery, .. }) => @joules == battery.initial_wh * 3600
      and @state == if battery.initial_wh >= battery.cutoff_wh { :powered } else { :flat }
  }
}

// Says that this is the supply `before`, exactly one minute later.
pub spec fn Supply.follows(
  self,
  before: Supply,
  harvest: Int,
  is_broken: Bool,
  is_switched_off: Bool,
) -> Bool {
  @power == before.power
    and (@state is :broken) == is_broken
    and (@state is :asleep) == (is_switched_off and not is_broken)
    and @is_shut_down == (@state is :flat | :broken or (@state is :asleep and before.is_shut_down))
    and match @power {
      :mains => @state is not :flat
      :solar(Solar { load_watts, battery, .. }) => {
        available = before.joules + harvest
        needed = load_watts * 60

        // It runs whenever it may, and pays for exactly the minutes that it runs.
        (@state is :powered)
            == (not is_broken
              and not is_switched_off
              and (not before.is_shut_down or before.joules >= battery.recovery_wh * 3600)
              and available - needed >= battery.cutoff_wh * 3600)
          and @joules == min(
            available - (if @state is :powered { needed } else { 0 }),
            battery.capacity_wh * 3600,
          )
      }
    }
}

pub fn Supply.new(power: Power) -> Supply {
  claim result.starts_with(power)

  :solar(Solar { battery, .. }) = power
    else return Supply { power, joules: 0, state: :powered, is_shut_down: false }

  is_shut_down = battery.initial_wh < battery.cutoff_wh
  state: TowerState = if is_shut_down { :flat } else { :powered }
  Supply { power, joules: to_joules(battery.initial_wh), state, is_shut_down }
}

// Returns the battery's charge, or none for a tower on the mains.
pub fn Supply.charge_wh(self) -> F64? {
  if @power is :solar(_) { F64(@joules) / F64(joules_per_wh) } else { none }
}

// The panels' share of their rating, to the nearest joule. It's never more than the rating itself.
pub spec fn Power.exact_harvest(self, sunlight: F64) -> Int {
  :solar(solar) = self else return 0
  rating = solar.panel_watts * 60
  (F64(rating) * sunlight).round().to_int(0, rating) else 0
}

// Returns the joules that the panels make in one minute of `sunlight`, which is from 0 to 1.
pub fn Power.harvest(self, sunlight: F64) -> Size {
  claim result == @exact_harvest(sunlight)

  :solar(solar) = self else return 0
  full_sun = Int(solar.panel_watts) * seconds_per_minute
  (F64(full_sun) * sunlight).round().to_int(0, full_sun) else panic("sunlight is from 0 to 1")
}

// Passes one minute, in which the panels make `harvest` joules. A tower that's off draws nothing,
// and its panels still charge its battery.
pub fn Supply.step(edit self, harvest: Size, is_broken: Bool, is_switched_off: Bool) {
  claim @follows(old self, harvest, is_broken, is_switched_off)

  state: TowerState = if is_broken {
    :broken
  } else if is_switched_off {
    :asleep
  } else if @can_run(harvest) {
    :powered
  } else {
    :flat
  }

  // Sleep neither shuts a tower down nor restarts it.
  if state is not :asleep { @is_shut_down = state is not :powered }
  @state = state

  :solar(solar) = @power else return
  used = if state is :powered { solar.load_joules() } else { 0 }
  @joules = min(@joules + harvest - used, to_joules(solar.battery.capacity_wh))
}

// Says whether the tower has the power to run for the next minute.
fn Supply.can_run(self, harvest: Size) -> Bool {
  :solar(solar) = @power else return true
  (not @is_shut_down or @joules >= to_joules(solar.battery.recovery_wh))
    and @joules + harvest - solar.load_joules() >= to_joules(solar.battery.cutoff_wh)
}

// Returns what the tower draws in one minute of running.
fn Solar.load_joules(self) -> Int { Int(@load_watts) * seconds_per_minute }
