// Charges and drains a tower's battery, and decides when the tower shuts down and restarts.

import ./routing { TowerState }

pub data Battery {
  capacity_wh: u32,
  // The tower shuts down rather than take its battery below this charge.
  cutoff_wh: u32,
  // A tower that shut down stays off until it has this charge.
  recovery_wh: u32,
  // The charge when the season starts.
  initial_wh: u32,
} where cutoff_wh < recovery_wh <= capacity_wh and initial_wh <= capacity_wh

pub data Solar {
  // What the panels deliver at noon under a clear sky, after any losses.
  panel_watts: u32,
  // What the tower draws while it's running.
  load_watts: u32,
  battery: Battery,
}

// Mains power never runs out.
pub type Power = solar(Solar) | mains

// Charge is kept in whole joules, so that nothing is lost to rounding over a long season.
const joules_per_wh = 3600
const seconds_per_minute = 60

fn to_joules(wh: u32) -> Int { Int(wh) * joules_per_wh }

// A tower's power during a season.
pub type Supply {
  pub readonly power: Power,
  pub readonly joules: Int,
  pub readonly state: TowerState,
}
  // **No free energy.**
  claim if @power is :solar(solar) { 0 <= @joules <= solar.battery.capacity_wh * 3600 }
  // **Recovery.**
  claim every method { @restarts_only_at_recovery(old self) }

pub spec fn Supply.restarts_only_at_recovery(self, before: Supply) -> Bool {
  @power == before.power
    and if @power is :solar(solar) and before.state is not :powered and @state is :powered {
      before.joules >= solar.battery.recovery_wh * 3600
    } else {
      true
    }
}

pub fn Supply.new(power: Power) -> Supply {
  claim result.power == power

  :solar(Solar { battery, .. }) = power else return Supply { power, joules: 0, state: :powered }
  state: TowerState = if battery.initial_wh < battery.cutoff_wh { :flat } else { :powered }
  Supply { power, joules: to_joules(battery.initial_wh), state }
}

// Returns the battery's charge, or none for a tower on the mains.
pub fn Supply.charge_wh(self) -> F64? {
  if @power is :solar(_) { F64(@joules) / F64(joules_per_wh) } else { none }
}

// Returns the joules that the panels make in one minute of `sunlight`, which is from 0 to 1.
pub fn Power.harvest(self, sunlight: F64) -> Size {
  :solar(solar) = self else return 0
  full_sun = Int(solar.panel_watts) * seconds_per_minute
  (F64(full_sun) * sunlight).round().to_int(0, full_sun) else panic("sunlight is from 0 to 1")
}

// Passes one minute, in which the panels make `harvest` joules. A tower that's off draws nothing,
// and its panels still charge its battery.
pub fn Supply.step(edit self, harvest: Size, is_broken: Bool) {
  claim (@state is :broken) == is_broken
  claim if @power is :mains { @state is not :flat }
  claim if @power is :solar(solar) {
    available = old @joules + harvest
    needed = solar.load_watts * 60

    // It runs whenever it may, and pays for exactly the minutes that it runs.
    (@state is :powered)
        == (not is_broken
          and (old @state is :powered or old @joules >= solar.battery.recovery_wh * 3600)
          and available - needed >= solar.battery.cutoff_wh * 3600)
      and @joules == min(
        available - (if @state is :powered { needed } else { 0 }),
        solar.battery.capacity_wh * 3600,
      )
  }

  :solar(Solar { load_watts, battery, .. }) = @power else {
    @state = if is_broken { :broken } else { :powered }
    return
  }

  may_run = @state is :powered or @joules >= to_joules(battery.recovery_wh)
  charged = @joules + harvest
  after_running = charged - Int(load_watts) * seconds_per_minute
  @state = if is_broken {
    :broken
  } else if may_run and after_running >= to_joules(battery.cutoff_wh) {
    :powered
  } else {
    :flat
  }

  @joules =
    min(if @state is :powered { after_running } else { charged }, to_joules(battery.capacity_wh))
}
