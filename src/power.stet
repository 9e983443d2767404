// Charges and drains a tower's battery, and decides when the tower shuts down and restarts.

import ./routing { TowerState }

pub data Battery {
  capacity_wh: u32,
  // The tower shuts down rather than take its battery below this charge.
  cutoff_wh: u32,
  // A tower that shut down stays off until it has this charge.
  recovery_wh: u32,
  // The charge when the season starts.
  initial_wh: u32,
} where cutoff_wh < recovery_wh <= capacity_wh and initial_wh <= capacity_wh

pub data Solar {
  // What the panels deliver at noon under a clear sky, after any losses.
  panel_watts: u32,
  // What the tower draws while it's running.
  load_watts: u32,
  battery: Battery,
}

// Mains power never runs out.
pub type Power = solar(Solar) | mains

// Charge is kept in whole joules, so that nothing is lost to rounding over a long season.
const joules_per_wh = 3600
const seconds_per_minute = 60

fn to_joules(wh: u32) -> Int { Int(wh) * joules_per_wh }

// A tower's power during a season.
pub type Supply {
  pub readonly power: Power,
  pub readonly joules: Int,
  pub readonly state: TowerState,
}
  // **No free energy.**
  claim if @power is :solar(solar) { 0 <= @joules <= solar.battery.capacity_wh * 3600 }
  // **Recovery.**
  claim every method { @restarts_only_at_recovery(old self) }

pub spec fn Supply.restarts_only_at_recovery(self, before: Supply) -> Bool {
  @power == before.power
    and if @power is :solar(solar) and before.state is not :powered and @state is :powered {
      before.joules >= solar.battery.recovery_wh * 3600
    } else {
      true
    }
}

// Says that this is how a tower with `power` starts the season.
pub spec fn Supply.starts_with(self, power: Power) -> Bool {
  @power == power and match power {
    :mains => @state is :powered
    :solar(Solar { battery, .. }) => @joules == battery.initial_wh * 3600
      and @state == if battery.initial_wh >= battery.cutoff_wh { :powered } else { :flat }
  }
}

// Says that this is the supply `before`, exactly one minute later.
pub spec fn Supply.follows(self, before: Supply, harvest: Int, is_broken: Bool) -> Bool {
  @power == before.power and (@state is :broken) == is_broken and match @power {
    :mains => @state is not :flat
    :solar(Solar { load_watts, battery, .. }) => {
      available = before.joules + harvest
      needed = load_watts * 60

      // It runs whenever it may, and pays for exactly the minutes that it runs.
      (@state is :powered)
          == (not is_broken
            and (before.state is :powered or before.joules >= battery.recovery_wh * 3600)
            and available - needed >= battery.cutoff_wh * 3600)
        and @joules == min(
          available - (if @state is :powered { needed } else { 0 }),
          battery.capacity_wh * 3600,
        )
    }
  }
}

pub fn Supply.new(power: Power) -> Supply {
  claim result.starts_with(power)

  :solar(Solar { battery, .. }) = power else return Supply { power, joules: 0, state: :powered }
  state: TowerState = if battery.initial_wh < battery.cutoff_wh { :flat } else { :powered }
  Supply { power, joules: to_joules(battery.initial_wh), state }
}

// Returns the battery's charge, or none for a tower on the mains.
pub fn Supply.charge_wh(self) -> F64? {
  if @power is :solar(_) { F64(@joules) / F64(joules_per_wh) } else { none }
}

// The panels' share of their rating, to the nearest joule. It's never more than the rating itself.
pub spec fn Power.exact_harvest(self, sunlight: F64) -> Int {
  :solar(solar) = self else return 0
  rating = solar.panel_watts * 60
  (F64(rating) * sunlight).round().to_int(0, rating) else 0
}

// Returns the joules that the panels make in one minute of `sunlight`, which is from 0 to 1.
pub fn Power.harvest(self, sunlight: F64) -> Size {
  claim result == @exact_harvest(sunlight)

  :solar(solar) = self else return 0
  full_sun = Int(solar.panel_watts) * seconds_per_minute
  (F64(full_sun) * sunlight).round().to_int(0, full_sun) else panic("sunlight is from 0 to 1")
}

// Passes one minute, in which the panels make `harvest` joules. A tower that's off draws nothing,
// and its panels still charge its battery.
pub fn Supply.step(edit self, harvest: Size, is_broken: Bool) {
  claim @follows(old self, harvest, is_broken)

  :solar(Solar { load_watts, battery, .. }) = @power else {
    @state = if is_broken { :broken } else { :powered }
    return
  }

  may_run = @state is :powered or @joules >= to_joules(battery.recovery_wh)
  charged = @joules + harvest
  after_running = charged - Int(load_watts) * seconds_per_minute
  @state = if is_broken {
    :broken
  } else if may_run and after_running >= to_joules(battery.cutoff_wh) {
    :powered
  } else {
    :flat
  }

  @joules =
    min(if @state is :powered { after_running } else { charged }, to_joules(battery.capacity_wh))
}
