// Works out how much rain fades a radio link, and how fast the link can still run.

import ./routing { LinkState, Mbps }
import ./weather { WetStretch }

pub type Decibels = F64 where it >= 0.0 and it.is_finite()
pub type Coefficient = F64 where it > 0.0 and it.is_finite()

// One of a radio's modulations: its speed, and the most fade that it can stand on this path.
pub data Mode { mbps: Mbps, margin_db: Decibels }

// A fade that's exactly at a margin may be computed as a little over it, and mustn't drop the link.
// This is well above that rounding, and well below what a radio can tell apart.
const rounding_db = 0.001

fn Mode.can_stand(self, fade_db: F64) -> Bool { fade_db <= @margin_db + rounding_db }

// Rain of R mm an hour fades a signal by k × R^alpha dB for each kilometer. ITU-R P.838 lists both
// numbers for each frequency and polarization.
pub data RainLoss { k: Coefficient, alpha: Coefficient }

// The modes may be in any order.
pub data Radio { rain_loss: RainLoss, modes: List<Mode> }
  where not modes.is_empty(), "a radio needs at least one mode"

pub fn Radio.fade_db(self, rain: [WetStretch]) -> F64 {
  var fade = 0.0
  for stretch in rain {
    db_per_km = @rain_loss.k * F64(stretch.rain_mm_per_hour).pow(@rain_loss.alpha)
    fade += db_per_km * stretch.length_m / 1000.0
  }

  fade
}

// A link runs in the fastest mode that can stand the fade, and is down if none can.
pub fn Radio.state_at(self, fade_db: F64) -> LinkState {
  claim match result {
    :working(speed) => (any mode in @modes {
      mode.mbps == speed and fade_db <= mode.margin_db + 0.001
    })
      and (every mode in @modes {
        if fade_db <= mode.margin_db + 0.001 { mode.mbps <= speed }
      })
    :faded => every mode in @modes { not fade_db <= mode.margin_db + 0.001 }
    :broken => false
  }

  var fastest: u32 = 0
  for mode in @modes {
    if mode.can_stand(fade_db) { fastest = max(fastest, mode.mbps) }
  }

  if fastest == 0 { :faded } else { :working(fastest) }
}

pub proof fn deeper_fade_never_helps(radio: Radio, light_db: F64, deep_db: F64) {
  require light_db <= deep_db
  claim if radio.state_at(deep_db) is :working(slower) {
    radio.state_at(light_db) is :working(faster) and slower <= faster
  }
}
