// The judgment calls that the user can change.

pub type Percent = Int where 0 <= it <= 100

pub data Limits {
  silence: Duration = 5m,  // A host that's silent for this long is unknown.
  window: Duration = 15m,  // A stop and a start this close together can be one replacement.
  wave_gap: Duration = 5m,  // A lull this long ends a wave.
  pause: Duration = 30m,  // A lull this long is a pause.
  trial: Percent = 10,  // A first wave that reaches at most this share of the hosts is a trial.
  dead_after: Duration? = none,  // A host that's silent for this long may be presumed dead.
}

pub const usual = Limits {}

// One host is few enough for a trial in a fleet of any size.
pub fn Limits.is_trial_sized(self, hosts: Int, fleet: Int) -> Bool {
  hosts <= 1 or hosts * 100 <= fleet * @trial
}
