// Splits a rollout's steps into waves, and marks its trial and its pauses.
import ./census { Census, just_before }
import ./course { Course }
import ./limits { Limits }
import ./rollouts { Rollout, Step }

// Steps in one direction, with no lull between them.
pub data Wave {
  began: Moment,
  ended: Moment,
  is_forward: Bool,
  swapped: Int = 0,  // Hosts that were replaced or reverted.
  beside: Int = 0,   // Hosts that were added or withdrawn.
  on_new: Int = 0,   // When the wave ended, the hosts that had last reported the new release,
  on_old: Int = 0,   // and those that had last reported a replaced one.
  is_trial: Bool = false,
  pause: Duration? = none,  // The lull before the next wave, if it was a pause.
}

fn Wave.takes(self, step: Step, gap: Duration) -> Bool {
  step.action.is_forward == @is_forward and step.began - @ended < gap
}

fn split(steps: [Step], gap: Duration) -> List<Wave> {
  // Every step is counted in exactly one wave.
  claim result.sum(wave => wave.swapped + wave.beside) == steps.size

  var waves = List<Wave>()
  for step in steps {
    if not (waves.last() is some(last) and last.takes(step, gap)) {
      waves.push(Wave { began: step.began, ended: step.ended, is_forward: step.action.is_forward })
    }

    edit wave = waves[waves.size - 1]
    wave.began = min(wave.began, step.began)
    wave.ended = max(wave.ended, step.ended)
    match step.action {
      :replaced | :reverted => wave.swapped += 1
      :added | :withdrawn => wave.beside += 1
    }
  }

  waves
}

// One host is small enough for a trial in a fleet of any size, as long as it isn't the only one.
fn Wave.is_small(self, percent: limits.Percent) -> Bool {
  hosts = @swapped + @beside
  @on_old > 0 and (hosts == 1 or hosts * 100 <= (@on_new + @on_old) * percent)
}

fn has_both_sides(rollout: Rollout, census: Census, at: Moment) -> Bool {
  census.count(rollout.replaces, at).held() > 0 and census.count([rollout.release], at).held() > 0
}

pub fn find(
  rollout: Rollout,
  course: Course,
  census: Census,
  log_end: Moment,
  limits: Limits,
) -> List<Wave> {
  var waves = split(rollout.steps, limits.wave_gap)
  for position in 0..waves.size {
    next_began = waves.get(position + 1)?.began
    edit wave = waves[position]
    wave.on_new = census.count([rollout.release], wave.ended).held()
    wave.on_old = census.count(rollout.replaces, wave.ended).held()

    // A wave that the log's end cut short may only look small.
    is_over = next_began is not none or log_end - wave.ended >= limits.wave_gap
    wave.is_trial = position == 0 and is_over and wave.is_small(limits.trial)

    lull = (next_began else continue) - wave.ended
    paused_at = just_before(wave.ended + limits.pause)
    if lull < limits.pause or not has_both_sides(rollout, census, paused_at) { continue }

    // The quiet time between a finished rollout and its rollback isn't a pause.
    had_finished = course.longest_without_old(wave.ended, wave.ended + lull) > limits.window
    if not had_finished { wave.pause = lull }
  }

  waves
}
