// Splits a rollout's steps into waves, and marks its trial and its pauses.
import ./census { Census, just_before }
import ./course { Course, finished_until }
import ./gaps { Gaps }
import ./limits { Limits }
import ./messages { Release }
import ./rollouts { Rollout, Step }

// Steps in one direction, with no lull between them. A slow swap can outlast the next wave.
pub data Wave {
  began: Moment,
  ended: Moment,
  is_forward: Bool,
  swapped: Int = 0,  // Hosts that were replaced or reverted.
  beside: Int = 0,   // Hosts that were added or withdrawn.
  on_new: Int = 0,   // When the wave ended, the hosts that had last reported the new release,
  on_old: Int = 0,   // and those that had last reported a replaced one.
  is_trial: Bool = false,
  pause: Duration? = none,  // The lull that began when this wave ended, if it was a pause.
}

fn Wave.takes(self, step: Step, gap: Duration) -> Bool {
  step.action.is_forward == @is_forward and step.began - @ended < gap
}

pub spec fn Wave.ends_by(self, end: Moment) -> Bool { @began <= end and @ended <= end }

spec fn are_in_order(waves: [Wave]) -> Bool {
  every later in 0..waves.size {
    every earlier in 0..later { waves[earlier].began <= waves[later].began }
  }
}

// No wave is under way during a pause.
spec fn pauses_are_quiet(waves: [Wave]) -> Bool {
  every wave in waves {
    if wave.pause is some(pause) {
      every other in waves {
        other.ended <= wave.ended or other.began - wave.ended >= pause
      }
    }
  }
}

fn split(steps: [Step], gap: Duration) -> List<Wave> {
  // Every step is counted in exactly one wave.
  claim result.sum(wave => wave.swapped + wave.beside) == steps.size
  claim are_in_order(result) and every wave in result { wave.pause is none }
  claim every end: Moment {
    if steps.all(step => step.began <= end and step.ended <= end) {
      every wave in result { wave.ends_by(end) }
    }
  }

  // Steps are dated by the new release's start, but a swap may have begun well before that.
  var in_order = copy steps, waves = List<Wave>()
  in_order.sort_by_int(step => step.began.micros())
  for position, step in in_order {
    invariant are_in_order(waves)
    invariant every wave in waves {
      position == in_order.size or wave.began <= in_order[position].began
    }

    if not (waves.last() is some(last) and last.takes(step, gap)) {
      waves.push(Wave { began: step.began, ended: step.ended, is_forward: step.action.is_forward })
    }

    edit wave = waves[waves.size - 1]
    wave.ended = max(wave.ended, step.ended)
    match step.action {
      :replaced | :reverted => wave.swapped += 1
      :added | :withdrawn => wave.beside += 1
    }
  }

  waves
}

// A trial leaves some old hosts. Hosts that had the release by other means count too.
fn Wave.is_small(self, limits: Limits) -> Bool {
  @on_old > 0 and limits.is_trial_sized(max(@swapped + @beside, @on_new), @on_new + @on_old)
}

pub fn is_only_trial(waves: [Wave]) -> Bool { waves.size == 1 and waves[0].is_trial }

// A host in a short restart still counts for its side.
fn has_hosts(side: [Release], census: Census, gaps: Gaps, at: Moment) -> Bool {
  census.count(side, at).held() > 0
    or side.any(release => gaps.around(release, at).any(gap => gap.is_restart))
}

// Whether a time with no wave under way was a pause.
fn is_paused(
  rollout: Rollout,
  course: Course,
  census: Census,
  gaps: Gaps,
  from: Moment,
  to: Moment,
  limits: Limits,
) -> Bool {
  if to - from < limits.pause { return false }

  // The quiet time between a finished rollout and its rollback isn't a pause.
  reached = just_before(from + limits.pause)
  has_hosts([rollout.release], census, gaps, reached)
    and has_hosts(rollout.replaces, census, gaps, reached)
    and finished_until(course.phases, from, to, limits.window) is none
}

pub fn find(
  rollout: Rollout,
  course: Course,
  census: Census,
  gaps: Gaps,
  log_end: Moment,
  limits: Limits,
) -> List<Wave> {
  claim are_in_order(result) and pauses_are_quiet(result)
  claim if rollout.ends_by(log_end) {
    every wave in result { wave.ends_by(log_end) }
  }

  var waves = split(rollout.steps, limits.wave_gap), last_to_end = 0
  for position in 0..waves.size {
    invariant are_in_order(waves) and pauses_are_quiet(waves)
    invariant every earlier in 0..position { waves[earlier].ended <= waves[last_to_end].ended }

    quiet_from = waves[last_to_end].ended
    Wave { began, ended, .. } = waves[position]
    if quiet_from < began and is_paused(rollout, course, census, gaps, quiet_from, began, limits) {
      waves[last_to_end].pause = began - quiet_from
    }

    if ended >= quiet_from { last_to_end = position }
    waves[position].on_new = census.count([rollout.release], ended).held()
    waves[position].on_old = census.count(rollout.replaces, ended).held()
  }

  // A wave that the log's end cut short may only look small.
  is_over = waves.size > 1 or log_end - waves[0].ended >= limits.wave_gap
  waves[0].is_trial = is_over and waves[0].is_forward and waves[0].is_small(limits)
  waves
}
