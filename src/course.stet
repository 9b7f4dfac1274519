// How many hosts were on each side of a rollout as it went, and so how long both sides ran
// together.
import ./census { Census, Headcount, Shift, just_before }
import ./messages { Release }
import ./rollouts { Rollout }

part proofs/course

// The hosts on the new release and on the replaced ones, from `at` until the next phase.
pub data Phase { at: Moment, new: Headcount, replaced: Headcount }

fn Phase.has_both_sides(self) -> Bool { @new.held() > 0 and @replaced.held() > 0 }

// The phases go from a rollout's first step to the log's end, or until the rollout was closed. So
// the course goes on after the rollout looks finished, and shows a host that comes back. Only once
// the new release is gone for good are later phases left out.
pub data Course {
  phases: List<Phase>,
  lingering: List<Phase>,  // If it was closed with hosts on both sides, the phases until they part.
  log_end: Moment,
}

// From a phase that begins by `at`, no phase has a host on a replaced release.
pub spec fn is_clear_by(phases: [Phase], at: Moment) -> Bool {
  any first in 0..phases.size {
    phases[first].at <= at and every later in first..phases.size {
      phases[later].replaced.running == 0 and phases[later].replaced.silent == 0
    }
  }
}

pub fn Course.of(rollout: Rollout, census: Census, log_end: Moment, window: Duration) -> Course {
  proved require census.is_never_negative()
  spec watched_to = max(rollout.began(), rollout.last_moment(log_end))

  // If the phases show no more hosts on a replaced release, nor does the census until it's closed.
  claim every at: Moment {
    if is_clear_by(result.phases, at) { census.held(rollout.replaces, min(at, watched_to)) == 0 }
  }

  claim if rollout.ends_by(log_end) {
    every phase in result.phases { phase.at <= log_end }
  }

  began = rollout.began()
  last = max(began, last_telling_moment(rollout, census, rollout.last_moment(log_end), window))
  phases = phases_between(rollout, census, began, last)
  prove every at: Moment {
    if is_clear_by(phases, at) {
      census.held(rollout.replaces, min(at, last)) == 0 and census.held(rollout.replaces, last) == 0
    }
  } by {
    none_once_clear(phases, census.held(rollout.replaces, just_before(began)), min(at, last))
  }

  lingers = phases.last() is some(phase) and phase.has_both_sides()
  lingering = if lingers { phases_after_closing(rollout, census, log_end) } else { [] }
  Course { phases, lingering, log_end }
}

// These end with the first phase in which a side has no hosts.
fn phases_after_closing(rollout: Rollout, census: Census, log_end: Moment) -> List<Phase> {
  closed_at = rollout.closed_at() else return []
  var phases = phases_between(rollout, census, closed_at, log_end)
  if phases.find_where(phase => not phase.has_both_sides()) is some(parted) {
    phases.truncate(parted + 1)
  }

  phases
}

fn phases_between(rollout: Rollout, census: Census, from: Moment, to: Moment) -> List<Phase> {
  require not rollout.replaces.has(rollout.release)
  claim every phase in result { from <= phase.at <= to }

  // The phases count the same hosts on replaced releases as the census does.
  claim every at: Moment {
    if from <= at <= to {
      replaced_at(result, census.held(rollout.replaces, just_before(from)), at)
        == census.held(rollout.replaces, at)
    }
  }

  var shifts = census.shifts(rollout.release, from, to)
  for position, release in rollout.replaces {
    invariant every shift in shifts { from <= shift.at <= to }
    invariant every at: Moment {
      if from <= at <= to {
        census.held(rollout.replaces[..position], just_before(from))
            + others_gain(shifts, rollout.release, at)
          == census.held(rollout.replaces[..position], at)
      }
    }

    more = census.shifts(release, from, to)

    shifts.append(more)
  }

  shifts.sort_by_int(shift => shift.at.micros())

  before = just_before(from)
  new = census.count([rollout.release], before)
  replaced = census.count(rollout.replaces, before)
  sweep(Phase { at: before, new, replaced }, shifts, rollout.release)
}

// The phases that follow `start`. Shifts with the same time count as one.
fn sweep(start: Phase, shifts: [Shift], new_release: Release) -> List<Phase> {
  proved require every later in 1..shifts.size { shifts[later - 1].at <= shifts[later].at }
  spec at_first = start.replaced.running + start.replaced.silent
  claim every phase in result {
    any shift in shifts { shift.at == phase.at }
  }

  claim every at: Moment {
    replaced_at(result, at_first, at) == at_first + others_gain(shifts, new_release, at)
  }

  var phases = List<Phase>(), new = start.new, replaced = start.replaced
  var new_came_up = 0, replaced_came_up = 0
  for position, shift in shifts {
    invariant every at: Moment {
      if position == 0 or shifts[position - 1].at <= at {
        replaced.running + replaced.silent
          == at_first + others_gain(shifts[..position], new_release, at)
      }
    }

    invariant every at: Moment {
      if position == shifts.size or at < shifts[position].at {
        replaced_at(phases, at_first, at)
          == at_first + others_gain(shifts[..position], new_release, at)
      }
    }

    if shift.release == new_release {
      new.add(shift.by)
      new_came_up += shift.came_up
    } else {
      replaced.add(shift.by)
      replaced_came_up += shift.came_up
    }

    at = shift.at
    if shifts.get(position + 1)?.at == at { continue }
    phase = Phase { at, new, replaced }
    fleeting = Phase {
      at,
      new: with_fleeting(new, new_came_up),
      replaced: with_fleeting(replaced, replaced_came_up),
    }

    if fleeting != phase { phases.push(fleeting) }
    phases.push(phase)
    (new_came_up, replaced_came_up) = (0, 0)
  }

  phases
}

// A host that starts and crashes within one tick of the clock has still reported its release, so
// it's counted in a phase of no length.
fn with_fleeting(count: Headcount, came_up: Int) -> Headcount {
  if count.running > 0 { count } else { Headcount { ..count, running: came_up } }
}

// Once an old release has outlived the new one by a window, nothing later can change the outcome or
// the overlap. Stopping there keeps each failed trial from reading the whole rest of the log.
fn last_telling_moment(rollout: Rollout, census: Census, last: Moment, window: Duration) -> Moment {
  proved require census.is_never_negative()
  claim result == last
    or (rollout.began() <= result < last and census.held(rollout.replaces, result) > 0)

  gone = census.gone_since(rollout.release, last) else return last
  from = max(gone + window, rollout.began())
  outlived = rollout.replaces.filter_map(each => census.next_running(each, from)).min()
  min(outlived else last, last)
}

// A rollout has finished while no live host is on a replaced release for longer than `window` at a
// stretch. Returns the end of the last such stretch, counting only the time from `from` to `to`.
pub fn finished_until(phases: [Phase], from: Moment, to: Moment, window: Duration) -> Moment? {
  var finished: Moment? = none, last_held = from
  for position in phases.partition_point(phase => phase.at <= from) - 1..phases.size {
    if phases[position].at >= to { break }
    until = min(phases.get(position + 1)?.at else to, to)
    if phases[position].replaced.held() > 0 { last_held = until }
    if until - last_held > window { finished = until }
  }

  finished
}

pub data Overlap {
  known: Duration,     // Hosts on both sides were reporting.
  possible: Duration,  // The same, if silent hosts were still serving what they last reported.
}

pub fn Course.overlap(self) -> Overlap {
  var overlap = Overlap { known: 0s, possible: 0s }
  phases = @phases + @lingering
  for position, phase in phases {
    length = (phases.get(position + 1)?.at else @log_end) - phase.at
    if phase.new.running > 0 and phase.replaced.running > 0 { overlap.known += length }
    if phase.has_both_sides() { overlap.possible += length }
  }

  overlap
}
