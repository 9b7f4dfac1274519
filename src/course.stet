// How many hosts were on each side of a rollout as it went, and so how long both sides ran
// together.
import ./census { Census, Headcount, just_before }
import ./rollouts { Rollout }

// The hosts on the new release and on the replaced ones, from `at` until the next phase.
pub data Phase { at: Moment, new: Headcount, replaced: Headcount }

// The phases from a rollout's first step to `end`, which is the log's end unless the rollout was
// closed. So the course goes on after the rollout looks finished, and shows a host that comes back.
// Only once the new release is gone for good are later phases left out.
pub data Course { phases: List<Phase>, end: Moment }

pub fn Course.of(rollout: Rollout, census: Census, log_end: Moment, window: Duration) -> Course {
  began = rollout.began()
  last = max(began, last_telling_moment(rollout, census, rollout.last_moment(log_end), window))
  var shifts =
    (rollout.replaces + [rollout.release]).flat_map(each => census.shifts(each, began, last))
  shifts.sort_by_int(shift => shift.at.micros())

  var new = census.count([rollout.release], just_before(began))
  var replaced = census.count(rollout.replaces, just_before(began))
  var phases = List<Phase>()
  for together in shifts.chunks_by(shift => shift.at) {
    var new_came_up = 0, replaced_came_up = 0
    for shift in together {
      if shift.release == rollout.release {
        new.add(shift.by)
        new_came_up += shift.came_up
      } else {
        replaced.add(shift.by)
        replaced_came_up += shift.came_up
      }
    }

    at = together[0].at
    phase = Phase { at, new, replaced }
    fleeting = Phase {
      at,
      new: with_fleeting(new, new_came_up),
      replaced: with_fleeting(replaced, replaced_came_up),
    }

    if fleeting != phase { phases.push(fleeting) }
    phases.push(phase)
  }

  Course { phases, end: rollout.closed_at else log_end }
}

// A host that starts and crashes within one tick of the clock has still reported its release, so
// it's counted in a phase of no length.
fn with_fleeting(count: Headcount, came_up: Int) -> Headcount {
  if count.running > 0 { count } else { Headcount { ..count, running: came_up } }
}

// Once an old release has outlived the new one by a window, nothing later can change the outcome or
// the overlap. Stopping there keeps each failed trial from reading the whole rest of the log.
fn last_telling_moment(rollout: Rollout, census: Census, last: Moment, window: Duration) -> Moment {
  gone = census.gone_since(rollout.release, last) else return last
  outlived = rollout.replaces.filter_map(each => census.next_running(each, gone + window)).min()
  min(outlived else last, last)
}

// The longest stretch, from `from` to `to`, for which no live host was on a replaced release.
pub fn Course.longest_without_old(self, from: Moment, to: Moment) -> Duration {
  var longest = 0s, last_held = from
  for position in @phases.partition_point(phase => phase.at <= from) - 1..@phases.size {
    if @phases[position].at >= to { break }
    until = min(@phases.get(position + 1)?.at else to, to)
    if @phases[position].replaced.held() > 0 { last_held = until }
    longest = max(longest, until - last_held)
  }

  longest
}

pub data Overlap {
  known: Duration,     // Hosts on both sides were reporting.
  possible: Duration,  // The same, if silent hosts were still serving what they last reported.
}

pub fn Course.overlap(self) -> Overlap {
  var overlap = Overlap { known: 0s, possible: 0s }
  for position, phase in @phases {
    length = (@phases.get(position + 1)?.at else @end) - phase.at
    if phase.new.running > 0 and phase.replaced.running > 0 { overlap.known += length }
    if phase.new.held() > 0 and phase.replaced.held() > 0 { overlap.possible += length }
  }

  overlap
}
