// How many hosts were on each side of a rollout as it went, and so how long both sides ran
// together.
import ./census { Census, Headcount }
import ./rollouts { Rollout }

// The hosts on the new release and on the replaced ones, from `at` until the next phase.
pub data Phase { at: Moment, new: Headcount, replaced: Headcount }

// The phases from a rollout's first step to `end`, which is the log's end unless the rollout was
// closed. So the course goes on after the rollout looks finished, and shows a host that comes back.
pub data Course { phases: List<Phase>, end: Moment }

pub fn Course.of(rollout: Rollout, census: Census, log_end: Moment) -> Course {
  began = rollout.began()
  last = rollout.last_moment(log_end)
  var times: List<Moment> = [began]
  times.append(census.change_times(rollout.release, began, last))
  for release in rollout.replaces { times.append(census.change_times(release, began, last)) }
  times.sort()
  times.dedup()
  var phases = List<Phase>()
  for at in times {
    new = [rollout.release]
    phase = Phase { at, new: census.count(new, at), replaced: census.count(rollout.replaces, at) }

    // A host that starts and crashes within one tick of the clock has still reported its release,
    // so it gets a phase of no length.
    fleeting = Phase {
      at,
      new: census.fleeting_count(new, at),
      replaced: census.fleeting_count(rollout.replaces, at),
    }

    if fleeting != phase { phases.push(fleeting) }
    phases.push(phase)
  }

  Course { phases, end: rollout.closed_at else log_end }
}

pub data Overlap {
  known: Duration,     // Hosts on both sides were reporting.
  possible: Duration,  // The same, if silent hosts were still serving what they last reported.
}

pub fn Course.overlap(self) -> Overlap {
  var overlap = Overlap { known: 0s, possible: 0s }
  for position, phase in @phases {
    length = (@phases.get(position + 1)?.at else @end) - phase.at
    if phase.new.running > 0 and phase.replaced.running > 0 { overlap.known += length }
    if phase.new.held() > 0 and phase.replaced.held() > 0 { overlap.possible += length }
  }

  overlap
}
