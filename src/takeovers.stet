// Finds when another rollout took over from one that had stopped moving.
import ./census { Census }
import ./messages { Release }
import ./rollouts { Rollout }

// A forward step at `at`, and the earliest that it or any later one began.
data Advance { at: Moment, first_began: Moment }

// For each release, the steps of the rollouts that replace it, in time order.
pub type Takeovers { against: Map<Release, List<Advance>> }

// A rollout that was rolled all the way back is left out, since a failed trial doesn't take over
// from anything.
pub fn Takeovers.of(all: [Rollout], census: Census, log_end: Moment) -> Takeovers {
  var against = Map<Release, List<Advance>>()
  for rollout in all {
    is_undone = not rollout.last_step().action.is_forward
      and census.count([rollout.release], rollout.last_moment(log_end)).held() == 0
    if is_undone { continue }
    for release in rollout.replaces {
      edit advances = against.get_or_insert(release, [])
      for step in rollout.steps {
        if step.action.is_forward {
          advances.push(Advance { at: step.at, first_began: step.began })
        }
      }
    }
  }

  for release in against.keys() { put_in_order(edit against[release]) }
  Takeovers { against }
}

// Slow replacements overlap quick ones, so a later step may have begun sooner.
fn put_in_order(edit advances: List<Advance>) {
  advances.sort_by_int(advance => advance.at.micros())
  var position = advances.size - 1
  while position > 0 {
    earliest = min(advances[position - 1].first_began, advances[position].first_began)
    position -= 1
    advances[position].first_began = earliest
  }
}

// When, after `since`, another rollout first moved to replace any of this one's releases.
pub fn Takeovers.after(self, rollout: Rollout, since: Moment) -> Moment? {
  var times = List<Moment>()
  if rollout.closed_at is some(closed_at) { times.push(closed_at) }
  for release in rollout.replaces + [rollout.release] {
    advances = @against.get(release) else continue
    next = advances.partition_point(advance => advance.at <= since)
    if advances.get(next) is some(advance) { times.push(advance.first_began) }
  }

  times.min()
}
