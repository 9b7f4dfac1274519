// Finds when another rollout took over from one that had stopped moving.
import ./messages { Release }
import ./rollouts { Rollout }

// A forward step at `at`, and the earliest that it or any later one began.
data Advance { at: Moment, first_began: Moment }

// For each release, the steps of the rollouts that replace it, from the latest to the earliest.
pub type Takeovers { against: Map<Release, List<Advance>> }

pub spec fn Takeovers.ends_by(self, end: Moment) -> Bool {
  every _, advances in @against {
    every advance in advances { advance.first_began <= end }
  }
}

pub fn Takeovers.new() -> Takeovers { Takeovers { against: Map() } }

// This is quickest if the rollouts that moved last are added first.
pub fn Takeovers.add(edit self, rollout: Rollout) {
  claim every end: Moment {
    if (old self).ends_by(end) and rollout.ends_by(end) { @ends_by(end) }
  }

  for release in rollout.replaces {
    edit advances = @against.get_or_insert(release, [])
    later = count_after(advances, rollout.last_step().at)
    for step in rollout.steps {
      if step.action.is_forward {
        advances.push(Advance { at: step.at, first_began: step.began })
      }
    }

    advances[later..].sort_by_int(advance => -advance.at.micros())

    // Slow replacements overlap quick ones, so a later step may have begun sooner.
    for position in max(later, 1)..advances.size {
      earliest = min(advances[position - 1].first_began, advances[position].first_began)
      advances[position].first_began = earliest
    }
  }
}

fn count_after(advances: [Advance], since: Moment) -> Int {
  advances.partition_point(advance => advance.at > since)
}

// When, after `since`, another rollout first moved to replace any of this one's releases.
pub fn Takeovers.after(self, rollout: Rollout, since: Moment) -> Moment? {
  claim every end: Moment {
    if @ends_by(end) and rollout.ends_by(end) { (result else end) <= end }
  }

  var times = List<Moment>()
  if rollout.closed_at() is some(closed_at) { times.push(closed_at) }
  for release in rollout.replaces + [rollout.release] {
    advances = @against.get(release) else continue
    next = advances.get(count_after(advances, since) - 1) else continue
    times.push(next.first_began)
  }

  times.min()
}

// When another rollout took over from this one, if it replaced a host that went at `gone`, as this
// one's release did. That counts even if it was reversed. `all` has every rollout.
pub fn by_last_host(all: [Rollout], rollout: Rollout, gone: Moment) -> Moment? {
  claim if result is some(at) { at <= gone }

  loss = try rollout.last_loss
  if loss.at != gone { return none }
  var takeover = gone
  for step in all[loss.rival].steps {
    is_advance = step.action.is_forward and step.at > rollout.last_step().at
    if is_advance { takeover = min(takeover, step.began) }
  }

  takeover
}
