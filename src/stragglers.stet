// Finds the hosts that a rollout, or its rollback, left behind.
import ./census { Census, Stay }
import ./messages { Release }
import ./outcomes { Evidence, Outcome }
import ./rollouts { Rollout }

// A host's last stay on a release that it should have left.
pub data Straggler { release: Release, stay: Stay }

// Hosts aren't left behind by a rollout that's still going, or that has nobody left to move. Nor
// are they by a trial that was superseded, since they weren't due to get it.
fn unwanted_releases(rollout: Rollout, outcome: Outcome, is_only_trial: Bool) -> List<Release> {
  match outcome {
    :superseded if is_only_trial => []
    :unconfirmed | :superseded | :old_release_back | :paused => rollout.replaces
    :partly_reversed => [rollout.release]
    :complete | :reversed | :abandoned | :on_trial | :in_progress => []
  }
}

// Whether, after the rollout was closed, a host came up on a replaced release that no rollout had
// brought back.
pub fn has_latecomer(rollout: Rollout, census: Census, log_end: Moment) -> Bool {
  closed_at = rollout.closed_at else return false
  rollout.replaces.any(release => {
    census.has_come_up(release, closed_at, rollout.last_moment_of(release, log_end))
  })
}

// The hosts on those releases at the log's end or, if another rollout took over, at any time since.
pub fn find(
  rollout: Rollout,
  outcome: Outcome,
  evidence: Evidence,
  census: Census,
) -> List<Straggler> {
  claim every end: Moment {
    if census.stays_end_by(end) {
      every straggler in result { straggler.stay.ends_by(end) }
    }
  }

  Evidence { takeover, is_only_trial, log_end, .. } = evidence
  var latest = Map<messages.Host, Straggler>()
  for release in unwanted_releases(rollout, outcome, is_only_trial) {
    last = if release == rollout.release {
      rollout.last_moment(log_end)
    } else {
      rollout.last_moment_of(release, log_end)
    }

    for stay in census.stays(release) {
      if stay.from > last { break }
      if stay.until is some(until) and not (takeover is some(at) and at <= until) { continue }
      if latest.get(stay.host) is some(other) and stay.is_over_by(other.stay.from) { continue }
      latest[stay.host] = Straggler { release, stay }
    }
  }

  latest.values()
}
