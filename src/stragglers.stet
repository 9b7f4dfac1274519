// Finds the hosts that a rollout, or its rollback, left behind.
import ./census { Census, Stay }
import ./messages { Release }
import ./outcomes { Finding, Outcome }
import ./rollouts { Rollout }
import ./waves { Wave, is_only_trial }

// A host's last stay on a release that it should have left.
pub data Straggler { release: Release, stay: Stay }

// Hosts aren't left behind by a rollout that's still going, or that has nobody left to move. Nor
// are they by a trial that was superseded, since they weren't due to get it.
fn unwanted_releases(rollout: Rollout, outcome: Outcome, waves: [Wave]) -> List<Release> {
  match outcome {
    :superseded if is_only_trial(waves) => []
    :unconfirmed | :superseded | :old_release_back | :paused => rollout.replaces
    :partly_reversed => [rollout.release]
    :complete | :reversed | :abandoned | :on_trial | :in_progress => []
  }
}

// The hosts on those releases at the log's end or, if another rollout took over, at any time since.
pub fn find(
  rollout: Rollout,
  waves: [Wave],
  finding: Finding,
  census: Census,
  log_end: Moment,
) -> List<Straggler> {
  claim every end: Moment {
    if census.stays_end_by(end) {
      every straggler in result { straggler.stay.ends_by(end) }
    }
  }

  Finding { verdict, takeover } = finding
  var latest = Map<messages.Host, Straggler>()
  for release in unwanted_releases(rollout, verdict.outcome, waves) {
    last = if release == rollout.release {
      rollout.last_moment(log_end)
    } else {
      rollout.last_moment_of(release, log_end)
    }

    for stay in census.stays(release) {
      if stay.from > last { break }
      if stay.until is some(until) and not (takeover is some(at) and at <= until) { continue }
      if latest.get(stay.host) is some(other) and stay.is_over_by(other.stay.from) { continue }
      latest[stay.host] = Straggler { release, stay }
    }
  }

  latest.values()
}
