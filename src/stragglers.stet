// Finds the hosts that a rollout, or its rollback, left behind.
import ./census { Census, Stay }
import ./messages { Release }
import ./outcomes { Outcome }
import ./rollouts { Rollout }

// A host's last stay on a release that it should have left.
pub data Straggler { release: Release, stay: Stay }

// Hosts aren't left behind by a rollout that's still going, or that has nobody left to move.
fn unwanted_releases(rollout: Rollout, outcome: Outcome) -> List<Release> {
  match outcome {
    :unconfirmed | :superseded | :paused => rollout.replaces
    :partly_reversed => [rollout.release]
    :complete | :reversed | :abandoned | :on_trial | :in_progress => []
  }
}

// The hosts on those releases at the log's end or, if another rollout took over, at any time since.
pub fn find(
  rollout: Rollout,
  outcome: Outcome,
  takeover: Moment?,
  census: Census,
  log_end: Moment,
) -> List<Straggler> {
  var latest = Map<messages.Host, Straggler>()
  for release in unwanted_releases(rollout, outcome) {
    for stay in census.stays(release) {
      if stay.from > rollout.last_moment(log_end) { break }
      if stay.until is some(until) and not (takeover is some(at) and at <= until) { continue }
      if latest.get(stay.host) is some(other) and other.stay.from > stay.from { continue }
      latest[stay.host] = Straggler { release, stay }
    }
  }

  latest.values()
}
