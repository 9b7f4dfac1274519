// Tells a rollout that finished from one whose old hosts only went first as the fleet shut down.
import ./census { Census }
import ./history { Change }
import ./messages { Release }
import ./moves { Move }
import ./rollouts { Rollout }

// The lists are in time order.
pub type Shutdowns {
  unreplaced: Map<Release, List<Moment>>,  // When a host stopped or died, and none took its place.
  empty: List<Moment>,                     // When a change left the fleet with no live host.
}

pub fn Shutdowns.of(changes: [Change], moves: [Move]) -> Shutdowns {
  var unreplaced = Map<Release, List<Moment>>(), empty = List<Moment>(), live = 0
  for position, change in changes {
    if change.after is :dead(release, _) { unreplaced.get_or_insert(release, []).push(change.at) }
    if change.before is some(before) and before.is_live() { live -= 1 }
    if change.after.is_live() { live += 1 }

    // Changes with the same time count as one.
    if live == 0 and changes.get(position + 1)?.at != change.at { empty.push(change.at) }
  }

  for move in moves {
    match move.kind {
      :leave(release) => unreplaced.get_or_insert(release, []).push(move.at)
      :restart(release) => if move.began < move.at {
        unreplaced.get_or_insert(release, []).push(move.began)
      }
      :join(_) | :replace(_, _) => {}
    }
  }

  for _, edit times in unreplaced { times.sort_by_int(at => at.micros()) }
  Shutdowns { unreplaced, empty }
}

// When the rollout's release went for good, if its last old host went unreplaced, and within
// `window` of that the release went and the fleet was left empty.
pub fn Shutdowns.cut_short(
  self,
  rollout: Rollout,
  census: Census,
  log_end: Moment,
  window: Duration,
) -> Moment? {
  claim if rollout.ends_by(log_end) and result is some(at) { at <= log_end }

  last = max(rollout.began(), rollout.last_moment(log_end))
  new_gone = try census.gone_since(rollout.release, last)
  old_gone = try @last_unreplaced(rollout.replaces, last)
  if census.count(rollout.replaces, last).held() > 0 { return none }
  for release in rollout.replaces {
    if census.gone_since(release, last) is some(gone) and gone > old_gone { return none }
  }

  emptied = try @empty.get(@empty.partition_point(at => at < max(old_gone, new_gone)))
  if old_gone - new_gone <= window and emptied - old_gone <= window { new_gone } else { none }
}

fn Shutdowns.last_unreplaced(self, releases: [Release], by: Moment) -> Moment? {
  releases
    .filter_map(release => {
      times = try @unreplaced.get(release)
      times.get(times.partition_point(at => at <= by) - 1)
    })
    .max()
}
