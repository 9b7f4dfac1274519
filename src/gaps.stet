// Finds the hosts that are only down for a moment, which headcounts leave out.
import ./messages { Release }
import ./moves { Move }

// A host went down at `from`, and at `until` it restarted or was replaced.
pub data Gap { from: Moment, until: Moment, is_restart: Bool }

// Each release's gaps of up to the window, in the order in which they ended.
pub type Gaps { window: Duration, by_release: Map<Release, List<Gap>> }

pub fn Gaps.of(moves: [Move], window: Duration) -> Gaps {
  var by_release = Map<Release, List<Gap>>()
  for move in moves {
    (:restart(release) | :replace(release, _)) = move.kind else continue
    if move.began < move.at and move.at - move.began <= window {
      gap = Gap { from: move.began, until: move.at, is_restart: move.kind is :restart(_) }
      by_release.get_or_insert(release, []).push(gap)
    }
  }

  Gaps { window, by_release }
}

// The gaps that the release's hosts are in, after every change up to and including `at`.
pub fn Gaps.around(self, release: Release, at: Moment) -> List<Gap> {
  all = @by_release.get(release) else return []
  later = all[all.partition_point(gap => gap.until <= at)..]
  later[..later.partition_point(gap => gap.until - at <= @window)].filter(gap => gap.from <= at)
}
