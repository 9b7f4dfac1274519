// Answers whether a replacement makes its rollout a rolling update. It doesn't if most of the
// release's hosts were added around then, and an old one only happened to stop.
import ./messages { Release }
import ./moves { Move }

// When hosts came to each release, in time order. Turnover is left out.
pub type Influx { joins: Map<Release, List<Moment>>, replacements: Map<Release, List<Moment>> }

pub fn Influx.of(moves: [Move]) -> Influx {
  var influx = Influx { joins: Map(), replacements: Map() }
  for move in moves {
    if move.is_turnover { continue }
    match move.kind {
      :join(release) => influx.joins.get_or_insert(release, []).push(move.at)
      :replace(_, to) => influx.replacements.get_or_insert(to, []).push(move.at)
      :restart(_) | :leave(_) => {}
    }
  }

  influx
}

// Whether most of the hosts that came to the release within `window` of `at` replaced nobody.
pub fn Influx.is_mostly_added(self, release: Release, at: Moment, window: Duration) -> Bool {
  count_near(@joins, release, at, window) > count_near(@replacements, release, at, window)
}

fn count_near(
  arrivals: Map<Release, List<Moment>>,
  release: Release,
  at: Moment,
  window: Duration,
) -> Int {
  times = arrivals.get(release) else return 0
  times.partition_point(time => time <= at + window)
    - times.partition_point(time => time < at - window)
}
