// Answers whether new hosts on a replaced release were meant, or came from a stale image. They were
// meant if their arrival was a winning one: the release went on to have more running hosts than any
// other.
import ./census { Census }
import ./history { Change }
import ./messages { Release }

// A release that no host had had within the window gained some.
pub data Arrival { release: Release, at: Moment }

// How many releases there are, and the sum of their numbers, which names one that's alone.
data Tier { size: Int = 0, sum: Int = 0 }

// The tier at n is of the releases with more than n running hosts. None is empty.
type Ranking { running: Map<Release, Int> = Map(), tiers: List<Tier> = [] }

fn Ranking.add_host(edit self, release: Release) {
  edit running = @running.get_or_insert(release, 0)
  if running == @tiers.size { @tiers.push(Tier {}) }
  @tiers[running].size += 1
  @tiers[running].sum += Int(release)
  running += 1
}

fn Ranking.remove_host(edit self, release: Release) {
  edit running = @running[release]
  running -= 1
  @tiers[running].size -= 1
  @tiers[running].sum -= Int(release)
  if @tiers[running].size == 0 { _ = @tiers.pop() }
}

// Nobody leads in a tie.
fn Ranking.leader(self) -> Release? {
  top = try @tiers.last()
  if top.size == 1 { Release(top.sum) } else { none }
}

// The arrivals after which the release, without being gone for longer than `window`, took the lead
// and kept it for longer than `window` or to the log's end.
pub fn winning_arrivals(changes: [Change], census: Census, window: Duration) -> Set<Arrival> {
  var ranking = Ranking {}, arrived = Map<Release, Moment>(), winners = Set<Arrival>()
  var lead: (Arrival, Moment)? = none
  for position, change in changes {
    if change.before is some(:running(release)) { ranking.remove_host(release) }
    if change.after is :running(release) {
      ranking.add_host(release)
      if not census.was_recently_held(release, change.at, window) { arrived[release] = change.at }
    }

    // Changes with the same time count as one.
    if changes.get(position + 1)?.at == change.at { continue }
    leader = ranking.leader()
    if lead is some((arrival, since)) {
      if leader == arrival.release { continue }
      if change.at - since > window { winners.add(arrival) }
    }

    lead = leader.map(release => (Arrival { release, at: arrived[release] }, change.at))
  }

  if lead is some((arrival, _)) { winners.add(arrival) }
  winners
}
