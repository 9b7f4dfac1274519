// Indexes the history by release, to say how many hosts had a release at any time, and which.
import ./history { Change, State }
import ./messages { Host, Release }

// The hosts that report a release, and the silent ones that last did.
pub data Headcount { running: Int = 0, silent: Int = 0 }

// The hosts that may be serving the release.
pub fn Headcount.held(self) -> Int { @running + @silent }

// A release's headcount from `at` until its next level, and how many hosts came up on it at `at`.
data Level { at: Moment, count: Headcount, came_up: Int = 0 }

// An unbroken time for which a live host's last report named one release.
pub data Stay { host: Host, from: Moment, until: Moment?, silent_since: Moment? }

// Both lists are in time order.
type Record { levels: List<Level> = [], stays: List<Stay> = [] }

pub type Census { records: Map<Release, Record> }

fn Record.count(edit self, at: Moment, state: State, by: Int) {
  last = @levels.last()
  if last?.at != at {
    @levels.push(Level { at, count: last?.count else Headcount {} })
  }

  edit count = @levels[@levels.size - 1].count
  if state is :running(_) { count.running += by } else { count.silent += by }
}

pub fn Census.of(changes: [Change]) -> Census {
  var records = Map<Release, Record>(), open_stays = Map<Host, Int>()
  for change in changes {
    Change { at, host, after, .. } = change
    var is_same_stay = false
    if change.before is some(before) and before.is_live() {
      edit record = records[before.release()]
      record.count(at, before, -1)
      is_same_stay = after.is_live() and after.release() == before.release()
      if not is_same_stay { record.stays[open_stays[host]].until = at }
    }

    edit record = records.get_or_insert(after.release(), Record {})
    if not after.is_live() { continue }
    record.count(at, after, 1)
    if after is :running(_) { record.levels[record.levels.size - 1].came_up += 1 }
    if not is_same_stay {
      open_stays[host] = record.stays.size
      record.stays.push(Stay { host, from: at, until: none, silent_since: none })
    }

    record.stays[open_stays[host]].silent_since = if after is :silent(_) { at } else { none }
  }

  Census { records }
}

// The last moment before `at`. Times are kept to the microsecond.
pub fn just_before(at: Moment) -> Moment { at - 1us }

fn Census.level(self, release: Release, at: Moment) -> Level? {
  levels = @records[release].levels
  levels.get(levels.partition_point(level => level.at <= at) - 1)
}

// The hosts on any of these releases, after every change up to and including `at`.
pub fn Census.count(self, releases: [Release], at: Moment) -> Headcount {
  var total = Headcount {}
  for release in releases {
    level = @level(release, at) else continue
    total.running += level.count.running
    total.silent += level.count.silent
  }

  total
}

// Like `count`, but if no host is left running, it counts those that came up and left again at
// `at`.
pub fn Census.fleeting_count(self, releases: [Release], at: Moment) -> Headcount {
  count = @count(releases, at)
  if count.running > 0 { return count }
  levels = releases.filter_map(release => @level(release, at)).filter(level => level.at == at)
  Headcount { ..count, running: levels.sum(level => level.came_up) }
}

// Whether any host had the release at some time in the `window` before `at`.
pub fn Census.was_recently_held(self, release: Release, at: Moment, window: Duration) -> Bool {
  level = @level(release, just_before(at)) else return false
  level.count.held() > 0 or at - level.at <= window
}

// The release on the most hosts just before `at`. In an empty fleet, it's the last one that ran.
pub fn Census.incumbent(self, at: Moment) -> Release? {
  levels = @records.filter_map((release, _) => (release, try @level(release, just_before(at))))
  (release, _) =
    try levels.max_by(((_, level)) => (level.count.running, level.count.silent, level.at))
  release
}

// The times after `from`, up to and including `to`, at which the release's headcount may change.
pub fn Census.change_times(self, release: Release, from: Moment, to: Moment) -> List<Moment> {
  levels = @records[release].levels
  later = levels[levels.partition_point(level => level.at <= from)..]
  later[..later.partition_point(level => level.at <= to)].map(level => level.at)
}

pub fn Census.stays(self, release: Release) -> [Stay] { @records[release].stays }
