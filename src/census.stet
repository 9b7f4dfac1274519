// Indexes the history by release, to say how many hosts had a release at any time, and which.
import ./history { Change, State }
import ./messages { Host, Release }
import ./tenures { Tenure, Tenures }

part proofs/census

// The hosts that report a release, and the silent ones that last did.
pub data Headcount { running: Int = 0, silent: Int = 0 }

// The hosts that may be serving the release.
pub fn Headcount.held(self) -> Int { @running + @silent }

pub fn Headcount.add(edit self, other: Headcount) {
  @running += other.running
  @silent += other.silent
}

// A release's headcount from `at` until its next level, and how many hosts came up on it at `at`.
data Level { at: Moment, count: Headcount, came_up: Size = 0 }

// An unbroken time for which a live host's last report named one release.
pub data Stay { host: Host, from: Moment, until: Moment?, silent_since: Moment? }

pub fn Stay.is_over_by(self, at: Moment) -> Bool { @until is some(until) and until <= at }

pub spec fn Stay.ends_by(self, end: Moment) -> Bool {
  (@until else end) <= end and (@silent_since else end) <= end
}

// Both lists are in time order.
type Record { levels: List<Level> = [], stays: List<Stay> = [] }
  claim is_rising(@levels)

pub type Census { records: Map<Release, Record> }

spec fn states_at(changes: [Change], at: Moment) -> SpecMap<Host, State> {
  claim every host: Host { result.get(host) == history.state_at(changes, host, at) }

  last = changes.last() else return SpecMap<Host, State>()
  earlier = states_at(changes[..changes.size - 1], at)
  if last.at <= at { earlier.with_entry(last.host, last.after) } else { earlier }
}

// How many hosts are in the state, after every change up to and including `at`.
pub spec fn hosts_in(changes: [Change], state: State, at: Moment) -> Int {
  states_at(changes, at).entry_list().count(entry => entry.value == state)
}

// The headcount of the last level up to and including `at`.
spec fn count_at(levels: [Level], at: Moment) -> Headcount {
  last = levels.last() else return Headcount {}
  if last.at <= at { last.count } else { count_at(levels[..levels.size - 1], at) }
}

spec fn Census.levels(self, release: Release) -> [Level] {
  if @records.get(release) is some(record) { record.levels } else { [] }
}

pub spec fn Census.headcount(self, release: Release, at: Moment) -> Headcount {
  count_at(@levels(release), at)
}

// The live hosts on any of these releases.
pub spec fn Census.held(self, releases: [Release], at: Moment) -> Int {
  releases.sum(release => @headcount(release, at).running + @headcount(release, at).silent)
}

pub spec fn Census.is_never_negative(self) -> Bool {
  every release: Release {
    every at: Moment {
      @headcount(release, at).running >= 0 and @headcount(release, at).silent >= 0
    }
  }
}

// Every headcount is a true count of the hosts' states.
pub spec fn Census.is_true_to(self, changes: [Change]) -> Bool {
  every release: Release {
    every at: Moment {
      @headcount(release, at).running == hosts_in(changes, :running(release), at)
        and @headcount(release, at).silent == hosts_in(changes, :silent(release), at)
    }
  }
}

// Each time that a host came up on a release is marked in that release's levels.
pub spec fn Census.marks_arrivals(self, changes: [Change]) -> Bool {
  every change in changes {
    if change.after is :running(release) { came_up_at(@levels(release), change.at) }
  }
}

pub spec fn Census.stays_end_by(self, end: Moment) -> Bool {
  every _, record in @records {
    every stay in record.stays { stay.ends_by(end) }
  }
}

fn Record.count(edit self, at: Moment, state: State, by: Int) {
  proved require every level in @levels { level.at <= at }
  claim every level in @levels { level.at <= at }
  claim if state is :running(_) and by > 0 { came_up_at(@levels, at) }
  claim every time: Moment {
    if came_up_at(old @levels, time) { came_up_at(@levels, time) }
  }

  claim every time: Moment {
    count_at(@levels, time).running
        == count_at(old @levels, time).running
          + (if at <= time and state is :running(_) { by } else { 0 })
      and count_at(@levels, time).silent
        == count_at(old @levels, time).silent
          + (if at <= time and state is not :running(_) { by } else { 0 })
  }

  last = @levels.last()
  if last?.at != at {
    @levels.push(Level { at, count: last?.count else Headcount {} })
  }

  edit level = @levels[@levels.size - 1]
  if state is :running(_) { level.count.running += by } else { level.count.silent += by }
  if state is :running(_) and by > 0 { level.came_up += by }
}

// `open_stays` has the position of each live host's stay.
fn Census.add(edit self, edit open_stays: Map<Host, Int>, change: Change) {
  proved require @ends_by(change.at)
  claim @ends_by(change.at)
  claim every end: Moment {
    if (old self).stays_end_by(end) and change.at <= end { @stays_end_by(end) }
  }

  claim if change.after is :running(release) { came_up_at(@levels(release), change.at) }
  claim every release: Release {
    every at: Moment {
      if came_up_at((old self).levels(release), at) { came_up_at(@levels(release), at) }
    }
  }

  claim every release: Release {
    every at: Moment {
      @headcount(release, at).running
          == (old self).headcount(release, at).running + gain(change, :running(release), at)
        and @headcount(release, at).silent
          == (old self).headcount(release, at).silent + gain(change, :silent(release), at)
    }
  }

  Change { at, host, after, .. } = change
  var is_same_stay = false
  if change.before is some(before) and before.is_live() {
    edit record = @records[before.release()]
    record.count(at, before, -1)
    is_same_stay = after.is_live() and after.release() == before.release()
    if not is_same_stay { record.stays[open_stays[host]].until = at }
  }

  edit record = @records.get_or_insert(after.release(), Record {})
  if not after.is_live() { return }
  record.count(at, after, 1)
  if not is_same_stay {
    open_stays[host] = record.stays.size
    record.stays.push(Stay { host, from: at, until: none, silent_since: none })
  }

  record.stays[open_stays[host]].silent_since = if after is :silent(_) { at } else { none }
}

pub fn Census.of(changes: [Change]) -> Census {
  proved require history.is_consistent(changes)
  claim result.is_true_to(changes) and result.is_never_negative() and result.marks_arrivals(changes)
  claim every end: Moment {
    if history.ends_by(changes, end) { result.stays_end_by(end) }
  }

  var census = Census { records: Map() }, open_stays = Map<Host, Int>()
  for position, change in changes {
    invariant census.is_true_to(changes[..position])

    census.add(edit open_stays, change)
    proof one_more_change(changes, position)
  }

  census
}

// The last moment before `at`. Times are kept to the microsecond.
pub fn just_before(at: Moment) -> Moment { at - 1us }

fn Census.level(self, release: Release, at: Moment) -> Level? {
  claim (result?.count else Headcount {}) == @headcount(release, at)

  levels = @records[release].levels
  reached = levels.partition_point(level => level.at <= at)
  proof level_in_force(levels, reached, at)
  levels.get(reached - 1)
}

// The hosts on any of these releases, after every change up to and including `at`.
pub fn Census.count(self, releases: [Release], at: Moment) -> Headcount {
  claim result.running == releases.sum(release => @headcount(release, at).running)
  claim result.silent == releases.sum(release => @headcount(release, at).silent)

  var total = Headcount {}
  for release in releases {
    if @level(release, at) is some(level) { total.add(level.count) }
  }

  total
}

// Whether any host had the release at some time in the `window` before `at`.
pub fn Census.was_recently_held(self, release: Release, at: Moment, window: Duration) -> Bool {
  claim if @held([release], just_before(at)) > 0 { result }

  level = @level(release, just_before(at)) else return false
  level.count.held() > 0 or at - level.at <= window
}

// The release on the most hosts just before `at`. In an empty fleet, it's the last one that ran.
pub fn Census.incumbent(self, at: Moment) -> Release? { @commonest(@records.keys(), at) }

// The same, among these releases.
pub fn Census.commonest(self, releases: [Release], at: Moment) -> Release? {
  levels = releases.filter_map(release => (release, try @level(release, just_before(at))))
  (release, _) =
    try levels.max_by(((_, level)) => (level.count.running, level.count.silent, level.at))
  release
}

// A release is in the fleet from its first host until it has had none for longer than `window`.
pub fn Census.tenures(self, window: Duration) -> Tenures {
  var all = List<Tenure>()
  for release, record in @records {
    var has_left = true
    for position, level in record.levels {
      if has_left { all.push(Tenure { release, from: level.at, until: none }) }
      is_back_soon = record.levels.get(position + 1) is some(next) and next.at - level.at <= window
      has_left = level.count.held() == 0 and not is_back_soon
      if has_left { all[all.size - 1].until = level.at + window }
    }
  }

  Tenures.of(all)
}

// What happened to a release's headcount at one time. `by` is the net change.
pub data Shift { at: Moment, release: Release, by: Headcount, came_up: Int }

pub spec fn Shift.gain_by(self, at: Moment) -> Int {
  if @at <= at { @by.running + @by.silent } else { 0 }
}

// The release's shifts from `from` to `to`, including both.
pub fn Census.shifts(self, release: Release, from: Moment, to: Moment) -> List<Shift> {
  claim every shift in result { shift.release == release and from <= shift.at <= to }
  claim every at: Moment {
    if from <= at <= to {
      @held([release], just_before(from)) + result.sum(shift => shift.gain_by(at))
        == @held([release], at)
    }
  }

  levels = @records[release].levels
  first = levels.partition_point(level => level.at < from)
  end = max(first, levels.partition_point(level => level.at <= to))
  var shifts = List<Shift>(), before = @count([release], just_before(from))
  spec start = before.running + before.silent
  prove start == @held([release], just_before(from))
  prove every at: Moment {
    if from <= at and (first == levels.size or at < levels[first].at) {
      count_at(levels, at) == before
    }
  } by {
    level_in_force(levels, first, at)
    level_in_force(levels, first, just_before(from))
  }

  for position in first..end {
    invariant every shift in shifts { shift.release == release and from <= shift.at <= to }
    invariant every at: Moment {
      if position == first or levels[position - 1].at <= at {
        start + shifts.sum(shift => shift.gain_by(at)) == before.running + before.silent
      }
    }

    invariant every at: Moment {
      if from <= at and (position == levels.size or at < levels[position].at) {
        start + shifts.sum(shift => shift.gain_by(at))
          == count_at(levels, at).running + count_at(levels, at).silent
      }
    }

    Level { at, count, came_up, .. } = levels[position]
    by = Headcount { running: count.running - before.running, silent: count.silent - before.silent }
    shifts.push(Shift { at, release, by, came_up })
    before = count
    prove every time: Moment {
      if at <= time and (position + 1 == levels.size or time < levels[position + 1].at) {
        count_at(levels, time) == count
      }
    } by {
      level_in_force(levels, position + 1, time)
    }
  }

  shifts
}

// When the release's last host left it, if it has none at `at`.
pub fn Census.gone_since(self, release: Release, at: Moment) -> Moment? {
  level = try @level(release, at)
  if level.count.held() == 0 { level.at } else { none }
}

// The first time, at or after `from`, at which some host is running the release.
pub fn Census.next_running(self, release: Release, from: Moment) -> Moment? {
  claim if result is some(at) { from <= at and @headcount(release, at).running > 0 }

  if @count([release], from).running > 0 { return from }
  levels = @records[release].levels
  prove every position, level in levels { count_at(levels, level.at) == level.count } by {
    level_in_force(levels, position + 1, level.at)
  }

  later = levels[levels.partition_point(level => level.at <= from)..]
  later.first_where(level => level.count.running > 0)?.at
}

// Whether any host came up on the release from `from` to `to`, including both.
pub fn Census.has_come_up(self, release: Release, from: Moment, to: Moment) -> Bool {
  claim result or every at: Moment { not (from <= at <= to and came_up_at(@levels(release), at)) }

  levels = @records[release].levels
  later = levels[levels.partition_point(level => level.at < from)..]
  later.first_where(level => level.came_up > 0) is some(next) and next.at <= to
}

pub fn Census.stays(self, release: Release) -> [Stay] { @records[release].stays }
