// How one more change moves the counts of hosts.
part of census

spec fn is_rising(levels: [Level]) -> Bool {
  every later in 0..levels.size {
    every earlier in 0..later { levels[earlier].at < levels[later].at }
  }
}

spec fn came_up_at(levels: [Level], at: Moment) -> Bool {
  any level in levels { level.at == at and level.came_up > 0 }
}

spec fn Census.ends_by(self, at: Moment) -> Bool {
  every release: Release {
    every level in @levels(release) { level.at <= at }
  }
}

// What the change adds to the number of hosts that are in the state at `at`.
spec fn gain(change: Change, state: State, at: Moment) -> Int {
  if change.at > at { return 0 }
  (if change.after == state { 1 } else { 0 }) - (if change.before == state { 1 } else { 0 })
}

proof fn one_more_change(changes: [Change], position: Int) {
  require history.is_consistent(changes), 0 <= position < changes.size
  claim position + 1 == changes.size or changes[position].at <= changes[position + 1].at
  claim every state: State {
    every at: Moment {
      hosts_in(changes[..position + 1], state, at)
        == hosts_in(changes[..position], state, at) + gain(changes[position], state, at)
    }
  } by {
    last_change(changes[..position + 1], state, at)
  }
}

proof fn last_change(changes: [Change], state: State, at: Moment) {
  require history.is_consistent(changes), changes.size > 0
  claim hosts_in(changes, state, at)
    == hosts_in(changes[..changes.size - 1], state, at) + gain(changes[changes.size - 1], state, at)

  earlier = changes[..changes.size - 1]
  last = changes[changes.size - 1]
  if last.at <= at {
    history.state_after_last_change(earlier, last.host, at)
    one_host_changes(states_at(earlier, at), last.host, last.after, state)
  }
}

proof fn one_host_changes(states: SpecMap<Host, State>, host: Host, after: State, state: State) {
  claim states.with_entry(host, after).entry_list().count(entry => entry.value == state)
    == states.entry_list().count(entry => entry.value == state)
      + (if after == state { 1 } else { 0 })
      - (if states.get(host) == state { 1 } else { 0 })
}

// The level at `size - 1` is the one in force at `at`.
proof fn level_in_force(levels: [Level], size: Int, at: Moment) {
  require 0 <= size <= levels.size, size == 0 or levels[size - 1].at <= at
  require every later in size..levels.size { levels[later].at > at }
  claim count_at(levels, at) == if size == 0 { Headcount {} } else { levels[size - 1].count }

  if size < levels.size { level_in_force(levels[..levels.size - 1], size, at) }
}

pub proof fn nobody_if_none_held(
  census: Census,
  changes: [Change],
  releases: [Release],
  release: Release,
  host: Host,
  at: Moment,
) {
  require census.is_true_to(changes), releases.has(release), census.held(releases, at) <= 0
  claim not history.has_release(changes, host, release, at)

  prove census.headcount(release, at).running + census.headcount(release, at).silent == 0
}
