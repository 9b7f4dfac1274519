// The fleet at one moment: each host's state, and the mix of releases that they add up to.
import ./history { Change, State }
import ./messages { Host, Release }

pub type Fleet {
  pub readonly states: Map<Host, State>,
  pub readonly counts: Map<Release, Int>,  // Only the releases that some host is running.
  pub readonly unknown: Int,
  pub readonly live: Int,
}
  // The counts by release plus unknown equal the live hosts.
  claim @counts.values().sum() + @unknown == @live

  // Each number is a true count of hosts, so none is counted twice or under the wrong release.
  claim @live == @states.values().count(state => state is :running(_) | :silent(_))
  claim @unknown == @states.values().count(state => state is :silent(_))
  claim every release: Release {
    (@counts.get(release) else 0) == @states.values().count(state => state == :running(release))
  }

pub fn Fleet.new() -> Fleet { Fleet { states: Map(), counts: Map(), unknown: 0, live: 0 } }

pub fn Fleet.set(edit self, host: Host, state: State) {
  claim @states.get(host) == state
  claim every other: Host {
    other == host or @states.get(other) == (old @states).get(other)
  }

  if @states.get(host) is some(before) {
    if before.is_live() { @live -= 1 }
    match before {
      :running(release) => count_out(edit @counts, release)
      :silent(_) => @unknown -= 1
      :stopped(_) | :dead(_, _) => {}
    }
  }

  @states[host] = state
  if state.is_live() { @live += 1 }
  match state {
    :running(release) => @counts.increment(release)
    :silent(_) => @unknown += 1
    :stopped(_) | :dead(_, _) => {}
  }
}

fn count_out(edit counts: Map<Release, Int>, release: Release) {
  if counts[release] == 1 { _ = counts.swap_remove(release) } else { counts[release] -= 1 }
}

// The fleet after every change up to and including `moment`.
pub fn Fleet.at(changes: [Change], moment: Moment) -> Fleet {
  claim every host: Host {
    result.states.get(host) == history.state_at(changes, host, moment)
  }

  var fleet = Fleet.new()
  for change in changes {
    if change.at <= moment { fleet.set(change.host, change.after) }
  }

  fleet
}
