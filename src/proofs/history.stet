// What a replay knows partway through the journal.
part of history

// The replay has taken in just the messages in `heard`, and has made no change after `now`.
spec fn Replay.follows(self, heard: [Message], now: Moment) -> Bool {
  @silence > 0s
    and @fresh_from <= heard.size
    and is_consistent(@history.changes)
    and every change in @history.changes { change.at <= now }
    and every change in @history.changes {
      every position in @fresh_from..heard.size { change.at - heard[position].at <= @silence }
    }
    and every host: Host { @knows(heard, host) }
    and every host: Host {
      every at: Moment { @agrees(heard, host, at) }
    }
}

// The host's entry is its latest state, and goes with the message that it points to.
spec fn Replay.knows(self, heard: [Message], host: Host) -> Bool {
  last = @hosts.get(host) else return latest_state(@history.changes, host) is none
  said = heard.get(last.position) else return false
  latest_state(@history.changes, host) == last.state
    and said.host == host
    and said.release == last.state.release()
    and (last.state is not :running(_) or (said.kind != :stop and last.position >= @fresh_from))
}

// The changes give the state that the host reported, unless it's yet to be silenced.
spec fn Replay.agrees(self, heard: [Message], host: Host, at: Moment) -> Bool {
  is_right = state_at(@history.changes, host, at) == reported_state(heard, @silence, host, at)
  last = @hosts.get(host) else return is_right and last_word(heard, host, at) is none
  said = heard.get(last.position) else return false
  is_overdue = last.state is :running(_) and at - said.at >= @silence
  (is_right or is_overdue) and (at < said.at or last_word(heard, host, at) == said)
}

pub proof fn state_after_last_change(changes: [Change], host: Host, at: Moment) {
  claim if every change in changes { change.at <= at } {
    state_at(changes, host, at) == latest_state(changes, host)
  }
}

// A host can only get a release by coming up on it.
pub proof fn stays_without(
  changes: [Change],
  host: Host,
  release: Release,
  from: Moment,
  to: Moment,
) {
  require is_consistent(changes), from <= to
  require every change in changes {
    not (from < change.at <= to and change.after == :running(release))
  }

  claim if has_release(changes, host, release, to) { has_release(changes, host, release, from) }

  if changes.size > 0 {
    stays_without(changes[..changes.size - 1], host, release, from, to)
    state_after_last_change(changes[..changes.size - 1], host, to)
  }
}
