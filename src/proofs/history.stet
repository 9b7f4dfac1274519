// What a replay knows partway through the journal.
part of history

// The replay has taken in just the messages in `heard`, and has made no change after `now`.
spec fn Replay.follows(self, heard: [Message], now: Moment) -> Bool {
  @silence > 0s
    and @awaited_from <= @fresh_from <= heard.size
    and not (@dead_after is some(wait) and wait <= @silence)
    and is_consistent(@history.changes)
    and every change in @history.changes { change.at <= now }
    and every change in @history.changes {
      every position in @fresh_from..heard.size { change.at - heard[position].at <= @silence }
    }
    and every change in @history.changes { @has_given_up(heard, change.at) }
    and every host: Host { @knows(heard, host) }
    and every host: Host {
      every at: Moment { @agrees(heard, host, at) }
    }
}

// No message that's still awaited was due to end in a death before `at`.
spec fn Replay.has_given_up(self, heard: [Message], at: Moment) -> Bool {
  wait = @dead_after else return true
  every position in @awaited_from..heard.size { at - heard[position].at <= wait }
}

spec fn Replay.has_rules_of(self, other: Replay) -> Bool {
  @silence == other.silence
    and @dead_after == other.dead_after
    and identical(@outlived, other.outlived)
}

// Whether a host that said nothing after this report is dead by `at`.
spec fn Replay.is_fatal(self, said: Message, at: Moment) -> Bool {
  @dead_after is some(wait) and at - said.at >= wait and not @outlived.has(said)
}

// The state that the host reported in `heard`. Only `outlived` tells of the rest of the log.
spec fn Replay.due_state(self, heard: [Message], host: Host, at: Moment) -> State? {
  said = try last_word(heard, host, at)
  if said.kind == :stop { return :stopped(said.release) }
  if @is_fatal(said, at) { return :dead(said.release, said.at) }
  if at - said.at < @silence { :running(said.release) } else { :silent(said.release) }
}

// The host's entry is its latest state, and goes with the message that it points to.
spec fn Replay.knows(self, heard: [Message], host: Host) -> Bool {
  last = @hosts.get(host) else return latest_state(@history.changes, host) is none
  said = heard.get(last.position) else return false
  latest_state(@history.changes, host) == last.state
    and said.host == host
    and said.release == last.state.release()
    and (last.state is not :running(_) or (said.kind != :stop and last.position >= @fresh_from))
    and (last.state is not :silent(_)
      or (said.kind != :stop and (last.position >= @awaited_from or @outlived.has(said))))
}

// The changes give the state that the host reported, unless it's yet to be silenced or given
// up for dead.
spec fn Replay.agrees(self, heard: [Message], host: Host, at: Moment) -> Bool {
  is_right = state_at(@history.changes, host, at) == @due_state(heard, host, at)
  last = @hosts.get(host) else return is_right and last_word(heard, host, at) is none
  said = heard.get(last.position) else return false
  is_overdue = (last.state is :running(_) and at - said.at >= @silence)
    or (last.state is :silent(_) and @is_fatal(said, at))
  (is_right or is_overdue) and (at < said.at or last_word(heard, host, at) == said)
}

// `latest` is the host's last word in the whole log.
spec fn is_latest(latest: Message?, log: [Message], host: Host, at: Moment) -> Bool {
  said = latest else return last_word(log, host, at) is none and next_word(log, host, at) is none
  if said.at <= at {
    return last_word(log, host, at) == said and next_word(log, host, at) is none
  }

  next_word(log, host, at) is not none
}

// If the host's last report is `wait` old, it's in `outlived` just when the host lives on.
spec fn marks_survival(
  outlived: Set<Message>,
  log: [Message],
  wait: Duration,
  host: Host,
  at: Moment,
) -> Bool {
  said = last_word(log, host, at) else return true
  said.host == host
    and said.at <= at
    and (at - said.at < wait or outlived.has(said) == lives_on(log, host, at))
}

// During such a silence, the messages at its ends are its host's last word and its next. That goes
// for the log's first `size` messages too.
proof fn survives(log: [Message], from: Int, to: Int, at: Moment, size: Int) {
  require messages.is_in_order(log), is_survived_silence(log, from, to)
  require log[from].at <= at < log[to].at, from < size <= log.size
  claim last_word(log[..size], log[from].host, at) == log[from]
  claim next_word(log[..size], log[from].host, at) == if to < size { log[to] } else { none }

  if size > from + 1 { survives(log, from, to, at, size - 1) }
}

pub proof fn state_after_last_change(changes: [Change], host: Host, at: Moment) {
  claim if every change in changes { change.at <= at } {
    state_at(changes, host, at) == latest_state(changes, host)
  }
}

proof fn in_time_order(changes: [Change]) {
  require is_consistent(changes)
  claim every later in 0..changes.size {
    every earlier in 0..later { changes[earlier].at <= changes[later].at }
  }

  claim every change in changes {
    not (change.after is :dead(_, last_report) and last_report > change.at)
  }

  if changes.size > 0 { in_time_order(changes[..changes.size - 1]) }
}

// A host can only get a release by coming up on it.
pub proof fn stays_without(
  changes: [Change],
  host: Host,
  release: Release,
  from: Moment,
  to: Moment,
) {
  require is_consistent(changes), from <= to
  require every change in changes {
    not (from < change.at <= to and change.after == :running(release))
  }

  claim if has_release(changes, host, release, to) { has_release(changes, host, release, from) }

  if changes.size > 0 {
    stays_without(changes[..changes.size - 1], host, release, from, to)
    state_after_last_change(changes[..changes.size - 1], host, to)
  }
}
