// Works out each host's state over time from its messages.
import ./messages { Host, Journal, Message, Release }

part proofs/history

// Each state holds the release that the host last named. A silent host is live, but nobody knows
// what it's running. A dead one was silent for so long that it's presumed to have crashed.
pub type State =
  | running(Release)
  | silent(Release)
  | stopped(Release)
  | dead(Release, last_report: Moment)

pub fn State.release(self) -> Release {
  match self {
    :running(release) | :silent(release) | :stopped(release) | :dead(release, _) => release
  }
}

pub fn State.is_live(self) -> Bool { self is :running(_) | :silent(_) }

// `before` is none at a host's first message. A start is a change even if the state stays the same.
pub data Change { at: Moment, host: Host, before: State?, after: State, is_start: Bool = false }

// The changes are in time order. `ignored_stops` has the time of each stop that was ignored.
pub data History { changes: List<Change>, ignored_stops: List<Moment> }

// The changes up to and including `end`.
pub fn up_to(changes: [Change], end: Moment) -> [Change] {
  proved require is_consistent(changes)
  claim is_consistent(result) and ends_by(result, end)
  claim every host: Host {
    every at: Moment {
      if at <= end { state_at(result, host, at) == state_at(changes, host, at) }
    }
  }

  proof in_time_order(changes)
  size = changes.partition_point(change => change.at <= end)
  changes[..size]
}

// The host's last message up to and including `at`, leaving out stops of a release that it isn't
// on.
pub spec fn last_word(log: [Message], host: Host, at: Moment) -> Message? {
  last = try log.last()
  earlier = last_word(log[..log.size - 1], host, at)
  is_stray = last.kind == :stop and earlier is some(said) and said.release != last.release
  if last.host == host and last.at <= at and not is_stray { last } else { earlier }
}

// The host's first message after `at`, leaving out stops of a release that it isn't on.
spec fn next_word(log: [Message], host: Host, at: Moment) -> Message? {
  last = try log.last()
  earlier = log[..log.size - 1]
  if next_word(earlier, host, at) is some(first) { return first }
  is_stray = last.kind == :stop
    and last_word(earlier, host, at) is some(said)
    and said.release != last.release
  if last.host == host and last.at > at and not is_stray { last } else { none }
}

// The host's next report after `at` is a heartbeat or a stop on the release that it last reported.
spec fn lives_on(log: [Message], host: Host, at: Moment) -> Bool {
  last_word(log, host, at) is some(said)
    and next_word(log, host, at) is some(next)
    and next.kind is :heartbeat | :stop
    and next.release == said.release
}

pub spec fn is_presumed_dead(
  log: [Message],
  dead_after: Duration?,
  host: Host,
  at: Moment,
) -> Bool {
  dead_after is some(wait)
    and last_word(log, host, at) is some(said)
    and said.kind != :stop
    and at - said.at >= wait
    and not lives_on(log, host, at)
}

// The messages at `from` and `to` are a report, and its host's own heartbeat or stop on the same
// release. In between, the host only sent stops of other releases, if anything.
spec fn is_survived_silence(log: [Message], from: Int, to: Int) -> Bool {
  0 <= from < to < log.size
    and log[from].kind != :stop
    and log[to].kind != :start
    and log[to].host == log[from].host
    and log[to].release == log[from].release
    and every between in from + 1..to {
      log[between].host != log[from].host
        or (log[between].kind == :stop and log[between].release != log[from].release)
    }
}

// The host's state by the log's own lines. This is rule 2 of NOTES.md.
pub spec fn reported_state(
  log: [Message],
  silence: Duration,
  dead_after: Duration?,
  host: Host,
  at: Moment,
) -> State? {
  said = try last_word(log, host, at)
  if said.kind == :stop { return :stopped(said.release) }
  if is_presumed_dead(log, dead_after, host, at) { return :dead(said.release, said.at) }
  if at - said.at < silence { :running(said.release) } else { :silent(said.release) }
}

// The host's state after every change up to and including `at`.
pub spec fn state_at(changes: [Change], host: Host, at: Moment) -> State? {
  last = try changes.last()
  if last.host == host and last.at <= at { return last.after }
  state_at(changes[..changes.size - 1], host, at)
}

pub spec fn has_release(changes: [Change], host: Host, release: Release, at: Moment) -> Bool {
  state_at(changes, host, at) is some(:running(held) | :silent(held)) and held == release
}

pub spec fn latest_state(changes: [Change], host: Host) -> State? {
  last = try changes.last()
  if last.host == host { last.after } else { latest_state(changes[..changes.size - 1], host) }
}

// The changes are in time order, each begins where its host's last one ended, a host only goes
// silent on the release that it was running, and it doesn't die before its last report.
pub spec fn is_consistent(changes: [Change]) -> Bool {
  last = changes.last() else return true
  earlier = changes[..changes.size - 1]
  is_consistent(earlier)
    and every change in earlier { change.at <= last.at }
    and last.before == latest_state(earlier, last.host)
    and (last.after is not :silent(_) or last.before == State.running(last.after.release()))
    and not (last.after is :dead(_, last_report) and last_report > last.at)
}

// No change comes after `end`, or tells of a report that does.
pub spec fn ends_by(changes: [Change], end: Moment) -> Bool {
  every change in changes {
    change.at <= end and not (change.after is :dead(_, last_report) and last_report > end)
  }
}

// Returns none for a stop of a release that the host isn't on. That's usually the old process,
// ending after the new one has started, and it says nothing about the host.
fn state_after(before: State?, message: Message) -> State? {
  // A host's own report is always believed, and only a stop takes it out of the fleet.
  claim if message.kind != :stop { result == State.running(message.release) }

  // A stop does take it out, unless the host is on another release, when it's ignored.
  claim if message.kind == :stop {
    if before is none or before?.release() == message.release {
      result == State.stopped(message.release)
    } else {
      result is none
    }
  }

  if message.kind != :stop { return :running(message.release) }
  if before is some(state) and state.release() != message.release { return none }
  :stopped(message.release)
}

// The reports that were followed by more than `dead_after` of silence, and then by the host's own
// heartbeat or stop on the same release, which shows that it lived on.
fn outlived_reports(log: [Message], dead_after: Duration) -> Set<Message> {
  proved require messages.is_in_order(log) and dead_after > 0s
  claim every host: Host {
    every at: Moment { marks_survival(result, log, dead_after, host, at) }
  }

  var latest = Map<Host, Message>(), outlived = Set<Message>()
  for position, message in log {
    invariant every said in outlived { position > 0 and said.at < log[position - 1].at }
    invariant every host, said in latest {
      position > 0
        and said.host == host
        and said.at <= log[position - 1].at
        and not outlived.has(said)
    }

    invariant every host: Host {
      every at: Moment {
        is_latest(latest.get(host), log[..position], host, at)
          and marks_survival(outlived, log[..position], dead_after, host, at)
      }
    }

    if latest.get(message.host) is some(said) {
      if message.kind == :stop and message.release != said.release { continue }
      carries_on = message.kind != :start and message.release == said.release
      if carries_on and message.at - said.at > dead_after { outlived.add(said) }
    }

    latest[message.host] = message
  }

  outlived
}

// A host's state, and the position in the journal of the message that it came from.
type Heard { state: State, position: Int }

type Replay {
  silence: Duration,
  dead_after: Duration?,
  outlived: Set<Message>,
  hosts: Map<Host, Heard> = Map(),
  fresh_from: Size = 0,    // The messages before this position have gone stale.
  awaited_from: Size = 0,  // Those before this one are older than `dead_after`.
  history: History = History { changes: [], ignored_stops: [] },
}

// Takes in the message that comes after those in `heard`.
fn Replay.hear(edit self, heard: [Message], message: Message) {
  proved require @follows(heard, message.at)
  proved require every said in heard { said.at <= message.at }
  proved require every position in @fresh_from..heard.size {
    message.at - heard[position].at <= @silence
  }

  proved require @has_given_up(heard, message.at)
  claim @follows(heard + [message], message.at) and @has_rules_of(old self)

  before = @hosts.get(message.host)?.state
  if state_after(before, message) is some(after) {
    @hosts[message.host] = Heard { state: after, position: heard.size }
    is_start = message.kind == :start
    if is_start or before != after {
      @history.changes.push(Change { at: message.at, host: message.host, before, after, is_start })
    }
  } else {
    @history.ignored_stops.push(message.at)
  }

  prove is_consistent(@history.changes)
  prove every host: Host { @knows(heard + [message], host) } by {
    prove (old self).knows(heard, host)
  }

  prove every host: Host {
    every at: Moment { @agrees(heard + [message], host, at) }
  } by {
    prove (old self).knows(heard, host) and (old self).agrees(heard, host, at)
    state_after_last_change(old @history.changes, host, at)
  }
}

// Silences the host of the oldest fresh message, unless it has spoken since.
fn Replay.expire_oldest(edit self, heard: [Message], now: ProofOnly<Moment>) {
  proved require @follows(heard, now) and messages.is_in_order(heard)
  proved require @fresh_from < heard.size and now - heard[@fresh_from].at >= @silence
  proved require @has_given_up(heard, now)
  claim @follows(heard, now) and @has_rules_of(old self)

  message = heard[@fresh_from]
  edit last = @hosts.get(message.host) else panic("a host's first message is never ignored")
  if last.position == @fresh_from and last.state is :running(release) {
    last.state = :silent(release)
    @history.changes.push(Change {
      at: message.at + @silence,
      host: message.host,
      before: :running(release),
      after: :silent(release),
    })
  }

  @fresh_from += 1
}

// Silences the hosts whose last report is too old by `now`. Reports go stale in the order in
// which they came, so the journal itself is the queue of timers.
fn Replay.expire(edit self, heard: [Message], now: Moment, older_than: Duration) {
  proved require @follows(heard, now)
    and messages.is_in_order(heard)
    and older_than >= @silence - 1us
    and @has_given_up(heard, now)
  claim @follows(heard, now) and @has_rules_of(old self) and @awaited_from == old @awaited_from
  claim every position in @fresh_from..heard.size { now - heard[position].at <= older_than }

  while heard.get(@fresh_from) is some(message) and now - message.at > older_than {
    @expire_oldest(heard, proof_only(now))
  }
}

// Presumes that the host of the oldest awaited message is dead, unless it has spoken since or will
// turn out to have lived on.
fn Replay.give_up_oldest(
  edit self,
  heard: [Message],
  dead_after: Duration,
  now: ProofOnly<Moment>,
) {
  proved require @follows(heard, now) and messages.is_in_order(heard) and @dead_after == dead_after
  proved require @awaited_from < heard.size and now - heard[@awaited_from].at >= dead_after
  claim @follows(heard, now) and @has_rules_of(old self)

  message = heard[@awaited_from]
  at = message.at + dead_after
  @expire(heard, at, older_than: @silence - 1us)  // This keeps the changes in time order.

  edit last = @hosts.get(message.host) else panic("a host's first message is never ignored")
  is_unheard = last.position == @awaited_from and not @outlived.has(message)
  if is_unheard and last.state is :silent(release) {
    last.state = :dead(release, message.at)
    @history.changes.push(Change {
      at,
      host: message.host,
      before: :silent(release),
      after: last.state,
    })
  }

  @awaited_from += 1
}

// Makes the deaths that are due up to and including `until`. The journal is their queue too.
fn Replay.give_up(edit self, heard: [Message], until: Moment, now: ProofOnly<Moment>) {
  proved require @follows(heard, now) and messages.is_in_order(heard) and until <= now
  claim @follows(heard, now) and @has_rules_of(old self) and @has_given_up(heard, until + 1us)

  dead_after = @dead_after else return
  while heard.get(@awaited_from) is some(message) and until - message.at >= dead_after {
    @give_up_oldest(heard, dead_after, now)
  }
}

// A host goes silent when it hasn't been heard from for `silence`, and may be presumed dead after
// `dead_after`. Time ends at the last message.
pub fn replay(journal: Journal, silence: Duration, dead_after: Duration? = none) -> History {
  require silence > 0s, not (dead_after is some(wait) and wait <= silence)
  claim is_consistent(result.changes)

  // A host is on the release that it last reported, and is silent once that report is stale. It's
  // dead just when the log's own lines let that be presumed.
  claim every host: Host {
    every at: Moment {
      if at <= journal.last_at() {
        state_at(result.changes, host, at)
          == reported_state(journal.messages, silence, dead_after, host, at)
      }
    }
  }

  // A host is live all through a silence that ends with its own heartbeat or stop on its release.
  claim every from, said in journal.messages {
    every to, next in journal.messages {
      every at: Moment {
        if is_survived_silence(journal.messages, from, to) and said.at <= at < next.at {
          has_release(result.changes, said.host, said.release, at)
        }
      }
    }
  } by {
    survives(journal.messages, from, to, at, journal.messages.size)
  }

  log = journal.messages
  outlived = if dead_after is some(wait) { outlived_reports(log, wait) } else { Set<Message>() }
  var state = Replay { silence, dead_after, outlived }
  for position, message in log {
    invariant state.follows(log[..position], log[max(position - 1, 0)].at)

    state.give_up(log[..position], until: message.at - 1us, now: proof_only(message.at))
    state.expire(log[..position], message.at, older_than: silence)
    state.hear(log[..position], message)
  }

  // No more messages can come in the last instant, so a report that's just due goes stale too.
  prove log[..log.size] == log
  state.give_up(log, until: journal.last_at(), now: proof_only(journal.last_at()))
  state.expire(log, journal.last_at(), older_than: silence - 1us)

  state.history
}
