// Works out each host's state over time from its messages.
import ./messages { Host, Journal, Message, Release }

// Each state holds the release that the host last named. A silent host is live, but nobody knows
// what it's running.
pub type State = running(Release) | silent(Release) | stopped(Release)

pub fn State.release(self) -> Release {
  match self {
    :running(release) | :silent(release) | :stopped(release) => release
  }
}

pub fn State.is_live(self) -> Bool { self is not :stopped(_) }

// `before` is none at a host's first message. A start is a change even if the state stays the same.
pub data Change { at: Moment, host: Host, before: State?, after: State, is_start: Bool = false }

// The changes are in time order.
pub data History { changes: List<Change>, ignored_stops: Int }

// Returns none for a stop of a release that the host isn't on. That's usually the old process,
// ending after the new one has started, and it says nothing about the host.
fn state_after(before: State?, message: Message) -> State? {
  // A host's own report is always believed, and only a stop takes it out of the fleet.
  claim if message.kind != :stop { result == State.running(message.release) }

  // A stop does take it out, unless the host is on another release, when it's ignored.
  claim if message.kind == :stop {
    if before is none or before?.release() == message.release {
      result == State.stopped(message.release)
    } else {
      result is none
    }
  }

  if message.kind != :stop { return :running(message.release) }
  if before is some(state) and state.release() != message.release { return none }
  :stopped(message.release)
}

// A host's state, and the position in the journal of the message that it came from.
type Heard { state: State, position: Int }

type Replay {
  silence: Duration,
  hosts: Map<Host, Heard> = Map(),
  fresh_from: Size = 0,  // The messages before this position have gone stale.
  history: History = History { changes: [], ignored_stops: 0 },
}

fn Replay.hear(edit self, position: Int, message: Message) {
  before = @hosts.get(message.host)?.state
  after = state_after(before, message) else {
    @history.ignored_stops += 1
    return
  }

  @hosts[message.host] = Heard { state: after, position }
  is_start = message.kind == :start
  if is_start or before != after {
    @history.changes.push(Change { at: message.at, host: message.host, before, after, is_start })
  }
}

// Silences the hosts whose last report goes stale before `limit`. Reports go stale in the order in
// which they came, so the journal itself is the queue of timers.
fn Replay.expire_before(edit self, heard: [Message], limit: Moment) {
  while heard.get(@fresh_from) is some(message) and message.at + @silence < limit {
    edit last = @hosts.get(message.host) else panic("a host's first message is never ignored")
    if last.position == @fresh_from and last.state is :running(release) {
      last.state = :silent(release)
      @history.changes.push(Change {
        at: message.at + @silence,
        host: message.host,
        before: :running(release),
        after: :silent(release),
      })
    }

    @fresh_from += 1
  }
}

// A host goes silent when it hasn't been heard from for `silence`. Time ends at the last message.
pub fn replay(journal: Journal, silence: Duration) -> History {
  var state = Replay { silence }
  for position, message in journal.messages {
    state.expire_before(journal.messages[..position], message.at)
    state.hear(position, message)
  }

  state.expire_before(journal.messages, journal.last_at() + 1us)
  state.history
}
