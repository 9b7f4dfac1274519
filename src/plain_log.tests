// A slow, plain reading of a log's own lines. It shares no code with the stages that it checks.
import ./census { Stay }
import ./limits { Limits }
import ./messages { Host, Journal, Message, Release }
import ./rollouts { Rollout }
import ./samples { journal_of, minutes_of }

// Each host's last message, leaving out stops of a release that it isn't on.
pub fn last_words(messages: [Message]) -> Map<Host, Message> {
  var last = Map<Host, Message>()
  for message in messages {
    is_elsewhere = last.get(message.host) is some(earlier) and earlier.release != message.release
    if not (message.kind == :stop and is_elsewhere) { last[message.host] = message }
  }

  last
}

fn unstopped_at(journal: Journal, at: Moment) -> List<Message> {
  last_words(journal.messages.filter(said => said.at <= at))
    .values()
    .filter(said => said.kind != :stop)
}

// The reports after which a host is presumed dead, in the log's order.
pub fn dying_words(journal: Journal, dead_after: Duration?) -> List<Message> {
  wait = dead_after else return []
  var found = List<Message>()
  for position, said in journal.messages {
    if said.kind == :stop or said.at + wait > journal.last_at() { continue }
    next = journal.messages[position + 1..].first_where(later => {
      later.host == said.host and (later.kind != :stop or later.release == said.release)
    })

    if next is some(report) {
      if report.at <= said.at + wait { continue }
      if report.kind is :heartbeat | :stop and report.release == said.release { continue }
    }

    found.push(said)
  }

  found
}

// The script's log, with a stop in place of each presumed death. Hosts and releases keep their
// numbers, so a model that knows nothing of deaths can read this to check the script's report.
pub fn as_if_stopped(script: Str, dead_after: Duration?) -> Journal {
  journal = journal_of(script)
  wait = dead_after else return journal
  var whole = copy script
  for said in dying_words(journal, wait) {
    host = journal.host_name(said.host)
    whole.add("; {minutes_of(said.at + wait)} {host} stop {journal.release_name(said.release)}")
  }

  journal_of(whole)
}

// The last report of each host that's presumed dead at `at`.
pub fn dead_at(journal: Journal, at: Moment, dead_after: Duration?) -> List<Message> {
  wait = dead_after else return []
  dying = dying_words(journal, dead_after)
  unstopped_at(journal, at).filter(said => dying.has(said) and said.at + wait <= at)
}

// The last report of each host that's live, after every message up to and including `at`.
pub fn live_at(journal: Journal, at: Moment, dead_after: Duration? = none) -> List<Message> {
  dead = dead_at(journal, at, dead_after)
  unstopped_at(journal, at).filter(said => not dead.has(said))
}

// The hosts on these releases that had been heard from within `silence`.
pub fn heard_on(journal: Journal, releases: [Release], at: Moment, silence: Duration) -> Int {
  live_at(journal, at).count(said => releases.has(said.release) and at - said.at < silence)
}

// The first messages that show a release to have been running when the log began.
pub fn roll_call(journal: Journal, limits: Limits) -> List<Message> {
  var first = Map<Host, Message>()
  for message in journal.messages { _ = first.get_or_insert(message.host, message) }
  first.values().filter(said => {
    waited = said.at - journal.first_at()
    said.kind != :start and waited <= limits.silence and waited <= limits.window
  })
}

// Whether some host had the release just before the message at `position`.
pub fn was_running(journal: Journal, limits: Limits, release: Release, position: Int) -> Bool {
  heard = last_words(journal.messages[..position])
  heard.any((_, said) => said.kind != :stop and said.release == release)
    or roll_call(journal, limits).any(said => said.release == release and not heard.has(said.host))
}

// Each unbroken time for which a host was on the release, host by host.
pub fn stays(journal: Journal, silence: Duration, release: Release) -> List<Stay> {
  var stays = List<Stay>()
  for host in last_words(journal.messages).keys() {
    var reports = List<Moment>()
    for said in journal.messages.filter(each => each.host == host) {
      is_stop = said.kind == :stop
      if said.release == release and not is_stop { reports.push(said.at) }
      has_left = is_stop == (said.release == release)
      if has_left and reports.last() is some(last) {
        silent_since: Moment? = if last + silence < said.at { last + silence } else { none }
        stays.push(Stay { host, from: reports[0], until: said.at, silent_since })
        reports.clear()
      }
    }

    stale_at = (reports.last() else continue) + silence
    silent_since: Moment? = if stale_at <= journal.last_at() { stale_at } else { none }
    stays.push(Stay { host, from: reports[0], until: none, silent_since })
  }

  stays
}

// Whether a host was on a replaced release as the instant `at` began, or during it.
pub fn had_old_hosts(journal: Journal, rollout: Rollout, at: Moment) -> Bool {
  during = journal.messages.filter(said => said.at == at and said.kind != :stop)
  (live_at(journal, at - 1us) + during).any(said => rollout.replaces.has(said.release))
}

// When the rollout's release had gone for good, before it was closed.
pub fn gone_at(journal: Journal, rollout: Rollout) -> Moment? {
  last = rollout.last_moment(journal.last_at())
  own = stays(journal, 24h, rollout.release).filter(stay => stay.from <= last)
  if own.all(stay => stay.is_over_by(last)) {
    own.filter_map(stay => stay.until).max()
  } else {
    none
  }
}

// Those of the rollouts that replace this one's release, and swapped a host as its last one went.
pub fn last_hosts_takers(journal: Journal, all: [Rollout], rollout: Rollout) -> List<Rollout> {
  gone = gone_at(journal, rollout) else return []
  all.filter(rival => {
    rival.replaces.has(rollout.release)
      and rival.steps.any(
        step => step.action == :replaced and (step.began == gone or step.ended == gone)
      )
  })
}
