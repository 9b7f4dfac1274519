// Checks each verdict that says a release is gone against the hosts' last reports.
import ./analysis { Account }
import ./limits { Limits }
import ./messages { Journal, Release }
import ./plain_log
import ./samples { journal_of }
import ./stories { accounts_of }

// Whether one of the `later` rollouts had brought the release back by `at`.
fn is_back(later: [Account], release: Release, at: Moment) -> Bool {
  later.any(account => account.rollout.release == release and account.rollout.began() <= at)
}

// The times from `since` on at which some host's last report may change.
fn times_from(journal: Journal, since: Moment) -> List<Moment> {
  [since] + journal.messages.map(said => said.at).filter(at => at > since)
}

// The last reports of the live hosts on a release that the first of these rollouts replaced, and
// none of the others had brought back.
pub fn left_behind(journal: Journal, accounts: [Account], at: Moment) -> List<messages.Message> {
  plain_log.live_at(journal, at).filter(said => {
    accounts[0].rollout.replaces.has(said.release) and not is_back(accounts[1..], said.release, at)
  })
}

test "once a rollout is complete, no live host's last report names a release that it replaced" (
  lines: List<samples.Line>,
) {
  script = samples.continued(each(samples.openings), lines)
  limits = each(samples.timeouts)
  journal = plain_log.as_if_stopped(script, limits.dead_after)
  accounts = accounts_of(script, limits)
  for position, account in accounts {
    if account.verdict.outcome != :complete { continue }
    for at in times_from(journal, account.verdict.since) {
      expect left_behind(journal, accounts[position..], at).is_empty()
    }
  }
}

// A program that called nothing complete would pass the test above.
test "a lone rollout is complete if it ends with hosts on its release, and none on a replaced one" (
  lines: List<samples.Line>,
) {
  script = samples.continued(each(samples.openings), lines)
  limits = each(Limits { silence: 24h }, Limits { dead_after: 20m })
  journal = plain_log.as_if_stopped(script, limits.dead_after)
  [account] = accounts_of(script, limits) else return
  live = plain_log.live_at(journal, journal.last_at())
  has_new = live.any(
    said => said.release == account.rollout.release and journal.last_at() - said.at < limits.silence
  )
  if has_new and not live.any(said => account.rollout.replaces.has(said.release)) {
    expect account.verdict.outcome == :complete
  }
}

test "once a rollout is unconfirmed, every host on a release that it replaced is silent" (
  lines: List<samples.Line>,
) {
  script = samples.continued(each(samples.openings), lines)
  limits = Limits { silence: 5m, dead_after: each(samples.dead_afters) }
  journal = plain_log.as_if_stopped(script, limits.dead_after)
  accounts = accounts_of(script, limits)
  for position, account in accounts {
    if account.verdict.outcome != :unconfirmed { continue }
    for at in times_from(journal, account.verdict.since) {
      expect left_behind(journal, accounts[position..], at).all(said => at - said.at >= 5m)
    }
  }
}

// Whatever follows is built on v2, since it's the only release that's left.
test "a finished rollout's story doesn't change unless the release that it replaced is back" (
  lines: List<samples.Line>,
) {
  finished = "0 a,b,c,d start v1; 10 a,b,c,d start v2"
  var script = copy finished, minutes = 30
  for line in lines {
    minutes += line.wait.minutes
    script.add("; {minutes} {line.host} {line.kind} v{Int(line.release) + 2}")
  }

  limits = Limits { silence: each(5m, 24h) }
  was = accounts_of(finished, limits)[0]
  now = accounts_of(script, limits)[0]
  expect now.rollout.replaces == was.rollout.replaces and now.waves == was.waves
  expect now.verdict == was.verdict and now.overlap == was.overlap
}
