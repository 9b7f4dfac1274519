// Checks when a rollout is complete or unconfirmed, which is rule 5 of NOTES.md.
import ./analysis { Account }
import ./limits { Limits }
import ./messages { Journal, Release }
import ./plain_log
import ./samples { ReleaseName, journal_of, minute }
import ./stories { accounts_of, outcomes_of, stragglers_of }

test "a rollout is complete when the last old host is replaced or retired" {
  expect outcomes_of("10 a,b start v2; 20 c stop v1; 21 c start v2") == ["complete 21"]
  expect outcomes_of("10 a,b start v2; 90 c stop v1") == ["complete 90"]
  expect outcomes_of("10 d,e,f start v2; 90 a,b,c stop v1; 200 d,e,f stop v2") == ["complete 90"]
  expect outcomes_of("10 a,b,c start v2; 20 a,b,c start v3") == ["complete 10", "complete 20"]
}

test "a host that comes back on the old release takes completion away" {
  expect outcomes_of("5 c stop v1; 10 a,b start v2; 500 c start v1") == ["old_release_back 500"]
  expect outcomes_of("5 c stop v1; 10 a,b start v2; 50 a,b start v3; 500 c start v1")
    == ["superseded 50", "complete 50"]
}

test "a report counts even if the host moves on in the same instant" {
  expect outcomes_of("10 a,b,c start v2; 90 d start v1; 90 d stop v1") == ["complete 90"]
  expect outcomes_of("1 a start v2; 10 a start v1; 20 a start v2; 20 a start v1") == ["reversed 20"]
}

test "a host that went silent on the old release leaves it unconfirmed" {
  expect outcomes_of("1 a,b start v2; 9 a,b heartbeat v2", 5m) == ["unconfirmed 5"]
  expect outcomes_of("1 a,b start v2; 9 c heartbeat v1", 5m) == ["in_progress 1"]
  expect outcomes_of("1 a,b start v2; 9 c stop v1", 5m) == ["complete 9"]
}

test "a pool that shrinks isn't going back to old hosts that have gone silent" {
  script = "10 d,e,f start v2; 30 d,e,f heartbeat v2; 50 f stop v2"
  expect outcomes_of(script, 25m) == ["unconfirmed 25"]
}

test "a rollout that replaces its own last host is complete, though the next has begun" {
  expect outcomes_of("10 a,b start v2; 12 a stop v2; 14 c start v2; 16 a,b,c start v3")
    == ["complete 14", "complete 16"]
}

test "bringing an old release back on purpose leaves its replacement complete" {
  expect outcomes_of("10 a,b,c start v2; 50 a,b,c start v3; 90 a,b,c start v1")
    == ["complete 10", "complete 50", "complete 90"]
}

test "a stale host takes completion away, though a later rollout brought another release back" {
  script = "10 a,b,c start v2; 50 a,b,c start v3; 90 a,b,c start v4; "
    + each("130 a,b,c start v2", "130 d,e,f start v2; 160 a,b,c stop v4")
  expect outcomes_of("{script}; 200 g start v1")[0] == "superseded 50"
  expect stragglers_of("{script}; 200 g start v1") == ["g v1"]
  expect outcomes_of("{script}; 200 g,h,i,j start v1")[0] == "complete 10"
}

// Whether one of the `later` rollouts had brought the release back by `at`.
fn is_back(later: [Account], release: Release, at: Moment) -> Bool {
  later.any(account => account.rollout.release == release and account.rollout.began() <= at)
}

// The times from `since` on at which some host's last report may change.
fn times_from(journal: Journal, since: Moment) -> List<Moment> {
  [since] + journal.messages.map(said => said.at).filter(at => at > since)
}

// The last reports of the live hosts on a release that the first of these rollouts replaced, and
// none of the others had brought back.
pub fn left_behind(journal: Journal, accounts: [Account], at: Moment) -> List<messages.Message> {
  plain_log.live_at(journal, at).filter(said => {
    accounts[0].rollout.replaces.has(said.release) and not is_back(accounts[1..], said.release, at)
  })
}

test "once a rollout is complete, no live host's last report names a release that it replaced" (
  lines: List<samples.Line>,
) {
  script = samples.continued(each(samples.openings), lines)
  limits = each(samples.timeouts)
  journal = plain_log.as_if_stopped(script, limits.dead_after)
  accounts = accounts_of(script, limits)
  for position, account in accounts {
    if account.verdict.outcome != :complete { continue }
    for at in times_from(journal, account.verdict.since) {
      expect left_behind(journal, accounts[position..], at).is_empty()
    }
  }
}

test "bringing back one release leaves a complete rollout answering for the others" (
  lines: List<samples.Line>,
) {
  var script = "0 a,b start v1; " + each(
    "10 a,b start v2; 30 a,b start v3; 50 a,b start v4; 70 a,b start v2",
    "10 a,b start v2; 30 a,b start v3; 50 a,b start v4; 70 e,f,g start v2",
    "10 a start v2; 30 a,b start v3; 50 a,b start v4; 70 a,b start v1",
  )
  for said in samples.timed(lines)[1..] {
    script.add("; {said.minutes + 90} {said.host} {said.kind} {said.release}")
  }

  journal = journal_of(script)
  accounts = analysis.analyze(journal, Limits { silence: each(5m, 24h) }).accounts
  for account in accounts.filter(each => each.verdict.outcome == :complete) {
    for message in journal.messages {
      if message.kind == :stop or message.at <= account.verdict.since { continue }
      if not account.rollout.replaces.has(message.release) { continue }
      expect accounts.any(later => {
        later.rollout.release == message.release
          and account.verdict.since <= later.rollout.began() <= message.at
      })
    }
  }
}

// A program that called nothing complete would pass the two tests above.
test "a lone rollout is complete if it ends with hosts on its release, and none on a replaced one" (
  lines: List<samples.Line>,
) {
  script = samples.continued(each(samples.openings), lines)
  limits = each(Limits { silence: 24h }, Limits { dead_after: 20m })
  journal = plain_log.as_if_stopped(script, limits.dead_after)
  [account] = accounts_of(script, limits) else return
  live = plain_log.live_at(journal, journal.last_at())
  has_new = live.any(
    said => said.release == account.rollout.release and journal.last_at() - said.at < limits.silence
  )
  if has_new and not live.any(said => account.rollout.replaces.has(said.release)) {
    expect account.verdict.outcome == :complete
  }
}

test "once a rollout is unconfirmed, every host on a release that it replaced is silent" (
  lines: List<samples.Line>,
) {
  script = samples.continued(each(samples.openings), lines)
  limits = Limits { silence: 5m, dead_after: each(samples.dead_afters) }
  journal = plain_log.as_if_stopped(script, limits.dead_after)
  accounts = accounts_of(script, limits)
  for position, account in accounts {
    if account.verdict.outcome != :unconfirmed { continue }
    for at in times_from(journal, account.verdict.since) {
      expect left_behind(journal, accounts[position..], at).all(said => at - said.at >= 5m)
    }
  }
}

// Whatever follows is built on v2, since it's the only release that's left.
test "a finished rollout's story doesn't change unless the release that it replaced is back" (
  lines: List<samples.Line>,
) {
  finished = "0 a,b,c,d start v1; 10 a,b,c,d start v2"
  var script = copy finished, minutes = 30
  for line in lines {
    minutes += line.wait.minutes
    script.add("; {minutes} {line.host} {line.kind} v{Int(line.release) + 2}")
  }

  limits = Limits { silence: each(5m, 24h) }
  was = accounts_of(finished, limits)[0]
  now = accounts_of(script, limits)[0]
  expect now.rollout.replaces == was.rollout.replaces and now.waves == was.waves
  expect now.verdict == was.verdict and now.overlap == was.overlap
}

// Each rollout begins with a report of its release, and no later line names a release that its
// verdict says is gone, until a rollout brings one back. This reads the log's own lines, and none
// of the program's counts.
fn expect_sound(log: [samples.Said], silence: Duration) {
  journal = journal_of(samples.script_of(log))
  accounts = analysis.analyze(journal, Limits { silence }).accounts
  for account in accounts {
    Account { rollout, verdict, .. } = account
    expect not rollout.replaces.is_empty() and not rollout.replaces.has(rollout.release)
    expect log.any(said => {
      minute(said.minutes) == rollout.began()
        and said.kind != :stop
        and said.release.name == journal.release_name(rollout.release)
    })

    expect verdict.since >= rollout.began()
    if verdict.outcome is :paused | :old_release_back { expect not account.stragglers.is_empty() }

    gone = match verdict.outcome {
      :complete | :unconfirmed => rollout.replaces
      :reversed => [rollout.release]
      else => continue
    }

    for said in log {
      at = minute(said.minutes)
      if said.kind == :stop or at <= verdict.since { continue }
      if not gone.any(release => journal.release_name(release) == said.release.name) { continue }
      expect accounts.any(later => {
        verdict.since <= later.rollout.began() <= at
          and (rollout.replaces.has(later.rollout.release)
            or later.rollout.release == rollout.release)
      })
    }
  }
}

test "no line of a random log contradicts a verdict" (lines: List<samples.Line>) {
  expect_sound(samples.timed(lines), each(5m, 24h))
}

// Random lines seldom finish a rollout, so these come after one.
test "random lines after a finished rollout don't contradict its verdict" (
  lines: List<samples.Line>,
) {
  finished = samples.HostName.all.flat_map(host => {
    [ReleaseName.v1, :v2].map(release => samples.Line { wait: :one, host, kind: :start, release })
  })

  expect_sound(samples.timed(finished + lines), each(5m, 24h))
}
