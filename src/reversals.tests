// Checks when a rollout is reversed, or partly reversed.
import server/scenarios
import ./analysis { Account }
import ./limits { Limits }
import ./main { lines_of, with_tool }
import ./outcomes { Outcome, Verdict }
import ./plain_log
import ./samples { journal_of }
import ./shutdowns { shut_down }
import ./stories { accounts_of, outcomes_of }

test "a rollout is reversed when the new release is gone again" {
  expect outcomes_of("10 a,b,c start v2; 500 a,b,c start v1") == ["reversed 500"]
  expect outcomes_of("10 a start v2; 40 a stop v2") == ["reversed 40"]
  expect outcomes_of("10 a,b,c start v2; 20 a,b start v1") == ["partly_reversed 20"]
  expect outcomes_of("10 d,e,f start v2; 11 a,b,c stop v1; 50 a,b,c start v1; 51 d,e,f stop v2")
    == ["reversed 51"]
}

test "a reversed rollout stays reversed when a later one succeeds" {
  expect outcomes_of("10 a start v2; 20 a start v1; 60 a,b,c start {each("v2", "v3")}")
    == ["reversed 20", "complete 60"]
}

test "a last step back reverses a rollout that another overtook, unless a host comes back" {
  script = "10 a start v2; 55 b stop v1; 60 a start v1; 65 b start v3"
  expect outcomes_of("{script}; 200 a,b,c start v2")[0] == "reversed 60"
  expect outcomes_of("{script}; 70 d start v2")[0] == "partly_reversed 60"
}

test "a rollout that's closed in its first instant isn't dated from an earlier try" {
  script = "0 a,c start v1; 20 d start v2; 40 d start v3; 60 a start v2; 60 d heartbeat v2; "
    + "60 d start v1; 60 c start v3; 60 c heartbeat v2"
  for account in accounts_of(script, Limits {}) {
    expect account.verdict.since >= account.rollout.began()
  }
}

test "a crashed host doesn't turn a rollback into a success" {
  expect outcomes_of("1 a,b start v2; 2 a start v1; 60 a,c stop v1", 5m) == ["partly_reversed 2"]
}

test "going back from a second trial leaves the rollout before the trials as it was" {
  script = "10 a,b,c start v2; 50 a start v3; 90 a start v4; 130 a start v2"
  expect outcomes_of(script) == ["complete 10", "reversed 90", "reversed 130"]
  expect outcomes_of("{script}; 200 a,b,c start v4")[0] == "complete 10"
}

test "a rollback reverses its rollout, though the fleet was down for a while in between" {
  back = "140 {each("a,b,c", "d,e,f")} start v1; 200 g start v1"
  expect outcomes_of("60 a,b,c start v2; 120 a,b,c stop v2; {back}") == ["reversed 120"]
}

test "a rollback that leaves hosts on the new release is partly reversed, whoever goes silent" {
  reverted = each("a", "a,b")
  heard = each("c", "a,c", "b,c", "a")
  var script = "0 a,b,c start v1; 10 a,b,c start v2; 20 {reverted} start v1"
  for host in heard.split(',') {
    script.add("; 90 {host} heartbeat {if reverted.contains(host) { "v1" } else { "v2" }}")
  }

  [account] = accounts_of(script, Limits {}) else panic("one rollout")
  expect account.verdict == Verdict { outcome: :partly_reversed, since: samples.minute(20) }
}

test "a canary that's withdrawn, and a rollout that a silent host leaves in doubt" with scenarios {
  script = "0 a,b start v1; 1 c start v2; 2 c stop v2; 30 a start v3; 34 a heartbeat v3"
  with_tool(() => {
    expect lines_of("rollouts", script)[3..] == [
      "Rollout 1: v1 -> v2, reversed since 2027-01-05T12:02:00Z",
      "  wave 1  2027-01-05T12:01:00Z  0s  1 added (trial)  1 of 3 on v2",
      "  wave 2  2027-01-05T12:02:00Z  0s  1 withdrawn      0 of 2 on v2",
      "  Old and new ran together for 1m0s",
      "",
      "Rollout 2: v1 -> v3, unconfirmed since 2027-01-05T12:30:00Z",
      "  wave 1  2027-01-05T12:30:00Z  0s  1 replaced  1 of 2 on v3",
      "  Old and new ran together for 0s, or 4m0s if silent hosts kept serving",
      "  Straggler: b last reported v1, and is unknown since 2027-01-05T12:05:00Z",
    ]
  })
}

test "a canary that tries a release and its fix, and goes back, is reversed twice" with scenarios {
  script = "09:00 a,b,c heartbeat v2; 10:00 a start v3; 10:20 a start v4; 10:40 a start v2; "
    + "13:00 a,b,c start v4"
  with_tool(() => {
    expect lines_of("rollouts --silence 1d", script) == [
      "2027-01-05T09:00:00Z to 2027-01-05T13:00:00Z: 9 messages from 3 hosts",
      "Outside rollouts: 0 restarts, 0 hosts joined, 0 hosts left",
      "",
      "Rollout 1: v2 -> v3, reversed since 2027-01-05T10:20:00Z",
      "  wave 1  2027-01-05T10:00:00Z  0s  1 replaced (trial)  1 of 3 on v3",
      "  Old and new ran together for 20m0s",
      "",
      "Rollout 2: v3, v2 -> v4, reversed since 2027-01-05T10:40:00Z",
      "  wave 1  2027-01-05T10:20:00Z  0s  1 replaced (trial)  1 of 3 on v4",
      "  wave 2  2027-01-05T10:40:00Z  0s  1 reverted          0 of 3 on v4",
      "  Old and new ran together for 20m0s",
      "",
      "Rollout 3: v2 -> v4, complete since 2027-01-05T13:00:00Z",
      "  wave 1  2027-01-05T13:00:00Z  0s  3 replaced  3 of 3 on v4",
      "  Old and new ran together for 0s",
    ]
  })
}

test "a rollback stays partly reversed when its reverted host goes silent" with scenarios {
  script = "09:00 a,b,c heartbeat v1; 10:00 a,b,c start v2; 10:20 a start v1; "
    + "10:50 b,c heartbeat v2; 11:40 b,c heartbeat v2"
  with_tool(() => {
    expect lines_of("rollouts --silence 1h", script) == [
      "2027-01-05T09:00:00Z to 2027-01-05T11:40:00Z: 11 messages from 3 hosts",
      "Outside rollouts: 0 restarts, 0 hosts joined, 0 hosts left",
      "",
      "Rollout 1: v1 -> v2, partly reversed since 2027-01-05T10:20:00Z",
      "  wave 1  2027-01-05T10:00:00Z  0s  3 replaced  3 of 3 on v2",
      "  wave 2  2027-01-05T10:20:00Z  0s  1 reverted  2 of 3 on v2",
      "  Old and new ran together for 1h0m0s, or 1h20m0s if silent hosts kept serving",
      "  Straggler: b still reports v2",
      "  Straggler: c still reports v2",
    ]
  })
}

test "a trial that's reverted is reversed, though the next rollout's first swap had begun"
    with scenarios {
  script = "09:00 a,b,c heartbeat v1; 10:00 a start v2; 10:55 b stop v1; 11:00 a start v1; "
    + "11:05 b start v3; 12:00 a,c start v3"
  with_tool(() => {
    expect lines_of("rollouts --silence 1d", script) == [
      "2027-01-05T09:00:00Z to 2027-01-05T12:00:00Z: 9 messages from 3 hosts",
      "Outside rollouts: 0 restarts, 0 hosts joined, 0 hosts left",
      "",
      "Rollout 1: v1 -> v2, reversed since 2027-01-05T11:00:00Z",
      "  wave 1  2027-01-05T10:00:00Z      0s  1 replaced (trial)  1 of 3 on v2",
      "  pause   2027-01-05T10:00:00Z  1h0m0s",
      "  wave 2  2027-01-05T11:00:00Z      0s  1 reverted          0 of 2 on v2",
      "  Old and new ran together for 1h0m0s",
      "",
      "Rollout 2: v1 -> v3, complete since 2027-01-05T12:00:00Z",
      "  wave 1  2027-01-05T10:55:00Z  10m0s  1 replaced (trial)  1 of 3 on v3",
      "  pause   2027-01-05T11:05:00Z  55m0s",
      "  wave 2  2027-01-05T12:00:00Z     0s  2 replaced          3 of 3 on v3",
      "  Old and new ran together for 55m0s",
    ]
  })
}

test "a lone rollout is reversed if the fleet ends up on the release that it replaced" (
  lines: List<samples.Line>,
) {
  (script, at) = shut_down(samples.continued(each(samples.openings), lines.first_items(6)))
  back = at + each(0, 15, 16, 600)
  journal = journal_of("{script}; {back} {each("a", "x")} start v1; {back + 60} y start v1")
  [account] = analysis.analyze(journal, Limits { silence: each(5m, 24h) }).accounts else return
  if account.rollout.replaces.any(release => journal.release_name(release) == "v1") {
    expect account.verdict.outcome == :reversed
  }
}

test "a rollout is reversed if its last step goes back, and no host ever has its release again" (
  lines: List<samples.Line>,
) {
  // In each, another rollout begins while the last host goes back.
  overtaken: List<Text> = [
    "0 a,b,c start v1; 10 a start v2; 55 b stop v1; 60 a start v1; 65 b start v4",
    "0 a,b,c start v1; 10 a start v2; 60 d start v1; 61 b start v4; 62 a stop v2",
    "0 a,b,c start v1; 10 a,b start v2; 60 d start v1; 61 b start v1; 65 c start v4; 70 a stop v2",
    "0 a,b start v1; 0 c heartbeat v0; 10 a,b start v2; 60 a,b,c start v1",
    "0 a,b,c start v1; 30 d start v2; 55 b stop v1; 60 d stop v2; 65 b start v4",
  ]

  script = samples.continued(each(samples.openings + overtaken), lines.first_items(8))
  limits = each(samples.timeouts)
  journal = plain_log.as_if_stopped(script, limits.dead_after)
  for account in accounts_of(script, limits) {
    Account { rollout, verdict, .. } = account
    if rollout.last_step().action.is_forward { continue }
    stays = plain_log.stays(journal, limits.silence, rollout.release)
    is_emptied = rollout.steps.any(step => {
      not step.action.is_forward and stays.all(stay => stay.is_over_by(step.ended))
    })

    if is_emptied {
      expect verdict.outcome == :reversed and account.stragglers.is_empty()
    }
  }
}

data Attempt { wait: samples.Wait, swap: samples.Swap }

test "however many releases the canaries try, each is reversed if the fleet never got it" (
  attempts: List<Attempt>,
  first: Attempt,
  back: Attempt,
) {
  tried = [first] + attempts.first_items(4)
  var canaries = each("a", "a,b"), release = "v1", minutes = 30
  var script = "0 a,b,c,d,e heartbeat v1"
  for position, attempt in tried + [back] {
    minutes += 3 + attempt.wait.minutes
    next = if position < tried.size { "trial-{position}" } else { "v1" }
    stop = "{canaries} stop {release}"
    if attempt.swap == :new_host_first {
      canaries = canaries.split(',').map(host => "{host}-new").join(",")
    }

    start = "{canaries} start {next}"
    script += match attempt.swap {
      :in_place => "; {minutes} {start}"
      :stop_first => "; {minutes} {stop}; {minutes + 1} {start}"
      :new_host_first => "; {minutes} {start}; {minutes + 1} {stop}"
    }

    release = next
  }

  // Later, the whole fleet gets one of those releases.
  everyone = "{canaries},c,d,e" + if canaries.has(',') { "" } else { ",b" }
  script += "; {minutes + 60} {everyone} start trial-{each(0..tried.size)}"
  accounts = accounts_of(script)
  expect accounts.map(account => account.verdict.outcome)
    == List.filled(tried.size, Outcome.reversed) + [Outcome.complete]
}
