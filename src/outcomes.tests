// Checks the choice among the outcomes, on generated logs.
import ./analysis { Account }
import ./messages { Journal }
import ./plain_log { had_old_hosts }
import ./samples { journal_of, minutes_of }
import ./shutdowns { shut_down }
import ./stories { accounts_of }

test "a lone rollout is reversed if the fleet ends up on the release that it replaced" (
  lines: List<samples.Line>,
) {
  (script, at) = shut_down(samples.continued(each(samples.openings), lines.first_items(6)))
  back = at + each(0, 15, 16, 600)
  journal = journal_of("{script}; {back} {each("a", "x")} start v1; {back + 60} y start v1")
  [account] = analysis.analyze(journal, Limits { silence: each(5m, 24h) }).accounts else return
  if account.rollout.replaces.any(release => journal.release_name(release) == "v1") {
    expect account.verdict.outcome == :reversed
  }
}

test "a rollout that the log leaves hanging is dated from the end of its waves" (
  lines: List<samples.Line>,
) {
  slow_swap = "0 a,b,e start v1; 10 d start v2; 12 a start v2; 24 b stop v1"
  journal = journal_of(samples.continued(each(samples.openings + [slow_swap]), lines))
  limits = Limits { silence: each(5m, 24h) }
  for account in analysis.analyze(journal, limits).accounts {
    Verdict { outcome, since } = account.verdict
    if outcome is not :on_trial | :in_progress | :paused | :partly_reversed { continue }
    var ends = account.waves.map(wave => wave.ended)
    if outcome == :partly_reversed and account.rollout.last_step().action.is_forward {
      ends.push(account.rollout.undoing_pool_at else panic("only a pool goes back without a step"))
    }

    expect since == ends.max()
    if outcome is :in_progress | :paused {
      expect (outcome == :paused) == (journal.last_at() - since >= limits.pause)
    }
  }
}

test "a rollback that leaves hosts on the new release is partly reversed, whoever goes silent" {
  reverted = each("a", "a,b")
  heard = each("c", "a,c", "b,c", "a")
  var script = "0 a,b,c start v1; 10 a,b,c start v2; 20 {reverted} start v1"
  for host in heard.split(',') {
    script.add("; 90 {host} heartbeat {if reverted.contains(host) { "v1" } else { "v2" }}")
  }

  [account] = accounts_of(script, Limits {}) else panic("one rollout")
  expect account.verdict == Verdict { outcome: :partly_reversed, since: samples.minute(20) }
}

data Attempt { wait: samples.Wait, swap: samples.Swap }

test "however many releases the canaries try, each is reversed if the fleet never got it" (
  attempts: List<Attempt>,
  first: Attempt,
  back: Attempt,
) {
  tried = [first] + attempts.first_items(4)
  var canaries = each("a", "a,b"), release = "v1", minutes = 30
  var script = "0 a,b,c,d,e heartbeat v1"
  for position, attempt in tried + [back] {
    minutes += 3 + attempt.wait.minutes
    next = if position < tried.size { "trial-{position}" } else { "v1" }
    stop = "{canaries} stop {release}"
    if attempt.swap == :new_host_first {
      canaries = canaries.split(',').map(host => "{host}-new").join(",")
    }

    start = "{canaries} start {next}"
    script += match attempt.swap {
      :in_place => "; {minutes} {start}"
      :stop_first => "; {minutes} {stop}; {minutes + 1} {start}"
      :new_host_first => "; {minutes} {start}; {minutes + 1} {stop}"
    }

    release = next
  }

  // Later, the whole fleet gets one of those releases.
  everyone = "{canaries},c,d,e" + if canaries.has(',') { "" } else { ",b" }
  script += "; {minutes + 60} {everyone} start trial-{each(0..tried.size)}"
  accounts = accounts_of(script)
  expect accounts.map(account => account.verdict.outcome)
    == List.filled(tried.size, Outcome.reversed) + [Outcome.complete]
}

// The last minute at which a replaced release was back, after more than `window` minutes without
// any since the waves ended. This walks through the log's own lines a minute at a time.
fn last_comeback(journal: Journal, account: Account, window: Int) -> Int? {
  waves_end = account.waves.map(wave => minutes_of(wave.ended)).sorted()[account.waves.size - 1]
  var last_seen = waves_end, comeback: Int? = none
  for minutes in waves_end + 1..=minutes_of(journal.last_at()) {
    if not had_old_hosts(journal, account.rollout, samples.minute(minutes)) { continue }
    was_away = not plain_log.live_at(journal, samples.minute(minutes) - 1us)
      .any(said => account.rollout.replaces.has(said.release))
    if was_away and minutes - last_seen > window { comeback = minutes }
    last_seen = minutes
  }

  comeback
}

fn expect_true_ending(script: Str) {
  window = each(15, 20)
  limits = Limits { ..each(samples.timeouts), window: 1m * window }
  journal = plain_log.as_if_stopped(script, limits.dead_after)
  for account in accounts_of(script, limits) {
    Verdict { outcome, since } = account.verdict
    is_back = outcome == :old_release_back
    if not is_back and outcome is not :on_trial | :in_progress | :paused { continue }
    expect last_comeback(journal, account, window) == if is_back { minutes_of(since) } else { none }
  }
}

test "a rollout that the log leaves hanging had finished just when its old release is back" (
  lines: List<samples.Line>,
) {
  expect_true_ending(samples.continued(each(samples.openings), lines.first_items(8)))
}

// Random lines seldom clear the old release and bring it back. Here only its hosts come and go.
test "a rollout had finished just when its old release is back, whatever the old hosts do" (
  lines: List<samples.Line>,
) {
  opening = each(
    "0 a start v1; 20 x start v2; 40 a stop v1",
    "0 a,b start v1; 20 x,y start v2; 40 a,b stop v1",
    "0 a,b start v1; 20 a,b start v2",
    "0 a,b start v1; 1 a,b stop v1; 30 x start v2; 40 y start v2",
  )

  on_v1 = lines.first_items(10).map(line => samples.Line { ..line, release: :v1 })
  expect_true_ending(samples.continued(opening, on_v1))
}

test "a rollout is reversed if its last step goes back, and no host ever has its release again" (
  lines: List<samples.Line>,
) {
  // In each, another rollout begins while the last host goes back.
  overtaken: List<Text> = [
    "0 a,b,c start v1; 10 a start v2; 55 b stop v1; 60 a start v1; 65 b start v4",
    "0 a,b,c start v1; 10 a start v2; 60 d start v1; 61 b start v4; 62 a stop v2",
    "0 a,b,c start v1; 10 a,b start v2; 60 d start v1; 61 b start v1; 65 c start v4; 70 a stop v2",
    "0 a,b start v1; 0 c heartbeat v0; 10 a,b start v2; 60 a,b,c start v1",
    "0 a,b,c start v1; 30 d start v2; 55 b stop v1; 60 d stop v2; 65 b start v4",
  ]

  script = samples.continued(each(samples.openings + overtaken), lines.first_items(8))
  limits = each(samples.timeouts)
  journal = plain_log.as_if_stopped(script, limits.dead_after)
  for account in accounts_of(script, limits) {
    Account { rollout, verdict, .. } = account
    if rollout.last_step().action.is_forward { continue }
    stays = plain_log.stays(journal, limits.silence, rollout.release)
    is_emptied = rollout.steps.any(step => {
      not step.action.is_forward and stays.all(stay => stay.is_over_by(step.ended))
    })

    if is_emptied {
      expect verdict.outcome == :reversed and account.stragglers.is_empty()
    }
  }
}
