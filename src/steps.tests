// Checks each rollout's steps against the log's own lines. The other slow models rely on them.
import server/scenarios
import ./analysis
import ./limits { Limits }
import ./main { lines_of, with_tool }
import ./outcomes
import ./plain_log { heard_on }
import ./samples { journal_of }
import ./stories { accounts_of }
import ./waves

// Each has a pool on v2 that replaced no host.
const pools: List<Text> = [
  "0 a,b start v1; 30 c start v2",
  "0 a,b start v1; 30 c,d start v2",
  "0 a,b start v1; 30 c,d start v2; 50 a stop v1",
  "0 a,b start v1; 30 c,d start v2; 50 a stop v1; 70 e,f start v3",
]

test "a host is only withdrawn if old hosts are there to take its place" (
  lines: List<samples.Line>,
) {
  journal = journal_of(samples.continued(each(pools), lines))
  silence = each(5m, 25m, 24h)
  all = analysis.analyze(journal, Limits { silence }).accounts.map(account => account.rollout)
  for position, rollout in all {
    for step in rollout.steps.filter(each => each.action == :withdrawn) {
      expect heard_on(journal, rollout.replaces, step.at, 999h) > 0
      old_hosts = heard_on(journal, rollout.replaces, step.at, silence)
      for rival in all[position..].filter(each => each.began() < step.at) {
        expect heard_on(journal, [rival.release], step.at - 1us, silence) <= old_hosts
      }
    }
  }
}

// The report on each rollout, but for its stragglers' names.
fn stories(script: Str, silence: Duration) -> List<(List<waves.Wave>, outcomes.Verdict)> {
  accounts_of(script, Limits { silence }).map(account => (account.waves, account.verdict))
}

test "swapping a host for a new one on its release tells the same story as restarting it" (
  lines: List<samples.Line>,
) {
  script = samples.continued(each(pools + samples.openings), lines.first_items(12))
  journal = journal_of(script)
  at = samples.minutes_of(journal.last_at()) + 60
  silence = each(5m, 24h)
  for said in plain_log.live_at(journal, journal.last_at()) {
    host = journal.host_name(said.host)
    release = journal.release_name(said.release)
    stop = "{at} {host} stop {release}"
    for away in [0, 15] {
      expect stories("{script}; {stop}; {at + away} new start {release}", silence)
        == stories("{script}; {stop}; {at + away} {host} start {release}", silence)
    }

    expect stories("{script}; {at} new start {release}; {stop}", silence)
      == stories("{script}; {at} {host} start {release}", silence)
  }
}

test "a pool's waves count all of its hosts, whenever an old host happens to stop" {
  size = each(3, 5)
  spacing = each(0, 1, 5)
  var script = "0 a,b,c,d,e,f heartbeat v1; {each(40..=100)} a stop v1; 200 b heartbeat v1"
  for host in 0..size { script.add("; {60 + host * spacing} new-{host} start v2") }
  [(pool_waves, _)] = stories(script, 24h) else panic("a pool is one rollout")
  expect pool_waves.sum(wave => wave.swapped + wave.beside) == size
}

test "growth during a rolling update is no part of it" {
  var script = "0 a,b,c,d,e,f heartbeat v1; {each(61..=100)} new start v2; 200 f heartbeat v1"
  for position, host in ["a", "b", "c"] { script.add("; {60 + position * 5} {host} start v2") }
  [(update_waves, _)] = stories(script, 24h) else panic("an update is one rollout")
  expect update_waves.sum(wave => wave.swapped + wave.beside) == 3
}

test "an unrelated stop doesn't begin a wave of quick swaps" with scenarios {
  script = "09:00 a,b,x heartbeat v1; 09:58 x stop v1; 10:00 c start v2; 10:00:06 a stop v1; "
    + "10:01 d start v2; 10:01:06 b stop v1"
  with_tool(() => {
    expect lines_of("rollouts --silence 1d", script) == [
      "2027-01-05T09:00:00Z to 2027-01-05T10:01:06Z: 8 messages from 5 hosts",
      "Outside rollouts: 0 restarts, 0 hosts joined, 1 host left",
      "",
      "Rollout 1: v1 -> v2, complete since 2027-01-05T10:01:06Z",
      "  wave 1  2027-01-05T10:00:00Z  1m6s  2 replaced  2 of 2 on v2",
      "  Old and new ran together for 1m6s",
    ]
  })
}

test "a fleet that was stopped first is complete when its last new host has come" with scenarios {
  script = "09:00 a,b,c heartbeat v1; 10:00 a,b,c stop v1; 10:20 d start v2; 10:30 e start v2; "
    + "10:40 f start v2"
  with_tool(() => {
    expect lines_of("rollouts --silence 1d", script) == [
      "2027-01-05T09:00:00Z to 2027-01-05T10:40:00Z: 9 messages from 6 hosts",
      "Outside rollouts: 0 restarts, 0 hosts joined, 3 hosts left",
      "",
      "Rollout 1: v1 -> v2, complete since 2027-01-05T10:40:00Z",
      "  wave 1  2027-01-05T10:20:00Z  0s  1 added  1 of 1 on v2",
      "  wave 2  2027-01-05T10:30:00Z  0s  1 added  2 of 2 on v2",
      "  wave 3  2027-01-05T10:40:00Z  0s  1 added  3 of 3 on v2",
      "  Old and new ran together for 0s",
    ]
  })
}

test "once the old fleet has stopped, new hosts count until one comes after more than the window" {
  var script = "0 a,b heartbeat v1; 10 a,b stop v1; 60 new start v2"
  var minutes = 60, counted: List<Int> = [60], is_coming = true
  for host in 0..3 {
    wait = each(0, 10, 15, 16)
    minutes += wait
    script.add("; {minutes} new-{host} start v2")
    is_coming = is_coming and wait <= 15
    if is_coming { counted.push(minutes) }
  }

  [account] = accounts_of(script, Limits {}) else panic("one rollout")
  expect account.rollout.steps.map(step => samples.minutes_of(step.at)) == counted
  expect samples.minutes_of(account.verdict.since) == counted.last()
}
