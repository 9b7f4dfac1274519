// Checks when a rollout is abandoned.
import server/scenarios
import ./analysis { Account }
import ./limits { Limits }
import ./main { lines_of, with_tool }
import ./messages { Journal }
import ./outcomes { Verdict }
import ./plain_log { had_old_hosts }
import ./samples { journal_of, minutes_of }
import ./stories { accounts_of, outcomes_of, stragglers_of }

test "shutting the fleet down isn't a reversal" {
  expect outcomes_of("10 a start v2; 60 a stop v2; 61 b,c stop v1") == ["abandoned 60"]
}

test "a rollout is abandoned if its last host stopped, though a failed one took another" {
  script = "10 a,b start v2; 30 a start v3; 40 a stop v3; 90 c stop v1; 90 b stop v2"
  expect outcomes_of(script) == ["abandoned 90", "reversed 40"]
}

test "a rollout had finished if its release outlives the last old host by more than the window" {
  script = "10 a start v2; 60 b,c stop v1"
  expect outcomes_of("{script}; 75 a stop v2") == ["abandoned 75"]
  expect outcomes_of("{script}; 76 a stop v2") == ["complete 60"]
  expect outcomes_of("{script}; 61 a stop v2; 900 a start v2") == ["complete 60"]
}

test "or if that host was replaced, however soon the fleet shuts down" {
  last = each("60 c start v2", "59 c stop v1; 60 c start v2")
  expect outcomes_of("10 a start v2; 58 b stop v1; {last}; 61 a,c stop v2") == ["complete 60"]
  expect outcomes_of("10 a,b start v2; 59 d start v2; 60 c stop v1; 61 a,b,d stop v2")
    == ["complete 60"]
}

test "or if the fleet keeps a live host through the window" {
  script = "0 x heartbeat v0; 10 a start v2; 60 b,c stop v1; 61 a stop v2"
  expect outcomes_of(script) == ["complete 60"]
  expect outcomes_of("{script}; 75 x stop v0") == ["abandoned 61"]
  expect outcomes_of("{script}; 76 x stop v0") == ["complete 60"]
}

test "a rollout that finished before the fleet went down isn't abandoned for a stale host" {
  script = "60 a,b,c start v2; 120 a,b,c stop v2; 140 a,b,c start v3; 200 g start v1"
  expect outcomes_of(script) == ["superseded 140", "complete 140"]
  expect stragglers_of(script) == ["g v1"]
}

// The script, and then every live host stops. Returns the minute at which they do.
pub fn shut_down(script: Str) -> (Text, Int) {
  journal = journal_of(script)
  at = minutes_of(journal.last_at()) + 60
  var whole = copy script
  for said in plain_log.live_at(journal, journal.last_at()) {
    whole.add("; {at} {journal.host_name(said.host)} stop {journal.release_name(said.release)}")
  }

  (whole, at)
}

// Whether an old host had stopped by `at`, and then the fleet was empty within the window of that.
fn went_in_shutdown(journal: Journal, account: Account, at: Moment) -> Bool {
  journal.messages.any(stop => {
    stop.kind == :stop
      and account.rollout.replaces.has(stop.release)
      and stop.at <= at
      and journal.messages.any(said => {
        at <= said.at <= stop.at + 15m and plain_log.live_at(journal, said.at).is_empty()
      })
  })
}

test "a rollout is only abandoned if it was unfinished when its last host, or the fleet, went" (
  lines: List<samples.Line>,
) {
  (script, at) = shut_down(each(samples.openings))
  journal = journal_of(samples.continued("{script}; {at + each(0, 20)} x start v5", lines))
  for account in analysis.analyze(journal, Limits { silence: each(5m, 24h) }).accounts {
    if account.verdict.outcome != :abandoned { continue }
    since = account.verdict.since
    expect had_old_hosts(journal, account.rollout, since)
      or went_in_shutdown(journal, account, since)
  }
}

test "a rollout isn't abandoned if its last host went on to a release that it didn't replace" (
  lines: List<samples.Line>,
) {
  swept: List<Text> = [
    "0 a,b,c start v1; 10 a start v4; 30 a,b,c start v2; 50 a,b,c start v1",
    "0 a,b,c start v1; 10 a start v4; 30 b,c stop v1; 31 a start v2; 32 a stop v2",
  ]

  journal = journal_of(samples.continued(each(samples.openings + swept), lines))
  for account in analysis.analyze(journal, Limits { silence: each(5m, 24h) }).accounts {
    Account { rollout, verdict, .. } = account
    gone = plain_log.gone_at(journal, rollout) else continue
    for position, said in journal.messages {
      if said.at != gone or said.kind == :stop { continue }
      last = plain_log.last_words(journal.messages[..position]).get(said.host) else continue
      if last.kind == :stop or last.release != rollout.release { continue }
      if said.release == rollout.release or rollout.replaces.has(said.release) { continue }
      expect verdict.outcome != :abandoned
    }
  }
}

test "a trial is abandoned if the fleet shuts down, though its host is the last to go"
    with scenarios {
  script = "09:00 a,b,c,d heartbeat v1; 10:00 a start v2; 18:00 b,c,d stop v1; 18:01 a stop v2"
  with_tool(() => {
    expect lines_of("rollouts --silence 1d", script) == [
      "2027-01-05T09:00:00Z to 2027-01-05T18:01:00Z: 9 messages from 4 hosts",
      "Outside rollouts: 0 restarts, 0 hosts joined, 4 hosts left",
      "",
      "Rollout 1: v1 -> v2, abandoned since 2027-01-05T18:01:00Z",
      "  wave 1  2027-01-05T10:00:00Z  0s  1 replaced (trial)  1 of 4 on v2",
      "  Old and new ran together for 8h0m0s",
    ]
  })
}

test "a fleet that's empty only for a moment has no live host" with scenarios {
  script = "09:00 a,b heartbeat v1; 10:00 c,d start v2; 11:00 a,b stop v1; 11:10 c,d stop v2; "
    + "11:11 c,d start v3"
  with_tool(() => {
    expect lines_of("rollouts --silence 1d", script) == [
      "2027-01-05T09:00:00Z to 2027-01-05T11:11:00Z: 10 messages from 4 hosts",
      "Outside rollouts: 0 restarts, 0 hosts joined, 2 hosts left",
      "",
      "Rollout 1: v1 -> v2, superseded since 2027-01-05T11:10:00Z",
      "  wave 1  2027-01-05T10:00:00Z  0s  2 added  2 of 4 on v2",
      "  Old and new ran together for 1h0m0s",
      "",
      "Rollout 2: v2 -> v3, complete since 2027-01-05T11:11:00Z",
      "  wave 1  2027-01-05T11:10:00Z  1m0s  2 replaced  2 of 2 on v3",
      "  Old and new ran together for 0s",
    ]
  })
}

// A host's last message comes this many minutes into a shutdown.
type Delay = Int where 0 <= it <= 15

test "an unfinished rollout is abandoned by a shutdown, in whatever order the hosts go" (
  delays: [Delay; 4],
) {
  updated = each(1, 2, 3)
  crashes = each(false, true)
  var script = "0 h0,h1,h2,h3 heartbeat v1; 999 h0 stop v0", gone = 0
  for host, delay in delays {
    if host < updated { script.add("; 30 h{host} start v2") }
    release = if host < updated { "v2" } else { "v1" }
    script.add("; {90 + delay} h{host} {if crashes { "heartbeat" } else { "stop" }} {release}")
    if host < updated {
      gone = max(gone, 90 + delay + if crashes { 200 } else { 0 })
    }
  }

  limits = Limits { silence: each(100m, 199m), dead_after: 200m }
  verdicts = accounts_of(script, limits).map(account => account.verdict)
  expect verdicts == [Verdict { outcome: :abandoned, since: samples.minute(gone) }]
}
