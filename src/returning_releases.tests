// Checks what's reported when new hosts bring back a replaced release, against a slow model.
import server/scenarios
import ./analysis
import ./fleet { Fleet, is_held }
import ./history
import ./limits { Limits }
import ./main { lines_of, with_tool }
import ./messages { Journal, Release }
import ./moves
import ./outcomes
import ./plain_log
import ./report { Report }
import ./rollouts
import ./samples { journal_of, minute, minutes_of }
import ./stories { accounts_of, outcomes_of, stragglers_of }

test "a pool that goes back two releases is a rollout" with scenarios {
  script = "09:00 a,b heartbeat v1; 10:00 a,b start v2; 11:00 a,b start v3; 13:00 c,d start v1; "
    + "14:00 a,b stop v3; 15:00 c,d heartbeat v1"
  with_tool(() => {
    expect lines_of("rollouts --silence 1d", script) == [
      "2027-01-05T09:00:00Z to 2027-01-05T15:00:00Z: 12 messages from 4 hosts",
      "Outside rollouts: 0 restarts, 0 hosts joined, 2 hosts left",
      "",
      "Rollout 1: v1 -> v2, complete since 2027-01-05T10:00:00Z",
      "  wave 1  2027-01-05T10:00:00Z  0s  2 replaced  2 of 2 on v2",
      "  Old and new ran together for 0s",
      "",
      "Rollout 2: v2 -> v3, complete since 2027-01-05T11:00:00Z",
      "  wave 1  2027-01-05T11:00:00Z  0s  2 replaced  2 of 2 on v3",
      "  Old and new ran together for 0s",
      "",
      "Rollout 3: v3 -> v1, complete since 2027-01-05T14:00:00Z",
      "  wave 1  2027-01-05T13:00:00Z  0s  2 added  2 of 4 on v1",
      "  Old and new ran together for 1h0m0s",
    ]
  })
}

test "a pool that goes back two releases is a rollout, though its first host restarts"
    with scenarios {
  script = "09:00 a,b heartbeat v1; 10:00 a,b start v2; 11:00 a,b start v3; 13:00 c start v1; "
    + "13:01 c stop v1; 13:02 c start v1; 13:03 d start v1; 14:00 a,b stop v3"
  with_tool(() => {
    expect lines_of("rollouts --silence 1d", script) == [
      "2027-01-05T09:00:00Z to 2027-01-05T14:00:00Z: 12 messages from 4 hosts",
      "Outside rollouts: 1 restart, 0 hosts joined, 2 hosts left",
      "",
      "Rollout 1: v1 -> v2, complete since 2027-01-05T10:00:00Z",
      "  wave 1  2027-01-05T10:00:00Z  0s  2 replaced  2 of 2 on v2",
      "  Old and new ran together for 0s",
      "",
      "Rollout 2: v2 -> v3, complete since 2027-01-05T11:00:00Z",
      "  wave 1  2027-01-05T11:00:00Z  0s  2 replaced  2 of 2 on v3",
      "  Old and new ran together for 0s",
      "",
      "Rollout 3: v3 -> v1, complete since 2027-01-05T14:00:00Z",
      "  wave 1  2027-01-05T13:00:00Z  3m0s  2 added  2 of 4 on v1",
      "  Old and new ran together for 59m0s",
    ]
  })
}

test "a stale host that only leads while the others restart is a straggler" with scenarios {
  script = "09:00 a,b heartbeat v1; 10:00 a,b start v2; 11:00 a,b start v3; 13:00 c start v1; "
    + "14:00 a,b stop v3; 14:10 a,b start v3; 15:00 c heartbeat v1"
  with_tool(() => {
    expect lines_of("rollouts --silence 1d", script) == [
      "2027-01-05T09:00:00Z to 2027-01-05T15:00:00Z: 12 messages from 3 hosts",
      "Outside rollouts: 2 restarts, 1 host joined, 0 hosts left",
      "",
      "Rollout 1: v1 -> v2, superseded since 2027-01-05T11:00:00Z",
      "  wave 1  2027-01-05T10:00:00Z  0s  2 replaced  2 of 2 on v2",
      "  Old and new ran together for 0s",
      "  Straggler: c still reports v1",
      "",
      "Rollout 2: v2 -> v3, complete since 2027-01-05T11:00:00Z",
      "  wave 1  2027-01-05T11:00:00Z  0s  2 replaced  2 of 2 on v3",
      "  Old and new ran together for 0s",
    ]
  })
}

test "a stale host that only led during an outage is still a straggler" {
  script = "0 a,b start v1; 10 a,b start v2; 50 c start v1; 100 a,b stop v2; 200 a,b start v2"
  journal = journal_of(script)
  account = analysis.analyze(journal, Limits { silence: 24h }).accounts[0]
  expect account.stragglers.map(named => journal.host_name(named.stay.host)) == ["c"]
}

// Hosts a and e go from v1 to v2 to v3. From then on a speaks of v3, and the others of `pool`.
fn journal_with(pool: Str, lines: [samples.Line]) -> Journal {
  var script = "0 a,e start v1; 10 a,e start v2; 20 a,e start v3", minutes = 20
  for line in lines.first_items(14) {
    minutes += line.wait.minutes
    script.add("; {minutes} {line.host} {line.kind} {if line.host == :a { "v3" } else { pool }}")
  }

  journal_of(script)
}

fn leads(fleet: Fleet, release: Release) -> Bool {
  running = fleet.counts.get(release) else return false
  fleet.counts.all((other, count) => other == release or count < running)
}

// A host that starts and stops in one instant is in none of the fleets, but it had the release.
fn is_reported(journal: Journal, release: Release, from: Int, to: Int) -> Bool {
  journal.messages.any(said => {
    said.release == release and said.kind != :stop and from <= minutes_of(said.at) < to
  })
}

// Whether, as this minute begins, the release has had no live host for longer than 15 minutes.
fn has_left(journal: Journal, fleets: [Fleet], release: Release, minutes: Int) -> Bool {
  not is_reported(journal, release, minutes - 15, minutes)
    and not fleets[minutes - 16..minutes].any(fleet => is_held(fleet, [release]))
}

// The rule in README.md, with a window of 15 minutes. There's a fleet for each minute of the log.
fn pool_takes_over(journal: Journal, fleets: [Fleet], release: Release, joined: Int) -> Bool {
  if not has_left(journal, fleets, release, joined) { return false }
  for minutes in joined..fleets.size {
    if minutes > joined and has_left(journal, fleets, release, minutes) { break }
    if fleets[minutes..].first_items(16).all(fleet => leads(fleet, release)) { return true }
  }

  false
}

// Whether the release was on a host that none of the earlier fleets has: one that had yet to
// report, or that in this same instant restarted, or was first heard from and didn't join.
fn was_uncounted(journal: Journal, limits: Limits, release: Release, at: Moment) -> Bool {
  said = journal.messages
  first = said.find_where(each => each.at == at and each.release == release and each.kind != :stop)
    else panic("a join has a message")
  earlier = said[..first].filter(each => each.host == said[first].host)
  earlier.any(each => each.release == release)
    or (earlier.is_empty() and said[first].kind == :heartbeat and at <= minute(0) + limits.silence)
    or plain_log.roll_call(journal, limits)
      .any(each => each.release == release and each.at >= at - 15m)
}

// When v1 should be rolled out again: at the first host that replaces another, or is such a pool's.
fn expected_return(journal: Journal, limits: Limits) -> Moment? {
  v1 = journal.messages[0].release
  changes = history.replay(journal, limits.silence).changes
  fleets =
    List.filled_by(minutes_of(journal.last_at()) + 1, each => Fleet.at(changes, minute(each)))
  moves.moves_in(journal, limits)
    .first_where(move => {
      match move.kind {
        :replace(_, to) => to == v1
        :join(release) => move.at > minute(0)
          and not was_uncounted(journal, limits, release, move.at)
          and pool_takes_over(journal, fleets, release, minutes_of(move.at))
        :restart(_) | :leave(_) => false
      }
    })?.at
}

// What the report says from its third rollout on.
fn later_rollouts(journal: Journal, limits: Limits) -> Text {
  whole = Report.of(journal, analysis.analyze(journal, limits))
  Report { ..whole, rollouts: whole.rollouts[2..] }.describe()
}

fn third_rollouts_first_step(journal: Journal, limits: Limits) -> rollouts.Step? {
  analysis.analyze(journal, limits).accounts.get(2).map(account => account.rollout.steps[0])
}

test "a replaced release is rolled out again just when its new hosts take over" (
  lines: List<samples.Line>,
) {
  limits = Limits { silence: each(15m, 24h) }
  returning = journal_with("v1", lines)
  first = third_rollouts_first_step(returning, limits)
  expect first?.at == expected_return(returning, limits)

  renamed = journal_with("v4", lines)
  if first is not none and first == third_rollouts_first_step(renamed, limits) {
    expect later_rollouts(returning, limits) == later_rollouts(renamed, limits).replace("v4", "v1")
  }
}

test "a pool that goes back one release and takes over is a reversal, whatever was tried before" {
  trial = each(
    "50 a heartbeat v2",
    "50 a start v3",
    "50 a start v3; 70 a stop v3",
    "50 a start v3; 70 a start v2",
    "50 a start v3; 130 a start v2",
    "50 x start v3",
    "50 x start v3; 70 x stop v3",
    "50 x start v3; 159 x stop v3",
    "50 x start v3; 161 x stop v3",
  )

  pool = each("100 d,e start v1", "100 d,e,f,g start v1", "100 d start v1; 130 e start v1")
  journal = journal_of(
    "0 a,b,c start v1; 10 a,b,c start v2; {trial}; {pool}; 160 a,b,c stop v2; 200 d heartbeat v1"
  )

  accounts = analysis.analyze(journal, Limits { silence: 24h }).accounts
  expect accounts[0].verdict == outcomes.Verdict { outcome: :reversed, since: minute(160) }
  expect accounts[0].stragglers.is_empty()
  expect accounts.all(account => journal.release_name(account.rollout.release) != "v1")
}

test "a pool's rollback is found, however often its first host is down for up to the window" (
  outages: List<(samples.Wait, samples.Wait)>,
) {
  pool = each("v1", "v2")
  before = "0 a,b start v1; 10 a,b start v2; 20 a,b start v3; 100 c start {pool}"
  var restarts = "", minutes = 100
  for (up, down) in outages.first_items(4) {
    minutes += up.minutes
    restarts.add("; {minutes} c stop {pool}")
    minutes += min(down.minutes, 15)
    restarts.add("; {minutes} c start {pool}")
  }

  after = "{minutes + 1} d,e start {pool}; {minutes + 60} {each("a", "a,b")} stop v3"
  [steady, restarted] = ["", restarts].map(between => {
    accounts_of("{before}{between}; {after}")
      .map(account => (account.rollout.began(), account.verdict, account.stragglers.size))
  }) else panic("two logs were read")

  expect restarted == steady
}

test "a pool that goes back one release reverses its rollout, though the next had been tried" {
  script = "10 a,b,c start v2; 50 a start v3; 100 d,e,f start v1; 160 a stop v3; 160 b,c stop v2"
  expect outcomes_of(script) == ["reversed 160", "reversed 160"]
  expect stragglers_of(script).is_empty()
}

test "a pool that goes back and takes over isn't a pause, though the new hosts never said stop" {
  script = "10 a,b,c start v2; 60 d,e,f start v1; 80 d,e,f heartbeat v1"
  expect outcomes_of(script, 25m) == ["partly_reversed 60"]
  expect stragglers_of(script, 25m) == ["a v2 silent 35", "b v2 silent 35", "c v2 silent 35"]
}

test "a pool's rollback sets a canary against the release that came back" with scenarios {
  script = "09:00 a,b heartbeat v1; 10:00 a,b start v2; 11:00 t start v3; 12:00 c,d,e start v1; "
    + "13:00 a,b stop v2; 14:00 t stop v3"
  with_tool(() => {
    expect lines_of("rollouts --silence 1d", script) == [
      "2027-01-05T09:00:00Z to 2027-01-05T14:00:00Z: 11 messages from 6 hosts",
      "Outside rollouts: 0 restarts, 3 hosts joined, 2 hosts left",
      "",
      "Rollout 1: v1 -> v2, reversed since 2027-01-05T13:00:00Z",
      "  wave 1  2027-01-05T10:00:00Z  0s  2 replaced  2 of 2 on v2",
      "  Old and new ran together for 1h0m0s",
      "",
      "Rollout 2: v2, v1 -> v3, reversed since 2027-01-05T14:00:00Z",
      "  wave 1  2027-01-05T11:00:00Z      0s  1 added (trial)  1 of 3 on v3",
      "  pause   2027-01-05T11:00:00Z  3h0m0s",
      "  wave 2  2027-01-05T14:00:00Z      0s  1 withdrawn      0 of 3 on v3",
      "  Old and new ran together for 3h0m0s",
    ]
  })
}

// What becomes of a host on v2, once a pool has come up on v1.
type Fate = stops | crashes | keeps_reporting

test "a pool that goes back one release and takes over is a reversal, whoever is left behind" {
  fates = [("a", each(Fate.all)), ("b", each(Fate.all))]
  trial = each("", "; 50 x start v3; 170 x stop v3", "; 50 x start v3")
  next = each("", "; 190 d,e,f start v4")
  var script = "0 a,b start v1; 10 a,b start v2; 90 a,b heartbeat v2; 100 d,e,f start v1"
  script += "{trial}; 170 d,e,f heartbeat v1{next}"
  var left = List<Text>()
  for (host, fate) in fates {
    script += match fate {
      :stops => "; 160 {host} stop v2"
      :crashes => ""
      :keeps_reporting => "; 170 {host} heartbeat v2"
    }

    if fate != :stops { left.push(host) }
  }

  journal = journal_of(script)
  account = analysis.analyze(journal, Limits { silence: 90m }).accounts[0]
  expect account.verdict.outcome == if left.is_empty() { :reversed } else { :partly_reversed }
  expect account.stragglers.map(named => copy journal.host_name(named.stay.host)).sorted() == left
}
