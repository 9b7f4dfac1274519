// Checks what's reported when new hosts bring back a replaced release, against a slow model.
import ./analysis
import ./census { Census }
import ./fleet { Fleet, is_held }
import ./history
import ./limits { Limits }
import ./messages { Journal, Release }
import ./moves
import ./outcomes
import ./plain_log
import ./report { Report }
import ./rollouts
import ./samples { journal_of, minute, minutes_of }
import ./stories { accounts_of }

// Hosts a and e go from v1 to v2 to v3. From then on a speaks of v3, and the others of `pool`.
fn journal_with(pool: Str, lines: [samples.Line]) -> Journal {
  var script = "0 a,e start v1; 10 a,e start v2; 20 a,e start v3", minutes = 20
  for line in lines.first_items(14) {
    minutes += line.wait.minutes
    script.add("; {minutes} {line.host} {line.kind} {if line.host == :a { "v3" } else { pool }}")
  }

  journal_of(script)
}

fn leads(fleet: Fleet, release: Release) -> Bool {
  running = fleet.counts.get(release) else return false
  fleet.counts.all((other, count) => other == release or count < running)
}

// A host that starts and stops in one instant is in none of the fleets, but it had the release.
fn is_reported(journal: Journal, release: Release, from: Int, to: Int) -> Bool {
  journal.messages.any(said => {
    said.release == release and said.kind != :stop and from <= minutes_of(said.at) < to
  })
}

// Whether, as this minute begins, the release has had no live host for longer than 15 minutes.
fn has_left(journal: Journal, fleets: [Fleet], release: Release, minutes: Int) -> Bool {
  not is_reported(journal, release, minutes - 15, minutes)
    and not fleets[minutes - 16..minutes].any(fleet => is_held(fleet, [release]))
}

// The rule in README.md, with a window of 15 minutes. There's a fleet for each minute of the log.
fn pool_takes_over(journal: Journal, fleets: [Fleet], release: Release, joined: Int) -> Bool {
  if not has_left(journal, fleets, release, joined) { return false }
  for minutes in joined..fleets.size {
    if minutes > joined and has_left(journal, fleets, release, minutes) { break }
    if fleets[minutes..].first_items(16).all(fleet => leads(fleet, release)) { return true }
  }

  false
}

// Whether the release was on a host that none of the earlier fleets has: one that had yet to
// report, or that in this same instant restarted, or was first heard from and didn't join.
fn was_uncounted(journal: Journal, limits: Limits, release: Release, at: Moment) -> Bool {
  said = journal.messages
  first = said.find_where(each => each.at == at and each.release == release and each.kind != :stop)
    else panic("a join has a message")
  earlier = said[..first].filter(each => each.host == said[first].host)
  earlier.any(each => each.release == release)
    or (earlier.is_empty() and said[first].kind == :heartbeat and at <= minute(0) + limits.silence)
    or plain_log.roll_call(journal, limits)
      .any(each => each.release == release and each.at >= at - 15m)
}

// When v1 should be rolled out again: at the first host that replaces another, or is such a pool's.
fn expected_return(journal: Journal, limits: Limits) -> Moment? {
  v1 = journal.messages[0].release
  changes = history.replay(journal, limits.silence).changes
  fleets =
    List.filled_by(minutes_of(journal.last_at()) + 1, each => Fleet.at(changes, minute(each)))
  moves.find(changes, Census.of(changes), minute(0), limits)
    .first_where(move => {
      match move.kind {
        :replace(_, to) => to == v1
        :join(release) => move.at > minute(0)
          and not was_uncounted(journal, limits, release, move.at)
          and pool_takes_over(journal, fleets, release, minutes_of(move.at))
        :restart(_) | :leave(_) => false
      }
    })?.at
}

// What the report says from its third rollout on.
fn later_rollouts(journal: Journal, limits: Limits) -> Text {
  whole = Report.of(journal, analysis.analyze(journal, limits))
  Report { ..whole, rollouts: whole.rollouts[2..] }.describe()
}

fn third_rollouts_first_step(journal: Journal, limits: Limits) -> rollouts.Step? {
  analysis.analyze(journal, limits).accounts.get(2).map(account => account.rollout.steps[0])
}

test "a replaced release is rolled out again just when its new hosts take over" (
  lines: List<samples.Line>,
) {
  limits = Limits { silence: each(15m, 24h) }
  returning = journal_with("v1", lines)
  first = third_rollouts_first_step(returning, limits)
  expect first?.at == expected_return(returning, limits)

  renamed = journal_with("v4", lines)
  if first is not none and first == third_rollouts_first_step(renamed, limits) {
    expect later_rollouts(returning, limits) == later_rollouts(renamed, limits).replace("v4", "v1")
  }
}

test "a pool that goes back one release and takes over is a reversal, whatever was tried before" {
  trial = each(
    "50 a heartbeat v2",
    "50 a start v3",
    "50 a start v3; 70 a stop v3",
    "50 a start v3; 70 a start v2",
    "50 a start v3; 130 a start v2",
    "50 x start v3",
    "50 x start v3; 70 x stop v3",
    "50 x start v3; 159 x stop v3",
    "50 x start v3; 161 x stop v3",
  )

  pool = each("100 d,e start v1", "100 d,e,f,g start v1", "100 d start v1; 130 e start v1")
  journal = journal_of(
    "0 a,b,c start v1; 10 a,b,c start v2; {trial}; {pool}; 160 a,b,c stop v2; 200 d heartbeat v1"
  )

  accounts = analysis.analyze(journal, Limits { silence: 24h }).accounts
  expect accounts[0].verdict == outcomes.Verdict { outcome: :reversed, since: minute(160) }
  expect accounts[0].stragglers.is_empty()
  expect accounts.all(account => journal.release_name(account.rollout.release) != "v1")
}

test "a pool's rollback is found, however often its first host is down for up to the window" (
  outages: List<(samples.Wait, samples.Wait)>,
) {
  pool = each("v1", "v2")
  before = "0 a,b start v1; 10 a,b start v2; 20 a,b start v3; 100 c start {pool}"
  var restarts = "", minutes = 100
  for (up, down) in outages.first_items(4) {
    minutes += up.minutes
    restarts.add("; {minutes} c stop {pool}")
    minutes += min(down.minutes, 15)
    restarts.add("; {minutes} c start {pool}")
  }

  after = "{minutes + 1} d,e start {pool}; {minutes + 60} {each("a", "a,b")} stop v3"
  [steady, restarted] = ["", restarts].map(between => {
    accounts_of("{before}{between}; {after}")
      .map(account => (account.rollout.began(), account.verdict, account.stragglers.size))
  }) else panic("two logs were read")

  expect restarted == steady
}

// What becomes of a host on v2, once a pool has come up on v1.
type Fate = stops | crashes | keeps_reporting

test "a pool that goes back one release and takes over is a reversal, whoever is left behind" {
  fates = [("a", each(Fate.all)), ("b", each(Fate.all))]
  trial = each("", "; 50 x start v3; 170 x stop v3", "; 50 x start v3")
  next = each("", "; 190 d,e,f start v4")
  var script = "0 a,b start v1; 10 a,b start v2; 90 a,b heartbeat v2; 100 d,e,f start v1"
  script += "{trial}; 170 d,e,f heartbeat v1{next}"
  var left = List<Text>()
  for (host, fate) in fates {
    script += match fate {
      :stops => "; 160 {host} stop v2"
      :crashes => ""
      :keeps_reporting => "; 170 {host} heartbeat v2"
    }

    if fate != :stops { left.push(host) }
  }

  journal = journal_of(script)
  account = analysis.analyze(journal, Limits { silence: 90m }).accounts[0]
  expect account.verdict.outcome == if left.is_empty() { :reversed } else { :partly_reversed }
  expect account.stragglers.map(named => copy journal.host_name(named.stay.host)).sorted() == left
}

test "a stale host that only led during an outage is still a straggler" {
  script = "0 a,b start v1; 10 a,b start v2; 50 c start v1; 100 a,b stop v2; 200 a,b start v2"
  journal = journal_of(script)
  account = analysis.analyze(journal, Limits { silence: 24h }).accounts[0]
  expect account.stragglers.map(named => journal.host_name(named.stay.host)) == ["c"]
}
