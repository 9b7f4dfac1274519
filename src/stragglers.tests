// Checks which hosts are named as left behind.
import server/scenarios
import ./analysis { Account }
import ./completion { left_behind }
import ./limits { Limits }
import ./main { lines_of, with_tool }
import ./messages { Journal }
import ./plain_log
import ./samples { journal_of }
import ./stories { accounts_of, outcomes_of, stragglers_of }

test "stragglers are the hosts that never got the update, and weren't retired" {
  expect stragglers_of("1 d start v1; 10 a,b start v2; 50 d stop v1; 60 c start v1") == ["c v1"]
  expect stragglers_of("1 a,b start v2; 9 a,b heartbeat v2", 5m) == ["c v1 silent 5"]
  expect stragglers_of(
    "10 a,b start v2; 60 a,b start v3; 70 c stop v1; 71 c start v1; 80 c start v3"
  ) == ["c v1 until 80"]
}

test "a stale host is named beside those that were missed, though another release came back" {
  script = "10 a,b start v2; 50 a,b start v3; 90 a,b start v4; 130 a,b start v2; 200 g start v1"
  expect stragglers_of(script) == ["c v1", "g v1"]
  expect stragglers_of(script, 5m) == ["c v1 silent 5", "g v1"]
  expect outcomes_of(script, each(5m, 24h))[0] == "superseded 50"
}

test "a rollback's stragglers are on the new release" {
  expect stragglers_of("10 a,b start v2; 20 a start v1") == ["b v2"]
}

test "a rollout that's under way has no stragglers yet" {
  expect stragglers_of("10 a start v2; 60 b heartbeat v1").is_empty()
  expect stragglers_of("10 a,b start v2").is_empty()
}

test "a trial keeps its stragglers if it isn't superseded" {
  expect stragglers_of("1 a start v2; 9 a heartbeat v2", 5m) == ["b v1 silent 5", "c v1 silent 5"]
}

test "a trial that's replaced by its fix leaves no stragglers" with scenarios {
  script = "09:00 a,b,c,d heartbeat v1; 10:00 a start v2; 11:00 a start v3; 12:00 b,c start v3; "
    + "13:20 d heartbeat v1"
  with_tool(() => {
    expect lines_of("rollouts --silence 1d", script) == [
      "2027-01-05T09:00:00Z to 2027-01-05T13:20:00Z: 9 messages from 4 hosts",
      "Outside rollouts: 0 restarts, 0 hosts joined, 0 hosts left",
      "",
      "Rollout 1: v1 -> v2, superseded since 2027-01-05T11:00:00Z",
      "  wave 1  2027-01-05T10:00:00Z  0s  1 replaced (trial)  1 of 4 on v2",
      "  Old and new ran together for 1h0m0s",
      "",
      "Rollout 2: v2, v1 -> v3, paused since 2027-01-05T12:00:00Z",
      "  wave 1  2027-01-05T11:00:00Z      0s  1 replaced (trial)  1 of 4 on v3",
      "  pause   2027-01-05T11:00:00Z  1h0m0s",
      "  wave 2  2027-01-05T12:00:00Z      0s  2 replaced          3 of 4 on v3",
      "  Old and new ran together for 2h20m0s",
      "  Straggler: d still reports v1",
    ]
  })
}

test "a superseded rollout that got past its trial keeps its stragglers" with scenarios {
  script = "09:00 a,b,c,d heartbeat v1; 10:00 a start v2; 10:20 b,c start v2; "
    + "12:00 a,b,c start v3; 13:20 d heartbeat v1"
  with_tool(() => {
    expect lines_of("rollouts --silence 1d", script) == [
      "2027-01-05T09:00:00Z to 2027-01-05T13:20:00Z: 11 messages from 4 hosts",
      "Outside rollouts: 0 restarts, 0 hosts joined, 0 hosts left",
      "",
      "Rollout 1: v1 -> v2, superseded since 2027-01-05T12:00:00Z",
      "  wave 1  2027-01-05T10:00:00Z  0s  1 replaced (trial)  1 of 4 on v2",
      "  wave 2  2027-01-05T10:20:00Z  0s  2 replaced          3 of 4 on v2",
      "  Old and new ran together for 2h0m0s",
      "  Straggler: d still reports v1",
      "",
      "Rollout 2: v2 -> v3, complete since 2027-01-05T12:00:00Z",
      "  wave 1  2027-01-05T12:00:00Z  0s  3 replaced  3 of 3 on v3",
      "  Old and new ran together for 0s",
    ]
  })
}

// What becomes of a host on v1, when a gets v2 at minute 10 and v3 at minute 100.
type Fate = v2_with_a | v2_later | v3_with_a | v3_later | never_updated | retired

test "a superseded rollout's stragglers are the hosts it missed, once it's past its trial" {
  fates = [("b", each(Fate.all)), ("c", each(Fate.all))]
  var script = "0 d start v1; 10 a start v2; 100 a start v3; 200 a heartbeat v3"
  var missed = List<Text>()
  for (host, fate) in fates {
    script += match fate {
      :v2_with_a => "; 10 {host} start v2"
      :v2_later => "; 50 {host} start v2"
      :v3_with_a => "; 100 {host} start v3"
      :v3_later => "; 150 {host} start v3"
      :never_updated => ""
      :retired => "; 70 {host} stop v1"
    }

    if fate is :v3_with_a | :v3_later | :never_updated { missed.push(host) }
  }

  is_past_trial = fates.any(((_, fate)) => fate is :v2_with_a | :v2_later)
  expect outcomes_of(script)[0] == "superseded 100"
  expect stragglers_of(script).map(text => copy text.cut(' ').0)
    == if is_past_trial { missed + ["d"] } else { [] }
}

// Whether the hosts that are still on a replaced release were due to leave it.
fn has_missed_hosts(account: Account) -> Bool {
  is_past_trial = account.waves.any(wave => not wave.is_trial)
  outcome = account.verdict.outcome
  outcome is :paused | :old_release_back | :unconfirmed
    or (outcome == :superseded and is_past_trial)
}

test "a host that's left on a replaced release is always named" (lines: List<samples.Line>) {
  script = samples.continued(each(samples.openings), lines)
  limits = each(samples.timeouts)
  journal = plain_log.as_if_stopped(script, limits.dead_after)
  accounts = accounts_of(script, limits)
  for position, account in accounts {
    if not has_missed_hosts(account) { continue }
    for said in left_behind(journal, accounts[position..], journal.last_at()) {
      expect account.stragglers.any(named => {
        named.stay.host == said.host and named.release == said.release and named.stay.until is none
      })
    }
  }
}

// The second rollout replaces v1 and v2, and both are still running.
const two_left_behind = "0 a,b,c start v1; 10 d,e start v2; 20 a,d start v3"

test "a host that changes release twice in one instant straggles on the one that it kept" {
  journal = journal_of("{two_left_behind}; 50 b start v2; 50 b start v1")
  account = analysis.analyze(journal, Limits { silence: 24h }).accounts[1]
  expect account.stragglers.any(named => {
    journal.host_name(named.stay.host) == "b" and journal.release_name(named.release) == "v1"
  })
}

// When a rollout that wasn't reversed first moved against this one's releases, after `since`.
fn plain_takeover(all: [Account], rollout: Rollout, since: Moment) -> Moment? {
  var times = [rollout.closed_at()].filter_map(at => at)
  for account in all {
    other = account.rollout
    is_rival = other.replaces.any(each => each == rollout.release or rollout.replaces.has(each))
    if not is_rival or account.verdict.outcome == :reversed { continue }
    for step in other.steps {
      if step.action.is_forward and step.at > since { times.push(step.began) }
    }
  }

  times.min()
}

// When a rollout that took this one's last host first moved, if that's what its verdict tells.
fn takeover_of_last_host(journal: Journal, all: [Account], account: Account) -> Moment? {
  gone = try plain_log.gone_at(journal, account.rollout)
  moved_at = account.rollout.last_step().at
  plain_log.last_hosts_takers(journal, all.map(each => each.rollout), account.rollout)
    .filter_map(rival => {
      advances = rival.steps.filter(step => step.action.is_forward and step.at > moved_at)
      (advances.map(step => step.began) + [gone]).min()
    })
    .first_where(at => max(at, moved_at) == account.verdict.since)
}

// The stays that make a host one of the rollout's stragglers.
fn straggling(
  journal: Journal,
  silence: Duration,
  all: [Account],
  account: Account,
) -> List<Straggler> {
  rollout = account.rollout
  var watched = List<(Release, Moment)>(), found = List<Straggler>()
  var moved_at = rollout.last_step().at
  if account.verdict.outcome == :partly_reversed {
    if rollout.last_step().action.is_forward {
      moved_at = rollout.winning_return_at else panic("only a pool goes back without a step")
    }

    watched = [(rollout.release, rollout.last_moment(journal.last_at()))]
  } else if has_missed_hosts(account) {
    watched = rollout.replaces.map(each => (each, rollout.last_moment_of(each, journal.last_at())))
  }

  var takeover = plain_takeover(all, rollout, moved_at)
  is_explained = takeover is some(at) and at <= account.verdict.since
  if account.verdict.outcome == :superseded and not is_explained {
    takeover = takeover_of_last_host(journal, all, account) else panic("nothing superseded it")
  }

  for (release, last) in watched {
    for stay in plain_log.stays(journal, silence, release) {
      left_in_time = stay.until is some(until) and not (takeover is some(at) and at <= until)
      if stay.from <= last and not left_in_time { found.push(Straggler { release, stay }) }
    }
  }

  found
}

test "each straggler is named once, with its last stay as the log tells it" (
  lines: List<samples.Line>,
) {
  flickers = ["v1; 50 b start v2", "v2; 50 b start v1"].map(
    releases => "{two_left_behind}; 50 b start {releases}"
  )
  script = samples.continued(each(samples.openings + flickers), lines)
  limits = each(samples.timeouts)
  journal = plain_log.as_if_stopped(script, limits.dead_after)
  accounts = accounts_of(script, limits)
  for account in accounts {
    expected = straggling(journal, limits.silence, accounts, account)
    hosts = account.stragglers.map(named => named.stay.host)
    expect hosts.sorted() == Set.of(expected.map(each => each.stay.host)).keys().sorted()
    for named in account.stragglers {
      expect expected.has(named)
      for other in expected.filter(each => each.stay.host == named.stay.host and each != named) {
        expect other.stay.until is some(until) and until <= named.stay.from
      }
    }
  }
}
