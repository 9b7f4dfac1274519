import ./limits { Limits }
import ./plain_log { heard_on }
import ./samples { journal_of, minutes_of }
import ./stories { accounts_of, analysis_of }

fn rollouts_of(script: Str, silence: Duration = 24h) -> List<Text> {
  journal = journal_of(script)
  accounts_of(script, Limits { silence }).map(account => {
    rollout = account.rollout
    replaces = rollout.replaces.map(release => journal.release_name(release)).join("+")
    steps = rollout.steps.map(step => "{minutes_of(step.at)} {step.action}").join(", ")
    "{replaces} to {journal.release_name(rollout.release)}: {steps}"
  })
}

// Hosts a, b and c are on v1 when the log begins.
fn from_v1(script: Str) -> List<Text> { rollouts_of("0 a,b,c start v1; {script}") }

test "restarts, growth, turnover and scaling to zero begin nothing" {
  expect from_v1("10 a stop v1; 11 a start v1; 20 d start v1; 21 b stop v1").is_empty()
  expect from_v1("10 a,b,c stop v1; 600 d start v1").is_empty()
  expect from_v1("0 d heartbeat v2; 60 e start v2; 120 a stop v1; 120 d start v2").is_empty()
}

test "replacements are one rollout, however far apart, and growth between them is left out" {
  expect from_v1("10 a start v2; 100 d start v2; 200 e start v1; 900 b stop v1; 901 f start v2")
    == ["v1 to v2: 10 replaced, 901 replaced"]
}

test "a rollback belongs to its rollout, and a later retry is a new one" {
  expect from_v1("10 a start v2; 20 a start v1; 60 b start v2")
    == ["v1 to v2: 10 replaced, 20 reverted", "v1 to v2: 60 replaced"]
  expect from_v1("10 a start v2; 20 a start v1; 35 b start v2")
    == ["v1 to v2: 10 replaced, 20 reverted, 35 replaced"]
}

test "a rollout can replace several releases, and run beside another" {
  expect from_v1("10 a start v2; 20 a start v3; 30 b start v2; 40 c start v3")
    == ["v1 to v2: 10 replaced, 30 replaced", "v2+v1 to v3: 20 replaced, 40 replaced"]
}

test "a trial's fix also replaces the fleet's release, if that had as many hosts before the swap" {
  expect from_v1("10 a start v2; 20 a start v3")[1] == "v2+v1 to v3: 20 replaced"
  expect from_v1("1 d start v1; 10 a,b start v2; 20 a stop v2; 25 a start v3")[1]
    == "v2+v1 to v3: 25 replaced"
  expect from_v1("1 d,e start v1; 10 a,b,c start v2; 20 a,b stop v2; 25 a start v3")[1]
    == "v2 to v3: 25 replaced"
}

test "it does so even after a later rollout has brought the fleet's release back" {
  script = "10 a,b,c start v2; 20 b,c start v3; 30 b,c start v1"
  expect from_v1("{script}; 60 a start v4; 70 a start v1")[3]
    == "v2+v1 to v4: 60 replaced, 70 reverted"
}

// Hosts a, b and c have gone from v1 to v2. Returns what the next rollout replaced.
fn replaced_after_v2(script: Str) -> Text { from_v1("10 a,b,c start v2; {script}")[1].cut(' ').0 }

test "a rollout that had ended isn't set against the release that hosts go back to" {
  ended = each("70 a start v2", "70 a stop v3", "70 a start v4", "55 a stop v3; 72 a start v3")
  expect replaced_after_v2("50 a start v3; {ended}; 71 b start v1") == "v2"
  expect replaced_after_v2("50 a,b,c start v3; 66 d start v2; 70 d start v1") == "v2"
}

test "one that's still going on is, though its host is down or goes back in the same instant" {
  trial = each("", "60 a stop v3; 72 a start v3;", "60 a stop v3; 72 a start v2;", "71 a stop v3;")
  expect replaced_after_v2("50 a start v3; {trial} 71 b start v1") == "v2+v1"
  expect replaced_after_v2("71 a start v3; 71 b start v1") == "v2+v1"
}

test "a stale host isn't hosts going back" {
  expect replaced_after_v2("50 a start v3; 70 d start v1") == "v2"
}

test "going back two releases is a rollout of its own" {
  expect rollouts_of("0 a start v1; 10 a start v2; 20 a start v3; 30 a start v1")
    == ["v1 to v2: 10 replaced", "v2 to v3: 20 replaced", "v3 to v1: 30 replaced"]
}

test "a canary that's added and removed is a rollout" {
  expect from_v1("10 d start v2; 12 d stop v2") == ["v1 to v2: 10 added, 12 withdrawn"]
}

test "a second pool counts until it matches the first" {
  expect from_v1("10 d start v2; 40 e,f start v2; 50 g start v2; 90 a,b stop v1; 200 g stop v2")
    == ["v1 to v2: 10 added, 40 added, 40 added"]
}

test "a second pool counts, though an old host happens to stop as it comes up" {
  expect from_v1("55 a stop v1; 60 d start v2; 61 e,f start v2")
    == ["v1 to v2: 60 replaced, 61 added, 61 added"]
}

test "a fleet that's stopped and started again on a new release had a rollout" {
  expect from_v1("10 a,b,c stop v1; 60 a start v2; 61 b,c start v2; 200 d start v2")
    == ["v1 to v2: 60 added, 61 added, 61 added"]
}

test "a new host on a replaced release begins nothing" {
  expect from_v1("10 a,b,c start v2; 100 d start v1").size == 1
}

// Hosts a, b and c have gone from v1 to v2 to v3. Returns the rollouts after those two.
fn from_v3(script: Str) -> List<Text> {
  copy from_v1("10 a,b,c start v2; 20 a,b,c start v3; {script}")[2..]
}

test "a pool on a replaced release that takes the lead is a rollout from its first host" {
  expect from_v3("100 d start v1; 140 e,f start v1; 200 a stop v3")
    == ["v3 to v1: 100 added, 140 added, 140 added"]
  expect from_v3("50 d start v1; 60 d stop v1; 100 e start v1; 200 a,b,c stop v3")
    == ["v3 to v1: 100 added"]
}

test "a new host that had a pool's release within the window, even for an instant, was its first" {
  script = "50 d start v1; 50 d stop v1"
  expect from_v3("{script}; 65 e start v1; 200 a,b,c stop v3")
    == ["v3 to v1: 50 added, 50 withdrawn, 65 added"]
  expect from_v3("{script}; 66 e start v1; 200 a,b,c stop v3") == ["v3 to v1: 66 added"]
}

test "a pool begins nothing if an old host had its release within the window, even for an instant" {
  script = "1 c stop v1; 20 a,b start v2; 30 a,b start v3; 50 c start v1; 50 c stop v1"
  expect from_v1("{script}; 65 e start v1; 200 a,b stop v3")[2..].is_empty()
  expect from_v1("{script}; 66 e start v1; 200 a,b stop v3")[2..] == ["v3 to v1: 66 added"]
}

test "a host that's no such pool's isn't counted in a rollout that begins in the same instant" {
  expect from_v3("20 d start v1; 20 a start v1") == ["v3+v2 to v1: 20 replaced"]
}

test "a pool that goes back just one release begins nothing" {
  expect from_v3("100 d,e,f start v2; 200 a,b,c stop v3").is_empty()
}

test "old hosts that restart on a replaced release begin nothing, even if it takes the lead" {
  expect from_v1("1 b,c stop v1; 20 a start v2; 30 a start v3; 100 b,c start v1").size == 2
}

test "hosts that only restart begin nothing, even in a mixed fleet" (lines: List<samples.Line>) {
  var script = "0 a,c heartbeat v1; 0 b,d heartbeat v2"
  for said in samples.timed(lines) {
    release = if said.host is :a | :c { "v1" } else { "v2" }
    script.add("; {said.minutes} {said.host} {said.kind} {release}")
  }

  expect rollouts_of(script).is_empty()
  limits = Limits { dead_after: each(6m, 20m) }
  expect accounts_of(script, limits).is_empty()
}

test "a fleet on one release has no rollouts" (lines: List<samples.Line>) {
  log = samples.timed(lines).map(said => samples.Said { ..said, release: :v1 })
  expect rollouts_of(samples.script_of(log), each(5m, 24h)).is_empty()
}

test "a rollout first replaces its host's release, commoner ones that that replaced, and the commonest" (
  lines: List<samples.Line>,
) {
  trials: List<Text> = [
    "0 a,b,c,d start v4; 10 a start v5",
    "0 a,b,c start v4; 0 d,e,f start v5; 10 a,d start v6",
    "0 a,b,c start v1; 10 a,b,c start v2; 20 b,c start v3; 30 b,c start v1",
  ]

  journal = journal_of(samples.continued(each(samples.openings + trials), lines))
  silence = each(5m, 24h)
  limits = Limits { silence }
  survey = moves.survey_of(journal, limits)
  all_moves = moves.moves_in(journal, limits)
  gaps = Gaps.of(all_moves, limits.window)
  var grouping = Grouping.new(all_moves, survey, gaps, limits.window)
  for move in all_moves {
    earlier = grouping.rollouts
    _ = grouping.add(survey.census, move)
    begun = grouping.rollouts.get(earlier.size) else continue
    :replace(from, to) = move.kind else continue
    before_host = earlier.last_where(rollout => rollout.release == from)?.replaces else []
    before = move.began - 1us
    on_hosts_release = heard_on(journal, [from], before, silence)
    inherited = [from] + before_host.filter(release => {
      release != to and heard_on(journal, [release], before, silence) > on_hosts_release
    })

    releases = Set.of(journal.messages.map(said => said.release)).keys()
    commonest = releases.filter(release => {
      hosts = heard_on(journal, [release], before, silence)
      hosts > 0 and releases.all(other => heard_on(journal, [other], before, silence) <= hosts)
    })

    expect begun.replaces.first_items(inherited.size) == inherited
    expect begun.replaces[inherited.size..].sorted()
      == commonest.filter(release => release != to and not inherited.has(release)).sorted()
  }
}

test "moves outside rollouts are counted as routine" {
  script =
    "0 a,b heartbeat v1; 10 a start v1; 20 c start v1; 30 d start v2; 40 d stop v2; 90 b stop v1"
  expect analysis_of(script, Limits {}).routine == Routine { restarts: 1, joined: 1, left: 1 }
}
