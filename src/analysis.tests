import ./samples { ReleaseName, journal_of, minute }
import ./stories { accounts_of, outcomes_of, stragglers_of }

test "a rollout is complete when the last old host is replaced or retired" {
  expect outcomes_of("10 a,b start v2; 20 c stop v1; 21 c start v2") == ["complete 21"]
  expect outcomes_of("10 a,b start v2; 90 c stop v1") == ["complete 90"]
  expect outcomes_of("10 d,e,f start v2; 90 a,b,c stop v1; 200 d,e,f stop v2") == ["complete 90"]
  expect outcomes_of("10 a,b,c start v2; 20 a,b,c start v3") == ["complete 10", "complete 20"]
}

test "a host that comes back on the old release takes completion away" {
  expect outcomes_of("5 c stop v1; 10 a,b start v2; 500 c start v1") == ["old_release_back 500"]
  expect outcomes_of("5 c stop v1; 10 a,b start v2; 50 a,b start v3; 500 c start v1")
    == ["superseded 50", "complete 50"]
}

test "an old release is back from the end of the last time that it was gone for over the window" {
  script = "10 d,e start v2; 40 a,b,c stop v1"
  expect outcomes_of("{script}; 55 a start v1") == ["paused 10"]
  expect outcomes_of("{script}; 56 a start v1") == ["old_release_back 56"]
  expect outcomes_of("{script}; 56 a start v1; 60 a stop v1; 75 a start v1")
    == ["old_release_back 56"]
  expect outcomes_of("{script}; 56 a start v1; 60 a stop v1; 76 a start v1")
    == ["old_release_back 76"]
}

test "nor is a rollout on trial or in progress once its old release is back" {
  expect outcomes_of("10 d start v2; 40 a,b,c stop v1; 60 a start v1") == ["old_release_back 60"]
  expect stragglers_of("10 d start v2; 40 a,b,c stop v1; 60 a start v1") == ["a v1"]
  expect outcomes_of("10 a,b,c start v2; 26 d start v1") == ["old_release_back 26"]
}

test "only the time since the waves ended shows that a rollout had finished" {
  expect outcomes_of("10 a,b,c stop v1; 40 d,e start v2; 55 a start v1") == ["in_progress 40"]
}

test "a report counts even if the host moves on in the same instant" {
  expect outcomes_of("10 a,b,c start v2; 90 d start v1; 90 d stop v1") == ["complete 90"]
  expect outcomes_of("1 a start v2; 10 a start v1; 20 a start v2; 20 a start v1") == ["reversed 20"]
}

test "a host that went silent on the old release leaves it unconfirmed" {
  expect outcomes_of("1 a,b start v2; 9 a,b heartbeat v2", 5m) == ["unconfirmed 5"]
  expect outcomes_of("1 a,b start v2; 9 c heartbeat v1", 5m) == ["in_progress 1"]
  expect outcomes_of("1 a,b start v2; 9 c stop v1", 5m) == ["complete 9"]
}

test "a rollout that the log's end cuts short" {
  expect outcomes_of("10 a start v2; 60 b heartbeat v1") == ["on_trial 10"]
  expect outcomes_of("10 a,b start v2; 39 c heartbeat v1") == ["in_progress 10"]
  expect outcomes_of("10 a,b start v2; 40 c heartbeat v1") == ["paused 10"]
}

test "a rollout is moving until its slowest swap is over" {
  script = "10 d start v2; 12 a start v2; 24 b stop v1"
  expect outcomes_of("{script}; 53 c heartbeat v1") == ["in_progress 24"]
  expect outcomes_of("{script}; 54 c heartbeat v1") == ["paused 24"]
  expect outcomes_of("10 d start v2; 12 a,c start v2; 20 a start v3; 24 b stop v1")[0]
    == "complete 24"
}

test "a rollout is reversed when the new release is gone again" {
  expect outcomes_of("10 a,b,c start v2; 500 a,b,c start v1") == ["reversed 500"]
  expect outcomes_of("10 a start v2; 40 a stop v2") == ["reversed 40"]
  expect outcomes_of("10 a,b,c start v2; 20 a,b start v1") == ["partly_reversed 20"]
  expect outcomes_of("10 d,e,f start v2; 11 a,b,c stop v1; 50 a,b,c start v1; 51 d,e,f stop v2")
    == ["reversed 51"]
}

test "a reversed rollout stays reversed when a later one succeeds" {
  expect outcomes_of("10 a start v2; 20 a start v1; 60 a,b,c start {each("v2", "v3")}")
    == ["reversed 20", "complete 60"]
}

test "a last step back reverses a rollout that another overtook, unless a host comes back" {
  script = "10 a start v2; 55 b stop v1; 60 a start v1; 65 b start v3"
  expect outcomes_of("{script}; 200 a,b,c start v2")[0] == "reversed 60"
  expect outcomes_of("{script}; 70 d start v2")[0] == "partly_reversed 60"
}

test "a rollout that's closed in its first instant isn't dated from an earlier try" {
  script = "0 a,c start v1; 20 d start v2; 40 d start v3; 60 a start v2; 60 d heartbeat v2; "
    + "60 d start v1; 60 c start v3; 60 c heartbeat v2"
  for account in accounts_of(script, Limits {}) {
    expect account.verdict.since >= account.rollout.began()
  }
}

test "a crashed host doesn't turn a rollback into a success" {
  expect outcomes_of("1 a,b start v2; 2 a start v1; 60 a,c stop v1", 5m) == ["partly_reversed 2"]
}

test "a rollout is superseded when another takes over" {
  expect outcomes_of("10 a,b start v2; 60 c stop v1; 61 c start v3; 62 a,b start v3")
    == ["superseded 60", "complete 62"]
  expect outcomes_of("10 a start v2; 60 a start v3; 61 b,c start v3")
    == ["superseded 60", "complete 61"]
}

test "a takeover begins with its first stop, even if another host is replaced sooner" {
  expect outcomes_of("10 a,b start v2; 60 c stop v1; 62 a,b start v3; 65 c start v3")
    == ["superseded 60", "complete 65"]
}

test "a rollout that replaces its own last host is complete, though the next has begun" {
  expect outcomes_of("10 a,b start v2; 12 a stop v2; 14 c start v2; 16 a,b,c start v3")
    == ["complete 14", "complete 16"]
}

test "a rollout isn't superseded before its own last step" {
  expect outcomes_of("10 a start v2; 12 a stop v2; 14 b start v2; 16 a start v3")[0]
    == "superseded 14"
}

test "a failed trial supersedes nothing" {
  expect outcomes_of("10 a,b start v2; 60 a start v3; 70 a start v2")
    == ["paused 10", "reversed 70"]
}

test "nor does a trial that fails by its host stopping" {
  script = "10 a,b start v2; 60 a start v3; 70 a stop v3"
  expect outcomes_of("{script}; 120 c heartbeat v1") == ["paused 10", "reversed 70"]
  expect outcomes_of("{script}; 120 c stop v1") == ["complete 120", "reversed 70"]
  expect stragglers_of("{script}; 120 c stop v1").is_empty()
}

test "bringing an old release back on purpose leaves its replacement complete" {
  expect outcomes_of("10 a,b,c start v2; 50 a,b,c start v3; 90 a,b,c start v1")
    == ["complete 10", "complete 50", "complete 90"]
}

test "going back from a second trial leaves the rollout before the trials as it was" {
  script = "10 a,b,c start v2; 50 a start v3; 90 a start v4; 130 a start v2"
  expect outcomes_of(script) == ["complete 10", "reversed 90", "reversed 130"]
  expect outcomes_of("{script}; 200 a,b,c start v4")[0] == "complete 10"
}

test "a pool that goes back one release reverses its rollout, though the next had been tried" {
  script = "10 a,b,c start v2; 50 a start v3; 100 d,e,f start v1; 160 a stop v3; 160 b,c stop v2"
  expect outcomes_of(script) == ["reversed 160", "reversed 160"]
  expect stragglers_of(script).is_empty()
}

test "a pool that goes back and takes over isn't a pause, though the new hosts never said stop" {
  script = "10 a,b,c start v2; 60 d,e,f start v1; 80 d,e,f heartbeat v1"
  expect outcomes_of(script, 25m) == ["partly_reversed 60"]
  expect stragglers_of(script, 25m) == ["a v2 silent 35", "b v2 silent 35", "c v2 silent 35"]
}

test "a pool that gives way to the next isn't reversed, though it left a straggler" {
  script = "60 d,e,f start v2; 120 a,b stop v1; 180 g,h,i start v3; 240 d,e stop v2; 242 f stop v2"
  expect outcomes_of(script) == ["superseded 180", "complete 242"]
  expect stragglers_of(script) == ["c v1"]
}

test "a pool that shrinks isn't going back to old hosts that have gone silent" {
  script = "10 d,e,f start v2; 30 d,e,f heartbeat v2; 50 f stop v2"
  expect outcomes_of(script, 25m) == ["unconfirmed 25"]
}

test "a canary that moves to a new host is still on trial" {
  turnover = each("120 e start v2; 121 d stop v2", "120 d stop v2; 121 e start v2")
  script = "60 d start v2; {turnover}; 200 e heartbeat v2"
  expect outcomes_of(script) == ["on_trial 60"]
  expect stragglers_of(script).is_empty()
}

test "a rollback reverses its rollout, though the fleet was down for a while in between" {
  back = "140 {each("a,b,c", "d,e,f")} start v1; 200 g start v1"
  expect outcomes_of("60 a,b,c start v2; 120 a,b,c stop v2; {back}") == ["reversed 120"]
}

test "a rollout that finished before the fleet went down isn't abandoned for a stale host" {
  script = "60 a,b,c start v2; 120 a,b,c stop v2; 140 a,b,c start v3; 200 g start v1"
  expect outcomes_of(script) == ["superseded 140", "complete 140"]
  expect stragglers_of(script) == ["g v1"]
}

test "shutting the fleet down isn't a reversal" {
  expect outcomes_of("10 a start v2; 60 a stop v2; 61 b,c stop v1") == ["abandoned 60"]
}

test "a rollout is abandoned if its last host stopped, though a failed one took another" {
  script = "10 a,b start v2; 30 a start v3; 40 a stop v3; 90 c stop v1; 90 b stop v2"
  expect outcomes_of(script) == ["abandoned 90", "reversed 40"]
}

test "a rollout had finished if its release outlives the last old host by more than the window" {
  script = "10 a start v2; 60 b,c stop v1"
  expect outcomes_of("{script}; 75 a stop v2") == ["abandoned 75"]
  expect outcomes_of("{script}; 76 a stop v2") == ["complete 60"]
  expect outcomes_of("{script}; 61 a stop v2; 900 a start v2") == ["complete 60"]
}

test "or if that host was replaced, however soon the fleet shuts down" {
  last = each("60 c start v2", "59 c stop v1; 60 c start v2")
  expect outcomes_of("10 a start v2; 58 b stop v1; {last}; 61 a,c stop v2") == ["complete 60"]
  expect outcomes_of("10 a,b start v2; 59 d start v2; 60 c stop v1; 61 a,b,d stop v2")
    == ["complete 60"]
}

test "or if the fleet keeps a live host through the window" {
  script = "0 x heartbeat v0; 10 a start v2; 60 b,c stop v1; 61 a stop v2"
  expect outcomes_of(script) == ["complete 60"]
  expect outcomes_of("{script}; 75 x stop v0") == ["abandoned 61"]
  expect outcomes_of("{script}; 76 x stop v0") == ["complete 60"]
}

test "stragglers are the hosts that never got the update, and weren't retired" {
  expect stragglers_of("1 d start v1; 10 a,b start v2; 50 d stop v1; 60 c start v1") == ["c v1"]
  expect stragglers_of("1 a,b start v2; 9 a,b heartbeat v2", 5m) == ["c v1 silent 5"]
  expect stragglers_of(
    "10 a,b start v2; 60 a,b start v3; 70 c stop v1; 71 c start v1; 80 c start v3"
  ) == ["c v1 until 80"]
}

test "a stale host takes completion away, though a later rollout brought another release back" {
  script = "10 a,b,c start v2; 50 a,b,c start v3; 90 a,b,c start v4; "
    + each("130 a,b,c start v2", "130 d,e,f start v2; 160 a,b,c stop v4")
  expect outcomes_of("{script}; 200 g start v1")[0] == "superseded 50"
  expect stragglers_of("{script}; 200 g start v1") == ["g v1"]
  expect outcomes_of("{script}; 200 g,h,i,j start v1")[0] == "complete 10"
}

test "a stale host is named beside those that were missed, though another release came back" {
  script = "10 a,b start v2; 50 a,b start v3; 90 a,b start v4; 130 a,b start v2; 200 g start v1"
  expect stragglers_of(script) == ["c v1", "g v1"]
  expect stragglers_of(script, 5m) == ["c v1 silent 5", "g v1"]
  expect outcomes_of(script, each(5m, 24h))[0] == "superseded 50"
}

test "a rollback's stragglers are on the new release" {
  expect stragglers_of("10 a,b start v2; 20 a start v1") == ["b v2"]
}

test "a rollout that's under way has no stragglers yet" {
  expect stragglers_of("10 a start v2; 60 b heartbeat v1").is_empty()
  expect stragglers_of("10 a,b start v2").is_empty()
}

test "a rollout that's well along when the log begins isn't on trial" {
  script = "0 d,e,f,g heartbeat v2; 10 a start v2; 200 b heartbeat v1"
  expect outcomes_of(script) == ["paused 10"]
  expect stragglers_of(script) == ["b v1", "c v1"]
}

test "a trial keeps its stragglers if it isn't superseded" {
  expect stragglers_of("1 a start v2; 9 a heartbeat v2", 5m) == ["b v1 silent 5", "c v1 silent 5"]
}

// What becomes of a host on v1, when a gets v2 at minute 10 and v3 at minute 100.
type Fate = v2_with_a | v2_later | v3_with_a | v3_later | never_updated | retired

test "a superseded rollout's stragglers are the hosts it missed, once it's past its trial" {
  fates = [("b", each(Fate.all)), ("c", each(Fate.all))]
  var script = "0 d start v1; 10 a start v2; 100 a start v3; 200 a heartbeat v3"
  var missed = List<Text>()
  for (host, fate) in fates {
    script += match fate {
      :v2_with_a => "; 10 {host} start v2"
      :v2_later => "; 50 {host} start v2"
      :v3_with_a => "; 100 {host} start v3"
      :v3_later => "; 150 {host} start v3"
      :never_updated => ""
      :retired => "; 70 {host} stop v1"
    }

    if fate is :v3_with_a | :v3_later | :never_updated { missed.push(host) }
  }

  is_past_trial = fates.any(((_, fate)) => fate is :v2_with_a | :v2_later)
  expect outcomes_of(script)[0] == "superseded 100"
  expect stragglers_of(script).map(text => copy text.cut(' ').0)
    == if is_past_trial { missed + ["d"] } else { [] }
}

test "moves outside rollouts are counted as routine" {
  script =
    "0 a,b heartbeat v1; 10 a start v1; 20 c start v1; 30 d start v2; 40 d stop v2; 90 b stop v1"
  expect analyze(journal_of(script), Limits {}).routine
    == Routine { restarts: 1, joined: 1, left: 1 }
}

// This reads the log's own lines, and none of the program's counts.
fn expect_sound(log: [samples.Said], silence: Duration) {
  journal = journal_of(samples.script_of(log))
  accounts = analyze(journal, Limits { silence }).accounts
  for account in accounts {
    Account { rollout, verdict, .. } = account
    expect not rollout.replaces.is_empty() and not rollout.replaces.has(rollout.release)
    expect log.any(said => {
      minute(said.minutes) == rollout.began()
        and said.kind != :stop
        and said.release.name == journal.release_name(rollout.release)
    })

    expect verdict.since >= rollout.began()
    if verdict.outcome is :paused | :old_release_back { expect not account.stragglers.is_empty() }

    gone = match verdict.outcome {
      :complete | :unconfirmed => rollout.replaces
      :reversed => [rollout.release]
      else => continue
    }

    for said in log {
      at = minute(said.minutes)
      if said.kind == :stop or at <= verdict.since { continue }
      if not gone.any(release => journal.release_name(release) == said.release.name) { continue }
      expect accounts.any(later => {
        verdict.since <= later.rollout.began() <= at
          and (rollout.replaces.has(later.rollout.release)
            or later.rollout.release == rollout.release)
      })
    }
  }
}

test "no host reports a release that's said to be gone, until a rollout brings one back" (
  lines: List<samples.Line>,
) {
  expect_sound(samples.timed(lines), each(5m, 24h))
}

// Random lines seldom finish a rollout, so these come after one.
test "no host reports a release that's said to be gone, whatever follows a rollout" (
  lines: List<samples.Line>,
) {
  finished = samples.HostName.all.flat_map(host => {
    [ReleaseName.v1, :v2].map(release => samples.Line { wait: :one, host, kind: :start, release })
  })

  expect_sound(samples.timed(finished + lines), each(5m, 24h))
}

// Each history brings back one release of a complete rollout, which has to answer for the others.
test "no host reports a release that a complete rollout replaced, until that one is brought back" (
  lines: List<samples.Line>,
) {
  var script = "0 a,b start v1; " + each(
    "10 a,b start v2; 30 a,b start v3; 50 a,b start v4; 70 a,b start v2",
    "10 a,b start v2; 30 a,b start v3; 50 a,b start v4; 70 e,f,g start v2",
    "10 a start v2; 30 a,b start v3; 50 a,b start v4; 70 a,b start v1",
  )
  for said in samples.timed(lines)[1..] {
    script.add("; {said.minutes + 90} {said.host} {said.kind} {said.release}")
  }

  journal = journal_of(script)
  accounts = analyze(journal, Limits { silence: each(5m, 24h) }).accounts
  for account in accounts.filter(each => each.verdict.outcome == :complete) {
    for message in journal.messages {
      if message.kind == :stop or message.at <= account.verdict.since { continue }
      if not account.rollout.replaces.has(message.release) { continue }
      expect accounts.any(later => {
        later.rollout.release == message.release
          and account.verdict.since <= later.rollout.began() <= message.at
      })
    }
  }
}
