import ./samples { journal_of }
import ./stories { accounts_of, outcomes_of, stragglers_of }

test "an old release is back from the end of the last time that it was gone for over the window" {
  script = "10 d,e start v2; 40 a,b,c stop v1"
  expect outcomes_of("{script}; 55 a start v1") == ["paused 10"]
  expect outcomes_of("{script}; 56 a start v1") == ["old_release_back 56"]
  expect outcomes_of("{script}; 56 a start v1; 60 a stop v1; 75 a start v1")
    == ["old_release_back 56"]
  expect outcomes_of("{script}; 56 a start v1; 60 a stop v1; 76 a start v1")
    == ["old_release_back 76"]
}

test "nor is a rollout on trial or in progress once its old release is back" {
  expect outcomes_of("10 d start v2; 40 a,b,c stop v1; 60 a start v1") == ["old_release_back 60"]
  expect stragglers_of("10 d start v2; 40 a,b,c stop v1; 60 a start v1") == ["a v1"]
  expect outcomes_of("10 a,b,c start v2; 26 d start v1") == ["old_release_back 26"]
}

test "only the time since the waves ended shows that a rollout had finished" {
  expect outcomes_of("10 a,b,c stop v1; 40 d,e start v2; 55 a start v1") == ["in_progress 40"]
}

test "a rollout that the log's end cuts short" {
  expect outcomes_of("10 a start v2; 60 b heartbeat v1") == ["on_trial 10"]
  expect outcomes_of("10 a,b start v2; 39 c heartbeat v1") == ["in_progress 10"]
  expect outcomes_of("10 a,b start v2; 40 c heartbeat v1") == ["paused 10"]
}

test "a rollout is moving until its slowest swap is over" {
  script = "10 d start v2; 12 a start v2; 24 b stop v1"
  expect outcomes_of("{script}; 53 c heartbeat v1") == ["in_progress 24"]
  expect outcomes_of("{script}; 54 c heartbeat v1") == ["paused 24"]
  expect outcomes_of("10 d start v2; 12 a,c start v2; 20 a start v3; 24 b stop v1")[0]
    == "complete 24"
}

test "a rollout is reversed when the new release is gone again" {
  expect outcomes_of("10 a,b,c start v2; 500 a,b,c start v1") == ["reversed 500"]
  expect outcomes_of("10 a start v2; 40 a stop v2") == ["reversed 40"]
  expect outcomes_of("10 a,b,c start v2; 20 a,b start v1") == ["partly_reversed 20"]
  expect outcomes_of("10 d,e,f start v2; 11 a,b,c stop v1; 50 a,b,c start v1; 51 d,e,f stop v2")
    == ["reversed 51"]
}

test "a reversed rollout stays reversed when a later one succeeds" {
  expect outcomes_of("10 a start v2; 20 a start v1; 60 a,b,c start {each("v2", "v3")}")
    == ["reversed 20", "complete 60"]
}

test "a last step back reverses a rollout that another overtook, unless a host comes back" {
  script = "10 a start v2; 55 b stop v1; 60 a start v1; 65 b start v3"
  expect outcomes_of("{script}; 200 a,b,c start v2")[0] == "reversed 60"
  expect outcomes_of("{script}; 70 d start v2")[0] == "partly_reversed 60"
}

test "a rollout that's closed in its first instant isn't dated from an earlier try" {
  script = "0 a,c start v1; 20 d start v2; 40 d start v3; 60 a start v2; 60 d heartbeat v2; "
    + "60 d start v1; 60 c start v3; 60 c heartbeat v2"
  for account in accounts_of(script, Limits {}) {
    expect account.verdict.since >= account.rollout.began()
  }
}

test "a crashed host doesn't turn a rollback into a success" {
  expect outcomes_of("1 a,b start v2; 2 a start v1; 60 a,c stop v1", 5m) == ["partly_reversed 2"]
}

test "going back from a second trial leaves the rollout before the trials as it was" {
  script = "10 a,b,c start v2; 50 a start v3; 90 a start v4; 130 a start v2"
  expect outcomes_of(script) == ["complete 10", "reversed 90", "reversed 130"]
  expect outcomes_of("{script}; 200 a,b,c start v4")[0] == "complete 10"
}

test "a pool that goes back one release reverses its rollout, though the next had been tried" {
  script = "10 a,b,c start v2; 50 a start v3; 100 d,e,f start v1; 160 a stop v3; 160 b,c stop v2"
  expect outcomes_of(script) == ["reversed 160", "reversed 160"]
  expect stragglers_of(script).is_empty()
}

test "a pool that goes back and takes over isn't a pause, though the new hosts never said stop" {
  script = "10 a,b,c start v2; 60 d,e,f start v1; 80 d,e,f heartbeat v1"
  expect outcomes_of(script, 25m) == ["partly_reversed 60"]
  expect stragglers_of(script, 25m) == ["a v2 silent 35", "b v2 silent 35", "c v2 silent 35"]
}

test "a canary that moves to a new host is still on trial" {
  turnover = each("120 e start v2; 121 d stop v2", "120 d stop v2; 121 e start v2")
  script = "60 d start v2; {turnover}; 200 e heartbeat v2"
  expect outcomes_of(script) == ["on_trial 60"]
  expect stragglers_of(script).is_empty()
}

test "a rollback reverses its rollout, though the fleet was down for a while in between" {
  back = "140 {each("a,b,c", "d,e,f")} start v1; 200 g start v1"
  expect outcomes_of("60 a,b,c start v2; 120 a,b,c stop v2; {back}") == ["reversed 120"]
}

test "a rollout that's well along when the log begins isn't on trial" {
  script = "0 d,e,f,g heartbeat v2; 10 a start v2; 200 b heartbeat v1"
  expect outcomes_of(script) == ["paused 10"]
  expect stragglers_of(script) == ["b v1", "c v1"]
}

test "moves outside rollouts are counted as routine" {
  script =
    "0 a,b heartbeat v1; 10 a start v1; 20 c start v1; 30 d start v2; 40 d stop v2; 90 b stop v1"
  expect analyze(journal_of(script), Limits {}).routine
    == Routine { restarts: 1, joined: 1, left: 1 }
}
